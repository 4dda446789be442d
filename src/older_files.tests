// Machine files that earlier builds saved, and that today's couldn't.
import codec

fn from_hex(hex: Str) -> List<u8> { codec.from_hex(hex) else panic("it's hex") }

// ## From before features and wildcards were refused

// [+v] > …
pub const feature_to_wildcard = from_hex(
  "53434d460102022b7603e280a601020001020003010000010301000001020301000001010000000301010001"
    + "0100000000a8217766"
)

// ## From when ɡ was a sound of its own

// ɡ́ > [ɡh]
pub const ipa_g_in_names = from_hex(
  "53434d46010204c9a1cc8103c9a1680102000102000301000001030100000102030100000101000000030101"
    + "00010100000000a2a8ca80"
)

// `k > ɡ / a _ a`, combined with a file of `g > ɣ / a _ a`
pub const each_g_in_its_own_rule = from_hex(
  "53434d460105016b02c9a10161016702c9a30203000102030004000001000004020001000104000001000202"
    + "0401000001010001020100000401000001010001020100000002040100000101000102010000040101000101"
    + "0001020100000003030402030004000001000004020001000104000001000202040100000101000102010000"
    + "04010000010100010201000000020401000001010001020100000401010001010001020100000008f05cf8"
)

// ɡ > g
pub const ipa_g_to_keyboard_g = from_hex(
  "53434d46010202c9a10167010200010200030100000103010000010203010000010100000003010100010100"
    + "000000f8955820"
)

// `ɡ > ɣ / C _`, with `C = g r`
pub const ipa_g_after_keyboard_g = from_hex(
  "53434d46010402c9a102c9a30167017201040001020302000501000000000105010000000002020501000001"
    + "0100010201010301000005010000010100010201010301000000020501000001010001020101030100000501"
    + "0100010100010201010301000000f162fd99"
)

// {g ɡ} > {k x}
pub const clashing_gs = from_hex(
  "53434d460104016702c9a1016b01780104000102030200050101000000010501010000000102050100000101"
    + "00010200010300000005010200010300010200010300000000ea62d5c2"
)
