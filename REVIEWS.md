# Reviews

## 2027-01-08, at d884ce3

Two bugs were found. Neither gives a wrong word.

### What was tried
- 1,617 random sets of files and descriptions, against a separate interpreter, through `compile`,
  `combine`, `forward`, `fits` and `backward`, with and without `--proto`. The words, their order and the
  notes agreed. The rules mixed `ɡ` with `g`, and composed letters with decomposed ones.
- About 14,000 random rules with `ɡ` and `g`, compiled by the build before the merge (093ea2a), against
  the same text compiled today. Wherever both ran, they agreed.
- 4,000 changed machine files with a right checksum, and 8,000 scraps of text as rules, descriptions and
  words. Nothing panicked.
- By hand: other notations, odd Unicode, byte-order marks, CR LF, words that look like options, an output
  that's a link to an input, piping `compile` into `forward`, and a full output device.
- The speed of `backward`, with a swap or a reduplication at several places among 33 to 84 rules.

### Bug 1: one reduplication rule takes `backward` from a second to a minute and a half, and 3.6 GB

    F=test/french.rules
    { grep '^[VC] =' $F; echo 'C V C V > 1 2 3 4 1 2 3 4 / # _'; cat $F $F; } > tmp/redup.rules
    soundchange compile tmp/redup.rules -o tmp/redup.scm
    soundchange backward tmp/redup.scm por -n 7

**Right:** 388,907 lines within seconds. Repeating a word's first two syllables is an ordinary thing to
write, and README.md offers "repeat what matched". Its times for the other 84 rules are 0.7 to 1.8 s up to
`-n 7`, and it warns of repeats only for `compile`, which takes 0.2 s here. The very same lines come in
under 2 s from searching the 84 rules, and dropping the words that begin with `C V C V` by `fits`.

**Seen:** the right lines, after 86 s and 107 s in two runs. A short length is slow too.

| `por` | The 84 rules | With the one more |
|-|-|-|
| `-n 4` | 0.8 s, 14 MB | 14 s, 1 GB, for 29 lines |
| `-n 7` | 1.1 s, 15 MB | 86 s, 3.6 GB |

With the rule before just one copy of test/french.rules, `marwamar -n 7` takes 18 s and 1.9 GB for 639 lines.

### Bug 2 (minor): an older file is refused though its rule changed one g and kept the other
Compile `{g ɡ} a > {g x} a` with the build at 093ea2a, and run `forward` on `ga` with today's.

**Right:** `xa`. NOTES.md says of such a file, "If the rule changed one and kept the other, the change
applies." The mirror image, `a {g ɡ} > a {g x}`, does turn `ag` into `ax`.

**Seen:** exit 1, with "one of its rules changes g and ɡ in different ways". The message says what to do,
so the owner may prefer to narrow the note.

### For the owner to decide
Each of these follows README.md or NOTES.md, but can hurt a student, and gives no warning.

1. **`-o` replaces any file that isn't an input.** `combine -o *.scm`, with the output's name forgotten,
   overwrites the first student's machine with a combination of the others. `compile a.rules -o b.rules`
   destroys b.rules. Should it refuse to replace a file that isn't a machine, or any file unless told to?
2. **Sets pair off by size and order, even where a class was meant to stay itself.** With `N = m n ŋ` and
   `P = p t k`, the assimilation `N P > P P` turns `anka` into `atka`, and not `akka`. A swap isn't
   noticed if one set is listed in another order: `{a e} {r l} > {l r} {a e}` turns `ar` into `la`.
3. **Notation that isn't understood is often read as sounds, so the rule compiles and doesn't apply.** These
   all leave `apa` alone: `lenition: p > b / V _ V`, `- p > b`, `p > b / V _ V.`,
   `p > b / V _ V -- lenition`, `p > b / [aeiou] _ [aeiou]` and `p > b / _ ¬C`. The features `[voice]` and
   `[–voice]` (with an en dash, as in print) aren't refused either. `h > ø` and `h > ⌀` write that sign.
4. **A raised letter always joins the sound before it.** `aⁿda` is `aⁿ d a`, so `[ⁿd] > d` misses it. The
   Hawaiian ʻokina is taken the same way, so `a > e` turns `aʻa` into `aʻe`.
5. **Spellings that look or mean the same are still different sounds.** `t͜s > s` misses `t͡sa`, `kʷʰ` isn't
   `kʰʷ`, and a Cyrillic `С` is a sound and not the class `C`. This is what the ticket on `ɡ` met.
6. **A class doesn't hold what its file didn't list.** With `V = a e`, `p > b / V _ V` misses `aːpa` and
   `aˈpa`, and the `ypy` that an earlier student's `a > y` makes. Should `combine` point out such sounds?
