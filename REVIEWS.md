# Reviews

## 2027-01-08, at d884ce3

Two bugs were found. Neither gives a wrong word.

### What was tried
- 1,617 random sets of files and descriptions, against a separate interpreter, through `compile`,
  `combine`, `forward`, `fits` and `backward`, with and without `--proto`. The words, their order and the
  notes agreed. The rules mixed `ɡ` with `g`, and composed letters with decomposed ones.
- About 14,000 random rules with `ɡ` and `g`, compiled by the build before the merge (093ea2a), against
  the same text compiled today. Wherever both ran, they agreed.
- 4,000 changed machine files with a right checksum, and 8,000 scraps of text as rules, descriptions and
  words. Nothing panicked.
- By hand: other notations, odd Unicode, byte-order marks, CR LF, words that look like options, an output
  that's a link to an input, piping `compile` into `forward`, and a full output device.
- The speed of `backward`, with a swap or a reduplication at several places among 33 to 84 rules.

### Bug 1: one reduplication rule takes `backward` from a second to a minute and a half, and 3.6 GB

    F=test/french.rules
    { grep '^[VC] =' $F; echo 'C V C V > 1 2 3 4 1 2 3 4 / # _'; cat $F $F; } > tmp/redup.rules
    soundchange compile tmp/redup.rules -o tmp/redup.scm
    soundchange backward tmp/redup.scm por -n 7

**Right:** 388,907 lines within seconds. Repeating a word's first two syllables is an ordinary thing to
write, and README.md offers "repeat what matched". Its times for the other 84 rules are 0.7 to 1.8 s up to
`-n 7`, and it warns of repeats only for `compile`, which takes 0.2 s here. The very same lines come in
under 2 s from searching the 84 rules, and dropping the words that begin with `C V C V` by `fits`.

**Seen:** the right lines, after 86 s and 107 s in two runs. A short length is slow too.

| `por` | The 84 rules | With the one more |
|-|-|-|
| `-n 4` | 0.8 s, 14 MB | 14 s, 1 GB, for 29 lines |
| `-n 7` | 1.1 s, 15 MB | 86 s, 3.6 GB |

With the rule before just one copy of test/french.rules, `marwamar -n 7` takes 18 s and 1.9 GB for 639 lines.

### Bug 2 (minor): an older file is refused though its rule changed one g and kept the other
Compile `{g ɡ} a > {g x} a` with the build at 093ea2a, and run `forward` on `ga` with today's.

**Right:** `xa`. NOTES.md says of such a file, "If the rule changed one and kept the other, the change
applies." The mirror image, `a {g ɡ} > a {g x}`, does turn `ag` into `ax`.

**Seen:** exit 1, with "one of its rules changes g and ɡ in different ways". The message says what to do,
so the owner may prefer to narrow the note.

### For the owner to decide
Each of these follows README.md or NOTES.md, but can hurt a student, and gives no warning.

1. **`-o` replaces any file that isn't an input.** `combine -o *.scm`, with the output's name forgotten,
   overwrites the first student's machine with a combination of the others. `compile a.rules -o b.rules`
   destroys b.rules. Should it refuse to replace a file that isn't a machine, or any file unless told to?
2. **Sets pair off by size and order, even where a class was meant to stay itself.** With `N = m n ŋ` and
   `P = p t k`, the assimilation `N P > P P` turns `anka` into `atka`, and not `akka`. A swap isn't
   noticed if one set is listed in another order: `{a e} {r l} > {l r} {a e}` turns `ar` into `la`.
3. **Notation that isn't understood is often read as sounds, so the rule compiles and doesn't apply.** These
   all leave `apa` alone: `lenition: p > b / V _ V`, `- p > b`, `p > b / V _ V.`,
   `p > b / V _ V -- lenition`, `p > b / [aeiou] _ [aeiou]` and `p > b / _ ¬C`. The features `[voice]` and
   `[–voice]` (with an en dash, as in print) aren't refused either. `h > ø` and `h > ⌀` write that sign.
4. **A raised letter always joins the sound before it.** `aⁿda` is `aⁿ d a`, so `[ⁿd] > d` misses it. The
   Hawaiian ʻokina is taken the same way, so `a > e` turns `aʻa` into `aʻe`.
5. **Spellings that look or mean the same are still different sounds.** `t͜s > s` misses `t͡sa`, `kʷʰ` isn't
   `kʰʷ`, and a Cyrillic `С` is a sound and not the class `C`. This is what the ticket on `ɡ` met.
6. **A class doesn't hold what its file didn't list.** With `V = a e`, `p > b / V _ V` misses `aːpa` and
   `aˈpa`, and the `ypy` that an earlier student's `a > y` makes. Should `combine` point out such sounds?

## 2027-01-09, at df95762

One bug was found, and it gives no wrong word. This review looked where the one above didn't.

### What was tried
- 3,000 random sets of machine files, written from FORMAT.md alone, with arbitrary tables, shuffled symbol
  tables and odd names. A separate reader and runner agreed with `combine`, `forward`, `backward` and `show`.
- The speed of `backward` on 1,000 random files of 5 to 100 textbook rules, 400 of them with `--proto` too.
  Each began to print, or ended, within 3 s. Also 136 sounds, 2,000 rules, a word of 10,000 sounds, and
  descriptions that list 2,160 syllables or 3,000 words.
- The speed of `compile` on rules with many environments.
- Files: hard and dangling links, a folder, `/dev/stdin`, a file appended to itself, two machines joined by
  `cat`, a name of 255 bytes, and 80 writers of one output while it was read. Nothing was lost or damaged.
- About 80 more rules in other notations and scripts, and `-n` from 0 to past its limit.
- The build before the `ɡ` merge (093ea2a) against today's, on 84 rules and 367,567 words. The bytes and
  answers were the same, and so were the times, within the noise.

### Bug 1: one harmony rule with six environments takes most of a minute, and up to 5 GB
The rule fronts a vowel if a front sound comes earlier in the word. There are no wildcards, so it spells out
ten optional sounds, as the refusal of `...` advises.

    X='(X) (X) (X) (X) (X) (X) (X) (X) (X) (X)'
    rule() { grep '^[VC] =' test/french.rules; echo 'X = V C'; echo "{a o u} > {e ø y} / $1"; }
    rule "e $X _, i $X _, ɛ $X _, ø $X _, y $X _, j $X _" > tmp/each.rules
    rule "{e i ɛ ø y j} $X _" > tmp/set.rules
    soundchange compile tmp/each.rules -o tmp/each.scm
    soundchange forward tmp/each.scm pitaka
    soundchange backward tmp/each.scm piteke -n 6

**Right:** `piteke`, and then its four ancestors, within seconds. tmp/set.rules is the same rule, and gave the
same answers on 100,000 random words. README.md offers both ways to write it. Its Speed section warns of
`compile` only where a rule reorders or repeats sounds, which this one doesn't.

**Seen:** the right words, at this cost.

| | tmp/set.rules | tmp/each.rules |
|-|-|-|
| `compile` | 0.01 s, for a file of 3 KB | 34 to 45 s and 3.6 GB, for a file of 327 MB |
| `forward`, of one word | 0.01 s | 2.4 s and 4.6 GB |
| `backward` | 0.01 s | 55 s and 5 GB, and "longer ancestors weren't looked for" |

Each environment costs about ten times more: four compile in 0.4 s, and five in 4 s. With the six after the
`_`, `compile` takes 28 s. Two other shapes are slow to compile as well, with the same classes:

- `ə > 0 / p (C) (C) _ (C) (C) p, t (C) (C) _ (C) (C) t`, and so on for 14 consonants, takes 18 s and 2 GB.
- A change in 300 listed words, each an environment such as `# p a t o k i _ l u #` with random sounds, takes
  90 to 102 s and 650 MB.

### For the owner to decide
These add to the list above. Each follows README.md or NOTES.md, and gives no warning.

1. **Numbered classes look like a textbook's indexes, but aren't.** A student who is told that there's no
   class `C1` may well add `C1 = C` and `C2 = C`. Then the swap `C1 C2 > C2 C1` isn't refused, and leaves
   `aska` alone. The assimilation `C1 C2 > C2 C2` leaves `akta` alone. `V > 0 / C1 _ C1` turns `patak` into
   `ptk`, and `never: C1 C1` rules out `akta` as well as `atta`. Should a swap also be noticed by the
   classes' names?
2. **Taking sounds out of a class puts them in.** In `Oral = C - N` and `{C - h}`, the `-` is one more
   member. So `Oral > 0 / _ #` turns `pan` into `pa`, the very case that was meant to be spared.
3. **`//` straight after a rule is always a comment.** Some other sound change programs write an exception
   that way, but `s > z / V _ V // _ i` turns `asi` into `azi`. A slash typed twice loses the environment, so
   `a > e // _ i` turns `pata` into `pete`.
4. **`combine` takes the same file twice.** With `{p b} > {b v}` in c.scm, `combine c.scm ./c.scm` turns `apa`
   into `ava`. So `combine *.scm` repeats every rule if last week's combined file is in the folder.
5. **README.md's times for `backward` are for an easy word.** On the same 84 rules, `amikum` becomes `ã`. Its
   first ancestor is printed after 6 s with `-n 6`, 30 s with `-n 7` and 104 s with `-n 8`, where the table
   has under 2 s for `-n 7`. `o` and `wa` take 12 to 14 s with `-n 7`. These lists have millions of lines, so it
   hurts only someone who wants the first few. With examples/latin.proto, all start within 1.5 s.
