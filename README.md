# soundchange

Compiles ordered sound changes into binary state machines, combines them, and runs them forward to
a word's descendant or backward to its possible ancestors.

Build it with `stet build -o tmp/soundchange`, and put that on your PATH.

    $ soundchange compile examples/vulgar-latin.rules -o tmp/latin.scm
    $ soundchange compile examples/spanish.rules -o tmp/spanish.scm
    $ soundchange combine tmp/latin.scm tmp/spanish.scm -o tmp/class.scm
    $ soundchange forward tmp/class.scm lupum skolam
    lobo
    eskwela
    $ soundchange backward tmp/spanish.scm fwego --max-length 4
    fɔko
    soundchange: there are ancestors longer than 4, which aren't listed

- `combine` takes any number of files, with the earliest changes first. It matches their sounds by name.
- `-o` replaces an empty file or a machine, even a damaged one, and refuses any other ordinary file. So
  `combine -o *.scm`, with the output's name forgotten, replaces the first machine.
- `forward` with no words reads one from each line of standard input. Put `--` before a word that
  begins with `-`, here or in `backward`.
- `backward` lists shorter ancestors first. The length counts sounds. On standard error it says if there
  are longer ancestors, or none at all. If finding out would cost too much, it says "longer ancestors
  weren't looked for". With no note, the list has every ancestor of any length.
- `backward --proto PROTO` lists just the ancestors that fit a description of the proto-language, and
  `fits PROTO` says why a word doesn't. See [Describing the proto-language](#describing-the-proto-language).
- `show FILE` prints each rule's tables. `b→2` writes b and goes to state 2, `*` is any sound that
  the rule doesn't name, and `#` is the end of the word. [FORMAT.md](FORMAT.md) explains the tables and the file.

## Writing rules

    V = a e i o u     // a class: one capital, then any small letters or digits, as in Front
    p > b / V _ V     // p becomes b between vowels

| To | Write |
|-|-|
| change a sound everywhere | `w > v` |
| change several in step, by sets or classes | `{p t k} > {b d g}` |
| change a sequence | `k t > t͡ʃ` |
| delete, here at the end of a word | `m > 0 / _ #` |
| insert, here at its start | `0 > e / # _ s C` |
| reorder or repeat what matched | `V r > 2 1` |
| allow an optional sound | `u > y / _ (C) (C) i` |
| allow either of two environments | `s > h / _ C, _ #` |

Rules apply from top to bottom. Each makes all its changes at once, so it doesn't see its own results.

Sets on the two sides of `>` pair off in order, so they can't move a sound. `V C > C V` is refused, and
is written `V C > 2 1`. `C1 C2 > C2 C1` is refused too, as is any rule in which a class would replace another
that lists the same sounds in the same order.

Features such as `[+voice]` and wildcards such as `C+`, `(C)?` and `...` are refused, so use a class or
optional sounds. Elsewhere `+`, `?` and `.` are sounds, as in `C + i` and `V.C`.
Sounds can't be taken out of a class, so `Oral = C - N` and `{C - h}` are refused. To have `-` as a member,
put it before the classes or last, as in `{C -}`.

Two things compile without doing what you may expect:

- A label such as `lenition:` is read as sounds, so write it as a comment. `[aeiou]` is read as one sound of
  that name, and the set is `{a e i o u}`.
- A number in a class's name doesn't tie two places to one sound. With `C1 = C`, `C1 _ C1` matches between
  any two consonants, and not just between two that are the same.

In rules and words alike, a sound is a letter with its diacritics (`a`, `aː`, `kʷ`, `h₂`), letters under a
tie bar (`t͡s`), or a name in square brackets (`[ch]`, which a shell needs quoted). `0` or `∅` is the empty word.
The IPA's `ɡ` (U+0261) and the keyboard's `g` are one letter wherever they stand, so `ɡʷ` is `gʷ`, and the
sound is printed as `g`. That goes for a class's name too, so `Vɡ` is the class `Vg`, and not `V ɡ`.
A machine file from before the two were merged runs as if its rules had been typed with `g`, unless one rule
gave them different results, as `{g ɡ} > {k x}` or `{g ɡ} a > {g x} a` did. Then the file may be refused.

## Describing the proto-language

Most ancestors aren't shaped like any real word. `not͡ʃe` has 864 of up to six sounds, and only 18 of them fit
[examples/latin.proto](examples/latin.proto), which begins like this:

    // Classical Latin, much simplified.
    V = a e i o u aː eː iː oː uː
    C = p t k kʷ b d g f s m n l r w j h
    Coda = p k s m n l r
    syllable: (C) V (Coda)
    syllable: {p t k b d g f} {l r} V (Coda)
    syllable: # s {p t k} (r) V (Coda)
    never: {p k n l} #
    never: {t d} l
    never: C h

Classes, sets, optional sounds, comments and spelling are as in rules, but the classes are the file's own.
It isn't compiled, and its sounds are matched to a machine's by name. Each `syllable:` or `never:` line has
a sequence of sounds, which can't all be optional. `#` at its start or end ties it to that edge of the word.
A word *fits* if both of these hold:

- Its sounds can be cut, in any way at all, into one or more syllables that each match a `syllable:` line.
  A file with no such line skips this test.
- No `never:` line matches anywhere in it, even across syllables.

Only the ancestor has to fit, and not the given word or the forms on the way to it.

    $ soundchange backward tmp/class.scm fwego -n 5 --proto examples/latin.proto
    fokoː
    foku
    fokoːm
    fokum
    $ soundchange fits examples/latin.proto lupum fɔkθ lhupu anstra
    lupum: fits
    fɔkθ: no syllable has ɔ
    lhupu: ruled out by line 10
    anstra: doesn't divide into syllables

- With `--proto`, the notes speak only of ancestors that fit. So there are only said to be longer ones if one
  of those fits, and with no note the list has every ancestor that fits. If there's none of any length, the
  note is "this word has no ancestors that fit".
- `fits` takes words as `forward` does, and exits with 0 whether or not they fit. It gives the first reason
  that applies, in the order above: the leftmost sound that no `syllable:` line has, then the first `never:`
  line that matches, and then that there's no way to cut the word.

## What's proved

- **Compiling.** A compiled machine changes every word just as its rules say, in order. src/rule.stet
  states what a rule means.
- **Combining.** A combined machine gives every word the same result as its files do, one after another,
  in the order named.
- **Saving.** A saved machine reads back as the same machine, with the same names for its sounds, however
  the file numbers them.
- **Damage.** A file is refused unless its header and checksum are right. That damage changes the checksum
  is only tested, and about one random change in four billion doesn't.
- **`-o`** writes over an ordinary file only if it has just found it to be empty or to begin with `SCMF`, and
  nothing else changes a file. What another program writes there in between isn't noticed. That a machine
  is replaced, and what becomes of links, pipes and devices, is only tested.
- **`forward`** prints the descendant of each word on its command line, one to a line and in order.
- **`backward`** lists all the word's ancestors within the length, and nothing else. Each is listed once,
  the shorter first and then sound by sound.
- **`backward`'s notes.** If it says that there are longer ancestors, or none at all, that's true. If it
  gives no note, the word has ancestors and all are listed. The proof always allows it to say "longer
  ancestors weren't looked for" instead. That it says so only when looking would be slow is only tested.
- **`backward --proto`** keeps the same promises for the ancestors that fit. So its list is the plain one
  without the words that don't fit.
- **`fits`** finds that a word fits just when the description allows it, and otherwise picks the first
  reason that applies. src/proto.stet states what a description means. Printing the verdict is only tested.

The proofs stop short of these jobs, which are only tested:

- **Reading what you typed.** That covers the text of rules and descriptions, with their classes, pairs of
  sets and line numbers. It also covers splitting a word into sounds, and telling which spellings are one
  sound, as `ɡ` and `g` are. So a rule that's misread is carried out as it was read.
- **Reading an older machine file that has `ɡ`.** The proofs hold for the machine that it's read as, but
  don't say that this machine does what its rules did.
- **Input and output.** That covers starting the right command on the right files and words, taking words
  from standard input, reading and writing the disk, laying a file out as FORMAT.md says, and the wording
  of notes and messages.
- **Giving an answer at all.** The proofs don't rule out refusing good input, a panic, or running out of
  time or memory.

## What's checked at run time

If one of these failed, the command would stop, and wouldn't give a wrong answer.

- Each word that `forward` or `backward` prints is first read back, and has to give the same sounds.
  What's proved of their printed lines rests on this check. That includes that each line from `backward`,
  typed back in and run forward, gives the word.
- Whenever a machine is compiled or loaded, its tables are complete, refer to no sound or state that it
  lacks, and have only names that a file can hold.
- A rule that's been read has no optional sound in its target, and its replacement covers all that can match.

## What's only tested

- That `backward` answers in good time, on files of 84 and 200 rules, and with `--proto` on 42 and 84. The 84
  are also tried with one more rule that repeats or reorders sounds.
- That a rule's tables stay small if its environments differ only far from the target.
- That a wrong description is refused, with its line and place. Generated ones are written out, read, and
  compared with trying every cut of every short word.
- That swaps, numbered swaps, subtractions, features and wildcards are refused, and that rules which only
  resemble them aren't.
- The notation. Generated rules are written out, compiled, and compared with a plain interpreter. They have
  classes, sets that replace sets and repeated sounds, with up to four places in each part and three environments.
- How text splits into sounds. Every Unicode character is tried alone, after a letter and in brackets, to see
  that it's refused or else has a valid name and reads back.
- That `ɡ` and `g` mean the same in words, rules and descriptions, and that an older file with either or both
  runs as if typed with `g`. Generated rules are compiled with two sounds, merged, and compared with the
  same rules typed with one.
- That a file with any one bit changed, or its end lost, is refused.
- The command line, the messages, `show`, and that a crash never leaves half a file.

## Speed

Nothing limits a command's time or memory, and five things grow exponentially.

- `backward` first tries to work out the ancestors of every length, which takes milliseconds on the
  examples, but gets much harder as deleting rules feed one another. If that isn't done in about three
  quarters of a second, it takes turns with a search of only the words within the length. That one gets
  several times harder with each sound of `--max-length`. These are whole runs, with printing:

  | Rules | `-n 3` or `4` | `-n 5` | `-n 7` | `-n 8` |
  |-|-|-|-|-|
  | 84: test/french.rules twice, for `pɔr` | 0.7 to 1.2 s | 0.7 to 1.2 s | 1.2 to 1.8 s, for 367,567 lines | 9 s, for 7.6 million |
  | The same after `C V C V > 1 2 3 4 1 2 3 4 / # _`, for `por` | 0.9 s | 1 s | 1.7 s and 90 MB, for 388,907 | 10 s, for 8.2 million |
  | 200 random everyday ones | 1.5 s | 1.7 s | 1.5 to 4 s | |
  | 400 of them | 1.5 s | 2.6 s | 20 s and 280 MB | |

  So what's still slow is a large file with a long length, and nothing is printed until a search ends.
  On the 84 rules, `-n 9` prints its first line after 8 seconds, and `-n 10` after 44. If the short search
  takes its turns in vain, the other is held up, typically by up to as long again as it takes alone.

  A word that has lost many sounds is slow sooner. On the 84 rules, `ã -n 6` prints its first line after
  7 seconds, and `ã -n 7` after over 30. A rule that repeats or reorders sounds anywhere in a word is costly
  too. If the reduplication above has no `/ # _`, `por -n 7` takes 8 seconds. After `C V C > 3 2 1` it takes
  2.4, and `wal -n 7` takes 32 seconds and 600 MB, for 3.2 million lines.
- `--proto` doesn't wait for the ancestors that don't fit. It usually makes a long search quicker, since a
  third search, of only the short words that fit, takes its turn before the short one. These are whole runs
  on the 84 rules, for `por`:

  | Description | `-n 4` | `-n 7` | `-n 8` | `-n 12` |
  |-|-|-|-|-|
  | None | 0.7 s | 1.2 s, for 398,058 lines | 5.3 s, for 8.3 million | |
  | examples/latin.proto | 0.7 s | 0.8 s, for 2,308 | 0.8 s, for 7,887 | 2 s, for 2.5 million |

  On test/french.rules alone, `tã -n 40` takes 0.06 s to list the 46 ancestors that fit the description in
  test/proto.sh. `fits` judges about a million words a second.

  What grows is a description that has to remember many sounds at once. With a line such as
  `never: p (X) (X) (X) (X) p` for each of twelve consonants, where `X` is any sound, `por -n 7` takes 2.6 s
  and 280 MB. One line with 24 `X`s in a row took a second and 600 MB on test/french.rules. With such a
  description, longer ancestors may not be looked for, even though they are without it.
- `compile` needs a state for each run of sounds that a rule has to hold back, to reorder or repeat it.
  With 18 consonants and 8 vowels, `C V C > 3 2 1` is instant, but `C V C C V C > 6 2 3 4 5 1` takes
  13 seconds and 1.8 GB of memory.
- Several environments cost little more than one, if they differ only at the far end of one side. Six such as
  `e (X) (X) _, i (X) (X) _`, with ten `(X)` each, compile at once to 3 KB. If they differ on both sides or next
  to the `_`, each multiplies the states. Five such as `e (X) (X) _ p, i (X) (X) _ t`, again with ten, take
  13 seconds and 1.4 GB, for a file of 125 MB. Fourteen such as `p (C) (C) _ (C) (C) p` cost about as much.
- In `forward`, each insertion with no environment doubles the word. After 24 of them, a word of one
  sound takes 7 seconds and 2.6 GB.
