# soundchange

Compiles ordered sound changes into binary state machines, combines them, and runs them forward to
a word's descendant or backward to its possible ancestors.

Build it with `stet build -o tmp/soundchange`, and put that on your PATH.

    $ soundchange compile examples/vulgar-latin.rules -o tmp/latin.scm
    $ soundchange compile examples/spanish.rules -o tmp/spanish.scm
    $ soundchange combine tmp/latin.scm tmp/spanish.scm -o tmp/class.scm
    $ soundchange forward tmp/class.scm lupum skolam
    lobo
    eskwela
    $ soundchange backward tmp/spanish.scm fwego --max-length 4
    fɔko
    soundchange: there are ancestors longer than 4, which aren't listed

- `combine` takes any number of files, with the earliest changes first. It matches their sounds by name.
- `forward` with no words reads one from each line of standard input. Put `--` before a word that
  begins with `-`, here or in `backward`.
- `backward` lists shorter ancestors first. The length counts sounds. On standard error it says if there
  are longer ancestors, or none at all. If finding out would cost too much, it says "longer ancestors
  weren't looked for". With no note, the list has every ancestor of any length.
- `show FILE` prints each rule's tables. `b→2` writes b and goes to state 2, `*` is any sound that
  the rule doesn't name, and `#` is the end of the word. [FORMAT.md](FORMAT.md) explains the tables and the file.

## Writing rules

    V = a e i o u     // a class: one capital, then any small letters or digits, as in Front
    p > b / V _ V     // p becomes b between vowels

| To | Write |
|-|-|
| change a sound everywhere | `w > v` |
| change several in step, by sets or classes | `{p t k} > {b d g}` |
| change a sequence | `k t > t͡ʃ` |
| delete, here at the end of a word | `m > 0 / _ #` |
| insert, here at its start | `0 > e / # _ s C` |
| reorder or repeat what matched | `V r > 2 1` |
| allow an optional sound | `u > y / _ (C) (C) i` |
| allow either of two environments | `s > h / _ C, _ #` |

Rules apply from top to bottom. Each makes all its changes at once, so it doesn't see its own results.

Sets on the two sides of `>` pair off in order, so they can't move a sound. `V C > C V` is refused, and
is written `V C > 2 1`. Features such as `[+voice]` and wildcards such as `C+`, `(C)?` and `...` are
refused too, so use a class or optional sounds. Elsewhere `+`, `?` and `.` are sounds, as in `C + i` and `V.C`.

In rules and words alike, a sound is a letter with its diacritics (`a`, `aː`, `kʷ`, `h₂`), letters under a
tie bar (`t͡s`), or a name in square brackets (`[ch]`, which a shell needs quoted). `0` or `∅` is the empty word.

## What's proved

| Proved | Where the proof stops |
|-|-|
| A compiled machine changes every word just as its rules say, in order. src/rule.stet states what a rule means. | It starts from rules that have been read. Reading their text, looking up classes and pairing off sets are only tested. |
| A saved machine reads back as the same machine, with the same names for its sounds, however the file's symbol table numbers them and whatever other names it has. | It's about a file's bytes in memory. That they're laid out as FORMAT.md says is only tested. |
| The machine that `combine` saves gives every word the same result as the files' machines do, one after another, in the order named. | It runs from the bytes that are read to the bytes that are made for saving. Getting them to and from the right files is only tested. |
| No file is accepted unless its header and checksum are right. | That damage changes the checksum is only tested. CRC-32 misses about one random change in four billion. |
| Given words as arguments, `forward` prints each one's descendant, one to a line and in order, unless it refuses the file or a word. | Splitting text into sounds, and reading words from standard input, are only tested. |
| `backward` lists all the word's ancestors within the length, and nothing else. Each is listed once, the shorter first and then sound by sound. | It starts from the word's sounds. Splitting text into sounds is only tested. |
| Unless `backward` says that longer ancestors weren't looked for, it says that there are some, or that there's no ancestor at all, just when that's true. It never gives one of those two notes falsely. | The wording is only tested, and so is that a quick search does look for them. |

These proofs are about runs that finish. They don't rule out a panic, or running out of time or memory.
That the command line starts the right command on the right files and words, and that good input isn't
refused, are only tested.

## What's checked at run time

If one of these failed, the command would stop, and wouldn't give a wrong answer.

- Each word that `forward` or `backward` prints is first read back, and has to give the same sounds.
  Given that check, it's proved that each line from `backward`, typed back in and run forward, gives the word.
- Whenever a machine is compiled or loaded, its tables are complete, refer to no sound or state that it
  lacks, and have only names that a file can hold.
- A rule that's been read has no optional sound in its target, and its replacement covers all that can match.

## What's only tested

- That `backward` answers in good time, on files of 84 and 200 rules.
- That swaps, features and wildcards are refused, and that rules which only resemble them aren't.
- The notation. Generated rules are written out, compiled, and compared with a plain interpreter. They have
  classes, sets that replace sets and repeated sounds, with up to four places in each part and three environments.
- How text splits into sounds. Every Unicode character is tried alone, after a letter and in brackets, to see
  that it's refused or else has a valid name and reads back.
- That a file with any one bit changed, or its end lost, is refused.
- The command line, the messages, `show`, and that a crash never leaves half a file.

## Speed

Nothing limits a command's time or memory, and three things grow exponentially.

- `backward` first tries to work out the ancestors of every length, which takes milliseconds on the
  examples, but gets much harder as deleting rules feed one another. If that isn't done in about three
  quarters of a second, it takes turns with a search of only the words within the length. That one gets
  several times harder with each sound of `--max-length`. These are whole runs, with printing:

  | Rules | `-n 3` or `4` | `-n 5` | `-n 7` | `-n 8` |
  |-|-|-|-|-|
  | 84: test/french.rules twice, for `pɔr` | 0.7 to 1.2 s | 0.7 to 1.2 s | 1.2 to 1.8 s, for 367,567 lines | 9 s, for 7.6 million |
  | 200 random everyday ones | 1.5 s | 1.7 s | 1.5 to 4 s | |
  | 400 of them | 1.5 s | 2.6 s | 20 s and 280 MB | |

  So what's still slow is a large file with a long length, and nothing is printed until a search ends.
  On the 84 rules, `-n 9` prints its first line after 8 seconds, and `-n 10` after 44. If the short search
  takes its turns in vain, the other is held up, typically by up to as long again as it takes alone.
- `compile` needs a state for each run of sounds that a rule has to hold back, to reorder or repeat it.
  With 18 consonants and 8 vowels, `C V C > 3 2 1` is instant, but `C V C C V C > 6 2 3 4 5 1` takes
  13 seconds and 1.8 GB of memory.
- In `forward`, each insertion with no environment doubles the word. After 24 of them, a word of one
  sound takes 7 seconds and 2.6 GB.
