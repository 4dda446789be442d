# soundchange

`soundchange` is a command for students of historical linguistics. You write ordered sound changes, such
as "p becomes b between vowels", and it compiles them into a *machine*, which is a file of state tables.
Machines from different students can be combined into one. You can run a machine forward to get a word's
descendant, or backward to list the word's possible ancestors.

## A first example

You need the Stet toolchain, with `stet` on your PATH. Run these commands in the folder that holds this
file. The first two build the program, and let this shell find it.

    $ stet build -o tmp/soundchange
    $ export PATH="$PWD/tmp:$PATH"

One student has written the changes from Classical to Vulgar Latin, and another those from there to Spanish.
Compile both files, and combine them in that order.

    $ soundchange compile examples/vulgar-latin.rules -o tmp/latin.scm
    $ soundchange compile examples/spanish.rules -o tmp/spanish.scm
    $ soundchange combine tmp/latin.scm tmp/spanish.scm -o tmp/class.scm

Now you can take two Latin words to Spanish, and ask which Vulgar Latin words of up to four sounds would
have become *fuego*.

    $ soundchange forward tmp/class.scm lupum skolam
    lobo
    eskwela
    $ soundchange backward tmp/spanish.scm fwego --max-length 4
    fɔko
    soundchange: there are ancestors longer than 4, which aren't listed

## The commands

- `compile RULES -o FILE` turns a file of rules into a machine.
- `combine MACHINE... -o FILE` joins any number of machines, with the earliest changes first. It matches
  their sounds by name.
- `forward MACHINE WORD...` prints each word's descendant. With no words, it reads one from each line of
  standard input. Put `--` before a word that begins with `-`, here or in `backward`.
- `backward MACHINE WORD -n N` lists the word's ancestors of up to N sounds, with the shorter ones first. `-n` is
  short for `--max-length`. A note on standard error says if there are longer ancestors, or none at all. If
  finding out would cost too much, it says "longer ancestors weren't looked for". With no note, the list has
  every ancestor of any length.
- `backward --proto PROTO` lists just the ancestors that fit a description of the proto-language, and
  `fits PROTO WORD...` says why a word doesn't. See [Describing the proto-language](#describing-the-proto-language).
- `show MACHINE` prints each rule's tables. `b→2` writes b and goes to state 2, `*` is any sound that
  the rule doesn't name, and `#` is the end of the word. [FORMAT.md](FORMAT.md) explains the tables and the file.

**Take care with `-o`.** It replaces an empty file or a machine without asking, even a damaged one, so long as
it begins with `SCMF`. So `combine -o *.scm`, with the output's name forgotten, replaces the first machine.
It refuses one of the command's own inputs, a file that it may not read, and any other ordinary file, even
in `-o /dev/stdout >> notes.txt`.

## Writing rules

Each line of a file defines a class of sounds, or gives one rule.

    V = a e i o u     // a class: one capital, then any small letters or digits, as in Front
    p > b / V _ V     // p becomes b between vowels

| To | Write |
|-|-|
| change a sound everywhere | `w > v` |
| change several in step, by sets or classes | `{p t k} > {b d g}` |
| change a sequence | `k t > t͡ʃ` |
| delete, here at the end of a word | `m > 0 / _ #` |
| insert, here at its start | `0 > e / # _ s C` |
| reorder or repeat what matched | `V r > 2 1` |
| allow an optional sound | `u > y / _ (C) (C) i` |
| allow either of two environments | `s > h / _ C, _ #` |

Rules apply from top to bottom. Each makes all its changes at once, so it doesn't see its own results:
`a > b / b _` turns `baa` into `bba`, and not `bbb`.

Sets on the two sides of `>` pair off in order, so they can't move a sound. `V C > C V` is refused, and
is written `V C > 2 1`. `C1 C2 > C2 C1` is refused too, as is any rule in which a class would replace another
that lists the same sounds in the same order.

A rule or a class can't have a feature such as `[+voice]`, which is any name in brackets that begins with `+`,
`-`, `−` or `±`. Nor can it have a wildcard, which is `+` or `?` straight after a class's name, `}` or `)`, or
else `..` or `…`, even in brackets. Use a class or optional sounds instead. Elsewhere `+`, `?` and `.` are
sounds, as in `C + i` and `V.C`.

Sounds can't be taken out of a class, so `Oral = C - N` and `{C - h}` are refused. That goes for any dash (`-`,
`–`, `—` or `−`) that has a class anywhere before it in the list, and a member after it. To have a dash as a
member, put it before the classes, last, or in brackets, as in `{C -}`. One with a diacritic is a sound too.

Two things compile without doing what you may expect:

- A label such as `lenition:` is read as sounds, so write it as a comment. `[aeiou]` is read as one sound of
  that name, and the set is `{a e i o u}`.
- A number in a class's name doesn't tie two places to one sound. With `C1 = C`, `C1 _ C1` matches between
  any two consonants, and not just between two that are the same.

In rules and words alike, a sound is a letter with its diacritics (`a`, `aː`, `kʷ`, `h₂`), letters under a
tie bar (`t͡s`), or a name in square brackets (`[ch]`, which a shell needs quoted). `0` or `∅` is the empty word.

The IPA's `ɡ` (U+0261) and the keyboard's `g` are one letter wherever they stand, so `ɡʷ` is `gʷ`, and the
sound is printed as `g`. That goes for a class's name too, so `Vɡ` is the class `Vg`, and not `V ɡ`.
A machine file from before the two were merged runs as if its rules had been typed with `g`, unless one rule
gave them different results, as `{g ɡ} > {k x}` or `{g ɡ} a > {g x} a` did. Then the file may be refused.

## Describing the proto-language

Most ancestors aren't shaped like any real word. `not͡ʃe` has 864 of up to six sounds, and only 18 of them fit
[examples/latin.proto](examples/latin.proto), which begins like this:

    // Classical Latin, much simplified.
    V = a e i o u aː eː iː oː uː
    C = p t k kʷ b d g f s m n l r w j h
    Coda = p k s m n l r
    syllable: (C) V (Coda)
    syllable: {p t k b d g f} {l r} V (Coda)
    syllable: # s {p t k} (r) V (Coda)
    never: {p k n l} #
    never: {t d} l
    never: C h

Classes, sets, optional sounds, comments and spelling are as in rules, but the classes are the file's own.
It isn't compiled, and its sounds are matched to a machine's by name. Each `syllable:` or `never:` line has
a sequence of sounds, which can't all be optional. `#` at its start or end ties it to that edge of the word.
A word *fits* if both of these hold:

- Its sounds can be cut, in any way at all, into one or more syllables that each match a `syllable:` line.
  A file with no such line skips this test.
- No `never:` line matches anywhere in it, even across syllables.

Only the ancestor has to fit, and not the given word or the forms on the way to it.

    $ soundchange backward tmp/class.scm fwego -n 5 --proto examples/latin.proto
    fokoː
    foku
    fokoːm
    fokum
    $ soundchange fits examples/latin.proto lupum fɔkθ lhupu anstra
    lupum: fits
    fɔkθ: no syllable has ɔ
    lhupu: ruled out by line 10
    anstra: doesn't divide into syllables

- With `--proto`, the notes speak only of ancestors that fit. So there are only said to be longer ones if one
  of those fits, and with no note the list has every ancestor that fits. If there's none of any length, the
  note is "this word has no ancestors that fit".
- `fits` takes words as `forward` does, and exits with 0 whether or not they fit. It gives the first reason
  that applies, in the order above: the leftmost sound that no `syllable:` line has, then the first `never:`
  line that matches, and then that there's no way to cut the word.

## What's proved

`stet prove` shows that these hold for every input, whenever the program gives an answer.

- **Compiling.** A compiled machine changes every word just as its rules say, in order. src/rule.stet
  states what a rule means.
- **Combining.** A combined machine gives every word the same result as its files do, one after another,
  in the order named.
- **Saving.** A saved machine reads back as the same machine, with the same names for its sounds, however
  the file numbers them. A file is refused unless its header and checksum are right.
- **`-o`** writes over an ordinary file only if it has just found it to be empty or to begin with `SCMF`, and
  nothing else changes a file. What another program writes there in between isn't noticed.
- **`forward`** prints the descendant of each word on its command line, one to a line and in order.
- **`backward`** lists all the word's ancestors within the length, and nothing else. Each is listed once,
  the shorter first and then sound by sound.
- **`backward`'s notes.** If it says that there are longer ancestors, or none at all, that's true. If it
  gives no note, the word has ancestors and all are listed. The proof always allows it to say "longer
  ancestors weren't looked for" instead.
- **`backward --proto`** keeps the same promises for the ancestors that fit. So its list is the plain one
  without the words that don't fit.
- **`fits`** finds that a word fits just when the description allows it, and otherwise picks the first
  reason that applies. src/proto.stet states what a description means.

The proofs rest on three checks that are made as the program runs. If one failed, the command would stop, and
wouldn't give a wrong answer.

- Each word that `forward` or `backward` prints is first read back, and has to give the same sounds. That's
  why each line from `backward`, typed back in and run forward, gives the word.
- Whenever a machine is compiled or loaded, its tables have to be complete, refer to no sound or state that it
  lacks, and have only names that a file can hold.
- A rule that's been read can't have an optional sound in its target, and its replacement has to cover all
  that can match.

## What's only tested

The proofs stop short of these jobs, which `stet test --scripts` tests.

- **Reading rules and descriptions.** A rule that's misread would be carried out as it was read. Generated rules
  are written out, compiled, and compared with a plain interpreter, and generated descriptions are compared with
  trying every cut of every short word. The tests also check that a mistake is refused with its line and place,
  and that rules which only resemble swaps, subtractions, features or wildcards aren't refused.
- **Splitting a word into sounds,** and telling which spellings are one sound, as `ɡ` and `g` are. Every Unicode
  character is tried alone, after a letter and in brackets.
- **Reading an older machine file that has `ɡ`.** The proofs hold for the machine that it's read as, but don't
  say that this machine does what its rules did. Generated rules with two spellings are merged, and compared
  with the same rules typed with one.
- **Noticing damage.** A file with any one bit changed, or its end lost, is refused in the tests. About one
  random change in four billion would leave the checksum right.
- **Input and output.** That covers starting the right command on the right files and words, taking words from
  standard input, reading and writing the disk, and laying a file out as FORMAT.md says. It also covers `show`,
  printing the verdict of `fits`, and the wording of notes and messages.
- **Writing with `-o`.** The tests check that a machine is replaced, that a crash never leaves half a file, and
  what becomes of links, pipes and devices.
- **Giving an answer at all, and in good time.** The proofs don't rule out refusing good input, a panic, or
  running out of time or memory. `backward` is timed on files of 42 to 200 rules, some with a description or with
  a rule that repeats or reorders sounds. The tests also check that it only leaves longer ancestors unlooked for
  when looking would be slow, and that a rule's tables stay small if its environments differ only far from
  the target.

## Speed

With ordinary rules, `compile`, `combine`, `forward` and `fits` answer at once. So does `backward` on the examples.
On a whole class's file of 80 to 200 rules, it usually takes a few seconds at most, up to `-n 7`.

Nothing limits a command's time or memory, so a slow one runs until it ends, you press Ctrl-C, or memory runs
out. `backward` prints nothing until its search is over. These are the things that get slow.

| What's slow | Roughly how slow | What to do |
|-|-|-|
| `backward` on a large file, with a long length | Each added sound costs several times more. On 84 rules, `-n 8` takes 5 to 10 seconds, and `-n 10` prints nothing for about half a minute. | Start with a small `-n`, and raise it. Use `--proto`, which can bring even `-n 12` down to seconds. |
| The same, for a word that has lost many sounds, after a rule that repeats or reorders sounds anywhere in a word, or on 400 rules | Even `-n 7` can take half a minute. | Do the same, and tie such a rule to its place, as with `/ # _`. |
| A description that has to remember many sounds, as a dozen lines like `never: p (X) (X) (X) (X) p` do | It takes seconds and hundreds of megabytes, and longer ancestors may not be looked for. | Shorten those lines, or leave them out. |
| Compiling a rule that reorders or repeats a long run of sounds | `C V C > 3 2 1` is instant, but `C V C C V C > 6 2 3 4 5 1` takes over 10 seconds and 2 GB. | Use smaller classes, and leave the sounds at either end to the environment if they stay put. |
| Compiling a rule with several long environments that differ on both sides, or next to the `_` | Five like `e (X) (X) _ p, i (X) (X) _ t`, with ten `(X)` each, take over 10 seconds, for a file of 125 MB. | Use fewer optional sounds, or join environments with a set. Those that differ only at the far end of one side are cheap. |
| `forward` after many insertions with no environment | Each doubles the word, so 24 of them take seconds and gigabytes. | Give each insertion an environment. |

## Reading the code

src/main.stet is the command line. src/notation.stet reads rules, src/compile.stet turns them into tables, and
src/machine_file.stet saves those. The top of src/backward/ancestors.stet explains how `backward` searches.
[NOTES.md](NOTES.md) has the rules that must always hold, and the fine points that this page leaves out.
