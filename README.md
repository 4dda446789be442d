# soundchange

Compiles ordered sound changes into binary state machines, combines them, and runs them forward to
a word's descendant or backward to its possible ancestors.

Build it with `stet build -o tmp/soundchange`, and put that on your PATH.

    $ soundchange compile examples/vulgar-latin.rules -o tmp/latin.scm
    $ soundchange compile examples/spanish.rules -o tmp/spanish.scm
    $ soundchange combine tmp/latin.scm tmp/spanish.scm -o tmp/class.scm
    $ soundchange forward tmp/class.scm lupum skolam
    lobo
    eskwela
    $ soundchange backward tmp/spanish.scm fwego --max-length 4
    fɔko
    soundchange: there are ancestors longer than 4, which aren't listed

- `combine` takes any number of files, with the earliest changes first. It matches their sounds by name.
- `forward` with no words reads one from each line of standard input.
- `backward` lists shorter ancestors first. The length counts sounds.
- `show FILE` prints each rule's tables. `b→2` writes b and goes to state 2, `*` is any sound that
  the rule doesn't name, and `#` is the end of the word. [FORMAT.md](FORMAT.md) explains the tables and the file.

## Writing rules

    V = a e i o u     // a class: one capital, then any small letters or digits, as in Front
    p > b / V _ V     // p becomes b between vowels

| To | Write |
|-|-|
| change a sound everywhere | `w > v` |
| change several in step, by sets or classes | `{p t k} > {b d g}` |
| change a sequence | `k t > t͡ʃ` |
| delete, here at the end of a word | `m > 0 / _ #` |
| insert, here at its start | `0 > e / # _ s C` |
| reorder or repeat what matched | `V r > 2 1` |
| allow an optional sound | `u > y / _ (C) (C) i` |
| allow either of two environments | `s > h / _ C, _ #` |

Rules apply from top to bottom. Each makes all its changes at once, so it doesn't see its own results.

In rules and words alike, a sound is a letter with its diacritics (`a`, `aː`, `kʷ`, `h₂`), letters under a
tie bar (`t͡s`), or a name in square brackets (`[ch]`, which a shell needs quoted). `0` or `∅` is the empty word.

## What's proved

- A combined machine gives the same result as running its parts one after another, for every word,
  however each part numbers its sounds.
- Every ancestor listed produces the given word when run forward, and is within the chosen length.
- The set of ancestors that `backward` works out lacks none. That it then lists each one within the length,
  once and in order, is only tested.
- A machine never refers to a sound or a state that it lacks, because that's checked whenever one is
  compiled or loaded.

These proofs are about machines and words in memory, and runs that finish.

## What's only tested

- A compiled machine does what its rules say. It's compared with a plain interpreter, on generated rules.
- A file reads back as the same machine however its symbol table is numbered, and a damaged one is refused.
- A printed word reads back as the same sounds.
- The commands, their messages, and that a crash never leaves half a file.

## Speed

`backward` works out the ancestors of every length before it lists any, and that gets exponentially
harder as deleting rules feed one another. The examples take milliseconds. With random rules, of
which over a quarter delete a sound, 100 take about a second and 300 are out of reach, even with a small
`--max-length`. The other commands aren't affected.
