# Notes

## Rules that must always hold
1. A compiled file changes a word just as its rules say, in the order that they're written.
2. A combined file gives the same result as applying its files one after another.
3. Sounds are matched by name across files, whatever their numbers.
4. Every ancestor listed produces the given word when its printed text is run forward.
5. No ancestor within the chosen length is left out, and none is longer, out of order or listed twice.
6. What `backward` says about longer ancestors, or none, is never false. With no note, the list has every
   ancestor.
7. With `--proto`, rules 5 and 6 count only the ancestors that fit. So `backward` prints exactly those lines
   of the plain list that `fits` says fit.
8. A saved machine reads back as it was, apart from rule 9, and a damaged file is refused.
9. `ɡ` (U+0261) means `g` in a rule, a description or a word, and reads back as `g` from a saved machine.
10. `-o` never changes an ordinary file that holds something other than a machine.

## Other rules

### Sounds and words
- `a`, `á` and `aː` are three unrelated sounds. Names are compared in Unicode's NFC.
- `ɡ` becomes `g` before names are compared or sorted, so with an acute accent it's `ǵ`. Only a message that
  quotes a line, a word or a class's name shows it as typed. An older machine file is refused only if a set in
  one rule's target gave the two letters different results. But if one of them was kept, and is the last sound
  on both sides, as in `a {g ɡ} > a {g x}`, the change to the other applies.
- Stress marks, `.` and `-` are sounds of their own, so a rule has to allow for them, as in `V (ˈ) _`.
- A word can't have spaces. Capitals from A to Z and digits need brackets, as in `[H2]`.
- No sound's name has any of `> → / _ # = , ∅ Ø ( ) { } [ ] * ; ! $ |`, or an invisible character, such as a
  zero-width space or a variation selector.

### Writing rules
- `->` and `→` mean `>`, `Ø` means `0`, and `___` means `_`. Commas between a set's members are optional.
- A dash or a mathematical sign is refused if it touches the arrow, as in `-->`. With a space, it's a sound.
- In a replacement, a position needs a space after a sound or a set: `a > j 1`, and not `a > j1`.
- A class has to be defined above its use. Defining it again changes only the rules below.
- If the sides of `>` have different numbers of sets, each new set replaces the one old set of its size, and
  the rule is refused if there isn't exactly one. A sound that's in a set twice, as when two of its classes
  overlap, counts twice toward that size.
- In a swap, two sets are the same if they list the same sounds in the same order. A class or braces with one
  sound count as a set there, but can't hide a swap of the larger sets.
- A class may replace itself, or braces with the same sounds, since braces aren't a class even around one.
  Classes of one sound only replace each other where both sides have as many sets of one sound.
- A line of rules ends at any of Unicode's line breaks, even a CR alone. A line of words ends at LF or CR LF.

### Running them
- Of two matches that overlap, the left one wins. An insertion fills each gap at most once.
- A sound that a file never named passes through it unchanged, and belongs to none of its classes. So one
  student's `V` doesn't grow to hold another's vowels.
- A file with no rules changes nothing.
- A combined file is a chain of each rule's transducer, under one symbol table, and not one table of states.
- An ancestor is any sequence of sounds, pronounceable or not. Sounds are sorted by code point.
- `backward` only leaves longer ancestors unlooked for if finding them all would take more than about half a
  second. That's counted in steps, so the same file, word and length always give the same note. With `--proto`
  it may be the cost of the ancestors that don't fit, or of a very intricate description, so the note can be
  given even if no longer word could fit.

### Descriptions of a proto-language
- A description has the line breaks and the refusals that rules have. `syllable:` and `never:` are in small
  letters, with no space before the colon. A line has one sequence, so a comma outside braces is refused.
- A description is refused for any other kind of line, a `#` in the middle of a line, or having no `syllable:`
  or `never:` line.
- The empty word has no syllables, so it fits only a description with no `syllable:` line.
- For `no syllable has X`, a sound counts if any `syllable:` line has it, even as an optional one. Being in
  a class that no such line uses doesn't count.

### The command line
- A wrong file, rule or word exits with 1, and a wrong command line with 2. A note from `backward` leaves the
  exit code at 0.
- `forward` and `fits` stop at the first wrong line of their input, and leave a blank line blank.
- What the file after `-o` holds is looked at just before it's written, so a mistake in the inputs is
  reported first.
