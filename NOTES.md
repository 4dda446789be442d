# Notes

## Open questions
None.

## Rules that must always hold
1. A compiled file changes a word just as its rules say, in the order that they're written.
2. A combined file gives the same result as applying its files one after another.
3. Sounds are matched by name across files, whatever their numbers.
4. Every ancestor listed produces the given word when its printed text is run forward.
5. No ancestor within the chosen length is left out, and none is longer, out of order or listed twice.
   With `--proto`, only the ancestors that fit count, here and in the next rule.
6. What `backward` says about longer ancestors, or none, is never false. With no note, the list has every
   ancestor.
7. A saved machine reads back as it was, and a damaged file is refused. One that was saved with `ɡ` reads
   back with `g` in its place.
8. With `--proto`, `backward` prints exactly those lines of the plain list that `fits` says fit, once each
   and in the same order.
9. A rule, a description or a word means the same, whether it's typed with `ɡ` (U+0261) or `g`.
10. `-o` never changes an ordinary file that holds something other than a machine.

## Other rules
- Nothing limits the size of a word or a table, so a command runs until memory runs out.
- A rule doesn't see its own changes. Every environment is tested on the word as it was before the rule,
  so `a > b / b _` turns `baa` into `bba`, and not `bbb`.
- A sound that a file never named passes through it unchanged, and belongs to none of its classes. So one
  student's `V` doesn't grow to hold another's vowels.
- A combined file is a chain of each rule's transducer, under one symbol table, and not one table of states.
- Of two matches that overlap, the left one wins. An insertion fills each gap at most once.
- Sets on the two sides of `>` pair off in order. If the sides have different numbers of sets, each new
  set replaces the one old set of its size, and the rule is refused if there isn't exactly one.
- A rule is refused if its new sets are its old ones in another order, as in `V C > C V`. Two sets are the
  same if they list the same sounds in the same order. A class or braces with one sound count as a set,
  but the rule is also refused if the larger sets alone are reordered.
- A rule is refused if a class would replace a class of another name that lists the same sounds in the same
  order. Braces aren't a class, even around one. Classes of one sound count too, where both sides have as
  many sets of one sound, which then pair off in order.
- A sound that's in a set twice, as when two of its classes overlap, counts twice toward the set's size.
- In a class's definition or in braces, a dash (`-`, `–`, `—` or `−`) is refused if that list has a class's
  name anywhere before it, and any member after it. Elsewhere it's a sound, as in `Edge = + - .`, `{C -}` and
  `{- C}`. So is one with a diacritic or in brackets, as in `{C [–] h}`.
- A class has to be defined above its use. Defining it again changes only the rules below.
- `a`, `á` and `aː` are three unrelated sounds. Names are compared in Unicode's NFC, once `ɡ` has become
  `g`, so `ɡ` with an acute accent is `ǵ`. No other letters are merged, not even the raised `ᶢ` and `ᵍ`.
- `ɡ` is `g` in a class's name too. So `Vɡ` is the class `Vg`, and a class and then the sound is `V ɡ`.
- A message that quotes a line, a word or a class's name shows `ɡ` if that was typed. A sound is printed as
  `g`, and sorts as `g`.
- A machine file that was saved while `ɡ` was a sound of its own runs as if its rules had been typed with
  `g`. It's refused only if a set in one rule's target gave the two letters different results, as
  `{g ɡ} > {k x}` did. That goes even for `{g ɡ} a > {g x} a`, which kept one of them. But where the letter
  that was kept is the last on both sides, as in `a {g ɡ} > a {g x}`, the change to the other applies.
- Stress marks, `.` and `-` are sounds of their own, so a rule has to allow for them, as in `V (ˈ) _`.
- Rules and classes can't have a feature, which is a name in brackets that begins with `+`, `-`, `−` or `±`,
  even `[+]`. Nor can they have a wildcard, which is `+` or `?` straight after a class's name, `}` or `)`,
  or else `..` or `…`, even in brackets. Words and machine files may have all of these as sounds.
- A word can't have spaces. Capitals from A to Z and digits need brackets, as in `[H2]`.
- In a replacement, a position needs a space after a sound or a set: `a > j 1`, and not `a > j1`.
- No sound's name has any of `> → / _ # = , ∅ Ø ( ) { } [ ] * ; ! $ |`.
- Invisible characters, such as a zero-width space or a variation selector, are refused in a sound.
- `->` and `→` mean `>`, `Ø` means `0`, and `___` means `_`. Commas between a set's members are optional.
- A dash or a mathematical sign is refused if it touches the arrow, as in `-->`. With a space, it's a sound.
- A line of rules ends at any of Unicode's line breaks, even a CR alone. A line of words ends at LF or CR LF.
- A file with no rules changes nothing.
- An ancestor is any sequence of sounds, pronounceable or not. Those of one length are sorted sound by
  sound, by code point.
- `backward` says on standard error if there are longer ancestors, or none at all, or that longer ones
  weren't looked for, and still exits with 0. It only leaves them unlooked for if finding them all would take
  more than about half a second. That's counted in steps, so the same file, word and length always give
  the same note. With `--proto` that may be the cost of the ancestors that don't fit, or of a very intricate
  description, so the note can be given even if no longer word could fit.
- A description of a proto-language has classes, sets, optional sounds, comments, line breaks and spelling
  as rules do, with the same refusals. `syllable:` and `never:` are in small letters, with no space before
  the colon. A line has one sequence, so a comma outside braces is refused.
- A description is refused for any other kind of line, a `#` in the middle of a line, a line whose sounds
  are all optional, or having no `syllable:` or `never:` line.
- The empty word has no syllables, so it fits only a description with no `syllable:` line.
- For `no syllable has X`, a sound counts if any `syllable:` line has it, even as an optional one. Being in
  a class that no such line uses doesn't count.
- A wrong file, rule or word exits with 1, and a wrong command line with 2. `forward` and `fits` stop at the
  first wrong line of their input, and leave a blank line blank. A word that doesn't fit isn't wrong.
- `-o` replaces an ordinary file only if it's empty or begins with `SCMF`, and isn't one of the command's
  inputs. So it refuses one that it may not read, and `-o /dev/stdout >> notes.txt` is refused too. The
  file is looked at just before it's written, so a mistake in the inputs is reported first.
