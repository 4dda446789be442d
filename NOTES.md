# Notes

## Open questions
- Does a rule see its own changes? SPEC.md doesn't say. Here it doesn't: every environment is tested
  on the word as it was before the rule, so `a > b / b _` turns `baa` into `bba`, and not `bbb`.
- What does a file do with a sound that its author never named? Here the sound passes through
  unchanged, and belongs to none of that file's classes. So one student's `V` doesn't grow to hold
  another's vowels, which would make a combined file differ from its parts.
- Should a combined file be one table of states? Here it's a chain of each rule's transducer, under
  one symbol table. One table gives the same answers, but grows exponentially with the rules.

## Rules that must always hold
1. A compiled file changes a word just as its rules say, in the order that they're written.
2. A combined file gives the same result as applying its files one after another.
3. Sounds are matched by name across files, whatever their numbers.
4. Every ancestor listed produces the given word when run forward.
5. No ancestor within the chosen length is left out, and none is longer or listed twice.
6. A saved machine reads back as it was, and a damaged file is refused.
