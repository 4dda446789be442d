import ./compile { compile }
import ./machine { Machine }
import ./notation
import ./spelling

pub fn machine_for(rules: Str) -> Machine { compile(notation.parse(rules)) }

// Runs each of the words, which have spaces between them.
pub fn run_all(machine: Machine, words: Str) -> Text {
  words.words().map(word => spelling.spell(machine.run(spelling.parse_word(word)))).join(" ")
}
