// Lays out a machine's tables for people to read.
import unicode
import ./columns { Column }
import ./machine { Machine }
import ./spelling { spell }
import ./transducer { Transducer }

// Stands for any sound that a transducer doesn't name. No sound can be spelled this way.
const other = "*"

pub fn listing(machine: Machine) -> Text {
  var sections = List<Text>()
  for index, transducer in machine.transducers {
    sections.push("Rule {index + 1}, right to left\n{lookahead_table(transducer)}")
    sections.push("Rule {index + 1}, left to right\n{main_table(transducer)}")
  }

  if sections.is_empty() { "No rules\n" } else { sections.join("\n") }
}

fn lookahead_table(transducer: Transducer) -> Text {
  var lines: List<List<Text>> = [headings(transducer)]
  for index, outlook in transducer.lookahead {
    start: List<Text> = ["{index}", "{outlook.hint}"]
    lines.push(start + outlook.next.map(next => "→{next}"))
  }

  unicode.format_table(lines, [])
}

fn main_table(transducer: Transducer) -> Text {
  var lines: List<List<Text>> = [headings(transducer) + ["#"]]
  for index, state in transducer.states {
    for hint, row in state.rows {
      var cells: List<Text> = ["{index}", "{hint}"]
      for column, arc in row {
        cells.push("{written(transducer, column, arc.output)}→{arc.next}")
      }

      cells.push(spell(transducer.ending(index)))
      lines.push(cells)
    }
  }

  unicode.format_table(lines, [])
}

fn headings(transducer: Transducer) -> List<Text> {
  start: List<Text> = ["state", "hint"]
  start + transducer.sounds.map(sound => spelling.spell_sound(sound)) + [other]
}

fn written(transducer: Transducer, column: Column, output: [Column]) -> Text {
  proved require every named in output { named < transducer.sounds.size }

  if column < transducer.sounds.size { return spell(transducer.names(output)) }
  if output.is_empty() { other } else { spell(transducer.names(output)) + other }
}
