// What one file holds: a transducer for each rule, each reading what the one before it wrote.
//
// They're kept apart on purpose. Multiplied out into one table, some thirty ordinary rules need
// gigabytes.
import ./spelling { Sound, Word }
import ./transducer { Transducer }

pub data Machine { transducers: List<Transducer> }

pub fn Machine.run(self, ancestor: [Sound]) -> Word {
  claim result == descendant(@transducers, ancestor)

  var word = copy ancestor
  for transducer in @transducers { word = transducer.run(word) }

  word
}

pub fn combine(machines: [Machine]) -> Machine {
  // A combined machine gives the same result as its parts do, one after another.
  claim every word: Word {
    descendant(result.transducers, word) == one_after_another(machines, word)
  } by {
    combined_in_order(machines, word)
  }

  Machine { transducers: machines.flat_map(machine => machine.transducers) }
}

// ## What a machine means

pub spec fn descendant(transducers: [Transducer], word: [Sound]) -> [Sound] {
  last = transducers.last() else return word
  last.output_from(0, descendant(transducers[..transducers.size - 1], word))
}

pub spec fn one_after_another(machines: [Machine], word: [Sound]) -> [Sound] {
  last = machines.last() else return word
  descendant(last.transducers, one_after_another(machines[..machines.size - 1], word))
}

pub proof fn joined_in_order(early: [Transducer], late: [Transducer], word: [Sound]) {
  claim descendant(early + late, word) == descendant(late, descendant(early, word))

  if late.size > 0 { joined_in_order(early, late[..late.size - 1], word) }
}

proof fn combined_in_order(machines: [Machine], word: [Sound]) {
  claim descendant(machines.flat_map(machine => machine.transducers), word)
    == one_after_another(machines, word)

  if machines.last() is some(last) {
    earlier = machines[..machines.size - 1]
    combined_in_order(earlier, word)
    joined_in_order(earlier.flat_map(machine => machine.transducers), last.transducers, word)
  }
}
