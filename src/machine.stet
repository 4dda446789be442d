// What one file holds: a transducer for each rule, each reading what the one before it wrote.
//
// They're kept apart on purpose. Multiplied out into one table, some thirty ordinary rules need
// gigabytes.
import ./spelling { Sound, Word }
import ./transducer { Transducer }

pub data Machine { transducers: List<Transducer> }

pub fn Machine.run(self, ancestor: [Sound]) -> Word {
  var word = copy ancestor
  for transducer in @transducers { word = transducer.run(word) }
  word
}

pub fn combine(machines: [Machine]) -> Machine {
  Machine { transducers: machines.flat_map(machine => machine.transducers) }
}
