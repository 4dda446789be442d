// Keeps just the words that fit a proto-language, without going through them one by one.
import ./acceptor { Acceptor, AnyWord, Node }
import ./budget { Budget }
import ./numbering { number }
import ./proto { Proto }
import ./readings { Readings }
import ./spelling { Sound }

pub fn fitting(words: Acceptor, proto: Proto, edit budget: Budget) -> Acceptor {
  claim every word: AnyWord {
    if succeeds {
      result.accepts(word.sounds) == (words.accepts(word.sounds) and proto.allows(word.sounds))
    }
  }

  var readings = Readings(proto)
  var pairs = Set.of([Pair { node: 0, reading: 0 }]), nodes = List<Node>()
  while nodes.size < pairs.size {
    pair = pairs.key_at(nodes.size)
    nodes.push(pair.fitting_node(words, edit readings, edit pairs, edit budget))
  }

  Acceptor(nodes)
}

// Where a word leads in an acceptor, and in the readings.
data Pair { node: Size, reading: Size }

// Numbers the pairs that are one sound further on, and returns the node that leads to them.
fn Pair.fitting_node(
  self,
  words: Acceptor,
  edit readings: Readings,
  edit pairs: Set<Pair>,
  edit budget: Budget,
) -> Node {
  node = words.nodes[@node]
  budget.spend(:row, 1)
  budget.spend(:entry, node.next.size, each: 2)
  var next = Map<Sound, Size>()
  for sound, to in node.next {
    if readings.move(@reading, sound, edit budget) is some(reading) {
      next[sound] = number(edit pairs, Pair { node: to, reading })
    }
  }

  Node { is_final: node.is_final and readings.fits(@reading), next }
}
