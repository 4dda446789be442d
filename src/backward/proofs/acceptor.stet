part of acceptor

pub proof fn reached_in_parts(acceptor: Acceptor, start: Int, first: [Sound], second: [Sound]) {
  require 0 <= start < acceptor.nodes.size
  claim match acceptor.reached(start, first) {
    some(middle) => acceptor.reached(start, first + second) == acceptor.reached(middle, second)
    none => acceptor.reached(start, first + second) is none
  }

  if first.size > 0 and acceptor.nodes[start].next.get(first[0]) is some(next) {
    reached_in_parts(acceptor, next, first[1..], second)
  }
}

spec fn is_link(node: Node, sound: Sound, next: Int) -> Bool {
  not node.is_final
    and node.next.get(sound) == next
    and every other, _ in node.next { other == sound }
}

proof fn chain_accepts_prefixes(chain: Acceptor, word: [Sound], other: [Sound]) {
  require chain.nodes.size == word.size + 1 and chain.nodes[word.size].next.is_empty()
  require every at in 0..word.size { is_link(chain.nodes[at], word[at], at + 1) }
  claim if other.is_prefix_of(word) {
    chain.reached(0, other) == other.size
  } else {
    chain.reached(0, other) is none
  }

  if other.last() is some(last) {
    chain_accepts_prefixes(chain, word, other[..other.size - 1])
    reached_in_parts(chain, 0, other[..other.size - 1], [last])
  }
}
