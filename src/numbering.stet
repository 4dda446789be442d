// A Set keeps its keys in the order that they were added, so it can number sounds and states.

// Returns the key's position, after adding it at the end if it's new.
pub fn number<K: Key + Copy + Owned>(edit known: Set<K>, key: K) -> Size {
  claim result < known.size and known.keys()[result] == key
  claim (old known).keys().is_prefix_of(known.keys())
  claim known.size == (old known).size
    or (known.size == (old known).size + 1 and result == known.size - 1)

  if known.position(key) is some(position) { return position }
  known.add(key)
  known.size - 1
}

test "a key keeps the number that it was first given" {
  var known = Set<Char>()
  expect "abacb".char_list().map(c => number(edit known, c)) == [0, 1, 0, 2, 1]
}
