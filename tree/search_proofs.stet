// The words that claims about a search are written in, and their lemmas. None of this is compiled.

part of node

// How often `count` has to be halved, rounding up, to get it down to 1. That's its logarithm.
spec fn halvings(count: Int) -> Int {
  claim result >= 0

  if count <= 1 { 0 } else { 1 + halvings(count - count / 2) }
}

proof fn few_halvings(count: Int, bits: Int) {
  require bits >= 0, count <= 1 << bits
  claim halvings(count) <= bits

  if count > 1 { few_halvings(count - count / 2, bits - 1) }
}

proof fn halvings_grow(smaller: Int, larger: Int) {
  require smaller <= larger
  claim halvings(smaller) <= halvings(larger)

  if smaller > 1 { halvings_grow(smaller - smaller / 2, larger - larger / 2) }
}

// Seven halvings get `item_count` down to no less than the number of chunks.
proof fn halvings_of_chunks(other_count: Int, item_count: Int) {
  require other_count > 0, item_count > 128 * other_count
  claim halvings(other_count + 1) + 7 <= halvings(item_count)

  // That's exact for the fewest items that so many chunks can hold.
  prove halvings(128 * other_count + 1) == halvings(other_count + 1) + 7

  halvings_grow(128 * other_count + 1, item_count)
}

// Whether a call has made at most `count` searches among a node's children. One search looks at no
// more than 57 of them, since a list can't have over 2^56.
pub spec fn searched_at_most(count: Int) -> Bool {
  place_of.calls.size <= count and Edge.is_before.calls.size <= 57 * count
}
