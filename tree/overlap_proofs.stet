// The words that claims about the search for a shared key are written in, and their lemmas.
// None of this is compiled.

part of overlap

pub spec fn is_shared<S: Key + Ordered + Copy + Owned, V>(
  a: Node<S, V>,
  b: Node<S, V>,
  key: [S],
) -> Bool {
  a.value_at(key) is not none and b.value_at(key) is not none
}

spec fn are_needed<S: Key + Ordered + Copy + Owned, V>(edges: [Edge<S, V>]) -> Bool {
  every edge in edges { edge.node.is_needed() }
}

spec fn both_have<S: Key + Ordered + Copy + Owned, V>(
  one: [Edge<S, V>],
  other: [Edge<S, V>],
  key: [S],
) -> Bool {
  value_under(one, key) is not none and value_under(other, key) is not none
}

spec fn Forks.have(self, key: [S]) -> Bool { both_have(@one.edges.items(), @other.items(), key) }

spec fn Forks.is_aligned(self) -> Bool {
  @one.edges.items().size > 0
    and @other.items().size > 0
    and @one.edges.items()[0].first == @other.items()[0].first
}

spec fn Forks.starts_no_sooner_than(self, whole: Forks<S, V>) -> Bool {
  whole.one.edges.items().size > 0
    and @one.edges.items().size > 0
    and whole.one.edges.items()[0].first <= @one.edges.items()[0].first
}

spec fn Forks.come_after(self, symbol: S) -> Bool {
  @one.edges.items().size == 0 or symbol < @one.edges.items()[0].first
}

// These two show why the search ends.

spec fn Forks.nodes_left(self) -> Int {
  nodes_under(@one.edges.items()) + nodes_under(@other.items())
}

spec fn nodes_below<S: Key + Ordered + Copy + Owned, V>(twins: Twins<S, V>?) -> Int {
  if twins is some(pair) { pair.one.nodes_below() + pair.other.nodes_below() } else { 0 }
}

// The rest take a whole key, and the `path` that leads to where the search is.

spec fn has_key<S: Key + Ordered + Copy + Owned, V>(spot: Spot<S, V>, path: [S], key: [S]) -> Bool {
  spot.node.value_from(path + spot.rest, key) is not none
}

spec fn both_lead_to<S: Key + Ordered + Copy + Owned, V>(
  path: [S],
  one: Edge<S, V>,
  other: Edge<S, V>,
  key: [S],
) -> Bool {
  path.is_prefix_of(key)
    and one.value_at(key[path.size..]) is not none
    and other.value_at(key[path.size..]) is not none
}

spec fn is_under<S: Key + Ordered + Copy + Owned, V>(
  twins: Twins<S, V>?,
  path: [S],
  key: [S],
) -> Bool {
  twins is some(pair)
    and path.is_prefix_of(key)
    and is_shared(pair.one, pair.other, key[path.size..])
}

spec fn Forks.have_whole(self, path: [S], key: [S]) -> Bool {
  depth = @one.depth
  depth <= path.size and path[..depth].is_prefix_of(key) and @have(key[depth..])
}

spec fn is_later<S: Key + Ordered + Copy + Owned, V>(
  later: [Forks<S, V>],
  path: [S],
  key: [S],
) -> Bool {
  any forks in later { forks.have_whole(path, key) }
}

spec fn one_side<S: Key + Ordered + Copy + Owned, V>(later: [Forks<S, V>]) -> [Siblings<S, V>] {
  later.map(forks => forks.one)
}

// So what's known of the order of one tree's keys holds for the keys that both have.
proof fn shared_is_on_one_side<S: Key + Ordered + Copy + Owned, V>(
  later: [Forks<S, V>],
  path: [S],
) {
  claim every key: List<S> {
    if is_later(later, path, key) { value_later(one_side(later), path, key) is not none }
  }

  if later.size > 0 { shared_is_on_one_side(later[..later.size - 1], path) }
}
