// The words that claims about the search for a shared key are written in, and their lemmas.
// None of this is compiled.

part of overlap

pub spec fn is_shared<S: Key + Ordered + Copy + Owned, V>(
  a: Node<S, V>,
  b: Node<S, V>,
  key: [S],
) -> Bool {
  a.value_at(key) is not none and b.value_at(key) is not none
}

spec fn are_needed<S: Key + Ordered + Copy + Owned, V>(edges: [Edge<S, V>]) -> Bool {
  every edge in edges { edge.node.is_needed() }
}

spec fn both_have<S: Key + Ordered + Copy + Owned, V>(
  one: [Edge<S, V>],
  other: [Edge<S, V>],
  key: [S],
) -> Bool {
  value_under(one, key) is not none and value_under(other, key) is not none
}

spec fn Forks.have(self, key: [S]) -> Bool { both_have(@one.items(), @other.items(), key) }

spec fn Forks.is_aligned(self) -> Bool {
  @one.items().size > 0
    and @other.items().size > 0
    and @one.items()[0].first == @other.items()[0].first
}

spec fn Forks.is_end_of(self, whole: Forks<S, V>) -> Bool {
  whole.one.items().size > 0
    and @one.items().size > 0
    and whole.one.items()[0].first <= @one.items()[0].first
}

spec fn Forks.come_after(self, symbol: S) -> Bool {
  @one.items().size == 0 or symbol < @one.items()[0].first
}

// These two show why the search ends.

spec fn Forks.nodes_left(self) -> Int { nodes_under(@one.items()) + nodes_under(@other.items()) }

spec fn nodes_below<S: Key + Ordered + Copy + Owned, V>(twins: Twins<S, V>?) -> Int {
  if twins is some(pair) { pair.one.nodes_below() + pair.other.nodes_below() } else { 0 }
}

// The rest take a whole key, and the `path` that leads to where the search is.

spec fn has_key<S: Key + Ordered + Copy + Owned, V>(spot: Spot<S, V>, path: [S], key: [S]) -> Bool {
  spot.node.value_from(path + spot.rest, key) is not none
}

spec fn both_lead_to<S: Key + Ordered + Copy + Owned, V>(
  path: [S],
  one: Edge<S, V>,
  other: Edge<S, V>,
  key: [S],
) -> Bool {
  path.is_prefix_of(key)
    and one.value_at(key[path.size..]) is not none
    and other.value_at(key[path.size..]) is not none
}

spec fn is_under<S: Key + Ordered + Copy + Owned, V>(
  twins: Twins<S, V>?,
  path: [S],
  key: [S],
) -> Bool {
  twins is some(pair)
    and path.is_prefix_of(key)
    and is_shared(pair.one, pair.other, key[path.size..])
}

spec fn is_later<S: Key + Ordered + Copy + Owned, V>(
  later: [Forks<S, V>],
  path: [S],
  key: [S],
) -> Bool {
  last = later.last() else return false
  (last.depth <= path.size
      and path[..last.depth].is_prefix_of(key)
      and last.have(key[last.depth..]))
    or is_later(later[..later.size - 1], path, key)
}

// Each branches off `path` toward greater symbols, and further down than the one before.
spec fn are_later<S: Key + Ordered + Copy + Owned, V>(later: [Forks<S, V>], path: [S]) -> Bool {
  (every forks in later {
    forks.depth == path.size or (forks.depth < path.size and forks.come_after(path[forks.depth]))
  })
    and every j in 0..later.size {
      every i in 0..j { later[i].depth < later[j].depth }
    }
}

proof fn later_comes_after<S: Key + Ordered + Copy + Owned, V>(later: [Forks<S, V>], path: [S]) {
  require are_later(later, path), every forks in later { forks.depth < path.size }
  claim every key: List<S> {
    if is_later(later, path, key) { not precedes(key, path) }
  }

  if later.size > 0 { later_comes_after(later[..later.size - 1], path) }
}
