// The words that claims about a walk are written in, and their lemmas. None of this is compiled.

part of walk

// The value that the walk has yet to give for a key.
pub spec fn Walk.value_left(self, key: [S]) -> V? {
  if key == @key { return @value }
  value_below(@key, @children.items(), key) else value_later(@later, @key, key)
}

// The number of entries that the walk has yet to give.
pub spec fn Walk.count_left(self) -> Int {
  Int(@value is not none)
    + size_under(@children.items())
    + @later.sum(group => size_under(group.edges.items()))
}

spec fn Walk.nodes_left(self) -> Int {
  nodes_under(@children.items()) + @later.sum(group => nodes_under(group.edges.items()))
}

// Whether `page` is the first entries that `before` had left, and this walk has the rest.
pub spec fn Walk.has_given(self, page: [Entry<S, V>], before: Walk<S, V>) -> Bool {
  (every entry in page { identical(before.value_left(entry.key), some(entry.value)) })
    and (every j in 0..page.size {
      every i in 0..j { precedes(page[i].key, page[j].key) }
    })
    and (every key: List<S> {
      if page.any(entry => entry.key == key) {
        @value_left(key) is none
      } else {
        identical(@value_left(key), before.value_left(key))
      }
    })
    and (every key: List<S> {
      @value_left(key) is none or every entry in page { precedes(entry.key, key) }
    })
    and @count_left() == before.count_left() - page.size
}

// Whether everything that's left is under the walk's key, as it is at the start.
pub spec fn Walk.is_at_top(self) -> Bool { @later.is_empty() }

proof fn first_edge_stands_apart<S: Key + Ordered + Copy + Owned, V>(
  path: [S],
  edges: [Edge<S, V>],
) {
  require edges.size > 0, are_ascending(edges)
  claim every key: List<S> {
    identical(
      value_below(path, edges, key),
      edges[0].node.value_from(path + edges[0].label(), key)
        else value_below(path, edges[1..], key),
    )
  }
}
