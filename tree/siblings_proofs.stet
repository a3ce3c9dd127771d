// The words that claims about siblings are written in, and their lemmas. None of this is compiled.

part of siblings

// The value that the groups have for a whole key.
pub spec fn value_later<S: Key + Ordered + Copy + Owned, V>(
  later: [Siblings<S, V>],
  path: [S],
  key: [S],
) -> V? {
  last = later.last() else return none
  own = if last.depth <= path.size {
    value_below(path[..last.depth], last.edges.items(), key)
  } else {
    none
  }

  own else value_later(later[..later.size - 1], path, key)
}

// Each group branches off `path` toward greater symbols, and further down than the one before.
pub spec fn are_later<S: Key + Ordered + Copy + Owned, V>(
  later: [Siblings<S, V>],
  path: [S],
) -> Bool {
  (every group in later {
    group.edges.items().size > 0
      and are_ascending(group.edges.items())
      and group.depth < path.size
      and path[group.depth] < group.edges.items()[0].first
  })
    and every j in 0..later.size {
      every i in 0..j { later[i].depth < later[j].depth }
    }
}

pub proof fn later_comes_after<S: Key + Ordered + Copy + Owned, V>(
  later: [Siblings<S, V>],
  path: [S],
) {
  require are_later(later, path)
  claim every key: List<S> {
    if value_later(later, path, key) is not none {
      precedes(path, key) and not path.is_prefix_of(key)
    }
  }

  if later.size > 0 { later_comes_after(later[..later.size - 1], path) }
}
