// The words that claims about a spot are written in, and their lemmas. None of this is compiled.

part of spot

// These two take what's left of a key after the spot.
pub spec fn Spot.value_at(self, key: [S]) -> V? { @node.value_from(@rest, key) }
pub spec fn Spot.count_at(self, key: [S]) -> Int { @node.count_from(@rest, key) }

// Whether a sequence is a key, or begins one.
pub spec fn is_used_in<S: Key + Ordered + Copy + Owned, V>(root: Node<S, V>, key: [S]) -> Bool {
  root.value_at(key) is not none or root.count_at(key) > 0
}

pub spec fn Spot.is_used(self, key: [S]) -> Bool {
  @value_at(key) is not none or @count_at(key) > 0
}

// Whether this is where `path` leads from the root.
pub spec fn Spot.is_at(self, root: Node<S, V>, path: [S]) -> Bool {
  has_subtree(root, path, @rest, @node)
}

// Whether the keys that start with `path` are those of `top`, whose own key is `path + extra`.
pub spec fn has_subtree<S: Key + Ordered + Copy + Owned, V>(
  root: Node<S, V>,
  path: [S],
  extra: [S],
  top: Node<S, V>,
) -> Bool {
  every key: List<S> {
    if path.is_prefix_of(key) {
      identical(root.value_at(key), top.value_from(extra, key[path.size..]))
        and root.count_at(key) == top.count_from(extra, key[path.size..])
    }
  }
}

pub spec fn Spot.leads(self, symbol: S, next: Spot<S, V>) -> Bool {
  every key: List<S> {
    if key.size > 0 and key[0] == symbol {
      identical(@value_at(key), next.value_at(key[1..]))
        and @count_at(key) == next.count_at(key[1..])
    }
  }
}

// These show why a loop that takes steps ends.
pub spec fn Spot.nodes_left(self) -> Int { @node.nodes_below() }
pub spec fn Spot.symbols_left(self) -> Int { @rest.size }

pub spec fn Spot.is_below(self, other: Spot<S, V>) -> Bool {
  @nodes_left() < other.nodes_left()
    or (@nodes_left() == other.nodes_left() and @symbols_left() < other.symbols_left())
}

pub proof fn step_is_at<S: Key + Ordered + Copy + Owned, V>(
  root: Node<S, V>,
  path: [S],
  spot: Spot<S, V>,
  symbol: S,
  next: Spot<S, V>,
) {
  require spot.is_at(root, path), spot.leads(symbol, next)
  claim next.is_at(root, path + [symbol])
}
