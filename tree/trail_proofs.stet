// The words that claims about a trail are written in. None of this is compiled.

part of trail

// The key of the focus.
pub spec fn Trail.key(self) -> [S] { key_of(@parents) }

// The number of nodes above the focus.
pub spec fn Trail.depth(self) -> Int { @parents.size }

// The size that the tree would have if it were closed now, and its value for a key.
pub spec fn Trail.size(self) -> Int { size_of(@parents, @focus) }
pub spec fn Trail.value_at(self, key: [S]) -> V? { value_of(@parents, @focus, key) }

spec fn key_of<S: Key + Ordered + Copy + Owned, V>(parents: [Parent<S, V>]) -> [S] {
  last = parents.last() else return []
  key_of(parents[..parents.size - 1]) + last.label()
}

spec fn size_of<S: Key + Ordered + Copy + Owned, V>(
  parents: [Parent<S, V>],
  focus: Node<S, V>,
) -> Int {
  parents.sum(parent => parent.size) + focus.size
}

spec fn value_of<S: Key + Ordered + Copy + Owned, V>(
  parents: [Parent<S, V>],
  focus: Node<S, V>,
  key: [S],
) -> V? {
  path = key_of(parents)
  if path.is_prefix_of(key) {
    focus.value_at(key[path.size..])
  } else {
    value_off_path(parents, key)
  }
}

// A key that doesn't lead to the focus gets its value from the lowest parent that it does lead to.
spec fn value_off_path<S: Key + Ordered + Copy + Owned, V>(
  parents: [Parent<S, V>],
  key: [S],
) -> V? {
  last = parents.last() else return none
  above = parents[..parents.size - 1]
  path = key_of(above)
  if path.is_prefix_of(key) {
    last.value_beside(key[path.size..])
  } else {
    value_off_path(above, key)
  }
}
