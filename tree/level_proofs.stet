// The words for a tree that has been taken apart along one key, which a trail and a merge both use.
// None of this is compiled.

// What has been set aside above an `Inner` part of the tree, which is being changed.
pub trait Level {
  type Symbol: Key + Ordered + Copy + Owned
  type Value
  type Inner

  // The symbols that lead down to the next level, or to the inner part.
  spec way_down(self) -> [Self.Symbol]

  // The value for a key that doesn't lead that way.
  spec value_aside(self, key: [Self.Symbol]) -> Self.Value?

  spec value_inside(inner: Self.Inner, key: [Self.Symbol]) -> Self.Value?
}

// The key that leads down through all the levels.
pub spec fn key_of<L: Level>(levels: [L]) -> [L.Symbol] {
  last = levels.last() else return []
  key_of(levels[..levels.size - 1]) + last.way_down()
}

// The value that the whole tree would have for a key, if it were put together.
pub spec fn value_of<L: Level>(levels: [L], inner: L.Inner, key: [L.Symbol]) -> L.Value? {
  path = key_of(levels)
  if path.is_prefix_of(key) {
    L.value_inside(inner, key[path.size..])
  } else {
    value_off_path(levels, key)
  }
}

// A key that doesn't lead all the way down gets its value from the lowest level that it does reach.
spec fn value_off_path<L: Level>(levels: [L], key: [L.Symbol]) -> L.Value? {
  last = levels.last() else return none
  above = levels[..levels.size - 1]
  path = key_of(above)
  if path.is_prefix_of(key) {
    last.value_aside(key[path.size..])
  } else {
    value_off_path(above, key)
  }
}
