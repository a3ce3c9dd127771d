// The words that claims about a trail are written in. None of this is compiled.

part of trail

// The key of the focus.
pub spec fn Trail.key(self) -> [S] { key_of(@parents) }

// The number of nodes above the focus.
pub spec fn Trail.depth(self) -> Int { @parents.size }

// The size that the tree would have if it were closed now, and its value for a key.
pub spec fn Trail.size(self) -> Int { size_of(@parents, @focus) }
pub spec fn Trail.value_at(self, key: [S]) -> V? { value_of(@parents, @focus, key) }

spec fn size_of<S: Key + Ordered + Copy + Owned, V>(
  parents: [Parent<S, V>],
  focus: Node<S, V>,
) -> Int {
  parents.sum(parent => parent.size) + focus.size
}
