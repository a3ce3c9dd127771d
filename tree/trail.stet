// Changes a node at any depth, without recursion.
//
// Every change to a map has three steps: open the tree at a key, change the node that's there, and
// close the tree again.

import ./node { Node, Parent }

// A tree that has been taken apart along one key. `focus` is the node at that key, and `parents`
// are the nodes above it, from the root down.
pub type Trail<S: Key + Ordered + Copy + Owned, V> {
  parents: List<Parent<S, V>>,
  pub focus: Node<S, V>,
}

// If the tree has no node at `key`, the focus is a new one that has no value.
pub fn Trail.open(take root: Node<S, V>, key: [S]) -> Trail<S, V> {
  var parents = List<Parent<S, V>>(), focus = root, rest = key
  while not rest.is_empty() {
    (parent, child) = focus.detach_child(rest)
    rest = rest[parent.label_size()..]
    parents.push(parent)
    focus = child
  }

  Trail { parents, focus }
}

// Puts the tree together again, and returns its root.
pub fn Trail.close(take self) -> Node<S, V> {
  var parents = take @parents, node = take @focus
  while parents.pop() is some(parent) { node = parent.attach(node) }
  node
}
