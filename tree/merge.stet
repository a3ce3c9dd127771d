// Moves one tree's entries into another, a whole subtree at a time where they don't overlap.

import ./node { Edge, Node }
import ./trail { Trail }

// A part of the newer tree that has yet to be moved.
type Subtree<S: Key + Ordered + Copy + Owned, V> { key: List<S>, node: Node<S, V> }

// Where both trees have a key, `newer` gives its value.
pub fn merge<S: Key + Ordered + Copy + Owned, V>(
  take older: Node<S, V>,
  take newer: Node<S, V>,
) -> Node<S, V> {
  var root = older, pending: List<Subtree<S, V>> = [Subtree { key: [], node: newer }]
  while pending.pop() is some(subtree) {
    Subtree { key, node } = take subtree
    var trail = Trail.open(root, key)
    var left_over = trail.focus.absorb(node)
    root = trail.close()

    // Stacking these backward moves them in ascending order, which shifts the fewest edges.
    while left_over.pop() is some(edge) {
      pending.push(Subtree { key: key + [edge.first] + edge.rest, node: edge.node })
    }
  }

  root
}
