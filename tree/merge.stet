// Moves one tree's entries into another, a whole subtree at a time where they don't overlap.

import ./node { Edge, Node, are_ascending, nodes_under, value_below }
import ./trail { Trail }

// A part of the newer tree that has yet to be moved.
type Subtree<S: Key + Ordered + Copy + Owned, V> { key: List<S>, node: Node<S, V> }

// Where both trees have a key, `newer` gives its value.
pub fn merge<S: Key + Ordered + Copy + Owned, V>(
  take older: Node<S, V>,
  take newer: Node<S, V>,
) -> Node<S, V> {
  claim every key: List<S> {
    identical(result.value_at(key), merged_value(old older, old newer, key))
  }

  var root = older, pending: List<Subtree<S, V>> = [Subtree { key: [], node: newer }]
  while pending.pop() is some(subtree) {
    decreases nodes_in(pending)
    invariant every other: List<S> {
      identical(
        pending_value(pending, other) else root.value_at(other),
        merged_value(old older, old newer, other),
      )
    }

    Subtree { key, node } = take subtree
    var trail = Trail.open(root, key)
    var left_over = trail.focus.absorb(node)
    root = trail.close()

    spec nodes_left = nodes_in(pending) + nodes_under(left_over)

    // Stacking these backward moves them in ascending order, which shifts the fewest edges.
    while left_over.pop() is some(edge) {
      invariant are_ascending(left_over)
      invariant nodes_in(pending) + nodes_under(left_over) == nodes_left
      invariant every other: List<S> {
        identical(
          pending_value(pending, other)
            else value_below(key, left_over, other)
            else root.value_at(other),
          merged_value(old older, old newer, other),
        )
      }

      proof last_edge_stands_apart(key, left_over, edge)
      pending.push(Subtree { key: key + [edge.first] + edge.rest, node: edge.node })
    }
  }

  root
}

// The claims above are written in terms of these definitions, which are never compiled.

pub spec fn merged_value<S: Key + Ordered + Copy + Owned, V>(
  older: Node<S, V>,
  newer: Node<S, V>,
  key: [S],
) -> V? {
  newer.value_at(key) else older.value_at(key)
}

spec fn nodes_in<S: Key + Ordered + Copy + Owned, V>(pending: [Subtree<S, V>]) -> Int {
  pending.sum(subtree => 1 + subtree.node.nodes_below())
}

spec fn pending_value<S: Key + Ordered + Copy + Owned, V>(
  pending: [Subtree<S, V>],
  key: [S],
) -> V? {
  last = pending.last() else return none
  pending_value(pending[..pending.size - 1], key) else last.node.value_from(last.key, key)
}

proof fn last_edge_stands_apart<S: Key + Ordered + Copy + Owned, V>(
  path: [S],
  edges: [Edge<S, V>],
  last: Edge<S, V>,
) {
  require are_ascending(edges + [last])
  claim every key: List<S> {
    identical(
      value_below(path, edges + [last], key),
      last.node.value_from(path + [last.first] + last.rest, key) else value_below(path, edges, key),
    )
  }
}
