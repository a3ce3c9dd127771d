// Extends a prefix to all that its completions share.

part extension_proofs

import ./chunks
import ./node { Node, has_a_key, size_under }
import ./spot { has_subtree, spot_at }

// Returns the key of the highest node under `prefix` that holds a value or is a fork.
pub fn extension_of<S: Key + Ordered + Copy + Owned, V>(root: Node<S, V>, prefix: [S]) -> List<S>? {
  claim (result is not none) == (root.count_at(prefix) > 0)
  claim if result is some(longer) { is_extension(root, prefix, longer) }

  spot = try spot_at(root, prefix)
  extra = spot.rest
  top = spot.node
  proof has_a_key(top)

  // Only the root can be the start of an unbranched run.
  if top.value is none and top.edges.is_single() {
    edge = top.edges.first[0]
    proof chunks.item_among_items(top.edges, chunks.start)
    prove every key: List<S> {
      identical(top.value_from(extra, key), edge.node.value_from(extra + edge.label(), key))
        and top.count_from(extra, key) == edge.node.count_from(extra + edge.label(), key)
    } by {
      only_edge_has_all(top, extra, key)
    }

    proof needed_node_ends_extension(root, prefix, extra + edge.label(), edge.node)
    return prefix + extra + [edge.first] + edge.rest
  }

  // This node holds a value or is a fork, so one more symbol would lose a key.
  proof needed_node_ends_extension(root, prefix, extra, top)
  prefix + extra
}
