// The words that claims about an extension are written in, and their lemmas.
// None of this is compiled.

part of extension

// Whether `longer` begins every key that has `prefix`, and anything longer still begins fewer.
spec fn is_extension<S: Key + Ordered + Copy + Owned, V>(
  root: Node<S, V>,
  prefix: [S],
  longer: [S],
) -> Bool {
  prefix.is_prefix_of(longer)
    and (every key: List<S> {
      if prefix.is_prefix_of(key) and root.value_at(key) is not none { longer.is_prefix_of(key) }
    })
    and every further: List<S> {
      if longer.is_prefix_of(further) and further.size > longer.size {
        root.count_at(further) < root.count_at(prefix)
      }
    }
}

proof fn needed_node_ends_extension<S: Key + Ordered + Copy + Owned, V>(
  root: Node<S, V>,
  prefix: List<S>,
  extra: [S],
  top: Node<S, V>,
) {
  require has_subtree(root, prefix, extra, top), top.is_needed()
  claim is_extension(root, prefix, prefix + extra)

  longer = prefix + extra
  prove every further: List<S> {
    if longer.is_prefix_of(further) and further.size > longer.size {
      root.count_at(further) < top.size
    }
  } by {
    count_is_at_most(top, further[prefix.size..][extra.size..])
  }
}

proof fn only_edge_has_all<S: Key + Ordered + Copy + Owned, V>(
  node: Node<S, V>,
  path: [S],
  key: [S],
) {
  require node.value is none, node.edges.items().size == 1

  spec edge = node.edges.items()[0]

  claim identical(node.value_from(path, key), edge.node.value_from(path + edge.label(), key))
  claim node.count_from(path, key) == edge.node.count_from(path + edge.label(), key)
}

// Going on from a node that holds a value or is a fork leaves out some of its keys.
proof fn count_is_at_most<S: Key + Ordered + Copy + Owned, V>(node: Node<S, V>, prefix: [S]) {
  claim node.count_at(prefix) <= node.size - Int(node.is_needed() and prefix.size > 0)
  decreases prefix.size

  edges = node.edges.items()
  if prefix.size > 0 and edges.find_where(edge => edge.first == prefix[0]) is some(at) {
    skipped = 1 + edges[at].rest.size
    if prefix.size > skipped { count_is_at_most(edges[at].node, prefix[skipped..]) }
    if edges.size >= 2 { has_a_key(edges.without(at)[0].node) }
  } else if node.is_needed() {
    has_a_key(node)
  }
}
