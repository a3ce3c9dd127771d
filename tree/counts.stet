// The words that claims about counts of keys are written in, and their lemmas. None of this is
// compiled.

part of node

// The number of keys that start with `prefix`, as the tree has it stored. `count_completions`
// claims both this and the number that an iterator gives.
pub spec fn Node.count_at(self, prefix: [S]) -> Int {
  decreases (prefix.size, 2)
  claim result >= 0

  if prefix.is_empty() { @size } else { count_under(@edges.items(), prefix) }
}

pub spec fn count_under<S: Key + Ordered + Copy + Owned, V>(
  edges: [Edge<S, V>],
  prefix: [S],
) -> Int {
  decreases (prefix.size, 1)
  claim result >= 0

  if prefix.is_empty() { return 0 }
  at = edges.find_where(edge => edge.first == prefix[0]) else return 0
  edges[at].node.count_from(edges[at].rest, prefix[1..])
}

// The same, for a node whose own key is `path`.
pub spec fn Node.count_from(self, path: [S], prefix: [S]) -> Int {
  decreases (prefix.size, 3)
  claim result >= 0

  if prefix.is_prefix_of(path) { return @size }
  if path.is_prefix_of(prefix) { @count_at(prefix[path.size..]) } else { 0 }
}

// Whether the keys that start with `prefix` are those of `top`, whose own key is `prefix + extra`.
pub spec fn Node.has_subtree(self, prefix: [S], extra: [S], top: Node<S, V>) -> Bool {
  every key: List<S> {
    if prefix.is_prefix_of(key) {
      identical(@value_at(key), top.value_from(extra, key[prefix.size..]))
        and @count_at(key) == top.count_from(extra, key[prefix.size..])
    }
  }
}

// Whether `longer` begins every key that has `prefix`, and anything longer still begins fewer.
pub spec fn Node.is_extension(self, prefix: [S], longer: [S]) -> Bool {
  prefix.is_prefix_of(longer)
    and (every key: List<S> {
      if prefix.is_prefix_of(key) and @value_at(key) is not none { longer.is_prefix_of(key) }
    })
    and every further: List<S> {
      if longer.is_prefix_of(further) and further.size > longer.size {
        @count_at(further) < @count_at(prefix)
      }
    }
}

// No branch is dead.
pub proof fn has_a_key<S: Key + Ordered + Copy + Owned, V>(node: Node<S, V>) {
  require not node.is_empty()
  claim node.size > 0

  if node.value is none { has_a_key(node.edges.first[0].node) }
}

// One of a tree's keys.
pub spec fn key_in<S: Key + Ordered + Copy + Owned, V>(node: Node<S, V>) -> [S] {
  require not node.is_empty()
  claim node.value_at(result) is not none

  if node.value is not none { return [] }
  edge = node.edges.first[0]
  edge.label() + key_in(edge.node)
}

proof fn needed_node_ends_extension<S: Key + Ordered + Copy + Owned, V>(
  root: Node<S, V>,
  prefix: List<S>,
  extra: [S],
  top: Node<S, V>,
) {
  require root.has_subtree(prefix, extra, top), top.is_needed()
  claim root.is_extension(prefix, prefix + extra)

  longer = prefix + extra
  prove every further: List<S> {
    if longer.is_prefix_of(further) and further.size > longer.size {
      root.count_at(further) < top.size
    }
  } by {
    count_is_at_most(top, further[prefix.size..][extra.size..])
  }
}

proof fn only_edge_has_all<S: Key + Ordered + Copy + Owned, V>(
  node: Node<S, V>,
  path: [S],
  key: [S],
) {
  require node.value is none, node.edges.items().size == 1

  spec edge = node.edges.items()[0]

  claim identical(node.value_from(path, key), edge.node.value_from(path + edge.label(), key))
  claim node.count_from(path, key) == edge.node.count_from(path + edge.label(), key)
}

// Going on from a node that holds a value or is a fork leaves out some of its keys.
proof fn count_is_at_most<S: Key + Ordered + Copy + Owned, V>(node: Node<S, V>, prefix: [S]) {
  claim node.count_at(prefix) <= node.size - Int(node.is_needed() and prefix.size > 0)
  decreases prefix.size

  edges = node.edges.items()
  if prefix.size > 0 and edges.find_where(edge => edge.first == prefix[0]) is some(at) {
    skipped = 1 + edges[at].rest.size
    if prefix.size > skipped { count_is_at_most(edges[at].node, prefix[skipped..]) }
    if edges.size >= 2 {
      has_a_key(edges.without(at)[0].node)
      prove size_under(edges.without(at)) > 0
    }
  } else if node.is_needed() {
    has_a_key(node)
  }
}
