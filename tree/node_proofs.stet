// The words that claims about a tree are written in, and their lemmas. None of this is compiled.

part of node

pub spec fn are_ascending<S: Key + Ordered + Copy + Owned, V>(edges: [Edge<S, V>]) -> Bool {
  every j in 0..edges.size {
    every i in 0..j { edges[i].first < edges[j].first }
  }
}

// Below the root, a node has to hold a value or be a fork.
pub spec fn Node.is_needed(self) -> Bool { @value is not none or @edges.items().size >= 2 }

pub spec fn size_under<S: Key + Ordered + Copy + Owned, V>(edges: [Edge<S, V>]) -> Int {
  edges.sum(edge => edge.node.size)
}

// The number of nodes that some edges lead to, at any depth. It shows why loops over a tree end.
pub spec fn nodes_under<S: Key + Ordered + Copy + Owned, V>(edges: [Edge<S, V>]) -> Int {
  claim result >= 0

  edges.sum(edge => 1 + edge.node.nodes_below())
}

pub spec fn Node.nodes_below(self) -> Int {
  claim result >= 0

  nodes_under(@edges.first) + @edges.others.sum(chunk => nodes_under(chunk))
}

pub proof fn nodes_below_is_flat<S: Key + Ordered + Copy + Owned, V>(node: Node<S, V>) {
  claim node.nodes_below() == nodes_under(node.edges.items())

  sum_by_pieces(
    chunks.joined(node.edges.others),
    node.edges.others,
    edge => 1 + edge.node.nodes_below(),
  )
}

pub spec fn Edge.label(self) -> [S] { [@first] + @rest }

// The value that a tree has for a key. The other claims are all in terms of this.
pub spec fn Node.value_at(self, key: [S]) -> V? {
  decreases (key.size, 2)

  if key.is_empty() { @value } else { value_under(@edges.items(), key) }
}

pub spec fn value_under<S: Key + Ordered + Copy + Owned, V>(edges: [Edge<S, V>], key: [S]) -> V? {
  decreases (key.size, 1)

  if key.is_empty() { return none }
  at = edges.find_where(edge => edge.first == key[0]) else return none
  edges[at].value_at(key)
}

pub spec fn Edge.value_at(self, key: [S]) -> V? {
  decreases (key.size, 0)

  if @label().is_prefix_of(key) { @node.value_at(key[1 + @rest.size..]) } else { none }
}

// The value that some edges have for a whole key, if they leave the node whose key is `path`.
pub spec fn value_below<S: Key + Ordered + Copy + Owned, V>(
  path: [S],
  edges: [Edge<S, V>],
  key: [S],
) -> V? {
  if path.is_prefix_of(key) { value_under(edges, key[path.size..]) } else { none }
}

// The value that a node has for a whole key, if its own key is `path`.
pub spec fn Node.value_from(self, path: [S], key: [S]) -> V? {
  if path.is_prefix_of(key) { @value_at(key[path.size..]) } else { none }
}

// Whether `found` has the size and value of the longest key that begins `query`, out of those that
// are shorter than `limit`.
pub spec fn Node.is_longest_match(self, query: [S], limit: Int, found: (Size, read V)?) -> Bool {
  require limit <= query.size + 1

  if found is some((size, value)) {
    size < limit
      and identical(@value_at(query[..size]), some(value))
      and every longer in size + 1..limit { @value_at(query[..longer]) is none }
  } else {
    every size in 0..limit { @value_at(query[..size]) is none }
  }
}

// The value that an edge would have for a key, if it led to `node`.
spec fn Edge.value_with(self, node: Node<S, V>, key: [S]) -> V? {
  if @label().is_prefix_of(key) { node.value_at(key[1 + @rest.size..]) } else { none }
}

pub spec fn Parent.label(self) -> [S] { @edges.items()[@edges.index_of(@gap)].label() }

// A parent's value for a key that doesn't lead into its gap.
pub spec fn Parent.value_beside(self, key: [S]) -> V? {
  if key.is_empty() { @value } else { value_under(@edges.items(), key) }
}

// The value that a parent would have for a key, if `child` were in its gap.
pub spec fn Parent.value_with(self, child: Node<S, V>, key: [S]) -> V? {
  if @label().is_prefix_of(key) { child.value_at(key[@label().size..]) } else { @value_beside(key) }
}

pub Parent<S, V> is Level {
  Symbol = S
  Value = V
  Inner = Node<S, V>

  spec fn way_down(self) -> [S] { @label() }
  spec fn value_aside(self, key: [S]) -> V? { @value_beside(key) }
  spec fn value_inside(inner: Node<S, V>, key: [S]) -> V? { inner.value_at(key) }
}

// The number of keys that start with `prefix`, as the tree has it stored. `count_completions`
// claims both this and the number that an iterator gives.
pub spec fn Node.count_at(self, prefix: [S]) -> Int {
  decreases (prefix.size, 2)
  claim result >= 0

  if prefix.is_empty() { @size } else { count_under(@edges.items(), prefix) }
}

pub spec fn count_under<S: Key + Ordered + Copy + Owned, V>(
  edges: [Edge<S, V>],
  prefix: [S],
) -> Int {
  decreases (prefix.size, 1)
  claim result >= 0

  if prefix.is_empty() { return 0 }
  at = edges.find_where(edge => edge.first == prefix[0]) else return 0
  edges[at].node.count_from(edges[at].rest, prefix[1..])
}

// The same, for a node whose own key is `path`.
pub spec fn Node.count_from(self, path: [S], prefix: [S]) -> Int {
  decreases (prefix.size, 3)
  claim result >= 0

  if prefix.is_prefix_of(path) { return @size }
  if path.is_prefix_of(prefix) { @count_at(prefix[path.size..]) } else { 0 }
}

// No branch is dead.
pub proof fn has_a_key<S: Key + Ordered + Copy + Owned, V>(node: Node<S, V>) {
  require not node.is_empty()
  claim node.size > 0

  if node.value is none { has_a_key(node.edges.first[0].node) }
}

// One of a tree's keys.
pub spec fn key_in<S: Key + Ordered + Copy + Owned, V>(node: Node<S, V>) -> [S] {
  require not node.is_empty()
  claim node.value_at(result) is not none

  if node.value is not none { return [] }
  edge = node.edges.first[0]
  edge.label() + key_in(edge.node)
}
