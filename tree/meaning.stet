// The words that claims about a tree are written in. None of this is compiled.

part of node

pub spec fn are_ascending<S: Key + Ordered + Copy + Owned, V>(edges: [Edge<S, V>]) -> Bool {
  every j in 0..edges.size {
    every i in 0..j { edges[i].first < edges[j].first }
  }
}

// Below the root, a node has to hold a value or be a fork.
pub spec fn Node.is_needed(self) -> Bool { @value is not none or @edges.items().size >= 2 }

pub spec fn size_under<S: Key + Ordered + Copy + Owned, V>(edges: [Edge<S, V>]) -> Int {
  edges.sum(edge => edge.node.size)
}

// The number of nodes that some edges lead to, at any depth. It shows why loops over a tree end.
pub spec fn nodes_under<S: Key + Ordered + Copy + Owned, V>(edges: [Edge<S, V>]) -> Int {
  claim result >= 0

  edges.sum(edge => 1 + edge.node.nodes_below())
}

pub spec fn Node.nodes_below(self) -> Int {
  claim result >= 0

  nodes_under(@edges.first) + @edges.others.sum(chunk => nodes_under(chunk))
}

pub proof fn nodes_below_is_flat<S: Key + Ordered + Copy + Owned, V>(node: Node<S, V>) {
  claim node.nodes_below() == nodes_under(node.edges.items())

  sum_by_pieces(
    chunks.joined(node.edges.others),
    node.edges.others,
    edge => 1 + edge.node.nodes_below(),
  )
}

// The number of symbols in all the labels below a node.
pub spec fn Node.symbols_below(self) -> Int {
  claim result >= 0

  symbols_under(@edges.first) + @edges.others.sum(chunk => symbols_under(chunk))
}

spec fn symbols_under<S: Key + Ordered + Copy + Owned, V>(edges: [Edge<S, V>]) -> Int {
  claim result >= 0

  edges.sum(edge => 1 + edge.rest.size + edge.node.symbols_below())
}

proof fn symbols_below_is_flat<S: Key + Ordered + Copy + Owned, V>(node: Node<S, V>) {
  claim node.symbols_below() == symbols_under(node.edges.items())

  sum_by_pieces(
    chunks.joined(node.edges.others),
    node.edges.others,
    edge => 1 + edge.rest.size + edge.node.symbols_below(),
  )
}

pub proof fn key_fits<S: Key + Ordered + Copy + Owned, V>(node: Node<S, V>, key: [S]) {
  claim node.value_at(key) is none or key.size <= node.symbols_below()
  decreases key.size

  edges = node.edges.items()
  if key.size > 0 and edges.find_where(edge => edge.first == key[0]) is some(at) {
    skipped = 1 + edges[at].rest.size
    if key.size >= skipped { key_fits(edges[at].node, key[skipped..]) }
    symbols_below_is_flat(node)
  }
}

pub spec fn Edge.label(self) -> [S] { [@first] + @rest }

// A key of any size. `every key: List<S>` only covers those that fit in memory, and a proof can't
// tell that a key still would with another prefix.
pub spec data AnyKey<S> { symbols: [S] }

// The value that a tree has for a key. The other claims are all in terms of this.
pub spec fn Node.value_at(self, key: [S]) -> V? {
  decreases (key.size, 2)

  if key.is_empty() { @value } else { value_under(@edges.items(), key) }
}

pub spec fn value_under<S: Key + Ordered + Copy + Owned, V>(edges: [Edge<S, V>], key: [S]) -> V? {
  decreases (key.size, 1)

  if key.is_empty() { return none }
  at = edges.find_where(edge => edge.first == key[0]) else return none
  edges[at].value_at(key)
}

pub spec fn Edge.value_at(self, key: [S]) -> V? {
  decreases (key.size, 0)

  if @label().is_prefix_of(key) { @node.value_at(key[1 + @rest.size..]) } else { none }
}

// The value that some edges have for a whole key, if they leave the node whose key is `path`.
pub spec fn value_below<S: Key + Ordered + Copy + Owned, V>(
  path: [S],
  edges: [Edge<S, V>],
  key: [S],
) -> V? {
  if path.is_prefix_of(key) { value_under(edges, key[path.size..]) } else { none }
}

// The value that a node has for a whole key, if its own key is `path`.
pub spec fn Node.value_from(self, path: [S], key: [S]) -> V? {
  if path.is_prefix_of(key) { @value_at(key[path.size..]) } else { none }
}

// Whether `found` has the size and value of the longest key that begins `query`, out of those that
// are shorter than `limit`.
pub spec fn Node.is_longest_match(self, query: [S], limit: Int, found: (Size, read V)?) -> Bool {
  require limit <= query.size + 1

  if found is some((size, value)) {
    size < limit
      and identical(@value_at(query[..size]), some(value))
      and every longer in size + 1..limit { @value_at(query[..longer]) is none }
  } else {
    every size in 0..limit { @value_at(query[..size]) is none }
  }
}

// The value that an edge would have for a key, if it led to `node`.
spec fn Edge.value_with(self, node: Node<S, V>, key: [S]) -> V? {
  if @label().is_prefix_of(key) { node.value_at(key[1 + @rest.size..]) } else { none }
}

pub spec fn Parent.label(self) -> [S] { @edges.items()[@edges.index_of(@gap)].label() }

// A parent's value for a key that doesn't lead into its gap.
pub spec fn Parent.value_beside(self, key: [S]) -> V? {
  if key.is_empty() { @value } else { value_under(@edges.items(), key) }
}

// The value that a parent would have for a key, if `child` were in its gap.
pub spec fn Parent.value_with(self, child: Node<S, V>, key: [S]) -> V? {
  if @label().is_prefix_of(key) { child.value_at(key[@label().size..]) } else { @value_beside(key) }
}

// How often `count` has to be halved, rounding up, to get it down to 1. That's its logarithm.
spec fn halvings(count: Int) -> Int {
  claim result >= 0

  if count <= 1 { 0 } else { 1 + halvings(count - count / 2) }
}

proof fn few_halvings(count: Int, bits: Int) {
  require bits >= 0, count <= 1 << bits
  claim halvings(count) <= bits

  if count > 1 { few_halvings(count - count / 2, bits - 1) }
}

proof fn halvings_grow(smaller: Int, larger: Int) {
  require smaller <= larger
  claim halvings(smaller) <= halvings(larger)

  if smaller > 1 { halvings_grow(smaller - smaller / 2, larger - larger / 2) }
}

// Seven halvings get `item_count` down to no less than the number of chunks.
proof fn halvings_of_chunks(other_count: Int, item_count: Int) {
  require other_count > 0, item_count > 128 * other_count
  claim halvings(other_count + 1) + 7 <= halvings(item_count)

  // That's exact for the fewest items that so many chunks can hold.
  prove halvings(128 * other_count + 1) == halvings(other_count + 1) + 7

  halvings_grow(128 * other_count + 1, item_count)
}

// Whether a call has made at most `count` searches among a node's children. One search looks at no
// more than 57 of them, since a list can't have over 2^56.
pub spec fn searched_at_most(count: Int) -> Bool {
  place_of.calls.size <= count and Edge.is_before.calls.size <= 57 * count
}
