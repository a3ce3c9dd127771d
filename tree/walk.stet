// Goes through the entries under a prefix, in ascending order of key.

import ./node { Edge, Node }

// The key is put together from the edges above the value, so an entry owns it. The value is
// borrowed from the map.
pub data Entry<S, V> { key: List<S>, value: read V }

// The entries that are left are `value`, then those under `children`, and then those under each
// group in `later`, starting from the last group.
pub type Walk<S: Key + Ordered + Copy + Owned, V: Owned> {
  key: List<S>,
  value: read V?,
  children: [Edge<S, V>],
  later: List<Siblings<S, V>>,
}

// One or more edges of the node whose key is the first `depth` symbols of the walk's.
type Siblings<S: Key + Ordered + Copy + Owned, V: Owned> { edges: [Edge<S, V>], depth: Size }

pub fn under<S: Key + Ordered + Copy + Owned, V: Owned>(
  root: Node<S, V>,
  prefix: [S],
) -> Walk<S, V> {
  from root

  (extra, node) = root.subtree(prefix)
    else return Walk { key: [], value: none, children: [], later: [] }

  Walk { key: prefix + extra, value: node.own_value(), children: node.edges, later: [] }
}

// Moves on to the next node. Returns false if there's none.
fn Walk.advance(edit self) -> Bool {
  Siblings { edges, depth } = if @children.is_empty() {
    @later.pop() else return false
  } else {
    Siblings { edges: @children, depth: @key.size }
  }

  if edges.size > 1 { @later.push(Siblings { edges: edges[1..], depth }) }
  edge = edges[0]
  @key.truncate(depth)
  @key.push(edge.first)
  @key.extend(edge.rest)
  @value = edge.node.own_value()
  @children = edge.node.edges
  true
}

pub Walk<S, V> is Iterator {
  fn next(edit self) -> Entry<S, V>? {
    loop {
      if @value.take() is some(value) { return Entry { key: @key, value } }
      if not @advance() { return none }
    }
  }
}
