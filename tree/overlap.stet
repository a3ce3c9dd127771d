// Finds the first key that two trees share, by going down both at once as far as they overlap.

import ./chunks { Span }
import ./node { Edge, Node, place_of }

// A node of each tree, in either order. They have the same key.
type Twins<S: Key + Ordered + Copy + Owned, V> { one: read Node<S, V>, other: read Node<S, V> }

// The edges that have yet to be tried, of the twins whose key is the first `depth` symbols of the
// search's.
type Forks<S: Key + Ordered + Copy + Owned, V> {
  one: Span<Edge<S, V>>,
  other: Span<Edge<S, V>>,
  depth: Size,
}

// What's left of an edge's label, and the node at its end.
type Stem<S: Key + Ordered + Copy + Owned, V> { rest: [S], node: read Node<S, V> }

pub fn first_shared_key<S: Key + Ordered + Copy + Owned, V>(
  a: Node<S, V>,
  b: Node<S, V>,
) -> List<S>? {
  var key = List<S>(), later = List<Forks<S, V>>()
  var twins: Twins<S, V>? = Twins { one: a, other: b }
  loop {
    if twins.take() is some(Twins { one, other }) {
      if one.value is not none and other.value is not none { return key }
      later.push(Forks { one: one.edges.span(), other: other.edges.span(), depth: key.size })
    } else {
      forks = (try later.pop()).aligned() else continue
      (one, other, rest) = forks.split_first()
      later.push(rest)
      key.truncate(forks.depth)
      twins = first_twins(edit key, one, other)
    }
  }
}

// Skips edges until both sides start with the same symbol. Whichever is behind leaps to the other,
// so this takes about two leaps for each edge of the narrower side, at most.
fn Forks.aligned(self) -> Forks<S, V>? {
  var one = @one, other = @other
  loop {
    (one_edge, other_edge) = (try one.get(chunks.start), try other.get(chunks.start))
    if one_edge.first == other_edge.first { return Forks { one, other, depth: @depth } }
    if one_edge.first < other_edge.first {
      one = leap(one, other_edge.first)
    } else {
      other = leap(other, one_edge.first)
    }
  }
}

// Leaves out the edges that start before `symbol`. If only the first does, it needs no search.
fn leap<S: Key + Ordered + Copy + Owned, V>(
  edges: Span<Edge<S, V>>,
  symbol: S,
) -> Span<Edge<S, V>> {
  from edges

  (_, rest) = edges.split_first()
  if rest.get(chunks.start) is some(edge) and edge.first < symbol {
    rest.starting_at(place_of(rest, symbol))
  } else {
    rest
  }
}

fn Forks.split_first(self) -> (read Edge<S, V>, read Edge<S, V>, Forks<S, V>) {
  (one_edge, one) = @one.split_first()
  (other_edge, other) = @other.split_first()
  (one_edge, other_edge, Forks { one, other, depth: @depth })
}

// Follows two edges that start with the same symbol, to the first place where both trees have a
// node, and adds the symbols on the way to `key`. Returns none if the trees part before that.
fn first_twins<S: Key + Ordered + Copy + Owned, V>(
  edit key: List<S>,
  one: Edge<S, V>,
  other: Edge<S, V>,
) -> Twins<S, V>? {
  from one, other

  var near = Stem { rest: one.rest, node: one.node }
  var far = Stem { rest: other.rest, node: other.node }
  key.push(one.first)
  loop {
    if far.rest.size < near.rest.size { swap(edit near, edit far) }
    beyond = try far.rest.strip_prefix(near.rest)
    key.extend(near.rest)
    if beyond.is_empty() { return Twins { one: near.node, other: far.node } }

    edge = try near.node.edge_for(beyond[0])
    key.push(edge.first)
    near = Stem { rest: edge.rest, node: edge.node }
    far = Stem { rest: beyond[1..], node: far.node }
  }
}
