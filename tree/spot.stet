// Finds where a prefix leads, and goes on from there a symbol at a time. It never reads more of a
// label than it's asked to.

part spot_proofs

import ./chunks { Span }
import ./node {
  Edge, Node, are_ascending, has_a_key, nodes_below_is_flat, place_of, searched_at_most,
}

// A point that some key passes through or ends at. It may be partway along an edge, and then `rest`
// is what's left of the label before `node`.
pub type Spot<S: Key + Ordered + Copy + Owned, V> {
  pub readonly rest: [S],
  pub readonly node: read Node<S, V>,
}
  claim not @node.is_empty()

// A symbol that can come next, and where it leads.
pub data Step<S: Key + Ordered + Copy + Owned, V> { symbol: read S, to: Spot<S, V> }

// Returns where `prefix` leads, or none if no key has it.
pub fn spot_at<S: Key + Ordered + Copy + Owned, V>(root: Node<S, V>, prefix: [S]) -> Spot<S, V>? {
  from root

  claim if result is some(spot) {
    spot.is_at(root, prefix)
  } else {
    every key: List<S> { not (prefix.is_prefix_of(key) and is_used_in(root, key)) }
  }

  claim searched_at_most(prefix.size)

  var node: read Node<S, V> = root, rest = prefix
  while not rest.is_empty() {
    spec depth = prefix.size - rest.size

    invariant rest.size <= prefix.size and rest == prefix[depth..]
    invariant every key: List<S> {
      if prefix.is_prefix_of(key) { identical(root.value_at(key), node.value_at(key[depth..])) }
    }

    invariant every key: List<S> {
      if prefix.is_prefix_of(key) { root.count_at(key) == node.count_at(key[depth..]) }
    }

    edge = try node.edge_for(rest[0])
    if edge.rest.strip_prefix(rest[1..]) is some(extra) {
      return Spot { rest: extra, node: edge.node }
    }

    rest = try rest[1..].strip_prefix(edge.rest)
    node = edge.node
  }

  if node.is_empty() { none } else { Spot { rest: [], node } }
}

// Returns the spot just past an edge's first symbol.
pub fn spot_on<S: Key + Ordered + Copy + Owned, V>(edge: Edge<S, V>) -> Spot<S, V> {
  proved require edge.node.is_needed()

  Spot { rest: edge.rest, node: edge.node }
}

// Goes `count` symbols further along the same edge.
pub fn Spot.skip(self, count: Size) -> Spot<S, V> {
  proved require count <= @rest.size

  Spot { rest: @rest[count..], node: @node }
}

// Returns the value of the key that ends here, if one does.
pub fn Spot.value(self) -> read V? {
  if @rest.is_empty() { @node.own_value() } else { none }
}

// Returns the number of keys that pass through here or end here.
pub fn Spot.count(self) -> Size {
  claim result == @count_at([]) and result > 0

  proof has_a_key(@node)
  @node.size
}

// Returns the step that has the least symbol, or none if no key goes on from here.
pub fn Spot.first_step(self) -> Step<S, V>? {
  claim if result is some(step) {
    @leads(step.symbol, step.to) and step.to.is_below(self)
  } else {
    @value_at([]) is not none
  }

  claim every key: List<S> {
    if key.size > 0 and @is_used(key) { result is some(step) and step.symbol <= key[0] }
  }

  proof nodes_below_is_flat(@node)
  if @rest.is_empty() { return first_step_among(@node.edges.span()) }
  Step { symbol: @rest[0], to: @skip(1) }
}

// Returns where `symbol` leads, and the first step that has a greater symbol.
pub fn Spot.follow(self, symbol: S) -> (Spot<S, V>?, Step<S, V>?) {
  from self

  claim if result.0 is some(spot) {
    @leads(symbol, spot)
  } else {
    every key: List<S> { not (key.size > 0 and key[0] == symbol and @is_used(key)) }
  }

  claim if result.1 is some(step) { symbol < step.symbol and @leads(step.symbol, step.to) }
  claim every key: List<S> {
    if key.size > 0 and symbol < key[0] and @is_used(key) {
      result.1 is some(step) and step.symbol <= key[0]
    }
  }

  claim searched_at_most(1)

  if not @rest.is_empty() {
    if @rest[0] == symbol { return (@skip(1), none) }
    return (none, if symbol < @rest[0] { @first_step() } else { none })
  }

  edges = @node.edges.span()
  from_symbol = edges.starting_at(place_of(edges, symbol))
  step = first_step_among(from_symbol) else return (none, none)
  if step.symbol != symbol { return (none, step) }
  (step.to, first_step_among(from_symbol.split_first().1))
}

fn first_step_among<S: Key + Ordered + Copy + Owned, V>(edges: Span<Edge<S, V>>) -> Step<S, V>? {
  proved require every edge in edges.items() { edge.node.is_needed() }
  claim (result is none) == edges.items().is_empty()
  claim if result is some(step) {
    edge = edges.items()[0]
    step.symbol == edge.first and step.to.rest == edge.rest and identical(step.to.node, edge.node)
  }

  edge = try edges.get(chunks.start)
  Step { symbol: edge.first, to: spot_on(edge) }
}
