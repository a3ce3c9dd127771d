// Goes down the tree a symbol at a time, so that it never reads more of a label than it's asked to.

import ./chunks { Span }
import ./node { Edge, Node, place_of }

// A point that some key passes through or ends at. It may be partway along an edge, and then `rest`
// is what's left of the label before `node`.
pub type Spot<S: Key + Ordered + Copy + Owned, V> { rest: [S], node: read Node<S, V> }
  claim not @node.is_empty()

// A symbol that can come next, and where it leads.
pub data Step<S: Key + Ordered + Copy + Owned, V> { symbol: read S, to: Spot<S, V> }

// Returns none if no key has the prefix.
pub fn spot_at<S: Key + Ordered + Copy + Owned, V>(root: Node<S, V>, prefix: [S]) -> Spot<S, V>? {
  from root

  (rest, node) = try root.subtree(prefix)
  if node.is_empty() { none } else { Spot { rest, node } }
}

// Returns the value of the key that ends here, if one does.
pub fn Spot.value(self) -> read V? {
  if @rest.is_empty() { @node.own_value() } else { none }
}

// Returns the number of keys that pass through here or end here.
pub fn Spot.count(self) -> Size { @node.size }

// Returns the step that has the least symbol, or none if no key goes on from here.
pub fn Spot.first_step(self) -> Step<S, V>? {
  if @rest.is_empty() { return first_step_among(@node.edges.span()) }
  Step { symbol: @rest[0], to: Spot { rest: @rest[1..], node: @node } }
}

// Returns where `symbol` leads, and the first step that has a greater symbol.
pub fn Spot.follow(self, symbol: S) -> (Spot<S, V>?, Step<S, V>?) {
  from self

  if not @rest.is_empty() {
    if @rest[0] == symbol { return (Spot { rest: @rest[1..], node: @node }, none) }
    return (none, if symbol < @rest[0] { @first_step() } else { none })
  }

  edges = @node.edges.span()
  from_symbol = edges.starting_at(place_of(edges, symbol))
  step = first_step_among(from_symbol) else return (none, none)
  if step.symbol != symbol { return (none, step) }
  (step.to, first_step_among(from_symbol.split_first().1))
}

fn first_step_among<S: Key + Ordered + Copy + Owned, V>(edges: Span<Edge<S, V>>) -> Step<S, V>? {
  edge = try edges.get(chunks.start)
  Step { symbol: edge.first, to: Spot { rest: edge.rest, node: edge.node } }
}
