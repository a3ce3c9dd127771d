// The nodes of the tree, and the searches that only read them.
//
// A tree can be as deep as its keys are long, so no code here or in the modules beside it recurses.

part node_proofs, search, search_proofs

import ./chunks { Chunks, Place, Span }
import ./key_proofs { AnyKey }
import ./level_proofs { Level }

// A node stands for the key that the edges above it spell.
pub type Node<S: Key + Ordered + Copy + Owned, V> {
  pub readonly value: V?,
  pub readonly edges: Chunks<Edge<S, V>>,
  pub readonly size: Size,
}
  claim are_ascending(@edges.items())
  // No branch is dead, and no run is left unmerged.
  claim every edge in @edges.items() { edge.node.is_needed() }
  // The size counts the values here and below.
  claim @size == Int(@value is not none) + size_under(@edges.items())

// An edge's label is `first` followed by `rest`. Keeping `first` apart lets a search among edges
// stay inside their list, and a label of one symbol needs no allocation.
pub data Edge<S: Key + Ordered + Copy + Owned, V> { first: S, rest: List<S>, node: Node<S, V> }

pub fn Node.empty() -> Node<S, V> { Node { value: none, edges: Chunks.new(), size: 0 } }

pub fn Node.is_empty(self) -> Bool { @value is none and @edges.is_empty() }

pub fn Node.own_value(self) -> read V? { try @value }

// Returns the whole tree, and leaves an empty one in its place.
pub fn Node.take_all(edit self) -> Node<S, V> {
  claim identical(result, old self) and @is_empty() and @size == 0 and @edges.items().is_empty()

  replace(edit self, Node.empty())
}

// Sets or clears this node's own value, and returns the one that it had.
pub fn Node.replace_value(edit self, take value: V?) -> V? {
  @size = add_sizes(@size - Int(@value is not none), Int(value is not none))
  replace(edit @value, value)
}

fn add_sizes(a: Size, b: Size) -> Size {
  Size.of(a + b) else panic("memory can't hold over 2^56 entries")
}

// Takes the node apart, into its own value and its edges.
pub fn Node.into_parts(take self) -> (V?, List<Edge<S, V>>) {
  claim identical(result.0, old @value) and identical(result.1, (old @edges).items())

  Node { value, edges, .. } = take self
  (value, edges.into_list())
}

// Adds an edge with all that's below it, or gives it back if another starts with the same symbol.
pub fn Node.adopt(edit self, take edge: Edge<S, V>) -> Edge<S, V>? {
  proved require edge.node.is_needed()
  claim result is none or (identical(result, some(old edge)) and identical(self, old self))
  claim every key: AnyKey<S> {
    if result is none and key.symbols.size > 0 and key.symbols[0] == old edge.first {
      identical(@value_at(key.symbols), (old edge).value_at(key.symbols))
        and (old self).value_at(key.symbols) is none
    } else {
      identical(@value_at(key.symbols), (old self).value_at(key.symbols))
    }
  }

  place = place_of(@edges.span(), edge.first)
  if @edges.span().get(place) is some(own) and own.first == edge.first { return edge }

  @size = add_sizes(@size, edge.node.size)
  _ = @edges.insert(place, edge)
  none
}

pub fn Node.edge_for(self, symbol: S) -> read Edge<S, V>? {
  from self

  edges = @edges.span()
  edge = try edges.get(place_of(edges, symbol))
  if edge.first == symbol { edge } else { none }
}

// Returns the edge whose whole label begins `key`, if there is one.
fn Node.edge_along(self, key: [S]) -> read Edge<S, V>? {
  from self

  claim if result is some(edge) {
    edge.label().is_prefix_of(key)
      and identical(@value_at(key), edge.node.value_at(key[1 + edge.rest.size..]))
  } else {
    key.is_empty() or @value_at(key) is none
  }

  // The keys that begin `key` have no value until the edge ends.
  claim every size in 1..=key.size {
    if result is some(edge) and size > edge.rest.size {
      identical(@value_at(key[..size]), edge.node.value_at(key[1 + edge.rest.size..size]))
    } else {
      @value_at(key[..size]) is none
    }
  }

  if key.is_empty() { return none }
  edge = try @edge_for(key[0])
  if key[1..].starts_with(edge.rest) { edge } else { none }
}

pub fn Node.get(self, key: [S]) -> read V? {
  from self

  claim identical(result, @value_at(key))

  var node: read Node<S, V> = self, rest = key
  while not rest.is_empty() {
    // What's left of the key leads from this node to the same value.
    invariant identical(node.value_at(rest), @value_at(key))

    edge = try node.edge_along(rest)
    rest = rest[1 + edge.rest.size..]
    node = edge.node
  }

  node.own_value()
}

// Returns the size of the longest key that begins `query`, and that key's value.
pub fn Node.longest_prefix(self, query: [S]) -> (Size, read V)? {
  from self

  claim @is_longest_match(query, query.size + 1, result)

  var node: read Node<S, V> = self, rest = query, best: (Size, read V)? = none
  if @value is some(value) { best = (0, value) }
  while not rest.is_empty() {
    spec depth = query.size - rest.size

    invariant @is_longest_match(query, depth + 1, best)
    invariant every size in depth..=query.size {
      identical(@value_at(query[..size]), node.value_at(query[depth..size]))
    }

    prove every size in depth..=query.size { query[depth..size] == rest[..size - depth] }
    edge = node.edge_along(rest) else break
    rest = rest[1 + edge.rest.size..]
    node = edge.node
    if node.value is some(value) { best = (query.size - rest.size, value) }
  }

  best
}

// A node that has had one child taken out, so that the child can be changed. The edge at `gap`
// keeps its label, and leads to an empty node for now.
pub type Parent<S: Key + Ordered + Copy + Owned, V> {
  value: V?,
  edges: Chunks<Edge<S, V>>,
  gap: Place,
  pub readonly size: Size,  // This leaves out the child.
}
  claim are_ascending(@edges.items())
  claim @edges.has_item_at(@gap) and @edges.items()[@edges.index_of(@gap)].node.size == 0
  claim every i, edge in @edges.items() { i == @edges.index_of(@gap) or edge.node.is_needed() }
  claim @size == Int(@value is not none) + size_under(@edges.items())

pub fn Parent.label_size(self) -> Int {
  claim result == @label().size

  proof chunks.item_among_items(@edges, @gap)  // The edge at the gap is the one that `label` names.
  1 + @edges.item(@gap).rest.size
}

// Takes out the next node on the way to `key`. If the tree has no node there, this makes one, by
// adding an edge or splitting one.
pub fn Node.detach_child(take self, key: [S]) -> (Parent<S, V>, Node<S, V>) {
  require not key.is_empty()

  claim result.0.label().is_prefix_of(key) and result.0.size + result.1.size == old @size
  claim every other: AnyKey<S> {
    identical(result.0.value_with(result.1, other.symbols), (old self).value_at(other.symbols))
  }

  var edges = take @edges
  var gap = place_of(edges.span(), key[0])
  if not (edges.span().get(gap) is some(edge) and edge.first == key[0]) {
    gap = edges.insert(gap, Edge { first: key[0], rest: key[1..], node: Node.empty() })
  }

  spec before = edges
  proof chunks.item_among_items(edges, gap)
  child = edges.item(gap).detach_along(key[1..])
  proof chunks.one_item_changed(before, edges, gap)
  (Parent { value: take @value, edges, gap, size: @size - child.size }, child)
}

// Cuts the label where `symbols` parts from its rest, and takes out all that's below the cut.
fn Edge.detach_along(edit self, symbols: [S]) -> Node<S, V> {
  proved require @node.is_needed() or symbols.starts_with(@rest)
  claim @first == old @first and @rest.is_prefix_of(symbols)
  claim @node.size == 0 and result.size == old @node.size
  claim every key: AnyKey<S> {
    identical(@value_with(result, key.symbols), (old self).value_at(key.symbols))
  }

  shared = @rest.common_prefix(symbols).size
  node = @node.take_all()
  if shared == @rest.size { return node }

  size = node.size
  lower = Edge { first: @rest[shared], rest: @rest[shared + 1..], node }
  @rest = copy @rest[..shared]  // Unlike a truncation, this frees the room that the label had.
  Node { value: none, edges: Chunks.of(lower), size }
}

// Puts a child back in the gap. A child that's empty is dropped, and one that only leads to another
// node becomes part of the edge.
pub fn Parent.attach(take self, take child: Node<S, V>) -> Node<S, V> {
  claim result.size == old @size + old child.size
  claim every key: AnyKey<S> {
    identical(result.value_at(key.symbols), (old self).value_with(old child, key.symbols))
  }

  size = add_sizes(@size, child.size)
  gap = @gap
  var edges = take @edges
  spec before = edges
  proof chunks.item_among_items(edges, gap)
  if child.is_empty() {
    _ = edges.remove(gap)
  } else {
    edges.item(gap).lead_to(child)
    proof chunks.one_item_changed(before, edges, gap)
  }

  Node { value: take @value, edges, size }
}

fn Edge.lead_to(edit self, take child: Node<S, V>) {
  proved require not child.is_empty()
  claim @first == old @first and @node.is_needed() and @node.size == old child.size
  claim every key: AnyKey<S> {
    identical(@value_at(key.symbols), (old self).value_with(old child, key.symbols))
  }

  if child.value is not none or not child.edges.is_single() {
    @node = child
    return
  }

  var edges = take child.edges
  Edge { first, rest, node } = edges.remove(chunks.start)
  @rest.push(first)
  @rest.append(rest)
  @node = node
}
