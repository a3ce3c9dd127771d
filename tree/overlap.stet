// Finds the first key that two trees share, by going down both at once as far as they overlap.

part overlap_proofs

import ./chunks { Span }
import ./key_proofs { precedes }
import ./node { Edge, Node, are_ascending, nodes_below_is_flat, nodes_under, place_of, value_under }
import ./siblings { Siblings, are_later, later_comes_after, value_later }
import ./spot { Spot, spot_on }

// A node of each tree, in either order. They have the same key.
type Twins<S: Key + Ordered + Copy + Owned, V> { one: read Node<S, V>, other: read Node<S, V> }

// The edges of two twins that have yet to be tried. The search goes through one twin's as a walk
// would, and keeps the other's beside them.
type Forks<S: Key + Ordered + Copy + Owned, V> { one: Siblings<S, V>, other: Span<Edge<S, V>> }
  claim are_ascending(@one.edges.items()) and are_ascending(@other.items())
  claim are_needed(@one.edges.items()) and are_needed(@other.items())

pub fn first_shared_key<S: Key + Ordered + Copy + Owned, V>(
  a: Node<S, V>,
  b: Node<S, V>,
) -> List<S>? {
  claim if result is some(first) { is_shared(a, b, first) }
  claim every key: List<S> {
    if is_shared(a, b, key) { result is some(first) and not precedes(key, first) }
  }

  var key = List<S>(), later = List<Forks<S, V>>()
  var twins: Twins<S, V>? = Twins { one: a, other: b }
  loop {
    decreases (
      nodes_below(twins) + later.sum(forks => forks.nodes_left()),
      2 * Int(twins is not none) + later.size,
    )

    invariant are_later(one_side(later), key)

    // The shared keys are exactly those that are still to be tried.
    invariant every sought: List<S> {
      is_shared(a, b, sought) == (is_under(twins, key, sought) or is_later(later, key, sought))
    }

    untried = if twins.take() is some(Twins { one, other }) {
      proof shared_is_on_one_side(later, key)
      proof later_comes_after(one_side(later), key)
      if one.value is not none and other.value is not none { return key }
      proof nodes_below_is_flat(one)
      proof nodes_below_is_flat(other)
      Forks {
        one: Siblings { edges: one.edges.span(), depth: key.size },
        other: other.edges.span(),
      }
    } else {
      try later.pop()
    }

    // What was under the twins, or in the last of `later`, is now in `untried`.
    prove every sought: List<S> {
      is_shared(a, b, sought) == (untried.have_whole(key, sought) or is_later(later, key, sought))
    }

    forks = untried.aligned() else continue
    (one, other, rest) = forks.split_first()
    if not rest.one.edges.is_empty() { later.push(rest) }
    key.truncate(forks.one.depth)

    // Its first two edges are followed now, and the rest later.
    prove every sought: List<S> {
      is_shared(a, b, sought)
        == (both_lead_to(key, one, other, sought) or is_later(later, key, sought))
    }

    twins = first_twins(edit key, one, other)
  }
}

// Skips edges until both sides start with the same symbol. Whichever is behind leaps to the other,
// so this takes about two leaps for each edge of the narrower side, at most.
fn Forks.aligned(self) -> Forks<S, V>? {
  claim if result is some(forks) {
    forks.is_aligned() and forks.one.depth == @one.depth and forks.starts_no_sooner_than(self)
  }

  claim if result is some(forks) { forks.nodes_left() <= @nodes_left() }

  claim every key: List<S> { @have(key) == (result is some(forks) and forks.have(key)) }

  var one = @one.edges, other = @other
  loop {
    decreases one.items().size + other.items().size
    invariant nodes_under(one.items()) + nodes_under(other.items()) <= @nodes_left()
    invariant are_ascending(one.items()) and are_ascending(other.items())
    invariant are_needed(one.items()) and are_needed(other.items())
    invariant one.items().size == 0
      or (@one.edges.items().size > 0 and @one.edges.items()[0].first <= one.items()[0].first)
    invariant every key: List<S> { @have(key) == both_have(one.items(), other.items(), key) }

    (one_edge, other_edge) = (try one.get(chunks.start), try other.get(chunks.start))
    if one_edge.first == other_edge.first {
      return Forks { one: Siblings { edges: one, depth: @one.depth }, other }
    }

    if one_edge.first < other_edge.first {
      one = leap(one, other_edge.first)
    } else {
      other = leap(other, one_edge.first)
    }
  }
}

// Leaves out the edges that start before `symbol`. If only the first does, it needs no search.
fn leap<S: Key + Ordered + Copy + Owned, V>(
  edges: Span<Edge<S, V>>,
  symbol: S,
) -> Span<Edge<S, V>> {
  from edges

  proved require are_ascending(edges.items())
    and edges.items().size > 0
    and edges.items()[0].first < symbol
  spec skipped = edges.items().size - result.items().size

  claim skipped > 0 and identical(result.items(), edges.items()[skipped..])
  claim nodes_under(result.items()) <= nodes_under(edges.items())
  claim every key: List<S> {
    identical(
      value_under(result.items(), key),
      if key.size > 0 and key[0] < symbol { none } else { value_under(edges.items(), key) },
    )
  }

  (_, rest) = edges.split_first()
  if rest.get(chunks.start) is some(edge) and edge.first < symbol {
    rest.starting_at(place_of(rest, symbol))
  } else {
    rest
  }
}

fn Forks.split_first(self) -> (read Edge<S, V>, read Edge<S, V>, Forks<S, V>) {
  proved require @is_aligned()
  claim identical(result.0, @one.edges.items()[0]) and identical(result.1, @other.items()[0])
  claim result.2.one.depth == @one.depth and result.2.come_after(result.0.first)
  claim result.0.node.nodes_below() + result.1.node.nodes_below() + result.2.nodes_left()
    < @nodes_left()
  claim every key: List<S> {
    @have(key)
      == ((result.0.value_at(key) is not none and result.1.value_at(key) is not none)
        or result.2.have(key))
  }

  (one_edge, one) = @one.edges.split_first()
  (other_edge, other) = @other.split_first()
  (one_edge, other_edge, Forks { one: Siblings { edges: one, depth: @one.depth }, other })
}

// Follows two edges that start with the same symbol, to the first place where both trees have a
// node, and adds the symbols on the way to `key`. Returns none if the trees part before that.
fn first_twins<S: Key + Ordered + Copy + Owned, V>(
  edit key: List<S>,
  one: Edge<S, V>,
  other: Edge<S, V>,
) -> Twins<S, V>? {
  from one, other

  proved require one.first == other.first and one.node.is_needed() and other.node.is_needed()
  claim (old key + [one.first]).is_prefix_of(key)
  claim nodes_below(result) <= one.node.nodes_below() + other.node.nodes_below()
  claim every sought: List<S> {
    is_under(result, key, sought) == both_lead_to(old key, one, other, sought)
  }

  var near = spot_on(one), far = spot_on(other)
  key.push(one.first)
  loop {
    spec nodes_left = near.node.nodes_below() + far.node.nodes_below()

    decreases nodes_left
    invariant every sought: List<S> {
      both_lead_to(old key, one, other, sought)
        == (has_key(near, key, sought) and has_key(far, key, sought))
    }

    if far.rest.size < near.rest.size { swap(edit near, edit far) }
    beyond = try far.rest.strip_prefix(near.rest)
    key.extend(near.rest)
    if beyond.is_empty() { return Twins { one: near.node, other: far.node } }

    near = try step_down(edit key, near.node, beyond[0])
    far = far.skip(far.rest.size - beyond.size + 1)
  }
}

// Goes one symbol down from the node whose key is `key`, and adds the symbol to that.
fn step_down<S: Key + Ordered + Copy + Owned, V>(
  edit key: List<S>,
  node: Node<S, V>,
  symbol: S,
) -> Spot<S, V>? {
  from node

  claim key == old key + [symbol]
  claim if result is some(spot) { spot.node.nodes_below() < node.nodes_below() }
  claim every sought: List<S> {
    if key.is_prefix_of(sought) {
      (node.value_from(old key, sought) is not none)
        == (result is some(spot) and has_key(spot, key, sought))
    }
  }

  proof nodes_below_is_flat(node)
  key.push(symbol)
  edge = try node.edge_for(symbol)
  spot_on(edge)
}
