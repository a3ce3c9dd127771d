// Merges two trees by going down both at once, only as far as they overlap.
//
// Where both have a node, the edges of one move into the other, which is the *host*. An edge moves
// in one piece, unless the host has one that starts with the same symbol.

part merge_proofs

import ./chunks
import ./key_proofs { AnyKey }
import ./level_proofs { Level, key_of, value_of }
import ./node { Edge, Node, Parent, are_ascending, key_in, searched_at_most, value_under }
import ./trail { Trail }

// The edges that have yet to move into a host, and whether their values replace the host's.
type Guests<S: Key + Ordered + Copy + Owned, V> { edges: List<Edge<S, V>>, do_win: Bool }
  claim are_descending(@edges)
  claim every edge in @edges { edge.node.is_needed() }

// Two nodes that have the same key, partway through being merged.
type Meeting<S: Key + Ordered + Copy + Owned, V> { host: Node<S, V>, guests: Guests<S, V> }

// A meeting whose host is open at one guest's label, while the two nodes there are merged.
type Paused<S: Key + Ordered + Copy + Owned, V> { trail: Trail<S, V>, guests: Guests<S, V> }
  // The other guests start with other symbols.
  claim @trail.key().size > 0 and every edge in @guests.edges { edge.first != @trail.key()[0] }

// Where both trees have a key, `newer` gives its value.
pub fn merge<S: Key + Ordered + Copy + Owned, V>(
  take older: Node<S, V>,
  take newer: Node<S, V>,
) -> Node<S, V> {
  claim every key: AnyKey<S> {
    identical(result.value_at(key.symbols), merged_value(old older, old newer, key.symbols))
  }

  // A tree goes into an empty one whole. A caller's proof that counts these calls also relies on
  // this, or it would have to follow the loop below.
  claim if (old older).is_empty() {
    searched_at_most(0) and Node.detach_child.calls.size == 0 and Parent.attach.calls.size == 0
  }

  spec deepest = symbols_below(older) + symbols_below(newer)
  var meeting = meet(older, newer, true), paused = List<Paused<S, V>>()
  loop {
    decreases (work_left(paused, meeting, deepest), paused.size)
    invariant if (old older).is_empty() { paused.is_empty() and meeting.guests.edges.is_empty() }
    invariant every key: AnyKey<S> {
      identical(
        value_of(paused, meeting, key.symbols),
        merged_value(old older, old newer, key.symbols),
      )
    }

    proof guests_are_above_deepest(paused, meeting, old older, old newer)
    if meeting.guests.edges.is_empty() {
      outer = paused.pop() else return meeting.host
      meeting = outer.resume(meeting.host)
    } else if meeting.admit_next() is some(outer) {
      paused.push(outer)
    }
  }
}

// Moves the next guest into the host. If they overlap, this becomes the meeting at the end of the
// guest's label, and returns the one that it has paused.
fn Meeting.admit_next(edit self) -> Paused<S, V>? {
  proved require @guests.edges.size > 0
  claim (if result is some(outer) { outer.guests.edges.size } else { @guests.edges.size })
    == old @guests.edges.size - 1
  claim every key: AnyKey<S> {
    identical(
      if result is some(outer) {
        outer.value_with(self, key.symbols)
      } else {
        @value_at(key.symbols)
      },
      (old self).value_at(key.symbols),
    )
  }

  Edge { first, rest, node } = try @host.adopt(@guests.take_next())
  var trail = Trail.open(@host.take_all(), [first] + rest)
  inner = meet(trail.focus.take_all(), node, @guests.do_win)
  Paused { trail, guests: replace(edit self, inner).guests }
}

fn Guests.take_next(edit self) -> Edge<S, V> {
  proved require @edges.size > 0
  claim identical(@edges + [result], old @edges) and @do_win == old @do_win
  claim result.node.is_needed() and every edge in @edges { edge.first != result.first }
  claim every key: AnyKey<S> {
    if key.symbols.size > 0 and key.symbols[0] == result.first {
      identical(value_under(old @edges, key.symbols), result.value_at(key.symbols))
        and value_under(@edges, key.symbols) is none
    } else {
      identical(value_under(old @edges, key.symbols), value_under(@edges, key.symbols))
    }
  }

  @edges.remove(@edges.size - 1)
}

// Carries on once the two nodes at the guest's label have become `merged`.
fn Paused.resume(take self, take merged: Node<S, V>) -> Meeting<S, V> {
  claim identical(result.guests, old @guests)
  claim every key: AnyKey<S> {
    identical(
      result.value_at(key.symbols),
      if (old @trail).key().is_prefix_of(key.symbols) {
        (old merged).value_at(key.symbols[(old @trail).key().size..])
      } else {
        (old self).value_beside(key.symbols)
      },
    )
  }

  var Paused { trail, guests } = take self
  trail.focus = merged
  Meeting { host: trail.close(), guests }
}

// Chooses the host, and gives it whichever of the two nodes' own values wins.
fn meet<S: Key + Ordered + Copy + Owned, V>(
  take one: Node<S, V>,
  take other: Node<S, V>,
  does_other_win: Bool,
) -> Meeting<S, V> {
  claim every key: AnyKey<S> {
    identical(
      result.value_at(key.symbols),
      winner((old one).value_at(key.symbols), (old other).value_at(key.symbols), does_other_win),
    )
  }

  var host = one, guest = other, do_win = does_other_win
  if is_better_host(guest, host) {
    swap(edit host, edit guest)
    do_win = not do_win
  }

  var (value, edges) = guest.into_parts()
  if value is not none and (do_win or host.value is none) { _ = host.replace_value(value) }
  proof order_is_ignored(edges)
  edges.reverse()  // They're then popped in ascending order, which shifts the fewest edges.
  Meeting { host, guests: Guests { edges, do_win } }
}

fn is_better_host<S: Key + Ordered + Copy + Owned, V>(guest: Node<S, V>, host: Node<S, V>) -> Bool {
  // A lone edge may be the rest of a long label that has just been split. As a guest it's followed
  // once, where in the host it could be split and copied again for each of the other's keys.
  if host.edges.is_single() { return guest.size > 1 }

  // Changing sides has to spare many moves, since it can turn appending edges into shifting them.
  guest.edges.rough_size() >= 2 * host.edges.rough_size()
}
