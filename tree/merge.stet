// Merges two trees by going down both at once, only as far as they overlap.
//
// Where both have a node, the edges of one move into the other, which is the *host*. An edge moves
// in one piece, unless the host has one that starts with the same symbol.

import ./node { Edge, Node }
import ./trail { Trail }

// The edges that have yet to move into a host, and whether their values replace the host's.
type Guests<S: Key + Ordered + Copy + Owned, V> { edges: List<Edge<S, V>>, do_win: Bool }

// A host that's open at one guest's label, while the two nodes there are merged.
type Paused<S: Key + Ordered + Copy + Owned, V> { trail: Trail<S, V>, guests: Guests<S, V> }

// Where both trees have a key, `newer` gives its value.
pub fn merge<S: Key + Ordered + Copy + Owned, V>(
  take older: Node<S, V>,
  take newer: Node<S, V>,
) -> Node<S, V> {
  claim every key: List<S> {
    identical(result.value_at(key), merged_value(old older, old newer, key))
  }

  var host = older, paused = List<Paused<S, V>>()
  var guests = meet(edit host, newer, true)
  loop {
    if guests.edges.pop() is some(guest) {
      Edge { first, rest, node } = host.adopt(guest) else continue
      var trail = Trail.open(host, [first] + rest)
      host = trail.focus.take_all()
      inner = meet(edit host, node, guests.do_win)
      paused.push(Paused { trail, guests: replace(edit guests, inner) })
    } else {
      var outer = paused.pop() else return host
      outer.trail.focus = host
      host = outer.trail.close()
      guests = outer.guests
    }
  }
}

// Starts to merge two nodes that have the same key. One is left in `host`, with the value that
// wins.
fn meet<S: Key + Ordered + Copy + Owned, V>(
  edit host: Node<S, V>,
  take other: Node<S, V>,
  does_other_win: Bool,
) -> Guests<S, V> {
  var guest = other, do_win = does_other_win
  if is_better_host(guest, host) {
    swap(edit host, edit guest)
    do_win = not do_win
  }

  var (value, edges) = guest.into_parts()
  if value is not none and (do_win or host.value is none) { _ = host.replace_value(value) }
  edges.reverse()  // They're then popped in ascending order, which shifts the fewest edges.
  Guests { edges, do_win }
}

fn is_better_host<S: Key + Ordered + Copy + Owned, V>(guest: Node<S, V>, host: Node<S, V>) -> Bool {
  // A lone edge may be the rest of a long label that has just been split. As a guest it's followed
  // once, where in the host it could be split and copied again for each of the other's keys.
  if host.edges.is_single() { return guest.size > 1 }

  // Changing sides has to spare many moves, since it can turn appending edges into shifting them.
  guest.edges.rough_size() >= 2 * host.edges.rough_size()
}

pub spec fn merged_value<S: Key + Ordered + Copy + Owned, V>(
  older: Node<S, V>,
  newer: Node<S, V>,
  key: [S],
) -> V? {
  newer.value_at(key) else older.value_at(key)
}
