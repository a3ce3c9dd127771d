// The words that claims about a merge are written in, and their lemmas. None of this is compiled.

part of merge

pub spec fn merged_value<S: Key + Ordered + Copy + Owned, V>(
  older: Node<S, V>,
  newer: Node<S, V>,
  key: [S],
) -> V? {
  newer.value_at(key) else older.value_at(key)
}

spec fn winner<V: Exact>(one: V?, other: V?, does_other_win: Bool) -> V? {
  if does_other_win { other else one } else { one else other }
}

// The value that the host will have for a key, once all the guests are in.
spec fn Meeting.value_at(self, key: [S]) -> V? {
  winner(@host.value_at(key), value_under(@guests.edges, key), @guests.do_win)
}

// The same, for a key that doesn't lead to where the host is open.
spec fn Paused.value_beside(self, key: [S]) -> V? {
  winner(@trail.value_at(key), value_under(@guests.edges, key), @guests.do_win)
}

spec fn Paused.value_with(self, inner: Meeting<S, V>, key: [S]) -> V? {
  label = @trail.key()
  if label.is_prefix_of(key) { inner.value_at(key[label.size..]) } else { @value_beside(key) }
}

Paused<S, V> is Level {
  Symbol = S
  Value = V
  Inner = Meeting<S, V>

  spec fn way_down(self) -> [S] { @trail.key() }
  spec fn value_aside(self, key: [S]) -> V? { @value_beside(key) }
  spec fn value_inside(inner: Meeting<S, V>, key: [S]) -> V? { inner.value_at(key) }
}

spec fn are_descending<S: Key + Ordered + Copy + Owned, V>(edges: [Edge<S, V>]) -> Bool {
  every j in 0..edges.size {
    every i in 0..j { edges[j].first < edges[i].first }
  }
}

proof fn order_is_ignored<S: Key + Ordered + Copy + Owned, V>(edges: [Edge<S, V>]) {
  require are_ascending(edges)
  claim are_descending(edges.reversed())
  claim every key: AnyKey<S> {
    identical(value_under(edges.reversed(), key.symbols), value_under(edges, key.symbols))
  }
}

// The rest shows why a merge ends.
//
// Admitting one guest can start a meeting that has more, so no plain count keeps falling. But that
// meeting is a level further down, and none is deeper than the longest key. So the counts of guests
// are read as the digits of one number, with the root's first, and each guest makes that smaller.

// A list can't have this many guests, so a count is always a single digit.
const base = (1 << 56) + 1

spec fn digit_value(digits_after: Int) -> Int {
  claim result >= 1

  if digits_after <= 0 { 1 } else { base * digit_value(digits_after - 1) }
}

spec fn work_left<S: Key + Ordered + Copy + Owned, V>(
  paused: [Paused<S, V>],
  meeting: Meeting<S, V>,
  deepest: Int,
) -> Int {
  work_paused(paused, deepest) + meeting.guests.edges.size * digit_value(deepest - paused.size)
}

spec fn work_paused<S: Key + Ordered + Copy + Owned, V>(
  paused: [Paused<S, V>],
  deepest: Int,
) -> Int {
  claim result >= 0

  last = paused.last() else return 0
  above = paused[..paused.size - 1]
  work_paused(above, deepest) + last.guests.edges.size * digit_value(deepest - above.size)
}

// A guest leads to a key of one of the two trees, which has a symbol for each paused meeting.
proof fn guests_are_above_deepest<S: Key + Ordered + Copy + Owned, V>(
  paused: [Paused<S, V>],
  meeting: Meeting<S, V>,
  older: Node<S, V>,
  newer: Node<S, V>,
) {
  require every key: AnyKey<S> {
    identical(value_of(paused, meeting, key.symbols), merged_value(older, newer, key.symbols))
  }

  claim meeting.guests.edges.is_empty() or paused.size < symbols_below(older) + symbols_below(newer)

  if meeting.guests.edges.first() is some(guest) {
    rest = guest.label() + key_in(guest.node)
    key = AnyKey { symbols: key_of(paused) + rest }

    // That key will be in the merged tree, so it's in one of the two.
    prove value_of(paused, meeting, key.symbols) is not none
    key_is_longer(paused)
    key_fits(older, key.symbols)
    key_fits(newer, key.symbols)
  }
}

proof fn key_is_longer<S: Key + Ordered + Copy + Owned, V>(paused: [Paused<S, V>]) {
  claim key_of(paused).size >= paused.size

  if paused.size > 0 { key_is_longer(paused[..paused.size - 1]) }
}

// The number of symbols in all the labels below a node, which no key is longer than.
spec fn symbols_below<S: Key + Ordered + Copy + Owned, V>(node: Node<S, V>) -> Int {
  claim result >= 0

  symbols_under(node.edges.first) + node.edges.others.sum(chunk => symbols_under(chunk))
}

spec fn symbols_under<S: Key + Ordered + Copy + Owned, V>(edges: [Edge<S, V>]) -> Int {
  claim result >= 0

  edges.sum(edge => 1 + edge.rest.size + symbols_below(edge.node))
}

proof fn symbols_below_is_flat<S: Key + Ordered + Copy + Owned, V>(node: Node<S, V>) {
  claim symbols_below(node) == symbols_under(node.edges.items())

  sum_by_pieces(
    chunks.joined(node.edges.others),
    node.edges.others,
    edge => 1 + edge.rest.size + symbols_below(edge.node),
  )
}

proof fn key_fits<S: Key + Ordered + Copy + Owned, V>(node: Node<S, V>, key: [S]) {
  claim node.value_at(key) is none or key.size <= symbols_below(node)
  decreases key.size

  edges = node.edges.items()
  if key.size > 0 and edges.find_where(edge => edge.first == key[0]) is some(at) {
    skipped = 1 + edges[at].rest.size
    if key.size >= skipped { key_fits(edges[at].node, key[skipped..]) }
    symbols_below_is_flat(node)
  }
}
