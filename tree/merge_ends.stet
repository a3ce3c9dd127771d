// Why a merge ends. None of this is compiled.
//
// Admitting one guest can start a meeting that has more, so no plain count keeps falling. But that
// meeting is a level further down, and none is deeper than the longest key. So the counts of guests
// are read as the digits of one number, with the root's first, and each guest makes that smaller.

part of merge

// A list can't have this many guests, so a count is always a single digit.
const base = (1 << 56) + 1

spec fn digit_value(digits_after: Int) -> Int {
  claim result >= 1

  if digits_after <= 0 { 1 } else { base * digit_value(digits_after - 1) }
}

spec fn work_left<S: Key + Ordered + Copy + Owned, V>(
  paused: [Paused<S, V>],
  meeting: Meeting<S, V>,
  deepest: Int,
) -> Int {
  work_paused(paused, deepest) + meeting.guests.edges.size * digit_value(deepest - paused.size)
}

spec fn work_paused<S: Key + Ordered + Copy + Owned, V>(
  paused: [Paused<S, V>],
  deepest: Int,
) -> Int {
  claim result >= 0

  last = paused.last() else return 0
  above = paused[..paused.size - 1]
  work_paused(above, deepest) + last.guests.edges.size * digit_value(deepest - above.size)
}

// A guest leads to a key of one of the two trees, which has a symbol for each paused meeting.
proof fn guests_are_above_deepest<S: Key + Ordered + Copy + Owned, V>(
  paused: [Paused<S, V>],
  meeting: Meeting<S, V>,
  older: Node<S, V>,
  newer: Node<S, V>,
) {
  require every key: AnyKey<S> {
    identical(value_of(paused, meeting, key.symbols), merged_value(older, newer, key.symbols))
  }

  claim meeting.guests.edges.is_empty()
    or paused.size < older.symbols_below() + newer.symbols_below()

  if meeting.guests.edges.first() is some(guest) {
    rest = guest.label() + key_in(guest.node)
    key = AnyKey { symbols: key_of(paused) + rest }
    prove value_under(meeting.guests.edges, rest) is not none

    // That key will be in the merged tree, so it's in one of the two.
    prove value_of(paused, meeting, key.symbols) is not none
    key_is_longer(paused)
    key_fits(older, key.symbols)
    key_fits(newer, key.symbols)
  }
}

proof fn key_is_longer<S: Key + Ordered + Copy + Owned, V>(paused: [Paused<S, V>]) {
  claim key_of(paused).size >= paused.size

  if paused.size > 0 { key_is_longer(paused[..paused.size - 1]) }
}
