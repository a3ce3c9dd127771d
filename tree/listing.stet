// Lists one level under a prefix, with the keys that go deeper gathered into groups.

import ./node { Node }
import ./spot { Spot, Step, spot_at }

// An entry's value is borrowed from the map. A group has the number of keys that begin with its
// name.
pub type Kind<V> = entry(read V) | group(Size)

pub data Item<S, V> { name: List<S>, kind: Kind<V> }

// The items that are left are those whose names come after `cursor`. Each is found by going down
// from the root, so nothing is read ahead, and starting from a caller's cursor is no special case.
pub type Listing<S: Key + Ordered + Copy + Owned, V> {
  root: read Node<S, V>,
  prefix: List<S>,
  separator: S,
  cursor: List<S>?,
}

pub fn under<S: Key + Ordered + Copy + Owned, V>(
  root: Node<S, V>,
  prefix: [S],
  separator: S,
  cursor: [S]?,
) -> Listing<S, V> {
  from root

  Listing { root, prefix, separator, cursor }
}

pub Listing<S, V> is Iterator {
  fn next(edit self) -> Item<S, V>? {
    (path, spot) = try next_branch(@root, @prefix, @separator, @cursor)
    item = first_item(@prefix, @separator, path, spot)
    @cursor = item.name
    item
  }
}

// Returns the next `limit` items, or all that are left if there are fewer.
pub fn Listing.next_page(edit self, limit: Int) -> List<Item<S, V>> {
  require limit >= 0

  var page = List<Item<S, V>>()
  while page.size < limit and @next() is some(item) { page.push(item) }
  page
}

// Finds where the next item's name parts from the cursor, and returns the name up to there.
fn next_branch<S: Key + Ordered + Copy + Owned, V>(
  root: Node<S, V>,
  prefix: [S],
  separator: S,
  after: [S]?,
) -> (List<S>, Spot<S, V>)? {
  from root

  var spot = try spot_at(root, prefix)
  cursor = after else return (prefix, spot)
  if not cursor.starts_with(prefix) {
    return if cursor < prefix { (prefix, spot) } else { none }
  }

  // The later a name parts from the cursor, the closer it is.
  var closest: (Size, Step<S, V>)? = none
  for depth in prefix.size..=cursor.size {
    if depth == cursor.size {
      if spot.first_step() is some(step) { closest = (depth, step) }
      break
    }

    (along, past) = spot.follow(cursor[depth])
    if past is some(step) { closest = (depth, step) }

    // What's further down is in a group whose name begins the cursor, and so isn't after it.
    if cursor[depth] == separator { break }
    spot = along else break
  }

  (depth, step) = try closest
  (cursor[..depth] + [step.symbol], step.to)
}

// Spells out the least key that goes through `start`, and stops early at a separator.
fn first_item<S: Key + Ordered + Copy + Owned, V>(
  prefix: [S],
  separator: S,
  take path: List<S>,
  start: Spot<S, V>,
) -> Item<S, V> {
  from start

  var name = path, spot = start
  while name.size == prefix.size or name[name.size - 1] != separator {
    if spot.value() is some(value) { return Item { name, kind: :entry(value) } }
    step = spot.first_step() else panic("no branch is dead")
    name.push(step.symbol)
    spot = step.to
  }

  Item { name, kind: :group(spot.count()) }
}
