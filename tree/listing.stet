// Lists one level under a prefix, with the keys that go deeper gathered into groups.

part listing_proofs

import ./key_proofs { precedes }
import ./node { Node, searched_at_most }
import ./spot { Spot, Step, spot_at, step_is_at }

// An entry's value is borrowed from the map. A group has the number of keys that begin with its
// name.
pub type Kind<V> = entry(read V) | group(Size)

pub data Item<S, V> { name: List<S>, kind: Kind<V> }

// The items that are left are those whose names come after `cursor`. Each is found by going down
// from the root, so nothing is read ahead, and starting from a caller's cursor is no special case.
pub type Listing<S: Key + Ordered + Copy + Owned, V> {
  root: read Node<S, V>,
  prefix: List<S>,
  separator: S,
  cursor: List<S>?,
}

pub fn under<S: Key + Ordered + Copy + Owned, V>(
  root: Node<S, V>,
  prefix: [S],
  separator: S,
  cursor: [S]?,
) -> Listing<S, V> {
  from root

  claim every name: List<S> {
    identical(
      result.item_left(name),
      if is_after(cursor, name) { item_at(root, prefix, separator, name) } else { none },
    )
  }

  claim result.depth() == max(prefix.size, cursor?.size else 0)

  Listing { root, prefix, separator, cursor }
}

pub Listing<S, V> is Iterator {
  fn next(edit self) -> Item<S, V>? {
    claim if result is some(item) {
      identical((old self).item_left(item.name), some(item.listed()))
    }

    claim every name: List<S> {
      if result is some(item) and name != item.name {
        identical(@item_left(name), (old self).item_left(name))
      } else {
        @item_left(name) is none
      }
    }

    claim every name: List<S> {
      if (old self).item_left(name) is not none {
        result is some(item) and (item.name == name or precedes(item.name, name))
      }
    }

    // It follows the prefix and the cursor, and then takes a step for each symbol of the name at
    // most.
    claim searched_at_most((old self).depth())
    claim Spot.first_step.calls.size <= (old self).depth() + 1 + (result?.name.size else 0)
    claim @depth() == (result?.name.size else (old self).depth())

    (path, spot) = try next_branch(@root, @prefix, @separator, @cursor)
    item = first_item(@root, @prefix, @separator, path, spot)
    @cursor = item.name
    item
  }
}

// Returns the next `limit` items, or all that are left if there are fewer.
pub fn Listing.next_page(edit self, limit: Int) -> List<Item<S, V>> {
  require limit >= 0

  claim result.size <= limit and @has_given(result, old self)
  claim result.size == limit or every name: List<S> { @item_left(name) is none }

  var page = List<Item<S, V>>()
  while page.size < limit and @next() is some(item) { page.push(item) }
  page
}

// Finds where the next item's name parts from the cursor, and returns the name up to there.
fn next_branch<S: Key + Ordered + Copy + Owned, V>(
  root: Node<S, V>,
  prefix: [S],
  separator: S,
  after: [S]?,
) -> (List<S>, Spot<S, V>)? {
  from root

  claim if result is some((path, spot)) {
    spot.is_at(root, path) and is_in_level(prefix, separator, path) and is_after(after, path)
  }

  claim every name: List<S> {
    if item_at(root, prefix, separator, name) is not none and is_after(after, name) {
      result is some((path, _)) and is_from(path, name)
    }
  }

  spec depth_limit = max(prefix.size, after?.size else 0)

  claim searched_at_most(depth_limit)
  claim Spot.first_step.calls.size <= depth_limit + 1

  var spot = try spot_at(root, prefix)
  cursor = after else return (prefix, spot)
  proof outside_prefix(prefix, cursor)
  if not cursor.starts_with(prefix) {
    return if cursor < prefix { (prefix, spot) } else { none }
  }

  // The later a name parts from the cursor, the closer it is.
  var closest: (Size, Step<S, V>)? = none
  var depth = prefix.size
  loop {
    decreases cursor.size - depth
    invariant prefix.size <= depth <= cursor.size and spot.is_at(root, cursor[..depth])
    invariant every i in prefix.size..depth { cursor[i] != separator }
    invariant searched_at_most(depth) and Spot.first_step.calls.size <= depth
    invariant if closest is some((at, step)) {
      prefix.size <= at < depth
        and cursor[at] < step.symbol
        and step.to.is_at(root, cursor[..at] + [step.symbol])
    }

    invariant every name: List<S> {
      if item_at(root, prefix, separator, name) is not none and precedes(cursor, name) {
        cursor[..depth].is_prefix_of(name)
          or (closest is some((at, step)) and is_from(cursor[..at] + [step.symbol], name))
      }
    }

    if depth == cursor.size {
      if spot.first_step() is some(step) {
        proof step_is_at(root, cursor[..depth], spot, step.symbol, step.to)
        closest = (depth, step)
      }

      break
    }

    (along, past) = spot.follow(cursor[depth])
    if past is some(step) {
      proof step_is_at(root, cursor[..depth], spot, step.symbol, step.to)
      closest = (depth, step)
    }

    // What's further down is in a group whose name begins the cursor, and so isn't after it.
    if cursor[depth] == separator { break }
    next = along else break
    proof step_is_at(root, cursor[..depth], spot, cursor[depth], next)
    spot = next
    depth += 1
  }

  (at, step) = try closest
  (cursor[..at] + [step.symbol], step.to)
}

// Spells out the least key that goes through `start`, and stops early at a separator. Only the
// claims use `_root`.
fn first_item<S: Key + Ordered + Copy + Owned, V>(
  _root: Node<S, V>,
  prefix: [S],
  separator: S,
  take path: List<S>,
  start: Spot<S, V>,
) -> Item<S, V> {
  from start

  proved require start.is_at(_root, path) and is_in_level(prefix, separator, path)
  claim identical(item_at(_root, prefix, separator, result.name), some(result.listed()))
  claim (old path).is_prefix_of(result.name)
  claim every other: List<S> {
    if item_at(_root, prefix, separator, other) is not none and (old path).is_prefix_of(other) {
      is_from(result.name, other)
    }
  }

  claim searched_at_most(0) and Spot.first_step.calls.size <= result.name.size

  var name = path, spot = start
  while name.size == prefix.size or name[name.size - 1] != separator {
    decreases (spot.nodes_left(), spot.symbols_left())

    // The name leads to the spot, and hasn't gone past a separator.
    invariant spot.is_at(_root, name) and is_in_level(prefix, separator, name)

    // It grows from the path, by a symbol for each step.
    invariant (old path).is_prefix_of(name) and Spot.first_step.calls.size <= name.size

    // No item under the path comes before it.
    invariant every other: List<S> {
      if item_at(_root, prefix, separator, other) is not none and (old path).is_prefix_of(other) {
        is_from(name, other)
      }
    }

    if spot.value() is some(value) { return Item { name, kind: :entry(value) } }
    step = spot.first_step() else panic("no branch is dead")
    proof step_is_at(_root, name, spot, step.symbol, step.to)
    name.push(step.symbol)
    spot = step.to
  }

  Item { name, kind: :group(spot.count()) }
}
