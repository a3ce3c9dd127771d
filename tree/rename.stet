// Moves the subtree at one key to another, in one piece if nothing is there.

import ./merge { merge }
import ./node { AnyKey, Node }
import ./trail { Trail }
import ./walk

// Gives the keys that have `old_prefix` the new one in its place. If one of them would then equal a
// key that stays, this returns false and leaves every entry as it was.
pub fn try_rename<S: Key + Ordered + Copy + Owned, V>(
  edit root: Node<S, V>,
  old_prefix: [S],
  new_prefix: [S],
) -> Bool {
  claim if result {
    every key: List<S> { not is_contested(old root, old_prefix, new_prefix, key) }
  } else {
    any key: AnyKey<S> { is_contested(old root, old_prefix, new_prefix, key.symbols) }
  }

  claim every key: List<S> {
    identical(
      root.value_at(key),
      if result {
        arriving_value(old root, old_prefix, new_prefix, key)
          else staying_value(old root, old_prefix, key)
      } else {
        (old root).value_at(key)
      },
    )
  }

  // Cutting comes first, so that entries which are moving can't be in each other's way.
  var source = Trail.open(root.take_all(), old_prefix)
  moved = source.focus.take_all()
  staying = source.close()
  prove every rest: List<S> {
    identical(moved.value_at(rest), (old root).value_at(old_prefix + rest))
  }

  prove every key: AnyKey<S> {
    identical(staying.value_at(key.symbols), staying_value(old root, old_prefix, key.symbols))
  }

  var target = Trail.open(staying, new_prefix)
  prove every rest: List<S> {
    identical(target.focus.value_at(rest), staying_value(old root, old_prefix, new_prefix + rest))
  }

  if would_clash(target.focus, moved) {
    var home = Trail.open(target.close(), old_prefix)
    home.focus = moved
    root = home.close()
    return false
  }

  target.focus = join(target.focus.take_all(), moved)
  root = target.close()
  true
}

// Whether two trees have a key in common. It only goes through the smaller one.
fn would_clash<S: Key + Ordered + Copy + Owned, V>(a: Node<S, V>, b: Node<S, V>) -> Bool {
  claim result == share_a_key(a, b)

  if a.is_empty() { return false }
  if a.size <= b.size { has_any_key_of(b, a) } else { has_any_key_of(a, b) }
}

fn has_any_key_of<S: Key + Ordered + Copy + Owned, V>(tree: Node<S, V>, other: Node<S, V>) -> Bool {
  claim result == share_a_key(tree, other)

  var rest = walk.under(other, [])
  while rest.next() is some(entry) {
    decreases rest.count_left()
    invariant every key: List<S> {
      if rest.value_left(key) is none {
        other.value_at(key) is none or tree.value_at(key) is none
      } else {
        other.value_at(key) is not none
      }
    }

    if tree.get(entry.key) is not none { return true }
  }

  false
}

// The trees have no key in common, so either can go into the other, and the smaller one does.
fn join<S: Key + Ordered + Copy + Owned, V>(take a: Node<S, V>, take b: Node<S, V>) -> Node<S, V> {
  proved require not share_a_key(a, b)
  claim every key: List<S> {
    identical(result.value_at(key), (old a).value_at(key) else (old b).value_at(key))
  }

  if a.is_empty() { return b }
  if a.size <= b.size { merge(b, a) } else { merge(a, b) }
}

// The claims above are written in terms of these definitions, which are never compiled.

// The value that a rename would bring to a key.
pub spec fn arriving_value<S: Key + Ordered + Copy + Owned, V>(
  root: Node<S, V>,
  old_prefix: [S],
  new_prefix: [S],
  key: [S],
) -> V? {
  if new_prefix.is_prefix_of(key) {
    root.value_at(old_prefix + key[new_prefix.size..])
  } else {
    none
  }
}

// A key's value, unless a rename would take it away.
pub spec fn staying_value<S: Key + Ordered + Copy + Owned, V>(
  root: Node<S, V>,
  old_prefix: [S],
  key: [S],
) -> V? {
  if old_prefix.is_prefix_of(key) { none } else { root.value_at(key) }
}

// Whether a rename would bring a value to a key that keeps its own.
pub spec fn is_contested<S: Key + Ordered + Copy + Owned, V>(
  root: Node<S, V>,
  old_prefix: [S],
  new_prefix: [S],
  key: [S],
) -> Bool {
  arriving_value(root, old_prefix, new_prefix, key) is not none
    and staying_value(root, old_prefix, key) is not none
}

spec fn share_a_key<S: Key + Ordered + Copy + Owned, V>(a: Node<S, V>, b: Node<S, V>) -> Bool {
  any key: List<S> { a.value_at(key) is not none and b.value_at(key) is not none }
}
