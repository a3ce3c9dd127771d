// Moves the subtree at one key to another, in one piece if nothing is there.

part rename_proofs

import ./key_proofs { AnyKey, precedes, prefix_keeps_order }
import ./merge { merge }
import ./node { Node, Parent, key_in, searched_at_most }
import ./overlap { first_shared_key, is_shared }
import ./trail { Trail }
import ./walk

// Gives the keys that have `old_prefix` the new one in its place. If one of them would then equal a
// key that stays, this returns the first such key and leaves every entry as it was.
pub fn try_rename<S: Key + Ordered + Copy + Owned, V>(
  edit root: Node<S, V>,
  old_prefix: [S],
  new_prefix: [S],
) -> List<S>? {
  claim if result is some(taken) { is_contested(old root, old_prefix, new_prefix, taken) }
  claim every key: List<S> {
    if is_contested(old root, old_prefix, new_prefix, key) {
      result is some(taken) and not precedes(key, taken)
    }
  }

  claim every key: List<S> {
    identical(
      root.value_at(key),
      if result is none {
        arriving_value(old root, old_prefix, new_prefix, key)
          else staying_value(old root, old_prefix, key)
      } else {
        (old root).value_at(key)
      },
    )
  }

  claim if is_free(old root, old_prefix, new_prefix) {
    moved_in_one_piece(old_prefix.size + new_prefix.size)
  }

  // Cutting comes first, so that entries which are moving can't be in each other's way.
  moved = cut(edit root, old_prefix)
  refusal = try graft(edit root, new_prefix, moved)

  // This can't be refused, since nothing is there.
  _ = graft(edit root, old_prefix, take refusal.subtree)
  refusal.taken
}

// Takes out the entries that have `prefix`, and returns them with that left off their keys.
fn cut<S: Key + Ordered + Copy + Owned, V>(edit root: Node<S, V>, prefix: [S]) -> Node<S, V> {
  claim every rest: List<S> {
    identical(result.value_at(rest), (old root).value_at(prefix + rest))
  }

  claim every key: AnyKey<S> {
    identical(root.value_at(key.symbols), staying_value(old root, prefix, key.symbols))
  }

  claim moved_in_one_piece(prefix.size)

  var trail = Trail.open(root.take_all(), prefix)
  subtree = trail.focus.take_all()
  root = trail.close()
  subtree
}

// A subtree that couldn't be added, and the first key that was in its way.
type Refusal<S: Key + Ordered + Copy + Owned, V> { subtree: Node<S, V>, taken: List<S> }

// Adds a subtree's entries, with `prefix` before their keys. If any of those keys is taken, this
// adds none of them, and gives the subtree back.
fn graft<S: Key + Ordered + Copy + Owned, V>(
  edit root: Node<S, V>,
  prefix: [S],
  take subtree: Node<S, V>,
) -> Refusal<S, V>? {
  claim if result is some(refusal) {
    identical(refusal.subtree, old subtree)
      and is_in_the_way(old root, prefix, old subtree, refusal.taken)
  }

  claim every key: List<S> {
    if is_in_the_way(old root, prefix, old subtree, key) {
      result is some(refusal) and not precedes(key, refusal.taken)
    }
  }

  claim every key: List<S> {
    identical(
      root.value_at(key),
      if result is none {
        (old subtree).value_from(prefix, key) else (old root).value_at(key)
      } else {
        (old root).value_at(key)
      },
    )
  }

  claim if is_unused(old root, prefix) { result is none and moved_in_one_piece(prefix.size) }

  var trail = Trail.open(root.take_all(), prefix)

  // The focus has exactly the entries that have the prefix.
  prove every rest: List<S> {
    identical(trail.focus.value_at(rest), (old root).value_at(prefix + rest))
  }

  // So if no key has the prefix, the focus is empty.
  proof if not trail.focus.is_empty() {
    prove (old root).value_at(prefix + key_in(trail.focus)) is not none
  }

  if trail.focus.is_empty() {
    trail.focus = subtree
    root = trail.close()
    return none
  }

  prove not is_unused(old root, prefix)
  refusal = join(edit trail.focus, prefix, subtree)
  root = trail.close()
  refusal
}

// Does the work of `graft` at the node whose key is `prefix`, when that already has entries.
fn join<S: Key + Ordered + Copy + Owned, V>(
  edit node: Node<S, V>,
  prefix: [S],
  take subtree: Node<S, V>,
) -> Refusal<S, V>? {
  claim if result is some(refusal) {
    identical(node, old node)
      and identical(refusal.subtree, old subtree)
      and prefix.is_prefix_of(refusal.taken)
      and is_shared(old node, old subtree, refusal.taken[prefix.size..])
  }

  claim every key: List<S> {
    if prefix.is_prefix_of(key) and is_shared(old node, old subtree, key[prefix.size..]) {
      result is some(refusal) and not precedes(key, refusal.taken)
    }
  }

  claim every rest: List<S> {
    if result is none {
      identical(node.value_at(rest), (old subtree).value_at(rest) else (old node).value_at(rest))
    }
  }

  if first_shared_key(node, subtree) is some(rest) {
    proof prefix_keeps_order(prefix, rest)
    return Refusal { subtree, taken: prefix + rest }
  }

  // The trees have no key in common, so either can go into the other, and the smaller one does.
  own = node.take_all()
  node = if own.size <= subtree.size { merge(subtree, own) } else { merge(own, subtree) }
  none
}
