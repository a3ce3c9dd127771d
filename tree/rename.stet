// Moves the subtree at one key to another, in one piece if nothing is there.

part rename_proofs

import ./key_proofs { AnyKey, precedes }
import ./merge { merge, merged_value }
import ./node { Node, Parent, key_in, searched_at_most }
import ./overlap { first_shared_key, is_shared }
import ./trail { Trail }
import ./walk

// Gives the keys that have `old_prefix` the new one in its place. If one of them would then equal a
// key that stays, this returns the first such key and leaves every entry as it was.
pub fn try_rename<S: Key + Ordered + Copy + Owned, V>(
  edit root: Node<S, V>,
  old_prefix: [S],
  new_prefix: [S],
) -> List<S>? {
  claim if result is some(taken) { is_contested(old root, old_prefix, new_prefix, taken) }
  claim every key: List<S> {
    if is_contested(old root, old_prefix, new_prefix, key) {
      result is some(taken) and not precedes(key, taken)
    }
  }

  claim every key: List<S> {
    identical(
      root.value_at(key),
      if result is none {
        arriving_value(old root, old_prefix, new_prefix, key)
          else staying_value(old root, old_prefix, key)
      } else {
        (old root).value_at(key)
      },
    )
  }

  claim if is_free(old root, old_prefix, new_prefix) {
    moved_in_one_piece(old_prefix.size + new_prefix.size)
  }

  // Cutting comes first, so that entries which are moving can't be in each other's way.
  (staying, moved) = cut(root.take_all(), old_prefix)
  var target = Trail.open(staying, new_prefix)

  // The focus has exactly the entries that stay and have the new prefix.
  prove every rest: AnyKey<S> {
    identical(
      target.focus.value_at(rest.symbols),
      staying_value(old root, old_prefix, new_prefix + rest.symbols),
    )
  }

  // So if there are none, the focus is empty.
  proof if not target.focus.is_empty() {
    prove staying_value(old root, old_prefix, new_prefix + key_in(target.focus)) is not none
  }

  if target.focus.is_empty() {
    target.focus = moved
  } else if first_shared_key(target.focus, moved) is some(rest) {
    proof prefix_keeps_order(new_prefix, rest)
    root = put_back(target.close(), old_prefix, moved)
    return new_prefix + rest
  } else {
    target.focus = merge_disjoint(target.focus.take_all(), moved)
  }

  root = target.close()
  none
}

// Returns the entries that don't have `prefix`, and then those that do, with it left off their
// keys.
fn cut<S: Key + Ordered + Copy + Owned, V>(
  take root: Node<S, V>,
  prefix: [S],
) -> (Node<S, V>, Node<S, V>) {
  claim every key: AnyKey<S> {
    identical(result.0.value_at(key.symbols), staying_value(old root, prefix, key.symbols))
  }

  claim every rest: AnyKey<S> {
    identical(result.1.value_at(rest.symbols), (old root).value_at(prefix + rest.symbols))
  }

  claim moved_in_one_piece(prefix.size)

  var trail = Trail.open(root, prefix)
  subtree = trail.focus.take_all()
  (trail.close(), subtree)
}

// Undoes a `cut`.
fn put_back<S: Key + Ordered + Copy + Owned, V>(
  take root: Node<S, V>,
  prefix: [S],
  take subtree: Node<S, V>,
) -> Node<S, V> {
  claim every key: AnyKey<S> {
    identical(
      result.value_at(key.symbols),
      (old subtree).value_from(prefix, key.symbols)
        else staying_value(old root, prefix, key.symbols),
    )
  }

  var trail = Trail.open(root, prefix)
  trail.focus = subtree
  trail.close()
}

// Merges two trees that have no key in common, so that either can go into the other. `merge` starts
// with its first as the host, and keeps that unless the other is much wider. So the larger one goes
// first, and fewer edges have to move.
fn merge_disjoint<S: Key + Ordered + Copy + Owned, V>(
  take one: Node<S, V>,
  take other: Node<S, V>,
) -> Node<S, V> {
  claim every key: AnyKey<S> {
    if not is_shared(old one, old other, key.symbols) {
      identical(result.value_at(key.symbols), merged_value(old one, old other, key.symbols))
    }
  }

  if one.size <= other.size { merge(other, one) } else { merge(one, other) }
}
