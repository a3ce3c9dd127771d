// Moves the subtree at one key to another, in one piece if nothing is there.

import ./merge { merge }
import ./node { Node }
import ./trail { Trail }
import ./walk

// Gives the keys that have `old_prefix` the new one in its place. If one of them would then equal a
// key that stays, this returns false and leaves every entry as it was.
pub fn try_rename<S: Key + Ordered + Copy + Owned, V>(
  edit root: Node<S, V>,
  old_prefix: [S],
  new_prefix: [S],
) -> Bool {
  // Cutting comes first, so that entries which are moving can't be in each other's way.
  var source = Trail.open(root.take_all(), old_prefix)
  moved = source.focus.take_all()
  var target = Trail.open(source.close(), new_prefix)
  if would_clash(target.focus, moved) {
    var home = Trail.open(target.close(), old_prefix)
    home.focus = moved
    root = home.close()
    return false
  }

  target.focus = join(target.focus.take_all(), moved)
  root = target.close()
  true
}

// Whether two trees have a key in common. It only goes through the smaller one.
fn would_clash<S: Key + Ordered + Copy + Owned, V>(a: Node<S, V>, b: Node<S, V>) -> Bool {
  if a.is_empty() { return false }
  if a.size <= b.size { has_any_key_of(b, a) } else { has_any_key_of(a, b) }
}

fn has_any_key_of<S: Key + Ordered + Copy + Owned, V>(tree: Node<S, V>, other: Node<S, V>) -> Bool {
  var rest = walk.under(other, [])
  while rest.next() is some(entry) {
    decreases rest.count_left()

    if tree.get(entry.key) is not none { return true }
  }

  false
}

// The trees have no key in common, so either can go into the other, and the smaller one does.
fn join<S: Key + Ordered + Copy + Owned, V>(take a: Node<S, V>, take b: Node<S, V>) -> Node<S, V> {
  if a.is_empty() { return b }
  if a.size <= b.size { merge(b, a) } else { merge(a, b) }
}
