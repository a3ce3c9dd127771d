// What the tests of a bare tree share.

import ./node { Node }
import ./trail { Trail }

// Puts a value under a key, or removes the key if the value is none.
pub fn set_value<S: Key + Ordered + Copy + Owned>(edit root: Node<S, Int>, key: [S], value: Int?) {
  var trail = Trail.open(root.take_all(), key)
  _ = trail.focus.replace_value(value)
  root = trail.close()
}
