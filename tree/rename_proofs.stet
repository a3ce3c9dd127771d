// The words that claims about a rename are written in, and their lemmas. None of this is compiled.

part of rename

// The value that a rename would bring to a key.
pub spec fn arriving_value<S: Key + Ordered + Copy + Owned, V>(
  root: Node<S, V>,
  old_prefix: [S],
  new_prefix: [S],
  key: [S],
) -> V? {
  if new_prefix.is_prefix_of(key) {
    root.value_at(old_prefix + key[new_prefix.size..])
  } else {
    none
  }
}

// A key's value, unless a rename would take it away.
pub spec fn staying_value<S: Key + Ordered + Copy + Owned, V>(
  root: Node<S, V>,
  old_prefix: [S],
  key: [S],
) -> V? {
  if old_prefix.is_prefix_of(key) { none } else { root.value_at(key) }
}

// Whether a rename would bring a value to a key that keeps its own.
pub spec fn is_contested<S: Key + Ordered + Copy + Owned, V>(
  root: Node<S, V>,
  old_prefix: [S],
  new_prefix: [S],
  key: [S],
) -> Bool {
  arriving_value(root, old_prefix, new_prefix, key) is not none
    and staying_value(root, old_prefix, key) is not none
}

// Whether none of the keys that stay has the new prefix.
pub spec fn is_free<S: Key + Ordered + Copy + Owned, V>(
  root: Node<S, V>,
  old_prefix: [S],
  new_prefix: [S],
) -> Bool {
  every key: AnyKey<S> {
    if new_prefix.is_prefix_of(key.symbols) { staying_value(root, old_prefix, key.symbols) is none }
  }
}

// Whether a call has searched, taken apart and rebuilt `node_count` nodes at most, and visited no
// entries.
pub spec fn moved_in_one_piece(node_count: Int) -> Bool {
  searched_at_most(node_count)
    and Node.detach_child.calls.size <= node_count
    and Parent.attach.calls.size <= node_count
    and walk.under never called
    and first_shared_key never called
    and merge never called
}

proof fn prefix_keeps_order<S: Key + Ordered + Copy + Owned>(prefix: [S], rest: [S]) {
  claim every key: List<S> {
    if prefix.is_prefix_of(key) and precedes(key, prefix + rest) {
      precedes(key[prefix.size..], rest)
    }
  }
}
