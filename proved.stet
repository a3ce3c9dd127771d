// This file is only here for its proofs. It has no "pub module" line, so users can't import it.

import ./radix { RadixMap }

// Generic code is proved for the types that it's called with, so this makes every call.
fn call_each<S: Key + Ordered + Copy + Owned, V>(key: [S], take value: V) {
  var map = RadixMap<S, V>.new()
  _ = map.put(key, value)
  map.put_all(map.remove_prefix(key))
  _ = map.is_empty()
  _ = map.longest_prefix(key)
  _ = map.count_completions(key)
  _ = map.entries()
  var rest = map.completions_after(key, key)
  _ = rest.next_page(1)
  _ = map.remove(key)
}

pub fn call_with_ints(key: [Int]) { call_each(key, 0) }
