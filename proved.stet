// This file is only here for its proofs. It has no "pub module" line, so users can't import it.

// This covers the whole package. In radix.stet it would stop its importers' releases, which don't
// use the claims that the guards' proofs need.
must only panic explicitly

import ./radix { RadixMap }
import ./tree/walk { precedes }

// Generic code is proved for the types that it's called with, so this makes every call.
fn call_each<S: Key + Ordered + Copy + Owned, V>(key: [S], take value: V) {
  claim terminates

  var map = RadixMap<S, V>.new()
  _ = map.put(key, value)
  map.put_all(map.remove_prefix(key))
  _ = map.is_empty()
  _ = map.longest_prefix(key)
  _ = map.count_completions(key)
  _ = map.entries()
  var rest = map.completions_after(key, key)
  _ = rest.next_page(1)
  _ = map.remove(key)
}

pub fn call_with_ints(key: [Int]) { call_each(key, 0) }
pub fn call_with_bits(key: [Bool]) { call_each(key, 0) }
pub fn call_with_bytes(key: [u8], take value: Text) { call_each(key, value) }
pub fn call_with_chars(key: [Char]) { call_each(key, 0) }
pub fn call_with_words(key: [Text]) { call_each(key, 0) }

pub fn compare(a: RadixMap<Int, Int>, b: RadixMap<Int, Int>) -> Bool {
  claim terminates

  a == b
}

// Putting back what was removed restores the map.
pub fn remove_and_put_back(edit map: RadixMap<Int, Int>, prefix: [Int]) {
  claim every key: List<Int> { map.value_at(key) == (old map).value_at(key) }

  map.put_all(map.remove_prefix(prefix))
}

// The order that completions are proved to have is the one that sorting a list of keys would give.
pub proof fn order_is_that_of_lists(a: List<Int>, b: List<Int>) { claim precedes(a, b) == (a < b) }
