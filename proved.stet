// This file is only here for its proofs. It has no "pub module" line, so users can't import it.

// This covers the whole package. In radix.stet it would stop its importers' releases, which don't
// use the claims that the guards' proofs need.
must only panic explicitly

import ./radix { RadixMap }
import ./tree/node
import ./tree/walk { last_is_greatest, precedes }

// Generic code is proved for the types that it's called with, so this makes every call.
fn call_each<S: Key + Ordered + Copy + Owned, V>(key: [S], take value: V) {
  claim terminates
  claim never panics except [node.add_sizes]  // That's for a map of over 2^56 entries.

  var map = RadixMap<S, V>.new()
  _ = map.put(key, value)
  map.put_all(map.remove_prefix(key))
  _ = map.is_empty()
  _ = map.longest_prefix(key)
  _ = map.count_completions(key)
  _ = map.entries()
  var rest = map.completions_after(key, key)
  _ = rest.next_page(1)
  _ = page_and_resume(map, map, key, key, 1)
  _ = map.remove(key)
}

pub fn call_with_ints(key: [Int]) { call_each(key, 0) }
pub fn call_with_bits(key: [Bool]) { call_each(key, 0) }
pub fn call_with_bytes(key: [u8], take value: Text) { call_each(key, value) }
pub fn call_with_chars(key: [Char]) { call_each(key, 0) }
pub fn call_with_words(key: [Text]) { call_each(key, 0) }

pub fn compare(a: RadixMap<Int, Int>, b: RadixMap<Int, Int>) -> Bool {
  claim terminates
  claim never panics

  a == b
}

// Putting back what was removed restores the map.
pub fn remove_and_put_back(edit map: RadixMap<Int, Int>, prefix: [Int]) {
  claim every key: List<Int> { map.value_at(key) == (old map).value_at(key) }

  map.put_all(map.remove_prefix(prefix))
}

// Takes a page from `earlier`, and resumes from its last key in `later`, which is the same map
// after any changes. With no cursor, the page is the first one.
fn page_and_resume<S: Key + Ordered + Copy + Owned, V>(
  earlier: RadixMap<S, V>,
  later: RadixMap<S, V>,
  prefix: [S],
  cursor: [S]?,
  limit: Size,
) -> ProofOnly<Bool> {
  claim result

  var first = if cursor is some(key) {
    earlier.completions_after(prefix, key)
  } else {
    earlier.completions(prefix)
  }

  spec was_due = first
  page = first.next_page(limit)
  last = page.last() else return proof_only(true)
  rest = later.completions_after(prefix, last.key)
  proof last_is_greatest(page)
  prove every key: List<S> {
    if was_due.value_left(key) is not none { prefix.is_prefix_of(key) }
  }

  // No key is given twice, and one that was due and is still in the map isn't skipped.
  proof_only(
    every key: List<S> {
      is_on_page = page.any(entry => entry.key == key)
      if is_on_page {
        rest.value_left(key) is none
      } else {
        was_due.value_left(key) is none or identical(rest.value_left(key), later.value_at(key))
      }
    }
  )
}

// The order that completions are proved to have is the one that sorting a list of keys would give.
pub proof fn order_is_that_of_lists(a: List<Int>, b: List<Int>) { claim precedes(a, b) == (a < b) }
