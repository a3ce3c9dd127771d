// This file is only here for its proofs. It has no "pub module" line, so users can't import it.

// This covers the whole package. In radix.stet it would stop its importers' releases, which don't
// use the claims that the guards' proofs need.
must only panic explicitly

import ./radix { RadixMap }
import ./tree/node
import ./tree/walk { last_is_greatest, precedes }

// Generic code is proved for the types that it's called with, so this makes every call.
fn call_each<S: Key + Ordered + Copy + Owned, V: Equal + Copy>(key: [S], take value: V) {
  claim terminates
  claim never panics except [node.add_sizes]  // That's for a map of over 2^56 entries.

  var map = RadixMap<S, V>.new()
  _ = map.put(key, value)
  map.put_all(map.remove_prefix(key))
  _ = (map.size(), map.is_empty(), map.get(key), map.has(key))
  _ = map.longest_prefix(key)
  _ = map.count_completions(key)
  _ = (map.entries(), map.completions(key))
  var rest = map.completions_after(key, key)
  _ = rest.next_page(1)
  _ = map.remove(key)

  // These are the laws below.
  _ = remove_and_put_back(map, key)
  _ = page_and_resume(map, map, key, key, 1)
  proof order_is_that_of_lists(key, key)  // This is only here to have it proved for S.
}

pub fn call_with_ints(key: [Int]) { call_each(key, 0) }
pub fn call_with_bits(key: [Bool]) { call_each(key, 0) }
pub fn call_with_bytes(key: [u8], take value: Text) { call_each(key, value) }
pub fn call_with_chars(key: [Char]) { call_each(key, 0) }
pub fn call_with_words(key: [Text]) { call_each(key, 0) }

// A map's size is the number of its keys, and it's empty exactly when it has none.
fn keys_of<S: Key + Ordered + Copy + Owned, V>(map: RadixMap<S, V>) -> List<List<S>> {
  claim result.size == map.size() and result.all_distinct(key => key)
  claim result.is_empty() == map.is_empty()
  claim every key: List<S> { result.has(key) == (map.value_at(key) is not none) }

  var keys = List<List<S>>(), rest = map.entries()
  while rest.next() is some(entry) {
    decreases rest.count_left()
    invariant keys.size + rest.count_left() == map.size() and keys.all_distinct(key => key)
    invariant every key: List<S> {
      if keys.has(key) {
        map.value_at(key) is not none and rest.value_left(key) is none
      } else {
        identical(rest.value_left(key), map.value_at(key))
      }
    }

    keys.push(entry.key)
  }

  keys
}

// Two maps are equal exactly when they have the same entries.
fn compare<S: Key + Ordered + Copy + Owned, V: Equal>(
  a: RadixMap<S, V>,
  b: RadixMap<S, V>,
) -> Bool {
  claim result == every key: List<S> { a.value_at(key) == b.value_at(key) }

  (a_keys, b_keys) = (keys_of(a), keys_of(b))
  prove if a.is_within(b) {
    a.size() <= b.size() and (a.size() < b.size() or b.is_within(a))
  } by {
    pigeonhole(a_keys, key => key, b_keys)
  }

  prove if b.is_within(a) { b.size() <= a.size() } by { pigeonhole(b_keys, key => key, a_keys) }
  a == b
}

// Putting back what was removed gives a map that's equal to the original.
fn remove_and_put_back<S: Key + Ordered + Copy + Owned, V: Equal + Copy>(
  original: RadixMap<S, V>,
  prefix: [S],
) -> Bool {
  claim result

  var map = copy original
  map.put_all(map.remove_prefix(prefix))
  compare(map, original)
}

// Takes a page from `earlier`, and resumes from its last key in `later`, which is the same map
// after any changes. With no cursor, the page is the first one.
fn page_and_resume<S: Key + Ordered + Copy + Owned, V>(
  earlier: RadixMap<S, V>,
  later: RadixMap<S, V>,
  prefix: [S],
  cursor: [S]?,
  limit: Size,
) -> ProofOnly<Bool> {
  claim result

  var first = if cursor is some(key) {
    earlier.completions_after(prefix, key)
  } else {
    earlier.completions(prefix)
  }

  spec was_due = first
  page = first.next_page(limit)
  last = page.last() else return proof_only(true)
  rest = later.completions_after(prefix, last.key)
  proof last_is_greatest(page)
  prove every key: List<S> {
    if was_due.value_left(key) is not none { prefix.is_prefix_of(key) }
  }

  // No key is given twice, and one that was due and is still in the map isn't skipped.
  proof_only(
    every key: List<S> {
      is_on_page = page.any(entry => entry.key == key)
      if is_on_page {
        rest.value_left(key) is none
      } else {
        was_due.value_left(key) is none or identical(rest.value_left(key), later.value_at(key))
      }
    }
  )
}

// The order that completions are proved to have is the one that sorting a list of keys would give.
proof fn order_is_that_of_lists<S: Key + Ordered + Copy + Owned>(a: List<S>, b: List<S>) {
  claim precedes(a, b) == (a < b)
}
