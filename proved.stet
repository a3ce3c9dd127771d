// This file is only here for its proofs. It has no "pub module" line, so users can't import it.

// This covers the whole package. In radix.stet it would stop its importers' releases, which don't
// use the claims that the guards' proofs need.
must only panic explicitly

import ./radix { Completions, Listing, RadixMap }
import ./tree/key_proofs { precedes }
import ./tree/node

// All that a call can be given. These could be any values, since the claims of `call_each` only
// cover the calls that it could make.
pub data Inputs<S: Key + Ordered + Copy + Owned, V> {
  map: RadixMap<S, V>,
  other: RadixMap<S, V>,
  rest: Completions<S, V>,
  items: Listing<S, V>,
  key: List<S>,
  prefix: List<S>,
  new_prefix: List<S>,
  separator: S,
  cursor: List<S>,
  value: V,
  limit: Int,
}

// Generic code is proved for the types that it's called with, so this makes every call.
fn call_each<S: Key + Ordered + Copy + Owned, V: Equal + Copy>(inputs: Inputs<S, V>) {
  claim terminates
  claim never panics except [node.add_sizes]  // That's for a map of over 2^56 entries.

  Inputs { map, other, rest, items, key, prefix, new_prefix, separator, cursor, value, limit } =
    inputs
  _ = RadixMap<S, V>.new()
  _ = (map.size(), map.is_empty(), map == other)
  _ = (map.get(key), map.has(key), map.longest_prefix(key), map.count_completions(prefix))
  _ = (map.entries(), map.completions(prefix), map.completions_after(prefix, cursor))
  _ = map.extension(prefix)
  _ = (map.listing(prefix, separator), map.listing_after(prefix, separator, cursor))

  // Each change gets its own copy, so that it isn't limited to what the last one left.
  var maps = (copy map, copy map, copy map, copy map, copy map)
  var iterators = (copy rest, copy rest)
  _ = maps.0.put(key, value)
  _ = maps.1.remove(key)
  _ = maps.2.remove_prefix(prefix)
  maps.3.put_all(other)
  _ = maps.4.rename_prefix(prefix, new_prefix) catch _ {}
  _ = iterators.0.next()
  if limit >= 0 { _ = iterators.1.next_page(limit) }

  var listings = (copy items, copy items)
  _ = listings.0.next()
  if limit >= 0 { _ = listings.1.next_page(limit) }

  // These are the laws below.
  _ = compare(map, other)
  _ = remove_and_put_back(map, prefix)
  _ = find_after_rename(map, prefix, new_prefix, key)
  if limit >= 0 { _ = page_and_resume(map, other, prefix, cursor, limit) }
  _ = find_in_listing(map, prefix, separator, key)
  if limit >= 0 {
    _ = list_and_resume(map, other, prefix, separator, cursor, limit)
  }

  proof order_is_that_of_lists(key, cursor)  // This is only here to have it proved for S.
}

pub fn call_with_ints(inputs: Inputs<Int, Int>) { call_each(inputs) }
pub fn call_with_bits(inputs: Inputs<Bool, Int>) { call_each(inputs) }
pub fn call_with_bytes(inputs: Inputs<u8, Text>) { call_each(inputs) }
pub fn call_with_chars(inputs: Inputs<Char, Int>) { call_each(inputs) }
pub fn call_with_words(inputs: Inputs<Text, Int>) { call_each(inputs) }

// A map's size is the number of its keys, and it's empty exactly when it has none.
fn keys_of<S: Key + Ordered + Copy + Owned, V>(map: RadixMap<S, V>) -> List<List<S>> {
  claim result.size == map.size() and result.all_distinct(key => key)
  claim result.is_empty() == map.is_empty()
  claim every key: List<S> { result.has(key) == (map.value_at(key) is not none) }

  keys_under(map, [])
}

// A prefix's count is the number of keys that have it. So a group's count is exact, and an
// extension that has a lower count has lost a key.
fn keys_under<S: Key + Ordered + Copy + Owned, V>(
  map: RadixMap<S, V>,
  prefix: [S],
) -> List<List<S>> {
  claim result.size == map.count_at(prefix) and result.all_distinct(key => key)
  claim every key: List<S> { result.has(key) == map.is_completion(prefix, key) }

  count = map.count_completions(prefix)
  var keys = List<List<S>>(), rest = map.completions(prefix)
  while rest.next() is some(entry) {
    decreases rest.count_left()
    invariant keys.size + rest.count_left() == count and keys.all_distinct(key => key)
    invariant every key: List<S> {
      if keys.has(key) {
        map.is_completion(prefix, key) and rest.value_left(key) is none
      } else {
        (rest.value_left(key) is not none) == map.is_completion(prefix, key)
      }
    }

    keys.push(entry.key)
  }

  keys
}

// Two maps are equal exactly when they have the same entries.
fn compare<S: Key + Ordered + Copy + Owned, V: Equal>(
  a: RadixMap<S, V>,
  b: RadixMap<S, V>,
) -> Bool {
  claim result == every key: List<S> { a.value_at(key) == b.value_at(key) }

  (a_keys, b_keys) = (keys_of(a), keys_of(b))
  prove if a.is_within(b) {
    a.size() <= b.size() and (a.size() < b.size() or b.is_within(a))
  } by {
    pigeonhole(a_keys, key => key, b_keys)
  }

  prove if b.is_within(a) { b.size() <= a.size() } by { pigeonhole(b_keys, key => key, a_keys) }
  a == b
}

// Putting back what was removed gives a map that's equal to the original.
fn remove_and_put_back<S: Key + Ordered + Copy + Owned, V: Equal + Copy>(
  original: RadixMap<S, V>,
  prefix: [S],
) -> Bool {
  claim result

  var map = copy original
  map.put_all(map.remove_prefix(prefix))
  compare(map, original)
}

// No rename loses or overwrites an entry, whether it's done or refused. Each is found afterward,
// with its value, under its own key or else under the new prefix and the rest of its key.
fn find_after_rename<S: Key + Ordered + Copy + Owned, V: Equal + Copy>(
  original: RadixMap<S, V>,
  old_prefix: [S],
  new_prefix: [S],
  key: [S],
) -> ProofOnly<Bool> {
  claim result

  value = original.get(key) else return proof_only(true)
  var map = copy original
  _ = map.rename_prefix(old_prefix, new_prefix) catch _ {
    return proof_only(identical(map.value_at(key), some(value)))
  }

  new_key = if key.strip_prefix(old_prefix) is some(rest) { new_prefix + rest } else { copy key }
  proof_only(identical(map.value_at(new_key), some(value)))
}

// Takes a page from `earlier`, and resumes from its last key in `later`, which is the same map
// after any changes. With no cursor, the page is the first one.
fn page_and_resume<S: Key + Ordered + Copy + Owned, V>(
  earlier: RadixMap<S, V>,
  later: RadixMap<S, V>,
  prefix: [S],
  cursor: [S]?,
  limit: Int,
) -> ProofOnly<Bool> {
  require limit >= 0

  claim result

  var first = if cursor is some(key) {
    earlier.completions_after(prefix, key)
  } else {
    earlier.completions(prefix)
  }

  spec was_due = first
  page = first.next_page(limit)
  last = page.last() else return proof_only(true)
  rest = later.completions_after(prefix, last.key)

  // No key is given twice, and one that was due and is still in the map isn't skipped.
  proof_only(
    every key: List<S> {
      is_on_page = page.any(entry => entry.key == key)
      if is_on_page {
        rest.value_left(key) is none
      } else {
        was_due.value_left(key) is none or identical(rest.value_left(key), later.value_at(key))
      }
    }
  )
}

// A completion is in exactly one item of its listing, and any other key is in none. It's an entry,
// with its value, unless it has a separator after the prefix.
fn find_in_listing<S: Key + Ordered + Copy + Owned, V>(
  map: RadixMap<S, V>,
  prefix: [S],
  separator: S,
  key: [S],
) -> ProofOnly<Bool> {
  claim result

  items = map.listing(prefix, separator)
  value = map.get(key) else return proof_only(items.item_left(key) is not some(:entry(_)))
  if not key.starts_with(prefix) {
    return proof_only(every name: List<S> { not is_in_item(items, name, key) })
  }

  cut = key[prefix.size..].find(separator)
  home = if cut is some(at) { key[..=prefix.size + at] } else { key }
  neighbors = keys_under(map, home)
  proof_only(
    (every name: List<S> { is_in_item(items, name, key) == (name == home) })
      and match items.item_left(home) {
        some(:entry(listed)) => cut is none and identical(listed, value)
        some(:group(count)) => cut is not none and count == neighbors.size
        none => false
      }
  )
}

spec fn is_in_item<S: Key + Ordered + Copy + Owned, V>(
  items: Listing<S, V>,
  name: [S],
  key: [S],
) -> Bool {
  match items.item_left(name) {
    some(:entry(_)) => name == key
    some(:group(_)) => name.is_prefix_of(key)
    none => false
  }
}

// This is `page_and_resume`, for a listing.
fn list_and_resume<S: Key + Ordered + Copy + Owned, V>(
  earlier: RadixMap<S, V>,
  later: RadixMap<S, V>,
  prefix: [S],
  separator: S,
  cursor: [S]?,
  limit: Int,
) -> ProofOnly<Bool> {
  require limit >= 0

  claim result

  var first = if cursor is some(name) {
    earlier.listing_after(prefix, separator, name)
  } else {
    earlier.listing(prefix, separator)
  }

  spec was_due = first
  page = first.next_page(limit)
  last = page.last() else return proof_only(true)
  (rest, whole) =
    (later.listing_after(prefix, separator, last.name), later.listing(prefix, separator))

  // No name is given twice, and an item that was due and is still in the listing isn't skipped.
  proof_only(
    every name: List<S> {
      if page.any(item => item.name == name) {
        rest.item_left(name) is none
      } else {
        was_due.item_left(name) is none or identical(rest.item_left(name), whole.item_left(name))
      }
    }
  )
}

// The order that completions are proved to have is the one that sorting a list of keys would give.
proof fn order_is_that_of_lists<S: Key + Ordered + Copy + Owned>(a: List<S>, b: List<S>) {
  claim precedes(a, b) == (a < b)
}
