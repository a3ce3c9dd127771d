// A map whose keys are sequences of symbols, stored as a radix tree.
//
// Keys are ordered as words are in a dictionary: by the first symbol that differs, with a key
// coming before the longer keys that it begins.

pub module

import ./tree/node { Node }
import ./tree/trail { Trail }

// A map from sequences of S to values of V. A symbol has to be a Key as well as Ordered, which
// rules out floats, since NaN has no place in an order.
pub type RadixMap<S: Key + Ordered + Copy + Owned, V: Owned> { root: Node<S, V> }

// Returns an empty map.
pub fn RadixMap.new() -> RadixMap<S, V> { RadixMap { root: Node.empty() } }

// Returns the number of entries.
pub fn RadixMap.size(self) -> Size { @root.size }

pub fn RadixMap.is_empty(self) -> Bool { @size() == 0 }

// Returns the value that's stored under exactly this key, without copying it.
pub fn RadixMap.get(self, key: [S]) -> read V? {
  from self

  @root.get(key)
}

pub fn RadixMap.has(self, key: [S]) -> Bool { @get(key) is not none }

// A stored key that begins a query, and its value. The key borrows the query, so the part of the
// query that's left over is `query[key.size..]`.
pub data Match<S, V> { key: [S], value: read V }

// Finds the longest stored key that begins `query`, which may be all of it.
pub fn RadixMap.longest_prefix(self, query: [S]) -> Match<S, V>? {
  (size, value) = try @root.longest_prefix(query)
  Match { key: query[..size], value }
}

// Stores a value. Returns the one that it replaces, or none if the key is new.
pub fn RadixMap.put(edit self, key: [S], take value: V) -> ignorable V? {
  var trail = Trail.open(@root.take_all(), key)
  replaced = trail.focus.replace_value(value)
  @root = trail.close()
  replaced
}

// Removes a key and returns its value, or returns none if the key isn't in the map.
pub fn RadixMap.remove(edit self, key: [S]) -> ignorable V? {
  // Opening the tree at a key that isn't there would make a node for it.
  if not @has(key) { return none }

  var trail = Trail.open(@root.take_all(), key)
  removed = trail.focus.replace_value(none)
  @root = trail.close()
  removed
}
