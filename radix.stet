// A map whose keys are sequences of symbols, stored as a radix tree.
//
// Keys are ordered as words are in a dictionary: by the first symbol that differs, with a key
// coming before the longer keys that it begins.

pub module

import ./tree/extension { extension_of }
import ./tree/key_proofs { precedes }
import ./tree/listing
import ./tree/merge { merge }
import ./tree/node { Node, Parent, searched_at_most }
import ./tree/rename { try_rename }
import ./tree/spot { spot_at }
import ./tree/trail { Trail }
import ./tree/walk

// A map from sequences of S to values of V. A symbol has to be a Key as well as Ordered, which
// rules out floats, since NaN has no place in an order.
pub type RadixMap<S: Key + Ordered + Copy + Owned, V> { root: Node<S, V> }

// Returns an empty map.
pub fn RadixMap.new() -> RadixMap<S, V> {
  claim result.size() == 0
  claim every key: List<S> { result.value_at(key) is none }

  RadixMap { root: Node.empty() }
}

// Returns the number of entries.
pub fn RadixMap.size(self) -> Size { @root.size }

pub fn RadixMap.is_empty(self) -> Bool { @size() == 0 }

// Returns the value that's stored under exactly this key, without copying it.
pub fn RadixMap.get(self, key: [S]) -> read V? {
  from self

  claim identical(result, @value_at(key))
  claim searched_at_most(key.size)
  claim never allocates

  @root.get(key)
}

pub fn RadixMap.has(self, key: [S]) -> Bool {
  claim result == (@value_at(key) is not none)
  claim searched_at_most(key.size)
  claim never allocates

  @get(key) is not none
}

// A stored key that begins a query, and its value. The key borrows the query, so the part of the
// query that's left over is `query[key.size..]`.
pub data Match<S, V> { key: [S], value: read V }

// Finds the longest stored key that begins `query`, which may be all of it.
pub fn RadixMap.longest_prefix(self, query: [S]) -> Match<S, V>? {
  claim if result is some(found) {
    query.starts_with(found.key) and identical(@value_at(found.key), some(found.value))
  }

  claim every size in 0..=query.size {
    if @value_at(query[..size]) is not none { result is some(found) and found.key.size >= size }
  }

  claim searched_at_most(query.size)
  claim never allocates

  (size, value) = try @root.longest_prefix(query)
  Match { key: query[..size], value }
}

// An iterator over entries. It borrows the map, which can't change while it's in use.
pub type Completions<S: Key + Ordered + Copy + Owned, V> = walk.Walk<S, V>

// This has a `key`, and a `value` that's borrowed from the map.
pub type Entry<S, V> = walk.Entry<S, V>

// Returns the entries whose keys start with `prefix`, in ascending order. That includes the prefix
// itself if it's a key. Each entry is found only when it's asked for.
pub fn RadixMap.completions(self, prefix: [S]) -> Completions<S, V> {
  from self

  claim every key: List<S> {
    identical(result.value_left(key), if prefix.is_prefix_of(key) { @value_at(key) } else { none })
  }

  walk.under(@root, prefix)
}

// Returns the completions whose keys come after `cursor`. To get the next page, pass the last key
// of the one before. The cursor needn't still be in the map, so the map can change between pages.
pub fn RadixMap.completions_after(self, prefix: [S], cursor: [S]) -> Completions<S, V> {
  from self

  claim every key: List<S> {
    identical(
      result.value_left(key),
      if prefix.is_prefix_of(key) and precedes(cursor, key) { @value_at(key) } else { none },
    )
  }

  walk.under_after(@root, prefix, cursor)
}

// Returns the number of keys that start with `prefix`, without visiting them.
pub fn RadixMap.count_completions(self, prefix: [S]) -> Size {
  claim result == @completions(prefix).count_left()
  claim result == @count_at(prefix)
  claim searched_at_most(prefix.size)
  claim never allocates  // Going through the entries would take a list of those to come back to.

  if spot_at(@root, prefix) is some(spot) { spot.count() } else { 0 }
}

// Returns all the entries, in ascending order of key.
pub fn RadixMap.entries(self) -> Completions<S, V> {
  claim every key: List<S> { identical(result.value_left(key), @value_at(key)) }
  claim result.count_left() == @size()

  @completions([])
}

// Returns the longest sequence that begins every key that has `prefix`, which is what a shell fills
// in on Tab. It includes the prefix. Returns none if no key has the prefix.
pub fn RadixMap.extension(self, prefix: [S]) -> List<S>? {
  claim (result is not none) == (@count_at(prefix) > 0)

  // No completion is lost.
  claim if result is some(longer) {
    prefix.is_prefix_of(longer) and every key: List<S> {
      if @is_completion(prefix, key) { longer.is_prefix_of(key) }
    }
  }

  // With any more symbols, one would be.
  claim every further: List<S> {
    if result is some(longer) and longer.is_prefix_of(further) and further.size > longer.size {
      @count_at(further) < @count_at(prefix)
    }
  }

  claim searched_at_most(prefix.size)

  extension_of(@root, prefix)
}

// An iterator over one level's items. It borrows the map, which can't change while it's in use.
pub type Listing<S: Key + Ordered + Copy + Owned, V> = listing.Listing<S, V>

// This has a `name`, and a `kind` that's either `:entry(value)` or `:group(count)`.
pub type Item<S, V> = listing.Item<S, V>
pub type ItemKind<V> = listing.Kind<V>

// Lists the keys that have `prefix` as a folder is listed, in ascending order of name. A key that
// has no separator after the prefix is an entry. Any other is counted in a group, whose name is the
// key up to and including that first separator. Each item is found only when it's asked for.
pub fn RadixMap.listing(self, prefix: [S], separator: S) -> Listing<S, V> {
  from self

  claim every name: List<S> {
    identical(result.item_left(name), @item_at(prefix, separator, name))
  }

  claim result.depth() == prefix.size and searched_at_most(0)

  listing.under(@root, prefix, separator, none)
}

// Returns the listing's items whose names come after `cursor`, so a group is given whole or not at
// all. To get the next page, pass the last name of the one before, even if the map has changed.
pub fn RadixMap.listing_after(self, prefix: [S], separator: S, cursor: [S]) -> Listing<S, V> {
  from self

  claim every name: List<S> {
    identical(
      result.item_left(name),
      if precedes(cursor, name) { @item_at(prefix, separator, name) } else { none },
    )
  }

  claim result.depth() == max(prefix.size, cursor.size) and searched_at_most(0)

  listing.under(@root, prefix, separator, cursor)
}

// Stores a value. Returns the one that it replaces, or none if the key is new.
pub fn RadixMap.put(edit self, key: [S], take value: V) -> ignorable V? {
  claim identical(result, (old self).value_at(key))
  claim identical(@value_at(key), some(old value))
  claim every other: List<S> {
    other == key or identical(@value_at(other), (old self).value_at(other))
  }

  claim @size() == (old self).size() + Int(result is none)

  var trail = Trail.open(@root.take_all(), key)
  replaced = trail.focus.replace_value(value)
  @root = trail.close()
  replaced
}

// Removes a key and returns its value, or returns none if the key isn't in the map.
pub fn RadixMap.remove(edit self, key: [S]) -> ignorable V? {
  claim identical(result, (old self).value_at(key))
  claim @value_at(key) is none
  claim every other: List<S> {
    other == key or identical(@value_at(other), (old self).value_at(other))
  }

  claim @size() == (old self).size() - Int(result is not none)

  // Opening the tree at a key that isn't there would make a node for it.
  if not @has(key) { return none }

  var trail = Trail.open(@root.take_all(), key)
  removed = trail.focus.replace_value(none)
  @root = trail.close()
  removed
}

// Removes every entry whose key starts with `prefix`, and returns them as a map, under their whole
// keys. They're cut off in one piece, without being visited.
pub fn RadixMap.remove_prefix(edit self, prefix: [S]) -> ignorable RadixMap<S, V> {
  claim every key: List<S> {
    if prefix.is_prefix_of(key) {
      identical(result.value_at(key), (old self).value_at(key)) and @value_at(key) is none
    } else {
      identical(@value_at(key), (old self).value_at(key)) and result.value_at(key) is none
    }
  }

  claim @size() + result.size() == (old self).size()

  // It only takes apart the nodes on the way to the prefix, in this map and in the new one.
  claim searched_at_most(2 * prefix.size)
  claim Node.detach_child.calls.size <= 2 * prefix.size
  claim Parent.attach.calls.size <= 2 * prefix.size
  claim walk.under never called

  var source = Trail.open(@root.take_all(), prefix), target = Trail.open(Node<S, V>.empty(), prefix)
  swap(edit source.focus, edit target.focus)
  @root = source.close()
  RadixMap { root: target.close() }
}

// Moves all of another map's entries into this one. Where both have a key, the other's value wins.
// It goes down both trees only as far as they overlap, and there through the side that has fewer
// entries at most, whichever map is put into the other. Any other branch moves in one piece.
pub fn RadixMap.put_all(edit self, take other: RadixMap<S, V>) {
  claim every key: List<S> {
    identical(@value_at(key), (old other).value_at(key) else (old self).value_at(key))
  }

  @root = merge(@root.take_all(), other.root)
}

// Why a rename was refused. It borrows nothing, so it can be kept while the map changes.
pub type RenameError<S> =
  | missing             // No key has the old prefix.
  | key_taken(List<S>)  // This is the first of the keys that stay which a renamed key would equal.

// Puts `new_prefix` in the place of `old_prefix` in every key that has it, all at once, and returns
// the number of those keys. If no other key has the new prefix, they're moved in one piece, without
// being visited. A rename that fails changes nothing.
pub fn RadixMap.rename_prefix(edit self, old_prefix: [S], new_prefix: [S]) -> ignorable Size
    fails RenameError<S> {
  claim (fails :missing) == ((old self).count_at(old_prefix) == 0)
  claim if fails :key_taken(taken) {
    (old self).is_contested(old_prefix, new_prefix, taken) and every key: List<S> {
      if precedes(key, taken) { not (old self).is_contested(old_prefix, new_prefix, key) }
    }
  }

  claim if succeeds {
    every key: List<S> { not (old self).is_contested(old_prefix, new_prefix, key) }
  }

  claim if succeeds { result == (old self).count_at(old_prefix) }
  claim every key: List<S> {
    identical(
      @value_at(key),
      if succeeds {
        (old self).arriving_value(old_prefix, new_prefix, key)
          else (old self).staying_value(old_prefix, key)
      } else {
        (old self).value_at(key)
      },
    )
  }

  // If no key that stays has the new prefix, it only goes down to the two prefixes.
  claim if (old self).is_free(old_prefix, new_prefix) {
    rename.moved_in_one_piece(2 * old_prefix.size + new_prefix.size)
  }

  count = @count_completions(old_prefix)
  if count == 0 { fail :missing }
  if try_rename(edit @root, old_prefix, new_prefix) is some(taken) { fail :key_taken(taken) }
  count
}

// Two maps are equal if they have the same entries. Comparing their trees would give the same
// answer, but could run out of stack.
pub RadixMap<S, V: Equal> is Equal {
  fn equals(self, other: Self) -> Bool {
    // proved.stet shows that this is the same as having the same entries.
    claim result == (@size() == other.size() and @is_within(other))

    if @size() != other.size() { return false }

    var rest = @entries()
    while rest.next() is some(entry) {
      decreases rest.count_left()
      invariant every key: List<S> {
        if rest.value_left(key) is none {
          @value_at(key) is none or other.value_at(key) == @value_at(key)
        } else {
          identical(rest.value_left(key), @value_at(key))
        }
      }

      if other.get(entry.key) != entry.value { return false }
    }

    true
  }
}

// The claims above are written in terms of these definitions, which are never compiled. They're
// here, and not in a file named _proofs, because an importer's claims can use them too.

// What `get` returns. This takes a key of any size.
pub spec fn RadixMap.value_at(self, key: [S]) -> V? { @root.value_at(key) }

// What `count_completions` returns.
pub spec fn RadixMap.count_at(self, prefix: [S]) -> Int { @root.count_at(prefix) }

pub spec fn RadixMap.is_completion(self, prefix: [S], key: [S]) -> Bool {
  prefix.is_prefix_of(key) and @value_at(key) is not none
}

// The value that a rename would bring to a key.
pub spec fn RadixMap.arriving_value(self, old_prefix: [S], new_prefix: [S], key: [S]) -> V? {
  rename.arriving_value(@root, old_prefix, new_prefix, key)
}

// A key's value, unless a rename would take it away.
pub spec fn RadixMap.staying_value(self, old_prefix: [S], key: [S]) -> V? {
  rename.staying_value(@root, old_prefix, key)
}

// Whether a rename would bring a value to a key that keeps its own.
pub spec fn RadixMap.is_contested(self, old_prefix: [S], new_prefix: [S], key: [S]) -> Bool {
  rename.is_contested(@root, old_prefix, new_prefix, key)
}

// Whether none of the keys that a rename leaves alone has the new prefix.
pub spec fn RadixMap.is_free(self, old_prefix: [S], new_prefix: [S]) -> Bool {
  rename.is_free(@root, old_prefix, new_prefix)
}

// An item's kind, as a claim sees it.
pub type Listed<V> = listing.Listed<V>

// What a whole listing has under a name.
pub spec fn RadixMap.item_at(self, prefix: [S], separator: S, name: [S]) -> Listed<V>? {
  listing.item_at(@root, prefix, separator, name)
}

// Whether `other` has each of this map's keys, with an equal value.
pub spec fn RadixMap.is_within<S: Key + Ordered + Copy + Owned, V: Equal>(
  self,
  other: RadixMap<S, V>,
) -> Bool {
  every key: List<S> {
    @value_at(key) is none or other.value_at(key) == @value_at(key)
  }
}
