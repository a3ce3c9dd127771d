// The words that claims about a listing are written in, and their lemmas. None of this is compiled.

part of listing

// An item's kind, as a claim sees it.
pub spec type Listed<V> = entry(V) | group(Int)

pub spec fn Item.listed(self) -> Listed<V> {
  match @kind {
    :entry(value) => :entry(value)
    :group(count) => :group(count)
  }
}

// Whether `name` has the prefix, and no separator after that but for its last symbol.
pub spec fn is_in_level<S: Key + Ordered + Copy + Owned>(
  prefix: [S],
  separator: S,
  name: [S],
) -> Bool {
  prefix.is_prefix_of(name)
    and every i in prefix.size..name.size { name[i] != separator or i == name.size - 1 }
}

pub spec fn ends_level<S: Key + Ordered + Copy + Owned>(
  prefix: [S],
  separator: S,
  name: [S],
) -> Bool {
  name.size > prefix.size and name[name.size - 1] == separator
}

// What a whole listing has under a name.
pub spec fn item_at<S: Key + Ordered + Copy + Owned, V>(
  root: Node<S, V>,
  prefix: [S],
  separator: S,
  name: [S],
) -> Listed<V>? {
  if not is_in_level(prefix, separator, name) { return none }
  if not ends_level(prefix, separator, name) { return :entry(try root.value_at(name)) }
  if root.count_at(name) > 0 { :group(root.count_at(name)) } else { none }
}

// Without a cursor, every name is due.
pub spec fn is_after<S: Key + Ordered + Copy + Owned>(cursor: [S]?, name: [S]) -> Bool {
  if cursor is some(key) { precedes(key, name) } else { true }
}

// What the listing has yet to give under a name.
pub spec fn Listing.item_left(self, name: [S]) -> Listed<V>? {
  if @cursor is some(cursor) and not precedes(cursor, name) { return none }
  item_at(@root, @prefix, @separator, name)
}

// How many symbols the listing has to follow to get to its next item.
pub spec fn Listing.depth(self) -> Int {
  if @cursor is some(cursor) { max(@prefix.size, cursor.size) } else { @prefix.size }
}

// Whether `page` is the first items that `before` had left, and this listing has the rest.
pub spec fn Listing.has_given(self, page: [Item<S, V>], before: Listing<S, V>) -> Bool {
  (every item in page { identical(before.item_left(item.name), some(item.listed())) })
    and (every j in 0..page.size {
      every i in 0..j { precedes(page[i].name, page[j].name) }
    })
    and (every name: List<S> {
      if page.any(item => item.name == name) {
        @item_left(name) is none
      } else {
        identical(@item_left(name), before.item_left(name))
      }
    })
    and (every name: List<S> {
      @item_left(name) is none or every item in page { precedes(item.name, name) }
    })
}

// Whether `name` starts with `path`, or comes after all that does.
spec fn is_from<S: Key + Ordered + Copy + Owned>(path: [S], name: [S]) -> Bool {
  path.is_prefix_of(name) or precedes(path, name)
}

// A cursor that doesn't have the prefix is on the same side of all that does.
proof fn outside_prefix<S: Key + Ordered + Copy + Owned>(prefix: [S], cursor: [S]) {
  claim precedes(cursor, prefix) == (cursor < prefix)
  claim every name: List<S> {
    if prefix.is_prefix_of(name) and not prefix.is_prefix_of(cursor) {
      precedes(cursor, name) == precedes(cursor, prefix)
    }
  }
}
