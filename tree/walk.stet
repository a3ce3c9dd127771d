// Goes through the entries under a prefix, in ascending order of key.

part walk_proofs

import ./chunks { Span }
import ./key_proofs { precedes }
import ./node {
  Edge, Node, are_ascending, nodes_below_is_flat, nodes_under, place_of, size_under, value_below,
}
import ./siblings { Siblings, are_later, later_comes_after, value_later }
import ./spot { Spot, spot_at }

// The key is put together from the edges above the value, so an entry owns it. The value is
// borrowed from the map.
pub data Entry<S, V> { key: List<S>, value: read V }

// The entries that are left are `value`, then those under `children`, and then those under each
// group in `later`, starting from the last group.
pub type Walk<S: Key + Ordered + Copy + Owned, V> {
  key: List<S>,
  value: read V?,
  children: Span<Edge<S, V>>,
  later: List<Siblings<S, V>>,
}
  claim are_ascending(@children.items())
  claim are_later(@later, @key)

pub fn under<S: Key + Ordered + Copy + Owned, V>(root: Node<S, V>, prefix: [S]) -> Walk<S, V> {
  from root

  claim every key: List<S> {
    identical(
      result.value_left(key),
      if prefix.is_prefix_of(key) { root.value_at(key) } else { none },
    )
  }

  claim result.count_left() == root.count_at(prefix)
  claim result.is_at_top()

  Spot { rest, node } = spot_at(root, prefix)
    else return Walk { key: [], value: none, children: Span.empty(), later: [] }

  Walk { key: prefix + rest, value: node.own_value(), children: node.edges.span(), later: [] }
}

// Moves on to the next node. Returns false if there's none.
fn Walk.advance(edit self) -> Bool {
  proved require @value is none
  claim every key: List<S> { identical(@value_left(key), (old self).value_left(key)) }
  claim @count_left() == (old self).count_left()
  claim if result { @nodes_left() < (old self).nodes_left() }
  claim result or (@value is none and @children.items().is_empty() and @later.is_empty())
  claim if (old @children).items().size > 0 {
    @key == old @key + (old @children).items()[0].label()
  }

  Siblings { edges, depth } = if @children.is_empty() {
    @later.pop() else return false
  } else {
    Siblings { edges: @children, depth: @key.size }
  }

  spec key_before = @key
  (edge, rest) = edges.split_first()
  prove size_under(edges.items()) == edge.node.size + size_under(rest.items())
  prove nodes_under(edges.items()) == 1 + edge.node.nodes_below() + nodes_under(rest.items())
  if not rest.is_empty() { @later.push(Siblings { edges: rest, depth }) }
  @key.truncate(depth)
  @key.push(edge.first)
  @key.extend(edge.rest)
  @value = edge.node.own_value()
  @children = edge.node.edges.span()
  proof nodes_below_is_flat(edge.node)
  proof first_edge_stands_apart(key_before[..depth], edges.items())

  prove every key: List<S> {
    identical(@value_left(key), edge.node.value_from(@key, key) else value_later(@later, @key, key))
  } by {
    later_comes_after(@later, @key)
  }

  true
}

// Starts just past `cursor`, which needn't be a stored key or have the prefix.
pub fn under_after<S: Key + Ordered + Copy + Owned, V>(
  root: Node<S, V>,
  prefix: [S],
  cursor: [S],
) -> Walk<S, V> {
  from root

  claim every key: List<S> {
    identical(
      result.value_left(key),
      if prefix.is_prefix_of(key) and precedes(cursor, key) { root.value_at(key) } else { none },
    )
  }

  var walk = under(root, prefix)
  walk.skip_through(cursor)
  walk
}

// Drops the entries whose keys are at most `cursor`, by going down the tree toward it.
fn Walk.skip_through(edit self, cursor: [S]) {
  proved require @is_at_top()
  claim every key: List<S> {
    identical(
      @value_left(key),
      if precedes(cursor, key) { (old self).value_left(key) } else { none },
    )
  }

  var shared: Size = 0
  loop {
    invariant shared <= @key.size and shared <= cursor.size and @key[..shared] == cursor[..shared]
    invariant every key: List<S> {
      if precedes(cursor, key) {
        identical(@value_left(key), (old self).value_left(key))
      } else {
        @key.is_prefix_of(key) or @value_left(key) is none
      }
    }

    proof later_comes_after(@later, @key)
    shared += @key[shared..].common_prefix(cursor[shared..]).size

    // Where the key leaves the cursor's path, its whole subtree is on one side of the cursor.
    if shared < @key.size {
      if shared < cursor.size and @key[shared] < cursor[shared] {
        @value = none
        @children = Span.empty()
      }

      return
    }

    @value = none
    if shared == cursor.size { return }
    @children = @children.starting_at(place_of(@children, cursor[shared]))
    if @children.is_empty() { return }
    _ = @advance()
  }
}

pub Walk<S, V> is Iterator {
  fn next(edit self) -> Entry<S, V>? {
    claim if result is some(entry) {
      identical((old self).value_left(entry.key), some(entry.value))
        and @count_left() == (old self).count_left() - 1
    } else {
      (old self).count_left() == 0 and @count_left() == 0
    }

    claim every key: List<S> {
      if result is some(entry) and key != entry.key {
        identical(@value_left(key), (old self).value_left(key))
      } else {
        @value_left(key) is none
      }
    }

    claim every key: List<S> {
      if (old self).value_left(key) is not none {
        result is some(entry) and (entry.key == key or precedes(entry.key, key))
      }
    }

    loop {
      decreases @nodes_left()
      invariant every key: List<S> { identical(@value_left(key), (old self).value_left(key)) }

      proof later_comes_after(@later, @key)
      if @value.take() is some(value) { return Entry { key: @key, value } }
      if not @advance() { return none }
    }
  }
}

// Returns the next `limit` entries, or all that are left if there are fewer.
pub fn Walk.next_page(edit self, limit: Int) -> List<Entry<S, V>> {
  require limit >= 0

  claim result.size == min(limit, (old self).count_left())
  claim @has_given(result, old self)

  var page = List<Entry<S, V>>()
  while page.size < limit and @next() is some(entry) {
    invariant page.size <= limit and @has_given(page, old self)

    page.push(entry)
  }

  page
}
