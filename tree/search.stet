// Finds a symbol's place among a node's edges.

part of node

// A node with more edges than this gets a binary search. A scan's cache misses overlap and a binary
// search's don't, so scanning makes lookups among a million words over twice as fast.
const max_scanned_edges = 32

// Returns the place of the edge that starts with `symbol`, or where such an edge would go.
pub fn place_of<S: Key + Ordered + Copy + Owned, V>(edges: Span<Edge<S, V>>, symbol: S) -> Place {
  proved require are_ascending(edges.items())
  spec all = edges.items()

  claim edges.has_room_at(result) and edges.index_of(result) <= all.size
  claim edges.has_item_at(result) == (edges.index_of(result) < all.size)
  claim every i in 0..all.size { (all[i].first < symbol) == (i < edges.index_of(result)) }

  // It scans a few edges at most, and takes a logarithm's worth of looks at more.
  claim Edge.is_before.calls.size <= if all.size <= 32 { 32 } else { halvings(all.size) + 1 }
  claim Edge.is_before.calls.size <= 57

  if edges.others.is_empty() and edges.first.size <= max_scanned_edges {
    at = edges.first.find_where(edge => not edge.is_before(symbol)) else edges.first.size
    return Place { chunk: 0, at }
  }

  // There's a chunk for every 128 edges at most, so finding one saves 7 of the 8 looks inside it.
  // And a list has at most 2^56 edges, so they're in at most 2^49 chunks.
  proof few_halvings(edges.others.size + 1, 49)
  proof chunks.fewer_chunks_than_items(edges)
  proof if edges.others.size > 0 { halvings_of_chunks(edges.others.size, all.size) }
  proof if edges.others.is_empty() { halvings_grow(all.size / 2 + 1, all.size) }
  chunk = count_before(edges.others, symbol, other => other[0])
  proof few_halvings(edges.chunk_size(chunk) + 1, 8)
  at = count_before(edges.chunk(chunk), symbol, edge => edge)
  proof chunks.chunk_among_items(edges, chunk)
  proof if chunk < edges.others.size { chunks.chunk_among_items(edges, chunk + 1) }
  if at == edges.chunk(chunk).size and chunk < edges.others.size {
    Place { chunk: chunk + 1, at: 0 }
  } else {
    Place { chunk, at }
  }
}

// Counts the items whose edges are before `symbol`. This is `partition_point`, written out since
// that doesn't say how many items it looks at. Here the last invariant does, and `place_of` claims
// the total, since a claim on this function would also cover any closure that it could be given.
fn count_before<S: Key + Ordered + Copy + Owned, V, T>(
  items: [T],
  symbol: S,
  edge_of: pure fn(T) -> read Edge<S, V>,
) -> Size {
  claim result <= items.size
  claim result == 0 or edge_of(items[result - 1]).first < symbol
  claim result == items.size or edge_of(items[result]).first >= symbol

  var low: Size = 0, count = items.size + 1
  while count > 1 {
    // The answer is one of the `count` numbers from `low` up.
    invariant count >= 1 and low + count <= items.size + 1

    // What's below that range is before the symbol, and what's above it isn't.
    invariant low == 0 or edge_of(items[low - 1]).first < symbol
    invariant low + count > items.size or edge_of(items[low + count - 1]).first >= symbol
    invariant Edge.is_before.calls.size + halvings(count) <= halvings(items.size + 1)

    half = count / 2
    proof halvings_grow(half, count - half)
    is_before = edge_of(items[low + half - 1]).is_before(symbol)
    (low, count) = if is_before { (low + half, count - half) } else { (low, half) }
  }

  low
}

// A search looks at an edge only through this, so that claims can count how many it looks at.
fn Edge.is_before(self, symbol: S) -> Bool { @first < symbol }
