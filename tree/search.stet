// Finds a symbol's place among a node's edges.

part of node

// A node with more edges than this gets a binary search. A scan's cache misses overlap and a binary
// search's don't, so scanning makes lookups among a million words over twice as fast.
const max_scanned_edges = 32

// Returns the place of the edge that starts with `symbol`, or where such an edge would go.
pub fn place_of<S: Key + Ordered + Copy + Owned, V>(edges: Span<Edge<S, V>>, symbol: S) -> Place {
  proved require are_ascending(edges.items())
  spec all = edges.items()

  claim edges.has_room_at(result) and edges.index_of(result) <= all.size
  claim edges.has_item_at(result) == (edges.index_of(result) < all.size)
  claim every i in 0..all.size { (all[i].first < symbol) == (i < edges.index_of(result)) }

  // It scans a few edges at most, and takes a logarithm's worth of looks at more.
  claim Edge.is_before.calls.size <= if all.size <= 32 { 32 } else { halvings(all.size) + 1 }
  claim Edge.is_before.calls.size <= 57

  if edges.others.is_empty() and edges.first.size <= max_scanned_edges {
    at = edges.first.find_where(edge => not edge.is_before(symbol)) else edges.first.size
    return Place { chunk: 0, at }
  }

  // There's a chunk for every 128 edges at most, so finding one saves 7 of the 8 looks inside it.
  proof few_halvings(edges.others.size + 1, 49)
  proof chunks.fewer_chunks_than_items(edges)
  proof if edges.others.size > 0 { halvings_of_chunks(edges.others.size, all.size) }
  proof if edges.others.is_empty() { halvings_grow(all.size / 2 + 1, all.size) }
  chunk = chunks_before(edges.others, symbol)
  proof few_halvings(edges.chunk_size(chunk) + 1, 8)
  at = edges_before(edges.chunk(chunk), symbol)
  proof chunks.chunk_among_items(edges, chunk)
  proof if chunk < edges.others.size { chunks.chunk_among_items(edges, chunk + 1) }
  if at == edges.chunk(chunk).size and chunk < edges.others.size {
    Place { chunk: chunk + 1, at: 0 }
  } else {
    Place { chunk, at }
  }
}

// These two are `partition_point`, written out since that doesn't say how many items it looks at.

// Counts the chunks whose first edge is before `symbol`.
fn chunks_before<S: Key + Ordered + Copy + Owned, V>(
  others: [List<Edge<S, V>>],
  symbol: S,
) -> Size {
  proved require every chunk in others { chunk.size > 0 }
  claim result <= others.size
  claim result == 0 or others[result - 1][0].first < symbol
  claim result == others.size or others[result][0].first >= symbol
  claim Edge.is_before.calls.size <= halvings(others.size + 1)

  var low: Size = 0, count = others.size + 1
  while count > 1 {
    // The answer is one of the `count` numbers from `low` up.
    invariant count >= 1 and low + count <= others.size + 1

    // What's below that range is before the symbol, and what's above it isn't.
    invariant low == 0 or others[low - 1][0].first < symbol
    invariant low + count > others.size or others[low + count - 1][0].first >= symbol
    invariant Edge.is_before.calls.size + halvings(count) <= halvings(others.size + 1)

    half = count / 2
    proof halvings_grow(half, count - half)
    is_before = others[low + half - 1][0].is_before(symbol)
    (low, count) = if is_before { (low + half, count - half) } else { (low, half) }
  }

  low
}

fn edges_before<S: Key + Ordered + Copy + Owned, V>(chunk: [Edge<S, V>], symbol: S) -> Size {
  claim result <= chunk.size
  claim result == 0 or chunk[result - 1].first < symbol
  claim result == chunk.size or chunk[result].first >= symbol
  claim Edge.is_before.calls.size <= halvings(chunk.size + 1)

  var low: Size = 0, count = chunk.size + 1
  while count > 1 {
    // The answer is one of the `count` numbers from `low` up.
    invariant count >= 1 and low + count <= chunk.size + 1

    // What's below that range is before the symbol, and what's above it isn't.
    invariant low == 0 or chunk[low - 1].first < symbol
    invariant low + count > chunk.size or chunk[low + count - 1].first >= symbol
    invariant Edge.is_before.calls.size + halvings(count) <= halvings(chunk.size + 1)

    half = count / 2
    proof halvings_grow(half, count - half)
    is_before = chunk[low + half - 1].is_before(symbol)
    (low, count) = if is_before { (low + half, count - half) } else { (low, half) }
  }

  low
}

// A search looks at an edge only through this, so that claims can count how many it looks at.
fn Edge.is_before(self, symbol: S) -> Bool { @first < symbol }
