// A list that's stored in short chunks, so that adding or removing an item shifts few others.

part chunks_proofs

// A chunk is split in two when it reaches this size.
const full_chunk = 256

// Every chunk but the first is at least half full. That's what lets a search for a chunk, and then
// inside it, take only one more comparison than a search of a plain list.
const half_chunk = 128

// A refill leaves each chunk this far inside those limits. Otherwise adding and removing one item
// could split and join the same chunks over and over, shifting the list of chunks each time.
const min_refilled = 144
const max_refilled = 224

// Most lists are one chunk, which `first` holds without a second allocation.
pub type Chunks<T> {
  pub readonly first: List<T>,
  pub readonly others: List<List<T>>,
  peak: Int,  // The most that those two held before any removal, since their room was last freed.
}
  claim are_tidy(@first, @others)

// A borrow of a list's items, from some point to its end.
pub type Span<T> { pub readonly first: [T], pub readonly others: [List<T>] }
  claim are_tidy(@first, @others)

// Where an item is or would go. Chunk 0 is `first`, and chunk 1 is `others[0]`.
pub data Place { chunk: Size, at: Size }

pub const start = Place { chunk: 0, at: 0 }

pub fn Chunks.new() -> Chunks<T> {
  claim result.items().is_empty()

  Chunks { first: [], others: [], peak: 0 }
}

pub fn Chunks.of(take item: T) -> Chunks<T> {
  claim identical(result.items(), [old item])

  Chunks { first: [item], others: [], peak: 1 }
}

pub fn Chunks.is_empty(self) -> Bool {
  claim result == @items().is_empty()

  @first.is_empty()
}

pub fn Chunks.is_single(self) -> Bool {
  claim result == (@items().size == 1)

  @first.size == 1 and @others.is_empty()
}

// Returns a number that's from half the count of items up to all of it, without counting them.
pub fn Chunks.rough_size(self) -> Int { @first.size + half_chunk * @others.size }

// The peak is left out, since it only tells what the list once held.
pub Chunks<T: Equal> is Equal {
  fn equals(self, other: Self) -> Bool { @first == other.first and @others == other.others }
}

pub fn Chunks.span(self) -> Span<T> { Span { first: @first, others: @others } }

pub fn Chunks.item(self, place: Place) -> edit T {
  require place.chunk <= @others.size
  require place.at < if place.chunk == 0 { @first.size } else { @others[place.chunk - 1].size }

  if place.chunk == 0 { @first[place.at] } else { @others[place.chunk - 1][place.at] }
}

// Returns where the new item ends up, which isn't `place` if its chunk has been split.
pub fn Chunks.insert(edit self, place: Place, take item: T) -> Place {
  proved require @span().has_room_at(place)
  spec index = (old self).index_of(place)

  claim identical(@items(), (old self).items()[..index] + [old item] + (old self).items()[index..])
  claim @has_item_at(result) and @index_of(result) == index

  edit chunk = if place.chunk == 0 { @first } else { @others[place.chunk - 1] }
  chunk.insert(place.at, item)
  spec grown = @others

  // The other chunks' items are where they were.
  proof if place.chunk > 0 {
    item_inserted(old @others, grown, place.chunk - 1, place.at, old item)
  }

  if chunk.size < full_chunk { return place }

  upper = chunk.split_off(half_chunk)
  @others.insert(place.chunk, upper)

  // A split changes no item's index.
  proof if place.chunk > 0 {
    chunk_split(grown, @others, place.chunk - 1)
  } else {
    joined_around(@others, 0)
  }

  if place.at < half_chunk {
    place
  } else {
    Place { chunk: place.chunk + 1, at: place.at - half_chunk }
  }
}

pub fn Chunks.remove(edit self, place: Place) -> T {
  proved require @has_item_at(place)
  spec index = (old self).index_of(place)

  claim identical(result, (old self).items()[index])
  claim identical(@items(), (old self).items().without(index))

  @peak = max(@peak, @first.size + @others.size)
  edit chunk = if place.chunk == 0 { @first } else { @others[place.chunk - 1] }
  item = chunk.remove(place.at)

  // The other chunks' items are where they were.
  proof if place.chunk > 0 {
    item_removed(old @others, @others, place.chunk - 1, place.at)
  }

  prove identical(@first + joined(@others), (old self).items().without(index))
  if place.chunk > 0 and chunk.size < half_chunk {
    refill(edit @first, edit @others, place.chunk)
  } else if @first.is_empty() and not @others.is_empty() {
    @first = @others.remove(0)
  }

  @free_spare_room()
  item
}

// A list keeps its room when it loses items. The other chunks stay half full, but `first` and the
// list of chunks can dwindle to nothing. Waiting until they're under half of their peak means that
// adding and removing the same item doesn't move the rest each time.
fn Chunks.free_spare_room(edit self) {
  claim identical(@first, old @first) and identical(@others, old @others)

  held = @first.size + @others.size
  if 2 * held >= @peak { return }
  @first.shrink_to_fit()
  @others.shrink_to_fit()
  @peak = held
}

// Pools a chunk that has become too short with the two before it, and cuts them up again. One
// neighbor wouldn't do, since two half chunks make one that's about to be split.
fn refill<T>(edit first: List<T>, edit others: List<List<T>>, short: Size) {
  proved require 0 < first.size < 256 and 1 <= short <= others.size
  proved require every i, chunk in others {
    if i == short - 1 { chunk.size == 127 } else { 128 <= chunk.size < 256 }
  }

  claim are_tidy(first, others)
  claim identical(first + joined(others), old first + joined(old others))

  low = max(short - 2, 0)
  later = take_joined(edit others, low, short)
  edit pool = if low == 0 { first } else { others[low - 1] }
  pool.append(later)
  pieces = cut_up(edit pool)
  spec new_pieces = pieces
  others.replace_range(low, short, pieces)
  proof chunks_recut(old first, old others, first, others, low, short, new_pieces)
}

// Moves out the items of the one or two chunks from `low` up to `high`.
fn take_joined<T>(edit chunks: List<List<T>>, low: Size, high: Size) -> List<T> {
  proved require low < high <= low + 2 and high <= chunks.size
  claim identical(result, joined((old chunks)[low..high]))
  claim result.size
    == (old chunks)[low].size + if high > low + 1 { (old chunks)[low + 1].size } else { 0 }
  claim chunks.size == old chunks.size
  claim identical(chunks[..low], (old chunks)[..low])
    and identical(chunks[high..], (old chunks)[high..])

  var items = chunks[low].take()
  if high > low + 1 { items.append(chunks[low + 1].take()) }
  items
}

// Cuts pieces off the end of `pool` until it can be a chunk, and returns them in order.
fn cut_up<T>(edit pool: List<T>) -> List<List<T>> {
  proved require 0 < pool.size <= 3 * max_refilled
  claim identical(pool + joined(result), old pool)
  claim every piece in result { min_refilled <= piece.size <= max_refilled }
  claim 0 < pool.size <= max_refilled
  claim old pool.size < 2 * min_refilled or pool.size >= min_refilled

  var pieces = List<List<T>>()
  while pool.size > max_refilled {
    decreases pool.size

    // Cutting loses no item.
    invariant identical(pool + joined(pieces), old pool) and 0 < pool.size <= old pool.size

    // Each piece has room to grow and to shrink.
    invariant every piece in pieces { min_refilled <= piece.size <= max_refilled }

    // A pool that began with enough for two pieces keeps enough for its own.
    invariant old pool.size < 2 * min_refilled
      or pool.size >= 2 * min_refilled
      or min_refilled <= pool.size <= max_refilled

    size = if pool.size > 2 * max_refilled {
      pool.size / 3
    } else {
      max(pool.size / 2, min_refilled)
    }

    pieces.insert(0, pool.split_off(pool.size - size))
  }

  pool.shrink_to_fit()
  pieces
}

pub fn Chunks.into_list(take self) -> List<T> {
  claim identical(result, (old self).items())

  Chunks { first, others, .. } = take self
  var list = first
  for chunk in take others { list.append(chunk) }

  list
}

pub fn Span.empty() -> Span<T> {
  claim result.items().is_empty()

  Span { first: [], others: [] }
}

pub fn Span.is_empty(self) -> Bool {
  claim result == @items().is_empty()

  @first.is_empty()
}

pub fn Span.chunk(self, number: Size) -> [T] {
  from self

  proved require number <= @others.size

  if number == 0 { @first } else { @others[number - 1] }
}

// Returns none if the place is at the end of its chunk.
pub fn Span.get(self, place: Place) -> read T? {
  from self

  proved require @has_room_at(place)
  claim (result is not none) == @has_item_at(place)
  claim if result is some(item) { identical(item, @items()[@index_of(place)]) }

  @chunk(place.chunk).get(place.at)
}

// Returns the first item, and the rest.
pub fn Span.split_first(self) -> (read T, Span<T>) {
  from self

  proved require not @is_empty()
  claim @items().size > 0 and identical(result.0, @items()[0])
  claim identical(result.1.items(), @items()[1..])

  (@first[0], @starting_at(Place { chunk: 0, at: 1 }))
}

// Leaves out the items that come before `place`.
pub fn Span.starting_at(self, place: Place) -> Span<T> {
  from self

  proved require @has_room_at(place)
  claim identical(result.items(), @items()[@index_of(place)..])

  (first, others) = (@chunk(place.chunk)[place.at..], @others[place.chunk..])
  if first.is_empty() and not others.is_empty() {
    Span { first: others[0], others: others[1..] }
  } else {
    Span { first, others }
  }
}
