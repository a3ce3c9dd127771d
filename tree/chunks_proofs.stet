// The words that claims about chunks are written in, and their lemmas. None of this is compiled.

part of chunks

// No chunk is too long to shift, only the first can be under half full, and only an empty list has
// an empty one.
spec fn are_tidy<T: Exact>(first: [T], others: [[T]]) -> Bool {
  first.size < 256
    and (first.size > 0 or others.is_empty())
    and every chunk in others { 128 <= chunk.size < 256 }
}

pub spec fn joined<T: Exact>(chunks: [[T]]) -> [T] { chunks.flat_map(chunk => chunk) }

// All the items, in order. Other modules' claims see the list only as this.
pub spec fn Span.items(self) -> [T] { all_of(@first, @others) }
pub spec fn Chunks.items(self) -> [T] { all_of(@first, @others) }

spec fn all_of<T: Exact>(first: [T], others: [[T]]) -> [T] {
  opaque

  first + joined(others)
}

// A place's index in `items()`.
pub spec fn Span.index_of(self, place: Place) -> Int {
  if place.chunk == 0 { place.at } else { size_up_to(@first, @others, place.chunk - 1) + place.at }
}

spec fn size_up_to<T: Exact>(first: [T], others: [[T]], count: Int) -> Int {
  opaque

  first.size + joined(others[..count]).size
}

pub spec fn Chunks.index_of(self, place: Place) -> Int { @span().index_of(place) }

pub spec fn Span.chunk_size(self, number: Int) -> Int {
  if number == 0 { @first.size } else { @others[number - 1].size }
}

pub spec fn Span.has_room_at(self, place: Place) -> Bool {
  place.chunk <= @others.size and place.at <= @chunk_size(place.chunk)
}

pub spec fn Span.has_item_at(self, place: Place) -> Bool {
  place.chunk <= @others.size and place.at < @chunk_size(place.chunk)
}

pub spec fn Chunks.has_item_at(self, place: Place) -> Bool {
  place.chunk <= @others.size
    and place.at < if place.chunk == 0 { @first.size } else { @others[place.chunk - 1].size }
}

pub proof fn fewer_chunks_than_items<T>(span: Span<T>) {
  claim span.first.size + 128 * span.others.size <= span.items().size

  joined_is_longer(span.others)
}

proof fn joined_is_longer<T: Exact>(chunks: [[T]]) {
  require every chunk in chunks { chunk.size >= 128 }
  claim joined(chunks).size >= 128 * chunks.size

  if chunks.size > 0 { joined_is_longer(chunks[..chunks.size - 1]) }
}

// A chunk is a slice of `items()`, which ends where the next chunk begins.
pub proof fn chunk_among_items<T>(span: Span<T>, chunk: Size) {
  require chunk <= span.others.size

  spec low = span.index_of(Place { chunk, at: 0 })
  spec high = low + span.chunk_size(chunk)

  claim 0 <= low
    and high <= span.items().size
    and identical(span.items()[low..high], span.chunk(chunk))
  claim high
    == if chunk < span.others.size {
      span.index_of(Place { chunk: chunk + 1, at: 0 })
    } else {
      span.items().size
    }

  // The items are those of the earlier chunks, this one and the later ones.
  if chunk > 0 { joined_around(span.others, chunk - 1) }
}

proof fn joined_around<T: Exact>(chunks: [[T]], at: Int) {
  require 0 <= at < chunks.size
  claim identical(joined(chunks), joined(chunks[..at]) + chunks[at] + joined(chunks[at + 1..]))
  claim identical(joined(chunks[..at + 1]), joined(chunks[..at]) + chunks[at])
}

pub proof fn item_among_items<T>(list: Chunks<T>, place: Place) {
  require list.has_item_at(place)
  claim 0 <= list.index_of(place) < list.items().size
  claim identical(list.item(place), list.items()[list.index_of(place)])

  // This follows from where the item's chunk is.
  chunk_among_items(list.span(), place.chunk)
}

// This says what an edit through `item` has done to `items()`.
pub proof fn one_item_changed<T>(before: Chunks<T>, after: Chunks<T>, place: Place) {
  require before.has_item_at(place) and after.has_item_at(place)

  spec chunk = before.span().chunk(place.chunk).with_item_at(place.at, after.item(place))

  require if place.chunk == 0 {
    identical(after.first, chunk) and identical(after.others, before.others)
  } else {
    identical(after.first, before.first)
      and identical(after.others, before.others.with_item_at(place.chunk - 1, chunk))
  }

  claim after.index_of(place) == before.index_of(place)
  claim identical(
    after.items(),
    before.items().with_item_at(before.index_of(place), after.item(place)),
  )

  if place.chunk > 0 {
    joined_around(before.others, place.chunk - 1)
    joined_around(after.others, place.chunk - 1)
  }
}

// These three say what a change to the chunk at `number` does to the joined list. They're about
// plain lists, so that they're quick to prove again for an importer's types.

proof fn item_inserted<T: Exact>(before: [[T]], after: [[T]], number: Int, at: Int, item: T) {
  require 0 <= number < before.size, 0 <= at <= before[number].size
  require identical(
    after,
    before.with_item_at(number, before[number][..at] + [item] + before[number][at..]),
  )

  spec index = joined(before[..number]).size + at

  claim index <= joined(before).size and identical(after[..number], before[..number])
  claim identical(joined(after), joined(before)[..index] + [item] + joined(before)[index..])

  // Both have the same chunks on each side of it.
  prove identical(after[..number], before[..number])
    and identical(after[number + 1..], before[number + 1..])
  joined_around(before, number)  // Each list is those two sides around its own chunk.
  joined_around(after, number)   // So only the middle differs.
}

proof fn item_removed<T: Exact>(before: [[T]], after: [[T]], number: Int, at: Int) {
  require 0 <= number < before.size, 0 <= at < before[number].size
  require identical(after, before.with_item_at(number, before[number].without(at)))

  spec index = joined(before[..number]).size + at

  claim index < joined(before).size and identical(joined(before)[index], before[number][at])
  claim identical(joined(after), joined(before).without(index))

  // Both have the same chunks on each side of it.
  prove identical(after[..number], before[..number])
    and identical(after[number + 1..], before[number + 1..])
  joined_around(before, number)  // Each list is those two sides around its own chunk.
  joined_around(after, number)   // So only the middle differs.
}

proof fn chunk_split<T: Exact>(before: [[T]], after: [[T]], number: Int) {
  require 0 <= number < before.size, after.size == before.size + 1
  require identical(after[..number], before[..number]),
    identical(after[number + 2..], before[number + 1..])
  require identical(after[number] + after[number + 1], before[number])
  claim identical(joined(after), joined(before))
  claim joined(after[..number + 1]).size == joined(before[..number]).size + after[number].size

  // Each is the same items on each side of the same middle.
  joined_around(before, number)
  joined_around(after, number)
  joined_around(after, number + 1)
}

// Cutting a run of chunks in other places changes no item's index. The run is chunk `low`, which
// may be `first`, and those after it up to chunk `high`.
proof fn chunks_recut<T: Exact>(
  first: [T],
  others: [[T]],
  new_first: [T],
  new_others: [[T]],
  low: Int,
  high: Int,
  pieces: [[T]],
) {
  require 0 <= low <= high <= others.size, low <= new_others.size
  require identical(new_others, new_others[..low] + pieces + others[high..])
  require if low == 0 {
    identical(new_first + joined(pieces), first + joined(others[low..high]))
  } else {
    identical(new_first, first)
      and identical(new_others[..low - 1], others[..low - 1])
      and identical(
        new_others[low - 1] + joined(pieces),
        others[low - 1] + joined(others[low..high]),
      )
  }

  claim identical(new_first + joined(new_others), first + joined(others))

  // Both lists have the same chunks on each side of the run.
  prove identical(others, others[..low] + others[low..high] + others[high..])

  joined_in_three(others[..low], others[low..high], others[high..])  // Each is joined part by part,
  joined_in_three(new_others[..low], pieces, others[high..])         // so only the middle differs.
  if low > 0 {
    joined_around(others, low - 1)
    joined_around(new_others, low - 1)
  }
}

proof fn joined_in_three<T: Exact>(a: [[T]], b: [[T]], c: [[T]]) {
  claim identical(joined(a + b + c), joined(a) + joined(b) + joined(c))
}
