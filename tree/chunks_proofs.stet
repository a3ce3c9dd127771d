// The words that claims about chunks are written in, and their lemmas. None of this is compiled.

part of chunks

// No chunk is too long to shift, and only an empty list has an empty one.
spec fn are_tidy<T: Exact>(first: [T], others: [[T]]) -> Bool {
  first.size < 256
    and (first.size > 0 or others.is_empty())
    and every chunk in others { 0 < chunk.size < 256 }
}

pub spec fn joined<T: Exact>(chunks: [[T]]) -> [T] { chunks.flat_map(chunk => chunk) }

// All the items, in order. Other modules' claims see the list only as this.
pub spec fn Span.items(self) -> [T] { @first + joined(@others) }
pub spec fn Chunks.items(self) -> [T] { @first + joined(@others) }

// A place's index in `items()`.
pub spec fn Span.index_of(self, place: Place) -> Int {
  if place.chunk == 0 {
    place.at
  } else {
    @first.size + joined(@others[..place.chunk - 1]).size + place.at
  }
}

pub spec fn Chunks.index_of(self, place: Place) -> Int { @span().index_of(place) }

pub spec fn Span.chunk_size(self, number: Int) -> Int {
  if number == 0 { @first.size } else { @others[number - 1].size }
}

pub spec fn Span.has_room_at(self, place: Place) -> Bool {
  place.chunk <= @others.size and place.at <= @chunk_size(place.chunk)
}

pub spec fn Span.has_item_at(self, place: Place) -> Bool {
  place.chunk <= @others.size and place.at < @chunk_size(place.chunk)
}

pub spec fn Chunks.has_item_at(self, place: Place) -> Bool { @span().has_item_at(place) }
