// Counts its way to an index, which may be the one past the last item.
fn Chunks.place_for(self, index: Int) -> Place {
  var chunk = 0, at = index
  while chunk < @others.size and at >= @span().chunk(chunk).size {
    at -= @span().chunk(chunk).size
    chunk += 1
  }

  Place { chunk, at }
}

fn counting_to(count: Int) -> Chunks<Int> {
  var chunks = Chunks<Int>.new()
  for n in 0..count { _ = chunks.insert(chunks.place_for(n), n) }
  chunks
}

test "a chunk is split when it fills up, and the new item is where insert says" {
  var chunks = counting_to(255), list = List.filled_by(255, n => n)
  expect chunks.others.is_empty()

  index = each(0, 127, 128, 129, 255)
  place = chunks.insert(chunks.place_for(index), -1)
  list.insert(index, -1)
  expect chunks.first.size == 128 and chunks.item(place) == -1 and chunks.into_list() == list
}

test "a chunk is dropped when it empties, whether it's first, last or in between" {
  var chunks = counting_to(384), list = List.filled_by(384, n => n)
  index = each(0, 128, 256)
  for _ in 0..128 {
    expect chunks.remove(chunks.place_for(index)) == list.remove(index)
  }

  expect chunks.others.size == 1 and chunks.into_list() == list
}

test "a span can start anywhere, and be followed to the end" {
  chunks = counting_to(384)
  index = each(0, 1, 127, 128, 383, 384)
  var span = chunks.span().starting_at(chunks.place_for(index))
  for n in index..384 {
    (item, rest) = span.split_first()
    expect item == n and span.get(start) == n
    span = rest
  }

  expect span.is_empty() and span.get(start) is none
}
