// Counts its way to an index, which may be the one past the last item.
fn Chunks.place_for(self, index: Int) -> Place {
  var chunk = 0, at = index
  while chunk < @others.size and at >= @span().chunk(chunk).size {
    at -= @span().chunk(chunk).size
    chunk += 1
  }

  Place { chunk, at }
}

fn counting_to(count: Int) -> Chunks<Int> {
  var chunks = Chunks<Int>.new()
  for n in 0..count { _ = chunks.insert(chunks.place_for(n), n) }
  chunks
}

test "a chunk is split when it fills up, and the new item is where insert says" {
  var chunks = counting_to(255), list = List.filled_by(255, n => n)
  expect chunks.others.is_empty()

  index = each(0, 127, 128, 129, 255)
  place = chunks.insert(chunks.place_for(index), -1)
  list.insert(index, -1)
  expect chunks.first.size == 128 and chunks.item(place) == -1 and chunks.into_list() == list
}

test "removing a chunk's worth of items leaves one chunk fewer, wherever they were" {
  var chunks = counting_to(384), list = List.filled_by(384, n => n)
  index = each(0, 128, 256)
  for _ in 0..128 {
    expect chunks.remove(chunks.place_for(index)) == list.remove(index)
  }

  expect chunks.others.size == 1 and chunks.into_list() == list
}

test "every chunk but the first stays half full, in whatever order items are removed" {
  var chunks = counting_to(1_500), list = List.filled_by(1_500, n => n)
  stride = each(0, 1, 127, 389)
  start_at = each(0, 100, 700, 1_499)
  for n in 0..1_500 {
    index = (start_at + n * stride) % list.size
    expect chunks.remove(chunks.place_for(index)) == list.remove(index)
    expect chunks.first.size < 256 and chunks.others.all(chunk => 128 <= chunk.size < 256)
    if n % 50 == 0 { expect (copy chunks).into_list() == list }
  }

  expect chunks.is_empty() and chunks.others.is_empty()
}

test "removing and adding a few items over and over doesn't keep splitting and joining chunks" {
  var chunks = counting_to(1_280), changes = 0
  (index, run) = (each(0, 127, 128, 256, 700, 1_270), each(1, 2, 10))
  for round in 0..20 * run {
    count = chunks.others.size
    place = chunks.place_for(index)
    if round / run % 2 == 0 { _ = chunks.remove(place) } else { _ = chunks.insert(place, -1) }
    changes += Int(chunks.others.size != count)
  }

  expect changes <= 1
}

test "a span can start anywhere, and be followed to the end" {
  chunks = counting_to(384)
  index = each(0, 1, 127, 128, 383, 384)
  var span = chunks.span().starting_at(chunks.place_for(index))
  for n in index..384 {
    (item, rest) = span.split_first()
    expect item == n and span.get(start) == n
    span = rest
  }

  expect span.is_empty() and span.get(start) is none
}
