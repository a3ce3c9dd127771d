// Compares the map with a sorted list where a node has enough children to get a binary search,
// which is more than 32.

import radix { RadixMap }
import ./sorted_list { Model, Step, expect_same_answers, item_pair, pair, take_step }

type Symbol = u8 where it <= 140

// Keys that make a node at `stem` with `width` children. Those start with the odd symbols, so a new
// one can go in any gap. They take turns to be a leaf, a long label, a fork and a key with a child.
fn fan(stem: [Symbol], width: Int) -> List<List<Symbol>> {
  var keys = List<List<Symbol>>()
  for n in 0..width {
    tails: List<List<Symbol>> = match n % 4 {
      0 => [[]]
      1 => [[1, 1]]
      2 => [[0], [1]]
      else => [[], [1]]
    }

    for tail in tails { keys.push(stem + [Symbol(2 * n + 1)] + tail) }
  }

  keys
}

fn put_each(keys: [List<Symbol>], value: u8) -> Step<Symbol> {
  :put_all(keys.map(key => (key, value)))
}

// Also compares what follows `query` as a cursor, which is a second use of the search.
fn expect_same_around(map: RadixMap<Symbol, u8>, model: Model<Symbol>, query: [Symbol]) {
  for size in 0..=query.size { expect_same_answers(map, model, query[..size]) }
  expect map.completions_after([], query).map(pair)
    == model.entries.filter(entry => entry.0 > query)
}

// The widths let a step take the node over the limit for a scan, or back under it.
test "each change to each child of a wide node agrees with a sorted list" {
  stem: List<Symbol> = each([], [7, 7])
  width = each(32, 33, 34, 65)
  var start = RadixMap<Symbol, u8>.new(), start_model = Model<Symbol> {}
  take_step(edit start, edit start_model, put_each(fan(stem, width), 0))
  for symbol in 0..=2 * width {
    key = stem + [Symbol(symbol)]
    steps: List<Step<Symbol>> = [
      :put(key + [1], 1),
      :remove(key),
      :remove(key + [1]),
      :remove_prefix(key),
      put_each([key, key + [1, 0]], 1),
      :rename_prefix(key, stem + [3]),
      :rename_prefix(stem + [3], key),
    ]

    for step in steps {
      var map = copy start, model = copy start_model
      take_step(edit map, edit model, step)
      expect_same_around(map, model, key + [1, 1])
    }
  }
}

test "the edge above a wide node is cut and merged, and the node is taken out and put back" {
  keys = fan([7, 7], 40)
  key: List<Symbol> = each([], [7], [7, 7], [7, 8], [7, 7, 8])
  var map = RadixMap<Symbol, u8>.new(), model = Model<Symbol> {}
  steps = [put_each(keys, 0), :put(key, 1), :remove(key), :remove_prefix(key), put_each(keys, 2)]
  for step in steps {
    take_step(edit map, edit model, step)
    map.put_all(map.remove_prefix(key))
    for query in keys { expect_same_around(map, model, query) }
  }
}

test "two wide nodes merge, and then lose their children one by one" {
  stem: List<Symbol> = each([], [7, 7])
  var map = RadixMap<Symbol, u8>.new(), model = Model<Symbol> {}
  take_step(edit map, edit model, put_each(fan(stem, 40), 0))

  // Some of these are among the first node's children, some between them and some past them.
  take_step(edit map, edit model, put_each(List.filled_by(40, n => stem + [Symbol(3 * n)]), 1))
  for n in 0..120 {
    key = stem + [Symbol(n * 49 % 120)]  // This gives each symbol once, out of order.
    expect_same_around(map, model, key)
    take_step(edit map, edit model, :remove_prefix(key))
    expect_same_around(map, model, key)
  }

  expect map.is_empty()
}

test "generated changes to wide nodes agree with a sorted list" (steps: List<Step<Symbol>>) {
  var map = RadixMap<Symbol, u8>.new(), model = Model<Symbol> {}

  // Generated symbols are mostly small, so the steps often go through these.
  take_step(edit map, edit model, put_each(fan([], 70) + fan([0], 33) + fan([1], 32), 0))
  for step in steps {
    take_step(edit map, edit model, step)
    keys = match step {
      :put(key, _) | :remove(key) | :remove_prefix(key) => [key]
      :put_all(entries) => entries.map(entry => entry.0)
      :rename_prefix(old_prefix, new_prefix) => [old_prefix, new_prefix]
    }

    for key in keys { expect_same_around(map, model, key) }
  }

  for (key, value) in model.entries { expect map.get(key) == value }
}

// A chunk is split when it reaches 256 children, and refilled from those before it once it's under
// half full. The first has none before it, so it's only dropped when it's empty.
test "a node of several chunks agrees with a sorted list, as it grows and shrinks" {
  set_time_limit(120s)
  width = 601
  stride = each(1, width - 1, 247)  // These go up, go down, and skip about.
  keys: List<List<Int>> = List.filled_by(width, n => [7, 2 * (n * stride % width)])
  var map = RadixMap<Int, u8>.new(), model = Model<Int> {}
  for n, key in keys { take_step(edit map, edit model, :put(key, u8(n % 256))) }
  for symbol in -1..=2 * width {
    cursor = [7, symbol]
    expect_same_answers(map, model, cursor)
    var rest = map.completions_after([7], cursor)
    expect rest.next_page(2).map(pair)
      == model.entries.filter(entry => entry.0 > cursor).first_items(2)
  }

  // Some of these replace a child's value, and the rest go between two children.
  take_step(edit map, edit model, :put_all(List.filled_by(400, n => ([7, 3 * n], u8(0)))))
  for key in keys + List.filled_by(400, n => [7, 3 * n]) {
    take_step(
      edit map,
      edit model,
      if key[1] % 4 == 0 { :remove(key) } else { :remove_prefix(key) },
    )
    expect_same_answers(map, model, key)
    if key[1] % 25 == 0 { expect_same_answers(map, model, [7]) }
  }

  expect map.is_empty()
}

test "a wide node is renamed into another, unless one of its children's keys is taken" {
  (width, other_width) = each((300, 40), (40, 300), (300, 300))
  var map = RadixMap<Int, u8>.new(), model = Model<Int> {}
  take_step(edit map, edit model, :put_all(List.filled_by(width, n => ([1, 2 * n], u8(1)))))
  take_step(
    edit map,
    edit model,
    :put_all(List.filled_by(other_width, n => ([2, 2 * n + 1], u8(2)))),
  )
  for taken in [0, width - 2, 2 * width - 2] {
    take_step(edit map, edit model, :put([2, taken], 3))
    take_step(edit map, edit model, :rename_prefix([1], [2]))
    expect map.count_completions([1]) == width
    take_step(edit map, edit model, :remove([2, taken]))
  }

  take_step(edit map, edit model, :rename_prefix([1], [2]))
  expect map.count_completions([2]) == width + other_width
  for (key, _) in model.entries { expect_same_answers(map, model, key) }
}

test "a listing of a wide node agrees with a sorted list, wherever its cursor is" {
  width = each(32, 33, 300)
  var map = RadixMap<Int, u8>.new(), model = Model<Int> {}

  // The separator is 0, so the children take turns to be an entry, a group, and one of each.
  tails: List<List<List<Int>>> = [[[]], [[0], [0, 1]], [[], [0, 1]]]
  keys = List.filled_by(width, n => tails[n % 3].map(tail => [7, 2 * n] + tail)).flat_map(k => k)
  take_step(edit map, edit model, :put_all(keys.map(key => (key, u8(key[1] % 256)))))
  whole = model.listing([7], 0)
  expect map.listing([7], 0).map(item_pair) == whole
  for symbol in -1..=2 * width {
    cursor: List<Int> = [7, symbol, 0]
    for size in 2..=3 {
      var rest = map.listing_after([7], 0, cursor[..size])
      expect rest.next_page(2).map(item_pair)
        == whole.filter(item => item.0 > cursor[..size]).first_items(2)
    }
  }
}
