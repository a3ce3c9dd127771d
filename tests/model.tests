// Compares the map with a sorted list of the same entries, which is scanned for every answer.

import radix { RadixMap }
import ./sorted_list { Model, ShortKey, Step, expect_same_answers, item_pair, pair, take_step }

// With three symbols and short keys, steps often meet the same keys and edges.
type Symbol = u8 where it <= 2

test "every answer agrees with a sorted list" (steps: List<Step<Symbol>>, query: ShortKey<Symbol>) {
  var map = RadixMap<Symbol, u8>.new(), model = Model<Symbol> {}
  for step in steps {
    take_step(edit map, edit model, step)
    for size in 0..=query.size { expect_same_answers(map, model, query[..size]) }
  }

  for (key, _) in model.entries { expect_same_answers(map, model, key) }
}

test "a page agrees with a sorted list, wherever its cursor is" (
  steps: List<Step<Symbol>>,
  query: ShortKey<Symbol>,
  stray_cursor: ShortKey<Symbol>,
  limit: u8,
) {
  var map = RadixMap<Symbol, u8>.new(), model = Model<Symbol> {}
  for step in steps { take_step(edit map, edit model, step) }

  for size in 0..=query.size {
    prefix = query[..size]
    for cursor in model.entries.map(entry => entry.0) + [stray_cursor, query] {
      wanted = model.completions(prefix).filter(entry => entry.0 > cursor)
      var rest = map.completions_after(prefix, cursor)
      page = rest.next_page(limit).map(pair)
      expect page == wanted.first_items(limit) and page + (take rest).map(pair) == wanted
    }
  }
}

test "a listing agrees with a sorted list" (steps: List<Step<Symbol>>, query: ShortKey<Symbol>) {
  var map = RadixMap<Symbol, u8>.new(), model = Model<Symbol> {}
  for step in steps {
    take_step(edit map, edit model, step)
    for size in 0..=query.size {
      for separator in [Symbol(0), 1, 2] {
        expect map.listing(query[..size], separator).map(item_pair)
          == model.listing(query[..size], separator)
      }
    }
  }
}

test "a listing's page agrees with a sorted list, wherever its cursor is" (
  steps: List<Step<Symbol>>,
  query: ShortKey<Symbol>,
  separator: Symbol,
  stray_cursor: ShortKey<Symbol>,
  limit: u8,
) {
  var map = RadixMap<Symbol, u8>.new(), model = Model<Symbol> {}
  for step in steps { take_step(edit map, edit model, step) }

  for size in 0..=query.size {
    prefix = query[..size]
    whole = model.listing(prefix, separator)
    for key in model.entries.map(entry => entry.0) + [stray_cursor, query] {
      for cursor in List.filled_by(key.size + 1, end => key[..end]) {
        wanted = whole.filter(item => item.0 > cursor)
        var rest = map.listing_after(prefix, separator, cursor)
        page = rest.next_page(limit).map(item_pair)
        expect page == wanted.first_items(limit) and page + (take rest).map(item_pair) == wanted
      }
    }
  }
}

test "putting a removed subtree back restores the map" (
  steps: List<Step<Symbol>>,
  query: ShortKey<Symbol>,
) {
  var map = RadixMap<Symbol, u8>.new(), model = Model<Symbol> {}
  for step in steps { take_step(edit map, edit model, step) }

  for size in 0..=query.size {
    map.put_all(map.remove_prefix(query[..size]))
    expect map.entries().map(pair) == model.entries
    expect_same_answers(map, model, query)
  }
}

// Generated prefixes are mostly missing, so this tries every pair of short ones, on every subset of
// some keys. The last two keys give edges that a prefix can end partway along.
test "each rename of a small map agrees with a sorted list" {
  set_time_limit(120s)
  keys: List<List<Symbol>> = [[], [0], [1], [0, 0], [0, 1], [1, 0], [0, 0, 0, 1], [1, 0, 0, 1]]
  var start = RadixMap<Symbol, u8>.new(), start_model = Model<Symbol> {}
  for number, key in keys {
    if each(false, true) {
      take_step(edit start, edit start_model, :put(key, u8(number)))
    }
  }

  prefixes = keys + [[1, 1], [0, 0, 0], [1, 0, 0], [1, 0, 1]]
  for old_prefix in prefixes {
    for new_prefix in prefixes {
      var map = copy start, model = copy start_model
      take_step(edit map, edit model, :rename_prefix(old_prefix, new_prefix))
      expect_same_answers(map, model, old_prefix)
      expect_same_answers(map, model, new_prefix)
      expect map.listing([], 1).map(item_pair) == model.listing([], 1)
    }
  }
}

test "two maps are equal exactly when their lists are" (
  steps: List<Step<Symbol>>,
  last: Step<Symbol>,
) {
  var map = RadixMap<Symbol, u8>.new(), model = Model<Symbol> {}
  for step in steps { take_step(edit map, edit model, step) }

  var rebuilt = RadixMap<Symbol, u8>.new()
  for (key, value) in model.entries { rebuilt.put(key, value) }
  expect map == rebuilt

  before = model.entries
  take_step(edit map, edit model, last)
  expect (map == rebuilt) == (model.entries == before) and (rebuilt == map) == (map == rebuilt)
}
