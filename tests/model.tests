// Compares the map with a sorted list of the same entries, which is scanned for every answer.

import radix { Entry, RadixMap }

// With three symbols and short keys, steps often meet the same keys and edges.
type Symbol = u8 where it <= 2
type ShortKey = List<Symbol> where it.size <= 5

type Step =
  | put(ShortKey, u8)
  | remove(ShortKey)
  | remove_prefix(ShortKey)
  | put_all(List<(ShortKey, u8)>)

type Model { entries: List<(List<Symbol>, u8)> = [] }

fn Model.get(self, key: [Symbol]) -> u8? { @entries.first_where(entry => entry.0 == key)?.1 }

fn Model.longest_prefix(self, query: [Symbol]) -> (List<Symbol>, u8)? {
  @entries.filter(entry => query.starts_with(entry.0)).max_by(entry => entry.0.size)
}

fn Model.completions(self, prefix: [Symbol]) -> List<(List<Symbol>, u8)> {
  @entries.filter(entry => entry.0.starts_with(prefix))
}

fn Model.remove(edit self, key: [Symbol]) -> u8? {
  removed = @get(key)
  @entries.retain(entry => entry.0 != key)
  removed
}

fn Model.put(edit self, key: [Symbol], value: u8) -> u8? {
  replaced = @remove(key)
  @entries.push((key, value))
  @entries.sort()
  replaced
}

fn pair(entry: Entry<Symbol, u8>) -> (List<Symbol>, u8) { (entry.key, entry.value) }

fn take_step(edit map: RadixMap<Symbol, u8>, edit model: Model, step: Step) {
  match step {
    :put(key, value) => expect map.put(key, value) == model.put(key, value)
    :remove(key) => expect map.remove(key) == model.remove(key)
    :remove_prefix(prefix) => {
      removed = map.remove_prefix(prefix)
      wanted = model.completions(prefix)
      expect removed.entries().map(pair) == wanted and removed.size() == wanted.size
      for (key, _) in wanted { _ = model.remove(key) }
    }
    :put_all(entries) => {
      var other = RadixMap<Symbol, u8>.new()
      for (key, value) in entries {
        other.put(key, value)
        _ = model.put(key, value)
      }

      map.put_all(other)
    }
  }
}

fn expect_same_answers(map: RadixMap<Symbol, u8>, model: Model, query: [Symbol]) {
  expect map.size() == model.entries.size
  expect map.get(query) == model.get(query)
  longest = map.longest_prefix(query).map(found => (copy found.key, copy found.value))
  expect longest == model.longest_prefix(query)
  expect map.completions(query).map(pair) == model.completions(query)
  expect map.count_completions(query) == model.completions(query).size
}

test "every answer agrees with a sorted list" (steps: List<Step>, query: ShortKey) {
  var map = RadixMap<Symbol, u8>.new(), model = Model {}
  for step in steps {
    take_step(edit map, edit model, step)
    for size in 0..=query.size { expect_same_answers(map, model, query[..size]) }
  }

  for (key, _) in model.entries { expect_same_answers(map, model, key) }
}

test "a page agrees with a sorted list, wherever its cursor is" (
  steps: List<Step>,
  query: ShortKey,
  stray_cursor: ShortKey,
  limit: u8,
) {
  var map = RadixMap<Symbol, u8>.new(), model = Model {}
  for step in steps { take_step(edit map, edit model, step) }

  for size in 0..=query.size {
    prefix = query[..size]
    for cursor in model.entries.map(entry => entry.0) + [stray_cursor, query] {
      wanted = model.completions(prefix).filter(entry => entry.0 > cursor)
      var rest = map.completions_after(prefix, cursor)
      page = rest.next_page(limit).map(pair)
      expect page == wanted.first_items(limit) and page + (take rest).map(pair) == wanted
    }
  }
}

test "putting a removed subtree back restores the map" (steps: List<Step>, query: ShortKey) {
  var map = RadixMap<Symbol, u8>.new(), model = Model {}
  for step in steps { take_step(edit map, edit model, step) }

  for size in 0..=query.size {
    map.put_all(map.remove_prefix(query[..size]))
    expect map.entries().map(pair) == model.entries
    expect_same_answers(map, model, query)
  }
}

test "two maps are equal exactly when their lists are" (steps: List<Step>, last: Step) {
  var map = RadixMap<Symbol, u8>.new(), model = Model {}
  for step in steps { take_step(edit map, edit model, step) }

  var rebuilt = RadixMap<Symbol, u8>.new()
  for (key, value) in model.entries { rebuilt.put(key, value) }
  expect map == rebuilt

  before = model.entries
  take_step(edit map, edit model, last)
  expect (map == rebuilt) == (model.entries == before) and (rebuilt == map) == (map == rebuilt)
}
