// A sorted list of entries that's scanned for every answer, and the means to compare a map with it.

import radix { Entry, Item, RadixMap, RenameError }

pub type ShortKey<S> = List<S> where it.size <= 5

pub type Step<S> =
  | put(ShortKey<S>, u8)
  | remove(ShortKey<S>)
  | remove_prefix(ShortKey<S>)
  | put_all(List<(ShortKey<S>, u8)>)
  | rename_prefix(ShortKey<S>, ShortKey<S>)

pub type Model<S: Key + Ordered + Copy + Owned> { pub entries: List<(List<S>, u8)> = [] }

fn Model.get(self, key: [S]) -> u8? { @entries.first_where(entry => entry.0 == key)?.1 }

fn Model.longest_prefix(self, query: [S]) -> (List<S>, u8)? {
  @entries.filter(entry => query.starts_with(entry.0)).max_by(entry => entry.0.size)
}

pub fn Model.completions(self, prefix: [S]) -> List<(List<S>, u8)> {
  @entries.filter(entry => entry.0.starts_with(prefix))
}

fn Model.extension(self, prefix: [S]) -> List<S>? {
  keys = @completions(prefix).map(entry => entry.0)
  var longest = copy (try keys.first())
  while not keys.all(key => key.starts_with(longest)) { longest.pop() }
  longest
}

// An item's kind, with its own copy of the value.
pub type Listed = entry(u8) | group(Int)

pub fn Model.listing(self, prefix: [S], separator: S) -> List<(List<S>, Listed)> {
  var items = Map<List<S>, Listed>()
  for (key, value) in @completions(prefix) {
    if key[prefix.size..].find(separator) is some(at) {
      name = key[..=prefix.size + at]
      if not items.has(name) { items[name] = :group(@completions(name).size) }
    } else {
      items[key] = :entry(value)
    }
  }

  items.map((name, listed) => (name, listed)).sorted_by(item => item.0[..])
}

fn Model.remove(edit self, key: [S]) -> u8? {
  removed = @get(key)
  @entries.retain(entry => entry.0 != key)
  removed
}

fn Model.put(edit self, key: [S], value: u8) -> u8? {
  replaced = @remove(key)
  @entries.push((key, value))
  @entries.sort()
  replaced
}

type Renamed<S> = done(Int) | refused(RenameError<S>)

fn Model.rename_prefix(edit self, old_prefix: [S], new_prefix: [S]) -> Renamed<S> {
  count = @completions(old_prefix).size
  if count == 0 { return :refused(:missing) }

  var renamed = copy @entries
  for edit entry in renamed {
    if entry.0.starts_with(old_prefix) { entry.0 = new_prefix + entry.0[old_prefix.size..] }
  }

  renamed.sort()
  for i in 1..renamed.size {
    if renamed[i - 1].0 == renamed[i].0 { return :refused(:key_taken(renamed[i].0)) }
  }

  @entries = renamed
  :done(count)
}

pub fn pair<S: Key + Ordered + Copy + Owned>(entry: Entry<S, u8>) -> (List<S>, u8) {
  (entry.key, entry.value)
}

pub fn item_pair<S: Key + Ordered + Copy + Owned>(item: Item<S, u8>) -> (List<S>, Listed) {
  match item.kind {
    :entry(value) => (item.name, :entry(value))
    :group(count) => (item.name, :group(count))
  }
}

pub fn take_step<S: Key + Ordered + Copy + Owned>(
  edit map: RadixMap<S, u8>,
  edit model: Model<S>,
  step: Step<S>,
) {
  match step {
    :put(key, value) => expect map.put(key, value) == model.put(key, value)
    :remove(key) => expect map.remove(key) == model.remove(key)
    :remove_prefix(prefix) => {
      removed = map.remove_prefix(prefix)
      wanted = model.completions(prefix)
      expect removed.entries().map(pair) == wanted and removed.size() == wanted.size
      for (key, _) in wanted { _ = model.remove(key) }
    }
    :put_all(entries) => {
      var other = RadixMap<S, u8>.new()
      for (key, value) in entries {
        other.put(key, value)
        _ = model.put(key, value)
      }

      map.put_all(other)
    }
    :rename_prefix(old_prefix, new_prefix) => {
      renamed = Renamed<S>.done(map.rename_prefix(old_prefix, new_prefix)) catch e { :refused(e) }
      expect renamed == model.rename_prefix(old_prefix, new_prefix)
      expect map.entries().map(pair) == model.entries
    }
  }
}

pub fn expect_same_answers<S: Key + Ordered + Copy + Owned>(
  map: RadixMap<S, u8>,
  model: Model<S>,
  query: [S],
) {
  expect map.size() == model.entries.size
  expect map.get(query) == model.get(query)
  longest = map.longest_prefix(query).map(found => (copy found.key, copy found.value))
  expect longest == model.longest_prefix(query)
  expect map.completions(query).map(pair) == model.completions(query)
  expect map.count_completions(query) == model.completions(query).size
  expect map.extension(query) == model.extension(query)
}
