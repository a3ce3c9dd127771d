// Checks that a map's memory depends on what it holds now, and not on what it held before.

import radix { RadixMap }
import runtime
import sim
import tasks
import /test/helpers { filled_map }

type Folder = u8 where it <= 2

// This is enough for a folder to have several chunks of children.
type FileNumber = Int where 0 <= it <= 700

// A folder's files from one number up to another, leaving out every `spared`th.
data Files { folder: Folder, low: FileNumber, high: FileNumber, spared: FileNumber }

type Change =
  | put(Files)
  | put_all(Files)
  | put_into(Files)
  | remove(Files)
  | remove_prefixes(Files)
  | rename_each(Files, Folder)
  | rename_folder(Folder, Folder)
  | put_long_key(Folder, FileNumber)

fn Files.keys(self) -> List<List<Int>> {
  var keys = List<List<Int>>()
  for n in min(@low, @high)..max(@low, @high) {
    if @spared == 0 or n % @spared > 0 { keys.push([@folder, n]) }
  }

  keys
}

fn make(edit map: RadixMap<Int, Int>, change: Change) {
  match change {
    :put(files) => for key in files.keys() { map.put(key, 0) }
    :put_all(files) => map.put_all(filled_map(files.keys(), 0))
    :put_into(files) => map.put_all(replace(edit map, filled_map(files.keys(), 0)))
    :remove(files) => for key in files.keys() { map.remove(key) }
    :remove_prefixes(files) => for key in files.keys() { map.remove_prefix(key) }
    :rename_each(files, folder) => for key in files.keys() {
      _ = map.rename_prefix(key, [folder, key[1]]) catch _ {}
    }
    :rename_folder(source, target) => _ = map.rename_prefix([source], [target]) catch _ {}
    :put_long_key(folder, file) => _ = map.put([Int(folder), file] + List.filled(5_000, 0), 0)
  }
}

// In a test, this is exact to the byte.
fn bytes_left() -> Int {
  runtime.read(:memory_left) else panic("there's no memory limit")
}

// Returns the bytes that a map has after `build`, and those of a new one that has the same entries.
fn measure(build: fn(edit RadixMap<Int, Int>)) -> (Int, Int) {
  tasks.isolated(limits: tasks.Limits { memory: 1 << 30 }, () => {
    at_start = bytes_left()
    var map = RadixMap<Int, Int>.new()
    build(edit map)
    after_map = bytes_left()
    rebuilt = filled_map(map.entries().map(entry => entry.key), 0)
    after_both = bytes_left()
    expect rebuilt == map
    (at_start - after_map, after_map - after_both)
  })
}

// A chunk may double its room just before it's split in two, and then lose half of what's left.
fn expect_in_proportion(build: fn(edit RadixMap<Int, Int>)) {
  (used, needed) = measure(build)
  expect used <= 8 * needed
}

test "after any changes, a map takes about the memory of a new one with its entries" (
  changes: List<Change>,
  kept: (FileNumber, FileNumber),
) {
  set_time_limit(120s)
  expect_in_proportion(map => {
    for change in changes { make(edit map, change) }
  })

  // Generated changes seldom leave a folder nearly empty, which is when spare room shows.
  expect_in_proportion(map => {
    for folder in 0..=2 { map.put([folder], 0) }
    for change in changes { make(edit map, change) }
    for key in map.entries().map(entry => entry.key) {
      if key.size > 2 or (key.size == 2 and key[1] != kept.0 and key[1] != kept.1) {
        map.remove(key)
      }
    }
  })
}

test "a folder gives back its memory, however it was filled and emptied" {
  count = each(20, 255, 256, 700)
  all = Files { folder: 0, low: 0, high: count, spared: 0 }
  most = each(all, Files { ..all, low: 2 }, Files { ..all, spared: 100 })
  filling = each(Change.put(all), :put_all(all), :put_into(all))
  emptying = each(Change.remove(most), :remove_prefixes(most), :rename_each(most, 1))
  expect_in_proportion(map => {
    map.put([0], 0)
    make(edit map, filling)
    make(edit map, emptying)
    map.remove_prefix([1])
  })
}

test "a folder that had hundreds of chunks gives back the list of them too" {
  set_time_limit(120s)
  is_from_the_front = each(true, false)
  expect_in_proportion(map => {
    map.put([0], 0)
    for n in 0..30_000 { map.put([0, n], n) }
    for n in 0..30_000 {
      map.remove([0, if is_from_the_front { n } else { 29_999 - n }])
    }
  })
}

test "putting and removing the same key doesn't keep moving its siblings" {
  count = each(1, 2, 3, 4, 8, 31, 32, 33, 64, 127, 128, 129, 255, 256, 257, 384)
  had_more = each(false, true)
  var map = filled_map(List.filled_by(if had_more { 700 } else { count }, n => [n]), 0)
  for n in count..700 { map.remove([n]) }

  // The first rounds may have to make room. After that, only the way down the tree is allocated.
  for round in 0..5 {
    bytes = sim.bytes_allocated(() => {
      map.put([count], 0)
      map.remove([count])
    })

    expect round < 2 or bytes <= 256
  }
}
