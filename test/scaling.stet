// Checks that calls take about as long on a large map as on a small one of the same shape.
//
// The claims count searches, and this notices any other work. It compares two times, so the
// machine's speed doesn't matter.

import radix { RadixMap }
import ./helpers { filled_map }

const small_size = 64
const large_size = 131_072

// The large map has 2,048 times the entries, so a call that goes through them is hundreds of times
// slower there. One that doesn't is up to five times slower, for its longer binary search.
const max_slowdown = 40

// A batch takes well under a millisecond, so one of several runs without being interrupted.
const rounds_in_batch = 64
const batch_count = 15

// Its keys are [0, 0] up to [0, size - 1], and [1]. Each one's value is its last symbol.
fn wide_map(size: Int) -> RadixMap<Int, Int> {
  var map = RadixMap<Int, Int>.new()
  for symbol in 0..size { map.put([0, symbol], symbol) }
  map.put([1], 1)
  map
}

// Its one key is `size` zeros, which make a single edge.
fn long_map(size: Int) -> RadixMap<Int, Int> {
  var map = RadixMap<Int, Int>.new()
  map.put(List.filled(size, 0), 0)
  map
}

// `call` is given a number from 0 up to `size`, and returns whether the map's answer was right.
// Only 16 numbers are used, so that what the calls read stays in the cache. A batch stops once it's
// over `limit`, or a call that had become slow would hold the script up for many minutes.
fn time_batch(size: Int, limit: Duration, call: fn(Int) -> Bool) -> Duration {
  start = Clock.monotonic()
  for _ in 0..rounds_in_batch {
    for n in 0..16 {
      if not call(n * (size - 1) / 15) { panic("a timed call gave the wrong answer") }
    }

    if Clock.monotonic() - start > limit { break }
  }

  Clock.monotonic() - start
}

type Maps { small: RadixMap<Int, Int>, large: RadixMap<Int, Int>, is_any_slow: Bool = false }

// Each map's time is that of its fastest batch.
fn Maps.compare(edit self, what: Str, call: fn(edit RadixMap<Int, Int>, Int, Int) -> Bool) {
  var small_time = 1h, large_time = 1h
  for _ in 0..batch_count {
    small_time = min(small_time, time_batch(small_size, 1h, n => call(edit @small, small_size, n)))
    limit = small_time * max_slowdown
    large_time =
      min(large_time, time_batch(large_size, limit, n => call(edit @large, large_size, n)))
  }

  Console.print("{what}: {small_time} on the small map, and {large_time} on the large one")
  if large_time > small_time * max_slowdown {
    Console.print("  That takes longer as the map grows.")
    @is_any_slow = true
  }
}

fn Maps.finish(self) {
  if @is_any_slow { panic("a call takes longer as the map grows") }
}

fn among_many_entries() {
  var maps = Maps { small: wide_map(small_size), large: wide_map(large_size) }
  maps.compare("get", (map, _, n) => map.get([0, n]) == n)
  maps.compare("has", (map, size, n) => {
    map.has([0, n]) and not map.has([0, size + n]) and not map.has([0, -1 - n])
  })

  maps.compare("longest_prefix", (map, size, n) => {
    map.longest_prefix([0, n, 0])?.value == n and map.longest_prefix([0, size + n]) is none
  })

  maps.compare("count_completions", (map, size, n) => {
    map.count_completions([0]) == size and map.count_completions([0, n]) == 1
  })

  maps.compare("a page after a cursor", (map, _, n) => {
    var rest = map.completions_after([0], [0, n - 1])
    rest.next_page(1).first()?.value == n
  })

  maps.compare("extension", (map, size, n) => {
    map.extension([0]) == [0]
      and map.extension([0, n]) == [0, n]
      and map.extension([0, size]) is none
  })

  maps.compare("a listing that has one large group", (map, size, _) => {
    items = map.listing([], 0).list()
    items.size == 2 and items[0].kind is :group(count) and count == size
  })

  maps.compare("a listing after a cursor inside that group", (map, _, n) => {
    map.listing_after([], 0, [0, n]).map(item => item.name) == [[1]]
  })

  maps.compare("a page of a long listing", (map, _, n) => {
    var rest = map.listing_after([0], -2, [0, n - 1])
    rest.next_page(1).map(item => item.name) == [[0, n]]
  })

  maps.compare("remove_prefix and put_all", (map, size, _) => {
    removed = map.remove_prefix([0])
    is_right = removed.size() == size and map.size() == 1
    map.put_all(removed)
    is_right
  })

  maps.finish()
}

// Each call that changes a map adds or removes a child, at the start, middle and end of the wide
// node. It's then undone, so that the next one finds the same map.
fn changes_among_many_entries() {
  var maps = Maps { small: wide_map(small_size), large: wide_map(large_size) }
  maps.compare("remove and put", (map, _, n) => {
    map.remove([0, n]) == n and map.put([0, n], n) is none
  })

  maps.compare("remove_prefix and put_all of one child", (map, size, n) => {
    removed = map.remove_prefix([0, n])
    is_right = removed.get([0, n]) == n and map.size() == size
    map.put_all(removed)
    is_right
  })

  maps.compare("remove_prefix of nothing", (map, size, n) => {
    map.remove_prefix([0, -1 - n]).is_empty() and map.remove_prefix([0, size + n]).is_empty()
  })

  maps.compare("put_all of keys that go among the others", (map, size, n) => {
    var other = RadixMap<Int, Int>.new()
    other.put([0, -1], -1)
    other.put([0, n], n)
    other.put([0, size], size)
    map.put_all(other)
    map.remove([0, -1]) == -1 and map.remove([0, size]) == size
  })

  maps.finish()
}

// Merges some keys with a map, by putting either one into the other, and then removes them again.
fn merges_with(edit map: RadixMap<Int, Int>, keys: [List<Int>], is_map_put_in: Bool) -> Bool {
  size = map.size()
  var other = filled_map(keys, -1)
  if is_map_put_in { swap(edit map, edit other) }
  map.put_all(other)
  keys.all(key => map.remove(key) == -1) and map.size() == size
}

// The few keys are above the wide node, among its children, below them, and beside it.
fn merges_of_few_with_many() {
  var maps = Maps { small: wide_map(small_size), large: wide_map(large_size) }
  for is_map_put_in in [false, true] {
    what = if is_map_put_in { "put_all of many into" } else { "put_all into many of" }
    maps.compare(
      "{what} keys above",
      (map, _, _) => merges_with(edit map, [[], [0]], is_map_put_in),
    )
    maps.compare("{what} keys among", (map, size, _) => {
      merges_with(edit map, [[0, -1], [0, size]], is_map_put_in)
    })

    maps.compare("{what} a key below", (map, _, n) => {
      merges_with(edit map, [[0, n, 0]], is_map_put_in)
    })

    maps.compare("{what} keys beside", (map, _, n) => {
      merges_with(edit map, [[-1], [0, -1], [0, n, 0], [2], [3], [4], [5]], is_map_put_in)
    })
  }

  maps.finish()
}

// It has `size` keys in each of [0], [1] and [1, -1], and twice that many in [1, -2, 0].
fn nested_map(size: Int) -> RadixMap<Int, Int> {
  var map = RadixMap<Int, Int>.new()
  for n in 0..size {
    for folder in [[0], [1], [1, -1]] { map.put(folder + [n], n) }
  }

  for n in 0..2 * size { map.put([1, -2, 0, n], n) }
  map
}

// Both maps are large here, so it matters which has fewer in each place where they overlap.
fn merges_of_many_with_many() {
  var maps = Maps { small: nested_map(small_size), large: nested_map(large_size) }
  folders: List<List<Int>> = [[0], [1], [1, -1], [1, -2]]
  for folder in folders {
    for is_swapped in [false, true] {
      maps.compare("put_all of {folder} and the rest, which has a key there", (map, size, _) => {
        var other = map.remove_prefix(folder)
        map.put(folder + [-3], -1)
        if is_swapped { swap(edit map, edit other) }
        map.put_all(other)
        map.remove(folder + [-3]) == -1 and map.size() == 5 * size
      })
    }
  }

  maps.finish()
}

fn renames(edit map: RadixMap<Int, Int>, old_prefix: [Int], new_prefix: [Int], count: Int) -> Bool {
  (map.rename_prefix(old_prefix, new_prefix) == count) catch _ { false }
}

fn renames_and_back(edit map: RadixMap<Int, Int>, home: [Int], away: [Int], count: Int) -> Bool {
  renames(edit map, home, away, count) and renames(edit map, away, home, count)
}

fn renames_among_many_entries() {
  var maps = Maps { small: wide_map(small_size), large: wide_map(large_size) }
  maps.compare("a rename to a prefix that no key has", (map, size, n) => {
    renames_and_back(edit map, [0], [2, n], size) and renames_and_back(edit map, [0], [1, n], size)
  })

  maps.compare("a rename to a prefix that only its own keys have", (map, size, n) => {
    renames(edit map, [0], [0], size)
      and renames_and_back(edit map, [0], [0, n], size)
      and renames_and_back(edit map, [], [0], size + 1)
  })

  maps.compare("a rename of one child", (map, size, n) => {
    renames_and_back(edit map, [0, n], [0, size + n], 1)
  })

  maps.compare("a rename of one key in among many", (map, _, _) => {
    renames(edit map, [1], [0], 1) and map.remove([0]) == 1 and map.put([1], 1) is none
  })

  maps.compare("a rename of many keys in beside one", (map, size, _) => {
    renames(edit map, [0], [1], size)
      and map.remove([1]) == 1
      and renames(edit map, [1], [0], size)
      and map.put([1], 1) is none
  })

  maps.compare("a refused rename of many keys", (map, size, n) => {
    map.put([2, n], n)
    is_taken = (map.rename_prefix([0], [2]) < 0) catch e { e == :key_taken([2, n]) }
    is_taken and map.remove([2, n]) == n and map.count_completions([0]) == size
  })

  maps.finish()
}

// The keys that move and those that stay are both many, but never in the same place.
fn renames_of_many_among_many() {
  var maps = Maps { small: nested_map(small_size), large: nested_map(large_size) }
  folders: List<List<Int>> = [[0], [1], [1, -1], [1, -2]]
  for folder in folders {
    maps.compare("a rename of {folder} into the rest, which has a key there", (map, size, _) => {
      count = map.count_completions(folder)
      renames(edit map, folder, [2] + folder, count)
        and map.put(folder + [size], -1) is none
        and renames(edit map, [2], [], count)
        and map.remove(folder + [size]) == -1
    })
  }

  maps.finish()
}

fn beside_a_long_key() {
  var maps = Maps { small: long_map(small_size), large: long_map(large_size) }
  maps.compare("short queries of a long key", (map, _, n) => {
    query = [0, 0, n]
    not map.has(query)
      and map.longest_prefix(query) is none
      and map.count_completions(query) == Int(n == 0)
  })

  maps.compare("a short group of a long key", (map, _, _) => {
    map.listing([0, 0], 0).map(item => item.name) == [[0, 0, 0]]
  })

  maps.compare("a long name that's skipped, or not asked for", (map, _, n) => {
    var unread = map.listing_after([], 1, [0, -1])
    unread.next_page(0).is_empty()
      and map.listing_after([], 1, [0, 0, n + 1]).count() == 0
      and map.extension([0, 0, n + 1]) is none
  })

  maps.compare("a merge with keys that start another way", (map, _, _) => {
    merges_with(edit map, [[1], [2], [3]], false) and merges_with(edit map, [[1]], true)
  })

  maps.finish()
}

fn main() {
  among_many_entries()
  changes_among_many_entries()
  merges_of_few_with_many()
  merges_of_many_with_many()
  renames_among_many_entries()
  renames_of_many_among_many()
  beside_a_long_key()
}
