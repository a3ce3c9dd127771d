// Runs each call on maps that are large, deep and wide, checks the answers and prints the times.

import radix { RadixMap, RenameError }
import random
import ./helpers { check, check_time }

fn timed(what: Str, work: fn() fails RenameError<u8>) {
  start = Clock.monotonic()
  work()
  Console.print("{what}: {(Clock.monotonic() - start).ms()} ms")
}

// Returns different words of 4 to 12 letters, in no order.
fn random_words(count: Size) -> List<List<u8>> {
  var rng = random.new(1), words = Set<List<u8>>()
  while words.size < count {
    words.add(List.filled_by(4 + rng.below(9), _ => u8(Int('a') + rng.below(26))))
  }

  words.keys()
}

fn many_words() {
  words = random_words(1_000_000)
  sorted = words.sorted()
  var map = RadixMap<u8, Int>.new()
  timed("put a million words", () => {
    for number, word in words { map.put(word, number) }
  })

  timed("get each", () => {
    for number, word in words { check(map.get(word) == number, "get") }
  })

  timed("match each", () => {
    for word in words {
      check(map.longest_prefix(word + ['!'])?.key == word[..], "match")
    }
  })

  timed("list them in pages of 100", () => {
    var listed = 0, cursor = List<u8>()
    while listed < sorted.size {
      var rest = map.completions_after([], cursor)
      page = rest.next_page(100).map(entry => entry.key)
      check(page == sorted[listed..listed + 100], "page")
      listed += 100
      cursor = page[99]
    }
  })

  timed("remove and restore a 26th of them, 100,000 times", () => {
    wanted = words.count(word => word[0] == 'q')
    for _ in 0..100_000 {
      removed = map.remove_prefix("q")
      check(removed.size() == wanted and map.size() == words.size - wanted, "remove_prefix")
      map.put_all(removed)
    }
  })

  timed("remove each", () => {
    for number, word in words { check(map.remove(word) == number, "remove") }
  })

  check(map.is_empty(), "empty")
}

// Every key begins the next, so the tree has a level for each.
fn deep_tree() {
  depth = 60_000
  key = List.filled(depth, u8('a'))
  var map = RadixMap<u8, Int>.new()
  timed("put 60,000 keys, each inside the last", () => {
    for size in reverse 1..=depth { map.put(key[..size], size) }
  })

  timed("use the deepest", () => {
    check(map.get(key) == depth and map.longest_prefix(key + ['b'])?.value == depth, "deep get")
    check(map.completions_after("a", key[1..]).count() == 1, "deep page")
    check(map.extension(key[1..]) == key[1..], "deep extension")
    check(map.listing_after("a", '/', key[1..]).map(item => item.name.size) == [depth], "deep item")
    check(map.remove(key) == depth and map.put(key, 0) is none, "deep edit")
    var other = copy map
    other.put_all(other.remove_prefix(key[..depth / 2]))
    check(other.size() == depth and other.get(key) == 0, "deep restore")
    check(other.rename_prefix(key[..depth / 2], "b") == depth / 2 + 1, "deep rename")
    check(other.rename_prefix("b", key[..depth / 2]) == depth / 2 + 1, "deep rename back")
    check(other.size() == depth and other.get(key) == 0, "deep renamed value")
  })
}

fn wide_tree() {
  var rng = random.new(2), symbols = List.filled_by(1_000_000, symbol => symbol)
  rng.shuffle(edit symbols)
  var map = RadixMap<Int, Int>.new(), odds = RadixMap<Int, Int>.new()
  timed("put a million children under two nodes", () => {
    for symbol in symbols {
      if symbol % 2 == 0 { map.put([symbol], symbol) } else { odds.put([symbol], symbol) }
    }
  })

  timed("merge the two", () => map.put_all(replace(edit odds, RadixMap.new())))
  check(map.entries().map(entry => entry.key[0]) == symbols.sorted(), "wide order")
  timed("list them as one folder", () => {
    check(map.listing([], -1).map(item => item.name[0]) == symbols.sorted(), "wide listing")
  })

  var thinned = copy map
  timed("remove each, in no order", () => {
    for symbol in symbols { check(thinned.remove([symbol]) == symbol, "shuffled remove") }
  })

  timed("remove each, from the front", () => {
    for symbol in 0..symbols.size { check(map.remove([symbol]) == symbol, "wide remove") }
  })
}

fn time_to_put(names: [Text]) -> Duration {
  start = Clock.monotonic()
  var map = RadixMap<Text, Int>.new()
  for number, name in names { map.put(["var", "mail", name], number) }
  check(map.count_completions(["var", "mail"]) == names.size, "folder")
  Clock.monotonic() - start
}

// Names that come in order go at the end of their node's children, which is the cheapest place.
fn crowded_folder() {
  var rng = random.new(3), names = List.filled_by(100_000, number => "{number}.eml")
  rng.shuffle(edit names)
  (in_order, shuffled) = (time_to_put(names.sorted()), time_to_put(names))
  Console.print("put 100,000 files in one folder: {in_order} in order, and {shuffled} shuffled")
  if shuffled > in_order * 40 { panic("putting the files is slow unless they're in order") }
}

fn team_folders() {
  var map = RadixMap<u8, Int>.new()
  for n in 0..1_200_000 { map.put("projects/team{n % 12}/file{n}", n) }

  names = [0, 1, 10, 11, 2, 3, 4, 5, 6, 7, 8, 9].map(team => concat(["projects/team{team}/"]))
  start = Clock.monotonic()
  for _ in 0..10_000 {
    check(map.extension("pr") == "projects/team", "extension")
    items = map.listing("projects/", '/').list()
    check(items.map(item => item.name) == names, "folder names")
    check(items.all(item => item.kind is :group(100_000)), "folder counts")
  }

  check_time("extend and list among 1,200,000 paths, 10,000 times", start, 10s)
}

fn renamed_folder() {
  count = 1_000_000
  var map = RadixMap<u8, Int>.new()
  for n in 0..count { map.put("projects/file{n}", n) }
  map.put("readme", -1)
  check(map.rename_prefix("projects/", "archive/2026/") == count, "rename")
  check(map.get("archive/2026/file999999") == 999_999, "renamed value")

  start = Clock.monotonic()
  for _ in 0..10_000 {
    check(map.rename_prefix("archive/2026/", "projects/") == count, "rename back")
    check(map.rename_prefix("projects/", "archive/2026/") == count, "rename forth")
  }

  check_time("rename a million paths back and forth, 10,000 times", start, 10s)
  for n in 0..count {
    check(map.get("archive/2026/file{n}") == n, "each renamed value")
  }

  check(map.size() == count + 1 and map.get("readme") == -1, "the key that stays")
}

// Every child of one folder goes between two of the other's.
fn merged_folders() {
  count = 1_000_000
  var map = RadixMap<Int, Int>.new()
  for n in 0..2 * count { map.put([n % 2, n], n) }

  last = 2 * count - 1
  map.put([0, last], -1)
  timed("refuse to rename a million keys, since the last is taken", () => {
    is_taken = (map.rename_prefix([1], [0]) < 0) catch e { e == :key_taken([0, last]) }
    check(is_taken and map.count_completions([1]) == count, "refused rename")
  })

  check(map.remove([0, last]) == -1, "the taken key")
  timed("rename a million keys in among a million others", () => {
    check((map.rename_prefix([1], [0]) == count) catch _ { false }, "merging rename")
  })

  check(map.size() == 2 * count, "merged size")
  for n, entry in map.entries() {
    check(entry.key == [0, n] and entry.value == n, "merged entry")
  }
}

fn main() {
  many_words()
  deep_tree()
  wide_tree()
  crowded_folder()
  team_folders()
  renamed_folder()
  merged_folders()
}
