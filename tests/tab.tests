// Examples of what a shell does on Tab: extending a prefix, and listing one level under it.

import radix { Item, RadixMap }
import sim
import tasks
import ./helpers { bits, completed, map_of, numbered, shown, shown_bits }

fn files_to_list() -> RadixMap<u8, Int> {
  map_of(["doc", "doc.txt", "doc/", "doc/a", "doc/b/c", "doc0", "src/lib/x", "src/lib/y"])
}

fn extended(map: RadixMap<u8, Int>, prefix: Str) -> Text? {
  (try map.extension(prefix)).utf8_lossy()
}

test "a prefix extends as far as the next stored key or fork" {
  map = files_to_list()
  expect extended(map, "d") == "doc" and extended(map, "doc/") == "doc/"
  expect extended(map, "doc/b") == "doc/b/c" and extended(map, "s") == "src/lib/"
  expect extended(map, "") == ""
  expect map.extension(each("sx", "doc/b/cd")) is none
}

test "the empty prefix extends further as keys are removed, until there are none" {
  var map = files_to_list()
  map.remove_prefix("d")
  expect extended(map, "") == "src/lib/"
  map.remove("src/lib/y")
  expect extended(map, "") == "src/lib/x"
  map.put("", 0)
  expect extended(map, "") == ""
  map.remove("")
  map.remove("src/lib/x")
  expect map.extension("") is none
}

test "a listing mixes entries and groups, in order of name" {
  map = files_to_list()
  expect map.listing("", '/').map(shown)
    == ["doc is 1", "doc.txt is 2", "doc/ has 3", "doc0 is 6", "src/ has 2"]
  expect map.listing("s", '/').map(shown) == ["src/ has 2"]
  expect map.listing("src/", '/').map(shown) == ["src/lib/ has 2"]
  expect map.listing("x", '/').count() == 0
}

test "separators count only after the prefix" {
  var map = files_to_list()
  expect map.listing("doc/", '/').map(shown) == ["doc/ is 3", "doc/a is 4", "doc/b/ has 1"]
  map.put("doc//e", 9)
  expect map.listing("doc/", '/').map(shown)
    == ["doc/ is 3", "doc// has 1", "doc/a is 4", "doc/b/ has 1"]
}

test "a cursor is compared with names, so a group is given whole or not at all" {
  map = files_to_list()
  expect map.listing_after("", '/', "doc.zzz").map(shown)
    == ["doc/ has 3", "doc0 is 6", "src/ has 2"]
  expect map.listing_after("", '/', each("doc/", "doc/a")).map(shown) == ["doc0 is 6", "src/ has 2"]
  expect map.listing_after("", '/', "src/lib/x").count() == 0
}

test "a cursor outside the prefix is before or after all its items" {
  map = files_to_list()
  expect map.listing_after("doc/", '/', each("a", "", "doc")).map(shown)
    == ["doc/ is 3", "doc/a is 4", "doc/b/ has 1"]
  expect map.listing_after("doc/", '/', each("e", "doc0")).count() == 0
}

test "a listing resumes from a page's last name after the map has changed" {
  var map = files_to_list()
  var items = map.listing("", '/')
  expect items.next_page(0).is_empty()
  page = items.next_page(3)
  expect page.map(shown) == ["doc is 1", "doc.txt is 2", "doc/ has 3"]

  cursor = copy page[2].name
  map.put("doc/z", 9)
  map.put("e/f", 10)
  map.remove_prefix("src/lib/")
  var rest = map.listing_after("", '/', cursor)
  expect rest.next_page(3).map(shown) == ["doc0 is 6", "e/ has 1"]
  expect rest.next_page(3).is_empty()
}

test "a listing's page limit can be as large as an Int" {
  map = files_to_list()
  var items = map.listing("", '/')
  expect items.next_page(each(5, 6, Int.max_value())).size == 5
}

test "a listing's negative page limit panics, even if there's nothing to list" {
  (prefix, limit) = (each("d", "x"), each(-1, Int.min_value()))
  sim.allow_panics(1)
  expect tasks.isolated(() => {
    map = files_to_list()
    var items = map.listing(prefix, '/')
    items.next_page(limit).size
  }) fails tasks.StopReport { reason: :panic, .. }
}

// This only compiles if an item borrows nothing but the map.
fn first_in(map: RadixMap<u8, Int>, folder: Str) -> Item<u8, Int>? {
  from map

  (prefix, cursor) = ("{folder}/", "{folder}/.")
  var items = map.listing_after(prefix, '/', cursor)
  items.next()
}

test "an item outlives its listing, its prefix and its cursor" {
  map = files_to_list()
  expect first_in(map, "doc").map(shown) == "doc/a is 4"
}

test "an empty map lists nothing" {
  map = RadixMap<u8, Int>.new()
  expect map.listing(each("", "/"), '/').count() == 0
}

fn bit_map() -> RadixMap<Bool, Int> { numbered(["", "00", "01", "011", "1", "10"].map(bits)) }

test "either bit can be the separator" {
  map = bit_map()
  expect map.listing([], true).map(shown_bits) == [" is 1", "00 is 2", "01 has 2", "1 has 2"]
  expect map.listing_after([], true, [false, true]).map(shown_bits) == ["1 has 2"]
  expect map.listing([], false).map(shown_bits) == [" is 1", "0 has 3", "1 is 5", "10 has 1"]
}

test "the empty cursor skips only the empty key" {
  map = bit_map()
  expect map.listing_after([], true, []).map(shown_bits) == ["00 is 2", "01 has 2", "1 has 2"]
}

test "an extension of bytes can end inside a character, and one of Chars can't" {
  (acute, grave) = ("caf\u{E9}.txt", "caf\u{E8}.txt")
  bytes = map_of([acute, grave])
  expect bytes.extension("c") == [99, 97, 102, 195]
  expect completed(bytes, "c") == ["{grave} 2", "{acute} 1"]

  chars = numbered([acute.char_list(), grave.char_list()])
  expect chars.extension(['c']) == "caf".char_list()
  expect chars.completions(['c']).map(entry => entry.key) == [grave.char_list(), acute.char_list()]
}
