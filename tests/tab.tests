// Examples of what a shell does on Tab: extending a prefix, and listing one level under it.

import radix { Item, RadixMap }

fn files() -> RadixMap<u8, Int> {
  var map = RadixMap<u8, Int>.new()
  paths = ["doc", "doc.txt", "doc/", "doc/a", "doc/b/c", "doc0", "src/lib/x", "src/lib/y"]
  for index, path in paths { map.put(path, index + 1) }
  map
}

fn extended(map: RadixMap<u8, Int>, prefix: Str) -> Text? {
  (try map.extension(prefix)).utf8_lossy()
}

test "a prefix extends as far as the next stored key or fork" {
  map = files()
  expect extended(map, "d") == "doc" and extended(map, "doc/") == "doc/"
  expect extended(map, "doc/b") == "doc/b/c" and extended(map, "s") == "src/lib/"
  expect extended(map, "") == ""
  expect map.extension(each("sx", "doc/b/cd")) is none
}

test "the empty prefix extends further as keys are removed, until there are none" {
  var map = files()
  map.remove_prefix("d")
  expect extended(map, "") == "src/lib/"
  map.remove("src/lib/y")
  expect extended(map, "") == "src/lib/x"
  map.put("", 0)
  expect extended(map, "") == ""
  map.remove("")
  map.remove("src/lib/x")
  expect map.extension("") is none
}

fn describe(name: Str, kind: radix.ItemKind<Int>) -> Text {
  match kind {
    :entry(value) => "{name} is {value}"
    :group(count) => "{name} has {count}"
  }
}

fn shown(item: Item<u8, Int>) -> Text { describe(item.name.utf8_lossy(), item.kind) }

test "a listing mixes entries and groups, in order of name" {
  map = files()
  expect map.listing("", '/').map(shown)
    == ["doc is 1", "doc.txt is 2", "doc/ has 3", "doc0 is 6", "src/ has 2"]
  expect map.listing("s", '/').map(shown) == ["src/ has 2"]
  expect map.listing("src/", '/').map(shown) == ["src/lib/ has 2"]
  expect map.listing("x", '/').count() == 0
}

test "separators count only after the prefix" {
  var map = files()
  expect map.listing("doc/", '/').map(shown) == ["doc/ is 3", "doc/a is 4", "doc/b/ has 1"]
  map.put("doc//e", 9)
  expect map.listing("doc/", '/').map(shown)
    == ["doc/ is 3", "doc// has 1", "doc/a is 4", "doc/b/ has 1"]
}

test "an empty map lists nothing" {
  map = RadixMap<u8, Int>.new()
  expect map.listing(each("", "/"), '/').count() == 0
}

fn bits() -> RadixMap<Bool, Int> {
  var map = RadixMap<Bool, Int>.new()
  for number, key in ["", "00", "01", "011", "1", "10"] {
    map.put(key.bytes.map(digit => digit == '1'), number)
  }

  map
}

fn shown_bits(item: Item<Bool, Int>) -> Text {
  describe(item.name.map(bit => "{Int(bit)}").join(""), item.kind)
}

test "either bit can be the separator" {
  map = bits()
  expect map.listing([], true).map(shown_bits) == [" is 0", "00 is 1", "01 has 2", "1 has 2"]
  expect map.listing([], false).map(shown_bits) == [" is 0", "0 has 3", "1 is 4", "10 has 1"]
}
