// Examples of what a shell does on Tab: extending a prefix, and listing one level under it.

import radix { RadixMap }

fn files() -> RadixMap<u8, Int> {
  var map = RadixMap<u8, Int>.new()
  paths = ["doc", "doc.txt", "doc/", "doc/a", "doc/b/c", "doc0", "src/lib/x", "src/lib/y"]
  for index, path in paths { map.put(path, index + 1) }
  map
}

fn extended(map: RadixMap<u8, Int>, prefix: Str) -> Text? {
  (try map.extension(prefix)).utf8_lossy()
}

test "a prefix extends as far as the next stored key or fork" {
  map = files()
  expect extended(map, "d") == "doc" and extended(map, "doc/") == "doc/"
  expect extended(map, "doc/b") == "doc/b/c" and extended(map, "s") == "src/lib/"
  expect extended(map, "") == ""
  expect map.extension(each("sx", "doc/b/cd")) is none
}

test "the empty prefix extends further as keys are removed, until there are none" {
  var map = files()
  map.remove_prefix("d")
  expect extended(map, "") == "src/lib/"
  map.remove("src/lib/y")
  expect extended(map, "") == "src/lib/x"
  map.put("", 0)
  expect extended(map, "") == ""
  map.remove("")
  map.remove("src/lib/x")
  expect map.extension("") is none
}
