fn map_of(words: [Str]) -> RadixMap<u8, Int> {
  var map = RadixMap<u8, Int>.new()
  for number, word in words { map.put(word, number) }
  map
}

test "a key is found only if it was put" {
  map = map_of(["team", "tea", "ten"])
  expect map.get("team") == 0 and map.get("tea") == 1 and map.get("ten") == 2
  expect not map.has(each("", "t", "te", "teal", "teams", "x"))
  expect map.size() == 3
}

test "putting a key again returns the value that it replaces" {
  var map = map_of(["tea"])
  expect map.put("tea", 7) == 0
  expect map.get("tea") == 7 and map.size() == 1
}

test "the empty key is a key like any other" {
  var map = map_of([])
  expect map.is_empty() and not map.has("")
  expect map.put("", 5) is none
  expect map.get("") == 5 and not map.has("a") and not map.is_empty()
}

test "an unbranched run is one edge" {
  [stem] = map_of(["romane", "romanus"]).root.edges else panic("the keys start alike")
  expect stem.first == 'r' and stem.rest == "oman"
  expect stem.node.edges.map(edge => edge.first) == "eu"
}
