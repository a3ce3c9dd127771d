import sim
import tasks
import ./tests/helpers { map_of, word }

test "a key is found only if it was put" {
  map = map_of(["team", "tea", "ten"])
  expect map.get("team") == 1 and map.get("tea") == 2 and map.get("ten") == 3
  expect not map.has(each("", "t", "te", "teal", "teams", "x"))
  expect map.size() == 3
}

test "putting a key again returns the value that it replaces" {
  var map = map_of(["tea"])
  expect map.put("tea", 7) == 1
  expect map.get("tea") == 7 and map.size() == 1
}

test "the empty key is a key like any other" {
  var map = map_of([])
  expect map.is_empty() and not map.has("")
  expect map.put("", 5) is none
  expect map.get("") == 5 and not map.has("a") and not map.is_empty()
}

test "an unbranched run is one edge" {
  [stem] = map_of(["romane", "romanus"]).root.edges.into_list() else panic("the keys start alike")
  expect stem.first == 'r' and stem.rest == "oman"
  expect stem.node.edges.into_list().map(edge => edge.first) == "eu"
}

test "removing a key leaves the keys above and below it" {
  var map = map_of(["t", "tea", "team"])
  expect map.remove("tea") == 2
  expect map.get("t") == 1 and map.get("team") == 3 and not map.has("tea") and map.size() == 2
}

test "removing a key that isn't there changes nothing" {
  var map = map_of(["team", "ten"])
  expect map.remove(each("", "te", "tea", "teams", "x")) is none
  expect map.root == map_of(["team", "ten"]).root
}

// This tries every subset of the words, so edges are dropped and merged in every way.
test "after removals, the tree is the one that the remaining keys would build" {
  words = ["", "a", "ab", "abcd", "abce", "abx", "b"]
  var map = map_of(words), rebuilt = map_of([])
  for index, key in words {
    if each(false, true) { map.remove(key) } else { rebuilt.put(key, index + 1) }
  }

  expect map.root == rebuilt.root
}

test "the longest prefix is the last stored key on the query's way down" {
  map = map_of(["a", "abcd", "abce", "abcdef"])
  expect map.longest_prefix(each("a", "ab", "abc", "abcx", "ax"))?.key == "a"
  expect map.longest_prefix(each("abcd", "abcde", "abcdex"))?.key == "abcd"
  expect map.longest_prefix("abcdefg")?.value == 4
  expect map.longest_prefix(each("", "b")) is none
}

test "the empty key matches any query that nothing longer does" {
  expect map_of(["", "ab"]).longest_prefix(each("", "a", "b"))?.value == 1
}

test "completions are in order, and include the prefix itself" {
  map = map_of(["ten", "to", "team", "tea", "teal", "a"])
  expect map.completions("tea").map(word) == ["tea", "teal", "team"]
  expect map.completions("t").map(entry => copy entry.value) == [4, 5, 3, 1, 2]
  expect map.entries().map(word) == ["a", "tea", "teal", "team", "ten", "to"]
  expect map.count_completions("te") == 4
}

test "a prefix can end partway along an edge" {
  map = map_of(["romane", "romanus"])
  expect map.completions(each("r", "rom", "roman")).map(word) == ["romane", "romanus"]
  missing = each("rox", "romanes", "romb", "s")
  expect map.completions(missing).count() == 0 and map.count_completions(missing) == 0
}

test "pages follow on from each other, and a short one is the last" {
  map = map_of(["tea", "teal", "team", "ten", "to", "up"])
  var completions = map.completions("t")
  expect completions.next_page(0).is_empty()
  expect completions.next_page(3).map(word) == ["tea", "teal", "team"]
  expect completions.next_page(3).map(word) == ["ten", "to"]
  expect completions.next_page(3).is_empty()
}

test "paging resumes after a key that has been removed meanwhile" {
  var map = map_of(["tea", "teal", "team", "ten", "to"])
  var completions = map.completions("te")
  cursor = copy completions.next_page(2)[1].key
  map.remove("teal")
  map.put("teak", 8)
  map.put("teals", 9)
  expect map.completions_after("te", cursor).map(word) == ["teals", "team", "ten"]
}

test "a cursor outside the prefix is before or after all its completions" {
  map = map_of(["a", "tea", "ten", "z"])
  expect map.completions_after("te", each("", "a", "t", "td", "te")).map(word) == ["tea", "ten"]
  expect map.completions_after("te", each("ten", "tex", "tf", "z")).count() == 0
}

test "removing a prefix returns its entries under their whole keys" {
  var map = map_of(["t", "tea", "team", "ten", "to"])
  removed = map.remove_prefix("te")
  expect removed.entries().map(word) == ["tea", "team", "ten"] and removed.get("team") == 3
  expect map.entries().map(word) == ["t", "to"]
}

test "putting back what was removed gives the very same tree" {
  original = map_of(["", "a", "abcd", "abce", "abx", "b"])
  var map = copy original
  map.put_all(map.remove_prefix(each("", "a", "ab", "abc", "abcd", "abcde", "ac", "z")))
  expect map.root == original.root
}

test "put_all replaces the values of keys that both maps have" {
  var map = map_of(["tea", "team", "to"])
  map.put_all(map_of(["te", "ten", "tea"]))
  expect map.entries().map(word) == ["te", "tea", "team", "ten", "to"]
  expect map.entries().map(entry => copy entry.value) == [1, 3, 2, 2, 3]
}

test "maps are equal if their entries are" {
  var map = map_of(["a", "ab", "b"])
  expect map != map_of(["a", "ab"]) and map_of(["a", "ab"]) != map
  map.remove("b")
  expect map == map_of(["a", "ab"]) and map != map_of(["ab", "a"]) and map != map_of(["a", "ac"])
}

test "a node's children are found whether it has few or many" {
  count = each(1, 32, 33, 100)
  var map = map_of([])
  for n in reverse 0..count { map.put([u8(2 * n + 1)], n) }
  for n in 0..count {
    expect map.get([u8(2 * n + 1)]) == n and not map.has([u8(2 * n)])
    expect map.completions_after([], [u8(2 * n)]).count() == count - n
  }
}

test "a page's limit can be as large as an Int" {
  map = map_of(["tea", "ten"])
  var completions = map.entries()
  expect completions.next_page(each(2, 3, Int.max_value())).map(word) == ["tea", "ten"]
}

test "a negative page limit panics, even if there's nothing to list" {
  (words, limit) = (each(0, 2), each(-1, Int.min_value()))
  sim.allow_panics(1)
  expect tasks.isolated(() => {
    map = map_of(["tea", "ten"].first_items(words))
    var completions = map.entries()
    completions.next_page(limit).size
  }) fails tasks.StopReport { reason: :panic, .. }
}
