// Examples of renaming a prefix.

import radix { RadixMap }
import ./helpers { bits, completed, map_of, numbered, shown, word }

fn files_to_rename() -> RadixMap<u8, Int> {
  map_of(["doc", "doc.txt", "doc/", "doc/a", "doc/b/c", "src/lib/x", "src/lib/y", "src/main"])
}

test "a folder is renamed, and renamed back" {
  var map = files_to_rename()
  expect map.rename_prefix("doc/", "man/") == 3
  expect map.get("man/") == 3 and map.get("man/a") == 4 and map.get("man/b/c") == 5
  expect map.count_completions("doc/") == 0 and completed(map, "doc/").is_empty()
  expect map.listing("", '/').map(shown) == ["doc is 1", "doc.txt is 2", "man/ has 3", "src/ has 3"]
  expect map.rename_prefix("man/", "doc/") == 3
  expect map == files_to_rename()
}

test "separators mean nothing to a rename" {
  var map = files_to_rename()
  expect map.rename_prefix("do", "lo") == 5
  expect completed(map, "l") == ["loc 1", "loc.txt 2", "loc/ 3", "loc/a 4", "loc/b/c 5"]
  expect map.extension("d") is none
}

test "renamed entries take their places among others that have the new prefix" {
  var map = files_to_rename()
  expect map.rename_prefix("src/lib/", "doc/b/") == 2
  expect completed(map, "doc/b/") == ["doc/b/c 5", "doc/b/x 6", "doc/b/y 7"]
  expect map.extension("s") == "src/main" and map.size() == 8
}

test "either prefix can begin the other" {
  var map = files_to_rename()
  expect map.rename_prefix("doc", "doc/old") == 5
  expect completed(map, "doc")
    == ["doc/old 1", "doc/old.txt 2", "doc/old/ 3", "doc/old/a 4", "doc/old/b/c 5"]
  expect map.rename_prefix("src/lib/", "src/") == 2
  expect completed(map, "src/") == ["src/main 8", "src/x 6", "src/y 7"]
}

test "either prefix can be empty" {
  var map = files_to_rename()
  expect map.rename_prefix("", "/") == 8
  expect map.get("/src/main") == 8 and map.extension("") == "/"
  expect map.rename_prefix("/", "") == 8
  expect map == files_to_rename()
}

test "a prefix is renamed to itself, and one that no key has is refused" {
  var map = files_to_rename()
  expect map.rename_prefix("src/", "src/") == 3
  expect map.rename_prefix("x", "y") fails :missing
  expect map.rename_prefix("doc/b/cd", "e") fails :missing
  expect map.rename_prefix("x", "x") fails :missing
  expect map == files_to_rename()

  var empty = map_of([])
  expect empty.rename_prefix("", "a") fails :missing
}

test "the longest match follows a rename of bits" {
  var map = numbered(["", "10", "101", "11"].map(bits))
  expect map.rename_prefix(bits("10"), bits("011")) == 2

  (moved, left) = (bits("01110"), bits("1010"))
  expect map.longest_prefix(moved) is some(found) and found.key == bits("0111") and found.value == 3
  expect map.longest_prefix(left) is some(found) and found.key.is_empty() and found.value == 1
}

// Returns the key that a refused rename names, and none if the rename ends any other way.
fn taken_key(edit map: RadixMap<u8, Int>, old_prefix: Str, new_prefix: Str) -> Text? {
  _ = map.rename_prefix(old_prefix, new_prefix) catch e {
    if e is :key_taken(key) { return key.utf8_lossy() }
  }

  none
}

test "a rename onto a key that stays is refused whole" {
  var map = files_to_rename()
  (old_prefix, new_prefix, taken) = each(
    ("src/lib/x", "src/lib/y", "src/lib/y"),
    ("src/", "doc/b/c", "doc/b/cmain"),
    ("doc/", "doc", "doc"),
    ("doc", "src/main", "src/main"),
    ("src/main", "doc", "doc"),
    ("doc/b/", "do", "doc"),
  )

  map.put("doc/b/cmain", 9)
  before = copy map
  expect taken_key(edit map, old_prefix, new_prefix) == taken
  expect map == before
}

test "a rename onto a key that stays is refused even if their values are equal" {
  var map = map_of(["a/x"])
  map.put("b/x", 1)
  expect taken_key(edit map, "a/", "b/") == "b/x"
  expect completed(map, "") == ["a/x 1", "b/x 1"]
}

test "a key that's being renamed isn't in another's way" {
  var map = map_of(["a", "aa"])
  expect map.rename_prefix("a", "aa") == 2
  expect completed(map, "") == ["aa 1", "aaa 2"]
  expect map.rename_prefix("aa", "a") == 2
  expect completed(map, "") == ["a 1", "aa 2"]
}

test "a refusal names the first key that's in the way" {
  var map = map_of(["a/x", "a/y", "a/z", "b/w", "b/y", "b/z"])
  map.put("b/y", 2)
  original = copy map
  expect taken_key(edit map, "a/", "b/") == "b/y"
  expect taken_key(edit map, "b/", "a/") == "a/y"
  expect map.rename_prefix("c/", "b/") fails :missing
  expect map == original

  map.remove("b/y")
  expect taken_key(edit map, "a/", "b/") == "b/z"
  map.remove("b/z")
  expect map.rename_prefix("a/", "b/") == 3
}

test "a refusal never names a key that's being renamed" {
  var map = map_of(["ab", "abb", "abc", "ac"])
  expect taken_key(edit map, "ab", "a") == "ac"
  map.remove("ac")
  expect map.rename_prefix("ab", "a") == 3
  expect completed(map, "") == ["a 1", "ab 2", "ac 3"]
}

test "a refusal can name the empty key" {
  var map = map_of(["", "a"])
  expect map.rename_prefix("a", "") fails :key_taken([])
}

test "the key in a refusal can be kept while the map changes" {
  var map = map_of(["a/x", "a/xy", "a/z", "b/x", "b/xy", "b/z"]), cleared = List<List<u8>>()
  for _ in 0..4 {
    _ = map.rename_prefix("a/", "b/") catch :key_taken(key) {
      map.remove(key)
      cleared.push(key)
    }
  }

  expect cleared.map(key => key.utf8_lossy()) == ["b/x", "b/xy", "b/z"]
  expect map == map_of(["b/x", "b/xy", "b/z"])
}

test "a removed folder can be renamed before it's put back, and then replaces what's there" {
  var map = map_of(["old/a", "src/a", "src/b"])
  var removed = map.remove_prefix("src/")
  expect removed.rename_prefix("src/", "old/") == 2
  map.put_all(removed)
  expect completed(map, "") == ["old/a 2", "old/b 3"] and map.size() == 2
}

test "entries that are renamed past a cursor come again, under their new keys" {
  var map = map_of(["a/1", "a/2", "a/3", "b/1"])
  var entries = map.entries()
  expect entries.next_page(2).map(word) == ["a/1", "a/2"]
  expect map.rename_prefix("a/", "c/") == 3
  expect map.completions_after("", "a/2").map(entry => "{word(entry)} {entry.value}")
    == ["b/1 4", "c/1 1", "c/2 2", "c/3 3"]
}
