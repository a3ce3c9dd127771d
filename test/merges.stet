// Merges a few entries with many, and merges very deep trees. It checks the answers and the times.

import radix { RadixMap }
import ./helpers { check, check_time }

fn large_into_small() {
  start = Clock.monotonic()
  var large = RadixMap<Text, Int>.new()
  for n in 0..20_000 {
    var small = RadixMap<Text, Int>.new()
    small.put(["dir", "f0"], -1)
    small.put(["dir", "f{n}"], n)
    small.put_all(large)
    large = small
  }

  check(large.size() == 20_000, "size")
  check(large.get(["dir", "f0"]) == 0 and large.get(["dir", "f19999"]) == 19_999, "values")
  check_time("put a growing map into a small one, 20,000 times", start, 2s)
}

fn undone_removals() {
  var map = RadixMap<Text, Int>.new()
  for n in 0..100_000 { map.put(["dir", "f{n}"], n) }
  for n in 0..200_000 { map.put(["other", "f{n}"], n) }

  var wanted = copy map
  wanted.put(["dir", "new"], -1)
  start = Clock.monotonic()
  for _ in 0..1_000 {
    removed = map.remove_prefix(["dir"])
    map.put(["dir", "new"], -1)
    map.put(["dir", "f7"], -7)
    map.put_all(removed)
    check(map.size() == 300_001, "size")
    check(map.get(["dir", "f7"]) == 7 and map.get(["dir", "new"]) == -1, "values")
  }

  check_time("put a folder of 100,000 back over two keys, 1,000 times", start, 2s)
  check(map == wanted, "the restored map")
}

// Its keys are `head`, then from 1 to `depth` a's, and then `tail`. A value is the number of a's.
fn put_comb(edit map: RadixMap<u8, Int>, head: Str, tail: Str, depth: Size) {
  for n in reverse 1..=depth { map.put(head + "a".repeat(n) + tail, n) }
}

fn deep_folders(depth: Size, limit: Duration) {
  var map = RadixMap<u8, Int>.new(), merged = RadixMap<u8, Int>.new()
  var other = RadixMap<u8, Int>.new()
  put_comb(edit map, "x", "b", depth)
  put_comb(edit map, "y", "c", depth)
  put_comb(edit other, "y", "b", depth)
  put_comb(edit merged, "y", "c", depth)

  var start = Clock.monotonic()
  merged.put_all(other)
  check_time("merge two trees that fork at each of {depth} levels", start, limit)

  start = Clock.monotonic()
  check(map.rename_prefix("x", "y") == depth, "count")
  check_time("rename one into the other", start, limit)
  check(map.size() == 2 * depth and map.get("yaab") == 2 and map.get("yaac") == 2, "values")
  check(map == merged, "the merged map")
}

fn main() {
  large_into_small()
  undone_removals()
  deep_folders(5_000, 200ms)
  deep_folders(20_000, 800ms)
}
