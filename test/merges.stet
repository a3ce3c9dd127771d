// Merges a few entries with many, and checks the answers and the times.

import radix { RadixMap }

fn check(is_right: Bool, what: Str) {
  if not is_right { panic("wrong: {what}") }
}

fn check_time(what: Str, start: MonotonicTime, limit: Duration) {
  time = Clock.monotonic() - start
  Console.print("{what}: {time.ms()} ms")
  if time >= limit { panic("that was too slow") }
}

fn large_into_small() {
  start = Clock.monotonic()
  var large = RadixMap<Text, Int>.new()
  for n in 0..20_000 {
    var small = RadixMap<Text, Int>.new()
    small.put(["dir", "f0"], -1)
    small.put(["dir", "f{n}"], n)
    small.put_all(large)
    large = small
  }

  check(large.size() == 20_000, "size")
  check(large.get(["dir", "f0"]) == 0 and large.get(["dir", "f19999"]) == 19_999, "values")
  check_time("put a growing map into a small one, 20,000 times", start, 2s)
}

fn undone_removals() {
  var map = RadixMap<Text, Int>.new()
  for n in 0..100_000 { map.put(["dir", "f{n}"], n) }
  for n in 0..200_000 { map.put(["other", "f{n}"], n) }

  var wanted = copy map
  wanted.put(["dir", "new"], -1)
  start = Clock.monotonic()
  for _ in 0..1_000 {
    removed = map.remove_prefix(["dir"])
    map.put(["dir", "new"], -1)
    map.put(["dir", "f7"], -7)
    map.put_all(removed)
    check(map.size() == 300_001, "size")
    check(map.get(["dir", "f7"]) == 7 and map.get(["dir", "new"]) == -1, "values")
  }

  check_time("put a folder of 100,000 back over two keys, 1,000 times", start, 2s)
  check(map == wanted, "the restored map")
}

fn main() {
  large_into_small()
  undone_removals()
}
