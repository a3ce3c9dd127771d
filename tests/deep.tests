// Checks that symbols which many keys share cost a merge or a rename once, and not once for each.

import radix { RadixMap }
import sim

// What a tree has at one level of a long run of zeros. `branch` is a symbol that leaves the run.
data Level { has_value: Bool, branch: Symbol? }

type Symbol = u8 where 1 <= it <= 3

// These levels are repeated all the way down.
type Pattern = List<Level> where 1 <= it.size <= 4

// Every key starts with `head`. The deepest ends with it too, so a map isn't empty.
fn deep_map(head: u8, pattern: Pattern, depth: Size) -> RadixMap<u8, Int> {
  var map = RadixMap<u8, Int>.new()
  run = [head] + List.filled(depth, u8(0))
  map.put(run + [head], 0)
  for size in reverse 1..depth {
    level = pattern[size % pattern.size]
    if level.has_value { map.put(run[..size], size) }
    if level.branch is some(symbol) { map.put(run[..size] + [symbol], size) }
  }

  map
}

const shallow = 240
const deep = 8 * shallow

// Eight times the levels may take eight times the bytes, and a list that doubles can add to that.
fn expect_linear(bytes_at: fn(Size) -> Int) { expect bytes_at(deep) <= 12 * bytes_at(shallow) }

fn merge_bytes(older: Pattern, newer: Pattern, depth: Size) -> Int {
  var map = deep_map(8, older, depth), other = deep_map(9, newer, depth)
  _ = other.rename_prefix([9], [8]) catch _ { panic("nothing is in the way") }
  sim.bytes_allocated(() => map.put_all(replace(edit other, RadixMap.new())))
}

// If the two trees have a key in common, the rename is refused, and otherwise it's done.
fn rename_bytes(staying: Pattern, moving: Pattern, depth: Size, is_last_taken: Bool) -> Int {
  var map = deep_map(8, staying, depth)
  map.put_all(deep_map(9, moving, depth))
  if is_last_taken { map.put([8] + List.filled(depth, u8(0)) + [9], 0) }
  sim.bytes_allocated(() => {
    _ = map.rename_prefix([9], [8]) catch _ {}
  })
}

test "a merge allocates in proportion to the levels, whatever forks at each" (
  older: Pattern,
  newer: Pattern,
) {
  set_time_limit(120s)
  expect_linear(depth => merge_bytes(older, newer, depth))
}

test "a rename allocates in proportion to the levels, whatever forks at each" (
  staying: Pattern,
  moving: Pattern,
  is_last_taken: Bool,
) {
  set_time_limit(120s)
  expect_linear(depth => rename_bytes(staying, moving, depth, is_last_taken))
}
