// What the scripts in this folder share. It has no `main`, so it isn't run as one.

import radix { RadixMap }

pub fn check(is_right: Bool, what: Str) {
  if not is_right { panic("wrong: {what}") }
}

// Prints the time since `start`, and stops the script if that has reached the limit.
pub fn check_time(what: Str, start: MonotonicTime, limit: Duration) {
  time = Clock.monotonic() - start
  Console.print("{what}: {time.ms()} ms")
  if time >= limit { panic("too slow: {what}") }
}

// Every key gets the same value.
pub fn filled_map(keys: [List<Int>], value: Int) -> RadixMap<Int, Int> {
  var map = RadixMap<Int, Int>.new()
  for key in keys { map.put(key, value) }
  map
}
