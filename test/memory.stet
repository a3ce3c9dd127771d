// Fills and empties many folders, and checks the whole program's peak memory.

import radix { RadixMap }
import unix { Process }
import ./helpers { check }

// The peak never falls, so the runs that have lower limits go first.
fn check_peak(what: Str, megabytes: Int) {
  :ok(_, _, peak) = Process.resource_usage() else panic("the peak is unknown")
  Console.print("{what}: the peak so far is {peak / 1_000_000} MB")
  if peak >= megabytes * 1_000_000 { panic("the program has taken too much memory") }
}

// Each job's folder gets 200 files, and then `discard` is given all but the first `kept` of them.
fn run_jobs(what: Str, kept: Size, discard: fn(edit RadixMap<Text, Int>, [Text])) {
  var map = RadixMap<Text, Int>.new()
  for n in 0..10_000 {
    folder: Text = "job{n}"
    map.put([folder], n)
    for i in 0..200 { map.put([folder, "tmp{i}"], i) }
    for i in kept..200 { discard(edit map, [folder, "tmp{i}"]) }
    map.remove_prefix(["trash"])
  }

  check(map.size() == 10_000 * (1 + kept), what)
  check_peak(what, 40)
}

fn run_jobs_with_bytes() {
  var map = RadixMap<u8, Int>.new()
  for n in 0..50_000 {
    map.put("job{n}/", n)
    for letter in "abcdefghijklmnopqrstuvwxyz".chars { map.put("job{n}/{letter}.tmp", n) }
    for letter in "abcdefghijklmnopqrstuvwxyz".chars { map.remove("job{n}/{letter}.tmp") }
  }

  check(map.size() == 50_000, "keys of bytes")
  check_peak("keys of bytes", 60)
}

fn main() {
  run_jobs("files are removed", 0, (map, key) => { map.remove(key) })
  run_jobs("files are removed as prefixes", 0, (map, key) => { map.remove_prefix(key) })
  run_jobs("files are renamed away", 0, (map, key) => {
    _ = map.rename_prefix(key, ["trash", key[1]]) catch _ { panic("a rename was refused") }
  })

  run_jobs("two files stay", 2, (map, key) => { map.remove(key) })
  run_jobs_with_bytes()
}
