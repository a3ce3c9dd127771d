// A program that uses the package, first as a router and then as a shell that completes words
// and paths, and renames folders.

import radix { Entry, Item, RadixMap }

// Returns the first `count` bits of an IPv4 address, starting from the highest.
fn bits_of(address: [u8; 4], count: Int = 32) -> List<Bool> {
  List.filled_by(count, at => (address[at / 8] >> (7 - at % 8)) & 1 == 1)
}

fn print_route(routes: RadixMap<Bool, Text>, address: [u8; 4]) {
  name = address.map(byte => "{byte}").join(".")
  match routes.longest_prefix(bits_of(address)) {
    some(route) => Console.print("{name} goes to {route.value}, by a /{route.key.size} route")
    none => Console.print("{name} has no route")
  }
}

fn route_packets() {
  var routes = RadixMap<Bool, Text>.new()
  routes.put([], "the internet")
  routes.put(bits_of([10, 0, 0, 0], 8), "the office")
  routes.put(bits_of([10, 1, 0, 0], 16), "the lab")
  print_route(routes, [10, 1, 2, 3])
  print_route(routes, [10, 9, 2, 3])

  withdrawn = routes.remove_prefix(bits_of([10, 0, 0, 0], 8))
  Console.print("The link is down, and {withdrawn.size()} routes with it")
  print_route(routes, [10, 1, 2, 3])

  routes.put_all(withdrawn)
  Console.print("The link is back")
  print_route(routes, [10, 1, 2, 3])
}

fn print_page(page: [Entry<u8, ()>]) {
  Console.print("  {page.map(entry => entry.key.utf8_lossy()).join(" ")}")
}

fn complete_words() {
  var commands = RadixMap<u8, ()>.new()
  for name in ["grep", "git", "gzip", "ls", "gcc", "gitk", "gdb"] { commands.put(name, ()) }

  Console.print("{commands.count_completions("g")} commands start with g")
  var completions = commands.completions("g")
  first_page = completions.next_page(4)
  print_page(first_page)

  // The iterator borrows the map, so a copy of the last key is what keeps the place over a change.
  cursor = copy first_page[3].key
  commands.put("gpg", ())
  Console.print("gpg is installed")
  var rest = commands.completions_after("g", cursor)
  print_page(rest.next_page(4))
}

fn describe(item: Item<u8, Int>) -> Text {
  name = item.name.utf8_lossy()
  match item.kind {
    :entry(bytes) => "{name} ({bytes.with_noun("byte", "bytes")})"
    :group(count) => "{name} ({count.with_noun("file", "files")})"
  }
}

// Fills in what all the completions share, and shows the choices from there, two to a line.
fn press_tab(files: RadixMap<u8, Int>, typed: Str) {
  line = files.extension(typed) else {
    Console.print("Nothing starts with {typed}")
    return
  }

  Console.print("Tab turns {typed} into {line.utf8_lossy()}")
  var choices = files.listing(line, '/')
  loop {
    page = choices.next_page(2)
    if page.is_empty() { return }
    Console.print("  {page.map(describe).join(", ")}")
  }
}

fn rename(edit files: RadixMap<u8, Int>, old_name: Str, new_name: Str) {
  count = files.rename_prefix(old_name, new_name) catch e {
    reason = match e {
      :missing => "there's no such folder"
      :key_taken(path) => "that would overwrite {path.utf8_lossy()}"
    }

    Console.print("Can't rename {old_name} to {new_name}: {reason}")
    return
  }

  Console.print("Renamed {old_name} to {new_name}, with {count.with_noun("file", "files")}")
}

fn work_with_paths() {
  var files = RadixMap<u8, Int>.new()
  files.put("projects/notes.txt", 120)
  files.put("projects/radix/README.md", 7_400)
  files.put("projects/radix/tree/node.stet", 9_500)
  files.put("projects/shell/main.stet", 2_000)
  for typed in ["pr", "projects/r", "src"] { press_tab(files, typed) }

  rename(edit files, "projects/radix/", "archive/radix/")
  press_tab(files, "a")
  rename(edit files, "projects/radix/", "archive/radix/")
  files.put("projects/shell/README.md", 300)
  rename(edit files, "projects/shell/", "archive/radix/")
}

fn main() {
  route_packets()
  complete_words()
  work_with_paths()
}
