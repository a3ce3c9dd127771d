# radix
This package is a map for Stet programs whose keys are sequences of symbols, such as bytes, address bits or words. Use it when you need to ask about the *beginnings* of keys. A router can find the longest route that matches an address, and a shell can complete a word as it's typed. It's a radix tree, so the steps of a lookup are bounded by the length of the key, however many entries there are.

Add it to your project with `stet add PATH/TO/THIS/FOLDER local/radix`. Each example here is a whole program, and is followed by what it prints.

```stet
import local/radix { RadixMap }

fn main() {
  var prices = RadixMap<u8, Int>.new()  // A text can be passed as a key of bytes.
  prices.put("tea", 3)
  prices.put("teapot", 25)
  prices.put("toast", 4)
  for entry in prices.completions("te") {
    Console.print("{entry.key.utf8_lossy()} costs {entry.value}")
  }
}
```
```text
tea costs 3
teapot costs 25
```

## How to use it
demo/main.stet is a longer program, with a router and a shell.

### Find the longest match
`longest_prefix` finds the longest stored key that begins your query.

```stet
import local/radix { RadixMap }

fn main() {
  var routes = RadixMap<u8, Text>.new()
  routes.put("/", "the home page")
  routes.put("/docs/", "the manual")
  if routes.longest_prefix("/docs/install") is some(found) {
    Console.print("{found.key.utf8_lossy()} leads to {found.value}")
  }
}
```
```text
/docs/ leads to the manual
```

### Show completions a page at a time
An iterator borrows the map, so the map can't change while you use one. To change it between pages, keep a copy of the last key, and pass that to `completions_after`. The key needn't still be in the map.

```stet
import local/radix { RadixMap }

fn main() {
  var words = RadixMap<u8, Int>.new()
  for number, word in ["tea", "team", "ten", "to"] { words.put(word, number) }

  var completions = words.completions("t")
  page = completions.next_page(2)
  for entry in page { Console.print("page 1: {entry.key.utf8_lossy()}") }

  cursor = copy (page.last() else return).key
  words.remove("team")
  for entry in words.completions_after("t", cursor) {
    Console.print("page 2: {entry.key.utf8_lossy()}")
  }
}
```
```text
page 1: tea
page 1: team
page 2: ten
page 2: to
```

### Complete a path on Tab
`extension` gives all that a prefix's completions share, and `listing` gives the choices one level down.

**With bytes as symbols, an extension can end inside a character.** If the keys are "café.txt" and "cafè.txt", the extension of "c" is "caf" and then the first byte of é and è, which isn't valid text. Char symbols avoid that, and give "caf", so this example uses them.

```stet
import local/radix { RadixMap }

fn text_of(chars: [Char]) -> Text { chars.map(char => "{char}").join("") }

fn main() {
  var files = RadixMap<Char, Int>.new()
  for number, path in ["src/main", "src/lib/x", "src/lib/y"] { files.put(path.char_list(), number) }

  line = files.extension(['s']) else return
  Console.print(text_of(line))
  for item in files.listing(line, '/') {
    match item.kind {
      :group(count) => Console.print("{text_of(item.name)} has {count} files")
      :entry(value) => Console.print("{text_of(item.name)} is file {value}")
    }
  }
}
```
```text
src/
src/lib/ has 2 files
src/main is file 0
```

### Remove or rename a folder
`remove_prefix` returns what it removed as a map, which `put_all` can put back. A rename is refused if it would overwrite a key.

```stet
import local/radix { RadixMap }

fn main() {
  var files = RadixMap<u8, Int>.new()
  for number, path in ["doc/a", "src/a", "src/b"] { files.put(path, number) }

  removed = files.remove_prefix("src/")
  Console.print("{removed.size()} removed, {files.size()} left")
  files.put_all(removed)

  for folder in ["doc/", "lib/"] {
    count = files.rename_prefix("src/", folder) catch e {
      match e {
        :missing => Console.print("there's no such folder")
        :key_taken(path) => Console.print("{path.utf8_lossy()} is in the way")
      }

      continue
    }

    Console.print("{count} moved to {folder}")
  }
}
```
```text
2 removed, 1 left
doc/a is in the way
2 moved to lib/
```

## The calls
Keys are in the order of a dictionary, by the symbols' `<`, and a key comes before the longer keys that it begins. The empty key is allowed, and begins every query.

| Call | What it does |
|-|-|
| `put(key, value)` | Stores a value, and returns the one that it replaces, if any. |
| `get(key)`, `has(key)` | Looks up exactly this key. The value is borrowed, and not copied. To change a value without a copy, remove it and put it back. |
| `remove(key)` | Takes the value out and returns it, if there is one. |
| `longest_prefix(query)` | Returns the `key` and `value` of the longest stored key that begins the query, if any does. Both borrow the query, so to keep the value for longer, call `get(found.key)`. |
| `completions(prefix)` | Returns an iterator over the entries that have the prefix, in ascending order. Each has a `key` and a `value`. Its `next_page(limit)` returns the next few as a list, and a short page is the last. |
| `completions_after(prefix, cursor)` | Does the same for the keys that come after the cursor. |
| `count_completions(prefix)` | Counts the prefix's entries without visiting them. |
| `extension(prefix)` | Returns the longest sequence that begins every key that has the prefix, including the prefix itself. Returns none if no key has it. |
| `listing(prefix, separator)` | Returns an iterator over one level's items, in ascending order of `name`. A key with no separator after the prefix is an item whose `kind` is `:entry(value)`, and the value is borrowed. The other keys are in items of kind `:group(count)`, each named by its keys up to and including that first separator. It has `next_page(limit)` too. |
| `listing_after(prefix, separator, cursor)` | Does the same for the items whose names come after the cursor, so pass the last name of a page to resume. A cursor inside a group skips the whole group. |
| `remove_prefix(prefix)` | Cuts off the prefix's entries in one piece, and returns them as a map with their whole keys. |
| `put_all(other)` | Moves another map's entries in, replacing the values of keys that both have. |
| `rename_prefix(old_prefix, new_prefix)` | Puts the new prefix in the old one's place in every key that has it, and returns the number of those keys. No value is copied. |
| `entries()`, `size()`, `is_empty()`, `==` | These cover the whole map. |

A rename moves all its entries at once, so a key that's itself being renamed is never in another's way. With the keys "a" and "aa", renaming "a" to "aa" gives "aa" and "aaa". Either prefix can be empty or begin the other, and other keys may already have the new one. A rename that's refused changes nothing, and fails with one of the two cases of `RenameError<S>`:
- `:missing` means that no key has the old prefix.
- `:key_taken(key)` means that a renamed key would equal a key that stays, even one with an equal value. It holds your own copy of the whole key that's in the way, or of the first if there are several.

## Limits
- **Symbols** can be of any type that has `<` and owns its data, apart from floats. That includes integers, Bool, Char, Text, tuples, and your own record if it says `is Ordered`. Stet can't order a variant, so use `Int(case)` for one.
- **Values** can be of any type that isn't `must finish`, even one that's borrowed or impossible to copy. A type that holds a map of itself needs a Box, as in `RadixMap<u8, Box<Folder>>`.
- **Comparing maps that are nested in each other's values can run out of stack,** since `==` takes some for each map that it goes into. In an optimized build, it works at 100,000 maps deep, and at 300,000 it stops the program. One map's keys can make a tree of any depth.
- **A map that holds a NaN isn't `==` to any map,** even its own copy, since NaN isn't equal to itself.
- **A negative page limit panics,** and so does a map of over 2^56 entries.
- **A `RenameError` has the map's type of symbol.** Stet doesn't let one function fail with two of those, so if you rename in maps with different symbols, catch all but one kind.
- **Splitting or merging one of the tree's edges copies its symbols,** which matters if keys are very long. `remove_prefix` may do that even if it removes nothing, and so may a rename that's refused.

## Speed and memory
- A lookup, a count, an extension or a listing's item doesn't go through the entries under it. An extension only reads its own symbols, or the prefix's if there's none. A listing finds each item when it's asked for, by following the prefix and the name or cursor before it.
- Adding or removing a key stays quick even if millions of keys branch at the same place.
- `remove_prefix` moves its entries in one piece. So does a rename, if the keys that stay don't have the new prefix.
- `put_all` goes down both trees only as far as they overlap. In each place where they do, it takes at most about as long as going through the side that has fewer entries there, whichever map is put into the other. Symbols that many keys share cost it once.
- A rename in among other keys looks for one that's taken, and then merges. Each of those goes through no more than `put_all` would, and pays for shared symbols once.
- A map's memory is in proportion to the entries that it holds now, with their keys.

These were measured in an optimized build.

| Job | What it takes |
|-|-|
| A put, a get and a removal among a million random words | About 0.7 µs, 0.5 µs and 1 µs |
| Removing 38,000 of those by prefix, and putting them back | 0.3 µs |
| A put among half a million keys that branch at one place | 2 µs |
| Extending a prefix and listing its 12 folders, among 1,200,000 paths | Under 10 µs in all |
| Renaming a million paths to a prefix that's free | Under 1 µs |
| Renaming a million keys in among a million others | About 0.4 s |
| Merging two maps that fork at each of 20,000 levels | About 5 ms |
| An index of 10,000 folders that each once had 200 files | About 2 MB |

## What's proved
The proofs are checked for symbols of Int, Bool, Char and Text with Int values, and for u8 symbols with Text values.

### Answers
- `get` returns what was last put under a key and not since removed or renamed. `put` and `remove` return the old value, and change no other key.
- `longest_prefix` returns the longest stored key that begins the query, with its value. It returns none only if there's no such key.
- Completions are exactly the entries that have the prefix (and come after the cursor), each once, in ascending order.
- `count_completions`, `size` and `is_empty` are exact.
- `extension` returns the longest sequence that begins every key that has the prefix. It returns none exactly when no key has it.
- Every completion is in exactly one item of its listing, and no other key is in any. An entry has its key's value. A group's count is the number of keys that begin with its name, and isn't 0.
- A listing gives each item once, in ascending order of name. After a cursor, it gives exactly those whose names come after it.
- A page is the next few completions or items, and is short only when they run out.
- Resuming from a page's last key or name repeats no key or name from that page, even if the map has changed meanwhile. Nor does it skip any that was yet to come and is still there. An entry that's renamed meanwhile counts under its new key, so it can come again.
- `remove_prefix` returns exactly the entries that have the prefix, and leaves exactly the others. Putting them back gives a map that's `==` to the original.
- `put_all` adds the other map's entries, whose values win where both have a key, and changes nothing else.
- A rename moves each entry that has the old prefix to the new one, with its value and the rest of its key, and returns how many it moved. It changes nothing else, so no entry is lost or overwritten.
- A rename fails with `:missing` exactly when no key has the old prefix, and with `:key_taken` exactly when a renamed key would equal one that stays. It then leaves every entry as it was.
- The key in `:key_taken` is a whole key that stays, which a renamed key would equal, and no such key comes before it.
- Two maps are `==` exactly when they have the same keys with equal values.
- Every call ends, and none runs out of stack, however deep one map's keys make its tree. That leaves out comparing maps that are nested in each other's values. Short of running out of memory, the only panics are for a negative page limit, which is checked on every call, and for a map of over 2^56 entries.

### Work
These rules hold however many entries there are, and whatever was put and removed before. They count *searches*, each of which finds a symbol's place among the children of one node of the tree. They aren't limits on time, since they leave out other work, such as matching or copying an edge's symbols and shifting children. No limit is proved for `put`, `remove`, `put_all`, `==`, going through completions, or a rename in among keys that stay.

- A search among n children makes at most log2(n) + 1 comparisons, rounded up, or at most 32 if n is 32 or less.
- `get`, `has`, `longest_prefix`, `count_completions` and `extension` make at most one search for each symbol that you pass. All but `extension` allocate nothing.
- Starting a listing makes no search. Finding an item makes at most one for each symbol of the prefix, or of the previous name or cursor if that's longer. Its other steps down the tree are at most that many again, plus the length of its own name, plus one.
- `remove_prefix` searches and rebuilds at most two nodes for each symbol of the prefix. It never starts an iterator over the entries.
- If the keys that stay don't have the new prefix, a rename searches and rebuilds at most two nodes for each symbol of the old prefix, and one for each of the new. It never starts an iterator over the entries, or a merge.
- Every node below the root holds a value or is a fork, so the tree has no unbranched run and no dead branch.

## What's only tested
Each test's file gives its sizes and thresholds.

- Other types of symbols and values work (tests/types.tests).
- The work that the proofs don't count stays small as the map grows, and beside a very long key (test/scaling.stet).
- A merge or a rename goes through whichever side has fewer entries (test/scaling.stet and test/merges.stet), and pays once for symbols that many keys share (tests/deep.tests and test/merges.stet).
- Memory is in proportion to what a map holds now (tests/memory.tests and test/memory.stet).
- Putting and removing the same few keys doesn't keep moving their neighbors (tests/memory.tests and tree/chunks.tests).
- The calls work on a million keys, on a tree 60,000 levels deep and on a node with a million children (test/large.stet). It only checks a few of its times, and prints the rest.
- `==` works on maps that are nested 100,000 deep (test/nested.sh).
- A program that imports the package can be released, which proves some of the claims again for its own types. test/importer.sh releases each example above, and checks what it prints.

The answers are also compared with those of a sorted list, after generated changes (tests/model.tests) and for wide nodes (tests/wide.tests).

## How the tree is stored
You don't need this to use the map. A run of symbols with no branch is a single edge. A node keeps its children in order, in chunks. It's proved that no chunk is longer than 255, and that only the first can be shorter than 128. A lookup scans up to 32 children, and uses a binary search on more. Adding or removing a child only shifts its own chunk, and now and then two others and the list of chunks. A node frees its spare room once it has lost over half of its children. Each node stores the number of keys under it, which gives a prefix's or a group's count. AGENTS.md says where things are in the code.
