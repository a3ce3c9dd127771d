# radix
A map whose keys are sequences of symbols, such as bytes, address bits or words. Besides putting, getting and removing, it finds the longest stored key that begins a query, lists a prefix's completions in order, and removes or renames everything under a prefix at once. For a shell's Tab key, it extends a prefix to what its completions share, and lists them one level at a time. It's a radix tree, so a run of symbols with no branch is a single edge.

Add it to a Stet project with `stet add PATH/TO/THIS/FOLDER local/radix`, and then:

```stet
import local/radix { RadixMap }

fn main() {
  var words = RadixMap<u8, Int>.new()  // A text can be passed as a key of bytes.
  for number, word in ["tea", "team", "ten", "to"] { words.put(word, number) }

  if words.longest_prefix("teapot") is some(found) {
    Console.print("{found.key.utf8_lossy()} is {found.value}")  // tea is 0
  }

  // Show a page of two, and then carry on from its last key.
  var completions = words.completions("t")
  page = completions.next_page(2)
  for entry in page { Console.print(entry.key.utf8_lossy()) }  // tea, team
  if page.last() is some(last) {
    for entry in words.completions_after("t", last.key) {
      Console.print(entry.key.utf8_lossy())  // ten, to
    }
  }

  removed = words.remove_prefix("te")
  Console.print("{removed.size()} removed, {words.size()} left")  // 3 removed, 1 left
  words.put_all(removed)

  // On Tab, fill in what the completions share, and show the choices one level down.
  var files = RadixMap<u8, Int>.new()
  for number, path in ["src/main", "src/lib/x", "src/lib/y"] { files.put(path, number) }
  if files.extension("s") is some(line) {
    Console.print(line.utf8_lossy())  // src/
    for item in files.listing(line, '/') {
      name = item.name.utf8_lossy()
      match item.kind {
        :group(count) => Console.print("{name} has {count}")  // src/lib/ has 2
        :entry(value) => Console.print("{name} is {value}")  // src/main is 0
      }
    }
  }

  // Rename a folder. That fails if it's missing, or if a file would be overwritten.
  renamed = files.rename_prefix("src/lib/", "lib/") catch e {
    match e {
      :missing => Console.print("there's no such folder")
      :key_taken(path) => Console.print("{path.utf8_lossy()} is in the way")
    }

    return
  }

  Console.print("{renamed} renamed")  // 2 renamed
}
```

demo/main.stet is a longer program, with a router and a shell that completes words and paths, and renames folders.

| Call | What it does |
|-|-|
| `put(key, value)` | Stores a value, and returns the one that it replaces, if any. |
| `get(key)`, `has(key)` | Looks up exactly this key. The value is borrowed, and not copied. |
| `remove(key)` | Takes the value out and returns it, if there is one. |
| `longest_prefix(query)` | Returns the `key` and `value` of the longest stored key that begins the query, if any does. Both borrow the query, so to keep the value for longer, call `get(found.key)`. |
| `completions(prefix)` | Returns an iterator over the entries that have the prefix, in ascending order. Each has a `key` and a `value`. Its `next_page(limit)` returns the next few as a list, and a short page is the last. A negative limit panics. |
| `completions_after(prefix, cursor)` | The same, for the keys that come after the cursor. |
| `count_completions(prefix)` | Counts the prefix's entries without visiting them. |
| `extension(prefix)` | Returns the longest sequence that begins every key that has the prefix, including the prefix itself. Returns none if no key has it. |
| `listing(prefix, separator)` | Returns an iterator over one level's items, in ascending order of `name`. A key with no separator after the prefix is an item whose `kind` is `:entry(value)`, and the value is borrowed. The other keys are in items of kind `:group(count)`, each named by its keys up to and including that first separator. It has `next_page(limit)` too. |
| `listing_after(prefix, separator, cursor)` | The same, for the items whose names come after the cursor. A group is given with its full count or not at all. |
| `remove_prefix(prefix)` | Cuts off the prefix's entries in one piece, and returns them as a map with their whole keys. |
| `put_all(other)` | Moves another map's entries in, replacing the values of keys that both have. |
| `rename_prefix(old_prefix, new_prefix)` | Puts the new prefix in the old one's place in every key that has it, all at once, and returns the number of those keys. No value is copied. Either prefix can be empty or begin the other, and other keys may already have the new one. It fails with a `RenameError<S>`, and changes nothing, if no key has the old prefix (`:missing`), or if a renamed key would equal a key that stays, even one with an equal value (`:key_taken(key)`). That gives your own copy of the whole key that's in the way, or of the first if there are several. |
| `entries()`, `size()`, `is_empty()`, `==` | These cover the whole map. |

- **Symbols** can be of any type that has `<` and owns its data, apart from floats: integers, Bool, Char, Text, tuples, or your own record if it says `is Ordered`. Stet can't order a variant, so use `Int(case)` for one.
- **Values** can be of any type that isn't `must finish`, even one that's borrowed or impossible to copy. A type that holds a map of itself needs a Box, as in `RadixMap<u8, Box<Folder>>`, and can only be compared to the depth that's given under Speed and memory. To change a value without a copy, remove it and put it back.
- **Order** is that of a dictionary, by the symbols' `<`, with a key coming before the longer keys that it begins. The empty key is allowed, and begins every query.
- **A `RenameError` has the map's type of symbol.** Stet doesn't let one function fail with two of those, so if you rename in maps with different symbols, catch all but one kind.
- **An iterator borrows the map.** To change the map between pages, keep a copy of the last key and pass it to `completions_after`, or of the last name for `listing_after`. It needn't still be in the map.

## Speed and memory
A node keeps its children in order, in chunks of up to 255, and all but the first are at least half full. A lookup scans up to 32 children, and uses a binary search on more. Adding or removing a child only shifts its own chunk, and now and then two others and the list of chunks, so one node can have millions. Splitting or merging an edge copies its symbols, and `remove_prefix` may do that even if it removes nothing, as may a rename that's refused.

One map's keys can make a tree of any depth, since nothing recurses along them. **That doesn't hold for comparing maps that are nested in each other's values,** as with `Box<Folder>`, where `==` takes some stack for each map that it goes into. In an optimized build, it works at 100,000 maps deep, and at 300,000 it runs out of stack and stops the program.

A map's memory is in proportion to the entries that it holds now, with their keys. A node frees its spare room once it has lost over half of its children, so putting and removing one key doesn't keep moving the others. An index of 10,000 folders that each once had 200 files takes about 2 MB.

An extension only reads its own symbols, or the prefix's if there's none. A listing finds each item when it's asked for, by following the prefix and the name or cursor before it, and then spelling out the new name. A group's count is stored in the tree. Among 1,200,000 paths, extending a prefix and listing its 12 folders takes under 10 µs in all.

`put_all` goes down both trees at once, only as far as they overlap. In each place where they do, it takes about as long as going through the side that has fewer entries there, at most, whichever map is put into the other. Symbols that many keys share cost it once, so merging two maps that fork at each of 20,000 levels takes about 5 ms.

If the keys that stay don't have the new prefix, a rename moves its entries in one piece, which takes under 1 µs for a million paths. Otherwise it looks for a key that's taken, and then merges. Each of those goes through no more than `put_all` would, and pays for shared symbols once. Renaming a million keys in among a million others takes about 0.4 s.

With a million random words, a put takes about 0.7 µs, a get 0.5 µs and a removal 1 µs. Removing 38,000 of them by prefix and putting them back takes 0.3 µs. Among half a million children of one node, a put takes 2 µs.

## What's proved
The proofs are checked for symbols of Int, Bool, Char and Text with Int values, and for u8 symbols with Text values.

### Answers
- `get` returns what was last put under a key and not since removed or renamed. `put` and `remove` return the old value, and change no other key.
- `longest_prefix` returns the longest stored key that begins the query, with its value. It returns none only if there's no such key.
- Completions are exactly the entries that have the prefix (and come after the cursor), each once, in ascending order.
- `count_completions`, `size` and `is_empty` are exact.
- `extension` returns the longest sequence that begins every key that has the prefix. It returns none exactly when no key has it.
- Every completion is in exactly one item of its listing, and no other key is in any. An entry has its key's value. A group's count is the number of keys that begin with its name, and isn't 0.
- A listing gives each item once, in ascending order of name. After a cursor, it gives exactly those whose names come after it.
- A page is the next few completions or items, and is short only when they run out.
- Resuming from a page's last key or name repeats nothing from that page, even if the map has changed meanwhile. Nor does it skip anything that was yet to come and is still there.
- `remove_prefix` returns exactly the entries that have the prefix, and leaves exactly the others. Putting them back gives a map that's `==` to the original.
- `put_all` adds the other map's entries, whose values win where both have a key, and changes nothing else.
- A rename moves each entry that has the old prefix to the new one, with its value and the rest of its key, and returns how many it moved. It changes nothing else, so no entry is lost or overwritten.
- A rename fails with `:missing` exactly when no key has the old prefix, and with `:key_taken` exactly when a renamed key would equal one that stays. It then leaves every entry as it was.
- The key in `:key_taken` is a whole key that stays, which a renamed key would equal, and no such key comes before it.
- Two maps are `==` exactly when they have the same keys with equal values. NaN isn't equal to itself, so a map that holds one isn't `==` to any map, even its own copy.
- Every call ends, and none runs out of stack, however deep one map's keys make its tree. That leaves out comparing maps that are nested in each other's values. Short of running out of memory, the only panics are for a negative page limit, which is checked on every call, and for a map of over 2^56 entries.

### Work
These rules hold however many entries there are, and whatever was put and removed before. They aren't limits on time, since they leave out other work, such as matching or copying an edge's symbols and shifting children. No limit is proved for `put`, `remove`, `put_all`, `==`, going through completions, or a rename in among keys that stay.

- A *search* finds a symbol's place among one node's n children. It makes at most log2(n) + 1 comparisons, rounded up, or at most 32 if n is 32 or less.
- `get`, `has`, `longest_prefix`, `count_completions` and `extension` make at most one search for each symbol that you pass. All but `extension` allocate nothing.
- Starting a listing makes no search. Finding an item makes at most one for each symbol of the prefix, or of the previous name or cursor if that's longer. Its other steps down the tree are at most that many again, plus the length of its own name, plus one.
- `remove_prefix` searches and rebuilds at most two nodes for each symbol of the prefix. It never starts an iterator over the entries.
- If the keys that stay don't have the new prefix, a rename searches and rebuilds at most two nodes for each symbol of the old prefix, and one for each of the new. It never starts an iterator over the entries, or a merge.
- Every node below the root holds a value or is a fork. No chunk of a node's children is longer than 255, and only the first can be shorter than 128.

## What's only tested
- Other types of symbols and values, in tests/types.tests.
- That the work which the proofs don't count stays small as the map grows. test/scaling.stet fails if a lookup, a count, an extension, a listing's item, a page, a rename, or a put or removal of a key or a prefix takes over 40 times as long on a map with 2,048 times the entries. It does the same for short queries and listings beside a key that's 2,048 times as long.
- That a merge or a rename goes through whichever side has fewer entries. test/scaling.stet times few keys with many in that way too, in each direction, and two large maps where the side with fewer changes from one folder to the next. test/merges.stet gives 2 s to putting a growing map into a small one 20,000 times, and to putting a folder of 100,000 back over two keys 1,000 times.
- That symbols which many keys share cost a merge or a rename once. tests/deep.tests fails if generated trees with 8 times the levels make one allocate over 12 times the bytes, and test/merges.stet times each on trees that fork at 5,000 and 20,000 levels.
- All that's said of memory. tests/memory.tests counts a map's bytes after generated changes, and fails if that's over 8 times those of a new map with the same entries. It also checks that putting and removing one key doesn't keep moving its siblings. test/memory.stet checks the peak of a program that fills and empties tens of thousands of folders.
- That removing and adding the same few children doesn't keep splitting and joining their chunks, in tree/chunks.tests.
- That calls work at full size. test/large.stet runs them on a million keys, a tree 60,000 levels deep and a node with a million children. It checks the answers, that 100,000 shuffled keys go in at most 40 times slower than sorted ones, that 10,000 extensions and listings among 1,200,000 paths take under 10 s, and that renaming a million paths back and forth 10,000 times does too. Its other times are only printed.
- That `==` works on maps that are nested in each other's values. test/nested.sh compares them 100,000 deep.
- That a program which imports the package can be released, which proves some of the claims again for its own types. test/importer.sh releases the example above.

tests/model.tests also compares the map with a sorted list, after generated runs of changes, and after each rename of some small maps. tests/wide.tests does so for nodes that are wide enough for the binary search, or for several chunks. tree/node.tests counts a search's comparisons in a node that has lost most of its children.
