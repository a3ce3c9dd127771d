# Reviews

## 2027-01-06, after "Rename a prefix" (c0c0fc5)
No bug was found.

### What was tried
- Random runs of changes, in an optimized build, against a model written for this review. They compared every kind of query, and about 22,000 renames that were done and 8,000 that were refused with `:key_taken`. Some nodes were wide enough for several chunks.
- Types that the proofs don't cover. The symbols included i8, u64 and i128 at their limits, `()`, tuples, lists, records, Decimals, Durations, Box and Frozen, and texts with a NUL or combining marks. The values included optionals that are none, `()`, variants and floats.
- Building, copying, changing and dropping a tree 3,000,000 levels deep, and one with 260 children at each of 20,000 levels. Copying and dropping maps nested 1,000,000 deep through `Box<Folder>`.
- `put_all` of a map into itself, a rename onto a key whose value is equal, and page limits of 0, -1 and the largest Int. Passing a map's own borrowed value as its rename's prefix doesn't compile, which is right.
- Releasing and running a separate program that imports the package, with other types than test/importer.sh has, and with a value that can't be copied. The demo's output is right too.

### For the owner to decide
- **A rename into a very deep folder is slow.** For each n from 1 to 20,000, put "x", n a's and "b" as one key, and "y", n a's and "c" as another. Renaming "x" to "y" rightly gives 20,000, but takes 27 s and 400 MB. With 10,000 it takes 6.5 s. README.md says that a rename shares this limit of `put_all`'s, and gives 17 s for that. Ordinary paths are far too short to meet it, but someone who can choose keys of any length could stall a program.
- **A rename onto a stored key is refused whole,** as NOTES.md's open question says. Nothing is lost, but the failure doesn't say which key is taken, so a shell has to search for it to tell its user.

## 2027-01-06, a second look (48168ec)
One bug was found, in the use of memory. No answer was wrong.

### Bugs
1. **A folder that has been emptied keeps the memory of its removed keys, so a small map can take gigabytes.**
   - *Input.* This is an index of job folders, each of which has 200 temporary files for a while. It never holds more than 100,200 entries.
     ```stet
     var map = RadixMap<Text, Int>.new()
     for job in 0..100_000 {
       folder: Text = "job{job}"
       map.put([folder], job)
       for i in 0..200 { map.put([folder, "tmp{i}"], i) }
       for i in 0..200 { map.remove([folder, "tmp{i}"]) }
     }
     ```
   - *Right answer.* Memory that's in proportion to the most entries that the map has held, which is tens of megabytes. With 50,000 jobs, the whole program peaks at 13 MB if the temporary files are never put, and also if these calls go to a standard `Map`. SPEC.md gives no figure for memory, but removal is one of the map's ordinary uses, and README.md doesn't warn of this.
   - *What it did.* In an optimized build, it peaked at 310 MB for 10,000 jobs, 1,569 MB for 50,000 and 3,140 MB for 100,000. That's 31 KB for each entry that's left, and later puts in other folders never reuse it. Inside `tasks.isolated` with a limit of 1 GB, `put` was stopped for running out of memory.
   - *Other inputs.* It's as bad if each folder keeps two of its files. Keys of bytes show it where they fork widely: 50,000 folders that each had "a.tmp" to "z.tmp" take 206 MB. Replacing the map with a copy after every 1,000 jobs brings the 1,569 MB down to 46 MB.

### What was tried
- Memory and time over long histories: folders that fill and empty, 4,000,000 rounds of put, rename and `remove_prefix`, a growing folder renamed onto a small one 500,000 times, and a node with 5,000,000 children that's filled from each end, drained and renamed child by child. Also values of 4 KB and 64 KB, a shared prefix of 4,000 bytes, and queries that are megabytes long.
- Maps inside other things. `==` is right for maps that were built in opposite orders and are held in a record, variant, list, Map, Box, Frozen or another RadixMap. A map works as a `const`, as a Frozen snapshot, when read from several cores, and when it's returned from a task at 500,000 levels deep, in a development build too.
- A JavaScript build. Random runs against a new model gave the same answers there as natively, with Char and Text symbols on both sides of U+FFFF, bytes, and Ints at their limits. A tree 300,000 levels deep was built and copied there.
- Misusing borrows. A borrowed value can't outlive its text by way of `put_all` or `remove_prefix`, and a page or a listing can't be used after the map changes. Changing the prefix or cursor that a listing was started with doesn't affect it.
- Releasing an importer that says `must only panic explicitly`, with u16 symbols and claims of its own that rely on those of renames, extensions and listings.

### For the owner to decide
- **`small.put_all(large)` can go through all of the large map,** though a rename goes through whichever are fewer. It's the way to merge when the values already in the large map should win. Doing it 20,000 times, each with one new key `["dir", "fN"]`, takes 64 s, against 20 ms for `large.put_all(small)`. Likewise, putting back a removed folder of a million takes 0.55 s if one key has been put there meanwhile. README.md allows both, as "about as long as putting each of the other's entries".
- **`==` on maps nested in each other's values can run out of stack.** With `Box<Folder>` values, as README.md suggests, it works at 20,000 maps deep and panics at 1,000,000. README.md's "a tree can have any depth" holds for one map only. Real folders are nowhere near so deep.
