# Reviews

## 2027-01-06, after "Rename a prefix" (c0c0fc5)
No bug was found.

### What was tried
- Random runs of changes, in an optimized build, against a model written for this review. They compared every kind of query, and about 22,000 renames that were done and 8,000 that were refused with `:key_taken`. Some nodes were wide enough for several chunks.
- Types that the proofs don't cover. The symbols included i8, u64 and i128 at their limits, `()`, tuples, lists, records, Decimals, Durations, Box and Frozen, and texts with a NUL or combining marks. The values included optionals that are none, `()`, variants and floats.
- Building, copying, changing and dropping a tree 3,000,000 levels deep, and one with 260 children at each of 20,000 levels. Copying and dropping maps nested 1,000,000 deep through `Box<Folder>`.
- `put_all` of a map into itself, a rename onto a key whose value is equal, and page limits of 0, -1 and the largest Int. Passing a map's own borrowed value as its rename's prefix doesn't compile, which is right.
- Releasing and running a separate program that imports the package, with other types than test/importer.sh has, and with a value that can't be copied. The demo's output is right too.

### For the owner to decide
- **A rename into a very deep folder is slow.** For each n from 1 to 20,000, put "x", n a's and "b" as one key, and "y", n a's and "c" as another. Renaming "x" to "y" rightly gives 20,000, but takes 27 s and 400 MB. With 10,000 it takes 6.5 s. README.md says that a rename shares this limit of `put_all`'s, and gives 17 s for that. Ordinary paths are far too short to meet it, but someone who can choose keys of any length could stall a program.
- **A rename onto a stored key is refused whole,** as NOTES.md's open question says. Nothing is lost, but the failure doesn't say which key is taken, so a shell has to search for it to tell its user.
