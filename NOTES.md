# Notes

## What must always hold
1. A key gives back the value that I last put there, until I remove or rename it. Changing one key never changes another.
2. The longest-prefix match is a stored key that begins my query, and no longer stored key does.
3. Completions are exactly the entries that have my prefix, in ascending order. Paging through them never skips or repeats one.
4. Every completion of a prefix is in exactly one item of its listing, each group's count is exact, and paging never skips or repeats an item.
5. An extension loses no completion, and one more symbol would always lose one.
6. Removing a prefix gives me exactly the entries that have it and leaves the rest alone. Putting them back restores the map.
7. A renamed entry keeps its value, and the part of its key after the prefix.
8. A rename is done whole, or is refused and changes nothing. One onto a key that stays is refused, even if the two values are equal. The refusal names the first such key in the map's order, whole, and never a key that's itself being renamed.
9. Two maps are `==` exactly when they have the same entries.
10. Whatever I've put and removed, the tree has no unbranched run and no dead branch.
11. A lookup's steps are bounded by my key's length, however many entries there are, and each is at most one search among a node's children. A search among n > 32 children makes at most log2(n) + 1 comparisons, rounded up, whatever I put and removed before.
12. Adding or removing a key stays quick, even if one node has all the entries as its children.
13. These calls don't go through the entries that they cover:
    - Counting or removing a prefix's entries.
    - Extending a prefix. Its steps are bounded by the extension's length, or the prefix's if there's none.
    - Listing a group. An item is found only when I ask for it, in steps bounded by the lengths of its name, the prefix and the name or cursor before it.
    - A rename, when the keys that stay don't have the new prefix.
    - Merging a few entries with many, which doesn't go through the many, whichever map is put into the other.
14. Symbols that many keys share cost a merge or a rename once, and not once for each key, in time and in memory.
15. A map's memory is in proportion to what it holds now, whatever was put, removed, renamed or merged before.

## Other rules
- Renaming a prefix to itself changes nothing and counts its entries, but is still refused if no key has it.
- Removing a prefix that no key has returns an empty map, and the empty prefix removes everything.
- A cursor that's before all of a prefix's keys gives every completion, and one that's past them gives none. The empty cursor skips the empty key, in completions and in a listing.
- A page's limit can be 0, which gives an empty page and doesn't move the iterator. It can be as large as an Int, so `Int.max_value()` gives all that's left.
