# Notes

## Open questions
There are none. README.md gives the limits that the owner has accepted.

## What must always hold
1. A key gives back the value that I last put there, until I remove or rename it. Changing one key never changes another.
2. The longest-prefix match is a stored key that begins my query, and no longer stored key does.
3. Completions are exactly the entries that have my prefix, in ascending order. Paging through them never skips or repeats one.
4. Removing a prefix gives me exactly the entries that have it and leaves the rest alone. Putting them back restores the map.
5. A lookup's steps are bounded by my key's length, however many entries there are, and each is at most one search among a node's children.
6. Whatever I've put and removed, the tree has no unbranched run and no dead branch.
7. Counting or removing a prefix's entries doesn't go through them.
8. Two maps are `==` exactly when they have the same entries.
9. Adding or removing a key stays quick, even if one node has all the entries as its children.
10. A search among n > 32 children makes at most log2(n) + 1 comparisons, rounded up, whatever I put and removed before.
11. Every completion of a prefix is in exactly one item of its listing, each group's count is exact, and paging never skips or repeats an item.
12. An extension loses no completion, and one more symbol would always lose one.
13. Neither extending a prefix nor listing a group goes through the entries under it. An extension's steps are bounded by its length, or the prefix's if there's none. An item is found only when I ask for it, in steps bounded by the lengths of its name, the prefix and the name or cursor before it.
14. A renamed entry keeps its value, and the part of its key after the prefix.
15. A rename is done whole or not at all. A refused one leaves the map as it was.
16. When the keys that stay don't have the new prefix, a rename doesn't go through the entries that it moves.
17. A map's memory is in proportion to what it holds now, whatever was put, removed, renamed or merged before.
18. Merging a few entries with many doesn't go through the many, whichever map is put into the other.
19. Symbols that many keys share cost a merge or a rename once, and not once for each key, in time and in memory. Splitting an edge may still copy its symbols.
20. A rename onto a key that stays is refused whole, even if the two values are equal.
21. When a rename is refused for a taken key, it names the first such key in the map's order, whole. That's a key that stays, and never one that's itself being renamed.

## Other rules
- A rename moves all its entries at once, so a key that's itself being renamed is never in another's way. With the keys "a" and "aa", renaming "a" to "aa" gives "aa" and "aaa".
- Renaming a prefix to itself changes nothing and counts its entries, but is still refused if no key has it.
- Removing a prefix that no key has returns an empty map, and the empty prefix removes everything.
- A cursor that's before all of a prefix's keys gives every completion, and one that's past them gives none. The cursor's own key is never given, even if it's the empty key.
- A listing's cursor is compared with names, and not with keys. So a cursor inside a group skips the whole group, and the empty cursor skips the empty key's entry.
- A page's limit, for completions or a listing, can be 0, which gives an empty page and doesn't move the iterator. It can be as large as an Int, so `Int.max_value()` gives all that's left. A negative limit is the caller's mistake, and panics.
