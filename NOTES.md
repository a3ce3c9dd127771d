# Notes

## Open questions
- **What is a symbol type that "the user can order"?** It's taken to be any type that has Stet's `<` and can be a key, as for the standard sorted map. That leaves out floats, since NaN has no place in an order, and variants, which Stet can't order. A caller stores `Int(case)` for those.

## What must always hold
1. A key gives back the value that I last put there, until I remove it. Changing one key never changes another.
2. The longest-prefix match is a stored key that begins my query, and no longer stored key does.
3. Completions are exactly the entries that have my prefix, in ascending order. Paging through them never skips or repeats one.
4. Removing a prefix gives me exactly the entries that have it and leaves the rest alone. Putting them back restores the map.
5. A lookup's steps are bounded by my key's length, however many entries there are, and each is at most one search among a node's children.
6. Whatever I've put and removed, the tree has no unbranched run and no dead branch.
7. Counting or removing a prefix's entries doesn't go through them.
8. Two maps are `==` exactly when they have the same entries.
9. Adding or removing a key doesn't go through the other entries, even if one node has them all as children.

## Other rules
- Removing a prefix that no key has returns an empty map, and the empty prefix removes everything.
- A cursor that's before all of a prefix's keys gives every completion, and one that's past them gives none. The cursor's own key is never given, even if it's the empty key.
- A page's limit can be 0, which gives an empty page and doesn't move the iterator. It can be as large as an Int, so `Int.max_value()` gives all that's left. A negative limit is the caller's mistake, and panics.
