# Notes

## Open questions
- **What is a symbol type that "the user can order"?** It's taken to be any type that has Stet's `<` and can be a key, as for the standard sorted map. That leaves out floats, since NaN has no place in an order, and variants, which Stet can't order. A caller stores `Int(case)` for those.
- **Does "values can be anything" include `must finish` types?** They don't compile, since `put_all` and dropping a map both drop values. Allowing them would need calls that hand every such value back.
- **Should the value from `longest_prefix` outlive the query?** Today the match's key is a slice of the query, so its value is tied to the query too. A function that builds a query and returns the borrowed value needs a second lookup. Returning the key's size in place of the key would avoid that, but would break callers.
- **Do very long keys need to be fast?** The spec only bounds lookups. `put_all` goes down from the root for each node that the maps share, and splitting an edge copies it (README.md has the times). A merge that walks both trees at once, and labels that share their storage, would cure those, at the price of more code to prove.

## What must always hold
1. A key gives back the value that I last put there, until I remove it. Changing one key never changes another.
2. The longest-prefix match is a stored key that begins my query, and no longer stored key does.
3. Completions are exactly the entries that have my prefix, in ascending order. Paging through them never skips or repeats one.
4. Removing a prefix gives me exactly the entries that have it and leaves the rest alone. Putting them back restores the map.
5. A lookup's steps are bounded by my key's length, however many entries there are, and each is at most one search among a node's children.
6. Whatever I've put and removed, the tree has no unbranched run and no dead branch.
7. Counting or removing a prefix's entries doesn't go through them.
8. Two maps are `==` exactly when they have the same entries.
9. Adding or removing a key stays quick, even if one node has all the entries as its children.

## Other rules
- Removing a prefix that no key has returns an empty map, and the empty prefix removes everything.
- A cursor that's before all of a prefix's keys gives every completion, and one that's past them gives none. The cursor's own key is never given, even if it's the empty key.
- A page's limit can be 0, which gives an empty page and doesn't move the iterator. It can be as large as an Int, so `Int.max_value()` gives all that's left. A negative limit is the caller's mistake, and panics.
