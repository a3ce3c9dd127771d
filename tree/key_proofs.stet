// The words that claims about keys are written in. None of this is compiled.

// A key of any size. `every key: List<S>` only covers those that fit in memory, and a proof can't
// tell that a key still would with another prefix. So choose between the two like this:
// - A function that's one step of a change, such as `Trail.open`, `merge` or `cut`, claims things
//   of `AnyKey<S>`, since its caller may put a prefix before the key. So does whatever a proof
//   feeds to such a claim.
// - A function that only reads, or that makes a whole change to a map, claims them of `List<S>`,
//   as an importer's own claims do.
pub spec data AnyKey<S> { symbols: [S] }

// Dictionary order: `a` ends, or has the smaller symbol, where the two keys first differ.
pub spec fn precedes<S: Key + Ordered + Copy + Owned>(a: [S], b: [S]) -> Bool {
  any at in 0..min(a.size + 1, b.size) { a[..at] == b[..at] and (at == a.size or a[at] < b[at]) }
}
