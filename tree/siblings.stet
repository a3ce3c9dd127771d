// The edges that a descent in order of key has passed over, and has to come back to. A walk keeps
// a list of these, and so does the search for a shared key.

part siblings_proofs

import ./chunks { Span }
import ./key_proofs { precedes }
import ./node { Edge, are_ascending, value_below }

// Some edges of the node whose key is the first `depth` symbols of the path that has been taken.
pub data Siblings<S: Key + Ordered + Copy + Owned, V> { edges: Span<Edge<S, V>>, depth: Size }
