// The words that claims about a tree are written in. None of this is compiled.

part of node

pub spec fn are_ascending<S: Key + Ordered + Copy + Owned, V>(edges: [Edge<S, V>]) -> Bool {
  every j in 0..edges.size {
    every i in 0..j { edges[i].first < edges[j].first }
  }
}

// Below the root, a node has to hold a value or be a fork.
pub spec fn Node.is_needed(self) -> Bool { @value is not none or @edges.size >= 2 }

pub spec fn size_under<S: Key + Ordered + Copy + Owned, V>(edges: [Edge<S, V>]) -> Int {
  edges.sum(edge => edge.node.size)
}
