// Changes a node at any depth, without recursion.
//
// Every change to a map has three steps: open the tree at a key, change the node that's there, and
// close the tree again.

part trail_proofs

import ./key_proofs { AnyKey }
import ./level_proofs { key_of, value_of }
import ./node { Node, Parent, searched_at_most }

// Making room for this many parents at the start spares most trails from moving them as they grow.
const usual_depth = 8

// A tree that has been taken apart along one key. `focus` is the node at that key, and `parents`
// are the nodes above it, from the root down.
pub type Trail<S: Key + Ordered + Copy + Owned, V> {
  parents: List<Parent<S, V>>,
  pub focus: Node<S, V>,
}

// If the tree has no node at `key`, the focus is a new one that has no value.
pub fn Trail.open(take root: Node<S, V>, key: [S]) -> Trail<S, V> {
  claim result.key() == key and result.size() == old root.size
  claim result.depth() <= key.size
  claim searched_at_most(key.size)
  claim Node.detach_child.calls.size <= key.size
  claim every other: AnyKey<S> {
    identical(result.value_at(other.symbols), (old root).value_at(other.symbols))
  }

  var parents = List<Parent<S, V>>(), focus = root, rest = key
  parents.reserve(min(key.size, usual_depth))
  while not rest.is_empty() {
    invariant key_of(parents) + rest == key
    invariant parents.size + rest.size <= key.size

    // Taking the tree apart changes neither its size nor any key's value.
    invariant size_of(parents, focus) == old root.size
    invariant every other: AnyKey<S> {
      identical(value_of(parents, focus, other.symbols), (old root).value_at(other.symbols))
    }

    (parent, child) = focus.detach_child(rest)
    rest = rest[parent.label_size()..]
    parents.push(parent)
    focus = child
  }

  Trail { parents, focus }
}

// Puts the tree together again, and returns its root.
pub fn Trail.close(take self) -> Node<S, V> {
  claim result.size == (old self).size()
  claim every key: AnyKey<S> {
    identical(result.value_at(key.symbols), (old self).value_at(key.symbols))
  }

  claim Parent.attach.calls.size <= (old self).depth()

  var parents = take @parents, node = take @focus
  while parents.pop() is some(parent) {
    invariant size_of(parents, node) == (old self).size()
    invariant every key: AnyKey<S> {
      identical(value_of(parents, node, key.symbols), (old self).value_at(key.symbols))
    }

    node = parent.attach(node)
  }

  node
}
