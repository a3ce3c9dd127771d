import ./helpers { set_value }

// Puts the symbols 0 to 4,222 in order, and removes those below 3,968 that 128 doesn't divide.
// That once left 32 chunks, with one edge in all but the last.
fn thin_out() -> Node<Int, Int> {
  var root = Node<Int, Int>.empty()
  for n in 0..=4_222 { set_value(edit root, [n], n) }
  for n in 0..3_968 {
    if n % 128 != 0 { set_value(edit root, [n], none) }
  }

  root
}

const thinned = thin_out()

// A test can't count a function's calls, but a claim that's tested can.
fn find_in_thinned(symbol: Int) -> Int? {
  tested claim Edge.is_before.calls.size <= 10

  (try thinned.edge_for(symbol)).node.value
}

test "a search among 286 children that are left of 4,223 makes at most 10 comparisons" {
  n = each(0..286)
  symbol = if n < 31 { 128 * n } else { 3_968 + n - 31 }
  expect thinned.size == 286 and find_in_thinned(symbol) == symbol
}
