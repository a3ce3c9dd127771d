import ./helpers { set_value }

fn tree_of(words: [Str]) -> Node<u8, Int> {
  var root = Node<u8, Int>.empty()
  for number, word in words { set_value(edit root, word, number) }
  root
}

test "there's a spot only where a key passes through or ends" {
  (root, empty) = (tree_of(["team", "ten"]), tree_of([]))
  expect spot_at(root, each("", "t", "te", "tea", "team")) is not none
  expect spot_at(root, each("a", "ta", "teal", "teams")) is none and spot_at(empty, "") is none
}

test "first steps spell the least key" {
  root = tree_of(["ten", "team", "to"])
  var spot = try spot_at(root, ""), key = List<u8>()
  while spot.first_step() is some(step) {
    expect spot.value() is none
    key.push(step.symbol)
    spot = step.to
  }

  expect key == "team" and spot.value() == 1
}

test "following a symbol also finds the next one, at a node or along an edge" {
  root = tree_of(["b", "dog", "f"])
  cases: List<(Str, u8, Bool, u8?)> = [
    ("", 'a', false, 'b'),
    ("", 'b', true, 'd'),
    ("", 'e', false, 'f'),
    ("", 'f', true, none),
    ("", 'g', false, none),
    ("d", 'a', false, 'o'),
    ("d", 'o', true, none),
    ("d", 'u', false, none),
    ("dog", 's', false, none),
  ]

  for (prefix, symbol, is_there, next) in cases {
    (along, past) = (try spot_at(root, prefix)).follow(symbol)
    expect (along is not none) == is_there and past?.symbol == next
  }
}
