// Option 0 prefers 2 to 1 to 0. Option 1 prefers 1 when option 0 is 1, and otherwise 0.
fn pair() -> Network {
  Network {
    nodes: [
      Node { value_count: 3, parents: [], ranks: [2, 1, 0] },
      Node {
        value_count: 2,
        parents: [Parent { option: 0, stride: 2 }],
        ranks: [0, 1, 1, 0, 0, 1],
      },
    ],
  }
}

test "an option that would have to get worse rules the goal out" {
  expect possible_values(pair(), [1, 0], [0, 0]) is none
  expect possible_values(pair(), [2, 0], [2, 1]) is none
}

test "a value is possible only if there's a way back from it" {
  expect possible_values(pair(), [1, 0], [1, 0]) is some(values) and values == [[1], [0]]
}

test "a parent's values on the way open up their rows" {
  expect possible_values(pair(), [0, 0], [2, 0]) is some(values) and values == [[0, 1, 2], [0, 1]]
}

test "reaching a value may take the rows in any order" {
  // The second row improves 0 to 1, and then the first improves 1 to 2.
  node = Node { value_count: 3, parents: [], ranks: [0, 2, 1, 1, 0, 2] }
  expect reachable(node, [3], 0, :better) == [true, true, false]
  expect reachable(node, [0, 3], 0, :better) == [true, true, true]
}
