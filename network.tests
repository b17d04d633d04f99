// Option 0 prefers 1. Option 1 prefers 2 when option 0 is 0, and otherwise 0.
fn pair() -> Network {
  Network {
    nodes: [
      Node { value_count: 2, parents: [], ranks: [1, 0] },
      Node {
        value_count: 3,
        parents: [Parent { option: 0, stride: 3 }],
        ranks: [1, 2, 0, 0, 2, 1],
      },
    ],
  }
}

test "a row is chosen by the parents' values" {
  expect pair().nodes[1].row([0, 0]) == [1, 2, 0]
  expect pair().nodes[1].row([1, 0]) == [0, 2, 1]
}

test "a completion follows the values that are fixed" {
  expect pair().complete([none, none]) == [1, 0]
  expect pair().complete([0, none]) == [0, 2]
  expect pair().complete([none, 1]) == [1, 1]
}
