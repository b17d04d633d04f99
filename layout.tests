fn two_by_three() -> List<Set<Text>> { [Set.of<Text>(["a", "b"]), Set.of<Text>(["x", "y", "z"])] }

// Each row has three ranks, and starts with its own context. The last context is added first.
fn own_contexts() -> Map<List<Size>, List<Size>> {
  var rows = Map<List<Size>, List<Size>>()
  for first in reverse 0..2 {
    for second in reverse 0..3 { rows[[first, second]] = [first, second, 0] }
  }

  rows
}

test "the last parent's value changes fastest, and the strides say so" {
  expect end_to_end(own_contexts(), two_by_three(), 3)
    == [0, 0, 0, 0, 1, 0, 0, 2, 0, 1, 0, 0, 1, 1, 0, 1, 2, 0]
  expect parents([7, 4], two_by_three(), 3)
    == [Parent { option: 4, stride: 3 }, Parent { option: 7, stride: 9 }]
}

test "of several gaps, the first is reported" {
  rows = own_contexts().filter((context, _) => context[1] != 2)
  expect end_to_end(rows, two_by_three(), 3) fails Gap { context: [0, 2] }
}
