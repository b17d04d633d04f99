import random

// Option 0 prefers 2 to 1 to 0. Option 1 prefers 1 when option 0 is 1, and otherwise 0.
fn pair() -> Network {
  Network.new([
    Node { value_count: 3, parents: [], ranks: [2, 1, 0] },
    Node { value_count: 2, parents: [Parent { option: 0, stride: 2 }], ranks: [0, 1, 1, 0, 0, 1] },
  ])
}

test "an option that would have to get worse rules the goal out" {
  expect possible_values(pair(), [1, 0], [0, 0]) is none
  expect possible_values(pair(), [2, 0], [2, 1]) is none
}

test "a value is possible only if there's a way back from it" {
  expect possible_values(pair(), [1, 0], [1, 0]) is some(values) and values == [[1], [0]]
}

test "a parent's values on the way open up their rows" {
  expect possible_values(pair(), [0, 0], [2, 0]) is some(values) and values == [[0, 1, 2], [0, 1]]
}

test "reaching a value may take the rows in any order" {
  // The second row improves 0 to 1, and then the first improves 1 to 2.
  node = Node { value_count: 3, parents: [], ranks: [0, 2, 1, 1, 0, 2] }
  expect tiers_of(node, [3]) == [1, 0, 2]
  expect tiers_of(node, [0, 3]) == [0, 0, 0]
}

// The proofs would let the tiers be too coarse, which would only waste a search's tries.
test "a value can be improved to just those in its own tier and in better ones" (seed: u32) {
  var rng = random.new(seed)
  values = List.filled_by(rng.between(1, 8), value => Size(value))
  var row = rng.sample(values, values.size)
  rows = List.filled_by(rng.between(1, 5), _ => {
    at = rng.below(row.size)
    row.swap(at, min(at + rng.below(3), row.size - 1))
    copy row
  })

  node = Node { value_count: values.size, parents: [], ranks: rows.flat_map(ranks => ranks) }
  tiers = tiers_of(node, List.filled_by(rows.size, at => Size(at * values.size)))
  for origin in values {
    var reached: List<Size> = [origin]
    for _ in values {
      reached =
        values.filter(to => reached.any(from => rows.any(ranks => ranks[to] <= ranks[from])))
    }

    expect reached == values.filter(to => tiers[to] <= tiers[origin])
  }
}
