import graph { Cycle, Graph }
import random

test "what an item needs is moved ahead of it, the lowest first" {
  expect needs_first([[], [4, 3], [], [], []]) == [0, 3, 4, 1, 2]
}

test "a circle leaves out the items that only lead to it" {
  expect needs_first([[1], [2], [3], [1]]) fails Circle { items: [1, 2, 3] }
}

test "of several circles, the first that's met from the lowest item is named" {
  expect needs_first([[], [4, 2], [3], [2], [5], [6, 4], []]) fails Circle { items: [4, 5] }
  expect needs_first([[3], [2], [1], [4], [3]]) fails Circle { items: [3, 4] }
}

test "there's a circle just if graph finds one, and otherwise each item follows its needs" (
  seed: u32,
) {
  var rng = random.new(seed)
  items = List.filled_by(rng.below(12), item => Size(item))
  needs = items.map(_ => rng.sample(items, items.size).filter(_ => rng.chance(0.12)))

  library = Graph.of_lists(needs.map(others => others.map(other => Int(other))))
  order = needs_first(needs) catch circle {
    // If there are several circles, the two needn't find the same one.
    expect library.reverse_toposort() fails Cycle { .. }
    for at, item in circle.items {
      expect needs[item].has(circle.items[(at + 1) % circle.items.size])
    }

    return
  }

  expect library.reverse_toposort() succeeds
  expect order.sorted() == items
  for at, item in order { expect needs[item].all(other => order[..at].has(other)) }
}
