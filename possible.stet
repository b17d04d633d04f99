// Works out which values each option could have on the way from a setting to a goal.
//
// It takes the options in order. The parents' possible values say which rows could ever apply. A
// value is possible if those rows let the option improve from its present value to that one, and
// from there to the goal's. That ignores when each row applies, so it may allow too many values,
// but never too few.

import ./network { Network, Node }

// Returns each option's possible values, or none if some option can't get to its goal.
pub fn possible_values(network: Network, setting: [Size], goal: [Size]) -> List<List<Size>>? {
  require setting.size == goal.size == network.nodes.size

  var possible = List<List<Size>>()
  for option, node in network.nodes {
    starts = row_starts(node, possible)
    is_ahead = reachable(node, starts, setting[option], :better)
    if not is_ahead[goal[option]] { return none }

    is_behind = reachable(node, starts, goal[option], :worse)
    var values = List<Size>()
    for value in 0..node.value_count {
      if is_ahead[value] and is_behind[value] { values.push(value) }
    }

    possible.push(values)
  }

  possible
}

// Returns where each row starts in `node.ranks`, for the rows that the parents' values allow.
fn row_starts(node: Node, possible: [List<Size>]) -> List<Size> {
  var starts: List<Size> = [0]
  for parent in node.parents {
    var longer = List<Size>()
    for start in starts {
      for value in possible[parent.option] { longer.push(start + value * parent.stride) }
    }

    starts = longer
  }

  starts
}

table Direction | sign: Int {
  better        | 1
  worse         | -1
}

// Marks `origin`, and each value that it can get to by moving one way through any of these rows.
fn reachable(node: Node, starts: [Size], origin: Size, direction: Direction) -> List<Bool> {
  var is_reached = List.filled(node.value_count, false)
  is_reached[origin] = true
  loop {
    decreases is_reached.count(mark => not mark)

    spec unreached = is_reached.count(mark => not mark)
    var has_grown = false
    for start in starts {
      invariant is_reached.count(mark => not mark)
        <= if has_grown { unreached - 1 } else { unreached }

      if spread(node.ranks[start..start + node.value_count], direction, edit is_reached) {
        has_grown = true
      }
    }

    if not has_grown { return is_reached }
  }
}

// Marks each value that's further along the row than some marked one, and says if any were new.
fn spread(row: [Size], direction: Direction, edit is_reached: [Bool]) -> Bool {
  claim if result {
    is_reached.count(mark => not mark) < (old is_reached).count(mark => not mark)
  } else {
    is_reached == old is_reached
  }

  var rearmost = Int.min_value(), has_grown = false
  for value, rank in row {
    if is_reached[value] { rearmost = max(rearmost, direction.sign * rank) }
  }

  for value, rank in row {
    if direction.sign * rank < rearmost and not is_reached[value] {
      is_reached[value] = true
      has_grown = true
    }
  }

  has_grown
}
