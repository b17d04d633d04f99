// Works out which values each option could have on the way from a setting to a goal.
//
// It takes the options in order. The parents' possible values say which rows could ever apply. A
// value is possible if those rows let the option improve from its present value to that one, and
// from there to the goal's. That ignores when each row applies, so it may allow too many values,
// but never too few.

part proofs/possible

import ./chains { Chain, Flip, flipped, leads }
import ./network { Network, Node, Parent, Setting, row_start }

// Returns each option's possible values, or none if some option can't get to its goal.
pub fn possible_values(network: Network, setting: [Size], goal: [Size]) -> List<List<Size>>? {
  require setting.size == goal.size == network.nodes.size
  claim if result is some(possible) { possible.size == setting.size }
  claim every chain: Chain {
    if leads(network, setting, chain.flips, goal) {
      result is some(possible) and stays_within(possible, setting, chain.flips)
    }
  }

  var possible = List<List<Size>>()
  for option, node in network.nodes {
    starts = row_starts(node, possible)
    is_ahead = reachable(node, starts, setting[option], :better)
    is_behind = reachable(node, starts, goal[option], :worse)
    values = marked_in_both(is_ahead, is_behind)
    proof next_option_is_covered(
      network, possible, starts, is_ahead, is_behind, values, setting, goal,
    )
    if values.is_empty() { return none }
    possible.push(values)
  }

  possible
}

// Whether the setting and the flips only use possible values, for the options covered so far.
pub spec fn stays_within(possible: [List<Size>], setting: [Int], chain: [Flip]) -> Bool {
  possible.size <= setting.size
    and (every option in 0..possible.size { is_possible(possible, option, setting[option]) })
    and every flip in chain {
      flip.option >= possible.size or is_possible(possible, flip.option, flip.to)
    }
}

pub spec fn is_possible(possible: [List<Size>], option: Int, value: Int) -> Bool {
  possible.get(option) is some(values) and has_number(values, value)
}

// Unlike `has` on a list of Sizes, this takes any number.
pub spec fn has_number(numbers: [Int], number: Int) -> Bool { numbers.has(number) }

// Returns where each row starts in `node.ranks`, for the rows that the parents' values allow.
fn row_starts(node: Node, possible: [List<Size>]) -> List<Size> {
  claim has_every_row(node.parents, possible, result)

  var starts: List<Size> = [0]
  for parent in node.parents {
    starts = with_parent(starts, possible[parent.option], parent.stride)
  }

  starts
}

// Each row so far becomes one row for each of the parent's values.
fn with_parent(starts: [Size], values: [Size], stride: Size) -> List<Size> {
  claim has_every_sum(starts, values, stride, result)

  var sums = List<Size>()
  for value in values {
    for start in starts { sums.push(start + value * stride) }
  }

  sums
}

table Direction | sign: Int {
  better        | 1
  worse         | -1
}

// Marks `origin`, and each value that it can get to by moving one way through any of these rows.
fn reachable(node: Node, starts: [Size], origin: Size, direction: Direction) -> List<Bool> {
  claim origin < result.size == node.value_count and result[origin]
  claim every start in starts { is_closed(node, start, direction, result) }

  var is_reached = List.filled(node.value_count, false)
  is_reached[origin] = true
  loop {
    decreases is_reached.count(mark => not mark)

    spec unreached = is_reached.count(mark => not mark)
    var has_grown = false
    for start in starts {
      invariant is_reached.count(mark => not mark)
        <= if has_grown { unreached - 1 } else { unreached }

      if spread(node.ranks[start..start + node.value_count], direction, edit is_reached) {
        has_grown = true
      }
    }

    if not has_grown { return is_reached }
  }
}

// Marks each value that's further along the row than some marked one, and says if any were new.
fn spread(row: [Size], direction: Direction, edit is_reached: [Bool]) -> Bool {
  require is_reached.size == row.size
  claim is_reached.size == old is_reached.size and every value, was in old is_reached {
    if was { is_reached[value] }
  }

  claim if not result {
    every a in 0..row.size {
      every b in 0..row.size {
        if is_reached[a] and direction.sign * row[b] < direction.sign * row[a] { is_reached[b] }
      }
    }
  }

  claim if result {
    is_reached.count(mark => not mark) < (old is_reached).count(mark => not mark)
  } else {
    is_reached == old is_reached
  }

  var rearmost = Int.min_value(), has_grown = false
  for value, rank in row {
    invariant every done in 0..value {
      if is_reached[done] { direction.sign * row[done] <= rearmost }
    }

    if is_reached[value] { rearmost = max(rearmost, direction.sign * rank) }
  }

  for value, rank in row {
    if direction.sign * rank < rearmost and not is_reached[value] {
      is_reached[value] = true
      has_grown = true
    }
  }

  has_grown
}

fn marked_in_both(a: [Bool], b: [Bool]) -> List<Size> {
  require a.size == b.size
  claim every value in 0..a.size {
    if a[value] and b[value] { has_number(result, value) }
  }

  var values = List<Size>()
  for value in 0..a.size {
    if a[value] and b[value] { values.push(value) }
  }

  values
}
