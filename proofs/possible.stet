// Shows that no chain to the goal uses a value that `possible_values` leaves out.

part of possible

spec fn allows(possible: [List<Size>], parents: [Parent], setting: [Int]) -> Bool {
  every parent in parents {
    setting.get(parent.option) is some(value) and is_possible(possible, parent.option, value)
  }
}

spec fn has_every_row(parents: [Parent], possible: [List<Size>], starts: [Int]) -> Bool {
  every setting: Setting {
    if allows(possible, parents, setting.values) { starts.has(row_start(parents, setting.values)) }
  }
}

spec fn has_every_sum(starts: [Int], values: [Int], stride: Int, sums: [Int]) -> Bool {
  every value in values {
    every start in starts { sums.has(start + value * stride) }
  }
}

// Whether a move along this row from a marked value always ends on another.
spec fn is_closed(node: Node, start: Int, direction: Direction, marks: [Bool]) -> Bool {
  0 <= start and start + marks.size <= node.ranks.size and every a in 0..marks.size {
    every b in 0..marks.size {
      if marks[a]
          and direction.sign * node.ranks[start + b] < direction.sign * node.ranks[start + a] {
        marks[b]
      }
    }
  }
}

spec fn stays_marked(is_ahead: [Bool], is_behind: [Bool], option: Int, chain: [Flip]) -> Bool {
  every flip in chain {
    if flip.option == option {
      is_ahead.get(flip.to) == true and is_behind.get(flip.to) == true
    }
  }
}

// This is about the first option that `possible` doesn't have yet.
proof fn chain_stays_marked(
  network: Network,
  possible: [List<Size>],
  starts: [Int],
  is_ahead: [Bool],
  is_behind: [Bool],
  from: [Int],
  chain: [Flip],
  goal: [Int],
) {
  require possible.size < network.nodes.size, from.size == goal.size == network.nodes.size

  spec option = possible.size
  spec node = network.nodes[option]

  require leads(network, from, chain, goal), stays_within(possible, from, chain)
  require has_every_row(node.parents, possible, starts)
  require is_ahead.size == is_behind.size == node.value_count
  require every start in starts {
    is_closed(node, start, :better, is_ahead) and is_closed(node, start, :worse, is_behind)
  }

  require is_ahead.get(from[option]) == true, is_behind.get(goal[option]) == true

  claim is_ahead.get(goal[option]) == true and is_behind.get(from[option]) == true
  claim stays_marked(is_ahead, is_behind, option, chain)

  if chain.first() is some(flip) {
    chain_stays_marked(
      network,
      possible,
      starts,
      is_ahead,
      is_behind,
      flipped(from, flip),
      chain[1..],
      goal,
    )
  }
}

proof fn next_option_is_covered(
  network: Network,
  possible: [List<Size>],
  starts: [Int],
  is_ahead: [Bool],
  is_behind: [Bool],
  values: List<Size>,
  from: [Int],
  goal: [Int],
) {
  require possible.size < network.nodes.size, from.size == goal.size == network.nodes.size

  spec option = possible.size
  spec node = network.nodes[option]

  require every chain: Chain {
    if leads(network, from, chain.flips, goal) { stays_within(possible, from, chain.flips) }
  }

  require has_every_row(node.parents, possible, starts)
  require is_ahead.size == is_behind.size == node.value_count
  require every start in starts {
    is_closed(node, start, :better, is_ahead) and is_closed(node, start, :worse, is_behind)
  }

  require is_ahead.get(from[option]) == true, is_behind.get(goal[option]) == true
  require every value in 0..is_ahead.size {
    if is_ahead[value] and is_behind[value] { has_number(values, value) }
  }

  claim every chain: Chain {
    if leads(network, from, chain.flips, goal) {
      values.size > 0 and stays_within(possible + [values], from, chain.flips)
    }
  } by {
    chain_stays_marked(network, possible, starts, is_ahead, is_behind, from, chain.flips, goal)
  }
}
