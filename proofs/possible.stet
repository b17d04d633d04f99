// Shows that no chain to the goal uses a value that `possible_values` leaves out.

part of possible

spec fn are_possible(possible: [List<Size>], parents: [Parent], setting: [Int]) -> Bool {
  every parent in parents {
    setting.get(parent.option) is some(value) and is_possible(possible, parent.option, value)
  }
}

spec fn has_every_row(parents: [Parent], possible: [List<Size>], starts: [Int]) -> Bool {
  every setting: Setting {
    if are_possible(possible, parents, setting.values) {
      starts.has(row_start(parents, setting.values))
    }
  }
}

// Whether there's some start, and a whole row at each.
spec fn are_starts(node: Node, starts: [Size]) -> Bool {
  starts.size > 0 and every start in starts { start + node.value_count <= node.ranks.size }
}

spec fn has_every_sum(starts: [Int], values: [Int], stride: Int, sums: [Int]) -> Bool {
  every value in values {
    every start in starts { sums.has(start + value * stride) }
  }
}

// Whether no improvement along this row leads to a later tier.
spec fn follows_tiers(node: Node, start: Int, tiers: [Int]) -> Bool {
  0 <= start and start + tiers.size <= node.ranks.size and every a in 0..tiers.size {
    every b in 0..tiers.size {
      if node.ranks[start + b] < node.ranks[start + a] { tiers[b] <= tiers[a] }
    }
  }
}

// Whether each of the first `count` values has its ranks in the two rows joined.
spec fn joins_rows(node: Node, first: [Int], start: Int, count: Int, joined_to: [Int]) -> Bool {
  0 <= start
    and count <= first.size
    and start + first.size <= node.ranks.size
    and every value in 0..count {
      joined_to.get(min(node.ranks[start + value], first[value])) is some(end)
        and end >= max(node.ranks[start + value], first[value])
    }
}

spec fn are_merged(ends: [Int], beginnings: [Int]) -> Bool {
  beginnings.size <= ends.size and every later in 0..beginnings.size {
    every earlier in 0..later {
      beginnings[earlier] <= beginnings[later]
        and (ends[earlier] < later or beginnings[earlier] == beginnings[later])
    }
  }
}

spec fn stays_between(tiers: [Int], best: Int, worst: Int, option: Int, chain: [Flip]) -> Bool {
  every flip in chain {
    if flip.option == option { tiers.get(flip.to) is some(tier) and best <= tier <= worst }
  }
}

// This is about the first option that `possible` doesn't have yet.
proof fn chain_stays_between(
  network: Network,
  possible: [List<Size>],
  starts: [Int],
  tiers: [Int],
  from: [Int],
  chain: [Flip],
  goal: [Int],
) {
  require possible.size < network.nodes.size, from.size == goal.size == network.nodes.size

  spec option = possible.size
  spec node = network.nodes[option]

  require leads(network, from, chain, goal), stays_within(possible, from, chain)
  require has_every_row(node.parents, possible, starts)
  require tiers.size == node.value_count,
    every start in starts { follows_tiers(node, start, tiers) }
  require 0 <= from[option] < tiers.size, 0 <= goal[option] < tiers.size

  claim tiers[goal[option]] <= tiers[from[option]]
  claim stays_between(tiers, tiers[goal[option]], tiers[from[option]], option, chain)

  if chain.first() is some(flip) {
    chain_stays_between(network, possible, starts, tiers, flipped(from, flip), chain[1..], goal)
  }
}

proof fn next_option_is_covered(
  network: Network,
  possible: [List<Size>],
  starts: [Int],
  tiers: [Int],
  values: List<Size>,
  from: [Int],
  goal: [Int],
) {
  require possible.size < network.nodes.size, from.size == goal.size == network.nodes.size

  spec option = possible.size
  spec node = network.nodes[option]

  require every chain: Chain {
    if leads(network, from, chain.flips, goal) { stays_within(possible, from, chain.flips) }
  }

  require has_every_row(node.parents, possible, starts)
  require tiers.size == node.value_count,
    every start in starts { follows_tiers(node, start, tiers) }
  require 0 <= from[option] < tiers.size, 0 <= goal[option] < tiers.size
  require every value, tier in tiers {
    if tiers[goal[option]] <= tier <= tiers[from[option]] { has_number(values, value) }
  }

  claim every chain: Chain {
    if leads(network, from, chain.flips, goal) {
      values.size > 0 and stays_within(possible + [values], from, chain.flips)
    }
  } by {
    chain_stays_between(network, possible, starts, tiers, from, chain.flips, goal)
  }
}
