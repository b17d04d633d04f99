// Shows that any chain to the goal can be rearranged to start with a flip that's worth trying.

part of moves

spec fn are_roles(
  network: Network,
  possible: [List<Size>],
  roles: [Role],
  setting: [Int],
  goal: [Int],
) -> Bool {
  roles.size == possible.size == setting.size == goal.size == network.nodes.size
    and (every option, role in roles {
      if role is :settled { setting[option] == goal[option] }
    })
    and every option in 0..roles.size { has_needed_parents(network, possible, roles, option) }
}

spec fn has_needed_parents(
  network: Network,
  possible: [List<Size>],
  roles: [Role],
  option: Int,
) -> Bool {
  require roles.size == possible.size == network.nodes.size, 0 <= option < roles.size

  roles[option] is :settled or every parent in network.nodes[option].parents {
    roles[parent.option] is :needed or possible[parent.option].size <= 1
  }
}

spec fn are_groups(network: Network, roles: [Role], groups: [Int]) -> Bool {
  groups.size == roles.size == network.nodes.size and every option, node in network.nodes {
    every parent in node.parents {
      roles[option] is :settled
        or roles[parent.option] is :settled
        or groups[option] == groups[parent.option]
    }
  }
}

spec fn has_joined(groups: UnionFind, roles: [Role], option: Int, parents: [Parent]) -> Bool {
  every parent in parents {
    roles.get(option) is some(:settled)
      or roles.get(parent.option) is some(:settled)
      or groups.smallest_in_set(option) == groups.smallest_in_set(parent.option)
  }
}

spec fn has_flips_of_group(
  network: Network,
  setting: [Int],
  possible: [List<Size>],
  groups: [Int],
  group: Int,
  flips: [Flip],
) -> Bool {
  every flip: Flip {
    if groups.get(flip.option) == group
        and improves(network, setting, flip)
        and is_possible(possible, flip.option, flip.to) {
      flips.has(flip)
    }
  }
}

spec fn kept_flips(is_kept: [Bool], chain: [Flip]) -> [Flip] {
  claim every flip in result { chain.has(flip) and is_kept.get(flip.option) == true }

  flip = chain.first() else return []
  rest = kept_flips(is_kept, chain[1..])
  if is_kept.get(flip.option) == true { [flip] + rest } else { rest }
}

// The main step. If the kept options only depend on each other and on options that can't change,
// then their flips are a chain by themselves, whatever values the remaining options have.
proof fn keep_some_flips(
  network: Network,
  possible: [List<Size>],
  is_kept: [Bool],
  from: [Int],
  chain: [Flip],
  goal: [Int],
  start: [Int],
  end: [Int],
) {
  require is_kept.size
    == possible.size
    == from.size
    == goal.size
    == start.size
    == end.size
    == network.nodes.size
  require leads(network, from, chain, goal), stays_within(possible, from, chain)
  require every option, node in network.nodes {
    if is_kept[option] {
      start[option] == from[option]
        and end[option] == goal[option]
        and every parent in node.parents {
          start[parent.option] == from[parent.option]
            and (is_kept[parent.option] or possible[parent.option].size <= 1)
        }
    } else {
      end[option] == start[option]
    }
  }

  claim leads(network, start, kept_flips(is_kept, chain), end)

  if chain.first() is some(flip) {
    next = flipped(from, flip)
    if is_kept[flip.option] {
      parents = network.nodes[flip.option].parents
      prove row_start(parents, start) == row_start(parents, from)
      keep_some_flips(network, possible, is_kept, next, chain[1..], goal, flipped(start, flip), end)
    } else {
      keep_some_flips(network, possible, is_kept, next, chain[1..], goal, start, end)
    }
  }
}

proof fn leaf_can_go_first(
  network: Network,
  possible: [List<Size>],
  roles: [Role],
  setting: [Int],
  chain: [Flip],
  goal: [Int],
  flip: Flip,
) {
  require are_roles(network, possible, roles, setting, goal)
  require leads(network, setting, chain, goal), stays_within(possible, setting, chain)
  require improves(network, setting, flip),
    roles[flip.option] is :leaf,
    flip.to == goal[flip.option]
  claim reaches(network, flipped(setting, flip), goal)

  goal_is_possible(network, possible, setting, chain, goal)
  is_kept =
    range_list(0, roles.size).map(option => option != flip.option and roles[option] is not :settled)
  keep_some_flips(network, possible, is_kept, setting, chain, goal, flipped(setting, flip), goal)
}

proof fn goal_is_possible(
  network: Network,
  possible: [List<Size>],
  from: [Int],
  chain: [Flip],
  goal: [Int],
) {
  require leads(network, from, chain, goal), stays_within(possible, from, chain)
  claim stays_within(possible, goal, [])

  if chain.size > 0 {
    goal_is_possible(network, possible, flipped(from, chain[0]), chain[1..], goal)
  }
}

// The group's flips can all be made first, and then those of the other options that aren't settled.
proof fn group_can_go_first(
  network: Network,
  possible: [List<Size>],
  roles: [Role],
  groups: [Int],
  group: Int,
  setting: [Int],
  chain: [Flip],
  goal: [Int],
  flips: [Flip],
) {
  require are_roles(network, possible, roles, setting, goal), are_groups(network, roles, groups)
  require leads(network, setting, chain, goal), stays_within(possible, setting, chain)
  require any option, label in groups { label == group and setting[option] != goal[option] }
  require has_flips_of_group(network, setting, possible, groups, group, flips)
  claim any flip in flips { reaches(network, flipped(setting, flip), goal) }

  options = range_list(0, roles.size)
  is_inside = options.map(option => roles[option] is not :settled and groups[option] == group)
  is_outside = options.map(option => roles[option] is not :settled and groups[option] != group)
  middle = options.map(option => if is_inside[option] { goal[option] } else { setting[option] })
  keep_some_flips(network, possible, is_inside, setting, chain, goal, setting, middle)
  keep_some_flips(network, possible, is_outside, setting, chain, goal, middle, goal)

  (inside, outside) = (kept_flips(is_inside, chain), kept_flips(is_outside, chain))
  join_chains(network, flipped(setting, inside[0]), inside[1..], middle, outside, goal)
}
