// Chooses the improvements that a search tries next.

part proofs/moves

import graph { UnionFind }
import ./chains { Chain, Flip, flipped, improves, join_chains, leads, reaches }
import ./network { Network, Parent, row_start }
import ./possible { are_values, is_possible, possible_values, stays_within }

// Returns improvements of `setting`, the most promising first. If any chain leads to the goal, then
// one does that starts with one of these.
pub fn worth_trying(network: Network, setting: [Size], goal: [Size]) -> List<Flip> {
  require setting.size == goal.size == network.nodes.size, setting != goal
  proved require network.has_setting(setting),
    network.has_setting(goal),
    network.nodes.size <= 1 << 32
  claim every flip in result { improves(network, setting, flip) }
  claim if reaches(network, setting, goal) {
    any flip in result { reaches(network, flipped(setting, flip), goal) }
  }

  claim never panics

  possible = possible_values(network, setting, goal) else return []
  roles = roles_of(network, setting, goal, possible)
  if finishing_flip(network, setting, goal, roles) is some(flip) {
    prove every chain: Chain {
      if leads(network, setting, chain.flips, goal) {
        reaches(network, flipped(setting, flip), goal)
      }
    } by {
      leaf_can_go_first(network, possible, roles, setting, chain.flips, goal, flip)
    }

    return [flip]
  }

  // Groups can't affect each other, so it's enough to work on one at a time.
  groups = group_labels(network, roles)
  group = smallest_unfinished(groups, setting, goal)
  var flips = flips_in_group(network, setting, possible, groups, group)
  prove every chain: Chain {
    if leads(network, setting, chain.flips, goal) {
      any flip in flips { reaches(network, flipped(setting, flip), goal) }
    }
  } by {
    group_can_go_first(network, possible, roles, groups, group, setting, chain.flips, goal, flips)
  }

  // Finding a row goes over its parents, so that's done once, and not for each of its flips.
  rows = network.nodes.map(node => node.row(setting))
  flips.sort_by(flip => priority(rows[flip.option], goal[flip.option], flip))
  flips
}

type Role =
  // It has the goal's value, and either can't change or has no reason to.
  | settled
  // It has to change, and only settled options depend on it.
  | leaf
  // It may change, and an option that isn't settled depends on it.
  | needed

fn roles_of(network: Network, setting: [Size], goal: [Size], possible: [List<Size>]) -> List<Role> {
  require setting.size == goal.size == possible.size == network.nodes.size
  claim are_roles(network, possible, result, setting, goal)
  claim never panics

  var roles = List.filled_by(setting.size, option => if setting[option] == goal[option] {
    Role.settled
  } else {
    Role.leaf
  })

  for option, node in reverse network.nodes {
    if roles[option] is :settled { continue }
    for at, parent in node.parents {
      invariant every done in node.parents[..at] {
        roles[done.option] is :needed or possible[done.option].size <= 1
      }

      if possible[parent.option].size > 1 { roles[parent.option] = :needed }
    }
  }

  roles
}

// Finds a leaf that can go straight to the goal's value. That can't spoil anything, so there's no
// need to try anything else.
fn finishing_flip(network: Network, setting: [Size], goal: [Size], roles: [Role]) -> Flip? {
  require setting.size == goal.size == roles.size == network.nodes.size
  proved require network.has_setting(setting), network.has_setting(goal)
  claim if result is some(flip) {
    improves(network, setting, flip)
      and roles[flip.option] is :leaf
      and flip.to == goal[flip.option]
  }

  claim never panics

  for option, node in reverse network.nodes {
    if roles[option] is not :leaf { continue }
    (row, from, to) = (node.row(setting), setting[option], goal[option])
    if row[to] < row[from] { return Flip { option, from, to } }
  }

  none
}

// Gives the same label to options that are linked by dependencies, leaving out any that are
// settled.
fn group_labels(network: Network, roles: [Role]) -> List<Size> {
  require roles.size == network.nodes.size
  proved require network.nodes.size <= 1 << 32
  claim are_groups(network, roles, result)
  claim every group in result { group < result.size }
  claim never panics

  var groups = UnionFind.new()
  for option, node in network.nodes {
    if roles[option] is :settled { continue }
    for at, parent in node.parents {
      invariant every done in 0..option {
        has_joined(groups, roles, done, network.nodes[done].parents)
      }

      invariant has_joined(groups, roles, option, node.parents[..at])

      if roles[parent.option] is not :settled { _ = groups.union(option, parent.option) }
    }
  }

  groups.labels(roles.size)
}

// A small group is quick to finish or to rule out, so it shouldn't wait behind a large one.
fn smallest_unfinished(groups: [Size], setting: [Size], goal: [Size]) -> Size {
  require groups.size == setting.size == goal.size
  proved require setting != goal, every group in groups { group < groups.size }
  claim any option, group in groups { group == result and setting[option] != goal[option] }
  claim never panics

  var sizes = List.filled(groups.size, 0), unfinished = List<Size>()
  for option, group in groups {
    invariant unfinished.size > 0 or every done in 0..option { setting[done] == goal[done] }

    sizes[group] += 1
    if setting[option] != goal[option] { unfinished.push(group) }
  }

  unfinished.min_by(group => sizes[group]) else panic("the setting isn't the goal")
}

fn flips_in_group(
  network: Network,
  setting: [Size],
  possible: [List<Size>],
  groups: [Size],
  group: Size,
) -> List<Flip> {
  require setting.size == possible.size == groups.size == network.nodes.size
  proved require network.has_setting(setting), are_values(network, possible)
  claim every flip in result { improves(network, setting, flip) }
  claim has_flips_of_group(network, setting, possible, groups, group, result)
  claim never panics

  var flips = List<Flip>()
  for option, node in network.nodes {
    if groups[option] != group { continue }
    (row, from) = (node.row(setting), setting[option])
    for at, to in possible[option] {
      invariant has_flips_of_group(network, setting, possible, groups[..option], group, flips)
      invariant every done in possible[option][..at] {
        if improves(network, setting, Flip { option, from, to: done }) {
          flips.has(Flip { option, from, to: done })
        }
      }

      if row[to] < row[from] { flips.push(Flip { option, from, to }) }
    }
  }

  flips
}

// Flips toward the goal go first, which keeps chains short. Then come later options and smaller
// improvements, since those give up the least: a parent's flip may take away its children's
// chances.
fn priority(row: [Size], target: Size, flip: Flip) -> (Int, Int, Int) {
  added_distance = if flip.to == target { -1 } else if flip.from == target { 1 } else { 0 }
  (added_distance, -flip.option, -row[flip.to])
}
