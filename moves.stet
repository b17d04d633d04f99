// Chooses the improvements that a search tries next.

import graph { UnionFind }
import ./chains { Flip, improves }
import ./network { Network }
import ./possible { possible_values }

// Returns improvements of `setting`, the most promising first. If any chain leads to the goal, then
// one does that starts with one of these.
pub fn worth_trying(network: Network, setting: [Size], goal: [Size]) -> List<Flip> {
  require setting.size == goal.size == network.nodes.size, setting != goal
  claim every flip in result { improves(network, setting, flip) }

  possible = possible_values(network, setting, goal) else return []
  roles = roles_of(network, setting, goal, possible)
  if finishing_flip(network, setting, goal, roles) is some(flip) { return [flip] }

  // Groups can't affect each other, so it's enough to work on one at a time.
  groups = group_labels(network, roles)
  group = smallest_unfinished(groups, setting, goal)
  var flips = List<Flip>()
  for option, node in network.nodes {
    if groups[option] != group { continue }
    (row, from) = (node.row(setting), setting[option])
    for to in possible[option] {
      if row[to] < row[from] { flips.push(Flip { option, from, to }) }
    }
  }

  flips.sort_by(flip => priority(network, setting, goal, flip))
  flips
}

type Role =
  // It has the goal's value, and either can't change or has no reason to.
  | settled
  // It has to change, and only settled options depend on it.
  | leaf
  // It may change, and an option that isn't settled depends on it.
  | needed

fn roles_of(network: Network, setting: [Size], goal: [Size], possible: [List<Size>]) -> List<Role> {
  var roles = List.filled_by(setting.size, option => if setting[option] == goal[option] {
    Role.settled
  } else {
    Role.leaf
  })

  for option, node in reverse network.nodes {
    if roles[option] is :settled { continue }
    for parent in node.parents {
      if possible[parent.option].size > 1 { roles[parent.option] = :needed }
    }
  }

  roles
}

// Finds a leaf that can go straight to the goal's value. That can't spoil anything, so there's no
// need to try anything else.
fn finishing_flip(network: Network, setting: [Size], goal: [Size], roles: [Role]) -> Flip? {
  for option, node in reverse network.nodes {
    if roles[option] is not :leaf { continue }
    (row, from, to) = (node.row(setting), setting[option], goal[option])
    if row[to] < row[from] { return Flip { option, from, to } }
  }

  none
}

// Gives the same label to options that are linked by dependencies, leaving out any that are
// settled.
fn group_labels(network: Network, roles: [Role]) -> List<Size> {
  var groups = UnionFind.new()
  for option, node in network.nodes {
    if roles[option] is :settled { continue }
    for parent in node.parents {
      if roles[parent.option] is not :settled { _ = groups.union(option, parent.option) }
    }
  }

  groups.labels(roles.size)
}

// A small group is quick to finish or to rule out, so it shouldn't wait behind a large one.
fn smallest_unfinished(groups: [Size], setting: [Size], goal: [Size]) -> Size {
  var sizes = List.filled(groups.size, 0), unfinished = List<Size>()
  for option, group in groups {
    sizes[group] += 1
    if setting[option] != goal[option] { unfinished.push(group) }
  }

  unfinished.min_by(group => sizes[group]) else panic("the setting isn't the goal")
}

// Flips toward the goal go first, which keeps chains short. Then come later options and smaller
// improvements, since those give up the least: a parent's flip may take away its children's
// chances.
fn priority(network: Network, setting: [Size], goal: [Size], flip: Flip) -> (Int, Int, Int) {
  target = goal[flip.option]
  added_distance = if flip.to == target { -1 } else if flip.from == target { 1 } else { 0 }
  (added_distance, -flip.option, -network.nodes[flip.option].row(setting)[flip.to])
}
