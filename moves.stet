// Chooses the improvements that a search tries next.

import ./chains { Flip }
import ./network { Network }
import ./possible { possible_values }

// Returns improvements of `setting`, the most promising first. If any chain leads to the goal, then
// one does that starts with one of these.
pub fn worth_trying(network: Network, setting: [Size], goal: [Size]) -> List<Flip> {
  require setting.size == goal.size == network.nodes.size

  possible = possible_values(network, setting, goal) else return []
  var flips = List<Flip>()
  for option, node in network.nodes {
    (row, from) = (node.row(setting), setting[option])
    for to in possible[option] {
      if row[to] < row[from] { flips.push(Flip { option, from, to }) }
    }
  }

  flips.sort_by(flip => priority(network, setting, goal, flip))
  flips
}

// Flips toward the goal go first, which keeps chains short. Then come later options and smaller
// improvements, since those give up the least: a parent's flip may take away its children's
// chances.
fn priority(network: Network, setting: [Size], goal: [Size], flip: Flip) -> (Int, Int, Int) {
  target = goal[flip.option]
  added_distance = if flip.to == target { -1 } else if flip.from == target { 1 } else { 0 }
  (added_distance, -flip.option, -network.nodes[flip.option].row(setting)[flip.to])
}
