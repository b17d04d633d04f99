// A depth-first search for a chain of single improvements.

import ./chains { Flip, extend_chain, flipped, leads, shorten_chain }
import ./moves
import ./network { Network }
import ./packing { pack }

pub type Outcome = found(chain: List<Flip>) | no_chain | out_of_budget

// Makes at most `budget` flips, including those that it takes back.
pub fn find_chain(network: Network, start: [Size], goal: [Size], budget: Size) -> Outcome {
  require start.size == goal.size == network.nodes.size
  claim if result is :found(chain) { leads(network, start, chain, goal) and chain.size <= budget }
  claim make_flip.calls.size <= budget
  claim if result is :out_of_budget { make_flip.calls.size == budget }
  claim terminates

  // Improvements never lead in a circle, so only the dead ends have to be remembered.
  var setting = copy start, chain = List<Flip>(), dead_ends = Set<List<Int>>(), tried = 0
  while setting != goal {
    invariant leads(network, start, chain, setting)
    invariant chain.size <= tried <= budget and make_flip.calls.size == tried
    decreases 2 * (budget - tried) + chain.size

    if next_flip(network, setting, goal, dead_ends) is some(flip) {
      if tried == budget { return :out_of_budget }
      tried += 1
      proof extend_chain(network, start, chain, setting, flip)
      make_flip(edit setting, edit chain, flip)
    } else {
      dead_ends.add(pack(network, setting))
      proof if chain.size > 0 { shorten_chain(network, start, chain, setting) }
      last = chain.pop() else return :no_chain
      setting[last.option] = last.from
    }
  }

  :found(chain)
}

fn make_flip(edit setting: [Size], edit chain: List<Flip>, flip: Flip) {
  setting[flip.option] = flip.to
  chain.push(flip)
}

// Returns the most promising flip that isn't known to lead to a dead end.
fn next_flip(network: Network, setting: [Size], goal: [Size], dead_ends: Set<List<Int>>) -> Flip? {
  for flip in moves.worth_trying(network, setting, goal) {
    var next = copy setting
    next[flip.option] = flip.to
    if not dead_ends.has(pack(network, next)) { return flip }
  }

  none
}
