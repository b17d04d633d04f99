// A depth-first search for a chain of single improvements.

import ./chains { Flip }
import ./moves
import ./network { Network }
import ./packing { pack }

pub type Outcome = found(chain: List<Flip>) | no_chain | out_of_budget

// Makes at most `budget` flips, including those that it takes back.
pub fn find_chain(network: Network, start: [Size], goal: [Size], budget: Size) -> Outcome {
  require start.size == goal.size == network.nodes.size

  // Improvements never lead in a circle, so only the dead ends have to be remembered.
  var setting = copy start, chain = List<Flip>(), dead_ends = Set<List<Int>>(), tried = 0
  while setting != goal {
    flips = moves.worth_trying(network, setting, goal)
    if flips.first_where(flip => not dead_ends.has(pack(network, with_flip(setting, flip))))
        is some(flip) {
      if tried == budget { return :out_of_budget }
      tried += 1
      setting[flip.option] = flip.to
      chain.push(flip)
    } else {
      dead_ends.add(pack(network, setting))
      last = chain.pop() else return :no_chain
      setting[last.option] = last.from
    }
  }

  :found(chain)
}

fn with_flip(setting: [Size], flip: Flip) -> List<Size> {
  var next = copy setting
  next[flip.option] = flip.to
  next
}
