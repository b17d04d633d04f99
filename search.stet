// A depth-first search for a chain of single improvements.

import ./chains { Flip, extend_chain, flipped, improves, leads, reaches, retract_chain }
import ./moves
import ./network { Network, Setting }
import ./packing {
  Place, are_places, one_word_changes, pack, packed, packing_tells_apart, places_in, repack,
  settings_are_packable,
}

pub type Outcome = found(chain: List<Flip>) | no_chain | out_of_budget

// Makes at most `budget` flips, including those that it takes back.
pub fn find_chain(network: Network, start: [Size], goal: [Size], budget: Int) -> Outcome {
  require start.size == goal.size == network.nodes.size
  proved require network.has_setting(start),
    network.has_setting(goal),
    network.nodes.size <= 1 << 32
  proved require budget >= 0
  claim if result is :found(chain) { leads(network, start, chain, goal) and chain.size <= budget }
  claim if result is :no_chain { not reaches(network, start, goal) }
  claim make_flip.calls.size <= budget
  claim if result is :out_of_budget { make_flip.calls.size == budget }
  claim terminates
  claim never panics

  places = places_in(network)

  // Improvements never lead in a circle, so only the dead ends have to be remembered.
  var setting = copy start, chain = List<Flip>(), dead_ends = Set<List<Int>>(), tried = 0
  while setting != goal {
    // The chain so far is valid.
    invariant leads(network, start, chain, setting)

    // Nothing that's been given up on could reach the goal.
    invariant network.has_setting(setting) and are_dead_ends(network, places, dead_ends, goal)
    invariant chain.size <= tried <= budget and make_flip.calls.size == tried
    decreases 2 * (budget - tried) + chain.size

    if next_flip(network, places, setting, goal, dead_ends) is some(flip) {
      if tried == budget { return :out_of_budget }
      tried += 1
      proof extend_chain(network, start, chain, setting, flip)
      make_flip(edit setting, edit chain, flip)
    } else {
      prove every other: Setting {
        if network.has_setting(other.values)
            and packed(places, other.values) == packed(places, setting) {
          other.values == setting
        }
      } by {
        packing_tells_apart(network, places, other.values, setting)
      }

      proof settings_are_packable(network, places, setting)
      dead_ends.add(pack(places, setting))
      proof if chain.size > 0 { retract_chain(network, start, chain, setting) }
      last = chain.pop() else return :no_chain
      setting[last.option] = last.from
    }
  }

  :found(chain)
}

fn make_flip(edit setting: [Size], edit chain: List<Flip>, flip: Flip) {
  proved require flip.option < setting.size

  setting[flip.option] = flip.to
  chain.push(flip)
}

// Returns the most promising flip that isn't known to lead to a dead end.
fn next_flip(
  network: Network,
  places: [Place],
  setting: [Size],
  goal: [Size],
  dead_ends: Set<List<Int>>,
) -> Flip? {
  require setting.size == goal.size == network.nodes.size, setting != goal
  proved require network.has_setting(setting), are_places(network, places)
  proved require are_dead_ends(network, places, dead_ends, goal)
  proved require network.has_setting(goal), network.nodes.size <= 1 << 32
  claim if result is some(flip) {
    improves(network, setting, flip)
  } else {
    not reaches(network, setting, goal)
  }

  claim never panics

  flips = moves.worth_trying(network, setting, goal)
  proof settings_are_packable(network, places, setting)
  var key = pack(places, setting)
  for at, flip in flips {
    invariant key == packed(places, setting)
    invariant every done in flips[..at] { not reaches(network, flipped(setting, done), goal) }

    // Most of the flips may be dead ends, so looking one up mustn't go over all of the options.
    proof settings_are_packable(network, places, flipped(setting, flip))
    proof one_word_changes(places, setting, flip.option, flip.to)
    repack(edit key, places[flip.option], flip.from, flip.to)
    if not dead_ends.has(key) { return flip }
    repack(edit key, places[flip.option], flip.to, flip.from)
  }

  none
}

spec fn are_dead_ends(
  network: Network,
  places: [Place],
  keys: Set<List<Int>>,
  goal: [Int],
) -> Bool {
  every key in keys {
    every setting: Setting {
      if network.has_setting(setting.values) and packed(places, setting.values) == key {
        not reaches(network, setting.values, goal)
      }
    }
  }
}
