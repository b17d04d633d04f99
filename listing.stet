// Puts a chain's flips in the order in which the user listed their tables.
//
// That order isn't always a chain, since a flip may only be an improvement before or after one of a
// parent's. And two flips of one option would be side by side, where one could always do for both.

import ./chains { Flip, is_legal, leads, outcome }
import ./network { Network }
import ./shortcuts { flip_counts, is_tight, replay }

// `positions` has the position of each option's table.
pub fn in_table_order(
  network: Network,
  positions: [Size],
  start: [Size],
  take chain: List<Flip>,
) -> List<Flip> {
  proved require network.allows(start), positions.size == start.size
  proved require is_legal(network, start, chain)

  if flip_counts(chain, start.size).all(count => count < 2) {
    var sorted = copy chain, setting = copy start
    sorted.sort_by_int(flip => positions[flip.option])
    if replay(network, List.filled(start.size, true), edit setting, sorted) { return sorted }
  }

  chain
}
