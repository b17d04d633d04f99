// An order of all settings that agrees with the tables and takes no search.
//
// An improvement lowers its own option's rank, and can only raise the ranks of later options. So if
// settings are compared by their ranks, from the first option on, every chain leads one way.

part proofs/ordering

import ./chains { Chain, Flip, beats, flipped, leads }
import ./network { Network, row_start }

// Returns the positions of the settings, best first. Equal settings keep their order.
pub fn best_first(network: Network, settings: [List<Size>]) -> List<Int> {
  require every setting in settings { setting.size == network.nodes.size }
  proved require every setting in settings { network.has_setting(setting) }
  claim is_permutation(result, range_list(0, settings.size))
  claim every later in 0..result.size {
    every earlier in 0..later {
      not beats(network, settings[result[later]], settings[result[earlier]])
    }
  }

  claim every later in 0..result.size {
    every earlier in 0..later {
      not precedes(network, settings[result[later]], settings[result[earlier]])
    }
  }

  claim every position in result { 0 <= position < settings.size }
  claim never panics

  keys = settings.map(setting => ranks(network, setting))
  positions = lowest_first(keys)
  prove every later in 0..positions.size {
    every earlier in 0..later {
      not precedes(network, settings[positions[later]], settings[positions[earlier]])
        and not beats(network, settings[positions[later]], settings[positions[earlier]])
    }
  } by {
    (a, b) = (positions[later], positions[earlier])
    winner_precedes(network, settings[a], settings[b])
    ranks_follow_precedence(network, settings[a], settings[b], keys[a], keys[b])
  }

  positions
}

fn lowest_first(keys: [List<Size>]) -> List<Int> {
  claim is_permutation(result, range_list(0, keys.size))
  claim every position in result { 0 <= position < keys.size }
  claim every later in 0..result.size {
    every earlier in 0..later { not (keys[result[later]][..] < keys[result[earlier]][..]) }
  }

  claim never panics

  var positions = List.filled_by(keys.size, position => position)
  positions.sort_by(position => keys[position][..])
  positions
}

// Says which of two settings could beat the other, since only the one that comes first can.
pub fn comes_first(network: Network, a: [Size], b: [Size]) -> Bool {
  require a.size == b.size == network.nodes.size
  proved require network.has_setting(a), network.has_setting(b)
  claim if result { not beats(network, b, a) } else { not beats(network, a, b) }

  (a_ranks, b_ranks) = (ranks(network, a), ranks(network, b))
  proof {
    winner_precedes(network, a, b)
    winner_precedes(network, b, a)
  }

  a_ranks < b_ranks
}

// Returns the rank of each option's value in its own context.
fn ranks(network: Network, setting: [Size]) -> List<Size> {
  require setting.size == network.nodes.size
  proved require network.has_setting(setting)
  claim are_ranks(network, setting, result)
  claim never panics

  List.filled_by(setting.size, option => network.nodes[option].row(setting)[setting[option]])
}

spec fn are_ranks(network: Network, setting: [Int], key: [Int]) -> Bool {
  key.size == setting.size == network.nodes.size
    and every option, rank in key { rank == network.nodes[option].rank(setting, setting[option]) }
}

// Whether the settings agree before this option, and its table prefers the value in `a`.
pub spec fn wins_at(network: Network, a: [Int], b: [Int], option: Int) -> Bool {
  a.size == b.size == network.nodes.size
    and 0 <= option < a.size
    and (every earlier in 0..option { a[earlier] == b[earlier] })
    and network.nodes[option].rank(a, a[option]) < network.nodes[option].rank(b, b[option])
}

// Whether `a` has the preferred value at the first option where the two differ.
pub spec fn precedes(network: Network, a: [Int], b: [Int]) -> Bool {
  any option in 0..a.size { wins_at(network, a, b, option) }
}
