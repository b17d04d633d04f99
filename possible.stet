// Works out which values each option could have on the way from a setting to a goal.
//
// It takes the options in order. The parents' possible values say which rows could ever apply. A
// value is possible if those rows let the option improve from its present value to that one, and
// from there to the goal's. That ignores when each row applies, so it may allow too many values,
// but never too few.

part proofs/possible

import ./chains { Chain, Flip, flipped, leads }
import ./network { Network, Node, Parent, Setting, row_start }

// Returns each option's possible values, or none if some option can't get to its goal.
pub fn possible_values(network: Network, setting: [Size], goal: [Size]) -> List<List<Size>>? {
  require setting.size == goal.size == network.nodes.size
  proved require network.has_setting(setting), network.has_setting(goal)
  claim if result is some(possible) {
    possible.size == setting.size and are_values(network, possible)
  }

  claim every chain: Chain {
    if leads(network, setting, chain.flips, goal) {
      result is some(possible) and stays_within(possible, setting, chain.flips)
    }
  }

  claim never panics

  var possible = List<List<Size>>()
  for option, node in network.nodes {
    starts = row_starts(network, option, possible)
    tiers = tiers_of(node, starts)
    values = values_between(tiers, tiers[goal[option]], tiers[setting[option]])
    proof next_option_is_covered(network, possible, starts, tiers, values, setting, goal)
    if values.is_empty() { return none }
    possible.push(values)
  }

  possible
}

// Whether the setting and the flips only use possible values, for the options covered so far.
pub spec fn stays_within(possible: [List<Size>], setting: [Int], chain: [Flip]) -> Bool {
  possible.size <= setting.size
    and (every option in 0..possible.size { is_possible(possible, option, setting[option]) })
    and every flip in chain {
      flip.option >= possible.size or is_possible(possible, flip.option, flip.to)
    }
}

// Whether each option that's covered so far has some possible values, and all are its own.
pub spec fn are_values(network: Network, possible: [List<Size>]) -> Bool {
  possible.size <= network.nodes.size and every option, values in possible {
    values.size > 0 and every value in values { value < network.nodes[option].value_count }
  }
}

pub spec fn is_possible(possible: [List<Size>], option: Int, value: Int) -> Bool {
  possible.get(option) is some(values) and has_number(values, value)
}

// Unlike `has` on a list of Sizes, this takes any number.
pub spec fn has_number(numbers: [Int], number: Int) -> Bool { numbers.has(number) }

// Returns where each of the option's rows starts, for the rows that the parents' values allow.
fn row_starts(network: Network, option: Size, possible: [List<Size>]) -> List<Size> {
  proved require option == possible.size < network.nodes.size, are_values(network, possible)
  claim has_every_row(network.nodes[option].parents, possible, result)
  claim are_starts(network.nodes[option], result)
  claim never panics

  // No row starts later than the one for the parents' highest values.
  node = network.nodes[option]
  spec highest = Setting { values: network.nodes.map(other => other.value_count - 1) }

  var starts: List<Size> = [0]
  for at, parent in node.parents {
    invariant starts.size > 0
    invariant every start in starts { start <= row_start(node.parents[..at], highest.values) }

    prove every value in possible[parent.option] {
      value * parent.stride <= highest.values[parent.option] * parent.stride
    }

    starts = with_parent(starts, possible[parent.option], parent.stride)
  }

  starts
}

// Each row so far becomes one row for each of the parent's values.
fn with_parent(starts: [Size], values: [Size], stride: Size) -> List<Size> {
  proved require every value in values {
    every start in starts { start + value * stride <= 1 << 56 }
  }

  claim has_every_sum(starts, values, stride, result)
  claim every sum in result {
    any value in values {
      any start in starts { sum == start + value * stride }
    }
  }

  claim never panics

  var sums = List<Size>()
  for value in values {
    for start in starts { sums.push(start + value * stride) }
  }

  sums
}

// Gives each value a tier, and the best tier has the lowest number. All of these rows agree on the
// order of the tiers, so an improvement never leads to a later one. Within a tier they disagree,
// and can lead from any value to any other.
fn tiers_of(node: Node, starts: [Size]) -> List<Size> {
  proved require are_starts(node, starts)
  claim result.size == node.value_count
  claim every start in starts { follows_tiers(node, start, result) }
  claim never panics

  // If two rows give a value different ranks, then those and the ranks between are in one tier.
  first = node.ranks[starts[0]..starts[0] + node.value_count]
  var joined_to = List.filled(node.value_count, Size(0))
  for at, start in starts {
    invariant every done in starts[..at] { joins_rows(node, first, done, first.size, joined_to) }

    for value, rank in node.ranks[start..start + node.value_count] {
      low = min(rank, first[value])
      joined_to[low] = max(joined_to[low], max(rank, first[value]))
    }
  }

  tier_at = merge_spans(joined_to)
  first.map(rank => tier_at[rank])
}

// Each position has a span, which goes from there to `ends[position]`. Spans that overlap are
// merged, and this returns where each position's merged span begins.
fn merge_spans(ends: [Size]) -> List<Size> {
  claim result.size == ends.size and are_merged(ends, result)

  var beginnings = List<Size>(), beginning = Size(0), end = Size(0)
  for at, own_end in ends {
    invariant beginnings.size == at and beginning <= at and are_merged(ends, beginnings)
    invariant every done in 0..at {
      beginnings[done] <= beginning
        and ends[done] <= end
        and (ends[done] < at or beginnings[done] == beginning)
    }

    if at > end { beginning = at }
    end = max(end, own_end)
    beginnings.push(beginning)
  }

  beginnings
}

fn values_between(tiers: [Size], best: Size, worst: Size) -> List<Size> {
  claim every value, tier in tiers {
    if best <= tier <= worst { has_number(result, value) }
  }

  claim every value in result { value < tiers.size }

  var values = List<Size>()
  for value, tier in tiers {
    if best <= tier <= worst { values.push(value) }
  }

  values
}
