// Shows that a swap leaves a chain with the same flips and no shortcut, and that the swaps end.

part of listing

// Whether each option has the same flips in both, in the same order.
pub spec fn has_same_flips(a: [Flip], b: [Flip]) -> Bool {
  a.size == b.size and every option: Int {
    a.filter(flip => flip.option == option) == b.filter(flip => flip.option == option)
  }
}

// Whether each flip's table is listed later than that of the flip before it.
pub spec fn is_rising(positions: [Size], flips: [Flip]) -> Bool {
  every at in 1..flips.size {
    position_of(positions, flips[at - 1]) < position_of(positions, flips[at])
  }
}

spec fn position_of(positions: [Size], flip: Flip) -> Int { positions.get(flip.option) else 0 }

// Whether the flips are in rising order, if they'd be a chain in that order.
pub spec fn is_sorted_if_possible(
  network: Network,
  positions: [Size],
  start: [Int],
  flips: [Flip],
) -> Bool {
  every other: Chain {
    if is_permutation(other.flips, flips)
        and is_rising(positions, other.flips)
        and is_legal(network, start, other.flips) {
      flips == other.flips
    }
  }
}

// The setting in which the flip at `at` is made.
spec fn setting_at(start: [Int], chain: [Flip], at: Int) -> [Int] {
  require 0 <= at <= chain.size

  outcome(start, chain[..at])
}

spec fn swapped(chain: [Flip], at: Int) -> [Flip] {
  require 0 < at < chain.size

  chain.with_item_at(at - 1, chain[at]).with_item_at(at, chain[at - 1])
}

// Whether the flip's table would prefer its new value, if the option had this one.
spec fn prefers_if(network: Network, setting: [Int], flip: Flip, option: Int, value: Int) -> Bool {
  0 <= option < setting.size
    and network.nodes.get(flip.option) is some(node)
    and node.rank(setting.with_item_at(option, value), flip.to)
      < node.rank(setting.with_item_at(option, value), flip.from)
}

spec fn is_parent(network: Network, option: Int, child: Int) -> Bool {
  network.nodes.get(child) is some(node) and any parent in node.parents { parent.option == option }
}

proof fn only_parents_matter(network: Network, a: [Int], b: [Int], option: Int) {
  require a.size == b.size == network.nodes.size, 0 <= option < a.size
  claim if every other in 0..a.size {
    a[other] == b[other] or not is_parent(network, other, option)
  } {
    row_start(network.nodes[option].parents, a) == row_start(network.nodes[option].parents, b)
  }
}

proof fn setting_moves_on(start: [Int], chain: [Flip], from: Int, to: Int) {
  require 0 <= from <= to <= chain.size
  claim setting_at(start, chain, to) == outcome(setting_at(start, chain, from), chain[from..to])
}

proof fn part_is_legal(network: Network, start: [Int], chain: [Flip], from: Int, to: Int) {
  require network.has_setting(start), is_legal(network, start, chain), 0 <= from <= to <= chain.size
  claim network.has_setting(setting_at(start, chain, from))
  claim leads(
    network,
    setting_at(start, chain, from),
    chain[from..to],
    setting_at(start, chain, to),
  )
  claim is_legal(network, setting_at(start, chain, from), chain[from..to])

  split_chain(network, start, chain[..to], chain[to..], outcome(start, chain))
  split_chain(network, start, chain[..from], chain[from..to], setting_at(start, chain, to))
  stays_in_range(network, start, chain[..from], setting_at(start, chain, from))
  setting_moves_on(start, chain, from, to)
}

proof fn flip_is_legal(network: Network, start: [Int], chain: [Flip], at: Int) {
  require network.has_setting(start), is_legal(network, start, chain), 0 <= at < chain.size

  spec (before, after) = (setting_at(start, chain, at), setting_at(start, chain, at + 1))
  claim improves(network, before, chain[at]) and after == flipped(before, chain[at])
  claim network.has_setting(before) and network.has_setting(after)

  part_is_legal(network, start, chain, at, at + 1)
}

// A swap only changes the setting between its two flips.
proof fn swap_keeps_setting(start: [Int], chain: [Flip], at: Int, other: Int) {
  require 0 < at < chain.size, chain[at - 1].option != chain[at].option, 0 <= other <= chain.size
  claim setting_at(start, swapped(chain, at), other)
    == if other == at {
      flipped(setting_at(start, chain, at - 1), chain[at])
    } else {
      setting_at(start, chain, other)
    }

  after = swapped(chain, at)
  if other >= at {
    setting_moves_on(start, after, at - 1, at)
    setting_moves_on(start, after, at, at + 1)
    setting_moves_on(start, chain, at - 1, at)
    setting_moves_on(start, chain, at, at + 1)
    prove setting_at(start, after, at) == flipped(setting_at(start, chain, at - 1), chain[at])
    prove setting_at(start, chain, at + 1) == flipped(setting_at(start, chain, at), chain[at])
    prove setting_at(start, after, at + 1) == setting_at(start, chain, at + 1)
    if other > at {
      setting_moves_on(start, after, at + 1, other)
      setting_moves_on(start, chain, at + 1, other)
    }
  }
}

// Whether both flips are still improvements if they're swapped. `setting` is between them.
spec fn can_pass(network: Network, setting: [Int], a: Flip, b: Flip) -> Bool {
  a.option != b.option
    and (not is_parent(network, a.option, b.option)
      or prefers_if(network, setting, b, a.option, a.from))
    and (not is_parent(network, b.option, a.option)
      or prefers_if(network, setting, a, b.option, b.to))
}

proof fn swap_is_legal(network: Network, start: [Int], chain: [Flip], at: Int) {
  require network.has_setting(start), is_legal(network, start, chain), 0 < at < chain.size
  require can_pass(network, setting_at(start, chain, at), chain[at - 1], chain[at])
  claim leads(network, start, swapped(chain, at), outcome(start, chain))
  claim outcome(start, swapped(chain, at)) == outcome(start, chain)

  (a, b, goal) = (chain[at - 1], chain[at], outcome(start, chain))
  (before, between) = (setting_at(start, chain, at - 1), setting_at(start, chain, at))
  after = setting_at(start, chain, at + 1)
  flip_is_legal(network, start, chain, at - 1)
  flip_is_legal(network, start, chain, at)
  prove before == between.with_item_at(a.option, a.from)
  only_parents_matter(network, before, between, b.option)
  prove improves(network, before, b)
  only_parents_matter(network, flipped(before, b), before, a.option)
  only_parents_matter(network, flipped(before, b), after, a.option)
  prove improves(network, flipped(before, b), a)
  prove flipped(flipped(before, b), a) == after

  part_is_legal(network, start, chain, 0, at - 1)
  part_is_legal(network, start, chain, at + 1, chain.size)
  head = chain[..at - 1]
  extend_chain(network, start, head, before, b)
  join_chains(network, start, head + [b] + [a], after, chain[at + 1..], goal)
  ends_at_outcome(network, start, swapped(chain, at), goal)
}

proof fn swap_keeps_flips(chain: [Flip], at: Int) {
  require 0 < at < chain.size, chain[at - 1].option != chain[at].option
  claim has_same_flips(swapped(chain, at), chain) and is_permutation(swapped(chain, at), chain)

  (head, tail) = (chain[..at - 1], chain[at + 1..])
  (a, b) = (chain[at - 1], chain[at])
  prove chain == head + [a, b] + tail
  prove swapped(chain, at) == head + [b, a] + tail
  prove every option: Int {
    swapped(chain, at).filter(flip => flip.option == option)
      == chain.filter(flip => flip.option == option)
  } by {
    filter_join(head + [b, a], tail, flip => flip.option == option)
    filter_join(head, [a, b], flip => flip.option == option)
    filter_join(head, [b, a], flip => flip.option == option)
  }
}

// Each flip's table position, times the number of flips from it to the end.
spec fn disorder(positions: [Size], chain: [Flip]) -> Int {
  claim result >= 0

  flip = chain.first() else return 0
  chain.size * position_of(positions, flip) + disorder(positions, chain[1..])
}

proof fn swap_lowers_disorder(positions: [Size], chain: [Flip], at: Int) {
  require 0 < at < chain.size
  require position_of(positions, chain[at]) < position_of(positions, chain[at - 1])
  claim disorder(positions, swapped(chain, at)) < disorder(positions, chain)

  if at > 1 { swap_lowers_disorder(positions, chain[1..], at - 1) }
}

// Whether `now` is a chain with the flips of `earlier` and no shortcut, which leads to the same
// place.
spec fn is_rearranged(network: Network, start: [Int], earlier: [Flip], now: [Flip]) -> Bool {
  is_legal(network, start, now)
    and outcome(start, now) == outcome(start, earlier)
    and is_permutation(now, earlier)
    and has_same_flips(now, earlier)
    and is_all_tight(network, start, now)
    and every flip in now { is_in_range(network, flip) }
}

// An option ends with the value from the last of its own flips.
proof fn last_flip_decides(start: [Int], chain: [Flip], option: Int) {
  require 0 <= option < start.size
  claim outcome(start, chain)[option]
    == if chain.filter(flip => flip.option == option).last() is some(last) {
      last.to
    } else {
      start[option]
    }

  if chain.size > 0 {
    last_flip_decides(flipped(start, chain[0]), chain[1..], option)
  }
}

// If no option has two flips, then their order makes no difference to where they lead.
proof fn single_flips_commute(start: [Int], chain: [Flip], other: [Flip]) {
  require is_permutation(other, chain), every flip in chain { flip.option < start.size }
  require every option in 0..start.size { chain.count(flip => flip.option == option) < 2 }
  claim has_same_flips(other, chain) and outcome(start, other) == outcome(start, chain)

  prove every option: Int {
    other.filter(flip => flip.option == option) == chain.filter(flip => flip.option == option)
  } by {
    permutation_filter(other, chain, flip => flip.option == option)
  }

  prove every option in 0..start.size {
    outcome(start, other)[option] == outcome(start, chain)[option]
  } by {
    last_flip_decides(start, chain, option)
    last_flip_decides(start, other, option)
  }
}

proof fn rising_has_no_repeat(positions: [Size], flips: [Flip], option: Int) {
  require is_rising(positions, flips)
  claim flips.count(flip => flip.option == option) < 2
  claim every flip in flips {
    position_of(positions, flips[0]) <= position_of(positions, flip)
  }

  if flips.size > 0 { rising_has_no_repeat(positions, flips[1..], option) }
}

proof fn rising_flips_are_single(positions: [Size], chain: [Flip]) {
  claim every other: Chain {
    every option in 0..positions.size {
      if is_permutation(other.flips, chain) and is_rising(positions, other.flips) {
        chain.count(flip => flip.option == option) < 2
      }
    }
  } by {
    rising_has_no_repeat(positions, other.flips, option)
  }
}

proof fn only_one_order_rises(positions: [Size], sorted: [Flip]) {
  require sorted.sorted((a, b) => position_of(positions, a) < position_of(positions, b))
  claim every other: Chain {
    if is_permutation(other.flips, sorted) and is_rising(positions, other.flips) {
      sorted == other.flips
    }
  }
}

// Whether no pair of any option has a shortcut.
spec fn is_all_tight(network: Network, start: [Int], chain: [Flip]) -> Bool {
  every option in 0..network.nodes.size { is_tight(network, start, chain, option) }
}

spec fn are_counts(counts: [Int], chain: [Flip]) -> Bool {
  every option, count in counts { count == chain.filter(flip => flip.option == option).size }
}

proof fn single_flip_is_tight(network: Network, start: [Int], chain: [Flip], option: Int) {
  require chain.filter(flip => flip.option == option).size < 2
  claim is_tight(network, start, chain, option)
}

// Whether each flip from `from` up to `to` would be an improvement if the option had this value.
spec fn all_hold_if(
  network: Network,
  start: [Int],
  chain: [Flip],
  from: Int,
  to: Int,
  option: Int,
  value: Int,
) -> Bool {
  0 <= from and to <= chain.size and every at in from..to {
    prefers_if(network, setting_at(start, chain, at), chain[at], option, value)
  }
}

proof fn legal_if_all_hold(
  network: Network,
  start: [Int],
  chain: [Flip],
  from: Int,
  to: Int,
  option: Int,
  value: Int,
) {
  require network.has_setting(start), is_legal(network, start, chain), 0 <= from <= to <= chain.size
  require 0 <= option < start.size, every at in from..to { chain[at].option != option }
  decreases to - from

  spec before = setting_at(start, chain, from).with_item_at(option, value)
  claim is_legal(network, before, chain[from..to])
    == all_hold_if(network, start, chain, from, to, option, value)
  claim outcome(before, chain[from..to]) == setting_at(start, chain, to).with_item_at(option, value)

  if from < to {
    flip_is_legal(network, start, chain, from)
    legal_if_all_hold(network, start, chain, from + 1, to, option, value)
  }
}

// Like `has_shortcut`, but it asks about each flip in its own setting, which a swap seldom changes.
spec fn has_shortcut_at(
  network: Network,
  start: [Int],
  chain: [Flip],
  first: Int,
  last: Int,
) -> Bool {
  require 0 <= first < last < chain.size

  (option, from, to) = (chain[first].option, chain[first].from, chain[last].to)
  direct = Flip { option, from, to }
  (prefers_if(network, setting_at(start, chain, first), direct, option, from)
      and all_hold_if(network, start, chain, first + 1, last, option, to))
    or ((from == to or prefers_if(network, setting_at(start, chain, last), direct, option, from))
      and all_hold_if(network, start, chain, first + 1, last, option, from))
}

proof fn shortcuts_agree(network: Network, start: [Int], chain: [Flip], first: Int, last: Int) {
  require network.has_setting(start), is_legal(network, start, chain), is_pair(chain, first, last)
  claim has_shortcut(network, setting_at(start, chain, first), chain[first..last + 1])
    == has_shortcut_at(network, start, chain, first, last)

  (option, from, to) = (chain[first].option, chain[first].from, chain[last].to)
  (direct, between) = (Flip { option, from, to }, chain[first + 1..last])
  (before, next) = (setting_at(start, chain, first), setting_at(start, chain, first + 1))
  flip_is_legal(network, start, chain, first)
  flip_is_legal(network, start, chain, last)
  legal_if_all_hold(network, start, chain, first + 1, last, option, from)
  legal_if_all_hold(network, start, chain, first + 1, last, option, to)
  prove before == next.with_item_at(option, from) and before == before.with_item_at(option, from)
  last_flip_is_legal(network, before, between, direct)
}

proof fn last_flip_is_legal(network: Network, start: [Int], head: [Flip], last: Flip) {
  claim is_legal(network, start, head + [last])
    == (is_legal(network, start, head) and improves(network, outcome(start, head), last))

  if head.size > 0 {
    last_flip_is_legal(network, flipped(start, head[0]), head[1..], last)
  }
}

// Where the flip at `position` is once it's swapped, or was before.
spec fn moved(position: Int, at: Int) -> Int {
  if position == at { at - 1 } else if position == at - 1 { at } else { position }
}

// Whether the swap takes the flip at `position` past one of a parent's.
spec fn passes_parent(network: Network, chain: [Flip], at: Int, position: Int) -> Bool {
  require 0 < at < chain.size

  at - 1 <= position <= at
    and is_parent(network, chain[moved(position, at)].option, chain[position].option)
}

// Otherwise its table has the same row as before the swap, whatever value one option is given.
proof fn swap_keeps_row(
  network: Network,
  start: [Int],
  chain: [Flip],
  at: Int,
  position: Int,
  flip: Flip,
  option: Int,
  value: Int,
) {
  require network.has_setting(start), is_legal(network, start, chain), 0 <= option < start.size
  require 0 < at < chain.size, chain[at - 1].option != chain[at].option
  require 0 <= position < chain.size, flip.option == chain[position].option

  spec before = setting_at(start, chain, position)
  spec after = setting_at(start, swapped(chain, at), moved(position, at))
  claim passes_parent(network, chain, at, position)
    or prefers_if(network, before, flip, option, value)
      == prefers_if(network, after, flip, option, value)

  swap_keeps_setting(start, chain, at, moved(position, at))
  flip_is_legal(network, start, chain, at - 1)
}

proof fn only_children_mind(
  network: Network,
  start: [Int],
  chain: [Flip],
  at: Int,
  option: Int,
  value: Int,
) {
  require network.has_setting(start), is_legal(network, start, chain), 0 <= at < chain.size
  require 0 <= option < start.size
  claim is_parent(network, option, chain[at].option)
    or prefers_if(network, setting_at(start, chain, at), chain[at], option, value)
}

// What `opens_shortcut` finds when it returns false.
spec fn stays_closed(
  network: Network,
  start: [Int],
  setting: [Int],
  chain: [Flip],
  child: Flip,
  option: Int,
  at: Int,
) -> Bool {
  every last in 0..chain.size {
    every first in 0..last {
      if first < at <= last and is_pair(chain, first, last) and chain[first].option == option {
        (option != child.option
            and prefers_if(network, setting, child, option, chain[first].from)
            and prefers_if(network, setting, child, option, chain[last].to))
          or not has_shortcut(network, setting_at(start, chain, first), chain[first..last + 1])
      }
    }
  }
}

// Whether the option's pairs were checked, if a flip that the swap takes past a parent's concerns
// them.
spec fn is_checked(
  network: Network,
  start: [Int],
  chain: [Flip],
  at: Int,
  position: Int,
  option: Int,
) -> Bool {
  require 0 < at < chain.size, at - 1 <= position <= at

  (setting, child, after) = (setting_at(start, chain, at), chain[position], swapped(chain, at))
  if passes_parent(network, chain, at, position)
      and (option == child.option or is_parent(network, option, child.option)) {
    stays_closed(network, start, setting, after, child, option, at - 1)
      and stays_closed(network, start, setting, after, child, option, at + 1)
  }
}

// The flips between a pair hold for this value before the swap, if they do after it.
proof fn held_before_swap(
  network: Network,
  start: [Int],
  chain: [Flip],
  at: Int,
  first: Int,
  last: Int,
  option: Int,
  value: Int,
) {
  require network.has_setting(start), is_legal(network, start, chain), 0 <= option < start.size
  require 0 < at < chain.size, chain[at - 1].option != chain[at].option
  require is_pair(swapped(chain, at), first, last), swapped(chain, at)[first].option == option
  require every position in at - 1..at + 1 {
    if moved(first, at) < position < moved(last, at)
        and passes_parent(network, chain, at, position)
        and is_parent(network, option, chain[position].option) {
      prefers_if(network, setting_at(start, chain, at), chain[position], option, value)
    }
  }

  claim if all_hold_if(network, start, swapped(chain, at), first + 1, last, option, value) {
    all_hold_if(network, start, chain, moved(first, at) + 1, moved(last, at), option, value)
  }

  if all_hold_if(network, start, swapped(chain, at), first + 1, last, option, value) {
    prove every position in moved(first, at) + 1..moved(last, at) {
      prefers_if(network, setting_at(start, chain, position), chain[position], option, value)
    } by {
      swap_keeps_row(network, start, chain, at, position, chain[position], option, value)
      only_children_mind(network, start, chain, position, option, value)
      flip_is_legal(network, start, chain, at - 1)
      only_parents_matter(
        network,
        setting_at(start, chain, at - 1).with_item_at(option, value),
        setting_at(start, chain, at).with_item_at(option, value),
        chain[at - 1].option,
      )
      prove swapped(chain, at)[moved(position, at)] == chain[position]
    }
  }
}

// A pair that had a shortcut after the swap would have had one before it.
proof fn pair_stays_tight(
  network: Network,
  start: [Int],
  chain: [Flip],
  at: Int,
  first: Int,
  last: Int,
  option: Int,
) {
  require network.has_setting(start), is_legal(network, start, chain), 0 <= option < start.size
  require 0 < at < chain.size, chain[at - 1].option != chain[at].option

  spec after = swapped(chain, at)

  require is_legal(network, start, after), is_tight(network, start, chain, option)
  require is_pair(after, first, last), after[first].option == option
  require is_checked(network, start, chain, at, at - 1, option),
    is_checked(network, start, chain, at, at, option)

  claim not has_shortcut(network, setting_at(start, after, first), after[first..last + 1])

  if has_shortcut(network, setting_at(start, after, first), after[first..last + 1]) {
    (old_first, old_last) = (moved(first, at), moved(last, at))
    direct = Flip { option, from: after[first].from, to: after[last].to }
    prove chain[old_first] == after[first] and chain[old_last] == after[last]

    shortcuts_agree(network, start, after, first, last)
    shortcuts_agree(network, start, chain, old_first, old_last)

    // The steps below show that it did have one, which contradicts this.
    prove not has_shortcut_at(network, start, chain, old_first, old_last)
    swap_keeps_row(network, start, chain, at, old_first, direct, option, direct.from)
    swap_keeps_row(network, start, chain, at, old_last, direct, option, direct.from)
    held_before_swap(network, start, chain, at, first, last, option, direct.from)
    held_before_swap(network, start, chain, at, first, last, option, direct.to)
  }
}

proof fn swap_stays_tight(network: Network, start: [Int], chain: [Flip], at: Int) {
  require network.has_setting(start),
    is_legal(network, start, chain),
    is_all_tight(network, start, chain)
  require 0 < at < chain.size, chain[at - 1].option != chain[at].option

  spec after = swapped(chain, at)

  require is_legal(network, start, after)
  require every option in 0..start.size {
    is_tight(network, start, after, option)
      or (is_checked(network, start, chain, at, at - 1, option)
        and is_checked(network, start, chain, at, at, option))
  }

  claim is_all_tight(network, start, after)

  prove every option in 0..start.size { is_tight(network, start, after, option) } by {
    if not is_tight(network, start, after, option) {
      prove every last in 0..after.size {
        every first in 0..last {
          if is_pair(after, first, last) and after[first].option == option {
            not has_shortcut(network, outcome(start, after[..first]), after[first..last + 1])
          }
        }
      } by {
        pair_stays_tight(network, start, chain, at, first, last, option)
      }
    }
  }
}
