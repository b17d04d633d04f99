// Shows that a swap leaves a chain with the same flips, and that the swaps come to an end.

part of listing

// Whether each option has the same flips in both, in the same order.
pub spec fn has_same_flips(a: [Flip], b: [Flip]) -> Bool {
  a.size == b.size and every option: Int {
    a.filter(flip => flip.option == option) == b.filter(flip => flip.option == option)
  }
}

// The setting in which the flip at `at` is made.
spec fn setting_at(start: [Int], chain: [Flip], at: Int) -> [Int] {
  require 0 <= at <= chain.size

  outcome(start, chain[..at])
}

spec fn swapped(chain: [Flip], at: Int) -> [Flip] {
  require 0 < at < chain.size

  chain.with_item_at(at - 1, chain[at]).with_item_at(at, chain[at - 1])
}

// Whether the flip's table would prefer its new value, if the option had this one.
spec fn prefers_if(network: Network, setting: [Int], flip: Flip, option: Int, value: Int) -> Bool {
  0 <= option < setting.size
    and network.nodes.get(flip.option) is some(node)
    and node.rank(setting.with_item_at(option, value), flip.to)
      < node.rank(setting.with_item_at(option, value), flip.from)
}

spec fn is_parent(network: Network, option: Int, child: Int) -> Bool {
  network.nodes.get(child) is some(node) and any parent in node.parents { parent.option == option }
}

proof fn only_parents_matter(network: Network, a: [Int], b: [Int], option: Int) {
  require a.size == b.size == network.nodes.size, 0 <= option < a.size
  claim if every other in 0..a.size {
    a[other] == b[other] or not is_parent(network, other, option)
  } {
    row_start(network.nodes[option].parents, a) == row_start(network.nodes[option].parents, b)
  }
}

proof fn outcomes_join(start: [Int], head: [Flip], tail: [Flip]) {
  claim outcome(start, head + tail) == outcome(outcome(start, head), tail)

  if head.size > 0 { outcomes_join(flipped(start, head[0]), head[1..], tail) }
}

proof fn setting_moves_on(start: [Int], chain: [Flip], from: Int, to: Int) {
  require 0 <= from <= to <= chain.size
  claim setting_at(start, chain, to) == outcome(setting_at(start, chain, from), chain[from..to])

  outcomes_join(start, chain[..from], chain[from..to])
}

proof fn part_is_legal(network: Network, start: [Int], chain: [Flip], from: Int, to: Int) {
  require network.allows(start), is_legal(network, start, chain), 0 <= from <= to <= chain.size
  claim network.allows(setting_at(start, chain, from))
  claim leads(
    network,
    setting_at(start, chain, from),
    chain[from..to],
    setting_at(start, chain, to),
  )
  claim is_legal(network, setting_at(start, chain, from), chain[from..to])

  split_chain(network, start, chain[..to], chain[to..], outcome(start, chain))
  split_chain(network, start, chain[..from], chain[from..to], setting_at(start, chain, to))
  stays_in_range(network, start, chain[..from], setting_at(start, chain, from))
  setting_moves_on(start, chain, from, to)
}

proof fn flip_is_legal(network: Network, start: [Int], chain: [Flip], at: Int) {
  require network.allows(start), is_legal(network, start, chain), 0 <= at < chain.size

  spec (before, after) = (setting_at(start, chain, at), setting_at(start, chain, at + 1))
  claim improves(network, before, chain[at]) and after == flipped(before, chain[at])
  claim network.allows(before) and network.allows(after)

  part_is_legal(network, start, chain, at, at + 1)
}

// A swap only changes the setting between its two flips.
proof fn swap_keeps_setting(start: [Int], chain: [Flip], at: Int, other: Int) {
  require 0 < at < chain.size, chain[at - 1].option != chain[at].option, 0 <= other <= chain.size
  claim setting_at(start, swapped(chain, at), other)
    == if other == at {
      flipped(setting_at(start, chain, at - 1), chain[at])
    } else {
      setting_at(start, chain, other)
    }

  after = swapped(chain, at)
  prove after[..at - 1] == chain[..at - 1]
  if other >= at {
    setting_moves_on(start, after, at - 1, at)
    setting_moves_on(start, after, at, at + 1)
    setting_moves_on(start, chain, at - 1, at)
    setting_moves_on(start, chain, at, at + 1)
    prove setting_at(start, after, at) == flipped(setting_at(start, chain, at - 1), chain[at])
    prove setting_at(start, after, at + 1) == flipped(setting_at(start, after, at), chain[at - 1])
    prove setting_at(start, chain, at) == flipped(setting_at(start, chain, at - 1), chain[at - 1])
    prove setting_at(start, chain, at + 1) == flipped(setting_at(start, chain, at), chain[at])
    prove setting_at(start, after, at + 1) == setting_at(start, chain, at + 1)
    if other > at {
      setting_moves_on(start, after, at + 1, other)
      setting_moves_on(start, chain, at + 1, other)
      prove after[at + 1..other] == chain[at + 1..other]
    }
  } else {
    prove after[..other] == chain[..other]
  }
}

// Whether both flips are still improvements if they're swapped. `setting` is between them.
spec fn can_pass(network: Network, setting: [Int], a: Flip, b: Flip) -> Bool {
  a.option != b.option
    and (not is_parent(network, a.option, b.option)
      or prefers_if(network, setting, b, a.option, a.from))
    and (not is_parent(network, b.option, a.option)
      or prefers_if(network, setting, a, b.option, b.to))
}

proof fn swap_is_legal(network: Network, start: [Int], chain: [Flip], at: Int) {
  require network.allows(start), is_legal(network, start, chain), 0 < at < chain.size
  require can_pass(network, setting_at(start, chain, at), chain[at - 1], chain[at])
  claim leads(network, start, swapped(chain, at), outcome(start, chain))
  claim outcome(start, swapped(chain, at)) == outcome(start, chain)

  (a, b, goal) = (chain[at - 1], chain[at], outcome(start, chain))
  (before, between) = (setting_at(start, chain, at - 1), setting_at(start, chain, at))
  after = setting_at(start, chain, at + 1)
  flip_is_legal(network, start, chain, at - 1)
  flip_is_legal(network, start, chain, at)
  prove before == between.with_item_at(a.option, a.from)
  only_parents_matter(network, before, between, b.option)
  prove improves(network, before, b)
  only_parents_matter(network, flipped(before, b), before, a.option)
  only_parents_matter(network, flipped(before, b), after, a.option)
  prove improves(network, flipped(before, b), a)
  prove flipped(flipped(before, b), a) == after

  part_is_legal(network, start, chain, 0, at - 1)
  part_is_legal(network, start, chain, at + 1, chain.size)
  head = chain[..at - 1]
  extend_chain(network, start, head, before, b)
  extend_chain(network, start, head + [b], flipped(before, b), a)
  join_chains(network, start, head + [b] + [a], after, chain[at + 1..], goal)
  prove swapped(chain, at) == head + [b] + [a] + chain[at + 1..]
  ends_at_outcome(network, start, swapped(chain, at), goal)
}

proof fn swap_keeps_flips(chain: [Flip], at: Int) {
  require 0 < at < chain.size, chain[at - 1].option != chain[at].option
  claim has_same_flips(swapped(chain, at), chain)

  (head, tail) = (chain[..at - 1], chain[at + 1..])
  (a, b) = (chain[at - 1], chain[at])
  prove chain == head + [a, b] + tail
  prove swapped(chain, at) == head + [b, a] + tail
  prove every option: Int {
    swapped(chain, at).filter(flip => flip.option == option)
      == chain.filter(flip => flip.option == option)
  } by {
    filter_join(head + [a, b], tail, flip => flip.option == option)
    filter_join(head + [b, a], tail, flip => flip.option == option)
    filter_join(head, [a, b], flip => flip.option == option)
    filter_join(head, [b, a], flip => flip.option == option)
    prove [a, b].filter(flip => flip.option == option)
      == [b, a].filter(flip => flip.option == option)
  }
}

// Each flip's table position, times the number of flips from it to the end.
spec fn disorder(positions: [Size], chain: [Flip]) -> Int {
  claim result >= 0

  flip = chain.first() else return 0
  chain.size * (positions.get(flip.option) else 0) + disorder(positions, chain[1..])
}

proof fn swap_lowers_disorder(positions: [Size], chain: [Flip], at: Int) {
  require 0 < at < chain.size
  require (positions.get(chain[at].option) else 0) < (positions.get(chain[at - 1].option) else 0)
  claim disorder(positions, swapped(chain, at)) < disorder(positions, chain)

  if at > 1 {
    swap_lowers_disorder(positions, chain[1..], at - 1)
    prove swapped(chain, at)[1..] == swapped(chain[1..], at - 1)
  } else {
    prove swapped(chain, at)[1..][1..] == chain[1..][1..]
  }
}

// Whether `now` is a chain with the flips of `earlier`, which leads to the same place.
spec fn is_rearranged(network: Network, start: [Int], earlier: [Flip], now: [Flip]) -> Bool {
  is_legal(network, start, now)
    and outcome(start, now) == outcome(start, earlier)
    and has_same_flips(now, earlier)
    and every flip in now { is_in_range(network, flip) }
}

// An option ends with the value from the last of its own flips.
proof fn last_flip_decides(start: [Int], chain: [Flip], option: Int) {
  require 0 <= option < start.size
  claim outcome(start, chain)[option]
    == if chain.filter(flip => flip.option == option).last() is some(last) {
      last.to
    } else {
      start[option]
    }

  if chain.size > 0 {
    last_flip_decides(flipped(start, chain[0]), chain[1..], option)
  }
}

// If no option has two flips, then their order makes no difference to where they lead.
proof fn single_flips_commute(start: [Int], chain: [Flip], other: [Flip]) {
  require is_permutation(other, chain), every flip in chain { flip.option < start.size }
  require every option in 0..start.size { chain.count(flip => flip.option == option) < 2 }
  claim has_same_flips(other, chain) and outcome(start, other) == outcome(start, chain)

  prove every option: Int {
    other.filter(flip => flip.option == option) == chain.filter(flip => flip.option == option)
  } by {
    permutation_filter(other, chain, flip => flip.option == option)
  }

  prove every option in 0..start.size {
    outcome(start, other)[option] == outcome(start, chain)[option]
  } by {
    last_flip_decides(start, chain, option)
    last_flip_decides(start, other, option)
  }
}
