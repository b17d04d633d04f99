// Chains of single improvements, which define what it means for one setting to beat another.

import ./network { Network }

// A change to one option's value.
pub data Flip { option: Size, from: Size, to: Size }

// Whether the flip applies to `setting`, and its table prefers the new value there.
pub spec fn improves(network: Network, setting: [Int], flip: Flip) -> Bool {
  network.nodes.get(flip.option) is some(node)
    and setting.size == network.nodes.size
    and setting[flip.option] == flip.from
    and flip.to < node.value_count
    and node.rank(setting, flip.to) < node.rank(setting, flip.from)
}

pub spec fn flipped(setting: [Int], flip: Flip) -> [Int] {
  if flip.option < setting.size { setting.with_item_at(flip.option, flip.to) } else { setting }
}

// Whether the flips turn `from` into `to`, and each one is an improvement when it's made.
pub spec fn leads(network: Network, from: [Int], chain: [Flip], to: [Int]) -> Bool {
  flip = chain.first() else return from == to
  improves(network, from, flip) and leads(network, flipped(from, flip), chain[1..], to)
}

// A claim about every Chain covers even those that are too long for a List.
pub spec data Chain { flips: List<Flip> }

pub spec fn beats(network: Network, better: [Int], worse: [Int]) -> Bool {
  any chain: Chain {
    chain.flips.size > 0 and leads(network, worse, chain.flips, better)
  }
}

// Like `beats`, but a setting also reaches itself.
pub spec fn reaches(network: Network, from: [Int], to: [Int]) -> Bool {
  any chain: Chain { leads(network, from, chain.flips, to) }
}

// Where one chain ends, another can carry on.
pub proof fn join_chains(
  network: Network,
  from: [Int],
  first: [Flip],
  middle: [Int],
  second: [Flip],
  to: [Int],
) {
  require leads(network, from, first, middle), leads(network, middle, second, to)
  claim leads(network, from, first + second, to)

  if first.size > 0 {
    join_chains(network, flipped(from, first[0]), first[1..], middle, second, to)
  }
}

// A chain that grows at its end leads one flip further.
pub proof fn extend_chain(network: Network, from: [Int], chain: [Flip], to: [Int], flip: Flip) {
  require leads(network, from, chain, to), improves(network, to, flip)
  claim leads(network, from, chain + [flip], flipped(to, flip))

  if chain.size > 0 {
    extend_chain(network, flipped(from, chain[0]), chain[1..], to, flip)
  }
}

// Taking back a chain's last flip leaves a chain.
pub proof fn retract_chain(network: Network, from: [Int], chain: [Flip], to: [Int]) {
  require leads(network, from, chain, to), chain.size > 0

  spec last = chain[chain.size - 1]
  claim last.option < to.size == network.nodes.size
  claim if network.has_setting(from) { last.from < network.nodes[last.option].value_count }
  claim leads(network, from, chain[..chain.size - 1], to.with_item_at(last.option, last.from))

  if chain.size > 1 {
    retract_chain(network, flipped(from, chain[0]), chain[1..], to)
  }
}

// Where the flips end up, whether or not they're improvements.
pub spec fn outcome(from: [Int], chain: [Flip]) -> [Int] {
  claim result.size == from.size

  flip = chain.first() else return from
  outcome(flipped(from, flip), chain[1..])
}

// Whether each flip is an improvement when it's made, wherever they end up.
pub spec fn is_legal(network: Network, from: [Int], chain: [Flip]) -> Bool {
  leads(network, from, chain, outcome(from, chain))
}

pub proof fn ends_at_outcome(network: Network, from: [Int], chain: [Flip], to: [Int]) {
  claim if leads(network, from, chain, to) { to == outcome(from, chain) }

  if chain.size > 0 {
    ends_at_outcome(network, flipped(from, chain[0]), chain[1..], to)
  }
}

// A chain can be cut in two anywhere.
pub proof fn split_chain(network: Network, from: [Int], first: [Flip], second: [Flip], to: [Int]) {
  require leads(network, from, first + second, to)
  claim is_legal(network, from, first) and leads(network, outcome(from, first), second, to)

  if first.size > 0 {
    split_chain(network, flipped(from, first[0]), first[1..], second, to)
  }
}

// Whether the flip is between two values that its option has.
pub spec fn is_in_range(network: Network, flip: Flip) -> Bool {
  network.nodes.get(flip.option) is some(node)
    and flip.from < node.value_count
    and flip.to < node.value_count
}

pub proof fn stays_in_range(network: Network, from: [Int], chain: [Flip], to: [Int]) {
  require network.has_setting(from), leads(network, from, chain, to)
  claim network.has_setting(to) and every flip in chain { is_in_range(network, flip) }

  if chain.size > 0 {
    stays_in_range(network, flipped(from, chain[0]), chain[1..], to)
  }
}
