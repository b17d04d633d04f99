// Chains of single improvements, which define what it means for one setting to beat another.

import ./network { Network }

// Changes one option to `value`.
pub data Flip { option: Size, value: Size }

// Whether the flip's table prefers its value to the one that the option has in `setting`.
pub spec fn improves(network: Network, setting: [Int], flip: Flip) -> Bool {
  network.nodes.get(flip.option) is some(node)
    and setting.size == network.nodes.size
    and flip.value < node.value_count
    and node.rank(setting, flip.value) < node.rank(setting, setting[flip.option])
}

// Whether the flips turn `from` into `to`, and each one is an improvement when it's made.
pub spec fn leads(network: Network, from: [Int], chain: [Flip], to: [Int]) -> Bool {
  flip = chain.first() else return from == to
  improves(network, from, flip)
    and leads(network, from.with_item_at(flip.option, flip.value), chain[1..], to)
}

pub spec fn beats(network: Network, better: [Int], worse: [Int]) -> Bool {
  any chain: List<Flip> { chain.size > 0 and leads(network, worse, chain, better) }
}
