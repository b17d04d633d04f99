// Shows that a shortcut leaves a chain between the same two settings, and that none is missed.

part of shortcuts

spec fn are_children(network: Network, option: Int, is_child: [Bool]) -> Bool {
  is_child.size == network.nodes.size and every other, node in network.nodes {
    is_child[other] == any parent in node.parents { parent.option == option }
  }
}

// Like `is_legal`, but the children's flips needn't be improvements.
spec fn is_legal_but_for(network: Network, is_child: [Bool], from: [Int], chain: [Flip]) -> Bool {
  flip = chain.first() else return true
  flip.option < from.size
    and from.size == is_child.size == network.nodes.size
    and from[flip.option] == flip.from
    and flip.to < network.nodes[flip.option].value_count
    and (is_child[flip.option] or improves(network, from, flip))
    and is_legal_but_for(network, is_child, flipped(from, flip), chain[1..])
}

// While an option isn't flipped, its value only matters to its children.
proof fn only_children_care(
  network: Network,
  is_child: [Bool],
  from: [Int],
  chain: [Flip],
  to: [Int],
  option: Int,
  value: Int,
) {
  require leads(network, from, chain, to), every flip in chain { flip.option != option }
  require 0 <= option < from.size, are_children(network, option, is_child)
  claim is_legal_but_for(network, is_child, from.with_item_at(option, value), chain)
  claim to.size == from.size and to[option] == from[option]
  claim outcome(from.with_item_at(option, value), chain) == to.with_item_at(option, value)

  if chain.first() is some(flip) {
    only_children_care(network, is_child, flipped(from, flip), chain[1..], to, option, value)
  }
}

// What's known of the flips between a pair, if the option has its first or its last value instead.
proof fn between_a_pair(network: Network, is_child: [Bool], before: [Int], flips: [Flip]) {
  require is_pair(flips, 0, flips.size - 1), is_legal(network, before, flips)
  require are_children(network, flips[0].option, is_child)

  spec (first, between, last) = (flips[0], flips[1..flips.size - 1], flips[flips.size - 1])
  spec (option, after) = (first.option, outcome(before, flips))
  claim option < before.size and before.size == network.nodes.size
  claim before[option] == first.from and last.to < network.nodes[option].value_count
  claim is_legal_but_for(network, is_child, before, between)
  claim is_legal_but_for(network, is_child, before.with_item_at(option, last.to), between)
  claim outcome(before, between) == after.with_item_at(option, first.from)
  claim outcome(before.with_item_at(option, last.to), between) == after
  claim after[option] == last.to

  next = flipped(before, first)
  split_chain(network, next, between, [last], after)
  middle = outcome(next, between)
  prove improves(network, middle, last) and after == flipped(middle, last)
  only_children_care(network, is_child, next, between, middle, option, first.from)
  only_children_care(network, is_child, next, between, middle, option, last.to)
}

// A shortcut for the whole chain is one for the flips that it spans.
pub proof fn middle_is_legal(
  network: Network,
  start: [Int],
  head: [Flip],
  middle: [Flip],
  tail: [Flip],
  goal: [Int],
) {
  require leads(network, start, head + middle + tail, goal)
  claim is_legal(network, outcome(start, head), middle)
}
