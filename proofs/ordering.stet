// Shows that a setting's ranks sort before those of any setting that it beats.

part of ordering

pub proof fn same_row(network: Network, a: [Int], b: [Int], option: Int) {
  require a.size == b.size == network.nodes.size and 0 <= option < a.size
  require every earlier in 0..option { a[earlier] == b[earlier] }
  claim row_start(network.nodes[option].parents, a) == row_start(network.nodes[option].parents, b)
}

proof fn chain_precedes(network: Network, from: [Int], chain: [Flip], to: [Int]) {
  require chain.size > 0, leads(network, from, chain, to)
  claim precedes(network, to, from)

  next = flipped(from, chain[0])
  prove wins_at(network, next, from, chain[0].option)
  if chain.size > 1 { chain_precedes(network, next, chain[1..], to) }
}

pub proof fn winner_precedes(network: Network, better: [Int], worse: [Int]) {
  claim if beats(network, better, worse) { precedes(network, better, worse) }

  prove every chain: Chain {
    if chain.flips.size > 0 and leads(network, worse, chain.flips, better) {
      precedes(network, better, worse)
    }
  } by {
    chain_precedes(network, worse, chain.flips, better)
  }
}

proof fn ranks_follow_precedence(
  network: Network,
  a: [Size],
  b: [Size],
  a_ranks: [Size],
  b_ranks: [Size],
) {
  require are_ranks(network, a, a_ranks), are_ranks(network, b, b_ranks)
  claim if precedes(network, a, b) { a_ranks < b_ranks }
}

// Where a rival first differs from a completion, the option isn't fixed, so the completion has the
// value of rank 0 there.
pub proof fn completion_is_unbeaten(network: Network, fixed: [Size?], best: [Int], rival: [Int]) {
  require fixed.size == best.size == rival.size == network.nodes.size
  require every option, choice in fixed {
    if choice is some(value) {
      best[option] == value and rival[option] == value
    } else {
      network.nodes[option].rank(best, best[option]) == 0
    }
  }

  claim not beats(network, rival, best)

  winner_precedes(network, rival, best)
}
