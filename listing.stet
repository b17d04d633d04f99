// Puts a chain's flips in the order in which the user listed their tables.
//
// That order isn't always a chain, since a flip may only be an improvement before or after one of a
// parent's. And two flips of one option would be side by side, where one could always do for both.
// In those cases, neighbors are swapped toward that order for as long as neither goes wrong.

part proofs/listing

import ./chains {
  Chain, Flip, ends_at_outcome, extend_chain, flipped, improves, is_in_range, is_legal, join_chains,
  leads, outcome, split_chain, stays_in_range,
}
import ./network { Network, row_start }
import ./shortcuts {
  can_shorten, flip_counts, has_shortcut, is_pair, is_preferred, is_tight, make_flips,
}

// `positions` has the position of each option's table.
pub fn in_table_order(
  network: Network,
  positions: [Size],
  start: [Size],
  take chain: List<Flip>,
) -> List<Flip> {
  proved require network.has_setting(start), positions.size == start.size
  proved require is_legal(network, start, chain), is_all_tight(network, start, chain)
  claim leads(network, start, result, outcome(start, old chain))
  claim has_same_flips(result, old chain) and is_all_tight(network, start, result)
  claim is_sorted_if_possible(network, positions, start, result)
  claim terminates
  claim never panics

  proof stays_in_range(network, start, chain, outcome(start, chain))

  // Swaps alone could miss this order, since those on the way to it needn't all be chains.
  counts = flip_counts(chain, start.size)
  proof rising_flips_are_single(positions, chain)
  if counts.all(count => count < 2) {
    var sorted = copy chain
    sorted.sort_by_int(flip => positions[flip.option])
    proof single_flips_commute(start, chain, sorted)
    prove every option in 0..start.size { is_tight(network, start, sorted, option) }

    proof only_one_order_rises(positions, sorted)
    if are_improvements(network, start, sorted) { return sorted }
  }

  prove every other: Chain {
    if is_permutation(other.flips, chain) and is_rising(positions, other.flips) {
      not is_legal(network, start, other.flips)
    }
  }

  // A swap can allow one that was refused earlier.
  loop {
    invariant is_rearranged(network, start, old chain, chain)
    decreases disorder(positions, chain)

    if not move_flips_up(network, positions, counts, start, edit chain) { return chain }
  }
}

// Moves each flip in turn ahead of those from later tables, as far as it can go. Returns whether
// any moved.
fn move_flips_up(
  network: Network,
  positions: [Size],
  counts: [Int],
  start: [Size],
  edit chain: [Flip],
) -> Bool {
  proved require network.has_setting(start), positions.size == counts.size == start.size
  proved require is_legal(network, start, chain), is_all_tight(network, start, chain)
  proved require are_counts(counts, chain)
  claim is_rearranged(network, start, old chain, chain)
  claim disorder(positions, chain) + (if result { 1 } else { 0 }) <= disorder(positions, old chain)
  claim terminates
  claim never panics

  proof stays_in_range(network, start, chain, outcome(start, chain))
  var setting = copy start, has_moved = false
  for next in 0..chain.size {
    invariant is_rearranged(network, start, old chain, chain)
    invariant setting == setting_at(start, chain, next)

    var at = next
    while at > 0 and positions[chain[at].option] < positions[chain[at - 1].option] {
      invariant is_rearranged(network, start, old chain, chain)
      invariant 0 <= at <= next and setting == setting_at(start, chain, at)
      invariant disorder(positions, chain) + (if has_moved { 1 } else { 0 })
        <= disorder(positions, old chain)

      proof swap_lowers_disorder(positions, chain, at)
      proof flip_is_legal(network, start, chain, at - 1)
      if not try_swap(network, counts, start, edit setting, edit chain, at) { break }
      setting[chain[at].option] = chain[at].from
      at -= 1
      has_moved = true
    }

    proof setting_moves_on(start, chain, at, next + 1)
    make_flips(edit setting, chain[at..next + 1])
  }

  has_moved
}

// Swaps the flip at `at` with the one before it, if that leaves a chain with no shortcut. `setting`
// is the one between the two.
fn try_swap(
  network: Network,
  counts: [Int],
  start: [Size],
  edit setting: [Size],
  edit chain: [Flip],
  at: Size,
) -> Bool {
  proved require network.has_setting(start),
    counts.size == start.size,
    is_legal(network, start, chain)
  proved require is_all_tight(network, start, chain), are_counts(counts, chain)
  proved require 0 < at < chain.size, chain[at - 1].option != chain[at].option
  proved require setting == setting_at(start, chain, at)
  claim setting == old setting and chain == if result { swapped(old chain, at) } else { old chain }
  claim is_rearranged(network, start, old chain, chain)
  claim never panics

  proof stays_in_range(network, start, chain, outcome(start, chain))
  proof flip_is_legal(network, start, chain, at)
  proof swap_keeps_flips(chain, at)

  // Only the later option can depend on the other, and no other table can tell the difference.
  (a, b) = (chain[at - 1], chain[at])
  (child, other, value) = if a.option < b.option {
    (b, a.option, a.from)
  } else {
    (a, b.option, b.to)
  }

  parents = network.nodes[child.option].parents
  is_linked = parents.any(parent => parent.option == other)
  if is_linked and not is_preferred_if(network, edit setting, child, other, value) { return false }
  proof swap_is_legal(network, start, chain, at)
  chain.swap(at - 1, at)
  if not is_linked {
    proof swap_stays_tight(network, start, old chain, at)
    return true
  }

  affected = parents.map(parent => parent.option) + [child.option]
  for next, option in affected {
    invariant setting == old setting and chain == swapped(old chain, at)
    invariant every done in affected[..next] {
      is_tight(network, start, chain, done)
        or (stays_closed(network, start, setting, chain, child, done, at - 1)
          and stays_closed(network, start, setting, chain, child, done, at + 1))
    }

    proof if counts[option] < 2 { single_flip_is_tight(network, start, chain, option) }
    if counts[option] < 2 { continue }
    if opens_shortcut(network, start, edit setting, chain, child, option, at - 1)
        or opens_shortcut(network, start, edit setting, chain, child, option, at + 1) {
      chain.swap(at - 1, at)
      return false
    }
  }

  prove every option in 0..start.size {
    if option == child.option or is_parent(network, option, child.option) {
      any done in affected { done == option }
    }
  }

  proof swap_stays_tight(network, start, old chain, at)
  true
}

// Whether the option's last flip before `at` and its next one have gained a shortcut, now that the
// child's flip is no longer made in `setting`.
fn opens_shortcut(
  network: Network,
  start: [Size],
  edit setting: [Size],
  chain: [Flip],
  child: Flip,
  option: Size,
  at: Size,
) -> Bool {
  proved require network.has_setting(start), is_legal(network, start, chain), at <= chain.size
  proved require network.has_setting(setting), is_in_range(network, child)
  claim setting == old setting
  claim result or stays_closed(network, start, setting, chain, child, option, at)
  claim never panics

  proof stays_in_range(network, start, chain, outcome(start, chain))
  first = chain[..at].find_last_where(flip => flip.option == option) else return false
  last = at + (chain[at..].find_where(flip => flip.option == option) else return false)

  // The swap can only have opened a shortcut for a parent if the child's flip was what blocked it.
  // It wasn't, if that flip is an improvement with the parent at either end of its pair. Seeing
  // that here saves a pass over the tables.
  if option != child.option
      and is_preferred_if(network, edit setting, child, option, chain[first].from)
      and is_preferred_if(network, edit setting, child, option, chain[last].to) {
    return false
  }

  proof part_is_legal(network, start, chain, first, last + 1)
  var before = copy start
  make_flips(edit before, chain[..first])
  can_shorten(network, before, chain[first..last + 1])
}

// Whether the flip would be an improvement if the option had this value. It only edits `setting` to
// save a copy.
fn is_preferred_if(
  network: Network,
  edit setting: [Size],
  flip: Flip,
  option: Size,
  value: Size,
) -> Bool {
  proved require network.has_setting(setting), is_in_range(network, flip)
  proved require option < setting.size, value < network.nodes[option].value_count
  claim setting == old setting and result == prefers_if(network, setting, flip, option, value)
  claim never panics

  actual = replace(edit setting[option], value)
  answer = is_preferred(network, setting, flip)
  setting[option] = actual
  answer
}

fn are_improvements(network: Network, start: [Size], flips: [Flip]) -> Bool {
  proved require network.has_setting(start), every flip in flips { is_in_range(network, flip) }
  claim result == is_legal(network, start, flips)
  claim never panics

  var setting = copy start
  for at, flip in flips {
    invariant is_legal(network, setting, flips[at..]) == is_legal(network, start, flips)

    if setting[flip.option] != flip.from or not is_preferred(network, setting, flip) {
      return false
    }

    setting[flip.option] = flip.to
  }

  true
}
