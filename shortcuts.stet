// Leaves the spare flips out of a chain.
//
// A pair is two flips of one option with no other flip of it between them. It has a shortcut if one
// flip could do for both, in the place of either, or if both could be left out.

part proofs/shortcuts

import ./chains {
  Flip, ends_at_outcome, extend_chain, flipped, improves, is_in_range, is_legal, join_chains, leads,
  outcome, split_chain, stays_in_range,
}
import ./network { Network }

// Takes shortcuts in a chain from `start`, until no pair has one.
pub fn shortened(network: Network, start: [Size], take found: List<Flip>) -> List<Flip> {
  proved require is_legal(network, start, found)
  proved require network.has_setting(start)
  claim leads(network, start, result, outcome(start, old found)) and result.size <= old found.size
  claim every option in 0..network.nodes.size { is_tight(network, start, result, option) }
  claim terminates
  claim never panics

  var chain = found

  // A shortcut can open others. Only the options near it are swept again, since one that needs many
  // rounds mustn't cost a sweep of all the rest each time. The last round covers every option.
  var is_due = List.filled(network.nodes.size, true)
  loop {
    decreases (chain.size, if is_due.all(due => due) { 0 } else { 1 })

    (size, is_full_round) = (chain.size, is_due.all(due => due))
    proof ends_at_outcome(network, start, chain, outcome(start, old found))
    take_round(network, start, edit chain, edit is_due)
    if chain.size == size {
      if is_full_round { return chain }
      is_due.fill(true)
    }
  }
}

// Sweeps each option that's due. Children go first, since their spare flips hold their parents' in
// place.
fn take_round(network: Network, start: [Size], edit chain: List<Flip>, edit is_due: [Bool]) {
  proved require is_legal(network, start, chain), is_due.size == network.nodes.size
  proved require network.has_setting(start)
  claim leads(network, start, chain, outcome(start, old chain)) and chain.size <= old chain.size
  claim if chain.size == old chain.size {
    chain == old chain and every option, due in old is_due {
      if due { is_tight(network, start, chain, option) }
    }
  }

  claim never panics

  proof stays_in_range(network, start, chain, outcome(start, chain))
  counts = flip_counts(chain, network.nodes.size)
  for option in reverse 0..network.nodes.size {
    invariant leads(network, start, chain, outcome(start, old chain))
      and chain.size <= old chain.size
    invariant if chain.size == old chain.size {
      chain == old chain and every other, due in old is_due {
        if other < option {
          is_due[other] == due
        } else {
          not due or is_tight(network, start, chain, other)
        }
      }
    }

    if not replace(edit is_due[option], false) or counts[option] < 2 { continue }
    is_child = children_of(network, option)
    size = chain.size
    proof ends_at_outcome(network, start, chain, outcome(start, old chain))
    chain = sweep(network, start, chain, option, is_child)
    if chain.size < size { mark_neighbors(network, option, is_child, edit is_due) }
  }
}

// Whether the pair at the two ends of `flips`, which start at `before`, has a shortcut.
pub fn can_shorten(network: Network, before: [Size], flips: [Flip]) -> Bool {
  proved require is_pair(flips, 0, flips.size - 1), is_legal(network, before, flips)
  proved require network.has_setting(before)
  claim result or not has_shortcut(network, before, flips)
  claim never panics

  shortcut(network, children_of(network, flips[0].option), before, flips) is not none
}

fn children_of(network: Network, option: Size) -> List<Bool> {
  network.nodes.map(node => node.parents.any(parent => parent.option == option))
}

pub fn flip_counts(chain: [Flip], option_count: Size) -> List<Int> {
  proved require every flip in chain { flip.option < option_count }
  claim result.size == option_count
  claim every option, count in result { count == chain.count(flip => flip.option == option) }
  claim never panics

  var counts = List.filled(option_count, 0)
  for flip in chain { counts[flip.option] += 1 }
  counts
}

// A shortcut changes the flips of its option and the rows of its children. That matters to those
// options and to their parents.
fn mark_neighbors(network: Network, option: Size, is_child: [Bool], edit is_due: [Bool]) {
  for other, node in network.nodes {
    if other != option and not is_child[other] { continue }
    is_due[other] = true
    for parent in node.parents { is_due[parent.option] = true }
  }
}

// Goes over the chain once, and takes the shortcuts that it finds for one option's pairs.
fn sweep(
  network: Network,
  start: [Size],
  chain: [Flip],
  option: Size,
  is_child: [Bool],
) -> List<Flip> {
  proved require is_legal(network, start, chain), are_children(network, option, is_child)
  proved require network.has_setting(start)
  claim leads(network, start, result, outcome(start, chain)) and result.size <= chain.size
  claim if result.size == chain.size { result == chain and is_tight(network, start, chain, option) }
  claim never panics

  // `done` leads to `setting`. `open` follows it, and holds the option's latest flip and those
  // since.
  var done = List<Flip>(), setting = copy start, open = List<Flip>()
  spec var now = outcome(start, [])
  for at, flip in chain {
    invariant leads(network, start, done, setting) and leads(network, setting, open, now)
    invariant leads(network, now, chain[at..], outcome(start, chain))
    invariant done.size + open.size <= at
    invariant every later in 1..open.size { open[later].option != option }
    invariant if done.size + open.size == at {
      done == chain[..done.size]
        and open == chain[done.size..at]
        and (done.size == 0 or (open.size > 0 and open[0].option == option))
        and is_tight_up_to(network, start, chain, option, at)
    }

    proof extend_chain(network, setting, open, now, flip)
    spec now = flipped(now, flip)
    open.push(flip)
    if flip.option != option { continue }
    if open.size > 1 and open[0].option == option {
      proof ends_at_outcome(network, setting, open, now)
      proof ends_at_outcome(network, start, done, setting)
      if shortcut(network, is_child, setting, open) is some(shorter) { open = shorter }
    }

    latest = open.find_last_where(other => other.option == option) else open.size
    proof split_chain(network, setting, open[..latest], open[latest..], now)
    proof join_chains(
      network,
      start,
      done,
      setting,
      open[..latest],
      outcome(setting, open[..latest]),
    )
    proof stays_in_range(network, setting, open, now)
    make_flips(edit setting, open[..latest])
    done.extend(open[..latest])
    open.remove_range(0, latest)
  }

  proof join_chains(network, start, done, setting, open, now)
  done + open
}

pub fn make_flips(edit setting: [Size], flips: [Flip]) {
  proved require every flip in flips { flip.option < setting.size }
  claim setting == outcome(old setting, flips)
  claim never panics

  for flip in flips { setting[flip.option] = flip.to }
}

// The flips start at `before`, and their first and last are a pair. Returns fewer that would do.
fn shortcut(network: Network, is_child: [Bool], before: [Size], flips: [Flip]) -> List<Flip>? {
  proved require is_pair(flips, 0, flips.size - 1), is_legal(network, before, flips)
  proved require are_children(network, flips[0].option, is_child)
  proved require network.has_setting(before)
  claim if result is some(shorter) {
    leads(network, before, shorter, outcome(before, flips)) and shorter.size < flips.size
  } else {
    not has_shortcut(network, before, flips)
  }

  claim never panics

  (first, between, last) = (flips[0], flips[1..flips.size - 1], flips[flips.size - 1])
  direct = Flip { option: first.option, from: first.from, to: last.to }
  proof between_a_pair(network, is_child, before, flips)
  proof if is_legal(network, before, between + [direct]) {
    split_chain(network, before, between, [direct], outcome(before, between + [direct]))
  }

  prove ([direct] + between)[1..] == between

  var late = copy before
  if replay(network, is_child, edit late, between) {
    if direct.from == direct.to { return between }
    if is_preferred(network, late, direct) {
      proof extend_chain(network, before, between, late, direct)
      return between + [direct]
    }
  }

  if not is_preferred(network, before, direct) { return none }
  var early = copy before
  early[direct.option] = direct.to
  if replay(network, is_child, edit early, between) { [direct] + between } else { none }
}

// Makes flips that were improvements when one option had another value, and stops with false at one
// that no longer is. Only that option's children can be affected.
fn replay(network: Network, is_child: [Bool], edit setting: [Size], flips: [Flip]) -> Bool {
  proved require is_legal_but_for(network, is_child, setting, flips)
  proved require network.has_setting(setting)
  claim result == is_legal(network, old setting, flips)
  claim if result { setting == outcome(old setting, flips) }
  claim network.has_setting(setting)
  claim never panics

  for at, flip in flips {
    invariant network.has_setting(setting)
      and is_legal_but_for(network, is_child, setting, flips[at..])
    invariant outcome(setting, flips[at..]) == outcome(old setting, flips)
    invariant is_legal(network, setting, flips[at..]) == is_legal(network, old setting, flips)

    if is_child[flip.option] and not is_preferred(network, setting, flip) { return false }
    setting[flip.option] = flip.to
  }

  true
}

pub fn is_preferred(network: Network, setting: [Size], flip: Flip) -> Bool {
  proved require network.has_setting(setting), is_in_range(network, flip)
  claim never panics

  row = network.nodes[flip.option].row(setting)
  row[flip.to] < row[flip.from]
}

// Whether these are flips of one option, with no other flip of it between them.
pub spec fn is_pair(chain: [Flip], first: Int, last: Int) -> Bool {
  0 <= first < last < chain.size
    and chain[first].option == chain[last].option
    and every at in first + 1..last { chain[at].option != chain[first].option }
}

// Whether the pair at the two ends of `flips` could be merged, or left out.
pub spec fn has_shortcut(network: Network, before: [Int], flips: [Flip]) -> Bool {
  if flips.size < 2 { return false }
  (first, between, last) = (flips[0], flips[1..flips.size - 1], flips[flips.size - 1])
  direct = Flip { option: first.option, from: first.from, to: last.to }
  is_legal(network, before, [direct] + between)
    or is_legal(network, before, between + [direct])
    or (direct.from == direct.to and is_legal(network, before, between))
}

// Whether none of the option's pairs has a shortcut.
pub spec fn is_tight(network: Network, start: [Int], chain: [Flip], option: Int) -> Bool {
  is_tight_up_to(network, start, chain, option, chain.size)
}

spec fn is_tight_up_to(
  network: Network,
  start: [Int],
  chain: [Flip],
  option: Int,
  count: Int,
) -> Bool {
  every last in 0..count {
    every first in 0..last {
      if is_pair(chain, first, last) and chain[first].option == option {
        not has_shortcut(network, outcome(start, chain[..first]), chain[first..last + 1])
      }
    }
  }
}
