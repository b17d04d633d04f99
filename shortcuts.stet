// Leaves the spare flips out of a chain.
//
// A pair is two flips of one option with no other flip of it between them. It has a shortcut if one
// flip could do for both, in the place of either, or if both could be left out.

import ./chains { Flip }
import ./network { Network }

// Takes shortcuts in a chain from `start`, until no pair has one.
pub fn shortened(network: Network, start: [Size], take found: List<Flip>) -> List<Flip> {
  var chain = found

  // A shortcut can open others. Only the options near it are swept again, since one that needs many
  // rounds mustn't cost a sweep of all the rest each time. The last round covers every option.
  var is_due = List.filled(network.nodes.size, true)
  loop {
    (size, is_full_round) = (chain.size, is_due.all(due => due))
    take_round(network, start, edit chain, edit is_due)
    if chain.size == size {
      if is_full_round { return chain }
      is_due.fill(true)
    }
  }
}

// Sweeps each option that's due. Children go first, since their spare flips hold their parents' in
// place.
fn take_round(network: Network, start: [Size], edit chain: List<Flip>, edit is_due: [Bool]) {
  counts = flip_counts(chain, network.nodes.size)
  for option in reverse 0..network.nodes.size {
    if not replace(edit is_due[option], false) or counts[option] < 2 { continue }
    is_child = network.nodes.map(node => node.parents.any(parent => parent.option == option))
    size = chain.size
    chain = sweep(network, start, chain, option, is_child)
    if chain.size < size { mark_neighbors(network, option, is_child, edit is_due) }
  }
}

fn flip_counts(chain: [Flip], option_count: Size) -> List<Int> {
  var counts = List.filled(option_count, 0)
  for flip in chain { counts[flip.option] += 1 }
  counts
}

// A shortcut changes the flips of its option and the rows of its children. That matters to those
// options and to their parents.
fn mark_neighbors(network: Network, option: Size, is_child: [Bool], edit is_due: [Bool]) {
  for other, node in network.nodes {
    if other != option and not is_child[other] { continue }
    is_due[other] = true
    for parent in node.parents { is_due[parent.option] = true }
  }
}

// Goes over the chain once, and takes the shortcuts that it finds for one option's pairs.
fn sweep(
  network: Network,
  start: [Size],
  chain: [Flip],
  option: Size,
  is_child: [Bool],
) -> List<Flip> {
  // `done` leads to `setting`. `open` follows it, and holds the option's latest flip and those
  // since.
  var done = List<Flip>(), setting = copy start, open = List<Flip>()
  for flip in chain {
    open.push(flip)
    if flip.option != option { continue }
    if open.size > 1 and open[0].option == option {
      if shortcut(network, is_child, setting, open) is some(shorter) { open = shorter }
    }

    latest = open.find_last_where(other => other.option == option) else open.size
    for other in open[..latest] { setting[other.option] = other.to }
    done.extend(open[..latest])
    open.remove_range(0, latest)
  }

  done + open
}

// The flips start at `before`, and their first and last are a pair. Returns fewer that would do.
fn shortcut(network: Network, is_child: [Bool], before: [Size], flips: [Flip]) -> List<Flip>? {
  (first, between, last) = (flips[0], flips[1..flips.size - 1], flips[flips.size - 1])
  direct = Flip { option: first.option, from: first.from, to: last.to }

  var late = copy before
  if replay(network, is_child, edit late, between) {
    if direct.from == direct.to { return between }
    if is_preferred(network, late, direct) { return between + [direct] }
  }

  if not is_preferred(network, before, direct) { return none }
  var early = copy before
  early[direct.option] = direct.to
  if replay(network, is_child, edit early, between) { [direct] + between } else { none }
}

// Makes flips that were improvements when one option had another value, and stops with false at one
// that no longer is. Only that option's children can be affected.
fn replay(network: Network, is_child: [Bool], edit setting: [Size], flips: [Flip]) -> Bool {
  for flip in flips {
    if is_child[flip.option] and not is_preferred(network, setting, flip) { return false }
    setting[flip.option] = flip.to
  }

  true
}

fn is_preferred(network: Network, setting: [Size], flip: Flip) -> Bool {
  row = network.nodes[flip.option].row(setting)
  row[flip.to] < row[flip.from]
}
