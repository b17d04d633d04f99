// Leaves the spare flips out of a chain.
//
// A pair is two flips of one option with no other flip of it between them. It has a shortcut if one
// flip could do for both, in the place of either, or if both could be left out.

import ./chains { Flip }
import ./network { Network }

// Takes shortcuts in a chain from `start`, until no pair has one.
pub fn shortened(network: Network, start: [Size], take found: List<Flip>) -> List<Flip> {
  var chain = found

  // A shortcut changes what the flips around it need and allow, which can open others.
  loop {
    size = chain.size

    // A child's spare flips can hold its parents' in place, so children go first.
    for option in reverse 0..network.nodes.size {
      if chain.count(flip => flip.option == option) > 1 {
        chain = sweep(network, start, chain, option)
      }
    }

    if chain.size == size { return chain }
  }
}

// Goes over the chain once, and takes the shortcuts that it finds for one option's pairs.
fn sweep(network: Network, start: [Size], chain: [Flip], option: Size) -> List<Flip> {
  is_child = network.nodes.map(node => node.parents.any(parent => parent.option == option))

  // `done` leads to `setting`. `open` follows it, and holds the option's latest flip and those
  // since.
  var done = List<Flip>(), setting = copy start, open = List<Flip>()
  for flip in chain {
    open.push(flip)
    if flip.option != option { continue }
    if open.size > 1 and open[0].option == option {
      if shortcut(network, is_child, setting, open) is some(shorter) { open = shorter }
    }

    latest = open.find_last_where(other => other.option == option) else open.size
    for other in open[..latest] { setting[other.option] = other.to }
    done.extend(open[..latest])
    open.remove_range(0, latest)
  }

  done + open
}

// The flips start at `before`, and their first and last are a pair. Returns fewer that would do.
fn shortcut(network: Network, is_child: [Bool], before: [Size], flips: [Flip]) -> List<Flip>? {
  (first, between, last) = (flips[0], flips[1..flips.size - 1], flips[flips.size - 1])
  direct = Flip { option: first.option, from: first.from, to: last.to }

  var late = copy before
  if replay(network, is_child, edit late, between) {
    if direct.from == direct.to { return between }
    if is_preferred(network, late, direct) { return between + [direct] }
  }

  if not is_preferred(network, before, direct) { return none }
  var early = copy before
  early[direct.option] = direct.to
  if replay(network, is_child, edit early, between) { [direct] + between } else { none }
}

// Makes flips that were improvements when one option had another value, and stops with false at one
// that no longer is. Only that option's children can be affected.
fn replay(network: Network, is_child: [Bool], edit setting: [Size], flips: [Flip]) -> Bool {
  for flip in flips {
    if is_child[flip.option] and not is_preferred(network, setting, flip) { return false }
    setting[flip.option] = flip.to
  }

  true
}

fn is_preferred(network: Network, setting: [Size], flip: Flip) -> Bool {
  row = network.nodes[flip.option].row(setting)
  row[flip.to] < row[flip.from]
}
