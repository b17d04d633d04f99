// Packs a setting into a few numbers, so that a long search can remember many settings.

import ./network { Network }

// Writes the values as the digits of an Int, and starts another whenever that one is full. No two
// settings of a network are packed alike.
pub fn pack(network: Network, setting: [Size]) -> List<Int> {
  require setting.size == network.nodes.size
  claim result == packed(network, setting)

  var words = List<Int>(), word = 0, capacity = 1
  for option, node in network.nodes {
    invariant words == digits(network, setting, option).words
      and word == digits(network, setting, option).word
      and capacity == digits(network, setting, option).capacity

    if capacity.checked_mul(node.value_count) is some(larger) {
      word = word * node.value_count + setting[option]
      capacity = larger
    } else {
      words.push(word)
      word = setting[option]
      capacity = node.value_count
    }
  }

  words.push(word)
  words
}

pub spec fn packed(network: Network, setting: [Int]) -> [Int] {
  all = digits(network, setting, setting.size)
  all.words + [all.word]
}

spec data Digits { words: List<Int>, word: Int, capacity: Int }

// What `pack` has written after this many options.
spec fn digits(network: Network, setting: [Int], count: Int) -> Digits {
  if count <= 0 or count > min(setting.size, network.nodes.size) {
    return Digits { words: [], word: 0, capacity: 1 }
  }

  before = digits(network, setting, count - 1)
  (base, digit) = (Int(network.nodes[count - 1].value_count), setting[count - 1])
  if Int.min_value() <= before.capacity * base <= Int.max_value() {
    Digits { ..before, word: before.word * base + digit, capacity: before.capacity * base }
  } else {
    Digits { words: before.words + [before.word], word: digit, capacity: base }
  }
}

pub proof fn packing_tells_apart(network: Network, a: [Int], b: [Int]) {
  require network.allows(a), network.allows(b)
  claim if packed(network, a) == packed(network, b) { a == b }

  digits_tell_apart(network, a, b, a.size)
}

proof fn digits_tell_apart(network: Network, a: [Int], b: [Int], count: Int) {
  require network.allows(a), network.allows(b), 0 <= count <= a.size

  spec of_a = digits(network, a, count)
  spec of_b = digits(network, b, count)
  claim of_a.capacity == of_b.capacity and of_a.words.size == of_b.words.size
  claim if of_a.words == of_b.words and of_a.word == of_b.word { a[..count] == b[..count] }

  if count > 0 { digits_tell_apart(network, a, b, count - 1) }
}
