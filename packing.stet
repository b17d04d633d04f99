// Packs a setting into a few numbers, so that a long search can remember many settings.

import ./network { Network }

// Writes the values as the digits of an Int, and starts another whenever that one is full. No two
// settings of a network are packed alike.
pub fn pack(network: Network, setting: [Size]) -> List<Int> {
  var words = List<Int>(), word = 0, capacity = 1
  for option, node in network.nodes {
    if capacity.checked_mul(node.value_count) is some(larger) {
      word = word * node.value_count + setting[option]
      capacity = larger
    } else {
      words.push(word)
      word = setting[option]
      capacity = node.value_count
    }
  }

  words.push(word)
  words
}
