// Packs a setting into a few numbers, so that a long search can remember many settings.
//
// The values are the digits of an Int, and another Int is started whenever that one is full. No two
// settings of a network are packed alike.

part proofs/packing

import ./network { Network }

// An option's value, times `weight`, is its share of one of the words.
pub data Place { word: Size, weight: Int }

// Returns each option's place.
pub fn places_in(network: Network) -> List<Place> {
  claim are_places(network, result)
  claim never panics

  var places = List<Place>(), word = Size(0), capacity = 1
  for option, node in network.nodes {
    invariant if places.last() is some(last) {
      word == last.word and capacity == last.weight * network.nodes[option - 1].value_count
    } else {
      capacity == 1
    }

    if capacity.checked_mul(node.value_count) is none { (word, capacity) = (word + 1, 1) }
    places.push(Place { word, weight: capacity })
    capacity *= node.value_count
  }

  places
}

pub fn pack(places: [Place], setting: [Size]) -> List<Int> {
  require setting.size == places.size
  proved require are_packable(places, setting)
  claim result == packed(places, setting)
  claim never panics

  var words = List.filled(if places.last() is some(last) { last.word + 1 } else { 0 }, 0)
  for option, place in places {
    invariant every at, word in words { word == word_at(places, setting, at, option) }

    prove word_at(places, setting, place.word, option + 1)
      == words[place.word] + place.weight * setting[option]
    words[place.word] += place.weight * setting[option]
  }

  words
}

// Changes one option's value in a packed setting, without going over the others.
pub fn repack(edit words: [Int], place: Place, from: Size, to: Size) {
  proved require place.word < words.size, 0 <= words[place.word] <= Int.max_value()
  proved require 0 <= words[place.word] + place.weight * (to - from) <= Int.max_value()
  claim place.word < words.size
  claim words
    == (old words).with_item_at(place.word, (old words)[place.word] + place.weight * (to - from))
  claim never panics

  words[place.word] += place.weight * (to - from)
}

pub spec fn packed(places: [Place], setting: [Int]) -> [Int] {
  range_list(0, word_count(places)).map(word => word_at(places, setting, word, places.size))
}

spec fn word_count(places: [Place]) -> Int {
  if places.last() is some(last) { last.word + 1 } else { 0 }
}

// What the first `count` options add to the word.
spec fn word_at(places: [Place], setting: [Int], word: Int, count: Int) -> Int {
  if count <= 0 or count > min(places.size, setting.size) { return 0 }
  place = places[count - 1]
  word_at(places, setting, word, count - 1)
    + if place.word == word { place.weight * setting[count - 1] } else { 0 }
}

// Whether each option has a word, and no word overflows as its options are added.
pub spec fn are_packable(places: [Place], setting: [Int]) -> Bool {
  (every place in places { place.word < word_count(places) }) and every count in 0..=places.size {
    every word in 0..word_count(places) {
      0 <= word_at(places, setting, word, count) <= Int.max_value()
    }
  }
}

pub spec fn are_places(network: Network, places: [Place]) -> Bool {
  places.size == network.nodes.size and are_spaced(network, places) and have_room(network, places)
}

// Whether all values of each option fit in its word.
spec fn have_room(network: Network, places: [Place]) -> Bool {
  places.size <= network.nodes.size and every option, place in places {
    place.weight * network.nodes[option].value_count <= Int.max_value()
  }
}

// Whether each place starts a new word, or else leaves room for all values of the option before.
spec fn are_spaced(network: Network, places: [Place]) -> Bool {
  places.size <= network.nodes.size
    and (if places.first() is some(first) { first.weight == 1 } else { true })
    and every option in 1..places.size {
      follows(places[option - 1], network.nodes[option - 1].value_count, places[option])
    }
}

spec fn follows(before: Place, value_count: Int, place: Place) -> Bool {
  if place.word == before.word {
    place.weight == before.weight * value_count
  } else {
    place.word == before.word + 1 and place.weight == 1
  }
}
