// Shows that a packed setting stands for just one setting, that no word overflows, and that
// `repack` keeps it up to date.

part of packing

pub proof fn packing_tells_apart(network: Network, places: [Place], a: [Int], b: [Int]) {
  require are_places(network, places), network.has_setting(a), network.has_setting(b)
  claim if packed(places, a) == packed(places, b) { a == b }

  if places.size > 0 and packed(places, a) == packed(places, b) {
    prove every word in 0..word_count(places) {
      packed(places, a)[word] == word_at(places, a, word, places.size)
        and packed(places, b)[word] == word_at(places, b, word, places.size)
    }

    digits_tell_apart(network, places, a, b, places.size)
  }
}

// The options before this one add less than its weight to its word, and nothing to later words.
proof fn earlier_digits_are_less(network: Network, places: [Place], setting: [Int], option: Int) {
  require are_places(network, places), network.has_setting(setting), 0 <= option < places.size
  claim 0 <= word_at(places, setting, places[option].word, option) < places[option].weight
  claim every word: Size {
    if word > places[option].word { word_at(places, setting, word, option) == 0 }
  }

  if option > 0 {
    earlier_digits_are_less(network, places, setting, option - 1)
  }
}

proof fn digits_tell_apart(network: Network, places: [Place], a: [Int], b: [Int], count: Int) {
  require are_places(network, places), network.has_setting(a), network.has_setting(b)
  require 1 <= count <= places.size
  require every word in 0..=places[count - 1].word {
    word_at(places, a, word, count) == word_at(places, b, word, count)
  }

  claim a[..count] == b[..count]

  earlier_digits_are_less(network, places, a, count - 1)
  earlier_digits_are_less(network, places, b, count - 1)
  prove word_at(places, a, places[count - 1].word, count)
    == word_at(places, b, places[count - 1].word, count)
  if count > 1 { digits_tell_apart(network, places, a, b, count - 1) }
}

pub proof fn one_word_changes(places: [Place], setting: [Int], option: Int, to: Int) {
  require 0 <= option < places.size == setting.size

  spec (place, words) = (places[option], packed(places, setting))
  claim if place.word < words.size {
    packed(places, setting.with_item_at(option, to))
      == words.with_item_at(place.word, words[place.word] + place.weight * (to - setting[option]))
  }
}

proof fn word_fits(network: Network, places: [Place], setting: [Int], word: Int, count: Int) {
  require are_places(network, places), network.has_setting(setting), 0 <= count <= places.size
  claim 0 <= word_at(places, setting, word, count) <= Int.max_value()

  if count > 0 {
    word_fits(network, places, setting, word, count - 1)
    earlier_digits_are_less(network, places, setting, count - 1)
  }
}

pub proof fn settings_are_packable(network: Network, places: [Place], setting: [Int]) {
  require are_places(network, places), network.has_setting(setting)
  claim are_packable(places, setting)
  claim every word in packed(places, setting) { 0 <= word <= Int.max_value() }

  prove every count in 0..=places.size {
    every word in 0..word_count(places) {
      0 <= word_at(places, setting, word, count) <= Int.max_value()
    }
  } by {
    word_fits(network, places, setting, word, count)
  }
}
