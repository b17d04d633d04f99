// Numbers a list of words, in which none may be repeated.

import ./validity { has_repeat, is_repeated }

// The first word that's there for a second time.
pub data Repeat { word: Text }

// Returns a Set in which each word's position is the one that it has in the list.
pub fn numbered(words: [Text]) -> Set<Text> fails Repeat {
  claim fails == has_repeat(words)
  claim if succeeds { is_set_of(words, result) }
  claim if fails repeat { is_repeated(words, repeat.word) }

  var set = Set<Text>()
  for at, word in words {
    invariant is_set_of(words[..at], set)

    if not set.add(word) { fail Repeat { word } }
  }

  set
}

// Whether the set has just these words, in their order.
pub spec fn is_set_of(words: [Text], set: Set<Text>) -> Bool {
  set.size == words.size and every at, word in words { set.key_at(at) == word }
}
