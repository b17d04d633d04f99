// Translates between the names that a user writes and the numbers that a Network uses.

// An option's number is its position in the Map, and a value's is its position in the Set.
pub data Names { values_of: Map<Text, Set<Text>> }
