// Forbidden combinations as a user writes them, and with numbers in place of names.

import ./names { Names }
import ./network { Network }
import ./tables { Table }
import ./validity {
  are_well_formed, has_table, has_value, is_first_malformed, is_malformed_by, is_well_formed,
}

// One option, and the values of it that a combination is about.
pub data OneOf { option: Text, values: List<Text> }

// A configuration matches a combination if every option in it has one of its listed values.
pub type Combination = List<OneOf>

pub type CombinationError =
  | no_options
  | unknown_option(option: Text)
  | repeated_option(option: Text)
  | no_values(option: Text)
  | unknown_value(option: Text, value: Text)

CombinationError is Shown {
  fn text(self) -> Text {
    match self {
      :no_options => "no option is named"
      :unknown_option(option) => "there's no option named {option}"
      :repeated_option(option) => "{option} is named more than once"
      :no_values(option) => "no values are listed for {option}"
      :unknown_value(option, value) => "{option} has no value named {value}"
    }
  }
}

// The first combination that doesn't fit the tables. Positions start at 0.
pub data BadCombination { position: Int, problem: CombinationError }

BadCombination is Shown {
  fn text(self) -> Text { "the combination at position {@position}: {@problem}" }
}

// A combination by number, which maps each of its options to the values that are listed.
pub type Pattern = Map<Size, Values>

// A search copies these into most of the rules that it learns, so they're shared.
pub type Values = Frozen<Set<Size>>

// Checks the combinations, and numbers their options and values.
pub fn compile(
  forbidden: [Combination],
  names: Names,
  tables: ProofOnly<List<Table>>,
) -> List<Pattern> fails BadCombination {
  proved require are_names_of(tables, names)
  claim succeeds == are_well_formed(tables, forbidden)
  claim if succeeds { are_patterns_of(forbidden, names, result) }
  claim if fails bad { is_first_malformed(tables, forbidden, bad) }

  var patterns = List<Pattern>()
  for position, combination in forbidden {
    invariant patterns.size == position and every done in 0..position {
      is_well_formed(tables, forbidden[done])
        and is_pattern_of(forbidden[done], names, patterns[done])
    }

    patterns.push(pattern_of(combination, names, tables) catch problem {
      fail BadCombination { position, problem }
    })
  }

  patterns
}

fn pattern_of(combination: [OneOf], names: Names, tables: ProofOnly<List<Table>>) -> Pattern
    fails CombinationError {
  proved require are_names_of(tables, names)
  claim succeeds == is_well_formed(tables, combination)
  claim if succeeds { is_pattern_of(combination, names, result) }
  claim if fails error { is_malformed_by(tables, combination, error) }

  if combination.is_empty() { fail :no_options }
  var pattern = Pattern()
  for at, one_of in combination {
    invariant is_pattern_of(combination[..at], names, pattern)
    invariant at == 0 or is_well_formed(tables, combination[..at])

    option = names.values_of.position(one_of.option) else fail :unknown_option(one_of.option)
    if pattern.has(option) { fail :repeated_option(one_of.option) }
    pattern[option] = listed_values(one_of, names.values_of.value_at(option))
  }

  pattern
}

fn listed_values(one_of: OneOf, known: Set<Text>) -> Values fails CombinationError {
  claim succeeds == (one_of.values.size > 0 and every value in one_of.values { known.has(value) })
  claim if succeeds { are_numbers_of(one_of.values, known, result) }
  claim if fails error {
    match error {
      :no_values(option) => option == one_of.option and one_of.values.size == 0
      :unknown_value(option, value) =>
        option == one_of.option and one_of.values.has(value) and not known.has(value)
      else => false
    }
  }

  if one_of.values.is_empty() { fail :no_values(one_of.option) }
  var values = Set<Size>()
  for value in one_of.values {
    values.add(known.position(value) else fail :unknown_value(one_of.option, value))
  }

  Frozen.of(values)
}

// Returns the position of the first pattern that the setting matches.
pub fn first_match(patterns: [Pattern], setting: [Size]) -> Size? {
  proved require every pattern in patterns { is_before(pattern, setting.size) }
  claim (result is none) == matches_none(setting, patterns)
  claim if result is some(position) {
    position < patterns.size
      and matches(setting, patterns[position])
      and every earlier in 0..position { not matches(setting, patterns[earlier]) }
  }

  claim never panics

  patterns.find_where(pattern => pattern.all((option, values) => values.has(setting[option])))
}

pub spec fn matches(setting: [Int], pattern: Pattern) -> Bool {
  every option, values in pattern { option < setting.size and lists(values, setting[option]) }
}

pub spec fn matches_none(setting: [Int], patterns: [Pattern]) -> Bool {
  every pattern in patterns { not matches(setting, pattern) }
}

pub spec fn lists(values: Set<Size>, value: Int) -> Bool {
  0 <= value <= 1 << 56 and values.has(value)
}

// Whether all of the pattern's options come before this one.
pub spec fn is_before(pattern: Pattern, option: Int) -> Bool {
  every other, _ in pattern { other < option }
}

// Whether the network has all of the pattern's options and values.
pub spec fn fits(network: Network, pattern: Pattern) -> Bool {
  every option, values in pattern {
    option < network.nodes.size
      and every value in values { value < network.nodes[option].value_count }
  }
}

// Whether the names are those of just the tables' options and values.
pub spec fn are_names_of(tables: [Table], names: Names) -> Bool {
  (every option: Text { names.values_of.has(option) == has_table(tables, option) })
    and every option, values in names.values_of {
      every value: Text { values.has(value) == has_value(tables, option, value) }
    }
}

pub spec fn are_patterns_of(forbidden: [Combination], names: Names, patterns: [Pattern]) -> Bool {
  patterns.size == forbidden.size
    and every position, pattern in patterns { is_pattern_of(forbidden[position], names, pattern) }
}

// Whether the pattern says what the combination does, and no more.
pub spec fn is_pattern_of(combination: [OneOf], names: Names, pattern: Pattern) -> Bool {
  (every one_of in combination {
    names.values_of.position(one_of.option) is some(option)
      and pattern.get(option) is some(values)
      and are_numbers_of(one_of.values, names.values_of.value_at(option), values)
  })
    and every option, _ in pattern {
      any one_of in combination { names.values_of.position(one_of.option) == option }
    }
}

pub spec fn are_numbers_of(listed: [Text], known: Set<Text>, values: Set<Size>) -> Bool {
  (every name in listed { known.position(name) is some(value) and values.has(value) })
    and every value in values { value < known.size and listed.has(known.key_at(value)) }
}
