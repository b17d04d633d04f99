// Forbidden combinations as a user writes them, and with numbers in place of names.

import ./names { Names }

// One option, and the values of it that a combination is about.
pub data OneOf { option: Text, values: List<Text> }

// A configuration matches a combination if every option in it has one of its listed values.
pub type Combination = List<OneOf>

pub type CombinationError =
  | no_options
  | unknown_option(option: Text)
  | repeated_option(option: Text)
  | no_values(option: Text)
  | unknown_value(option: Text, value: Text)

CombinationError is Shown {
  fn text(self) -> Text {
    match self {
      :no_options => "no option is named"
      :unknown_option(option) => "there's no option named {option}"
      :repeated_option(option) => "{option} is named more than once"
      :no_values(option) => "no values are listed for {option}"
      :unknown_value(option, value) => "{option} has no value named {value}"
    }
  }
}

// The first combination that doesn't fit the tables. Positions start at 0.
pub data BadCombination { position: Int, problem: CombinationError }

BadCombination is Shown {
  fn text(self) -> Text { "the combination at position {@position}: {@problem}" }
}

// A combination by number, which maps each of its options to the values that are listed.
pub type Pattern = Map<Size, Values>

// A search copies these into most of the rules that it learns, so they're shared.
pub type Values = Frozen<Set<Size>>

// Checks the combinations, and numbers their options and values.
pub fn compile(names: Names, forbidden: [Combination]) -> List<Pattern> fails BadCombination {
  var patterns = List<Pattern>()
  for position, combination in forbidden {
    patterns.push(pattern_of(names, combination) catch problem {
      fail BadCombination { position, problem }
    })
  }

  patterns
}

fn pattern_of(names: Names, combination: Combination) -> Pattern fails CombinationError {
  if combination.is_empty() { fail :no_options }
  var pattern = Pattern()
  for one_of in combination {
    option = names.values_of.position(one_of.option) else fail :unknown_option(one_of.option)
    if pattern.has(option) { fail :repeated_option(one_of.option) }
    pattern[option] = listed_values(one_of, names.values_of.value_at(option))
  }

  pattern
}

fn listed_values(one_of: OneOf, known: Set<Text>) -> Values fails CombinationError {
  if one_of.values.is_empty() { fail :no_values(one_of.option) }
  var values = Set<Size>()
  for value in one_of.values {
    values.add(known.position(value) else fail :unknown_value(one_of.option, value))
  }

  Frozen.of(values)
}

// Returns the position of the first pattern that the setting matches.
pub fn first_match(patterns: [Pattern], setting: [Size]) -> Size? {
  patterns.find_where(pattern => pattern.all((option, values) => values.has(setting[option])))
}
