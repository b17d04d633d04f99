// Translates between the names that a user writes and the numbers that a Network uses.

import ./chains { Flip }

// Maps the name of each option that has been chosen to the name of its value.
pub type Configuration = Map<Text, Text>

// A single improvement, which changes one option to a value that its table prefers.
pub data Step { option: Text, from: Text, to: Text }

Step is Shown {
  fn text(self) -> Text { "{@option}: {@from} -> {@to}" }
}

// Why a configuration was refused.
pub type ConfigurationError =
  | unknown_option(option: Text)
  | unknown_value(option: Text, value: Text)
  // Only a whole configuration can be ordered or compared, and only an allowed one.
  | missing_option(option: Text)
  // The position of the first combination that it matches.
  | forbidden(combination: Int)

ConfigurationError is Shown {
  fn text(self) -> Text {
    match self {
      :unknown_option(option) => "there's no option named {option}"
      :unknown_value(option, value) => "{option} has no value named {value}"
      :missing_option(option) => "no value is given for {option}"
      :forbidden(combination) => "the configuration is forbidden by combination {combination}"
    }
  }
}

// An option's number is its position in the Map, and a value's is its position in the Set.
pub data Names { values_of: Map<Text, Set<Text>> }

// Returns the number of each option's value, or none for an option that hasn't been chosen.
pub fn Names.choices(self, partial: Configuration) -> List<Size?> fails ConfigurationError {
  claim succeeds == @knows(partial)
  claim if fails error {
    @has_problem(partial, error) and error is not :missing_option(_)
  }

  claim if succeeds { result.size == @values_of.size }
  claim if succeeds {
    every name, value in partial {
      @values_of.position(name) is some(option)
        and result[option] is some(number)
        and @values_of.value_at(option).position(value) == number
    }
  }

  claim if succeeds {
    every option, choice in result {
      (choice is not none) == partial.has(@values_of.key_at(option))
    }
  }

  var choices = List<Size?>.filled(@values_of.size, none)
  for name, value in partial {
    option = @values_of.position(name) else fail :unknown_option(name)
    number = @values_of.value_at(option).position(value) else fail :unknown_value(name, value)
    choices[option] = number
  }

  choices
}

pub fn Names.setting(self, whole: Configuration) -> List<Size> fails ConfigurationError {
  claim succeeds == @is_whole(whole)
  claim if fails error { @has_problem(whole, error) }
  claim if succeeds { result == @numbers(whole) }

  var setting = List<Size>()
  for option, choice in @choices(whole) {
    setting.push(choice else fail :missing_option(@values_of.key_at(option)))
  }

  setting
}

pub fn Names.configuration(self, setting: [Size]) -> Configuration {
  require setting.size == @values_of.size
  claim @is_whole(result) and @numbers(result) == setting
  claim every option, value in setting {
    result.get(@values_of.key_at(option)) == @values_of.value_at(option).key_at(value)
  }

  var configuration = Configuration()
  for option, value in setting {
    invariant every done in 0..option {
      configuration.get(@values_of.key_at(done)) == @values_of.value_at(done).key_at(setting[done])
    }

    prove @values_of.position(@values_of.key_at(option)) == option
    configuration[@values_of.key_at(option)] = @values_of.value_at(option).key_at(value)
  }

  configuration
}

pub fn Names.step(self, flip: Flip) -> Step {
  proved require flip.option < @values_of.size
  proved require max(flip.from, flip.to) < @values_of.value_at(flip.option).size
  claim @flip(result) == flip
  claim never panics

  values = @values_of.value_at(flip.option)
  Step {
    option: @values_of.key_at(flip.option),
    from: values.key_at(flip.from),
    to: values.key_at(flip.to),
  }
}

// Whether every option and value in the configuration is in the tables.
pub spec fn Names.knows(self, configuration: Configuration) -> Bool {
  every option, value in configuration {
    @values_of.get(option) is some(values) and values.has(value)
  }
}

pub spec fn Names.is_whole(self, configuration: Configuration) -> Bool {
  @knows(configuration)
    and every option in 0..@values_of.size { configuration.has(@values_of.key_at(option)) }
}

pub spec fn Names.has_problem(
  self,
  configuration: Configuration,
  error: ConfigurationError,
) -> Bool {
  match error {
    :unknown_option(option) => configuration.has(option) and not @values_of.has(option)
    :unknown_value(option, value) => configuration.get(option) == value
      and @values_of.get(option) is some(values)
      and not values.has(value)
    :missing_option(option) => @values_of.has(option) and not configuration.has(option)
    :forbidden(_) => false
  }
}

// The setting that a whole configuration stands for.
pub spec fn Names.numbers(self, configuration: Configuration) -> [Int] {
  range_list(0, @values_of.size).map(option => @number(configuration, option) else -1)
}

spec fn Names.number(self, configuration: Configuration, option: Int) -> Int? {
  require 0 <= option < @values_of.size

  @values_of.value_at(option).position(try configuration.get(@values_of.key_at(option)))
}

// The value that the setting gives to the option with this name.
pub spec fn Names.value_name(self, setting: [Int], name: Text) -> Text? {
  option = try @values_of.position(name)
  (values, value) = (@values_of.value_at(option), try setting.get(option))
  if 0 <= value < values.size { values.key_at(value) } else { none }
}

// The flip that a step stands for, if its names are known.
pub spec fn Names.flip(self, step: Step) -> Flip? {
  option = try @values_of.position(step.option)
  values = @values_of.value_at(option)
  Flip { option, from: try values.position(step.from), to: try values.position(step.to) }
}

// Different configurations stand for different settings.
pub proof fn numbers_tell_apart(names: Names, a: Configuration, b: Configuration) {
  require names.is_whole(a), names.is_whole(b)
  claim if names.numbers(a) == names.numbers(b) { a == b }

  if names.numbers(a) == names.numbers(b) {
    prove every option in 0..names.values_of.size {
      a.get(names.values_of.key_at(option)) == b.get(names.values_of.key_at(option))
    }
  }
}
