// What a user's tables say about configurations. The public claims are stated in these terms. Like
// validity.stet, it's written by name, and uses nothing that the code works out.

import ./combinations { Combination, OneOf }
import ./names { Configuration, ConfigurationError, Step }
import ./tables { Row, Table }
import ./validity { has_table, has_value }

// Whether every option and value in the configuration is in the tables.
pub spec fn is_known(tables: [Table], configuration: Configuration) -> Bool {
  every option, value in configuration { has_value(tables, option, value) }
}

pub spec fn is_whole(tables: [Table], configuration: Configuration) -> Bool {
  is_known(tables, configuration) and every table in tables { configuration.has(table.option) }
}

// Whether every option that the combination names has one of its listed values.
pub spec fn matches(configuration: Configuration, combination: [OneOf]) -> Bool {
  every one_of in combination {
    configuration.get(one_of.option) is some(value) and one_of.values.has(value)
  }
}

pub spec fn matches_none(configuration: Configuration, forbidden: [Combination]) -> Bool {
  every combination in forbidden { not matches(configuration, combination) }
}

pub spec fn is_first_match(
  configuration: Configuration,
  forbidden: [Combination],
  position: Int,
) -> Bool {
  0 <= position < forbidden.size
    and matches(configuration, forbidden[position])
    and every earlier in 0..position { not matches(configuration, forbidden[earlier]) }
}

// Whether the combination lists the fixed value of each option that has one.
pub spec fn can_match(fixed: Configuration, combination: [OneOf]) -> Bool {
  every one_of in combination {
    if fixed.get(one_of.option) is some(value) { one_of.values.has(value) }
  }
}

// Whether the configuration really has the problem that the error describes.
pub spec fn has_problem(
  tables: [Table],
  forbidden: [Combination],
  configuration: Configuration,
  error: ConfigurationError,
) -> Bool {
  match error {
    :unknown_option(option) => configuration.has(option) and not has_table(tables, option)
    :unknown_value(option, value) => configuration.get(option) == value
      and has_table(tables, option)
      and not has_value(tables, option, value)
    :missing_option(option) => has_table(tables, option) and not configuration.has(option)
    :forbidden(position) =>
      is_whole(tables, configuration) and is_first_match(configuration, forbidden, position)
  }
}

// Whether the row's `when` has the values that the table's dependencies have now.
pub spec fn applies(table: Table, row: Row, now: SpecMap<Text, Text>) -> Bool {
  row.when.size == table.depends_on.size
    and every at, other in table.depends_on { now.get(other) == row.when[at] }
}

// Whether the table's option has the value that comes first in the row that applies.
pub spec fn has_first_choice(table: Table, configuration: Configuration) -> Bool {
  any row in table.rows {
    applies(table, row, SpecMap.of(configuration))
      and row.ranking.first() is some(value)
      and configuration.get(table.option) == value
  }
}

// Whether the ranking lists `better` before `worse`.
pub spec fn prefers(ranking: [Text], better: Text, worse: Text) -> Bool {
  any later, value in ranking {
    value == worse and any earlier in 0..later { ranking[earlier] == better }
  }
}

// Whether the step starts from its option's present value, and the row that applies prefers the new
// one.
pub spec fn is_improvement(tables: [Table], now: SpecMap<Text, Text>, step: Step) -> Bool {
  now.get(step.option) == step.from and any table in tables {
    table.option == step.option and any row in table.rows {
      applies(table, row, now) and prefers(row.ranking, step.to, step.from)
    }
  }
}

// Whether the steps turn `now` into `goal`, and each one is an improvement when it's made.
pub spec fn improves_to(
  tables: [Table],
  now: SpecMap<Text, Text>,
  steps: [Step],
  goal: Configuration,
) -> Bool {
  step = steps.first() else return now == SpecMap.of(goal)
  is_improvement(tables, now, step)
    and improves_to(tables, now.with_entry(step.option, step.to), steps[1..], goal)
}

// Lets a claim be about every list of steps, with no limit on its size.
pub spec data Steps { all: List<Step> }

pub spec fn beats(tables: [Table], better: Configuration, worse: Configuration) -> Bool {
  any steps: Steps {
    steps.all.size > 0 and improves_to(tables, SpecMap.of(worse), steps.all, better)
  }
}

// Whether each step's table is listed later than that of the step before it. Two steps of one
// option are left out, since side by side they'd be spare.
pub spec fn is_in_table_order(tables: [Table], steps: [Step]) -> Bool {
  every at in 1..steps.size {
    table_position(tables, steps[at - 1].option) < table_position(tables, steps[at].option)
  }
}

pub spec fn table_position(tables: [Table], option: Text) -> Int {
  tables.find_where(table => table.option == option) else tables.size
}

// Whether the chain would still lead to `better` with fewer steps for some two changes of one
// option that have no other change of it between them.
pub spec fn has_spare_step(
  tables: [Table],
  worse: Configuration,
  steps: [Step],
  better: Configuration,
) -> Bool {
  any last in 0..steps.size {
    any first in 0..last {
      is_spare_pair(tables, SpecMap.of(worse), steps, better, first, last)
    }
  }
}

// One change could replace both, at the place of either, or they undo each other and could both go.
pub spec fn is_spare_pair(
  tables: [Table],
  start: SpecMap<Text, Text>,
  steps: [Step],
  goal: Configuration,
  first: Int,
  last: Int,
) -> Bool {
  require 0 <= first < last < steps.size

  (head, between, tail) = (steps[..first], steps[first + 1..last], steps[last + 1..])
  direct = Step { option: steps[first].option, from: steps[first].from, to: steps[last].to }
  steps[last].option == direct.option
    and (every step in between { step.option != direct.option })
    and (improves_to(tables, start, head + ([direct] + between) + tail, goal)
      or improves_to(tables, start, head + (between + [direct]) + tail, goal)
      or (direct.from == direct.to and improves_to(tables, start, head + between + tail, goal)))
}
