// A slow, plain version of the spec for the tests. It reads the tables by name, and uses none of
// the package's code.

import random { Rng }
import ./preferences { Combination, Configuration, OneOf, Row, Step, Table }

// Every configuration of the tables' options.
pub fn all_configurations(tables: [Table]) -> List<Configuration> {
  var all: List<Configuration> = [Configuration()]
  for table in tables {
    all = all.flat_map(partial => table.values.map(value => changed(partial, table.option, value)))
  }

  all
}

pub fn changed(take configuration: Configuration, option: Str, value: Str) -> Configuration {
  configuration[option] = value
  configuration
}

// A partial configuration only matches if it has every option that's named.
pub fn matches(configuration: Configuration, combination: Combination) -> Bool {
  combination.all(
    one_of => configuration.get(one_of.option) is some(value) and one_of.values.has(value)
  )
}

pub fn first_match(configuration: Configuration, forbidden: [Combination]) -> Int? {
  forbidden.find_where(combination => matches(configuration, combination))
}

fn ranking(table: Table, configuration: Configuration) -> List<Text> {
  context = table.depends_on.map(option => copy configuration[option])
  row = table.rows.first_where(row => row.when == context) else panic("a row is missing")
  row.ranking
}

// The values that the table prefers to the one that its option has now.
pub fn preferred_values(table: Table, configuration: Configuration) -> List<Text> {
  values = ranking(table, configuration)
  copy values[..values.find(configuration[table.option]) else panic("a value is missing")]
}

// Whether the steps lead from `worse` to `better`, each to a value that its table prefers.
pub fn is_chain(
  tables: [Table],
  worse: Configuration,
  steps: [Step],
  better: Configuration,
) -> Bool {
  var current = copy worse
  for step in steps {
    table = tables.first_where(table => table.option == step.option) else return false
    if current[step.option] != step.from or not preferred_values(table, current).has(step.to) {
      return false
    }

    current[step.option] = step.to
  }

  current == better
}

// Whether two changes of one option, with no other change of it between them, could be replaced by
// one at the place of either, or both be left out.
pub fn has_spare_step(
  tables: [Table],
  worse: Configuration,
  steps: [Step],
  better: Configuration,
) -> Bool {
  for at, first in steps {
    (head, rest) = (steps[..at], steps[at + 1..])
    next = rest.find_where(step => step.option == first.option) else continue
    (between, tail) = (rest[..next], rest[next + 1..])
    direct: List<Step> = [Step { option: first.option, from: first.from, to: rest[next].to }]
    if is_chain(tables, worse, head + direct + between + tail, better)
        or is_chain(tables, worse, head + between + direct + tail, better)
        or (first.from == rest[next].to
          and is_chain(tables, worse, head + between + tail, better)) {
      return true
    }
  }

  false
}

// Whether `a` has the preferred value at the first option on which the two differ, taking the
// tables in turn.
pub fn goes_before(tables: [Table], a: Configuration, b: Configuration) -> Bool {
  in_order = in_turn(tables)
  first = in_order.first_where(table => a[table.option] != b[table.option]) else return false
  preferred_values(first, b).has(a[first.option])
}

pub fn keeps(configuration: Configuration, fixed: Configuration) -> Bool {
  fixed.all((option, value) => configuration[option] == value)
}

// Of the allowed configurations that keep the fixed values, the one that goes before all the rest.
pub fn best_allowed(
  tables: [Table],
  forbidden: [Combination],
  fixed: Configuration,
) -> Configuration? {
  var best: Configuration? = none
  for other in all_configurations(tables) {
    if not keeps(other, fixed) or first_match(other, forbidden) is not none { continue }
    if best is not some(leader) or goes_before(tables, other, leader) { best = other }
  }

  best
}

// Whether the end is reached if each unfixed option in turn takes its best value that doesn't yet
// make a match.
pub fn has_no_dead_end(tables: [Table], forbidden: [Combination], fixed: Configuration) -> Bool {
  var chosen = copy fixed
  for table in in_turn(tables) {
    if chosen.has(table.option) { continue }
    chosen[table.option] = ranking(table, chosen)
        .first_where(value => first_match(changed(chosen, table.option, value), forbidden) is none)
      else return false
  }

  first_match(chosen, forbidden) is none
}

// The combinations as the turns take them, with one more for each value that's struck out.
pub fn after_striking(
  tables: [Table],
  forbidden: [Combination],
  fixed: Configuration,
) -> List<Combination> {
  var first_choices = copy fixed
  for table in in_turn(tables).filter(each => not fixed.has(each.option)) {
    first_choices[table.option] = ranking(table, first_choices)[0]
  }

  all = Map.of(
    tables,
    table => (
      copy table.option,
      if fixed.get(table.option) is some(value) { [value] } else { ranking(table, first_choices) },
    ),
  )
  open = forbidden
    .filter(each => each.all(one_of => all[one_of.option].any(value => one_of.values.has(value))))
    .map(each => without_certain(each, all))

  var left = copy all, struck = List<Combination>()
  while next_to_strike(open, left) is some((option, value)) {
    left[option].retain(each => each != value)
    struck.push([OneOf { option, values: [value] }])
  }

  open.map(each => without_certain(each, left)) + struck
}

// Leaves out each option that has only values that the combination lists.
fn without_certain(combination: Combination, values: Map<Text, List<Text>>) -> Combination {
  combination.filter(one_of => not values[one_of.option].all(value => one_of.values.has(value)))
}

fn next_to_strike(forbidden: [Combination], left: Map<Text, List<Text>>) -> (Text, Text)? {
  for option, values in left {
    for place, value in values {
      alone = changed(Configuration(), option, value)
      if first_match(alone, forbidden) is not none { return (option, value) }
      if place < 2
          and left.any(
            (other, others) => other != option
              and others.all(
                each => first_match(changed(alone, other, each), forbidden) is not none
              )
          ) {
        return (option, value)
      }
    }
  }

  none
}

// Whether the combinations are all linked to each other through shared options that aren't fixed.
pub fn are_linked(combinations: [Combination], fixed: Configuration) -> Bool {
  unfixed = combinations.map(
    each => Set.of(each.map(one_of => copy one_of.option).filter(option => not fixed.has(option)))
  )
  var reached = copy unfixed[0]
  for _ in unfixed {
    for options in unfixed {
      if reached.has_any(options) { reached.add_all(options) }
    }
  }

  unfixed[1..].all(options => reached.has_any(options))
}

// Puts each table after all that it depends on. Within that, the first comes as early as it can, so
// only what it needs is ahead of it, and then the second does, and so on.
pub fn in_turn(tables: [Table]) -> List<Table> {
  [first, ..] = tables else return []
  var needed = Set.of(first.depends_on)
  for _ in tables {
    for table in tables {
      if needed.has(table.option) { needed.extend(table.depends_on) }
    }
  }

  ahead = tables[1..].filter(table => needed.has(table.option))
  behind = tables[1..].filter(table => not needed.has(table.option))
  in_turn(ahead) + [first] + in_turn(behind)
}

// Every configuration, and for each the positions of those that beat it.
pub data World { all: List<Configuration>, beaten_by: List<Set<Int>> }

pub fn World.of(tables: [Table]) -> World {
  all = all_configurations(tables)
  improvements = all.map(
    from => tables.flat_map(
      table => preferred_values(table, from).map(
        value => all.find(changed(from, table.option, value))
          else panic("all has every configuration")
      )
    )
  )

  beaten_by = improvements.map(first_steps => {
    var reached = Set<Int>(), waiting = copy first_steps
    while waiting.pop() is some(next) {
      if reached.add(next) { waiting.extend(improvements[next]) }
    }

    reached
  })

  World { all, beaten_by }
}

// Whether a chain of one or more single improvements leads from `worse` to `better`.
pub fn World.beats(self, better: Int, worse: Int) -> Bool { @beaten_by[worse].has(better) }

pub fn World.position(self, configuration: Configuration) -> Int {
  @all.find(configuration) else panic("not a whole configuration")
}

// Valid tables, in a random order, with at most `most` configurations. They vary from having no
// dependencies to having all that they could.
pub fn random_tables(edit rng: Rng, most: Int) -> List<Table> {
  var tables = List<Table>(), count = 1
  density = rng.float()
  sizes: List<Int> = if rng.chance(0.5) { [2] } else { [1, 2, 2, 3, 3, 4] }
  loop {
    size = sizes[rng.below(sizes.size)]
    count *= size
    if count > most { break }
    parents = rng.sample(tables, tables.size).filter(_ => rng.chance(density))
    tables.push(random_table(edit rng, "option {tables.size}", size, parents))
  }

  rng.shuffle(edit tables)
  tables
}

// Valid tables with far too many configurations for a World.
pub fn large_tables(edit rng: Rng, options: Int, size: Int, most_parents: Int) -> List<Table> {
  var tables = List<Table>()
  for n in 0..options {
    parents = rng.sample(tables, rng.between(0, most_parents))
    tables.push(random_table(edit rng, "option {n}", size, parents))
  }

  rng.shuffle(edit tables)
  tables
}

// Two tables have some values' names in common, and some of their own.
pub fn random_table(edit rng: Rng, option: Str, size: Int, parents: [Table]) -> Table {
  names = rng.sample(List.filled_by(size + 2, n => "value {n}"), size)
  rows = all_configurations(parents).map(context => Row {
    when: parents.map(parent => copy context[parent.option]),
    ranking: rng.sample(names, size),
  })

  Table {
    option,
    values: rng.sample(names, size),
    depends_on: parents.map(parent => copy parent.option),
    rows: rng.sample(rows, rows.size),
  }
}

// Well-formed combinations, which vary from ruling out nothing to ruling out everything. Some
// repeat a value, and some list all of an option's values.
pub fn random_combinations(edit rng: Rng, tables: [Table]) -> List<Combination> {
  (fewest_options, most_values) = (rng.between(1, 3), rng.between(1, 3))
  List.filled_by(rng.below(5 * tables.size), _ => {
    rng.sample(tables, fewest_options + rng.below(2)).map(table => OneOf {
      option: table.option,
      values: List.filled_by(rng.between(1, most_values), _ => random_value(edit rng, table)),
    })
  })
}

// Many narrow combinations, which lead to dead ends far more often. They leave one configuration
// allowed, or a few.
pub fn tight_combinations(edit rng: Rng, tables: [Table]) -> List<Combination> {
  survivor = Map.of(tables, table => (copy table.option, random_value(edit rng, table)))
  open = tables.filter(table => table.values.size > 1)
  drawn = List.filled_by(rng.between(4, 12) * open.size, _ => {
    rng.sample(open, 3)
      .map(table => OneOf { option: table.option, values: [random_value(edit rng, table)] })
  })

  drawn.filter(combination => not matches(survivor, combination))
}

// Most of these name two options, and come in groups, so they often leave a value nothing to go
// with.
pub fn paired_combinations(edit rng: Rng, tables: [Table]) -> List<Combination> {
  open = tables.filter(table => table.values.size > 1)
  var combinations = List<Combination>()
  for _ in 0..rng.below(2 * open.size + 1) {
    named = rng.sample(open, if rng.chance(0.7) { 2 } else { 3 })
    for _ in 0..rng.between(1, named.sum(table => table.values.size) / 2) {
      combinations.push(named.map(table => OneOf {
        option: table.option,
        values: rng.sample(table.values, rng.between(1, table.values.size - 1)),
      }))
    }
  }

  combinations
}

pub fn random_value(edit rng: Rng, table: Table) -> Text {
  table.values[rng.below(table.values.size)]
}
