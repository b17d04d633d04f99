// Runs tables that are far larger than a person would write through a real build.

import preferences {
  Combination, Configuration, ConfigurationError, NoCompletion, OneOf, Preferences, Row, Table,
}

data WrongAnswer { about: Text }

fn check(about: Str, holds: Bool) {
  if not holds { fail WrongAnswer { about } }
}

fn digit_table(option: Str, take depends_on: List<Text>, prefers_one: fn([Text]) -> Bool) -> Table {
  var conditions: List<List<Text>> = [[]]
  for _ in depends_on {
    conditions = conditions.flat_map(when => [when + ["0"], when + ["1"]])
  }

  rows = conditions.map(when => Row {
    when,
    ranking: if prefers_one(when) { ["1", "0"] } else { ["0", "1"] },
  })

  Table { option, values: ["0", "1"], depends_on, rows }
}

fn all_at(tables: [Table], value: Str) -> Configuration {
  Map.of(tables, table => (copy table.option, copy value))
}

// In each of these cases the best is all ones, and a chain from all zeros changes each option once.
fn check_ones_win(about: Str, tables: [Table]) {
  built = Preferences.new(tables)
  (zeros, ones) = (all_at(tables, "0"), all_at(tables, "1"))
  check("completing {about}", built.complete(Map()) == ones)
  check("ordering {about}", built.order([zeros, ones]) == [ones, zeros])
  check(
    "comparing {about}",
    built.compare(ones, zeros) is :better(chain) and chain.size == tables.size,
  )
}

fn long_line() {
  var tables: List<Table> = [digit_table("0", [], _ => true)]
  for n in 1..3000 {
    tables.push(digit_table("{n}", ["{n - 1}"], when => when[0] == "1"))
  }

  tables.reverse()
  check_ones_win("3,000 options in a line", tables)
}

fn wide_table() {
  parents = List.filled_by(16, n => "{n}")
  wide = digit_table("wide", parents, when => not when.has("0"))
  check_ones_win(
    "a table of 65,536 rows",
    parents.map(parent => digit_table(parent, [], _ => true)) + [wide],
  )
}

fn many_values() {
  values = List.filled_by(100_000, n => "{n}")
  tables: List<Table> = [Table { option: "dial", values, rows: [Row { ranking: values }] }]
  built = Preferences.new(tables)
  candidates = values.map(value => all_at(tables, value))
  check("ordering 100,000 candidates", built.order(candidates.reversed()) == candidates)
  check(
    "comparing among 100,000 values",
    built.compare(candidates[99_999], candidates[0]) is :worse([_]),
  )
}

// The search goes through every value of the dial, and the chain only keeps the one that's needed.
fn dial_and_switch() {
  values = List.filled_by(5000, n => "{n + 1}")
  rows = values.map(value => Row {
    when: [value],
    ranking: if value == "4999" { ["on", "off"] } else { ["off", "on"] },
  })

  built = Preferences.new([
    Table { option: "dial", values, rows: [Row { ranking: values.reversed() }] },
    Table { option: "switch", values: ["on", "off"], depends_on: ["dial"], rows },
  ])
  better: Configuration = Map.of_pairs([("dial", "5000"), ("switch", "on")])
  worse: Configuration = Map.of_pairs([("dial", "1"), ("switch", "off")])
  check(
    "a dial of 5,000 values",
    built.compare(better, worse) is :better(chain)
      and chain.map(step => "{step}")
        == ["dial: 1 -> 4999", "switch: off -> on", "dial: 4999 -> 5000"],
  )
}

// Each of these options takes one try.
fn tries_without_a_budget() {
  tables = List.filled_by(10_001, n => digit_table("{n}", [], _ => true))
  built = Preferences.new(tables)
  var start = all_at(tables, "0")
  ones = all_at(tables, "1")
  check("stopping after 10,000 tries", built.compare(ones, start) is :undecided)
  start["0"] = "1"
  check("making 10,000 tries", built.compare(ones, start) is :better(_))
}

fn steps_in_order() {
  tables = List.filled_by(1000, n => digit_table("o{n + 1}", [], _ => true))
  (built, zeros, ones) = (Preferences.new(tables), all_at(tables, "0"), all_at(tables, "1"))
  started = Clock.monotonic()
  check(
    "1,000 steps in order",
    built.compare(ones, zeros, budget: 1000) is :better(chain)
      and chain.map(step => "{step}") == tables.map(table => "{table.option}: 0 -> 1"),
  )
  check("the time for 1,000 steps", Clock.monotonic() - started < 500ms)
  check("1,000 steps in 999 tries", built.compare(ones, zeros, budget: 999) is :undecided)
}

// The last option can only improve to 1 before the one ahead of it does.
fn one_step_out_of_order() {
  var tables = List.filled_by(9999, n => digit_table("{n}", [], _ => true))
  tables.push(digit_table("9999", ["9998"], when => when[0] == "0"))
  check(
    "10,000 steps, with one out of order",
    Preferences.new(tables).compare(all_at(tables, "1"), all_at(tables, "0")) is :better(chain)
      and chain.map(step => step.option) == List.filled_by(9998, n => "{n}") + ["9999", "9998"],
  )
}

fn both_at(first: Str, second: Str, value: Str) -> Combination {
  [OneOf { option: first, values: [value] }, OneOf { option: second, values: [value] }]
}

fn no_two_neighbors() {
  tables = List.filled_by(30_000, n => digit_table("{n}", [], _ => true))
  forbidden = List.filled_by(29_999, n => both_at("{n}", "{n + 1}", "1"))
  started = Clock.monotonic()
  best = Preferences.new(tables, forbidden).complete(Map(), budget: 0)
  check("the time for 30,000 neighbors", Clock.monotonic() - started < 1s)
  check(
    "30,000 neighbors",
    best.size == 30_000 and every n in 0..30_000 { best["{n}"] == "{1 - n % 2}" },
  )
}

fn is_undecided(complete: fn() -> Configuration fails ConfigurationError | NoCompletion) -> Bool {
  _ = complete() catch NoCompletion(why) { return why is :undecided }
  false
}

fn thirteen_in_twelve() {
  values = List.filled_by(12, n => "{n}")
  var tables = List<Table>(), forbidden = List<Combination>()
  for n in 0..13 {
    tables.push(Table { option: "{n}", values, rows: [Row { ranking: values }] })
    for other in 0..n {
      forbidden.append(values.map(value => both_at("{other}", "{n}", value)))
    }
  }

  built = Preferences.new(tables, forbidden)
  started = Clock.monotonic()
  check("13 in 12, at a budget of 100", is_undecided(() => built.complete(Map(), budget: 100)))
  check("13 in 12, at the default budget", is_undecided(() => built.complete(Map())))
  check("the time for 13 in 12", Clock.monotonic() - started < 3s)
}

// With the plan at 1, the last option can't be 1, and each has to be 1 if the one before it is. So
// all but the first are at a dead end once.
fn dead_ends_without_a_budget() {
  tables = List.filled_by(10_002, n => digit_table("{n}", [], _ => true))
  var forbidden: List<Combination> = List.filled_by(10_001, n => [
    OneOf { option: "plan", values: ["1"] },
    OneOf { option: "{n}", values: ["1"] },
    OneOf { option: "{n + 1}", values: ["0"] },
  ])
  forbidden.push(both_at("plan", "10001", "1"))
  built = Preferences.new([digit_table("plan", [], _ => true)] + tables, forbidden)
  check("stopping after 10,000 dead ends", is_undecided(() => built.complete(Map())))
  check(
    "backing out of 10,000 dead ends",
    built.complete(all_at(tables[..1], "0"))
      .all((option, value) => (value == "1") == (option == "plan")),
  )
}

fn numbers(low: Int, high: Int) -> List<Text> { List.filled_by(high - low + 1, n => "{low + n}") }

fn among(option: Str, low: Int, high: Int) -> OneOf { OneOf { option, values: numbers(low, high) } }

fn ranked(option: Str, ranking: List<Text>) -> Table {
  Table { option, values: ranking, rows: [Row { ranking }] }
}

// Returns the completion's values, in the order of the tables.
fn completed_within(
  limit: Duration,
  about: Str,
  tables: [Table],
  forbidden: [Combination],
) -> List<Text> {
  built = Preferences.new(tables, forbidden)
  started = Clock.monotonic()
  best = built.complete(Map())
  check("the time for {about}", Clock.monotonic() - started < limit)
  tables.map(table => copy best[table.option])
}

// A minute of the day, which prefers later ones.
fn time(n: Int) -> Table {
  Table { ..ranked("t{n}", numbers(0, 1439).reversed()), values: numbers(0, 1439) }
}

// The times have to be in order if the condition holds, and the last has to be by noon.
fn in_order_by_noon(count: Int, condition: [OneOf], is_by_earlier: Bool) -> List<Combination> {
  var forbidden = List<Combination>()
  for n in 1..count {
    for minute in 0..1440 {
      forbidden.push(
        if is_by_earlier {
          condition + [among("t{n - 1}", minute, minute), among("t{n}", 0, minute)]
        } else {
          condition + [among("t{n - 1}", minute, 1439), among("t{n}", minute, minute)]
        }
      )
    }
  }

  forbidden.push([among("t{count - 1}", 721, 1439)])
  forbidden
}

fn mode() -> Table { ranked("mode", ["serial", "parallel"]) }
fn serial() -> Combination { [OneOf { option: "mode", values: ["serial"] }] }

fn times_of_day(count: Int, is_by_earlier: Bool) {
  (times, expected) = (List.filled_by(count, time), numbers(721 - count, 720))
  (about, limit) = ("{count} times of day", if count == 2 { 1s } else { 5s })
  always = in_order_by_noon(count, [], is_by_earlier)
  check(about, completed_within(limit, about, times, always) == expected)

  if_serial = in_order_by_noon(count, serial(), is_by_earlier)
  check(
    "{about}, with a mode",
    completed_within(limit, about, [mode()] + times, if_serial) == ["serial"] + expected,
  )
}

// At least one item has to be chosen, but each after the first clashes with both values of its
// part.
fn at_least_one(count: Int) {
  items = List.filled_by(count, n => ranked("o{n}", ["0", "1"]))
  parts = List.filled_by(count, n => ranked("z{n}", ["0", "1"]))
  var forbidden: List<Combination> = [items.map(item => among(item.option, 0, 0))]
  for n in 1..count {
    for value in 0..=1 {
      forbidden.push([among("o{n}", 1, 1), among("z{n}", value, value)])
    }
  }

  about = "at least one of {count}"
  best = completed_within(3s, about, items + parts, forbidden)
  check(about, best[0] == "1" and best[1..].all(value => value == "0"))
}

fn main() {
  long_line()
  wide_table()
  many_values()
  dial_and_switch()
  tries_without_a_budget()
  steps_in_order()
  one_step_out_of_order()
  no_two_neighbors()
  thirteen_in_twelve()
  dead_ends_without_a_budget()
  for is_by_earlier in [true, false] {
    times_of_day(2, is_by_earlier)
    times_of_day(6, is_by_earlier)
  }

  at_least_one(5000)
  at_least_one(9000)
}
