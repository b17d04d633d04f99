// Runs tables that are far larger than a person would write through a real build.

import preferences {
  Combination, Configuration, ConfigurationError, NoCompletion, OneOf, Preferences, Row, Table,
}
import ./products {
  Product, Wording, among, catalog, combination, dial, dial_and_switch, follower, independent,
  numbers, ranked,
}

data WrongAnswer { about: Text }

fn check(about: Str, holds: Bool) {
  if not holds { fail WrongAnswer { about } }
}

fn digit_table(option: Str, take depends_on: List<Text>, prefers_one: fn([Text]) -> Bool) -> Table {
  var conditions: List<List<Text>> = [[]]
  for _ in depends_on {
    conditions = conditions.flat_map(when => [when + ["0"], when + ["1"]])
  }

  rows = conditions.map(when => Row {
    when,
    ranking: if prefers_one(when) { ["1", "0"] } else { ["0", "1"] },
  })

  Table { option, values: ["0", "1"], depends_on, rows }
}

fn all_at(tables: [Table], value: Str) -> Configuration {
  Map.of(tables, table => (copy table.option, copy value))
}

// In each of these cases the best is all ones, and a chain from all zeros changes each option once.
fn check_ones_win(about: Str, tables: [Table]) {
  built = Preferences.new(tables)
  (zeros, ones) = (all_at(tables, "0"), all_at(tables, "1"))
  check("completing {about}", built.complete(Map()) == ones)
  check("ordering {about}", built.order([zeros, ones]) == [ones, zeros])
  check(
    "comparing {about}",
    built.compare(ones, zeros) is :better(chain) and chain.size == tables.size,
  )
}

fn long_line() {
  var tables: List<Table> = [independent("0")]
  for n in 1..3000 { tables.push(follower("{n}", "{n - 1}")) }

  tables.reverse()
  check_ones_win("3,000 options in a line", tables)
}

fn wide_table() {
  parents = numbers(0, 15)
  wide = digit_table("wide", parents, when => not when.has("0"))
  check_ones_win("a table of 65,536 rows", parents.map(parent => independent(parent)) + [wide])
}

fn many_values() {
  values = numbers(0, 99_999)
  tables: List<Table> = [ranked("dial", values)]
  built = Preferences.new(tables)
  candidates = values.map(value => all_at(tables, value))
  check("ordering 100,000 candidates", built.order(candidates.reversed()) == candidates)
  check(
    "comparing among 100,000 values",
    built.compare(candidates[99_999], candidates[0]) is :worse([_]),
  )
}

// The search goes through every value of the dial, and the chain only keeps the one that's needed.
fn long_dial() {
  question = dial_and_switch(5000)
  built = Preferences.new(question.tables)
  check(
    "a dial of 5,000 values",
    built.compare(question.first, question.second) is :better(chain)
      and chain.map(step => "{step}")
        == ["dial: 1 -> 4999", "switch: off -> on", "dial: 4999 -> 5000"],
  )
}

// Each of these options takes one try.
fn tries_without_a_budget() {
  tables = List.filled_by(10_001, n => independent("{n}"))
  built = Preferences.new(tables)
  var start = all_at(tables, "0")
  ones = all_at(tables, "1")
  check("stopping after 10,000 tries", built.compare(ones, start) is :undecided)
  start["0"] = "1"
  check("making 10,000 tries", built.compare(ones, start) is :better(_))
}

fn steps_in_order() {
  tables = List.filled_by(1000, n => independent("o{n + 1}"))
  (built, zeros, ones) = (Preferences.new(tables), all_at(tables, "0"), all_at(tables, "1"))
  started = Clock.monotonic()
  check(
    "1,000 steps in order",
    built.compare(ones, zeros, budget: 1000) is :better(chain)
      and chain.map(step => "{step}") == tables.map(table => "{table.option}: 0 -> 1"),
  )
  check("the time for 1,000 steps", Clock.monotonic() - started < 500ms)
  check("1,000 steps in 999 tries", built.compare(ones, zeros, budget: 999) is :undecided)
}

// The last option can only improve to 1 before the one ahead of it does.
fn one_step_out_of_order() {
  var tables = List.filled_by(9999, n => independent("{n}"))
  tables.push(digit_table("9999", ["9998"], when => when[0] == "0"))
  check(
    "10,000 steps, with one out of order",
    Preferences.new(tables).compare(all_at(tables, "1"), all_at(tables, "0")) is :better(chain)
      and chain.map(step => step.option) == numbers(0, 9997) + ["9999", "9998"],
  )
}

fn no_two_neighbors() {
  tables = List.filled_by(30_000, n => independent("{n}"))
  forbidden = List.filled_by(29_999, n => combination("{n}=1 {n + 1}=1"))
  started = Clock.monotonic()
  best = Preferences.new(tables, forbidden).complete(Map(), budget: 0)
  check("the time for 30,000 neighbors", Clock.monotonic() - started < 1s)
  check(
    "30,000 neighbors",
    best.size == 30_000 and every n in 0..30_000 { best["{n}"] == "{1 - n % 2}" },
  )
}

fn is_undecided(complete: fn() -> Configuration fails ConfigurationError | NoCompletion) -> Bool {
  _ = complete() catch NoCompletion(why) { return why is :undecided }
  false
}

fn thirteen_in_twelve() {
  var product = Product {}
  product.add_pigeons(12, (edit _, _) => {})
  built = product.built()
  started = Clock.monotonic()
  check("13 in 12, at a budget of 100", is_undecided(() => built.complete(Map(), budget: 100)))
  check("13 in 12, at the default budget", is_undecided(() => built.complete(Map())))
  check("the time for 13 in 12", Clock.monotonic() - started < 3s)
}

// With the plan at 1, the last option can't be 1, and each has to be 1 if the one before it is. So
// all but the first are at a dead end once.
fn dead_ends_without_a_budget() {
  tables = List.filled_by(10_002, n => independent("{n}"))
  var forbidden = List.filled_by(10_001, n => combination("plan=1 {n}=1 {n + 1}=0"))
  forbidden.push(combination("plan=1 10001=1"))
  built = Preferences.new([independent("plan")] + tables, forbidden)
  check("stopping after 10,000 dead ends", is_undecided(() => built.complete(Map())))
  check(
    "backing out of 10,000 dead ends",
    built.complete(all_at(tables[..1], "0"))
      .all((option, value) => (value == "1") == (option == "plan")),
  )
}

// Returns the completion's values, in the order of the tables.
fn completed_within(limit: Duration, about: Str, product: Product) -> List<Text> {
  built = product.built()
  started = Clock.monotonic()
  best = built.complete(Map())
  check("the time for {about}", Clock.monotonic() - started < limit)
  product.tables.map(table => copy best[table.option])
}

// Each time is a minute of the day, and prefers later ones. They have to be in order if the
// condition holds, and the last has to be by noon.
fn in_order_by_noon(count: Int, wording: Wording, condition: [OneOf]) -> Product {
  var product = Product {}
  for n in 0..count {
    product.tables.push(dial("t{n}", 0, 1439, 1439))
    if n == 0 { continue }
    in_order = wording.combinations("t{n - 1}", "t{n}", 1439)
    product.forbidden.append(in_order.map(each => condition + each))
  }

  product.forbidden.push([among("t{count - 1}", 721, 1439)])
  product
}

fn times_of_day(count: Int, wording: Wording) {
  expected = numbers(721 - count, 720)
  (about, limit) = ("{count} times of day", if count == 2 { 1s } else { 5s })
  check(about, completed_within(limit, about, in_order_by_noon(count, wording, [])) == expected)

  var if_serial = in_order_by_noon(count, wording, combination("mode=serial"))
  if_serial.tables.insert(0, ranked("mode", ["serial", "parallel"]))
  check("{about}, with a mode", completed_within(limit, about, if_serial) == ["serial"] + expected)
}

fn at_least_one(count: Int) {
  var product = catalog(count, :after_items, (edit _, _) => "")

  // The tests have the long combination last, so here it's first.
  long = product.forbidden.remove(product.forbidden.size - 1)
  product.forbidden.insert(0, long)

  about = "at least one of {count}"
  best = completed_within(3s, about, product)
  check(about, best[0] == "1" and best[1..].all(value => value == "0"))
}

fn main() {
  long_line()
  wide_table()
  many_values()
  long_dial()
  tries_without_a_budget()
  steps_in_order()
  one_step_out_of_order()
  no_two_neighbors()
  thirteen_in_twelve()
  dead_ends_without_a_budget()
  for wording in [Wording.by_earlier, :by_later] {
    times_of_day(2, wording)
    times_of_day(6, wording)
  }

  at_least_one(5000)
  at_least_one(9000)
}
