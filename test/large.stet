// Runs tables that are far larger than a person would write through a real build.

import preferences { Configuration, Preferences, Row, Table }

data WrongAnswer { about: Text }

fn check(about: Str, holds: Bool) {
  if not holds { fail WrongAnswer { about } }
}

fn digit_table(option: Str, take depends_on: List<Text>, prefers_one: fn([Text]) -> Bool) -> Table {
  var conditions: List<List<Text>> = [[]]
  for _ in depends_on {
    conditions = conditions.flat_map(when => [when + ["0"], when + ["1"]])
  }

  rows = conditions.map(when => Row {
    when,
    ranking: if prefers_one(when) { ["1", "0"] } else { ["0", "1"] },
  })

  Table { option, values: ["0", "1"], depends_on, rows }
}

fn all_at(tables: [Table], value: Str) -> Configuration {
  Map.of(tables, table => (copy table.option, copy value))
}

// In each of these cases the best is all ones, and a chain from all zeros changes each option once.
fn check_ones_win(about: Str, tables: [Table]) {
  built = Preferences.new(tables)
  (zeros, ones) = (all_at(tables, "0"), all_at(tables, "1"))
  check("completing {about}", built.complete(Map()) == ones)
  check("ordering {about}", built.order([zeros, ones]) == [ones, zeros])
  check(
    "comparing {about}",
    built.compare(ones, zeros) is :better(chain) and chain.size == tables.size,
  )
}

fn long_line() {
  var tables: List<Table> = [digit_table("0", [], _ => true)]
  for n in 1..3000 {
    tables.push(digit_table("{n}", ["{n - 1}"], when => when[0] == "1"))
  }

  tables.reverse()
  check_ones_win("3,000 options in a line", tables)
}

fn wide_table() {
  parents = List.filled_by(16, n => "{n}")
  wide = digit_table("wide", parents, when => not when.has("0"))
  check_ones_win(
    "a table of 65,536 rows",
    parents.map(parent => digit_table(parent, [], _ => true)) + [wide],
  )
}

fn many_values() {
  values = List.filled_by(100_000, n => "{n}")
  tables: List<Table> = [Table { option: "dial", values, rows: [Row { ranking: values }] }]
  built = Preferences.new(tables)
  candidates = values.map(value => all_at(tables, value))
  check("ordering 100,000 candidates", built.order(candidates.reversed()) == candidates)
  check(
    "comparing among 100,000 values",
    built.compare(candidates[99_999], candidates[0]) is :worse([_]),
  )
}

// The search goes through every value of the dial, and the chain only keeps the one that's needed.
fn dial_and_switch() {
  values = List.filled_by(5000, n => "{n + 1}")
  rows = values.map(value => Row {
    when: [value],
    ranking: if value == "4999" { ["on", "off"] } else { ["off", "on"] },
  })

  built = Preferences.new([
    Table { option: "dial", values, rows: [Row { ranking: values.reversed() }] },
    Table { option: "switch", values: ["on", "off"], depends_on: ["dial"], rows },
  ])
  better: Configuration = Map.of_pairs([("dial", "5000"), ("switch", "on")])
  worse: Configuration = Map.of_pairs([("dial", "1"), ("switch", "off")])
  check(
    "a dial of 5,000 values",
    built.compare(better, worse) is :better(chain)
      and chain.map(step => "{step}")
        == ["dial: 1 -> 4999", "switch: off -> on", "dial: 4999 -> 5000"],
  )
}

// Each of these options takes one try.
fn tries_without_a_budget() {
  tables = List.filled_by(10_001, n => digit_table("{n}", [], _ => true))
  built = Preferences.new(tables)
  var start = all_at(tables, "0")
  ones = all_at(tables, "1")
  check("stopping after 10,000 tries", built.compare(ones, start) is :undecided)
  start["0"] = "1"
  check("making 10,000 tries", built.compare(ones, start) is :better(_))
}

fn main() {
  long_line()
  wide_table()
  many_values()
  dial_and_switch()
  tries_without_a_budget()
}
