// What work comparing may cost. A budget only limits a search if each try costs about the size of
// the tables, whatever their shape. In a test, a limit on CPU time counts work and not real time,
// so it's the same on every machine.

import random { Rng }
import sim
import tasks
import ./listing
import ./preferences { Comparison, Preferences, Row, Table }
import ./samples { near_miss }
import ./search
import ./shortcuts
import ./tables
import ./test/products { Question, dial, dial_and_switch, follower, independent, numbers, switch }

// What a try may cost for each name that's written in the tables. The costliest shapes here need
// about 120.
const nanoseconds_per_name = 200

fn name_count(table: Table) -> Int {
  in_rows = table.rows.sum(row => row.when.size + row.ranking.size)
  1 + table.values.size + table.depends_on.size + in_rows
}

// Fails the test if the comparison costs more than its budget allows. Starting counts as a try.
fn Question.answer_in_proportion(self, budget: Int) -> Comparison {
  preferences = Preferences.new(@tables)
  allowed = 1us * (nanoseconds_per_name * @tables.sum(name_count) * (budget + 1) / 1000)
  tasks.isolated(
    limits: tasks.Limits { cpu: :total(allowed) },
    () => preferences.compare(@first, @second, budget),
  )
}

// The near miss, in which "a" has this many values, and prefers higher ones. It's incomparable once
// each value above 0 has been tried, and every one of them is a dead end.
fn long_near_miss(levels: Int) -> Question {
  var question = near_miss()
  (values, top) = (numbers(0, levels - 1), "{levels - 1}")
  question.tables[0] = Table { option: "a", values, rows: [Row { ranking: values.reversed() }] }
  question.tables[1].rows = values.map(level => Row {
    when: [level],
    ranking: if level == top { ["1", "0"] } else { ["0", "1"] },
  })

  question.first["a"] = top
  question
}

// A table that depends on "a". Each row ranks the values in order, but for one pair of neighbors.
fn with_swaps(value_count: Int, swaps: [Int]) -> Table {
  values = numbers(0, value_count - 1)
  rows = List.filled_by(swaps.size, level => {
    var ranking = copy values
    ranking.swap(swaps[level], swaps[level] + 1)
    Row { when: ["{level}"], ranking }
  })

  Table { option: "swapped", values, depends_on: ["a"], rows }
}

// Makes "a" depend on this many options that have just one value, so it still has one row.
fn Question.add_constants(edit self, count: Int) {
  for n in 0..count {
    option = "constant {n}"
    @add(Table { option, values: ["0"], rows: [Row { ranking: ["0"] }] }, "0", "0")
    @tables[0].depends_on.push(option)
    @tables[0].rows[0].when.push("0")
  }
}

test "a try is cheap when each row only swaps one pair of neighbors" {
  var question = long_near_miss(199)
  question.add(with_swaps(200, List.filled_by(199, level => level)), "199", "199")
  expect question.answer_in_proportion(0) == :undecided
}

test "a try is cheap when there are many options, and many dead ends to pass over" {
  var question = long_near_miss(700)
  for n in 0..700 { question.add(independent("extra {n}"), "1", "1") }
  expect question.answer_in_proportion(699) == :incomparable
}

test "a try is cheap when an option has many values and many dependencies" {
  var question = long_near_miss(1000)
  question.add_constants(1000)
  expect question.answer_in_proportion(5) == :undecided
}

fn few_or_many(edit rng: Rng) -> Int {
  if rng.chance(0.4) { rng.between(2, 5) } else { rng.between(300, 800) }
}

// A table that depends on "a", whose rows agree on almost everything or on almost nothing.
fn any_rankings(edit rng: Rng, levels: Int) -> Table {
  value_count = min(few_or_many(edit rng), 50_000 / levels)
  var swaps = List.filled_by(levels, level => level % (value_count - 1))
  if rng.chance(0.5) { swaps.reverse() }
  if rng.chance(0.25) { rng.shuffle(edit swaps) }
  var table = with_swaps(value_count, swaps)
  if rng.chance(0.25) {
    for edit row in table.rows { rng.shuffle(edit row.ranking) }
  }

  table
}

test "a comparison costs about its tries times the size of the tables" (seed: u32) {
  var rng = random.new(seed)
  levels = few_or_many(edit rng)
  var question = long_near_miss(levels)
  if rng.chance(0.5) {
    table = any_rankings(edit rng, levels)
    value = table.values[rng.below(table.values.size)]
    question.add(table, value, value)
  }

  for n in 0..few_or_many(edit rng) {
    value = "{rng.below(2)}"
    question.add(independent("extra {n}"), value, value)
  }

  question.add_constants(few_or_many(edit rng))

  // The search uses all of its budget, so none is left over to pay for a costly try.
  needed = levels - 1
  budget = min(needed, 5_000_000 / question.tables.sum(name_count))
  expect question.answer_in_proportion(budget)
    == if budget == needed { :incomparable } else { :undecided }
}

// Reaching the limit is an answer here. Any other stop, such as a panic, still fails the test.
fn fits_in(allowed: Duration, work: fn()) -> Bool {
  sim.allow_panics(1)
  limits = tasks.Limits { cpu: :total(allowed) }
  tasks.isolated(limits: limits, () => work()) catch tasks.StopReport(report) {
    expect report.reason is :cpu
    return false
  }

  true
}

// The time that the work needs, or up to a quarter more.
fn time_for(work: fn()) -> Duration {
  var allowed = 10us
  while not fits_in(allowed, () => work()) { allowed = allowed * 5 / 4 }
  allowed
}

// Expects the first configuration to be better, and the chain's spare steps to be left out for less
// than a quarter of what it took to find it. Returns the number of steps before and after.
fn Question.shorten_in_proportion(self) -> (Int, Int) {
  (names, network, _) = tables.compile(@tables)
  (start, goal) = (names.setting(@second), names.setting(@first))
  :found(found) = search.find_chain(network, start, goal, 10_000) else panic("there's a chain")

  allowed = time_for(() => { _ = shortcuts.shortened(network, start, found) })
  expect not fits_in(allowed * 4, () => { _ = search.find_chain(network, start, goal, 10_000) })
  (found.size, shortcuts.shortened(network, start, found).size)
}

// Adds a line of options in which each one has to change and change back, but for the two ends.
fn Question.add_wave(edit self, length: Int) {
  @add(independent("wave 0"), "1", "0")
  for n in 1..length {
    @add(follower("wave {n}", "wave {n - 1}"), if n == length - 1 { "0" } else { "1" }, "1")
  }
}

test "shortening is cheap when nearly every step is spare" {
  expect dial_and_switch(700).shorten_in_proportion() == (700, 3)
}

test "shortening is cheap when no step is spare, and each pair is far apart" {
  var question = Question {}
  question.add_wave(300)
  expect question.shorten_in_proportion() == (598, 598)
}

test "shortening is cheap when each shortcut only opens the one before it" {
  // Each switch can be turned on at its own value of the dial, and all of them at 40.
  var question = Question {}
  question.add(dial("dial", 0, 41, 41), "41", "0")
  for own in 1..=40 {
    table = switch("switch {own}", "on", "off", question.tables[0], n => n == own or n == 40)
    question.add(table, "on", "off")
  }

  question.add_wave(300)
  expect question.shorten_in_proportion() == (598 + 81, 598 + 42)
}

// Expects the first configuration to be better, and the chain to be put in order for less than a
// quarter of what it took to find it. Returns the option of each step.
fn Question.list_in_proportion(self) -> List<Text> {
  (names, network, positions) = tables.compile(@tables)
  (start, goal) = (names.setting(@second), names.setting(@first))
  :found(found) = search.find_chain(network, start, goal, 10_000) else panic("there's a chain")
  short = shortcuts.shortened(network, start, found)

  allowed = time_for(() => { _ = listing.in_table_order(network, positions, start, short) })
  expect not fits_in(allowed * 4, () => { _ = search.find_chain(network, start, goal, 10_000) })
  listing.in_table_order(network, positions, start, short).map(flip => names.step(flip).option)
}

test "listing is cheap when the steps were found backward, and one pair has to stay that way" {
  var question = Question {}
  for n in 0..400 { question.add(independent("{n}"), "1", "0") }
  question.add_wave(2)
  expect question.list_in_proportion() == numbers(0, 399) + ["wave 1", "wave 0"]
}

test "listing is cheap when nearly every option changes twice" {
  var question = Question {}
  question.add_wave(300)
  if each(false, true) { question.tables.reverse() }
  expect question.list_in_proportion().size == 598
}

test "listing is cheap when many steps pass each stop of a dial that they depend on" {
  var question = Question {}
  question.add(dial("dial", 0, 20, 20), "20", "0")
  for own in 0..20 {
    table = switch("switch {own}", "on", "off", question.tables[0], n => n == own)
    question.add(table, "on", "off")
  }

  for lamp in numbers(0, 199) {
    question.add(switch(lamp, "on", "off", question.tables[0], _ => true), "on", "off")
  }

  expect question.list_in_proportion()[40..] == numbers(0, 199)
}
