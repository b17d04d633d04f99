// What completing may cost, in budget and in work. In a test, a limit on CPU time counts work and
// not real time, so it's the same on every machine.

import random
import tasks
import ./model { random_tables, random_value, tight_combinations }
import ./preferences { Configuration, OneOf, Row }
import ./test/samples { Product, Wording, among, choosing, combination, follower, numbers }

// The least budget at which completing with nothing fixed is decided.
fn Product.budget_needed(self) -> Int {
  preferences = @built()
  for budget in 0..1000 {
    _ = preferences.complete(Map(), budget) catch e {
      if e is :undecided { continue }
    }

    return budget
  }

  panic("it needs a large budget")
}

// Fails the test if completing takes more than 25 us for each dead end that the budget allows, plus
// 5 us for each table and combination. Returns whether it was decided.
fn Product.is_decided_in_proportion(self, budget: Int) -> Bool {
  preferences = @built()
  allowed = 25us * budget + 5us * (@tables.size + @forbidden.size)
  tasks.isolated(limits: tasks.Limits { cpu: :total(allowed) }, () => {
    _ = preferences.complete(Map(), budget) catch :undecided { return false }
    true
  })
}

// Fails the test if completing takes more than 1 us for each value that's written in a combination.
fn Product.completed_in_proportion(self) -> Configuration {
  preferences = @built()
  written = @forbidden.sum(each => each.sum(one_of => one_of.values.size))
  tasks.isolated(
    limits: tasks.Limits { cpu: :total(1us * written) },
    () => preferences.complete(Map()),
  )
}

test "a dead end costs no more for all those that came before it" {
  var product = Product {}
  product.add_pigeons(12, (edit _, _) => {})
  expect product.forbidden.size == 936
  expect not product.is_decided_in_proportion(each(100, 10_000))
}

// How a lamp is tied to the pigeons on either side of it.
type Tie = loose | by_table | to_earlier | to_later | to_both | between | always_against | in_threes

fn Product.add_lamp(edit self, lamp: Str, tie: Tie, earlier: Str, later: Str) {
  @add(lamp, ["bright", "dim", "off"])
  match tie {
    :loose => {}
    :by_table => {
      edit table = @tables[@tables.size - 1]
      table.depends_on = [earlier]
      table.rows = List.filled_by(12, hole => Row {
        when: ["{hole}"],
        ranking: if hole % 2 == 0 { ["bright", "dim", "off"] } else { ["dim", "bright", "off"] },
      })
    }
    :to_earlier => @forbid("{earlier}=0,2,4,6,8,10 {lamp}=bright")
    :to_later => @forbid("{lamp}=off {later}=11")
    :to_both => @forbid("{earlier}=0 {lamp}=off {later}=11")
    :between => {
      @forbid("{earlier}=0,2,4,6,8,10 {lamp}=bright")
      @forbid("{lamp}=off {later}=11")
    }
    :always_against => @forbid("{lamp}=bright,dim,off {later}=0")
    :in_threes => @forbid("pigeon0=0 {lamp}=bright {later}=0")
  }
}

test "2,000 lamps in the middle of a clash don't add to what each dead end costs" {
  tie = each(Tie.all)
  var product = Product {}
  product.add_pigeons(12, (edit so_far, pigeon) => {
    if pigeon != 10 { return }
    for n in 0..2000 { so_far.add_lamp("lamp{n}", tie, "pigeon10", "pigeon11") }
  })

  expect not product.is_decided_in_proportion(2000)
}

// Each clash lies inside the one before it, so backing out of one passes over all the later ones.
// It names a plan too, so that nothing is struck out.
fn nested_clashes(count: Int, is_plan_shared: Bool) -> Product {
  var product = Product {}
  for n in 0..count { product.add("plan{n}", ["basic", "full"]) }
  for n in 0..count { product.add("first{n}", ["1", "0"]) }
  for n in reverse 0..count {
    product.add("last{n}", ["1", "0"])
    for value in 0..=1 {
      product.forbid("plan{if is_plan_shared { 0 } else { n }}=basic first{n}=1 last{n}={value}")
    }
  }

  product
}

test "separate clashes add up, and don't multiply" {
  is_plan_shared = each(false, true)
  expect nested_clashes(30, is_plan_shared).budget_needed() == 30
  expect nested_clashes(2000, is_plan_shared).is_decided_in_proportion(2000)
}

test "a dead end isn't counted if it only comes from an option that's waiting its turn" {
  var product = Product {}
  product.add("mode", ["1", "0"])  // It's named so that nothing is struck out.
  product.add("plan", ["1", "0"])
  product.tables.push(follower("size", "plan"))
  product.add("last", ["1", "0"])
  for text in ["plan=1 last=0", "plan=1 last=1", "size=1 last=0", "size=1 last=1"] {
    product.forbid("mode=1 {text}")
  }

  expect product.built().complete(Map(), 1) == choosing("mode=1 plan=0 size=0 last=1")
}

test "a dead end rules out all of the listed values at once" {
  var product = Product {}
  for n in 0..20 { product.add("lamp{n}", ["bright", "dim", "off"]) }
  product.add("last", ["1", "0"])
  lit = List.filled_by(20, n => "lamp{n}=bright,dim").join(" ")
  for value in 0..=1 { product.forbid("{lit} last={value}") }
  expect product.budget_needed() == 1
}

test "options that have no part in a dead end use no budget, wherever they are" (seed: u32) {
  var rng = random.new(seed)
  tables = random_tables(edit rng, 300)
  var product = Product { tables, forbidden: tight_combinations(edit rng, tables) }
  needed = product.budget_needed()
  product.tables = model.in_turn(tables)

  for n in 0..10 {
    at = rng.between(1, product.tables.size)
    product.tables.insert(at, samples.ranked("lamp{n}", ["bright", "dim", "off"]))
    for (other, value) in [
      (product.tables[rng.below(at)], "bright"),
      (tables[rng.below(tables.size)], "off"),
    ] {
      product.forbidden.push([
        OneOf { option: other.option, values: [random_value(edit rng, other)] },
        OneOf { option: "lamp{n}", values: [value] },
      ])
    }
  }

  expect product.budget_needed() == needed
}

test "completing costs about what's written, however a rule about many values is worded" {
  (wording, has_mode) = (each(Wording.all), each(false, true))
  var product = Product {}
  product.add("mode", ["serial", "parallel"])
  for time in ["start", "end"] { product.add(time, numbers(0, 299).reversed()) }
  product.forbidden = wording.combinations("start", "end", 299)
  if has_mode {
    for edit each in product.forbidden { each.extend(combination("mode=serial")) }
  }

  product.forbidden.push([among("end", 151, 299)])
  expect product.completed_in_proportion() == choosing("mode=serial start=149 end=150")
}

test "a dead end among three times costs a few passes over their values, however they're listed" {
  wording = each(Wording.by_earlier, Wording.by_later)
  listing = each("a b c", "a c b", "b a c", "b c a", "c a b", "c b a")
  var product = Product {}
  product.add("mode", ["serial", "parallel"])
  for time in listing.words() { product.add(time, numbers(0, 299).reversed()) }
  if each(false, true) {
    for edit table in product.tables { table.values.reverse() }
  }

  in_order = wording.combinations("a", "b", 299) + wording.combinations("b", "c", 299)
  product.forbidden = in_order.map(each => each + combination("mode=serial"))
  product.forbidden.push([among("c", 151, 299)])

  (preferences, budget) = (product.built(), 1000)
  tasks.isolated(limits: tasks.Limits { cpu: :total(400us * budget) }, () => {
    best = preferences.complete(Map(), budget) catch :undecided { return }
    expect best == choosing("mode=serial a=148 b=149 c=150")
  })
}
