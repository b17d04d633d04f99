// What uses a budget, and what a call answers when it runs out. A program may work out its budget
// as it runs, so it can be any integer. striking.tests has the products that need none.

import random
import ./draws { random_fixed, random_product }
import ./model {
  all_configurations, has_no_dead_end, is_chain, large_tables, matches, random_tables, random_value,
  tight_combinations,
}
import ./preferences { OneOf, Preferences, default_budget }
import ./samples { answer, choosing, device, film, link, nested_clashes, showing, without_wired_tv }
import ./test/products { Product, Question, dial_and_switch, follower, numbers, ranked }

test "the default budget is the one that README.md gives" { expect default_budget == 10_000 }

test "a budget below 0 is treated as 0" {
  budget: Int = each(0, -1, Int.min_value())
  built = without_wired_tv([device(), link()])
  (tv, phone) = (choosing("device=tv link=wifi"), choosing("device=phone link=wifi"))
  expect built.complete(Map(), budget) == tv
  expect built.compare(tv, phone, budget) == :undecided
  expect built.compare(tv, tv, budget) == :same
}

test "a budget may be the highest integer" {
  budget: Int = each(1, Int.max_value())
  built = without_wired_tv([device(), link()])
  (tv, phone) = (choosing("device=tv link=wifi"), choosing("device=phone link=wifi"))
  expect built.complete(Map(), budget) == tv
  expect built.compare(tv, phone, budget) is :better([_])
}

// Comparing counts the improvements that it tries.

test "a budget that's too small for the chain gives undecided" {
  (best, other) = (showing("native", "off"), showing("foreign", "on"))
  expect film().compare(best, other, budget: each(0, 1)) == :undecided
  expect film().compare(best, other, budget: 2) is :better(_)
  expect film().compare(best, best, budget: 0) == :same
}

test "the budget counts the tries of the search, and shortening its chain uses none" {
  Question { tables: written, first, second } = dial_and_switch(100)
  built = Preferences.new(written)
  expect built.compare(first, second, budget: each(2, 3, 100)) == :undecided
  expect built.compare(first, second, budget: 101) == built.compare(first, second)
}

test "a larger budget never changes an answer that was decided" (seed: u32) {
  var rng = random.new(seed)
  tables = random_tables(edit rng, 100)
  (preferences, all) = (Preferences.new(tables), all_configurations(tables))
  (a, b) = (all[rng.below(all.size)], all[rng.below(all.size)])

  answers = List.filled_by(20, budget => preferences.compare(a, b, budget))
  decided = answers[answers.count(answer => answer == :undecided)..]
  final = preferences.compare(a, b)
  expect decided.all(answer => answer == final)
}

test "any integer is a budget for comparing, and one below 0 is as good as 0" (
  seed: u32,
  budget: Int,
) {
  var rng = random.new(seed)
  tables = random_tables(edit rng, 100)
  (preferences, all) = (Preferences.new(tables), all_configurations(tables))
  (a, b) = (all[rng.below(all.size)], all[rng.below(all.size)])
  expect preferences.compare(a, b, budget) == preferences.compare(a, b, budget.clamp(0, all.size))
}

test "a chain to a completion changes only what differs, and wastes no tries" (seed: u32) {
  var rng = random.new(seed)
  tables = large_tables(edit rng, options: 30, size: 4, most_parents: 3)
  preferences = Preferences.new(tables)
  start = Map.of(tables, table => (copy table.option, copy table.values[rng.below(4)]))
  share_fixed = if rng.chance(0.5) { 0.0 } else { 0.3 }
  best = preferences.complete(start.filter((_, _) => rng.chance(share_fixed)))

  differences = start.count((option, value) => best[option] != value)
  if differences == 0 { return }
  expect preferences.compare(best, start, budget: differences) is :better(chain)
    and chain.size == differences
    and is_chain(tables, start, chain, best)
}

// Completing counts the dead ends that it backs out of.

// The least budget at which completing with nothing fixed is decided.
fn Product.budget_needed(self) -> Int {
  preferences = @built()
  for budget in 0..1000 {
    _ = preferences.complete(Map(), budget) catch e {
      if e is :undecided { continue }
    }

    return budget
  }

  panic("it needs a large budget")
}

test "a clash among three options isn't tried again for each way to set 40 lamps" {
  var product = Product {}, best = choosing("plan=full x=1 y=1 z=1")
  product.add("plan", ["basic", "full"])
  for n in 0..40 {
    product.add("lamp{n}", ["bright", "dim", "off"])
    product.forbid("plan=basic lamp{n}=bright")
    best["lamp{n}"] = "bright"
  }

  for option in ["x", "y", "z"] { product.add(option, ["1", "2"]) }
  for (a, b) in [("x", "y"), ("x", "z"), ("y", "z")] {
    for value in 1..=2 { product.forbid("plan=basic {a}={value} {b}={value}") }
  }

  expect product.built().complete(Map(), 1000) == best
  expect product.built().complete(choosing("plan=basic"), 1000) fails :impossible([
    40, 41, 42, 43, 44, 45,
  ])

  // It backs out of z, y, z, y and x. With the plan fixed, there's no way back from x.
  expect product.built().complete(Map(), 5) == best
  expect product.built().complete(Map(), 4) fails :undecided
  expect product.built().complete(choosing("plan=basic"), 4) fails :impossible(_)
  expect product.built().complete(choosing("plan=basic"), 3) fails :undecided
}

test "the dead ends of separate clashes add up, and don't multiply" {
  expect nested_clashes(30, is_plan_shared: each(false, true)).budget_needed() == 30
}

test "a dead end isn't counted if it only comes from an option that's waiting its turn" {
  var product = Product {}
  product.add("mode", ["1", "0"])  // It's named so that nothing is struck out.
  product.add("plan", ["1", "0"])
  product.tables.push(follower("size", "plan"))
  product.add("last", ["1", "0"])
  for text in ["plan=1 last=0", "plan=1 last=1", "size=1 last=0", "size=1 last=1"] {
    product.forbid("mode=1 {text}")
  }

  expect product.built().complete(Map(), 1) == choosing("mode=1 plan=0 size=0 last=1")
}

test "a dead end rules out all of the listed values at once" {
  var product = Product {}
  for n in 0..20 { product.add("lamp{n}", ["bright", "dim", "off"]) }
  product.add("last", ["1", "0"])
  lit = List.filled_by(20, n => "lamp{n}=bright,dim").join(" ")
  for value in 0..=1 { product.forbid("{lit} last={value}") }
  expect product.budget_needed() == 1
}

test "options that have no part in a dead end use no budget, wherever they are" (seed: u32) {
  var rng = random.new(seed)
  tables = random_tables(edit rng, 300)
  var product = Product { tables, forbidden: tight_combinations(edit rng, tables) }
  needed = product.budget_needed()
  product.tables = model.in_turn(tables)

  for n in 0..10 {
    at = rng.between(1, product.tables.size)
    product.tables.insert(at, ranked("lamp{n}", ["bright", "dim", "off"]))
    for (other, value) in [
      (product.tables[rng.below(at)], "bright"),
      (tables[rng.below(tables.size)], "off"),
    ] {
      product.forbidden.push([
        OneOf { option: other.option, values: [random_value(edit rng, other)] },
        OneOf { option: "lamp{n}", values: [value] },
      ])
    }
  }

  expect product.budget_needed() == needed
}

test "eight guests need more than the default budget, unless the first is given the last seat" {
  var product = Product {}
  for guest in 0..8 {
    product.add("g{guest}", numbers(0, 7))
    for other in 0..guest {
      for seat in 0..8 { product.forbid("g{other}={seat} g{guest}={seat}") }
    }
  }

  for guest in 1..8 { product.forbid("g{guest}=7") }

  (guests, seated) = (product.built(), choosing("g0=7 g1=0 g2=1 g3=2 g4=3 g5=4 g6=5 g7=6"))
  expect guests.complete(Map()) fails :undecided
  expect guests.complete(Map(), 20_000) == seated
  expect guests.complete(choosing("g0=7"), 0) == seated
}

test "only dead ends use the budget, and a larger one never changes a decided answer" (seed: u32) {
  var rng = random.new(seed)
  product = random_product(edit rng, 1000)
  preferences = product.built()
  for _ in 0..5 {
    fixed = random_fixed(edit rng, product.tables)
    answers = List.filled_by(12, budget => answer(preferences, fixed, budget))
    undecided = answers.count(each => each == :refused(:undecided))
    final = answer(preferences, fixed, 10_000)
    expect answers[undecided..].all(each => each == final)
    if has_no_dead_end(product.tables, product.forbidden, fixed) {
      expect answers[0] is :completed(_)
    }

    if model.first_match(fixed, product.forbidden) is not none { expect undecided == 0 }
  }
}

test "any integer is a budget for completing, and one below 0 is as good as 0" (
  seed: u32,
  budget: Int,
) {
  var rng = random.new(seed)
  product = random_product(edit rng, 1000)
  (preferences, fixed) = (product.built(), random_fixed(edit rng, product.tables))
  expect answer(preferences, fixed, budget) == answer(preferences, fixed, budget.clamp(0, 10_000))
}

test "a completion that's allowed stays the same at any budget" (seed: u32) {
  var rng = random.new(seed)
  var product = random_product(edit rng, 1000)
  fixed = random_fixed(edit rng, product.tables)
  ideal = Preferences.new(product.tables).complete(fixed)
  product.forbidden.retain(each => not matches(ideal, each))
  expect product.built().complete(fixed, 0) == ideal
}
