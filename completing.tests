import random { Rng }
import ./model {
  World, all_configurations, are_linked, has_no_dead_end, keeps, matches, paired_combinations,
  random_combinations, random_tables, random_value, tight_combinations,
}
import ./preferences { Combination, Configuration, Preferences }
import ./test/samples {
  Product, choosing, combination, independent, player, player_tables, playing, unplayable,
}

test "each option takes its best value that makes no match, with no budget" {
  budget: Int = each(0, 10_000)
  expect player().complete(Map(), budget) == playing("tv", "wired", "4k")
  expect player().complete(choosing("device=phone"), budget) == playing("phone", "wifi", "hd")
  expect player().complete(choosing("link=mobile"), budget) == playing("laptop", "mobile", "sd")
}

test "impossible names the combinations that rule out the fixed values" {
  expect player().complete(choosing("link=mobile quality=hd")) fails :impossible([1, 3])
}

test "if the fixed values alone match, just the first match is named, with no budget" {
  expect player().complete(playing("phone", "wired", "4k"), each(0, 10_000)) fails :impossible([0])

  // The first of these is sure to match too, but not by the fixed values alone.
  forbidden: List<Combination> = [combination("a=1 b=0,1"), combination("a=1")]
  both = Preferences.new([independent("a"), independent("b")], forbidden)
  expect both.complete(choosing("a=1"), 0) fails :impossible([1])
}

test "an unknown name is refused before a match is" {
  expect player().complete(choosing("device=phone link=wired sound=on")) fails :unknown_option(
    "sound"
  )
}

test "the option with the later table gives way" {
  var tables = player_tables()
  forbidden: List<Combination> = [combination("device=tv link=wired,wifi")]
  expect Preferences.new(tables, forbidden).complete(Map()) == playing("tv", "mobile", "sd")
  tables.swap(0, 1)
  expect Preferences.new(tables, forbidden).complete(Map()) == playing("laptop", "wired", "4k")
}

test "nothing can be completed if every device is forbidden" {
  forbidden = unplayable() + [combination("device=tv,laptop,phone")]
  expect Preferences.new(player_tables(), forbidden).complete(Map()) fails :impossible([4])
}

test "a fixed value can drag another option down with it" {
  forbidden: List<Combination> = [combination("a=0 b=1"), combination("a=1 b=0")]
  twins = Preferences.new([independent("a"), independent("b")], forbidden)
  expect twins.complete(choosing("a=0")) == choosing("a=0 b=0")
}

test "a clash among three options isn't tried again for each way to set 40 lamps" {
  var product = Product {}, best = choosing("plan=full x=1 y=1 z=1")
  product.add("plan", ["basic", "full"])
  for n in 0..40 {
    product.add("lamp{n}", ["bright", "dim", "off"])
    product.forbid("plan=basic lamp{n}=bright")
    best["lamp{n}"] = "bright"
  }

  for option in ["x", "y", "z"] { product.add(option, ["1", "2"]) }
  for (a, b) in [("x", "y"), ("x", "z"), ("y", "z")] {
    for value in 1..=2 { product.forbid("plan=basic {a}={value} {b}={value}") }
  }

  expect product.built().complete(Map(), 1000) == best
  expect product.built().complete(choosing("plan=basic"), 1000) fails :impossible([
    40, 41, 42, 43, 44, 45,
  ])

  // It backs out of z, y, z, y and x. With the plan fixed, there's no way back from x.
  expect product.built().complete(Map(), 5) == best
  expect product.built().complete(Map(), 4) fails :undecided
  expect product.built().complete(choosing("plan=basic"), 4) fails :impossible(_)
  expect product.built().complete(choosing("plan=basic"), 3) fails :undecided
}

test "each reason for having no completion prints as a sentence" {
  expect "{NoCompletion.impossible([0])}" == "every completion is forbidden by combination 0"
  expect "{NoCompletion.impossible([1, 3])}"
    == "every completion is forbidden by one of the combinations 1, 3"
  expect "{NoCompletion.undecided}" == "the budget ran out before the best completion was found"
}

type Answer = completed(Configuration) | refused(NoCompletion)

fn answer(preferences: Preferences, fixed: Configuration, budget: Int) -> Answer {
  :completed(preferences.complete(fixed, budget) catch NoCompletion(why) { return :refused(why) })
}

fn random_product(edit rng: Rng, most: Int) -> Product {
  tables = random_tables(edit rng, most)
  forbidden = match rng.below(3) {
    0 => random_combinations(edit rng, tables)
    1 => tight_combinations(edit rng, tables)
    else => paired_combinations(edit rng, tables)
  }

  Product { tables, forbidden }
}

fn Product.random_fixed(self, edit rng: Rng) -> Configuration {
  share = if rng.chance(0.5) { 0.1 } else { 0.4 }
  Map.of(
    @tables.filter(_ => rng.chance(share)),
    table => (copy table.option, random_value(edit rng, table)),
  )
}

fn Product.expect_explained(self, fixed: Configuration, positions: [Int]) {
  if model.first_match(fixed, @forbidden) is some(first) { expect positions == [first] }
  expect every at in 1..positions.size { positions[at - 1] < positions[at] }

  named = positions.map(position => copy @forbidden[position])
  candidates = all_configurations(@tables).filter(candidate => keeps(candidate, fixed))
  expect candidates.all(candidate => named.any(each => matches(candidate, each)))
  expect named.all(each => candidates.any(candidate => matches(candidate, each)))
  expect are_linked(named, fixed)
}

test "completions agree with an exhaustive search" (seed: u32) {
  var rng = random.new(seed)
  product = random_product(edit rng, 150)
  preferences = product.built()
  for _ in 0..5 {
    fixed = product.random_fixed(edit rng)
    expected = model.best_allowed(product.tables, product.forbidden, fixed)
    match answer(preferences, fixed, 10_000) {
      :completed(best) => expect best == expected
      :refused(:impossible(positions)) => product.expect_explained(fixed, positions)
      :refused(:undecided) => expect false
    }
  }
}

test "ordering puts the completion first, and nothing allowed beats it" (seed: u32) {
  var rng = random.new(seed)
  product = random_product(edit rng, 64)
  (preferences, fixed) = (product.built(), product.random_fixed(edit rng))
  best = preferences.complete(fixed) catch :impossible(_) { return }

  world = World.of(product.tables)
  rivals = world.all.filter(
    rival => keeps(rival, fixed) and model.first_match(rival, product.forbidden) is none
  )
  expect preferences.order(rivals)[0] == best
  expect not rivals.any(rival => world.beats(world.position(rival), world.position(best)))
}

test "only dead ends use the budget, and a larger one never changes a decided answer" (seed: u32) {
  var rng = random.new(seed)
  product = random_product(edit rng, 1000)
  preferences = product.built()
  for _ in 0..5 {
    fixed = product.random_fixed(edit rng)
    answers = List.filled_by(12, budget => answer(preferences, fixed, budget))
    undecided = answers.count(each => each == :refused(:undecided))
    final = answer(preferences, fixed, 10_000)
    expect answers[undecided..].all(each => each == final)
    if has_no_dead_end(product.tables, product.forbidden, fixed) {
      expect answers[0] is :completed(_)
    }

    if model.first_match(fixed, product.forbidden) is not none { expect undecided == 0 }
  }
}

test "a completion needs no budget just if no turn is a dead end, once values are struck out" (
  seed: u32,
) {
  var rng = random.new(seed)
  tables = random_tables(edit rng, 300)
  product = Product { tables, forbidden: paired_combinations(edit rng, tables) }
  preferences = product.built()
  for _ in 0..3 {
    fixed = product.random_fixed(edit rng)
    taken_as = model.after_striking(tables, product.forbidden, fixed)
    expect (answer(preferences, fixed, 0) is :completed(_))
      == has_no_dead_end(tables, taken_as, fixed)
  }
}

test "any integer is a budget for completing, and one below 0 is as good as 0" (
  seed: u32,
  budget: Int,
) {
  var rng = random.new(seed)
  product = random_product(edit rng, 1000)
  (preferences, fixed) = (product.built(), product.random_fixed(edit rng))
  expect answer(preferences, fixed, budget) == answer(preferences, fixed, budget.clamp(0, 10_000))
}

test "a completion that's allowed stays the same at any budget" (seed: u32) {
  var rng = random.new(seed)
  var product = random_product(edit rng, 1000)
  fixed = product.random_fixed(edit rng)
  ideal = Preferences.new(product.tables).complete(fixed)
  product.forbidden.retain(each => not matches(ideal, each))
  expect product.built().complete(fixed, 0) == ideal
}
