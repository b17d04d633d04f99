// What completing answers when some combinations are forbidden.

import random
import ./draws { random_fixed, random_product }
import ./model { World, all_configurations, are_linked, keeps, matches }
import ./preferences { Combination, Configuration, Preferences }
import ./samples { answer, choosing, player, player_tables, playing, unplayable }
import ./test/products { Product, combination, independent }

test "each option takes its best value that makes no match, with no budget" {
  budget: Int = each(0, 10_000)
  expect player().complete(Map(), budget) == playing("tv", "wired", "4k")
  expect player().complete(choosing("device=phone"), budget) == playing("phone", "wifi", "hd")
  expect player().complete(choosing("link=mobile"), budget) == playing("laptop", "mobile", "sd")
}

test "impossible names the combinations that rule out the fixed values" {
  expect player().complete(choosing("link=mobile quality=hd")) fails :impossible([1, 3])
}

test "if the fixed values alone match, just the first match is named, with no budget" {
  expect player().complete(playing("phone", "wired", "4k"), each(0, 10_000)) fails :impossible([0])

  // The first of these is sure to match too, but not by the fixed values alone.
  forbidden: List<Combination> = [combination("a=1 b=0,1"), combination("a=1")]
  both = Preferences.new([independent("a"), independent("b")], forbidden)
  expect both.complete(choosing("a=1"), 0) fails :impossible([1])
}

test "an unknown name is refused before a match is" {
  expect player().complete(choosing("device=phone link=wired sound=on")) fails :unknown_option(
    "sound"
  )
}

test "nothing can be completed if every device is forbidden" {
  forbidden = unplayable() + [combination("device=tv,laptop,phone")]
  expect Preferences.new(player_tables(), forbidden).complete(Map()) fails :impossible([4])
}

test "a fixed value can drag another option down with it" {
  forbidden: List<Combination> = [combination("a=0 b=1"), combination("a=1 b=0")]
  twins = Preferences.new([independent("a"), independent("b")], forbidden)
  expect twins.complete(choosing("a=0")) == choosing("a=0 b=0")
}

test "each reason for having no completion prints as a sentence" {
  expect "{NoCompletion.impossible([0])}" == "every completion is forbidden by combination 0"
  expect "{NoCompletion.impossible([1, 3])}"
    == "every completion is forbidden by one of the combinations 1, 3"
  expect "{NoCompletion.undecided}" == "the budget ran out before the best completion was found"
}

fn Product.expect_explained(self, fixed: Configuration, positions: [Int]) {
  if model.first_match(fixed, @forbidden) is some(first) { expect positions == [first] }
  expect every at in 1..positions.size { positions[at - 1] < positions[at] }

  named = positions.map(position => copy @forbidden[position])
  candidates = all_configurations(@tables).filter(candidate => keeps(candidate, fixed))
  expect candidates.all(candidate => named.any(each => matches(candidate, each)))
  expect named.all(each => candidates.any(candidate => matches(candidate, each)))
  expect are_linked(named, fixed)
}

test "completions agree with an exhaustive search" (seed: u32) {
  var rng = random.new(seed)
  product = random_product(edit rng, 150)
  preferences = product.built()
  for _ in 0..5 {
    fixed = random_fixed(edit rng, product.tables)
    expected = model.best_allowed(product.tables, product.forbidden, fixed)
    match answer(preferences, fixed, 10_000) {
      :completed(best) => expect best == expected
      :refused(:impossible(positions)) => product.expect_explained(fixed, positions)
      :refused(:undecided) => expect false
    }
  }
}

test "ordering puts the completion first, and nothing allowed beats it" (seed: u32) {
  var rng = random.new(seed)
  product = random_product(edit rng, 64)
  (preferences, fixed) = (product.built(), random_fixed(edit rng, product.tables))
  best = preferences.complete(fixed) catch :impossible(_) { return }

  world = World.of(product.tables)
  rivals = world.all.filter(
    rival => keeps(rival, fixed) and model.first_match(rival, product.forbidden) is none
  )
  expect preferences.order(rivals)[0] == best
  expect not rivals.any(rival => world.beats(world.position(rival), world.position(best)))
}
