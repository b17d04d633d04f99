import ./preferences { Combination, Configuration, Preferences }
import ./samples { Product, choosing, combination, independent, player_tables, playing, unplayable }

fn player() -> Preferences { Preferences.new(player_tables(), unplayable()) }

test "each option takes its best value that makes no match, with no budget" {
  budget: Size = each(0, 10_000)
  expect player().complete(Map(), budget) == playing("tv", "wired", "4k")
  expect player().complete(choosing("device=phone"), budget) == playing("phone", "wifi", "hd")
  expect player().complete(choosing("link=mobile"), budget) == playing("laptop", "mobile", "sd")
}

test "impossible names the combinations that rule out the fixed values" {
  expect player().complete(choosing("link=mobile quality=hd")) fails :impossible([1, 3])
}

test "if the fixed values alone match, just the first match is named, with no budget" {
  expect player().complete(playing("phone", "wired", "4k"), each(0, 10_000)) fails :impossible([0])

  // The first of these is sure to match too, but not by the fixed values alone.
  forbidden: List<Combination> = [combination("a=1 b=0,1"), combination("a=1")]
  both = Preferences.new([independent("a"), independent("b")], forbidden)
  expect both.complete(choosing("a=1"), 0) fails :impossible([1])
}

test "an unknown name is refused before a match is" {
  expect player().complete(choosing("device=phone link=wired sound=on")) fails :unknown_option(
    "sound"
  )
}

test "the option with the later table gives way" {
  var tables = player_tables()
  forbidden: List<Combination> = [combination("device=tv link=wired,wifi")]
  expect Preferences.new(tables, forbidden).complete(Map()) == playing("tv", "mobile", "sd")
  tables.swap(0, 1)
  expect Preferences.new(tables, forbidden).complete(Map()) == playing("laptop", "wired", "4k")
}

test "nothing can be completed if every device is forbidden" {
  forbidden = unplayable() + [combination("device=tv,laptop,phone")]
  expect Preferences.new(player_tables(), forbidden).complete(Map()) fails :impossible([4])
}

test "a fixed value can drag another option down with it" {
  forbidden: List<Combination> = [combination("a=0 b=1"), combination("a=1 b=0")]
  twins = Preferences.new([independent("a"), independent("b")], forbidden)
  expect twins.complete(choosing("a=0")) == choosing("a=0 b=0")
}

test "a clash among three options isn't tried again for each way to set 40 lamps" {
  var product = Product {}, best = choosing("plan=full x=1 y=1 z=1")
  product.add("plan", ["basic", "full"])
  for n in 0..40 {
    product.add("lamp{n}", ["bright", "dim", "off"])
    product.forbid("plan=basic lamp{n}=bright")
    best["lamp{n}"] = "bright"
  }

  for option in ["x", "y", "z"] { product.add(option, ["1", "2"]) }
  for (a, b) in [("x", "y"), ("x", "z"), ("y", "z")] {
    for value in 1..=2 { product.forbid("plan=basic {a}={value} {b}={value}") }
  }

  expect product.built().complete(Map(), 1000) == best
  expect product.built().complete(choosing("plan=basic"), 1000) fails :impossible([
    40, 41, 42, 43, 44, 45,
  ])

  // It backs out of z, y, z, y and x. With the plan fixed, there's no way back from x.
  expect product.built().complete(Map(), 5) == best
  expect product.built().complete(Map(), 4) fails :undecided
  expect product.built().complete(choosing("plan=basic"), 4) fails :impossible(_)
  expect product.built().complete(choosing("plan=basic"), 3) fails :undecided
}

test "each reason for having no completion prints as a sentence" {
  expect "{NoCompletion.impossible([0])}" == "every completion is forbidden by combination 0"
  expect "{NoCompletion.impossible([1, 3])}"
    == "every completion is forbidden by one of the combinations 1, 3"
  expect "{NoCompletion.undecided}" == "the budget ran out before the best completion was found"
}
