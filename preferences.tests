// What the public calls answer when nothing is forbidden.

import random
import ./model {
  World, all_configurations, goes_before, has_spare_step, is_chain, large_tables, random_tables,
}
import ./samples { digits, film, showing }
import ./test/products { follower, independent, ranked }

test "subtitles are on just when the audio is foreign" {
  expect film().complete(Map()) == showing("native", "off")
  expect film().complete(Map.of_pairs([("audio", "foreign")])) == showing("foreign", "on")
}

test "a fixed value stays, even if its table ranks it last" {
  expect film().complete(Map.of_pairs([("subtitles", "on")])) == showing("native", "on")
  expect film().complete(showing("foreign", "off")) == showing("foreign", "off")
}

test "a misspelled choice is refused, and not ignored" {
  expect film().complete(Map.of_pairs([("sound", "native")])) fails :unknown_option("sound")
  expect film().complete(showing("Native", "on")) fails :unknown_value("audio", "Native")
}

test "a name may be empty or have a space, and names that only look alike are different" {
  (composed, decomposed) = ("caf\u{e9}", "cafe\u{301}")
  odd = Preferences.new([
    ranked("", ["a b", ""]),
    ranked(composed, ["oui", "non"]),
    ranked(decomposed, ["non", "oui"]),
  ])

  best: Configuration = Map.of_pairs([("", "a b"), (composed, "oui"), (decomposed, "non")])
  expect odd.complete(Map()) == best
  expect odd.compare(best, model.changed(best, "", ""))
    == :better([Step { option: "", from: "", to: "a b" }])
}

test "a completion beats every other configuration that has the fixed values" (seed: u32) {
  var rng = random.new(seed)
  tables = random_tables(edit rng, 64)
  world = World.of(tables)
  fixed = world.all[rng.below(world.all.size)].filter((_, _) => rng.chance(0.4))

  best = world.position(Preferences.new(tables).complete(fixed))
  expect fixed.all((option, value) => world.all[best][option] == value)
  for position, other in world.all {
    is_rival = position != best and fixed.all((option, value) => other[option] == value)
    if is_rival { expect world.beats(best, position) }
  }
}

test "candidates are ordered best first, and repeats keep their order" {
  best = showing("native", "off")
  worst = showing("foreign", "off")
  candidates = [worst, best, showing("foreign", "on"), best]
  expect film().order(candidates) == [best, best, showing("foreign", "on"), worst]
  expect film().order_positions(candidates) == [1, 3, 2, 0]
  expect film().order([]).is_empty()
}

test "777 copies of a candidate all come back, in order" {
  candidates = List.filled(777, showing("native", "off"))
  expect film().order(candidates) == candidates
  expect film().order_positions(candidates) == List.filled_by(777, position => position)
}

test "a candidate that isn't whole is refused by its position" {
  partial: Configuration = Map.of_pairs([("audio", "native")])
  _ = film().order([showing("native", "on"), partial]) catch e {
    expect "{e}" == "the candidate at position 1: no value is given for subtitles"
    return
  }

  expect false
}

test "no candidate comes after one that it beats" (seed: u32) {
  var rng = random.new(seed)
  tables = random_tables(edit rng, 64)
  world = World.of(tables)
  picks = List.filled_by(rng.below(60), _ => rng.below(world.all.size))

  ordered = Preferences.new(tables).order(picks.map(pick => world.all[pick]))
  positions = ordered.map(candidate => world.position(candidate))
  expect positions.sorted() == picks.sorted()
  for at, later in positions {
    expect not positions[..at].any(earlier => world.beats(later, earlier))
  }
}

test "a chain starts from the worse configuration, whichever is given first" {
  chain: List<Step> = [
    Step { option: "audio", from: "foreign", to: "native" },
    Step { option: "subtitles", from: "on", to: "off" },
  ]
  expect film().compare(showing("native", "off"), showing("foreign", "on")) == :better(chain)
  expect film().compare(showing("foreign", "on"), showing("native", "off")) == :worse(chain)
  expect "{chain[0]}" == "audio: foreign -> native"
}

test "a chain may have to change an option and change it back" {
  tables = [independent("a"), follower("b", "a"), follower("c", "b")]
  expect Preferences.new(tables).compare(digits("110"), digits("011")) is :better(chain)
    and chain.map(step => step.option) == ["b", "a", "c", "b"]
}

test "only whole configurations are compared" {
  expect film().compare(showing("native", "on"), Map()) fails :missing_option("audio")
  expect film().compare(showing("native", "dim"), showing("native", "on")) fails :unknown_value(
    "subtitles",
    "dim",
  )
}

test "with no tables, there's one configuration" {
  nothing = Preferences.new([])
  expect nothing.complete(Map()).is_empty()
  expect nothing.compare(Map(), Map()) == :same
}

test "comparisons agree with an exhaustive search" (seed: u32) {
  var rng = random.new(seed)
  tables = random_tables(edit rng, 100)
  (preferences, world) = (Preferences.new(tables), World.of(tables))
  for _ in 0..100 {
    (a, b) = (rng.below(world.all.size), rng.below(world.all.size))

    // No search needs to try a configuration twice, so this budget is always enough.
    match preferences.compare(world.all[a], world.all[b], budget: world.all.size) {
      :same => expect a == b
      :better(chain) => {
        expect a != b and is_chain(tables, world.all[b], chain, world.all[a])
        expect not has_spare_step(tables, world.all[b], chain, world.all[a])
      }
      :worse(chain) => {
        expect a != b and is_chain(tables, world.all[a], chain, world.all[b])
        expect not has_spare_step(tables, world.all[a], chain, world.all[b])
      }
      :incomparable => expect a != b and not world.beats(a, b) and not world.beats(b, a)
      :undecided => expect false
    }
  }
}

test "a plain trade-off is incomparable, with no search" {
  preferences = Preferences.new([independent("a"), independent("b"), independent("c")])
  expect preferences.compare(digits("110"), digits("001"), budget: 0) == :incomparable
}

test "the first option that differs decides the order, and equal candidates keep theirs" (
  seed: u32,
) {
  var rng = random.new(seed)
  tables = random_tables(edit rng, 64)
  (preferences, all) = (Preferences.new(tables), all_configurations(tables))
  candidates = List.filled_by(40, _ => copy all[rng.below(all.size)])

  positions = preferences.order_positions(candidates)
  expect preferences.order(candidates) == positions.map(position => candidates[position])
  for at in 1..positions.size {
    (a, b) = (positions[at - 1], positions[at])
    expect if candidates[a] == candidates[b] {
      a < b
    } else {
      goes_before(tables, candidates[a], candidates[b])
    }
  }
}

test "each problem with a configuration prints as a sentence" {
  expect "{ConfigurationError.unknown_option("sound")}" == "there's no option named sound"
  expect "{ConfigurationError.unknown_value("audio", "loud")}" == "audio has no value named loud"
}
