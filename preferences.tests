import random
import ./model { World, random_tables }

fn film() -> Preferences {
  Preferences.new([
    Table {
      option: "subtitles",
      values: ["on", "off"],
      depends_on: ["audio"],
      rows: [
        Row { when: ["foreign"], ranking: ["on", "off"] },
        Row { when: ["native"], ranking: ["off", "on"] },
      ],
    },
    Table {
      option: "audio",
      values: ["foreign", "native"],
      rows: [Row { ranking: ["native", "foreign"] }],
    },
  ])
}

fn showing(audio: Str, subtitles: Str) -> Configuration {
  Map.of_pairs([("audio", audio), ("subtitles", subtitles)])
}

test "subtitles are on just when the audio is foreign" {
  expect film().complete(Map()) == showing("native", "off")
  expect film().complete(Map.of_pairs([("audio", "foreign")])) == showing("foreign", "on")
}

test "a fixed value stays, even if its table ranks it last" {
  expect film().complete(Map.of_pairs([("subtitles", "on")])) == showing("native", "on")
  expect film().complete(showing("foreign", "off")) == showing("foreign", "off")
}

test "a misspelled choice is refused, and not ignored" {
  expect film().complete(Map.of_pairs([("sound", "native")])) fails :unknown_option("sound")
  expect film().complete(showing("Native", "on")) fails :unknown_value("audio", "Native")
}

test "a completion beats every other configuration that has the fixed values" (seed: u32) {
  var rng = random.new(seed)
  tables = random_tables(edit rng, 64)
  world = World.of(tables)
  fixed = world.all[rng.below(world.all.size)].filter((_, _) => rng.chance(0.4))

  best = world.position(Preferences.new(tables).complete(fixed))
  expect fixed.all((option, value) => world.all[best][option] == value)
  for position, other in world.all {
    is_rival = position != best and fixed.all((option, value) => other[option] == value)
    if is_rival { expect world.beats(best, position) }
  }
}

test "candidates are ordered best first, and repeats keep their order" {
  best = showing("native", "off")
  worst = showing("foreign", "off")
  candidates = [worst, best, showing("foreign", "on"), best]
  expect film().order(candidates) == [best, best, showing("foreign", "on"), worst]
  expect film().order_positions(candidates) == [1, 3, 2, 0]
  expect film().order([]).is_empty()
}

test "a candidate that isn't whole is refused by its position" {
  partial: Configuration = Map.of_pairs([("audio", "native")])
  _ = film().order([showing("native", "on"), partial]) catch e {
    expect "{e}" == "the candidate at position 1: no value is given for subtitles"
    return
  }

  expect false
}

test "no candidate comes after one that it beats" (seed: u32) {
  var rng = random.new(seed)
  tables = random_tables(edit rng, 64)
  world = World.of(tables)
  picks = List.filled_by(rng.below(60), _ => rng.below(world.all.size))

  ordered = Preferences.new(tables).order(picks.map(pick => world.all[pick]))
  positions = ordered.map(candidate => world.position(candidate))
  expect positions.sorted() == picks.sorted()
  for at, later in positions {
    expect not positions[..at].any(earlier => world.beats(later, earlier))
  }
}
