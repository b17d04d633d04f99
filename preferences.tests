import random
import ./model { World, random_tables }

fn film() -> Preferences {
  Preferences.new([
    Table {
      option: "subtitles",
      values: ["on", "off"],
      depends_on: ["audio"],
      rows: [
        Row { when: ["foreign"], ranking: ["on", "off"] },
        Row { when: ["native"], ranking: ["off", "on"] },
      ],
    },
    Table {
      option: "audio",
      values: ["foreign", "native"],
      rows: [Row { ranking: ["native", "foreign"] }],
    },
  ])
}

fn showing(audio: Str, subtitles: Str) -> Configuration {
  Map.of_pairs([("audio", audio), ("subtitles", subtitles)])
}

test "subtitles are on just when the audio is foreign" {
  expect film().complete(Map()) == showing("native", "off")
  expect film().complete(Map.of_pairs([("audio", "foreign")])) == showing("foreign", "on")
}

test "a fixed value stays, even if its table ranks it last" {
  expect film().complete(Map.of_pairs([("subtitles", "on")])) == showing("native", "on")
  expect film().complete(showing("foreign", "off")) == showing("foreign", "off")
}

test "a misspelled choice is refused, and not ignored" {
  expect film().complete(Map.of_pairs([("sound", "native")])) fails :unknown_option("sound")
  expect film().complete(showing("Native", "on")) fails :unknown_value("audio", "Native")
}

test "a completion beats every other configuration that has the fixed values" (seed: u32) {
  var rng = random.new(seed)
  tables = random_tables(edit rng, 64)
  world = World.of(tables)
  fixed = world.all[rng.below(world.all.size)].filter((_, _) => rng.chance(0.4))

  best = world.position(Preferences.new(tables).complete(fixed))
  expect fixed.all((option, value) => world.all[best][option] == value)
  for position, other in world.all {
    is_rival = position != best and fixed.all((option, value) => other[option] == value)
    if is_rival { expect world.beats(best, position) }
  }
}
