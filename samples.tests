// The examples and shorthands that several files of tests share.

import ./preferences { Combination, Configuration, NoCompletion, Preferences, Row, Table }
import ./test/products { Product, Question, combination, follower, independent, ranked }

// Reads a configuration such as "link=mobile quality=hd".
pub fn choosing(text: Str) -> Configuration {
  Map.of(combination(text), one_of => (copy one_of.option, copy one_of.values[0]))
}

pub fn digits(abc: Str) -> Configuration {
  Map.of_pairs([("a", abc[0..1]), ("b", abc[1..2]), ("c", abc[2..3])])
}

pub type Answer = completed(Configuration) | refused(NoCompletion)

// What `complete` gives, as a value that can be compared.
pub fn answer(preferences: Preferences, fixed: Configuration, budget: Int) -> Answer {
  :completed(preferences.complete(fixed, budget) catch NoCompletion(why) { return :refused(why) })
}

// Two configurations that are incomparable, though it takes a search to show it.
pub fn near_miss() -> Question {
  tables: List<Table> = [independent("a"), follower("b", "a"), follower("c", "b")]
  Question { tables, first: digits("101"), second: digits("000") }
}

pub fn film() -> Preferences {
  Preferences.new([
    Table {
      option: "subtitles",
      values: ["on", "off"],
      depends_on: ["audio"],
      rows: [
        Row { when: ["foreign"], ranking: ["on", "off"] },
        Row { when: ["native"], ranking: ["off", "on"] },
      ],
    },
    Table {
      option: "audio",
      values: ["foreign", "native"],
      rows: [Row { ranking: ["native", "foreign"] }],
    },
  ])
}

pub fn showing(audio: Str, subtitles: Str) -> Configuration {
  Map.of_pairs([("audio", audio), ("subtitles", subtitles)])
}

// A video player, in which the best quality depends on the link.
pub fn player_tables() -> List<Table> {
  qualities: List<Text> = ["4k", "hd", "sd"]
  rows: List<Row> = [
    Row { when: ["wired"], ranking: qualities },
    Row { when: ["wifi"], ranking: qualities },
    Row { when: ["mobile"], ranking: qualities.reversed() },
  ]
  [
    ranked("device", ["tv", "laptop", "phone"]),
    ranked("link", ["wired", "wifi", "mobile"]),
    Table { option: "quality", values: qualities, depends_on: ["link"], rows },
  ]
}

pub fn unplayable() -> List<Combination> {
  [
    combination("device=phone link=wired"),
    combination("device=tv link=mobile"),
    combination("device=laptop,phone quality=4k"),
    combination("device=laptop,phone link=mobile quality=hd"),
  ]
}

pub fn player() -> Preferences { Preferences.new(player_tables(), unplayable()) }

pub fn playing(device: Str, link: Str, quality: Str) -> Configuration {
  Map.of_pairs([("device", device), ("link", link), ("quality", quality)])
}

pub fn device() -> Table { ranked("device", ["tv", "phone"]) }
pub fn link() -> Table { ranked("link", ["wired", "wifi"]) }

pub fn without_wired_tv(tables: [Table]) -> Preferences {
  Preferences.new(tables, [combination("device=tv link=wired")])
}

// Each clash lies inside the one before it, so backing out of one passes over all the later ones.
// It names a plan too, so that nothing is struck out.
pub fn nested_clashes(count: Int, is_plan_shared: Bool) -> Product {
  var product = Product {}
  for n in 0..count { product.add("plan{n}", ["basic", "full"]) }
  for n in 0..count { product.add("first{n}", ["1", "0"]) }
  for n in reverse 0..count {
    product.add("last{n}", ["1", "0"])
    for value in 0..=1 {
      product.forbid("plan{if is_plan_shared { 0 } else { n }}=basic first{n}=1 last{n}={value}")
    }
  }

  product
}
