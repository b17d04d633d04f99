import random
import ./draws { flips_of, random_walk }
import ./model { has_spare_step, is_chain, large_tables }
import ./preferences { Preferences, Row, Step, Table }
import ./tables
import ./test/products {
  Question, dial, dial_and_switch, follower, independent, nearest_to, switch,
}

// Returns the steps that show the first configuration to be better, once the model has checked
// them.
fn Question.steps(self) -> List<Text> {
  :better(chain) = Preferences.new(@tables).compare(@first, @second) else panic("it isn't better")
  expect is_chain(@tables, @second, chain, @first)
  expect not has_spare_step(@tables, @second, chain, @first)
  chain.map(step => "{step}")
}

test "a dial only stops where a switch needs it to" {
  expect dial_and_switch(100).steps() == ["dial: 1 -> 99", "switch: off -> on", "dial: 99 -> 100"]
}

test "the chain is the same if the worse configuration is given first" {
  Question { tables: written, first, second } = dial_and_switch(100)
  built = Preferences.new(written)
  expect built.compare(first, second) is :better(chain)
    and built.compare(second, first) == :worse(chain)
}

test "a dial goes past its goal if a switch needs it to" {
  var question = Question {}
  volume = dial("volume", 0, 100, 70)
  question.add(volume, "45", "1")
  question.add(switch("subtitles", "on", "off", volume, n => n < 30), "on", "off")
  question.add(switch("window", "shut", "open", volume, n => n > 50), "shut", "open")

  steps = question.steps()
  expect [95, 96, 97, 98, 99, 100].any(
    loud => steps == [
      "subtitles: off -> on",
      "volume: 1 -> {loud}",
      "window: open -> shut",
      "volume: {loud} -> 45",
    ]
  )
}

test "a dial that depends on a dial has no spare step" {
  var question = Question {}
  var lamp = dial("lamp", 0, 100, 0)
  lamp.depends_on = ["blinds"]
  lamp.rows = List.filled_by(101, n => Row { when: ["{n}"], ranking: nearest_to(100 - n, 0, 100) })
  question.add(dial("blinds", 0, 100, 80), "72", "15")
  question.add(lamp, "64", "94")
  question.add(switch("theme", "dark", "light", lamp, n => n < 40), "dark", "light")
  expect question.steps().size == 5
}

test "an option only changes and changes back if that's needed" {
  var question = Question {}, contrary = follower("c", "b")
  for edit row in contrary.rows { row.ranking.reverse() }
  rows: List<Row> = [
    Row { when: ["0", "0"], ranking: ["1", "0"] },
    Row { when: ["0", "1"], ranking: ["0", "1"] },
    Row { when: ["1", "0"], ranking: ["1", "0"] },
    Row { when: ["1", "1"], ranking: ["1", "0"] },
  ]
  question.add(independent("a"), "1", "0")
  question.add(follower("b", "a"), "1", "1")
  question.add(contrary, "1", "1")
  question.add(Table { option: "d", values: ["0", "1"], depends_on: ["b", "c"], rows }, "0", "1")

  expect question.steps() is ["b: 1 -> 0", second, third, "b: 0 -> 1"]
    and min(second, third) == "a: 0 -> 1"
    and max(second, third) == "d: 1 -> 0"
}

// The search's own chains have few kinds of spare step, so this starts from a random walk.
test "any chain is shortened to one with no spare step" (seed: u32) {
  var rng = random.new(seed)
  written = large_tables(edit rng, rng.between(1, 7), rng.between(2, 5), most_parents: 2)
  (question, walk) = random_walk(edit rng, written, tries: 200, most_places: 2, skip_chance: 0.8)
  (names, network, _) = tables.compile(written)
  short = shortened(network, names.setting(question.second), flips_of(names, walk))

  chain: List<Step> = short.map(flip => names.step(flip))
  expect is_chain(written, question.second, chain, question.first)
  expect not has_spare_step(written, question.second, chain, question.first)
}
