import random
import ./model { has_spare_step, is_chain, large_tables, preferred_values, random_value }
import ./preferences { Configuration, Preferences, Row, Step, Table }
import ./samples { Question, combination, digits, follower, independent, player_tables, playing }
import ./search
import ./tables

fn player_listed_as(options: Str) -> List<Table> {
  options.words().list().flat_map(option => player_tables().filter(table => table.option == option))
}

fn steps_between(built: Preferences, better: Configuration, worse: Configuration) -> List<Text> {
  :better(chain) = built.compare(better, worse) else panic("it isn't better")
  expect built.compare(worse, better) == :worse(chain)
  chain.map(step => "{step}")
}

test "the steps come in the order of the tables, for better and for worse" {
  player = Preferences.new(player_tables())
  expect steps_between(player, playing("tv", "wired", "4k"), playing("phone", "wifi", "hd"))
    == ["device: phone -> tv", "link: wifi -> wired", "quality: hd -> 4k"]
}

test "an option that doesn't change has no step" {
  player = Preferences.new(player_tables())
  expect steps_between(player, playing("tv", "mobile", "sd"), playing("laptop", "mobile", "4k"))
    == ["device: laptop -> tv", "quality: 4k -> sd"]
}

test "dependencies are moved ahead for ordering, but not for the steps" {
  player = Preferences.new(player_listed_as("quality device link"))
  expect steps_between(player, playing("tv", "wired", "4k"), playing("phone", "wifi", "hd"))
    == ["quality: hd -> 4k", "device: phone -> tv", "link: wifi -> wired"]

  (tv, phone) = (playing("tv", "wifi", "4k"), playing("phone", "wired", "hd"))
  expect player.order([tv, phone]) == [phone, tv]
}

test "the steps keep that order even if it passes through a forbidden configuration" {
  written = player_listed_as("link device quality")
  for player in [
    Preferences.new(written, [combination("device=phone link=wired")]),
    Preferences.new(written),
  ] {
    expect steps_between(player, playing("tv", "wired", "4k"), playing("phone", "wifi", "hd"))
      == ["link: wifi -> wired", "device: phone -> tv", "quality: hd -> 4k"]
  }
}

test "answers that have no chain are as they were" {
  (player, best) = (Preferences.new(player_tables()), playing("tv", "wired", "4k"))
  expect player.compare(playing("tv", "wifi", "4k"), playing("phone", "wired", "4k"))
    == :incomparable
  expect player.compare(best, best) == :same
}

test "a step only comes out of order if it wouldn't be an improvement otherwise" {
  built = Preferences.new([independent("a"), follower("b", "a"), independent("c")])
  expect steps_between(built, digits("100"), digits("010")) == ["b: 1 -> 0", "a: 0 -> 1"]

  reversed = Preferences.new([follower("b", "a"), independent("a"), independent("c")])
  expect steps_between(reversed, digits("110"), digits("000")) == ["a: 0 -> 1", "b: 0 -> 1"]
}

test "a step passes two others if it's an improvement after both, though not between them" {
  rows: List<Row> = [
    Row { when: ["0", "0"], ranking: ["1", "0"] },
    Row { when: ["0", "1"], ranking: ["0", "1"] },
    Row { when: ["1", "0"], ranking: ["0", "1"] },
    Row { when: ["1", "1"], ranking: ["1", "0"] },
  ]
  alike = Table { option: "c", values: ["0", "1"], depends_on: ["a", "b"], rows }
  built = Preferences.new([independent("a"), independent("b"), alike])
  expect steps_between(built, digits("111"), digits("000"))
    == ["a: 0 -> 1", "b: 0 -> 1", "c: 0 -> 1"]
}

// Random tables, and a configuration that some random improvements have made better than another.
fn random_question(seed: u32) -> Question {
  var rng = random.new(seed)
  written = large_tables(edit rng, rng.between(2, 8), rng.between(2, 4), most_parents: 3)
  worse = Map.of(written, table => (copy table.option, random_value(edit rng, table)))
  var better = copy worse
  for _ in 0..rng.below(60) {
    table = written[rng.below(written.size)]
    if table.depends_on.is_empty() and rng.chance(0.7) { continue }
    if preferred_values(table, better).last() is some(value) { better[table.option] = value }
  }

  Question { tables: written, first: better, second: worse }
}

// No search tries a configuration twice, and those tables have fewer than this.
const enough = 100_000

// The chain before it's put in order.
fn Question.steps_as_found(self) -> List<Step> {
  (names, network, _) = tables.compile(@tables)
  (start, goal) = (names.setting(@second), names.setting(@first))
  :found(found) = search.find_chain(network, start, goal, enough) else panic("there's a chain")
  shortcuts.shortened(network, start, found).map(flip => names.step(flip))
}

fn Question.keeps_the_rules(self, steps: [Step]) -> Bool {
  is_chain(@tables, @second, steps, @first) and not has_spare_step(@tables, @second, steps, @first)
}

fn Question.position(self, step: Step) -> Int {
  @tables.find_where(table => table.option == step.option) else panic("every step has a table")
}

test "a chain keeps its steps, and has the tables' order if the rules allow" (seed: u32) {
  question = random_question(seed)
  if question.first == question.second { return }
  answer = Preferences.new(question.tables).compare(question.first, question.second, enough)
  :better(chain) = answer else panic("it isn't better")
  expect question.keeps_the_rules(chain)

  // Sorting is stable, so this also says that each option's steps have kept their order.
  sorted = question.steps_as_found().sorted_by(step => question.position(step))
  expect chain.sorted_by(step => question.position(step)) == sorted
  if question.keeps_the_rules(sorted) { expect chain == sorted }
}
