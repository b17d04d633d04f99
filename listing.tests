import random { Rng }
import ./draws { flips_of, random_walk }
import ./model { has_spare_step, is_chain, large_tables }
import ./preferences { Configuration, Preferences, Row, Step, Table }
import ./samples { digits, player_tables, playing }
import ./search
import ./tables
import ./test/products { Question, combination, dial_and_switch, follower, independent, ranked }

fn player_listed_as(options: Str) -> List<Table> {
  options.words().list().flat_map(option => player_tables().filter(table => table.option == option))
}

fn steps_between(built: Preferences, better: Configuration, worse: Configuration) -> List<Text> {
  :better(chain) = built.compare(better, worse) else panic("it isn't better")
  expect built.compare(worse, better) == :worse(chain)
  chain.map(step => "{step}")
}

test "the steps come in the order of the tables, for better and for worse" {
  built = Preferences.new(player_tables())
  expect steps_between(built, playing("tv", "wired", "4k"), playing("phone", "wifi", "hd"))
    == ["device: phone -> tv", "link: wifi -> wired", "quality: hd -> 4k"]
}

test "an option that doesn't change has no step" {
  built = Preferences.new(player_tables())
  expect steps_between(built, playing("tv", "mobile", "sd"), playing("laptop", "mobile", "4k"))
    == ["device: laptop -> tv", "quality: 4k -> sd"]
}

test "dependencies are moved ahead for ordering, but not for the steps" {
  built = Preferences.new(player_listed_as("quality device link"))
  expect steps_between(built, playing("tv", "wired", "4k"), playing("phone", "wifi", "hd"))
    == ["quality: hd -> 4k", "device: phone -> tv", "link: wifi -> wired"]

  (tv, phone) = (playing("tv", "wifi", "4k"), playing("phone", "wired", "hd"))
  expect built.order([tv, phone]) == [phone, tv]
}

test "the steps keep that order even if it passes through a forbidden configuration" {
  written = player_listed_as("link device quality")
  for built in [
    Preferences.new(written, [combination("device=phone link=wired")]),
    Preferences.new(written),
  ] {
    expect steps_between(built, playing("tv", "wired", "4k"), playing("phone", "wifi", "hd"))
      == ["link: wifi -> wired", "device: phone -> tv", "quality: hd -> 4k"]
  }
}

test "a trade-off is incomparable, and a configuration is the same as itself" {
  (built, best) = (Preferences.new(player_tables()), playing("tv", "wired", "4k"))
  expect built.compare(playing("tv", "wifi", "4k"), playing("phone", "wired", "4k"))
    == :incomparable
  expect built.compare(best, best) == :same
}

test "a step only comes out of order if it wouldn't be an improvement otherwise" {
  built = Preferences.new([independent("a"), follower("b", "a"), independent("c")])
  expect steps_between(built, digits("100"), digits("010")) == ["b: 1 -> 0", "a: 0 -> 1"]

  reversed = Preferences.new([follower("b", "a"), independent("a"), independent("c")])
  expect steps_between(reversed, digits("110"), digits("000")) == ["a: 0 -> 1", "b: 0 -> 1"]
}

test "a step passes two others if it's an improvement after both, though not between them" {
  rows: List<Row> = [
    Row { when: ["0", "0"], ranking: ["1", "0"] },
    Row { when: ["0", "1"], ranking: ["0", "1"] },
    Row { when: ["1", "0"], ranking: ["0", "1"] },
    Row { when: ["1", "1"], ranking: ["1", "0"] },
  ]
  alike = Table { option: "c", values: ["0", "1"], depends_on: ["a", "b"], rows }
  built = Preferences.new([independent("a"), independent("b"), alike])
  expect steps_between(built, digits("111"), digits("000"))
    == ["a: 0 -> 1", "b: 0 -> 1", "c: 0 -> 1"]
}

test "a step that has to wait doesn't keep the others out of order" {
  var question = dial_and_switch(100)
  question.add(independent("fan"), "1", "0")
  question.add(independent("lamp"), "1", "0")
  expect steps_between(Preferences.new(question.tables), question.first, question.second)
    == ["dial: 1 -> 99", "switch: off -> on", "dial: 99 -> 100", "fan: 0 -> 1", "lamp: 0 -> 1"]
}

test "the tables' order isn't used if it's a chain, but has a spare step" {
  rankings = ["102", "201", "102", "012", "021", "210", "012", "120", "021"]
  rows = List.filled_by(9, n => Row {
    when: ["{n / 3}", "{n % 3}"],
    ranking: List.filled_by(3, at => copy rankings[n][at..at + 1]),
  })

  written: List<Table> = [
    ranked("a", ["0", "2", "1"]),
    Table { option: "b", values: ["0", "1", "2"], depends_on: ["a", "c"], rows },
    ranked("c", ["1", "2", "0"]),
  ]
  (better, worse) = (digits("011"), digits("100"))
  :better(chain) = Preferences.new(written).compare(better, worse) else panic("it isn't better")
  expect chain.map(step => "{step}") == ["a: 1 -> 2", "c: 0 -> 1", "b: 0 -> 1", "a: 2 -> 0"]

  sorted = chain.sorted_by(step => copy step.option)
  expect is_chain(written, worse, sorted, better) and has_spare_step(written, worse, sorted, better)
}

fn Question.keeps_the_rules(self, steps: [Step]) -> Bool {
  is_chain(@tables, @second, steps, @first) and not has_spare_step(@tables, @second, steps, @first)
}

fn Question.position(self, step: Step) -> Int {
  @tables.find_where(table => table.option == step.option) else panic("every step has a table")
}

// Expects `chain` to have the steps that were found, in the tables' order where the rules allow.
fn Question.expect_in_order(self, found: [Step], chain: [Step]) {
  expect @keeps_the_rules(chain)

  // Sorting is stable, so this also says that each option's steps have kept their order.
  sorted = found.sorted_by(step => @position(step))
  expect chain.sorted_by(step => @position(step)) == sorted
  if @keeps_the_rules(sorted) { expect chain == sorted }
  for at in 1..chain.size {
    if @position(chain[at - 1]) <= @position(chain[at]) { continue }
    var swapped = copy chain
    swapped.swap(at - 1, at)
    expect not @keeps_the_rules(swapped)
  }
}

fn walk_in_random_tables(edit rng: Rng) -> (Question, List<Step>) {
  written = large_tables(edit rng, rng.between(2, 8), rng.between(2, 4), most_parents: 3)
  random_walk(edit rng, written, tries: rng.below(100), most_places: 1, skip_chance: 0.7)
}

// No search tries a configuration twice, and those tables have fewer than this.
const enough = 100_000

test "a chain keeps its steps, and has the tables' order where the rules allow" (seed: u32) {
  var rng = random.new(seed)
  (question, walk) = walk_in_random_tables(edit rng)
  if walk.is_empty() { return }
  (names, network, _) = tables.compile(question.tables)
  (start, goal) = (names.setting(question.second), names.setting(question.first))
  :found(found) = search.find_chain(network, start, goal, enough) else panic("there's a chain")
  short = shortcuts.shortened(network, start, found)

  answer = Preferences.new(question.tables).compare(question.first, question.second, enough)
  :better(chain) = answer else panic("it isn't better")
  question.expect_in_order(short.map(flip => names.step(flip)), chain)
}

// The search's own chains seldom change an option twice, so this starts from the walk itself.
test "any chain with no spare step is put in order, and gains none" (seed: u32) {
  var rng = random.new(seed)
  for _ in 0..20 {
    (question, walk) = walk_in_random_tables(edit rng)
    (names, network, positions) = tables.compile(question.tables)
    start = names.setting(question.second)
    short = shortcuts.shortened(network, start, flips_of(names, walk))
    listed = in_table_order(network, positions, start, short)
    question.expect_in_order(
      short.map(flip => names.step(flip)),
      listed.map(flip => names.step(flip)),
    )
  }
}
