import random { Rng }
import ./model { random_tables }

// A table of on and off that has all of its rows, if its dependencies are on or off too.
fn on_off(option: Str, depends_on: List<Text> = []) -> Table {
  var conditions: List<List<Text>> = [[]]
  for _ in depends_on {
    conditions = conditions.flat_map(when => [when + ["on"], when + ["off"]])
  }

  rows = conditions.map(when => Row { when, ranking: ["on", "off"] })
  Table { option, values: ["on", "off"], depends_on, rows }
}

fn with_rows(take rows: List<Row>) -> List<Table> {
  [on_off("a"), Table { ..on_off("b", ["a"]), rows }]
}

// No two options have a value in common, or the same number of values.
fn dinner() -> List<Table> {
  meals: List<Text> = ["fish", "beef"]
  seasons: List<Text> = ["spring", "summer", "autumn", "winter"]
  drinks: List<Text> = ["red", "white", "water"]
  rows =
    meals.flat_map(meal => seasons.map(season => Row { when: [meal, season], ranking: drinks }))
  [
    Table { option: "drink", values: drinks, depends_on: ["meal", "season"], rows },
    Table { option: "season", values: seasons, rows: [Row { ranking: seasons }] },
    Table { option: "meal", values: meals, rows: [Row { ranking: meals }] },
  ]
}

// Valid tables, and the positions of one table and one of its rows.
fn random_row(edit rng: Rng) -> (List<Table>, Int, Int) {
  tables = random_tables(edit rng, 200)
  at = rng.below(tables.size)
  (tables, at, rng.below(tables[at].rows.size))
}

fn refusal(tables: [Table]) -> Text {
  _ = compile(tables) catch e { return "{e}" }
  "accepted"
}

test "options keep their order, except that dependencies come first" {
  (names, _, _) = compile([on_off("a"), on_off("b", ["d"]), on_off("c"), on_off("d")])
  expect names.values_of.keys() == ["a", "d", "b", "c"]
}

test "rows may be in any order" {
  (_, network, _) = compile(with_rows([
    Row { when: ["off"], ranking: ["off", "on"] },
    Row { when: ["on"], ranking: ["on", "off"] },
  ]))

  expect network.nodes[1].row([0, 0]) == [0, 1] and network.nodes[1].row([1, 0]) == [1, 0]
}

test "a circle is refused, and only its members are named" {
  expect compile([on_off("a", ["a"])]) fails :circular(["a"])
  tables = [on_off("z", ["a"]), on_off("a", ["b"]), on_off("b", ["c"]), on_off("c", ["a"])]
  expect refusal(tables) == "circular dependency: a -> b -> c -> a"
}

test "of all dependencies among three options, just the circular ones are refused" {
  options: List<Text> = ["a", "b", "c"]
  var accepted = 0
  for edges in 0..512 {
    tables = List.filled_by(3, from => {
      targets = [0, 1, 2].filter(to => (edges >> (from * 3 + to)) & 1 == 1)
      on_off(options[from], targets.map(to => options[to]))
    })

    _ = compile(tables) catch :circular(circle) {
      for at, option in circle {
        next = circle[(at + 1) % circle.size]
        expect tables.any(table => table.option == option and table.depends_on.has(next))
      }

      continue
    }

    accepted += 1
  }

  expect accepted == 25  // The number of acyclic graphs on three labeled nodes.
}

test "whichever row is missing, it's named" {
  var table = on_off("d", ["c", "a", "b"])
  missing = table.rows.remove(each(0..8))
  expect compile([on_off("a"), on_off("b"), on_off("c"), table]) fails :missing_row(
    "d",
    missing.when,
  )
}

test "a missing row is named by each dependency's own values" {
  var tables = dinner()
  missing = tables[0].rows.remove(each(0..8))
  expect compile(tables) fails :missing_row("drink", missing.when)
}

test "any table is refused if one of its rows is taken out" (seed: u32) {
  var rng = random.new(seed)
  (valid, at, row) = random_row(edit rng)
  var tables = copy valid
  missing = tables[at].rows.remove(row)
  expect compile(valid) succeeds
  option = valid[at].option
  expect compile(tables) fails :missing_row(option, missing.when)
}

test "a table with no dependencies still needs its row" {
  expect refusal([Table { ..on_off("a"), rows: [] }]) == "the row for a is missing"
}

test "a table that would need 2^200 rows is refused at once" {
  parents = List.filled_by(200, n => "p{n}")
  row = Row { when: parents.map(_ => "on"), ranking: ["on", "off"] }
  table = Table { ..on_off("wide"), depends_on: parents, rows: [row] }
  second = row.when[..199] + ["off"]
  expect compile(parents.map(parent => on_off(parent)) + [table]) fails :missing_row("wide", second)
}

test "a repeated row can't stand in for a missing one" {
  row = Row { when: ["on"], ranking: ["on", "off"] }
  expect refusal(with_rows([row, row])) == "the row for b when on is given more than once"
}

test "a condition has one known value for each dependency" {
  when = each<List<Text>>([], ["dim"], ["on", "on"])
  expect compile(with_rows([Row { when, ranking: ["on", "off"] }])) fails :bad_condition("b", when)
}

test "two rows for one context are refused, even if their rankings differ" {
  var tables = dinner()
  second = Row { when: ["beef", "summer"], ranking: ["water", "white", "red"] }
  tables[0].rows.insert(each(0..=8), second)
  expect refusal(tables) == "the row for drink when beef, summer is given more than once"
}

test "any table is refused if one of its contexts gets a second row" (seed: u32) {
  var rng = random.new(seed)
  (valid, at, row) = random_row(edit rng)
  var tables = copy valid, second = copy valid[at].rows[row]
  rng.shuffle(edit second.ranking)
  tables[at].rows.insert(rng.between(0, valid[at].rows.size), second)
  option = valid[at].option
  expect compile(tables) fails :repeated_row(option, second.when)
}

test "a condition has a value of each of several dependencies, in their order" {
  when = each<List<Text>>(
    [],
    ["fish"],
    ["spring"],
    ["spring", "fish"],
    ["fish", "beef"],
    ["fish", "red"],
    ["fish", "spring", "spring"],
  )

  // It's refused in place of a row, and also beside a full set of them.
  var tables = dinner()
  if each(false, true) { tables[0].rows.remove(0) }
  tables[0].rows.push(Row { when, ranking: tables[0].values })
  expect compile(tables) fails :bad_condition("drink", when)
}

test "any row is refused if its condition gains or loses a value" (seed: u32) {
  var rng = random.new(seed)
  (valid, at, row) = random_row(edit rng)
  var tables = copy valid, when = copy valid[at].rows[row].when
  if when.is_empty() or rng.chance(0.5) { when.push("value 0") } else { _ = when.pop() }
  tables[at].rows[row].when = when
  option = valid[at].option
  expect compile(tables) fails :bad_condition(option, when)
}

test "a ranking has each value once" {
  ranking = each<List<Text>>([], ["on"], ["on", "on"], ["on", "dim"], ["on", "off", "on"])
  expect compile(with_rows([Row { when: ["on"], ranking }])) fails :bad_ranking("b", ["on"])
}

test "names have to be known, and can't be repeated" {
  expect refusal([on_off("a"), on_off("a")]) == "a has more than one table"
  expect refusal([on_off("a", ["b"])]) == "a depends on b, which has no table"
  expect refusal([on_off("a"), on_off("b", ["a", "a"])]) == "b depends on a more than once"
  expect refusal([Table { ..on_off("a"), values: [] }]) == "a has no values"
  expect refusal([Table { ..on_off("a"), values: ["on", "on"] }])
    == "a lists the value on more than once"
}

test "a row's fault prints as a sentence that names the row" {
  when: List<Text> = ["fish", "spring"]
  expect "{TableError.missing_row("drink", when)}"
    == "the row for drink when fish, spring is missing"
  expect "{TableError.bad_ranking("drink", when)}"
    == "the row for drink when fish, spring has to rank each value exactly once"
  expect "{TableError.bad_condition("drink", when)}"
    == "the row for drink when fish, spring needs one value of each option that it depends on, in order"
}
