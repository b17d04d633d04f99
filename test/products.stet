// The tables and products that large.stet shares with the tests. It can't import a .tests file, so
// this is a plain module. Unless they're given others, options have the values 0 and 1.

import preferences { Combination, Configuration, OneOf, Preferences, Row, Table }

// An option that prefers 1, whatever the others are.
pub fn independent(option: Str) -> Table {
  Table { option, values: ["0", "1"], rows: [Row { ranking: ["1", "0"] }] }
}

// An option that would like to have the same digit as its leader.
pub fn follower(option: Str, leader: Str) -> Table {
  rows: List<Row> = [
    Row { when: ["0"], ranking: ["0", "1"] },
    Row { when: ["1"], ranking: ["1", "0"] },
  ]
  Table { option, values: ["0", "1"], depends_on: [leader], rows }
}

// Some tables, and two configurations to compare.
pub data Question {
  tables: List<Table> = [],
  first: Configuration = Map(),
  second: Configuration = Map(),
}

pub fn Question.add(edit self, table: Table, first: Str, second: Str) {
  @tables.push(table)
  @first[table.option] = first
  @second[table.option] = second
}

// The numbers from `low` to `high`, by their distance from `target`, and the lower first in a tie.
pub fn nearest_to(target: Int, low: Int, high: Int) -> List<Text> {
  List.filled_by(high - low + 1, n => low + n).sorted_by(n => (n - target).abs()).map(n => "{n}")
}

// An option with the values from `low` to `high`, which prefers those nearest to `target`.
pub fn dial(option: Str, low: Int, high: Int, target: Int) -> Table {
  values = nearest_to(low, low, high)
  Table { option, values, rows: [Row { ranking: nearest_to(target, low, high) }] }
}

// An option with two values, which prefers `yes` for some of a dial's numbers and `no` for the
// rest.
pub fn switch(option: Str, yes: Str, no: Str, dial: Table, prefers_yes: fn(Int) -> Bool) -> Table {
  rows = dial.values.map(value => {
    number = value.to_int() else panic("a dial's values are numbers")
    Row { when: [value], ranking: if prefers_yes(number) { [yes, no] } else { [no, yes] } }
  })

  Table { option, values: [yes, no], depends_on: [dial.option], rows }
}

// A dial that has to stop at its second best, since only there can the switch be turned on.
pub fn dial_and_switch(top: Int) -> Question {
  var question = Question {}
  question.add(dial("dial", 1, top, top), "{top}", "1")
  question.add(switch("switch", "on", "off", question.tables[0], n => n == top - 1), "on", "off")
  question
}

// An option with no dependencies, whose values are listed from the best to the worst.
pub fn ranked(option: Str, ranking: List<Text>) -> Table {
  Table { option, values: ranking, rows: [Row { ranking }] }
}

// Reads a combination such as "device=laptop,phone quality=4k".
pub fn combination(text: Str) -> Combination {
  text.words().map(word => {
    (option, values) = word.cut('=')
    OneOf { option, values: values?.split(',').map(value => copy value) else [] }
  })
}

// Tables, and the combinations that are forbidden.
pub data Product { tables: List<Table> = [], forbidden: List<Combination> = [] }

pub fn Product.add(edit self, option: Str, ranking: List<Text>) {
  @tables.push(ranked(option, ranking))
}

pub fn Product.forbid(edit self, text: Str) { @forbidden.push(combination(text)) }

pub fn Product.built(self) -> Preferences { Preferences.new(@tables, @forbidden) }

// Adds one more option than there are values, and forbids any two of them to be equal. Nothing is
// allowed, but it takes a great many dead ends to find that out. `between` runs after each option.
pub fn Product.add_pigeons(edit self, holes: Int, between: fn(edit Product, Int)) {
  for pigeon in 0..=holes {
    @add("pigeon{pigeon}", List.filled_by(holes, hole => "{hole}"))
    for other in 0..pigeon {
      for hole in 0..holes { @forbid("pigeon{other}={hole} pigeon{pigeon}={hole}") }
    }

    between(edit self, pigeon)
  }
}

pub fn numbers(low: Int, high: Int) -> List<Text> {
  List.filled_by(high - low + 1, n => "{low + n}")
}

pub fn among(option: Str, low: Int, high: Int) -> OneOf {
  OneOf { option, values: numbers(low, high) }
}

// Ways to write that an option has to be less than the next one.
pub type Wording = by_earlier | by_later | by_both | by_pair | overlapping

pub fn Wording.combinations(self, earlier: Str, later: Str, top: Int) -> List<Combination> {
  List.filled_by(top + 1, n => n).flat_map(n => match self {
    :by_earlier => [[among(earlier, n, n), among(later, 0, n)]]
    :by_later => [[among(earlier, n, top), among(later, n, n)]]
    :by_both => [[among(earlier, n, top), among(later, 0, n)]]
    :by_pair => List.filled_by(n + 1, m => [among(earlier, n, n), among(later, m, m)])
    :overlapping => [[among(earlier, n, min(n + 1, top)), among(later, 0, n)]]
  })
}

// Where each item's part is listed.
pub type PartsListed = before_items | after_items | before_its_item | after_its_item

// At least one item has to be chosen, but each after the first clashes with both values of its
// part. `also` returns anything else that an item's clash names, and may add its table.
pub fn catalog(count: Int, parts: PartsListed, also: fn(edit Product, Int) -> Text) -> Product {
  var product = Product {}
  for n in 1..count {
    condition = also(edit product, n)
    for value in 0..=1 { product.forbid("{condition} item{n}=1 part{n}={value}") }
  }

  (items, their_parts) =
    (List.filled_by(count, n => "item{n}"), List.filled_by(count, n => "part{n}"))
  options = match parts {
    :before_items => their_parts + items
    :after_items => items + their_parts
    :before_its_item => List.filled_by(count, n => n).flat_map(n => [their_parts[n], items[n]])
    :after_its_item => List.filled_by(count, n => n).flat_map(n => [items[n], their_parts[n]])
  }

  for option in options { product.add(option, ["0", "1"]) }
  product.forbidden.push(items.map(item => among(item, 0, 0)))
  product
}
