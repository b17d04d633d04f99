// Small tables for the tests, whose options have the values 0 and 1.

import ./preferences { Configuration, Row, Table }

// An option that prefers 1, whatever the others are.
pub fn independent(option: Str) -> Table {
  Table { option, values: ["0", "1"], rows: [Row { ranking: ["1", "0"] }] }
}

// An option that would like to have the same digit as its leader.
pub fn follower(option: Str, leader: Str) -> Table {
  rows: List<Row> = [
    Row { when: ["0"], ranking: ["0", "1"] },
    Row { when: ["1"], ranking: ["1", "0"] },
  ]
  Table { option, values: ["0", "1"], depends_on: [leader], rows }
}

pub fn digits(abc: Str) -> Configuration {
  Map.of_pairs([("a", abc[0..1]), ("b", abc[1..2]), ("c", abc[2..3])])
}

// Some tables, and two configurations to compare.
pub data Question { tables: List<Table>, first: Configuration, second: Configuration }

// Two configurations that are incomparable, though it takes a search to show it.
pub fn near_miss() -> Question {
  tables: List<Table> = [independent("a"), follower("b", "a"), follower("c", "b")]
  Question { tables, first: digits("101"), second: digits("000") }
}

pub fn Question.add(edit self, table: Table, first: Str, second: Str) {
  @tables.push(table)
  @first[table.option] = first
  @second[table.option] = second
}
