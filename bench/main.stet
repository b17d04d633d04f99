// Times each call on random tables of several sizes, and counts the comparisons left undecided.

import preferences { Configuration, Preferences, Row, Table }
import random { Rng }

data Shape { options: Int, values: Int, most_parents: Int, comparisons: Int }

const shapes: List<Shape> = [
  Shape { options: 20, values: 3, most_parents: 3, comparisons: 1000 },
  Shape { options: 100, values: 3, most_parents: 2, comparisons: 100 },
  Shape { options: 1000, values: 2, most_parents: 2, comparisons: 10 },
  Shape { options: 10_000, values: 2, most_parents: 1, comparisons: 1 },
]

fn random_tables(edit rng: Rng, shape: Shape) -> List<Table> {
  values = List.filled_by(shape.values, n => "value {n}")
  var tables = List<Table>(), options = List<Text>()
  for n in 0..shape.options {
    depends_on = rng.sample(options, rng.between(0, shape.most_parents))
    var conditions: List<List<Text>> = [[]]
    for _ in depends_on {
      conditions = conditions.flat_map(when => values.map(value => when + [value]))
    }

    rows = conditions.map(when => Row { when, ranking: rng.sample(values, values.size) })
    tables.push(Table { option: "option {n}", values, depends_on, rows })
    options.push("option {n}")
  }

  tables
}

fn random_value(edit rng: Rng, table: Table) -> Text { table.values[rng.below(table.values.size)] }

fn random_configuration(edit rng: Rng, tables: [Table]) -> Configuration {
  Map.of(tables, table => (copy table.option, random_value(edit rng, table)))
}

// Makes many improvements and then one change at random. That's much harder to decide than a pair
// that's wholly random.
fn near_rival(edit rng: Rng, tables: [Table], take rival: Configuration) -> Configuration {
  for _ in 0..3 * tables.size {
    table = tables[rng.below(tables.size)]
    when = table.depends_on.map(option => copy rival[option])
    row = table.rows.first_where(row => row.when == when) else panic("every row was made")
    rank = row.ranking.find(rival[table.option]) else panic("every value was ranked")
    rival[table.option] = row.ranking[rng.between(0, rank)]
  }

  table = tables[rng.below(tables.size)]
  rival[table.option] = random_value(edit rng, table)
  rival
}

fn timed<T, E>(label: Str, work: fn() -> T fails E) -> T fails E {
  started = Clock.monotonic()
  answer = work()
  Console.print("  {label}: {(Clock.monotonic() - started).micros().with_commas()} us")
  answer
}

fn main() {
  var rng = random.new(1)
  for shape in shapes {
    Console.print("{shape.options} options of {shape.values} values")
    tables = random_tables(edit rng, shape)
    built = timed("build", () => Preferences.new(tables))
    _ = timed("complete", () => built.complete(Map()))

    candidates = List.filled_by(1000, _ => random_configuration(edit rng, tables))
    _ = timed("order 1,000", () => built.order_positions(candidates))

    pairs =
      candidates[..shape.comparisons].map(first => (first, near_rival(edit rng, tables, first)))
    undecided = timed(
      "compare {pairs.size}",
      () => pairs.count(((a, b)) => built.compare(a, b) is :undecided),
    )
    Console.print("  undecided: {undecided}")
  }
}
