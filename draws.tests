// Random inputs that several files of tests share. They're made from model.tests' random tables.

import random { Rng }
import ./chains { Flip }
import ./model {
  paired_combinations, preferred_values, random_combinations, random_tables, random_value,
  tight_combinations,
}
import ./names as naming { Names }
import ./preferences { Configuration, Step, Table }
import ./test/products { Product, Question }

pub fn random_product(edit rng: Rng, most: Int) -> Product {
  tables = random_tables(edit rng, most)
  forbidden = match rng.below(3) {
    0 => random_combinations(edit rng, tables)
    1 => tight_combinations(edit rng, tables)
    else => paired_combinations(edit rng, tables)
  }

  Product { tables, forbidden }
}

pub fn random_fixed(edit rng: Rng, tables: [Table]) -> Configuration {
  share = if rng.chance(0.5) { 0.1 } else { 0.4 }
  Map.of(
    tables.filter(_ => rng.chance(share)),
    table => (copy table.option, random_value(edit rng, table)),
  )
}

// Draws a configuration, and improvements that lead from it to the question's first one.
//
// Each try picks an option, and moves it up its row by at most `most_places`. One with no
// dependencies can only improve a few times, so skipping some of its tries makes a longer walk.
pub fn random_walk(
  edit rng: Rng,
  tables: [Table],
  tries: Int,
  most_places: Int,
  skip_chance: F64,
) -> (Question, List<Step>) {
  worse = Map.of(tables, table => (copy table.option, random_value(edit rng, table)))
  var better = copy worse, walk = List<Step>()
  for _ in 0..tries {
    table = tables[rng.below(tables.size)]
    preferred = preferred_values(table, better)
    if preferred.is_empty() or (table.depends_on.is_empty() and rng.chance(skip_chance)) {
      continue
    }

    to = preferred[preferred.size - 1 - rng.below(min(most_places, preferred.size))]
    walk.push(Step { option: table.option, from: better[table.option], to })
    better[table.option] = to
  }

  (Question { tables, first: better, second: worse }, walk)
}

pub fn flips_of(names: Names, walk: [Step]) -> List<Flip> {
  walk.map(step => {
    option = names.values_of.position(step.option) else panic("every table was numbered")
    values = names.values_of.value_at(option)
    (some(from), some(to)) =
      (values.position(step.from), values.position(step.to)) else panic("every value was numbered")
    Flip { option, from, to }
  })
}
