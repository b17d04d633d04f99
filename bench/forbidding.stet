// Times completing around forbidden combinations, with nothing fixed and the default budget.

import preferences { Combination, NoCompletion, OneOf, Preferences, Row, Table }
import random { Rng }

data Product { tables: List<Table> = [], forbidden: List<Combination> = [] }

// Adds an option whose values are numbers, and which prefers the lowest.
fn Product.add(edit self, option: Str, value_count: Int) {
  values = List.filled_by(value_count, n => "{n}")
  @tables.push(Table { option, values, rows: [Row { ranking: values }] })
}

fn at(option: Str, value: Int) -> OneOf { OneOf { option, values: ["{value}"] } }

// Each combination names a value for two or three of the options.
fn random_product(edit rng: Rng, options: Int, combinations: Int) -> Product {
  var product = Product {}
  for n in 0..options { product.add("{n}", 3) }
  for _ in 0..combinations {
    named = rng.sample(product.tables, rng.between(2, 3))
    product.forbidden.push(named.map(table => at(table.option, rng.below(3))))
  }

  product
}

fn neighbors(options: Int) -> Product {
  var product = Product {}
  for n in 0..options { product.add("{n}", 2) }
  for n in 1..options { product.forbidden.push([at("{n - 1}", 0), at("{n}", 0)]) }
  product
}

// No two of 13 options may have the same one of 12 values. The lamps are in the thick of that
// clash, and are named with the options on both sides of them.
fn clash(lamps: Int) -> Product {
  var product = Product {}
  for n in 0..13 {
    product.add("{n}", 12)
    for other in 0..n {
      for value in 0..12 {
        product.forbidden.push([at("{other}", value), at("{n}", value)])
      }
    }

    if n != 10 { continue }
    for lamp in 0..lamps {
      product.add("lamp {lamp}", 3)
      product.forbidden.push([at("10", lamp % 12), at("lamp {lamp}", 0)])
      product.forbidden.push([at("lamp {lamp}", 2), at("11", lamp % 12)])
    }
  }

  product
}

fn outcome(preferences: Preferences) -> Str {
  _ = preferences.complete(Map()) catch NoCompletion(why) {
    return if why is :undecided { "undecided" } else { "impossible" }
  }

  "completed"
}

fn report(label: Str, products: [Product]) {
  started = Clock.monotonic()
  built = products.map(product => Preferences.new(product.tables, product.forbidden))
  ready = Clock.monotonic()
  var outcomes = Map<Text, Int>()
  for preferences in built { outcomes.increment(outcome(preferences)) }

  building = (ready - started) / products.size
  completing = (Clock.monotonic() - ready) / products.size
  Console.print("{label}: build {building}, complete {completing}, {outcomes}")
}

fn main() {
  var rng = random.new(1)
  for (options, combinations) in [(40, 40), (40, 200), (40, 400), (1000, 2000)] {
    products = List.filled_by(100, _ => random_product(edit rng, options, combinations))
    report("{options} options, {combinations} random combinations", products)
  }

  report("30,000 neighbors", [neighbors(30_000)])
  for lamps in [0, 1000, 10_000] { report("13 in 12, with {lamps} lamps", [clash(lamps)]) }
}
