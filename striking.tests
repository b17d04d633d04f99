// Products that need no budget because values are struck out, and where striking out stops.

import random { Rng }
import ./draws { random_fixed }
import ./model { has_no_dead_end, paired_combinations, random_tables }
import ./preferences { Configuration, OneOf, Row, Table }
import ./samples { answer, choosing }
import ./test/products { Product, among, combination, numbers, ranked }

test "a value is struck out if an option with just one value can't go with it" {
  var product = Product {}
  product.add("device", ["tv", "phone"])
  product.add("region", ["eu"])
  product.forbid("device=tv region=eu")
  expect product.built().complete(Map(), 0) == choosing("device=phone region=eu")
  expect product.built().complete(choosing("device=tv"), 0) fails :impossible([0])
}

test "two times in order need no budget, whatever is fixed" {
  var product = Product {}
  for time in ["start", "end"] { product.add(time, numbers(0, 9).reversed()) }
  for m in 0..=9 {
    product.forbidden.push([among("start", m, m), among("end", 0, m)])
  }

  product.forbidden.push([among("end", 6, 9)])

  times = product.built()
  expect times.complete(Map(), 0) == choosing("start=4 end=5")
  expect times.complete(choosing("end=3"), 0) == choosing("start=2 end=3")
  expect times.complete(choosing("start=5"), 0) fails :impossible([5, 10])
  expect times.complete(choosing("end=0"), 0) fails :impossible([0, 1, 2, 3, 4, 5, 6, 7, 8, 9])
}

test "a value isn't struck out unless it's one of the two best by the first choices" {
  sizes: List<Text> = ["small", "medium", "big"]
  rows: List<Row> = [
    Row { when: ["basic"], ranking: sizes },
    Row { when: ["full"], ranking: sizes.reversed() },
  ]
  var product = Product {}
  product.add("plan", ["basic", "full"])
  product.tables.push(Table { option: "size", values: sizes, depends_on: ["plan"], rows })
  product.add("link", ["wired", "wifi"])
  for choice in ["plan=basic", "size=big"] {
    for link in ["wired", "wifi"] { product.forbid("{choice} link={link}") }
  }

  expect product.built().complete(Map(), 0) fails :undecided
  expect product.built().complete(Map(), 1) == choosing("plan=full size=medium link=wired")
}

test "a completion needs no budget just if no turn is a dead end, once values are struck out" (
  seed: u32,
) {
  var rng = random.new(seed)
  tables = random_tables(edit rng, 300)
  product = Product { tables, forbidden: paired_combinations(edit rng, tables) }
  preferences = product.built()
  for _ in 0..3 {
    fixed = random_fixed(edit rng, product.tables)
    taken_as = model.after_striking(tables, product.forbidden, fixed)
    expect (answer(preferences, fixed, 0) is :completed(_))
      == has_no_dead_end(tables, taken_as, fixed)
  }
}

// The rest are about parts that prefer their newest versions, where newer versions need newer
// versions of other parts.

// The last part is at most 2. Each other is at most 2 above the next, and above the one ten on.
fn thirty_parts() -> Product {
  var product = Product {}
  for n in 0..30 { product.add("p{n}", numbers(0, 29).reversed()) }
  product.forbidden.push([among("p29", 3, 29)])
  for n in 0..29 {
    for version in 3..30 {
      for needed in [n + 1, min(n + 10, 29)] {
        product.forbidden.push([
          among("p{n}", version, version),
          among("p{needed}", 0, version - 3),
        ])
      }
    }
  }

  product
}

type Listing = forward | backward | shuffled

test "thirty parts get their newest versions, however the tables are listed" {
  var product = thirty_parts()
  var rng = random.new(1)
  match each(Listing.all) {
    :forward => {}
    :backward => product.tables.reverse()
    :shuffled => rng.shuffle(edit product.tables)
  }

  newest: Configuration = Map.of_pairs(List.filled_by(30, n => ("p{n}", "{8 - (n + 1) / 10 * 2}")))
  parts = product.built()
  expect parts.complete(Map()) == newest
  expect parts.complete(choosing("p0=8")) == newest
  expect parts.complete(choosing("p0=9")) fails :impossible(_)
}

test "thirty parts whose needs name a mode take no budget, once the mode is fixed" {
  var product = thirty_parts()
  product.tables.insert(0, ranked("mode", ["strict", "loose"]))
  for edit each in product.forbidden {
    if each.size == 2 { each.extend(combination("mode=strict")) }
  }

  var strict = choosing("mode=strict"), loose = choosing("mode=loose")
  for n in 0..30 {
    strict["p{n}"] = "{8 - (n + 1) / 10 * 2}"
    loose["p{n}"] = if n == 29 { "2" } else { "29" }
  }

  expect product.built().complete(choosing("mode=strict"), 0) == strict
  expect product.built().complete(choosing("mode=loose"), 0) == loose
}

// Each version of the part needs the other to have at least the version that's listed for it.
data Need { part: Int, other: Int, least: List<Int> }

// Parts are known by their positions. One that's fixed has the same oldest and newest version.
data Parts { oldest: List<Int>, newest: List<Int>, needs: List<Need> }

// Lowers a part whose needs aren't met, until there's none. No version that it passes is possible.
fn Parts.by_hand(self) -> List<Int>? {
  var versions = copy @newest
  while @needs.first_where(need => versions[need.other] < need.least[versions[need.part]])
      is some(need) {
    if versions[need.part] == @oldest[need.part] { return none }
    versions[need.part] -= 1
  }

  versions
}

// Each part needs the next and one other, so the last holds them all back. In some products, needs
// go round in circles, or a newer version needs less than an older one.
fn random_needs(edit rng: Rng, count: Int, versions: Int) -> List<Need> {
  (lag, spread, has_circles) = (rng.between(0, 3), rng.between(1, 2), rng.chance(0.3))
  var needs = List<Need>()
  for part in 0..count - 1 {
    any_other =
      (part + rng.between(1, if has_circles { count - 1 } else { count - 1 - part })) % count
    for other in [part + 1, any_other] {
      least = List.filled_by(versions, version => max(version - lag - rng.below(spread), 0))
      needs.push(Need { part, other, least })
    }
  }

  needs
}

// Writes a combination for each version of the part, or for each version of the one that it needs.
fn Product.add_need(edit self, need: Need, is_by_part: Bool) {
  (part, other) = ("p{need.part}", "p{need.other}")
  versions = List.filled_by(need.least.size, version => version)
  for version, least in need.least {
    if is_by_part {
      if least == 0 { continue }
      @forbidden.push([among(part, version, version), among(other, 0, least - 1)])
    } else {
      needing = versions.filter(each => need.least[each] > version).map(each => "{each}")
      if needing.is_empty() { continue }
      @forbidden.push([OneOf { option: part, values: needing }, among(other, version, version)])
    }
  }
}

test "any product of minimum versions is decided as it would be by hand, with no budget" (
  seed: u32,
) {
  var rng = random.new(seed)
  (count, versions) = (rng.between(2, 36), rng.between(2, 30))
  var parts = Parts {
    oldest: List.filled(count, 0),
    newest: List.filled(count, versions - 1),
    needs: random_needs(edit rng, count, versions),
  }

  var product = Product {}, fixed = Configuration()
  share_by_part = rng.between(0, 2)
  for need in parts.needs {
    product.add_need(need, is_by_part: rng.below(2) < share_by_part)
  }

  for n in 0..count {
    product.add("p{n}", numbers(0, versions - 1).reversed())
    rng.shuffle(edit product.tables[n].values)
    version = rng.below(versions - 1)
    if n == count - 1 or rng.chance(0.03) {
      product.forbidden.push([among("p{n}", version + 1, versions - 1)])
      parts.newest[n] = version
    } else if rng.chance(0.03) {
      fixed["p{n}"] = "{version}"
      parts.oldest[n] = version
      parts.newest[n] = version
    }
  }

  if rng.chance(0.5) { rng.shuffle(edit product.tables) }
  if rng.chance(0.5) { rng.shuffle(edit product.forbidden) }
  if parts.by_hand() is some(newest) {
    expect product.built().complete(fixed, budget: 0)
      == Map.of_pairs(List.filled_by(count, n => ("p{n}", "{newest[n]}")))
  } else {
    expect product.built().complete(fixed, budget: 0) fails :impossible(_)
  }
}
