// Parts that prefer their newest versions, where newer versions need newer versions of other parts.

import random
import ./preferences { Configuration }
import ./samples { Product, among, choosing, numbers }

// The last part is at most 2. Each other is at most 2 above the next, and above the one ten on.
fn thirty_parts() -> Product {
  var product = Product {}
  for n in 0..30 { product.add("p{n}", numbers(0, 29).reversed()) }
  product.forbidden.push([among("p29", 3, 29)])
  for n in 0..29 {
    for version in 3..30 {
      for needed in [n + 1, min(n + 10, 29)] {
        product.forbidden.push([
          among("p{n}", version, version),
          among("p{needed}", 0, version - 3),
        ])
      }
    }
  }

  product
}

type Listing = forward | backward | shuffled

test "thirty parts get their newest versions, however the tables are listed" {
  var product = thirty_parts()
  var rng = random.new(1)
  match each(Listing.all) {
    :forward => {}
    :backward => product.tables.reverse()
    :shuffled => rng.shuffle(edit product.tables)
  }

  newest: Configuration = Map.of_pairs(List.filled_by(30, n => ("p{n}", "{8 - (n + 1) / 10 * 2}")))
  parts = product.built()
  expect parts.complete(Map()) == newest
  expect parts.complete(choosing("p0=8")) == newest
  expect parts.complete(choosing("p0=9")) fails :impossible(_)
}
