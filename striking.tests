// Products that need no budget because values are struck out, and where striking out stops.

import ./preferences { Row, Table }
import ./test/samples { Product, among, choosing, numbers }

test "a value is struck out if an option with just one value can't go with it" {
  var product = Product {}
  product.add("device", ["tv", "phone"])
  product.add("region", ["eu"])
  product.forbid("device=tv region=eu")
  expect product.built().complete(Map(), 0) == choosing("device=phone region=eu")
  expect product.built().complete(choosing("device=tv"), 0) fails :impossible([0])
}

test "two times in order need no budget, whatever is fixed" {
  var product = Product {}
  for time in ["start", "end"] { product.add(time, numbers(0, 9).reversed()) }
  for m in 0..=9 {
    product.forbidden.push([among("start", m, m), among("end", 0, m)])
  }

  product.forbidden.push([among("end", 6, 9)])

  times = product.built()
  expect times.complete(Map(), 0) == choosing("start=4 end=5")
  expect times.complete(choosing("end=3"), 0) == choosing("start=2 end=3")
  expect times.complete(choosing("start=5"), 0) fails :impossible([5, 10])
  expect times.complete(choosing("end=0"), 0) fails :impossible([0, 1, 2, 3, 4, 5, 6, 7, 8, 9])
}

test "a value isn't struck out unless it's one of the two best by the first choices" {
  sizes: List<Text> = ["small", "medium", "big"]
  rows: List<Row> = [
    Row { when: ["basic"], ranking: sizes },
    Row { when: ["full"], ranking: sizes.reversed() },
  ]
  var product = Product {}
  product.add("plan", ["basic", "full"])
  product.tables.push(Table { option: "size", values: sizes, depends_on: ["plan"], rows })
  product.add("link", ["wired", "wifi"])
  for choice in ["plan=basic", "size=big"] {
    for link in ["wired", "wifi"] { product.forbid("{choice} link={link}") }
  }

  expect product.built().complete(Map(), 0) fails :undecided
  expect product.built().complete(Map(), 1) == choosing("plan=full size=medium link=wired")
}
