// A program may work out its budget as it runs, so it can be any integer.

import ./test/samples { Product, choosing, device, link, numbers, without_wired_tv }

test "a budget below 0 is treated as 0" {
  budget: Int = each(0, -1, Int.min_value())
  built = without_wired_tv([device(), link()])
  (tv, phone) = (choosing("device=tv link=wifi"), choosing("device=phone link=wifi"))
  expect built.complete(Map(), budget) == tv
  expect built.compare(tv, phone, budget) == :undecided
  expect built.compare(tv, tv, budget) == :same
}

test "a budget may be the highest integer" {
  budget: Int = each(1, Int.max_value())
  built = without_wired_tv([device(), link()])
  (tv, phone) = (choosing("device=tv link=wifi"), choosing("device=phone link=wifi"))
  expect built.complete(Map(), budget) == tv
  expect built.compare(tv, phone, budget) is :better([_])
}

test "eight guests need more than the default budget, unless the first is given the last seat" {
  var product = Product {}
  for guest in 0..8 {
    product.add("g{guest}", numbers(0, 7))
    for other in 0..guest {
      for seat in 0..8 { product.forbid("g{other}={seat} g{guest}={seat}") }
    }
  }

  for guest in 1..8 { product.forbid("g{guest}=7") }

  (guests, seated) = (product.built(), choosing("g0=7 g1=0 g2=1 g3=2 g4=3 g5=4 g6=5 g7=6"))
  expect guests.complete(Map()) fails :undecided
  expect guests.complete(Map(), 20_000) == seated
  expect guests.complete(choosing("g0=7"), 0) == seated
}
