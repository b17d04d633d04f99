// A program may work out its budget as it runs, so it can be any integer.

import ./preferences { Preferences }
import ./samples { choosing, combination, ranked }

fn player() -> Preferences {
  Preferences.new(
    [ranked("device", ["tv", "phone"]), ranked("link", ["wired", "wifi"])],
    [combination("device=tv link=wired")],
  )
}

test "a budget below 0 is treated as 0" {
  budget: Int = each(0, -1, Int.min_value())
  (tv, phone) = (choosing("device=tv link=wifi"), choosing("device=phone link=wifi"))
  expect player().complete(Map(), budget) == tv
  expect player().compare(tv, phone, budget) == :undecided
  expect player().compare(tv, tv, budget) == :same
}

test "a budget may be the highest integer" {
  budget: Int = each(1, Int.max_value())
  (tv, phone) = (choosing("device=tv link=wifi"), choosing("device=phone link=wifi"))
  expect player().complete(Map(), budget) == tv
  expect player().compare(tv, phone, budget) is :better([_])
}
