// What completing may cost. In a test, a limit on CPU time counts work and not real time, so it's
// the same on every machine.

import tasks
import ./preferences { Preferences }
import ./samples { Product }

// Fails the test if it takes longer than `allowed` to use up the budget.
fn expect_undecided_in(allowed: Duration, preferences: Preferences, budget: Size) {
  tasks.isolated(limits: tasks.Limits { cpu: :total(allowed) }, () => {
    expect preferences.complete(Map(), budget) fails :undecided
  })
}

test "a dead end costs no more for all those that came before it" {
  var product = Product {}
  product.add_pigeons(12, (edit _, _) => {})
  expect product.forbidden.size == 936

  budget: Size = each(100, 10_000)
  expect_undecided_in(10ms + 100us * budget, product.built(), budget)
}
