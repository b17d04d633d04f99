// What completing may cost if one combination names a great many options. In a test, a limit on CPU
// time counts work and not real time.

import tasks
import ./test/samples { PartsListed, Product, catalog }

fn Product.expect_first_item_within(self, allowed: Duration) {
  preferences = @built()
  best =
    tasks.isolated(limits: tasks.Limits { cpu: :total(allowed) }, () => preferences.complete(Map()))
  expect best.filter((_, value) => value == "1").keys() == ["item0"]
}

test "items that clash with just a part cost no more in a large catalog, wherever it's listed" {
  count = each(100, 2000)
  catalog(count, each(PartsListed.all), (edit _, _) => "").expect_first_item_within(50us * count)
}

test "items whose clashes name a mode too cost at most a few passes over the catalog each" {
  (count, modes) = (700, each(1, 700))
  product = catalog(
    count,
    each(PartsListed.after_items, PartsListed.after_its_item),
    (edit so_far, n) => {
      if n <= modes { so_far.add("mode{n % modes}", ["0", "1"]) }
      "mode{n % modes}=0"
    },
  )

  product.expect_first_item_within(2us * count * count)
}
