// What completing may cost if one combination names a great many options. In a test, a limit on CPU
// time counts work and not real time.

import tasks
import ./samples { Product, among }

// Where each item's part is listed.
type Parts = before_items | after_items | before_its_item | after_its_item

// At least one item has to be chosen, but each after the first clashes with both values of its
// part. `also` returns anything else that an item's clash names, and may add its table.
fn catalog(count: Int, parts: Parts, also: fn(edit Product, Int) -> Text) -> Product {
  var product = Product {}
  for n in 1..count {
    condition = also(edit product, n)
    for value in 0..=1 { product.forbid("{condition} item{n}=1 part{n}={value}") }
  }

  (items, their_parts) =
    (List.filled_by(count, n => "item{n}"), List.filled_by(count, n => "part{n}"))
  options = match parts {
    :before_items => their_parts + items
    :after_items => items + their_parts
    :before_its_item => List.filled_by(count, n => n).flat_map(n => [their_parts[n], items[n]])
    :after_its_item => List.filled_by(count, n => n).flat_map(n => [items[n], their_parts[n]])
  }

  for option in options { product.add(option, ["0", "1"]) }
  product.forbidden.push(items.map(item => among(item, 0, 0)))
  product
}

fn Product.expect_first_item_within(self, allowed: Duration) {
  preferences = @built()
  best =
    tasks.isolated(limits: tasks.Limits { cpu: :total(allowed) }, () => preferences.complete(Map()))
  expect best.filter((_, value) => value == "1").keys() == ["item0"]
}

test "items that clash with just a part cost no more in a large catalog, wherever it's listed" {
  count = each(100, 2000)
  catalog(count, each(Parts.all), (edit _, _) => "").expect_first_item_within(50us * count)
}

test "items whose clashes name a mode too cost at most a few passes over the catalog each" {
  (count, modes) = (700, each(1, 700))
  product = catalog(count, each(Parts.after_items, Parts.after_its_item), (edit so_far, n) => {
    if n <= modes { so_far.add("mode{n % modes}", ["0", "1"]) }
    "mode{n % modes}=0"
  })

  product.expect_first_item_within(2us * count * count)
}
