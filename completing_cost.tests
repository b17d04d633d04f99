// What work completing may cost. In a test, a limit on CPU time counts work and not real time, so
// it's the same on every machine.

import tasks
import ./preferences { Configuration, Row }
import ./samples { choosing, nested_clashes }
import ./test/products { PartsListed, Product, Wording, among, catalog, combination, numbers }

// Fails the test if completing takes more than 25 us for each dead end that the budget allows, plus
// 5 us for each table and combination. Returns whether it was decided.
fn Product.is_decided_in_proportion(self, budget: Int) -> Bool {
  preferences = @built()
  allowed = 25us * budget + 5us * (@tables.size + @forbidden.size)
  tasks.isolated(limits: tasks.Limits { cpu: :total(allowed) }, () => {
    _ = preferences.complete(Map(), budget) catch :undecided { return false }
    true
  })
}

// Fails the test if completing takes more than 1 us for each value that's written in a combination.
fn Product.completed_in_proportion(self) -> Configuration {
  preferences = @built()
  written = @forbidden.sum(each => each.sum(one_of => one_of.values.size))
  tasks.isolated(
    limits: tasks.Limits { cpu: :total(1us * written) },
    () => preferences.complete(Map()),
  )
}

test "a dead end costs no more for all those that came before it" {
  var product = Product {}
  product.add_pigeons(12, (edit _, _) => {})
  expect product.forbidden.size == 936
  expect not product.is_decided_in_proportion(each(100, 10_000))
}

// How a lamp is tied to the pigeons on either side of it.
type Tie = loose | by_table | to_earlier | to_later | to_both | between | always_against | in_threes

fn Product.add_lamp(edit self, lamp: Str, tie: Tie, earlier: Str, later: Str) {
  @add(lamp, ["bright", "dim", "off"])
  match tie {
    :loose => {}
    :by_table => {
      edit table = @tables[@tables.size - 1]
      table.depends_on = [earlier]
      table.rows = List.filled_by(12, hole => Row {
        when: ["{hole}"],
        ranking: if hole % 2 == 0 { ["bright", "dim", "off"] } else { ["dim", "bright", "off"] },
      })
    }
    :to_earlier => @forbid("{earlier}=0,2,4,6,8,10 {lamp}=bright")
    :to_later => @forbid("{lamp}=off {later}=11")
    :to_both => @forbid("{earlier}=0 {lamp}=off {later}=11")
    :between => {
      @forbid("{earlier}=0,2,4,6,8,10 {lamp}=bright")
      @forbid("{lamp}=off {later}=11")
    }
    :always_against => @forbid("{lamp}=bright,dim,off {later}=0")
    :in_threes => @forbid("pigeon0=0 {lamp}=bright {later}=0")
  }
}

test "2,000 lamps in the middle of a clash don't add to what each dead end costs" {
  tie = each(Tie.all)
  var product = Product {}
  product.add_pigeons(12, (edit so_far, pigeon) => {
    if pigeon != 10 { return }
    for n in 0..2000 { so_far.add_lamp("lamp{n}", tie, "pigeon10", "pigeon11") }
  })

  expect not product.is_decided_in_proportion(2000)
}

test "the work for separate clashes adds up, and doesn't multiply" {
  is_plan_shared = each(false, true)
  expect nested_clashes(2000, is_plan_shared).is_decided_in_proportion(2000)
}

test "completing costs about what's written, however a rule about many values is worded" {
  (wording, has_mode) = (each(Wording.all), each(false, true))
  var product = Product {}
  product.add("mode", ["serial", "parallel"])
  for time in ["start", "end"] { product.add(time, numbers(0, 299).reversed()) }
  product.forbidden = wording.combinations("start", "end", 299)
  if has_mode {
    for edit each in product.forbidden { each.extend(combination("mode=serial")) }
  }

  product.forbidden.push([among("end", 151, 299)])
  expect product.completed_in_proportion() == choosing("mode=serial start=149 end=150")
}

test "a dead end among three times costs a few passes over their values, however they're listed" {
  wording = each(Wording.by_earlier, Wording.by_later)
  listing = each("a b c", "a c b", "b a c", "b c a", "c a b", "c b a")
  var product = Product {}
  product.add("mode", ["serial", "parallel"])
  for time in listing.words() { product.add(time, numbers(0, 299).reversed()) }
  if each(false, true) {
    for edit table in product.tables { table.values.reverse() }
  }

  in_order = wording.combinations("a", "b", 299) + wording.combinations("b", "c", 299)
  product.forbidden = in_order.map(each => each + combination("mode=serial"))
  product.forbidden.push([among("c", 151, 299)])

  (preferences, budget) = (product.built(), 1000)
  tasks.isolated(limits: tasks.Limits { cpu: :total(400us * budget) }, () => {
    best = preferences.complete(Map(), budget) catch :undecided { return }
    expect best == choosing("mode=serial a=148 b=149 c=150")
  })
}

fn Product.expect_first_item_within(self, allowed: Duration) {
  preferences = @built()
  best =
    tasks.isolated(limits: tasks.Limits { cpu: :total(allowed) }, () => preferences.complete(Map()))
  expect best.filter((_, value) => value == "1").keys() == ["item0"]
}

test "items that clash with just a part cost no more in a large catalog, wherever it's listed" {
  count = each(100, 2000)
  catalog(count, each(PartsListed.all), (edit _, _) => "").expect_first_item_within(50us * count)
}

test "items whose clashes name a mode too cost at most a few passes over the catalog each" {
  (count, modes) = (700, each(1, 700))
  product = catalog(
    count,
    each(PartsListed.after_items, PartsListed.after_its_item),
    (edit so_far, n) => {
      if n <= modes { so_far.add("mode{n % modes}", ["0", "1"]) }
      "mode{n % modes}=0"
    },
  )

  product.expect_first_item_within(2us * count * count)
}
