// The order in which ordering and completing take the options, and so which of them gives way.

import random
import ./model { all_configurations, in_turn, large_tables, random_tables, tight_combinations }
import ./preferences { Combination, Preferences, Row, Table }
import ./samples { choosing, device, digits, link, player_tables, playing, without_wired_tv }
import ./tables { compile }
import ./test/products { combination, independent }

// An option that has the same ranking in every row.
fn regardless_of(parents: [Table], option: Str, ranking: List<Text>) -> Table {
  depends_on = parents.map(parent => copy parent.option)
  rows = all_configurations(parents)
    .map(context => Row { when: depends_on.map(parent => copy context[parent]), ranking })

  Table { option, values: ranking, depends_on, rows }
}

fn screen() -> Table { regardless_of([device()], "screen", ["big", "small"]) }
fn quality(parents: [Table]) -> Table { regardless_of(parents, "quality", ["hd", "sd"]) }

test "the option with the later table gives way" {
  var tables = player_tables()
  forbidden: List<Combination> = [combination("device=tv link=wired,wifi")]
  expect Preferences.new(tables, forbidden).complete(Map()) == playing("tv", "mobile", "sd")
  tables.swap(0, 1)
  expect Preferences.new(tables, forbidden).complete(Map()) == playing("laptop", "wired", "4k")
}

test "between incomparable candidates, the earlier table decides" {
  (a, b, c) = (independent("a"), independent("b"), independent("c"))
  candidates = [digits("011"), digits("100")]
  expect Preferences.new([a, b, c]).order_positions(candidates) == [1, 0]
  expect Preferences.new([b, a, c]).order_positions(candidates) == [0, 1]
}

test "of two dependencies, the one with the later table gives way, however they're named" {
  first = quality(each([link(), device()], [device(), link()]))
  phone = choosing("device=phone link=wired quality=hd")
  tv = choosing("device=tv link=wifi quality=hd")

  device_first = without_wired_tv([first, device(), link()])
  expect device_first.complete(Map()) == tv
  expect device_first.order([phone, tv]) == [tv, phone]

  link_first = without_wired_tv([first, link(), device()])
  expect link_first.complete(Map()) == phone
  expect link_first.order([tv, phone]) == [phone, tv]
}

test "a dependency's own dependency comes as early as its table does" {
  first = quality(each([link(), screen()], [screen(), link()]))
  expect without_wired_tv([first, device(), link(), screen()]).complete(Map())
    == choosing("device=tv link=wifi screen=big quality=hd")
}

test "only what the first table needs is moved ahead of it" {
  expect without_wired_tv([quality([link()]), device(), link(), screen()]).complete(Map())
    == choosing("device=phone link=wired screen=big quality=hd")
}

test "each option comes as early as the earlier tables and its dependencies allow" (seed: u32) {
  var rng = random.new(seed)
  tables = large_tables(edit rng, options: 20, size: 1, most_parents: 3)
  (names, _, _) = compile(tables)
  expect names.values_of.keys() == in_turn(tables).map(table => table.option)
}

test "the order in which tables name their dependencies changes no answer" (seed: u32) {
  var rng = random.new(seed)
  var tables = random_tables(edit rng, 100)
  (forbidden, all) = (tight_combinations(edit rng, tables), all_configurations(tables))
  best = Preferences.new(tables, forbidden).complete(Map())
  ordered = Preferences.new(tables).order(all)

  for edit table in tables {
    places = List.filled_by(table.depends_on.size, place => place)
    shuffled = rng.sample(places, places.size)
    table.depends_on = shuffled.map(place => copy table.depends_on[place])
    for edit row in table.rows { row.when = shuffled.map(place => copy row.when[place]) }
  }

  expect Preferences.new(tables, forbidden).complete(Map()) == best
  expect Preferences.new(tables).order(all) == ordered
}
