// The order in which ordering and completing take the options, and so which of them gives way.

import ./model { all_configurations }
import ./preferences { Preferences, Row, Table }
import ./samples { choosing, combination, ranked }

// An option that has the same ranking in every row.
fn regardless_of(parents: [Table], option: Str, ranking: List<Text>) -> Table {
  depends_on = parents.map(parent => copy parent.option)
  rows = all_configurations(parents)
    .map(context => Row { when: depends_on.map(parent => copy context[parent]), ranking })

  Table { option, values: ranking, depends_on, rows }
}

fn device() -> Table { ranked("device", ["tv", "phone"]) }
fn link() -> Table { ranked("link", ["wired", "wifi"]) }
fn screen() -> Table { regardless_of([device()], "screen", ["big", "small"]) }
fn quality(parents: [Table]) -> Table { regardless_of(parents, "quality", ["hd", "sd"]) }

fn without_wired_tv(tables: [Table]) -> Preferences {
  Preferences.new(tables, [combination("device=tv link=wired")])
}

test "of two dependencies, the one with the later table gives way, however they're named" {
  first = quality(each([link(), device()], [device(), link()]))
  phone = choosing("device=phone link=wired quality=hd")
  tv = choosing("device=tv link=wifi quality=hd")

  device_first = without_wired_tv([first, device(), link()])
  expect device_first.complete(Map()) == tv
  expect device_first.order([phone, tv]) == [tv, phone]

  link_first = without_wired_tv([first, link(), device()])
  expect link_first.complete(Map()) == phone
  expect link_first.order([tv, phone]) == [phone, tv]
}

test "a dependency's own dependency comes as early as its table does" {
  first = quality(each([link(), screen()], [screen(), link()]))
  expect without_wired_tv([first, device(), link(), screen()]).complete(Map())
    == choosing("device=tv link=wifi screen=big quality=hd")
}

test "only what the first table needs is moved ahead of it" {
  expect without_wired_tv([quality([link()]), device(), link(), screen()]).complete(Map())
    == choosing("device=phone link=wired screen=big quality=hd")
}
