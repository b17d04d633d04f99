// Shows that only learned rules can be lost, and that none sleeps while its premises hold.

part of rulebook

spec fn has_place_in(rule: Rule, filed: [List<Heap<Entry>>]) -> Bool {
  rule.option < filed.size
    and (every value in rule.values { value < filed[rule.option].size })
    and is_before(rule.premises, rule.option)
}

spec fn have_places(rules: [Rule], filed: [List<Heap<Entry>>]) -> Bool {
  every rule in rules { has_place_in(rule, filed) }
}

spec fn have_same_shape(a: [List<Heap<Entry>>], b: [List<Heap<Entry>>]) -> Bool {
  a.size == b.size and every option in 0..a.size { a[option].size == b[option].size }
}

spec fn are_filed_in_place(rules: [Rule], filed: [List<Heap<Entry>>]) -> Bool {
  every option, heaps in filed {
    every value, heap in heaps {
      every entry in heap.items() {
        entry.rule < rules.size
          and rules[entry.rule].option == option
          and rules[entry.rule].values.has(value)
      }
    }
  }
}

// Whether each rule's values are just those that it's filed under, and those that it isn't.
spec fn are_filed_or_not(rules: [Rule], filed: [List<Heap<Entry>>], unfiled: [List<Size>]) -> Bool {
  unfiled.size == rules.size and have_places(rules, filed) and every at, rule in rules {
    (every value in unfiled[at] { rule.values.has(value) }) and every value in rule.values {
      unfiled[at].has(value) or any entry in filed[rule.option][value].items() { entry.rule == at }
    }
  }
}

spec fn are_asleep_in_place(rules: [Rule], asleep: Map<Alarm, List<Size>>) -> Bool {
  every alarm, sleepers in asleep {
    every at in sleepers { at < rules.size and alarm.option < rules[at].option }
  }
}

spec fn are_woken_in_place(rules: [Rule], woken: [List<Size>]) -> Bool {
  every option, positions in woken {
    every at in positions { at < rules.size and rules[at].option == option }
  }
}

spec fn is_false_at(rule: Rule, setting: [Size], option: Int) -> Bool {
  0 <= option < min(setting.size, rule.option)
    and rule.premises.get(option) is some(values)
    and not values.has(setting[option])
}

// Whether one of the rule's premises is false, and can't come to hold without waking it.
spec fn is_asleep(rule: Rule, at: Size, setting: [Size], asleep: Map<Alarm, List<Size>>) -> Bool {
  any alarm, sleepers in asleep {
    sleepers.has(at)
      and is_false_at(rule, setting, alarm.option)
      and every value in rule.premises[alarm.option] { alarm.value is none or alarm.value == value }
  }
}

// Whether `after` is `before`, with the entry under these values too.
spec fn are_pushed(
  before: [Heap<Entry>],
  values: [Size],
  entry: Entry,
  after: [Heap<Entry>],
) -> Bool {
  after.size == before.size and every value, heap in after {
    (every held in heap.items() {
      before[value].items().has(held) or (held == entry and values.has(value))
    })
      and (every held in before[value].items() { heap.items().has(held) })
      and if values.has(value) { heap.items().has(entry) }
  }
}

// Whether `after` is `before`, with the sleepers in their places too.
spec fn are_woken(
  rules: [Rule],
  before: [List<Size>],
  sleepers: [Size],
  after: [List<Size>],
) -> Bool {
  after.size == before.size
    and are_woken_in_place(rules, after)
    and (every at in sleepers {
      at < rules.size and after.get(rules[at].option) is some(woken) and woken.has(at)
    })
    and every option, woken in before {
      (every at in woken { after[option].has(at) })
        and (after[option].size == woken.size or any at in sleepers { rules[at].option == option })
    }
}

pub proof fn clear_rule_is_kept(book: Rulebook, at: Int) {
  require 0 <= at < book.rules.size

  spec rule = book.rules[at]
  claim if not rule.is_learned() and book.is_clear(rule.option, book.setting[rule.option]) {
    not rule.is_broken_by(book.setting)
  }
}
