// Shows that no rule is lost, and that none sleeps while its premises hold.

part of rulebook

spec fn has_place_in(rule: Rule, awake: [List<Heap<Entry>>]) -> Bool {
  rule.option < awake.size
    and (every value in rule.values { value < awake[rule.option].size })
    and is_before(rule.premises, rule.option)
}

spec fn have_places(rules: [Rule], awake: [List<Heap<Entry>>]) -> Bool {
  every rule in rules { has_place_in(rule, awake) }
}

spec fn have_same_shape(a: [List<Heap<Entry>>], b: [List<Heap<Entry>>]) -> Bool {
  a.size == b.size and every option in 0..a.size { a[option].size == b[option].size }
}

spec fn is_entry_of(rules: [Rule], entry: Entry) -> Bool {
  entry.rule < rules.size and rules[entry.rule].values.has(entry.value)
}

spec fn are_awake_in_place(rules: [Rule], awake: [List<Heap<Entry>>]) -> Bool {
  every option, heaps in awake {
    every value, heap in heaps {
      every entry in heap.items() {
        is_entry_of(rules, entry) and rules[entry.rule].option == option and entry.value == value
      }
    }
  }
}

spec fn are_asleep_in_place(rules: [Rule], setting: [Size], asleep: [List<Entry>]) -> Bool {
  every other, entries in asleep {
    every entry in entries {
      is_entry_of(rules, entry) and is_false_at(rules[entry.rule], setting, other)
    }
  }
}

spec fn is_false_at(rule: Rule, setting: [Size], option: Int) -> Bool {
  0 <= option < min(setting.size, rule.option)
    and rule.premises.get(option) is some(values)
    and not values.has(setting[option])
}

spec fn has_entry(entries: [Entry], rule: Int, value: Int) -> Bool {
  any entry in entries { entry.rule == rule and entry.value == value }
}

spec fn is_filed(heap: Heap<Entry>, asleep: [List<Entry>], rule: Int, value: Int) -> Bool {
  has_entry(heap.items(), rule, value) or any entries in asleep { has_entry(entries, rule, value) }
}

spec fn has_one_more(before: Heap<Entry>, after: Heap<Entry>, entry: Entry) -> Bool {
  is_permutation(after.items(), before.items() + [entry])
}

// Whether `after` is `before`, with these entries in their places too.
spec fn is_woken(
  rules: [Rule],
  before: [List<Heap<Entry>>],
  entries: [Entry],
  after: [List<Heap<Entry>>],
) -> Bool {
  have_same_shape(before, after)
    and are_awake_in_place(rules, after)
    and (every entry in entries {
      entry.rule < rules.size
        and after.get(rules[entry.rule].option) is some(heaps)
        and heaps.get(entry.value) is some(heap)
        and heap.items().has(entry)
    })
    and (every option, heaps in before {
      every value, heap in heaps {
        (every entry in heap.items() { after[option][value].items().has(entry) })
          and (after[option][value].size == heap.size
            or any entry in entries { rules[entry.rule].option == option })
      }
    })
}

pub proof fn clear_rule_is_kept(book: Rulebook, at: Int) {
  require 0 <= at < book.rules.size

  spec rule = book.rules[at]
  claim if book.is_clear(rule.option, book.setting[rule.option]) {
    not rule.is_broken_by(book.setting)
  }
}
