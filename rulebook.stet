// The values that are chosen so far, and an index of the rules against the others.
//
// A rule with a false premise sleeps until that premise's option changes, so a search doesn't keep
// going over the rules that don't apply, however many it has been given or has learned.

part proofs/rulebook

import ./combinations { is_before, lists, matches }
import ./network { Network }
import ./rules { Rule }

// A rule, filed under one of the values that it's against. `latest` is its last premise's option.
data Entry { rule: Size, value: Size, latest: Int }

// Blaming the earliest choices lets a search go back the furthest.
fn is_better_reason(a: Entry, b: Entry) -> Bool { (a.latest, a.rule) < (b.latest, b.rule) }

pub type Rulebook {
  pub readonly setting: List<Size>,
  pub readonly rules: List<Rule>,
  // By the option and the value that they're against.
  awake: List<List<Heap<Entry>>>,
  // By the option of a premise that's false.
  asleep: List<List<Entry>>,
}
  claim @setting.size == @awake.size == @asleep.size and have_places(@rules, @awake)
  claim are_awake_in_place(@rules, @awake) and are_asleep_in_place(@rules, @setting, @asleep)
  claim every at, rule in @rules {
    every value in rule.values { is_filed(@awake[rule.option][value], @asleep, at, value) }
  }

pub fn Rulebook.new(network: Network, take setting: List<Size>) -> Rulebook {
  proved require setting.size == network.nodes.size
  claim result.is_for(network) and result.setting == old setting and result.rules.size == 0

  awake = network.nodes.map(node => List.filled(node.value_count, Heap<Entry>()))
  Rulebook { setting, rules: [], awake, asleep: List.filled(awake.size, List<Entry>()) }
}

pub fn Rulebook.add(edit self, take rule: Rule) {
  proved require @has_place_for(rule)
  claim identical(@rules, old @rules + [old rule])
    and @setting == old @setting
    and @has_shape_of(old self)
  claim @stays_clear_except(old self, [(old rule).option])
  claim never panics

  latest = rule.premises.keys().max() else -1
  file(edit @awake[rule.option], rule.values, @rules.size, latest)
  @rules.push(rule)
}

fn file(edit heaps: [Heap<Entry>], values: Set<Size>, rule: Size, latest: Int) {
  proved require every value in values { value < heaps.size }
  claim every value, heap in heaps {
    if values.has(value) {
      has_one_more(old heaps[value], heap, Entry { rule, value, latest })
    } else {
      identical(heap, old heaps[value])
    }
  }

  claim never panics

  for value in values {
    invariant every other, heap in heaps {
      if values.has(other) and not _rest.has(other) {
        has_one_more(old heaps[other], heap, Entry { rule, value: other, latest })
      } else {
        identical(heap, old heaps[other])
      }
    }

    heaps[value].push(Entry { rule, value, latest }, is_better_reason)
  }
}

// Returns the position of a rule that's against the value now. `is_restless` says which options are
// likely to change, so that a rule can sleep on another one.
pub fn Rulebook.reason_against(edit self, option: Size, value: Size, is_restless: [Bool]) -> Size? {
  proved require @has_place(option, value), is_restless.size == @setting.size
  claim identical(@rules, old @rules) and @setting == old @setting and @has_shape_of(old self)
  claim @stays_clear_except(old self, [])
  claim if result is some(at) {
    at < @rules.size and @is_against(@rules[at], option, value)
  } else {
    @is_clear(option, value)
  }

  claim terminates
  claim never panics

  while @awake[option][value].peek() is some(first) {
    decreases @awake[option][value].size

    other = false_premise(@rules[first.rule], @setting, is_restless) else return first.rule
    @put_to_sleep(option, value, other)
  }

  none
}

fn Rulebook.put_to_sleep(edit self, option: Size, value: Size, other: Size) {
  proved require @has_place(option, value), @awake[option][value].size > 0
  proved require is_false_at(@rules[@awake[option][value].items()[0].rule], @setting, other)
  claim identical(@rules, old @rules) and @setting == old @setting and @has_shape_of(old self)
  claim @stays_clear_except(old self, [])
  claim @awake[option][value].size < old @awake[option][value].size
  claim never panics

  @asleep[other].push(@awake[option][value].pop(is_better_reason) else panic("a rule is awake"))
}

// Gives the option a new value, and returns the later options whose rules that wakes.
pub fn Rulebook.change(edit self, option: Size, value: Size) -> List<Size> {
  proved require option < @setting.size
  claim identical(@rules, old @rules) and @has_shape_of(old self)
  claim @setting == (old @setting).with_item_at(option, value)
  claim @stays_clear_except(old self, result)
    and every later in result { option < later < @setting.size }
  claim never panics

  @setting[option] = value
  woken = replace(edit @asleep[option], [])
  wake(edit @awake, @rules, woken)
  woken.map(entry => @rules[entry.rule].option)
}

fn wake(edit awake: List<List<Heap<Entry>>>, rules: [Rule], entries: [Entry]) {
  proved require have_places(rules, awake),
    are_awake_in_place(rules, awake),
    every entry in entries { is_entry_of(rules, entry) }
  claim is_woken(rules, old awake, entries, awake)
  claim never panics

  for at, entry in entries {
    invariant is_woken(rules, old awake, entries[..at], awake)

    awake[rules[entry.rule].option][entry.value].push(entry, is_better_reason)
  }
}

// Returns the option of the false premise that's likely to stay false the longest.
fn false_premise(rule: Rule, setting: [Size], is_restless: [Bool]) -> Size? {
  proved require is_before(rule.premises, rule.option),
    rule.option < setting.size == is_restless.size
  claim if result is some(option) {
    is_false_at(rule, setting, option)
  } else {
    matches(setting, rule.premises)
  }

  claim never panics

  var calmest: Size? = none
  for option, values in rule.premises {
    is_beaten =
      calmest is some(other) and (is_restless[other], other) < (is_restless[option], option)
    if not is_beaten and not values.has(setting[option]) { calmest = option }
  }

  calmest
}

// Whether the book has a place for each of the network's options and values.
pub spec fn Rulebook.is_for(self, network: Network) -> Bool {
  @awake.size == network.nodes.size
    and every option, heaps in @awake { heaps.size == network.nodes[option].value_count }
}

pub spec fn Rulebook.has_shape_of(self, other: Rulebook) -> Bool {
  have_same_shape(@awake, other.awake)
}

pub spec fn Rulebook.has_place(self, option: Int, value: Int) -> Bool {
  0 <= option < @awake.size and 0 <= value < @awake[option].size
}

pub spec fn Rulebook.has_place_for(self, rule: Rule) -> Bool { has_place_in(rule, @awake) }

pub spec fn Rulebook.is_against(self, rule: Rule, option: Int, value: Int) -> Bool {
  rule.option == option and lists(rule.values, value) and matches(@setting, rule.premises)
}

// Whether every rule against the value is asleep.
pub spec fn Rulebook.is_clear(self, option: Int, value: Int) -> Bool {
  @has_place(option, value) and @awake[option][value].size == 0
}

pub spec fn Rulebook.stays_clear_except(self, before: Rulebook, options: [Size]) -> Bool {
  every option, heaps in before.awake {
    every value in 0..heaps.size {
      if before.is_clear(option, value) and not options.has(option) { @is_clear(option, value) }
    }
  }
}
