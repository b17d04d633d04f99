// The values that are chosen so far, and an index of the rules against the others.
//
// A rule with a false premise sleeps until that premise might hold, so a search doesn't keep going
// over the rules that don't apply, however many it has been given or has learned. It sleeps and
// wakes as a whole, and is only filed under each of its values once it's seen to apply.

part proofs/rulebook

import ./combinations { is_before, lists, matches }
import ./network { Network }
import ./rules { Rule }

// A rule, filed under one of the values that it's against. `latest` is its last premise's option.
data Entry { rule: Size, latest: Int }

// Blaming the earliest choices lets a search go back the furthest.
fn is_better_reason(a: Entry, b: Entry) -> Bool { (a.latest, a.rule) < (b.latest, b.rule) }

// A rule that was learned is forgotten if it has more premises than this, and wakes without
// applying. Thousands of long ones can wake at each dead end, and looking at them all would take
// minutes.
const most_premises_kept = 200

fn is_worth_keeping(rule: Rule) -> Bool {
  not rule.is_learned() or rule.premises.size <= most_premises_kept
}

// What wakes a rule: the option taking this value, or if there's none, any change of the option.
data Alarm { option: Size, value: Size? }

fn alarm_for(option: Size, values: Set<Size>) -> Alarm {
  Alarm { option, value: if values.size == 1 { values.key_at(0) } else { none } }
}

pub type Rulebook {
  pub readonly setting: List<Size>,
  pub readonly rules: List<Rule>,
  // By the option and the value that they're against. They may have stopped applying since.
  filed: List<List<Heap<Entry>>>,
  // For each rule, the values that it isn't filed under. One that has any is asleep, woken or
  // forgotten.
  unfiled: List<List<Size>>,
  asleep: Map<Alarm, List<Size>>,
  // By the option that they're against, until its next turn.
  woken: List<List<Size>>,
}
  claim @setting.size == @filed.size == @woken.size and @unfiled.size == @rules.size
  claim have_places(@rules, @filed) and are_filed_in_place(@rules, @filed)
  claim are_filed_or_not(@rules, @filed, @unfiled)
  claim are_asleep_in_place(@rules, @asleep) and are_woken_in_place(@rules, @woken)
  claim every at, rule in @rules {
    rule.is_learned()
      or @unfiled[at].is_empty()
      or @woken[rule.option].has(at)
      or is_asleep(rule, at, @setting, @asleep)
  }

pub fn Rulebook.new(network: Network, take setting: List<Size>) -> Rulebook {
  proved require setting.size == network.nodes.size
  claim result.is_for(network) and result.setting == old setting and result.rules.size == 0

  filed = network.nodes.map(node => List.filled(node.value_count, Heap<Entry>()))
  woken = List.filled(filed.size, List<Size>())
  Rulebook { setting, rules: [], filed, unfiled: [], asleep: Map(), woken }
}

pub fn Rulebook.add(edit self, take rule: Rule) {
  proved require @has_place_for(rule)
  claim identical(@rules, old @rules + [old rule])
    and @setting == old @setting
    and @has_shape_of(old self)
  claim @stays_clear_except(old self, [(old rule).option])
  claim never panics

  @woken[rule.option].push(@rules.size)
  @unfiled.push(rule.values.keys())
  @rules.push(rule)
}

pub fn Rulebook.add_all(edit self, take rules: List<Rule>) {
  proved require every rule in rules { @has_place_for(rule) }
  claim identical(@rules, old @rules + old rules)
    and @setting == old @setting
    and @has_shape_of(old self)
  claim @stays_clear_except(old self, (old rules).map(rule => rule.option))
  claim never panics

  for rule in take rules { @add(rule) }
}

// Returns the position of a rule that's against the value now. `is_involved` says which options
// have had a part in a dead end. They're likely to change, so a rule sleeps on another if it can.
pub fn Rulebook.reason_against(edit self, option: Size, value: Size, is_involved: [Bool]) -> Size? {
  proved require @has_place(option, value), is_involved.size == @setting.size
  claim @is_same_book_as(old self)
  claim if result is some(at) {
    at < @rules.size and @is_against(@rules[at], option, value)
  } else {
    @is_clear(option, value)
  }

  claim terminates
  claim never panics

  while not @woken[option].is_empty() {
    decreases @woken[option].size

    @review_last_woken(option, is_involved)
  }

  while @filed[option][value].peek() is some(first) {
    decreases @filed[option][value].size

    other = false_premise(@rules[first.rule], @setting, is_involved) else return first.rule
    @unfile_first(option, value, other)
  }

  none
}

// Files the rule if it applies now, and otherwise puts it back to sleep or forgets it.
fn Rulebook.review_last_woken(edit self, option: Size, is_involved: [Bool]) {
  proved require option < @woken.size, @woken[option].size > 0, is_involved.size == @setting.size
  claim @is_same_book_as(old self) and @woken[option].size < old @woken[option].size
  claim never panics

  at = @woken[option][@woken[option].size - 1]
  if false_premise(@rules[at], @setting, is_involved) is some(other) {
    if is_worth_keeping(@rules[at]) { @put_to_sleep(at, other) }
  } else {
    @file(at)
  }

  _ = @woken[option].pop()
}

fn Rulebook.file(edit self, at: Size) {
  proved require at < @rules.size, @woken[@rules[at].option].has(at)
  claim @is_same_book_as(old self) and @woken == old @woken and @unfiled[at].is_empty()
  claim never panics

  entry = Entry { rule: at, latest: @rules[at].premises.keys().max() else -1 }
  push_under(edit @filed[@rules[at].option], @unfiled[at], entry)
  @unfiled[at].clear()
}

fn push_under(edit heaps: [Heap<Entry>], values: [Size], entry: Entry) {
  proved require every value in values { value < heaps.size }
  claim are_pushed(old heaps, values, entry, heaps)
  claim never panics

  for at, value in values {
    invariant are_pushed(old heaps, values[..at], entry, heaps)

    heaps[value].push(entry, is_better_reason)
  }
}

fn Rulebook.put_to_sleep(edit self, at: Size, other: Size) {
  proved require at < @rules.size, is_false_at(@rules[at], @setting, other)
  claim @is_same_book_as(old self) and @woken == old @woken and identical(@filed, old @filed)
  claim is_asleep(@rules[at], at, @setting, @asleep)
  claim never panics

  @asleep.get_or_insert(alarm_for(other, @rules[at].premises[other]), []).push(at)
}

fn Rulebook.unfile_first(edit self, option: Size, value: Size, other: Size) {
  proved require @has_place(option, value), @filed[option][value].size > 0
  proved require is_false_at(@rules[@filed[option][value].items()[0].rule], @setting, other)
  claim @is_same_book_as(old self) and @woken == old @woken
  claim @filed[option][value].size < old @filed[option][value].size
  claim never panics

  at = (@filed[option][value].peek() else panic("a rule is filed")).rule
  if @unfiled[at].is_empty() { @put_to_sleep(at, other) }
  @filed[option][value].pop(is_better_reason)
  @unfiled[at].push(value)
}

// Gives the option a new value, and returns the later options whose rules that wakes.
pub fn Rulebook.change(edit self, option: Size, value: Size) -> List<Size> {
  proved require option < @setting.size
  claim identical(@rules, old @rules) and @has_shape_of(old self)
  claim @setting == (old @setting).with_item_at(option, value)
  claim @stays_clear_except(old self, result)
    and every later in result { option < later < @setting.size }
  claim never panics

  @setting[option] = value
  sleepers = (@asleep.swap_remove(Alarm { option, value }) else [])
    + (@asleep.swap_remove(Alarm { option, value: none }) else [])
  wake(edit @woken, @rules, sleepers)
  sleepers.map(at => @rules[at].option)
}

fn wake(edit woken: [List<Size>], rules: [Rule], sleepers: [Size]) {
  proved require are_woken_in_place(rules, woken),
    every at in sleepers { at < rules.size and rules[at].option < woken.size }
  claim are_woken(rules, old woken, sleepers, woken)
  claim never panics

  for at in sleepers { woken[rules[at].option].push(at) }
}

// Returns the option of the false premise that's likely to stay false the longest.
fn false_premise(rule: Rule, setting: [Size], is_involved: [Bool]) -> Size? {
  proved require is_before(rule.premises, rule.option),
    rule.option < setting.size == is_involved.size
  claim if result is some(option) {
    is_false_at(rule, setting, option)
  } else {
    matches(setting, rule.premises)
  }

  claim never panics

  var calmest: Size? = none
  for option, values in rule.premises {
    is_beaten =
      calmest is some(other) and (is_involved[other], other) < (is_involved[option], option)
    if not is_beaten and not values.has(setting[option]) { calmest = option }
  }

  calmest
}

// Whether the book has a place for each of the network's options and values.
pub spec fn Rulebook.is_for(self, network: Network) -> Bool {
  @filed.size == network.nodes.size
    and every option, heaps in @filed { heaps.size == network.nodes[option].value_count }
}

pub spec fn Rulebook.has_shape_of(self, other: Rulebook) -> Bool {
  have_same_shape(@filed, other.filed)
}

pub spec fn Rulebook.has_place(self, option: Int, value: Int) -> Bool {
  0 <= option < @filed.size and 0 <= value < @filed[option].size
}

pub spec fn Rulebook.has_place_for(self, rule: Rule) -> Bool { has_place_in(rule, @filed) }

pub spec fn Rulebook.is_against(self, rule: Rule, option: Int, value: Int) -> Bool {
  rule.option == option and lists(rule.values, value) and matches(@setting, rule.premises)
}

// Whether every rule against the value is asleep or forgotten.
pub spec fn Rulebook.is_clear(self, option: Int, value: Int) -> Bool {
  @has_place(option, value) and @woken[option].is_empty() and @filed[option][value].size == 0
}

pub spec fn Rulebook.stays_clear_except(self, before: Rulebook, options: [Size]) -> Bool {
  every option, heaps in before.filed {
    every value in 0..heaps.size {
      if before.is_clear(option, value) and not options.has(option) { @is_clear(option, value) }
    }
  }
}

// Whether only the index differs, and it has found no value to be less clear.
pub spec fn Rulebook.is_same_book_as(self, before: Rulebook) -> Bool {
  identical(@rules, before.rules)
    and @setting == before.setting
    and @has_shape_of(before)
    and @stays_clear_except(before, [])
}
