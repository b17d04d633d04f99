// The values that are chosen so far, and an index of the rules against the others.
//
// A rule with a false premise sleeps until that premise's option changes, so a search doesn't keep
// going over the rules that don't apply, however many it has been given or has learned.

import ./network { Network }
import ./rules { Rule }

// A rule, filed under one of the values that it's against. `latest` is its last premise's option.
data Entry { rule: Size, value: Size, latest: Int }

// Blaming the earliest choices lets a search go back the furthest.
fn is_better_reason(a: Entry, b: Entry) -> Bool { (a.latest, a.rule) < (b.latest, b.rule) }

pub type Rulebook {
  pub readonly setting: List<Size>,
  pub readonly rules: List<Rule>,
  // By the option and the value that they're against.
  awake: List<List<Heap<Entry>>>,
  // By the option of a premise that's false.
  asleep: List<List<Entry>>,
}

pub fn Rulebook.new(network: Network, take setting: List<Size>) -> Rulebook {
  awake = network.nodes.map(node => List.filled(node.value_count, Heap<Entry>()))
  Rulebook { setting, rules: [], awake, asleep: List.filled(awake.size, List<Entry>()) }
}

pub fn Rulebook.add(edit self, take rule: Rule) {
  latest = rule.premises.keys().max() else -1
  for value in rule.values {
    @awake[rule.option][value].push(Entry { rule: @rules.size, value, latest }, is_better_reason)
  }

  @rules.push(rule)
}

// Returns the position of a rule that's against the value now. `is_restless` says which options are
// likely to change, so that a rule can sleep on another one.
pub fn Rulebook.reason_against(edit self, option: Size, value: Size, is_restless: [Bool]) -> Size? {
  while @awake[option][value].peek() is some(first) {
    entry = copy first
    other = false_premise(@rules[entry.rule], @setting, is_restless) else return entry.rule
    @awake[option][value].pop(is_better_reason)
    @asleep[other].push(entry)
  }

  none
}

// Gives the option a new value, and returns the later options whose rules that wakes.
pub fn Rulebook.change(edit self, option: Size, value: Size) -> List<Size> {
  @setting[option] = value
  woken = replace(edit @asleep[option], [])
  for entry in woken {
    @awake[@rules[entry.rule].option][entry.value].push(entry, is_better_reason)
  }

  woken.map(entry => @rules[entry.rule].option)
}

// Returns the option of the false premise that's likely to stay false the longest.
fn false_premise(rule: Rule, setting: [Size], is_restless: [Bool]) -> Size? {
  var calmest: Size? = none
  for option, values in rule.premises {
    is_beaten =
      calmest is some(other) and (is_restless[other], other) < (is_restless[option], option)
    if not is_beaten and not values.has(setting[option]) { calmest = option }
  }

  calmest
}
