// Finds rules that follow from the known ones with no search, in two stages.
//
// First it strikes out values. A value is struck out if some other option has no value left that it
// may go with. That works in both directions, so unlike the turns it doesn't depend on the order of
// the options.
//
// Then it trims rules. If a rule lists all of the values that an option has left, that option can't
// keep it from applying, so the rule is added again without it.

part proofs/striking

import ./combinations { Pattern, Values, is_before, lists, matches }
import ./network { Network, Setting }
import ./no_completion { NoCompletion }
import ./requests { Request }
import ./rules {
  Rule, are_sound, breaks_one, combinations_behind, has_struck_value, is_open_rule, is_sound,
  is_struck, split_keeps_meaning,
}

// Only an option's best value is looked at, and the one that it would give way to, since looking at
// all of them can cost far more than the search.
const best_count = 2

// The positions of the rules that have two options: by one of those, its value, and the other.
type Clashes = List<List<Map<Size, List<Size>>>>

type Sieve {
  request: Request,
  known: [Rule],
  clashes: Clashes,
  // Each option's values that aren't struck out, with the best last.
  left: List<List<Size>>,
  // Options and values, whose clashes have to be looked at.
  unchecked: List<(Size, Size)>,
  found: List<Rule>,
}
  claim @request.is_valid() and are_sound(@request, @known) and are_sound(@request, @known + @found)
  claim are_clashes(@request.network, @known, @clashes)
  claim are_left(@request.network, @known + @found, @left)
  claim every (option, value) in @unchecked { has_value(@request.network, option, value) }

// Returns rules that strike out values, and then the trimmed ones.
pub fn implied_rules(request: Request, known: [Rule]) -> List<Rule> fails NoCompletion {
  proved require request.is_valid(), are_sound(request, known)
  claim if succeeds { are_sound(request, known + result) }
  claim if fails why {
    why is :impossible(positions) and request.is_ruled_out_by(positions)
  }

  claim terminates
  claim never panics

  if not may_strike(request.network, known) { return [] }
  var sieve = Sieve.new(request, known)
  sieve.strike_out()
  for at in 0..known.size { sieve.trim(at) }

  sieve.found
}

// Striking can only start from a rule with one option, or from two options whose rules might list
// all of one's values. Many products have neither, which is quicker to see than to fill a sieve.
fn may_strike(network: Network, rules: [Rule]) -> Bool {
  proved require every rule in rules { rule.fits(network) }
  claim never panics

  var unlisted = Map<(Size, Size), Int>()
  for rule in rules {
    invariant every _, count in unlisted { count > 0 }

    if rule.has_one_option() { return true }
    if not rule.has_two_options() { continue }
    for (option, other) in both_ways(rule) {
      edit count = unlisted.get_or_insert((option, other), network.nodes[option].value_count)
      count -= rule.values_of(option).size
      if count <= 0 { return true }
    }
  }

  false
}

fn Sieve.new(request: Request, known: [Rule]) -> Sieve {
  proved require request.is_valid(), are_sound(request, known)
  claim result.is_for(request, known)
  claim never panics

  left = values_left(request, known)
  var unchecked = List<(Size, Size)>()
  for option, values in left {
    for value in values.last_items(best_count) { unchecked.push((option, value)) }
  }

  Sieve { request, known, clashes: clashes_in(request.network, known), left, unchecked, found: [] }
}

// Ranks the values by the rows that the tables' first choices select.
fn values_left(request: Request, rules: [Rule]) -> List<List<Size>> {
  proved require request.is_valid()
  proved require every rule in rules { rule.option < request.fixed.size }
  claim are_left(request.network, rules, result)
  claim never panics

  var forbidden = List.filled(request.fixed.size, Set<Size>())
  for rule in rules {
    invariant forbidden.size == request.fixed.size and every option, values in forbidden {
      every value in values { is_struck(rules, option, value) }
    }

    if rule.has_one_option() { forbidden[rule.option].add_all(rule.values) }
  }

  setting = request.network.complete(request.fixed)
  List.filled_by(
    setting.size,
    option => worst_first(request.network.nodes[option].row(setting), forbidden[option]),
  )
}

fn worst_first(ranks: [Size], forbidden: Set<Size>) -> List<Size> {
  claim every value in result { value < ranks.size }
  claim every value in 0..ranks.size { result.has(value) or forbidden.has(value) }
  claim never panics

  var values = List.filled_by(ranks.size, value => Size(value))
  values.retain(value => not forbidden.has(value))
  values.sort_by(value => -ranks[value])
  values
}

fn clashes_in(network: Network, rules: [Rule]) -> Clashes {
  proved require every rule in rules {
    rule.fits(network) and combinations.fits(network, rule.premises)
  }

  claim are_clashes(network, rules, result)
  claim never panics

  var clashes = network.nodes.map(node => List.filled(node.value_count, Map<Size, List<Size>>()))
  for at, rule in rules {
    invariant are_clashes(network, rules, clashes)

    if not rule.has_two_options() { continue }
    for (option, other) in both_ways(rule) {
      invariant are_clashes(network, rules, clashes)

      for value in rule.values_of(option) {
        invariant are_clashes(network, rules, clashes)

        clashes[option][value].get_or_insert(other, []).push(at)
      }
    }
  }

  clashes
}

fn both_ways(rule: Rule) -> [(Size, Size); 2] {
  proved require rule.has_two_options()

  (earlier, later) = (rule.option_at(0), rule.option_at(1))
  [(later, earlier), (earlier, later)]
}

// Strikes out values until no more can go. It fails if that leaves an option with none.
fn Sieve.strike_out(edit self) fails NoCompletion {
  claim @is_for(old @request, old @known)
  claim if fails why {
    why is :impossible(positions) and @request.is_ruled_out_by(positions)
  }

  claim terminates
  claim never panics

  while @unchecked.pop() is some((option, value)) {
    decreases @work_left()

    @check(option, value)
  }

  if @left.find_where(values => values.is_empty()) is some(option) {
    fail @impossible(Set(), Set.of([Size(option)]))
  }
}

// The value may have nothing left to go with, and so may those that it clashes with.
fn Sieve.check(edit self, option: Size, value: Size) {
  proved require has_value(@request.network, option, value)
  claim @is_for(old @request, old @known) and @work_left() <= (old self).work_left()
  claim terminates
  claim never panics

  if not @left[option].last_items(best_count).has(value) { return }
  for other in @clashes[option][value].keys() {
    @strike_all(option, other)
    @strike_all(other, option)
  }
}

// Strikes out the option's best values, until each has a value of the other to go with.
fn Sieve.strike_all(edit self, option: Size, other: Size) {
  proved require option < @left.size, other < @left.size
  claim @is_for(old @request, old @known) and @work_left() <= (old self).work_left()
  claim terminates
  claim never panics

  for rank in 0..best_count {
    while @strike(option, rank, other) {
      decreases @left[option].size
    }
  }
}

// Strikes out the value that has this rank among those left, where the best has 0, if the other
// option has nothing left to go with it. The next best go too, for as long as the same rules are
// against them.
fn Sieve.strike(edit self, option: Size, rank: Size, other: Size) -> Bool {
  proved require option < @left.size, other < @left.size, rank < best_count
  claim @is_for(old @request, old @known) and @work_left() <= (old self).work_left()
  claim @left[option].size <= old @left[option].size - if result { 1 } else { 0 }
  claim never panics

  value = @left[option].get(@left[option].size - 1 - rank) else return false
  naming = @clashes[option][value].get(other) else return false
  reasons = covering(@known, naming, other, @left[other]) else return false

  spec (before, cited) = (@left, reasons)
  values = take_listed(@known, reasons, option, edit @left[option], rank)
  rule = Rule { option, values, premises: Pattern(), origin: :struck_out(reasons, Set.of([other])) }
  proof {
    prove any at in cited {
      is_open_rule(@request, @known[at]) and is_between(@known[at], option, other)
    }

    strike_is_sound(@request, @known, @found, before, other, cited, rule)
    struck_values_leave(@request.network, @known + @found, before, rule, @left)
  }

  @found.push(rule)

  // The values that have moved up are checked next. If none has, the best is checked again, since
  // it's now all that other options have to go with.
  for each in @left[option].last_items(best_count).first_items(best_count - rank) {
    @unchecked.push((option, each))
  }

  true
}

// Takes out values from this rank down, and stops at one that a reason doesn't list.
fn take_listed(
  rules: [Rule],
  reasons: Set<Size>,
  option: Size,
  edit left: List<Size>,
  rank: Size,
) -> Values {
  proved require every at in reasons { at < rules.size and rules[at].has_two_options() }
  proved require rank < left.size, all_list(rules, reasons, option, left[left.size - 1 - rank])
  claim left.size < old left.size and is_split(old left, left, result)
  claim every value in result { all_list(rules, reasons, option, value) }
  claim terminates
  claim never panics

  var taken = Set<Size>()
  while left.get(left.size - 1 - rank) is some(value) {
    invariant is_split(old left, left, taken) and (left.size < old left.size or left == old left)
    decreases left.size

    if not reasons.all(at => rules[at].values_of(option).has(value)) { break }
    taken.add(left.remove(left.size - 1 - rank))
  }

  Frozen.of(taken)
}

// Returns some of the rules at these positions that list all of the values between them, if any do.
fn covering(rules: [Rule], positions: [Size], option: Size, values: [Size]) -> Set<Size>? {
  proved require every at in positions { at < rules.size and rules[at].has_two_options() }
  claim if result is some(reasons) {
    reasons.size > 0
      and (every at in reasons { positions.has(at) })
      and are_listed(rules, reasons, option, values)
  }

  claim never panics

  // If the best or the worst value isn't listed, that's much quicker to see.
  for value in [try values.first(), try values.last()] {
    if not positions.any(at => rules[at].values_of(option).has(value)) { return none }
  }

  var reasons = Set<Size>(), listed = Set<Size>(), done = 0
  for at in positions {
    invariant every reason in reasons { positions.has(reason) }
    invariant every value in listed {
      any reason in reasons { rules[reason].values_of(option).has(value) }
    }

    invariant 0 <= done <= values.size and every value in values[..done] { listed.has(value) }

    if listed.has_all(rules[at].values_of(option)) { continue }
    listed.add_all(rules[at].values_of(option))
    reasons.add(at)
    done += values[done..].find_where(value => not listed.has(value)) else return reasons
  }

  none
}

// Adds the rule again without the options that have only values left that it lists. Otherwise each
// of those would be at a dead end in turn, and would blame all of the rest.
fn Sieve.trim(edit self, at: Size) fails NoCompletion {
  proved require at < @known.size
  claim @is_for(old @request, old @known)
  claim if fails why {
    why is :impossible(positions) and @request.is_ruled_out_by(positions)
  }

  claim never panics

  certain = certain_options(@known[at], @left)
  if certain.is_empty() { return }
  open = pattern_without(@known[at], certain)
  reasons = Set.of([at])
  prove every setting: Setting {
    if @request.is_candidate(setting.values) and matches(setting.values, open) {
      breaks_one(setting.values, @known + @found, reasons)
        or has_struck_value(setting.values, @known + @found, certain)
    }
  } by {
    if @request.is_candidate(setting.values) and matches(setting.values, open) {
      trimmed_is_enough(@request, @known, @found, @left, at, certain, open, setting.values)
    }
  }

  spec whole = open
  trimmed =
    Rule.against(open, :struck_out(reasons, certain)) else fail @impossible(reasons, certain)
  proof split_keeps_meaning(@request, whole, trimmed)
  proof one_more_found(@request, @known, @found, trimmed)
  @found.push(trimmed)
}

// Returns the rule's options that have only values left that it lists.
fn certain_options(rule: Rule, left: [List<Size>]) -> Set<Size> {
  proved require rule.option < left.size, is_before(rule.premises, rule.option)
  claim every option in result { is_certain(rule, left, option) }
  claim never panics

  var certain = Set<Size>()
  for place in 0..rule.option_count() {
    option = rule.option_at(place)
    values = rule.values_at(place)
    if left[option].all(value => values.has(value)) { certain.add(option) }
  }

  certain
}

fn pattern_without(rule: Rule, options: Set<Size>) -> Pattern {
  proved require is_before(rule.premises, rule.option)
  claim is_pattern_without(rule, options, result)

  var pattern = Pattern()
  for place in 0..rule.option_count() {
    invariant is_pattern_up_to(rule, options, place, pattern)

    option = rule.option_at(place)
    if not options.has(option) { pattern[option] = rule.values_at(place) }
  }

  pattern
}

fn Sieve.impossible(self, reasons: Set<Size>, options: Set<Size>) -> NoCompletion {
  proved require every setting: Setting {
    if @request.is_candidate(setting.values) {
      breaks_one(setting.values, @known + @found, reasons)
        or has_struck_value(setting.values, @known + @found, options)
    }
  }

  claim result is :impossible(positions) and @request.is_ruled_out_by(positions)

  :impossible(combinations_behind(proof_only(@request), @known + @found, reasons, options))
}
