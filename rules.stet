// What one completion knows about the values that it can't choose. A rule comes from a forbidden
// combination, is learned at a dead end, or follows from values that are struck out.

part proofs/rules

import ./combinations { Pattern, Values, fits, is_before, lists, matches, matches_none }
import ./network { Network, Setting }

// Why `complete` has no configuration to give.
pub type NoCompletion =
  // The combinations at these positions are enough to rule out the fixed values.
  | impossible(combinations: List<Int>)
  // The budget ran out first.
  | undecided

NoCompletion is Shown {
  fn text(self) -> Text {
    match self {
      :impossible([only]) => "every completion is forbidden by combination {only}"
      :impossible(positions) => {
        numbers = positions.map(position => "{position}").join(", ")
        "every completion is forbidden by one of the combinations {numbers}"
      }
      :undecided => "the budget ran out before the best completion was found"
    }
  }
}

// What's to be completed, with a value or none for each option.
pub data Request { network: read Network, patterns: [Pattern], fixed: [Size?] }

// Reasons are the positions of earlier rules.
pub type Origin =
  | combination(position: Size)
  | dead_end(reasons: Set<Size>)
  // It also rests on each earlier rule that's against one of these options, and has no premises.
  | struck_out(reasons: Set<Size>, options: Set<Size>)

// The option can't have these values while the premises hold. Those are all about earlier options,
// and none is about a fixed one.
pub data Rule { option: Size, values: Values, premises: Pattern, origin: Origin }

pub fn Rule.is_learned(self) -> Bool { @origin is :dead_end(_) }

// Turns a pattern that mustn't match into a rule on its last option. An empty one has none.
pub fn Rule.against(take pattern: Pattern, take origin: Origin) -> Rule? {
  claim (result is none) == (old pattern).is_empty()
  claim if result is some(rule) {
    rule.is_split_from(old pattern) and identical(rule.origin, old origin)
  }

  claim never panics

  option = try pattern.keys().max()
  values = pattern.swap_remove(option) else panic("it's one of the keys")
  Rule { option, values, premises: pattern, origin }
}

// These three read the rule as one pattern again, for code that treats all of its options alike.
pub fn Rule.option_count(self) -> Int { @premises.size + 1 }

pub fn Rule.option_at(self, place: Size) -> Size {
  if place < @premises.size { @premises.key_at(place) } else { @option }
}

pub fn Rule.values_at(self, place: Size) -> read Values {
  if place < @premises.size { @premises.value_at(place) } else { @values }
}

pub fn Rule.has_one_option(self) -> Bool { @option_count() == 1 }

pub fn Rule.has_two_options(self) -> Bool { @option_count() == 2 }

// The values that the rule lists for one of its two options.
pub fn Rule.values_of(self, option: Size) -> read Values {
  proved require @has_two_options()

  @values_at(if option == @option_at(1) { 1 } else { 0 })
}

// Returns a rule for each combination that can match with the fixed values. It fails if one of them
// is sure to.
pub fn Request.first_rules(self) -> List<Rule> fails NoCompletion {
  proved require @is_valid()
  claim if succeeds { @are_sound(result) and @are_covered(@patterns, result) }
  claim if succeeds {
    every pattern in @patterns { not @is_fixed_match(pattern) }
  }

  claim if fails why {
    why is :impossible(positions) and @is_ruled_out_by(positions) and @names_first_match(positions)
  }

  claim never panics

  if @patterns.find_where(pattern => is_matched_by(@fixed, pattern)) is some(position) {
    fail :impossible([position])
  }

  var rules = List<Rule>()
  for position, pattern in @patterns {
    invariant @are_sound(rules) and @are_covered(@patterns[..position], rules)

    if is_contradicted_by(@fixed, pattern) { continue }
    open = @open_part(pattern)
    spec whole = open
    rule = Rule.against(open, :combination(position)) else fail :impossible([position])
    proof split_keeps_meaning(self, whole, rule)
    proof one_more_rule(self, rules, rule)
    rules.push(rule)
  }

  rules
}

fn is_matched_by(fixed: [Size?], pattern: Pattern) -> Bool {
  pattern.all((option, values) => fixed[option] is some(value) and values.has(value))
}

fn is_contradicted_by(fixed: [Size?], pattern: Pattern) -> Bool {
  pattern.any((option, values) => fixed[option] is some(value) and not values.has(value))
}

// Keeps the options whose choice matters. One that's listed with all of its values would otherwise
// be blamed for dead ends in which it had no part.
fn Request.open_part(self, pattern: Pattern) -> Pattern {
  proved require @is_valid(), fits(@network, pattern), @can_match(pattern)
  claim @is_open(result)
  claim every setting: Setting {
    if @is_candidate(setting.values) {
      matches(setting.values, result) == matches(setting.values, pattern)
    }
  }

  claim never panics

  open = pattern.filter(
    (option, values) => @fixed[option] is none
      and leaves_out_one(values, @network.nodes[option].value_count)
  )
  prove every option, values in pattern {
    identical(open.get(option), values)
      or @fixed[option] is not none
      or every value in 0..@network.nodes[option].value_count { values.has(value) }
  }

  open
}

fn leaves_out_one(values: Set<Size>, value_count: Size) -> Bool {
  any value in 0..value_count { not values.has(value) }
}

// Takes the rules that are against all of one option's values, and returns a rule against their
// premises holding together. If they have no premises, nothing is allowed.
pub fn learn(request: ProofOnly<Request>, rules: [Rule], reasons: Set<Size>) -> Rule
    fails NoCompletion {
  proved require request.are_sound(rules), request.is_dead_end(rules, reasons)
  claim if succeeds { request.is_sound(rules, result) }
  claim if fails why {
    why is :impossible(positions) and request.is_ruled_out_by(positions)
  }

  claim never panics

  // Narrowing costs as much as the joint pattern lists, so the narrowest go first.
  var joint = Pattern(), in_order = reasons.keys()
  in_order.sort_by_int(reason => widest(rules[reason].premises))
  for at, reason in in_order {
    invariant request.is_open(joint)
    invariant every setting: Setting {
      if matches(setting.values, joint) {
        every done in 0..at { matches(setting.values, rules[in_order[done]].premises) }
      }
    }

    narrow(edit joint, rules[reason].premises)
  }

  prove every setting: Setting {
    if request.is_candidate(setting.values) and matches(setting.values, joint) {
      breaks_one(setting.values, rules, reasons)
    }
  }

  spec whole = joint
  lesson = Rule.against(joint, :dead_end(reasons))
    else fail :impossible(combinations_behind(request, rules, reasons, Set()))
  proof split_keeps_meaning(request, whole, lesson)
  lesson
}

fn widest(pattern: Pattern) -> Size {
  var most: Size = 0
  for _, values in pattern { most = max(most, values.size) }
  most
}

// Makes the pattern match only when the other one does too.
fn narrow(edit pattern: Pattern, other: Pattern) {
  claim is_within(old pattern, pattern) and is_within(other, pattern)
  claim every option, values in pattern {
    ((old pattern).get(option) is some(wider) and wider.has_all(values))
      or (other.get(option) is some(wider) and wider.has_all(values))
  }

  for option, values in other {
    pattern[option] = if pattern.get(option) is some(others) {
      common(values, others)
    } else {
      values
    }
  }
}

fn common(a: Values, b: Values) -> Values {
  claim every value: Size { result.has(value) == (a.has(value) and b.has(value)) }

  (fewer, more) = if a.size <= b.size { (a, b) } else { (b, a) }
  if more.has_all(fewer) { fewer } else { Frozen.of(fewer.intersection(more)) }
}

// Returns the positions of the combinations that these rules go back to, in rising order. The rules
// that strike out these options' values count too.
pub fn combinations_behind(
  request: ProofOnly<Request>,
  rules: [Rule],
  reasons: Set<Size>,
  options: Set<Size>,
) -> List<Int> {
  proved require request.are_sound(rules)
  proved require every setting: Setting {
    if request.is_candidate(setting.values) {
      breaks_one(setting.values, rules, reasons) or has_struck_value(setting.values, rules, options)
    }
  }

  claim request.is_ruled_out_by(result)

  var needed = copy reasons, struck = copy options, positions = Set<Int>()
  for at, rule in reverse rules {
    invariant every position in positions {
      request.patterns.get(position) is some(pattern) and request.can_match(pattern)
    }

    invariant every setting: Setting {
      if request.is_candidate(setting.values) {
        breaks_one(setting.values, rules[..at], needed)
          or has_struck_value(setting.values, rules[..at], struck)
          or any position in positions { matches(setting.values, request.patterns[position]) }
      }
    }

    if not needed.has(at) and not (rule.has_one_option() and struck.has(rule.option)) { continue }

    match rule.origin {
      :combination(position) => positions.add(position)
      :dead_end(earlier) => needed.add_all(earlier)
      :struck_out(earlier, others) => {
        needed.add_all(earlier)
        struck.add_all(others)
      }
    }
  }

  positions.keys().sorted()
}

pub spec fn Request.is_valid(self) -> Bool {
  @fixed.size == @network.nodes.size
    and (every option, choice in @fixed {
      if choice is some(value) { value < @network.nodes[option].value_count }
    })
    and every pattern in @patterns { fits(@network, pattern) }
}

// Whether the setting is whole, and has the fixed values.
pub spec fn Request.is_candidate(self, setting: [Int]) -> Bool {
  @network.has_setting(setting) and setting.size == @fixed.size and every option, choice in @fixed {
    if choice is some(value) { setting[option] == value }
  }
}

pub spec fn Request.is_solution(self, setting: [Int]) -> Bool {
  @is_candidate(setting) and matches_none(setting, @patterns)
}

// Whether the fixed values alone match the pattern.
pub spec fn Request.is_fixed_match(self, pattern: Pattern) -> Bool {
  every option, values in pattern {
    option < @fixed.size and @fixed[option] is some(value) and values.has(value)
  }
}

pub spec fn Request.can_match(self, pattern: Pattern) -> Bool {
  every option, values in pattern {
    if option < @fixed.size and @fixed[option] is some(value) { values.has(value) }
  }
}

// Whether the positions rise, each pattern there can match, and every candidate matches one.
pub spec fn Request.is_ruled_out_by(self, positions: [Int]) -> Bool {
  (every at in 1..positions.size { positions[at - 1] < positions[at] })
    and (every position in positions {
      0 <= position < @patterns.size and @can_match(@patterns[position])
    })
    and every setting: Setting {
      if @is_candidate(setting.values) {
        any position in positions { matches(setting.values, @patterns[position]) }
      }
    }
}

// If the fixed values alone match some patterns, whether just the first of them is named.
pub spec fn Request.names_first_match(self, positions: [Int]) -> Bool {
  every position, pattern in @patterns {
    if @is_fixed_match(pattern) {
      positions.size == 1
        and 0 <= positions[0] <= position
        and @is_fixed_match(@patterns[positions[0]])
    }
  }
}

pub spec fn Rule.is_broken_by(self, setting: [Int]) -> Bool {
  @option < setting.size and lists(@values, setting[@option]) and matches(setting, @premises)
}

pub spec fn breaks_none(setting: [Int], rules: [Rule]) -> Bool {
  every rule in rules { not rule.is_broken_by(setting) }
}

pub spec fn breaks_one(setting: [Int], rules: [Rule], among: Set<Size>) -> Bool {
  any at, rule in rules { among.has(at) and rule.is_broken_by(setting) }
}

// Whether a rule with no premises is against the value.
pub spec fn is_struck(rules: [Rule], option: Int, value: Int) -> Bool {
  any rule in rules {
    rule.option == option and rule.premises.size == 0 and lists(rule.values, value)
  }
}

pub spec fn has_struck_value(setting: [Int], rules: [Rule], options: Set<Size>) -> Bool {
  any option in options {
    option < setting.size and is_struck(rules, option, setting[option])
  }
}

pub spec fn Rule.fits(self, network: Network) -> Bool {
  @option < network.nodes.size
    and (every value in @values { value < network.nodes[@option].value_count })
    and is_before(@premises, @option)
}

// Whether a candidate that matches one of the patterns always breaks a rule that wasn't learned.
pub spec fn Request.are_covered(self, patterns: [Pattern], rules: [Rule]) -> Bool {
  every setting: Setting {
    if @is_candidate(setting.values)
        and every rule in rules { rule.is_learned() or not rule.is_broken_by(setting.values) } {
      matches_none(setting.values, patterns)
    }
  }
}

pub spec fn Request.are_sound(self, rules: [Rule]) -> Bool {
  every at, rule in rules { @is_sound(rules[..at], rule) }
}

// Whether the rule follows from its origin, and is about options that aren't fixed.
pub spec fn Request.is_sound(self, earlier: [Rule], rule: Rule) -> Bool {
  @is_open_rule(rule) and match rule.origin {
    :combination(position) => position < @patterns.size
      and @can_match(@patterns[position])
      and every setting: Setting {
        if @is_candidate(setting.values) and rule.is_broken_by(setting.values) {
          matches(setting.values, @patterns[position])
        }
      }
    :dead_end(reasons) => every setting: Setting {
      if @is_candidate(setting.values) and rule.is_broken_by(setting.values) {
        breaks_one(setting.values, earlier, reasons)
      }
    }
    :struck_out(reasons, options) => every setting: Setting {
      if @is_candidate(setting.values) and rule.is_broken_by(setting.values) {
        breaks_one(setting.values, earlier, reasons)
          or has_struck_value(setting.values, earlier, options)
      }
    }
  }
}

pub spec fn Request.is_open_rule(self, rule: Rule) -> Bool {
  rule.fits(@network)
    and rule.option < @fixed.size
    and @fixed[rule.option] is none
    and @is_open(rule.premises)
}

pub spec fn Request.is_open(self, pattern: Pattern) -> Bool {
  fits(@network, pattern)
    and every option, _ in pattern { option < @fixed.size and @fixed[option] is none }
}

// Whether the reasons are rules, and between them are against every value of some option.
pub spec fn Request.is_dead_end(self, rules: [Rule], reasons: Set<Size>) -> Bool {
  (every reason in reasons { reason < rules.size }) and any option, node in @network.nodes {
    every value in 0..node.value_count {
      any reason in reasons {
        rules[reason].option == option and lists(rules[reason].values, value)
      }
    }
  }
}
