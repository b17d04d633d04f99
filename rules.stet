// What one completion knows about the values that it can't choose. A rule comes from a forbidden
// combination, is learned at a dead end, or follows from values that are struck out.

part proofs/rules

import ./combinations { Pattern, Values, fits, is_before, lists, matches, matches_none }
import ./network { Network, Setting }
import ./no_completion { NoCompletion }
import ./requests { Request }

// Reasons are the positions of earlier rules.
pub type Origin =
  | combination(position: Size)
  | dead_end(reasons: Set<Size>)
  // It also rests on each earlier rule that's against one of these options, and has no premises.
  | struck_out(reasons: Set<Size>, options: Set<Size>)

// The option can't have these values while the premises hold. Those are all about earlier options,
// and none is about a fixed one.
pub data Rule { option: Size, values: Values, premises: Pattern, origin: Origin }

pub fn Rule.is_learned(self) -> Bool { @origin is :dead_end(_) }

// Turns a pattern that mustn't match into a rule on its last option. An empty one has none.
pub fn Rule.against(take pattern: Pattern, take origin: Origin) -> Rule? {
  claim (result is none) == (old pattern).is_empty()
  claim if result is some(rule) {
    rule.is_split_from(old pattern) and identical(rule.origin, old origin)
  }

  claim never panics

  option = try pattern.keys().max()
  values = pattern.swap_remove(option) else panic("it's one of the keys")
  Rule { option, values, premises: pattern, origin }
}

// These three read the rule as one pattern again, for code that treats all of its options alike.
pub fn Rule.option_count(self) -> Int { @premises.size + 1 }

pub fn Rule.option_at(self, place: Size) -> Size {
  if place < @premises.size { @premises.key_at(place) } else { @option }
}

pub fn Rule.values_at(self, place: Size) -> read Values {
  if place < @premises.size { @premises.value_at(place) } else { @values }
}

pub fn Rule.has_one_option(self) -> Bool { @option_count() == 1 }

pub fn Rule.has_two_options(self) -> Bool { @option_count() == 2 }

// The values that the rule lists for one of its two options.
pub fn Rule.values_of(self, option: Size) -> read Values {
  proved require @has_two_options()

  @values_at(if option == @option_at(1) { 1 } else { 0 })
}

// Returns a rule for each combination that can match with the fixed values. It fails if one of them
// is sure to.
pub fn first_rules(request: Request) -> List<Rule> fails NoCompletion {
  proved require request.is_valid()
  claim if succeeds {
    are_sound(request, result) and are_covered(request, request.patterns, result)
  }

  claim if succeeds {
    every pattern in request.patterns { not request.is_fixed_match(pattern) }
  }

  claim if fails why {
    why is :impossible(positions)
      and request.is_ruled_out_by(positions)
      and request.names_first_match(positions)
  }

  claim never panics

  if request.patterns.find_where(pattern => is_matched_by(request.fixed, pattern))
      is some(position) {
    fail :impossible([position])
  }

  var rules = List<Rule>()
  for position, pattern in request.patterns {
    invariant are_sound(request, rules)
      and are_covered(request, request.patterns[..position], rules)

    if is_contradicted_by(request.fixed, pattern) { continue }
    open = open_part(request, pattern)
    spec whole = open
    rule = Rule.against(open, :combination(position)) else fail :impossible([position])
    proof split_keeps_meaning(request, whole, rule)
    proof one_more_rule(request, rules, rule)
    rules.push(rule)
  }

  rules
}

fn is_matched_by(fixed: [Size?], pattern: Pattern) -> Bool {
  pattern.all((option, values) => fixed[option] is some(value) and values.has(value))
}

fn is_contradicted_by(fixed: [Size?], pattern: Pattern) -> Bool {
  pattern.any((option, values) => fixed[option] is some(value) and not values.has(value))
}

// Keeps the options whose choice matters. One that's listed with all of its values would otherwise
// be blamed for dead ends in which it had no part.
fn open_part(request: Request, pattern: Pattern) -> Pattern {
  proved require request.is_valid(), fits(request.network, pattern), request.can_match(pattern)
  claim request.is_open(result)
  claim every setting: Setting {
    if request.is_candidate(setting.values) {
      matches(setting.values, result) == matches(setting.values, pattern)
    }
  }

  claim never panics

  open = pattern.filter(
    (option, values) => request.fixed[option] is none
      and leaves_out_one(values, request.network.nodes[option].value_count)
  )
  prove every option, values in pattern {
    identical(open.get(option), values)
      or request.fixed[option] is not none
      or every value in 0..request.network.nodes[option].value_count { values.has(value) }
  }

  open
}

fn leaves_out_one(values: Set<Size>, value_count: Size) -> Bool {
  any value in 0..value_count { not values.has(value) }
}

// Takes the rules that are against all of one option's values, and returns a rule against their
// premises holding together. If they have no premises, nothing is allowed.
pub fn learn(request: ProofOnly<Request>, rules: [Rule], reasons: Set<Size>) -> Rule
    fails NoCompletion {
  proved require are_sound(request, rules), is_dead_end(request, rules, reasons)
  claim if succeeds { is_sound(request, rules, result) }
  claim if fails why {
    why is :impossible(positions) and request.is_ruled_out_by(positions)
  }

  claim never panics

  // Narrowing costs as much as the joint pattern lists, so the narrowest go first.
  var joint = Pattern(), in_order = reasons.keys()
  in_order.sort_by_int(reason => widest(rules[reason].premises))
  for at, reason in in_order {
    invariant request.is_open(joint)
    invariant every setting: Setting {
      if matches(setting.values, joint) {
        every done in 0..at { matches(setting.values, rules[in_order[done]].premises) }
      }
    }

    narrow(edit joint, rules[reason].premises)
  }

  prove every setting: Setting {
    if request.is_candidate(setting.values) and matches(setting.values, joint) {
      breaks_one(setting.values, rules, reasons)
    }
  }

  spec whole = joint
  lesson = Rule.against(joint, :dead_end(reasons))
    else fail :impossible(combinations_behind(request, rules, reasons, Set()))
  proof split_keeps_meaning(request, whole, lesson)
  lesson
}

fn widest(pattern: Pattern) -> Size {
  var most: Size = 0
  for _, values in pattern { most = max(most, values.size) }
  most
}

// Makes the pattern match only when the other one does too.
fn narrow(edit pattern: Pattern, other: Pattern) {
  claim is_within(old pattern, pattern) and is_within(other, pattern)
  claim every option, values in pattern {
    ((old pattern).get(option) is some(wider) and wider.has_all(values))
      or (other.get(option) is some(wider) and wider.has_all(values))
  }

  for option, values in other {
    pattern[option] = if pattern.get(option) is some(others) {
      common(values, others)
    } else {
      values
    }
  }
}

fn common(a: Values, b: Values) -> Values {
  claim every value: Size { result.has(value) == (a.has(value) and b.has(value)) }

  (fewer, more) = if a.size <= b.size { (a, b) } else { (b, a) }
  if more.has_all(fewer) { fewer } else { Frozen.of(fewer.intersection(more)) }
}

// Returns the positions of the combinations that these rules go back to, in rising order. The rules
// that strike out these options' values count too.
pub fn combinations_behind(
  request: ProofOnly<Request>,
  rules: [Rule],
  reasons: Set<Size>,
  options: Set<Size>,
) -> List<Int> {
  proved require are_sound(request, rules)
  proved require every setting: Setting {
    if request.is_candidate(setting.values) {
      breaks_one(setting.values, rules, reasons) or has_struck_value(setting.values, rules, options)
    }
  }

  claim request.is_ruled_out_by(result)

  var needed = copy reasons, struck = copy options, positions = Set<Int>()
  for at, rule in reverse rules {
    invariant every position in positions {
      request.patterns.get(position) is some(pattern) and request.can_match(pattern)
    }

    invariant every setting: Setting {
      if request.is_candidate(setting.values) {
        breaks_one(setting.values, rules[..at], needed)
          or has_struck_value(setting.values, rules[..at], struck)
          or any position in positions { matches(setting.values, request.patterns[position]) }
      }
    }

    if not needed.has(at) and not (rule.has_one_option() and struck.has(rule.option)) { continue }

    match rule.origin {
      :combination(position) => positions.add(position)
      :dead_end(earlier) => needed.add_all(earlier)
      :struck_out(earlier, others) => {
        needed.add_all(earlier)
        struck.add_all(others)
      }
    }
  }

  positions.keys().sorted()
}

pub spec fn Rule.is_broken_by(self, setting: [Int]) -> Bool {
  @option < setting.size and lists(@values, setting[@option]) and matches(setting, @premises)
}

pub spec fn breaks_none(setting: [Int], rules: [Rule]) -> Bool {
  every rule in rules { not rule.is_broken_by(setting) }
}

pub spec fn breaks_one(setting: [Int], rules: [Rule], among: Set<Size>) -> Bool {
  any at, rule in rules { among.has(at) and rule.is_broken_by(setting) }
}

// Whether a rule with no premises is against the value.
pub spec fn is_struck(rules: [Rule], option: Int, value: Int) -> Bool {
  any rule in rules {
    rule.option == option and rule.premises.size == 0 and lists(rule.values, value)
  }
}

pub spec fn has_struck_value(setting: [Int], rules: [Rule], options: Set<Size>) -> Bool {
  any option in options {
    option < setting.size and is_struck(rules, option, setting[option])
  }
}

pub spec fn Rule.fits(self, network: Network) -> Bool {
  @option < network.nodes.size
    and (every value in @values { value < network.nodes[@option].value_count })
    and is_before(@premises, @option)
}

// Whether a candidate that matches one of the patterns always breaks a rule that wasn't learned.
pub spec fn are_covered(request: Request, patterns: [Pattern], rules: [Rule]) -> Bool {
  every setting: Setting {
    if request.is_candidate(setting.values)
        and every rule in rules { rule.is_learned() or not rule.is_broken_by(setting.values) } {
      matches_none(setting.values, patterns)
    }
  }
}

pub spec fn are_sound(request: Request, rules: [Rule]) -> Bool {
  every at, rule in rules { is_sound(request, rules[..at], rule) }
}

// Whether the rule follows from its origin, and is about options that aren't fixed.
pub spec fn is_sound(request: Request, earlier: [Rule], rule: Rule) -> Bool {
  is_open_rule(request, rule) and match rule.origin {
    :combination(position) => position < request.patterns.size
      and request.can_match(request.patterns[position])
      and every setting: Setting {
        if request.is_candidate(setting.values) and rule.is_broken_by(setting.values) {
          matches(setting.values, request.patterns[position])
        }
      }
    :dead_end(reasons) => every setting: Setting {
      if request.is_candidate(setting.values) and rule.is_broken_by(setting.values) {
        breaks_one(setting.values, earlier, reasons)
      }
    }
    :struck_out(reasons, options) => every setting: Setting {
      if request.is_candidate(setting.values) and rule.is_broken_by(setting.values) {
        breaks_one(setting.values, earlier, reasons)
          or has_struck_value(setting.values, earlier, options)
      }
    }
  }
}

pub spec fn is_open_rule(request: Request, rule: Rule) -> Bool {
  rule.fits(request.network)
    and rule.option < request.fixed.size
    and request.fixed[rule.option] is none
    and request.is_open(rule.premises)
}

// Whether the reasons are rules, and between them are against every value of some option.
pub spec fn is_dead_end(request: Request, rules: [Rule], reasons: Set<Size>) -> Bool {
  (every reason in reasons { reason < rules.size }) and any option, node in request.network.nodes {
    every value in 0..node.value_count {
      any reason in reasons {
        rules[reason].option == option and lists(rules[reason].values, value)
      }
    }
  }
}
