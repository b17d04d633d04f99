// Shows that striking out ends, and that what it and trimming find follows from the known rules.

part of striking

spec fn Sieve.is_for(self, request: Request, known: [Rule]) -> Bool {
  identical(@request, request) and identical(@known, known)
}

// A strike takes at least one value, and leaves at most `best_count` to be checked.
spec fn Sieve.work_left(self) -> Int {
  best_count * @left.sum(values => values.size) + @unchecked.size
}

spec fn has_value(network: Network, option: Int, value: Int) -> Bool {
  0 <= option < network.nodes.size and 0 <= value < network.nodes[option].value_count
}

// Whether each of an option's values is left or struck out.
spec fn are_left(network: Network, rules: [Rule], left: [List<Size>]) -> Bool {
  left.size == network.nodes.size and every option, values in left {
    (every value in values { value < network.nodes[option].value_count })
      and every value in 0..network.nodes[option].value_count {
        (any each in values { each == value }) or is_struck(rules, option, value)
      }
  }
}

// Whether the rule has just these two options.
spec fn is_between(rule: Rule, option: Int, other: Int) -> Bool {
  rule.has_two_options()
    and ((rule.option == option and rule.premises.key_at(0) == other)
      or (rule.option == other and rule.premises.key_at(0) == option))
}

spec fn are_clashes(
  network: Network,
  rules: [Rule],
  clashes: [List<Map<Size, List<Size>>>],
) -> Bool {
  clashes.size == network.nodes.size and every option, by_value in clashes {
    by_value.size == network.nodes[option].value_count and every value, by_other in by_value {
      every other, positions in by_other {
        other < clashes.size and every at in positions {
          at < rules.size
            and is_between(rules[at], option, other)
            and rules[at].values_of(option).has(value)
        }
      }
    }
  }
}

// Whether one of the reasons lists each of the option's values.
spec fn are_listed(rules: [Rule], reasons: Set<Size>, option: Size, values: [Size]) -> Bool {
  every value in values {
    any at in reasons {
      at < rules.size and rules[at].has_two_options() and rules[at].values_of(option).has(value)
    }
  }
}

spec fn all_list(rules: [Rule], reasons: Set<Size>, option: Size, value: Size) -> Bool {
  every at in reasons {
    at < rules.size and rules[at].has_two_options() and rules[at].values_of(option).has(value)
  }
}

// Whether the values are just those that are left and those that are taken.
spec fn is_split(values: [Size], left: [Size], taken: Set<Size>) -> Bool {
  every value: Size { values.has(value) == (left.has(value) or taken.has(value)) }
}

proof fn one_more_found(request: Request, known: [Rule], found: [Rule], rule: Rule) {
  require are_sound(request, known + found), is_sound(request, known + found, rule)
  claim are_sound(request, known + (found + [rule]))
  claim identical((known + found) + [rule], known + (found + [rule]))
}

proof fn strike_is_sound(
  request: Request,
  known: [Rule],
  found: [Rule],
  left: [List<Size>],
  other: Size,
  reasons: Set<Size>,
  rule: Rule,
) {
  require request.is_valid(),
    are_sound(request, known),
    are_left(request.network, known + found, left)
  require other < left.size, are_listed(known, reasons, other, left[other])
  require rule.has_one_option(), is_open_rule(request, rule)
  require rule.origin is :struck_out(cited, options)
    and identical(cited, reasons)
    and options.has(other)
  require every at in reasons {
    at < known.size
      and is_between(known[at], rule.option, other)
      and every value in rule.values { known[at].values_of(rule.option).has(value) }
  }

  claim is_sound(request, known + found, rule)
}

proof fn struck_values_leave(
  network: Network,
  rules: [Rule],
  before: [List<Size>],
  rule: Rule,
  after: [List<Size>],
) {
  require are_left(network, rules, before), rule.has_one_option(), after.size == before.size
  require every option, values in after {
    (every value in values { before[option].has(value) }) and every value in before[option] {
      values.has(value) or (option == rule.option and rule.values.has(value))
    }
  }

  claim are_left(network, rules + [rule], after)
}

proof fn trimmed_is_enough(
  request: Request,
  known: [Rule],
  found: [Rule],
  left: [List<Size>],
  at: Size,
  certain: Set<Size>,
  open: Pattern,
  setting: [Int],
) {
  require at < known.size,
    is_open_rule(request, known[at]),
    are_left(request.network, known + found, left)
  require request.is_candidate(setting), matches(setting, open)
  require is_pattern_without(known[at], certain, open),
    every option in certain { is_certain(known[at], left, option) }
  claim known[at].is_broken_by(setting) or has_struck_value(setting, known + found, certain)
}

// What the rule lists for one of the options that it names.
spec fn listed_for(rule: Rule, option: Size) -> Values? {
  if option == rule.option { rule.values } else { rule.premises.get(option) }
}

spec fn is_certain(rule: Rule, left: [List<Size>], option: Size) -> Bool {
  option < left.size
    and listed_for(rule, option) is some(values)
    and every value in left[option] { values.has(value) }
}

spec fn is_pattern_without(rule: Rule, options: Set<Size>, pattern: Pattern) -> Bool {
  every option: Size {
    if options.has(option) {
      not pattern.has(option)
    } else {
      identical(pattern.get(option), listed_for(rule, option))
    }
  }
}

// Like `is_pattern_without`, but for just the first `count` of the rule's options.
spec fn is_pattern_up_to(rule: Rule, options: Set<Size>, count: Int, pattern: Pattern) -> Bool {
  every option: Size {
    place = rule.premises.position(option) else rule.premises.size
    if options.has(option) or place >= count {
      not pattern.has(option)
    } else {
      identical(pattern.get(option), listed_for(rule, option))
    }
  }
}
