// Shows that the rules exclude just the candidates that the combinations do.

part of rules

pub spec fn Rule.is_split_from(self, pattern: Pattern) -> Bool {
  is_before(@premises, @option)
    and identical(pattern.get(@option), @values)
    and every option: Size {
      option == @option or identical(@premises.get(option), pattern.get(option))
    }
}

pub proof fn split_keeps_meaning(request: Request, pattern: Pattern, rule: Rule) {
  require request.is_open(pattern), rule.is_split_from(pattern)
  claim is_open_rule(request, rule)
  claim every setting: Setting {
    rule.is_broken_by(setting.values) == matches(setting.values, pattern)
  }
}

// Whether `narrower` names each of the pattern's options, and lists no other values for it.
spec fn is_within(pattern: Pattern, narrower: Pattern) -> Bool {
  every option, wider in pattern {
    narrower.get(option) is some(values) and wider.has_all(values)
  }
}

proof fn one_more_rule(request: Request, rules: [Rule], rule: Rule) {
  require are_sound(request, rules), is_sound(request, rules, rule)
  claim are_sound(request, rules + [rule])
}

pub proof fn solutions_break_no_rule(request: Request, rules: [Rule], setting: [Int]) {
  require are_sound(request, rules), request.is_solution(setting)
  claim breaks_none(setting, rules)

  if rules.size > 0 {
    solutions_break_no_rule(request, rules[..rules.size - 1], setting)
  }
}
