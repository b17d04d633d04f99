// What one completion knows about the values that it can't choose. A rule comes from a forbidden
// combination, or is learned at a dead end.

import ./combinations { Pattern, Values }
import ./network { Network }

// Why `complete` has no configuration to give.
pub type NoCompletion =
  // The combinations at these positions are enough to rule out the fixed values.
  | impossible(combinations: List<Int>)
  // The budget ran out first.
  | undecided

NoCompletion is Shown {
  fn text(self) -> Text {
    match self {
      :impossible([only]) => "every completion is forbidden by combination {only}"
      :impossible(positions) => "every completion is forbidden by one of the combinations {positions.map(position => "{position}").join(", ")}"
      :undecided => "the budget ran out before the best completion was found"
    }
  }
}

// A dead end's reasons are the positions of earlier rules.
pub type Origin = combination(position: Size) | dead_end(reasons: Set<Size>)

// The option can't have these values while the premises hold. Those are all about earlier options,
// and none is about a fixed one.
pub data Rule { option: Size, values: Values, premises: Pattern, origin: Origin }

// Turns a pattern that mustn't match into a rule on its last option. An empty one has none.
pub fn Rule.against(take pattern: Pattern, take origin: Origin) -> Rule? {
  option = try pattern.keys().max()
  values = pattern.swap_remove(option) else panic("it's one of the keys")
  Rule { option, values, premises: pattern, origin }
}

// Returns a rule for each combination that can match with the fixed values. It fails if one of them
// is sure to.
pub fn from_combinations(network: Network, patterns: [Pattern], fixed: [Size?]) -> List<Rule>
    fails NoCompletion {
  if patterns.find_where(pattern => is_matched_by(fixed, pattern)) is some(position) {
    fail :impossible([position])
  }

  var rules = List<Rule>()
  for position, pattern in patterns {
    if not can_match(fixed, pattern) { continue }
    rule = Rule.against(open_part(network, pattern, fixed), :combination(position))
    rules.push(rule else fail :impossible([position]))
  }

  rules
}

fn is_matched_by(fixed: [Size?], pattern: Pattern) -> Bool {
  pattern.all((option, values) => fixed[option] is some(value) and values.has(value))
}

fn can_match(fixed: [Size?], pattern: Pattern) -> Bool {
  not pattern.any((option, values) => fixed[option] is some(value) and not values.has(value))
}

// Keeps the options whose choice matters. One that's listed with all of its values would otherwise
// be blamed for dead ends in which it had no part.
fn open_part(network: Network, pattern: Pattern, fixed: [Size?]) -> Pattern {
  pattern.filter((option, values) => {
    fixed[option] is none
      and any value in 0..network.nodes[option].value_count { not values.has(value) }
  })
}

// Returns the pattern that matches just when the premises of all these rules hold.
pub fn joint_premises(rules: [Rule], reasons: Set<Size>) -> Pattern {
  var joint = Pattern()
  for reason in reasons {
    for option, values in rules[reason].premises {
      joint[option] = if joint.get(option) is some(others) {
        common(values, others)
      } else {
        values
      }
    }
  }

  joint
}

fn common(a: Values, b: Values) -> Values {
  if b.has_all(a) { a } else { Frozen.of(a.intersection(b)) }
}

// Returns the positions of the combinations that these rules go back to, in rising order.
pub fn combinations_behind(rules: [Rule], reasons: Set<Size>) -> List<Int> {
  var needed = copy reasons, positions = List<Int>()
  for at, rule in reverse rules {
    if not needed.has(at) { continue }
    match rule.origin {
      :combination(position) => positions.push(position)
      :dead_end(earlier) => needed.add_all(earlier)
    }
  }

  positions.reversed()
}
