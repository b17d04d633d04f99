// Finds the allowed setting that ordering puts first.
//
// Each option takes its best value that no rule is against. One with none left is at a dead end, so
// the earlier choices behind those rules can't stand together, and that becomes a new rule. A rule
// never excludes an allowed setting, so once every option has its best value left, none is better.

import ./combinations { Pattern }
import ./network { Network }
import ./rules { NoCompletion, Rule, combinations_behind, joint_premises }

// Backs out of at most `budget` dead ends.
pub fn best_allowed(
  network: Network,
  patterns: [Pattern],
  fixed: [Size?],
  budget: Size,
) -> List<Size> fails NoCompletion {
  var setting = network.complete(fixed)
  if combinations.first_match(patterns, setting) is none { return setting }

  var known = rules.from_combinations(network, patterns, fixed), backed_out = 0, option: Size = 0
  var rules_on = List.filled(setting.size, List<Size>())
  for at, rule in known { rules_on[rule.option].push(at) }
  while network.nodes.get(option) is some(node) {
    reasons = List.filled_by(node.value_count, value => {
      rules_on[option]
        .filter(at => is_against(known[at], setting, value))
        .min_by(at => known[at].premises.keys().max() else -1)
        .map(at => at)
    })

    if (fixed[option] else best_left(node.row(setting), reasons)) is some(value) {
      setting[option] = value
      option += 1
    } else {
      blamed = Set.of(reasons.filter_map(reason => reason))
      lesson = Rule.against(joint_premises(known, blamed), :dead_end(blamed))
        else fail :impossible(combinations_behind(known, blamed))
      if backed_out == budget { fail :undecided }
      backed_out += 1
      option = lesson.option
      rules_on[option].push(known.size)
      known.push(lesson)
    }
  }

  setting
}

fn is_against(rule: Rule, setting: [Size], value: Size) -> Bool {
  rule.values.has(value) and rule.premises.all((option, values) => values.has(setting[option]))
}

// Returns the value with the lowest rank, of those that have no reason against them.
fn best_left(ranks: [Size], reasons: [Size?]) -> Size? {
  var best: Size? = none
  for value, reason in reasons {
    is_beaten = best is some(other) and ranks[other] <= ranks[value]
    if reason is none and not is_beaten { best = value }
  }

  best
}
