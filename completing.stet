// Finds the allowed setting that ordering puts first.
//
// Each option takes its best value that no rule is against. One with none left is at a dead end, so
// the earlier choices behind those rules can't stand together, and that becomes a new rule. A rule
// never excludes an allowed setting, so once every option has its best value left, none is better.

import ./combinations { Pattern }
import ./network { Network }
import ./rulebook { Rulebook }
import ./rules { NoCompletion, Rule, combinations_behind, joint_premises }

// Backs out of at most `budget` dead ends.
pub fn best_allowed(
  network: Network,
  patterns: [Pattern],
  fixed: [Size?],
  budget: Size,
) -> List<Size> fails NoCompletion {
  ideal = network.complete(fixed)
  if combinations.first_match(patterns, ideal) is none { return ideal }

  var book = Rulebook.new(network, ideal), backed_out = 0, option: Size = 0
  var is_involved = List.filled(fixed.size, false)
  for rule in take rules.from_combinations(network, patterns, fixed) { book.add(rule) }
  while network.nodes.get(option) is some(node) {
    var reasons = List<Size?>()
    for value in 0..node.value_count {
      reasons.push(book.reason_against(option, value, is_involved))
    }

    if (fixed[option] else best_left(node.row(book.setting), reasons)) is some(value) {
      if value != book.setting[option] { _ = book.change(option, value) }
      option += 1
    } else {
      blamed = Set.of(reasons.filter_map(reason => reason))
      lesson = Rule.against(joint_premises(book.rules, blamed), :dead_end(blamed))
        else fail :impossible(combinations_behind(book.rules, blamed))
      if backed_out == budget { fail :undecided }
      backed_out += 1
      option = lesson.option
      is_involved[option] = true
      book.add(lesson)
    }
  }

  book.setting
}

// Returns the value with the lowest rank, of those that have no reason against them.
fn best_left(ranks: [Size], reasons: [Size?]) -> Size? {
  var best: Size? = none
  for value, reason in reasons {
    is_beaten = best is some(other) and ranks[other] <= ranks[value]
    if reason is none and not is_beaten { best = value }
  }

  best
}
