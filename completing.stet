// Finds the allowed setting that ordering puts first.
//
// Each option takes its best value that no rule is against. One with none left is at a dead end, so
// the earlier choices behind those rules can't stand together, and that becomes a new rule. A rule
// never excludes an allowed setting, so once every option has its best value left, none is better.

import ./agenda { Agenda }
import ./combinations { Pattern }
import ./network { Network }
import ./rulebook { Rulebook }
import ./rules { NoCompletion, Rule, combinations_behind, joint_premises }

// Backs out of at most `budget` dead ends.
pub fn best_allowed(
  network: Network,
  patterns: [Pattern],
  fixed: [Size?],
  budget: Size,
) -> List<Size> fails NoCompletion {
  ideal = network.complete(fixed)
  if combinations.first_match(patterns, ideal) is none { return ideal }

  var book = Rulebook.new(network, ideal), agenda = Agenda.new(fixed), backed_out = 0
  for rule in take rules.from_combinations(network, patterns, fixed) { book.add(rule) }
  while agenda.next() is some(option) {
    reasons = choose(network, edit book, edit agenda, option) else continue
    lesson = Rule.against(joint_premises(book.rules, reasons), :dead_end(reasons))
      else fail :impossible(combinations_behind(book.rules, reasons))

    blamed = lesson.premises.keys() + [lesson.option]
    if agenda.is_too_soon_to_blame(blamed) {
      agenda.stop_retrying()
    } else {
      if backed_out == budget { fail :undecided }
      backed_out += 1
      agenda.retry(blamed + [option])
      back_out(edit book, edit agenda, lesson)
    }

    agenda.add(option)
  }

  book.setting
}

// Gives the option its best value that's left. If there's none, it returns the rules that are to
// blame.
fn choose(network: Network, edit book: Rulebook, edit agenda: Agenda, option: Size) -> Set<Size>? {
  node = network.nodes[option]
  var reasons = Set<Size>(), is_left = List<Bool>()
  for value in 0..node.value_count {
    reason = book.reason_against(option, value, agenda.is_involved)
    if reason is some(rule) { reasons.add(rule) }
    is_left.push(reason is none)
  }

  best = best_left(node.row(book.setting), is_left) else return reasons
  agenda.watch(option, node.parents.map(parent => parent.option))
  for reason in reasons { agenda.watch(option, book.rules[reason].premises.keys()) }
  if best != book.setting[option] {
    for woken in book.change(option, best) { agenda.add(woken) }
    agenda.add_readers_of(option)
  }

  none
}

// The lesson is against the present value of the last option that's to blame.
fn back_out(edit book: Rulebook, edit agenda: Agenda, take lesson: Rule) {
  agenda.add(lesson.option)
  book.add(lesson)
}

fn best_left(ranks: [Size], is_left: [Bool]) -> Size? {
  var best: Size? = none
  for value, rank in ranks {
    is_beaten = best is some(other) and ranks[other] <= rank
    if is_left[value] and not is_beaten { best = value }
  }

  best
}
