// Finds the allowed setting that ordering puts first.
//
// Each option takes its best value that no rule is against. One with none left is at a dead end, so
// the earlier choices behind those rules can't stand together, and that becomes a new rule. A rule
// never excludes an allowed setting, so once every option has its best value left, none is better.

part proofs/completing

import ./agenda { Agenda }
import ./combinations { lists }
import ./network { Node, Setting, row_start }
import ./ordering { precedes, wins_at }
import ./rulebook { Rulebook, clear_rule_is_kept }
import ./rules { NoCompletion, Request, Rule, breaks_none, solutions_break_no_rule }
import ./striking

// Starts from any setting that has the fixed values, and backs out of at most `budget` dead ends.
pub fn best_allowed(request: Request, take start: List<Size>, budget: Int) -> List<Size>
    fails NoCompletion {
  proved require request.is_valid(), request.is_candidate(start), budget >= 0
  claim if succeeds { is_best(request, result) }
  claim if fails :impossible(positions) {
    request.is_ruled_out_by(positions) and request.names_first_match(positions)
  }

  claim if fails :undecided {
    every pattern in request.patterns { not request.is_fixed_match(pattern) }
  }

  claim back_out.calls.size <= budget
  claim if fails :undecided { back_out.calls.size == budget }
  claim terminates
  claim never panics

  var book = first_book(request, start)
  var agenda = Agenda.new(request.fixed.size), backed_out = 0, is_first_dead_end = true
  while agenda.next() is some(option) {
    invariant is_book_of(request, book) and are_settled(request, book, agenda, -1)
    invariant back_out.calls.size == backed_out <= budget
    decreases (
      if is_first_dead_end { 1 } else { 0 },
      budget - backed_out,
      if agenda.is_retrying { 1 } else { 0 },
      backlog(agenda.is_due),
    )

    spec before = agenda.is_due.with_item_at(option, true)
    if request.fixed[option] is not none {
      proof turn_lowers_backlog(before, agenda.is_due, option)
      continue
    }

    reasons = choose(request, edit book, edit agenda, option) else {
      proof turn_lowers_backlog(before, agenda.is_due, option)
      continue
    }

    // Striking out waits for a dead end, since it would change nothing if there were none.
    if replace(edit is_first_dead_end, false) {
      strike_out(request, edit book, edit agenda, proof_only(option))
      agenda.add([option])
      continue
    }

    lesson = rules.learn(proof_only(request), book.rules, reasons)
    blamed = lesson.premises.keys() + [lesson.option]
    if agenda.is_too_soon_to_blame(blamed) {
      agenda.stop_retrying()
    } else {
      if backed_out == budget { fail :undecided }
      backed_out += 1
      agenda.retry(blamed + [option])
      back_out(proof_only(request), edit book, edit agenda, lesson, proof_only(option))
    }

    agenda.add([option])
  }

  proof settled_is_best(request, book, agenda)
  book.setting
}

fn first_book(request: Request, take setting: List<Size>) -> Rulebook fails NoCompletion {
  proved require request.is_valid(), request.is_candidate(setting)
  claim if succeeds { is_book_of(request, result) }
  claim if succeeds {
    every pattern in request.patterns { not request.is_fixed_match(pattern) }
  }

  claim if fails why {
    why is :impossible(positions)
      and request.is_ruled_out_by(positions)
      and request.names_first_match(positions)
  }

  claim never panics

  var book = Rulebook.new(request.network, setting)
  rules = request.first_rules()
  spec all = rules
  for at, rule in take rules {
    invariant book.is_for(request.network)
      and book.setting == old setting
      and identical(book.rules, all[..at])

    book.add(rule)
  }

  book
}

// Gives the option its best value that's left. If there's none, it returns the rules that are to
// blame.
fn choose(request: Request, edit book: Rulebook, edit agenda: Agenda, option: Size) -> Set<Size>? {
  proved require request.is_valid(),
    is_book_of(request, book),
    are_settled(request, book, agenda, option)
  proved require option < request.fixed.size, request.fixed[option] is none
  claim is_book_of(request, book) and agenda.is_retrying == old agenda.is_retrying
  claim are_settled(request, book, agenda, if result is none { -1 } else { option })
  claim agenda.is_due[..option + 1] == old agenda.is_due[..option + 1]
  claim if result is some(reasons) { request.is_dead_end(book.rules, reasons) }
  claim terminates
  claim never panics

  node = request.network.nodes[option]
  against = reasons_by_value(edit book, option, node.value_count, agenda.is_involved)
  reasons = Set.of(against.filter_map(reason => reason))
  best = best_left(node.row(book.setting), against) else return reasons

  read = options_read(node, book.rules, reasons)
  agenda.watch(option, read)
  proof best_left_stays_best(request, book, agenda, option, against, best)
  if best != book.setting[option] {
    change(proof_only(request), edit book, edit agenda, option, best)
  }

  none
}

// Returns a rule against each of the option's values, or none for a value that's left.
fn reasons_by_value(
  edit book: Rulebook,
  option: Size,
  value_count: Size,
  is_involved: [Bool],
) -> List<Size?> {
  proved require is_involved.size == book.setting.size,
    every value in 0..value_count { book.has_place(option, value) }
  claim book.is_same_book_as(old book)
  claim result.size == value_count and are_reasons(book, option, result)
  claim terminates
  claim never panics

  var against = List<Size?>()
  for value in 0..value_count {
    against.push(book.reason_against(option, value, is_involved))
  }

  against
}

fn best_left(ranks: [Size], against: [Size?]) -> Size? {
  proved require ranks.size == against.size
  claim if result is some(best) { best < against.size and against[best] is none }
  claim every value, reason in against {
    if reason is none { result is some(best) and ranks[best] <= ranks[value] }
  }

  claim never panics

  var best: Size? = none
  for value, rank in ranks {
    is_beaten = best is some(other) and ranks[other] <= rank
    if against[value] is none and not is_beaten { best = value }
  }

  best
}

// A choice rests on the options that pick its row, and on those that rule out other values.
fn options_read(node: Node, rules: [Rule], reasons: Set<Size>) -> List<Size> {
  proved require every reason in reasons { reason < rules.size }
  claim every parent in node.parents { result.has(parent.option) }
  claim every reason in reasons {
    every option, _ in rules[reason].premises { result.has(option) }
  }

  claim every option in result {
    (any parent in node.parents { parent.option == option })
      or any reason in reasons { rules[reason].premises.has(option) }
  }

  claim never panics

  node.parents.map(parent => parent.option)
    + reasons.keys().flat_map(reason => rules[reason].premises.keys())
}

fn change(
  request: ProofOnly<Request>,
  edit book: Rulebook,
  edit agenda: Agenda,
  option: Size,
  value: Size,
) {
  proved require is_book_of(request, book), are_settled(request, book, agenda, option)
  proved require option < request.fixed.size,
    request.fixed[option] is none,
    is_best_left(request, book, agenda, option, value)
  claim is_book_of(request, book) and agenda.is_retrying == old agenda.is_retrying
  claim are_settled(request, book, agenda, -1)
  claim agenda.is_due[..option + 1] == old agenda.is_due[..option + 1]
  claim never panics

  agenda.add(book.change(option, value))
  agenda.add(agenda.take_readers(option))
}

fn strike_out(request: Request, edit book: Rulebook, edit agenda: Agenda, stuck: ProofOnly<Size>)
    fails NoCompletion {
  proved require request.is_valid(),
    is_book_of(request, book),
    are_settled(request, book, agenda, stuck)
  claim if succeeds {
    is_book_of(request, book) and are_settled(request, book, agenda, stuck)
  }

  claim if fails why {
    why is :impossible(positions) and request.is_ruled_out_by(positions)
  }

  claim terminates
  claim never panics

  found = striking.strike_out(request, book.rules)
  spec all = book.rules + found
  for at, rule in take found {
    invariant identical(book.rules, all[..old book.rules.size + at])

    add_rule(proof_only(request), edit book, edit agenda, rule, stuck)
  }
}

// The lesson is against the present value of the last option that's to blame. The claims about the
// budget count the calls of this function.
fn back_out(
  request: ProofOnly<Request>,
  edit book: Rulebook,
  edit agenda: Agenda,
  take lesson: Rule,
  stuck: ProofOnly<Size>,
) {
  proved require is_book_of(request, book),
    are_settled(request, book, agenda, stuck),
    request.is_sound(book.rules, lesson)
  claim is_book_of(request, book) and are_settled(request, book, agenda, stuck)
  claim never panics

  add_rule(request, edit book, edit agenda, lesson, stuck)
}

fn add_rule(
  request: ProofOnly<Request>,
  edit book: Rulebook,
  edit agenda: Agenda,
  take rule: Rule,
  stuck: ProofOnly<Size>,
) {
  proved require is_book_of(request, book),
    are_settled(request, book, agenda, stuck),
    request.is_sound(book.rules, rule)
  claim is_book_of(request, book) and are_settled(request, book, agenda, stuck)
  claim identical(book.rules, old book.rules + [old rule])
  claim never panics

  agenda.add([rule.option])
  book.add(rule)
}

// Whether the setting is a solution, and ordering puts no other solution before it.
pub spec fn is_best(request: Request, setting: [Int]) -> Bool {
  request.is_solution(setting) and every rival: Setting {
    if request.is_solution(rival.values) { not precedes(request.network, rival.values, setting) }
  }
}
