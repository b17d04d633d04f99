// Finds the allowed setting that ordering puts first.
//
// Each option takes its best value that no rule is against. One with none left is at a dead end, so
// the earlier choices behind those rules can't stand together, and that becomes a new rule. A rule
// never excludes an allowed setting, so once every option has its best value left, none is better.

part proofs/completing

import ./agenda { Agenda }
import ./combinations { lists }
import ./network { Node, Setting, row_start }
import ./no_completion { NoCompletion }
import ./ordering { precedes, wins_at }
import ./requests { Request }
import ./rulebook { Rulebook, clear_rule_is_kept }
import ./rules {
  Rule, are_covered, are_sound, breaks_none, first_rules, is_dead_end, is_sound,
  solutions_break_no_rule,
}
import ./striking

// A completion that's under way. Each option is fixed, is due a turn, or has its best value left.
type Completer { request: Request, book: Rulebook, agenda: Agenda }
  claim @request.is_valid() and is_book_of(@request, @book)
  claim are_settled(@request, @book, @agenda)

// An option with no value left, and the positions of the rules that are against its values.
data DeadEnd { option: Size, reasons: Set<Size> }

// Starts from any setting that has the fixed values, and backs out of at most `budget` dead ends.
pub fn best_allowed(request: Request, take start: List<Size>, budget: Int) -> List<Size>
    fails NoCompletion {
  proved require request.is_valid(), request.is_candidate(start), budget >= 0
  claim if succeeds { is_best(request, result) }
  claim if fails :impossible(positions) {
    request.is_ruled_out_by(positions) and request.names_first_match(positions)
  }

  claim if fails :undecided {
    every pattern in request.patterns { not request.is_fixed_match(pattern) }
  }

  claim Completer.back_out.calls.size <= budget
  claim if fails :undecided { Completer.back_out.calls.size == budget }
  claim terminates
  claim never panics

  var completer = Completer.new(request, start)

  // Striking out waits for a dead end, since it would change nothing if there were none.
  if completer.take_turns() is not none { completer.strike_out() }

  var backed_out = 0
  while completer.next_lesson() is some(lesson) {
    invariant Completer.back_out.calls.size == backed_out <= budget
    decreases budget - backed_out

    if backed_out == budget { fail :undecided }
    backed_out += 1
    completer.back_out(lesson)
  }

  proof settled_is_best(request, completer.book, completer.agenda)
  completer.book.setting
}

fn Completer.new(request: Request, take setting: List<Size>) -> Completer fails NoCompletion {
  proved require request.is_valid(), request.is_candidate(setting)
  claim if succeeds { identical(result.request, request) }
  claim if succeeds {
    every pattern in request.patterns { not request.is_fixed_match(pattern) }
  }

  claim if fails why {
    why is :impossible(positions)
      and request.is_ruled_out_by(positions)
      and request.names_first_match(positions)
  }

  claim never panics

  var book = Rulebook.new(request.network, setting)
  book.add_all(first_rules(request))
  Completer { request, book, agenda: Agenda.new(request.fixed.size) }
}

// Adds the rules that striking out finds, which uses no budget.
fn Completer.strike_out(edit self) fails NoCompletion {
  claim identical(@request, old @request)
  claim if fails why {
    why is :impossible(positions) and @request.is_ruled_out_by(positions)
  }

  claim terminates
  claim never panics

  found = striking.implied_rules(@request, @book.rules)
  @agenda.add(found.map(rule => rule.option))
  @book.add_all(found)
}

// Takes turns until there's a dead end that counts, and returns the rule that's learned from it.
// The options that it involves are then the first to be retried. Returns none if no option is due.
fn Completer.next_lesson(edit self) -> Rule? fails NoCompletion {
  claim identical(@request, old @request)
  claim if succeeds {
    if result is some(lesson) { is_sound(@request, @book.rules, lesson) } else { @is_finished() }
  }

  claim if fails why {
    why is :impossible(positions) and @request.is_ruled_out_by(positions)
  }

  claim terminates
  claim never panics

  loop {
    decreases if @agenda.is_retrying { 1 } else { 0 }

    dead_end = try @take_turns()
    lesson = rules.learn(proof_only(@request), @book.rules, dead_end.reasons)
    blamed = lesson.premises.keys() + [lesson.option]
    if not @agenda.is_too_soon_to_blame(blamed) {
      @agenda.retry(blamed + [dead_end.option])
      return lesson
    }

    @agenda.stop_retrying()
  }
}

// The lesson is against the present value of the last option that's to blame, so that gets another
// turn. The claims about the budget count the calls of this function.
fn Completer.back_out(edit self, take lesson: Rule) {
  proved require is_sound(@request, @book.rules, lesson)
  claim identical(@request, old @request)
  claim never panics

  @agenda.add([lesson.option])
  @book.add(lesson)
}

// Gives the options their turns, until one is at a dead end or none is due.
fn Completer.take_turns(edit self) -> DeadEnd? {
  claim identical(@request, old @request)
  claim if @agenda.is_retrying { old @agenda.is_retrying }
  claim if result is some(dead_end) {
    dead_end.option < @request.fixed.size and is_dead_end(@request, @book.rules, dead_end.reasons)
  } else {
    @is_finished()
  }

  claim terminates
  claim never panics

  while @agenda.next() is some(option) {
    decreases backlog(@agenda.is_due)

    spec before = @agenda.is_due
    if @request.fixed[option] is none and @choose(option) is some(dead_end) { return dead_end }
    @agenda.finish(option)
    proof turn_lowers_backlog(before, @agenda.is_due, option)
  }

  none
}

// Gives the option its best value that's left, unless it's at a dead end.
fn Completer.choose(edit self, option: Size) -> DeadEnd? {
  proved require option < @request.fixed.size,
    @request.fixed[option] is none,
    @agenda.is_due[option]
  claim identical(@request, old @request) and @agenda.is_retrying == old @agenda.is_retrying
  claim @agenda.is_due[..option + 1] == old @agenda.is_due[..option + 1]
  claim if result is some(dead_end) {
    dead_end.option == option and is_dead_end(@request, @book.rules, dead_end.reasons)
  } else {
    is_best_left(@request, @book, @agenda, option, @book.setting[option])
  }

  claim terminates
  claim never panics

  node = @request.network.nodes[option]
  against = reasons_by_value(edit @book, option, node.value_count, @agenda.is_involved)
  reasons = Set.of(against.filter_map(reason => reason))
  best = best_left(node.row(@book.setting), against) else return DeadEnd { option, reasons }

  read = options_read(node, @book.rules, reasons)
  @agenda.watch(option, read)
  proof best_left_stays_best(@request, @book, @agenda, option, against, best)
  if best != @book.setting[option] { @change(option, best) }
  none
}

// Each later option that the change may matter to is due another turn.
fn Completer.change(edit self, option: Size, value: Size) {
  proved require option < @request.fixed.size,
    @request.fixed[option] is none,
    @agenda.is_due[option]
  proved require is_best_left(@request, @book, @agenda, option, value)
  claim identical(@request, old @request) and @agenda.is_retrying == old @agenda.is_retrying
  claim @agenda.is_due[..option + 1] == old @agenda.is_due[..option + 1]
  claim is_best_left(@request, @book, @agenda, option, @book.setting[option])
  claim never panics

  @agenda.add(@book.change(option, value))
  @agenda.add(@agenda.take_readers(option))
}

// Returns a rule against each of the option's values, or none for a value that's left.
fn reasons_by_value(
  edit book: Rulebook,
  option: Size,
  value_count: Size,
  is_involved: [Bool],
) -> List<Size?> {
  proved require is_involved.size == book.setting.size,
    every value in 0..value_count { book.has_place(option, value) }
  claim book.is_same_book_as(old book)
  claim result.size == value_count and are_reasons(book, option, result)
  claim terminates
  claim never panics

  var against = List<Size?>()
  for value in 0..value_count {
    against.push(book.reason_against(option, value, is_involved))
  }

  against
}

fn best_left(ranks: [Size], against: [Size?]) -> Size? {
  proved require ranks.size == against.size
  claim if result is some(best) { best < against.size and against[best] is none }
  claim every value, reason in against {
    if reason is none { result is some(best) and ranks[best] <= ranks[value] }
  }

  claim never panics

  var best: Size? = none
  for value, rank in ranks {
    is_beaten = best is some(other) and ranks[other] <= rank
    if against[value] is none and not is_beaten { best = value }
  }

  best
}

// A choice rests on the options that pick its row, and on those that rule out other values.
fn options_read(node: Node, rules: [Rule], reasons: Set<Size>) -> List<Size> {
  proved require every reason in reasons { reason < rules.size }
  claim every parent in node.parents { result.has(parent.option) }
  claim every reason in reasons {
    every option, _ in rules[reason].premises { result.has(option) }
  }

  claim every option in result {
    (any parent in node.parents { parent.option == option })
      or any reason in reasons { rules[reason].premises.has(option) }
  }

  claim never panics

  node.parents.map(parent => parent.option)
    + reasons.keys().flat_map(reason => rules[reason].premises.keys())
}

// Whether the setting is a solution, and ordering puts no other solution before it.
pub spec fn is_best(request: Request, setting: [Int]) -> Bool {
  request.is_solution(setting) and every rival: Setting {
    if request.is_solution(rival.values) { not precedes(request.network, rival.values, setting) }
  }
}
