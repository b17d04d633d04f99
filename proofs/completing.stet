// Shows that the search ends, and that it has the best solution once no option is due.

part of completing

spec fn is_book_of(request: Request, book: Rulebook) -> Bool {
  book.is_for(request.network)
    and request.is_candidate(book.setting)
    and are_sound(request, book.rules)
    and are_covered(request, request.patterns, book.rules)
}

spec fn Completer.is_finished(self) -> Bool {
  every is_due in @agenda.is_due { not is_due }
}

// Whether each option that's neither fixed nor due has its best value left.
spec fn are_settled(request: Request, book: Rulebook, agenda: Agenda) -> Bool {
  agenda.is_due.size == book.setting.size == request.fixed.size
    and every option, value in book.setting {
      if request.fixed[option] is none and not agenda.is_due[option] {
        is_best_left(request, book, agenda, option, value)
      }
    }
}

// Whether no rule is against the value, and no solution has a better one unless it differs in an
// option that's being watched for this one.
spec fn is_best_left(
  request: Request,
  book: Rulebook,
  agenda: Agenda,
  option: Int,
  value: Int,
) -> Bool {
  book.is_clear(option, value)
    and request.network.nodes.get(option) is some(node)
    and every rival: Setting {
      if request.is_solution(rival.values)
          and agrees_where_read(rival.values, book.setting, agenda.readers, option) {
        node.rank(rival.values, value) <= node.rank(rival.values, rival.values[option])
      }
    }
}

spec fn agrees_where_read(rival: [Int], setting: [Int], readers: [Set<Size>], reader: Int) -> Bool {
  rival.size == setting.size == readers.size and every option in 0..readers.size {
    if lists(readers[option], reader) { rival[option] == setting[option] }
  }
}

spec fn are_reasons(book: Rulebook, option: Int, against: [Size?]) -> Bool {
  every value, reason in against {
    if reason is some(at) {
      at < book.rules.size and book.is_against(book.rules[at], option, value)
    } else {
      book.is_clear(option, value)
    }
  }
}

proof fn best_left_stays_best(
  request: Request,
  book: Rulebook,
  agenda: Agenda,
  option: Size,
  against: [Size?],
  best: Size,
) {
  require is_book_of(request, book),
    agenda.readers.size == book.setting.size,
    option < book.setting.size

  spec node = request.network.nodes[option]

  require against.size == node.value_count,
    are_reasons(book, option, against),
    best < against.size,
    against[best] is none
  require every value, reason in against {
    if reason is none {
      node.rank(book.setting, best) <= node.rank(book.setting, value)
    }
  }

  require every parent in node.parents { agenda.readers[parent.option].has(option) }
  require every reason in against {
    if reason is some(at) {
      every other, _ in book.rules[at].premises {
        other < option and agenda.readers[other].has(option)
      }
    }
  }

  claim is_best_left(request, book, agenda, option, best)

  prove every rival: Setting {
    if request.is_solution(rival.values)
        and agrees_where_read(rival.values, book.setting, agenda.readers, option) {
      node.rank(rival.values, best) <= node.rank(rival.values, rival.values[option])
    }
  } by {
    solutions_break_no_rule(request, book.rules, rival.values)
    if against[rival.values[option]] is some(at) { prove book.rules[at].is_broken_by(rival.values) }

    prove row_start(node.parents, rival.values) == row_start(node.parents, book.setting)
  }
}

proof fn settled_is_best(request: Request, book: Rulebook, agenda: Agenda) {
  require is_book_of(request, book), are_settled(request, book, agenda)
  require every is_due in agenda.is_due { not is_due }
  claim is_best(request, book.setting)

  // Each option's value is clear, so only a rule that was forgotten could be broken.
  prove every at in 0..book.rules.size {
    book.rules[at].is_learned() or not book.rules[at].is_broken_by(book.setting)
  } by {
    // The rulebook only forgets rules that were learned.
    clear_rule_is_kept(book, at)
  }

  // Where a rival first differs, it agrees on all that the option's choice rested on.
  prove every rival: Setting {
    every option in 0..book.setting.size {
      if request.is_solution(rival.values) {
        not wins_at(request.network, rival.values, book.setting, option)
      }
    }
  }
}

// The options that are due, as the digits of a binary number. A turn clears one digit, and only
// sets later ones.
spec fn backlog(is_due: [Bool]) -> Int {
  claim result >= 0

  last = is_due.last() else return 0
  2 * backlog(is_due[..is_due.size - 1]) + if last { 1 } else { 0 }
}

proof fn turn_lowers_backlog(before: [Bool], after: [Bool], option: Int) {
  require 0 <= option < before.size == after.size,
    before[option],
    not after[option],
    before[..option] == after[..option]
  claim backlog(after) < backlog(before)

  last = before.size - 1
  if option < last { turn_lowers_backlog(before[..last], after[..last], option) }
}
