// Shows that the numbered combinations and the user's own forbid the same configurations, and so
// that the best setting is the best completion.

part of preferences

proof fn matches_are_the_same(preferences: Preferences, whole: Configuration) {
  require preferences.names.is_whole(whole)

  spec setting = preferences.names.numbers(whole)
  claim every position, pattern in preferences.patterns {
    combinations.matches(setting, pattern)
      == meaning.matches(whole, preferences.forbidden[position])
  } by {
    pattern_matches_too(preferences.names, preferences.forbidden[position], pattern, whole)
  }
}

proof fn pattern_matches_too(
  names: Names,
  combination: [OneOf],
  pattern: Pattern,
  whole: Configuration,
) {
  require names.is_whole(whole), combinations.is_pattern_of(combination, names, pattern)
  claim combinations.matches(names.numbers(whole), pattern) == meaning.matches(whole, combination)
}

// Whether the request has the numbers of just the values in `fixed`.
spec fn is_request_for(preferences: Preferences, fixed: Configuration, request: Request) -> Bool {
  identical(request.network, preferences.network)
    and identical(request.patterns, preferences.patterns)
    and are_choices_of(preferences.names, fixed, request.fixed)
}

spec fn are_choices_of(names: Names, fixed: Configuration, choices: [Size?]) -> Bool {
  names.knows(fixed) and choices.size == names.values_of.size and every option, choice in choices {
    values = names.values_of.value_at(option)
    match choice {
      some(value) =>
        value < values.size and fixed.get(names.values_of.key_at(option)) == values.key_at(value)
      none => not fixed.has(names.values_of.key_at(option))
    }
  }
}

proof fn candidates_are_the_same(
  preferences: Preferences,
  fixed: Configuration,
  request: Request,
  whole: Configuration,
) {
  require is_request_for(preferences, fixed, request), is_whole(preferences.tables, whole)

  spec setting = preferences.names.numbers(whole)
  claim preferences.names.is_whole(whole)
  claim request.is_candidate(setting) == keeps(whole, fixed)
  claim combinations.matches_none(setting, request.patterns)
    == matches_none(whole, preferences.forbidden)

  numbers_stand_for(preferences.names, whole)
  matches_are_the_same(preferences, whole)
}

proof fn fixed_values_match_too(
  names: Names,
  fixed: Configuration,
  request: Request,
  combination: [OneOf],
  pattern: Pattern,
) {
  require are_choices_of(names, fixed, request.fixed),
    combinations.is_pattern_of(combination, names, pattern)
  claim request.is_fixed_match(pattern) == meaning.matches(fixed, combination)
  claim if request.can_match(pattern) { meaning.can_match(fixed, combination) }
}

proof fn fixed_matches_are_the_same(
  preferences: Preferences,
  fixed: Configuration,
  request: Request,
) {
  require is_request_for(preferences, fixed, request)
  claim every position, pattern in preferences.patterns {
    request.is_fixed_match(pattern) == meaning.matches(fixed, preferences.forbidden[position])
      and (not request.can_match(pattern)
        or meaning.can_match(fixed, preferences.forbidden[position]))
  } by {
    fixed_values_match_too(
      preferences.names,
      fixed,
      request,
      preferences.forbidden[position],
      pattern,
    )
  }
}

proof fn numbers_rule_out_too(
  preferences: Preferences,
  fixed: Configuration,
  request: Request,
  positions: [Int],
) {
  require is_request_for(preferences, fixed, request), request.is_ruled_out_by(positions)
  claim preferences.rules_out(fixed, positions)

  fixed_matches_are_the_same(preferences, fixed, request)
  prove every whole: Configuration {
    if is_whole(preferences.tables, whole) and keeps(whole, fixed) {
      any position in positions { meaning.matches(whole, preferences.forbidden[position]) }
    }
  } by {
    candidates_are_the_same(preferences, fixed, request, whole)
    matches_are_the_same(preferences, whole)
  }
}

// Whether the setting has the fixed values, and a value of rank 0 for each other option.
spec fn has_first_ranks(request: Request, setting: [Int]) -> Bool {
  request.is_candidate(setting) and every option, choice in request.fixed {
    if choice is none {
      request.network.nodes[option].rank(setting, setting[option]) == 0
    }
  }
}

proof fn ideal_has_first_ranks(
  preferences: Preferences,
  fixed: Configuration,
  request: Request,
  ideal: Configuration,
) {
  require is_request_for(preferences, fixed, request), preferences.is_ideal(ideal, fixed)

  spec (names, setting) = (preferences.names, preferences.names.numbers(ideal))
  claim names.is_whole(ideal) and has_first_ranks(request, setting)

  candidates_are_the_same(preferences, fixed, request, ideal)
  prove every option, choice in request.fixed {
    if choice is none {
      preferences.network.nodes[option].rank(setting, setting[option]) == 0
    }
  } by {
    name = names.values_of.key_at(option)
    if preferences.tables.first_where(table => table.option == name) is some(table) {
      rank_0_is_first_choice(preferences, ideal, table)
    }
  }
}

proof fn first_ranks_are_best(request: Request, setting: [Int], rival: [Int]) {
  require has_first_ranks(request, setting), request.is_candidate(rival)
  claim not ordering.precedes(request.network, rival, setting)
}

// No row has a tie, so of two different settings, one goes before the other.
proof fn one_precedes(preferences: Preferences, whole: Configuration, other: [Int], option: Int) {
  spec (network, setting) = (preferences.network, preferences.names.numbers(whole))

  require preferences.names.is_whole(whole), network.has_setting(other), 0 <= option <= other.size
  require every earlier in 0..option { setting[earlier] == other[earlier] }
  decreases other.size - option

  claim setting == other
    or ordering.precedes(network, setting, other)
    or ordering.precedes(network, other, setting)

  numbers_stand_for(preferences.names, whole)
  if option < other.size {
    if setting[option] == other[option] {
      one_precedes(preferences, whole, other, option + 1)
    } else {
      ranks_are_not_tied(preferences, whole, option, setting[option], other[option])
    }
  }
}

proof fn ideal_beats_the_rest(
  preferences: Preferences,
  fixed: Configuration,
  request: Request,
  ideal: Configuration,
) {
  require is_request_for(preferences, fixed, request), preferences.is_ideal(ideal, fixed)
  claim preferences.beats_the_rest(ideal, fixed)

  names = preferences.names
  ideal_has_first_ranks(preferences, fixed, request, ideal)
  prove every other: Configuration {
    if keeps(other, fixed) { not preferences.beats(other, ideal) }
  } by {
    ordering.completion_is_unbeaten(
      preferences.network,
      request.fixed,
      names.numbers(ideal),
      names.numbers(other),
    )
    numbers_beat_too(preferences, other, ideal)
  }

  prove every other: Configuration {
    if is_whole(preferences.tables, other) and keeps(other, fixed) and other != ideal {
      preferences.beats(ideal, other)
    }
  } by {
    candidates_are_the_same(preferences, fixed, request, other)
    first_choices_win(preferences, ideal, other)
  }
}

proof fn request_means_the_same(preferences: Preferences, fixed: Configuration, request: Request) {
  require is_request_for(preferences, fixed, request)
  claim request.is_valid()
  claim every position, pattern in preferences.patterns {
    request.is_fixed_match(pattern) == meaning.matches(fixed, preferences.forbidden[position])
  }

  claim every positions: List<Int> {
    if request.is_ruled_out_by(positions) { preferences.rules_out(fixed, positions) }
  } by {
    numbers_rule_out_too(preferences, fixed, request, positions)
  }

  fixed_matches_are_the_same(preferences, fixed, request)
}

proof fn first_choices_are_the_ideal(
  preferences: Preferences,
  fixed: Configuration,
  request: Request,
  setting: [Int],
) {
  require is_request_for(preferences, fixed, request), has_first_ranks(request, setting)
  claim if combinations.matches_none(setting, request.patterns) {
    completing.is_best(request, setting)
  }

  claim every pattern in request.patterns {
    if request.is_fixed_match(pattern) { combinations.matches(setting, pattern) }
  }

  claim every ideal: Configuration {
    if preferences.is_ideal(ideal, fixed) and preferences.allows(ideal) {
      preferences.names.is_whole(ideal)
        and preferences.names.numbers(ideal) == setting
        and combinations.matches_none(setting, request.patterns)
    }
  } by {
    candidates_are_the_same(preferences, fixed, request, ideal)
    ideal_has_first_ranks(preferences, fixed, request, ideal)
    one_precedes(preferences, ideal, setting, 0)
    first_ranks_are_best(request, setting, preferences.names.numbers(ideal))
  }
}

proof fn best_setting_is_best(
  preferences: Preferences,
  fixed: Configuration,
  request: Request,
  best: Configuration,
) {
  spec names = preferences.names

  require is_request_for(preferences, fixed, request),
    names.is_whole(best),
    completing.is_best(request, names.numbers(best))

  claim preferences.allows(best) and keeps(best, fixed)
  claim if preferences.is_ideal(best, fixed) { preferences.beats_the_rest(best, fixed) }
  claim every other: Configuration {
    if names.is_whole(other) and names.numbers(other) == names.numbers(best) { other == best }
  } by {
    naming.numbers_tell_apart(names, other, best)
  }

  claim every other: Configuration {
    if preferences.allows(other) and keeps(other, fixed) {
      not preferences.beats(other, best) and (other == best or preferences.goes_before(best, other))
    }
  } by {
    candidates_are_the_same(preferences, fixed, request, other)
    rival = Setting { values: names.numbers(other) }
    numbers_beat_too(preferences, other, best)
    ordering.winner_precedes(preferences.network, rival.values, names.numbers(best))
    one_precedes(preferences, best, rival.values, 0)
  }

  names_are_the_same(preferences, best)
  candidates_are_the_same(preferences, fixed, request, best)
  if preferences.is_ideal(best, fixed) { ideal_beats_the_rest(preferences, fixed, request, best) }
}
