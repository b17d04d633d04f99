// Shows that the numbered tables and the user's own allow the same chains.

part of preferences

// Whether the setting has the numbers of just the values in `now`.
spec fn stands_for(names: Names, setting: [Int], now: SpecMap<Text, Text>) -> Bool {
  setting.size == names.values_of.size
    and (every option, value in setting { 0 <= value < names.values_of.value_at(option).size })
    and every name: Text { now.get(name) == names.value_name(setting, name) }
}

proof fn names_are_the_same(preferences: Preferences, configuration: Configuration) {
  spec (written, names) = (preferences.tables, preferences.names)
  claim meaning.is_known(written, configuration) == names.knows(configuration)
  claim meaning.is_whole(written, configuration) == names.is_whole(configuration)
  claim every error: ConfigurationError {
    error is :forbidden(_)
      or has_problem(written, preferences.forbidden, configuration, error)
        == names.has_problem(configuration, error)
  }
}

proof fn sets_have_the_values(preferences: Preferences) {
  spec (written, names) = (preferences.tables, preferences.names)
  claim every table in written {
    names.values_of.get(table.option) is some(values)
      and are_values_of(written, table.option, values)
  }
}

proof fn numbers_stand_for(names: Names, whole: Configuration) {
  require names.is_whole(whole)
  claim stands_for(names, names.numbers(whole), SpecMap.of(whole))
}

proof fn only_numbers_stand_for(
  names: Names,
  setting: [Int],
  now: SpecMap<Text, Text>,
  goal: Configuration,
) {
  require stands_for(names, setting, now)
  claim if now == SpecMap.of(goal) { setting == names.numbers(goal) }
  claim if names.is_whole(goal) and setting == names.numbers(goal) { now == SpecMap.of(goal) }
}

// Some row applies, and the node has the ranking of any that does.
proof fn node_follows_its_row(
  preferences: Preferences,
  setting: [Int],
  now: SpecMap<Text, Text>,
  table: Table,
  option: Int,
) {
  spec (written, names) = (preferences.tables, preferences.names)

  require stands_for(names, setting, now),
    written.has(table),
    names.values_of.position(table.option) == option

  claim any row in table.rows { applies(table, row, now) }
  claim every row in table.rows {
    if applies(table, row, now) {
      is_ranking(table, row.ranking)
        and has_ranking(
          preferences.network.nodes[option],
          setting,
          names.values_of.value_at(option),
          row.ranking,
        )
    }
  } by {
    selected = Setting { values: setting }
    prove selects(names, selected.values, table, row)
  }

  sets_have_the_values(preferences)
  when = table.depends_on.map(other => now.get(other) else "")
  prove every at, other in table.depends_on {
    now.get(other) == when[at] and has_value(written, other, when[at])
  }

  prove is_context(written, table, when)
  prove has_row(table, when)
}

proof fn ranks_follow_the_ranking(
  table: Table,
  values: Set<Text>,
  node: Node,
  setting: [Int],
  ranking: [Text],
  step: Step,
) {
  require is_set_of(table.values, values),
    is_ranking(table, ranking),
    has_ranking(node, setting, values, ranking)
  claim prefers(ranking, step.to, step.from)
    == (values.position(step.to) is some(to)
      and values.position(step.from) is some(from)
      and node.rank(setting, to) < node.rank(setting, from))
}

proof fn step_matches_flip(
  preferences: Preferences,
  setting: [Int],
  now: SpecMap<Text, Text>,
  step: Step,
) {
  spec (written, names, network) = (preferences.tables, preferences.names, preferences.network)

  require stands_for(names, setting, now)

  claim is_improvement(written, now, step)
    == (names.flip(step) is some(flip) and chains.improves(network, setting, flip))

  if written.first_where(table => table.option == step.option) is some(table) {
    option = names.values_of.position(step.option) else 0
    values = names.values_of.value_at(option)
    node_follows_its_row(preferences, setting, now, table, option)
    prove every row in table.rows {
      if applies(table, row, now) {
        prefers(row.ranking, step.to, step.from)
          == (values.position(step.to) is some(to)
            and values.position(step.from) is some(from)
            and network.nodes[option].rank(setting, to) < network.nodes[option].rank(setting, from))
      }
    } by {
      ranks_follow_the_ranking(table, values, network.nodes[option], setting, row.ranking, step)
    }
  }
}

proof fn flip_stands_for_step(
  names: Names,
  setting: [Int],
  now: SpecMap<Text, Text>,
  step: Step,
  flip: Flip,
) {
  require stands_for(names, setting, now), names.flip(step) == flip
  claim stands_for(names, chains.flipped(setting, flip), now.with_entry(step.option, step.to))
}

// Whether the steps have numbers, which lead from the setting to the goal's.
spec fn leads_by_number(
  preferences: Preferences,
  setting: [Int],
  steps: [Step],
  goal: Configuration,
) -> Bool {
  flips = steps.filter_map(step => preferences.names.flip(step))
  flips.size == steps.size
    and chains.leads(preferences.network, setting, flips, preferences.names.numbers(goal))
}

proof fn steps_match_flips(
  preferences: Preferences,
  setting: [Int],
  now: SpecMap<Text, Text>,
  steps: [Step],
  goal: Configuration,
) {
  spec (written, names) = (preferences.tables, preferences.names)

  require stands_for(names, setting, now)
  decreases steps.size

  claim if improves_to(written, now, steps, goal) {
    leads_by_number(preferences, setting, steps, goal)
  }

  claim if names.is_whole(goal) and leads_by_number(preferences, setting, steps, goal) {
    improves_to(written, now, steps, goal)
  }

  if steps.first() is some(step) {
    step_matches_flip(preferences, setting, now, step)
    if names.flip(step) is some(flip) {
      flip_stands_for_step(names, setting, now, step, flip)
      prove steps.filter_map(each => names.flip(each))
        == [flip] + steps[1..].filter_map(each => names.flip(each))
      steps_match_flips(
        preferences,
        chains.flipped(setting, flip),
        now.with_entry(step.option, step.to),
        steps[1..],
        goal,
      )
    } else {
      prove steps.filter_map(each => names.flip(each))
        == steps[1..].filter_map(each => names.flip(each))
      prove not leads_by_number(preferences, setting, steps, goal)
    }
  } else {
    only_numbers_stand_for(names, setting, now, goal)
  }
}

// So where the numbered tables allow no chain, the user's don't either.
proof fn numbers_beat_too(preferences: Preferences, better: Configuration, worse: Configuration) {
  spec (written, names) = (preferences.tables, preferences.names)

  require names.is_whole(worse)

  claim if preferences.beats(better, worse) {
    chains.beats(preferences.network, names.numbers(better), names.numbers(worse))
  }

  numbers_stand_for(names, worse)
  prove every steps: Steps {
    if steps.all.size > 0 and improves_to(written, SpecMap.of(worse), steps.all, better) {
      chains.beats(preferences.network, names.numbers(better), names.numbers(worse))
    }
  } by {
    steps_match_flips(preferences, names.numbers(worse), SpecMap.of(worse), steps.all, better)
  }
}

proof fn numbered_chain_is_chain(
  preferences: Preferences,
  worse: Configuration,
  steps: [Step],
  better: Configuration,
) {
  spec names = preferences.names

  require names.is_whole(worse),
    names.is_whole(better),
    leads_by_number(preferences, names.numbers(worse), steps, better)

  claim preferences.is_chain(worse, steps, better)

  numbers_stand_for(names, worse)
  steps_match_flips(preferences, names.numbers(worse), SpecMap.of(worse), steps, better)
}

// Whether each step has the numbers of the flip at its place.
spec fn are_steps_of(names: Names, steps: [Step], flips: [Flip]) -> Bool {
  steps.size == flips.size and every at, step in steps { names.flip(step) == flips[at] }
}

proof fn steps_have_those_flips(names: Names, steps: [Step], flips: [Flip]) {
  require are_steps_of(names, steps, flips)
  claim steps.filter_map(step => names.flip(step)) == flips
}

// If the steps are still a chain with another middle, then that middle's flips are improvements.
proof fn other_middle_is_legal(
  preferences: Preferences,
  worse: Configuration,
  steps: [Step],
  flips: [Flip],
  better: Configuration,
  first: Int,
  last: Int,
  middle: [Step],
  middle_flips: [Flip],
) {
  spec (names, network) = (preferences.names, preferences.network)

  require names.is_whole(worse), 0 <= first < last < steps.size
  require are_steps_of(names, steps, flips), are_steps_of(names, middle, middle_flips)

  spec (start, other) = (names.numbers(worse), steps[..first] + middle + steps[last + 1..])
  claim if improves_to(preferences.tables, SpecMap.of(worse), other, better) {
    chains.is_legal(network, chains.outcome(start, flips[..first]), middle_flips)
  }

  if improves_to(preferences.tables, SpecMap.of(worse), other, better) {
    (head, tail) = (flips[..first], flips[last + 1..])
    numbers_stand_for(names, worse)
    steps_match_flips(preferences, start, SpecMap.of(worse), other, better)
    steps_have_those_flips(names, other, head + middle_flips + tail)
    shortcuts.middle_is_legal(network, start, head, middle_flips, tail, names.numbers(better))
  }
}

proof fn spare_pair_has_shortcut(
  preferences: Preferences,
  worse: Configuration,
  steps: [Step],
  flips: [Flip],
  better: Configuration,
  first: Int,
  last: Int,
) {
  spec (names, network) = (preferences.names, preferences.network)

  require names.is_whole(worse), 0 <= first < last < steps.size, are_steps_of(names, steps, flips)
  require is_spare_pair(preferences.tables, SpecMap.of(worse), steps, better, first, last)

  spec before = chains.outcome(names.numbers(worse), flips[..first])
  claim shortcuts.is_pair(flips, first, last) and flips[first].option < network.nodes.size
  claim shortcuts.has_shortcut(network, before, flips[first..last + 1])

  step = Step { option: steps[first].option, from: steps[first].from, to: steps[last].to }
  flip = Flip { option: flips[first].option, from: flips[first].from, to: flips[last].to }
  (between, others) = (steps[first + 1..last], flips[first + 1..last])
  other_middle_is_legal(
    preferences,
    worse,
    steps,
    flips,
    better,
    first,
    last,
    [step] + between,
    [flip] + others,
  )
  other_middle_is_legal(
    preferences,
    worse,
    steps,
    flips,
    better,
    first,
    last,
    between + [step],
    others + [flip],
  )
  other_middle_is_legal(preferences, worse, steps, flips, better, first, last, between, others)
}

proof fn tight_chain_has_no_spare_step(
  preferences: Preferences,
  worse: Configuration,
  steps: [Step],
  flips: [Flip],
  better: Configuration,
) {
  spec (written, names, network) = (preferences.tables, preferences.names, preferences.network)

  require names.is_whole(worse), are_steps_of(names, steps, flips)
  require every option in 0..network.nodes.size {
    shortcuts.is_tight(network, names.numbers(worse), flips, option)
  }

  claim not meaning.has_spare_step(written, worse, steps, better)

  prove every last in 0..steps.size {
    every first in 0..last {
      not is_spare_pair(written, SpecMap.of(worse), steps, better, first, last)
    }
  } by {
    if is_spare_pair(written, SpecMap.of(worse), steps, better, first, last) {
      spare_pair_has_shortcut(preferences, worse, steps, flips, better, first, last)
      prove shortcuts.is_tight(network, names.numbers(worse), flips, flips[first].option)
    }
  }
}

proof fn positions_are_the_same(preferences: Preferences, step: Step, flip: Flip) {
  require preferences.names.flip(step) == flip
  claim preferences.table_positions.get(flip.option)
    == meaning.table_position(preferences.tables, step.option)
}

proof fn sorted_chain_is_in_order(
  preferences: Preferences,
  worse: Configuration,
  steps: [Step],
  flips: [Flip],
  better: Configuration,
) {
  spec (names, network, positions) =
    (preferences.names, preferences.network, preferences.table_positions)

  require names.is_whole(worse), are_steps_of(names, steps, flips)
  require listing.is_sorted_if_possible(network, positions, names.numbers(worse), flips)

  claim preferences.is_in_order_if_possible(worse, steps, better)

  prove every other: Steps {
    if is_permutation(other.all, steps)
        and meaning.is_in_table_order(preferences.tables, other.all)
        and preferences.is_chain(worse, other.all, better) {
      steps == other.all
    }
  } by {
    unknown = Flip { option: 0, from: 0, to: 0 }
    sorted = chains.Chain { flips: other.all.map(step => names.flip(step) else unknown) }
    prove flips == steps.map(step => names.flip(step) else unknown)
    permutation_map(other.all, steps, step => names.flip(step) else unknown)
    steps_have_those_flips(names, other.all, sorted.flips)
    numbers_stand_for(names, worse)
    steps_match_flips(preferences, names.numbers(worse), SpecMap.of(worse), other.all, better)
    chains.ends_at_outcome(network, names.numbers(worse), sorted.flips, names.numbers(better))
    prove every at, flip in sorted.flips {
      positions.get(flip.option) == meaning.table_position(preferences.tables, other.all[at].option)
    } by {
      positions_are_the_same(preferences, other.all[at], flip)
    }

    prove flips == sorted.flips
  }
}

proof fn rank_0_is_first_choice(preferences: Preferences, best: Configuration, table: Table) {
  spec (names, nodes) = (preferences.names, preferences.network.nodes)

  require names.is_whole(best), preferences.tables.has(table)

  spec setting = names.numbers(best)
  spec option = names.values_of.position(table.option) else 0
  claim (nodes[option].rank(setting, setting[option]) == 0) == has_first_choice(table, best)

  numbers_stand_for(names, best)
  node_follows_its_row(preferences, setting, SpecMap.of(best), table, option)
}

proof fn ranks_are_not_tied(
  preferences: Preferences,
  whole: Configuration,
  option: Int,
  a: Int,
  b: Int,
) {
  spec (names, nodes) = (preferences.names, preferences.network.nodes)

  require names.is_whole(whole), 0 <= option < nodes.size
  require 0 <= a < nodes[option].value_count, 0 <= b < nodes[option].value_count, a != b

  claim nodes[option].rank(names.numbers(whole), a) != nodes[option].rank(names.numbers(whole), b)

  numbers_stand_for(names, whole)
  name = names.values_of.key_at(option)
  if preferences.tables.first_where(table => table.option == name) is some(table) {
    node_follows_its_row(preferences, names.numbers(whole), SpecMap.of(whole), table, option)
  }
}

// Whether `best` has a value of rank 0 wherever it differs from `other`.
spec fn differs_by_first_choices(network: Network, best: [Int], other: [Int]) -> Bool {
  best.size == other.size == network.nodes.size and every option, node in network.nodes {
    best[option] == other[option] or node.rank(best, best[option]) == 0
  }
}

spec fn can_reach(written: [Table], now: SpecMap<Text, Text>, goal: Configuration) -> Bool {
  any steps: Steps { improves_to(written, now, steps.all, goal) }
}

// Taken in order, each option that differs can be improved straight to its value in `best`.
proof fn first_choices_are_reached(
  preferences: Preferences,
  best: Configuration,
  setting: [Int],
  now: SpecMap<Text, Text>,
  option: Int,
) {
  spec (written, names, network) = (preferences.tables, preferences.names, preferences.network)
  spec goal = names.numbers(best)

  require names.is_whole(best),
    stands_for(names, setting, now),
    differs_by_first_choices(network, goal, setting)
  require 0 <= option <= setting.size,
    every earlier in 0..option { setting[earlier] == goal[earlier] }
  decreases setting.size - option

  claim can_reach(written, now, best)

  if option == setting.size {
    // Nothing differs any more, so it takes no steps.
    only_numbers_stand_for(names, setting, now, best)
  } else if setting[option] == goal[option] {
    first_choices_are_reached(preferences, best, setting, now, option + 1)
  } else {
    numbers_stand_for(names, best)
    values = names.values_of.value_at(option)
    flip = Flip { option, from: setting[option], to: goal[option] }
    step = Step {
      option: names.values_of.key_at(option),
      from: values.key_at(flip.from),
      to: values.key_at(flip.to),
    }

    ordering.same_row(network, setting, goal, option)
    ranks_are_not_tied(preferences, best, option, flip.from, flip.to)
    step_matches_flip(preferences, setting, now, step)
    next = now.with_entry(step.option, step.to)
    first_choices_are_reached(preferences, best, chains.flipped(setting, flip), next, option + 1)
    prove every rest: Steps {
      if improves_to(written, next, rest.all, best) { can_reach(written, now, best) }
    } by {
      steps = Steps { all: [step] + rest.all }
      prove improves_to(written, now, steps.all, best)
    }
  }
}

proof fn first_choices_win(preferences: Preferences, best: Configuration, other: Configuration) {
  spec names = preferences.names

  require names.is_whole(best), names.is_whole(other), best != other
  require differs_by_first_choices(preferences.network, names.numbers(best), names.numbers(other))

  claim preferences.beats(best, other)

  numbers_stand_for(names, other)
  first_choices_are_reached(preferences, best, names.numbers(other), SpecMap.of(other), 0)
}
