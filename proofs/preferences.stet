// Shows that the numbered tables and the user's own allow the same chains.

part of preferences

// Whether the setting has the numbers of just the values in `now`.
spec fn stands_for(names: Names, setting: [Int], now: SpecMap<Text, Text>) -> Bool {
  setting.size == names.values_of.size
    and (every option, value in setting { 0 <= value < names.values_of.value_at(option).size })
    and every name: Text { now.get(name) == names.value_name(setting, name) }
}

proof fn names_are_the_same(preferences: Preferences, configuration: Configuration) {
  spec (written, names) = (preferences.tables, preferences.names)
  claim meaning.is_known(written, configuration) == names.knows(configuration)
  claim meaning.is_whole(written, configuration) == names.is_whole(configuration)
  claim every error: ConfigurationError {
    error is :forbidden(_)
      or has_problem(written, preferences.forbidden, configuration, error)
        == names.has_problem(configuration, error)
  }
}

proof fn sets_have_the_values(preferences: Preferences) {
  spec (written, names) = (preferences.tables, preferences.names)
  claim every table in written {
    names.values_of.get(table.option) is some(values)
      and are_values_of(written, table.option, values)
  }
}

proof fn numbers_stand_for(names: Names, whole: Configuration) {
  require names.is_whole(whole)
  claim stands_for(names, names.numbers(whole), SpecMap.of(whole))
}

proof fn only_numbers_stand_for(
  names: Names,
  setting: [Int],
  now: SpecMap<Text, Text>,
  goal: Configuration,
) {
  require stands_for(names, setting, now)
  claim if now == SpecMap.of(goal) { setting == names.numbers(goal) }
  claim if names.is_whole(goal) and setting == names.numbers(goal) { now == SpecMap.of(goal) }
}

// Some row applies, and the node has the ranking of any that does.
proof fn node_follows_its_row(
  preferences: Preferences,
  setting: [Int],
  now: SpecMap<Text, Text>,
  table: Table,
  option: Int,
) {
  spec (written, names) = (preferences.tables, preferences.names)

  require stands_for(names, setting, now),
    written.has(table),
    names.values_of.position(table.option) == option

  claim any row in table.rows { applies(table, row, now) }
  claim every row in table.rows {
    if applies(table, row, now) {
      is_ranking(table, row.ranking)
        and has_ranking(
          preferences.network.nodes[option],
          setting,
          names.values_of.value_at(option),
          row.ranking,
        )
    }
  } by {
    selected = Setting { values: setting }
    prove selects(names, selected.values, table, row)
  }

  sets_have_the_values(preferences)
  when = table.depends_on.map(other => now.get(other) else "")
  prove every at, other in table.depends_on {
    now.get(other) == when[at] and has_value(written, other, when[at])
  }

  prove is_context(written, table, when)
  prove has_row(table, when)
}

proof fn ranks_follow_the_ranking(
  table: Table,
  values: Set<Text>,
  node: Node,
  setting: [Int],
  ranking: [Text],
  step: Step,
) {
  require is_set_of(table.values, values),
    is_ranking(table, ranking),
    has_ranking(node, setting, values, ranking)
  claim prefers(ranking, step.to, step.from)
    == (values.position(step.to) is some(to)
      and values.position(step.from) is some(from)
      and node.rank(setting, to) < node.rank(setting, from))
}

proof fn step_matches_flip(
  preferences: Preferences,
  setting: [Int],
  now: SpecMap<Text, Text>,
  step: Step,
) {
  spec (written, names, network) = (preferences.tables, preferences.names, preferences.network)

  require stands_for(names, setting, now)

  claim is_improvement(written, now, step)
    == (names.flip(step) is some(flip) and chains.improves(network, setting, flip))

  if written.first_where(table => table.option == step.option) is some(table) {
    option = names.values_of.position(step.option) else 0
    values = names.values_of.value_at(option)
    node_follows_its_row(preferences, setting, now, table, option)
    prove every row in table.rows {
      if applies(table, row, now) {
        prefers(row.ranking, step.to, step.from)
          == (values.position(step.to) is some(to)
            and values.position(step.from) is some(from)
            and network.nodes[option].rank(setting, to) < network.nodes[option].rank(setting, from))
      }
    } by {
      ranks_follow_the_ranking(table, values, network.nodes[option], setting, row.ranking, step)
    }
  }
}

proof fn flip_stands_for_step(
  names: Names,
  setting: [Int],
  now: SpecMap<Text, Text>,
  step: Step,
  flip: Flip,
) {
  require stands_for(names, setting, now), names.flip(step) == flip
  claim stands_for(names, chains.flipped(setting, flip), now.with_entry(step.option, step.to))
}

// Whether the steps have numbers, which lead from the setting to the goal's.
spec fn leads_by_number(
  preferences: Preferences,
  setting: [Int],
  steps: [Step],
  goal: Configuration,
) -> Bool {
  flips = steps.filter_map(step => preferences.names.flip(step))
  flips.size == steps.size
    and chains.leads(preferences.network, setting, flips, preferences.names.numbers(goal))
}

proof fn steps_match_flips(
  preferences: Preferences,
  setting: [Int],
  now: SpecMap<Text, Text>,
  steps: [Step],
  goal: Configuration,
) {
  spec (written, names) = (preferences.tables, preferences.names)

  require stands_for(names, setting, now)
  decreases steps.size

  claim if improves_to(written, now, steps, goal) {
    leads_by_number(preferences, setting, steps, goal)
  }

  claim if names.is_whole(goal) and leads_by_number(preferences, setting, steps, goal) {
    improves_to(written, now, steps, goal)
  }

  if steps.first() is some(step) {
    step_matches_flip(preferences, setting, now, step)
    if names.flip(step) is some(flip) {
      flip_stands_for_step(names, setting, now, step, flip)
      prove steps.filter_map(each => names.flip(each))
        == [flip] + steps[1..].filter_map(each => names.flip(each))
      steps_match_flips(
        preferences,
        chains.flipped(setting, flip),
        now.with_entry(step.option, step.to),
        steps[1..],
        goal,
      )
    } else {
      prove steps.filter_map(each => names.flip(each))
        == steps[1..].filter_map(each => names.flip(each))
      prove not leads_by_number(preferences, setting, steps, goal)
    }
  } else {
    only_numbers_stand_for(names, setting, now, goal)
  }
}

// So where the numbered tables allow no chain, the user's don't either.
proof fn numbers_beat_too(preferences: Preferences, better: Configuration, worse: Configuration) {
  spec (written, names) = (preferences.tables, preferences.names)

  require names.is_whole(worse)

  claim if preferences.beats(better, worse) {
    chains.beats(preferences.network, names.numbers(better), names.numbers(worse))
  }

  numbers_stand_for(names, worse)
  prove every steps: Steps {
    if steps.all.size > 0 and improves_to(written, SpecMap.of(worse), steps.all, better) {
      chains.beats(preferences.network, names.numbers(better), names.numbers(worse))
    }
  } by {
    steps_match_flips(preferences, names.numbers(worse), SpecMap.of(worse), steps.all, better)
  }
}

proof fn numbered_chain_is_chain(
  preferences: Preferences,
  worse: Configuration,
  steps: [Step],
  better: Configuration,
) {
  spec names = preferences.names

  require names.is_whole(worse),
    names.is_whole(better),
    leads_by_number(preferences, names.numbers(worse), steps, better)

  claim preferences.is_chain(worse, steps, better)

  numbers_stand_for(names, worse)
  steps_match_flips(preferences, names.numbers(worse), SpecMap.of(worse), steps, better)
}

// Whether each step has the numbers of the flip at its place.
spec fn are_steps_of(names: Names, steps: [Step], flips: [Flip]) -> Bool {
  steps.size == flips.size and every at, step in steps { names.flip(step) == flips[at] }
}

proof fn steps_have_those_flips(names: Names, steps: [Step], flips: [Flip]) {
  require are_steps_of(names, steps, flips)
  claim steps.filter_map(step => names.flip(step)) == flips
}
