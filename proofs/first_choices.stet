// Shows that the tables' first choices beat every other configuration with the same fixed values.

part of preferences

proof fn rank_0_is_first_choice(preferences: Preferences, best: Configuration, table: Table) {
  spec (names, nodes) = (preferences.names, preferences.network.nodes)

  require names.is_whole(best), preferences.tables.has(table)

  spec setting = names.numbers(best)
  spec option = names.values_of.position(table.option) else 0
  claim (nodes[option].rank(setting, setting[option]) == 0) == has_first_choice(table, best)

  numbers_stand_for(names, best)
  node_follows_its_row(preferences, setting, SpecMap.of(best), table, option)
}

proof fn ranks_are_not_tied(
  preferences: Preferences,
  whole: Configuration,
  option: Int,
  a: Int,
  b: Int,
) {
  spec (names, nodes) = (preferences.names, preferences.network.nodes)

  require names.is_whole(whole), 0 <= option < nodes.size
  require 0 <= a < nodes[option].value_count, 0 <= b < nodes[option].value_count, a != b

  claim nodes[option].rank(names.numbers(whole), a) != nodes[option].rank(names.numbers(whole), b)

  numbers_stand_for(names, whole)
  name = names.values_of.key_at(option)
  if preferences.tables.first_where(table => table.option == name) is some(table) {
    node_follows_its_row(preferences, names.numbers(whole), SpecMap.of(whole), table, option)
  }
}

// Whether `best` has a value of rank 0 wherever it differs from `other`.
spec fn differs_by_first_choices(network: Network, best: [Int], other: [Int]) -> Bool {
  best.size == other.size == network.nodes.size and every option, node in network.nodes {
    best[option] == other[option] or node.rank(best, best[option]) == 0
  }
}

spec fn can_reach(written: [Table], now: SpecMap<Text, Text>, goal: Configuration) -> Bool {
  any steps: Steps { improves_to(written, now, steps.all, goal) }
}

// Taken in order, each option that differs can be improved straight to its value in `best`.
proof fn first_choices_are_reached(
  preferences: Preferences,
  best: Configuration,
  setting: [Int],
  now: SpecMap<Text, Text>,
  option: Int,
) {
  spec (written, names, network) = (preferences.tables, preferences.names, preferences.network)
  spec goal = names.numbers(best)

  require names.is_whole(best),
    stands_for(names, setting, now),
    differs_by_first_choices(network, goal, setting)
  require 0 <= option <= setting.size,
    every earlier in 0..option { setting[earlier] == goal[earlier] }
  decreases setting.size - option

  claim can_reach(written, now, best)

  if option == setting.size {
    // Nothing differs any more, so it takes no steps.
    only_numbers_stand_for(names, setting, now, best)
  } else if setting[option] == goal[option] {
    first_choices_are_reached(preferences, best, setting, now, option + 1)
  } else {
    numbers_stand_for(names, best)
    values = names.values_of.value_at(option)
    flip = Flip { option, from: setting[option], to: goal[option] }
    step = Step {
      option: names.values_of.key_at(option),
      from: values.key_at(flip.from),
      to: values.key_at(flip.to),
    }

    ordering.same_row(network, setting, goal, option)
    ranks_are_not_tied(preferences, best, option, flip.from, flip.to)
    step_matches_flip(preferences, setting, now, step)
    next = now.with_entry(step.option, step.to)
    first_choices_are_reached(preferences, best, chains.flipped(setting, flip), next, option + 1)
    prove every rest: Steps {
      if improves_to(written, next, rest.all, best) { can_reach(written, now, best) }
    } by {
      steps = Steps { all: [step] + rest.all }
      prove improves_to(written, now, steps.all, best)
    }
  }
}

proof fn first_choices_win(preferences: Preferences, best: Configuration, other: Configuration) {
  spec names = preferences.names

  require names.is_whole(best), names.is_whole(other), best != other
  require differs_by_first_choices(preferences.network, names.numbers(best), names.numbers(other))

  claim preferences.beats(best, other)

  numbers_stand_for(names, other)
  first_choices_are_reached(preferences, best, names.numbers(other), SpecMap.of(other), 0)
}
