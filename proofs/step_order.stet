// Shows that a chain's steps are in the order of the user's tables, if its flips are sorted.

part of preferences

proof fn positions_are_the_same(preferences: Preferences, step: Step, flip: Flip) {
  require preferences.names.flip(step) == flip
  claim preferences.table_positions.get(flip.option)
    == meaning.table_position(preferences.tables, step.option)
}

proof fn sorted_chain_is_in_order(
  preferences: Preferences,
  worse: Configuration,
  steps: [Step],
  flips: [Flip],
  better: Configuration,
) {
  spec (names, network, positions) =
    (preferences.names, preferences.network, preferences.table_positions)

  require names.is_whole(worse), are_steps_of(names, steps, flips)
  require listing.is_sorted_if_possible(network, positions, names.numbers(worse), flips)

  claim preferences.is_in_order_if_possible(worse, steps, better)

  prove every other: Steps {
    if is_permutation(other.all, steps)
        and meaning.is_in_table_order(preferences.tables, other.all)
        and preferences.is_chain(worse, other.all, better) {
      steps == other.all
    }
  } by {
    unknown = Flip { option: 0, from: 0, to: 0 }
    sorted = chains.Chain { flips: other.all.map(step => names.flip(step) else unknown) }
    prove flips == steps.map(step => names.flip(step) else unknown)
    permutation_map(other.all, steps, step => names.flip(step) else unknown)
    steps_have_those_flips(names, other.all, sorted.flips)
    numbers_stand_for(names, worse)
    steps_match_flips(preferences, names.numbers(worse), SpecMap.of(worse), other.all, better)
    chains.ends_at_outcome(network, names.numbers(worse), sorted.flips, names.numbers(better))
    prove every at, flip in sorted.flips {
      positions.get(flip.option) == meaning.table_position(preferences.tables, other.all[at].option)
    } by {
      positions_are_the_same(preferences, other.all[at], flip)
    }

    prove flips == sorted.flips
  }
}
