// Shows that a chain has no spare step, if its flips have no shortcut.

part of preferences

// If the steps are still a chain with another middle, then that middle's flips are improvements.
proof fn other_middle_is_legal(
  preferences: Preferences,
  worse: Configuration,
  steps: [Step],
  flips: [Flip],
  better: Configuration,
  first: Int,
  last: Int,
  middle: [Step],
  middle_flips: [Flip],
) {
  spec (names, network) = (preferences.names, preferences.network)

  require names.is_whole(worse), 0 <= first < last < steps.size
  require are_steps_of(names, steps, flips), are_steps_of(names, middle, middle_flips)

  spec (start, other) = (names.numbers(worse), steps[..first] + middle + steps[last + 1..])
  claim if improves_to(preferences.tables, SpecMap.of(worse), other, better) {
    chains.is_legal(network, chains.outcome(start, flips[..first]), middle_flips)
  }

  if improves_to(preferences.tables, SpecMap.of(worse), other, better) {
    (head, tail) = (flips[..first], flips[last + 1..])
    numbers_stand_for(names, worse)
    steps_match_flips(preferences, start, SpecMap.of(worse), other, better)
    steps_have_those_flips(names, other, head + middle_flips + tail)
    shortcuts.middle_is_legal(network, start, head, middle_flips, tail, names.numbers(better))
  }
}

proof fn spare_pair_has_shortcut(
  preferences: Preferences,
  worse: Configuration,
  steps: [Step],
  flips: [Flip],
  better: Configuration,
  first: Int,
  last: Int,
) {
  spec (names, network) = (preferences.names, preferences.network)

  require names.is_whole(worse), 0 <= first < last < steps.size, are_steps_of(names, steps, flips)
  require is_spare_pair(preferences.tables, SpecMap.of(worse), steps, better, first, last)

  spec before = chains.outcome(names.numbers(worse), flips[..first])
  claim shortcuts.is_pair(flips, first, last) and flips[first].option < network.nodes.size
  claim shortcuts.has_shortcut(network, before, flips[first..last + 1])

  step = Step { option: steps[first].option, from: steps[first].from, to: steps[last].to }
  flip = Flip { option: flips[first].option, from: flips[first].from, to: flips[last].to }
  (between, others) = (steps[first + 1..last], flips[first + 1..last])
  other_middle_is_legal(
    preferences,
    worse,
    steps,
    flips,
    better,
    first,
    last,
    [step] + between,
    [flip] + others,
  )
  other_middle_is_legal(
    preferences,
    worse,
    steps,
    flips,
    better,
    first,
    last,
    between + [step],
    others + [flip],
  )
  other_middle_is_legal(preferences, worse, steps, flips, better, first, last, between, others)
}

proof fn tight_chain_has_no_spare_step(
  preferences: Preferences,
  worse: Configuration,
  steps: [Step],
  flips: [Flip],
  better: Configuration,
) {
  spec (written, names, network) = (preferences.tables, preferences.names, preferences.network)

  require names.is_whole(worse), are_steps_of(names, steps, flips)
  require every option in 0..network.nodes.size {
    shortcuts.is_tight(network, names.numbers(worse), flips, option)
  }

  claim not meaning.has_spare_step(written, worse, steps, better)

  prove every last in 0..steps.size {
    every first in 0..last {
      not is_spare_pair(written, SpecMap.of(worse), steps, better, first, last)
    }
  } by {
    if is_spare_pair(written, SpecMap.of(worse), steps, better, first, last) {
      spare_pair_has_shortcut(preferences, worse, steps, flips, better, first, last)
      prove shortcuts.is_tight(network, names.numbers(worse), flips, flips[first].option)
    }
  }
}
