// Conditional preference tables, in which the best value of one option depends on others. They're
// also known as acyclic CP-nets.

pub module

part proofs/preferences, proofs/spare_steps, proofs/step_order, proofs/first_choices
part proofs/forbidding

import ./chains { Flip }
import ./combinations { Pattern, are_patterns_of }
import ./completing
import ./listing
import ./meaning {
  Steps, applies, has_first_choice, has_problem, is_spare_pair, improves_to, is_improvement,
  is_first_match, is_known, is_whole, matches_none, prefers,
}
import ./names as naming { Names }
import ./network { Network, Node, Setting }
import ./no_completion
import ./ordering
import ./requests { Request }
import ./rows { are_values_of }
import ./search
import ./shortcuts
import ./tables { are_compiled, are_positions, has_ranking, is_order_of_turns, selects }
import ./validity {
  are_valid, are_well_formed, has_fault, has_row, has_value, is_context, is_first_malformed,
  is_ranking,
}
import ./words { is_set_of }

pub type Table = tables.Table
pub type Row = tables.Row
pub type TableError = tables.TableError
pub type OneOf = combinations.OneOf
pub type Combination = combinations.Combination
pub type CombinationError = combinations.CombinationError
pub type BadCombination = combinations.BadCombination
pub type Configuration = naming.Configuration
pub type ConfigurationError = naming.ConfigurationError
pub type NoCompletion = no_completion.NoCompletion
pub type Step = naming.Step

pub const default_budget = 10_000

// How one configuration compares with another. A chain always starts from the worse of the two.
pub type Comparison =
  | same
  | better(chain: List<Step>)
  | worse(chain: List<Step>)
  // There's no chain in either direction, so a larger budget wouldn't help.
  | incomparable
  // The budget ran out first.
  | undecided

// The first candidate that isn't whole, or is forbidden. Positions start at 0.
pub data BadCandidate { position: Int, problem: ConfigurationError }

BadCandidate is Shown {
  fn text(self) -> Text { "the candidate at position {@position}: {@problem}" }
}

// Tables and forbidden combinations that have passed their checks. `tables` and `forbidden` hold
// them as the user wrote them, for the claims alone.
pub type Preferences {
  names: Names,
  network: Network,
  // The position of each option's table, in the list that the user gave.
  table_positions: List<Size>,
  patterns: List<Pattern>,
  tables: ProofOnly<List<Table>>,
  forbidden: ProofOnly<List<Combination>>,
}
  where names.values_of.size == network.nodes.size == table_positions.size,
    every option, node in network.nodes {
      node.value_count == names.values_of.value_at(option).size
    }
  claim are_valid(@tables) and are_compiled(@tables, @names, @network.nodes)
  claim are_positions(@tables, @names.values_of.keys(), @table_positions)
  claim is_order_of_turns(@tables, @table_positions)
  claim are_patterns_of(@forbidden, @names, @patterns)

// Takes one table for each option, in any order. It refuses tables that depend on each other in a
// circle, that lack a row, or that are otherwise malformed, and then malformed combinations.
pub fn Preferences.new(option_tables: [Table], forbidden: [Combination] = []) -> Preferences
    fails TableError | BadCombination {
  claim succeeds == (are_valid(option_tables) and are_well_formed(option_tables, forbidden))
  claim (fails TableError(_)) == not are_valid(option_tables)
  claim if succeeds {
    result.tables == option_tables and result.forbidden == forbidden
  }

  claim if fails TableError(error) { has_fault(option_tables, error) }
  claim if fails BadCombination(bad) { is_first_malformed(option_tables, forbidden, bad) }
  claim terminates
  claim never panics

  (names, network, table_positions) = tables.compile(option_tables)
  patterns = combinations.compile(forbidden, names, proof_only(option_tables))
  Preferences {
    names,
    network,
    table_positions,
    patterns,
    tables: proof_only(option_tables),
    forbidden: proof_only(forbidden),
  }
}

// Of the allowed configurations that keep the values in `fixed`, returns the one that `order` puts
// first. It backs out of at most `budget` dead ends, and never settles for a second best. A
// budget below 0 is treated as 0.
pub fn Preferences.complete(
  self,
  fixed: Configuration,
  budget: Int = default_budget,
) -> Configuration fails ConfigurationError | NoCompletion {
  claim (fails ConfigurationError(_)) == not is_known(@tables, fixed)
  claim if fails ConfigurationError(error) {
    has_problem(@tables, @forbidden, fixed, error)
      and error is :unknown_option(_) | :unknown_value(_, _)
  }

  claim if succeeds { @allows(result) and keeps(result, fixed) }
  claim if succeeds {
    every other: Configuration {
      if @allows(other) and keeps(other, fixed) { not @beats(other, result) }
    }
  }

  claim if succeeds {
    every other: Configuration {
      if @allows(other) and keeps(other, fixed) and other != result { @goes_before(result, other) }
    }
  }

  claim if fails :impossible(positions) { @rules_out(fixed, positions) }
  claim every position in 0..@forbidden.size {
    if is_known(@tables, fixed) and is_first_match(fixed, @forbidden, position) {
      fails :impossible(positions) and positions == [position]
    }
  }

  // If the tables' first choices are allowed, the combinations and the budget change nothing.
  claim every ideal: Configuration {
    if @is_ideal(ideal, fixed) and @allows(ideal) { succeeds and result == ideal }
  }

  claim if succeeds and @is_ideal(result, fixed) { @beats_the_rest(result, fixed) }
  claim completing.Completer.back_out.calls.size <= max(budget, 0)
  claim if fails :undecided { completing.Completer.back_out.calls.size == max(budget, 0) }
  claim terminates
  claim never panics

  proof names_are_the_same(self, fixed)
  choices = @names.choices(fixed)
  request = Request { network: @network, patterns: @patterns, fixed: choices }
  proof request_means_the_same(self, fixed, request)

  var setting = @network.complete(choices)
  proof first_choices_are_the_ideal(self, fixed, request, setting)
  if combinations.first_match(@patterns, setting) is not none {
    setting = completing.best_allowed(request, setting, max(budget, 0))
  }

  best = @names.configuration(setting)
  proof best_setting_is_best(self, fixed, request, best)
  best
}

// Returns the candidates so that none comes after one that it beats. That takes no search, but a
// candidate needn't beat those that follow it, since two can be incomparable.
pub fn Preferences.order(self, candidates: [Configuration]) -> List<Configuration>
    fails BadCandidate {
  claim succeeds == every candidate in candidates { @allows(candidate) }
  claim if fails bad { @is_first_bad(candidates, bad) }
  claim if succeeds { is_permutation(result, candidates) }
  claim if succeeds {
    every later in 0..result.size {
      every earlier in 0..later { not @beats(result[later], result[earlier]) }
    }
  }

  claim if succeeds {
    every later in 0..result.size {
      every earlier in 0..later { not @goes_before(result[later], result[earlier]) }
    }
  }

  claim terminates
  claim never panics

  @order_positions(candidates).map(position => candidates[position])
}

// Like `order`, but returns each candidate's position in `candidates`, for a caller that keeps
// other data about them.
pub fn Preferences.order_positions(self, candidates: [Configuration]) -> List<Int>
    fails BadCandidate {
  claim succeeds == every candidate in candidates { @allows(candidate) }
  claim if fails bad { @is_first_bad(candidates, bad) }
  claim if succeeds { is_permutation(result, range_list(0, candidates.size)) }
  claim if succeeds {
    every later in 0..result.size {
      every earlier in 0..later {
        not @beats(candidates[result[later]], candidates[result[earlier]])
      }
    }
  }

  claim if succeeds {
    every later in 0..result.size {
      every earlier in 0..later {
        not @goes_before(candidates[result[later]], candidates[result[earlier]])
      }
    }
  }

  claim terminates
  claim never panics

  var settings = List<List<Size>>()
  for position, candidate in candidates {
    invariant settings.size == position
    invariant every done in 0..position {
      @allows(candidates[done])
        and @names.is_whole(candidates[done])
        and settings[done] == @names.numbers(candidates[done])
    }

    settings.push(@allowed_setting(candidate) catch problem {
      fail BadCandidate { position, problem }
    })
  }

  prove every a in 0..candidates.size {
    every b in 0..candidates.size {
      if @beats(candidates[a], candidates[b]) { chains.beats(@network, settings[a], settings[b]) }
    }
  } by {
    numbers_beat_too(self, candidates[a], candidates[b])
  }

  ordering.best_first(@network, settings)
}

// Says whether `first` is better or worse than `second`. The search tries at most `budget` single
// improvements, including those that it takes back. The chain has no spare step, but it needn't be
// the shortest, and it may pass through forbidden configurations. Its steps are in the order of
// their tables, unless it would then be no chain, or have a spare step. A budget below 0 is treated
// as 0.
pub fn Preferences.compare(
  self,
  first: Configuration,
  second: Configuration,
  budget: Int = default_budget,
) -> Comparison fails ConfigurationError {
  claim succeeds == (@allows(first) and @allows(second))
  claim if fails error {
    has_problem(@tables, @forbidden, first, error)
      or has_problem(@tables, @forbidden, second, error)
  }

  claim if succeeds { (result is :same) == (first == second) }
  claim if succeeds {
    match result {
      :better(chain) => @is_chain(second, chain, first) and 1 <= chain.size <= budget
      :worse(chain) => @is_chain(first, chain, second) and 1 <= chain.size <= budget
      :incomparable => not @beats(first, second) and not @beats(second, first)
      :same | :undecided => true
    }
  }

  claim if succeeds {
    match result {
      :better(chain) => not meaning.has_spare_step(@tables, second, chain, first)
      :worse(chain) => not meaning.has_spare_step(@tables, first, chain, second)
      :same | :incomparable | :undecided => true
    }
  }

  claim if succeeds {
    match result {
      :better(chain) => @is_in_order_if_possible(second, chain, first)
      :worse(chain) => @is_in_order_if_possible(first, chain, second)
      :same | :incomparable | :undecided => true
    }
  }

  claim search.make_flip.calls.size <= max(budget, 0)
  claim if succeeds and result is :undecided { search.make_flip.calls.size == max(budget, 0) }
  claim terminates
  claim never panics

  (a, b) = (@allowed_setting(first), @allowed_setting(second))
  if first == second { return :same }
  proof {
    naming.numbers_tell_apart(@names, first, second)
    numbers_beat_too(self, first, second)
    numbers_beat_too(self, second, first)
  }

  is_first_ahead = ordering.comes_first(@network, a, b)
  (start, goal) = if is_first_ahead { (b, a) } else { (a, b) }
  match search.find_chain(@network, start, goal, max(budget, 0)) {
    :found(found) => {
      proof chains.ends_at_outcome(@network, start, found, goal)
      short = shortcuts.shortened(@network, start, found)
      proof chains.ends_at_outcome(@network, start, short, goal)
      flips = listing.in_table_order(@network, @table_positions, start, short)
      proof chains.stays_in_range(@network, start, flips, goal)
      chain = flips.map(flip => @names.step(flip))
      prove chain.filter_map(step => @names.flip(step)) == flips
      proof if is_first_ahead {
        numbered_chain_is_chain(self, second, chain, first)
        tight_chain_has_no_spare_step(self, second, chain, flips, first)
        sorted_chain_is_in_order(self, second, chain, flips, first)
      } else {
        numbered_chain_is_chain(self, first, chain, second)
        tight_chain_has_no_spare_step(self, first, chain, flips, second)
        sorted_chain_is_in_order(self, first, chain, flips, second)
      }

      if is_first_ahead { :better(chain) } else { :worse(chain) }
    }
    :no_chain => :incomparable
    :out_of_budget => :undecided
  }
}

fn Preferences.allowed_setting(self, whole: Configuration) -> List<Size> fails ConfigurationError {
  claim succeeds == @allows(whole)
  claim if succeeds { @names.is_whole(whole) and result == @names.numbers(whole) }
  claim if fails error { has_problem(@tables, @forbidden, whole, error) }

  proof names_are_the_same(self, whole)
  setting = @names.setting(whole)
  proof matches_are_the_same(self, whole)
  if combinations.first_match(@patterns, setting) is some(position) { fail :forbidden(position) }
  setting
}

// Whether the configuration is whole, and matches no forbidden combination.
pub spec fn Preferences.allows(self, configuration: Configuration) -> Bool {
  is_whole(@tables, configuration) and matches_none(configuration, @forbidden)
}

// Whether the configuration keeps the fixed values, and has its table's first choice for the rest.
pub spec fn Preferences.is_ideal(self, configuration: Configuration, fixed: Configuration) -> Bool {
  is_whole(@tables, configuration) and keeps(configuration, fixed) and every table in @tables {
    fixed.has(table.option) or has_first_choice(table, configuration)
  }
}

// Whether the positions rise, each combination there can match, and every whole configuration with
// the fixed values matches one of them.
pub spec fn Preferences.rules_out(self, fixed: Configuration, positions: [Int]) -> Bool {
  (every at in 1..positions.size { positions[at - 1] < positions[at] })
    and (every position in positions {
      0 <= position < @forbidden.size and meaning.can_match(fixed, @forbidden[position])
    })
    and every whole: Configuration {
      if is_whole(@tables, whole) and keeps(whole, fixed) {
        any position in positions { meaning.matches(whole, @forbidden[position]) }
      }
    }
}

// Whether it beats every other whole configuration with the fixed values, and none beats it.
pub spec fn Preferences.beats_the_rest(self, best: Configuration, fixed: Configuration) -> Bool {
  every other: Configuration {
    if keeps(other, fixed) {
      not @beats(other, best)
        and (other == best or not is_whole(@tables, other) or @beats(best, other))
    }
  }
}

// Whether `first` has the preferred value at the first option on which the two differ. The options
// are taken as `new` numbered them, which `is_order_of_turns` describes.
pub spec fn Preferences.goes_before(self, first: Configuration, second: Configuration) -> Bool {
  ordering.precedes(@network, @names.numbers(first), @names.numbers(second))
}

// Whether the steps lead from `worse` to `better`, and each one is a single improvement.
pub spec fn Preferences.is_chain(
  self,
  worse: Configuration,
  steps: [Step],
  better: Configuration,
) -> Bool {
  improves_to(@tables, SpecMap.of(worse), steps, better)
}

// Whether the steps are in the order of their tables, if they'd be a chain in that order.
pub spec fn Preferences.is_in_order_if_possible(
  self,
  worse: Configuration,
  steps: [Step],
  better: Configuration,
) -> Bool {
  every other: Steps {
    if is_permutation(other.all, steps)
        and meaning.is_in_table_order(@tables, other.all)
        and @is_chain(worse, other.all, better) {
      steps == other.all
    }
  }
}

// Whether a chain of one or more single improvements leads from `worse` to `better`.
pub spec fn Preferences.beats(self, better: Configuration, worse: Configuration) -> Bool {
  meaning.beats(@tables, better, worse)
}

pub spec fn Preferences.is_first_bad(self, candidates: [Configuration], bad: BadCandidate) -> Bool {
  candidates.get(bad.position) is some(candidate)
    and has_problem(@tables, @forbidden, candidate, bad.problem)
    and every earlier in 0..bad.position { @allows(candidates[earlier]) }
}

pub spec fn keeps(configuration: Configuration, fixed: Configuration) -> Bool {
  every option, value in fixed { configuration.get(option) == value }
}
