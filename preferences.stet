// Conditional preference tables, in which the best value of one option depends on others. They're
// also known as acyclic CP-nets.

pub module

import ./names as naming { Names }
import ./network { Network }
import ./tables

pub type Table = tables.Table
pub type Row = tables.Row
pub type TableError = tables.TableError
pub type Configuration = naming.Configuration
pub type ConfigurationError = naming.ConfigurationError

// A set of tables that has passed its checks.
pub type Preferences { names: Names, network: Network }

// Takes one table for each option, in any order. It refuses tables that depend on each other in a
// circle, that lack a row, or that are otherwise malformed.
pub fn Preferences.new(option_tables: [Table]) -> Preferences fails TableError {
  (names, network) = tables.compile(option_tables)
  Preferences { names, network }
}

// Keeps the values in `fixed`, and gives every other option the value that its table ranks first.
// The result beats every other configuration that has those fixed values.
pub fn Preferences.complete(self, fixed: Configuration) -> Configuration fails ConfigurationError {
  claim succeeds == @names.knows(fixed)
  claim if succeeds {
    every option, value in fixed { result.get(option) == value }
  }

  claim if succeeds {
    every option, _ in @names.values_of { result.has(option) }
  }

  @names.configuration(@network.complete(@names.choices(fixed)))
}
