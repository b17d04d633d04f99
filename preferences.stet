// Conditional preference tables, in which the best value of one option depends on others. They're
// also known as acyclic CP-nets.

pub module

import ./names { Names }
import ./network { Network }
import ./tables

pub type Table = tables.Table
pub type Row = tables.Row
pub type TableError = tables.TableError

// A set of tables that has passed its checks.
pub type Preferences { names: Names, network: Network }

// Takes one table for each option, in any order. It refuses tables that depend on each other in a
// circle, that lack a row, or that are otherwise malformed.
pub fn Preferences.new(option_tables: [Table]) -> Preferences fails TableError {
  (names, network) = tables.compile(option_tables)
  Preferences { names, network }
}
