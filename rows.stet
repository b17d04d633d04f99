// Checks one table's rows, and turns them into ranks.

part proofs/rows

import ./layout { Context, Gap, context_count, has_every_context, is_in_range, row_number }
import ./tables { Row, Table, TableError }
import ./validity {
  has_repeat, has_row, has_valid_rows, has_value, is_context, is_fault_of, is_ranking,
}
import ./words { is_set_of, numbered }

// Returns the rows' ranks as a Node holds them. `all` is the list that the table is in.
pub fn ranks_in_order(
  table: Table,
  values: Set<Text>,
  parent_values: [Set<Text>],
  all: ProofOnly<List<Table>>,
) -> List<Size> fails TableError {
  proved require is_set_of(table.values, values), are_parent_values(all, table, parent_values)
  claim if succeeds { has_valid_rows(all, table) }
  claim if succeeds { result.size == context_count(parent_values, 0) * values.size }
  claim if succeeds {
    every rank in result { rank < values.size }
  }

  claim if succeeds { has_ranks_of(table, values, parent_values, result) }
  claim if fails error { is_fault_of(all, table, error) }

  rows = by_context(table, values, parent_values, all)
  ranks = layout.end_to_end(rows, parent_values, values.size) catch Gap { context } {
    when = List.filled_by(context.size, at => copy parent_values[at].key_at(context[at]))
    prove is_numbered(parent_values, when, context)
    prove every at, row in table.rows { row.when != when } by {
      numbering_is_exact(parent_values, row.when, rows.key_at(at), when, context)
    }

    fail :missing_row(table.option, when)
  }

  prove every when: List<Text> {
    if is_context(all, table, when) { has_row(table, when) }
  } by {
    context_has_row(all, table, values, parent_values, rows, when)
  }

  prove every context: Context {
    every at, row in table.rows {
      if is_numbered(parent_values, row.when, context.values) { context.values == rows.key_at(at) }
    }
  }

  ranks
}

fn by_context(
  table: Table,
  values: Set<Text>,
  parent_values: [Set<Text>],
  all: ProofOnly<List<Table>>,
) -> Map<List<Size>, List<Size>> fails TableError {
  proved require is_set_of(table.values, values), are_parent_values(all, table, parent_values)
  claim if succeeds { are_entries(table.rows, values, parent_values, result) }
  claim if succeeds { table.rows.all_distinct(row => row.when) }
  claim if succeeds {
    every row in table.rows {
      is_context(all, table, row.when) and is_ranking(table, row.ranking)
    }
  }

  claim if fails error { is_fault_of(all, table, error) }

  var rows = Map<List<Size>, List<Size>>()
  for at, row in table.rows {
    invariant are_entries(table.rows[..at], values, parent_values, rows)
    invariant table.rows[..at].all_distinct(done => done.when)

    context = context_of(row, parent_values) else fail :bad_condition(table.option, row.when)
    prove every done in 0..at {
      (table.rows[done].when == row.when) == (rows.key_at(done) == context)
    }

    if rows.has(context) { fail :repeated_row(table.option, row.when) }
    proof rankings_have_the_same_size(table, row.ranking)
    rows[context] = ranks_of(row, values) else fail :bad_ranking(table.option, row.when)
  }

  rows
}

fn context_of(row: Row, parent_values: [Set<Text>]) -> List<Size>? {
  claim if result is some(context) {
    is_numbered(parent_values, row.when, context)
  } else {
    row.when.size != parent_values.size
      or any at, value in row.when { not parent_values[at].has(value) }
  }

  if row.when.size != parent_values.size { return none }
  var context = List<Size>()
  for at, value in row.when { context.push(try parent_values[at].position(value)) }
  context
}

// Returns each value's place in the row's ranking, if that has every value exactly once.
fn ranks_of(row: Row, values: Set<Text>) -> List<Size>? {
  claim (result is not none)
    == (row.ranking.size == values.size
      and not has_repeat(row.ranking)
      and every value in values { row.ranking.has(value) })
  claim if result is some(ranks) { are_places(row.ranking, values, ranks) }

  if row.ranking.size != values.size { return none }
  ranking = numbered(row.ranking) catch _ { return none }
  var ranks = List<Size>()
  for value in values { ranks.push(try ranking.position(value)) }
  ranks
}

pub spec fn are_parent_values(tables: [Table], table: Table, parent_values: [Set<Text>]) -> Bool {
  parent_values.size == table.depends_on.size
    and every at, values in parent_values { are_values_of(tables, table.depends_on[at], values) }
}

pub spec fn are_values_of(tables: [Table], option: Text, values: Set<Text>) -> Bool {
  values.size > 0 and every value: Text { values.has(value) == has_value(tables, option, value) }
}

// Whether each row's ranks are where its context leads.
pub spec fn has_ranks_of(
  table: Table,
  values: Set<Text>,
  parent_values: [Set<Text>],
  ranks: [Size],
) -> Bool {
  every context: Context {
    every row in table.rows {
      if is_numbered(parent_values, row.when, context.values) {
        every value in 0..values.size {
          is_place(
            row.ranking,
            values.key_at(value),
            ranks.get(row_number(parent_values, context.values, 0) * values.size + value) else -1,
          )
        }
      }
    }
  }
}

// Whether `context` has the numbers of the values in `when`.
pub spec fn is_numbered(parent_values: [Set<Text>], when: [Text], context: [Int]) -> Bool {
  is_in_range(parent_values, context)
    and when.size == context.size
    and every at, value in context { parent_values[at].key_at(value) == when[at] }
}

pub spec fn is_place(ranking: [Text], value: Text, rank: Int) -> Bool {
  0 <= rank < ranking.size and ranking[rank] == value
}
