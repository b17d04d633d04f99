// Which tables and combinations are valid, and what each refusal means. It's written by name, from
// the spec, and uses nothing that the code works out.

import ./combinations { BadCombination, Combination, CombinationError, OneOf }
import ./tables { Table, TableError }

// Whether the tables are well formed, and have no circle and no missing row.
pub spec fn are_valid(tables: [Table]) -> Bool {
  are_linked(tables)
    and not has_circle(tables)
    and every table in tables { is_valid(tables, table) }
}

// Whether each option has one table, and each table names its dependencies once.
pub spec fn are_linked(tables: [Table]) -> Bool {
  tables.all_distinct(table => table.option) and every table in tables {
    not has_repeat(table.depends_on)
      and every other in table.depends_on { has_table(tables, other) }
  }
}

pub spec fn is_valid(tables: [Table], table: Table) -> Bool {
  table.values.size > 0 and not has_repeat(table.values) and has_valid_rows(tables, table)
}

// Whether there's just one row for each context, and each ranks all of the values.
pub spec fn has_valid_rows(tables: [Table], table: Table) -> Bool {
  (every row in table.rows {
    is_context(tables, table, row.when) and is_ranking(table, row.ranking)
  })
    and table.rows.all_distinct(row => row.when)
    and every when: List<Text> {
      if is_context(tables, table, when) { has_row(table, when) }
    }
}

// Whether the tables really have the fault that the error describes.
pub spec fn has_fault(tables: [Table], error: TableError) -> Bool {
  match error {
    :repeated_option(option) => any later, table in tables {
      table.option == option and has_table(tables[..later], option)
    }
    :circular(options) => is_circle(tables, options)
    else => any table in tables { is_fault_of(tables, table, error) }
  }
}

pub spec fn is_fault_of(tables: [Table], table: Table, error: TableError) -> Bool {
  match error {
    :no_values(option) => option == table.option and table.values.size == 0
    :repeated_value(option, value) => option == table.option and is_repeated(table.values, value)
    :unknown_dependency(option, other) =>
      option == table.option and table.depends_on.has(other) and not has_table(tables, other)
    :repeated_dependency(option, other) =>
      option == table.option and is_repeated(table.depends_on, other)
    :bad_condition(option, when) =>
      option == table.option and has_row(table, when) and not is_context(tables, table, when)
    :bad_ranking(option, when) => option == table.option
      and any row in table.rows { row.when == when and not is_ranking(table, row.ranking) }
    :repeated_row(option, when) => option == table.option and any later, row in table.rows {
      row.when == when and any earlier in 0..later { table.rows[earlier].when == when }
    }
    :missing_row(option, when) =>
      option == table.option and is_context(tables, table, when) and not has_row(table, when)
    :repeated_option(_) | :circular(_) => false
  }
}

// Whether the combination names some options, each of them once, and with some of its own values.
pub spec fn is_well_formed(tables: [Table], combination: [OneOf]) -> Bool {
  combination.size > 0
    and combination.all_distinct(one_of => one_of.option)
    and every one_of in combination {
      one_of.values.size > 0
        and every value in one_of.values { has_value(tables, one_of.option, value) }
    }
}

pub spec fn are_well_formed(tables: [Table], forbidden: [Combination]) -> Bool {
  every combination in forbidden { is_well_formed(tables, combination) }
}

// Whether the combination really has the fault that the error describes.
pub spec fn is_malformed_by(
  tables: [Table],
  combination: [OneOf],
  error: CombinationError,
) -> Bool {
  match error {
    :no_options => combination.size == 0
    :unknown_option(option) => not has_table(tables, option)
      and any one_of in combination { one_of.option == option }
    :repeated_option(option) => any later, one_of in combination {
      one_of.option == option and any earlier in 0..later { combination[earlier].option == option }
    }
    :no_values(option) => any one_of in combination {
      one_of.option == option and one_of.values.size == 0
    }
    :unknown_value(option, value) => has_table(tables, option)
      and not has_value(tables, option, value)
      and any one_of in combination { one_of.option == option and one_of.values.has(value) }
  }
}

pub spec fn is_first_malformed(
  tables: [Table],
  forbidden: [Combination],
  bad: BadCombination,
) -> Bool {
  forbidden.get(bad.position) is some(combination)
    and is_malformed_by(tables, combination, bad.problem)
    and every earlier in 0..bad.position { is_well_formed(tables, forbidden[earlier]) }
}

// Lets a claim be about every list of options, with no limit on its size.
pub spec data Options { names: List<Text> }

pub spec fn has_circle(tables: [Table]) -> Bool {
  any options: Options { is_circle(tables, options.names) }
}

// Whether each option depends on the next, and the last depends on the first.
pub spec fn is_circle(tables: [Table], options: [Text]) -> Bool {
  options.size > 0
    and depends(tables, options[options.size - 1], options[0])
    and every at in 1..options.size { depends(tables, options[at - 1], options[at]) }
}

pub spec fn depends(tables: [Table], option: Text, other: Text) -> Bool {
  any table in tables { table.option == option and table.depends_on.has(other) }
}

// Whether `when` has a value of each of the table's dependencies, in their order.
pub spec fn is_context(tables: [Table], table: Table, when: [Text]) -> Bool {
  when.size == table.depends_on.size
    and every at, value in when { has_value(tables, table.depends_on[at], value) }
}

// Whether the ranking has each of the table's values once, and nothing else.
pub spec fn is_ranking(table: Table, ranking: [Text]) -> Bool {
  not has_repeat(ranking)
    and (every value in table.values { ranking.has(value) })
    and every value in ranking { table.values.has(value) }
}

pub spec fn has_table(tables: [Table], option: Text) -> Bool {
  any table in tables { table.option == option }
}

pub spec fn has_value(tables: [Table], option: Text, value: Text) -> Bool {
  any table in tables { table.option == option and table.values.has(value) }
}

pub spec fn has_row(table: Table, when: [Text]) -> Bool {
  any row in table.rows { row.when == when }
}

pub spec fn has_repeat(words: [Text]) -> Bool { not words.all_distinct(word => word) }

pub spec fn is_repeated(words: [Text], word: Text) -> Bool {
  any later in 0..words.size { words[later] == word and words[..later].has(word) }
}
