// Shows that numbering a table's rows loses nothing.

part of rows

spec fn are_places(ranking: [Text], values: Set<Text>, ranks: [Size]) -> Bool {
  ranks.size == ranking.size == values.size
    and every value, rank in ranks { is_place(ranking, values.key_at(value), rank) }
}

// Whether the map has each row's context and ranks, in the rows' order.
spec fn are_entries(
  rows: [Row],
  values: Set<Text>,
  parent_values: [Set<Text>],
  entries: Map<List<Size>, List<Size>>,
) -> Bool {
  entries.size == rows.size and every at, row in rows {
    is_numbered(parent_values, row.when, entries.key_at(at))
      and are_places(row.ranking, values, entries.value_at(at))
  }
}

proof fn numbering_is_exact(
  parent_values: [Set<Text>],
  a: [Text],
  a_context: [Int],
  b: [Text],
  b_context: [Int],
) {
  require is_numbered(parent_values, a, a_context), is_numbered(parent_values, b, b_context)
  claim (a == b) == (a_context == b_context)

  prove every at in 0..a.size { (a[at] == b[at]) == (a_context[at] == b_context[at]) } by {
    prove parent_values[at].position(a[at]) == a_context[at]
  }
}

// A list that has all of the values has each once, and nothing else, just if it's no longer.
proof fn rankings_have_the_same_size(table: Table, ranking: [Text]) {
  require not has_repeat(table.values)
  claim is_ranking(table, ranking)
    == (ranking.size == table.values.size and every value in table.values { ranking.has(value) })

  if every value in table.values { ranking.has(value) } {
    pigeonhole(table.values, value => value, ranking)
  }

  if is_ranking(table, ranking) { pigeonhole(ranking, value => value, table.values) }
}

proof fn context_has_row(
  tables: [Table],
  table: Table,
  values: Set<Text>,
  parent_values: [Set<Text>],
  rows: Map<List<Size>, List<Size>>,
  when: [Text],
) {
  require are_parent_values(tables, table, parent_values), is_context(tables, table, when)
  require are_entries(table.rows, values, parent_values, rows),
    has_every_context(rows, parent_values)
  claim has_row(table, when)

  context = Context {
    values: range_list(0, when.size).map(at => parent_values[at].position(when[at]) else 0),
  }

  prove is_numbered(parent_values, when, context.values)
}
