// Shows that each context has its own row number, and that counting up visits all of them.

part of layout

// Whether `ranks` holds the rows of the first `count` contexts.
spec fn is_laid_out(
  rows: Map<List<Size>, List<Size>>,
  parent_values: [Set<Text>],
  width: Int,
  count: Int,
  ranks: [Size],
) -> Bool {
  ranks.size == count * width
    and (every context: Context {
      if is_in_range(parent_values, context.values)
          and row_number(parent_values, context.values, 0) < count {
        has_context(rows, context.values)
      }
    })
    and every context, row in rows {
      if row_number(parent_values, context, 0) < count {
        has_row_at(ranks, row_number(parent_values, context, 0) * width, row)
      }
    }
}

proof fn later_parents_have_fewer(parent_values: [Set<Text>], from: Int) {
  require 0 <= from <= parent_values.size, every values in parent_values { values.size > 0 }
  claim context_count(parent_values, from) <= context_count(parent_values, 0)

  if from > 0 { later_parents_have_fewer(parent_values, from - 1) }
}

proof fn row_number_is_in_range(parent_values: [Set<Text>], context: [Int], from: Int) {
  require is_in_range(parent_values, context), 0 <= from <= context.size
  decreases context.size - from
  claim 0 <= row_number(parent_values, context, from) < context_count(parent_values, from)

  if from < context.size { row_number_is_in_range(parent_values, context, from + 1) }
}

proof fn row_numbers_differ(parent_values: [Set<Text>], a: [Int], b: [Int], from: Int) {
  require is_in_range(parent_values, a), is_in_range(parent_values, b), 0 <= from <= a.size
  decreases a.size - from
  claim if row_number(parent_values, a, from) == row_number(parent_values, b, from) {
    every at in from..a.size { a[at] == b[at] }
  }

  if from < a.size {
    row_number_is_in_range(parent_values, a, from + 1)
    row_numbers_differ(parent_values, a, b, from + 1)
  }
}

proof fn zeros_come_first(parent_values: [Set<Text>], context: [Int], from: Int) {
  require 0 <= from <= context.size, every at in from..context.size { context[at] == 0 }
  decreases context.size - from
  claim row_number(parent_values, context, from) == 0

  if from < context.size { zeros_come_first(parent_values, context, from + 1) }
}

// If two contexts start alike, the rest of them decides how far apart they are.
proof fn same_start(parent_values: [Set<Text>], a: [Int], b: [Int], count: Int) {
  require 0 <= count <= a.size == b.size, every at in 0..count { a[at] == b[at] }
  claim row_number(parent_values, a, 0) - row_number(parent_values, b, 0)
    == row_number(parent_values, a, count) - row_number(parent_values, b, count)

  if count > 0 { same_start(parent_values, a, b, count - 1) }
}

proof fn one_more_row(
  rows: Map<List<Size>, List<Size>>,
  parent_values: [Set<Text>],
  width: Int,
  next: List<Size>,
  ranks: [Size],
) {
  require every context, row in rows { is_in_range(parent_values, context) and row.size == width }
  require rows.has(next),
    is_laid_out(rows, parent_values, width, row_number(parent_values, next, 0), ranks)
  claim is_laid_out(
    rows,
    parent_values,
    width,
    row_number(parent_values, next, 0) + 1,
    ranks + rows[next],
  )

  count = row_number(parent_values, next, 0)
  prove every context: Context {
    if is_in_range(parent_values, context.values)
        and row_number(parent_values, context.values, 0) == count {
      context.values == next
    }
  } by {
    row_numbers_differ(parent_values, context.values, next, 0)
  }
}

proof fn all_rows_are_in(
  rows: Map<List<Size>, List<Size>>,
  parent_values: [Set<Text>],
  width: Int,
  ranks: [Size],
) {
  require every context, _ in rows { is_in_range(parent_values, context) }
  require is_laid_out(rows, parent_values, width, context_count(parent_values, 0), ranks)
  claim every context: Context {
    if is_in_range(parent_values, context.values) { has_context(rows, context.values) }
  } by {
    row_number_is_in_range(parent_values, context.values, 0)
  }

  claim every context, row in rows {
    has_row_at(ranks, row_number(parent_values, context, 0) * width, row)
  }
}
