// Lays a table's rows end to end, and works out the strides that find each one again.
//
// A context has the number of each parent's value. The rows are in the order of their contexts,
// with the last parent's value changing fastest.

part proofs/layout

import ./network { Parent, Setting, row_start }

// The first context that has no row.
pub data Gap { context: List<Size> }

// It stops at the first row that's missing, so a short table can't make it go through an
// astronomical number of contexts.
pub fn end_to_end(
  rows: Map<List<Size>, List<Size>>,
  parent_values: [Set<Text>],
  width: Size,
) -> List<Size> fails Gap {
  proved require every values in parent_values { values.size > 0 }
  proved require every context, row in rows {
    is_in_range(parent_values, context) and row.size == width
  }

  proved require every _, row in rows {
    every rank in row { rank < width }
  }

  claim if succeeds { has_every_context(rows, parent_values) }
  claim if succeeds {
    every rank in result { rank < width }
  }

  claim if succeeds { result.size == context_count(parent_values, 0) * width }
  claim if succeeds {
    every context, row in rows {
      has_row_at(result, row_number(parent_values, context, 0) * width, row)
    }
  }

  claim if fails gap {
    is_in_range(parent_values, gap.context) and not rows.has(gap.context)
  }

  claim terminates

  var ranks = List<Size>(), context = List.filled(parent_values.size, Size(0))
  proof zeros_come_first(parent_values, context, 0)
  loop {
    // Each context before this one has a row, and that row is in its place.
    invariant is_laid_out(rows, parent_values, width, row_number(parent_values, context, 0), ranks)
    decreases context_count(parent_values, 0) - row_number(parent_values, context, 0)

    row = rows.get(context) else fail Gap { context }
    proof row_number_is_in_range(parent_values, context, 0)
    proof one_more_row(rows, parent_values, width, context, ranks)
    ranks.extend(row)
    if not advance(edit context, parent_values) {
      proof all_rows_are_in(rows, parent_values, width, ranks)
      return ranks
    }
  }
}

// Moves on to the next context, as an odometer does. Returns false after the last one.
fn advance(edit context: [Size], parent_values: [Set<Text>]) -> Bool {
  proved require is_in_range(parent_values, context)
  claim is_in_range(parent_values, context)
  claim row_number(parent_values, old context, 0) + 1
    == if result { row_number(parent_values, context, 0) } else { context_count(parent_values, 0) }

  for at in reverse 0..context.size {
    invariant row_number(parent_values, old context, at) + 1 == context_count(parent_values, at)

    context[at] += 1
    if context[at] < parent_values[at].size {
      proof zeros_come_first(parent_values, context, at + 1)
      proof same_start(parent_values, context, old context, at)
      return true
    }

    context[at] = 0
  }

  false
}

// Gives each option the stride that leads to the rows that `end_to_end` laid out.
pub fn parents(options: [Size], parent_values: [Set<Text>], width: Size) -> List<Parent> {
  require options.size == parent_values.size
  proved require every values in parent_values { values.size > 0 }
  proved require context_count(parent_values, 0) * width <= 1 << 56
  claim never panics
  claim every parent in result { options.has(parent.option) }
  claim every setting: Setting {
    row_start(result, setting.values)
      == row_number(parent_values, context_in(options, setting.values), 0) * width
  }

  var parents = List<Parent>(), stride = width
  for at, option in reverse options {
    invariant stride == context_count(parent_values, at) * width

    parents.push(Parent { option, stride })
    proof later_parents_have_fewer(parent_values, at)
    stride *= parent_values[at].size
  }

  parents
}

// The values that the setting gives to these options.
pub spec fn context_in(options: [Size], setting: [Int]) -> [Int] {
  options.map(option => setting.get(option) else 0)
}

pub spec fn is_in_range(parent_values: [Set<Text>], context: [Int]) -> Bool {
  context.size == parent_values.size
    and every at, value in context { 0 <= value < parent_values[at].size }
}

// Lets a claim be about every context, with no limit on its size.
pub spec data Context { values: List<Int> }

pub spec fn has_every_context(
  rows: Map<List<Size>, List<Size>>,
  parent_values: [Set<Text>],
) -> Bool {
  every context: Context {
    if is_in_range(parent_values, context.values) { has_context(rows, context.values) }
  }
}

pub spec fn has_context(rows: Map<List<Size>, List<Size>>, context: [Int]) -> Bool {
  any at in 0..rows.size { rows.key_at(at) == context }
}

pub spec fn has_row_at(ranks: [Size], start: Int, row: [Size]) -> Bool {
  0 <= start
    and start + row.size <= ranks.size
    and every value, rank in row { ranks[start + value] == rank }
}

// How many contexts there are, counting only the parents from `from` on.
pub spec fn context_count(parent_values: [Set<Text>], from: Int) -> Int {
  decreases parent_values.size - from
  claim result >= 0

  values = parent_values.get(from) else return 1
  values.size * context_count(parent_values, from + 1)
}

// How many of those come before this one.
pub spec fn row_number(parent_values: [Set<Text>], context: [Int], from: Int) -> Int {
  decreases context.size - from

  value = context.get(from) else return 0
  value * context_count(parent_values, from + 1) + row_number(parent_values, context, from + 1)
}
