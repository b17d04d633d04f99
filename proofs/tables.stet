// Shows that `compile` accepts just the valid tables.

part of tables

spec fn are_positions(tables: [Table], options: [Text], positions: [Size]) -> Bool {
  positions.size == options.size and every at, position in positions {
    position < tables.size and tables[position].option == options[at]
  }
}

// Whether the order has each table once, after the tables that it depends on.
spec fn has_dependencies_first(tables: [Table], order: [Size]) -> Bool {
  order.all_distinct(position => position)
    and (every position in order { position < tables.size })
    and (every position in 0..tables.size {
      any placed in order { placed == position }
    })
    and every at, position in order {
      every other in tables[position].depends_on { is_among(tables, order, at, other) }
    }
}

// Whether the option's table is one of the first `count` in the order.
spec fn is_among(tables: [Table], order: [Size], count: Int, option: Text) -> Bool {
  any at, position in order {
    at < count and position < tables.size and tables[position].option == option
  }
}

// A circle's earliest table would depend on one that's earlier still.
proof fn order_rules_out_circles(tables: [Table], order: [Size]) {
  require are_linked(tables), has_dependencies_first(tables, order)
  claim not has_circle(tables)

  prove every options: Options { not is_circle(tables, options.names) } by {
    if is_circle(tables, options.names) {
      circle_is_not_among(tables, order, order.size, options.names)
      prove is_among(tables, order, order.size, options.names[options.names.size - 1])
    }
  }
}

proof fn circle_is_not_among(tables: [Table], order: [Size], count: Int, options: [Text]) {
  require are_linked(tables), has_dependencies_first(tables, order), is_circle(tables, options)
  require 0 <= count <= order.size
  claim every option in options { not is_among(tables, order, count, option) }

  if count > 0 {
    circle_is_not_among(tables, order, count - 1, options)
    prove every at, option in options { tables[order[count - 1]].option != option } by {
      next = options[if at + 1 < options.size { at + 1 } else { 0 }]
      prove depends(tables, option, next)
      prove not is_among(tables, order, count - 1, next)
    }
  }
}
