// Shows that `compile` accepts just the valid tables, and that its nodes lack no row.

part of tables

pub spec fn are_positions(tables: [Table], options: [Text], positions: [Size]) -> Bool {
  positions.size == options.size and every at, position in positions {
    position < tables.size and tables[position].option == options[at]
  }
}

// Whether the order has each table once, after the tables that it depends on.
spec fn has_dependencies_first(tables: [Table], order: [Size]) -> Bool {
  order.all_distinct(position => position)
    and (every position in order { position < tables.size })
    and (every position in 0..tables.size {
      any placed in order { placed == position }
    })
    and every at, position in order {
      every other in tables[position].depends_on { is_among(tables, order, at, other) }
    }
}

// Whether the order has dependencies first, and within that the first table as early as it can be,
// then the second, and so on.
pub spec fn is_order_of_turns(tables: [Table], order: [Size]) -> Bool {
  has_dependencies_first(tables, order) and every rival: Order {
    if has_dependencies_first(tables, rival.items) { not has_one_sooner(rival.items, order) }
  }
}

// Whether the option's table is one of the first `count` in the order.
spec fn is_among(tables: [Table], order: [Size], count: Int, option: Text) -> Bool {
  any at, position in order {
    at < count and position < tables.size and tables[position].option == option
  }
}

// A circle's earliest table would depend on one that's earlier still.
proof fn order_rules_out_circles(tables: [Table], order: [Size]) {
  require are_linked(tables), has_dependencies_first(tables, order)
  claim not has_circle(tables)

  prove every options: Options { not is_circle(tables, options.names) } by {
    if is_circle(tables, options.names) {
      circle_is_not_among(tables, order, order.size, options.names)
    }
  }
}

proof fn circle_is_not_among(tables: [Table], order: [Size], count: Int, options: [Text]) {
  require are_linked(tables), has_dependencies_first(tables, order), is_circle(tables, options)
  require 0 <= count <= order.size
  claim every option in options { not is_among(tables, order, count, option) }

  if count > 0 { circle_is_not_among(tables, order, count - 1, options) }
}

proof fn faults_are_invalid(tables: [Table]) {
  claim every error: TableError {
    if has_fault(tables, error) { not are_valid(tables) }
  }
}

// Whether the first `count` tables in the order are valid, and have been compiled.
spec fn are_compiled_up_to(
  tables: [Table],
  order: [Size],
  count: Int,
  names: Names,
  nodes: [Node],
) -> Bool {
  count == nodes.size == names.values_of.size
    and count <= order.size
    and every option, node in nodes {
      tables.get(order[option]) is some(table)
        and is_valid(tables, table)
        and is_compiled(table, names, option, node)
    }
}

// Whether `names` has the values of each option that the table depends on.
spec fn has_dependencies(tables: [Table], table: Table, names: Names) -> Bool {
  every other in table.depends_on {
    names.values_of.get(other) is some(values) and are_values_of(tables, other, values)
  }
}

proof fn dependencies_are_compiled(
  tables: [Table],
  order: [Size],
  count: Int,
  names: Names,
  nodes: [Node],
) {
  require are_linked(tables), has_dependencies_first(tables, order), count < order.size
  require are_compiled_up_to(tables, order, count, names, nodes)
  claim has_dependencies(tables, tables[order[count]], names)
  claim not names.values_of.has(tables[order[count]].option)
}

// Whether `later` is `earlier` with one more option at its end.
spec fn has_one_more(earlier: Names, later: Names) -> Bool {
  later.values_of.size == earlier.values_of.size + 1 and every option in 0..earlier.values_of.size {
    later.values_of.key_at(option) == earlier.values_of.key_at(option)
      and identical(later.values_of.value_at(option), earlier.values_of.value_at(option))
  }
}

proof fn node_outlasts_names(
  table: Table,
  values: Set<Text>,
  node: Node,
  earlier: Names,
  later: Names,
) {
  require has_one_more(earlier, later), is_node_of(table, values, earlier, node)
  claim is_node_of(table, values, later, node)
}

proof fn one_more_table(
  tables: [Table],
  order: [Size],
  count: Int,
  earlier: Names,
  nodes: [Node],
  later: Names,
  node: Node,
) {
  require has_dependencies_first(tables, order), count < order.size
  require are_compiled_up_to(tables, order, count, earlier, nodes), has_one_more(earlier, later)

  spec table = tables[order[count]]
  spec values = later.values_of.value_at(count)

  require later.values_of.key_at(count) == table.option, is_valid(tables, table)
  require is_set_of(table.values, values), is_node_of(table, values, earlier, node)

  claim are_compiled_up_to(tables, order, count + 1, later, nodes + [node])

  node_outlasts_names(table, values, node, earlier, later)
}

// Valid tables have a row for every context, and its first value has rank 0.
proof fn node_has_row(tables: [Table], names: Names, nodes: [Node], setting: [Int], option: Int) {
  require are_valid(tables), are_compiled(tables, names, nodes)
  require is_setting_of(nodes, setting), 0 <= option < nodes.size
  require every parent in nodes[option].parents { parent.option < option }
  claim nodes[option].has_row(setting)

  (name, values) = (names.values_of.key_at(option), names.values_of.value_at(option))
  if tables.first_where(table => table.option == name) is some(table) {
    when = table.depends_on.map(other => names.value_name(setting, other) else "")
    prove every at, other in table.depends_on {
      names.value_name(setting, other) == when[at] and has_value(tables, other, when[at])
    }

    prove has_row(table, when)
    if table.rows.first_where(row => row.when == when) is some(row) {
      selected = Setting { values: setting }
      prove selects(names, selected.values, table, row)
      prove has_ranking(nodes[option], setting, values, row.ranking)
      prove is_ranking(table, row.ranking) and row.ranking.has(table.values[0])
      prove values.position(row.ranking[0]) is some(first)
        and nodes[option].rank(setting, first) == 0
    }
  }
}

proof fn nodes_have_all_rows(tables: [Table], names: Names, nodes: [Node]) {
  require are_valid(tables), are_compiled(tables, names, nodes)
  require every option, node in nodes {
    every parent in node.parents { parent.option < option }
  }

  claim has_all_rows(nodes)

  prove every setting: Setting {
    every option, node in nodes {
      if is_setting_of(nodes, setting.values) { node.has_row(setting.values) }
    }
  } by {
    node_has_row(tables, names, nodes, setting.values, option)
  }
}
