// Preference tables as a user writes them, and the checks that turn them into a Network.

part proofs/tables

import ./dependencies { Order, has_one_sooner, needs_first }
import ./layout { Context, context_in }
import ./names { Names }
import ./network { Network, Node, Setting, has_all_rows, is_setting_of, row_start }
import ./rows { are_values_of, is_numbered, is_place }
import ./validity {
  Options, are_linked, are_valid, depends, has_circle, has_fault, has_repeat, has_row, has_table,
  has_value, is_context, is_ranking, has_valid_rows, is_circle, is_fault_of, is_valid,
}
import ./words { Repeat, is_set_of, numbered }

// The preferences for one option.
pub data Table {
  option: Text,
  values: List<Text>,
  // The other options whose values decide which row applies.
  depends_on: List<Text> = [],
  // Exactly one row for each combination of those options' values, in any order.
  rows: List<Row>,
}

pub data Row {
  // A value for each option in the table's `depends_on`, in the same order.
  when: List<Text> = [],
  // Each of the option's values once, the most preferred first.
  ranking: List<Text>,
}

// Why a list of tables was refused. `option` names the table, and `when` names its row.
pub type TableError =
  | repeated_option(option: Text)
  | no_values(option: Text)
  | repeated_value(option: Text, value: Text)
  | unknown_dependency(option: Text, dependency: Text)
  | repeated_dependency(option: Text, dependency: Text)
  // Each option depends on the next, and the last depends on the first.
  | circular(options: List<Text>)
  | bad_condition(option: Text, when: List<Text>)
  | bad_ranking(option: Text, when: List<Text>)
  | repeated_row(option: Text, when: List<Text>)
  | missing_row(option: Text, when: List<Text>)

TableError is Shown {
  fn text(self) -> Text {
    match self {
      :repeated_option(option) => "{option} has more than one table"
      :no_values(option) => "{option} has no values"
      :repeated_value(option, value) => "{option} lists the value {value} more than once"
      :unknown_dependency(option, other) => "{option} depends on {other}, which has no table"
      :repeated_dependency(option, other) => "{option} depends on {other} more than once"
      :circular(options) => "circular dependency: {(options + options.first_items(1)).join(" -> ")}"
      :bad_condition(option, when) =>
        "{row_name(option, when)} needs one value of each option that it depends on, in order"
      :bad_ranking(option, when) => "{row_name(option, when)} has to rank each value exactly once"
      :repeated_row(option, when) => "{row_name(option, when)} is given more than once"
      :missing_row(option, when) => "{row_name(option, when)} is missing"
    }
  }
}

fn row_name(option: Str, when: [Text]) -> Text {
  if when.is_empty() {
    "the row for {option}"
  } else {
    "the row for {option} when {when.join(", ")}"
  }
}

// Checks the tables, and numbers their options and values. The list has the position of each
// option's table.
pub fn compile(tables: [Table]) -> (Names, Network, List<Size>) fails TableError {
  claim succeeds == are_valid(tables)
  claim if succeeds { are_compiled(tables, result.0, result.1.nodes) }
  claim if succeeds { are_positions(tables, result.0.values_of.keys(), result.2) }
  claim if succeeds { is_order_of_turns(tables, result.2) }
  claim if fails error { has_fault(tables, error) }
  claim terminates

  proof faults_are_invalid(tables)
  order = dependency_order(tables)
  var names = Names { values_of: Map() }, nodes = List<Node>()
  for at, position in order {
    invariant are_compiled_up_to(tables, order, at, names, nodes)

    table = tables[position]
    values = value_set(table)
    proof dependencies_are_compiled(tables, order, at, names, nodes)
    node = compile_table(table, values, names, proof_only(tables))
    spec earlier = names
    names.values_of[table.option] = values
    proof one_more_table(tables, order, at, earlier, nodes, names, node)
    nodes.push(node)
  }

  proof nodes_have_all_rows(tables, names, nodes)
  (names, Network.new(nodes), order)
}

// Returns the tables' positions, each after those that it depends on. Within that, the first comes
// as early as it can, then the second, and so on.
fn dependency_order(tables: [Table]) -> List<Size> fails TableError {
  claim if succeeds { are_linked(tables) and not has_circle(tables) }
  claim if succeeds { is_order_of_turns(tables, result) }
  claim if fails error { has_fault(tables, error) }

  needs = needs_of(tables)
  order = needs_first(needs) catch circle {
    fail :circular(circle.items.map(position => tables[position].option))
  }

  proof order_rules_out_circles(tables, order)
  order
}

// Returns the positions of each table's dependencies.
fn needs_of(tables: [Table]) -> List<List<Size>> fails TableError {
  claim if succeeds { are_linked(tables) and result.size == tables.size }
  claim if succeeds {
    every at, table in tables { are_positions(tables, table.depends_on, result[at]) }
  }

  claim if fails error { has_fault(tables, error) }

  var options = Set<Text>(), needs = List<List<Size>>()
  for at, table in tables {
    invariant options.size == at
      and every done in 0..at { options.key_at(done) == tables[done].option }

    if not options.add(table.option) { fail :repeated_option(table.option) }
  }

  for at, table in tables {
    invariant needs.size == at and every done in 0..at {
      not has_repeat(tables[done].depends_on)
        and are_positions(tables, tables[done].depends_on, needs[done])
    }

    _ = numbered(table.depends_on) catch Repeat { word } {
      fail :repeated_dependency(table.option, word)
    }

    var others = List<Size>()
    for next, other in table.depends_on {
      invariant are_positions(tables, table.depends_on[..next], others)

      others.push(options.position(other) else fail :unknown_dependency(table.option, other))
    }

    needs.push(others)
  }

  needs
}

fn value_set(table: Table) -> Set<Text> fails TableError {
  claim if succeeds {
    table.values.size > 0 and not has_repeat(table.values) and is_set_of(table.values, result)
  }

  if table.values.is_empty() { fail :no_values(table.option) }
  numbered(table.values) catch Repeat { word } { fail :repeated_value(table.option, word) }
}

// `earlier` has all of the options that the table depends on.
fn compile_table(
  table: Table,
  values: Set<Text>,
  earlier: Names,
  all: ProofOnly<List<Table>>,
) -> Node fails TableError {
  proved require is_set_of(table.values, values), has_dependencies(all, table, earlier)
  claim if succeeds {
    has_valid_rows(all, table) and is_node_of(table, values, earlier, result)
  }

  claim if succeeds {
    every parent in result.parents { parent.option < earlier.values_of.size }
  }

  claim if fails error { is_fault_of(all, table, error) }
  claim never panics

  options: List<Size> = table.depends_on.map(
    other => earlier.values_of.position(other) else panic("dependencies are compiled first")
  )
  parent_values = options.map(option => earlier.values_of.value_at(option))
  ranks = rows.ranks_in_order(table, values, parent_values, all)

  // No row is missing, so the strides are at most the size of `ranks`, and can't overflow.
  parents = layout.parents(options, parent_values, values.size)
  node = Node { value_count: values.size, parents, ranks }
  prove every setting: Setting {
    every row in table.rows {
      if selects(earlier, setting.values, table, row) {
        has_ranking(node, setting.values, values, row.ranking)
      }
    }
  } by {
    context = Context { values: context_in(options, setting.values) }
    prove is_numbered(parent_values, row.when, context.values)
  }

  node
}

// Whether the names and the nodes say what the tables do, and no more.
pub spec fn are_compiled(tables: [Table], names: Names, nodes: [Node]) -> Bool {
  nodes.size == names.values_of.size
    and (every option, _ in names.values_of { has_table(tables, option) })
    and every table in tables {
      names.values_of.position(table.option) is some(option)
        and is_compiled(table, names, option, nodes[option])
    }
}

pub spec fn is_compiled(table: Table, names: Names, option: Int, node: Node) -> Bool {
  0 <= option < names.values_of.size
    and names.values_of.key_at(option) == table.option
    and is_set_of(table.values, names.values_of.value_at(option))
    and is_node_of(table, names.values_of.value_at(option), names, node)
}

// Whether, in every setting, the node has the ranking of the row that the setting selects.
pub spec fn is_node_of(table: Table, values: Set<Text>, names: Names, node: Node) -> Bool {
  node.value_count == values.size
    and (every other in table.depends_on { names.values_of.has(other) })
    and every setting: Setting {
      every row in table.rows {
        if selects(names, setting.values, table, row) {
          has_ranking(node, setting.values, values, row.ranking)
        }
      }
    }
}

pub spec fn selects(names: Names, setting: [Int], table: Table, row: Row) -> Bool {
  row.when.size == table.depends_on.size
    and every at, other in table.depends_on { names.value_name(setting, other) == row.when[at] }
}

pub spec fn has_ranking(node: Node, setting: [Int], values: Set<Text>, ranking: [Text]) -> Bool {
  0 <= row_start(node.parents, setting) <= node.ranks.size - values.size
    and every value in 0..values.size {
      is_place(ranking, values.key_at(value), node.rank(setting, value))
    }
}
