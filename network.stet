// Preference tables with numbers in place of names.
//
// Options are numbered so that each comes after the options that it depends on, its parents. An
// option's values are numbered from 0, and a setting is a list with a value for each option.

// The parent's value, times `stride`, is its share of the position of a row.
pub data Parent { option: Size, stride: Size }

// One option's table. `ranks` holds its rows end to end. A row has the rank of each value in turn,
// and the most preferred value has rank 0.
pub data Node { value_count: Size, parents: List<Parent>, ranks: List<Size> }
  where every rank in ranks { rank < value_count }

// Since parents come first, no option depends on itself, directly or through others.
pub type Network { pub readonly nodes: List<Node> }
  where every option, node in nodes {
    every parent in node.parents { parent.option < option }
  }
  claim has_all_rows(@nodes)

pub fn Network.new(take nodes: List<Node>) -> Network {
  require every option, node in nodes {
    every parent in node.parents { parent.option < option }
  }

  proved require has_all_rows(nodes)

  Network { nodes }
}

// Returns the rank of each of the option's values, given its parents' values in `setting`.
pub fn Node.row(self, setting: [Size]) -> [Size] {
  proved require @has_row(setting)
  claim result.size == @value_count
  claim every value, rank in result { rank == @rank(setting, value) }
  claim never panics

  // Unlike a `sum`, a loop can be proved not to overflow part of the way through.
  var start = 0
  for at, parent in @parents {
    invariant start == row_start(@parents[..at], setting)

    start += setting[parent.option] * parent.stride
  }

  @ranks[start..start + @value_count]
}

// Gives each option that isn't fixed the value that its table ranks first.
pub fn Network.complete(self, fixed: [Size?]) -> List<Size> {
  require fixed.size == @nodes.size
  proved require every option, choice in fixed {
    if choice is some(value) { value < @nodes[option].value_count }
  }

  claim @has_setting(result)
  claim every option, choice in fixed {
    if choice is some(value) { result[option] == value }
  }

  claim every option, choice in fixed {
    if choice is none { @nodes[option].rank(result, result[option]) == 0 }
  }

  var setting = List.filled(@nodes.size, Size(0))
  for option, node in @nodes {
    invariant @has_setting(setting)

    setting[option] = fixed[option] else node.favorite(setting)
  }

  setting
}

fn Node.favorite(self, setting: [Size]) -> Size {
  proved require @has_row(setting)
  claim result < @value_count and @rank(setting, result) == 0
  claim never panics

  @row(setting).find(0) else panic("every row ranks some value first")
}

// What `row` returns for one value. It's defined for any input, as a claim's terms have to be.
pub spec fn Node.rank(self, setting: [Int], value: Int) -> Int {
  @ranks.get(row_start(@parents, setting) + value) else 0
}

pub spec fn row_start(parents: [Parent], setting: [Int]) -> Int {
  parents.sum(parent => (setting.get(parent.option) else 0) * parent.stride)
}

// Whether the setting has one of its own values for each option.
pub spec fn Network.has_setting(self, setting: [Int]) -> Bool { is_setting_of(@nodes, setting) }

pub spec fn is_setting_of(nodes: [Node], setting: [Int]) -> Bool {
  setting.size == nodes.size
    and every option, value in setting { 0 <= value < nodes[option].value_count }
}

// Whether each option has a value, and a row for whatever values its parents have.
pub spec fn has_all_rows(nodes: [Node]) -> Bool {
  (every node in nodes { node.value_count > 0 }) and every setting: Setting {
    if is_setting_of(nodes, setting.values) {
      every node in nodes { node.has_row(setting.values) }
    }
  }
}

// Whether the setting leads to a whole row, in which some value comes first.
pub spec fn Node.has_row(self, setting: [Int]) -> Bool {
  (every parent in @parents { parent.option < setting.size })
    and 0 <= row_start(@parents, setting) <= @ranks.size - @value_count
    and any value in 0..@value_count { @rank(setting, value) == 0 }
}

// Lets a claim be about every setting, with no limit on its size.
pub spec data Setting { values: List<Int> }
