// Preference tables with numbers in place of names.
//
// Options are numbered so that each comes after the options that it depends on, its parents. An
// option's values are numbered from 0, and a setting is a list with a value for each option.

// The parent's value, times `stride`, is its share of the position of a row.
pub data Parent { option: Size, stride: Size }

// One option's table. `ranks` holds its rows end to end. A row has the rank of each value in turn,
// and the most preferred value has rank 0.
pub data Node { value_count: Size, parents: List<Parent>, ranks: List<Size> }
  where every rank in ranks { rank < value_count }

// Since parents come first, no option depends on itself, directly or through others.
pub data Network { nodes: List<Node> }
  where every option, node in nodes {
    every parent in node.parents { parent.option < option }
  }

// Returns the rank of each of the option's values, given its parents' values in `setting`.
pub fn Node.row(self, setting: [Size]) -> [Size] {
  claim result.size == @value_count
  claim every value, rank in result { rank == @rank(setting, value) }

  start = @parents.sum(parent => setting[parent.option] * parent.stride)
  @ranks[start..start + @value_count]
}

// Gives each option that isn't fixed the value that its table ranks first.
pub fn Network.complete(self, fixed: [Size?]) -> List<Size> {
  require fixed.size == @nodes.size
  claim result.size == @nodes.size
  claim every option, choice in fixed {
    if choice is some(value) { result[option] == value }
  }

  claim every option, choice in fixed {
    if choice is none { @nodes[option].rank(result, result[option]) == 0 }
  }

  var setting = List.filled(@nodes.size, Size(0))
  for option, node in @nodes { setting[option] = fixed[option] else node.favorite(setting) }

  setting
}

fn Node.favorite(self, setting: [Size]) -> Size {
  @row(setting).find(0) else panic("every row ranks some value first")
}

// What `row` returns for one value. It's defined for any input, as a claim's terms have to be.
pub spec fn Node.rank(self, setting: [Int], value: Int) -> Int {
  @ranks.get(row_start(@parents, setting) + value) else 0
}

pub spec fn row_start(parents: [Parent], setting: [Int]) -> Int {
  parents.sum(parent => (setting.get(parent.option) else 0) * parent.stride)
}

// Whether the setting has one of its own values for each option.
pub spec fn Network.allows(self, setting: [Int]) -> Bool {
  setting.size == @nodes.size
    and every option, value in setting { 0 <= value < @nodes[option].value_count }
}

// Lets a claim be about every setting, with no limit on its size.
pub spec data Setting { values: List<Int> }
