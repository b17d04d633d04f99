// What stays true while `needs_first` runs.

part of dependencies

// Whether `progress` says just where each item is.
spec fn is_tracked(needs: [List<Size>], progress: [Progress], path: [Size], order: [Size]) -> Bool {
  progress.size == needs.size
    and (every at, item in path {
      item < needs.size and progress[item] is :waiting(n) and n == at
    })
    and (every at, item in order {
      item < needs.size and progress[item] is :placed(n) and n == at
    })
    and every item, state in progress {
      match state {
        :unseen => true
        :waiting(at) => at < path.size and path[at] == item
        :placed(at) => at < order.size and order[at] == item
      }
    }
}

spec fn are_met(needs: [List<Size>], progress: [Progress], met: [Size]) -> Bool {
  met.size == needs.size and every item, others in needs {
    met[item] <= others.size
      and every at in 0..met[item] { progress.get(others[at]) is some(:placed(_)) }
  }
}

spec fn has_needs_first(needs: [List<Size>], progress: [Progress], order: [Size]) -> Bool {
  every at, item in order {
    item < needs.size and every other in needs[item] {
      progress.get(other) is some(:placed(before)) and before < at
    }
  }
}

// How many needs the last item in the path is still waiting for.
spec fn unmet(needs: [List<Size>], path: [Size], met: [Size]) -> Int {
  item = path.last() else return 0
  if item < needs.size and item < met.size { needs[item].size - met[item] } else { 0 }
}
