// Sorts numbered items so that each comes after those that it needs.
//
// graph's reverse_toposort gives the same order, but it doesn't prove that a cycle that it
// reports is there, and a proof that valid tables are accepted rests on that.

part proofs/dependencies

// Each item needs the next, and the last needs the first.
pub data Circle { items: List<Size> }

// `waiting` and `placed` hold the item's position in the path and in the order.
type Progress = unseen | waiting(Size) | placed(Size)

// Returns the items from 0 up, except that what an item needs is moved ahead of it.
pub fn needs_first(needs: [List<Size>]) -> List<Size> fails Circle {
  proved require are_items(needs)
  claim if succeeds { is_order(needs, result) and is_earliest(needs, result) }
  claim if fails circle { is_circle(needs, circle.items) }
  claim terminates

  var order = List<Size>(), progress = List.filled(needs.size, Progress.unseen)

  // Each item in the path needs the next. `met` counts the needs of each item that are placed.
  var path = List<Size>(), met = List.filled(needs.size, Size(0))
  for first in 0..needs.size {
    invariant path.is_empty() and is_tracked(needs, progress, path, order)
    invariant every done in 0..first { progress[done] is not :unseen }

    if progress[first] is not :unseen { continue }
    progress[first] = :waiting(0)
    path.push(first)
    while path.last() is some(item) {
      // A need that's already waiting in the path closes a circle.
      invariant is_tracked(needs, progress, path, order) and is_path(needs, path)
      invariant are_met(needs, progress, met) and has_needs_first(needs, progress, order)
      decreases (2 * progress.count(state => state is :unseen) + path.size, unmet(needs, path, met))

      if needs[item].get(met[item]) is some(other) {
        match progress[other] {
          :placed(_) => met[item] += 1
          :waiting(at) => fail Circle { items: path[at..] }
          :unseen => {
            progress[other] = :waiting(path.size)
            path.push(other)
          }
        }
      } else {
        progress[item] = :placed(order.size)
        order.push(item)
        _ = path.pop()
      }
    }
  }

  order
}

pub spec fn are_items(needs: [List<Size>]) -> Bool {
  every others in needs {
    every other in others { other < needs.size }
  }
}

// Whether the order has each item once, after all that it needs.
pub spec fn is_order(needs: [List<Size>], order: [Size]) -> Bool {
  order.all_distinct(item => item)
    and (every item in 0..needs.size {
      any placed in order { placed == item }
    })
    and every at, item in order {
      item < needs.size and every other in needs[item] {
        any before in 0..at { order[before] == other }
      }
    }
}

// Whether no order has an item sooner than this one does, unless it moves a lower item.
pub spec fn is_earliest(needs: [List<Size>], order: [Size]) -> Bool {
  every rival: Order {
    if is_order(needs, rival.items) { not has_one_sooner(rival.items, order) }
  }
}

// Whether the lowest item that the two put in different places is sooner in the rival.
pub spec fn has_one_sooner(rival: [Size], order: [Size]) -> Bool {
  any at, item in order {
    (any sooner, same in rival { sooner < at and same == item }) and every place, lower in order {
      if lower < item { rival.get(place) == lower }
    }
  }
}

// Lets a claim be about every order.
pub spec data Order { items: List<Size> }

pub spec fn is_circle(needs: [List<Size>], items: [Size]) -> Bool {
  items.size > 0 and is_path(needs, items) and needs[items[items.size - 1]].has(items[0])
}

pub spec fn is_path(needs: [List<Size>], items: [Size]) -> Bool {
  (every item in items { item < needs.size })
    and every at in 1..items.size { needs[items[at - 1]].has(items[at]) }
}
