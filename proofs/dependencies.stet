// Shows that `needs_first` finds a circle or the earliest order.

part of dependencies

spec fn has_an_order(needs: [List<Size>]) -> Bool {
  any order: Order { is_order(needs, order.items) }
}

// Whether `progress` says just where each item is.
spec fn is_tracked(
  needs: [List<Size>],
  progress: [Progress],
  path: [Size],
  cleared: [Size],
) -> Bool {
  progress.size == needs.size
    and (every at, item in path {
      item < needs.size and progress[item] is :waiting(n) and n == at
    })
    and (every item in cleared { item < needs.size and progress[item] is :cleared })
    and cleared.all_distinct(item => item)
    and every item, state in progress {
      match state {
        :unseen => true
        :waiting(at) => at < path.size and path[at] == item
        :cleared => any done in cleared { done == item }
      }
    }
}

spec fn are_met(needs: [List<Size>], progress: [Progress], met: [Size]) -> Bool {
  met.size == needs.size and every item, others in needs {
    met[item] <= others.size
      and every at in 0..met[item] { progress.get(others[at]) is some(:cleared) }
  }
}

spec fn has_needs_first(needs: [List<Size>], order: [Size]) -> Bool {
  every at, item in order {
    item < needs.size and every other in needs[item] {
      any before in 0..at { order[before] == other }
    }
  }
}

// How many needs the last item in the path is still waiting for.
spec fn unmet(needs: [List<Size>], path: [Size], met: [Size]) -> Int {
  item = path.last() else return 0
  if item < needs.size and item < met.size { needs[item].size - met[item] } else { 0 }
}

// Whether the item isn't placed, and every item that needs it is.
spec fn is_free(needs: [List<Size>], placed: [Size], item: Int) -> Bool {
  0 <= item < needs.size
    and (every done in placed { done != item })
    and every other, others in needs {
      if others.has(item) { placed.has(other) }
    }
}

// Whether each item was the highest that was free when it was placed.
spec fn are_highest(needs: [List<Size>], placed: [Size]) -> Bool {
  every at, item in placed {
    is_free(needs, placed[..at], item)
      and every higher in item + 1..needs.size { not is_free(needs, placed[..at], higher) }
  }
}

spec fn are_dependents(needs: [List<Size>], placed: [Size], needed_by: [Set<Size>]) -> Bool {
  needed_by.size == needs.size and every other, items in needed_by {
    every item: Size {
      items.has(item) == (item < needs.size and needs[item].has(other) and not placed.has(item))
    }
  }
}

spec fn are_free(needs: [List<Size>], placed: [Size], items: [Size]) -> Bool {
  every item: Size { items.has(item) == is_free(needs, placed, item) }
}

spec fn is_queue(items: [Size]) -> Bool {
  is_heap(items, is_higher) and items.all_distinct(item => item)
}

spec fn are_released(
  item: Size,
  others: [Size],
  was_needed_by: [Set<Size>],
  was_free: [Size],
  needed_by: [Set<Size>],
  free: [Size],
) -> Bool {
  needed_by.size == was_needed_by.size
    and (every other in free { other < needed_by.size })
    and every other, items in needed_by {
      (every each: Size {
        items.has(each)
          == (was_needed_by[other].has(each) and not (each == item and others.has(other)))
      })
        and free.has(other)
          == (was_free.has(other) or (items.is_empty() and not was_needed_by[other].is_empty()))
    }
}

proof fn released_are_free(
  needs: [List<Size>],
  placed: [Size],
  item: Size,
  was_needed_by: [Set<Size>],
  was_free: [Size],
  needed_by: [Set<Size>],
  free: [Size],
) {
  require are_highest(needs, placed),
    is_free(needs, placed, item),
    are_dependents(needs, placed, was_needed_by)
  require every other: Size {
    was_free.has(other) == (other != item and is_free(needs, placed, other))
  }

  require are_released(item, needs[item], was_needed_by, was_free, needed_by, free)
  claim are_dependents(needs, placed + [item], needed_by) and are_free(needs, placed + [item], free)

  unneeded_are_free(needs, placed, was_needed_by)
  unneeded_are_free(needs, placed + [item], needed_by)
  prove every at, other in placed { was_needed_by[other].is_empty() } by {
    if was_needed_by[other].size > 0 {
      first = was_needed_by[other].key_at(0)
      prove was_needed_by[other].has(first) and placed[..at].has(first)
    }
  }
}

proof fn unneeded_are_free(needs: [List<Size>], placed: [Size], needed_by: [Set<Size>]) {
  require are_dependents(needs, placed, needed_by)
  claim every item, items in needed_by {
    is_free(needs, placed, item) == (items.is_empty() and not placed.has(item))
  }
}

proof fn one_more_placed(needs: [List<Size>], placed: [Size], item: Size) {
  require are_highest(needs, placed), is_free(needs, placed, item)
  require every higher in item + 1..needs.size { not is_free(needs, placed, higher) }
  claim are_highest(needs, placed + [item]) and placed.size < needs.size

  pigeonhole_in_range(placed + [item], each => each, 0, needs.size)
}

proof fn all_are_placed(needs: [List<Size>], placed: [Size]) {
  require has_an_order(needs), every item in 0..needs.size { not is_free(needs, placed, item) }
  claim every item in 0..needs.size { placed.has(item) }

  prove every order: Order {
    if is_order(needs, order.items) {
      every item in 0..needs.size { placed.has(item) }
    }
  } by {
    if is_order(needs, order.items) { none_is_left(needs, placed, order.items, 0) }
  }
}

// The last item of an order that wasn't placed would be free.
proof fn none_is_left(needs: [List<Size>], placed: [Size], order: [Size], from: Int) {
  require is_order(needs, order), 0 <= from <= order.size
  require every item in 0..needs.size { not is_free(needs, placed, item) }
  claim every at in from..order.size { placed.has(order[at]) }
  decreases order.size - from

  if from < order.size { none_is_left(needs, placed, order, from + 1) }
}

// Whether an item is only ahead of a lower one if that one, or one between them, needs it.
spec fn has_none_too_soon(needs: [List<Size>], order: [Size]) -> Bool {
  every at, item in order {
    every before in 0..at {
      if order[before] > item {
        any later in before + 1..at + 1 {
          order[later] < needs.size and needs[order[later]].has(order[before])
        }
      }
    }
  }
}

proof fn highest_last_is_earliest(needs: [List<Size>], placed: [Size], order: [Size]) {
  require are_items(needs),
    are_highest(needs, placed),
    every item in 0..needs.size { placed.has(item) }
  require order.size == placed.size,
    every at, item in order { item == placed[placed.size - 1 - at] }
  claim is_order(needs, order) and is_earliest(needs, order)

  prove is_order(needs, order)
  prove every rival: Order {
    every at in 0..order.size {
      if is_order(needs, rival.items) { not is_sooner_at(rival.items, order, at) }
    }
  } by {
    if is_order(needs, rival.items) and is_sooner_at(rival.items, order, at) {
      all_are_sooner(needs, order, rival.items, at, 0)
      pigeonhole_in_range(order[..at + 1], item => rival.items.find(item) else 0, 0, at)
    }
  }
}

// A rival that had one item sooner would have it and all those ahead of it in too few places.
proof fn all_are_sooner(needs: [List<Size>], order: [Size], rival: [Size], at: Int, from: Int) {
  require is_order(needs, order), has_none_too_soon(needs, order), is_order(needs, rival)
  require 0 <= from <= at < order.size, is_sooner_at(rival, order, at)
  claim every place in from..at + 1 {
    any sooner, same in rival { sooner < at and same == order[place] }
  }

  decreases at - from

  if from < at { all_are_sooner(needs, order, rival, at, from + 1) }
}
