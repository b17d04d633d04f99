// Sorts numbered items so that each comes after those that it needs. `first_circle` looks for a
// circle, which would make that impossible, and `highest_last` does the sorting.
//
// graph's reverse_toposort doesn't put each item as early as it can be. Nor does it prove that a
// cycle that it reports is there, and a proof that valid tables are accepted rests on that.

part proofs/dependencies

// Each item needs the next, and the last needs the first.
pub data Circle { items: List<Size> }

// `waiting` holds the item's position in the path. An item is `cleared` once it's known to lead to
// no circle.
type Progress = unseen | waiting(Size) | cleared

// Puts each item after all that it needs. Within that, 0 comes as early as it can, then 1, and so
// on.
pub fn needs_first(needs: [List<Size>]) -> List<Size> fails Circle {
  proved require are_items(needs)
  claim if succeeds { is_order(needs, result) and is_earliest(needs, result) }
  claim if fails circle { is_circle(needs, circle.items) }
  claim terminates

  if first_circle(needs) is some(circle) { fail circle }
  backward = highest_last(needs)
  order = backward.reversed()
  proof {
    all_are_placed(needs, backward)
    highest_last_is_earliest(needs, backward, order)
  }

  order
}

// Builds an order from its end. Each place goes to the highest item that none of the rest needs,
// since a lower one would be later than it has to be.
fn highest_last(needs: [List<Size>]) -> List<Size> {
  proved require are_items(needs)
  claim are_highest(needs, result)
    and every item in 0..needs.size { not is_free(needs, result, item) }
  claim terminates

  var needed_by = dependents(needs), placed = List<Size>()
  items = List.filled_by(needs.size, item => Size(item))
  var free = Heap.of(items.filter(item => needed_by[item].is_empty()), is_higher)
  while take_highest(edit free) is some(item) {
    invariant are_highest(needs, placed) and are_dependents(needs, placed, needed_by)
    invariant is_queue(free.items()) and are_free(needs, placed, free.items())
    decreases needs.size - placed.size

    proof one_more_placed(needs, placed, item)
    proof unneeded_are_free(needs, placed, needed_by)
    spec (was_needed_by, was_free) = (needed_by, free.items())
    release(item, needs[item], edit needed_by, edit free)
    proof released_are_free(needs, placed, item, was_needed_by, was_free, needed_by, free.items())
    placed.push(item)
  }

  placed
}

fn take_highest(edit free: Heap<Size>) -> Size? {
  proved require is_queue(free.items())
  claim is_queue(free.items())
  claim every other: Size {
    (old free).items().has(other) == (free.items().has(other) or result == other)
  }

  claim every other in free.items() { result is some(item) and other < item }

  free.pop(is_higher)
}

// Returns the items that need each one.
fn dependents(needs: [List<Size>]) -> List<Set<Size>> {
  proved require are_items(needs)
  claim are_dependents(needs, [], result)

  var needed_by = List.filled(needs.size, Set<Size>())
  for item, others in needs {
    invariant needed_by.size == needs.size and every other, items in needed_by {
      every each: Size { items.has(each) == (each < item and needs[each].has(other)) }
    }

    for at, other in others {
      invariant needed_by.size == needs.size and every needed, items in needed_by {
        every each: Size {
          items.has(each)
            == ((each < item and needs[each].has(needed))
              or (each == item and others[..at].has(needed)))
        }
      }

      needed_by[other].add(item)
    }
  }

  needed_by
}

// Notes that the item no longer needs the others, and frees those that nothing else needs.
fn release(item: Size, others: [Size], edit needed_by: [Set<Size>], edit free: Heap<Size>) {
  proved require is_queue(free.items()), every other in others { other < needed_by.size }
  proved require every other in free.items() {
    other < needed_by.size and needed_by[other].is_empty()
  }

  claim is_queue(free.items())
  claim are_released(item, others, old needed_by, old free.items(), needed_by, free.items())

  for at, other in others {
    invariant is_queue(free.items())
    invariant are_released(
      item,
      others[..at],
      old needed_by,
      old free.items(),
      needed_by,
      free.items(),
    )

    if needed_by[other].swap_remove(item) and needed_by[other].is_empty() {
      free.push(other, is_higher)
    }
  }
}

fn is_higher(a: Size, b: Size) -> Bool { a > b }

// Follows each item's needs as they're listed, depth first, and returns the first circle it meets.
fn first_circle(needs: [List<Size>]) -> Circle? {
  proved require are_items(needs)
  claim if result is some(circle) { is_circle(needs, circle.items) } else { has_an_order(needs) }
  claim terminates

  var progress = List.filled(needs.size, Progress.unseen)

  // Only the proof keeps the items as they're cleared, to show that some order exists.
  spec var cleared = Order { items: [] }

  // Each item in the path needs the next. `met` counts the needs of each item that are cleared.
  var path = List<Size>(), met = List.filled(needs.size, Size(0))
  for first in 0..needs.size {
    invariant path.is_empty() and is_tracked(needs, progress, path, cleared.items)
    invariant every done in 0..first { progress[done] is not :unseen }

    if progress[first] is not :unseen { continue }
    progress[first] = :waiting(0)
    path.push(first)
    while path.last() is some(item) {
      // A need that's already waiting in the path closes a circle.
      invariant is_tracked(needs, progress, path, cleared.items) and is_path(needs, path)
      invariant are_met(needs, progress, met) and has_needs_first(needs, cleared.items)
      decreases (2 * progress.count(state => state is :unseen) + path.size, unmet(needs, path, met))

      if needs[item].get(met[item]) is some(other) {
        match progress[other] {
          :cleared => met[item] += 1
          :waiting(at) => return Circle { items: path[at..] }
          :unseen => {
            progress[other] = :waiting(path.size)
            path.push(other)
          }
        }
      } else {
        progress[item] = :cleared
        spec cleared = Order { items: cleared.items + [item] }
        _ = path.pop()
      }
    }
  }

  // Every item has been cleared, after all that it needs.
  prove is_order(needs, cleared.items)
  none
}

pub spec fn are_items(needs: [List<Size>]) -> Bool {
  every others in needs {
    every other in others { other < needs.size }
  }
}

// Whether the order has each item once, after all that it needs.
pub spec fn is_order(needs: [List<Size>], order: [Size]) -> Bool {
  order.all_distinct(item => item)
    and (every item in 0..needs.size {
      any placed in order { placed == item }
    })
    and every at, item in order {
      item < needs.size and every other in needs[item] {
        any before in 0..at { order[before] == other }
      }
    }
}

// Whether no order has an item sooner than this one does, unless it moves a lower item.
pub spec fn is_earliest(needs: [List<Size>], order: [Size]) -> Bool {
  every rival: Order {
    if is_order(needs, rival.items) { not has_one_sooner(rival.items, order) }
  }
}

// Whether the lowest item that the two put in different places is sooner in the rival.
pub spec fn has_one_sooner(rival: [Size], order: [Size]) -> Bool {
  any at in 0..order.size { is_sooner_at(rival, order, at) }
}

spec fn is_sooner_at(rival: [Size], order: [Size], at: Int) -> Bool {
  order.get(at) is some(item)
    and (any sooner, same in rival { sooner < at and same == item })
    and every place, lower in order {
      if lower < item { rival.get(place) == lower }
    }
}

// Lets a claim be about every order.
pub spec data Order { items: List<Size> }

pub spec fn is_circle(needs: [List<Size>], items: [Size]) -> Bool {
  items.size > 0 and is_path(needs, items) and needs[items[items.size - 1]].has(items[0])
}

pub spec fn is_path(needs: [List<Size>], items: [Size]) -> Bool {
  (every item in items { item < needs.size })
    and every at in 1..items.size { needs[items[at - 1]].has(items[at]) }
}
