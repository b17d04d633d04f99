// Which options a completion still has to choose, or choose again, and in what order.
//
// An option is only due again if something that its choice rested on has changed. The earliest goes
// first. But after a dead end, those that have been involved in one are retried by themselves, so
// the others wait until the clash is settled, however many dead ends that takes.

pub type Agenda {
  pub readonly is_due: List<Bool>,
  // Whether each option has been at a dead end, or been blamed for one.
  pub readonly is_involved: List<Bool>,
  pub readonly is_retrying: Bool,
  // Both heaps may also hold options that are no longer due.
  due: Heap<Size>,
  involved: Heap<Size>,
  // For each option, the later ones whose choice rests on its present value.
  pub readonly readers: List<Set<Size>>,
}
  claim @is_due.size == @is_involved.size == @readers.size
  claim are_below(@due, @is_due.size)
    and are_below(@involved, @is_due.size)
    and has_all_due(@due, @is_due)
  claim every option, readers in @readers {
    every reader in readers { option < reader < @readers.size }
  }

// At first, every option is due.
pub fn Agenda.new(option_count: Size) -> Agenda {
  claim result.is_due.size == option_count and every is_due in result.is_due { is_due }

  Agenda {
    is_due: List.filled(option_count, true),
    is_involved: List.filled(option_count, false),
    is_retrying: false,
    due: Heap.of(List.filled_by(option_count, option => Size(option)), is_earlier),
    involved: Heap(),
    readers: List.filled(option_count, Set<Size>()),
  }
}

// Returns the option whose turn it is, or none if no option is due. It stays due until `finish` is
// called, so one that's at a dead end gets another turn.
pub inline fn Agenda.next(edit self) -> Size? {
  claim @is_due == old @is_due and identical(@readers, old @readers)
  claim if result is some(option) {
    option < @is_due.size and @is_due[option]
  } else {
    every is_due in @is_due { not is_due }
  }

  claim if @is_retrying { old @is_retrying }
  claim terminates
  claim never panics

  if @is_retrying and first_due(edit @involved, @is_due) is some(option) { return option }
  @is_retrying = false
  first_due(edit @due, @is_due)
}

pub fn Agenda.finish(edit self, option: Size) {
  proved require option < @is_due.size

  @is_due[option] = false
}

pub fn Agenda.add(edit self, options: [Size]) {
  proved require every option in options { option < @is_due.size }
  claim are_added(old @is_due, options, @is_due)
  claim identical(@readers, old @readers) and @is_retrying == old @is_retrying
  claim never panics

  for at, option in options {
    invariant are_added(old @is_due, options[..at], @is_due)
    invariant are_below(@due, @is_due.size)
      and are_below(@involved, @is_due.size)
      and has_all_due(@due, @is_due)

    if replace(edit @is_due[option], true) { continue }
    @due.push(option, is_earlier)
    if @is_involved[option] { @involved.push(option, is_earlier) }
  }
}

// Notes that the reader's choice rests on these options.
pub fn Agenda.watch(edit self, reader: Size, options: [Size]) {
  proved require reader < @is_due.size, every option in options { option < reader }
  claim @is_due == old @is_due and @is_retrying == old @is_retrying
  claim every option in options { @readers[option].has(reader) }
  claim every option, readers in old @readers {
    every other in readers { @readers[option].has(other) }
  }

  claim never panics

  for option in options { @readers[option].add(reader) }
}

// Returns the options whose choice rests on this one, and forgets them.
pub fn Agenda.take_readers(edit self, option: Size) -> List<Size> {
  proved require option < @is_due.size
  claim @is_due == old @is_due and @is_retrying == old @is_retrying
  claim result == old @readers[option].keys()
    and every reader in result { option < reader < @is_due.size }
  claim every other, readers in old @readers {
    other == option or identical(@readers[other], readers)
  }

  replace(edit @readers[option], Set()).into_list()
}

// Whether a dead end that blames these options may only be there because one of them is waiting.
pub fn Agenda.is_too_soon_to_blame(self, options: [Size]) -> Bool {
  @is_retrying and not options.all(option => @is_involved[option])
}

pub fn Agenda.stop_retrying(edit self) { @is_retrying = false }

// Starts to retry the options that are involved in a dead end, which now include these.
pub fn Agenda.retry(edit self, options: [Size]) {
  proved require every option in options { option < @is_due.size }
  claim @is_due == old @is_due and identical(@readers, old @readers)
  claim never panics

  for option in options {
    if @is_involved[option] { continue }
    @is_involved[option] = true
    if @is_due[option] { @involved.push(option, is_earlier) }
  }

  @is_retrying = true
}

// Returns the heap's earliest option that's due, and drops those ahead of it.
inline fn first_due(edit heap: Heap<Size>, is_due: [Bool]) -> Size? {
  proved require are_below(heap, is_due.size)
  claim are_below(heap, is_due.size)
  claim if has_all_due(old heap, is_due) { has_all_due(heap, is_due) }
  claim if result is some(option) {
    option < is_due.size and is_due[option]
  } else {
    heap.size == 0
  }

  claim terminates
  claim never panics

  while heap.peek() is some(option) {
    decreases heap.size

    if is_due[option] { return option }
    heap.pop(is_earlier)
  }

  none
}

fn is_earlier(a: Size, b: Size) -> Bool { a < b }

pub spec fn are_added(before: [Bool], options: [Size], after: [Bool]) -> Bool {
  after.size == before.size and every option, is_due in after {
    is_due == (before[option] or any added in options { added == option })
  }
}

spec fn are_below(heap: Heap<Size>, count: Int) -> Bool {
  every option in heap.items() { option < count }
}

spec fn has_all_due(heap: Heap<Size>, is_due: [Bool]) -> Bool {
  every option in 0..is_due.size {
    if is_due[option] {
      any held in heap.items() { held == option }
    }
  }
}
