// Which options a completion still has to choose, or choose again, and in what order.
//
// An option is only due again if something that its choice rested on has changed. The earliest goes
// first. But after a dead end, those that have been involved in one are retried by themselves, so
// the others wait until the clash is settled, however many dead ends that takes.

pub type Agenda {
  is_due: List<Bool>,
  // Whether each option has been at a dead end, or been blamed for one.
  pub readonly is_involved: List<Bool>,
  pub readonly is_retrying: Bool,
  // Both heaps may also hold options that are no longer due.
  due: Heap<Size>,
  involved: Heap<Size>,
  // For each option, the later ones whose choice rests on its present value.
  readers: List<Set<Size>>,
}

// At first, every option that isn't fixed is due.
pub fn Agenda.new(fixed: [Size?]) -> Agenda {
  var agenda = Agenda {
    is_due: List.filled(fixed.size, false),
    is_involved: List.filled(fixed.size, false),
    is_retrying: false,
    due: Heap(),
    involved: Heap(),
    readers: List.filled(fixed.size, Set<Size>()),
  }

  for option, choice in fixed {
    if choice is none { agenda.add(option) }
  }

  agenda
}

// Takes the option whose turn it is, or returns none if no option is due.
pub fn Agenda.next(edit self) -> Size? {
  if @is_retrying and take_first(edit @involved, edit @is_due) is some(option) { return option }
  @is_retrying = false
  take_first(edit @due, edit @is_due)
}

pub fn Agenda.add(edit self, option: Size) {
  if @is_due[option] { return }
  @is_due[option] = true
  @due.push(option, is_earlier)
  if @is_involved[option] { @involved.push(option, is_earlier) }
}

// Notes that the reader is due again as soon as one of these options changes.
pub fn Agenda.watch(edit self, reader: Size, options: [Size]) {
  for option in options { @readers[option].add(reader) }
}

pub fn Agenda.add_readers_of(edit self, option: Size) {
  for reader in replace(edit @readers[option], Set()) { @add(reader) }
}

// Whether a dead end that blames these options may only be there because one of them is waiting.
pub fn Agenda.is_too_soon_to_blame(self, options: [Size]) -> Bool {
  @is_retrying and not options.all(option => @is_involved[option])
}

pub fn Agenda.stop_retrying(edit self) { @is_retrying = false }

// Starts to retry the options that are involved in a dead end, which now include these. A new one
// isn't due, since it's only blamed once every option before the dead end has had its turn.
pub fn Agenda.retry(edit self, options: [Size]) {
  for option in options { @is_involved[option] = true }
  @is_retrying = true
}

fn take_first(edit heap: Heap<Size>, edit is_due: [Bool]) -> Size? {
  while heap.pop(is_earlier) is some(option) {
    if replace(edit is_due[option], false) { return option }
  }

  none
}

fn is_earlier(a: Size, b: Size) -> Bool { a < b }
