// Notes what a process had when it ran out of handles, or had the most of any. To list them each
// time could take hours, so one replay only counts them, and another lists them on the lines that
// the first chose.
part of replay

pub data Handle { number: Number, file: FileId }

// What a process had once a line had taken effect. There are only handles if the line is listed.
pub data Holding { line: Size, count: Size, handles: List<Handle> }

// A process's failures. The call and the holding are those of the one at which it had most.
pub data Shortage { first_line: Size, times: Size, call: Text, holding: Holding }

pub data Peak { process: ProcessId, holding: Holding }

// An id that no fork has returned is only given a process once it acts, so its failures wait. The
// parent is there if it looks like the child of a fork that never returned.
data Unplaced { shortage: Shortage, parent: Actor? }

data Census {
  is_on: Bool = false,  // Most traces need none, and don't pay for it.
  finds_peak: Bool = false,
  listed_lines: Set<Size> = Set(),
  tally: Tally = Tally.new(),
  shortages: Map<ProcessId, Shortage> = Map(),
  unplaced: Map<Pid, Unplaced> = Map(),
  peak: Peak? = none,
}

// Returns the processes that ran out, in the order of their first failures.
pub fn Replay.shortages(self) -> List<(ProcessId, Shortage)> {
  @census.shortages
    .map((process, shortage) => (process, shortage))
    .sorted_by(((_, shortage)) => shortage.first_line)
}

pub fn Replay.finds_peak(self) -> Bool { @census.finds_peak }

// Returns none if nobody had a handle.
pub fn Replay.peak(self) -> read Peak? { @census.peak }

fn Replay.lines_to_list(self) -> Set<Size> {
  var lines = Set.of(@census.shortages.map((_, shortage) => shortage.holding.line))
  if @census.peak is some(peak) { lines.add(peak.holding.line) }
  lines
}

// Called once each event has taken effect.
fn Replay.take_census(edit self, event: Event, next: read Event?) {
  // Counting opens and closes nothing, and adds no file and no gap.
  claim identical(@ledger.tables, old @ledger.tables)
    and identical(@ledger.files, old @ledger.files)
  claim identical(@files, old @files) and @gaps == old @gaps

  for place in @ledger.take_changes() { @census.tally.note_change(@ledger, place) }
  if event.action is :aside(:ran_out(call)) { @ran_out(event.pid, call, event.line()) }
  if next?.line() == event.line() { return }
  for process in @census.tally.take_changed() { @note_peak(process, event.line()) }
}

fn Replay.note_peak(edit self, process: ProcessId, line: Size) {
  if not @census.finds_peak { return }
  count = @census.tally.count(@ledger, process)
  is_higher = match @census.peak {
    some(peak) => (-count, line, @processes[process].pid)
      < (-peak.holding.count, peak.holding.line, @processes[peak.process].pid)
    none => count > 0
  }

  if is_higher {
    @census.peak = Peak { process, holding: @holding(process, line) }
  }
}

fn Replay.ran_out(edit self, pid: Pid, call: Str, line: Size) {
  process = @threads.get(pid)?.process else match @kin_of_stranger(line) {
    :sibling_of(thread) | :forked_by(thread, Spawn { is_thread: true, .. }) => thread.process
    :forked_by(parent, _) => return @ran_out_unplaced(pid, parent, call, line)
    :nobody => return @ran_out_unplaced(pid, none, call, line)
  }

  holding = @holding(process, line)
  @add_shortage(process, Shortage { first_line: line, times: 1, call, holding })
}

fn Replay.ran_out_unplaced(edit self, pid: Pid, parent: Actor?, call: Str, line: Size) {
  holding = match parent {
    some(forker) => @inheritance(forker.table, line)
    none => Holding { line, count: 0, handles: [] }
  }

  shortage = Shortage { first_line: line, times: 1, call, holding }
  id = @unplaced_id(pid)
  if edit @census.unplaced.get(id) is some(known) {
    known.shortage.add(shortage)
  } else {
    @census.unplaced[id] = Unplaced { shortage, parent }
  }
}

// With --threads, the ids that come before the first process has acted are all its own.
fn Replay.unplaced_id(self, pid: Pid) -> Pid {
  is_first = @strangers_are is :threads and @processes.is_empty()
  if is_first and not @census.unplaced.is_empty() { @census.unplaced.key_at(0) } else { pid }
}

// Gives a new id a process if the event will, so as to see what it had before that event. A new
// family has had its handles from before the trace all along.
fn Replay.meet(edit self, event: Event) {
  claim if event.action is :aside(:ran_out(_)) { identical(self, old self) }

  if @threads.has(event.pid) or event.action is :aside(_) { return }
  id = @unplaced_id(event.pid)
  next_process = @processes.size
  process = @actor(event)?.process else return
  is_new_family = process == next_process and @processes[process].parent is none
  if @census.unplaced.swap_remove(id) is some(unplaced) {
    var shortage = unplaced.shortage
    if is_new_family and shortage.holding.count == 0 {
      shortage.holding = @holding(process, shortage.first_line)
    }

    @add_shortage(process, shortage)
  }

  if not is_new_family { return }
  since = if process == 0 {
    1
  } else {
    min(event.span.first, @census.shortages.get(process)?.first_line else event.span.first)
  }

  if since < event.line() { @note_peak(process, since) }
}

// An id that never acts still needs a name in the report.
fn Replay.finish_census(edit self) {
  for pid, unplaced in replace(edit @census.unplaced, Map()) {
    if unplaced.parent is some(parent) {
      _ = @add_child(parent, pid)
    } else {
      @processes.push(Process { pid, parent: none, started: unplaced.shortage.first_line })
    }

    @add_shortage(@processes.size - 1, unplaced.shortage)
  }
}

fn Replay.add_shortage(edit self, process: ProcessId, take shortage: Shortage) {
  if edit @census.shortages.get(process) is some(known) {
    known.add(shortage)
  } else {
    @census.shortages[process] = shortage
  }
}

fn Shortage.add(edit self, take more: Shortage) {
  // No failure is lost, and the one that's kept is the first of those with the most handles.
  claim @times == old @times + old more.times
    and @first_line == min(old @first_line, old more.first_line)
  claim every other in [old @holding, old more.holding] {
    @holding.count > other.count or (@holding.count == other.count and @holding.line <= other.line)
  }

  claim (@call == old @call and @holding == old @holding)
    or (@call == old more.call and @holding == old more.holding)

  @first_line = min(@first_line, more.first_line)
  @times += more.times
  if more.holding.beats(@holding) {
    @call = take more.call
    @holding = take more.holding
  }
}

fn Holding.beats(self, other: Holding) -> Bool {
  @count > other.count or (@count == other.count and @line < other.line)
}

fn Replay.holding(edit self, process: ProcessId, line: Size) -> Holding {
  claim result.line == line
  claim if @census.listed_lines.has(line) { @lists(process, result.handles) }

  Holding {
    line,
    count: @census.tally.count(@ledger, process),
    handles: if @census.listed_lines.has(line) { @handles_of(process) } else { [] },
  }
}

// Returns what a child would have if it were forked from this table now.
fn Replay.inheritance(self, table: TableId, line: Size) -> Holding {
  Holding {
    line,
    count: @ledger.tables[table].size,
    handles: if @census.listed_lines.has(line) { handles_in(@ledger, Set.of([table])) } else { [] },
  }
}

// Says that these are all of the process's handles, once each, and no others.
spec fn Replay.lists(self, process: ProcessId, handles: [Handle]) -> Bool {
  has_no_repeats(handles) and every handle: Handle {
    handles.has(handle) == @holds(process, handle.number, handle.file)
  }
}

spec fn has_no_repeats(handles: [Handle]) -> Bool {
  every i in 0..handles.size {
    every j in 0..i { handles[i] != handles[j] }
  }
}

spec fn is_in(ledger: Ledger, table: TableId, handle: Handle) -> Bool {
  slot_in(ledger.tables, Place { table, number: handle.number })?.file == handle.file
}

// Returns the handles in all the tables that the process's threads use.
fn Replay.handles_of(self, process: ProcessId) -> List<Handle> {
  claim @lists(process, result)

  var tables = Set<TableId>()
  threads = @processes[process].threads
  for pid in threads {
    invariant every table in tables {
      any _, thread in @threads { thread.process == process and thread.table == table }
    }

    invariant every done: Pid {
      if threads.has(done) and not _rest.has(done) {
        @threads.get(done)?.table is some(table) and tables.has(table)
      }
    }

    tables.add(@threads[pid].table else panic("a process lists only its running threads"))
  }

  handles_in(@ledger, tables)
}

fn handles_in(ledger: Ledger, tables: Set<TableId>) -> List<Handle> {
  claim has_no_repeats(result)
  claim every handle in result {
    any table in tables { is_in(ledger, table, handle) }
  }

  claim every table in tables {
    every handle: Handle {
      if is_in(ledger, table, handle) { result.has(handle) }
    }
  }

  var found = Set<Handle>()
  for table in tables {
    invariant every handle in found {
      any other in tables { is_in(ledger, other, handle) }
    }

    invariant every done: TableId {
      every handle: Handle {
        if tables.has(done) and not _rest.has(done) and is_in(ledger, done, handle) {
          found.has(handle)
        }
      }
    }

    spec before = found
    slots = ledger.tables[table]
    for number, slot in slots {
      invariant every handle in found { before.has(handle) or is_in(ledger, table, handle) }
      invariant every handle: Handle {
        if before.has(handle) or (is_in(ledger, table, handle) and not _rest.has(handle.number)) {
          found.has(handle)
        }
      }

      found.add(Handle { number, file: slot.file })
    }
  }

  found.keys()
}
