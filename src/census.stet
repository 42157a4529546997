// Notes what a process had when it ran out of handles. To list them at every failure could take
// hours, so one replay only counts them, and another lists them on the lines that the first chose.
part of replay

pub data Handle { number: Number, file: FileId }

// What a process had once a line had taken effect. There are only handles if the line is listed.
pub data Holding { line: Size, count: Size, handles: List<Handle> }

// A process's failures. The call and the holding are those of the one at which it had most.
pub data Shortage { first_line: Size, times: Size, call: Text, holding: Holding }

data Census {
  is_on: Bool = false,  // Most traces need none, and don't pay for it.
  listed_lines: Set<Size> = Set(),
  tally: Tally = Tally.new(),
  shortages: Map<ProcessId, Shortage> = Map(),
}

// Returns the processes that ran out, in the order of their first failures.
pub fn Replay.shortages(self) -> List<(ProcessId, Shortage)> {
  @census.shortages
    .map((process, shortage) => (process, shortage))
    .sorted_by(((_, shortage)) => shortage.first_line)
}

fn Replay.lines_to_list(self) -> Set<Size> {
  Set.of(@census.shortages.map((_, shortage) => shortage.holding.line))
}

// Called once each event has taken effect.
fn Replay.take_census(edit self, event: Event) {
  for place in @ledger.take_changes() { @census.tally.note_change(@ledger, place) }
  if event.action is :ran_out(call) { @ran_out(event.pid, call, event.line()) }
}

fn Replay.ran_out(edit self, pid: Pid, call: Str, line: Size) {
  process = @threads.get(pid)?.process else return
  failure = Shortage { first_line: line, times: 1, call, holding: @holding(process, line) }
  add_failures(edit @census.shortages, process, failure)
}

fn add_failures<K: Key + Plain>(edit shortages: Map<K, Shortage>, key: K, take more: Shortage) {
  from key

  edit known = shortages.get(key) else {
    shortages[key] = more
    return
  }

  known.first_line = min(known.first_line, more.first_line)
  known.times += more.times
  if more.holding.beats(known.holding) {
    known.call = take more.call
    known.holding = take more.holding
  }
}

fn Holding.beats(self, other: Holding) -> Bool {
  @count > other.count or (@count == other.count and @line < other.line)
}

fn Replay.holding(edit self, process: ProcessId, line: Size) -> Holding {
  Holding {
    line,
    count: @census.tally.count(@ledger, process),
    handles: if @census.listed_lines.has(line) { @handles_of(process) } else { [] },
  }
}

// Returns the handles in all the tables that the process's threads use.
fn Replay.handles_of(self, process: ProcessId) -> List<Handle> {
  var tables = Set<TableId>()
  for pid in @processes[process].threads {
    tables.add(@threads[pid].table else panic("a process lists only its running threads"))
  }

  @handles_in(tables)
}

fn Replay.handles_in(self, tables: Set<TableId>) -> List<Handle> {
  var found = Set<Handle>()
  for table in tables {
    for number, slot in @ledger.tables[table] { found.add(Handle { number, file: slot.file }) }
  }

  found.keys()
}
