// Counts a process's handles without going through them. That's just the size of its table, unless
// its threads use several. A handle that has the same number and file in more than one counts once.
import ./ledger { FileId, Ledger, Number, Place, ProcessId, TableId }

// How many different files each number stands for, in a process that has several tables.
data Merged { by_number: Map<Number, Size> = Map(), total: Size = 0 }

pub type Tally {
  threads: Map<ProcessId, Map<TableId, Size>> = Map(),  // How many are on each of its tables.
  processes: Map<TableId, Set<ProcessId>> = Map(),
  merged: Map<ProcessId, Merged> = Map(),  // Each is made when it's first needed.
  changed: List<ProcessId> = [],
}

pub fn Tally.new() -> Tally { Tally {} }

pub fn Tally.add_thread(edit self, process: ProcessId, table: TableId) {
  edit count = @threads.get_or_insert(process, Map()).get_or_insert(table, 0)
  count += 1
  if count > 1 { return }
  @processes.get_or_insert(table, Set()).add(process)
  @merged.swap_remove(process)
  @changed.push(process)
}

pub fn Tally.remove_thread(edit self, process: ProcessId, table: TableId) {
  @threads[process][table] -= 1
  if @threads[process][table] > 0 { return }
  @threads[process].swap_remove(table)
  if @threads[process].is_empty() { @threads.swap_remove(process) }
  _ = @processes[table].swap_remove(process)
  if @processes[table].is_empty() { @processes.swap_remove(table) }
  @merged.swap_remove(process)
}

// Has to be called for each place that has changed, before the next count.
pub fn Tally.note_change(edit self, ledger: Ledger, place: Place) {
  processes = @processes.get(place.table) else return
  for process in processes {
    @changed.push(process)
    if edit @merged.get(process) is some(merged) {
      merged.recount(ledger, @threads[process].keys(), place.number)
    }
  }
}

// Returns every process that may have gained a handle since the last call, perhaps more than once.
pub fn Tally.take_changed(edit self) -> List<ProcessId> { replace(edit @changed, []) }

pub fn Tally.count(edit self, ledger: Ledger, process: ProcessId) -> Size {
  threads = @threads.get(process) else return 0
  if threads.size == 1 { return ledger.tables[threads.key_at(0)].size }
  @merged.get_or_insert_by(process, () => merge(ledger, threads.keys())).total
}

fn merge(ledger: Ledger, tables: [TableId]) -> Merged {
  var merged = Merged {}
  for table in tables {
    for number, _ in ledger.tables[table] {
      if not merged.by_number.has(number) { merged.recount(ledger, tables, number) }
    }
  }

  merged
}

fn Merged.recount(edit self, ledger: Ledger, tables: [TableId], number: Number) {
  files: Set<FileId> =
    Set.of(tables.filter_map(table => ledger.slot(Place { table, number })?.file))
  edit count = @by_number.get_or_insert(number, 0)
  @total += files.size - count
  count = files.size
}
