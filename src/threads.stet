// Follows processes and their threads, and which table of handles each thread uses.
part of replay

pub data Program { name: Text, line: Size }

pub data Process {
  pid: Pid,
  parent: ProcessId?,  // This is none if the trace doesn't show the process being started.
  started: Size,
  programs: List<Program> = [],  // A child's first is the one that its parent was running.
  threads: Set<Pid> = Set(),
  is_threaded: Bool = false,
  has_polled: Bool = false,
  ended: Size? = none,
}

// A thread that has called exit has no table, but may still have lines to come.
data Thread { process: ProcessId, table: TableId? }

// A process that strace attached to may have threads that the trace hasn't shown. They're all
// counted as one thread with this id, which Linux never gives out.
const unseen_threads: Pid = 999_999_999

data Table {
  // A family is a process that the trace doesn't show being started, and all its descendants.
  family: ProcessId,
  users: Set<Pid> = Set(),

  // The numbers that the trace has given out, here or in the tables that this was copied from, and
  // the line on which each last was.
  assigned: Map<Number, Size> = Map(),
  overlaps: Overlaps = Overlaps {},
  has_acted: Bool = false,
}

// Returns the program that was running just before this line took effect.
pub fn Process.program_at(self, line: Size) -> Str? {
  count = @programs.partition_point(program => program.line < line)
  @programs.get(count - 1)?.name
}

// When one call ends several threads, they're taken to go in this order. It decides a file's last
// handle if they have tables of their own.
fn Process.threads_in_order(self) -> List<Pid> { @threads.keys().sorted() }

// Returns none if the event's thread has already exited.
fn Replay.actor(edit self, event: Event) -> Actor? {
  claim result == @running(event.pid, event.line())

  // An unseen thread's only line may come after its process has ended.
  is_last_word = @strangers_are is :threads
    and event.action is :gone(_)
    and @processes.first()?.ended is not none
  if not @threads.has(event.pid) and not is_last_word { @add_stranger(event.pid, event.span.first) }
  @running(event.pid, event.line())
}

fn Replay.running(self, pid: Pid, line: Size) -> Actor? {
  thread = try @threads.get(pid)
  Actor { pid, process: thread.process, table: try thread.table, line }
}

fn Replay.add_unseen_threads(edit self, actor: Actor) {
  if not @threads.has(unseen_threads) { @add_thread(unseen_threads, actor.process, actor.table) }
}

fn Replay.add_thread(edit self, pid: Pid, process: ProcessId, table: TableId) {
  proved require @threads.get(pid)?.table is none

  @threads[pid] = Thread { process, table }
  @processes[process].threads.add(pid)
  if @processes[process].threads.size > 1 { @processes[process].is_threaded = true }
  @tables[table].users.add(pid)
  if @census.is_on { @census.tally.add_thread(process, table) }
}

// Takes a thread out of its process and off its table, and returns that table.
fn Replay.remove_thread(edit self, pid: Pid) -> TableId? {
  edit thread = try @threads.get(pid)
  table = try thread.table.take()
  _ = @processes[thread.process].threads.swap_remove(pid)
  _ = @tables[table].users.swap_remove(pid)
  if @census.is_on { @census.tally.remove_thread(thread.process, table) }
  table
}

fn Replay.copy_table(edit self, table: TableId) -> TableId {
  @tables.push(Table { family: @tables[table].family, assigned: @tables[table].assigned })
  @ledger.copy_table(table)
}

fn Replay.spawn(edit self, actor: Actor, spawn: Spawn, returns: Size) {
  // The child starts with exactly its parent's handles, on the same table only if it asked to
  // share.
  claim if spawn.child is some(child) {
    @threads.get(child)?.table is some(table)
      and (table == actor.table) == spawn.shares_table
      and every number: Number {
        slot_in(@ledger.tables, Place { table, number })
          == slot_in(old @ledger.tables, actor.place(number))
      }
  }

  child = spawn.child else {
    @open_forks.push_back(OpenFork { parent: actor.pid, line: actor.line, spawn })
    return
  }

  table = if spawn.shares_table { actor.table } else { @copy_table(actor.table) }
  @begin_fork(actor.table, RacingFork { child_table: table, returns })
  process = if spawn.is_thread { actor.process } else { @add_child(actor, child) }
  @take_over_id(child, process, table, actor)
}

// Adds a thread. If its id is in use, the trace has missed the end of the thread that had it.
fn Replay.take_over_id(edit self, pid: Pid, process: ProcessId, table: TableId, by: Actor) {
  claim @threads.get(pid) == Thread { process, table }
  claim every number: Number {
    slot_in(@ledger.tables, Place { table, number })
      == slot_in(old @ledger.tables, Place { table, number })
  }

  earlier = @threads.get(pid)?.process
  earlier_table = @remove_thread(pid)
  @add_thread(pid, process, table)
  if earlier is some(owner) and earlier_table is some(left) {
    @empty_if_unused(left, Cause { ..by.cause(:unseen), process: owner })
  }
}

fn Replay.add_child(edit self, parent: Actor, pid: Pid) -> ProcessId {
  var child = Process { pid, parent: parent.process, started: parent.line }
  if @processes[parent.process].programs.last() is some(program) { child.programs.push(program) }
  @processes.push(child)
  @processes.size - 1
}

// Gives the thread a table that no other thread uses, and returns it.
fn Replay.unshare(edit self, actor: Actor) -> TableId {
  proved require @is_running(actor)
  claim @is_running(Actor { ..actor, table: result }) and @tables[result].users.size == 1
  claim every number: Number {
    slot_in(@ledger.tables, Place { table: result, number })
      == slot_in(old @ledger.tables, actor.place(number))
  }

  if @tables[actor.table].users.size == 1 { return actor.table }
  table = @copy_table(actor.table)
  _ = @remove_thread(actor.pid)
  @add_thread(actor.pid, actor.process, table)
  table
}

// A process that strace attached to goes by one thread's id, until an exec shows its own.
fn Replay.learn_id(edit self, actor: Actor) {
  id = @ids_after_exec.swap_remove(actor.pid) else actor.pid
  if @threads.get(unseen_threads) is some(unseen)
      and unseen.process == actor.process
      and unseen.table is not none {
    @processes[actor.process].pid = id
  }
}

spec fn after_exec(before: Slot?) -> Slot? {
  if before is some(slot) and slot.closes_on_exec { none } else { before }
}

// The other threads end, and the one that's left takes the id of its process.
fn Replay.exec(edit self, actor: Actor, name: Str) {
  proved require @is_running(actor)

  // The new program has exactly the handles that weren't marked.
  claim @threads.get(@processes[actor.process].pid)?.table is some(table) and every number: Number {
    slot_in(@ledger.tables, Place { table, number })
      == after_exec(slot_in(old @ledger.tables, actor.place(number)))
  }

  for other in @processes[actor.process].threads_in_order() {
    invariant @is_running(actor)
    invariant every number: Number {
      slot_in(@ledger.tables, actor.place(number))
        == slot_in(old @ledger.tables, actor.place(number))
    }

    if other != actor.pid { @end_thread(other, actor.cause(:exec)) }
  }

  table = @unshare(actor)
  @close_marked(Actor { ..actor, table })
  @processes[actor.process].programs.push(Program { name, line: actor.line })
  prove every number: Number {
    slot_in(@ledger.tables, Place { table, number })
      == after_exec(slot_in(old @ledger.tables, actor.place(number)))
  }

  leader = @processes[actor.process].pid
  if actor.pid != leader {
    _ = @remove_thread(actor.pid)
    @threads.swap_remove(actor.pid)
    @take_over_id(leader, actor.process, table, actor)
  }
}

fn Replay.close_marked(edit self, actor: Actor) {
  proved require @is_running(actor) and @tables[actor.table].users.size == 1
  claim let_go(old self, self, actor.cause(:exec))
  claim every number: Number {
    slot_in(@ledger.tables, actor.place(number))
      == after_exec(slot_in(old @ledger.tables, actor.place(number)))
  }

  @ledger.exec(actor.table, actor.cause(:exec))
}

fn Replay.end_thread(edit self, pid: Pid, cause: Cause) {
  proved require @threads.get(pid)?.process == cause.process
  claim @threads.get(pid) == Thread { process: cause.process, table: none }
  claim every other: Pid {
    other == pid or @threads.get(other) == (old @threads).get(other)
  }

  claim let_go(old self, self, cause)

  // Its table is emptied if no other thread is on it, and every other handle stays.
  claim every place: Place {
    is_unused =
      (old @threads).get(pid)?.table == place.table and @tables[place.table].users.is_empty()
    slot_in(@ledger.tables, place)
      == if is_unused { none } else { slot_in(old @ledger.tables, place) }
  }

  @give_up(pid, cause.line)
  if @remove_thread(pid) is some(table) { @empty_if_unused(table, cause) }
  if @processes[cause.process].threads.is_empty() { @processes[cause.process].ended = cause.line }
}

// A whole process ends by exit_group, so a plain exit suggests that it has other threads. That's
// unless the trace has shown it from the start of its program.
fn Replay.thread_exits(edit self, actor: Actor) {
  proved require @is_running(actor)

  if actor.process == 0 and @processes[0].programs.is_empty() and @processes[0].threads.size == 1 {
    @add_unseen_threads(actor)
  }

  @end_thread(actor.pid, actor.cause(:exited))
}

fn Replay.thread_gone(edit self, actor: Actor, how: How) {
  proved require @is_running(actor)

  if how is :killed and @threads.get(unseen_threads)?.process == actor.process {
    @end_process(actor.cause(how))
  }

  @end_thread(actor.pid, actor.cause(how))
}

fn Replay.empty_if_unused(edit self, table: TableId, cause: Cause) {
  if not @tables[table].users.is_empty() { return }
  @ledger.empty_table(table, cause)
  @tables[table].assigned = Map()
}

fn Replay.end_process(edit self, cause: Cause) {
  claim @holds_nothing(cause.process)

  pids = @processes[cause.process].threads_in_order()
  for at, pid in pids {
    invariant every other, thread in @threads {
      if thread.process == cause.process and thread.table is not none { pids[at..].has(other) }
    }

    @end_thread(pid, cause)
  }
}

// This only matters if the child wasn't traced to its end.
fn Replay.child_ended(edit self, parent: Actor, child: Pid) {
  process = @threads.get(child)?.process else return
  if @processes[process].parent == parent.process {
    @end_process(Cause { how: :unseen, line: parent.line, process })
  }
}
