// Finds a place for a stranger, which is an id that appears though no fork has returned it.
part of replay

// What to make of an id that appears with no fork to explain it.
pub type Strangers = processes | threads

// A fork that never returned, and whose child hasn't appeared yet.
data OpenFork { parent: Pid, line: Size, spawn: Spawn }

type Kin =
  | forked_by(parent: Actor, Spawn)  // That fork never returned.
  | sibling_of(Actor)
  | nobody

// Says whose a stranger is, if it appears on this line.
fn Replay.kin_of_stranger(self, line: Size) -> Kin {
  for fork in @open_forks {
    if @running(fork.parent, fork.line) is some(parent) { return :forked_by(parent, fork.spawn) }
  }

  :sibling_of(@sibling_of_stranger(line) else return :nobody)
}

// With --threads, a stranger belongs to the first process. This returns any running thread of that.
fn Replay.sibling_of_stranger(self, line: Size) -> Actor? {
  if @strangers_are is not :threads { return none }
  if @running(unseen_threads, line) is some(unseen) { return unseen }
  for pid in (try @processes.first()).threads { return @running(pid, line) }
  none
}

fn Replay.add_stranger(edit self, pid: Pid, line: Size) {
  proved require not @threads.has(pid)

  kin = @kin_of_stranger(line)
  @use_up_open_fork()
  match kin {
    :forked_by(parent, spawn) => @spawn(parent, Spawn { ..spawn, child: pid }, line)
    :sibling_of(sibling) => @add_thread(pid, sibling.process, sibling.table)
    :nobody => {
      if not @processes.is_empty() { @gaps.strangers.push(pid) }
      @add_family(pid, line)
      if @strangers_are is :threads and @running(pid, line) is some(first) {
        @add_unseen_threads(first)
      }
    }
  }
}

// A fork explains only one stranger, and none once its parent is gone.
fn Replay.use_up_open_fork(edit self) {
  while @open_forks.pop_front() is some(fork) {
    if @running(fork.parent, fork.line) is not none { return }
  }
}

fn Replay.add_family(edit self, pid: Pid, line: Size) {
  proved require not @threads.has(pid)

  // Whatever a process has before its first line is recorded as being from before the trace.
  claim @running(pid, line) is some(first) and every number: Number {
    if @file_at(first, number) is some(id) { @files[id].origin is :before_trace }
  }

  process = @processes.size
  @processes.push(Process { pid, parent: none, started: line })
  @tables.push(Table { family: process })
  table = @ledger.add_table()
  @add_thread(pid, process, table)
  @add_early_handles(Actor { pid, process, table, line })
}
