// Replays a trace's events on a ledger, and remembers where each file came from.
part threads

import ./events { Event, Kind, Mention, Opening, Spawn }
import ./ledger { Cause, FileId, How, Ledger, Number, Place, ProcessId, TableId }
import ./lines { Pid }
import ./traces { Trace }

pub data Opened { line: Size, process: ProcessId, number: Number, call: Text, stack: List<Text> }

pub type Origin = opened(Opened) | before_trace(Number)

pub data File { origin: Origin, name: Text, kind: Kind = :plain }

pub type Replay {
  pub readonly past_the_end: Size,  // The number of the line after the trace's last.
  pub readonly ledger: Ledger = Ledger.new(),
  pub readonly files: List<File> = [],  // These have the same ids as the ledger's.
  pub readonly processes: List<Process> = [],
  tables: List<Table> = [],  // So do these.
  threads: Map<Pid, Thread> = Map(),
}

pub data Holder { process: ProcessId, number: Number }

// Returns each handle that now stands for the file, in the order that the processes started.
pub fn Replay.holders(self, file: FileId) -> List<Holder> {
  var found = Set<Holder>()
  for place in @ledger.files[file].copies {
    for pid in @tables[place.table].users {
      found.add(Holder { process: @threads[pid].process, number: place.number })
    }
  }

  found.keys().sorted_by(holder => (holder.process, holder.number))
}

// Who is acting, and when.
data Actor { pid: Pid, process: ProcessId, table: TableId, line: Size }

fn Actor.place(self, number: Number) -> Place { Place { table: @table, number } }
fn Actor.cause(self, how: How) -> Cause { Cause { how, line: @line, process: @process } }

pub fn run(trace: Trace) -> Replay {
  var replay = Replay { past_the_end: trace.line_count + 1 }
  for event in trace.events { replay.apply(event) }
  replay
}

fn Replay.apply(edit self, event: Event) {
  if event.action is :unreadable { return }
  if @actor(event) is some(actor) { @act(actor, event) }

  // Only now is the id free for another thread.
  if event.action is :gone(_) { @threads.swap_remove(event.pid) }
}

fn Replay.act(edit self, actor: Actor, event: Event) {
  match event.action {
    :open(opening) => _ = @open(actor, opening)
    :open_pair(first, second) => {
      _ = @open(actor, first)
      _ = @open(actor, second)
    }
    :duplicate(from, to, closes_on_exec) => @ledger.duplicate(
      @locate(actor, from),
      actor.place(to),
      closes_on_exec,
      actor.cause(:replaced),
    )
    :mark(handle, closes_on_exec) => @ledger.mark(@locate(actor, handle), closes_on_exec)
    :close(handle) => @ledger.release(@locate(actor, handle), actor.cause(:closed))
    :close_range(low, high) => for place in @places_between(actor, low, high) {
      @ledger.release(place, actor.cause(:closed))
    }
    :mark_range(low, high) => for place in @places_between(actor, low, high) {
      @ledger.mark(place, true)
    }
    :unshare => _ = @unshare(actor)
    :spawn(spawn) => @spawn(actor, spawn)
    :exec(program) => @exec(actor, program)
    :thread_exits => @end_thread(actor.pid, actor.cause(:exited))
    :process_exits => @end_process(actor.cause(:exited))
    :gone(how) => @end_thread(actor.pid, actor.cause(how))
    :child_ended(child) => @child_ended(actor, child)
    :unreadable => {}
  }
}

fn Replay.open(edit self, actor: Actor, opening: Opening) -> FileId {
  origin = Origin.opened(Opened {
    line: actor.line,
    process: actor.process,
    number: opening.number,
    call: opening.call,
    stack: opening.stack,
  })

  file = File { origin, name: opening.name, kind: opening.kind }
  @add_file(actor, opening.number, opening.closes_on_exec, file)
}

// The kernel only gives out a free number, so if this one is in use, the trace has missed a close.
fn Replay.add_file(
  edit self,
  actor: Actor,
  number: Number,
  closes_on_exec: Bool,
  take file: File,
) -> FileId {
  @files.push(file)
  @ledger.open(actor.place(number), closes_on_exec, actor.cause(:unseen))
}

// Returns the place of a handle that a call has used, which must have been open.
fn Replay.locate(edit self, actor: Actor, handle: Mention) -> Place {
  place = actor.place(handle.number)
  if @ledger.slot(place) is none {
    file = File { origin: :before_trace(handle.number), name: handle.label else "unknown" }
    _ = @add_file(actor, handle.number, false, file)
  }

  place
}

fn Replay.places_between(self, actor: Actor, low: Int, high: Int) -> List<Place> {
  numbers = @ledger.tables[actor.table].keys().filter(number => low <= number <= high)
  numbers.sorted().map(number => actor.place(number))
}
