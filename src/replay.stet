// Replays a trace's events on a ledger, and remembers where each file came from.
part blame, census, ends, fork_races, handles, number_races, passing, pipes, strangers, survey
part threads, unfollowed, waits, watches

import ./events {
  Aside, Direction, Event, Flow, Interest, Mention, Opening, Reopening, Spawn, Target,
}
import ./gaps { Gaps }
import ./ignoring { Ignored }
import ./inbox { Inbox }
import ./ledger {
  Cause, End, FileId, How, Ledger, Number, Place, ProcessId, Slot, TableId, slot_in,
}
import ./lines { Pid }
import ./rejoin { Span }
import ./tally { Tally }
import ./traces { Trace }

pub data Opened {
  line: Size,
  process: ProcessId,
  call: Text,
  is_exclusive: Bool,
  stack: List<Text>,
}

pub type Origin =
  | opened(Opened)
  | before_trace
  | received  // It's a copy from a process whose handle for it isn't known.
  | unseen    // It appeared during the trace, by a call that the trace doesn't show.

pub data File {
  origin: Origin,
  name: Text,
  may_be_pipe: Bool = false,  // It was opened by a path that could lead to one.
  raced_fork: Bool = false,   // A child may or may not have inherited it.
  sent_away: Bool = false,    // A copy was sent, and couldn't be followed.
}

const unknown_name = "unknown"

pub type Replay {
  pub readonly past_the_end: Size,              // The number of the line after the trace's last.
  pub readonly events: ProofOnly<List<Event>>,  // The trace that's being replayed.
  pub readonly ledger: Ledger = Ledger.new(),
  pub readonly files: List<File> = [],
  pub readonly processes: List<Process> = [],
  pub readonly gaps: Gaps = Gaps {},

  // These are for threads.stet.
  tables: List<Table> = [],
  threads: Map<Pid, Thread> = Map(),
  ids_after_exec: Map<Pid, Pid> = Map(),

  // These are for strangers.stet.
  strangers_are: Strangers,
  open_forks: Deque<OpenFork> = Deque(),

  // These are for ends.stet.
  pipe_ends: Map<EndId, PipeEnd> = Map(),
  reopened: Map<FileId, Reopened> = Map(),

  // This is for fork_races.stet, and goes by the line of the fork that each copy is for.
  kept_copies: Map<Size, List<KeptCopy>> = Map(),

  // Each of these is for the part that has its name.
  survey: Survey,
  number_races: NumberRaces = NumberRaces {},
  passing: Passing = Passing {},
  waits: Waits = Waits {},
  census: Census = Census {},
}
  // Files and tables have the same ids here as in the ledger.
  claim @files.size == @ledger.files.size and @tables.size == @ledger.tables.size

  // A table's users are exactly the threads that are on it.
  claim every pid, thread in @threads {
    if thread.table is some(table) { table < @tables.size and @tables[table].users.has(pid) }
  }
  claim every table in 0..@tables.size {
    every pid: Pid {
      if @tables[table].users.has(pid) { @threads.get(pid)?.table == table }
    }
  }

  // A process lists only its own threads.
  claim every id in 0..@processes.size {
    every pid: Pid {
      if @processes[id].threads.has(pid) {
        @threads.get(pid) is some(thread) and thread.process == id and thread.table is not none
      }
    }
  }

  // And it lists all of those that are running.
  claim every pid, thread in @threads {
    if thread.table is not none {
      thread.process < @processes.size and @processes[thread.process].threads.has(pid)
    }
  }

  // Each end of a pipe is the other end of its own other end.
  claim every file, end in @pipe_ends {
    file < @files.size and end.peer != file and @pipe_ends.get(end.peer)?.peer == file
  }

  // An end lists only files that have joined it, and all of those that are still open.
  claim every id, end in @pipe_ends {
    every file in end.later_files { @reopened.get(file) is some(joined) and joined.has(id) }
  }
  claim every file, joined in @reopened {
    file < @files.size and every id: EndId {
      if joined.has(id) {
        @pipe_ends.get(id) is some(end)
          and (end.later_files.has(file) or @ledger.files[file].end is not none)
      }
    }
  }

  // A wait that found a pipe's end is judged only by files of its other end.
  claim every _, found in @waits.ends_found {
    @pipe_ends.get(end_of(@reopened, found.wait.file, found.wait.direction)) is some(own)
      and every file in found.others { is_on(@reopened, file, own.peer) }
  }

  // A file is only recorded as opened if the trace has the call that opened it.
  claim every file in @files {
    if file.origin is :opened(opened) {
      any event in @events { opens(event, opened, file.name) }
    }
  }

  // A file keeps its id and its origin, and nothing takes back a doubt about it.
  claim every method {
    @files.size >= old @files.size and every id in 0..(old @files.size) {
      before = (old @files)[id]
      @files[id].origin == before.origin
        and @files[id].name == before.name
        and (@files[id].raced_fork or not before.raced_fork)
        and (@files[id].sent_away or not before.sent_away)
    }
  }

  // Nor is a missed close or an unexplained id ever forgotten.
  claim every method {
    @gaps.missed_closes.size >= old @gaps.missed_closes.size
      and @gaps.strangers.size >= old @gaps.strangers.size
  }

// Says that the gaps have just these events' unreadable lines.
pub spec fn lists_unreadable(gaps: Gaps, events: [Event]) -> Bool {
  gaps.unreadable_lines
    == events.filter(event => event.action is :aside(:unreadable)).map(event => event.span.first)
}

spec fn makes(event: Event, opening: Opening) -> Bool {
  match event.action {
    :open(only) => opening == only
    :open_pair(first, second) => opening == first or opening == second
    else => false
  }
}

spec fn Replay.has_opening(self, opening: Opening, line: Size) -> Bool {
  any event in @events { makes(event, opening) and event.span.last == line }
}

// Says that this event opened a file with this name, just where `opened` says.
pub spec fn opens(event: Event, opened: Opened, name: Str) -> Bool {
  event.span.last == opened.line and match event.action {
    :open(only) => describes(only, opened, name)
    :open_pair(first, second) => describes(first, opened, name) or describes(second, opened, name)
    else => false
  }
}

spec fn describes(opening: Opening, opened: Opened, name: Str) -> Bool {
  opening.name == name
    and opening.call == opened.call
    and opening.stack == opened.stack
    and opening.is_exclusive == opened.is_exclusive
}

pub fn Replay.is_ignored(self, file: FileId, ignored: Ignored) -> Bool {
  ignored.has(@files[file].name)
}

pub data Holder { process: ProcessId, number: Number }

// Says that one of the process's threads has this number as a handle for this file.
spec fn Replay.holds(self, process: ProcessId, number: Number, file: FileId) -> Bool {
  any _, thread in @threads {
    thread.process == process
      and thread.table is some(table)
      and slot_in(@ledger.tables, Place { table, number })?.file == file
  }
}

spec fn Replay.holds_nothing(self, process: ProcessId) -> Bool {
  every number: Number {
    every file: FileId { not @holds(process, number, file) }
  }
}

// Says that each file which ended between two states has this cause, and that the process it names
// really had the handle it names.
spec fn let_go(before: Replay, after: Replay, cause: Cause) -> Bool {
  after.ledger.files.size >= before.ledger.files.size and every id in 0..before.ledger.files.size {
    if before.ledger.files[id].end is none and after.ledger.files[id].end is some(end) {
      end.cause == cause and before.holds(cause.process, end.number, id)
    }
  }
}

spec fn Replay.is_running(self, actor: Actor) -> Bool {
  @threads.get(actor.pid) == Thread { process: actor.process, table: actor.table }
}

// Returns each handle that now stands for the file, in the order that the processes started.
pub fn Replay.holders(self, file: FileId) -> List<Holder> {
  claim every holder in result { @holds(holder.process, holder.number, file) }
  claim every process: ProcessId {
    every number: Number {
      if @holds(process, number, file) { result.has(Holder { process, number }) }
    }
  }

  var found = Set<Holder>()
  copies = @ledger.files[file].copies
  for place in copies {
    invariant every holder in found { @holds(holder.process, holder.number, file) }
    invariant every done: Place {
      every pid: Pid {
        if copies.has(done) and not _rest.has(done) and @tables[done.table].users.has(pid) {
          found.has(Holder { process: @threads[pid].process, number: done.number })
        }
      }
    }

    spec before = found
    users = @tables[place.table].users
    for pid in users {
      invariant every holder in found { @holds(holder.process, holder.number, file) }
      invariant every holder: Holder {
        if before.has(holder) { found.has(holder) }
      }

      invariant every done: Pid {
        if users.has(done) and not _rest.has(done) {
          found.has(Holder { process: @threads[done].process, number: place.number })
        }
      }

      prove @holds(@threads[pid].process, place.number, file)
      found.add(Holder { process: @threads[pid].process, number: place.number })
    }
  }

  found.keys().sorted_by(holder => (holder.process, holder.number))
}

// Who is acting, and when.
data Actor { pid: Pid, process: ProcessId, table: TableId, line: Size, is_on_return: Bool = false }

fn Actor.place(self, number: Number) -> Place { Place { table: @table, number } }

fn Actor.cause(self, how: How) -> Cause {
  Cause { how, line: @line, process: @process, is_on_return: @is_on_return }
}

// Replays the trace as a survey, then for real, and once more if there are handles to list.
pub fn run(
  trace: Trace,
  strangers_are: Strangers = :processes,
  finds_peak: Bool = false,
) -> Replay {
  proved require trace.is_in_order()
  claim result.events == trace.events
  claim result.gaps.skips_children == trace.skips_children
  claim result.gaps.may_skip_threads == trace.may_skip_threads
  claim lists_unreadable(result.gaps, trace.events) and result.gaps.is_in_order()

  past_the_end = trace.line_count + 1
  events: ProofOnly<List<Event>> = proof_only(trace.events)
  survey = Survey { is_on: true }
  surveyed = Replay { past_the_end, events, strangers_are, survey }.play(trace)
  is_on = finds_peak or trace.events.any(event => event.action is :aside(:ran_out(_)))
  informed = surveyed.start_again(Census { is_on, finds_peak }).play(trace)

  // Only now is it known on which lines to list a process's handles.
  listed_lines = informed.lines_to_list()
  if listed_lines.is_empty() { return informed }
  informed.start_again(Census { is_on, finds_peak, listed_lines }).play(trace)
}

// Returns a replay that hasn't begun, and has what the survey found.
fn Replay.start_again(take self, take census: Census) -> Replay {
  @survey.is_on = false
  Replay {
    past_the_end: @past_the_end,
    events: @events,
    strangers_are: @strangers_are,
    ledger: Ledger.new(keeps_changes: census.is_on),
    survey: take @survey,
    census,
  }
}

fn Replay.play(take self, trace: Trace) -> Replay {
  proved require @events == trace.events and @gaps.unreadable_lines.is_empty()
  proved require trace.is_in_order()
  claim result.events == trace.events
  claim result.gaps.skips_children == trace.skips_children
  claim result.gaps.may_skip_threads == trace.may_skip_threads
  claim lists_unreadable(result.gaps, trace.events) and result.gaps.is_in_order()

  for at, event in trace.events {
    invariant lists_unreadable(@gaps, trace.events[..at]) and @gaps.is_in_order()

    if @census.is_on { @meet(event) }
    @apply(event)
    if @census.is_on { @take_census(event, trace.events.get(at + 1)) }
  }

  @blame_delays()
  @finish_census()
  @gaps.skips_children = trace.skips_children
  @gaps.may_skip_threads = trace.may_skip_threads
  self
}

fn Replay.apply(edit self, event: Event) {
  proved require @events.has(event)
  claim @gaps.unreadable_lines
    == if event.action is :aside(:unreadable) {
      old @gaps.unreadable_lines + [event.span.first]
    } else {
      old @gaps.unreadable_lines
    }

  // Running out changes no lifetime, blame or warning.
  claim if event.action is :aside(:ran_out(_)) { identical(self, old self) }

  // Once a wait has shown that a process is dead, it holds no file.
  claim if event.action is :aside(:died(_)) and (old @threads).get(event.pid) is some(thread) {
    @holds_nothing(thread.process)
  }

  if event.action is :aside(aside) {
    @note_aside(event.pid, aside, event.line())
  } else if @actor(event) is some(actor) {
    @act(Actor { ..actor, is_on_return: event.action.is_on_return() }, event)
  }

  // Only now is the id free for another thread.
  if event.action is :gone(_) { @threads.swap_remove(event.pid) }
}

fn Replay.note_aside(edit self, pid: Pid, aside: Aside, line: Size) {
  match aside {
    :died(how) => if @threads.get(pid)?.process is some(process) {
      @end_process(Cause { how, line, process, is_on_return: true })
    }
    :write_failed(number, lacks_room) => {
      // A stranger has no table until it acts, so only a sibling's can stand in for it.
      writer = if @threads.has(pid) { @running(pid, line) } else { @sibling_of_stranger(line) }
      @note_room(writer else return, number, lacks_room)
    }
    :ran_out(_) => {}  // This is only for the census.
    :unreadable => {
      @gaps.unreadable_lines.push(line)
      @lose_track_of_every_pair()
    }
  }
}

fn Replay.act(edit self, actor: Actor, event: Event) {
  proved require @events.has(event) and actor.line == event.line()
  proved require @is_running(actor)
  claim if event.action is :gone(_) { @threads.get(actor.pid)?.table is none }

  // A split dup2 only counts as an act once it takes effect.
  if event.action is not :begin_redirect(_) { @tables[actor.table].has_acted = true }
  span = event.span
  match event.action {
    // These change the thread's handles.
    :open(opening) => @open_one(actor, opening, span)
    :open_pair(first, second) => @open_pair(actor, first, second)
    :duplicate(from, to, closes_on_exec) => {
      @forget(actor, to)
      @duplicate(actor, from, to, closes_on_exec, span)
    }
    :begin_redirect(to) => @begin_redirect(actor, to, span)
    :redirect(from, to, closes_on_exec) => @duplicate(actor, from, to, closes_on_exec, span)
    :mark(handle, closes_on_exec) => @mark(actor, @locate(actor, handle), closes_on_exec, span)
    :mark_range(low, high) => for place in @places_between(actor, low, high) {
      @mark(actor, place, true, span)
    }
    :close(handle) => @close_by_call(actor, @locate(actor, handle), span)
    :close_range(low, high) => for place in @places_between(actor, low, high) {
      @close_by_call(actor, place, span)
    }
    :found_closed(number) => @forget(actor, number)

    // These send data or handles through them.
    :flow(flow) if @survey.is_on => @survey_flow(actor, flow, span)
    :flow(flow) => @follow_flow(actor, flow, span)
    :send(socket, handles) => @send(actor, socket, handles, span)
    :receive(socket, handles, closes_on_exec) => @receive(actor, socket, handles, closes_on_exec)
    :lose_track(socket) => @lose_track(actor, socket)

    // These start and end threads and programs.
    :unshare => {
      @copies_table_until(actor.table, span.last)
      _ = @unshare(actor)
    }
    :spawn(spawn) => {
      @spawn(actor, spawn, span.last)
      if spawn.child is some(child) { @inherit_unfinished(actor, child) }
    }
    :takes_id(id) => @ids_after_exec[actor.pid] = id
    :exec(program) => {
      @learn_id(actor)
      @note_streams(actor)
      @exec(actor, program)
    }
    :thread_exits => @thread_exits(actor)
    :process_exits => @end_process(actor.cause(:exited))
    :gone(how) => @thread_gone(actor, how)
    :child_ended(child) => @child_ended(actor, child)

    :aside(_) => {}
  }
}
