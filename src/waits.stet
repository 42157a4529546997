// Follows each wait through its life, in the order of this file:
// - It begins when a call blocks.
// - It's over when it's cut short, or finds the pipe's end. blame.stet then judges it.
// - One that was cut short is forgotten if the process turns out to have got past it.
part of replay

// A process that's trying to read from or write to a file.
pub data Wait {
  process: ProcessId,
  number: Number,
  file: FileId,
  direction: Direction,
  span: Span,
  is_polled: Bool,        // It's waiting for other things too.
  epoll: FileId? = none,  // The set whose watch this is.
  reopenings: Size = 0,   // How many files had joined the other end when the wait was over.
}

// Waits are for the same thing if they're on the same end, or the same file if that has no end.
pub data Awaited { id: FileId, direction: Direction }

pub fn Replay.awaited(self, file: FileId, direction: Direction) -> Awaited {
  Awaited { id: end_of(@reopened, file, direction), direction }
}

// A pipe that has ended can be reopened and end again, so each time counts by itself.
data Finding { process: ProcessId, awaited: Awaited, reopenings: Size }

fn Replay.finding(self, wait: Wait) -> Finding {
  Finding {
    process: wait.process,
    awaited: @awaited(wait.file, wait.direction),
    reopenings: wait.reopenings,
  }
}

data Poll { span: Span, may_show_end: Bool }

// The first call by which a process found that a pipe had ended, its last poll before that, and the
// files that the other end then had.
data FoundEnd { wait: Wait, poll: Poll?, others: List<FileId> }

data Waits {
  blocked: Map<Pid, List<Wait>> = Map(),  // Those that have begun, and aren't over.
  stalls_by_process: Map<ProcessId, Map<Awaited, Stall>> = Map(),  // Those that were cut short.
  ends_found: Map<Finding, FoundEnd> = Map(),  // Those that lasted until their pipe ended.
  delays: List<Stall> = [],  // Those of `ends_found` that are blamed, once the trace has ended.
  unfollowed: Unfollowed = Unfollowed {},

  // The call that finds a pipe's end may not be the one that waited for it.
  latest_polls: Map<ProcessId, Poll> = Map(),
  latest_writes: Map<Pid, (Number, Span)> = Map(),

  watches: Map<FileId, Map<Number, Watch>> = Map(),  // The pipes in each epoll's set.
  lacking_room: Set<(ProcessId, Awaited)> = Set(),   // Its latest write there found the pipe full.
  started_on: Map<EndId, Set<ProcessId>> = Map(),    // Who has started a program on each pipe.
}

fn Replay.follow_flow(edit self, actor: Actor, flow: Flow, span: Span) {
  match flow {
    // A wait begins.
    :block(handle, direction) => {
      if direction is :writing { @note_room(actor, handle.number, lacks_room: false) }
      @block(actor, Target { number: handle.number, direction }, span, is_polled: false)
    }
    :block_in_poll(targets, is_shortened) => {
      for target in targets { @block(actor, target, span, is_polled: true) }
      if is_shortened { @waits.unfollowed.begin_poll(actor, span) }
    }
    :block_in_epoll(epoll) => for target in @watched_by(actor, epoll) {
      @block(actor, target, span, is_polled: true, epoll: @file_at(actor, epoll))
    }

    // It's over.
    :give_up => @give_up(actor.pid, actor.line)
    :end_of_file(handle, direction) => {
      @waits.latest_writes.swap_remove(actor.pid)
      @end_of_file(actor, Target { number: handle.number, direction }, span)
    }
    :broken_pipe => if @waits.latest_writes.swap_remove(actor.pid) is some((number, write)) {
      @end_of_file(actor, Target { number, direction: :writing }, write)
    }

    // It's forgotten.
    :transfer(handle, direction, _) => {
      if direction is :writing { @waits.latest_writes[actor.pid] = (handle.number, span) }
      @transfer(actor, Target { number: handle.number, direction })
    }
    :poll_returned(may_show_end) => @poll_returned(actor, Poll { span, may_show_end })

    // These only bear on how a wait is judged.
    :came_up_short(handle) => @note_room(actor, handle.number, lacks_room: true)
    :watch(epoll, watched, interest) => @watch(actor, epoll, watched, interest)
    :shut_down(number) => @shut_down(actor, number)
  }
}

// Where a wait begins.

fn Replay.block(
  edit self,
  actor: Actor,
  target: Target,
  span: Span,
  is_polled: Bool,
  epoll: FileId? = none,
) {
  if is_polled { @processes[actor.process].has_polled = true }
  file = @file_at(actor, target.number) else return
  wait = Wait {
    process: actor.process,
    number: target.number,
    file,
    direction: target.direction,
    span,
    is_polled,
    epoll,
  }

  @waits.blocked.get_or_insert(actor.pid, []).push(wait)
}

// Where a wait is over, and is judged.

// The thread's wait has been cut short by a signal, by its own end or by the end of the trace.
fn Replay.give_up(edit self, pid: Pid, line: Size) {
  @waits.unfollowed.give_up_poll(pid, line)
  waits = @waits.blocked.swap_remove(pid) else return
  for wait in waits {
    if @is_idle_watch(wait) { continue }
    var ended = Wait { ..wait, span: Span { first: wait.span.first, last: line } }
    if @other_end(wait.file, wait.direction) is some(peer) {
      @prune(peer)
      ended.reopenings = @pipe_ends[peer].reopenings
    }

    awaited = @awaited(wait.file, wait.direction)
    @waits.forget_hang(wait.process, awaited)
    @note_unfollowed_read(wait)
    stall = @stall(ended, @blame_for_hang(ended) else continue)
    @waits.stalls_by_process.get_or_insert(wait.process, Map())[awaited] = stall
  }
}

// The call that finds a pipe's end may follow a wait that a signal interrupted, or a poll.
fn Replay.end_of_file(edit self, actor: Actor, target: Target, call: Span) {
  Target { number, direction } = target
  file = @file_at(actor, number) else return
  earlier = copy @waits.stalls_by_process.get(actor.process)?.get(@awaited(file, direction))
  @transfer(actor, target)
  peer = @other_end(file, direction) else return
  @prune(peer)
  reopenings = @pipe_ends[peer].reopenings

  // A wait that was blamed on an earlier ending isn't this one.
  interrupted = if earlier is some(stall)
      and (stall.is_hang() or stall.wait.reopenings == reopenings) {
    some(stall.wait.span.first)
  } else {
    none
  }

  span = Span { first: interrupted else call.first, last: call.last }
  wait = Wait {
    process: actor.process,
    number,
    file,
    direction,
    span,
    is_polled: false,
    reopenings,
  }

  poll = if interrupted is none and direction is :reading {
    @waits.latest_polls.get(actor.process)
  } else {
    none
  }

  found = FoundEnd { wait, poll, others: @files_on(peer) }
  _ = @waits.ends_found.get_or_insert(@finding(wait), found)
}

// This waits for the end of the trace, since strace may print the call that finds a pipe's end
// before the kill or the exec that closed it.
fn Replay.blame_delays(edit self) {
  for found in @waits.ends_found.values() {
    (file, end) = @ending_of(found.others) else continue
    span = Span { first: found.waiting_since(end.cause), last: found.wait.span.last }
    wait = Wait { ..found.wait, span }
    if @blame_for_delay(wait, file, end) is some(blame) { @waits.delays.push(@stall(wait, blame)) }
  }
}

fn FoundEnd.waiting_since(self, cause: Cause) -> Size {
  if @poll is some(poll)
      and poll.span.first < cause.line
      and (cause.line < poll.span.last or (poll.may_show_end and is_printed_late(cause.how))) {
    return poll.span.first
  }

  @wait.span.first
}

// Where a wait is forgotten.

fn Replay.transfer(edit self, actor: Actor, target: Target) {
  file = @file_at(actor, target.number) else return
  awaited = @awaited(file, target.direction)
  if edit @pipe_ends.get(awaited.id) is some(end) {
    end.users.add((actor.process, target.direction))
  }

  _ = @waits.lacking_room.swap_remove((actor.process, awaited))

  // Data has moved, so an earlier wait that a signal interrupted wasn't a hang after all.
  @waits.forget_hang(actor.process, awaited)
}

fn Replay.poll_returned(edit self, actor: Actor, poll: Poll) {
  @waits.latest_polls[actor.process] = poll
  @waits.unfollowed.polls.swap_remove(actor.process)
  @processes[actor.process].has_polled = true
  edit stalls = @waits.stalls_by_process.get(actor.process) else return
  stalls.retain((_, stall) => not (stall.wait.is_polled and stall.is_hang()))
}

fn Waits.forget_hang(edit self, process: ProcessId, key: Awaited) {
  @unfollowed.reads.swap_remove((process, key))
  edit stalls = @stalls_by_process.get(process) else return
  if stalls.get(key) is some(stall) and stall.is_hang() { stalls.swap_remove(key) }
}
