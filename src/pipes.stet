// Finds the waits on pipes that didn't end when they should have, and who held the other end.
part of replay

// One end of a pipe or of a socket pair, and the processes that have moved data through it.
data PipeEnd { peer: FileId, users: Set<(ProcessId, Direction)> = Set() }

// A process that's trying to read from or write to a file.
pub data Wait { process: ProcessId, number: Number, file: FileId, direction: Direction, span: Span }

// `has_used` says whether it ever did what the waiting process was waiting for.
pub data Suspect { holder: Holder, has_used: Bool }

pub type Blame =
  | held_by(List<Suspect>)  // The other end was still open when the wait was cut short.
  | let_go_late(Suspect, Cause)
  | unknown

pub data Stall { wait: Wait, blame: Blame }

// Returns the stalls in the order that they began.
pub fn Replay.stalls(self) -> List<Stall> {
  @stalls_by_process.values()
    .flat_map(stalls => stalls.values())
    .sorted_by(stall => stall.wait.span.first)
}

fn Replay.connect(edit self, first: FileId, second: FileId) {
  @pipe_ends[first] = PipeEnd { peer: second }
  @pipe_ends[second] = PipeEnd { peer: first }
}

fn Replay.wait_on(self, actor: Actor, target: Target, span: Span) -> Wait? {
  file = (try @ledger.slot(actor.place(target.number))).file
  Wait { process: actor.process, number: target.number, file, direction: target.direction, span }
}

// Data has moved, so an earlier wait that a signal interrupted wasn't a stall after all.
fn Replay.transfer(edit self, actor: Actor, target: Target) {
  file = @ledger.slot(actor.place(target.number))?.file else return
  if edit @pipe_ends.get(file) is some(end) { end.users.add((actor.process, target.direction)) }
  if edit @stalls_by_process.get(actor.process) is some(stalls)
      and stalls.get((file, target.direction)) is some(stall)
      and stall.blame is not :let_go_late(_, _) {
    stalls.swap_remove((file, target.direction))
  }
}

fn Replay.block(edit self, actor: Actor, target: Target, span: Span) {
  if @wait_on(actor, target, span) is some(wait) {
    @blocked.get_or_insert(actor.pid, []).push(wait)
  }
}

// The thread's wait has been cut short by a signal, by its own end or by the end of the trace.
fn Replay.give_up(edit self, pid: Pid, line: Size) {
  waits = @blocked.swap_remove(pid) else return
  for wait in waits {
    ended = Wait { ..wait, span: Span { first: wait.span.first, last: line } }
    if @blame_for_hang(ended) is some(blame) { @add_stall(ended, blame) }
  }
}

fn Replay.end_of_file(edit self, actor: Actor, number: Number, span: Span) {
  wait = @wait_on(actor, Target { number, direction: :reading }, span) else return
  if @blame_for_delay(wait) is some(blame) { @add_stall(wait, blame) }
}

fn Replay.add_stall(edit self, wait: Wait, take blame: Blame) {
  @stalls_by_process.get_or_insert(wait.process, Map())[(wait.file, wait.direction)] = Stall {
    wait,
    blame,
  }
}

fn Replay.blame_for_hang(self, wait: Wait) -> Blame? {
  peer = @pipe_ends.get(wait.file)?.peer else {
    file = @files[wait.file]
    may_be_pipe = file.name == unknown_name or file.name.starts_with("pipe:")
    return if may_be_pipe and file.origin is not :opened(_) { :unknown } else { none }
  }

  if @ledger.files[peer].end is some(end) {
    return if end.cause.line < wait.span.first { :unknown } else { @blame_for_delay(wait) }
  }

  suspects = @holders(peer).map(holder => @suspect(holder, peer, wait))
  if @is_self_pipe(wait, peer, suspects) { none } else { :held_by(suspects) }
}

// Every pipe has a last holder, so that's only blamed if it seems to have held on by mistake.
fn Replay.blame_for_delay(self, wait: Wait) -> Blame? {
  peer = try @pipe_ends.get(wait.file)?.peer
  end = try @ledger.files[peer].end
  if end.cause.line <= wait.span.first or end.cause.how is :unseen { return none }

  last = @suspect(Holder { process: end.cause.process, number: end.number }, peer, wait)
  others_used = @pipe_ends[peer].users.any(user => user.1 != wait.direction)
  is_stray = not last.has_used and end.number > 2 and (end.cause.how is :exited or others_used)
  is_orphan = @processes[end.cause.process].parent is some(parent)
    and @processes[parent].ended is some(line)
    and line < end.cause.line
  if is_stray or is_orphan or end.cause.how is :killed {
    :let_go_late(last, end.cause)
  } else {
    none
  }
}

fn Replay.suspect(self, holder: Holder, peer: FileId, wait: Wait) -> Suspect {
  has_used = @pipe_ends[peer].users.has((holder.process, wait.direction.opposite()))
  Suspect { holder, has_used }
}

// Threads use a pipe of their own to wake one another, and it's never meant to end.
fn Replay.is_self_pipe(self, wait: Wait, peer: FileId, suspects: [Suspect]) -> Bool {
  @processes[wait.process].is_threaded
    and suspects.all(suspect => suspect.holder.process == wait.process)
    and @pipe_ends[peer].users.all(user => user.0 == wait.process)
}
