// Judges a wait that's over: who held the pipe's other end, and whether they're to blame for it.
part of replay

// `has_used` says whether it ever did what the waiting process was waiting for.
pub data Suspect { holder: Holder, has_used: Bool }

pub type Blame =
  | held_by(List<Suspect>)  // The other end was still open when the wait was cut short.
  | let_go_late(Suspect, Cause, last_file: FileId)
  | unknown

pub data Stall { wait: Wait, blame: Blame }

pub fn Stall.is_hang(self) -> Bool { @blame is not :let_go_late(_, _, _) }

// Says that whoever is blamed has the other end now, or else let it go last, after the wait began.
spec fn Replay.is_fair(self, wait: Wait, blame: Blame) -> Bool {
  match blame {
    :held_by(suspects) =>
      @other_end(wait.file, wait.direction) is some(peer) and @all_hold(suspects, peer)
    :let_go_late(suspect, cause, file) => @other_end(wait.file, wait.direction) is some(peer)
      and @was_let_go(peer, file, End { cause, number: suspect.holder.number })
      and cause.process == suspect.holder.process
      and cause.how is not :unseen
      and cause.line > wait.span.first
    :unknown => true
  }
}

spec fn Replay.all_hold(self, suspects: [Suspect], end: EndId) -> Bool {
  every suspect in suspects {
    @holds_end(suspect.holder.process, suspect.holder.number, end)
  }
}

spec fn Replay.was_let_go(self, end: EndId, file: FileId, ending: End) -> Bool {
  file < @files.size and is_on(@reopened, file, end) and @ledger.files[file].end == ending
}

// All blame for a wait is made here.
fn Replay.stall(self, wait: Wait, take blame: Blame) -> Stall {
  proved require @is_fair(wait, blame)
  proved require @can_use(wait.file, wait.direction)

  Stall { wait, blame }
}

fn Replay.blame_for_hang(self, wait: Wait) -> Blame? {
  claim if result is some(blame) {
    @is_fair(wait, blame) and @can_use(wait.file, wait.direction)
  }

  // If another process has the other end, the hang is blamed, and no holder is left out.
  claim if @can_use(wait.file, wait.direction)
      and @other_end(wait.file, wait.direction) is some(peer) {
    every process: ProcessId {
      every number: Number {
        if @holds_end(process, number, peer) and (process != wait.process or result is not none) {
          result is some(:held_by(suspects))
            and suspects.any(suspect => suspect.holder == Holder { process, number })
        }
      }
    }
  }

  if not @can_use(wait.file, wait.direction) { return none }
  peer = @other_end(wait.file, wait.direction) else {
    return if @may_be_on_unseen_pipe(wait) { :unknown } else { none }
  }

  if @ending_of(@files_on(peer)) is some((file, end)) {
    if end.cause.line < wait.span.first { return :unknown }
    return @blame_for_delay(wait, file, end)
  }

  suspects = @end_holders(peer).map(holder => @suspect(holder, peer, wait.direction))
  if suspects.is_empty() { return :unknown }  // It's on its way to another process.
  if @is_self_pipe(wait.process, may_poll: wait.is_polled, peer, suspects) {
    none
  } else {
    :held_by(suspects)
  }
}

// Says whether the wait may be on a pipe that the trace doesn't show being made.
fn Replay.may_be_on_unseen_pipe(self, wait: Wait) -> Bool {
  file = @files[wait.file]
  file.origin is not :opened(_)
    and (file.name.starts_with("pipe:") or (file.name == unknown_name and not wait.is_polled))
}

// Every pipe has a last holder, so that's only blamed if it seems to have held on by mistake.
fn Replay.blame_for_delay(self, wait: Wait, file: FileId, end: End) -> Blame? {
  proved require if @other_end(wait.file, wait.direction) is some(peer) {
    @was_let_go(peer, file, end)
  }

  claim if result is some(blame) {
    @is_fair(wait, blame) and @can_use(wait.file, wait.direction)
  }

  if not @can_use(wait.file, wait.direction) { return none }
  peer = try @other_end(wait.file, wait.direction)
  if end.cause.line <= wait.span.first or end.cause.how is :unseen { return none }
  is_shut_down = @pipe_ends[peer].is_shut_down or @pipe_ends[@pipe_ends[peer].peer].is_shut_down
  if end.cause.line > wait.span.last and (is_shut_down or not is_printed_late(end.cause.how)) {
    return none
  }

  last = @suspect(Holder { process: end.cause.process, number: end.number }, peer, wait.direction)

  // A reader that's killed, or stops early, is how many pipelines end.
  if wait.direction is :writing and last.has_used { return none }
  others_used = @pipe_ends[peer].users.any(user => user.1 != wait.direction)
  is_stray = not last.has_used and end.number > 2 and (end.cause.how is :exited or others_used)
  is_orphan = @processes[end.cause.process].parent is some(parent)
    and @processes[parent].ended is some(line)
    and line < end.cause.line
  if is_stray or is_orphan or end.cause.how is :killed {
    :let_go_late(last, end.cause, file)
  } else {
    none
  }
}

// These take effect here on a line that's printed after the handle has gone.
fn is_printed_late(how: How) -> Bool { how is :killed | :exec | :replaced }

fn Replay.suspect(self, holder: Holder, peer: EndId, waited_for: Direction) -> Suspect {
  has_used = @pipe_ends[peer].users.has((holder.process, waited_for.opposite()))
  Suspect { holder, has_used }
}

// Threads and event loops wake themselves by a pipe of their own, which is never meant to end.
// An event loop only waits for that by polling, so `may_poll` is false for any other wait.
fn Replay.is_self_pipe(
  self,
  id: ProcessId,
  may_poll: Bool,
  peer: EndId,
  suspects: [Suspect],
) -> Bool {
  ((may_poll and @processes[id].has_polled) or @processes[id].is_threaded)
    and suspects.all(suspect => suspect.holder.process == id)
    and @pipe_ends[peer].users.all(user => user.0 == id)
    and not (@waits.started_on.get(peer)?.any(starter => starter != id) else false)
}

// Called just before an exec. It notes both ends of each pipe that the new program will have as its
// standard input, output or error.
fn Replay.note_streams(edit self, actor: Actor) {
  for number in 0..=2 {
    slot = @ledger.slot(actor.place(number)) else continue
    if slot.closes_on_exec { continue }
    peer = @other_end(slot.file, :reading) else continue
    for end in [peer, @pipe_ends[peer].peer] {
      @waits.started_on.get_or_insert(end, Set()).add(actor.process)
    }
  }
}
