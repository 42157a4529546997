// Finds the waits on pipes that didn't end when they should have, and who held the other end.
part of replay

// A process that's trying to read from or write to a file.
pub data Wait {
  process: ProcessId,
  number: Number,
  file: FileId,
  direction: Direction,
  span: Span,
  is_polled: Bool,        // It's waiting for other things too.
  epoll: FileId? = none,  // The set whose watch this is.
  reopenings: Size = 0,   // How many files had joined the other end when the wait was over.
}

// Waits are for the same thing if they're on the same end, or the same file if that has no end.
pub data Awaited { id: FileId, direction: Direction }

// A pipe that has ended can be reopened and end again, so each time counts by itself.
data Finding { process: ProcessId, awaited: Awaited, reopenings: Size }

data Poll { span: Span, may_show_end: Bool }

// The first call by which a process found that a pipe had ended, its last poll before that, and the
// files that the other end then had.
data FoundEnd { wait: Wait, poll: Poll?, others: List<FileId> }

data Watch { file: FileId, interest: Interest }

// `has_used` says whether it ever did what the waiting process was waiting for.
pub data Suspect { holder: Holder, has_used: Bool }

pub type Blame =
  | held_by(List<Suspect>)  // The other end was still open when the wait was cut short.
  | let_go_late(Suspect, Cause, last_file: FileId)
  | unknown

pub data Stall { wait: Wait, blame: Blame }

// Returns the stalls in the order that they began. A wait that found the pipe's end takes the place
// of one that was cut short.
pub fn Replay.stalls(self) -> List<Stall> {
  all = @stalls_by_process.values().flat_map(stalls => stalls.values()) + @delays
  Map
    .of(all, stall => (@finding(stall.wait), stall))
    .values()
    .sorted_by(stall => stall.wait.span.first)
}

// A hang has to name everyone who held the other end, so it's kept whatever is ignored.
pub fn Replay.reported_stalls(self, ignored: Ignored) -> List<Stall> {
  claim every stall in @stalls() {
    if stall.blame is :held_by(_) { result.has(stall) }
  }

  // Any other wait is only reported if it's about files that aren't ignored.
  claim every stall in result {
    match stall.blame {
      :held_by(_) => true
      :let_go_late(_, _, last_file) =>
        not @is_ignored(stall.wait.file, ignored) and not @is_ignored(last_file, ignored)
      :unknown => not @is_ignored(stall.wait.file, ignored)
    }
  }

  if ignored.is_empty() { return @stalls() }
  ended_together = @reopened.keys().group_by(file => @pipe_and_cause(file))
  @stalls().filter_map(stall => {
    if stall.blame is :held_by(_) { return stall }
    if @is_ignored(stall.wait.file, ignored) { return none }
    :let_go_late(_, cause, last_file) = stall.blame else return stall
    if not @is_ignored(last_file, ignored) { return stall }
    reopened = try ended_together.get(@pipe_and_cause(last_file))
    @stall(stall.wait, try @blame_for_rest(stall.wait, cause, reopened, ignored))
  })
}

fn Replay.pipe_and_cause(self, file: FileId) -> (EndId?, Cause?) {
  (@pipe_of(file), @ledger.files[file].end?.cause)
}

// The call that ended an ignored file may have ended others of the same end, which were held just
// as long. `reopened` has the pipe's reopened files that it ended.
fn Replay.blame_for_rest(
  self,
  wait: Wait,
  cause: Cause,
  reopened: [FileId],
  ignored: Ignored,
) -> Blame? {
  claim if result is some(blame) {
    @is_fair(wait, blame) and @can_use(wait.file, wait.direction)
  }

  claim if result is some(blame) {
    blame is :let_go_late(_, _, file) and not @is_ignored(file, ignored)
  }

  peer = try @other_end(wait.file, wait.direction)
  files = [peer] + reopened.filter(file => @has_joined(file, peer))
  (file, end) = try @ending_of(files.filter(file => {
    @ledger.files[file].end?.cause == cause and not @is_ignored(file, ignored)
  }))

  @blame_for_delay(wait, file, end)
}

pub fn Replay.awaited(self, file: FileId, direction: Direction) -> Awaited {
  Awaited { id: end_of(@reopened, file, direction), direction }
}

fn Replay.finding(self, wait: Wait) -> Finding {
  Finding {
    process: wait.process,
    awaited: @awaited(wait.file, wait.direction),
    reopenings: wait.reopenings,
  }
}

// A pipe that both has a reader and can't end yet, though the trace shows nobody waiting for it.
// `file` is the first of the read end's that's still open and isn't ignored.
pub data OpenPipe { read_end: EndId, file: FileId, readers: List<Holder>, suspects: List<Suspect> }

// Returns those whose write end is left with a process that never wrote to it. A trace that has no
// reads has no waits either, so these are all that it can show.
pub fn Replay.open_pipes(self, ignored: Ignored = Ignored()) -> List<OpenPipe> {
  claim every pipe in result {
    @peer_of(pipe.read_end) is some(peer) and @all_hold(pipe.suspects, peer)
  }

  // Nobody is listed for an ignored file.
  claim every pipe in result {
    not @is_ignored(pipe.file, ignored)
      and every reader in pipe.readers { @holds_reported(reader, pipe.read_end, ignored) }
      and @peer_of(pipe.read_end) is some(peer)
      and every suspect in pipe.suspects { @holds_reported(suspect.holder, peer, ignored) }
  }

  waited_for = Set.of(@stalls().map(stall => @finding(stall.wait).awaited.id))
  var found = List<OpenPipe>()
  for read_end, end in @pipe_ends {
    if not end.is_read_end or waited_for.has(read_end) or waited_for.has(end.peer) { continue }
    read_files = @reported_files_on(read_end, ignored)
    file = read_files.first_where(id => @ledger.files[id].end is none) else continue
    readers = @holders_of(read_files)
    writers = @holders_of(@reported_files_on(end.peer, ignored))
    suspects = writers.map(holder => @suspect(holder, end.peer, :reading))
    if suspects.all(suspect => suspect.has_used) { continue }
    if readers.all(reader => @is_self_pipe(reader.process, true, end.peer, suspects)) { continue }
    found.push(OpenPipe { read_end, file, readers, suspects })
  }

  found
}

fn Replay.file_at(self, actor: Actor, number: Number) -> FileId? {
  @ledger.slot(actor.place(number))?.file
}

fn Replay.transfer(edit self, actor: Actor, target: Target) {
  file = @file_at(actor, target.number) else return
  awaited = @awaited(file, target.direction)
  if edit @pipe_ends.get(awaited.id) is some(end) {
    end.users.add((actor.process, target.direction))
  }

  _ = @lacking_room.swap_remove((actor.process, awaited))

  // Data has moved, so an earlier wait that a signal interrupted wasn't a hang after all.
  @forget_hang(actor.process, awaited)
}

fn Replay.forget_hang(edit self, process: ProcessId, key: Awaited) {
  @unfollowed.reads.swap_remove((process, key))
  edit stalls = @stalls_by_process.get(process) else return
  if stalls.get(key) is some(stall) and stall.is_hang() { stalls.swap_remove(key) }
}

pub fn Stall.is_hang(self) -> Bool { @blame is not :let_go_late(_, _, _) }

fn Replay.poll_returned(edit self, actor: Actor, poll: Poll) {
  @latest_polls[actor.process] = poll
  @unfollowed.polls.swap_remove(actor.process)
  @processes[actor.process].has_polled = true
  edit stalls = @stalls_by_process.get(actor.process) else return
  stalls.retain((_, stall) => not (stall.wait.is_polled and stall.is_hang()))
}

fn Replay.watch(edit self, actor: Actor, epoll: Number, number: Number, interest: Interest) {
  set = @file_at(actor, epoll) else return
  file = @file_at(actor, number) else return
  if @pipe_ends.has(file) or @files[file].may_be_pipe {
    @watches.get_or_insert(set, Map())[number] = Watch { file, interest }
  }
}

// A watch is on a file, so it doesn't pass to the next file that gets the same number.
fn Replay.watched_by(self, actor: Actor, epoll: Number) -> List<Target> {
  var targets = List<Target>()
  set = @file_at(actor, epoll) else return []
  watches = @watches.get(set) else return []
  for number, watch in watches {
    if @file_at(actor, number) != watch.file { continue }
    for direction in watch.interest.directions { targets.push(Target { number, direction }) }
  }

  targets
}

fn Replay.block(
  edit self,
  actor: Actor,
  target: Target,
  span: Span,
  is_polled: Bool,
  epoll: FileId? = none,
) {
  if is_polled { @processes[actor.process].has_polled = true }
  file = @file_at(actor, target.number) else return
  wait = Wait {
    process: actor.process,
    number: target.number,
    file,
    direction: target.direction,
    span,
    is_polled,
    epoll,
  }

  @blocked.get_or_insert(actor.pid, []).push(wait)
}

// The thread's wait has been cut short by a signal, by its own end or by the end of the trace.
fn Replay.give_up(edit self, pid: Pid, line: Size) {
  @unfollowed.give_up_poll(pid, line)
  waits = @blocked.swap_remove(pid) else return
  for wait in waits {
    if @is_idle_watch(wait) { continue }
    var ended = Wait { ..wait, span: Span { first: wait.span.first, last: line } }
    if @other_end(wait.file, wait.direction) is some(peer) {
      @prune(peer)
      ended.reopenings = @pipe_ends[peer].reopenings
    }

    awaited = @awaited(wait.file, wait.direction)
    @forget_hang(wait.process, awaited)
    @note_unfollowed_read(wait)
    stall = @stall(ended, @blame_for_hang(ended) else continue)
    @stalls_by_process.get_or_insert(wait.process, Map())[awaited] = stall
  }
}

// This is only asked once the wait is over, since another thread may meanwhile write, change the
// watch or close its file.
fn Replay.is_idle_watch(self, wait: Wait) -> Bool {
  watch = @watches[wait.epoll else return false][wait.number]
  is_watched = watch.file == wait.file
    and watch.interest.directions.has(wait.direction)
    and @ledger.files[wait.file].end is none
  if not is_watched { return true }

  // A program leaves an edge-triggered watch on whether or not it has anything to write.
  watch.interest.is_edge_triggered
    and wait.direction is :writing
    and not @lacking_room.has((wait.process, @awaited(wait.file, :writing)))
}

fn Replay.note_room(edit self, writer: Actor, number: Number, lacks_room: Bool) {
  key = (writer.process, @awaited(@file_at(writer, number) else return, :writing))
  _ = if lacks_room { @lacking_room.add(key) } else { @lacking_room.swap_remove(key) }
}

fn Replay.shut_down(edit self, actor: Actor, number: Number) {
  file = @file_at(actor, number) else return
  if edit @pipe_ends.get(file) is some(end) { end.is_shut_down = true }
}

// The call that finds a pipe's end may follow a wait that a signal interrupted, or a poll.
fn Replay.end_of_file(edit self, actor: Actor, target: Target, call: Span) {
  Target { number, direction } = target
  file = @file_at(actor, number) else return
  earlier = copy @stalls_by_process.get(actor.process)?.get(@awaited(file, direction))
  @transfer(actor, target)
  peer = @other_end(file, direction) else return
  @prune(peer)
  reopenings = @pipe_ends[peer].reopenings

  // A wait that was blamed on an earlier ending isn't this one.
  interrupted = if earlier is some(stall)
      and (stall.is_hang() or stall.wait.reopenings == reopenings) {
    some(stall.wait.span.first)
  } else {
    none
  }

  span = Span { first: interrupted else call.first, last: call.last }
  wait = Wait {
    process: actor.process,
    number,
    file,
    direction,
    span,
    is_polled: false,
    reopenings,
  }

  poll = if interrupted is none and direction is :reading {
    @latest_polls.get(actor.process)
  } else {
    none
  }

  found = FoundEnd { wait, poll, others: @files_on(peer) }
  _ = @ends_found.get_or_insert(@finding(wait), found)
}

// This waits for the end of the trace, since strace may print the call that finds a pipe's end
// before the kill or the exec that closed it.
fn Replay.blame_delays(edit self) {
  for found in @ends_found.values() {
    (file, end) = @ending_of(found.others) else continue
    span = Span { first: found.waiting_since(end.cause), last: found.wait.span.last }
    wait = Wait { ..found.wait, span }
    if @blame_for_delay(wait, file, end) is some(blame) { @delays.push(@stall(wait, blame)) }
  }
}

fn FoundEnd.waiting_since(self, cause: Cause) -> Size {
  if @poll is some(poll)
      and poll.span.first < cause.line
      and (cause.line < poll.span.last or (poll.may_show_end and is_printed_late(cause.how))) {
    return poll.span.first
  }

  @wait.span.first
}

// These take effect here on a line that's printed after the handle has gone.
fn is_printed_late(how: How) -> Bool { how is :killed | :exec | :replaced }

// Says that whoever is blamed has the other end now, or else let it go last, after the wait began.
spec fn Replay.is_fair(self, wait: Wait, blame: Blame) -> Bool {
  match blame {
    :held_by(suspects) =>
      @other_end(wait.file, wait.direction) is some(peer) and @all_hold(suspects, peer)
    :let_go_late(suspect, cause, file) => @other_end(wait.file, wait.direction) is some(peer)
      and @was_let_go(peer, file, End { cause, number: suspect.holder.number })
      and cause.process == suspect.holder.process
      and cause.how is not :unseen
      and cause.line > wait.span.first
    :unknown => true
  }
}

spec fn Replay.all_hold(self, suspects: [Suspect], end: EndId) -> Bool {
  every suspect in suspects {
    @holds_end(suspect.holder.process, suspect.holder.number, end)
  }
}

spec fn Replay.was_let_go(self, end: EndId, file: FileId, ending: End) -> Bool {
  file < @files.size and is_on(@reopened, file, end) and @ledger.files[file].end == ending
}

// All blame for a wait is made here.
fn Replay.stall(self, wait: Wait, take blame: Blame) -> Stall {
  proved require @is_fair(wait, blame)
  proved require @can_use(wait.file, wait.direction)

  Stall { wait, blame }
}

fn Replay.blame_for_hang(self, wait: Wait) -> Blame? {
  claim if result is some(blame) {
    @is_fair(wait, blame) and @can_use(wait.file, wait.direction)
  }

  // If another process has the other end, the hang is blamed, and no holder is left out.
  claim if @can_use(wait.file, wait.direction)
      and @other_end(wait.file, wait.direction) is some(peer) {
    every process: ProcessId {
      every number: Number {
        if @holds_end(process, number, peer) and (process != wait.process or result is not none) {
          result is some(:held_by(suspects))
            and suspects.any(suspect => suspect.holder == Holder { process, number })
        }
      }
    }
  }

  if not @can_use(wait.file, wait.direction) { return none }
  peer = @other_end(wait.file, wait.direction) else {
    file = @files[wait.file]
    may_be_pipe =
      (file.name == unknown_name and not wait.is_polled) or file.name.starts_with("pipe:")
    return if may_be_pipe and file.origin is not :opened(_) { :unknown } else { none }
  }

  if @ending_of(@files_on(peer)) is some((file, end)) {
    if end.cause.line < wait.span.first { return :unknown }
    return @blame_for_delay(wait, file, end)
  }

  suspects = @end_holders(peer).map(holder => @suspect(holder, peer, wait.direction))
  if suspects.is_empty() { return :unknown }  // It's on its way to another process.
  if @is_self_pipe(wait.process, wait.is_polled, peer, suspects) {
    none
  } else {
    :held_by(suspects)
  }
}

// Every pipe has a last holder, so that's only blamed if it seems to have held on by mistake.
fn Replay.blame_for_delay(self, wait: Wait, file: FileId, end: End) -> Blame? {
  proved require if @other_end(wait.file, wait.direction) is some(peer) {
    @was_let_go(peer, file, end)
  }

  claim if result is some(blame) {
    @is_fair(wait, blame) and @can_use(wait.file, wait.direction)
  }

  if not @can_use(wait.file, wait.direction) { return none }
  peer = try @other_end(wait.file, wait.direction)
  if end.cause.line <= wait.span.first or end.cause.how is :unseen { return none }
  is_shut_down = @pipe_ends[peer].is_shut_down or @pipe_ends[@pipe_ends[peer].peer].is_shut_down
  if end.cause.line > wait.span.last and (is_shut_down or not is_printed_late(end.cause.how)) {
    return none
  }

  last = @suspect(Holder { process: end.cause.process, number: end.number }, peer, wait.direction)

  // A reader that's killed, or stops early, is how many pipelines end.
  if wait.direction is :writing and last.has_used { return none }
  others_used = @pipe_ends[peer].users.any(user => user.1 != wait.direction)
  is_stray = not last.has_used and end.number > 2 and (end.cause.how is :exited or others_used)
  is_orphan = @processes[end.cause.process].parent is some(parent)
    and @processes[parent].ended is some(line)
    and line < end.cause.line
  if is_stray or is_orphan or end.cause.how is :killed {
    :let_go_late(last, end.cause, file)
  } else {
    none
  }
}

fn Replay.suspect(self, holder: Holder, peer: EndId, waited_for: Direction) -> Suspect {
  has_used = @pipe_ends[peer].users.has((holder.process, waited_for.opposite()))
  Suspect { holder, has_used }
}

// Called just before an exec. It notes both ends of each pipe that the new program will have as its
// standard input, output or error.
fn Replay.note_streams(edit self, actor: Actor) {
  for number in 0..=2 {
    slot = @ledger.slot(actor.place(number)) else continue
    if slot.closes_on_exec { continue }
    peer = @other_end(slot.file, :reading) else continue
    for end in [peer, @pipe_ends[peer].peer] {
      @started_on.get_or_insert(end, Set()).add(actor.process)
    }
  }
}

// Threads and event loops wake themselves by a pipe of their own, which is never meant to end.
fn Replay.is_self_pipe(
  self,
  id: ProcessId,
  may_poll: Bool,
  peer: EndId,
  suspects: [Suspect],
) -> Bool {
  ((may_poll and @processes[id].has_polled) or @processes[id].is_threaded)
    and suspects.all(suspect => suspect.holder.process == id)
    and @pipe_ends[peer].users.all(user => user.0 == id)
    and not (@started_on.get(peer)?.any(starter => starter != id) else false)
}
