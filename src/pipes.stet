// Lists the pipes that were kept from ending, once the replay is over. --ignore is applied to waits
// here and nowhere else.
part of replay

// Returns the stalls in the order that they began. A wait that found the pipe's end takes the place
// of one that was cut short.
pub fn Replay.stalls(self) -> List<Stall> {
  all = @waits.stalls_by_process.values().flat_map(stalls => stalls.values()) + @waits.delays
  Map
    .of(all, stall => (@finding(stall.wait), stall))
    .values()
    .sorted_by(stall => stall.wait.span.first)
}

// A hang has to name everyone who held the other end, so it's kept whatever is ignored.
pub fn Replay.reported_stalls(self, ignored: Ignored) -> List<Stall> {
  claim every stall in @stalls() {
    if stall.blame is :held_by(_) { result.has(stall) }
  }

  // Any other wait is only reported if it's about files that aren't ignored.
  claim every stall in result {
    match stall.blame {
      :held_by(_) => true
      :let_go_late(_, _, last_file) =>
        not @is_ignored(stall.wait.file, ignored) and not @is_ignored(last_file, ignored)
      :unknown => not @is_ignored(stall.wait.file, ignored)
    }
  }

  if ignored.is_empty() { return @stalls() }
  ended_together = @reopened.keys().group_by(file => @pipe_and_cause(file))
  @stalls().filter_map(stall => {
    if stall.blame is :held_by(_) { return stall }
    if @is_ignored(stall.wait.file, ignored) { return none }
    :let_go_late(_, cause, last_file) = stall.blame else return stall
    if not @is_ignored(last_file, ignored) { return stall }
    reopened = try ended_together.get(@pipe_and_cause(last_file))
    @stall(stall.wait, try @blame_for_rest(stall.wait, cause, reopened, ignored))
  })
}

fn Replay.pipe_and_cause(self, file: FileId) -> (EndId?, Cause?) {
  (@pipe_of(file), @ledger.files[file].end?.cause)
}

// The call that ended an ignored file may have ended others of the same end, which were held just
// as long. `reopened` has the pipe's reopened files that it ended.
fn Replay.blame_for_rest(
  self,
  wait: Wait,
  cause: Cause,
  reopened: [FileId],
  ignored: Ignored,
) -> Blame? {
  claim if result is some(blame) {
    @is_fair(wait, blame) and @can_use(wait.file, wait.direction)
  }

  claim if result is some(blame) {
    blame is :let_go_late(_, _, file) and not @is_ignored(file, ignored)
  }

  peer = try @other_end(wait.file, wait.direction)
  files = [peer] + reopened.filter(file => @has_joined(file, peer))
  (file, end) = try @ending_of(files.filter(file => {
    @ledger.files[file].end?.cause == cause and not @is_ignored(file, ignored)
  }))

  @blame_for_delay(wait, file, end)
}

// A pipe that both has a reader and can't end yet, though the trace shows nobody waiting for it.
// `file` is the first of the read end's that's still open and isn't ignored.
pub data OpenPipe { read_end: EndId, file: FileId, readers: List<Holder>, suspects: List<Suspect> }

// Returns those whose write end is left with a process that never wrote to it. A trace that has no
// reads has no waits either, so these are all that it can show.
pub fn Replay.open_pipes(self, ignored: Ignored = Ignored()) -> List<OpenPipe> {
  claim every pipe in result {
    @peer_of(pipe.read_end) is some(peer) and @all_hold(pipe.suspects, peer)
  }

  // Nobody is listed for an ignored file.
  claim every pipe in result {
    not @is_ignored(pipe.file, ignored)
      and every reader in pipe.readers { @holds_reported(reader, pipe.read_end, ignored) }
      and @peer_of(pipe.read_end) is some(peer)
      and every suspect in pipe.suspects { @holds_reported(suspect.holder, peer, ignored) }
  }

  waited_for = Set.of(@stalls().map(stall => @finding(stall.wait).awaited.id))
  var found = List<OpenPipe>()
  for read_end, end in @pipe_ends {
    if not end.is_read_end or waited_for.has(read_end) or waited_for.has(end.peer) { continue }
    read_files = @reported_files_on(read_end, ignored)
    file = read_files.first_where(id => @ledger.files[id].end is none) else continue
    readers = @holders_of(read_files)
    writers = @holders_of(@reported_files_on(end.peer, ignored))
    suspects = writers.map(holder => @suspect(holder, end.peer, :reading))
    if suspects.all(suspect => suspect.has_used) { continue }

    // With no wait to go by, any reader may be an event loop.
    is_own =
      readers.all(reader => @is_self_pipe(reader.process, may_poll: true, end.peer, suspects))
    if is_own { continue }
    found.push(OpenPipe { read_end, file, readers, suspects })
  }

  found
}
