// Notes the waits that may have been on a pipe, though the trace doesn't show which. They're
// forgotten just as hangs are. They hide no close, so they aren't gaps.
part of replay

data Unfollowed {
  reads: Map<(ProcessId, Awaited), Size> = Map(),  // The line on which each began.
  polls: Map<ProcessId, List<Span>> = Map(),
  polling: Map<Pid, (ProcessId, Size)> = Map(),  // The shortened polls that aren't yet cut short.
}

fn Replay.note_unfollowed_read(edit self, wait: Wait) {
  is_read = wait.direction is :reading and not wait.is_polled
  if is_read and @files[wait.file].may_be_pipe and not @reopened.has(wait.file) {
    @waits.unfollowed.reads[(wait.process, @awaited(wait.file, :reading))] = wait.span.first
  }
}

fn Unfollowed.begin_poll(edit self, actor: Actor, span: Span) {
  @polling[actor.pid] = (actor.process, span.first)
}

// A poll is taken to wait again for what the process's earlier ones did, unless they overlap.
fn Unfollowed.give_up_poll(edit self, pid: Pid, line: Size) {
  (process, first) = @polling.swap_remove(pid) else return
  edit polls = @polls.get_or_insert(process, [])
  polls.retain(earlier => earlier.last > first)
  polls.push(Span { first, last: line })
}

pub fn Replay.wait_warnings(self) -> List<Text> {
  var found = List<Text>()
  polls = @waits.unfollowed.polls.values().flat_map(spans => spans.map(span => span.first)).sorted()
  if not polls.is_empty() {
    found.push(
      "A pipe may be missing from a shortened poll, at {gaps.listed("line", polls)}."
        + " Use a larger strace -s."
    )
  }

  reads = @waits.unfollowed.reads.values().sorted()
  if not reads.is_empty() {
    found.push(
      "A read may have waited on a pipe that isn't followed, at {gaps.listed("line", reads)}."
    )
  }

  found
}
