// Prints who waited on a pipe, and who kept it from ending.
import ./events { Direction }
import ./ledger { ProcessId }
import ./rejoin { Span }
import ./replay { EndId, OpenPipe, Replay, Stall, Suspect, Wait }
import ./stamps { Point, Stamps }
import ./words

pub fn print<E>(
  replay: Replay,
  stamps: Stamps,
  stalls: [Stall],
  open_pipes: [OpenPipe],
  say: fn(Str) fails E,
) {
  say("Pipes kept from ending: {words.count(stalls.size + open_pipes.size)}")

  // A pool of workers may all wait on one pipe and all hold it, so its holders are listed once.
  var explained = Map<EndId, Size>()
  for at, stall in stalls {
    wait = stall.wait
    length = seconds_of(stall, stamps).map(seconds => " ({seconds} s)")
    say("  {describe_wait(replay, wait)}{length else ""}.")
    end = replay.awaited(wait.file, wait.direction).id
    if explained.get(end) is some(earlier) and stalls[earlier].blame == stall.blame {
      file = words.file_number(stalls[earlier].wait.file)
      say("    The cause is the same as for the last wait on #{file}.")
      continue
    }

    explained[end] = at
    for line in explain(replay, end, describe_blame(replay, stall)) { say("    {line}.") }
  }

  for pipe in open_pipes {
    readers = words.holders(replay, pipe.readers)
    say("  No wait was seen, but #{words.file_number(pipe.file)} could still be read by {readers}.")
    blame = describe_suspects(replay, pipe.suspects, none, :reading, replay.past_the_end)
    for line in explain(replay, pipe.read_end, blame) { say("    {line}.") }
  }
}

fn seconds_of(stall: Stall, stamps: Stamps) -> Text? {
  Span { first, last } = stall.wait.span
  until = if first == last and stall.is_hang() {
    stamps.cut_short_at(last)
  } else {
    Point.end(last)
  }

  stamps.between(:start(first), until)
}

// Puts the blame between where the pipe came from and any doubt about who had it.
fn explain(replay: Replay, end: EndId, take blame: List<Text>) -> List<Text> {
  if replay.files[end].origin is :opened(opened) {
    blame.insert(
      0,
      "{words.process(replay, opened.process, opened.line)} made it at line {opened.line}",
    )
  }

  if replay.peer_of(end) is some(peer) and replay.has_raced_fork(peer) {
    blame.push("A fork raced with the other end, so its child may not have had a copy")
  }

  blame
}

fn describe_blame(replay: Replay, stall: Stall) -> List<Text> {
  wait = stall.wait
  match stall.blame {
    :held_by(suspects) =>
      describe_suspects(replay, suspects, wait.process, wait.direction, wait.span.last)
    :let_go_late(suspect, cause, _) => describe_suspects(
      replay,
      [suspect],
      wait.process,
      wait.direction,
      cause.line,
    )
      + [
        "That was the last copy, and it lasted until line {cause.line} ({words.ending(cause.how)})",
      ]
    :unknown => ["If it has another end, the trace doesn't show who held that"]
  }
}

fn describe_wait(replay: Replay, wait: Wait) -> Text {
  waiter = words.process(replay, wait.process, wait.span.first)
  verb = if wait.direction is :reading { "read" } else { "write to" }
  until = if wait.span.last == replay.past_the_end {
    "from line {wait.span.first} to the end of the trace"
  } else if wait.span.last == wait.span.first {
    "at line {wait.span.first}"
  } else {
    "from line {wait.span.first} to line {wait.span.last}"
  }

  file = words.file_number(wait.file)
  "{waiter} waited to {verb} handle {wait.number} (#{file} {replay.files[wait.file].name}) {until}"
}

// The likeliest culprits, which never used the pipe, come first.
fn describe_suspects(
  replay: Replay,
  suspects: [Suspect],
  waiter: ProcessId?,
  waited_for: Direction,
  line: Size,
) -> List<Text> {
  suspects.sorted_by(suspect => suspect.has_used).map(suspect => {
    id = suspect.holder.process
    holder = words.process(replay, id, line)
      + if id == waiter { " itself" } else { parentage(replay, id) }
    "Kept open by {holder} as handle {suspect.holder.number}. It {use_of(waited_for, suspect.has_used)}"
  })
}

fn parentage(replay: Replay, id: ProcessId) -> Text {
  started = replay.processes[id].started
  parent = replay.processes[id].parent else return ""
  ", a child of {words.process(replay, parent, started)} since line {started},"
}

table use_of(waited_for: Direction, has_used: Bool) -> Str {
  :reading | true  => "had written to it"
  :reading | false => "never wrote to it"
  :writing | true  => "had read from it"
  :writing | false => "never read from it"
}
