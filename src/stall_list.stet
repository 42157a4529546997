// Prints who waited on a pipe, and who kept it from ending.
import ./events { Direction }
import ./replay { Replay, Stall, Suspect, Wait }
import ./stamps { Stamps }
import ./words

pub fn print<E>(replay: Replay, stamps: Stamps, stalls: [Stall], say: fn(Str) fails E) {
  say("Pipes kept from ending: {if stalls.is_empty() { "none" } else { "{stalls.size}" }}")
  for stall in stalls {
    wait = stall.wait
    length = stamps.between(wait.span.first, wait.span.last).map(seconds => " ({seconds} s)")
    say("  {describe_wait(replay, wait)}{length else ""}.")
    if replay.files[wait.file].origin is :opened(opened) {
      maker = words.process(replay, opened.process, opened.line)
      say("    {maker} made it at line {opened.line}.")
    }

    match stall.blame {
      // The likeliest culprits, which never used it, come first.
      :held_by(suspects) => for suspect in suspects.sorted_by(suspect => suspect.has_used) {
        say("    Kept open by {describe_suspect(replay, wait, suspect, wait.span.last)}.")
      }
      :let_go_late(suspect, cause) => {
        say("    Kept open by {describe_suspect(replay, wait, suspect, cause.line)}.")
        say(
          "    That was the last copy, and it lasted until line {cause.line} ({words.ending(cause.how)})."
        )
      }
      :unknown => say("    If it has another end, the trace doesn't show who held that.")
    }

    if replay.peer_of(wait.file) is some(peer) and replay.files[peer].raced_fork {
      say("    A fork raced with the other end, so its child may not have had a copy.")
    }
  }
}

fn describe_wait(replay: Replay, wait: Wait) -> Text {
  waiter = words.process(replay, wait.process, wait.span.first)
  verb = if wait.direction is :reading { "read" } else { "write to" }
  until = if wait.span.last == replay.past_the_end {
    "from line {wait.span.first} to the end of the trace"
  } else if wait.span.last == wait.span.first {
    "at line {wait.span.first}"
  } else {
    "from line {wait.span.first} to line {wait.span.last}"
  }

  "{waiter} waited to {verb} handle {wait.number} (#{wait.file + 1} {replay.files[wait.file].name}) {until}"
}

fn describe_suspect(replay: Replay, wait: Wait, suspect: Suspect, line: Size) -> Text {
  id = suspect.holder.process
  process = replay.processes[id]
  role = if id == wait.process {
    " itself"
  } else if process.parent is some(parent) {
    ", a child of {words.process(replay, parent, process.started)} since line {process.started},"
  } else {
    ""
  }

  habit = use_of(wait.direction, suspect.has_used)
  "{words.process(replay, id, line)}{role} as handle {suspect.holder.number}. It {habit}"
}

table use_of(waited_for: Direction, has_used: Bool) -> Str {
  :reading | true  => "had written to it"
  :reading | false => "never wrote to it"
  :writing | true  => "had read from it"
  :writing | false => "never read from it"
}
