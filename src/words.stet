// The phrases that several parts of the report use.
import ./ledger { FileId, How, ProcessId }
import ./speakers { unnamed }
import ./replay { Holder, Replay }

// Names a process by its id, and by the program that it was running at that line.
pub fn process(replay: Replay, id: ProcessId, line: Size) -> Text {
  found = replay.processes[id]
  pid = if found.pid == unnamed { "first" } else { "{found.pid}" }
  if found.program_at(line) is some(program) { "{pid} ({program})" } else { pid }
}

// The report numbers files from 1.
pub fn file_number(id: FileId) -> Int { id + 1 }

pub fn file(replay: Replay, id: FileId) -> Text {
  found = replay.files[id]
  opened = if found.origin is :opened(how) { ", opened at line {how.line}" } else { "" }
  "#{file_number(id)} {found.name}{opened}"
}

// Lists the handles that are left when the trace ends.
pub fn holders(replay: Replay, list: [Holder]) -> Text {
  list
    .map(
      holder => "{process(replay, holder.process, replay.past_the_end)} as handle {holder.number}"
    )
    .join(", ")
}

pub fn count(total: Int) -> Text {
  if total == 0 { "none" } else { total.with_commas() }
}

pub table ending(how: How) -> Str {
  :closed   => "closed"
  :replaced => "replaced"
  :exec     => "closed on exec"
  :exited   => "exited"
  :killed   => "killed"
  :unseen   => "not seen"
}
