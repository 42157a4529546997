// Makes traces from the kernel's runs, and puts its answers and the report's in the same terms.
import ../replay { Holder }
import ../report { Report }
import ./helpers { section }
import ./kernel { Call, Holding, Kernel, Line, Mode, Process, Run, Small, Step }

// These make a pipe as handles 3 and 4, whose first file is the kernel's file 4.
pub const makes_pipe: List<Call> = [:open(false), :open(false), :pipe(false)]

// Few of a generated run's calls are on one pipe, so some tests begin with these.
pub type Handling = reopen(Small, Mode, spelling: Small) | close(Small) | write(Small) | fork

pub type Handlings = List<(Small, Handling)> where it.size <= 12

// The newest thread makes the calls, and the handlings follow.
pub fn steps_of(calls: [Call], handlings: Handlings = []) -> List<Step> {
  calls.map(call => Step { thread: 0, call }) + handlings.map(((thread, kind)) => Step {
    thread,
    call: match kind {
      :reopen(choice, mode, spelling) => Call.reopen(choice, mode, spelling)
      :close(number) => Call.close(number)
      :write(number) => Call.write(number)
      :fork => Call.fork
    },
  })
}

// Both handles from before the trace become known, though only after the first steps.
pub fn play_with_shortages(run: Run, between: [Step; 6], unshares: Bool) -> Kernel {
  var calls: List<Call> = [:run_out, :write(0), :write(5)]
  if unshares { calls.append([:thread, :unshare]) }
  var steps = steps_of(calls)
  for step in between { steps.append([step, Step { ..step, call: :run_out }]) }
  run.play(first: steps)
}

pub type Farewell = exit | kill | close_first

// Ends every process, in a generated order.
pub fn wind_down(edit model: Kernel, farewells: [(Small, Farewell); 8]) {
  var turn = 0
  while not model.threads.is_empty() {
    (thread, farewell) = farewells[turn % 8]
    if farewell is :close_first {
      model.step(Step { thread, call: :close_range(0, 6, false, false) })
    }

    model.step(Step { thread, call: if farewell is :kill { :kill } else { :exit } })
    turn += 1
  }
}

pub fn whole(line: Line) -> Text {
  "{line.thread} {line.text}" + (line.result.map(result => ") = {result}") else "")
}

// Splits every call. A private one stays unfinished, while other processes and its own child go on,
// until its process makes another or its id is used again.
pub fn overlapped(lines: [Line]) -> List<Text> {
  var trace = List<Text>(), pending = List<Line>()
  for line in lines {
    trace.append(pending.filter(earlier => is_due(earlier, line)).map(second_part))
    pending.retain(earlier => not is_due(earlier, line))
    if line.result is none {
      trace.push(whole(line))
    } else {
      trace.push("{line.thread} {line.text} <unfinished ...>")
      pending.push(line)
    }
  }

  trace + pending.map(second_part)
}

fn is_due(earlier: Line, next: Line) -> Bool {
  not earlier.is_private or earlier.pid == next.pid or earlier.thread == next.thread
}

pub fn second_part(line: Line) -> Text {
  "{line.thread} <... {line.text.cut('(').0} resumed>) = {line.result else ""}"
}

pub type Damage =
  | drop(u8)
  | repeat(u8)
  | swap(u8, u8)
  | cut(u8, u8)
  | relabel(u8, Small)
  | insert(u8, Extra)

pub table Extra | text: Str {
  exited        | "+++ exited with 0 +++"
  killed        | "+++ killed by SIGKILL +++"
  superseded    | "+++ superseded by execve in pid 101 +++"
  reaped        | `--- SIGCHLD {si_code=CLD_EXITED, si_pid=101} ---`
  exit          | "exit(0) = ?"
  exec          | `execve("a", [], NULL) = 0`
  fork          | "fork() = 100"
  open_fork     | "vfork( <unfinished ...>"
  sharing       | "clone(flags=CLONE_FILES) = 102"
  closing       | "close(1 <unfinished ...>"
  closed        | "<... close resumed>) = 0"
  unshare       | "unshare(CLONE_FILES) = 0"
  pair          | "socketpair(AF_UNIX, SOCK_STREAM, 0, [1, 2]) = 0"
  send          | `sendmsg(1, {msg_control=[{cmsg_type=SCM_RIGHTS, cmsg_data=[1, 3]}]}, 0) = 1`
  receive       | `recvmsg(2, {msg_control=[{cmsg_type=SCM_RIGHTS, cmsg_data=[2]}]}, 0) = 1`
  reopen        | `open("/dev/fd/1", O_RDWR) = 3`
  wait          | "read(1,  <unfinished ...>"
  end           | `read(1, "", 1) = 0`
}

pub fn damaged(take lines: List<Text>, damage: Damage) -> List<Text> {
  size = lines.size
  if size == 0 { return lines }
  match damage {
    :drop(at) => _ = lines.remove(at % size)
    :repeat(at) => lines.push(lines[at % size])
    :swap(a, b) => lines.swap(a % size, b % size)
    :cut(at, length) => lines[at % size] = lines[at % size].first_bytes(length)
    :relabel(at, id) => lines[at % size] = "{100 + id} {lines[at % size].cut(' ').1 else ""}"
    :insert(at, extra) => lines.insert(at % size + 1, "{100 + at % 3} {extra.text}")
  }

  lines
}

// Each of these takes some of the kernel's names.
const ignorable: List<Text> = [
  "/dev", "/dev/fd", "/proc", "pipe, read end", "pipe, write end", "file2", "file4", "unknown",
]

// A test that takes one of these runs both with nothing ignored and with the paths that it picks.
pub type Picks = [Bool; 8]

pub fn picked(picks: Picks) -> List<Text> {
  if each(true, false) { return [] }
  List.filled_by(8, at => at).filter(at => picks[at]).map(at => copy ignorable[at])
}

pub fn is_ignored(name: Str, ignores: [Text]) -> Bool {
  ignores.any(path => name == path or name.starts_with("{path}/"))
}

pub fn ids_of(report: Report, holders: [Holder]) -> List<(Int, Int)> {
  holders
    .map(holder => (Int(report.replay.processes[holder.process].pid), Int(holder.number)))
    .sorted()
}

pub fn holders_in(report: Report, file: Size) -> List<(Int, Int)> {
  ids_of(report, report.replay.holders(file))
}

// Describes each file that the trace opens: when, and how it ended or who still holds it.
pub fn lifetimes_in(report: Report) -> List<Text> {
  var found = List<Text>()
  for id, file in report.replay.files {
    :opened(opened) = file.origin else continue
    found.push(
      "{file.name} {opened.line} " + match report.replay.ledger.files[id].end {
        some(end) => "{end.cause.line} {report.replay.processes[end.cause.process].pid} {end.cause.how} {end.number}"
        none => "{holders_in(report, id)}"
      }
    )
  }

  found
}

pub fn lifetimes_of(kernel: Kernel) -> List<Text> {
  var found = List<Text>()
  for id, file in kernel.files {
    opened = file.opened else continue
    found.push(
      "{file.name} {opened} " + match file.ending {
        some(end) => "{end.line} {end.pid} {end.how} {end.number}"
        none => "{kernel.holders(id)}"
      }
    )
  }

  found
}

pub fn has_written(model: Kernel, process: Process, pipe: Int) -> Bool {
  model.files_on(pipe, true).any(file => process.wrote_to.has(file))
}

// Returns a section's lines without their programs, and after each process its handles in order.
pub fn printed_holdings(report: [Text], title: Str) -> List<Text> {
  lines = section(report, title)
  var found: List<Text> = [lines[0]], rows = List<Text>()
  for line in lines[1..] {
    if line.strip_prefix("      handle ") is some(row) { rows.push(row) }
    if line.starts_with("    ") { continue }
    found.append(replace(edit rows, []).sorted())
    found.push(line.replace(" (first)", "").replace(" (next)", ""))
  }

  found + rows.sorted()
}

pub fn expected_holding(model: Kernel, holding: Holding, ending: Str) -> List<Text> {
  count = "{holding.handles.size} known handle{if holding.handles.size == 1 { "" } else { "s" }}"
  rows = holding.handles.map(((number, id)) => match model.files[id].opened {
    some(line) => "{number}: #{id + 1} {model.files[id].name}, opened at line {line}"
    none => "{number}: #{id + 1} unknown"
  })

  pid = model.processes[holding.process].pid
  ["  {pid} had {count} at line {holding.line}{ending}"] + rows.sorted()
}
