// Pipes that ended while someone waited, and whether the last holder is to blame.
import ../helpers { endings, report_on }
import ../kernel { Ending, Kernel, Run, Small }
import ../runs {
  Farewell, Handlings, Picks, has_written, is_ignored, makes_pipe, picked, steps_of, whole,
  wind_down,
}
import ./piped { Waiter, blamed, blamed_after, is_killed, polls, sees_the_end, waits }

test "a wait that's interrupted just before the holder dies still counts" {
  expect blamed_after([
    "2 close(4) = 0",
    "1 read(3, 0x7f, 9) = ? ERESTARTSYS (a)",
    "3 +++ killed by SIGINT +++",
    `1 read(3, "", 9) = 0`,
  ]) == ["1: 3? until 8"]
}

test "a pipe that ends late is blamed on a stray holder, but not on its writer" {
  stray_last: List<Text> = [
    "2 close(4) = 0",
    waits,
    each("3 close(4) = 0", "3 exit_group(0) = ?"),
    sees_the_end,
  ]
  expect blamed_after(stray_last) == ["1: 3? until 8"]
  expect blamed_after(["3 close(4) = 0", waits, "2 exit_group(0) = ?", sees_the_end]).is_empty()
  expect blamed_after(["2 close(4) = 0", "3 close(4) = 0", waits, sees_the_end]).is_empty()
}

test "a background process that has the pipe as its output is blamed" {
  expect blamed_after([
    "3 close(4) = 0",
    "2 dup2(4, 1) = 1",
    "2 close(4) = 0",
    "2 fork() = 4",
    waits,
    "2 exit_group(0) = ?",
    "4 exit_group(0) = ?",
    sees_the_end,
  ]) == ["1: 4? until 12"]
}

test "a pipe that ends late is found after a poll" {
  expect blamed_after([
    "2 close(4) = 0",
    polls,
    "3 exit_group(0) = ?",
    "1 <... poll resumed>) = 1",
    `1 read(3, "", 9) = 0`,
  ]) == ["1: 3? until 8"]
}

test "a killed holder is blamed even if the reader wakes before strace prints the kill" {
  expect blamed_after(["2 close(4) = 0", waits, sees_the_end, is_killed]) == ["1: 3? until 9"]
}

test "so is a stray holder whose exec or dup2 returns after the reader has woken" {
  (call, result) = each((`execve("x", [], NULL`, "0"), ("dup2(0, 4", "4"))
  expect blamed_after([
    "2 close(4) = 0",
    "3 fcntl(4, F_SETFD, FD_CLOEXEC) = 0",
    waits,
    "3 {call} <unfinished ...>",
    sees_the_end,
    "3 <... {call.cut('(').0} resumed>) = {result}",
  ]) == ["1: 3? until 11"]
}

test "a later kill isn't blamed for a read of nothing, or for a socket that was shut down" {
  expect blamed_after(["2 close(4) = 0", `1 read(3, "", 0) = 0`, is_killed]).is_empty()
  expect blamed([
    "1 socketpair(AF_UNIX, SOCK_STREAM, 0, [3, 4]) = 0",
    "1 fork() = 3",
    "1 close(4) = 0",
    waits,
    "3 shutdown(4, SHUT_WR) = 0",
    sees_the_end,
    is_killed,
  ]).is_empty()
}

test "a writer's wait is blamed on a reader that had to be killed" {
  expect blamed_after([
    "1 close(3) = 0",
    "2 close(3) = 0",
    `2 write(4, "a"..., 70000 <unfinished ...>`,
    is_killed,
    "2 <... write resumed>) = " + each("-1 EPIPE (Broken pipe)", "65536"),
    `2 --- SIGPIPE {si_signo=SIGPIPE, si_code=SI_USER, si_pid=2, si_uid=0} ---`,
  ]) == ["2: 3? until 9"]
}

test "the middle of a pipeline isn't blamed for dying of SIGPIPE" {
  expect blamed_after([
    "1 close(3) = 0",
    "2 close(3) = 0",
    `3 read(3, "a", 9) = 1`,
    `2 write(4, "a", 1 <unfinished ...>`,
    "3 +++ killed by SIGPIPE +++",
    "2 <... write resumed>) = -1 EPIPE (Broken pipe)",
  ]).is_empty()
}

test "a killed holder is blamed for every kind of wait, wherever the kill is printed" {
  waiter = each(Waiter.all)
  var trace: List<Text> = [
    each("1 pipe([3, 4]) = 0", "1 socketpair(AF_UNIX, SOCK_STREAM, 0, [3, 4]) = 0"),
    "1 fork() = 2",
    "1 close({7 - waiter.keeps}) = 0",
    "1 {waiter.call} <unfinished ...>",
    "1 <... {waiter.call.cut('(').0} resumed>{waiter.rest}",
    "1 {waiter.then}",
    "1 exit_group(0) = ?",
  ]

  lines_before_kill = each(4..8)
  trace.insert(lines_before_kill, "2 +++ killed by SIGKILL +++")
  blamed = report_on(trace).stalls.map(stall => {
    :let_go_late(suspect, cause, _) = stall.blame else return "{stall.blame}"
    "{suspect.holder.number} from {stall.wait.span.first} until {cause.line}"
  })

  expect blamed == ["{7 - waiter.keeps} from 4 until {lines_before_kill + 1}"]
}

// Describes the last holder of a write end, if NOTES.md says that it's to blame for a wait.
fn late_holder(model: Kernel, pipe: Int, end: Ending) -> Text? {
  holder = model.processes[model.process_at(end.pid, end.line)]
  holder_wrote = has_written(model, holder, pipe)
  anyone_wrote = model.processes.any(process => has_written(model, process, pipe))
  outlived_parent = holder.parent is some(parent)
    and model.processes[parent].ended is some(line)
    and line < end.line
  is_stray = end.number > 2 and not holder_wrote and (end.how == "exited" or anyone_wrote)
  if end.how != "killed" and not outlived_parent and not is_stray { return none }
  "{end.pid} {end.number} {holder_wrote} {end.line} {end.how}"
}

// The lines with which process 99 begins to wait for handle 3, and then finds its end.
table Waiting | begins: Str                            | ends: Str {
  read        | "read(3,  <unfinished ...>"            | `<... read resumed>"", 9) = 0`
  interrupted | "read(3, 0x7f, 9) = ? ERESTARTSYS (a)" | "getpid() = 99"
  poll        | "poll([\{fd=3, events=POLLIN}], 1, -1 <unfinished ...>" | "<... poll resumed>) = 1"
}

test "a pipe that ends late is blamed on its last holder, or on nobody" (
  run: Run,
  farewells: [(Small, Farewell); 8],
  waiting: Waiting,
  delay: u8,
  handlings: Handlings,
  picks: Picks,
) {
  ignores = picked(picks)

  var model = run.play(first: steps_of(makes_pipe + [:fork, :fork], handlings))
  wind_down(edit model, farewells)
  endings =
    model.files_on(4, true).map(id => copy model.files[id].ending else panic("all have ended"))
  end = endings.max_by(ending => (ending.line, ending.number)) else panic("it has a write end")

  // The reader is one more child, which lets go of the write end as soon as the pipe is made.
  var trace = model.lines.map(whole)
  lines_before_wait = min(4 + Int(delay), trace.size)
  trace.insert(lines_before_wait, "99 {waiting.begins}")
  trace.insert(4, "100 fork() = 99")
  trace.insert(5, "99 close(4) = 0")
  report = report_on(trace + ["99 {waiting.ends}", `99 read(3, "", 9) = 0`], ignores: ignores)

  blamed = report.stalls.map(stall => {
    :let_go_late(suspect, cause, _) = stall.blame else return "{stall.blame}"
    pid = report.replay.processes[suspect.holder.process].pid
    "{pid} {suspect.holder.number} {suspect.has_used} {cause.line - 3} {cause.how}"
  })

  expect report.warnings.is_empty()
  last = model.files_on(4, true)
    .filter(id => not is_ignored(model.files[id].name, ignores))
    .filter_map(id => copy model.files[id].ending)
    .filter(ending => ending.line == end.line)
    .max_by(ending => ending.number)

  if end.line > lines_before_wait
      and not is_ignored("pipe, read end", ignores)
      and last is some(ending)
      and late_holder(model, 4, ending) is some(expected) {
    expect blamed == [expected]
  } else {
    expect blamed.is_empty()
  }
}
