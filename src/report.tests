// These tests compare the whole replay with a simple kernel, on generated runs.
import ./tests/helpers { printed, proven_in, report_on, section }
import ./tests/kernel { Ending, Kernel, Run, Small, Step }
import ./tests/runs {
  Damage, Farewell, damaged, holders_in, lifetimes_in, lifetimes_of, overlapped, steps_of, whole,
  wind_down,
}

test "lifetimes and proven leaks match the kernel's" (run: Run) {
  model = run.play()
  report = report_on(model.lines.map(whole))
  expect report.warnings.is_empty()
  expect lifetimes_in(report) == lifetimes_of(model)

  leaked = model.files.filter(file => {
    file.opened is not none
      and file.unreceived == 0
      and file.ending is some(end)
      and end.how == "exited"
      and end.number > 2
  })

  expect proven_in(report) == leaked.map(file => copy file.name).sorted()

  // The two files from before the trace may go unnoticed, but are never counted twice.
  others = report.replay.files.filter(file => file.origin is not :opened(_))
  expect others.size <= 2 and others.all(file => file.origin is :before_trace)
}

test "calls that overlap leave the same files with the same holders" (run: Run) {
  model = run.play()
  report = report_on(overlapped(model.lines))
  var found = List<Text>(), expected = List<Text>()
  for id, file in report.replay.files {
    if file.origin is :opened(_) { found.push("{file.name} {holders_in(report, id)}") }
  }

  for id, file in model.files {
    if file.opened is not none { expected.push("{file.name} {model.holders(id)}") }
  }

  expect report.warnings.is_empty()
  expect found.sorted() == expected.sorted()
}

// Rewrites a trace as -qqq prints it on standard error, where the first lines have no id.
fn quietly(lines: [Text]) -> List<Text> {
  var found = List<Text>(), has_company = false
  for line in lines {
    (id, some(rest)) = line.cut(' ') else panic("every line has an id")
    label = if has_company { "[pid {id}] " } else { copy "" }
    found.push(if rest.starts_with("+++ superseded") { "" } else { label + rest })
    if rest.starts_with("clone(") { has_company = true }
  }

  found
}

test "the quietest trace gives the same lifetimes as the fullest" (run: Run, is_split: Bool) {
  // The first process says nothing while it has children and grandchildren.
  model = run.play(first: List.filled(2, Step { thread: 0, call: :fork }))
  var lines = model.lines.map(whole)
  if is_split {
    lines.truncate(2)
    lines.append(overlapped(model.lines[2..]))
  }

  (quiet, full) = (report_on(quietly(lines)), report_on(lines))
  expect quiet.warnings.is_empty()
  expect quiet.replay.ledger.files == full.replay.ledger.files
}

// Returns `NAME, opened at line LINE` for each leak that's printed under this title.
fn printed_leaks(report: [Text], title: Str) -> List<Text> {
  section(report, title)
    .filter(line => line.starts_with("    #") and line.contains(", opened at line"))
    .map(line => copy (line.trim().cut(' ').1 else "").cut(':').0)
    .sorted()
}

test "each leak is printed once, as proven or as possible" (run: Run) {
  model = run.play()
  var proven = List<Text>(), possible = List<Text>()
  for id, file in model.files {
    leak = "{file.name}, opened at line {file.opened else continue}"
    match file.ending {
      some(Ending { how: "exited", number, .. }) if number > 2 and file.unreceived == 0 =>
        proven.push(leak)
      some(Ending { how: "exited" | "killed", number, .. }) if number > 2 => possible.push(leak)
      none if model.holders(id).any(holder => holder.1 > 2) => possible.push(leak)
      else => {}
    }
  }

  report = printed(model.lines.map(whole))
  expect printed_leaks(report, "Proven leaks") == proven.sorted()
  expect printed_leaks(report, "Possible leaks") == possible.sorted()
}

// These calls take effect on their first line, and the rest on their last.
const early_calls: List<Text> = ["close", "close_range", "clone", "exit_group"]

test "a call that's split anywhere gives the same report as on one line" (run: Run, cuts: [u8; 7]) {
  var split = List<Text>(), unsplit = List<Text>()
  for at, line in run.play(misreads: true).lines {
    result = line.result else {
      split.push(whole(line))
      unsplit.push(whole(line))
      continue
    }

    (name, arguments) = (line.text.cut('(').0, line.text.cut('(').1 else "")
    cut = cuts[at % 7] % (arguments.size + 1)
    split.push("{line.thread} {name}({arguments[..cut]} <unfinished ...>")
    split.push("{line.thread} <... {name} resumed>{arguments[cut..]}) = {result}")

    // A blank line keeps the numbers of the lines the same.
    unsplit.append(if early_calls.has(name) { [whole(line), ""] } else { ["", whole(line)] })
  }

  expect printed(split) == printed(unsplit)
  expect printed(split, finds_peak: true) == printed(unsplit, finds_peak: true)
}

test "a trace that attaches to running threads ends no file that's still open" (
  run: Run,
  more: Small,
) {
  starts = List.filled(more + 1, Step { thread: 0, call: :thread })
  model = run.play(first: starts)

  // Blank lines take the place of the exec and the calls that started the threads.
  var lines = model.lines.map(whole)
  for at in 0..more + 2 { lines[at] = "" }
  report = report_on(lines, strangers_are: :threads)
  expect report.warnings.is_empty()

  files = report.replay.files
  opened = List.filled_by(files.size, id => id).filter(id => files[id].origin is :opened(_))
  for at, id in opened {
    if model.files[at + 2].ending is none { expect report.replay.ledger.files[id].end is none }
  }
}

test "a trace of one thread proves no leak, whatever the others do, and says to use -f" (
  run: Run,
  first_line: FirstLine,
) {
  // The trace begins when thread 100, which already has company, opens handles 1, 2 and 3.
  opening = List.filled(3, Step { thread: 1, call: :open(false) })
  model = run.play(first: [Step { thread: 0, call: :thread }] + opening)
  own = model.lines[2..].filter(line => line.thread == 100).map(line => copy whole(line)[4..])
  report = report_on([copy first_line.text] + own + ["exit_group(0) = ?"])
  expect proven_in(report).is_empty()
  expect report.warnings.count(warning => warning.contains("Use strace -f")) == 1
}

// None of these shows that the program started under strace, or that strace was following threads.
table FirstLine | text: Str {
  nothing       | ""
  attached      | "strace: Process 100 attached"
  restarted     | "restart_syscall(<... resuming interrupted read ...>) = 0"
  resumed       | "<... futex resumed>) = 0"
  signal        | `--- SIGALRM {si_signo=SIGALRM} ---`
  output        | "7 files to copy"
}

test "a trace that no kernel could write still gets a report" (
  run: Run,
  damages: List<Damage>,
  is_split: Bool,
) {
  model = run.play()
  var lines = if is_split { overlapped(model.lines) } else { model.lines.map(whole) }
  for damage in damages { lines = damaged(lines, damage) }
  report_on(lines).print(false, _ => {})

  // However it's damaged, what was counted is what's listed.
  replayed = report_on(lines, finds_peak: true).replay
  if replayed.peak() is some(peak) { expect peak.holding.count == peak.holding.handles.size }
  for (_, shortage) in replayed.shortages() {
    expect shortage.holding.count == shortage.holding.handles.size
  }
}

test "a thread's exec takes over its process's id, even from a process that's wrongly using it" {
  report = report_on([
    `100 open("a", O_RDONLY) = 3`,
    "100 clone(flags=CLONE_FILES|CLONE_THREAD) = 101",
    "101 fork() = 100",
    `101 execve("b", [], NULL) = 0`,
    "100 +++ exited with 0 +++",
  ])

  expect lifetimes_in(report) == ["a 1 5 100 exited 3"]
}

test "threads with tables of their own end in the order of their ids" {
  report = report_on([
    `100 open("a", O_RDONLY) = 3`,
    "100 clone(flags=CLONE_FILES|CLONE_THREAD) = 101",
    "101 unshare(CLONE_FILES) = 0",
    each("100 unshare(CLONE_FILES) = 0", ""),
    "101 dup(3) = 4",
    "100 clone(flags=CLONE_FILES|CLONE_THREAD) = 99",
    "99 unshare(CLONE_FILES) = 0",
    "100 exit_group(0) = ?",
  ])

  expect lifetimes_in(report) == ["a 1 8 100 exited 4"]
}

// The ways for a wait to show that process # has ended. Only the first four show how.
table Reaping | text: Str {
  killed      | "wait4(-1, [\{WIFSIGNALED(s) && WTERMSIG(s) == SIGKILL}], 0, NULL) = #"
  dumped      | "wait4(#, [\{WIFSIGNALED(s) && WTERMSIG(s) == SIGSEGV && WCOREDUMP(s)}], 0, NULL) = # <0.1>"
  told_killed | `waitid(P_ALL, 0, {si_code=CLD_KILLED, si_pid=#<a>}, WEXITED|WNOWAIT, NULL) = 0`
  told_dumped | `waitid(P_PIDFD, 9, {si_code=CLD_DUMPED, si_pid=#}, WEXITED, NULL) = 0`
  exited      | "wait4(-1, [\{WIFEXITED(s) && WEXITSTATUS(s) == 0}], WNOHANG, NULL) = #"
  told_exited | `waitid(P_PID, #, {si_code=CLD_EXITED, si_pid=#}, WEXITED, NULL) = 0`
  unasked     | "wait4(-1, NULL, 0, NULL) = #"
}

// None of these shows that process # has ended.
table Glance     | text: Str {
  stopped        | "wait4(-1, [\{WIFSTOPPED(s) && WSTOPSIG(s) == SIGSTOP}], WSTOPPED, NULL) = #"
  continued      | "wait4(-1, [\{WIFCONTINUED(s)}], WCONTINUED, NULL) = #"
  may_be_stopped | "wait4(-1, NULL, WNOHANG|WSTOPPED, NULL) = #"
  running        | "wait4(#, 0x7f, WNOHANG, NULL) = 0"
  interrupted    | "wait4(#, 0x7f, 0, NULL) = ? ERESTARTSYS (a)"
  told_stopped   | `waitid(P_PID, #, {si_code=CLD_STOPPED, si_pid=#}, WSTOPPED, NULL) = 0`
  told_trapped   | `waitid(P_PID, #, {si_code=CLD_TRAPPED, si_pid=#}, WSTOPPED, NULL) = 0`
  told_nothing   | `waitid(P_PID, #, {}, WEXITED|WNOHANG, NULL) = 0`
}

// Returns the last of the lines that say that this line's process was killed.
fn last_of_kill(model: Kernel, line: Int) -> Int {
  var last = line
  while model.lines.get(last) is some(next)
      and next.text.contains("killed by")
      and next.pid == model.lines[line - 1].pid {
    last += 1
  }

  last
}

test "a death that only a wait shows ends the same files as in the kernel" (
  run: Run,
  reaping: Reaping,
  glance: Glance,
  farewells: [(Small, Farewell); 8],
) {
  var model = run.play(first: steps_of([:fork, :thread, :run_out]))
  if each(true, false) { wind_down(edit model, farewells) }
  var lines = model.lines.map(whole)
  for at, line in model.lines {
    if line.text.contains("killed by") {
      is_last = last_of_kill(model, at + 1) == at + 1
      lines[at] = if is_last { "99 {reaping.text}".replace("#", "{line.pid}") } else { "" }
    } else if line.text.starts_with("eventfd") {
      lines[at] = "99 {glance.text}".replace("#", "{line.pid}")
    }
  }

  var expected = copy model
  for edit file in expected.files {
    if edit file.ending is some(end) and end.how == "killed" {
      end.line = last_of_kill(model, end.line)
      if reaping is :exited | :told_exited | :unasked { end.how = "unseen" }
    }
  }

  report = report_on(lines)
  expect report.warnings.is_empty()
  expect lifetimes_in(report) == lifetimes_of(expected)
}
