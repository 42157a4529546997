// These tests compare the whole replay with a simple kernel, on generated runs.
import ./tests/helpers { printed, proven_in, report_on, section }
import ./tests/kernel { Ending, Run, Step }
import ./tests/runs { Damage, damaged, holders_in, lifetimes_in, lifetimes_of, overlapped, whole }

test "lifetimes and proven leaks match the kernel's" (run: Run) {
  model = run.play()
  report = report_on(model.lines.map(whole))
  expect report.warnings.is_empty()
  expect lifetimes_in(report) == lifetimes_of(model)

  leaked = model.files.filter(file => {
    file.opened is not none
      and file.unreceived == 0
      and file.ending is some(end)
      and end.how == "exited"
      and end.number > 2
  })

  expect proven_in(report) == leaked.map(file => copy file.name).sorted()

  // The two files from before the trace may go unnoticed, but are never counted twice.
  others = report.replay.files.filter(file => file.origin is not :opened(_))
  expect others.size <= 2 and others.all(file => file.origin is :before_trace)
}

test "calls that overlap leave the same files with the same holders" (run: Run) {
  model = run.play()
  report = report_on(overlapped(model.lines))
  var found = List<Text>(), expected = List<Text>()
  for id, file in report.replay.files {
    if file.origin is :opened(_) { found.push("{file.name} {holders_in(report, id)}") }
  }

  for id, file in model.files {
    if file.opened is not none { expected.push("{file.name} {model.holders(id)}") }
  }

  expect report.warnings.is_empty()
  expect found.sorted() == expected.sorted()
}

// Returns `NAME, opened at line LINE` for each leak that's printed under this title.
fn printed_leaks(report: [Text], title: Str) -> List<Text> {
  section(report, title)
    .filter(line => line.starts_with("    #") and line.contains(", opened at line"))
    .map(line => copy (line.trim().cut(' ').1 else "").cut(':').0)
    .sorted()
}

test "each leak is printed once, as proven or as possible" (run: Run) {
  model = run.play()
  var proven = List<Text>(), possible = List<Text>()
  for id, file in model.files {
    leak = "{file.name}, opened at line {file.opened else continue}"
    match file.ending {
      some(Ending { how: "exited", number, .. }) if number > 2 and file.unreceived == 0 =>
        proven.push(leak)
      some(Ending { how: "exited" | "killed", number, .. }) if number > 2 => possible.push(leak)
      none if model.holders(id).any(holder => holder.1 > 2) => possible.push(leak)
      else => {}
    }
  }

  report = printed(model.lines.map(whole))
  expect printed_leaks(report, "Proven leaks") == proven.sorted()
  expect printed_leaks(report, "Possible leaks") == possible.sorted()
}

// These calls take effect on their first line, and the rest on their last.
const early_calls: List<Text> = ["close", "close_range", "clone", "exit_group"]

test "a call that's split anywhere gives the same report as on one line" (run: Run, cuts: [u8; 7]) {
  var split = List<Text>(), unsplit = List<Text>()
  for at, line in run.play(misreads: true).lines {
    result = line.result else {
      split.push(whole(line))
      unsplit.push(whole(line))
      continue
    }

    (name, arguments) = (line.text.cut('(').0, line.text.cut('(').1 else "")
    cut = cuts[at % 7] % (arguments.size + 1)
    split.push("{line.thread} {name}({arguments[..cut]} <unfinished ...>")
    split.push("{line.thread} <... {name} resumed>{arguments[cut..]}) = {result}")

    // A blank line keeps the numbers of the lines the same.
    unsplit.append(if early_calls.has(name) { [whole(line), ""] } else { ["", whole(line)] })
  }

  expect printed(split) == printed(unsplit)
  expect printed(split, finds_peak: true) == printed(unsplit, finds_peak: true)
}

test "a trace of one thread proves no leak, whatever the others do, and says to use -f" (
  run: Run,
  first_line: FirstLine,
) {
  // The trace begins when thread 100, which already has company, opens handles 1, 2 and 3.
  opening = List.filled(3, Step { thread: 1, call: :open(false) })
  model = run.play(first: [Step { thread: 0, call: :thread }] + opening)
  own = model.lines[2..].filter(line => line.thread == 100).map(line => copy whole(line)[4..])
  report = report_on([copy first_line.text] + own + ["exit_group(0) = ?"])
  expect proven_in(report).is_empty()
  expect report.warnings.count(warning => warning.contains("Use strace -f")) == 1
}

// None of these shows that the program started under strace, or that strace was following threads.
table FirstLine | text: Str {
  nothing       | ""
  attached      | "strace: Process 100 attached"
  restarted     | "restart_syscall(<... resuming interrupted read ...>) = 0"
  resumed       | "<... futex resumed>) = 0"
  signal        | `--- SIGALRM {si_signo=SIGALRM} ---`
  output        | "7 files to copy"
}

test "a trace that no kernel could write still gets a report" (
  run: Run,
  damages: List<Damage>,
  is_split: Bool,
) {
  model = run.play()
  var lines = if is_split { overlapped(model.lines) } else { model.lines.map(whole) }
  for damage in damages { lines = damaged(lines, damage) }
  report_on(lines).print(false, _ => {})

  // However it's damaged, what was counted is what's listed.
  replayed = report_on(lines, finds_peak: true).replay
  if replayed.peak() is some(peak) { expect peak.holding.count == peak.holding.handles.size }
  for (_, shortage) in replayed.shortages() {
    expect shortage.holding.count == shortage.holding.handles.size
  }
}

test "a thread's exec takes over its process's id, even from a process that's wrongly using it" {
  report = report_on([
    `100 open("a", O_RDONLY) = 3`,
    "100 clone(flags=CLONE_FILES|CLONE_THREAD) = 101",
    "101 fork() = 100",
    `101 execve("b", [], NULL) = 0`,
    "100 +++ exited with 0 +++",
  ])

  expect lifetimes_in(report) == ["a 1 5 100 exited 3"]
}

test "threads with tables of their own end in the order of their ids" {
  report = report_on([
    `100 open("a", O_RDONLY) = 3`,
    "100 clone(flags=CLONE_FILES|CLONE_THREAD) = 101",
    "101 unshare(CLONE_FILES) = 0",
    each("100 unshare(CLONE_FILES) = 0", ""),
    "101 dup(3) = 4",
    "100 clone(flags=CLONE_FILES|CLONE_THREAD) = 99",
    "99 unshare(CLONE_FILES) = 0",
    "100 exit_group(0) = ?",
  ])

  expect lifetimes_in(report) == ["a 1 8 100 exited 4"]
}
