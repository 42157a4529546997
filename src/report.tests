// These tests compare the whole replay with a simple kernel, on generated runs.
import ./tests/helpers { printed, proven_in, report_on }
import ./tests/kernel { Run }
import ./tests/runs { holders_in, lifetimes_in, lifetimes_of, overlapped, whole }

test "lifetimes and proven leaks match the kernel's" (run: Run) {
  model = run.play()
  report = report_on(model.lines.map(whole))
  expect report.warnings.is_empty()
  expect lifetimes_in(report) == lifetimes_of(model)

  leaked = model.files.filter(file => {
    file.opened is not none
      and file.unreceived == 0
      and file.ending is some(end)
      and end.how == "exited"
      and end.number > 2
  })

  expect proven_in(report) == leaked.map(file => copy file.name).sorted()

  // The two files from before the trace may go unnoticed, but are never counted twice.
  others = report.replay.files.filter(file => file.origin is not :opened(_))
  expect others.size <= 2 and others.all(file => file.origin is :before_trace)
}

test "calls that overlap leave the same files with the same holders" (run: Run) {
  model = run.play()
  report = report_on(overlapped(model.lines))
  var found = List<Text>(), expected = List<Text>()
  for id, file in report.replay.files {
    if file.origin is :opened(_) { found.push("{file.name} {holders_in(report, id)}") }
  }

  for id, file in model.files {
    if file.opened is not none { expected.push("{file.name} {model.holders(id)}") }
  }

  expect report.warnings.is_empty()
  expect found.sorted() == expected.sorted()
}

// These calls take effect on their first line, and the rest on their last.
const early_calls: List<Text> = ["close", "close_range", "clone", "exit_group"]

test "a call that's split anywhere gives the same report as on one line" (run: Run, cuts: [u8; 7]) {
  var split = List<Text>(), unsplit = List<Text>()
  for at, line in run.play(misreads: true).lines {
    result = line.result else {
      split.push(whole(line))
      unsplit.push(whole(line))
      continue
    }

    (name, arguments) = (line.text.cut('(').0, line.text.cut('(').1 else "")
    cut = cuts[at % 7] % (arguments.size + 1)
    split.push("{line.thread} {name}({arguments[..cut]} <unfinished ...>")
    split.push("{line.thread} <... {name} resumed>{arguments[cut..]}) = {result}")

    // A blank line keeps the numbers of the lines the same.
    unsplit.append(if early_calls.has(name) { [whole(line), ""] } else { ["", whole(line)] })
  }

  expect printed(split) == printed(unsplit)
  expect printed(split, finds_peak: true) == printed(unsplit, finds_peak: true)
}

test "a thread's exec takes over its process's id, even from a process that's wrongly using it" {
  report = report_on([
    `100 open("a", O_RDONLY) = 3`,
    "100 clone(flags=CLONE_FILES|CLONE_THREAD) = 101",
    "101 fork() = 100",
    `101 execve("b", [], NULL) = 0`,
    "100 +++ exited with 0 +++",
  ])

  expect lifetimes_in(report) == ["a 1 5 100 exited 3"]
}

test "threads with tables of their own end in the order of their ids" {
  report = report_on([
    `100 open("a", O_RDONLY) = 3`,
    "100 clone(flags=CLONE_FILES|CLONE_THREAD) = 101",
    "101 unshare(CLONE_FILES) = 0",
    each("100 unshare(CLONE_FILES) = 0", ""),
    "101 dup(3) = 4",
    "100 clone(flags=CLONE_FILES|CLONE_THREAD) = 99",
    "99 unshare(CLONE_FILES) = 0",
    "100 exit_group(0) = ?",
  ])

  expect lifetimes_in(report) == ["a 1 8 100 exited 4"]
}
