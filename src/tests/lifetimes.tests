// How long each file lasts, through copies, forks, threads, programs and split calls.
import server/scenarios { run_command }
import ../gaps { Gaps }
import ../main { shell_trace, with_tool }
import ./helpers { endings, printed, proven_in, replay_of, report_on, thread_flags }
import ./kernel { Run }
import ./runs { holders_in, lifetimes_in, lifetimes_of, overlapped, whole }

test "a file stays open until its last copy closes, in whichever process that is" {
  expect endings([
    `1 open("a", O_RDONLY) = 3`,
    "1 dup(3) = 4",
    "1 close(3) = 0",
    "1 fork() = 2",
    "1 exit_group(0) = ?",
    "1 +++ exited with 0 +++",
    "2 close(4) = 0",
  ]) == ["a: closed by 2 at 7"]
}

test "a reused number starts a new lifetime, even if the close is missing" {
  expect endings([
    `1 open("a", O_RDONLY) = 3`,
    "1 close(3) = 0",
    `1 open("b", O_RDONLY) = 3`,
    `1 open("c", O_RDONLY) = 3`,
    `1 open("d", O_RDONLY) = 4`,
    "1 dup2(4, 3) = 3",
  ]) == ["a: closed by 1 at 2", "b: unseen by 1 at 4", "c: replaced by 1 at 6", "d: open"]
}

test "a new program closes the marked handles, and a copy isn't marked" {
  expect endings([
    `1 open("a", O_CLOEXEC) = 3`,
    `1 open("b", O_CLOEXEC) = 4`,
    `1 open("c", O_RDONLY) = 5`,
    "1 dup(4) = 6",
    "1 close_range(5, 5, CLOSE_RANGE_CLOEXEC) = 0",
    `1 execve("x", [], NULL) = -1 ENOENT (No such file or directory)`,
    `1 execve("y", [], NULL) = 0`,
  ]) == ["a: exec by 1 at 7", "b: open", "c: exec by 1 at 7"]
}

test "a child may act before its parent's fork returns" {
  expect endings([
    `1 open("a", O_RDONLY) = 3`,
    "1 vfork( <unfinished ...>",
    "2 close(3) = 0",
    "1 <... vfork resumed>) = 2",
    "1 close(3) = 0",
  ]) == ["a: closed by 1 at 5"]
}

test "threads that close and open at once keep their lifetimes apart" {
  expect endings([
    `1 open("a", O_RDONLY) = 3`,
    "1 clone({thread_flags}) = 2",
    `1 open("b", O_RDONLY <unfinished ...>`,
    "2 close(3 <unfinished ...>",
    "1 <... open resumed>) = 3",
    "2 <... close resumed>) = 0",
    "2 exit(0) = ?",
  ]) == ["a: closed by 1 at 4", "b: open"]
}

test "a thread that unshares gets its own table, and exit_group ends every thread" {
  expect endings([
    `1 open("a", O_RDONLY) = 3`,
    "1 clone({thread_flags}) = 2",
    "2 unshare(CLONE_FILES) = 0",
    "1 close(3) = 0",
    "1 exit_group(0) = ?",
    "2 +++ exited with 0 +++",
  ]) == ["a: exited by 1 at 5"]
}

test "a process that shares its table leaves it alone when it starts a program" {
  expect endings([
    `1 open("a", O_CLOEXEC) = 3`,
    "1 clone(flags=CLONE_FILES|SIGCHLD) = 2",
    `2 execve("x", [], NULL) = 0`,
    "1 close(3) = 0",
  ]) == ["a: closed by 1 at 4"]
}

test "a thread that starts a program goes on as its process" {
  expect endings([
    `1 open("a", O_RDONLY) = 3`,
    "1 clone({thread_flags}) = 2",
    `2 execve("x", [], NULL <unfinished ...>`,
    "1 +++ superseded by execve in pid 2 +++",
    "1 <... execve resumed>) = 0",
    "1 +++ killed by SIGINT +++",
  ]) == ["a: killed by 1 at 6"]
}

test "a child whose end isn't traced lets go when its parent hears of it, or its id is reused" {
  expect endings([
    `1 open("a", O_RDONLY) = 3`,
    "1 fork() = 2",
    "1 close(3) = 0",
    each(`1 --- SIGCHLD {si_code=CLD_EXITED, si_pid=2} ---`, "1 fork() = 2"),
  ]) == ["a: unseen by 2 at 4"]
}

test "what strace prints for threads that exit_group is killing is ignored" {
  trace: List<Text> = [
    `1 open("a", O_RDONLY) = 3`,
    "1 clone(flags=CLONE_FILES|CLONE_THREAD) = 2",
    "2 dup(0 <unfinished ...>",
    "1 exit_group(0 <unfinished ...>",
    "2 <... dup resumed>) = 3",
    "2 ???( <unfinished ...>",
    "1 <... exit_group resumed>) = ?",
    "2 <... ??? resumed>) = ?",
  ]

  expect endings(trace) == ["a: exited by 1 at 4"] and replay_of(trace).gaps == Gaps {}
}

test "a thread's exec takes over its process's id, even from a process that's wrongly using it" {
  report = report_on([
    `100 open("a", O_RDONLY) = 3`,
    "100 clone(flags=CLONE_FILES|CLONE_THREAD) = 101",
    "101 fork() = 100",
    `101 execve("b", [], NULL) = 0`,
    "100 +++ exited with 0 +++",
  ])

  expect lifetimes_in(report) == ["a 1 5 100 exited 3"]
}

test "threads with tables of their own end in the order of their ids" {
  report = report_on([
    `100 open("a", O_RDONLY) = 3`,
    "100 clone(flags=CLONE_FILES|CLONE_THREAD) = 101",
    "101 unshare(CLONE_FILES) = 0",
    each("100 unshare(CLONE_FILES) = 0", ""),
    "101 dup(3) = 4",
    "100 clone(flags=CLONE_FILES|CLONE_THREAD) = 99",
    "99 unshare(CLONE_FILES) = 0",
    "100 exit_group(0) = ?",
  ])

  expect lifetimes_in(report) == ["a 1 8 100 exited 4"]
}

test "a handle from before the trace is one file, however late it's first used" {
  expect endings([
    "1 fork() = 2",
    "1 fork() = 3",
    `2 write(5</log>, "a", 1) = 1`,
    "1 close(5</log>) = 0",
    "2 exit_group(0) = ?",
    "3 exit_group(0) = ?",
  ]) == ["/log: exited by 3 at 6"]
}

test "a number that's used again after its close isn't from before the trace" {
  replay = replay_of(["1 close(3) = 0", "1 dup(3) = 4", "1 close(4) = 0", "1 close(4) = 0"])
  expect replay.files.map(file => file.origin) == [:before_trace, :unseen, :unseen]
}

test "unrelated processes don't share the handles that they began with" {
  expect endings(["1 close(3) = 0", "2 close(3) = 0"])
    == ["unknown: closed by 1 at 1", "unknown: closed by 2 at 2"]
}

test "the table has each file's lifetime and last holder" with scenarios {
  table = """
    FILE  OPENED  BY      ENDED  LAST HOLDER  HANDLE  HOW             NAME
    #1    before  -       -      1 (sh)       0       still open      unknown
    #2    2       1 (sh)  -      1 (sh)       3       still open      log
                                 2 (cat)      1       still open
                                 2 (cat)      3       still open
    #3    3       1 (sh)  7      2 (sh)       4       closed on exec  script

    """

  with_tool(() => {
    expect run_command("shell").stdout.starts_with(table)
    expect run_command(each("", "-"), input: shell_trace) == run_command("shell")
  })
}

test "lifetimes and proven leaks match the kernel's" (run: Run) {
  model = run.play()
  report = report_on(model.lines.map(whole))
  expect report.warnings.is_empty()
  expect lifetimes_in(report) == lifetimes_of(model)

  leaked = model.files.filter(file => {
    file.opened is not none
      and file.unreceived == 0
      and file.ending is some(end)
      and end.how == "exited"
      and end.number > 2
  })

  expect proven_in(report) == leaked.map(file => copy file.name).sorted()

  // The two files from before the trace may go unnoticed, but are never counted twice.
  others = report.replay.files.filter(file => file.origin is not :opened(_))
  expect others.size <= 2 and others.all(file => file.origin is :before_trace)
}

test "calls that overlap leave the same files with the same holders" (run: Run) {
  model = run.play()
  report = report_on(overlapped(model.lines))
  var found = List<Text>(), expected = List<Text>()
  for id, file in report.replay.files {
    if file.origin is :opened(_) { found.push("{file.name} {holders_in(report, id)}") }
  }

  for id, file in model.files {
    if file.opened is not none { expected.push("{file.name} {model.holders(id)}") }
  }

  expect report.warnings.is_empty()
  expect found.sorted() == expected.sorted()
}

// These calls take effect on their first line, and the rest on their last.
const early_calls: List<Text> = ["close", "close_range", "clone", "exit_group"]

test "a call that's split anywhere gives the same report as on one line" (run: Run, cuts: [u8; 7]) {
  var split = List<Text>(), unsplit = List<Text>()
  for at, line in run.play(misreads: true).lines {
    result = line.result else {
      split.push(whole(line))
      unsplit.push(whole(line))
      continue
    }

    (name, arguments) = (line.text.cut('(').0, line.text.cut('(').1 else "")
    cut = cuts[at % 7] % (arguments.size + 1)
    split.push("{line.thread} {name}({arguments[..cut]} <unfinished ...>")
    split.push("{line.thread} <... {name} resumed>{arguments[cut..]}) = {result}")

    // A blank line keeps the numbers of the lines the same.
    unsplit.append(if early_calls.has(name) { [whole(line), ""] } else { ["", whole(line)] })
  }

  expect printed(split) == printed(unsplit)
  expect printed(split, finds_peak: true) == printed(unsplit, finds_peak: true)
}
