// Traces that leave something out or are damaged, and the leaks that they then can't prove.
import server/scenarios { run_command }
import ../gaps { Gaps }
import ../main { expect_findings, with_tool }
import ./helpers { exits, opens, proven_in, replay_of, report_on, starts, verdicts }
import ./kernel { Run, Step }
import ./runs { Damage, damaged, overlapped, whole }

test "a trace that's whole has no gaps" {
  replay = replay_of([
    "1 close(9) = -1 EBADF (Bad file descriptor)",
    "1 fcntl(3, F_SETFD, 0) = 0",
    `1 open("a", O_RDONLY) = 3`,
    "1 fork() = 2",
    "2 exit_group(0) = ?",
    "2 +++ exited with 0 +++",
  ])

  expect replay.gaps == Gaps {}
}

test "each kind of gap is noticed" {
  replay = replay_of([
    `1 open("a", O_RDONLY) = 3`,
    "oops",
    `1 open("b", O_RDONLY) = 3`,
    "1 close(3) = -1 EBADF (Bad file descriptor)",
    "2 close(0) = 0",
  ])

  expect replay.gaps == Gaps { unreadable_lines: [2], missed_closes: [3, 4], strangers: [2] }
  expect replay_of([starts, "fork() = 2"]).gaps == Gaps { skips_children: true }
  expect replay_of(["getpid() = 1", starts]).gaps == Gaps { may_skip_threads: true }
}

test "a child that speaks without an id, once its parent is gone, has been followed" {
  trace: List<Text> = [
    starts,
    "fork() = 2",
    "exit_group(0) = ?",
    "+++ exited with 0 +++",
    "close(0) = 0",
  ]
  expect replay_of(trace).gaps == Gaps {}
}

test "an id that comes back after its thread is gone needs a fork to explain it" {
  trace: List<Text> = ["1 fork() = 2", "2 +++ exited with 0 +++", "2 close(0) = 0"]
  expect replay_of(trace).gaps == Gaps { strangers: [2] }
}

test "dup only returns a free number, but dup2 may replace a handle" {
  expect replay_of([opens, "1 dup(0) = 3"]).gaps == Gaps { missed_closes: [2] }
  expect replay_of([opens, "1 dup2(0, 3) = 3"]).gaps == Gaps {}
}

test "a close that's misread proves no leak" {
  glued = verdicts([starts, `open("a", O_RDONLY) = 3`, "workingclose(3) = 0", "exit_group(0) = ?"])
  raw = verdicts([opens, "1 fcntl(3, 0x2, 0x1) = 0", `1 execve("x", [], NULL) = 0`, exits])
  expect glued == [:possible(:trace_has_gaps)] and raw == [:possible(:trace_has_gaps)]
}

// Each of these lets go of handle 3 by the time that a new program starts.
const closings: List<Text> = [
  "close(3) = 0",
  "dup2(2, 3) = 3",
  "dup3(2, 3, O_CLOEXEC) = 3",
  "close_range(3, 3, 0) = 0",
  "close_range(3, 3, CLOSE_RANGE_CLOEXEC) = 0",
  "fcntl(3, F_SETFD, FD_CLOEXEC) = 0",
  "ioctl(3, FIOCLEX) = 0",
]

const noises: List<Text> = [
  "", "ok", "7", "7 ", ".", "[1/3] ", "(a) ", " * ", " > ", " | ", "--- ", "f(",
]

test "whatever a program prints before a close, its file isn't a proven leak" {
  printed = each(noises) + each(noises)
  label = each("", "[pid 2] ")
  expect not verdicts([
    starts,
    if label.is_empty() { "" } else { "fork() = 2" },
    "{label}open(\"a\", O_RDONLY) = 3",
    "{printed}{label}{each(closings)}",
    "{label}execve(\"x\", [], NULL) = 0",
    "{label}exit_group(0) = ?",
  ]).has(:proven)
}

test "one id on any call, or an execve as the first, is enough to prove a leak" {
  (first, label) = each(
    (starts, ""),
    (`execve("p", [], NULL) = -1 ENOENT (No such file or directory)`, ""),
    ("1 getpid() = 1", "1 "),
    ("getpid() = 1", "[pid 1] "),
  )

  before = each("", "strace: Process 1 attached", `--- SIGALRM {si_signo=SIGALRM} ---`)
  expect verdicts([before, first, "{label}open(\"a\", O_RDONLY) = 3", "{label}exit_group(0) = ?"])
    == [:proven]
}

test "without -f nothing is proven, even if a line names the process" with scenarios {
  trace = """
    open("a", O_RDONLY) = 3
    clone(flags=CLONE_FILES|CLONE_THREAD) = 8
    exit_group(0) = ?
    """

  with_tool(() => {
    first_line = each("", "strace: Process 7 attached\n", "7 files to copy\n")
    start = each("", "execve(\"p\", [], NULL) = 0\n")
    report = run_command("--brief", input: first_line + start + trace).stdout
    expect report.starts_with("Proven leaks: none\n\nPossible leaks: 1\n")
    expect report.ends_with("  Children and threads weren't traced. Use strace -f.\n")
  })
}

test "a trace from strace -p without -f proves no leak" with scenarios {
  trace = """
    restart_syscall(<... resuming interrupted read ...>) = 0
    openat(AT_FDCWD, "/etc/passwd", O_RDONLY) = 3
    futex(0x7f23ec3f6990, FUTEX_WAIT_BITSET|FUTEX_CLOCK_REALTIME, 5372, NULL, FUTEX_BITSET_MATCH_ANY) = 0
    exit_group(0)                           = ?
    +++ exited with 0 +++

    """

  expected = """
    Proven leaks: none

    Possible leaks: 1
      1 file opened by openat: /etc/passwd
        #1 /etc/passwd, opened at line 2: first exited at line 4 with it open as handle 3, unless its close is missing

    Pipes kept from ending: none

    Warnings
      The process may have threads that weren't traced. Use strace -f -o FILE.

    """

  expect_findings("--brief", trace, expected)
}

// None of these shows that the program started under strace, or that strace was following threads.
table FirstLine | text: Str {
  nothing       | ""
  attached      | "strace: Process 100 attached"
  restarted     | "restart_syscall(<... resuming interrupted read ...>) = 0"
  resumed       | "<... futex resumed>) = 0"
  signal        | `--- SIGALRM {si_signo=SIGALRM} ---`
  output        | "7 files to copy"
}

test "a trace of one thread proves no leak, whatever the others do, and says to use -f" (
  run: Run,
  first_line: FirstLine,
) {
  // The trace begins when thread 100, which already has company, opens handles 1, 2 and 3.
  opening = List.filled(3, Step { thread: 1, call: :open(false) })
  model = run.play(first: [Step { thread: 0, call: :thread }] + opening)
  own = model.lines[2..].filter(line => line.thread == 100).map(line => copy whole(line)[4..])
  report = report_on([copy first_line.text] + own + ["exit_group(0) = ?"])
  expect proven_in(report).is_empty()
  expect report.warnings.count(warning => warning.contains("Use strace -f")) == 1
}

test "a trace that no kernel could write still gets a report" (
  run: Run,
  damages: List<Damage>,
  is_split: Bool,
) {
  model = run.play()
  var lines = if is_split { overlapped(model.lines) } else { model.lines.map(whole) }
  for damage in damages { lines = damaged(lines, damage) }
  report_on(lines).print(false, _ => {})

  // However it's damaged, what was counted is what's listed.
  replayed = report_on(lines, finds_peak: true).replay
  if replayed.peak() is some(peak) { expect peak.holding.count == peak.holding.handles.size }
  for (_, shortage) in replayed.shortages() {
    expect shortage.holding.count == shortage.holding.handles.size
  }
}

test "each kind of gap gets its own warning, in order" with scenarios {
  trace = """
    100 execve("/bin/p", ["p"], 0x1 /* 1 var */) = 0
    100 openat(AT_FDCWD, "/a", O_RDONLY) = 3
    copying files
    100 openat(AT_FDCWD, "/b", O_RDONLY) = 3
    300 close(0) = 0
    100 exit_group(0) = ?

    """

  expected = """
    FILE  OPENED  BY       ENDED  LAST HOLDER  HANDLE  HOW       NAME
    #1    2       100 (p)  4      100 (p)      3       not seen  /a
    #2    4       100 (p)  6      100 (p)      3       exited    /b
    #3    before  -        5      300          0       closed    unknown

    Proven leaks: none

    Possible leaks: 1
      1 file opened in p by openat: /b
        #2 /b, opened at line 4: 100 (p) exited at line 6 with it open as handle 3, unless its close is missing

    Pipes kept from ending: none

    Warnings
      Couldn't read line 3. Use strace -o to keep the program's own output out of the trace, and leave out -X and any -s below 2.
      A handle had been closed by a call that isn't in the trace, at line 4. Trace at least %desc,%network,%process,close_range,unshare,restart_syscall.
      No fork explains id 300. If strace attached to one process with several threads, use --threads.

    """

  expect_findings("", trace, expected)
}
