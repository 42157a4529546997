import ./tests/helpers { exits, opens, starts, verdicts }

test "a leak is proven by its last holder's exit" {
  expect verdicts([opens, exits]) == [:proven]
  expect verdicts([opens, "1 fork() = 2", "1 close(3) = 0", "2 exit_group(0) = ?"]) == [:proven]
  expect verdicts([opens, "1 fork() = 2", exits, "2 close(3) = 0"]).is_empty()
}

test "a standard stream isn't a leak, but the handle that it was copied from is" {
  expect verdicts([opens, "1 dup2(3, 1) = 1", "1 close(3) = 0", each(exits, "")]).is_empty()
  expect verdicts([opens, "1 dup2(3, 1) = 1", exits]) == [:proven]
}

test "a handle from before the trace is only a possible leak, even through a copy" {
  expect verdicts([`1 write(5, "a", 1) = 1`, exits]) == [:possible(:not_seen_opened)]
  expect verdicts([opens, "1 dup2(0, 3) = 3", exits]) == [:possible(:not_seen_opened)]
  expect verdicts(["1 <... open resumed>) = 3", "1 dup(3) = 4", exits])
    == [:possible(:not_seen_opened)]
  expect verdicts(["1 close(3) = 0", opens, exits]) == [:proven]
}

test "one thread's exit proves no leak in a process that strace attached to" {
  expect verdicts([
    "2 futex(0x7f, FUTEX_WAIT, 0, NULL <unfinished ...>",
    opens,
    "1 exit(0) = ?",
    "1 +++ exited with 0 +++",
  ]) == [:possible(:still_open)]
}

test "a file that might yet have been closed is only a possible leak" {
  expect verdicts([opens]) == [:possible(:still_open)]
  expect verdicts([opens, "1 +++ killed by SIGINT +++"]) == [:possible(:holder_killed)]
  expect verdicts([opens, each("1 clos", "2 close(3) = 0", opens), exits])
    == [:possible(:trace_has_gaps)]
  expect verdicts(["1 clos", opens, exits, "1 clos"]) == [:proven]
}

test "a close that's misread proves no leak" {
  glued = verdicts([starts, `open("a", O_RDONLY) = 3`, "workingclose(3) = 0", "exit_group(0) = ?"])
  raw = verdicts([opens, "1 fcntl(3, 0x2, 0x1) = 0", `1 execve("x", [], NULL) = 0`, exits])
  expect glued == [:possible(:trace_has_gaps)] and raw == [:possible(:trace_has_gaps)]
}

test "a terminal that openpty opens and closes isn't a leak from before the trace" {
  expect verdicts([
    "1 fork() = 2",
    `1 open("/dev/ptmx", O_RDWR) = 3`,
    "1 ioctl(3, TIOCGPTPEER, 0x102) = 4",
    "1 close(3) = 0",
    "1 close(4) = 0",
  ]).is_empty()
}

// Each of these lets go of handle 3 by the time that a new program starts.
const closings: List<Text> = [
  "close(3) = 0",
  "dup2(2, 3) = 3",
  "dup3(2, 3, O_CLOEXEC) = 3",
  "close_range(3, 3, 0) = 0",
  "close_range(3, 3, CLOSE_RANGE_CLOEXEC) = 0",
  "fcntl(3, F_SETFD, FD_CLOEXEC) = 0",
  "ioctl(3, FIOCLEX) = 0",
]

const noises: List<Text> = [
  "", "ok", "7", "7 ", ".", "[1/3] ", "(a) ", " * ", " > ", " | ", "--- ", "f(",
]

test "whatever a program prints before a close, its file isn't a proven leak" {
  printed = each(noises) + each(noises)
  label = each("", "[pid 2] ")
  expect not verdicts([
    starts,
    if label.is_empty() { "" } else { "fork() = 2" },
    "{label}open(\"a\", O_RDONLY) = 3",
    "{printed}{label}{each(closings)}",
    "{label}execve(\"x\", [], NULL) = 0",
    "{label}exit_group(0) = ?",
  ]).has(:proven)
}

test "one id on any call, or an execve as the first, is enough to prove a leak" {
  (first, label) = each(
    (starts, ""),
    (`execve("p", [], NULL) = -1 ENOENT (No such file or directory)`, ""),
    ("1 getpid() = 1", "1 "),
    ("getpid() = 1", "[pid 1] "),
  )

  before = each("", "strace: Process 1 attached", `--- SIGALRM {si_signo=SIGALRM} ---`)
  expect verdicts([before, first, "{label}open(\"a\", O_RDONLY) = 3", "{label}exit_group(0) = ?"])
    == [:proven]
}
