// The warnings about waits that can't be followed.
import server/scenarios
import ../../main { expect_findings }
import ../../replay { Stall }
import ../../report { Report }
import ../helpers { proven_in, report_on }

test "a hang in a poll whose list was shortened gets a warning" with scenarios {
  entries = "\{fd=-1}, ".repeat(32)
  trace = """
    100 execve("/bin/p", ["p"], 0x1 /* 1 var */) = 0
    100 fork() = 101
    101 openat(AT_FDCWD, "/log", O_WRONLY) = 3
    100 poll([{entries}...], 40, -1 <unfinished ...>
    101 poll([{entries}...], 40, -1) = ? ERESTART_RESTARTBLOCK (Interrupted by signal)
    101 --- SIGALRM \{si_signo=SIGALRM, si_code=SI_KERNEL} ---
    101 poll([{entries}...], 40, 10) = 0 (Timeout)
    101 exit_group(0) = ?
    101 +++ exited with 0 +++

    """

  expected = """
    Proven leaks: 1
      1 file opened in p by openat: /log
        #1 /log, opened at line 3: 101 (p) exited at line 8 with it open as handle 3

    Possible leaks: none

    Pipes kept from ending: none

    Warnings
      A pipe may be missing from a shortened poll, at line 4. Use a larger strace -s.

    """

  expect_findings("--brief", trace, expected)
}

test "a hang on a named pipe gets a warning, and one on a terminal doesn't" with scenarios {
  trace = """
    100 execve("/bin/sh", ["sh"], 0x1 /* 1 var */) = 0
    100 fork() = 101
    100 fork() = 102
    101 openat(AT_FDCWD, "jobs.fifo", O_RDONLY) = 3
    101 dup2(3, 0) = 0
    101 close(3) = 0
    101 execve("/bin/cat", ["cat"], 0x1 /* 1 var */) = 0
    101 read(0,  <unfinished ...>
    102 openat(AT_FDCWD, "/dev/tty", O_RDONLY) = 3
    102 dup2(3, 0) = 0
    102 close(3) = 0
    102 read(0,  <unfinished ...>

    """

  expected = """
    Proven leaks: none

    Possible leaks: none

    Pipes kept from ending: none

    Warnings
      A read may have waited on a pipe that isn't followed, at line 8.

    """

  expect_findings("--brief", trace, expected)
}

test "a read of a named pipe that's interrupted and then succeeds gets no warning" with scenarios {
  trace = """
    execve("/bin/p", ["p"], 0x1 /* 1 var */) = 0
    openat(AT_FDCWD, "jobs.fifo", O_RDONLY) = 3
    read(3, 0x7ffc, 128) = ? ERESTARTSYS (To be restarted if SA_RESTART is set)
    --- SIGALRM \{si_signo=SIGALRM, si_code=SI_KERNEL} ---
    read(3, "go\\n", 128) = 3
    exit_group(0) = ?
    +++ exited with 0 +++

    """

  expected = """
    Proven leaks: 1
      1 file opened in p by openat: jobs.fifo
        #1 jobs.fifo, opened at line 2: first (p) exited at line 6 with it open as handle 3

    Possible leaks: none

    Pipes kept from ending: none

    """

  expect_findings("--brief", trace, expected)
}

// What a process may do with handle 3, or beside it. In a poll, @ is that handle's entry.
table Deed     | text: Str {
  cut_read     | "read(3, 0x7f, 9) = ? ERESTARTSYS (a)"
  read         | `read(3, "a", 9) = 1`
  read_end     | `read(3, "", 9) = 0`
  read_copy    | `read(5, "a", 9) = 1`
  read_nothing | "read(3, 0x7f, 9) = -1 EAGAIN (a)"
  read_other   | `read(0</dev/tty>, "a", 9) = 1`
  cut_poll     | "poll([@], 40, -1) = ? ERESTART_RESTARTBLOCK (a)"
  cut_ppoll    | "ppoll([@], 40, NULL, NULL, 8) = -1 EINTR (a)"
  cut_restart  | "restart_syscall(<... resuming interrupted poll ...>) = ? ERESTART_RESTARTBLOCK (a)"
  restart      | "restart_syscall(<... resuming interrupted poll ...>) = 0"
  poll         | "poll([@], 40, 10) = 0 (Timeout)"
  cut_epoll    | "epoll_wait(6, 0x7f, 1, -1) = -1 EINTR (a)"
  select       | "select(1, [0], NULL, NULL, NULL) = 1 (in [0])"
}

type Deeds = List<(Bool, Deed)> where it.size <= 10

// Processes 1 and 2 do these, and thread 3 of the first may be in a call to the end.
fn doing(opens: Str, deeds: Deeds, entry: Str, hang: Str?) -> Report {
  var lines: List<Text> = [
    "1 {opens}",
    "1 dup2(3, 5) = 5",
    "1 epoll_create1(0) = 6",
    `1 epoll_ctl(6, EPOLL_CTL_ADD, 3, {events=EPOLLIN}) = 0`,
    "1 fork() = 2",
    "1 clone(flags=CLONE_FILES|CLONE_THREAD) = 3",
    hang.map(call => "3 {call} <unfinished ...>") else "",
  ]
  lines.append(deeds.map(((is_child, deed)) => "{if is_child { 2 } else { 1 }} {deed.text}"))
  report_on(lines.map(line => line.replace("@", entry)))
}

fn lines_of(stalls: [Stall]) -> Text? {
  if stalls.is_empty() { return none }
  "line{if stalls.size == 1 { "" } else { "s" }} "
    + stalls.map(stall => "{stall.wait.span.first}").join(", ")
}

test "a read of a named pipe is warned about just where one of a pipe is blamed" (
  deeds: Deeds,
  hangs: Bool,
) {
  hang = if hangs { some("read(3, ") } else { none }
  followed = doing("pipe([3, 4]) = 0", deeds, `{fd=3, events=POLLIN}`, hang)
  named = doing(`open("jobs", O_RDONLY) = 3`, deeds, `{fd=3, events=POLLIN}`, hang)
  lines = lines_of(followed.stalls.filter(stall => not stall.wait.is_polled))
  expect followed.warnings.is_empty()
  expect named.warnings
    == if lines is some(listed) {
      ["A read may have waited on a pipe that isn't followed, at {listed}."]
    } else {
      []
    }
}

test "a shortened poll is warned about just where the whole one is blamed" (deeds: Deeds) {
  polls = deeds.filter(((_, deed)) => not deed.text.starts_with("read") and deed is not :cut_epoll)
  whole_list = doing("pipe([3, 4]) = 0", polls, `{fd=3, events=POLLIN}`, none)
  shortened = doing("pipe([3, 4]) = 0", polls, `{fd=-1}, ...`, none)
  expect whole_list.warnings.is_empty()
  expect shortened.warnings
    == if lines_of(whole_list.stalls) is some(listed) {
      ["A pipe may be missing from a shortened poll, at {listed}. Use a larger strace -s."]
    } else {
      []
    }
}

test "a hung read is warned about if its file was opened by a path that could be a pipe's" {
  (opens, warns) = each(
    (`open("/tmp/jobs", O_RDWR) = 3`, true),
    (`openat(4</dev>, "jobs", O_RDONLY) = 3</dev/jobs>`, true),
    (`openat2(4, "/devices/jobs", {flags=O_RDONLY}, 24) = 3`, true),
    (`open("/dev/stdin", O_RDONLY) = 3</dev/pts/1>`, true),
    (`open("/dev/fd/63", O_RDONLY) = 3<pipe:[7]>`, true),
    (`open("/proc/7/fd/1", O_RDONLY) = 3`, true),
    (`open("/dev/tty", O_RDONLY) = 3`, false),
    (`open("/dev/fd/9/a", O_RDONLY) = 3`, false),
    (`memfd_create("jobs", 0) = 3`, false),
    ("eventfd2(0, 0) = 3", false),
    ("socket(AF_INET, SOCK_STREAM, 0) = 3", false),
  )

  (call, is_read) = each(("read(3, ", true), ("readv(5, ", true), (`write(3, "a", 1`, false))
  expect doing(opens, [], "", call).warnings.size == if warns and is_read { 1 } else { 0 }
}

test "the warnings about waits come last, list every thread's line in order, and leave leaks proven" {
  report = report_on([
    "1 clos",
    `1 open("jobs", O_RDONLY) = 3`,
    "1 fork() = 2",
    "1 clone(flags=CLONE_FILES|CLONE_THREAD) = 3",
    "1 clone(flags=CLONE_FILES|CLONE_THREAD) = 4",
    "4 read(3,  <unfinished ...>",
    "3 poll([...], 40, -1 <unfinished ...>",
    "2 read(3, 0x7f, 9) = -1 EINTR (a)",
    "1 poll([...], 40, 10) = 0 (Timeout)",
    "1 poll([...], 40, -1) = -1 EINTR (a)",
    "2 exit_group(0) = ?",
    "1 exit_group(0) = ?",
  ])

  expect proven_in(report) == ["jobs"]
  expect report.warnings[1..] == [
    "A pipe may be missing from a shortened poll, at lines 7, 10. Use a larger strace -s.",
    "A read may have waited on a pipe that isn't followed, at lines 6, 8.",
  ]
}
