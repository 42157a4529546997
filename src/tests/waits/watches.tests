// Which of an epoll's watches are being waited for.
import server/scenarios
import ../../gaps { Gaps }
import ../../main { expect_findings }
import ../helpers { replay_of, report_on, starts, thread_flags }
import ../kernel { Small }
import ./piped { blamed, blamed_after, watches }

test "a watch ends when it's deleted, or its number goes to another file" {
  ends = each("1 epoll_ctl(4, EPOLL_CTL_DEL, 3, NULL) = 0", "1 dup2(0, 3) = 3")
  expect blamed_after(["1 epoll_create1(0) = 4", watches, ends, "1 epoll_wait(4, "]).is_empty()
}

test "a watch that another thread deletes during an epoll wait is no hang" {
  expect blamed([
    "1 pipe2([3, 5], O_CLOEXEC) = 0",
    "1 epoll_create1(0) = 4",
    watches,
    "1 clone({thread_flags}) = 2",
    "2 epoll_wait(4,  <unfinished ...>",
    "1 fork() = 3",
    "3 dup2(3, 0) = 0",
    "3 {starts}",
    "1 epoll_ctl(4, EPOLL_CTL_DEL, 3, NULL) = 0",
    "1 close(3) = 0",
  ]).is_empty()
}

table Rewatch | text: Str {
  deleted     | "epoll_ctl(9, EPOLL_CTL_DEL, 3, NULL) = 0"
  reading     | `epoll_ctl(9, EPOLL_CTL_MOD, 3, {events=EPOLLIN}) = 0`
  writing     | `epoll_ctl(9, EPOLL_CTL_MOD, 3, {events=EPOLLOUT}) = 0`
  edge        | `epoll_ctl(9, EPOLL_CTL_MOD, 3, {events=EPOLLIN|EPOLLOUT|EPOLLET}) = 0`
  other       | `epoll_ctl(9, EPOLL_CTL_ADD, 0, {events=EPOLLIN}) = 0`
  closed      | "close(3) = 0"
  replaced    | "dup2(0, 3) = 3"
}

type Rewatches = List<Rewatch> where it.size <= 4

test "a watch that's narrowed during a wait counts as if that had come first" (
  changes: Rewatches,
  place: Small,
) {
  start: List<Text> = [
    "1 socketpair(AF_UNIX, SOCK_STREAM, 0, [3, 4]) = 0",
    "1 fork() = 2",
    "2 close(3) = 0",
    "1 epoll_create1(0) = 9",
    `1 epoll_ctl(9, EPOLL_CTL_ADD, 3, {events=EPOLLIN|EPOLLOUT}) = 0`,
    "1 clone(flags=CLONE_FILES|CLONE_THREAD) = 3",
  ]

  // A watch that's added or widened during the wait isn't seen, so it begins before any
  // direction is dropped.
  lines = changes.map(change => "3 {change.text}")
  narrowed = changes.find_where(change => change is not :edge | :other) else changes.size
  [during, before] = [place % (narrowed + 1), lines.size].map(at => {
    trace = start + lines[..at] + ["1 epoll_wait(9,  <unfinished ...>"] + lines[at..]
    report_on(trace).stalls.map(stall => stall.wait.direction).sorted_by(way => way is :writing)
  }) else panic("there are two")

  expect during == before
}

test "an edge-triggered watch doesn't wait the wrong way, or to write to a pipe with room"
    with scenarios {
  trace = """
    100 execve("/bin/srv", ["srv"], 0x1 /* 1 var */) = 0
    100 epoll_create1(EPOLL_CLOEXEC) = 3
    100 pipe2([4, 5], O_CLOEXEC) = 0
    100 pipe2([6, 7], O_CLOEXEC) = 0
    100 epoll_ctl(3, EPOLL_CTL_ADD, 5, \{events=EPOLLIN|EPOLLOUT|EPOLLRDHUP|EPOLLET, data=\{u32=5, u64=5}}) = 0
    100 epoll_ctl(3, EPOLL_CTL_ADD, 6, \{events=EPOLLIN|EPOLLOUT|EPOLLRDHUP|EPOLLET, data=\{u32=6, u64=6}}) = 0
    100 fork() = 101
    101 dup2(4, 0) = 0
    101 dup2(7, 1) = 1
    101 execve("/bin/job", ["job"], 0x1 /* 1 var */) = 0
    100 close(4) = 0
    100 close(7) = 0
    100 write(5, "x\\n", 2) = 2
    100 epoll_pwait(3,  <unfinished ...>

    """

  expected = """
    Proven leaks: none

    Possible leaks: 3
      1 file opened in srv by epoll_create1
        #1 epoll_create1, opened at line 2: still open in 100 (srv) as handle 3
      1 file opened in srv by pipe2: pipe, write end
        #3 pipe, write end, opened at line 3: still open in 100 (srv) as handle 5
      1 file opened in srv by pipe2: pipe, read end
        #4 pipe, read end, opened at line 4: still open in 100 (srv) as handle 6

    Pipes kept from ending: 1
      100 (srv) waited to read handle 6 (#4 pipe, read end) from line 14 to the end of the trace.
        100 (srv) made it at line 4.
        Kept open by 101 (job), a child of 100 (srv) since line 7, as handle 1. It never wrote to it.

    """

  expect_findings("--brief", trace, expected)
}

test "an edge-triggered watch waits to write after EAGAIN" with scenarios {
  trace = """
    100 execve("/bin/srv", ["srv"], 0x1 /* 1 var */) = 0
    100 epoll_create1(EPOLL_CLOEXEC) = 3
    100 pipe2([4, 5], O_CLOEXEC) = 0
    100 pipe2([6, 7], O_CLOEXEC) = 0
    100 epoll_ctl(3, EPOLL_CTL_ADD, 5, \{events=EPOLLIN|EPOLLOUT|EPOLLRDHUP|EPOLLET, data=\{u32=5, u64=5}}) = 0
    100 epoll_ctl(3, EPOLL_CTL_ADD, 6, \{events=EPOLLIN|EPOLLOUT|EPOLLRDHUP|EPOLLET, data=\{u32=6, u64=6}}) = 0
    100 fork() = 101
    101 dup2(4, 0) = 0
    101 dup2(7, 1) = 1
    101 execve("/bin/job", ["job"], 0x1 /* 1 var */) = 0
    100 close(4) = 0
    100 close(7) = 0
    100 write(5, "aaaa"..., 65536) = 65536
    100 write(5, "aaaa"..., 65536) = -1 EAGAIN (Resource temporarily unavailable)
    100 epoll_pwait(3,  <unfinished ...>

    """

  expected = """
    Proven leaks: none

    Possible leaks: 3
      1 file opened in srv by epoll_create1
        #1 epoll_create1, opened at line 2: still open in 100 (srv) as handle 3
      1 file opened in srv by pipe2: pipe, write end
        #3 pipe, write end, opened at line 3: still open in 100 (srv) as handle 5
      1 file opened in srv by pipe2: pipe, read end
        #4 pipe, read end, opened at line 4: still open in 100 (srv) as handle 6

    Pipes kept from ending: 2
      100 (srv) waited to write to handle 5 (#3 pipe, write end) from line 15 to the end of the trace.
        100 (srv) made it at line 3.
        Kept open by 101 (job), a child of 100 (srv) since line 7, as handle 0. It never read from it.
      100 (srv) waited to read handle 6 (#4 pipe, read end) from line 15 to the end of the trace.
        100 (srv) made it at line 4.
        Kept open by 101 (job), a child of 100 (srv) since line 7, as handle 1. It never wrote to it.

    """

  expect_findings("--brief", trace, expected)
}

test "a failed write brings no handle and no id to light" {
  replay = replay_of(["1 close(3) = 0", "{each(1, 2)} write(4, NULL, 1) = -1 EAGAIN (a)"])
  expect replay.files.size == 1 and replay.gaps == Gaps {}
}

test "with --threads, a new id's EAGAIN is the first process's" {
  trace: List<Text> = [
    "1 pipe([3, 4]) = 0",
    "1 fork() = 2",
    "1 epoll_create1(0) = 5",
    `1 epoll_ctl(5, EPOLL_CTL_ADD, 4, {events=EPOLLOUT|EPOLLET}) = 0`,
    each("", "2 vfork( <unfinished ...>"),
    `7 write(4, "a", 1) = -1 EAGAIN (a)`,
    "1 epoll_wait(5, ",
  ]

  expect replay_of(trace, :threads).stalls().size == 1
}

// How a write of nine bytes to handle # went, and whether that says that there was no room.
table Attempt  | text: Str                                      | lacks_room: Bool {
  all          | `write(#, "a"..., 9) = 9`                      | false
  some_bytes   | `write(#, "a"..., 9) = 4`                      | true
  some_buffers | `writev(#, [{iov_len=4}, {iov_len=5}], 2) = 4` | true
  refused      | `write(#, "a"..., 9) = -1 EAGAIN (a)`          | true
  refused_send | `sendto(#, "a"..., 9, 0, NULL, 0) = -1 EAGAIN (a)` | true
  refused_file | "sendfile(#, 0, NULL, 9) = -1 EAGAIN (a)"      | true
  small_file   | "sendfile(#, 0, NULL, 9) = 4"                  | false
  faulty       | "write(#, NULL, 9) = -1 EFAULT (a)"            | false
  broken       | `write(#, "a"..., 9) = -1 EPIPE (a)`           | false
}

// Handles 4 and 5 are the watched end, 6 has reopened it, and 8 is on another pipe.
table Outlet | number: Int {
  watched    | 4
  copied     | 5
  reopened   | 6
  other      | 8
}

// Thread 3 belongs to process 1, and 2 is its child.
type Attempts = List<(Bool, Outlet, Attempt)> where it.size <= 6

test "an edge-triggered watch waits to write just if its process's latest write lacked room" (
  attempts: Attempts,
  place: Small,
) {
  (is_edge_triggered, flag) = each((true, "|EPOLLET"), (false, ""))
  start: List<Text> = [
    "1 pipe([3, 4]) = 0",
    "1 dup(4) = 5",
    `1 open("/dev/fd/4", O_WRONLY) = 6`,
    "1 pipe([7, 8]) = 0",
    "1 epoll_create1(0) = 9",
    "1 epoll_ctl(9, EPOLL_CTL_ADD, 4, \{events=EPOLLOUT{flag}}) = 0",
    "1 fork() = 2",
    "1 clone(flags=CLONE_FILES|CLONE_THREAD) = 3",
  ]

  // One thread may already be waiting when another writes.
  var lines = attempts.map(((is_child, outlet, attempt)) => {
    "{if is_child { 2 } else { 3 }} {attempt.text}".replace("#", "{outlet.number}")
  })

  lines.insert(place % (lines.size + 1), "1 epoll_wait(9,  <unfinished ...>")
  latest = attempts.last_where(((is_child, outlet, _)) => not is_child and outlet is not :other)
  waits = not is_edge_triggered or (latest is some((_, _, attempt)) and attempt.lacks_room)
  expect report_on(start + lines).stalls.size == if waits { 1 } else { 0 }
}

test "an epoll waits to write after a short write, but not for a watch that's deleted"
    with scenarios {
  trace = """
    100 execve("/bin/srv", ["srv"], 0x1 /* 1 var */) = 0
    100 epoll_create1(EPOLL_CLOEXEC) = 3
    100 pipe2([4, 5], O_CLOEXEC) = 0
    100 pipe2([6, 7], O_CLOEXEC) = 0
    100 epoll_ctl(3, EPOLL_CTL_ADD, 5, \{events=EPOLLIN|EPOLLOUT|EPOLLET, data=\{u32=5, u64=5}}) = 0
    100 epoll_ctl(3, EPOLL_CTL_ADD, 6, \{events=EPOLLIN|EPOLLOUT|EPOLLET, data=\{u32=6, u64=6}}) = 0
    100 fork() = 101
    101 dup2(4, 0) = 0
    101 dup2(7, 1) = 1
    101 execve("/bin/job", ["job"], 0x1 /* 1 var */) = 0
    100 close(4) = 0
    100 close(7) = 0
    100 clone(child_stack=0x7f, flags=CLONE_VM|CLONE_FS|CLONE_FILES|CLONE_SIGHAND|CLONE_THREAD) = 102
    102 epoll_pwait(3,  <unfinished ...>
    100 write(5, "aaaa"..., 131072) = 65536
    100 epoll_ctl(3, EPOLL_CTL_DEL, 6, NULL) = 0

    """

  expected = """
    Proven leaks: none

    Possible leaks: 1
      1 file opened in srv by pipe2: pipe, write end
        #3 pipe, write end, opened at line 3: still open in 100 (srv) as handle 5

    Ignored leaks: 2

    Pipes kept from ending: 1
      100 (srv) waited to write to handle 5 (#3 pipe, write end) from line 14 to the end of the trace.
        100 (srv) made it at line 3.
        Kept open by 101 (job), a child of 100 (srv) since line 7, as handle 0. It never read from it.

    """

  expect_findings(`--brief --ignore "pipe, read end" --ignore epoll_create1`, trace, expected)
}
