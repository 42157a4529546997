// Handles that are sent to another process.
import server/scenarios
import ../main { expect_findings }
import ./helpers { carrying, endings, exits, opens, replay_of, report_on, thread_flags, verdicts }
import ./kernel { Call, Ending, Kernel, Misreading, Missending, Run, Small, Step }
import ./runs { holders_in, steps_of, whole }

test "a file that's sent over a socket pair stays open until its receiver closes it" {
  sent: List<Text> = [
    "1 socketpair(AF_UNIX, SOCK_STREAM, 0, [3, 4]) = 0",
    "1 fork() = 2",
    `1 open("a", O_RDONLY) = 5`,
    "1 sendmsg(3, {carrying([5])}, 0) = 1",
    "1 close(5) = 0",
  ]

  received = sent + ["2 recvmsg(4, {carrying([6])}, 0) = 1", "2 close(6) = 0"]
  expect endings(received)[2..] == ["a: closed by 2 at 7"]
  expect endings(sent)[2..] == ["a: closed by 1 at 5"]
}

test "a socket that has itself been sent can still carry a file" {
  expect endings([
    "1 socketpair(AF_UNIX, SOCK_STREAM, 0, [3, 4]) = 0",
    "1 sendmsg(3, {carrying([3])}, 0) = 1",
    "1 recvmsg(4, {carrying([5])}, 0) = 1",
    `1 open("a", O_RDONLY) = 6`,
    "1 sendmsg(5, {carrying([6])}, 0) = 1",
    "1 close(6) = 0",
    "1 recvmsg(4, {carrying([6])}, 0) = 1",
  ])[2..] == ["a: open"]
}

test "a process isn't the holder of a handle that it had no room to receive" {
  expect endings([
    "1 socketpair(AF_UNIX, SOCK_STREAM, 0, [3, 4]) = 0",
    "1 fork() = 2",
    "1 pipe([5, 6]) = 0",
    "1 sendmsg(3, {carrying([5, 6])}, 0) = 1",
    "1 close(6) = 0",
    "2 recvmsg(4, {carrying([5])}, 0) = 1",
  ])[2..] == ["pipe, read end: open", "pipe, write end: closed by 1 at 5"]
}

test "a file isn't left on its way when a fork races with the socket that receives it" {
  expect endings([
    `1 write(5, "a", 1) = 1`,
    "1 socketpair(AF_UNIX, SOCK_STREAM, 0, [3, 4]) = 0",
    "1 clone({thread_flags}) = 2",
    "2 fork( <unfinished ...>",
    "1 dup2(4, 5) = 5",
    "2 <... fork resumed>) = 3",
    `1 open("a", O_RDONLY) = 6`,
    "1 sendmsg(3, {carrying([6])}, 0) = 1",
    "1 close(6) = 0",
    "3 recvmsg(5, {carrying([6])}, 0) = 1",
    "3 close(6) = 0",
  ])[3..] == ["a: closed by 3 at 11"]
}

test "workers that receive at the same time aren't given each other's files" {
  receives = "recvmsg(4, {carrying([5])}, 0) = 1"
  (start, rest) = receives.cut(' ')
  expect endings([
    "1 socketpair(AF_UNIX, SOCK_STREAM, 0, [3, 4]) = 0",
    "1 fork() = 2",
    "1 fork() = 3",
    "2 {start} <unfinished ...>",
    "3 {start} <unfinished ...>",
    "1 pipe([5, 6]) = 0",
    "1 sendmsg(3, {carrying([5])}, 0) = 1",
    "1 sendmsg(3, {carrying([6])}, 0) = 1",
    "1 close_range(5, 6, 0) = 0",
    "3 <... recvmsg resumed>{rest else ""}",
    "2 <... recvmsg resumed>{rest else ""}",
  ])[2..]
    == [
      "pipe, read end: closed by 1 at 9",
      "pipe, write end: closed by 1 at 9",
      "unknown: open",
      "unknown: open",
    ]
}

test "a handle from an unknown sender is a file of its own" {
  replay = replay_of(["1 recvmsg(0, {carrying([6])}, 0) = 1", "1 pidfd_getfd(0, 1, 0) = 7"])
  expect replay.files.map(file => file.origin) == [:before_trace, :received, :received]
}

test "a handle from before the trace isn't taken for one that was sent earlier and dropped" {
  expect verdicts([
    opens,
    "1 socketpair(AF_UNIX, SOCK_STREAM, 0, [1, 2]) = 0",
    "1 sendmsg(1, {carrying([3])}, 0) = 1",
    "1 close(3) = 0",
    each(`1 read(2, "a", 1) = 1`, `1 recvmsg(2, {msg_flags=MSG_CTRUNC}, 0) = 1`),
    "1 sendmsg(1, {carrying([0])}, 0) = 1",
    "1 recvmsg(2, {carrying([3])}, 0) = 1",
    exits,
  ]) == [:possible(:not_seen_opened)]
}

test "a socket isn't trusted once a copy of it may have arrived unrecognized" {
  expect verdicts([
    opens,
    "1 socketpair(AF_UNIX, SOCK_STREAM, 0, [1, 2]) = 0",
    "1 sendmsg(0, {carrying([1])}, 0) = 1",
    "1 recvmsg(0, {carrying([4])}, 0) = 1",
    "1 sendmsg(4, {carrying([0])}, 0) = 1",
    "1 close(4) = 0",
    "1 sendmsg(1, {carrying([3])}, 0) = 1",
    "1 close(3) = 0",
    "1 recvmsg(2, {carrying([3])}, 0) = 1",
    exits,
  ]) == [:possible(:not_seen_opened)]
}

fn batch(handle: Int) -> Text { "[\{msg_hdr={carrying([handle])}, msg_len=1}], 1" }

test "a handle from before the trace isn't taken for one whose message went another way" {
  sends = "1 sendmsg(1, {carrying([3])}, 0) = 1"
  addressed = sends.replace("msg_name=NULL", `msg_name={sa_family=AF_UNIX}`)
  (first, second) = each(
    ("1 sendmsg(1, {carrying([3])}, 0) = 0", copy ""),
    (addressed, copy ""),
    (sends, "1 recvmmsg(2, {batch(4)}, 0, NULL) = 1"),
    (sends, copy "2 recvmsg(2,  <unfinished ...>) = ?"),
  )

  expect verdicts([
    "1 socketpair(AF_UNIX, SOCK_STREAM, 0, [1, 2]) = 0",
    "1 fork() = 2",
    opens,
    first,
    second,
    "2 +++ killed by SIGKILL +++",
    "1 close_range(3, 4, 0) = 0",
    "1 sendmsg(1, {carrying([0])}, 0) = 1",
    "1 recvmsg(2, {carrying([3])}, 0) = 1",
    exits,
  ]) == [:possible(:not_seen_opened)]
}

test "a handle from before the trace isn't taken for one that was sent after it" {
  (first, second) = each(
    (copy "", "2 sendmmsg(1, {batch(0)}, 0) = 1"),
    (copy "", "2 sendmsg(1, {carrying([0])}, 0) = ?"),
    (copy "", copy "2 sendm"),
    (copy "2 pidfd_getfd(0, 1, 0) = 4", "2 sendmsg(4, {carrying([0])}, 0) = 1"),
  )

  expect verdicts([
    "1 socketpair(AF_UNIX, SOCK_STREAM, 0, [1, 2]) = 0",
    "1 fork() = 2",
    first,
    second,
    "2 close_range(4, 4, 0) = 0",
    "2 +++ killed by SIGKILL +++",
    opens,
    "1 sendmsg(1, {carrying([3])}, 0) = 1",
    "1 close(3) = 0",
    "1 recvmsg(2, {carrying([3])}, 0) = 1",
    exits,
  ]) == [:possible(:not_seen_opened)]
}

test "a peek leaves its message for the next receive" {
  expect verdicts([
    "1 socketpair(AF_UNIX, SOCK_STREAM, 0, [1, 2]) = 0",
    opens,
    "1 sendmsg(1, {carrying([0])}, 0) = 1",
    "1 sendmsg(1, {carrying([3])}, 0) = 1",
    "1 close(3) = 0",
    "1 recvmsg(2, {carrying([3])}, MSG_PEEK) = 1",
    "1 close(3) = 0",
    "1 recvmsg(2, {carrying([3])}, 0) = 1",
    exits,
  ]) == [:possible(:not_seen_opened)]
}

test "a file that was handed over a named socket isn't proven to have leaked in its sender" {
  expect not verdicts([
    "1 fork() = 2",
    opens,
    "1 sendmsg(0, {carrying([3])}, 0) = 1",
    "2 recvmsg(1, {carrying([3])}, 0) = 1",
    exits,
    "2 close(3) = 0",
  ]).has(:proven)
}

fn expect_only_real_holders(model: Kernel) {
  report = report_on(model.lines.map(whole))
  expect report.warnings.is_empty()

  files = report.replay.files
  opened = List.filled_by(files.size, id => id).filter(id => files[id].origin is :opened(_))
  expect opened.size == model.files.size - 2
  for at, id in opened {
    real = at + 2  // The kernel's first two files are from before the trace.
    expect holders_in(report, id).all(holder => model.holders(real).has(holder))
    end = report.replay.ledger.files[id].end else continue
    pid = report.replay.processes[end.cause.process].pid
    ending = Ending { line: end.cause.line, pid, how: "{end.cause.how}", number: end.number }
    expect model.files[real].holds.has(ending)
  }
}

test "whatever is dropped on its way, no process is given a file that it didn't have" (run: Run) {
  sends: List<Step> = List.filled(4, Step { thread: 0, call: :send(0, 0, none) })
  expect_only_real_holders(run.play(first: sends, misreads: true))
}

// Few of a generated run's calls are on sockets, so this begins with a busy pair.
type Traffic = send(Small) | missend(Small, Missending) | receive | misread(Misreading) | take_copy

test "however a pair's messages travel, no process is given a file that it didn't have" (
  run: Run,
  traffic: [(Small, Traffic); 12],
) {
  // The pair is handles 1 and 2.
  start: List<Call> = [:send(0, 0, none), :open(false), :open(false)]
  calls = start + traffic.map(((socket, kind)) => match kind {
    :send(handle) => Call.send(socket, handle, none)
    :missend(handle, how) => Call.missend(socket, handle, how)
    :receive => Call.receive(socket, true, false)
    :misread(how) => Call.misread(socket, how)
    :take_copy => Call.take_copy(1 + socket % 2)
  })

  expect_only_real_holders(run.play(first: steps_of(calls), misreads: true))
}

test "a sent file leaks in its receiver, and one that never arrives is only a possible leak"
    with scenarios {
  trace = """
    100 execve("/bin/srv", ["srv"], 0x1 /* 1 var */) = 0
    100 socketpair(AF_UNIX, SOCK_STREAM, 0, [3, 4]) = 0
    100 fork() = 101
    100 openat(AT_FDCWD, "/job", O_RDONLY) = 5
    100 sendmsg(3, \{msg_name=NULL, msg_namelen=0, msg_iov=[\{iov_base="x", iov_len=1}], msg_iovlen=1, msg_control=[\{cmsg_len=20, cmsg_level=SOL_SOCKET, cmsg_type=SCM_RIGHTS, cmsg_data=[5]}], msg_controllen=24, msg_flags=0}, 0) = 1
    100 close(5) = 0
    101 recvmsg(4, \{msg_name=NULL, msg_namelen=0, msg_iov=[\{iov_base="x", iov_len=1}], msg_iovlen=1, msg_control=[\{cmsg_len=20, cmsg_level=SOL_SOCKET, cmsg_type=SCM_RIGHTS, cmsg_data=[5]}], msg_controllen=24, msg_flags=0}, 0) = 1
    100 openat(AT_FDCWD, "/key", O_RDONLY) = 5
    100 sendmsg(3, \{msg_name=NULL, msg_namelen=0, msg_iov=[\{iov_base="x", iov_len=1}], msg_iovlen=1, msg_control=[\{cmsg_len=20, cmsg_level=SOL_SOCKET, cmsg_type=SCM_RIGHTS, cmsg_data=[5]}], msg_controllen=24, msg_flags=0}, 0) = 1
    101 close_range(3, 4, 0) = 0
    101 exit_group(0) = ?
    100 close_range(3, 4, 0) = 0
    100 exit_group(0) = ?

    """

  expected = """
    FILE  OPENED  BY         ENDED  LAST HOLDER  HANDLE  HOW     NAME
    #1    2       100 (srv)  12     100 (srv)    3       closed  socket pair, first end
    #2    2       100 (srv)  12     100 (srv)    4       closed  socket pair, second end
    #3    4       100 (srv)  11     101 (srv)    5       exited  /job
    #4    8       100 (srv)  13     100 (srv)    5       exited  /key

    Proven leaks: 1
      1 file opened in srv by openat: /job
        #3 /job, opened at line 4: 101 (srv) exited at line 11 with it open as handle 5

    Possible leaks: 1
      1 file opened in srv by openat: /key
        #4 /key, opened at line 8: 100 (srv) exited at line 13 with it open as handle 5, though a copy had been sent away

    Pipes kept from ending: none

    """

  expect_findings("", trace, expected)
}
