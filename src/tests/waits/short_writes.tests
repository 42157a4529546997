// Writes that take fewer bytes than they were given.
import server/scenarios
import ../../main { expect_clean, expect_findings }
import ../helpers { printed, thread_flags }
import ../kernel { Run }
import ../runs { makes_pipe, steps_of, whole }
import ./piped { blamed, blamed_after, writes_some }

test "a large write that a signal cuts short is a hang" with scenarios {
  trace = """
    100 execve("/bin/srv", ["srv"], 0x1 /* 1 var */) = 0
    100 pipe2([3, 4], O_CLOEXEC) = 0
    100 fork() = 101
    101 dup2(4, 1) = 1
    101 execve("/bin/cat", ["cat"], 0x1 /* 1 var */) = 0
    100 close(4) = 0
    101 write(1, "aaaa"..., 131072 <unfinished ...>
    100 wait4(101,  <unfinished ...>
    101 <... write resumed>) = 65536
    101 --- SIGTERM \{si_signo=SIGTERM, si_code=SI_USER, si_pid=99, si_uid=0} ---
    101 +++ killed by SIGTERM +++
    100 <... wait4 resumed>[\{WIFSIGNALED(s) && WTERMSIG(s) == SIGTERM}], 0, NULL) = 101
    100 close(3) = 0
    100 exit_group(1) = ?
    100 +++ exited with 1 +++

    """

  expected = """
    FILE  OPENED  BY         ENDED  LAST HOLDER  HANDLE  HOW     NAME
    #1    2       100 (srv)  13     100 (srv)    3       closed  pipe, read end
    #2    2       100 (srv)  11     101 (cat)    1       killed  pipe, write end

    Proven leaks: none

    Possible leaks: none

    Pipes kept from ending: 1
      101 (cat) waited to write to handle 1 (#2 pipe, write end) from line 7 to line 9.
        100 (srv) made it at line 2.
        Kept open by 100 (srv) as handle 3. It never read from it.

    """

  expect_findings("", trace, expected)
}

test "a short write is no hang if the writer goes on" with scenarios {
  trace = """
    100 execve("/bin/srv", ["srv"], 0x1 /* 1 var */) = 0
    100 pipe2([3, 4], O_CLOEXEC) = 0
    100 fork() = 101
    101 dup2(4, 1) = 1
    101 execve("/bin/cat", ["cat"], 0x1 /* 1 var */) = 0
    100 close(4) = 0
    101 write(1, "aaaa"..., 131072) = 65536
    101 --- SIGWINCH \{si_signo=SIGWINCH, si_code=SI_KERNEL} ---
    100 read(3, "aaaa"..., 65536) = 65536
    101 write(1, "aaaa"..., 65536) = 65536
    100 read(3, "aaaa"..., 65536) = 65536
    101 fcntl(1, F_SETFL, O_WRONLY|O_NONBLOCK) = 0
    101 write(1, "aaaa"..., 131072) = 65536
    101 getpid() = 101
    101 --- SIGTERM \{si_signo=SIGTERM, si_code=SI_USER, si_pid=99, si_uid=0} ---
    101 +++ killed by SIGTERM +++
    100 close(3) = 0
    100 exit_group(0) = ?
    100 +++ exited with 0 +++

    """

  expected = """
    Proven leaks: none

    Possible leaks: none

    Pipes kept from ending: none

    """

  expect_clean("--brief", trace, expected)
}

const is_signaled = "2 --- SIGTERM \{} ---"

test "a call that's only given a limit, or whose bytes aren't shown, isn't a short write" {
  call = each(
    "sendfile(4, 0, NULL, 9)",
    "splice(0, NULL, 4, NULL, 9, 0)",
    "writev(4, [...], 2)",
    `read(3, "aaaa", 9)`,
  )

  expect blamed_after([writes_some, is_signaled]) == ["2: 1? 2? 3?"]
  expect blamed_after(["2 {call} = 4", is_signaled]).is_empty()
}

test "SIGPIPE after a short write is the pipe's end, whatever other signals come" {
  (before, after) = each(("", ""), (is_signaled, ""), ("", is_signaled))
  expect blamed_after([
    "1 close(3) = 0",
    "2 close(3) = 0",
    "3 close(3) = 0",
    writes_some,
    before,
    "2 --- SIGPIPE \{} ---",
    after,
    "2 +++ killed by SIGPIPE +++",
  ]).is_empty()
}

test "a short write isn't cut short by a signal to another thread, even one that has its id" {
  (first, second) = each(
    ("4 --- SIGTERM \{} ---", "2 getpid() = 2"),
    ("4 exit_group(0) = ?", "1 fork() = 2"),
    (`4 execve("x", [], NULL <unfinished ...>`, "2 <... execve resumed>) = 0"),
  )

  expect blamed_after(["2 clone({thread_flags}) = 4", writes_some, first, second, is_signaled])
    .is_empty()
}

test "a short write is followed from a line with no id to one that has it" {
  expect blamed([
    "pipe([3, 4]) = 0",
    `write(4, "a"..., 9) = 4`,
    each("--- SIGINT \{} ---", "[pid 1] --- SIGINT \{} ---"),
  ]).size == 1
}

// Each of these gives handle 4 nine bytes, or at least nine. A # is how many it took.
table Writing | call: Str                            | rest: Str {
  write       | `write(4, "aaaa"..., 9`              | ") = #"
  send        | `send(4, "aaaa"..., 9, 0`            | ") = #"
  sendto      | `sendto(4, "aaaa"..., 9, 0, NULL, 0` | ") = #"
  writev      | `writev(4, [{iov_base="iov_len=7", iov_len=4}, {iov_base="a"..., iov_len=5}], 2` | ") = #"
  shortened   | `writev(4, [{iov_base="a"..., iov_len=9}, ...], 40` | ") = #"
  pwritev2    | `pwritev2(4, [{iov_base="a"..., iov_len=9}], 1, -1, 0` | ") = #"
  vmsplice    | `vmsplice(4, [{iov_base="a"..., iov_len=9}], 1, 0` | ") = #"
  sendmsg     | `sendmsg(4, {msg_iov=[{iov_len=8}, {iov_len=1}], msg_iovlen=2}, 0` | ") = #"
  sendmmsg    | "sendmmsg(4, "                       | `[{msg_hdr={msg_iov=[{iov_len=9}]}, msg_len=#}], 1, 0) = 1`
}

// What may follow a write in its thread, and whether that shows that the write had waited.
table Sequel       | lines: List<Text>                       | shows_wait: Bool {
  signal           | ["--- SIGTERM \{si_signo=SIGTERM} ---"] | true
  child_signal     | ["--- SIGCHLD \{si_code=CLD_EXITED, si_pid=98} ---"] | true
  stop             | ["--- stopped by SIGSTOP ---"]          | true
  kill             | ["+++ killed by SIGKILL +++"]           | true
  signal_and_kill  | ["--- SIGINT \{} ---", "+++ killed by SIGINT +++"] | true
  signal_and_exit  | ["--- SIGINT \{} ---", "exit_group(1) = ?"] | true
  signal_and_write | ["--- SIGINT \{} ---", `write(4, "a", 1) = 1`] | true
  signal_and_wait  | ["--- SIGINT \{} ---", `write(4, "a", 1 <unfinished ...>`] | true
  nothing          | []                                      | false
  call_and_signal  | ["getpid() = 99", "--- SIGINT \{} ---"] | false
  call_and_kill    | ["pause( <unfinished ...>", "+++ killed by SIGKILL +++"] | false
  exit             | ["+++ exited with 0 +++"]               | false
}

test "a write that took too few bytes before a signal is reported just as an interrupted one" (
  run: Run,
  writing: Writing,
  sequel: Sequel,
  places: [u8; 3],
) {
  lines = run.play(first: steps_of(makes_pipe + [:fork, :fork])).lines.map(whole)
  start = lines[..4] + ["100 fork() = 99", "99 close(3) = 0", `99 write(4, "a", 1) = 1`]
  others = lines[4..]
  cuts = places.map(place => place % (others.size + 1)).sorted()
  taken = each(0, 8, 9)

  // The other processes go on while the write is unfinished, and before its sequel.
  reference = if taken < 9 and sequel.shows_wait { "? ERESTARTSYS (a)" } else { "1" }
  [found, expected] = [
    (copy writing.call, writing.rest.replace("#", "{taken}")),
    (copy `write(4, "a", 1`, ") = {reference}"),
  ].map(
    ((call, rest)) => printed(
      start
        + others[..cuts[0]]
        + ["99 {call} <unfinished ...>"]
        + others[cuts[0]..cuts[1]]
        + ["99 <... {call.cut('(').0} resumed>{rest}"]
        + others[cuts[1]..cuts[2]]
        + sequel.lines.map(line => "99 {line}")
        + others[cuts[2]..]
    )
  ) else panic("there are two")

  expect found == expected
}
