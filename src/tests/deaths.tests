// Deaths that only another process's wait shows.
import server/scenarios
import ../gaps { Gaps }
import ../main { expect_clean, expect_findings }
import ./helpers { endings, reaps, replay_of, report_on, thread_flags }
import ./kernel { Kernel, Run, Small }
import ./runs { Farewell, lifetimes_in, lifetimes_of, steps_of, whole, wind_down }
import ./waits/piped { blamed_after, is_killed, writes_some }

test "a process is dead once a wait shows that it was killed, and a stopped one lives on"
    with scenarios {
  trace = """
    100 execve("/bin/sh", ["sh"], 0x1 /* 1 var */) = 0
    100 pipe2([3, 4], 0) = 0
    100 fork() = 101
    100 close(4) = 0
    101 close(3) = 0
    101 fork() = 102
    101 fork() = 103
    101 fork() = 104
    102 openat(AT_FDCWD, "/log", O_RDONLY) = 3
    101 kill(102, SIGTERM) = 0
    101 wait4(-1, [\{WIFSIGNALED(s) && WTERMSIG(s) == SIGTERM}], 0, NULL) = 102
    101 waitid(P_PID, 103, \{si_signo=SIGCHLD, si_code=CLD_KILLED, si_pid=103, si_uid=0, si_status=SIGKILL, si_utime=0, si_stime=0}, WEXITED, NULL) = 0
    101 wait4(-1, [\{WIFSTOPPED(s) && WSTOPSIG(s) == SIGSTOP}], WSTOPPED, NULL) = 104
    101 close(4) = 0
    100 read(3,  <unfinished ...>

    """

  expected = """
    FILE  OPENED  BY        ENDED  LAST HOLDER  HANDLE  HOW         NAME
    #1    2       100 (sh)  -      100 (sh)     3       still open  pipe, read end
    #2    2       100 (sh)  -      104 (sh)     4       still open  pipe, write end
    #3    9       102 (sh)  11     102 (sh)     3       killed      /log

    Proven leaks: none

    Possible leaks: 3
      1 file opened in sh by pipe2: pipe, read end
        #1 pipe, read end, opened at line 2: still open in 100 (sh) as handle 3
      1 file opened in sh by pipe2: pipe, write end
        #2 pipe, write end, opened at line 2: still open in 104 (sh) as handle 4
      1 file opened in sh by openat: /log
        #3 /log, opened at line 9: 102 (sh) was killed at line 11 with it open as handle 3

    Pipes kept from ending: 1
      100 (sh) waited to read handle 3 (#1 pipe, read end) from line 15 to the end of the trace.
        100 (sh) made it at line 2.
        Kept open by 104 (sh), a child of 101 (sh) since line 8, as handle 4. It never wrote to it.

    """

  expect_findings("", trace, expected)
}

test "a process dies on the last line of the wait, unless the trace has shown it ending" {
  (ends, expected) = each(
    ("", "killed by 2 at 6"),
    ("2 +++ killed by SIGKILL +++", "killed by 2 at 5"),
    ("2 exit_group(0) = ?", "exited by 2 at 5"),
  )

  expect endings([
    `1 open("a", O_RDONLY) = 3`,
    "1 fork() = 2",
    "1 close(3) = 0",
    "1 wait4(-1,  <unfinished ...>",
    ends,
    "1 <... wait4 resumed>{reaps(2).trim_prefix("wait4(-1, ")}",
  ]) == ["a: {expected}"]
}

test "a wait that shows a kill cuts short what each of the threads was doing" {
  writes = each(`write(4, "a", 1 <unfinished ...>`, `write(4, "a"..., 9) = 4`)
  expect blamed_after([
    "1 close(3) = 0",
    "2 close(3) = 0",
    "2 clone({thread_flags}) = 4",
    "{each(2, 4)} {writes}",
    "1 {reaps(2)}",
  ]) == ["2: 3?"]
}

test "a wait that shows a death by SIGPIPE says what the signal's own line would have" {
  (ends, expected) = each(("3 close(3) = 0", 0), (is_killed, 1))
  start: List<Text> = ["1 close(3) = 0", "2 close(3) = 0", writes_some]
  hidden = blamed_after(start + ["1 {reaps(2, "SIGPIPE")}", ends])
  expect hidden == blamed_after(start + ["2 --- SIGPIPE \{} ---", ends]) and hidden.size == expected
}

test "a dead process's unfinished call is no gap, even if its id is used again" {
  replay = replay_of([
    "1 fork() = 2",
    "2 pause( <unfinished ...>",
    "1 {reaps(2)}",
    each("2 <... pause resumed>) = ?", "2 +++ killed by SIGKILL +++", ""),
    "1 fork() = 2",
    "2 close(0) = 0",
  ])

  expect replay.gaps == Gaps {}
}

test "a line with no id isn't taken for a dead process's" {
  expect endings([
    `open("a", O_RDONLY) = 3`,
    "fork() = 2",
    "[pid 1] fork() = 3",
    "[pid 1] {reaps(2)}",
    "[pid 1] exit_group(0) = ?",
    "[pid 1] +++ exited with 0 +++",
    "close(3) = 0",
  ]) == ["a: closed by 3 at 7"]
}

test "a child may be shown dead before its fork returns" {
  expect endings([
    `1 open("a", O_RDONLY) = 3`,
    "1 clone({thread_flags}) = 2",
    "1 fork( <unfinished ...>",
    "2 {reaps(3)}",
    "1 <... fork resumed>) = 3",
    "1 close(3) = 0",
  ]) == ["a: closed by 1 at 6"]
}

// The ways for a wait to show that process # has ended. Only the first four show how.
table Reaping | text: Str {
  killed      | "wait4(-1, [\{WIFSIGNALED(s) && WTERMSIG(s) == SIGKILL}], 0, NULL) = #"
  dumped      | "wait4(#, [\{WIFSIGNALED(s) && WTERMSIG(s) == SIGSEGV && WCOREDUMP(s)}], 0, NULL) = # <0.1>"
  told_killed | `waitid(P_ALL, 0, {si_code=CLD_KILLED, si_pid=#<a>}, WEXITED|WNOWAIT, NULL) = 0`
  told_dumped | `waitid(P_PIDFD, 9, {si_code=CLD_DUMPED, si_pid=#}, WEXITED, NULL) = 0`
  exited      | "wait4(-1, [\{WIFEXITED(s) && WEXITSTATUS(s) == 0}], WNOHANG, NULL) = #"
  told_exited | `waitid(P_PID, #, {si_code=CLD_EXITED, si_pid=#}, WEXITED, NULL) = 0`
  unasked     | "wait4(-1, NULL, 0, NULL) = #"
}

// None of these shows that process # has ended.
table Glance     | text: Str {
  stopped        | "wait4(-1, [\{WIFSTOPPED(s) && WSTOPSIG(s) == SIGSTOP}], WSTOPPED, NULL) = #"
  continued      | "wait4(-1, [\{WIFCONTINUED(s)}], WCONTINUED, NULL) = #"
  may_be_stopped | "wait4(-1, NULL, WNOHANG|WSTOPPED, NULL) = #"
  running        | "wait4(#, 0x7f, WNOHANG, NULL) = 0"
  interrupted    | "wait4(#, 0x7f, 0, NULL) = ? ERESTARTSYS (a)"
  told_stopped   | `waitid(P_PID, #, {si_code=CLD_STOPPED, si_pid=#}, WSTOPPED, NULL) = 0`
  told_trapped   | `waitid(P_PID, #, {si_code=CLD_TRAPPED, si_pid=#}, WSTOPPED, NULL) = 0`
  told_nothing   | `waitid(P_PID, #, {}, WEXITED|WNOHANG, NULL) = 0`
}

// Returns the last of the lines that say that this line's process was killed.
fn last_of_kill(model: Kernel, line: Int) -> Int {
  var last = line
  while model.lines.get(last) is some(next)
      and next.text.contains("killed by")
      and next.pid == model.lines[line - 1].pid {
    last += 1
  }

  last
}

test "a death that only a wait shows ends the same files as in the kernel" (
  run: Run,
  reaping: Reaping,
  glance: Glance,
  farewells: [(Small, Farewell); 8],
) {
  var model = run.play(first: steps_of([:fork, :thread, :run_out]))
  if each(true, false) { wind_down(edit model, farewells) }
  var lines = model.lines.map(whole)
  for at, line in model.lines {
    if line.text.contains("killed by") {
      is_last = last_of_kill(model, at + 1) == at + 1
      lines[at] = if is_last { "99 {reaping.text}".replace("#", "{line.pid}") } else { "" }
    } else if line.text.starts_with("eventfd") {
      lines[at] = "99 {glance.text}".replace("#", "{line.pid}")
    }
  }

  var expected = copy model
  for edit file in expected.files {
    if edit file.ending is some(end) and end.how == "killed" {
      end.line = last_of_kill(model, end.line)
      if reaping is :exited | :told_exited | :unasked { end.how = "unseen" }
    }
  }

  report = report_on(lines)
  expect report.warnings.is_empty()
  expect lifetimes_in(report) == lifetimes_of(expected)
}

test "a wait that shows an exit, or reaps with no status, ends the process as not seen"
    with scenarios {
  trace = """
    100 execve("/bin/sh", ["sh"], 0x1 /* 1 var */) = 0
    100 openat(AT_FDCWD, "/a", O_RDONLY) = 3
    100 fork() = 101
    100 close(3) = 0
    100 openat(AT_FDCWD, "/b", O_RDONLY) = 3
    100 fork() = 102
    100 close(3) = 0
    100 wait4(-1, [\{WIFEXITED(s) && WEXITSTATUS(s) == 0}], 0, NULL) = 101
    100 --- SIGCHLD \{si_signo=SIGCHLD, si_code=CLD_EXITED, si_pid=101, si_uid=0, si_status=0} ---
    100 wait4(-1, NULL, 0, NULL) = 102
    100 exit_group(0) = ?

    """

  expected = """
    FILE  OPENED  BY        ENDED  LAST HOLDER  HANDLE  HOW       NAME
    #1    2       100 (sh)  8      101 (sh)     3       not seen  /a
    #2    5       100 (sh)  10     102 (sh)     3       not seen  /b

    Proven leaks: none

    Possible leaks: none

    Pipes kept from ending: none

    """

  expect_clean("", trace, expected)
}
