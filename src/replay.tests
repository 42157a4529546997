import ./tests/helpers { endings, reaps, replay_of, starts, thread_flags }
import ./tests/waits/piped { blamed_after, is_killed, writes_some }

test "a file stays open until its last copy closes, in whichever process that is" {
  expect endings([
    `1 open("a", O_RDONLY) = 3`,
    "1 dup(3) = 4",
    "1 close(3) = 0",
    "1 fork() = 2",
    "1 exit_group(0) = ?",
    "1 +++ exited with 0 +++",
    "2 close(4) = 0",
  ]) == ["a: closed by 2 at 7"]
}

test "a reused number starts a new lifetime, even if the close is missing" {
  expect endings([
    `1 open("a", O_RDONLY) = 3`,
    "1 close(3) = 0",
    `1 open("b", O_RDONLY) = 3`,
    `1 open("c", O_RDONLY) = 3`,
    `1 open("d", O_RDONLY) = 4`,
    "1 dup2(4, 3) = 3",
  ]) == ["a: closed by 1 at 2", "b: unseen by 1 at 4", "c: replaced by 1 at 6", "d: open"]
}

test "a new program closes the marked handles, and a copy isn't marked" {
  expect endings([
    `1 open("a", O_CLOEXEC) = 3`,
    `1 open("b", O_CLOEXEC) = 4`,
    `1 open("c", O_RDONLY) = 5`,
    "1 dup(4) = 6",
    "1 close_range(5, 5, CLOSE_RANGE_CLOEXEC) = 0",
    `1 execve("x", [], NULL) = -1 ENOENT (No such file or directory)`,
    `1 execve("y", [], NULL) = 0`,
  ]) == ["a: exec by 1 at 7", "b: open", "c: exec by 1 at 7"]
}

test "a child may act before its parent's fork returns" {
  expect endings([
    `1 open("a", O_RDONLY) = 3`,
    "1 vfork( <unfinished ...>",
    "2 close(3) = 0",
    "1 <... vfork resumed>) = 2",
    "1 close(3) = 0",
  ]) == ["a: closed by 1 at 5"]
}

test "threads that close and open at once keep their lifetimes apart" {
  expect endings([
    `1 open("a", O_RDONLY) = 3`,
    "1 clone({thread_flags}) = 2",
    `1 open("b", O_RDONLY <unfinished ...>`,
    "2 close(3 <unfinished ...>",
    "1 <... open resumed>) = 3",
    "2 <... close resumed>) = 0",
    "2 exit(0) = ?",
  ]) == ["a: closed by 1 at 4", "b: open"]
}

test "a thread that unshares gets its own table, and exit_group ends every thread" {
  expect endings([
    `1 open("a", O_RDONLY) = 3`,
    "1 clone({thread_flags}) = 2",
    "2 unshare(CLONE_FILES) = 0",
    "1 close(3) = 0",
    "1 exit_group(0) = ?",
    "2 +++ exited with 0 +++",
  ]) == ["a: exited by 1 at 5"]
}

test "a process that shares its table leaves it alone when it starts a program" {
  expect endings([
    `1 open("a", O_CLOEXEC) = 3`,
    "1 clone(flags=CLONE_FILES|SIGCHLD) = 2",
    `2 execve("x", [], NULL) = 0`,
    "1 close(3) = 0",
  ]) == ["a: closed by 1 at 4"]
}

test "a thread that starts a program goes on as its process" {
  expect endings([
    `1 open("a", O_RDONLY) = 3`,
    "1 clone({thread_flags}) = 2",
    `2 execve("x", [], NULL <unfinished ...>`,
    "1 +++ superseded by execve in pid 2 +++",
    "1 <... execve resumed>) = 0",
    "1 +++ killed by SIGINT +++",
  ]) == ["a: killed by 1 at 6"]
}

test "a child whose end isn't traced lets go when its parent hears of it, or its id is reused" {
  expect endings([
    `1 open("a", O_RDONLY) = 3`,
    "1 fork() = 2",
    "1 close(3) = 0",
    each(`1 --- SIGCHLD {si_code=CLD_EXITED, si_pid=2} ---`, "1 fork() = 2"),
  ]) == ["a: unseen by 2 at 4"]
}

test "a handle from before the trace is one file, however late it's first used" {
  expect endings([
    "1 fork() = 2",
    "1 fork() = 3",
    `2 write(5</log>, "a", 1) = 1`,
    "1 close(5</log>) = 0",
    "2 exit_group(0) = ?",
    "3 exit_group(0) = ?",
  ]) == ["/log: exited by 3 at 6"]
}

test "a number that's used again after its close isn't from before the trace" {
  replay = replay_of(["1 close(3) = 0", "1 dup(3) = 4", "1 close(4) = 0", "1 close(4) = 0"])
  expect replay.files.map(file => file.origin) == [:before_trace, :unseen, :unseen]
}

test "unrelated processes don't share the handles that they began with" {
  expect endings(["1 close(3) = 0", "2 close(3) = 0"])
    == ["unknown: closed by 1 at 1", "unknown: closed by 2 at 2"]
}

test "a trace that's whole has no gaps" {
  replay = replay_of([
    "1 close(9) = -1 EBADF (Bad file descriptor)",
    "1 fcntl(3, F_SETFD, 0) = 0",
    `1 open("a", O_RDONLY) = 3`,
    "1 fork() = 2",
    "2 exit_group(0) = ?",
    "2 +++ exited with 0 +++",
  ])

  expect replay.gaps == Gaps {}
}

test "each kind of gap is noticed" {
  replay = replay_of([
    `1 open("a", O_RDONLY) = 3`,
    "oops",
    `1 open("b", O_RDONLY) = 3`,
    "1 close(3) = -1 EBADF (Bad file descriptor)",
    "2 close(0) = 0",
  ])

  expect replay.gaps == Gaps { unreadable_lines: [2], missed_closes: [3, 4], strangers: [2] }
  expect replay_of([starts, "fork() = 2"]).gaps == Gaps { skips_children: true }
  expect replay_of(["getpid() = 1", starts]).gaps == Gaps { may_skip_threads: true }
}

test "a child that speaks without an id, once its parent is gone, has been followed" {
  trace: List<Text> = [
    starts,
    "fork() = 2",
    "exit_group(0) = ?",
    "+++ exited with 0 +++",
    "close(0) = 0",
  ]
  expect replay_of(trace).gaps == Gaps {}
}

test "an id that comes back after its thread is gone needs a fork to explain it" {
  trace: List<Text> = ["1 fork() = 2", "2 +++ exited with 0 +++", "2 close(0) = 0"]
  expect replay_of(trace).gaps == Gaps { strangers: [2] }
}

test "dup only returns a free number, but dup2 may replace a handle" {
  opens = `1 open("a", O_RDONLY) = 3`
  expect replay_of([opens, "1 dup(0) = 3"]).gaps == Gaps { missed_closes: [2] }
  expect replay_of([opens, "1 dup2(0, 3) = 3"]).gaps == Gaps {}
}

test "a stranger is the child of a fork that never returned" {
  expect endings([`1 open("a", O_RDONLY) = 3`, "1 vfork( <unfinished ...>", "2 close(3) = 0"])
    == ["a: open"]
}

test "a trace from standard error names its processes only while there are several" {
  notice = each("strace: Process 2 attached", "")
  expect endings([
    `open("a", O_RDONLY) = 3`,
    `open("b", O_RDONLY) = 4`,
    if notice.is_empty() { "" } else { "vfork({notice}" },
    if notice.is_empty() { "vfork( <unfinished ...>" } else { " <unfinished ...>" },
    "[pid     2] close(3) = 0",
    "[pid     1] <... vfork resumed>) = 2",
    "[pid     1] close(3) = 0",
    "[pid     1] exit_group(0) = ?",
    each("[pid     1] +++ exited with 0 +++", ""),
    "close(4) = 0",
  ]) == ["a: closed by 1 at 7", "b: closed by 2 at 10"]
}

test "a grandchild that speaks before its fork returns isn't taken for the first process" {
  expect endings([
    `open("a", O_RDONLY) = 3`,
    "fork() = 2",
    "[pid     2] vfork( <unfinished ...>",
    "[pid     3] close(3) = 0",
    "[pid     2] <... vfork resumed>) = 3",
    "[pid     2] close(3) = 0",
    "[pid     1] close(3) = 0",
  ]) == ["a: closed by 1 at 7"]
}

test "nor is a child with a reused id, or one whose fork never returns" {
  (first, second) = each(
    ("[pid 2] +++ exited with 0 +++", "fork() = 2"),
    ("[pid 2] vfork( <unfinished ...>", "[pid 3] getpid() = 3"),
  )

  again = if second.ends_with("2") { "[pid 2] getpid() = 2" } else { "" }
  replay = replay_of(["fork() = 2", first, second, again, "[pid 1] close(0) = 0"])
  expect replay.processes[0].pid == 1 and replay.gaps == Gaps {}
}

test "with -qqq, a thread's exec is still rejoined under the id of its process" {
  expect endings([
    `1 open("a", O_CLOEXEC) = 3`,
    "1 clone({thread_flags}) = 2",
    `2 execve("x", [], NULL ` + each("<unfinished ...>", "<pid changed to 1 ...>"),
    "1 <... execve resumed>) = 0",
  ]) == ["a: exec by 1 at 4"]
}

test "the first process goes on after its child, and may never be named" {
  expect endings([
    `open("a", O_RDONLY) = 3`,
    "fork() = 2",
    "[pid     2] +++ exited with 0 +++",
    "close(3) = 0",
  ]) == ["a: closed by 0 at 4"]
}

test "what strace prints for threads that exit_group is killing is ignored" {
  trace: List<Text> = [
    `1 open("a", O_RDONLY) = 3`,
    "1 clone(flags=CLONE_FILES|CLONE_THREAD) = 2",
    "2 dup(0 <unfinished ...>",
    "1 exit_group(0 <unfinished ...>",
    "2 <... dup resumed>) = 3",
    "2 ???( <unfinished ...>",
    "1 <... exit_group resumed>) = ?",
    "2 <... ??? resumed>) = ?",
  ]

  expect endings(trace) == ["a: exited by 1 at 4"] and replay_of(trace).gaps == Gaps {}
}

test "a process dies on the last line of the wait, unless the trace has shown it ending" {
  (ends, expected) = each(
    ("", "killed by 2 at 6"),
    ("2 +++ killed by SIGKILL +++", "killed by 2 at 5"),
    ("2 exit_group(0) = ?", "exited by 2 at 5"),
  )

  expect endings([
    `1 open("a", O_RDONLY) = 3`,
    "1 fork() = 2",
    "1 close(3) = 0",
    "1 wait4(-1,  <unfinished ...>",
    ends,
    "1 <... wait4 resumed>{reaps(2).trim_prefix("wait4(-1, ")}",
  ]) == ["a: {expected}"]
}

test "a wait that shows a kill cuts short what each of the threads was doing" {
  writes = each(`write(4, "a", 1 <unfinished ...>`, `write(4, "a"..., 9) = 4`)
  expect blamed_after([
    "1 close(3) = 0",
    "2 close(3) = 0",
    "2 clone({thread_flags}) = 4",
    "{each(2, 4)} {writes}",
    "1 {reaps(2)}",
  ]) == ["2: 3?"]
}

test "a wait that shows a death by SIGPIPE says what the signal's own line would have" {
  (ends, expected) = each(("3 close(3) = 0", 0), (is_killed, 1))
  start: List<Text> = ["1 close(3) = 0", "2 close(3) = 0", writes_some]
  hidden = blamed_after(start + ["1 {reaps(2, "SIGPIPE")}", ends])
  expect hidden == blamed_after(start + ["2 --- SIGPIPE \{} ---", ends]) and hidden.size == expected
}

test "a dead process's unfinished call is no gap, even if its id is used again" {
  replay = replay_of([
    "1 fork() = 2",
    "2 pause( <unfinished ...>",
    "1 {reaps(2)}",
    each("2 <... pause resumed>) = ?", "2 +++ killed by SIGKILL +++", ""),
    "1 fork() = 2",
    "2 close(0) = 0",
  ])

  expect replay.gaps == Gaps {}
}

test "a line with no id isn't taken for a dead process's" {
  expect endings([
    `open("a", O_RDONLY) = 3`,
    "fork() = 2",
    "[pid 1] fork() = 3",
    "[pid 1] {reaps(2)}",
    "[pid 1] exit_group(0) = ?",
    "[pid 1] +++ exited with 0 +++",
    "close(3) = 0",
  ]) == ["a: closed by 3 at 7"]
}

test "a child may be shown dead before its fork returns" {
  expect endings([
    `1 open("a", O_RDONLY) = 3`,
    "1 clone({thread_flags}) = 2",
    "1 fork( <unfinished ...>",
    "2 {reaps(3)}",
    "1 <... fork resumed>) = 3",
    "1 close(3) = 0",
  ]) == ["a: closed by 1 at 6"]
}

test "an id belongs to the latest fork that gave it out, whichever returns last" {
  (first, second, expected) = each(
    (copy "flags=SIGCHLD", copy thread_flags, "a: killed by 5 at 9"),
    (copy thread_flags, copy "flags=SIGCHLD", "a: open"),
  )

  expect endings([
    "1 fork() = 2",
    "1 fork() = 5",
    "2 clone({first} <unfinished ...>",
    "3 exit(0) = ?",
    "3 +++ exited with 0 +++",
    "5 clone({second}) = 3",
    `3 open("a", O_RDONLY) = 3`,
    "2 <... clone resumed>) = 3",
    "1 {reaps(if expected == "a: open" { 2 } else { 5 })}",
  ]) == [expected]
}

test "with -qqq, a thread's exec is rejoined even if an earlier fork of its id returns late" {
  expect replay_of([
    "1 fork() = 2",
    "1 fork( <unfinished ...>",
    "3 exit_group(0) = ?",
    "2 clone({thread_flags}) = 3",
    "1 <... fork resumed>) = 3",
    `3 execve("x", [], NULL <unfinished ...>`,
    "2 <... execve resumed>) = 0",
  ]).gaps == Gaps {}
}
