import ./tests/helpers { endings, replay_of, thread_flags }

test "a file stays open until its last copy closes, in whichever process that is" {
  expect endings([
    `1 open("a", O_RDONLY) = 3`,
    "1 dup(3) = 4",
    "1 close(3) = 0",
    "1 fork() = 2",
    "1 exit_group(0) = ?",
    "1 +++ exited with 0 +++",
    "2 close(4) = 0",
  ]) == ["a: closed by 2 at 7"]
}

test "a reused number starts a new lifetime, even if the close is missing" {
  expect endings([
    `1 open("a", O_RDONLY) = 3`,
    "1 close(3) = 0",
    `1 open("b", O_RDONLY) = 3`,
    `1 open("c", O_RDONLY) = 3`,
    `1 open("d", O_RDONLY) = 4`,
    "1 dup2(4, 3) = 3",
  ]) == ["a: closed by 1 at 2", "b: unseen by 1 at 4", "c: replaced by 1 at 6", "d: open"]
}

test "a new program closes the marked handles, and a copy isn't marked" {
  expect endings([
    `1 open("a", O_CLOEXEC) = 3`,
    `1 open("b", O_CLOEXEC) = 4`,
    `1 open("c", O_RDONLY) = 5`,
    "1 dup(4) = 6",
    "1 close_range(5, 5, CLOSE_RANGE_CLOEXEC) = 0",
    `1 execve("x", [], NULL) = -1 ENOENT (No such file or directory)`,
    `1 execve("y", [], NULL) = 0`,
  ]) == ["a: exec by 1 at 7", "b: open", "c: exec by 1 at 7"]
}

test "a child may act before its parent's fork returns" {
  expect endings([
    `1 open("a", O_RDONLY) = 3`,
    "1 vfork( <unfinished ...>",
    "2 close(3) = 0",
    "1 <... vfork resumed>) = 2",
    "1 close(3) = 0",
  ]) == ["a: closed by 1 at 5"]
}

test "threads that close and open at once keep their lifetimes apart" {
  expect endings([
    `1 open("a", O_RDONLY) = 3`,
    "1 clone({thread_flags}) = 2",
    `1 open("b", O_RDONLY <unfinished ...>`,
    "2 close(3 <unfinished ...>",
    "1 <... open resumed>) = 3",
    "2 <... close resumed>) = 0",
    "2 exit(0) = ?",
  ]) == ["a: closed by 1 at 4", "b: open"]
}

test "a thread that unshares gets its own table, and exit_group ends every thread" {
  expect endings([
    `1 open("a", O_RDONLY) = 3`,
    "1 clone({thread_flags}) = 2",
    "2 unshare(CLONE_FILES) = 0",
    "1 close(3) = 0",
    "1 exit_group(0) = ?",
    "2 +++ exited with 0 +++",
  ]) == ["a: exited by 1 at 5"]
}

test "a process that shares its table leaves it alone when it starts a program" {
  expect endings([
    `1 open("a", O_CLOEXEC) = 3`,
    "1 clone(flags=CLONE_FILES|SIGCHLD) = 2",
    `2 execve("x", [], NULL) = 0`,
    "1 close(3) = 0",
  ]) == ["a: closed by 1 at 4"]
}

test "a thread that starts a program goes on as its process" {
  expect endings([
    `1 open("a", O_RDONLY) = 3`,
    "1 clone({thread_flags}) = 2",
    `2 execve("x", [], NULL <unfinished ...>`,
    "1 +++ superseded by execve in pid 2 +++",
    "1 <... execve resumed>) = 0",
    "1 +++ killed by SIGINT +++",
  ]) == ["a: killed by 1 at 6"]
}

test "a child whose end isn't traced lets go when its parent hears of it, or its id is reused" {
  expect endings([
    `1 open("a", O_RDONLY) = 3`,
    "1 fork() = 2",
    "1 close(3) = 0",
    each(`1 --- SIGCHLD {si_code=CLD_EXITED, si_pid=2} ---`, "1 fork() = 2"),
  ]) == ["a: unseen by 2 at 4"]
}

test "a handle from before the trace is one file, however late it's first used" {
  expect endings([
    "1 fork() = 2",
    "1 fork() = 3",
    `2 write(5</log>, "a", 1) = 1`,
    "1 close(5</log>) = 0",
    "2 exit_group(0) = ?",
    "3 exit_group(0) = ?",
  ]) == ["/log: exited by 3 at 6"]
}

test "a number that's used again after its close isn't from before the trace" {
  replay = replay_of(["1 close(3) = 0", "1 dup(3) = 4", "1 close(4) = 0", "1 close(4) = 0"])
  expect replay.files.map(file => file.origin) == [:before_trace, :unseen, :unseen]
}

test "unrelated processes don't share the handles that they began with" {
  expect endings(["1 close(3) = 0", "2 close(3) = 0"])
    == ["unknown: closed by 1 at 1", "unknown: closed by 2 at 2"]
}

test "what strace prints for threads that exit_group is killing is ignored" {
  trace: List<Text> = [
    `1 open("a", O_RDONLY) = 3`,
    "1 clone(flags=CLONE_FILES|CLONE_THREAD) = 2",
    "2 dup(0 <unfinished ...>",
    "1 exit_group(0 <unfinished ...>",
    "2 <... dup resumed>) = 3",
    "2 ???( <unfinished ...>",
    "1 <... exit_group resumed>) = ?",
    "2 <... ??? resumed>) = ?",
  ]

  expect endings(trace) == ["a: exited by 1 at 4"] and replay_of(trace).gaps == Gaps {}
}
