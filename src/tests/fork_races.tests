// Calls that change a table while another thread forks.
import server/scenarios { run_command }
import ../leaks { Verdict }
import ../main { expect_findings, with_tool }
import ./helpers { endings, interleaved, opens, replay_of, starts_thread, thread_flags, verdicts }
import ./waits/piped { blamed, waits }

test "a child may inherit a pipe that another thread makes during the fork" {
  expect blamed([
    "1 clone({thread_flags}) = 2",
    "2 fork( <unfinished ...>",
    "1 pipe([3, 4]) = 0",
    "2 <... fork resumed>) = 3",
    "1 close(4) = 0",
    waits,
  ]) == ["1: 3?"]
}

test "a child may inherit a handle that another thread has begun to close" {
  name = each("close", "close_range")
  expect blamed([
    "1 pipe([3, 4]) = 0",
    "1 clone({thread_flags}) = 2",
    "1 {name}({if name == "close" { "4" } else { "4, 9, 0" }} <unfinished ...>",
    "2 fork() = 3",
    "2 fork() = 4",
    "1 <... {name} resumed>) = 0",
    "2 fork() = 5",
    waits,
  ]) == ["1: 3? 4?"]
}

test "a handle that's being closed keeps its mark, and isn't inherited once its number is reused" {
  start: List<Text> = [
    `1 open("a", O_CLOEXEC) = 3`,
    "1 clone(flags=CLONE_FILES|CLONE_THREAD) = 2",
    "1 close(3 <unfinished ...>",
  ]

  rest: List<Text> = ["2 fork() = 3", "1 <... close resumed>) = 0", `3 execve("x", [], NULL) = 0`]
  expect endings(start + rest) == ["a: exec by 3 at 6"]
  reuses: List<Text> = [`2 open("b", O_RDONLY) = 3`]
  expect endings(start + reuses + rest) == ["a: closed by 1 at 3", "b: open"]
}

test "a child that has already acted inherits nothing more" {
  expect endings([
    "1 clone({thread_flags}) = 2",
    "2 vfork( <unfinished ...>",
    "3 close(9) = -1 EBADF (Bad file descriptor)",
    `1 open("a", O_RDONLY) = 3`,
    "2 <... vfork resumed>) = 3",
    "1 close(3) = 0",
  ]) == ["a: closed by 1 at 6"]
}

test "a file that's closed while another thread forks is only a possible leak in the child" {
  expect verdicts([
    opens,
    "1 clone(flags=CLONE_FILES|CLONE_THREAD) = 2",
    "2 fork( <unfinished ...>",
    "1 close(3) = 0",
    "2 <... fork resumed>) = 3",
    "3 exit_group(0) = ?",
  ]) == [:possible(:raced_fork)]
  expect verdicts([
    opens,
    "1 clone(flags=CLONE_FILES|CLONE_THREAD) = 2",
    "1 close(3 <unfinished ...>",
    "2 fork() = 3",
    "1 <... close resumed>) = 0",
    "3 exit_group(0) = ?",
  ]) == [:possible(:raced_fork)]
}

test "a mark that races with a fork proves no leak in the child" {
  expect verdicts([
    `1 open("a", O_RDONLY) = 3`,
    "1 clone(flags=CLONE_FILES|CLONE_THREAD) = 2",
    "2 fork( <unfinished ...>",
    "1 fcntl(3, F_SETFD, FD_CLOEXEC) = 0",
    "2 <... fork resumed>) = 3",
    "1 close(3) = 0",
    `3 execve("x", [], NULL) = 0`,
    "3 exit_group(0) = ?",
  ]) == [:possible(:raced_fork)]
}

test "a child's program has a handle if either order gives it one, and leaks it only if both do" {
  // Each call changes whether a new program would have handle 3.
  (is_kept_before, call) = each(
    (true, "close(3) = 0"),
    (true, "close_range(3, 3, 0) = 0"),
    (true, "fcntl(3, F_SETFD, FD_CLOEXEC) = 0"),
    (true, "close_range(3, 3, CLOSE_RANGE_CLOEXEC) = 0"),
    (true, "dup2(2, 3) = 3"),
    (false, "ioctl(3, FIONCLEX) = 0"),
  )

  order = each("1122", "2211", "1212", "2121", "1221", "2112")
  var lines: List<Text> = [
    if is_kept_before { opens } else { `1 open("a", O_CLOEXEC) = 3` },
    starts_thread,
  ]
  lines.append(interleaved(order, [call, "fork() = 3"]))
  lines.append(["1 close_range(3, 3, 0) = 0", `3 execve("x", [], NULL) = 0`, "3 exit_group(0) = ?"])

  replayed = replay_of(lines)
  found = leaks.find(replayed).first_where(leak => replayed.files[leak.file].name == "a")?.verdict
  if order is "1122" | "2211" {
    expect found == if is_kept_before == (order == "2211") { some(Verdict.proven) } else { none }
  } else {
    expect found == :possible(:raced_fork)
  }
}

test "the report says when a raced fork leaves a leak or a holder in doubt" with scenarios {
  trace = """
    1 clone(flags=CLONE_FILES|CLONE_THREAD) = 2
    2 fork( <unfinished ...>
    1 pipe([3, 4]) = 0
    2 <... fork resumed>) = 3
    1 close(4) = 0
    1 read(3,  <unfinished ...>
    3 exit_group(0) = ?
    1 <... read resumed>"", 9) = 0
    """

  with_tool(() => {
    report = run_command("--brief", input: trace).stdout
    expect report.starts_with("Proven leaks: none\n")
    expect report.contains(
      "3 exited at line 7 with it open as handle 4, though a fork raced with it\n"
    )
    expect report.ends_with(
      "A fork raced with the other end, so its child may not have had a copy.\n"
    )
  })
}

test "a close that races with a fork leaves both the leak and the blame in doubt" with scenarios {
  trace = """
    100 execve("/bin/srv", ["srv"], 0x1 /* 1 var */) = 0
    100 pipe2([3, 4], 0) = 0
    100 clone(child_stack=0x7f, flags=CLONE_VM|CLONE_FS|CLONE_FILES|CLONE_SIGHAND|CLONE_THREAD) = 101
    100 close(4 <unfinished ...>
    101 fork() = 102
    100 <... close resumed>) = 0
    102 close(3) = 0
    100 read(3,  <unfinished ...>
    102 exit_group(0) = ?
    100 <... read resumed>"", 64) = 0
    100 close(3) = 0
    100 exit_group(0) = ?

    """

  expected = """
    Proven leaks: none

    Possible leaks: 1
      1 file opened in srv by pipe2: pipe, write end
        #2 pipe, write end, opened at line 2: 102 (srv) exited at line 9 with it open as handle 4, though a fork raced with it

    Pipes kept from ending: 1
      100 (srv) waited to read handle 3 (#1 pipe, read end) from line 8 to line 10.
        100 (srv) made it at line 2.
        Kept open by 102 (srv), a child of 100 (srv) since line 5, as handle 4. It never wrote to it.
        That was the last copy, and it lasted until line 9 (exited).
        A fork raced with the other end, so its child may not have had a copy.

    """

  expect_findings("--brief", trace, expected)
}
