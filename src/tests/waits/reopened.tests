// Waits on pipes that have been opened again through /dev/fd and its like.
import server/scenarios { run_command }
import ../../main { expect_findings, with_tool }
import ../helpers { thread_flags }
import ./piped { blamed_after, is_killed, sees_the_end, waits, watches }

fn reopens(pid: Int, source: Int, flags: Str, number: Int) -> Text {
  "{pid} open(\"/dev/fd/{source}\", {flags}) = {number}"
}

test "using any of an end's files counts as using the end" {
  interrupted = "1 read(3, 0x7f, 9) = ? ERESTARTSYS (a)"
  expect blamed_after([reopens(1, 3, "O_RDONLY", 5), interrupted, `1 read(5, "a", 9) = 1`])
    .is_empty()
  expect blamed_after([reopens(1, 3, "O_RDONLY", 5), interrupted, "1 read(5, "]) == ["1: 2 3?"]
  expect blamed_after([
    reopens(3, 3, "O_RDWR", 5),
    `3 write(5, "a", 1) = 1`,
    "3 close(5) = 0",
    waits,
  ]) == ["1: 2 3"]
  expect blamed_after([
    reopens(3, 3, "O_RDWR", 5),
    `3 read(5, "a", 1) = 1`,
    "3 close(4) = 0",
    waits,
  ]) == ["1: 2 3?"]
}

test "an epoll watches a reopened pipe" {
  expect blamed_after([
    reopens(1, 3, "O_RDONLY", 5),
    "1 dup2(5, 3) = 3",
    "1 epoll_create1(0) = 4",
    watches,
    "1 epoll_wait(4, ",
  ]) == ["1: 2 3?"]
}

test "a pipe that's reopened after it has ended is blamed for each wait by itself" {
  ended: List<Text> = ["2 close(4) = 0", waits, "3 exit_group(0) = ?", sees_the_end]
  again = reopens(2, 3, "O_WRONLY", 4)
  expect blamed_after(ended + [again, each("", "2 close(4) = 0")]) == ["1: 3? until 8"]
  expect blamed_after(ended + [again, waits]) == ["1: 3? until 8", "1: 2"]
  expect blamed_after(ended + [again, waits, "2 +++ killed by SIGKILL +++", sees_the_end])
    == ["1: 3? until 8", "1: 2 until 12"]
}

test "a wait isn't taken to go on from one that was blamed for an earlier ending" {
  expect blamed_after([
    "2 close(4) = 0",
    waits,
    is_killed,
    "1 <... read resumed>0x7f, 9) = ? ERESTARTSYS (a)",
    each(`1 read(3, "", 9) = 0`, ""),
    reopens(2, 3, "O_WRONLY", 4),
    "2 +++ killed by SIGKILL +++",
    `1 read(3, "", 9) = 0`,
  ]) == ["1: 3? until 8"]
}

test "a reopening follows a source that another thread closes, but not one that it replaces" {
  (race, expected) = each(
    ("4 close(4) = 0", "1: 2"),
    ("4 close(4 <unfinished ...>", "1: 2"),
    ("4 dup2(0, 4) = 4", "1: unknown"),
  )

  expect blamed_after([
    "3 close(4) = 0",
    "2 clone({thread_flags}) = 4",
    `2 open("/dev/fd/4", O_WRONLY <unfinished ...>`,
    race,
    "2 <... open resumed>) = 5",
    waits,
  ]) == [expected]
}

test "nobody is blamed for reopening a number that may not have been the pipe's" {
  (before, after) =
    each(("4 dup2(0, 4 <unfinished ...>", "4 <... dup2 resumed>) = 4"), ("4 close(4) = 0", ""))

  expect blamed_after([
    "2 clone({thread_flags}) = 4",
    before,
    reopens(2, 4, "O_WRONLY", 5),
    after,
    waits,
  ]) == ["1: 3?"]
}

test "a hang names a holder whose write end was reopened through /dev/fd" with scenarios {
  trace = """
    100 execve("/bin/bash", ["bash"], 0x1 /* 1 var */) = 0
    100 pipe2([3, 4], 0) = 0
    100 fork() = 101
    101 dup2(3, 0) = 0
    101 close(3) = 0
    101 close(4) = 0
    101 execve("/bin/tee", ["tee"], 0x1 /* 1 var */) = 0
    100 close(3) = 0
    100 dup2(4, 63) = 63
    100 close(4) = 0
    100 openat(AT_FDCWD, "/dev/fd/63", O_WRONLY|O_CREAT|O_TRUNC, 0666) = 3
    100 dup2(3, 1) = 1
    100 close(3) = 0
    100 close(63) = 0
    100 fork() = 102
    102 execve("/bin/sleep", ["sleep"], 0x1 /* 1 var */) = 0
    100 write(1, "hi\\n", 3) = 3
    100 exit_group(0) = ?
    100 +++ exited with 0 +++
    101 read(0, "hi\\n", 8192) = 3
    101 read(0,  <unfinished ...>

    """

  expected = """
    FILE  OPENED  BY          ENDED  LAST HOLDER  HANDLE  HOW         NAME
    #1    2       100 (bash)  -      101 (tee)    0       still open  pipe, read end
    #2    2       100 (bash)  14     100 (bash)   63      closed      pipe, write end
    #3    11      100 (bash)  -      102 (sleep)  1       still open  /dev/fd/63

    Proven leaks: none

    Possible leaks: none

    Pipes kept from ending: 1
      101 (tee) waited to read handle 0 (#1 pipe, read end) from line 21 to the end of the trace.
        100 (bash) made it at line 2.
        Kept open by 102 (sleep), a child of 100 (bash) since line 15, as handle 1. It never wrote to it.

    """

  expect_findings("", trace, expected)
}

test "a hang is found on a read end that was reopened" with scenarios {
  trace = """
    100 execve("/bin/bash", ["bash"], 0x1 /* 1 var */) = 0
    100 pipe2([3, 4], 0) = 0
    100 fork() = 101
    101 dup2(4, 1) = 1
    101 close(3) = 0
    101 close(4) = 0
    101 execve("/bin/sleep", ["sleep"], 0x1 /* 1 var */) = 0
    100 fork() = 102
    102 openat(AT_FDCWD, "/proc/self/fd/4", O_RDONLY) = 5
    102 dup2(5, 0) = 0
    102 close_range(3, 5, 0) = 0
    100 close(4) = 0
    100 execve("/bin/cat", ["cat"], 0x1 /* 1 var */) = 0
    100 openat(AT_FDCWD, "/dev/fd/3", O_RDONLY) = 4
    100 close(3) = 0
    100 read(4,  <unfinished ...>

    """

  expected = """
    Proven leaks: none

    Possible leaks: 1
      1 file opened in cat by openat: /dev/fd/3
        #4 /dev/fd/3, opened at line 14: still open in 100 (cat) as handle 4

    Pipes kept from ending: 1
      100 (cat) waited to read handle 4 (#4 /dev/fd/3) from line 16 to the end of the trace.
        100 (bash) made it at line 2.
        Kept open by 101 (sleep), a child of 100 (bash) since line 3, as handle 1. It never wrote to it.

    """

  expect_findings("--brief", trace, expected)
}

test "a pipe's last copy may be one that was reopened as /dev/stdout" with scenarios {
  trace = """
    100 execve("/bin/sh", ["sh"], 0x1 /* 1 var */) = 0
    100 pipe2([3, 4], 0) = 0
    100 fork() = 101
    100 close(4) = 0
    101 dup2(4, 1) = 1
    101 close(3) = 0
    101 close(4) = 0
    100 read(3,  <unfinished ...>
    101 openat(AT_FDCWD, "/dev/stdout", O_WRONLY|O_CREAT|O_TRUNC, 0666) = 3
    101 close(1) = 0
    101 execve("/bin/sleep", ["sleep"], 0x1 /* 1 var */) = 0
    101 exit_group(0) = ?
    101 +++ exited with 0 +++
    100 <... read resumed>"", 128) = 0
    100 close(3) = 0
    100 exit_group(0) = ?
    100 +++ exited with 0 +++

    """

  expected = """
    Proven leaks: 1
      1 file opened in sh by openat: /dev/stdout
        #3 /dev/stdout, opened at line 9: 101 (sleep) exited at line 12 with it open as handle 3

    Possible leaks: none

    Pipes kept from ending: 1
      100 (sh) waited to read handle 3 (#1 pipe, read end) from line 8 to line 14.
        100 (sh) made it at line 2.
        Kept open by 101 (sleep), a child of 100 (sh) since line 3, as handle 3. It never wrote to it.
        That was the last copy, and it lasted until line 12 (exited).

    """

  expect_findings("--brief", trace, expected)
}

test "an end's holders are listed once, and a race with any of its files is told" with scenarios {
  trace = """
    1 pipe([3, 4]) = 0
    1 clone(flags=CLONE_FILES|CLONE_THREAD) = 2
    2 fork( <unfinished ...>
    1 open("/dev/fd/4", O_WRONLY) = 5
    2 <... fork resumed>) = 3
    1 close_range(4, 5, 0) = 0
    3 close(5) = 0
    3 open("/dev/fd/3", O_RDONLY) = 5
    1 read(3,  <unfinished ...>
    3 read(5,  <unfinished ...>
    """

  expected = """
        A fork raced with the other end, so its child may not have had a copy.
      3 waited to read handle 5 (#4 /dev/fd/3) from line 10 to the end of the trace.
        The cause is the same as for the last wait on #1.

    """

  with_tool(() => {
    expect run_command("", input: trace).stdout.ends_with(expected)
  })
}
