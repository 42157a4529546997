// These tests run the real main on a simulated machine.
import server/scenarios { CommandResult, run_command, start_command }

const shell_trace = """
  1 execve("/bin/sh", ["sh"], NULL) = 0
  1 openat(AT_FDCWD, "log", O_WRONLY) = 3
  1 openat(AT_FDCWD, "script", O_RDONLY|O_CLOEXEC) = 4
  1 fork() = 2
  1 close(4) = 0
  2 dup2(3, 1) = 1
  2 execve("/bin/cat", ["cat"], NULL) = 0
  2 close(0) = 0
  """

pub fn with_tool(scene: fn()) {
  scenarios.run(main, autostart: false, files: [("shell", shell_trace)], scene)
}

pub fn expect_findings(options: Str, trace: Str, report: Str) {
  with_tool(() => {
    expect run_command(options, input: trace) == CommandResult { exit_code: 1, stdout: report }
  })
}

pub fn expect_clean(options: Str, trace: Str, report: Str) {
  with_tool(() => {
    expect run_command(options, input: trace) == CommandResult { stdout: report }
  })
}

test "the table has each file's lifetime and last holder" with scenarios {
  table = """
    FILE  OPENED  BY      ENDED  LAST HOLDER  HANDLE  HOW             NAME
    #1    before  -       -      1 (sh)       0       still open      unknown
    #2    2       1 (sh)  -      1 (sh)       3       still open      log
                                 2 (cat)      1       still open
                                 2 (cat)      3       still open
    #3    3       1 (sh)  7      2 (sh)       4       closed on exec  script

    """

  with_tool(() => {
    expect run_command("shell").stdout.starts_with(table)
    expect run_command(each("", "-"), input: shell_trace) == run_command("shell")
  })
}

test "input that can't be read, or isn't a trace, is refused" with scenarios {
  with_tool(() => {
    expect run_command("x")
      == CommandResult { exit_code: 2, stderr: "who-left-it-open: \"x\": no such file or folder\n" }
    expect run_command("", input: each("", "hello\n")) == CommandResult {
      exit_code: 2,
      stderr: "who-left-it-open: the input has no strace lines about handles or processes\n",
    }

    expect run_command("--help").stdout.contains("usage")
  })
}

test "a name in the trace can't drive the terminal" with scenarios {
  with_tool(() => {
    report = run_command("", input: "open(\"a\u{1b}[2J\", O_RDONLY) = 3\n").stdout
    expect report.contains("a\u{fffd}[2J") and not report.contains("\u{1b}")
  })
}

test "a reader that goes away ends the tool with 141" with scenarios {
  with_tool(() => {
    process = start_command("shell")
    process.close_output()
    expect process.wait_for_exit(1m) == 141
  })
}

test "with --threads, the ids of an attached process share one table" with scenarios {
  trace = "1 open(\"a\", O_RDONLY) = 3\n2 close(3) = 0\n"
  with_tool(() => {
    apart = run_command("", input: trace)
    expect apart.exit_code == 1 and apart.stdout.contains("Warnings\n  No fork explains id 2.")
    together = run_command("--threads", input: trace)
    expect together.exit_code == 0 and together.stdout.contains("closed  a\n")
  })
}

test "with --threads, a process lasts until it exits as a whole or is killed" with scenarios {
  start = "1 open(\"a\", O_RDONLY) = 3\n1 exit(0) = ?\n1 +++ exited with 0 +++\n"
  (ending, fate) = each(
    ("2 exit_group(0) = ?\n3 +++ exited with 0 +++\n", "exited at line 4"),
    ("2 +++ killed by SIGINT +++\n3 +++ killed by SIGINT +++\n", "was killed at line 4"),
  )

  with_tool(() => {
    report = run_command("--threads", input: start + ending).stdout
    expect report.contains(fate) and not report.contains("Warnings")
  })
}

const leaky_trace = """
  1 execve("/bin/server", ["server"], NULL) = 0
  1 open("config", O_RDONLY) = 3
   > /bin/server(load+0x17) [0x13c0]
  1 open("job-1", O_RDONLY) = 4
  1 open("job-2", O_RDONLY) = 5
  1 open("job-3", O_RDONLY) = 6
  1 open("job-4", O_RDONLY) = 7
  1 write(9, "a", 1) = 1
  1 exit_group(0) = ?
  """

test "leaks are listed by where they were opened, with the largest group first" with scenarios {
  expected = """
    Proven leaks: 5
      4 files opened in server by open: job-*
        #3 job-1, opened at line 4: 1 (server) exited at line 9 with it open as handle 4
        #4 job-2, opened at line 5: 1 (server) exited at line 9 with it open as handle 5
        #5 job-3, opened at line 6: 1 (server) exited at line 9 with it open as handle 6
        and 1 more
      1 file opened in server by open: config
          at /bin/server(load+0x17) [0x13c0]
        #2 config, opened at line 2: 1 (server) exited at line 9 with it open as handle 3

    Possible leaks: 1
      1 file opened before the trace began
        #1 unknown: 1 (server) exited at line 9 with it open as handle 9

    """

  with_tool(() => {
    brief = run_command("--brief", input: leaky_trace)
    expect brief.exit_code == 1 and brief.stdout.starts_with(expected)
    expect run_command("", input: leaky_trace).stdout.contains("#6 job-4, opened at line 7")
    expect run_command("shell").stdout.contains(
      "#2 log, opened at line 2: still open in 1 (sh) as handle 3, 2 (cat) as handle 1, 2 (cat) as"
    )
  })
}

test "a trace with nothing to report exits with 0" with scenarios {
  trace = "execve(\"p\", [], NULL) = 0\nopen(\"a\", O_RDONLY) = 3\nclose(3) = 0\n"
  expected = "Proven leaks: none\n\nPossible leaks: none\n\nPipes kept from ending: none\n"
  expect_clean("-b", trace, expected)
}

test "without -f nothing is proven, even if a line names the process" with scenarios {
  trace = """
    open("a", O_RDONLY) = 3
    clone(flags=CLONE_FILES|CLONE_THREAD) = 8
    exit_group(0) = ?
    """

  with_tool(() => {
    first_line = each("", "strace: Process 7 attached\n", "7 files to copy\n")
    start = each("", "execve(\"p\", [], NULL) = 0\n")
    report = run_command("--brief", input: first_line + start + trace).stdout
    expect report.starts_with("Proven leaks: none\n\nPossible leaks: 1\n")
    expect report.ends_with("  Children and threads weren't traced. Use strace -f.\n")
  })
}

test "a trace from strace -p without -f proves no leak" with scenarios {
  trace = """
    restart_syscall(<... resuming interrupted read ...>) = 0
    openat(AT_FDCWD, "/etc/passwd", O_RDONLY) = 3
    futex(0x7f23ec3f6990, FUTEX_WAIT_BITSET|FUTEX_CLOCK_REALTIME, 5372, NULL, FUTEX_BITSET_MATCH_ANY) = 0
    exit_group(0)                           = ?
    +++ exited with 0 +++

    """

  expected = """
    Proven leaks: none

    Possible leaks: 1
      1 file opened by openat: /etc/passwd
        #1 /etc/passwd, opened at line 2: first exited at line 4 with it open as handle 3, unless its close is missing

    Pipes kept from ending: none

    Warnings
      The process may have threads that weren't traced. Use strace -f -o FILE.

    """

  expect_findings("--brief", trace, expected)
}

test "four or more names in one folder are one group" with scenarios {
  trace = """
    100 execve("/bin/p", ["p"], 0x1 /* 1 var */) = 0
    100 fork() = 101
    101 openat(AT_FDCWD, "/etc/a", O_RDONLY) = 3
    101 openat(AT_FDCWD, "/etc/b", O_RDONLY) = 4
    101 openat(AT_FDCWD, "/etc/c", O_RDONLY) = 5
    101 openat(AT_FDCWD, "/job1/in", O_RDONLY) = 6
    101 openat(AT_FDCWD, "/job2/in", O_RDONLY) = 7
    101 openat(AT_FDCWD, "/job2/out", O_RDONLY) = 8
    101 openat(AT_FDCWD, "/job2/err", O_RDONLY) = 9
    101 openat(AT_FDCWD, "/job30/key", O_RDONLY) = 10
    101 openat(AT_FDCWD, "/job2/sub/x", O_RDONLY) = 11
    101 exit_group(0) = ?
    100 openat(AT_FDCWD, "/etc/d", O_RDONLY) = 3

    """

  expected = """
    Proven leaks: 9
      5 files opened in p by openat: /job*/*
        #4 /job1/in, opened at line 6: 101 (p) exited at line 12 with it open as handle 6
        #5 /job2/in, opened at line 7: 101 (p) exited at line 12 with it open as handle 7
        #6 /job2/out, opened at line 8: 101 (p) exited at line 12 with it open as handle 8
        and 2 more
      1 file opened in p by openat: /etc/a
        #1 /etc/a, opened at line 3: 101 (p) exited at line 12 with it open as handle 3
      1 file opened in p by openat: /etc/b
        #2 /etc/b, opened at line 4: 101 (p) exited at line 12 with it open as handle 4
      1 file opened in p by openat: /etc/c
        #3 /etc/c, opened at line 5: 101 (p) exited at line 12 with it open as handle 5
      1 file opened in p by openat: /job2/sub/x
        #9 /job2/sub/x, opened at line 11: 101 (p) exited at line 12 with it open as handle 11

    Possible leaks: 1
      1 file opened in p by openat: /etc/d
        #10 /etc/d, opened at line 13: still open in 100 (p) as handle 3

    Pipes kept from ending: none

    """

  expect_findings("-b", trace, expected)
}

test "handles are grouped by their stacks, as leaks are" with scenarios {
  trace = """
    100 execve("/bin/p", ["p"], 0x1 /* 1 var */) = 0
    100 openat(AT_FDCWD, "/d/a", O_RDONLY) = 3
     > /lib/libc.so.6(open64+0x51) [0xf7a81]
     > /bin/p(load+0x1d) [0x1100]
    100 openat(AT_FDCWD, "/e/b", O_RDONLY) = 4
     > /lib/libc.so.6(open64+0x51) [0xf7a81]
     > /bin/p(load+0x1d) [0x1100]
    100 pipe2(0x7ffc, 0) = -1 EMFILE (Too many open files)
     > /lib/libc.so.6(open64+0x51) [0xf7a81]
     > /bin/p(run+0x1d) [0x1300]
    100 openat(AT_FDCWD, "/d/c", O_RDONLY) = 5
     > /lib/libc.so.6(open64+0x51) [0xf7a81]
     > /bin/p(save+0x1d) [0x1200]
    100 exit_group(1) = ?

    """

  expected = """
    Proven leaks: 3
      2 files opened in p by openat
          at /lib/libc.so.6(open64+0x51) [0xf7a81]
          at /bin/p(load+0x1d) [0x1100]
        #1 /d/a, opened at line 2: 100 (p) exited at line 14 with it open as handle 3
        #2 /e/b, opened at line 5: 100 (p) exited at line 14 with it open as handle 4
      1 file opened in p by openat: /d/c
          at /lib/libc.so.6(open64+0x51) [0xf7a81]
          at /bin/p(save+0x1d) [0x1200]
        #3 /d/c, opened at line 11: 100 (p) exited at line 14 with it open as handle 5

    Possible leaks: none

    Pipes kept from ending: none

    Out of handles: 1
      100 (p) had 2 known handles at line 8, when pipe2 failed.
        2 handles opened in p by openat
            at /lib/libc.so.6(open64+0x51) [0xf7a81]
            at /bin/p(load+0x1d) [0x1100]
          handle 3: #1 /d/a, opened at line 2
          handle 4: #2 /e/b, opened at line 5

    Most handles at once: 3
      100 (p) had 3 known handles at line 11.
        2 handles opened in p by openat
            at /lib/libc.so.6(open64+0x51) [0xf7a81]
            at /bin/p(load+0x1d) [0x1100]
          handle 3: #1 /d/a, opened at line 2
          handle 4: #2 /e/b, opened at line 5
        1 handle opened in p by openat: /d/c
            at /lib/libc.so.6(open64+0x51) [0xf7a81]
            at /bin/p(save+0x1d) [0x1200]
          handle 5: #3 /d/c, opened at line 11

    """

  expect_findings("--peak -b", trace, expected)
}

test "a process is dead once a wait shows that it was killed, and a stopped one lives on"
    with scenarios {
  trace = """
    100 execve("/bin/sh", ["sh"], 0x1 /* 1 var */) = 0
    100 pipe2([3, 4], 0) = 0
    100 fork() = 101
    100 close(4) = 0
    101 close(3) = 0
    101 fork() = 102
    101 fork() = 103
    101 fork() = 104
    102 openat(AT_FDCWD, "/log", O_RDONLY) = 3
    101 kill(102, SIGTERM) = 0
    101 wait4(-1, [\{WIFSIGNALED(s) && WTERMSIG(s) == SIGTERM}], 0, NULL) = 102
    101 waitid(P_PID, 103, \{si_signo=SIGCHLD, si_code=CLD_KILLED, si_pid=103, si_uid=0, si_status=SIGKILL, si_utime=0, si_stime=0}, WEXITED, NULL) = 0
    101 wait4(-1, [\{WIFSTOPPED(s) && WSTOPSIG(s) == SIGSTOP}], WSTOPPED, NULL) = 104
    101 close(4) = 0
    100 read(3,  <unfinished ...>

    """

  expected = """
    FILE  OPENED  BY        ENDED  LAST HOLDER  HANDLE  HOW         NAME
    #1    2       100 (sh)  -      100 (sh)     3       still open  pipe, read end
    #2    2       100 (sh)  -      104 (sh)     4       still open  pipe, write end
    #3    9       102 (sh)  11     102 (sh)     3       killed      /log

    Proven leaks: none

    Possible leaks: 3
      1 file opened in sh by pipe2: pipe, read end
        #1 pipe, read end, opened at line 2: still open in 100 (sh) as handle 3
      1 file opened in sh by pipe2: pipe, write end
        #2 pipe, write end, opened at line 2: still open in 104 (sh) as handle 4
      1 file opened in sh by openat: /log
        #3 /log, opened at line 9: 102 (sh) was killed at line 11 with it open as handle 3

    Pipes kept from ending: 1
      100 (sh) waited to read handle 3 (#1 pipe, read end) from line 15 to the end of the trace.
        100 (sh) made it at line 2.
        Kept open by 104 (sh), a child of 101 (sh) since line 8, as handle 4. It never wrote to it.

    """

  expect_findings("", trace, expected)
}
