// Tests of the command line, and the helpers that run the real main on a simulated machine. The
// tests of what it reports are in tests/, with a file for each subject.
import server/scenarios { CommandResult, run_command, start_command }

pub const shell_trace = """
  1 execve("/bin/sh", ["sh"], NULL) = 0
  1 openat(AT_FDCWD, "log", O_WRONLY) = 3
  1 openat(AT_FDCWD, "script", O_RDONLY|O_CLOEXEC) = 4
  1 fork() = 2
  1 close(4) = 0
  2 dup2(3, 1) = 1
  2 execve("/bin/cat", ["cat"], NULL) = 0
  2 close(0) = 0
  """

pub fn with_tool(scene: fn()) {
  scenarios.run(main, autostart: false, files: [("shell", shell_trace)], scene)
}

pub fn expect_findings(options: Str, trace: Str, report: Str) {
  with_tool(() => {
    expect run_command(options, input: trace) == CommandResult { exit_code: 1, stdout: report }
  })
}

pub fn expect_clean(options: Str, trace: Str, report: Str) {
  with_tool(() => {
    expect run_command(options, input: trace) == CommandResult { stdout: report }
  })
}

test "README.md's example runs as it's shown" with scenarios {
  trace = """
    100 execve("/bin/sh", ["sh"], NULL) = 0
    100 openat(AT_FDCWD, "/etc/passwd", O_RDONLY) = 3
    100 pipe2([4, 5], 0) = 0
    100 fork() = 101
    100 close(5) = 0
    101 close(4) = 0
    101 execve("/bin/sleep", ["sleep", "1"], NULL) = 0
    100 read(4,  <unfinished ...>
    101 exit_group(0) = ?
    100 <... read resumed>"", 128) = 0
    100 close(4) = 0
    100 exit_group(0) = ?

    """

  expected = """
    FILE  OPENED  BY        ENDED  LAST HOLDER  HANDLE  HOW     NAME
    #1    2       100 (sh)  12     100 (sh)     3       exited  /etc/passwd
    #2    3       100 (sh)  11     100 (sh)     4       closed  pipe, read end
    #3    3       100 (sh)  9      101 (sleep)  5       exited  pipe, write end

    Proven leaks: 2
      1 file opened in sh by openat: /etc/passwd
        #1 /etc/passwd, opened at line 2: 100 (sh) exited at line 12 with it open as handle 3
      1 file opened in sh by pipe2: pipe, write end
        #3 pipe, write end, opened at line 3: 101 (sleep) exited at line 9 with it open as handle 5

    Possible leaks: none

    Pipes kept from ending: 1
      100 (sh) waited to read handle 4 (#2 pipe, read end) from line 8 to line 10.
        100 (sh) made it at line 3.
        Kept open by 101 (sleep), a child of 100 (sh) since line 4, as handle 5. It never wrote to it.
        That was the last copy, and it lasted until line 9 (exited).

    """

  expect_findings("", trace, expected)
}

test "input that can't be read, or isn't a trace, is refused" with scenarios {
  with_tool(() => {
    expect run_command("x")
      == CommandResult { exit_code: 2, stderr: "who-left-it-open: \"x\": no such file or folder\n" }
    input =
      each("", "hello\n", "1 wait4(-1, NULL, 0, NULL) = 2\n", "write(1, 0, 1) = -1 EAGAIN (a)\n")
    expect run_command("", input: input) == CommandResult {
      exit_code: 2,
      stderr: "who-left-it-open: the input has no strace lines about handles or processes\n",
    }

    expect run_command("--help").stdout.contains("usage")
  })
}

test "a name in the trace can't drive the terminal" with scenarios {
  with_tool(() => {
    report = run_command("", input: "open(\"a\u{1b}[2J\", O_RDONLY) = 3\n").stdout
    expect report.contains("a\u{fffd}[2J") and not report.contains("\u{1b}")
  })
}

test "a reader that goes away ends the tool with 141" with scenarios {
  with_tool(() => {
    process = start_command("shell")
    process.close_output()
    expect process.wait_for_exit(1m) == 141
  })
}

test "a trace with nothing to report exits with 0" with scenarios {
  trace = "execve(\"p\", [], NULL) = 0\nopen(\"a\", O_RDONLY) = 3\nclose(3) = 0\n"
  expected = "Proven leaks: none\n\nPossible leaks: none\n\nPipes kept from ending: none\n"
  expect_clean("-b", trace, expected)
}
