// Tests of the command line, and the helpers that run the real main on a simulated machine. The
// tests of what it reports are in tests/, with a file for each subject.
import server/scenarios { CommandResult, run_command, start_command }

pub const shell_trace = """
  1 execve("/bin/sh", ["sh"], NULL) = 0
  1 openat(AT_FDCWD, "log", O_WRONLY) = 3
  1 openat(AT_FDCWD, "script", O_RDONLY|O_CLOEXEC) = 4
  1 fork() = 2
  1 close(4) = 0
  2 dup2(3, 1) = 1
  2 execve("/bin/cat", ["cat"], NULL) = 0
  2 close(0) = 0
  """

pub fn with_tool(scene: fn()) {
  scenarios.run(main, autostart: false, files: [("shell", shell_trace)], scene)
}

pub fn expect_findings(options: Str, trace: Str, report: Str) {
  with_tool(() => {
    expect run_command(options, input: trace) == CommandResult { exit_code: 1, stdout: report }
  })
}

pub fn expect_clean(options: Str, trace: Str, report: Str) {
  with_tool(() => {
    expect run_command(options, input: trace) == CommandResult { stdout: report }
  })
}

test "input that can't be read, or isn't a trace, is refused" with scenarios {
  with_tool(() => {
    expect run_command("x")
      == CommandResult { exit_code: 2, stderr: "who-left-it-open: \"x\": no such file or folder\n" }
    input =
      each("", "hello\n", "1 wait4(-1, NULL, 0, NULL) = 2\n", "write(1, 0, 1) = -1 EAGAIN (a)\n")
    expect run_command("", input: input) == CommandResult {
      exit_code: 2,
      stderr: "who-left-it-open: the input has no strace lines about handles or processes\n",
    }

    expect run_command("--help").stdout.contains("usage")
  })
}

test "a name in the trace can't drive the terminal" with scenarios {
  with_tool(() => {
    report = run_command("", input: "open(\"a\u{1b}[2J\", O_RDONLY) = 3\n").stdout
    expect report.contains("a\u{fffd}[2J") and not report.contains("\u{1b}")
  })
}

test "a reader that goes away ends the tool with 141" with scenarios {
  with_tool(() => {
    process = start_command("shell")
    process.close_output()
    expect process.wait_for_exit(1m) == 141
  })
}

test "a trace with nothing to report exits with 0" with scenarios {
  trace = "execve(\"p\", [], NULL) = 0\nopen(\"a\", O_RDONLY) = 3\nclose(3) = 0\n"
  expected = "Proven leaks: none\n\nPossible leaks: none\n\nPipes kept from ending: none\n"
  expect_clean("-b", trace, expected)
}
