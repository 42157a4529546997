// The process that had the most handles at once.
import server/scenarios { run_command }
import ../main { expect_clean, with_tool }
import ./helpers { printed, refused, replay_of, thread_flags }
import ./kernel { Holding, Run, Step }
import ./runs { expected_holding, play_with_shortages, printed_holdings, whole }

// Describes the peak as `PID at LINE: COUNT`.
fn peak_of(trace: [Text]) -> Text? {
  replay = replay_of(trace, finds_peak: true)
  peak = try replay.peak()
  expect peak.holding.count == peak.holding.handles.size
  "{replay.processes[peak.process].pid} at {peak.holding.line}: {peak.holding.count}"
}

test "processes that gain a handle on one line tie, and the lowest id has the peak" {
  opens = `5 open("a", O_RDONLY) = 3`
  expect peak_of(["5 clone(flags=CLONE_FILES) = 2", opens]) == "2 at 2: 1"
  expect peak_of(["5 clone(flags=CLONE_FILES) = 7", opens]) == "5 at 2: 1"
  expect peak_of([opens, "5 fork() = 2"]) == "5 at 1: 1"
  expect peak_of([
    "5 clone({thread_flags}) = 6",
    "6 fork( <unfinished ...>",
    opens,
    "6 <... fork resumed>) = 2",
  ]) == "2 at 3: 1"
}

test "handles from before the trace count until the line that closes them" {
  expect peak_of(["1 close(3) = 0"]) is none
  expect peak_of(["1 getpid() = 1", "1 close(3) = 0", "1 close(4) = 0"]) == "1 at 1: 2"
  expect peak_of(["1 close(3) = 0", "1 close(4) = 0"]) == "1 at 1: 1"
  expect peak_of(["1 close(3) = 0", refused(2), "2 close(4) = 0"]) == "2 at 2: 1"
  expect peak_of(["1 close(3) = 0", `2 write(4, "a", 1) = 1`]) == "2 at 2: 1"
}

test "a thread with a table of its own adds only the handles that differ" {
  expect peak_of([
    `1 open("a", O_RDONLY) = 3`,
    "1 clone({thread_flags}) = 2",
    "2 unshare(CLONE_FILES) = 0",
    `2 open("b", O_RDONLY) = 4`,
    `1 open("c", O_RDONLY) = 4`,
    "2 exit(0) = ?",
    `1 open("d", O_RDONLY) = 5`,
  ]) == "1 at 5: 3"
}

test "a peak on an exec's line names the new program" with scenarios {
  trace = """
    1 execve("/bin/p", ["p"], NULL) = 0
    1 write(1, "a", 1) = 1

    """

  with_tool(() => {
    expect run_command("--peak", input: trace).stdout
      .contains("  1 (p) had 1 known handle at line 1.\n")
  })
}

test "the peak is the earliest of equals, and neither it nor ENFILE is a finding" with scenarios {
  trace = """
    100 execve("/bin/sh", ["sh"], 0x1 /* 1 var */) = 0
    100 openat(AT_FDCWD, "/in", O_RDONLY) = 3
    100 fork() = 101
    100 close(3) = 0
    101 execve("/bin/sort", ["sort"], 0x1 /* 1 var */) = 0
    101 openat(AT_FDCWD, "/tmp/run1", O_RDONLY) = 4
    101 openat(AT_FDCWD, "/tmp/run2", O_RDONLY) = 5
    101 dup2(4, 5) = 5
    101 openat(AT_FDCWD, "/tmp/run3", O_RDONLY) = -1 ENFILE (Too many open files in system)
    101 close_range(3, 5, 0) = 0
    101 exit_group(0) = ?
    100 openat(AT_FDCWD, "/x", O_RDONLY) = 3
    100 openat(AT_FDCWD, "/y", O_RDONLY) = 4
    100 openat(AT_FDCWD, "/z", O_RDONLY) = 5
    100 close_range(3, 5, 0) = 0
    100 exit_group(0) = ?

    """

  expected = """
    Proven leaks: none

    Possible leaks: none

    Pipes kept from ending: none

    Most handles at once: 3
      101 (sort) had 3 known handles at line 7.
        2 handles opened in sort by openat: /tmp/run*
          handle 4: #2 /tmp/run1, opened at line 6
          handle 5: #3 /tmp/run2, opened at line 7
        1 handle opened in sh by openat: /in
          handle 3: #1 /in, opened at line 2

    """

  expect_clean("--peak -b", trace, expected)
}

test "the peak is the most that the kernel gave any process" (
  run: Run,
  between: [Step; 6],
  unshares: Bool,
) {
  model = play_with_shortages(run, between, unshares)

  // The first process has its two handles from the first line, which no step printed.
  first = Holding { ..model.holdings[0], line: 1 }
  peak = ([first] + model.holdings).sorted_by(
    holding => (-holding.handles.size, holding.line, model.processes[holding.process].pid)
  )[0]

  title: List<Text> = ["Most handles at once: {peak.handles.size}"]
  report = printed(model.lines.map(whole), finds_peak: true)
  expect printed_holdings(report, "Most handles") == title + expected_holding(model, peak, ".")
  expect printed(model.lines.map(whole)) == report[..(report.find(title[0]) else 0) - 1]
}
