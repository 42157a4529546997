// What a process had when it ran out of handles.
import server/scenarios
import ../main { expect_findings }
import ../replay { Strangers }
import ./helpers { opens, printed, refused, replay_of, section, thread_flags }
import ./kernel { Run, Small, Step }
import ./runs {
  Damage, damaged, expected_holding, overlapped, play_with_shortages, printed_holdings, whole,
}

// Describes each process that ran out, as `PID, TIMES, at LINE: NUMBER=NAME …`.
fn ran_out(trace: [Text], strangers_are: Strangers = :processes) -> List<Text> {
  replay = replay_of(trace, strangers_are)
  replay.shortages().map(((process, shortage)) => {
    holding = shortage.holding
    expect holding.count == holding.handles.size
    handles = holding.handles.map(handle => " {handle.number}={replay.files[handle.file].name}")
    "{replay.processes[process].pid}, {shortage.times}, at {holding.line}:{handles.sorted().join("")}"
  })
}

test "a process that runs out before it acts already has its handles from before the trace" {
  expect ran_out([refused(1)]) == ["1, 1, at 1:"]
  expect ran_out([refused(2), refused(1), refused(2), "1 close(3<a>) = 0", "2 close(4<b>) = 0"])
    == ["2, 2, at 1: 4=b", "1, 1, at 2: 3=a"]
  expect ran_out([refused(1), "1 dup(3<a>) = 4", refused(1)]) == ["1, 2, at 3: 3=a 4=a"]
}

test "with --threads, a new id's failure is the first process's" {
  expect ran_out([refused(2), refused(3)], :threads) == ["2, 2, at 1:"]
  expect ran_out([refused(2), refused(3), "1 close(3<a>) = 0", refused(4)], :threads)
    == ["1, 3, at 1: 3=a"]
}

test "the child of a fork that never returned runs out with what it inherited" {
  expect ran_out([opens, "1 vfork( <unfinished ...>", refused(2), each("", "2 close(3) = 0")])
    == ["2, 1, at 3: 3=a"]
  expect ran_out([opens, "1 clone({thread_flags} <unfinished ...>", refused(2)])
    == ["1, 1, at 3: 3=a"]
}

test "a failure counts if its call began before the trace, or returns after its process's exit" {
  returns = "2 <... accept resumed>NULL, NULL) = -1 EMFILE (Too many open files)"
  expect ran_out([returns, "2 close(3<a>) = 0"]) == ["2, 1, at 1: 3=a"]
  expect ran_out([
    `1 open("a", O_RDONLY) = 3`,
    "1 clone({thread_flags}) = 2",
    "2 accept(3,  <unfinished ...>",
    "1 exit_group(0) = ?",
    returns,
  ]) == ["1, 1, at 5:"]
}

test "two processes that have had one id run out separately" {
  expect ran_out([
    "1 fork() = 2",
    refused(2),
    "2 exit_group(1) = ?",
    `1 open("a", O_RDONLY) = 3`,
    "1 fork() = 2",
    refused(2),
  ]) == ["2, 1, at 2:", "2, 1, at 6: 3=a"]
}

test "a process that ran out is shown with what it had then, though it closed it all"
    with scenarios {
  trace = """
    100 execve("/bin/merge", ["merge"], 0x1 /* 1 var */) = 0
    100 openat(AT_FDCWD, "merge.conf", O_RDONLY) = 3
    100 openat(AT_FDCWD, "data/oslo.csv", O_RDONLY) = 4
    100 openat(AT_FDCWD, "data/lima.csv", O_RDONLY) = 5
    100 openat(AT_FDCWD, "data/bern.csv", O_RDONLY) = 6
    100 openat(AT_FDCWD, "data/cork.csv", O_RDONLY) = 7
    100 openat(AT_FDCWD, "data/pisa.csv", O_RDONLY) = -1 EMFILE (Too many open files)
    100 close(7) = 0
    100 close(6) = 0
    100 close(5) = 0
    100 close(4) = 0
    100 close(3) = 0
    100 exit_group(1) = ?
    100 +++ exited with 1 +++

    """

  expected = """
    FILE  OPENED  BY           ENDED  LAST HOLDER  HANDLE  HOW     NAME
    #1    2       100 (merge)  12     100 (merge)  3       closed  merge.conf
    #2    3       100 (merge)  11     100 (merge)  4       closed  data/oslo.csv
    #3    4       100 (merge)  10     100 (merge)  5       closed  data/lima.csv
    #4    5       100 (merge)  9      100 (merge)  6       closed  data/bern.csv
    #5    6       100 (merge)  8      100 (merge)  7       closed  data/cork.csv

    Proven leaks: none

    Possible leaks: none

    Pipes kept from ending: none

    Out of handles: 1
      100 (merge) had 5 known handles at line 7, when openat failed.
        4 handles opened in merge by openat: data/*
          handle 4: #2 data/oslo.csv, opened at line 3
          handle 5: #3 data/lima.csv, opened at line 4
          handle 6: #4 data/bern.csv, opened at line 5
          handle 7: #5 data/cork.csv, opened at line 6
        1 handle opened in merge by openat: merge.conf
          handle 3: #1 merge.conf, opened at line 2

    """

  expect_findings("", trace, expected)
}

test "of several failures in any thread, the first with the most handles is shown" with scenarios {
  trace = """
    100 execve("/bin/srv", ["srv"], 0x1 /* 1 var */) = 0
    100 socket(AF_INET, SOCK_STREAM, IPPROTO_IP) = 3
    100 clone(child_stack=0x7f, flags=CLONE_VM|CLONE_FS|CLONE_FILES|CLONE_SIGHAND|CLONE_THREAD) = 101
    101 accept4(3, NULL, NULL, SOCK_CLOEXEC) = 4
    101 accept4(3, NULL, NULL, SOCK_CLOEXEC) = 5
    101 accept4(3, NULL, NULL, SOCK_CLOEXEC) = 6
    100 pipe2(0x7ffc, 0) = -1 EMFILE (Too many open files)
    101 accept4(3,  <unfinished ...>
    100 close(4) = 0
    100 openat(AT_FDCWD, "/log", O_WRONLY) = 4
    101 <... accept4 resumed>NULL, NULL, SOCK_CLOEXEC) = 7
    100 close(4) = 0
    101 accept4(3,  <unfinished ...>
    101 <... accept4 resumed>NULL, NULL, SOCK_CLOEXEC) = 4
    101 accept4(3,  <unfinished ...>
    100 getpid() = 100
    101 <... accept4 resumed>NULL, NULL, SOCK_CLOEXEC) = -1 EMFILE (Too many open files)
    100 close(5) = 0
    100 openat(AT_FDCWD, "/log", O_WRONLY) = 5
    101 accept4(3, NULL, NULL, SOCK_CLOEXEC) = -1 EMFILE (Too many open files)
    100 close_range(3, 4294967295, 0) = 0
    100 exit_group(0) = ?

    """

  expected = """
    Proven leaks: none

    Possible leaks: none

    Pipes kept from ending: none

    Out of handles: 1
      100 (srv) had 5 known handles at line 17, when accept4 failed. It ran out 3 times.
        4 handles opened in srv by accept4
          handle 4: #7 accept4, opened at line 14
          handle 5: #3 accept4, opened at line 5
          handle 6: #4 accept4, opened at line 6
          and 1 more
        1 handle opened in srv by socket: AF_INET socket
          handle 3: #1 AF_INET socket, opened at line 2

    """

  expect_findings("--brief", trace, expected)
}

test "each process that ran out is listed, with its inherited handles and those used later"
    with scenarios {
  trace = """
    100 execve("/bin/make", ["make"], 0x1 /* 1 var */) = 0
    100 openat(AT_FDCWD, "/build.log", O_WRONLY) = 3
    100 openat(AT_FDCWD, "/Makefile", O_RDONLY|O_CLOEXEC) = 4
    100 dup(3) = 5
    100 fork() = 101
    101 execve("/bin/cc", ["cc"], 0x1 /* 1 var */) = 0
    101 openat(AT_FDCWD, "/a.c", O_RDONLY) = 4
    101 openat(AT_FDCWD, "/a.h", O_RDONLY) = -1 EMFILE (Too many open files)
    101 write(2, "no\\n", 3) = 3
    101 close(4) = 0
    101 exit_group(1) = ?
    101 +++ exited with 1 +++
    100 dup(3) = -1 EMFILE (Too many open files)
    100 close(3) = 0
    100 close(4) = 0
    100 close(5) = 0
    100 exit_group(2) = ?

    """

  expected = """
    FILE  OPENED  BY          ENDED  LAST HOLDER  HANDLE  HOW     NAME
    #1    before  -           17     100 (make)   2       exited  unknown
    #2    2       100 (make)  16     100 (make)   5       closed  /build.log
    #3    3       100 (make)  15     100 (make)   4       closed  /Makefile
    #4    7       101 (cc)    10     101 (cc)     4       closed  /a.c

    Proven leaks: none

    Possible leaks: none

    Pipes kept from ending: none

    Out of handles: 2
      101 (cc) had 4 known handles at line 8, when openat failed.
        2 handles opened in make by openat: /build.log
          handle 3: #2 /build.log, opened at line 2
          handle 5: #2 /build.log, opened at line 2
        1 handle opened before the trace began
          handle 2: #1 unknown
        1 handle opened in cc by openat: /a.c
          handle 4: #4 /a.c, opened at line 7
      100 (make) had 4 known handles at line 13, when dup failed.
        2 handles opened in make by openat: /build.log
          handle 3: #2 /build.log, opened at line 2
          handle 5: #2 /build.log, opened at line 2
        1 handle opened before the trace began
          handle 2: #1 unknown
        1 handle opened in make by openat: /Makefile
          handle 4: #3 /Makefile, opened at line 3

    """

  expect_findings("", trace, expected)
}

test "a trace with nothing but failures is a finding, and has no peak" with scenarios {
  trace = """
    accept4(3, NULL, NULL, 0) = -1 EMFILE (Too many open files)
    accept4(3, NULL, NULL, 0) = -1 EMFILE (Too many open files)

    """

  expected = """
    Proven leaks: none

    Possible leaks: none

    Pipes kept from ending: none

    Out of handles: 1
      first had 0 known handles at line 1, when accept4 failed. It ran out 2 times.

    Most handles at once: none

    Warnings
      The process may have threads that weren't traced. Use strace -f -o FILE.

    """

  expect_findings("--peak -b", trace, expected)
}

test "whoever ran out is listed with just what the kernel gave it" (
  run: Run,
  between: [Step; 6],
  unshares: Bool,
) {
  model = play_with_shortages(run, between, unshares)
  by_process =
    model.holdings.filter(holding => holding.ran_out).group_by(holding => holding.process)
  var expected: List<Text> = ["Out of handles: {by_process.size}"]
  for _, failures in by_process {
    most = failures.sorted_by(failure => -failure.handles.size)[0]
    again = if failures.size > 1 { " It ran out {failures.size} times." } else { "" }
    expected.append(expected_holding(model, most, ", when eventfd failed.{again}"))
  }

  expect printed_holdings(printed(model.lines.map(whole)), "Out of handles") == expected
}

// Returns the report without the section on running out, and whether it had one.
fn other_sections(lines: [Text], strangers_are: Strangers) -> (List<Text>, Bool) {
  report = printed(lines, strangers_are: strangers_are)
  title = "Out of handles"
  start = report.find_where(line => line.starts_with(title)) else return (report, false)
  (report[..start - 1] + report[start + section(report, title).size..], true)
}

test "running out changes no other part of the report, whoever does it and whenever" (
  run: Run,
  damages: List<Damage>,
  failures: [(u8, Small); 4],
  is_split: Bool,
  strangers_are: Strangers,
) {
  model = run.play()
  var lines = if is_split { overlapped(model.lines) } else { model.lines.map(whole) }
  for damage in damages { lines = damaged(lines, damage) }
  for (at, id) in failures {
    lines.insert(at % (lines.size + 1), "{100 + id} dup(3) = -1 EMFILE (Too many open files)")
  }

  (rest, has_run_out) = other_sections(lines, strangers_are)
  expect has_run_out
  expect other_sections(lines.map(line => line.replace("EMFILE", "ENFILE")), strangers_are)
    == (rest, false)
}
