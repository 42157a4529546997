// Whose line it is, and which process an id belongs to.
import server/scenarios { run_command }
import ../gaps { Gaps }
import ../main { expect_findings, with_tool }
import ./helpers { endings, reaps, replay_of, report_on, thread_flags }
import ./kernel { Run, Small, Step }
import ./runs { overlapped, whole }

test "a trace from standard error names its processes only while there are several" {
  notice = each("strace: Process 2 attached", "")
  expect endings([
    `open("a", O_RDONLY) = 3`,
    `open("b", O_RDONLY) = 4`,
    if notice.is_empty() { "" } else { "vfork({notice}" },
    if notice.is_empty() { "vfork( <unfinished ...>" } else { " <unfinished ...>" },
    "[pid     2] close(3) = 0",
    "[pid     1] <... vfork resumed>) = 2",
    "[pid     1] close(3) = 0",
    "[pid     1] exit_group(0) = ?",
    each("[pid     1] +++ exited with 0 +++", ""),
    "close(4) = 0",
  ]) == ["a: closed by 1 at 7", "b: closed by 2 at 10"]
}

test "a grandchild that speaks before its fork returns isn't taken for the first process" {
  expect endings([
    `open("a", O_RDONLY) = 3`,
    "fork() = 2",
    "[pid     2] vfork( <unfinished ...>",
    "[pid     3] close(3) = 0",
    "[pid     2] <... vfork resumed>) = 3",
    "[pid     2] close(3) = 0",
    "[pid     1] close(3) = 0",
  ]) == ["a: closed by 1 at 7"]
}

test "nor is a child with a reused id, or one whose fork never returns" {
  (first, second) = each(
    ("[pid 2] +++ exited with 0 +++", "fork() = 2"),
    ("[pid 2] vfork( <unfinished ...>", "[pid 3] getpid() = 3"),
  )

  again = if second.ends_with("2") { "[pid 2] getpid() = 2" } else { "" }
  replay = replay_of(["fork() = 2", first, second, again, "[pid 1] close(0) = 0"])
  expect replay.processes[0].pid == 1 and replay.gaps == Gaps {}
}

test "with -qqq, a thread's exec is still rejoined under the id of its process" {
  expect endings([
    `1 open("a", O_CLOEXEC) = 3`,
    "1 clone({thread_flags}) = 2",
    `2 execve("x", [], NULL ` + each("<unfinished ...>", "<pid changed to 1 ...>"),
    "1 <... execve resumed>) = 0",
  ]) == ["a: exec by 1 at 4"]
}

test "the first process goes on after its child, and may never be named" {
  expect endings([
    `open("a", O_RDONLY) = 3`,
    "fork() = 2",
    "[pid     2] +++ exited with 0 +++",
    "close(3) = 0",
  ]) == ["a: closed by 0 at 4"]
}

test "an id belongs to the latest fork that gave it out, whichever returns last" {
  (first, second, expected) = each(
    (copy "flags=SIGCHLD", copy thread_flags, "a: killed by 5 at 9"),
    (copy thread_flags, copy "flags=SIGCHLD", "a: open"),
  )

  expect endings([
    "1 fork() = 2",
    "1 fork() = 5",
    "2 clone({first} <unfinished ...>",
    "3 exit(0) = ?",
    "3 +++ exited with 0 +++",
    "5 clone({second}) = 3",
    `3 open("a", O_RDONLY) = 3`,
    "2 <... clone resumed>) = 3",
    "1 {reaps(if expected == "a: open" { 2 } else { 5 })}",
  ]) == [expected]
}

test "with -qqq, a thread's exec is rejoined even if an earlier fork of its id returns late" {
  expect replay_of([
    "1 fork() = 2",
    "1 fork( <unfinished ...>",
    "3 exit_group(0) = ?",
    "2 clone({thread_flags}) = 3",
    "1 <... fork resumed>) = 3",
    `3 execve("x", [], NULL <unfinished ...>`,
    "2 <... execve resumed>) = 0",
  ]).gaps == Gaps {}
}

// Rewrites a trace as -qqq prints it on standard error, where the first lines have no id.
fn quietly(lines: [Text]) -> List<Text> {
  var found = List<Text>(), has_company = false
  for line in lines {
    (id, some(rest)) = line.cut(' ') else panic("every line has an id")
    label = if has_company { "[pid {id}] " } else { copy "" }
    found.push(if rest.starts_with("+++ superseded") { "" } else { label + rest })
    if rest.starts_with("clone(") { has_company = true }
  }

  found
}

test "the quietest trace gives the same lifetimes as the fullest" (run: Run, is_split: Bool) {
  // The first process says nothing while it has children and grandchildren.
  model = run.play(first: List.filled(2, Step { thread: 0, call: :fork }))
  var lines = model.lines.map(whole)
  if is_split {
    lines.truncate(2)
    lines.append(overlapped(model.lines[2..]))
  }

  (quiet, full) = (report_on(quietly(lines)), report_on(lines))
  expect quiet.warnings.is_empty()
  expect quiet.replay.ledger.files == full.replay.ledger.files
}

test "a stranger is the child of a fork that never returned" {
  expect endings([`1 open("a", O_RDONLY) = 3`, "1 vfork( <unfinished ...>", "2 close(3) = 0"])
    == ["a: open"]
}

test "with --threads, the ids of an attached process share one table" with scenarios {
  trace = "1 open(\"a\", O_RDONLY) = 3\n2 close(3) = 0\n"
  with_tool(() => {
    apart = run_command("", input: trace)
    expect apart.exit_code == 1 and apart.stdout.contains("Warnings\n  No fork explains id 2.")
    together = run_command("--threads", input: trace)
    expect together.exit_code == 0 and together.stdout.contains("closed  a\n")
  })
}

test "with --threads, a process lasts until it exits as a whole or is killed" with scenarios {
  start = "1 open(\"a\", O_RDONLY) = 3\n1 exit(0) = ?\n1 +++ exited with 0 +++\n"
  (ending, fate) = each(
    ("2 exit_group(0) = ?\n3 +++ exited with 0 +++\n", "exited at line 4"),
    ("2 +++ killed by SIGINT +++\n3 +++ killed by SIGINT +++\n", "was killed at line 4"),
  )

  with_tool(() => {
    report = run_command("--threads", input: start + ending).stdout
    expect report.contains(fate) and not report.contains("Warnings")
  })
}

test "a trace that attaches to running threads ends no file that's still open" (
  run: Run,
  more: Small,
) {
  starts = List.filled(more + 1, Step { thread: 0, call: :thread })
  model = run.play(first: starts)

  // Blank lines take the place of the exec and the calls that started the threads.
  var lines = model.lines.map(whole)
  for at in 0..more + 2 { lines[at] = "" }
  report = report_on(lines, strangers_are: :threads)
  expect report.warnings.is_empty()

  files = report.replay.files
  opened = List.filled_by(files.size, id => id).filter(id => files[id].origin is :opened(_))
  for at, id in opened {
    if model.files[at + 2].ending is none { expect report.replay.ledger.files[id].end is none }
  }
}

test "a trace from standard error is read across strace's own messages" with scenarios {
  trace = """
    execve("/bin/sh", ["sh"], 0x1 /* 1 var */) = 0
    openat(AT_FDCWD, "script", O_RDONLY|O_CLOEXEC) = 3
    pipe2([4, 5], 0) = 0
    clone(child_stack=NULL, flags=SIGCHLDstrace: Process 101 attached
    ) = 101
    [pid   100] close(3) = 0
    [pid   101] close(4) = 0
    [pid   100] close(5) = 0
    [pid   101] execve("/bin/job", ["job"], 0x1 /* 1 var */) = 0

    """

  expected = """
    FILE  OPENED  BY        ENDED  LAST HOLDER  HANDLE  HOW             NAME
    #1    2       100 (sh)  9      101 (sh)     3       closed on exec  script
    #2    3       100 (sh)  -      100 (sh)     4       still open      pipe, read end
    #3    3       100 (sh)  -      101 (job)    5       still open      pipe, write end

    Proven leaks: none

    Possible leaks: 2
      1 file opened in sh by pipe2: pipe, read end
        #2 pipe, read end, opened at line 3: still open in 100 (sh) as handle 4
      1 file opened in sh by pipe2: pipe, write end
        #3 pipe, write end, opened at line 3: still open in 101 (job) as handle 5

    Pipes kept from ending: 1
      No wait was seen, but #2 could still be read by 100 (sh) as handle 4.
        100 (sh) made it at line 3.
        Kept open by 101 (job), a child of 100 (sh) since line 5, as handle 5. It never wrote to it.

    """

  expect_findings("", trace, expected)
}

test "with --threads, every id counts toward one process's leaks and peak" with scenarios {
  trace = """
    200 write(5</var/log/app>, "x", 1) = 1
    201 openat(AT_FDCWD</>, "/a", O_RDONLY) = 3</a>
    202 close(3</a>) = 0
    202 openat(AT_FDCWD</>, "/b", O_RDONLY) = 3</b>
    201 exit(0) = ?
    201 +++ exited with 0 +++
    203 close(5</var/log/app>) = 0
    200 exit_group(0) = ?

    """

  expected = """
    FILE  OPENED  BY   ENDED  LAST HOLDER  HANDLE  HOW     NAME
    #1    before  -    7      200          5       closed  /var/log/app
    #2    2       200  3      200          3       closed  /a
    #3    4       200  8      200          3       exited  /b

    Proven leaks: 1
      1 file opened by openat: /b
        #3 /b, opened at line 4: 200 exited at line 8 with it open as handle 3

    Possible leaks: none

    Pipes kept from ending: none

    Most handles at once: 2
      200 had 2 known handles at line 2.
        1 handle opened by openat: /a
          handle 3: #2 /a, opened at line 2
        1 handle opened before the trace began
          handle 5: #1 /var/log/app

    """

  expect_findings("--threads --peak", trace, expected)
}
