// Pipes that nobody waited on, and those that a process keeps to itself.
import server/scenarios { run_command }
import ../../main { expect_findings, with_tool }
import ../helpers { replay_of, report_on, starts, thread_flags }
import ../kernel { Call, Mode, Run, Small, Step }
import ../runs {
  Handlings, Picks, has_written, ids_of, is_ignored, makes_pipe, picked, steps_of, whole,
}
import ./piped { blamed, blamed_after, piped, polls, waits }

test "a trace without reads still shows who is keeping a pipe open" with scenarios {
  trace = """
    1 pipe([3, 4]) = 0
    1 fork() = 2
    2 close(3) = 0
    1 close(4) = 0
    """

  expected = """
    Pipes kept from ending: 1
      No wait was seen, but #1 could still be read by 1 as handle 3.
        1 made it at line 1.
        Kept open by 2, a child of 1 since line 2, as handle 4. It never wrote to it.

    """

  with_tool(() => {
    expect run_command("", input: trace).stdout.ends_with(expected)
  })
}

test "a pipe isn't listed as open if it's waited for, unread, left to its writer or a loop's own" {
  for (first, second) in [
    (waits, ""),
    ("3 close(4) = 0", ""),
    ("1 close(3) = 0", "2 close(3) = 0"),
  ] {
    trace = piped + ["3 close(3) = 0", first, second]
    expect replay_of(trace).open_pipes().is_empty()
  }

  expect replay_of(["1 pipe([3, 4]) = 0", polls]).open_pipes().is_empty()
  expect replay_of(piped).open_pipes().size == 1
}

test "a pipe that nobody waited on is listed once, with all its readers and writers" (
  run: Run,
  handlings: Handlings,
  picks: Picks,
) {
  ignores = picked(picks)
  model = run.play(first: steps_of([:pipe(false), :fork], handlings))
  report = report_on(model.lines.map(whole), ignores: ignores)
  var listed = report.open_pipes.map(pipe => {
    :opened(opened) = report.replay.files[pipe.file].origin else panic("it's a pipe")
    writers = ids_of(report, pipe.suspects.map(suspect => suspect.holder))
    "{opened.line} {ids_of(report, pipe.readers)} {writers}"
  })

  for pipe in 0..model.files.size {
    [reading, writing] = [false, true].map(writes => {
      model.files_on(pipe, writes).filter(id => not is_ignored(model.files[id].name, ignores))
    }) else panic("a pipe has two ends")

    first = reading.first_where(id => not model.holders(id).is_empty()) else continue
    (readers, writers) = (model.holders_of(reading), model.holders_of(writing))
    is_unused = writers.any(writer => {
      not has_written(
        model,
        model.processes[model.process_at(writer.0, model.lines.size + 1)],
        pipe,
      )
    })

    if not is_unused { continue }
    if listed.find("{model.files[first].opened else 0} {readers} {writers}") is some(at) {
      _ = listed.remove(at)
    } else {
      // This is only for a pipe that a process's threads keep to themselves.
      expect (readers + writers).all(holder => holder.0 == readers[0].0)
      expect model.lines.any(line => line.pid == readers[0].0 and line.text.contains("THREAD"))
      expect not model.was_given_away(pipe, readers[0].0)
    }
  }

  expect listed.is_empty()
}

test "a pipe that threads keep to themselves is no hang" {
  expect blamed(["1 pipe([3, 4]) = 0", "1 clone({thread_flags}) = 2", waits]).is_empty()
}

test "an event loop's own pipe, and a poll that goes on to return, are no hang" {
  expect blamed(["1 pipe([3, 4]) = 0", polls]).is_empty()
  expect blamed_after([
    polls,
    "1 <... poll resumed>) = -1 EINTR (a)",
    polls,
    "1 <... poll resumed>) = 1",
  ]).is_empty()
}

test "a socket pair that a child's program had as its input isn't a thread's own" {
  (number, expected) = each((0, 1), (7, 0))
  expect blamed([
    "1 socketpair(AF_UNIX, SOCK_STREAM|SOCK_CLOEXEC, 0, [3, 4]) = 0",
    "1 clone({thread_flags}) = 2",
    "1 fork() = 3",
    "3 dup2({each(3, 4)}, {number}) = {number}",
    "3 {starts}",
    "3 exit_group(0) = ?",
    waits,
  ]).size == expected
}

test "a threaded program hangs on a pipe that it gave to a child as its output" with scenarios {
  trace = """
    100 execve("/bin/srv", ["srv"], 0x1 /* 1 var */) = 0
    100 pipe2([3, 4], 0) = 0
    100 clone(child_stack=0x1, flags=CLONE_VM|CLONE_FS|CLONE_FILES|CLONE_SIGHAND|CLONE_THREAD) = 101
    101 read(3,  <unfinished ...>
    100 pipe2([5, 6], O_CLOEXEC) = 0
    100 vfork() = 102
    102 dup2(6, 1) = 1
    102 execve("/bin/true", ["true"], 0x1 /* 1 var */) = 0
    102 exit_group(0) = ?
    102 +++ exited with 0 +++
    100 read(5,  <unfinished ...>

    """

  expected = """
    Proven leaks: none

    Possible leaks: 4
      2 files opened in srv by pipe2: pipe, read end
        #1 pipe, read end, opened at line 2: still open in 100 (srv) as handle 3
        #3 pipe, read end, opened at line 5: still open in 100 (srv) as handle 5
      2 files opened in srv by pipe2: pipe, write end
        #2 pipe, write end, opened at line 2: still open in 100 (srv) as handle 4
        #4 pipe, write end, opened at line 5: still open in 100 (srv) as handle 6

    Pipes kept from ending: 1
      100 (srv) waited to read handle 5 (#3 pipe, read end) from line 11 to the end of the trace.
        100 (srv) made it at line 5.
        Kept open by 100 (srv) itself as handle 6. It never wrote to it.

    """

  expect_findings("--brief", trace, expected)
}

// What a child may do with the pipe that it has inherited as handles 3 and 4.
type Setup = copy_to(Small, is_read_end: Bool, is_marked: Bool) | reopen(Mode) | close(Small) | exec

test "a threaded or polling process keeps a pipe to itself until a program is started on it" (
  setups: [Setup; 8],
  is_own_exec: Bool,
) {
  is_polling = each(true, false)
  var calls = copy makes_pipe
  if is_own_exec { calls.append([:dup2(4, 1), :exec]) }
  calls.push(:fork)
  calls.append(setups.map(setup => match setup {
    :copy_to(to, is_read_end, is_marked) =>
      Call.dup3(if is_read_end { 3 } else { 4 }, to, is_marked)
    :reopen(mode) => Call.reopen(0, mode, 0)
    :close(number) => Call.close(number)
    :exec => Call.exec
  }))

  calls.append([:exit, if is_polling { :run_out } else { :thread }])
  rest = [Step { thread: 0, call: :fork }; 40]
  model = Run { opening: [], rest, length: 0, is_quiet: false }.play(first: steps_of(calls))
  lines = model.lines.map(whole)
  expected = if model.was_given_away(4, 100) { 1 } else { 0 }

  hang = if is_polling { `poll([{fd=3, events=POLLIN}], 1, -1` } else { "read(3, " }
  expect report_on(lines + ["100 {hang}"]).stalls.size == expected
  goes_on = if is_polling { "poll([], 0, 0) = 0" } else { "getpid() = 100" }
  expect report_on(lines + ["100 {goes_on}"]).open_pipes.size == expected
}
