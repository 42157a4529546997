// Waits that are cut short: noticing them, forgetting them, and who is blamed.
import server/scenarios { run_command }
import ../../main { expect_findings, with_tool }
import ../../replay { Holder, Stall }
import ../helpers { report_on }
import ../kernel { Run, Small }
import ../runs { Handlings, Picks, ids_of, is_ignored, makes_pipe, picked, steps_of, whole }
import ./piped { Waiter, blamed, blamed_after, polls, sees_the_end, waits, watches }

test "a hang is blamed on those who still hold the other end" {
  expect blamed_after([waits]) == ["1: 2 3?"]
  expect blamed_after([waits, "2 exit_group(0) = ?"]) == ["1: 3?"]
  expect blamed_after(["2 close(4) = 0", "1 read(3, "]) == ["1: 3?"]
  expect blamed(["1 pipe([3, 4]) = 0", waits]) == ["1: 1?"]
  expect blamed_after(["1 close(3) = 0", "2 close(3) = 0", `2 write(4, "a", 1`]) == ["2: 3?"]
}

test "a holder that wrote by vmsplice has written" {
  expect blamed_after([`3 vmsplice(4, [{iov_base="a", iov_len=1}], 1, 0) = 1`, waits]) == ["1: 2 3"]
}

test "a hang is still found after Ctrl-C, whoever dies first" {
  interrupted = "1 <... read resumed>0x7f, 9) = ? ERESTARTSYS (To be restarted)"
  killed = "3 +++ killed by SIGINT +++"
  expect blamed_after(["2 close(4) = 0", waits, interrupted, killed]) == ["1: 3?"]
  expect blamed_after(["2 close(4) = 0", waits, killed, each(interrupted, sees_the_end)])
    == ["1: 3? until 8"]
}

test "a read that's interrupted and then succeeds is no hang" {
  expect blamed_after(["1 read(3, 0x7f, 9) = ? ERESTARTSYS (a)", `1 read(3, "a", 9) = 1`])
    .is_empty()
}

test "a wait that's made again takes the place of the one that was interrupted" {
  interrupted = "1 read(3, 0x7f, 9) = ? ERESTARTSYS (a)"
  expect blamed_after([interrupted, waits, "3 close(4) = 0", "2 close(4) = 0"]).is_empty()
}

test "nobody is blamed if the trace doesn't show a holder" {
  expect blamed_after(["2 close(4) = 0", "3 close(4) = 0", waits]) == ["1: unknown"]
  expect blamed([each("1 read(0, ", "1 read(0<pipe:[7]>, ")]) == ["1: unknown"]
  expect blamed(["1 read(0</dev/pts/1>, "]).is_empty()
}

test "a hang in poll, select or epoll is found too" {
  selects = "1 pselect6(9, [0</a b>(deleted) 3<pipe:[7]>], NULL, NULL, NULL, NULL"
  expect blamed_after([each(polls, selects)]) == ["1: 2 3?"]
  expect blamed_after(["1 epoll_create1(0) = 4", watches, "1 epoll_wait(4, "]) == ["1: 2 3?"]
}

test "a poll that the kernel restarts goes on waiting" {
  interrupted = "1 <... poll resumed>) = ? ERESTART_RESTARTBLOCK (Interrupted by signal)"
  restarts = "1 restart_syscall(<... resuming interrupted poll ...>"
  expect blamed_after([polls, interrupted, "{restarts} <unfinished ...>", "2 close(4) = 0"])
    == ["1: 3?"]
  expect blamed_after([polls, interrupted, "{restarts}) = 0"]).is_empty()
  expect blamed_after([polls, interrupted, "2 close(4) = 0", restarts]) == ["1: 3?"]

  // This goes on with another call, which wasn't traced.
  sleeps = "1 restart_syscall(<... resuming interrupted nanosleep ...>) = 0"
  expect blamed_after([polls, interrupted, sleeps]) == ["1: 2 3?"]
}

const hung_trace = """
  1 execve("/bin/make", ["make"], NULL) = 0
  1 pipe2([3, 4], 0) = 0
  1 fork() = 2
  2 execve("/bin/daemon", ["daemon"], NULL) = 0
  1 read(3,  <unfinished ...>

  """

test "a hang names the process that kept the pipe open" with scenarios {
  hang = """
    Pipes kept from ending: 1
      1 (make) waited to read handle 3 (#1 pipe, read end) from line 5 to the end of the trace.
        1 (make) made it at line 2.
        Kept open by 1 (make) itself as handle 4. It never wrote to it.
        Kept open by 2 (daemon), a child of 1 (make) since line 3, as handle 4. It never wrote to it.

    """

  with_tool(() => {
    expect run_command("", input: hung_trace).stdout.ends_with(hang)
    late = hung_trace.replace("1 read(3", "1 close(4) = 0\n1 read(3")
      + "2 exit_group(0) = ?\n1 <... read resumed>\"\", 9) = 0\n"
    expect run_command("", input: late).stdout
      .ends_with("That was the last copy, and it lasted until line 7 (exited).\n")
  })
}

test "the holders of a pipe are listed once, however many wait on it" with scenarios {
  with_tool(() => {
    report = run_command("", input: hung_trace + "2 read(3, ").stdout
    expect report.count("Kept open by") == 2
    expect report.ends_with("    The cause is the same as for the last wait on #1.\n")
  })
}

test "a hang is blamed on exactly those who hold the other end" (
  run: Run,
  handlings: Handlings,
  writes: Bool,
  picks: Picks,
) {
  ignores = picked(picks)
  model = run.play(first: steps_of([:pipe(false)], handlings))
  for thread in model.threads {
    for handle in model.tables[thread.table].handles {
      file = model.files[handle.file]
      pipe = file.pipe else continue
      if not (if writes { file.writes } else { file.reads }) { continue }
      call = if writes { "write" } else { "read" }
      lines = model.lines.map(whole) + ["{thread.id} {call}({handle.number}, "]
      report = report_on(lines, ignores: ignores)
      others = model.end_holders(pipe, not writes)
      expect report.warnings.is_empty()
      if others.is_empty() and is_ignored(file.name, ignores) {
        expect report.stalls.is_empty()
        continue
      }

      match report.stalls {
        [Stall { blame: :held_by(suspects), wait }] => {
          expect ids_of(report, suspects.map(suspect => suspect.holder)) == others
          expect report.replay.files[wait.file].name == file.name
        }
        [Stall { blame: :unknown, .. }] => expect others.is_empty()

        // This is only for a pipe that a process's threads keep to themselves.
        else => {
          expect report.stalls.is_empty() and others.all(other => other.0 == thread.pid)
          expect model.lines.any(line => line.pid == thread.pid and line.text.contains("THREAD"))
          expect not model.was_given_away(pipe, thread.pid)
        }
      }
    }
  }
}

// Each of these asks about handle #, and the last never returns. Handle 90 is an epoll.
table Asking | lines: List<Text>                                | reads: Bool                                | writes: Bool {
  read       | ["read(#, "]                                     | true                                       | false
  write      | ["write(#, "]                                    | false                                      | true
  poll       | ["poll([\{fd=#, events=POLLIN|POLLOUT}], 1, -1"] | true                                       | true
  select     | ["select(99, [#], [#], NULL, NULL"]              | true                                       | true
  epoll      | ["epoll_ctl(90, EPOLL_CTL_ADD, #, \{events=EPOLLIN|EPOLLOUT}) = 0", "epoll_wait(90, "] | true | true
}

test "a process waits in just the directions that it asks for and that its file goes" (
  run: Run,
  handlings: Handlings,
  asking: Asking,
) {
  model = run.play(first: steps_of([:pipe(false), :send(0, 0, none)], handlings))
  thread = model.threads.last() else return
  for handle in model.tables[thread.table].handles {
    file = model.files[handle.file]
    is_socket = file.peer is not none
    if file.pipe is none and not is_socket { continue }

    // A child of each thread makes sure that no pipe is a process's own.
    forks = model.threads.map(parent => "{parent.id} fork() = {parent.id + 900}")
    calls = [copy "epoll_create1(0) = 90"] + asking.lines
    lines = forks + calls.map(call => "{thread.id} {call}".replace("#", "{handle.number}"))
    var expected = List<Text>()
    if asking.reads and (file.reads or is_socket) { expected.push("reading") }
    if asking.writes and (file.writes or is_socket) { expected.push("writing") }
    stalls = report_on(model.lines.map(whole) + lines).stalls
    expect stalls.map(stall => "{stall.wait.direction}").sorted() == expected
  }
}

fn holders_blamed(stall: Stall) -> List<Holder> {
  match stall.blame {
    :held_by(suspects) => suspects.map(suspect => suspect.holder)
    :let_go_late(suspect, _, _) => [suspect.holder]
    :unknown => []
  }
}

test "however a signal interrupts a wait that goes on, the same holders are blamed" (
  run: Run,
  signals: Small,
) {
  model = run.play(first: steps_of(makes_pipe + [:fork, :fork]))
  lines = model.lines.map(whole)
  start = lines[..4] + ["100 fork() = 99", "99 close(4) = 0"]
  waiter = each(Waiter.reader, :poller, :selector)

  // Linux makes most calls again, but goes on with a poll under another name.
  var interruptions = List<Text>(), call = copy waiter.call
  for _ in 0..signals {
    if waiter is :poller {
      interruptions.push("99 {call}) = ? ERESTART_RESTARTBLOCK (a)")
      call = "restart_syscall(<... resuming interrupted {call.cut('(').0} ...>"
    } else {
      interruptions.push("99 {call}) = ? ERESTARTSYS (a)")
    }

    interruptions.push(`99 --- SIGCHLD {si_code=CLD_EXITED, si_pid=98} ---`)
  }

  calm = report_on(start + ["99 {waiter.call} <unfinished ...>"] + lines[4..])
  signaled = report_on(start + interruptions + ["99 {call} <unfinished ...>"] + lines[4..])
  expect calm.stalls.size == 1 or model.end_holders(4, true).is_empty()
  expect signaled.stalls.map(holders_blamed) == calm.stalls.map(holders_blamed)
}

test "workers that hang in a restarted poll and in a select are blamed on one holder"
    with scenarios {
  trace = """
    100 execve("/bin/pool", ["pool"], 0x1 /* 1 var */) = 0
    100 pipe2([3, 4], 0) = 0
    100 dup2(3, 0) = 0
    100 close(3) = 0
    100 fork() = 101
    100 fork() = 102
    101 close(4) = 0
    102 close(4) = 0
    100 write(4, "x", 1) = 1
    101 read(0, "x", 1) = 1
    101 poll([\{fd=0, events=POLLIN}], 1, -1) = ? ERESTART_RESTARTBLOCK (Interrupted by signal)
    101 --- SIGWINCH \{si_signo=SIGWINCH, si_code=SI_KERNEL} ---
    101 restart_syscall(<... resuming interrupted poll ...> <unfinished ...>
    102 pselect6(1, [0], NULL, NULL, NULL, NULL <unfinished ...>

    """

  expected = """
    Proven leaks: none

    Possible leaks: 1
      1 file opened in pool by pipe2: pipe, write end
        #2 pipe, write end, opened at line 2: still open in 100 (pool) as handle 4

    Pipes kept from ending: 2
      101 (pool) waited to read handle 0 (#1 pipe, read end) from line 13 to the end of the trace.
        100 (pool) made it at line 2.
        Kept open by 100 (pool) as handle 4. It had written to it.
      102 (pool) waited to read handle 0 (#1 pipe, read end) from line 14 to the end of the trace.
        The cause is the same as for the last wait on #1.

    """

  expect_findings("--brief", trace, expected)
}
