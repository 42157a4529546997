// How long files and waits lasted.
import server/scenarios { run_command }
import ../main { expect_findings, with_tool }
import ./helpers { pipes_section, printed }
import ./kernel { Line, Run }
import ./runs { second_part, steps_of, whole }

test "a trace with times says how long each file was open, and each wait took" with scenarios {
  trace = """
    1 10:00:00.25 pipe([3, 4]) = 0
    1 10:00:01.00 fork() = 2
    1 10:00:02.00 close(4) = 0
    1 10:00:03.00 read(3,  <unfinished ...>
    2 10:00:09.50 exit_group(0) = ?
    1 10:00:09.75 <... read resumed>"", 9) = 0
    """

  table = """
    FILE  OPENED  BY  ENDED  SECONDS   LAST HOLDER  HANDLE  HOW         NAME
    #1    1       1   -      9.500000  1            3       still open  pipe, read end
    #2    1       1   5      9.250000  2            4       exited      pipe, write end
    """

  with_tool(() => {
    report = run_command("", input: trace).stdout
    expect report.starts_with(table) and report.contains("from line 4 to line 6 (6.750000 s).")
  })
}

test "with -T, a call on one line lasts as long as it says" with scenarios {
  trace = """
    100 10:00:00.000000 execve("/bin/srv", ["srv"], 0x1 /* 1 var */) = 0 <0.000200>
    100 10:00:00.001000 pipe2([3, 4], 0) = 0 <0.000010>
    100 10:00:00.002000 accept(5, NULL, NULL) = 6 <60.000000>
    100 10:01:00.002100 close(6) = 0 <0.500000>
    100 10:01:01.000000 read(3, 0x1, 1) = ? ERESTARTSYS (To be restarted if SA_RESTART is set) <30.000000>
    100 10:01:31.000100 --- SIGINT \{si_signo=SIGINT, si_code=SI_KERNEL} ---
    100 10:01:31.001010 +++ killed by SIGINT +++

    """

  expected = """
    FILE  OPENED  BY         ENDED  SECONDS    LAST HOLDER  HANDLE  HOW     NAME
    #1    2       100 (srv)  7      91.000000  100 (srv)    3       killed  pipe, read end
    #2    2       100 (srv)  7      91.000000  100 (srv)    4       killed  pipe, write end
    #3    3       100 (srv)  4      0.000100   100 (srv)    6       closed  accept

    Proven leaks: none

    Possible leaks: 2
      1 file opened in srv by pipe2: pipe, read end
        #1 pipe, read end, opened at line 2: 100 (srv) was killed at line 7 with it open as handle 3
      1 file opened in srv by pipe2: pipe, write end
        #2 pipe, write end, opened at line 2: 100 (srv) was killed at line 7 with it open as handle 4

    Pipes kept from ending: 1
      100 (srv) waited to read handle 3 (#1 pipe, read end) at line 5 (30.000000 s).
        100 (srv) made it at line 2.
        Kept open by 100 (srv) itself as handle 4. It never wrote to it.

    """

  expect_findings("", trace, expected)
}

test "without -T, a wait on one line lasts until the next line" with scenarios {
  trace = """
    100 10:00:00.000000 execve("/bin/srv", ["srv"], 0x1 /* 1 var */) = 0
    100 10:00:00.001000 pipe2([3, 4], 0) = 0
    100 10:00:00.002000 openat(AT_FDCWD, "/data", O_RDONLY) = 5
    100 10:00:05.002000 close(5) = 0
    100 10:00:06.000000 read(3, 0x1, 1) = ? ERESTARTSYS (To be restarted if SA_RESTART is set)
    100 10:00:08.000100 --- SIGINT \{si_signo=SIGINT, si_code=SI_KERNEL} ---
    100 10:00:08.001000 +++ killed by SIGINT +++

    """

  expected = """
    FILE  OPENED  BY         ENDED  SECONDS   LAST HOLDER  HANDLE  HOW     NAME
    #1    2       100 (srv)  7      8.000000  100 (srv)    3       killed  pipe, read end
    #2    2       100 (srv)  7      8.000000  100 (srv)    4       killed  pipe, write end
    #3    3       100 (srv)  4      5.000000  100 (srv)    5       closed  /data

    Proven leaks: none

    Possible leaks: 2
      1 file opened in srv by pipe2: pipe, read end
        #1 pipe, read end, opened at line 2: 100 (srv) was killed at line 7 with it open as handle 3
      1 file opened in srv by pipe2: pipe, write end
        #2 pipe, write end, opened at line 2: 100 (srv) was killed at line 7 with it open as handle 4

    Pipes kept from ending: 1
      100 (srv) waited to read handle 3 (#1 pipe, read end) at line 5 (2.000100 s).
        100 (srv) made it at line 2.
        Kept open by 100 (srv) itself as handle 4. It never wrote to it.

    """

  expect_findings("", trace, expected)
}

test "a wait with no length lasts until the next stamp only if it's cut short on one line"
    with scenarios {
  start = """
    10:00:00.0 pipe([3, 4]) = 0
    10:00:00.0 fork() = 2
    10:00:00.0 close(4) = 0

    """

  interrupted = "10:00:01.0 read(3, 0x7f, 9) = ? ERESTARTSYS (a)\n"
  signal = "10:00:03.5 --- SIGINT \{} ---\n"
  (rest, seconds) = each(
    (interrupted + signal, "2.500000"),
    (interrupted + " > /bin/a(main+0x17) [0x13c0]\n" + signal, "2.500000"),
    (copy interrupted, "0.000000"),
    ("10:00:01.0 read(3, 0x7f, 9) = ? <unavailable>\n" + signal, "2.500000"),
    ("10:00:01.0 read(3, \"\", 9) = 0\n[pid 2] 10:00:03.5 +++ killed by SIGINT +++\n", "0.000000"),
  )

  with_tool(() => {
    expect pipes_section("", start + rest).contains("at line 4 ({seconds} s).")
  })
}

test "a file that seems to end before its open has returned has no seconds" with scenarios {
  trace = """
    1 10:00:00.000000 accept(0, NULL, NULL) = 3 <0.000200>
    1 10:00:00.000100 close(3) = 0 <0.000010>
    """

  with_tool(() => {
    expect run_command("", input: trace).stdout.contains("#1    1       1   2      -        1")
  })
}

// These are -tt, -ttt and -r.
type Stamping = of_day | since_1970 | relative

table Length | micros: Int {
  nothing    | 0
  brief      | 7
  seconds    | 2_500_000
  hours      | 2 * 3_600_000_000
  overnight  | 20 * 3_600_000_000
  days       | 50 * 3_600_000_000
}

// These wait, or end a file in a way that the kernel's runs don't.
table Aside  | text: Str                                 | result: Str {
  cut_read   | "read(1, 0x7f, 9"                         | "? ERESTARTSYS (a)"
  cut_poll   | `poll([{fd=1, events=POLLIN}], 1, -1`     | "-1 EINTR (a)"
  read_end   | `read(1, "", 9`                           | "0"
  was_closed | "close(1"                                 | "-1 EBADF (a)"
  was_free   | "accept(0, NULL, NULL"                    | "2"
  reused_id  | "clone(flags=CLONE_PIDFD, parent_tid=[1]" | "101"
  reaped     | `wait4(-1, [{WIFSIGNALED(s)}], 0, NULL`   | "101"
}

fn in_seconds(micros: Int) -> Text { "{micros / 1_000_000}.{(micros % 1_000_000).zero_pad(6)}" }

fn stamp_of(time: Int, before: Int, stamping: Stamping) -> Text {
  minutes = time / 60_000_000
  match stamping {
    :of_day => "{minutes / 60 % 24}:{minutes % 60}:{in_seconds(time % 60_000_000)}"
    :since_1970 => in_seconds(1_800_000_000_000_000 + time)
    :relative => in_seconds(time - before)
  }
}

// Prints the lines as -T does, with these lengths, and returns the report's seconds line by line.
fn seconds_in(lines: [Line], lengths: [Length], stamping: Stamping, is_split: Bool) -> List<Text> {
  var timed = List<(Int, Int, Text)>(), time = 23 * 3_600_000_000
  for at, line in lines {
    time += if lengths[(at + 1) % lengths.size] is :hours { 11 * 3_600_000_000 } else { 100 }
    if line.result is none or line.result == "?" {
      timed.push((line.thread, time, whole(line).cut(' ').1 else ""))
      continue
    }

    length = lengths[at % lengths.size].micros
    if is_split {
      timed.push((line.thread, time, "{line.text} <unfinished ...>"))
    }

    last_part = if is_split { second_part(line) } else { whole(line) }
    text = "{last_part.cut(' ').1 else ""} <{in_seconds(length)}>"
    timed.push((line.thread, if is_split { time + length } else { time }, text))
    time += length
  }

  trace = List.filled_by(timed.size, at => {
    (thread, when, text) = timed[at]
    "{thread} {stamp_of(when, timed[max(at - 1, 0)].1, stamping)} {text}"
  })

  printed(trace).map(line => {
    line.words().filter(word => word.has('.') and not word.ends_with(".")).join(" ")
  })
}

test "with -T, no seconds depend on how calls are split or stamped" (
  run: Run,
  lengths: [Length; 7],
  asides: [(u8, Aside); 4],
  stamping: Stamping,
) {
  var lines = run.play(first: steps_of([:pipe(false), :fork])).lines
  for (place, aside) in asides {
    line = Line { pid: 100, thread: 100, text: aside.text, result: aside.result }
    at = 3 + place % (lines.size - 2)

    // A thread makes no call in the middle of an exec.
    if lines[at - 1].result is not none { lines.insert(at, line) }
  }

  expected = seconds_in(lines, lengths, :since_1970, is_split: true)
  expect expected.all(line => not line.contains("-"))
  expect seconds_in(lines, lengths, stamping, is_split: each(false, true)) == expected
}
