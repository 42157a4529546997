// Which files are leaks, and which of those are proven.
import ./helpers { exits, opens, printed, section, verdicts }
import ./kernel { Ending, Run }
import ./runs { whole }

test "a leak is proven by its last holder's exit" {
  expect verdicts([opens, exits]) == [:proven]
  expect verdicts([opens, "1 fork() = 2", "1 close(3) = 0", "2 exit_group(0) = ?"]) == [:proven]
  expect verdicts([opens, "1 fork() = 2", exits, "2 close(3) = 0"]).is_empty()
}

test "a standard stream isn't a leak, but the handle that it was copied from is" {
  expect verdicts([opens, "1 dup2(3, 1) = 1", "1 close(3) = 0", each(exits, "")]).is_empty()
  expect verdicts([opens, "1 dup2(3, 1) = 1", exits]) == [:proven]
}

test "a handle from before the trace is only a possible leak, even through a copy" {
  expect verdicts([`1 write(5, "a", 1) = 1`, exits]) == [:possible(:not_seen_opened)]
  expect verdicts([opens, "1 dup2(0, 3) = 3", exits]) == [:possible(:not_seen_opened)]
  expect verdicts(["1 <... open resumed>) = 3", "1 dup(3) = 4", exits])
    == [:possible(:not_seen_opened)]
  expect verdicts(["1 close(3) = 0", opens, exits]) == [:proven]
}

test "one thread's exit proves no leak in a process that strace attached to" {
  expect verdicts([
    "2 futex(0x7f, FUTEX_WAIT, 0, NULL <unfinished ...>",
    opens,
    "1 exit(0) = ?",
    "1 +++ exited with 0 +++",
  ]) == [:possible(:still_open)]
}

test "a file that might yet have been closed is only a possible leak" {
  expect verdicts([opens]) == [:possible(:still_open)]
  expect verdicts([opens, "1 +++ killed by SIGINT +++"]) == [:possible(:holder_killed)]
  expect verdicts([opens, each("1 clos", "2 close(3) = 0", opens), exits])
    == [:possible(:trace_has_gaps)]
  expect verdicts(["1 clos", opens, exits, "1 clos"]) == [:proven]
}

test "a terminal that openpty opens and closes isn't a leak from before the trace" {
  expect verdicts([
    "1 fork() = 2",
    `1 open("/dev/ptmx", O_RDWR) = 3`,
    "1 ioctl(3, TIOCGPTPEER, 0x102) = 4",
    "1 close(3) = 0",
    "1 close(4) = 0",
  ]).is_empty()
}

// Returns `NAME, opened at line LINE` for each leak that's printed under this title.
fn printed_leaks(report: [Text], title: Str) -> List<Text> {
  section(report, title)
    .filter(line => line.starts_with("    #") and line.contains(", opened at line"))
    .map(line => copy (line.trim().cut(' ').1 else "").cut(':').0)
    .sorted()
}

test "each leak is printed once, as proven or as possible" (run: Run) {
  model = run.play()
  var proven = List<Text>(), possible = List<Text>()
  for id, file in model.files {
    leak = "{file.name}, opened at line {file.opened else continue}"
    match file.ending {
      some(Ending { how: "exited", number, .. }) if number > 2 and file.unreceived == 0 =>
        proven.push(leak)
      some(Ending { how: "exited" | "killed", number, .. }) if number > 2 => possible.push(leak)
      none if model.holders(id).any(holder => holder.1 > 2) => possible.push(leak)
      else => {}
    }
  }

  report = printed(model.lines.map(whole))
  expect printed_leaks(report, "Proven leaks") == proven.sorted()
  expect printed_leaks(report, "Possible leaks") == possible.sorted()
}
