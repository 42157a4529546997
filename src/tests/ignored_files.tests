// What --ignore leaves out of the report, and what it keeps.
import server/scenarios { run_command }
import ../main { expect_clean, expect_findings, with_tool }
import ./helpers { pipes_section, printed, section }
import ./kernel { Run, Step }
import ./runs { Damage, Picks, damaged, is_ignored, picked, play_with_shortages, whole }

const urandom_trace = """
  100 execve("/bin/app", ["app"], 0x1 /* 1 var */) = 0
  100 openat(AT_FDCWD, "/usr/lib/libc.so.6", O_RDONLY) = 3
  100 close(3) = 0
  100 openat(AT_FDCWD, "/dev/urandom", O_RDONLY) = 3
  100 openat(AT_FDCWD, "/home/in.txt", O_RDONLY) = 4
  100 close(4) = 0
  100 exit_group(0) = ?
  100 +++ exited with 0 +++

  """

test "an empty path to ignore is bad usage, and the help gives the option" with scenarios {
  with_tool(() => {
    refused = run_command(each(`--ignore ""`, "--ignore /usr --ignore="), input: urandom_trace)
    expect refused.exit_code == 2 and refused.stdout.is_empty()
    expect refused.stderr.contains("--ignore") and refused.stderr.contains("can't be empty")
    expect run_command("--help").stdout.contains("--ignore PATH")
  })
}

test "the table's other files keep their numbers, and its columns fit them" with scenarios {
  table = """
    FILE  OPENED  BY      ENDED  LAST HOLDER  HANDLE  HOW         NAME
    #1    before  -       -      1 (sh)       0       still open  unknown
    #2    2       1 (sh)  -      1 (sh)       3       still open  log
                                 2 (cat)      1       still open
                                 2 (cat)      3       still open


    """

  without_log = """
    FILE  OPENED  BY      ENDED  LAST HOLDER  HANDLE  HOW             NAME
    #3    3       1 (sh)  7      2 (sh)       4       closed on exec  script


    """

  with_tool(() => {
    expect run_command("--ignore script shell").stdout.starts_with(table)
    expect run_command("--ignore log shell --ignore unknown").stdout.starts_with(without_log)
  })
}

test "a program whose only leak is ignored exits with 0" with scenarios {
  expected = """
    FILE  OPENED  BY         ENDED  LAST HOLDER  HANDLE  HOW     NAME
    #3    5       100 (app)  6      100 (app)    4       closed  /home/in.txt

    Proven leaks: none

    Possible leaks: none

    Ignored leaks: 1

    Pipes kept from ending: none

    """

  expect_clean("--ignore /usr --ignore /dev/urandom", urandom_trace, expected)
}

test "a file is ignored by whole names, and counted once however many paths take it"
    with scenarios {
  trace = """
    100 execve("/bin/app", ["app"], 0x1 /* 1 var */) = 0
    100 openat(AT_FDCWD, "/var/log/app/today", O_RDONLY) = 3
    100 openat(AT_FDCWD, "/var/logs", O_RDONLY) = 4
    100 openat(AT_FDCWD, "var/log/x", O_RDONLY) = 5
    100 openat(AT_FDCWD, "/var/log", O_RDONLY) = 6
    100 openat(AT_FDCWD, "/var/log/old", O_RDONLY) = 7
    100 dup2(4, 7) = 7
    100 close(7) = 0
    100 exit_group(0) = ?
    100 +++ exited with 0 +++

    """

  expected = """
    FILE  OPENED  BY         ENDED  LAST HOLDER  HANDLE  HOW     NAME
    #2    3       100 (app)  9      100 (app)    4       exited  /var/logs
    #3    4       100 (app)  9      100 (app)    5       exited  var/log/x

    Proven leaks: 2
      1 file opened in app by openat: /var/logs
        #2 /var/logs, opened at line 3: 100 (app) exited at line 9 with it open as handle 4
      1 file opened in app by openat: var/log/x
        #3 var/log/x, opened at line 4: 100 (app) exited at line 9 with it open as handle 5

    Possible leaks: none

    Ignored leaks: 2

    Pipes kept from ending: none

    """

  expect_findings("--ignore /var/log/ --ignore /var/log/app", trace, expected)
}

test "an ignored leak doesn't help to crowd a folder" with scenarios {
  trace = """
    100 execve("/bin/app", ["app"], 0x1 /* 1 var */) = 0
    100 openat(AT_FDCWD, "data/a.csv", O_RDONLY) = 3
    100 openat(AT_FDCWD, "data/b.csv", O_RDONLY) = 4
    100 openat(AT_FDCWD, "data/lock", O_RDONLY) = 5
    100 openat(AT_FDCWD, "data/c.csv", O_RDONLY) = 6
    100 exit_group(0) = ?
    100 +++ exited with 0 +++

    """

  expected = """
    Proven leaks: 3
      1 file opened in app by openat: data/a.csv
        #1 data/a.csv, opened at line 2: 100 (app) exited at line 6 with it open as handle 3
      1 file opened in app by openat: data/b.csv
        #2 data/b.csv, opened at line 3: 100 (app) exited at line 6 with it open as handle 4
      1 file opened in app by openat: data/c.csv
        #4 data/c.csv, opened at line 5: 100 (app) exited at line 6 with it open as handle 6

    Possible leaks: none

    Ignored leaks: 1

    Pipes kept from ending: none

    """

  expect_findings("--brief --ignore data/lock", trace, expected)
}

test "an ignored file still fills a process that ran out" with scenarios {
  trace = """
    100 execve("/bin/srv", ["srv"], 0x1 /* 1 var */) = 0
    100 openat(AT_FDCWD, "/var/log/a", O_RDONLY) = 3
    100 openat(AT_FDCWD, "/srv/page", O_RDONLY) = 4
    100 openat(AT_FDCWD, "/var/log/a", O_RDONLY) = 5
    100 socket(AF_INET, SOCK_STREAM, 0) = -1 EMFILE (Too many open files)
    100 close(3) = 0
    100 close(4) = 0
    100 close(5) = 0
    100 exit_group(0) = ?
    100 +++ exited with 0 +++

    """

  expected = """
    FILE  OPENED  BY         ENDED  LAST HOLDER  HANDLE  HOW     NAME
    #2    3       100 (srv)  7      100 (srv)    4       closed  /srv/page

    Proven leaks: none

    Possible leaks: none

    Ignored leaks: none

    Pipes kept from ending: none

    Out of handles: 1
      100 (srv) had 3 known handles at line 5, when socket failed.
        2 handles opened in srv by openat: /var/log/a
          handle 3: #1 /var/log/a, opened at line 2
          handle 5: #3 /var/log/a, opened at line 4
        1 handle opened in srv by openat: /srv/page
          handle 4: #2 /srv/page, opened at line 3

    """

  expect_findings("--ignore /var/log", trace, expected)
}

test "an ignored possible leak is counted, and a hang is still reported" with scenarios {
  trace = """
    100 execve("/bin/sh", ["sh"], 0x1 /* 1 var */) = 0
    100 openat(AT_FDCWD, "/etc/profile", O_RDONLY) = 7
    100 pipe2([3, 4], 0) = 0
    100 clone(child_stack=NULL, flags=SIGCHLD) = 101
    101 dup2(4, 1) = 1
    101 close(3) = 0
    101 close(4) = 0
    101 execve("/bin/sleep", ["sleep"], 0x1 /* 1 var */) = 0
    100 close(4) = 0
    100 read(3,  <unfinished ...>

    """

  expected = """
    FILE  OPENED  BY        ENDED  LAST HOLDER  HANDLE  HOW         NAME
    #2    3       100 (sh)  -      100 (sh)     3       still open  pipe, read end
    #3    3       100 (sh)  -      101 (sleep)  1       still open  pipe, write end

    Proven leaks: none

    Possible leaks: 1
      1 file opened in sh by pipe2: pipe, read end
        #2 pipe, read end, opened at line 3: still open in 100 (sh) as handle 3

    Ignored leaks: 1

    Pipes kept from ending: 1
      100 (sh) waited to read handle 3 (#2 pipe, read end) from line 10 to the end of the trace.
        100 (sh) made it at line 3.
        Kept open by 101 (sleep), a child of 100 (sh) since line 4, as handle 1. It never wrote to it.

    """

  expect_findings("--ignore /etc", trace, expected)
}

test "the root takes the names that -y gives, even from before the trace" with scenarios {
  trace = """
    100 execve("/bin/app", ["app"], 0x1 /* 1 var */) = 0
    100 fcntl(9</run/app.lock>, F_SETFD, 0) = 0
    100 openat(AT_FDCWD</run>, "app.pid", O_RDONLY) = 3</run/app.pid>
    100 exit_group(0) = ?
    100 +++ exited with 0 +++

    """

  expected = """
    FILE  OPENED  BY  ENDED  LAST HOLDER  HANDLE  HOW  NAME

    Proven leaks: none

    Possible leaks: none

    Ignored leaks: 2

    Pipes kept from ending: none

    """

  expect_clean("--ignore /", trace, expected)
}

// Returns each file's rows of the table, without their padding, under its name.
fn printed_files(report: [Text]) -> List<(Text, List<Text>)> {
  var found = List<(Text, List<Text>)>()
  for line in section(report, "FILE")[1..] {
    if line.starts_with("#") { found.push((line[report[0].size - "NAME".size..], [])) }
    found[found.size - 1].1.push(line.words().list().join(" "))
  }

  found
}

test "ignoring takes out just those files' rows and leaks, and counts the leaks" (
  run: Run,
  between: [Step; 6],
  damages: List<Damage>,
  picks: Picks,
) {
  var lines = play_with_shortages(run, between, unshares: false).lines.map(whole)
  for damage in damages.first_items(2) { lines = damaged(lines, damage) }
  ignores = picked(picks) + ["/nothing"]
  (full, less) = (printed(lines, true), printed(lines, true, ignores))
  files = printed_files(full)
  expect printed_files(less) == files.filter(file => not is_ignored(file.0, ignores))

  gone = files.filter(file => is_ignored(file.0, ignores)).map(file => copy file.1[0].cut(' ').0)
  var count = 0
  for title in ["Proven leaks", "Possible leaks"] {
    all = section(full, title).filter(line => line.starts_with("    #"))
    kept = all.filter(line => not gone.any(number => line.starts_with("    {number} ")))
    listed = section(less, title)
    expect listed.filter(line => line.starts_with("    #")).sorted() == kept.sorted()
    expect listed[0] == "{title}: {if kept.is_empty() { "none" } else { "{kept.size}" }}"
    count += all.size - kept.size
  }

  expect section(less, "Ignored leaks")
    == ["Ignored leaks: {if count == 0 { "none" } else { "{count}" }}"]

  // The lists of handles and the warnings come after the pipes.
  expect section(less, "Pipes", true)[section(less, "Pipes").size..]
    == section(full, "Pipes", true)[section(full, "Pipes").size..]
}

// Process 1 has the pipe as /dev/stdin, 2 has its write end as /dev/fd/4, and 3 has the original.
const reopened_trace = """
  1 pipe([3, 4]) = 0
  1 fork() = 2
  2 open("/dev/fd/4", O_WRONLY) = 5
  2 close_range(3, 4, 0) = 0
  1 fork() = 3
  3 close(3) = 0
  1 dup2(3, 0) = 0
  1 close_range(3, 4, 0) = 0
  1 open("/dev/stdin", O_RDONLY) = 3

  """

test "a hang names every holder, even of a file that's ignored" with scenarios {
  expected = """
    1
      1 waited to read handle 3 (#4 /dev/stdin) from line 10 to the end of the trace.
        1 made it at line 1.
        Kept open by 2, a child of 1 since line 2, as handle 5. It never wrote to it.
        Kept open by 3, a child of 1 since line 5, as handle 4. It never wrote to it.

    """

  options = each("--ignore /dev/fd", "--ignore /dev/stdin", `--ignore / --ignore "pipe, write end"`)
  with_tool(() => {
    expect pipes_section(options, reopened_trace + "1 read(3, ") == expected
  })
}

test "a pipe that ended late is left out if its last file is ignored, or the one that was read"
    with scenarios {
  trace = reopened_trace + """
    1 read(3,  <unfinished ...>
    3 exit_group(0) = ?
    2 exit_group(0) = ?
    1 <... read resumed>"", 9) = 0
    1 close(3) = 0
    """

  with_tool(() => {
    blamed = pipes_section("", trace)
    expect blamed.contains("Kept open by 2")
    expect pipes_section(`--ignore "pipe, write end" --ignore "pipe, read end"`, trace) == blamed
    expect pipes_section(each("--ignore /dev/fd", "--ignore /dev/stdin"), trace) == "none\n"
    expect run_command(`--ignore /dev/fd --ignore "pipe, write end"`, input: trace).exit_code == 0
  })
}

test "a holder that let go of two files at once is judged by the one that isn't ignored"
    with scenarios {
  (number, ending, is_blamed) = each(
    (4, "exit_group(0) = ?", true),
    (1, "+++ killed by SIGKILL +++", true),
    (1, "exit_group(0) = ?", false),
  )

  trace = """
    1 pipe([3, {number}]) = 0
    1 fork() = 2
    1 close({number}) = 0
    2 open("/dev/fd/{number}", O_WRONLY) = 5
    1 read(3,  <unfinished ...>
    2 {ending}
    1 <... read resumed>"", 9) = 0
    """

  with_tool(() => {
    full = pipes_section("", trace)
    expect full.contains("as handle 5.")
    expect pipes_section("--ignore /dev", trace)
      == if is_blamed { full.replace("as handle 5.", "as handle {number}.") } else { "none\n" }
  })
}

test "a wait on an ignored file is left out if nobody is blamed, but a warning stays"
    with scenarios {
  unblamed = "1 read(0<pipe:[7]>, "
  warned = "1 open(\"/run/jobs\", O_RDONLY) = 0\n1 read(0, "
  with_tool(() => {
    expect pipes_section("--ignore /run", unblamed).contains("doesn't show who held that")
    expect run_command("--ignore pipe:[7]", input: unblamed).exit_code == 0
    expect run_command("--ignore /run", input: warned).exit_code == 1
    expect pipes_section("--ignore /run", warned)
      == "none\n\nWarnings\n  A read may have waited on a pipe that isn't followed, at line 2.\n"
  })
}

test "a pipe that nobody waited on is listed without its ignored files" with scenarios {
  (options, read, kept) = each(
    (
      "--ignore /dev",
      "#1 could still be read by 1 as handle 0",
      "3, a child of 1 since line 5, as handle 4",
    ),
    (
      `--ignore "pipe, read end" --ignore "pipe, write end"`,
      "#4 could still be read by 1 as handle 3",
      "2, a child of 1 since line 2, as handle 5",
    ),
  )

  expected = """
    1
      No wait was seen, but {read}.
        1 made it at line 1.
        Kept open by {kept}. It never wrote to it.

    """

  with_tool(() => { expect pipes_section(options, reopened_trace) == expected })
}

test "a pipe that nobody waited on isn't listed if only ignored files make it a finding"
    with scenarios {
  (options, more) = each(
    (`--ignore /dev/stdin --ignore "pipe, read end"`, ""),
    ("--ignore /dev/fd", "3 close(4) = 0"),
    ("--ignore /dev/fd", `3 write(4, "a", 1) = 1`),
  )

  with_tool(() => {
    expect pipes_section("", reopened_trace + more).contains("No wait was seen")
    expect pipes_section(options, reopened_trace + more) == "none\n"
  })
}
