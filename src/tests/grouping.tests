// Grouping leaks and handles by where their files were opened.
import server/scenarios { run_command }
import ../leaks
import ../ledger { FileId }
import ../main { expect_findings, with_tool }
import ./helpers { printed, replay_of }

// Returns the ids of the files in each group.
fn groups(trace: [Text]) -> List<List<FileId>> {
  leaks.by_site(replay_of(trace)).map((_, group) => group.map(leak => leak.file))
}

test "leaks are grouped by program, call and kind of name" {
  expect groups([
    `1 open("job-1", O_RDONLY) = 3`,
    `1 open("config", O_RDONLY) = 4`,
    `1 open("job-22", O_RDONLY) = 5`,
    `1 open("/tmp/aXb", O_CREAT|O_EXCL, 0600) = 6`,
    `1 open("/tmp/cYd", O_CREAT|O_EXCL, 0600) = 7`,
    `1 execve("other", [], NULL) = 0`,
    `1 open("config", O_RDONLY) = 8`,
  ]) == [[0, 2], [1], [3, 4], [5]]
}

test "stacks tell callers apart, whatever the names are" {
  expect groups([
    `1 open("a", O_RDONLY) = 3`,
    " > load",
    `1 open("a", O_RDONLY) = 4`,
    " > save",
    `1 open("b", O_RDONLY) = 5`,
    " > load",
  ]) == [[0, 2], [1]]
}

// Opens each name by a call such as `open("?", O_RDONLY)`, from handle `first` up.
fn opening(call: Str, names: [Str], first: Int = 3) -> List<Text> {
  List.filled_by(names.size, at => "1 {call.replace("?", names[at])} = {first + at}")
}

fn patterns(lines: [Text]) -> List<Text> {
  leaks.by_site(replay_of(lines))
    .map((heading, _) => if heading.site is :call(caller) { copy caller.pattern } else { "" })
}

const plain_open = `open("?", O_RDONLY)`

test "four groups in one folder become one, and three don't, however many files they have" {
  expect patterns(opening(plain_open, ["d/a", "d/b", "d/c", "d/e"])) == ["d/*"]
  expect patterns(opening(plain_open, ["a", "b", "/c", "1", "d"])) == ["*", "/c"]
  expect patterns(opening(plain_open, ["/a", "/b", "/c", "/d"])) == ["/*"]
  expect patterns(opening(plain_open, ["d/a1", "d/a2", "d/b", "d/b", "d/c", "d/e/f"]))
    == ["d/a*", "d/b", "d/c", "d/e/f"]
}

test "the numbers in a folder are ignored for files that are made with O_EXCL too" {
  made = `open("?", O_CREAT|O_EXCL, 0600)`
  expect patterns(opening(made, ["j1/a", "j1/b", "j1/c", "j1/d", "j2/a"])) == ["j1/*", "j2/*"]
  expect patterns(opening(made, ["j1/a", "j2/b"]) + opening(plain_open, ["j3/c", "j3/d"], 5))
    == ["j*/*"]
}

test "a folder is only crowded by one program and one call, without stacks, in one list" {
  three = opening(plain_open, ["a", "b", "c"])
  fourth = `1 open("d", O_RDONLY) = 6`
  rest: List<Text> = match each(0..4) {
    0 => [`1 execve("other", [], NULL) = 0`, fourth]
    1 => [`1 creat("d", 0600) = 6`]
    2 => [fourth, " > load"]
    else => ["1 fork() = 2", "1 close_range(3, 5, 0) = 0", fourth, "2 exit_group(0) = ?"]
  }

  expect patterns(three + rest).size == 4
}

test "names are only taken together if they're paths" {
  (call, count) = each(
    (`openat(AT_FDCWD, "?", O_RDONLY)`, 1),
    (`openat2(AT_FDCWD, "?", {flags=O_RDONLY}, 24)`, 1),
    (`creat("?", 0600)`, 1),
    (`open_tree(AT_FDCWD, "?", 0)`, 1),
    (`fspick(AT_FDCWD, "?", 0)`, 1),
    (`memfd_create("?", 0)`, 4),
    (`mq_open("?", O_RDONLY)`, 4),
    ("socket(?, SOCK_STREAM, 0)", 4),
  )

  expect patterns(opening(call, ["a", "b", "c", "d"])).size == count
}

const leaky_trace = """
  1 execve("/bin/server", ["server"], NULL) = 0
  1 open("config", O_RDONLY) = 3
   > /bin/server(load+0x17) [0x13c0]
  1 open("job-1", O_RDONLY) = 4
  1 open("job-2", O_RDONLY) = 5
  1 open("job-3", O_RDONLY) = 6
  1 open("job-4", O_RDONLY) = 7
  1 write(9, "a", 1) = 1
  1 exit_group(0) = ?
  """

test "leaks are listed by where they were opened, with the largest group first" with scenarios {
  expected = """
    Proven leaks: 5
      4 files opened in server by open: job-*
        #3 job-1, opened at line 4: 1 (server) exited at line 9 with it open as handle 4
        #4 job-2, opened at line 5: 1 (server) exited at line 9 with it open as handle 5
        #5 job-3, opened at line 6: 1 (server) exited at line 9 with it open as handle 6
        and 1 more
      1 file opened in server by open: config
          at /bin/server(load+0x17) [0x13c0]
        #2 config, opened at line 2: 1 (server) exited at line 9 with it open as handle 3

    Possible leaks: 1
      1 file opened before the trace began
        #1 unknown: 1 (server) exited at line 9 with it open as handle 9

    """

  with_tool(() => {
    brief = run_command("--brief", input: leaky_trace)
    expect brief.exit_code == 1 and brief.stdout.starts_with(expected)
    expect run_command("", input: leaky_trace).stdout.contains("#6 job-4, opened at line 7")
    expect run_command("shell").stdout.contains(
      "#2 log, opened at line 2: still open in 1 (sh) as handle 3, 2 (cat) as handle 1, 2 (cat) as"
    )
  })
}

test "four or more names in one folder are one group" with scenarios {
  trace = """
    100 execve("/bin/p", ["p"], 0x1 /* 1 var */) = 0
    100 fork() = 101
    101 openat(AT_FDCWD, "/etc/a", O_RDONLY) = 3
    101 openat(AT_FDCWD, "/etc/b", O_RDONLY) = 4
    101 openat(AT_FDCWD, "/etc/c", O_RDONLY) = 5
    101 openat(AT_FDCWD, "/job1/in", O_RDONLY) = 6
    101 openat(AT_FDCWD, "/job2/in", O_RDONLY) = 7
    101 openat(AT_FDCWD, "/job2/out", O_RDONLY) = 8
    101 openat(AT_FDCWD, "/job2/err", O_RDONLY) = 9
    101 openat(AT_FDCWD, "/job30/key", O_RDONLY) = 10
    101 openat(AT_FDCWD, "/job2/sub/x", O_RDONLY) = 11
    101 exit_group(0) = ?
    100 openat(AT_FDCWD, "/etc/d", O_RDONLY) = 3

    """

  expected = """
    Proven leaks: 9
      5 files opened in p by openat: /job*/*
        #4 /job1/in, opened at line 6: 101 (p) exited at line 12 with it open as handle 6
        #5 /job2/in, opened at line 7: 101 (p) exited at line 12 with it open as handle 7
        #6 /job2/out, opened at line 8: 101 (p) exited at line 12 with it open as handle 8
        and 2 more
      1 file opened in p by openat: /etc/a
        #1 /etc/a, opened at line 3: 101 (p) exited at line 12 with it open as handle 3
      1 file opened in p by openat: /etc/b
        #2 /etc/b, opened at line 4: 101 (p) exited at line 12 with it open as handle 4
      1 file opened in p by openat: /etc/c
        #3 /etc/c, opened at line 5: 101 (p) exited at line 12 with it open as handle 5
      1 file opened in p by openat: /job2/sub/x
        #9 /job2/sub/x, opened at line 11: 101 (p) exited at line 12 with it open as handle 11

    Possible leaks: 1
      1 file opened in p by openat: /etc/d
        #10 /etc/d, opened at line 13: still open in 100 (p) as handle 3

    Pipes kept from ending: none

    """

  expect_findings("-b", trace, expected)
}

test "handles are grouped by their stacks, as leaks are" with scenarios {
  trace = """
    100 execve("/bin/p", ["p"], 0x1 /* 1 var */) = 0
    100 openat(AT_FDCWD, "/d/a", O_RDONLY) = 3
     > /lib/libc.so.6(open64+0x51) [0xf7a81]
     > /bin/p(load+0x1d) [0x1100]
    100 openat(AT_FDCWD, "/e/b", O_RDONLY) = 4
     > /lib/libc.so.6(open64+0x51) [0xf7a81]
     > /bin/p(load+0x1d) [0x1100]
    100 pipe2(0x7ffc, 0) = -1 EMFILE (Too many open files)
     > /lib/libc.so.6(open64+0x51) [0xf7a81]
     > /bin/p(run+0x1d) [0x1300]
    100 openat(AT_FDCWD, "/d/c", O_RDONLY) = 5
     > /lib/libc.so.6(open64+0x51) [0xf7a81]
     > /bin/p(save+0x1d) [0x1200]
    100 exit_group(1) = ?

    """

  expected = """
    Proven leaks: 3
      2 files opened in p by openat
          at /lib/libc.so.6(open64+0x51) [0xf7a81]
          at /bin/p(load+0x1d) [0x1100]
        #1 /d/a, opened at line 2: 100 (p) exited at line 14 with it open as handle 3
        #2 /e/b, opened at line 5: 100 (p) exited at line 14 with it open as handle 4
      1 file opened in p by openat: /d/c
          at /lib/libc.so.6(open64+0x51) [0xf7a81]
          at /bin/p(save+0x1d) [0x1200]
        #3 /d/c, opened at line 11: 100 (p) exited at line 14 with it open as handle 5

    Possible leaks: none

    Pipes kept from ending: none

    Out of handles: 1
      100 (p) had 2 known handles at line 8, when pipe2 failed.
        2 handles opened in p by openat
            at /lib/libc.so.6(open64+0x51) [0xf7a81]
            at /bin/p(load+0x1d) [0x1100]
          handle 3: #1 /d/a, opened at line 2
          handle 4: #2 /e/b, opened at line 5

    Most handles at once: 3
      100 (p) had 3 known handles at line 11.
        2 handles opened in p by openat
            at /lib/libc.so.6(open64+0x51) [0xf7a81]
            at /bin/p(load+0x1d) [0x1100]
          handle 3: #1 /d/a, opened at line 2
          handle 4: #2 /e/b, opened at line 5
        1 handle opened in p by openat: /d/c
            at /lib/libc.so.6(open64+0x51) [0xf7a81]
            at /bin/p(save+0x1d) [0x1200]
          handle 5: #3 /d/c, opened at line 11

    """

  expect_findings("--peak -b", trace, expected)
}

// `masked` is what's left once numbers are ignored.
table Folder | path: Str | masked: Str {
  here       | ""        | ""
  root       | "/"       | "/"
  job        | "/j1/"    | "/j*/"
  other_job  | "/j22/"   | "/j*/"
  below_job  | "/j1/s/"  | "/j*/s/"
}

table Leaf | text: Str | masked: Str {
  a        | "a"       | "a"
  b        | "b"       | "b"
  c        | "c"       | "c"
  first    | "1"       | "*"
  second   | "20"      | "*"
  log      | "a3.log"  | "a*.log"
}

// Returns the heading of each group, with the largest group first.
fn expected_groups(paths: [(Folder, Leaf)], noun: Str, indent: Str) -> List<Text> {
  groups = paths.group_by(((folder, leaf)) => {
    neighbors = paths.filter(other => other.0.masked == folder.masked)
    kinds = Set.of(neighbors.map(other => copy other.1.masked))
    folder.masked + if kinds.size >= 4 { "*" } else { leaf.masked }
  })

  groups.keys().sorted_by(pattern => -groups[pattern].size).map(pattern => {
    names = Set.of(groups[pattern].map(((folder, leaf)) => folder.path + leaf.text)).keys()
    name = if names is [only] { copy only } else { copy pattern }
    "{indent}{groups[pattern].size.with_noun(noun)} opened by open: {name}"
  })
}

test "each list takes its own crowded folders together, and loses no file" (
  paths: [(Folder, Leaf); 24],
  cuts: [u8; 2],
  harmless: [(Folder, Leaf); 4],
) {
  // It runs out after some of its opens, and closes some of its files before it exits.
  (before_failure, closed) = (cuts[0] % 25, cuts[1] % 25)
  var lines = List.filled_by(24, at => {
    "1 open(\"{paths[at].0.path}{paths[at].1.text}\", O_RDONLY) = {at + 3}"
  })

  lines.insert(before_failure, "1 dup(3) = -1 EMFILE (Too many open files)")
  lines.append(["1 close_range(0, {closed + 2}, 0) = 0", "1 exit_group(0) = ?"])
  ignores = harmless.first_items(each(0, 4)).map(((folder, leaf)) => folder.path + leaf.text)
  leaked = paths[closed..].filter(((folder, leaf)) => not ignores.has(folder.path + leaf.text))
  expect printed(lines, finds_peak: true, ignores).filter(line => line.contains(" opened by "))
    == expected_groups(leaked, "file", "  ")
      + expected_groups(paths[..before_failure], "handle", "    ")
      + expected_groups(paths, "handle", "    ")
}
