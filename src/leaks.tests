import ./tests/helpers { exits, opens, replay_of, starts, verdicts }

// Returns the ids of the files in each group.
fn groups(trace: [Text]) -> List<List<FileId>> {
  by_site(replay_of(trace)).map((_, group) => group.map(leak => leak.file))
}

test "a leak is proven by its last holder's exit" {
  expect verdicts([opens, exits]) == [:proven]
  expect verdicts([opens, "1 fork() = 2", "1 close(3) = 0", "2 exit_group(0) = ?"]) == [:proven]
  expect verdicts([opens, "1 fork() = 2", exits, "2 close(3) = 0"]).is_empty()
}

test "a standard stream isn't a leak, but the handle that it was copied from is" {
  expect verdicts([opens, "1 dup2(3, 1) = 1", "1 close(3) = 0", each(exits, "")]).is_empty()
  expect verdicts([opens, "1 dup2(3, 1) = 1", exits]) == [:proven]
}

test "a handle from before the trace is only a possible leak, even through a copy" {
  expect verdicts([`1 write(5, "a", 1) = 1`, exits]) == [:possible(:not_seen_opened)]
  expect verdicts([opens, "1 dup2(0, 3) = 3", exits]) == [:possible(:not_seen_opened)]
  expect verdicts(["1 <... open resumed>) = 3", "1 dup(3) = 4", exits])
    == [:possible(:not_seen_opened)]
  expect verdicts(["1 close(3) = 0", opens, exits]) == [:proven]
}

test "one thread's exit proves no leak in a process that strace attached to" {
  expect verdicts([
    "2 futex(0x7f, FUTEX_WAIT, 0, NULL <unfinished ...>",
    opens,
    "1 exit(0) = ?",
    "1 +++ exited with 0 +++",
  ]) == [:possible(:still_open)]
}

test "a file that might yet have been closed is only a possible leak" {
  expect verdicts([opens]) == [:possible(:still_open)]
  expect verdicts([opens, "1 +++ killed by SIGINT +++"]) == [:possible(:holder_killed)]
  expect verdicts([opens, each("1 clos", "2 close(3) = 0", opens), exits])
    == [:possible(:trace_has_gaps)]
  expect verdicts(["1 clos", opens, exits, "1 clos"]) == [:proven]
}

test "a close that's misread proves no leak" {
  glued = verdicts([starts, `open("a", O_RDONLY) = 3`, "workingclose(3) = 0", "exit_group(0) = ?"])
  raw = verdicts([opens, "1 fcntl(3, 0x2, 0x1) = 0", `1 execve("x", [], NULL) = 0`, exits])
  expect glued == [:possible(:trace_has_gaps)] and raw == [:possible(:trace_has_gaps)]
}

test "a terminal that openpty opens and closes isn't a leak from before the trace" {
  expect verdicts([
    "1 fork() = 2",
    `1 open("/dev/ptmx", O_RDWR) = 3`,
    "1 ioctl(3, TIOCGPTPEER, 0x102) = 4",
    "1 close(3) = 0",
    "1 close(4) = 0",
  ]).is_empty()
}

test "leaks are grouped by program, call and kind of name" {
  expect groups([
    `1 open("job-1", O_RDONLY) = 3`,
    `1 open("config", O_RDONLY) = 4`,
    `1 open("job-22", O_RDONLY) = 5`,
    `1 open("/tmp/aXb", O_CREAT|O_EXCL, 0600) = 6`,
    `1 open("/tmp/cYd", O_CREAT|O_EXCL, 0600) = 7`,
    `1 execve("other", [], NULL) = 0`,
    `1 open("config", O_RDONLY) = 8`,
  ]) == [[0, 2], [1], [3, 4], [5]]
}

test "stacks tell callers apart, whatever the names are" {
  expect groups([
    `1 open("a", O_RDONLY) = 3`,
    " > load",
    `1 open("a", O_RDONLY) = 4`,
    " > save",
    `1 open("b", O_RDONLY) = 5`,
    " > load",
  ]) == [[0, 2], [1]]
}

// Opens each name by a call such as `open("?", O_RDONLY)`, from handle `first` up.
fn opening(call: Str, names: [Str], first: Int = 3) -> List<Text> {
  List.filled_by(names.size, at => "1 {call.replace("?", names[at])} = {first + at}")
}

fn patterns(lines: [Text]) -> List<Text> {
  by_site(replay_of(lines))
    .map((heading, _) => if heading.site is :call(caller) { copy caller.pattern } else { "" })
}

const plain_open = `open("?", O_RDONLY)`

test "four groups in one folder become one, and three don't, however many files they have" {
  expect patterns(opening(plain_open, ["d/a", "d/b", "d/c", "d/e"])) == ["d/*"]
  expect patterns(opening(plain_open, ["a", "b", "/c", "1", "d"])) == ["*", "/c"]
  expect patterns(opening(plain_open, ["/a", "/b", "/c", "/d"])) == ["/*"]
  expect patterns(opening(plain_open, ["d/a1", "d/a2", "d/b", "d/b", "d/c", "d/e/f"]))
    == ["d/a*", "d/b", "d/c", "d/e/f"]
}

test "the numbers in a folder are ignored for files that are made with O_EXCL too" {
  made = `open("?", O_CREAT|O_EXCL, 0600)`
  expect patterns(opening(made, ["j1/a", "j1/b", "j1/c", "j1/d", "j2/a"])) == ["j1/*", "j2/*"]
  expect patterns(opening(made, ["j1/a", "j2/b"]) + opening(plain_open, ["j3/c", "j3/d"], 5))
    == ["j*/*"]
}

test "a folder is only crowded by one program and one call, without stacks, in one list" {
  three = opening(plain_open, ["a", "b", "c"])
  fourth = `1 open("d", O_RDONLY) = 6`
  rest: List<Text> = match each(0..4) {
    0 => [`1 execve("other", [], NULL) = 0`, fourth]
    1 => [`1 creat("d", 0600) = 6`]
    2 => [fourth, " > load"]
    else => ["1 fork() = 2", "1 close_range(3, 5, 0) = 0", fourth, "2 exit_group(0) = ?"]
  }

  expect patterns(three + rest).size == 4
}

test "names are only taken together if they're paths" {
  (call, count) = each(
    (`openat(AT_FDCWD, "?", O_RDONLY)`, 1),
    (`openat2(AT_FDCWD, "?", {flags=O_RDONLY}, 24)`, 1),
    (`creat("?", 0600)`, 1),
    (`open_tree(AT_FDCWD, "?", 0)`, 1),
    (`fspick(AT_FDCWD, "?", 0)`, 1),
    (`memfd_create("?", 0)`, 4),
    (`mq_open("?", O_RDONLY)`, 4),
    ("socket(?, SOCK_STREAM, 0)", 4),
  )

  expect patterns(opening(call, ["a", "b", "c", "d"])).size == count
}

// Each of these lets go of handle 3 by the time that a new program starts.
const closings: List<Text> = [
  "close(3) = 0",
  "dup2(2, 3) = 3",
  "dup3(2, 3, O_CLOEXEC) = 3",
  "close_range(3, 3, 0) = 0",
  "close_range(3, 3, CLOSE_RANGE_CLOEXEC) = 0",
  "fcntl(3, F_SETFD, FD_CLOEXEC) = 0",
  "ioctl(3, FIOCLEX) = 0",
]

const noises: List<Text> = [
  "", "ok", "7", "7 ", ".", "[1/3] ", "(a) ", " * ", " > ", " | ", "--- ", "f(",
]

test "whatever a program prints before a close, its file isn't a proven leak" {
  printed = each(noises) + each(noises)
  label = each("", "[pid 2] ")
  expect not verdicts([
    starts,
    if label.is_empty() { "" } else { "fork() = 2" },
    "{label}open(\"a\", O_RDONLY) = 3",
    "{printed}{label}{each(closings)}",
    "{label}execve(\"x\", [], NULL) = 0",
    "{label}exit_group(0) = ?",
  ]).has(:proven)
}

test "one id on any call, or an execve as the first, is enough to prove a leak" {
  (first, label) = each(
    (starts, ""),
    (`execve("p", [], NULL) = -1 ENOENT (No such file or directory)`, ""),
    ("1 getpid() = 1", "1 "),
    ("getpid() = 1", "[pid 1] "),
  )

  before = each("", "strace: Process 1 attached", `--- SIGALRM {si_signo=SIGALRM} ---`)
  expect verdicts([before, first, "{label}open(\"a\", O_RDONLY) = 3", "{label}exit_group(0) = ?"])
    == [:proven]
}
