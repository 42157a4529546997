fn decoded(text: Str) -> List<Action> { actions_of(:call(text), []) }

// Describes the handles that a call opens. A star marks one that closes on exec.
fn opened(text: Str) -> List<Text> {
  var found = List<Text>()
  for action in decoded(text) {
    if action is :open(only) { found.push(describe(only)) }
    if action is :open_pair(first, second) { found.append([describe(first), describe(second)]) }
  }

  found
}

fn describe(opening: Opening) -> Text {
  "{opening.number}{if opening.closes_on_exec { "*" } else { "" }} {opening.name}"
}

const three = Mention { number: 3 }

test "calls that open" {
  expect opened(`openat(AT_FDCWD, "a", O_RDONLY|O_CLOEXEC) = 3`) == ["3* a"]
  expect opened(`open("O_CLOEXEC", O_RDONLY) = 3`) == ["3 O_CLOEXEC"]
  expect opened(`openat(AT_FDCWD</x>, "a", O_RDONLY) = 3</x/a>`) == ["3 /x/a"]
  expect opened(`openat2(4, "a", {flags=O_RDONLY|O_CLOEXEC, resolve=0}, 24) = 3`) == ["3* a"]
  expect opened("socket(AF_INET, SOCK_STREAM|SOCK_CLOEXEC, 0) = 3") == ["3* AF_INET socket"]
  expect opened("pidfd_open(7, 0) = 3") == ["3* pidfd_open"]
  expect opened("pipe([3, 4]) = 0") == ["3 pipe, read end", "4 pipe, write end"]
  expect opened("pipe2([3, 4], O_CLOEXEC) = 0") == ["3* pipe, read end", "4* pipe, write end"]
  expect opened("socketpair(AF_UNIX, SOCK_STREAM, 0, [3, 4]) = 0").size == 2
  expect opened("ioctl(3, TIOCGPTPEER, 0x80102) = 4") == ["4* terminal"]
  expect opened("bpf(BPF_PROG_LOAD, 0x7f, 16) = 3") == ["3* bpf"]
  expect opened("seccomp(1, SECCOMP_FILTER_FLAG_NEW_LISTENER, 0x7f) = 3") == ["3* seccomp"]
  expect opened("signalfd4(-1, [], 8, 0) = 3") == ["3 signalfd4"]
  expect opened("clone(flags=CLONE_PIDFD|SIGCHLD, parent_tid=[3]) = 9") == ["3* pidfd"]
  expect opened(`clone3({flags=CLONE_PIDFD, pidfd=0x7f} => {pidfd=[3]}, 88) = 9`) == ["3* pidfd"]
}

fn reopened(text: Str) -> (Int, Bool, Bool)? {
  [:open(opening)] = decoded(text) else panic("it opens one file")
  found = try opening.reopens
  (found.source, found.reads, found.writes)
}

test "opens that name one of the caller's handles" {
  expect reopened(`open("/dev/stdin", O_RDONLY|O_NONBLOCK) = 3`) == (0, true, false)
  expect reopened(`creat("/dev/stderr", 0666) = 3`) == (2, false, true)
  expect reopened(`openat(AT_FDCWD</x>, "/dev/fd/63", O_RDWR) = 3<pipe:[7]>`) == (63, true, true)
  expect reopened(`openat2(4, "/proc/self/fd/5", {flags=O_WRONLY|O_PATH}, 24) = 3`)
    == (5, false, false)
  path = each("/dev/fd", "/dev/fd/", "/dev/fd/3/a", "dev/fd/3", "/proc/7/fd/3", "/dev/stdout2")
  expect reopened("open(\"{path}\", O_RDONLY) = 3") is none
  expect reopened(`memfd_create("/dev/stdin", 0) = 3`) is none
}

test "calls that copy, mark and close" {
  expect decoded(each("dup(3) = 5", "fcntl(3, F_DUPFD, 5) = 5")) == [:duplicate(three, 5, false)]
  expect decoded("fcntl(3, F_DUPFD_CLOEXEC, 0) = 5") == [:duplicate(three, 5, true)]
  expect decoded(each("dup2(3, 5) = 5", "dup3(3, 5, 0) = 5"))
    == [:begin_redirect(5), :redirect(three, 5, false)]
  expect decoded("dup3(3, 5, O_CLOEXEC) = 5") == [:begin_redirect(5), :redirect(three, 5, true)]
  expect decoded(
    each(
      "fcntl(3, F_SETFD, FD_CLOEXEC) = 0",
      "ioctl(3, FIOCLEX) = 0",
      "fcntl(3, F_GETFD) = 0x1 (flags FD_CLOEXEC)",
    )
  ) == [:mark(three, true)]
  expect decoded(each("fcntl(3, F_SETFD, 0) = 0", "ioctl(3, FIONCLEX) = 0"))
    == [:mark(three, false)]
  expect decoded("close(3) = " + each("0", "-1 EINTR (a)", "-1 EIO (a)", "?")) == [:close(three)]
  expect decoded("close_range(3, 4294967295, CLOSE_RANGE_UNSHARE) = 0")
    == [:unshare, :close_range(3, 4294967295)]
  expect decoded("close_range(3, {each("~0", "~0U", "-1")}, 0) = 0")
    == [:close_range(3, 4294967295)]
  expect decoded("close_range(3, 9, CLOSE_RANGE_CLOEXEC) = 0") == [:mark_range(3, 9)]
}

test "calls that start processes, threads and programs" {
  expect decoded(
    each("vfork() = 9", "clone(flags=CLONE_VM|SIGCHLD) = 2 /* 9 in strace's PID NS */")
  ) == [:spawn(Spawn { child: 9, is_thread: false, shares_table: false })]
  expect decoded(`clone3({flags=CLONE_FILES|CLONE_THREAD} => {parent_tid=[9]}, 88) = 9`)
    == [:spawn(Spawn { child: 9, is_thread: true, shares_table: true })]
  expect decoded(`execve("/bin/ls", ["ls"], 0x7f /* 4 vars */) = 0`) == [:exec("ls")]
  expect decoded(`execveat(3, "bin/ls", ["ls"], NULL, 0) = 0`) == [:exec("ls")]
}

test "calls that change nothing" {
  expect decoded(
    each(
      `open("a", O_RDONLY) = -1 ENOENT (No such file or directory)`,
      `execve("a", [], NULL) = -1 ENOENT (No such file or directory)`,
      "clone(flags=SIGCHLD) = ? ERESTARTNOINTR (To be restarted)",
      "close(-1) = -1 EBADF (Bad file descriptor)",
      "dup2(3, 3) = 3",
      "fcntl(3, F_SETFL, O_NONBLOCK) = 0",
      "signalfd4(3, [], 8, 0) = 3",
      "bpf(BPF_MAP_UPDATE_ELEM, 0x7f, 32) = 0",
      "seccomp(SECCOMP_SET_MODE_FILTER, 0, 0x7f) = 0",
      "landlock_create_ruleset(NULL, 0, LANDLOCK_CREATE_RULESET_VERSION) = 3",
      "getpid() = 3",
    )
  ).is_empty()
}

test "a recvmsg drops handles only if it had no room for any" {
  credentials = `msg_control=[{cmsg_type=SCM_CREDENTIALS, cmsg_data={pid=1}}]`
  rights = `msg_control=[{cmsg_type=SCM_RIGHTS, cmsg_data=[3]}]`
  expect decoded("recvmsg(3, \{{credentials}, msg_flags=0}, 0) = 1")
    == [:flow(:transfer(three, :reading, false))]
  expect decoded("recvmsg(3, \{{credentials}, msg_flags=MSG_CTRUNC}, 0) = 1")
    == [:flow(:transfer(three, :reading, true))]
  expect decoded("recvmsg(3, \{{rights}, msg_flags=MSG_CTRUNC}, 0) = 1")
    == [:flow(:transfer(three, :reading, false)), :receive(3, [three], false)]
}

test "a damaged call is unreadable" {
  expect decoded(
    each("close(3", "close() = 0", "pipe([3]) = 0", "pipe([3, 3]) = 0", "dup(3) = 4294967296")
  ) == [:aside(:unreadable)]
}

test "no call's flags are taken for others when -X prints them as numbers" {
  (call, flag) = each(
    (`openat(3, "a", @) = 4`, "O_CLOEXEC"),
    (`openat2(3, "a", {flags=@, resolve=0}, 24) = 4`, "O_CLOEXEC"),
    ("socket(AF_UNIX, @, 0) = 3", "SOCK_CLOEXEC"),
    ("pipe2([3, 4], @) = 0", "O_CLOEXEC"),
    ("dup3(3, 4, @) = 4", "O_CLOEXEC"),
    ("fcntl(3, @, 0) = 4", "F_DUPFD_CLOEXEC"),
    ("ioctl(3, @) = 0", "FIOCLEX"),
    ("close_range(3, 4, @) = 0", "CLOSE_RANGE_CLOEXEC"),
    ("unshare(@) = 0", "CLONE_FILES"),
    ("clone(flags=@) = 9", "CLONE_FILES"),
    (`clone3({flags=@}, 88) = 9`, "CLONE_FILES"),
    (
      `sendmsg(3, {msg_control=[{cmsg_level=SOL_SOCKET, cmsg_type=@, cmsg_data=[4]}]}, 0) = 1`,
      "SCM_RIGHTS",
    ),
    (`poll([{fd=3, events=@}], 1, -1) = ?`, "POLLIN"),
  )

  expect not decoded(call.replace("@", flag)).has(:aside(:unreadable))
  expect decoded(call.replace("@", "0x5451" + each(copy "", " /* {flag} */")))
    == [:aside(:unreadable)]
}

test "any call runs out if it fails with EMFILE, and does nothing else that it didn't" {
  call = each(
    `openat(AT_FDCWD, "a", O_RDONLY)`,
    "clone(flags=CLONE_PIDFD|SIGCHLD)",
    "clone(flags=0x1011)",
    "close(3)",
    "recvmsg(3, 0x7f, 0)",
    `poll([{fd=3}], 1, 0)`,
    "never_heard_of(1)",
  )

  others = decoded("{call} = -1 ENFILE (Too many open files in system)")
  expect not others.any(action => action is :aside(:ran_out(_)))
  expect decoded("{call} = -1 EMFILE (Too many open files)")
    == others + [:aside(:ran_out(call.cut('(').0))]
  expect decoded(`open("= -1 EMFILE (a)", O_RDONLY) = -1 ENOENT (b)`).is_empty()
}
