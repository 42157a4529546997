# Reviews

Bugs 1 and 3 of the first review, and 1, 2 and 3 of the second, have since been fixed. The owner has
settled that `--ignore` doesn't quiet a hang.

## 2027-01-07, after `--ignore`

Tried, with strace 6.1: real traces of gcc, make, sh, bash, Perl, Python, Node, Go and Rust; hangs in
Python, Node, Go and the shells; 20 sets of strace options, to a file and to standard error; attaching
to a threaded process; odd paths for `--ignore`; empty input, a folder, the program's own report and a
full disk; and made-up traces with 10,000 forks, 10,000 threads or 50,000 interrupted waits, of which
the slowest took 15 s. I saw no panic and no wrong lifetime. There are four bugs, worst first.

### 1. A program that has ever had a thread can hang on a child's pipe, and nothing is reported
The parent gives a pipe to a child as its output, forgets to close its own write end, and reads. The
child prints nothing.

    1 execve("/srv", [], 0) = 0
    1 clone(child_stack=0x1, flags=CLONE_VM|CLONE_FILES|CLONE_THREAD) = 2
    2 exit(0) = ?
    1 pipe2([3, 4], O_CLOEXEC) = 0
    1 vfork() = 3
    3 dup2(4, 1) = 1
    3 execve("/bin/true", [], 0) = 0
    3 exit_group(0) = ?
    1 read(3,  <unfinished ...>

- Right: "Kept open by 1 (srv) itself as handle 4", as it says without lines 2 and 3. NOTES.md excuses
  only a pipe that a process "keeps to itself", and this one was another program's standard output.
- Got: "Pipes kept from ending: none", with no warning.
- Real Python and Go programs gave the same with `true` as the child. With `echo hi`, both were blamed.

### 2. A Node program's hang on a pipe is missed, with no warning
    strace -f -o trace timeout --foreground 1 \
      node -e 'require("child_process").exec("sleep 2 & echo hi", () => {})'

- Right: sleep is named, since it holds the other end of both of the child's outputs when node's
  epoll_pwait is cut short. Node 22.23's trace has no EPOLL_CTL_ADD for them, only io_uring_enter, so
  at the least there's a warning, as for the other waits that can't be followed. README.md's limit
  on io_uring is only about what it opens and closes.
- Got: "Pipes kept from ending: none", with no warning. If sleep is left to finish, it is named.

### 3. A Go program is said to wait to write to a read end, and to read from a write end
Go asks epoll for both directions on every pipe.

    1 execve("/srv", [], 0) = 0
    1 epoll_create1(EPOLL_CLOEXEC) = 3
    1 pipe2([4, 5], O_CLOEXEC) = 0
    1 epoll_ctl(3, EPOLL_CTL_ADD, 4, {events=EPOLLIN|EPOLLOUT|EPOLLRDHUP|EPOLLET, data={u32=4, u64=4}}) = 0
    1 fork() = 2
    1 close(5) = 0
    1 epoll_pwait(3,  <unfinished ...>

- Right: "Pipes kept from ending: 1", for the wait to read. A read end can't be written to.
- Got: 2, of which the second is "1 (srv) waited to write to handle 4 (#2 pipe, read end)".
- A real `exec.Command("sh", "-c", "sleep 2 & echo hi").Output()`, killed after a second, gave 4 for
  its 2 pipes. One that forgot to close cat's `StdinPipe` gave "waited to read handle 6 (#27 pipe,
  write end)", and blamed the innocent cat: "Kept open by 2998 (cat) … as handle 0. It never wrote to it."

### 4. With `-k`, a Rust stack frame is unreadable, and a proven leak becomes only possible
    1 execve("/k", [], 0) = 0
    1 open("/etc/passwd", O_RDONLY) = 3
     > /k(drop_in_place<Box<dyn Fn<()>+Output = u64>>+0x2e) [0x1596e]
    1 exit_group(0) = ?

- Right: "Proven leaks: 1" and no warning. README.md offers `-k`, and strace prints such frames.
- Got: "Proven leaks: none", the leak as possible "unless its close is missing", and "Couldn't read
  line 3. Use strace -o …".
- Seen with `strace -f -k -o` on a Rust program, built with `-C force-frame-pointers=yes`, that leaks
  one file and drops a `Box<dyn Fn() -> u64>` which owns another. Without `-k`, its leak is proven.

### For the owner to decide
These follow README.md or NOTES.md, but could hurt a user.
- **A hang that ends in a timeout or a tidy shutdown exits with 0.** With `sleep 2 & echo hi` as the
  child, that's so for Python's `subprocess.run(…, capture_output=True, timeout=1)`, and for asyncio's
  `communicate()` stopped by Ctrl-C. A poll that returns isn't a hang, and makes earlier ones forgotten.
- **A hang on a named pipe exits with 0** if it's in the open (`cat fifo`) or in a write. A holder that
  opened a pipe as /proc/PID/fd/1 is left out with no warning.
- **A parent's leak is hidden if a child later closes its copy.**
  `sh -c 'exec 7</etc/passwd; (sleep .2; exec 7<&-) &'` exits with 0, since only the last holder counts.
- **`--ignore /dev/urandom`, the ticket's own example, does nothing on a `-yy` trace,** where the NAME
  is `/dev/urandom<char 1:9>`. Nor does `--ignore /josé` on any trace, since strace spells that
  `/jos\303\251`.
- **`--ignore /dev` doesn't quiet a hang on /dev/fd/63.** That's the open question in NOTES.md.

## 2027-01-07, a second look

Tried what the review above didn't, on the same code: writers that block; Ctrl-C to a whole process
group, 50 times; the durations from `-tt`; attaching to a program that's hung or about to run out;
real traces of Java, git, tar, recursive make, gdb, valgrind, vim, script and sqlite3; strace's
`-e signal=none`, `-ff`, `-xx`, `-z` and `-A`; CRLF; a trace given twice; and two traces of `make -j8`
cut short at 5,500 places. I saw no panic. There are five more bugs, worst first.

### 1. A hang in a large write to a full pipe is missed, and the exit is 0
    strace -f -o trace timeout 1 sh -c 'dd if=/dev/zero bs=1M | sleep 5'

dd blocks until the signal, and its write then returns the part that fitted:

    2 write(1, "\0\0"..., 1048576 <unfinished ...>
    2 <... write resumed>) = 65536
    2 --- SIGTERM {si_signo=SIGTERM, …} ---
    2 +++ killed by SIGTERM +++

- Right: "(dd) waited to write to handle 1", and "Kept open by … (sleep) … It never read from it", as
  it says with `bs=4k`. NOTES.md blames a write that a signal cuts short on whoever held the other end.
- Got: "Pipes kept from ending: none", no warning and exit 0.
- The commonest such deadlock is missed too, where a parent waits for a child before reading its
  output. With `cat` of a 1 MB file as the child, Python's `Popen.wait()` and Java's `waitFor()` both
  gave "none".

### 2. With `-tt`, a call that blocks on one line gets the wrong durations
    1 10:00:00.000000 execve("/srv", [], 0) = 0
    1 10:00:00.000000 pipe2([3, 4], 0) = 0
    1 10:00:00.000000 accept(5, NULL, NULL) = 6 <60.000000>
    1 10:01:00.000100 close(6) = 0
    1 10:01:00.000200 read(3, 0x1, 1) = ? ERESTARTSYS (To be restarted) <30.000000>
    1 10:01:30.000300 +++ killed by SIGINT +++

- Right: the connection lasted 0.000100 s and the wait 30 s, as it says if those two calls are split.
  README.md says that `-tt` adds how long things lasted, and rule 5 that splitting changes nothing.
- Got: 60.000100 under SECONDS, and "waited to read handle 3 … at line 5 (0.000000 s)".
- On real `-tt -T` traces, a 2 s hang was given as 0.000000 s, and a connection that a server closed
  at once as 2.96 s. Any server with one thread has its idle time added to each connection.

### 3. With `-e signal=none`, a dead process keeps its files and is blamed for a hang
That option also hides "+++ killed by", but the parent's wait4 still shows the death.

    strace -f -e signal=none -o trace timeout --foreground 1 \
      sh -c 'x=$(sleep 5 & kill $!; wait; sleep 2)'

- Right: only `sleep 2` is named, as it is without the option, or else there's a warning. Rule 7 blames
  nobody who didn't hold the other end, and README.md doesn't rule the option out.
- Got: the killed job is named too, "Kept open by 8721 (sh) … as handle 1", though an earlier line has
  `wait4(-1, [{WIFSIGNALED(s) …}], …) = 8721`. There's no warning.
- Against rule 1, `sh -c 'exec 7</etc/passwd; sleep 5 & sleep .1; kill $!; wait; exec 7<&-'` gives a
  leak that's "still open in 8735 (sleep)", and exit 1. Without the option it exits with 0.

### 4. After attaching, handles that the trace shows in use are left out, and so is a hang on one
    7 pread64(4</db/a>, "x", 1, 0) = 1
    7 pwrite64(5</db/b>, "x", 1, 0) = 1
    7 accept4(3<socket:[9]>, 0x1, [16], 0) = -1 EMFILE (Too many open files)

- Right: three handles from before the trace, by name. README.md excuses only those that "the trace
  never shows", and with read and write in place of the first two calls, those two are listed.
- Got: an empty table, and "7 had 0 known handles at line 3".
- A real process, traced by `strace -f -y -p`, showed 16 handles and ran out. The report listed
  5, and left out the largest group, of 10, which it had just used in pread64 and newfstatat.
- Attaching to a program that hangs in select gives this trace, "Pipes kept from ending: none" and
  exit 0. If it hangs in read, the wait is reported.

      8748  pselect6(1, [0<pipe:[38620]>], NULL, NULL, NULL, NULL <detached ...>

### 5. A poll that waits only for a pipe to end isn't seen as a wait
    1 execve("/srv", [], 0) = 0
    1 pipe2([3, 4], 0) = 0
    1 fork() = 2
    1 close(4) = 0
    2 write(4, "x", 1) = 1
    1 poll([{fd=3, events=POLLHUP}], 1, -1 <unfinished ...>

- Right: "Kept open by 2 (srv) … as handle 4", as it says with POLLIN. NOTES.md blames any poll that's
  cut short, and this one is waiting for nothing but the pipe's end.
- Got: "Pipes kept from ending: none", with no warning. A real C program gave the same with POLLHUP,
  with `events=0` and with POLLRDNORM.

### For the owner to decide
These follow NOTES.md, or use what README.md doesn't offer, but could hurt a user.
- **A recursive `make -j3` that succeeds is reported as three hangs,** in every run. Each
  sub-make's last wait for a job token is interrupted, and it never needs another. The Makefile's
  rules were `all: a b c`, `a b c: ; $(MAKE) 1 2 3 4` and `1 2 3 4: ; sleep .05`.
- **A trace from `-ff -tt` and strace-log-merge misses README.md's own late pipe,** with no warning:
  `sh -c 'x=$(sleep .5 & echo hi)'` exits with 0. With `-xx`, the pipe in
  `bash -c 'cat <(sleep .5 & echo hi)'` is missed likewise, and programs are named in hex.
- **Attaching to a program that hangs in epoll_wait exits with 0,** with no warning that what it's
  watching is unknown. If it hangs in poll, the trace has only a restart_syscall, and the exit is 2.
- **Three made-up traces cost more than README.md suggests.** 100,000 interrupted waits on an epoll of
  1,000 pipes took 44 s. 40,000 reads that timed out, with ten polls after each, took 63 s. After
  50,000 connections had all been closed, 1,000 children with one handle each took 1.7 GB.
