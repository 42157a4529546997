# Reviews

## 2027-01-07, after `--ignore`

Tried, with strace 6.1: real traces of gcc, make, sh, bash, Perl, Python, Node, Go and Rust; hangs in
Python, Node, Go and the shells; 20 sets of strace options, to a file and to standard error; attaching
to a threaded process; odd paths for `--ignore`; empty input, a folder, the program's own report and a
full disk; and made-up traces with 10,000 forks, 10,000 threads or 50,000 interrupted waits, of which
the slowest took 15 s. I saw no panic and no wrong lifetime. There are four bugs, worst first.

### 1. A program that has ever had a thread can hang on a child's pipe, and nothing is reported
The parent gives a pipe to a child as its output, forgets to close its own write end, and reads. The
child prints nothing.

    1 execve("/srv", [], 0) = 0
    1 clone(child_stack=0x1, flags=CLONE_VM|CLONE_FILES|CLONE_THREAD) = 2
    2 exit(0) = ?
    1 pipe2([3, 4], O_CLOEXEC) = 0
    1 vfork() = 3
    3 dup2(4, 1) = 1
    3 execve("/bin/true", [], 0) = 0
    3 exit_group(0) = ?
    1 read(3,  <unfinished ...>

- Right: "Kept open by 1 (srv) itself as handle 4", as it says without lines 2 and 3. NOTES.md excuses
  only a pipe that a process "keeps to itself", and this one was another program's standard output.
- Got: "Pipes kept from ending: none", with no warning.
- Real Python and Go programs gave the same with `true` as the child. With `echo hi`, both were blamed.

### 2. A Node program's hang on a pipe is missed, with no warning
    strace -f -o trace timeout --foreground 1 \
      node -e 'require("child_process").exec("sleep 2 & echo hi", () => {})'

- Right: sleep is named, since it holds the other end of both of the child's outputs when node's
  epoll_pwait is cut short. Node 22.23's trace has no EPOLL_CTL_ADD for them, only io_uring_enter, so
  at the least there's a warning, as for the other waits that can't be followed. README.md's limit
  on io_uring is only about what it opens and closes.
- Got: "Pipes kept from ending: none", with no warning. If sleep is left to finish, it is named.

### 3. A Go program is said to wait to write to a read end, and to read from a write end
Go asks epoll for both directions on every pipe.

    1 execve("/srv", [], 0) = 0
    1 epoll_create1(EPOLL_CLOEXEC) = 3
    1 pipe2([4, 5], O_CLOEXEC) = 0
    1 epoll_ctl(3, EPOLL_CTL_ADD, 4, {events=EPOLLIN|EPOLLOUT|EPOLLRDHUP|EPOLLET, data={u32=4, u64=4}}) = 0
    1 fork() = 2
    1 close(5) = 0
    1 epoll_pwait(3,  <unfinished ...>

- Right: "Pipes kept from ending: 1", for the wait to read. A read end can't be written to.
- Got: 2, of which the second is "1 (srv) waited to write to handle 4 (#2 pipe, read end)".
- A real `exec.Command("sh", "-c", "sleep 2 & echo hi").Output()`, killed after a second, gave 4 for
  its 2 pipes. One that forgot to close cat's `StdinPipe` gave "waited to read handle 6 (#27 pipe,
  write end)", and blamed the innocent cat: "Kept open by 2998 (cat) … as handle 0. It never wrote to it."

### 4. With `-k`, a Rust stack frame is unreadable, and a proven leak becomes only possible
    1 execve("/k", [], 0) = 0
    1 open("/etc/passwd", O_RDONLY) = 3
     > /k(drop_in_place<Box<dyn Fn<()>+Output = u64>>+0x2e) [0x1596e]
    1 exit_group(0) = ?

- Right: "Proven leaks: 1" and no warning. README.md offers `-k`, and strace prints such frames.
- Got: "Proven leaks: none", the leak as possible "unless its close is missing", and "Couldn't read
  line 3. Use strace -o …".
- Seen with `strace -f -k -o` on a Rust program, built with `-C force-frame-pointers=yes`, that leaks
  one file and drops a `Box<dyn Fn() -> u64>` which owns another. Without `-k`, its leak is proven.

### For the owner to decide
These follow README.md or NOTES.md, but could hurt a user.
- **A hang that ends in a timeout or a tidy shutdown exits with 0.** With `sleep 2 & echo hi` as the
  child, that's so for Python's `subprocess.run(…, capture_output=True, timeout=1)`, and for asyncio's
  `communicate()` stopped by Ctrl-C. A poll that returns isn't a hang, and makes earlier ones forgotten.
- **A hang on a named pipe exits with 0** if it's in the open (`cat fifo`) or in a write. A holder that
  opened a pipe as /proc/PID/fd/1 is left out with no warning.
- **A parent's leak is hidden if a child later closes its copy.**
  `sh -c 'exec 7</etc/passwd; (sleep .2; exec 7<&-) &'` exits with 0, since only the last holder counts.
- **`--ignore /dev/urandom`, the ticket's own example, does nothing on a `-yy` trace,** where the NAME
  is `/dev/urandom<char 1:9>`. Nor does `--ignore /josé` on any trace, since strace spells that
  `/jos\303\251`.
- **`--ignore /dev` doesn't quiet a hang on /dev/fd/63.** That's the open question in NOTES.md.
