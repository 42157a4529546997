# Notes

## Rules that must always hold
1. A file stays open until its last copy closes, in whichever process that is, and no longer.
2. A reused handle number never joins two lifetimes.
3. A handle that may have been opened before the trace began is never reported as a proven leak.
4. A child starts with exactly its parent's handles, and a new program loses exactly those that are
   marked close-on-exec.
5. A call that's split across lines counts once, just as if it had been on one line. With `-T`, that
   goes for its seconds too.
6. Every leak is either counted as ignored or reported once, under the place where it was opened.
7. Nobody is blamed for keeping a pipe from ending unless they held its other end, and a hang names
   everyone who did, whatever is ignored. That leaves out holders by a path that isn't followed, and
   copies that are "not seen".
8. A list of a process's handles has every known handle that it had at that line, exactly once, and
   no other, whatever is closed or reused later.
9. Ignoring a file never changes another file's lifetime, or whether its leak is proven.
10. Once the trace shows that a process is dead, it holds no file.
11. Nobody is said to wait to read a file that's only a write end, or to write to one that's only a
    read end. Socket pairs and pipes reopened with O_RDWR go both ways, and so may a pipe that wasn't
    seen being made.

## Other rules
These are the ones that neither SPEC.md nor README.md gives.

Files and leaks:
- A handle from before the trace is taken not to be marked close-on-exec, unless a call shows
  otherwise.
- A split close, fork or exit_group takes effect on its first line, and a split open, dup or exec on
  its last. A close that fails with anything but EBADF still frees its number.
- Without stacks, leaks are grouped by program, call and name. Numbers in the name are ignored, and
  for a file made with O_EXCL, only its folder counts.
- Groups become one folder's only if they're in one list, and have the same program, call and folder,
  ignoring numbers. That's named like `data/*`, `/job*/*` or `*`, and a subfolder is another folder.
  It's only for the calls that open by path: open, openat, openat2, creat, open_tree and fspick.

Processes and threads:
- If a wait4, waitid or waitpid shows that a process is dead, and the trace hasn't shown it ending,
  it ends on that call's last line, with all its threads. It's "killed" if the call shows a kill, and
  "not seen" if the call shows an exit or reaps it with no status.
- Threads that one call ends are taken to go in the order of their ids.
- A process whose id the trace never gives is called "first".
- Until the first process is seen to start a program, it may have threads that the trace hasn't
  shown, so a thread's exit call doesn't end it. With `--threads`, it goes by the id that acts first,
  unless an exec shows its own.

Races between threads:
- If a thread opens or closes a file while another is forking, the child is taken to have a copy,
  and that file's leak is never proven. That covers a call that takes effect between the fork's two
  lines, before the child has done anything, and a close that's unfinished when the fork begins.
- The same doubt falls on a file that a dup2 replaces during a fork, and on one whose close-on-exec
  mark changes. The child's copy of that is taken to be unmarked. For a dup2, an unshare counts as
  a fork.
- A call can't tell which file a number is for if it overlaps another thread's successful dup2 or
  dup3 onto that number, or if the number is given out again between its two lines. A copy is then
  listed as a file of its own, "not seen", and a reopening of a pipe isn't followed. A reopening that
  only overlaps a close is followed.

Handles that are sent:
- A handle that's sent over a socket pair keeps its file open only if the trace shows it arriving.
  Otherwise, and over any other socket, that file's leak is never proven.
- A handle that arrives is listed as a file of its own, "received", if it was only peeked at, or if
  the trace doesn't show which of several waiting messages it came in. That's so when sends overlap,
  receives overlap, or a read of the socket had no room for handles or was cut short.
- That's so for good once a pair has carried handles in a sendmmsg or recvmmsg, in a message that's
  empty or addressed, or in a list that strace shortened. The same goes after a connect on it, a send
  that never returned, any pidfd_getfd or any unreadable line, and once either end has been sent
  and any handle has then arrived unrecognized. It also goes for every open pair after a copy that's
  "not seen" for a race, or a send that overlaps a dup2 onto its socket or one of its handles.

Gaps, each of which gets a warning:
- A line that can't be read is skipped, and no file that was open across it is a proven leak.
  That includes a call whose flags are numbers, or whose name has other text run into it.
- No leak at all is proven if the trace is seen to have missed a close, has an id that no fork
  explains, or doesn't follow children.
- The warning about threads that may not have been traced is left out if there's one about children.

Waits on pipes, which include socket pairs:
- A wait is a read, write, poll, select or epoll wait. A restart_syscall counts as the poll that it
  goes on with.
- A hang is forgotten if the process goes on to use the pipe or waits on it again, or for a poll, if
  a later poll returns.
- A write or send that takes fewer bytes than it's shown being given is a hang, as well as a write,
  if its thread gets a signal, is stopped or is killed before it makes another call. If the signal is
  SIGPIPE, the writer has found the pipe's end instead.
- Only the entries that strace shows of a list count as given. vmsplice and sendmmsg can come up
  short, but not sendfile, splice or tee, whose counts are limits.
- An epoll's watch is judged when the wait is cut short. It isn't waited for if it has been deleted,
  or its file has ended. With EPOLLET, it waits to write only if its process's latest write to that
  end failed with EAGAIN or came up short.

Blame for pipes:
- A pipe that did end while someone waited is blamed on its last holder if that was killed or had
  outlived its parent. It's also blamed on one that held it above handle 2 and never wrote to it,
  if that one exited or another process had written.
- A reader finds that end by an empty read, and a writer by EPIPE or SIGPIPE. The holder's kill, exec
  or dup2 may be printed after that, and still counts unless the socket was shut down.
- A writer's wait isn't blamed on a last holder that had read, and a poll before an EPIPE isn't
  counted as a wait.
- A pipe that nobody waited on is listed if, when the trace ends, it has a reader, and its write end
  is with a process that never wrote to it. It's listed once, by its first file that can still be
  read. A socket pair is never listed this way.
- A pipe that a threaded or polling process keeps to itself isn't reported. It doesn't keep it to
  itself once another process has used it, or has started a program with a file of either end as
  handle 0, 1 or 2. A handle that the exec closes doesn't count.

Reopened pipes:
- An open of /dev/fd/N, /proc/self/fd/N, /dev/stdin, /dev/stdout or /dev/stderr is followed if the
  opener's handle of that number is on a followed pipe, even by O_PATH. A socket pair can't be reopened.
- The new file joins the read end for O_RDONLY, the write end for O_WRONLY or a creat, both for O_RDWR
  and neither for O_PATH, whichever end was named.
- Every rule about pipes takes an end's files together. An end lasts until its last file ends, and
  holding or using any of them counts. If one call ends several, the highest number is the last.
- An end that's reopened after it has ended can end again, and each ending is blamed by itself.
- A wait names the file that was waited on, and "made it" names the call that made the pipe.

Waits that can't be followed, which get a warning but don't stop a leak being proven:
- These are a hang in a poll whose list strace has shortened, and one in a read of an unfollowed file
  that was opened by one of the paths above, or by any path that doesn't begin with /dev/. That's the
  path in the call, whatever -y says of it.
- Each is forgotten just as a hang on a pipe is. A process's next shortened poll counts as waiting
  again, unless the two overlap.
- Each warning comes once, and lists the lines where the calls began, in order. They come after any
  others, the one about polls first.

Ignored files:
- Any NAME can be ignored, even one that isn't a path, such as "unknown". `/` doesn't take an empty
  name.
- A wait with no holders to name is left out if it was on an ignored file, and so is a pipe that
  ended late.
- Otherwise, the last holder of a pipe that ended late is judged by the files that it let go last and
  that aren't ignored, if there are any. No earlier holder is blamed instead, and the pipe isn't
  listed as one that nobody waited on.
- A pipe that nobody waited on is judged and listed by its files that aren't ignored.

Running out, and the peak:
- A process runs out on the last line of the call that failed, in any of its threads. That includes a
  call whose first line is from before the trace, and one that returns after its process has exited
  and so has no handles.
- An id that does nothing but run out gets no warning that no fork explains it.
- Processes are listed in order of first failure. Of the failures at which one had the most known
  handles, the first is shown.
- If a process's threads have tables of their own, it has the handles in all of them. One that has
  the same number and file in several counts once.
- The peak is taken once a line has taken effect, and names the program that's running then. Ties go
  to the earliest line, and then the lowest id.
- The first process has its handles from before the trace from line 1. Any other that no fork
  explains has them from its first call about handles or processes.
- Handles are grouped as leaks are. The largest group comes first, and ties go to the lowest handle.

Seconds:
- With `-T`, a call on one line returns that much later than its stamp. A file lasts from its open's
  return to its close's start, or to a dup2's or exec's return.
- A split call goes by its stamps. Its length only says how many days a time of day has gone round.
- A wait that lasts until the next stamp takes it from any process's line, and takes no time if
  there's none.
- Seconds that would be negative aren't given. That can happen with `-t -T`, whose stamps are coarse.
