# Who Left It Open

Replays a trace from `strace -f` to find leaked handles, the process that kept a pipe from ending,
and what filled one that ran out of handles. It rebuilds every process's table of handles through
copies, forks, threads and new programs, and rejoins calls that are split across lines.

## Running it

Build it with `stet build`, which writes tmp/main, and install that as `who-left-it-open`.

    strace -f -o trace sh -c 'exec 7</etc/passwd; x=$(sleep 1 & echo hi)'
    who-left-it-open trace

The report is like this one, with more rows. The numbers under OPENED and ENDED are lines of the trace.

    FILE  OPENED  BY        ENDED  LAST HOLDER  HANDLE  HOW     NAME
    #5    21      148 (sh)  159    148 (sh)     7       exited  /etc/passwd
    #6    25      148 (sh)  151    148 (sh)     3       closed  pipe, read end
    #7    25      148 (sh)  148    150 (sleep)  1       closed  pipe, write end

    Proven leaks: 1
      1 file opened in sh by openat: /etc/passwd
        #5 /etc/passwd, opened at line 21: 148 (sh) exited at line 159 with it open as handle 7

    Possible leaks: none

    Pipes kept from ending: 1
      148 (sh) waited to read handle 3 (#6 pipe, read end) from line 37 to line 149.
        148 (sh) made it at line 25.
        Kept open by 150 (sleep), a child of 149 (sh) since line 32, as handle 1. It never wrote to it.
        That was the last copy, and it lasted until line 148 (closed).

- With no file, or `-`, it reads standard input. A trace that's still being written is fine.
- `--brief` leaves out the table, and lists three leaks or handles from each place.
- `--ignore PATH` leaves out files that you know are harmless. It can be given many times.
- `--peak` lists the process that had the most handles at once.
- `--threads` is for a trace from `strace -f -p PID`, whose threads were there before it began.
- It exits with 0 if it found nothing, 1 if it has a finding or a warning, 2 if it couldn't read a
  trace, and 3 if the report couldn't be written.

strace's `-k` groups leaks by their stacks, `-y` names handles from before the trace, and `-tt -T` adds
how long things lasted. If you filter the calls, keep
`-e trace=%desc,%network,%process,close_range,unshare,restart_syscall`.

A leak is **proven** if the trace shows the file being opened, and its last holder exiting without
closing it. It's only **possible** if the file is still open, its holder was killed, it wasn't seen
being opened, a fork raced with it, a copy was sent away, or the trace has gaps. NOTES.md
has the finer rules. To attach to a running program, use `strace -f -o FILE -p PID`: a trace with no
process ids proves no leak unless it begins with an execve.

It follows a pipe that's reopened through /dev/fd, /proc/self/fd or /dev/stdout and its like, as in
`cat <(job)`.

Four or more kinds of name in one folder are listed as one place, such as `data/*`.

## Ignoring files

    who-left-it-open --ignore /usr --ignore /dev/urandom trace

A file is ignored if its NAME in the table is PATH, or begins with PATH and a slash. Slashes at the
end of PATH are dropped, so `/` takes every name that begins with one. Nothing else is resolved, and
there are no wildcards. An empty PATH is bad usage, and exits with 2.

Ignored files are left out of the table, where the others keep their numbers, and out of the leaks.
One line after the possible leaks counts those that would have been listed. It isn't a finding, so
the exit is 0 if nothing else is left.

    Ignored leaks: 2

Nobody is reported for holding an ignored file, with these exceptions:
- A hang still names everyone who held the pipe's other end, even by an ignored name like /dev/fd/63.
- The lists of handles below don't change, since an ignored file still fills a process. Nor do warnings.

## Running out of handles

If any call fails with EMFILE, "Too many open files", that's a finding. The report then lists each
process that ran out, at the failure where it had the most handles, even if it closed them later.

    Out of handles: 1
      100 (srv) had 3 known handles at line 9, when accept4 failed. It ran out 2 times.
        2 handles opened in srv by openat: /log
          handle 3: #2 /log, opened at line 2
          handle 5: #2 /log, opened at line 2
        1 handle opened before the trace began
          handle 2: #1 unknown

Tests seldom reach the limit, so `--peak` adds this section. It isn't a finding, and never changes
the exit.

    Most handles at once: 3
      101 (sort) had 3 known handles at line 7.
        2 handles opened in sort by openat: /tmp/run*
          handle 4: #2 /tmp/run1, opened at line 6
          handle 5: #3 /tmp/run2, opened at line 7
        1 handle opened in sh by openat: /in
          handle 3: #1 /in, opened at line 2

A **known** handle is one for any file in the table. Handles that the trace never shows aren't
counted, so a process may have had more. inotify_init can also give EMFILE for another limit, which
is on a user's inotify instances, while the process has few handles.

## Limits

- Named pipes aren't followed, since a path doesn't settle which pipe it is. Nor is any other path to
  a pipe, such as /proc/PID/fd. A read that hangs on one gets a warning, unless it's a named pipe
  under /dev/. A hang in a write, a poll or the open itself doesn't.
- A hang names only those who hold the pipe by a path that's followed. One that opened it as
  /proc/PID/fd/N or /proc/thread-self/fd/N, or whose copy is "not seen", is left out with no warning.
- A death that the trace never shows is missed, so that process seems to keep its files and may be
  blamed. `-e signal=none` hides every kill but those that a traced wait4 or waitid goes on to show,
  and dates those by the wait. It also hides the signal that shows a hang in a large write.
- A filter that hides closes can make a leak seem proven, unless the trace goes on to reuse the number.
- So can io_uring, since what it opens and closes isn't followed. Nor is what fanotify and most ioctls
  open, or a handle that's sent over anything but a socket pair.
- Use `-T` with `-tt`, since a line's stamp only says when its call began. Without `-T`, a wait that's
  cut short on one line is taken to last until the next stamp, and any other call on one line to
  take no time. So a connection's seconds may include the wait in accept.
- A hang is missed if its pipe was added to an epoll after the wait began, or if it's a read by
  vmsplice.
- strace shows 32 entries of a poll unless `-s` allows more. A hang in a longer one gets a warning.
- Where it can't tell which file a handle is for, as after a sendmmsg or a copy that races with a dup2,
  it lists a file of its own. That keeps no other file open, and is never blamed for a pipe.
- It needs flags by name, and both ends of a pipe, so leave out `-X`, and any `-s` below 2.

Five million lines took about 6 seconds and 640 MB. Each fork also takes time for every open handle,
and each wait takes memory for every holder: 4,000 workers that all wait on one pipe need 1.3 GB.
A trace with an EMFILE, or `--peak`, takes one more replay. Half a million failures with a peak of
half a million handles took about 2 seconds and 430 MB. Counting is slower if many processes share
one table, or one process's threads have many. Half a million leaks with 10,000 paths to ignore took
about a second. 200,000 jobs that each hang in a write and are killed took 3 seconds and 500 MB.

## What's proved, and what's only tested

The proofs start from the trace's *events*, which are its calls once they've been parsed, and stop
before the report is printed. They hold for any events, even from a damaged trace. They don't show
that the program never panics: its indexes and lookups are checked as it runs. Below, a *table* is a
process's numbered handles, and *marked* means close-on-exec.

Proved of the tables (src/ledger.stet), for any order of operations:
- A file is open for exactly as long as some table has a handle for it.
- Every open starts a new lifetime, even on a number that's in use, and one that has ended never changes.
- A copied table has exactly its parent's handles, and a new program loses exactly the marked ones.
- A file ends with the line, process and cause of the operation that took its last copy. If that
  took several, the highest number is the one that's recorded.

Proved of the replay, which applies the events to the tables (src/replay.stet and its parts):
- A file is recorded as opened only if an event opens it, with that line, call, name and stack. Where
  a file came from never changes afterwards.
- If no fork started a process, the handles that it begins with are recorded as being from before
  the trace. Finding all of those is only tested.
- If a process copies, marks, sends or closes a handle that isn't in its table, that handle gets a
  file of its own, which isn't recorded as opened.
- A fork gives the child exactly its parent's handles, and an exec by any thread keeps exactly the
  unmarked ones. If a race gives the child a further handle, that file is recorded as in doubt.
- When a thread ends, its table is emptied if no other thread is on it, and no other handle goes.
- Once an event says that a wait has shown a process dead, that process holds no file. Reading that
  from a wait4 or waitid is only tested.
- When a close, a dup2, an exec or a thread's end takes a file's last copy, the process that's
  recorded as its last holder had it, under the number that's recorded.
- Every line that the parser found unreadable is recorded, and no gap in the trace is forgotten once
  it has been noticed.

Proved of the leaks (src/leaks.stet):
- A file is a leak just if it's still open above handle 2, or its last holder exited or was killed
  with it open above handle 2. So it isn't one if a parent exits with it open, and a child then
  closes the last copy.
- A leak is listed as proven only if an event opens the file, it ended by an exit, and no line
  between those is unreadable. So a file that's recorded as being from before the trace never is.
- Nor is a leak proven if the replay noticed a raced fork, a copy that was sent away or any other
  gap. With none of those doubts, it always is if it was seen being opened and its last holder exited.
- Each leak is either counted as ignored or in exactly one group, which has the call and the stack
  that opened it. Grouping by program, name and folder is only tested.
- No ignored file is in a group, and whether any other leak is proven doesn't depend on what's ignored.
- A name is ignored just if it isn't empty, and is one of the paths or begins with one and a slash
  (src/ignoring.stet). Dropping the slashes at a path's end is only tested. So are the report's rows
  of files, though the replay that works out lifetimes is never told what's ignored.

Proved of the lists of handles (src/census.stet and src/handle_list.stet):
- A process's list has every handle in its threads' tables at that point, exactly once, and no other.
  Noticing a failure, choosing the line and the count that's printed are only tested. So is the list
  for an id that no fork has yet explained.
- Each handle of a list is in exactly one group, which has the call and the stack that opened its
  file.
- Replaying a failure with EMFILE opens and closes nothing, and adds no file and no gap. That the
  rest of the report stays the same is only tested.

Proved of calls that are split across two lines (src/rejoin.stet and src/decode.stet):
- The first part is kept, whatever other threads' lines come between, unless an exec takes over its
  id or a wait shows that it's dead. The second part makes exactly one call, with the two texts joined, and can't do so twice.
- The events that a call makes don't depend on the lines that it was split across. Which of the two
  lines they take effect on is only tested.

Proved of blame (src/pipes.stet and src/ends.stet). A pipe's *end* is the file that it was made with,
and any that the replay took to have reopened it. A *hang* is a wait that's cut short.
- Whoever is blamed for a wait either had the pipe's other end when the wait was cut short, or was
  the last holder of one of that end's files after the wait began. Whoever is listed for a pipe that
  nobody waited on has its other end too. After a raced fork, the child's supposed copy counts.
- If another process has the other end during a hang, the blame that's worked out names every holder.
- No wait is reported in a direction that the replay has its file down as lacking, and the line above
  leaves those out. Working out which ways a file goes is only tested.
- Ignoring files drops or changes no hang that's blamed on holders. Apart from those, no wait is
  reported if it was on an ignored file, or blamed on one. Whoever is listed for a pipe that nobody
  waited on has a file of it that isn't ignored.

**It isn't proved that every hang is reported, or that a reported wait really happened.** Noticing a
wait, as in a short write or an epoll's watch, keeping or forgetting it, and blaming a process that
hangs on its own pipe are only tested. REVIEWS.md has cases that go wrong.

Also only tested:
- Which ends an open joins, which of an end's files lasted longest, whether a late holder deserves
  blame, the warnings about waits, and that ignoring a file leaves the other waits and pipes reported.
- Parsing lines, telling whose they are, passing each joined call on, which operations each call
  stands for, the seconds, and printing.
- Noticing a doubt: a race, a copy that's sent away, a missed close, an unexplained id, a missing
  `-f` or untraced threads.
- Pairing sends with receives, and that a handle stands for the right file after a race or a receive.

The tests compare lifetimes, printed leaks, hangs, pipes that end late, failures and peaks with a
simple kernel on generated runs, and crowded folders with a plain model. Those of pipes and folders
also run with files ignored, and the report's rows and leaks then have to lose just those files. That
kernel kills processes, reuses ids, shares and unshares tables, reopens pipes, and sends and drops
handles. Its runs also have to give the same report when their calls are split, the same lifetimes
when strace is quiet or only waits show its kills, the same seconds with `-T` however calls are split,
and the same blame when signals interrupt a wait or leave a write short.

Races between threads are tested two calls at a time, in each order, and not all are noticed: an
unshare or a send is only checked against a dup2, and an exec by a process that shares its table
against nothing. Other tests feed the replay damaged traces, and check real traces against what Linux
says is open, where strace can run.
