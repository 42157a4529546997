# Who Left It Open

This command is for a Linux program that hangs on a pipe, or runs out of file handles. You record
what the program does with `strace -f`, and the command reads that trace. It tells you which files
were left open and where they were opened, who was holding a pipe while someone waited on it, and
what filled a process that ran out of handles.

A *handle* is the number, or file descriptor, by which a process uses an open file. A *file* is what
one open makes, with all the copies of its handle in any process, so two opens of one path are two
files. A file *ends* when its last copy goes. A pipe is made as two files, called its *read end* and
its *write end*. A reader that has emptied the pipe waits for as long as anyone holds the write end,
and that holder is said to keep the pipe from ending. A *hang* is a wait that's cut short, by a signal
or because the trace stops.

## Running it

Build the command with `stet build`, which writes tmp/main, and install that as `who-left-it-open`.
To try it, save this short trace and run the command on it. A shell opens /etc/passwd and never
closes it. It then waits to read a pipe whose write end its child has kept by mistake.

    cat > trace <<'EOF'
    100 execve("/bin/sh", ["sh"], NULL) = 0
    100 openat(AT_FDCWD, "/etc/passwd", O_RDONLY) = 3
    100 pipe2([4, 5], 0) = 0
    100 fork() = 101
    100 close(5) = 0
    101 close(4) = 0
    101 execve("/bin/sleep", ["sleep", "1"], NULL) = 0
    100 read(4,  <unfinished ...>
    101 exit_group(0) = ?
    100 <... read resumed>"", 128) = 0
    100 close(4) = 0
    100 exit_group(0) = ?
    EOF
    who-left-it-open trace

It prints this report, and exits with 1.

    FILE  OPENED  BY        ENDED  LAST HOLDER  HANDLE  HOW     NAME
    #1    2       100 (sh)  12     100 (sh)     3       exited  /etc/passwd
    #2    3       100 (sh)  11     100 (sh)     4       closed  pipe, read end
    #3    3       100 (sh)  9      101 (sleep)  5       exited  pipe, write end

    Proven leaks: 2
      1 file opened in sh by openat: /etc/passwd
        #1 /etc/passwd, opened at line 2: 100 (sh) exited at line 12 with it open as handle 3
      1 file opened in sh by pipe2: pipe, write end
        #3 pipe, write end, opened at line 3: 101 (sleep) exited at line 9 with it open as handle 5

    Possible leaks: none

    Pipes kept from ending: 1
      100 (sh) waited to read handle 4 (#2 pipe, read end) from line 8 to line 10.
        100 (sh) made it at line 3.
        Kept open by 101 (sleep), a child of 100 (sh) since line 4, as handle 5. It never wrote to it.
        That was the last copy, and it lasted until line 9 (exited).

The report begins with a list of the files, in which the numbers under OPENED and ENDED are lines of
the trace. The leaks come next, grouped by where they were opened, and then the pipes.

To check a real program, have strace write the trace. This one makes the same two mistakes, though
its report is longer, and its ids and line numbers differ from one machine to another.

    strace -f -o trace sh -c 'exec 7</etc/passwd; x=$(sleep 1 & echo hi)'
    who-left-it-open trace

- With no file, or with `-`, the command reads standard input. The trace may still be growing.
- `--brief` leaves out the list of files, and shows three leaks or handles from each place.
- `--ignore PATH` leaves out files that you know are harmless. It can be given many times.
- `--peak` lists the process that had the most handles at once.
- `--threads` is for a trace from `strace -f -p PID`, whose threads were there before it began.

The command exits with 0 if it found nothing, 1 if it has a finding or a warning, 2 if it couldn't
read a trace, and 3 if the report couldn't be written.

## Getting more from strace

With strace's `-k`, leaks are grouped by their stacks. With `-y`, handles from before the trace get
their names, and with `-tt -T`, the report says how long things lasted. If you filter the calls, keep
`-e trace=%desc,%network,%process,close_range,unshare,restart_syscall`.

To attach to a running program, use `strace -f -o FILE -p PID`. A trace with no process ids gets a
warning and proves no leak, unless its first call is an execve.

## Reading the report

A file is a *leak* if it's still open when the trace stops, or if its last holder exited or was
killed without closing it. Handles 0, 1 and 2 don't count. A handle from before the trace is listed
only if the trace uses it.

A leak is **proven** if the trace shows the file being opened, and its last holder exiting without
closing it. It's only **possible** if the file is still open, its holder was killed, it wasn't seen
being opened, a fork raced with it, a copy was sent away, or the trace has gaps.

If four or more kinds of name leak from one folder, they're listed as one place, such as `data/*`.

A pipe is listed if someone hung on it, if its last holder seems to have kept it by mistake, or if
it's left with a process that never wrote to it. The command follows a pipe that's reopened through
/dev/fd, /proc/self/fd or /dev/stdout and its like, as in `cat <(job)`.

NOTES.md has the finer rules.

## Ignoring files

    who-left-it-open --ignore /usr --ignore /dev/urandom trace

A file is ignored if its NAME in the report is PATH, or begins with PATH and a slash. Trailing slashes
are dropped from PATH, so `/` takes every name that begins with one. Nothing else is resolved, and
there are no wildcards. An empty PATH is bad usage, and exits with 2.

Ignored files are left out of the list of files, where the others keep their numbers, and out of the
leaks. One line after the possible leaks counts those that would have been listed. It isn't a
finding, so the exit is 0 if nothing else is left.

    Ignored leaks: 2

Nobody is reported for holding an ignored file, with these exceptions:
- A hang still names everyone who held the pipe's other end, even by an ignored name like /dev/fd/63.
- The lists of handles below don't change, since an ignored file still fills a process. Nor do warnings.

## Running out of handles

If any call fails with EMFILE, "Too many open files", that's a finding. The report then lists each
process that ran out, at the failure where it had the most handles, even if it closed them later.

    Out of handles: 1
      100 (srv) had 3 known handles at line 9, when accept4 failed. It ran out 2 times.
        2 handles opened in srv by openat: /log
          handle 3: #2 /log, opened at line 2
          handle 5: #2 /log, opened at line 2
        1 handle opened before the trace began
          handle 2: #1 unknown

Tests seldom reach the limit, so `--peak` adds this section. It isn't a finding, and never changes
the exit.

    Most handles at once: 3
      101 (sort) had 3 known handles at line 7.
        2 handles opened in sort by openat: /tmp/run*
          handle 4: #2 /tmp/run1, opened at line 6
          handle 5: #3 /tmp/run2, opened at line 7
        1 handle opened in sh by openat: /in
          handle 3: #1 /in, opened at line 2

A **known** handle is one for any file in the list of files. Handles that the trace never shows
aren't counted, so a process may have had more. inotify_init can also give EMFILE for another limit,
which is on a user's inotify instances, while the process has few handles.

## Limits

Some hangs are missed, or wrongly reported:
- A hang that ends in a poll's timeout or a tidy shutdown isn't reported. A recursive `make -j` that
  succeeds can be reported as hanging.
- A Node program's hang on a child's pipe gets no warning, since its watches go through io_uring.
- A poll for only POLLHUP, POLLRDNORM or no events isn't taken for a wait.
- A hang is missed if its pipe was added to an epoll after the wait began, or if it's a read by
  vmsplice.
- strace shows 32 entries of a poll unless `-s` allows more. A hang in a longer one gets a warning.
- Named pipes aren't followed, since a path doesn't settle which pipe it is. Nor is any other path to
  a pipe, such as /proc/PID/fd. A read that hangs on one gets a warning, unless it's a named pipe
  under /dev/. A hang in a write, a poll or the open itself doesn't.
- A hang names only those who hold the pipe by a path that's followed. One that opened it as
  /proc/PID/fd/N or /proc/thread-self/fd/N, or whose copy is "not seen", is left out with no warning.
- Merged `-ff` traces, and traces made with `-xx`, can miss pipes that end late.

Some handles and closes are missed:
- After attaching, a handle isn't known if it's only used by calls such as pread64, pwrite64,
  newfstatat, accept4 or select. A hang in select or epoll_wait can then exit with 0.
- A death that the trace never shows is missed, so that process seems to keep its files and may be
  blamed. `-e signal=none` hides every kill but those that a traced wait4 or waitid goes on to show,
  and dates those by the wait. It also hides the signal that shows a hang in a large write.
- A filter that hides closes can make a leak seem proven, unless the trace goes on to reuse the number.
- So can io_uring, since what it opens and closes isn't followed. Nor is what fanotify and most ioctls
  open, or a handle that's sent over anything but a socket pair.
- Where the command can't tell which file a handle is for, as after a sendmmsg or a copy that races
  with a dup2, it lists a file of its own. That keeps no other file open, and is never blamed for a
  pipe.

Some of strace's options need care:
- The command needs flags by name, and both ends of a pipe, so leave out `-X`, and any `-s` below 2.
- With `-k`, a stack frame with " = " in it, as Rust's may have, is an unreadable line.
- `--ignore` matches names just as strace spelled them. So `--ignore /dev/urandom` misses
  `/dev/urandom<char 1:9>` from `-yy`, and a path needs strace's escapes, as `/jos\303\251` for /josé.
- Use `-T` with `-tt`, since a line's stamp only says when its call began. Without `-T`, a wait that's
  cut short on one line is taken to last until the next stamp, and any other call on one line to
  take no time. So a connection's seconds may include the wait in accept.

Five million lines took about 6 seconds and 640 MB. Each fork also takes time for every open handle,
and each wait takes memory for every holder: 4,000 workers that all wait on one pipe need 1.3 GB.
A trace with an EMFILE, or `--peak`, takes one more replay. Half a million failures with a peak of
half a million handles took about 2 seconds and 430 MB. Counting is slower if many processes share
one set of handles, or one process's threads have many sets. Half a million leaks with 10,000 paths
to ignore took about a second. 200,000 jobs that each hang in a write and are killed took 3 seconds
and 500 MB. Very many interrupted waits on a large epoll are slow.

## What's proved, and what's only tested

The main rules of the command's bookkeeping are proved. In its records, a file stays open until its
last copy goes, and a reused number never joins two lifetimes. A leak is called proven only if a call
was read that opens the file, and nobody is blamed for a pipe unless the records have them holding its
other end. Reading strace's text, noticing hangs, races and gaps, and printing the report are only
tested. The rest of this section is the exact account.

The command first parses the trace's calls into *events*, such as "handle 3 was closed". The *replay*
then applies those, in order, to each process's *table*, which is its numbered handles. A handle is
*marked* if it's set to close when a new program starts (close-on-exec).

The proofs start from the events, and stop before the report is printed. They hold for any events,
even from a damaged trace. They don't show that the program never panics: its indexes and lookups are
checked as it runs.

Proved of the tables (src/ledger.stet), for any order of operations:
- A file is open for exactly as long as some table has a handle for it.
- Every open starts a new lifetime, even on a number that's in use, and one that has ended never changes.
- A copied table has exactly its parent's handles, and a new program loses exactly the marked ones.
- A file ends with the line, process and cause of the operation that took its last copy. If that
  took several, the highest number is the one that's recorded.

Proved of the replay (src/replay.stet and its parts):
- A file is recorded as opened only if an event opens it, with that line, call, name and stack. Where
  a file came from never changes afterwards.
- If no fork started a process, the handles that it begins with are recorded as being from before
  the trace. Finding all of those is only tested.
- If a process copies, marks, sends or closes a handle that isn't in its table, that handle gets a
  file of its own, which isn't recorded as opened.
- A fork gives the child exactly its parent's handles, and an exec by any thread keeps exactly the
  unmarked ones. If a race gives the child a further handle, that file is recorded as in doubt.
- When a thread ends, its table is emptied if no other thread is on it, and no other handle goes.
- Once an event says that a wait has shown a process dead, that process holds no file. Reading that
  from a wait4 or waitid is only tested.
- When a close, a dup2, an exec or a thread's end takes a file's last copy, the process that's
  recorded as its last holder had it, under the number that's recorded.
- Every line that the parser found unreadable is recorded, and no gap in the trace is forgotten once
  it has been noticed.

Proved of the leaks (src/leaks.stet):
- A file is a leak just if it's still open above handle 2, or its last holder exited or was killed
  with it open above handle 2. So it isn't one if a parent exits with it open, and a child then
  closes the last copy.
- A leak is listed as proven only if an event opens the file, it ended by an exit, and no line
  between those is unreadable. So a file that's recorded as being from before the trace never is.
- Nor is a leak proven if the replay noticed a raced fork, a copy that was sent away or any other
  gap. With none of those doubts, it always is if it was seen being opened and its last holder exited.
- Each leak is either counted as ignored or in exactly one group, which has the call and the stack
  that opened it. Grouping by program, name and folder is only tested.
- No ignored file is in a group, and whether any other leak is proven doesn't depend on what's ignored.
- A name is ignored just if it isn't empty, and is one of the paths or begins with one and a slash
  (src/ignoring.stet). Dropping the slashes at a path's end is only tested. So are the report's rows
  of files, though the replay that works out lifetimes is never told what's ignored.

Proved of the lists of handles (src/census.stet and src/handle_list.stet):
- A process's list has every handle in its threads' tables at that point, exactly once, and no other.
  Noticing a failure, choosing the line and the count that's printed are only tested. So is the list
  for an id that no fork has yet explained.
- Each handle of a list is in exactly one group, which has the call and the stack that opened its
  file.
- Replaying a failure with EMFILE opens and closes nothing, and adds no file and no gap. That the
  rest of the report stays the same is only tested.

Proved of calls that are split across two lines (src/rejoin.stet and src/decode.stet):
- The first part is kept, whatever other threads' lines come between, unless an exec takes over its
  id or a wait shows that it's dead. The second part makes exactly one call, with the two texts
  joined, and can't do so twice.
- The events that a call makes don't depend on the lines that it was split across. Which of the two
  lines they take effect on is only tested.

Proved of blame (src/blame.stet, src/pipes.stet and src/ends.stet). Here, each end of a pipe is the
file that it was made with, and any that the replay took to have reopened it.
- Whoever is blamed for a wait either had the pipe's other end when the wait was cut short, or was
  the last holder of one of that end's files after the wait began. Whoever is listed for a pipe that
  nobody waited on has its other end too. After a raced fork, the child's supposed copy counts.
- If another process has the other end during a hang, the blame that's worked out names every holder.
- No wait is reported in a direction that the replay has its file down as lacking, and the line above
  leaves those out. Working out which ways a file goes is only tested.
- Ignoring files drops or changes no hang that's blamed on holders. Apart from those, no wait is
  reported if it was on an ignored file, or blamed on one. Whoever is listed for a pipe that nobody
  waited on has a file of it that isn't ignored.

**It isn't proved that every hang is reported, or that a reported wait really happened.** Noticing a
wait, as in a short write or an epoll's watch, keeping or forgetting it, and blaming a process that
hangs on its own pipe are only tested. The limits above include cases that go wrong.

Also only tested:
- Which ends an open joins, which of an end's files lasted longest, whether a late holder deserves
  blame, the warnings about waits, and that ignoring a file leaves the other waits and pipes reported.
- Parsing lines, telling whose they are, passing each joined call on, which operations each call
  stands for, the seconds, and printing.
- Noticing a doubt: a race, a copy that's sent away, a missed close, an unexplained id, a missing
  `-f` or untraced threads.
- Pairing sends with receives, and that a handle stands for the right file after a race or a receive.

The tests compare lifetimes, printed leaks, hangs, pipes that end late, failures and peaks with a
simple kernel on generated runs, and crowded folders with a plain model. Those of pipes and folders
also run with files ignored, and the report's rows and leaks then have to lose just those files. That
kernel kills processes, reuses ids, shares and unshares tables, reopens pipes, and sends and drops
handles. Its runs also have to give the same report when their calls are split, the same lifetimes
when strace is quiet or only waits show its kills, the same seconds with `-T` however calls are split,
and the same blame when signals interrupt a wait or leave a write short.

Races between threads are tested two calls at a time, in each order, and not all are noticed: an
unshare or a send is only checked against a dup2, and an exec by a process that shares its table
against nothing. Other tests feed the replay damaged traces, and check real traces against what Linux
says is open, where strace can run.

## Working on it

src/records.stet turns lines into whole calls, and src/decode.stet turns those into events.
src/replay.stet hands each event to one of its parts, such as src/handles.stet or src/waits.stet, and
src/report.stet prints the result. The tests that span modules are in src/tests/, with a file for each
subject, and the scripts in test/ try the built command. Run `stet prove --thorough` and
`stet test --thorough --scripts` before a change lands.
