# Who Left It Open

Replays a trace from `strace -f` to find leaked handles, and the process that kept a pipe from
ending. It rebuilds every process's table of handles through copies, forks, threads and new
programs, and rejoins calls that are split across lines.

## Running it

Build it with `stet build`, which writes tmp/main, and install that as `who-left-it-open`.

    strace -f -o trace sh -c 'exec 7</etc/passwd; x=$(sleep 1 & echo hi)'
    who-left-it-open trace

The report is like this one, with more rows. The numbers under OPENED and ENDED are lines of the trace.

    FILE  OPENED  BY        ENDED  LAST HOLDER  HANDLE  HOW     NAME
    #5    21      148 (sh)  159    148 (sh)     7       exited  /etc/passwd
    #6    25      148 (sh)  151    148 (sh)     3       closed  pipe, read end
    #7    25      148 (sh)  148    150 (sleep)  1       closed  pipe, write end

    Proven leaks: 1
      1 file opened in sh by openat: /etc/passwd
        #5 /etc/passwd, opened at line 21: 148 (sh) exited at line 159 with it open as handle 7

    Possible leaks: none

    Pipes kept from ending: 1
      148 (sh) waited to read handle 3 (#6 pipe, read end) from line 37 to line 149.
        148 (sh) made it at line 25.
        Kept open by 150 (sleep), a child of 149 (sh) since line 32, as handle 1. It never wrote to it.
        That was the last copy, and it lasted until line 148 (closed).

- With no file, or `-`, it reads standard input. A trace that's still being written is fine.
- `--brief` leaves out the table, and lists three leaks from each place.
- `--threads` is for a trace from `strace -f -p PID`, whose threads were there before it began.
- It exits with 0 if it found nothing, 1 if it has a finding or a warning, 2 if it couldn't read a
  trace, and 3 if the report couldn't be written.

strace's `-k` groups leaks by their stacks, `-y` names handles from before the trace, and `-tt` adds
how long things lasted. If you filter the calls, keep `-e trace=%desc,%network,%process`.

A leak is **proven** if the trace shows the file being opened, and its last holder exiting without
closing it. It's only **possible** if the file is still open, its holder was killed, it wasn't seen
being opened, or the trace has gaps. NOTES.md has the finer rules.

It doesn't follow a named pipe, a pipe that's reopened through /dev/fd, a handle that's sent over
anything but a socket pair, or what bpf and io_uring open and close. It needs flags by name, so
don't use `-X raw`. Five million lines took about 6 seconds and 640 MB.

## What's proved, and what's only tested

Proved of the tables of handles (src/ledger.stet), for any order of operations:
- A file is open for exactly as long as some table has a handle for it.
- Every open starts a new lifetime, even on a number that's in use, and one that has ended never changes.
- A copied table has exactly its parent's handles, and a new program loses exactly the marked ones.

Proved of the leaks (src/leaks.stet), given the replay's record of each file:
- A file that's recorded as being from before the trace is never among the proven leaks.
- A file whose last copy was closed is never a leak, and one that was left behind on a number above
  2 always is. Each leak is in exactly one group.

The rest is only tested: reading and rejoining lines, turning calls into operations on the tables,
telling which handles are from before the trace, choosing a leak's group, blame for pipes, and
printing. The tests compare the replay with a simple kernel on generated runs, feed it damaged
traces, and check real traces against what Linux says is open.
