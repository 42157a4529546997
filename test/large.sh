#!/bin/sh
# Runs the built program on a trace of over a million lines, with many leaks and many processes.
set -eu

awk 'BEGIN {
  print "1 execve(\"/bin/server\", [\"server\"], NULL) = 0"
  print "1 pipe([3, 4]) = 0"
  for (child = 2; child <= 50001; child++) {
    print "1 fork() = " child
    print child " exit_group(0) = ?"
  }
  for (i = 0; i < 300000; i++) {
    print "1 openat(AT_FDCWD, \"page-" i "\", O_RDONLY <unfinished ...>"
    print "1 <... openat resumed>) = 5"
    print "1 close(5) = 0"
  }
  for (i = 0; i < 100000; i++) print "1 openat(AT_FDCWD, \"job-" i "\", O_RDONLY) = " i + 5
  print "1 close(3) = 0"
  print "1 close(4) = 0"
  print "1 exit_group(0) = ?"
}' > trace

code=0
"$PROGRAM" trace > report || code=$?
test "$code" = 1
test "$(grep -c '^#' report)" = 400002
grep -qx 'Proven leaks: 100,000' report
grep -qx '  100,000 files opened in server by openat: job-\*' report
grep -qx 'Possible leaks: none' report

# A script reopens its output for every line, while signals keep interrupting the reader.
awk 'BEGIN {
  print "1 pipe([3, 4]) = 0"
  print "1 fork() = 2"
  print "1 close(4) = 0"
  for (i = 0; i < 300000; i++) {
    print "2 open(\"/dev/fd/4\", O_WRONLY) = 5"
    print "1 read(3, 0x7f, 9) = ? ERESTARTSYS (a)"
    print "2 close(5) = 0"
  }
}' > trace

code=0
timeout 60 "$PROGRAM" --brief trace > report || code=$?
test "$code" = 1
test "$(grep -c 'Kept open by 2' report)" = 2

# A server gains a handle between each failure and the next, so every one is the worst yet. It has
# 1,000 threads, and halfway through one of them takes a table of its own.
awk 'BEGIN {
  print "1 execve(\"/bin/server\", [\"server\"], NULL) = 0"
  for (id = 2; id <= 1001; id++) print "1 clone(flags=CLONE_FILES|CLONE_THREAD) = " id
  for (i = 0; i < 500000; i++) {
    if (i == 250000) print "2 unshare(CLONE_FILES) = 0"
    name = sprintf("%c%c-%d", 97 + i % 26, 97 + int(i / 26) % 26, i)
    print "1 openat(AT_FDCWD, \"data/" name "\", O_RDONLY) = " i + 3
    print 3 + i % 999 " accept4(0, NULL, NULL, 0) = -1 EMFILE (Too many open files)"
  }
  print "1 close_range(3, 4294967295, 0) = 0"
  print "2 close_range(3, 4294967295, 0) = 0"
}' > trace

code=0
timeout 60 "$PROGRAM" --peak trace > report || code=$?
test "$code" = 1
had='  1 (server) had 500,000 known handles at line'
grep -qxF "$had 1001002, when accept4 failed. It ran out 500,000 times." report
grep -qxF "$had 1001001." report
test "$(grep -cxF '    500,000 handles opened in server by openat: data/*' report)" = 2
test "$(grep -c '^      handle ' report)" = 1000000

# Half a million children run out, and strace says nothing of their ends.
awk 'BEGIN {
  print "1 open(\"log\", O_WRONLY) = 3"
  for (child = 2; child <= 500001; child++) {
    print "1 fork() = " child
    print child " dup(3) = -1 EMFILE (Too many open files)"
    print child " exit_group(1) = ?"
  }
}' > trace

code=0
timeout 60 "$PROGRAM" --brief trace > report || code=$?
test "$code" = 1
grep -qx 'Out of handles: 500,000' report
test "$(grep -c '^      handle 3: #1 log' report)" = 500000

# Half a million files leak from 20,000 folders, and every other folder is ignored.
awk 'BEGIN {
  print "1 execve(\"/bin/server\", [\"server\"], NULL) = 0"
  for (i = 0; i < 500000; i++) print "1 open(\"/data/" i % 20000 "/page\", O_RDONLY) = " i + 3
  print "1 exit_group(0) = ?"
}' > trace

code=0
timeout 60 "$PROGRAM" $(seq -f '--ignore /data/%g' 0 2 19999) trace > report || code=$?
test "$code" = 1
test "$(grep -c '^#' report)" = 250000
grep -qx 'Proven leaks: 250,000' report
grep -qx 'Ignored leaks: 250,000' report

# One exit ends 50,000 pipes late, and for each of them the last file is an ignored one.
awk 'BEGIN {
  n = 50000
  for (i = 0; i < n; i++) print "1 pipe([" 3 + i ", " 3 + n + i "]) = 0"
  print "1 fork() = 2"
  print "1 close_range(" 3 + n ", 4294967295, 0) = 0"
  for (i = 0; i < n; i++) print "2 open(\"/dev/fd/" 3 + n + i "\", O_WRONLY) = " 3 + 2 * n + i
  for (i = 0; i < n; i++) print "1 read(" 3 + i ", 0x7f, 9) = ? ERESTARTSYS (a)"
  print "2 exit_group(0) = ?"
  for (i = 0; i < n; i++) print "1 read(" 3 + i ", \"\", 9) = 0"
}' > trace

code=0
timeout 60 "$PROGRAM" --brief --ignore /dev trace > report || code=$?
test "$code" = 1
grep -qx 'Ignored leaks: 50,000' report
grep -qx 'Pipes kept from ending: 50,000' report

# 200,000 threaded jobs each hang in a large write, and only their parent's waits show them killed.
awk 'BEGIN {
  print "1 0.000001 pipe([3, 4]) = 0 <0.000001>"
  for (job = 2; job < 400002; job += 2) {
    print "1 0.000002 fork() = " job " <0.000001>"
    print job " 0.000002 close(3) = 0 <0.000001>"
    print job " 0.000002 dup2(4, 1) = 1 <0.000001>"
    print job " 0.000002 execve(\"/bin/job\", [\"job\"], NULL) = 0 <0.000001>"
    print job " 0.000002 clone(flags=CLONE_FILES|CLONE_THREAD) = " job + 1 " <0.000001>"
    print job + 1 " 0.000002 write(1, \"a\"..., 70000) = 65536 <2.000000>"
    print "1 2.000001 wait4(-1, [{WIFSIGNALED(s) && WTERMSIG(s) == SIGKILL}], 0, NULL) = " job " <0.000001>"
  }
}' > trace

code=0
timeout 60 "$PROGRAM" --brief trace > report || code=$?
test "$code" = 1
test "$(grep -c '(job) waited to write to handle 1 .* (2.000000 s)' report)" = 200000
grep -q 'write end, opened at line 1: still open in 1 as handle 4$' report
