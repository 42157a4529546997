#!/bin/sh
# Runs the built program on a trace of over a million lines, with many leaks and many processes.
set -eu

awk 'BEGIN {
  print "1 execve(\"/bin/server\", [\"server\"], NULL) = 0"
  print "1 pipe([3, 4]) = 0"
  for (child = 2; child <= 50001; child++) {
    print "1 fork() = " child
    print child " exit_group(0) = ?"
  }
  for (i = 0; i < 300000; i++) {
    print "1 openat(AT_FDCWD, \"page-" i "\", O_RDONLY <unfinished ...>"
    print "1 <... openat resumed>) = 5"
    print "1 close(5) = 0"
  }
  for (i = 0; i < 100000; i++) print "1 openat(AT_FDCWD, \"job-" i "\", O_RDONLY) = " i + 5
  print "1 close(3) = 0"
  print "1 close(4) = 0"
  print "1 exit_group(0) = ?"
}' > trace

code=0
"$PROGRAM" trace > report || code=$?
test "$code" = 1
test "$(grep -c '^#' report)" = 400002
grep -qx 'Proven leaks: 100,000' report
grep -qx '  100,000 files opened in server by openat: job-\*' report
grep -qx 'Possible leaks: none' report

# A script reopens its output for every line, while signals keep interrupting the reader.
awk 'BEGIN {
  print "1 pipe([3, 4]) = 0"
  print "1 fork() = 2"
  print "1 close(4) = 0"
  for (i = 0; i < 300000; i++) {
    print "2 open(\"/dev/fd/4\", O_WRONLY) = 5"
    print "1 read(3, 0x7f, 9) = ? ERESTARTSYS (a)"
    print "2 close(5) = 0"
  }
}' > trace

code=0
timeout 60 "$PROGRAM" --brief trace > report || code=$?
test "$code" = 1
test "$(grep -c 'Kept open by 2' report)" = 2
