test "every prefix that strace can print" {
  body = Body.call("close(3) = 0")
  expect parse_line("close(3) = 0") == Line { pid: none, stamp: "", body }
  expect parse_line(each("12    ", "[pid    12] ", "12<a b> ", "[pid 12<a>] ") + "close(3) = 0")
    == Line { pid: 12, stamp: "", body }
  expect parse_line("06:04:29 close(3) = 0") == Line { pid: none, stamp: "06:04:29", body }
  expect parse_line("1799215469 close(3) = 0") == Line { pid: none, stamp: "1799215469", body }
  expect parse_line("     0.000773 close(3) = 0") == Line { pid: none, stamp: "0.000773", body }
  expect parse_line("12 06:04:29.5 (+     0.000012) [   3] [00007f1fe2fb18d9] close(3) = 0")
    == Line { pid: 12, stamp: "06:04:29.5", body }
}

test "the two parts of a split call" {
  expect parse_line("1 read(3,  <unfinished ...>").body == :unfinished("read(3, ")
  expect parse_line("1 read(3,  <detached ...>").body == :unfinished("read(3, ")
  expect parse_line(`1 execve("a" <pid changed to 2 ...>`).body == :unfinished(`execve("a"`)
  expect parse_line(`1 <... read resumed>"", 1) = 0`).body == :resumed("read", `"", 1) = 0`)
}

test "the ends of processes" {
  expect parse_line("1 +++ exited with 3 +++").body == :exited
  expect parse_line("1 +++ killed by SIGSEGV (core dumped) +++").body == :killed
  expect parse_line("1 +++ superseded by execve in pid 2 +++").body == :superseded(2)
  expect parse_line(`1 --- SIGCHLD {si_code=CLD_EXITED, si_pid=2<a>} ---`).body == :child_ended(2)
  expect parse_line(`1 --- SIGCHLD {si_code=CLD_STOPPED, si_pid=2} ---`).body == :signaled
}

test "lines that aren't calls" {
  expect parse_line(" > /bin/a(main+0x17) [0x13c0]").body == :frame("/bin/a(main+0x17) [0x13c0]")
  expect parse_line(each("", "strace: Process 2 detached", " | 00000  61  a |")).body == :remark
  expect parse_line(each("[ Process PID=2 runs in 32 bit mode. ]", " * 1 bytes in buffer 0")).body
    == :remark
  expect parse_line(each("ls: no such file", "12", "12 <... read", "12 clo")).body == :unreadable
}

test "no text makes the parser panic" (text: Text) {
  _ = parse_line(each("", "12", "[pid ", "12 <... ", "12 --- SIGCHLD ") + text)
}

test "only what -T adds is a call's length" {
  expect length_of("dup(0) = 3<pipe:[7]> <0.000012>") == "0.000012"
  expect length_of(each("dup(0) = 3", "dup(0) = 3</1.5>", "fork() = 7<15>")) is none
}
