// Calls that use a number while another thread gives it to another file.
import server/scenarios
import ../leaks { Verdict }
import ../main { expect_findings }
import ./helpers { carrying, exits, interleaved, opens, replay_of, starts_thread, verdicts }

test "a copy isn't taken for the file that got its source's number during the call" {
  expect verdicts([
    "1 clone(flags=CLONE_FILES|CLONE_THREAD) = 2",
    "2 dup(3 <unfinished ...>",
    "1 close(3) = 0",
    opens,
    "2 <... dup resumed>) = 4",
    "1 close(3) = 0",
    exits,
  ]) == [:possible(:not_seen_opened)]
}

test "no kind of copy proves a leak of a file that its source may not have been yet" {
  copies = each("dup(3) = 5", "dup2(3, 5) = 5", "dup3(3, 5, 0) = 5", "fcntl(3, F_DUPFD, 5) = 5")
  order = each("1122", "2211", "1212", "2121", "1221", "2112")
  var lines: List<Text> = [`1 open("a", O_RDONLY) = 4`, starts_thread]
  lines.append(interleaved(order, ["dup2(4, 3) = 3", copies]))
  lines.append(["1 close_range(3, 4, 0) = 0", exits])

  expected: Verdict = if order == "1122" { :proven } else { :possible(:not_seen_opened) }
  expect verdicts(lines) == [expected]
}

// Every order of two calls. A call whose two lines are together may also be printed as one.
fn overlaps(calls: [Str; 2]) -> (Text, List<Text>) {
  order = each("1122", "2211", "1212", "2121", "1221", "2112")
  var lines = interleaved(order, calls)
  for at in reverse 0..3 {
    if order[at] == order[at + 1] and each(false, true) {
      lines[at] = "{order[at..at + 1]} {calls[if order[at] == '1' { 0 } else { 1 }]}"
      _ = lines.remove(at + 1)
    }
  }

  (order, lines)
}

fn is_proven(name: Str, lines: [Text]) -> Bool {
  replayed = replay_of(lines)
  leaks.find(replayed)
    .any(leak => replayed.files[leak.file].name == name and leak.verdict is :proven)
}

test "however a handle is copied, it proves a leak only if it can't be from before the trace" {
  // Handle 7 is from before the trace. One of the two takes the other's place as handle 3.
  is_replaced = each(false, true)
  (source, setup) = if is_replaced { (7, "1 dup2(4, 3) = 3") } else { (4, "1 dup2(7, 3) = 3") }
  redirect = each("dup2({source}, 3) = 3", "dup3({source}, 3, O_CLOEXEC) = 3")
  (copies, then) = each(
    (copy "dup(3) = 5", copy ""),
    (copy "dup2(3, 5) = 5", copy ""),
    (copy "dup3(3, 5, 0) = 5", copy ""),
    (copy "fcntl(3, F_DUPFD, 5) = 5", copy ""),
    (copy "fcntl(3, F_DUPFD_CLOEXEC, 5) = 5", copy ""),
    ("sendmsg(1, {carrying([3])}, 0) = 1", "1 recvmsg(2, {carrying([5])}, 0) = 1"),
    (copy "unshare(CLONE_FILES) = 0", copy "2 close(4) = 0"),
    (copy "fork() = 3", copy "3 close(4) = 0"),
  )

  (order, racing) = overlaps([redirect, copies])
  var lines: List<Text> = [
    "1 socketpair(AF_UNIX, SOCK_STREAM, 0, [1, 2]) = 0",
    `1 open("a", O_RDONLY) = 4`,
    setup,
    each(starts_thread, "1 clone(flags=CLONE_FILES|SIGCHLD) = 2"),
  ]
  lines.append(racing)
  lines.append([then, "1 close_range(3, 4, 0) = 0", exits, "2 exit_group(0) = ?"])
  if copies.starts_with("fork") { lines.push("3 exit_group(0) = ?") }
  expect is_proven("a", lines) == (order == if is_replaced { "2211" } else { "1122" })
}

test "a copy is a file of its own just when it overlaps a dup2 that replaces its source" {
  (other, replaces_source) = each(
    ("dup2(4, 3) = 3", true),
    ("dup2(4, 3) = -1 EBUSY (Device or resource busy)", false),
    ("dup2(3, 3) = 3", false),
    ("dup2(3, 4) = 4", false),
  )

  (start, is_shared) = each((starts_thread, true), ("1 fork() = 2", false))
  (order, racing) = overlaps([other, "dup(3) = 5"])
  lines: List<Text> = [opens, `1 open("b", O_RDONLY) = 4`, start]
  replayed = replay_of(lines + racing)
  expect replayed.files.any(file => file.origin is :unseen)
    == (replaces_source and is_shared and order is not "1122" | "2211")
}

test "a message that may have gone through a raced socket isn't taken for a later one" {
  sends = "sendmsg(6, {carrying([7])}, 0) = 1"
  (call, then) = each((copy "dup(6) = 5", "2 sendmsg(5, {carrying([7])}, 0) = 1"), (sends, copy ""))
  (order, racing) = overlaps(["dup2(1, 6) = 6", call])
  var lines: List<Text> = [
    "1 socketpair(AF_UNIX, SOCK_STREAM, 0, [1, 2]) = 0",
    opens,
    starts_thread,
  ]
  lines.append(racing)
  lines.append([
    then,
    "1 sendmsg(1, {carrying([3])}, 0) = 1",
    "1 close(3) = 0",
    "1 recvmsg(2, {carrying([3])}, 0) = 1",
    exits,
  ])
  expect is_proven("a", lines) == (order == "2211")
}

test "a dup inside another thread's dup2 onto its source is a file of its own" with scenarios {
  trace = """
    100 execve("/bin/p", ["p"], 0x1 /* 1 var */) = 0
    100 openat(AT_FDCWD, "/log", O_WRONLY) = 3
    100 clone(child_stack=0x7f, flags=CLONE_VM|CLONE_FS|CLONE_FILES|CLONE_SIGHAND|CLONE_THREAD) = 101
    100 dup2(7, 3 <unfinished ...>
    101 dup(3) = 4
    100 <... dup2 resumed>) = 3
    100 close(3) = 0
    100 close(7) = 0
    100 exit_group(0) = ?
    101 +++ exited with 0 +++
    100 +++ exited with 0 +++

    """

  expected = """
    FILE  OPENED    BY       ENDED  LAST HOLDER  HANDLE  HOW       NAME
    #1    before    -        8      100 (p)      7       closed    unknown
    #2    2         100 (p)  6      100 (p)      3       replaced  /log
    #3    not seen  -        9      100 (p)      4       exited    unknown

    Proven leaks: none

    Possible leaks: 1
      1 file opened by a call that isn't in the trace
        #3 unknown: 100 (p) exited at line 9 with it open as handle 4

    Pipes kept from ending: none

    """

  expect_findings("", trace, expected)
}
