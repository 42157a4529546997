// Sorts out one line of strace's output: whose it is, when it was written and what it holds.
import ./syntax { digits }

// The id of a process or of a thread, which Linux keeps below 2^22. Ids from 10^9 up would be
// taken for a time in seconds.
pub type Pid = Int where 0 <= it < 1_000_000_000

pub type Body =
  | call(Str)
  | unfinished(Str)                // The first part of a call.
  | resumed(name: Str, rest: Str)  // The second part.
  | exited
  | killed
  | superseded(by: Pid)  // Another thread started a program, and takes over this id.
  | child_ended(Pid)
  | broken_pipe
  | signaled    // Any other signal, or a stop.
  | frame(Str)  // With -k, one frame of the stack of the line before.
  | remark      // Anything else that strace is known to print.
  | unreadable

pub data Line { pid: Pid?, stamp: Str, body: Body }

const stamp_bytes = ascii_set("0123456789:.")

// These are strace's own messages, and the dumps of -e read= and -e write=.
fn is_remark(text: Str) -> Bool {
  text.is_blank()
    or text.starts_with("strace: ")
    or text.starts_with("[ Process PID=")
    or (text.starts_with(" | ") and text.ends_with(" |"))
    or (text.starts_with(" * ") and text.contains(" bytes in buffer "))
}

// A program's own output may come before a call, so how a line begins isn't enough to skip it.
pub fn parse_line(text: Str) -> Line {
  if text.strip_prefix(" > ") is some(frame) and not frame.contains(" = ") {
    return Line { pid: none, stamp: "", body: :frame(frame) }
  }

  if is_remark(text) { return Line { pid: none, stamp: "", body: :remark } }

  var rest = text
  pid = take_pid(edit rest)
  stamp = take_stamp(edit rest)

  // -r beside -t, -n and -i each add a column that says nothing about handles.
  while rest.get(0) is some('(' | '[') and rest.find_in(column_ends) is some(end) {
    if rest[..end].contains("[pid ") { break }
    rest = rest[end + 1..].trim_start()
  }

  Line { pid, stamp, body: parse_body(rest) }
}

const column_ends = ascii_set(")]")

// Returns the seconds that -T puts at the end of a call, as in `= 0 <0.000012>`.
pub fn length_of(call: Str) -> Str? {
  (before, length) = (try call.trim_end().strip_suffix(">")).cut_last('<')
  if before.ends_with(" ") { length } else { none }
}

pub fn leading_pid(text: Str) -> Pid? { Pid.of(try syntax.leading_number(text)) }

// Reads a fork's result. In a PID namespace, --pidns-translation adds the id that the child's own
// lines will have.
pub fn child_pid(answer: Str) -> Pid? { leading_pid(answer.cut_text("/* ").1 else answer) }

pub data Notice { before: Str, pid: Pid, is_attached: Bool }

// On standard error, `strace: Process 12 attached` can land in the middle of another line.
pub fn cut_notice(text: Str) -> Notice? {
  is_attached = text.ends_with(" attached")
  if not is_attached and not text.ends_with(" detached") { return none }
  start = try text.find_last_bytes(notice_start)
  Notice {
    before: text[..start],
    pid: try leading_pid(text[start + notice_start.size..]),
    is_attached,
  }
}

const notice_start = "strace: Process "

// In a file, a line begins `12 `, and on standard error `[pid 12] `. -Y makes that `12<name>`.
fn take_pid(edit text: Str) -> Pid? {
  start = text.trim_prefix("[pid ").trim_start()
  end = start.bytes.skip(0, digits)
  pid = try Pid.of(try start[..end].parse_digits(10))
  var rest = start[end..]
  if rest.starts_with("<") { rest = try rest.cut('>').1 }
  if rest.get(0) is not some(' ' | '\t' | ']') { return none }
  text = rest[1..]
  pid
}

fn take_stamp(edit text: Str) -> Str {
  start = text.trim_start()
  end = start.bytes.skip(0, stamp_bytes)
  if start.get(end) != ' ' {
    text = start
    return ""
  }

  text = start[end..].trim_start()
  start[..end]
}

fn parse_body(text: Str) -> Body {
  if text.starts_with("+++ exited with ") { return :exited }
  if text.starts_with("+++ killed by ") { return :killed }
  if text.strip_prefix("+++ superseded by execve in pid ") is some(rest) {
    return :superseded(leading_pid(rest) else return :unreadable)
  }

  if text.starts_with("--- SIGPIPE ") and text.ends_with(" ---") { return :broken_pipe }
  if text.strip_prefix("--- ") is some(signal) and signal.ends_with(" ---") {
    return :child_ended(ended_child(signal) else return :signaled)
  }

  if text.strip_prefix("<... ") is some(resumed) {
    (name, some(rest)) = resumed.cut_text(" resumed>") else return :unreadable
    return :resumed(name, rest)
  }

  if syntax.call_name(text) is none { return :unreadable }
  :unfinished(first_part(text.trim_end()) else return :call(text))
}

// Returns what's before `<unfinished ...>`, `<detached ...>` or `<pid changed to 12 ...>`.
fn first_part(text: Str) -> Str? {
  (part, mark) = (try text.strip_suffix(" ...>")).cut_last('<')
  if mark is none { none } else { part.trim_suffix(" ") }
}

fn ended_child(signal: Str) -> Pid? {
  details = try signal.strip_prefix("SIGCHLD ")
  code = try syntax.field(details, "si_code")
  if code is not "CLD_EXITED" | "CLD_KILLED" | "CLD_DUMPED" { return none }
  leading_pid(try syntax.field(details, "si_pid"))
}
