// Ends the processes that a wait4, waitid or waitpid shows to be dead. With -e signal=none, nothing
// else in the trace says that a process was killed.
import ./lines { Pid }
import ./rejoin { Death, Joiner }
import ./speakers { Speakers }
import ./syntax

// If this line's call shows that a process is dead, this ends the threads that it had left.
pub fn end_reaped(edit joiner: Joiner, edit speakers: Speakers, line: Size) {
  record = joiner.latest.last() else return
  :call(text) | :remainder(text) = record.content else return
  (child, death) = shown_by(text) else return
  threads = speakers.threads_of(child)

  // The child's fork may not have returned yet.
  if not threads.has(child) { joiner.push(child, :died(death), line) }
  for thread in threads {
    joiner.end_thread(thread, :died(death), line)
    speakers.forget(thread)
  }
}

// Arguments are counted from the last, since a call that began before the trace lacks its first.
fn shown_by(text: Str) -> (Pid, Death)? {
  if not text.starts_with("wait") { return none }
  call = try syntax.parse_call(text)
  :returned(answer) = call.outcome else return none
  (child, death) = match (call.name, call.arguments) {
    ("wait4", [.., status, options, _]) | ("waitpid", [.., status, options]) =>
      (try lines.child_pid(answer), try by_status(status, options))
    ("waitid", [.., details, _, _]) =>
      (try lines.child_pid(try syntax.field(details, "si_pid")), try by_details(details))
    else => return none
  }

  if child == 0 { none } else { (child, death) }
}

fn by_status(status: Str, options: Str) -> Death? {
  if status.contains("WIFSIGNALED") {
    return if status.contains("SIGPIPE") { :broken_pipe } else { :killed }
  }

  has_ended = if status.contains("WIF") {
    status.contains("WIFEXITED")
  } else {
    // Any other option may return a child that has only stopped or continued.
    options.split('|')
      .all(option => option is "0" | "WNOHANG" | "__WALL" | "__WCLONE" | "__WNOTHREAD")
  }

  if has_ended { :other } else { none }
}

fn by_details(details: Str) -> Death? {
  match try syntax.field(details, "si_code") {
    "CLD_KILLED" if syntax.field(details, "si_status") == "SIGPIPE" => :broken_pipe
    "CLD_KILLED" | "CLD_DUMPED" => :killed
    "CLD_EXITED" => :other
    else => none
  }
}

expect shown_by("waitpid(-1, [\{WIFSIGNALED(s) && WTERMSIG(s) == SIGINT}], 0) = 7") == (7, :killed)
expect shown_by("wait4(NULL, 0, NULL) = 2 /* 7 in strace's PID NS */") == (7, :other)
expect shown_by("wait4(-1, NULL, 0x2, NULL) = 7") is none
expect shown_by("wait4(-1, NULL, WNOHANG, NULL) = 0") is none
