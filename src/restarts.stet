// After a signal that has no handler, Linux goes on with a poll under the name restart_syscall.
// This gives such a call the text of the poll that it stands for.
import ./lines { Pid }
import ./rejoin { Content, Record }

// Each thread's last call, without its result, if that was an interrupted poll.
pub type Restarts { polls: Map<Pid, Text> = Map() }

pub fn Restarts.new() -> Restarts { Restarts {} }

// Takes each record in turn, and returns one to use in its place if it goes on with a poll.
pub fn Restarts.restore(edit self, thread: Pid, record: Record) -> Record? {
  :call(text) | :unfinished(text) = record.content else return none
  earlier = @polls.swap_remove(thread)
  is_restart = may_resume_poll(text)
  if not is_restart and not text.starts_with("poll(") { return none }

  result_start = text.find_last_bytes(" = ") else text.size
  poll = if is_restart { try earlier } else { copy text[..result_start] }
  ending = text[result_start..]
  if ending.contains("ERESTART_RESTARTBLOCK") { @polls[thread] = poll }
  if not is_restart { return none }

  content: Content = if record.content is :call(_) {
    :call(poll + ending)
  } else {
    :unfinished(poll)
  }

  Record { ..record, content }
}

// strace names the call before, which may itself be a restart. On a trace's last line, that name
// looks like the mark of an unfinished call, and has been cut off as one.
fn may_resume_poll(text: Str) -> Bool {
  rest = text.strip_prefix("restart_syscall(") else return false
  name = rest.strip_prefix("<... resuming interrupted ") else return true
  name.cut(' ').0 is "poll" | "restart_syscall"
}
