// Judges whether strace was following children and threads.
import ./lines { Line }
import ./process_calls { ProcessCall }
import ./syntax

pub type Coverage {
  // Without -f, no line has an id, and all of them are the first process's.
  pub readonly shows_following: Bool = false,

  // No call has an id, and the first isn't an execve. This is none until there has been a call.
  pub readonly may_skip_threads: Bool? = none,
}

pub fn Coverage.new() -> Coverage { Coverage {} }

pub fn Coverage.add(edit self, line: Line, is_first_process: Bool) {
  if line.body is :unreadable { return }
  if line.pid is not none or not is_first_process { @shows_following = true }
  if @may_skip_threads == false { return }
  name = match line.body {
    :call(text) | :unfinished(text) => syntax.call_name(text)
    :resumed(resumed, _) => some(resumed)
    else => return
  }

  // A program that strace starts has one thread. One that it attaches to may have others already.
  is_start = @may_skip_threads is none and name == ProcessCall.execve.name
  @may_skip_threads = line.pid is none and not is_start
}
