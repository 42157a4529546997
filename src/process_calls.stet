// Names the calls that start and end threads and programs.
import ./syntax

pub type Effect = forks | execs | exits

pub table ProcessCall | effect: Effect {
  fork                | :forks
  vfork               | :forks
  clone               | :forks
  clone3              | :forks
  execve              | :execs
  execveat            | :execs
  exit                | :exits
  _exit               | :exits
  exit_group          | :exits
}

// Returns the call that a text begins with, if it's one of these.
pub fn named_in(text: Str) -> ProcessCall? { ProcessCall.from_name(try syntax.call_name(text)) }
