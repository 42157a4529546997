// Works out whose line it is. On standard error, strace leaves the id off while it's tracing just
// one thread, so the first process goes unnamed until it has company.
import ./lines { Pid }

// Stands for the first process, for as long as the trace hasn't given its id.
pub const unnamed: Pid = 0

pub type Speakers {
  pub readonly first_pid: Pid = unnamed,

  // The threads that strace hasn't seen the last of, and whether each has called exit.
  alive: Map<Pid, Bool> = Map.of_pairs([(unnamed, false)]),
}

pub fn Speakers.new() -> Speakers { Speakers {} }

// Returns the thread that an unlabeled line belongs to. With -qq, nothing says that a thread is
// gone, but one that has called exit makes no more calls.
pub fn Speakers.only_one(edit self, is_call: Bool) -> Pid {
  if is_call and @alive.get(@first_pid) != false {
    @alive.retain((_, has_exited) => not has_exited)
  }

  if @alive.is_empty() { @alive[@first_pid] = false }
  if @alive.has(@first_pid) { @first_pid } else { @alive.key_at(0) }
}

// Says whether an id on a line could be the first process's, given for the first time.
pub fn Speakers.could_be_first(self, pid: Pid) -> Bool {
  @alive.has(unnamed) and not @alive.has(pid)
}

pub fn Speakers.name_first(edit self, pid: Pid) {
  @first_pid = pid
  @alive[pid] = @alive.swap_remove(unnamed) else false
}

pub fn Speakers.add(edit self, pid: Pid) { _ = @alive.get_or_insert(pid, false) }
pub fn Speakers.exits(edit self, pid: Pid) { @alive[pid] = true }
pub fn Speakers.remove(edit self, pid: Pid) { @alive.swap_remove(pid) }
