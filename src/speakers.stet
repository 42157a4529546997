// Works out whose line it is. On standard error, strace leaves the id off while it's tracing just
// one thread, so the first process goes unnamed until it has company.
import ./lines { Pid }

// Stands for the first process, for as long as the trace hasn't given its id.
pub const unnamed: Pid = 0

pub data Newcomer { pid: Pid, first_line: Size }

pub type Speakers {
  pub readonly first_pid: Pid = unnamed,

  // The threads that strace hasn't seen the last of, and whether each has called exit.
  alive: Map<Pid, Bool> = Map.of_pairs([(unnamed, false)]),

  // Each of these ids is either the first process's, or that of a child whose fork hasn't returned.
  pub readonly newcomers: List<Newcomer> = [],

  // The id of each running thread's process, unless it's the thread's own, and all those ids.
  leaders: Map<Pid, Pid> = Map(),
  have_threads: Set<Pid> = Set(),
  fork_lines: Map<Pid, Size> = Map(),  // Where the latest fork to give out each id began.
}

pub fn Speakers.new() -> Speakers { Speakers {} }

// Returns the thread that an unlabeled line belongs to. With -qq, nothing says that a thread is
// gone, but one that has called exit makes no more calls.
pub fn Speakers.only_one(edit self, is_call: Bool) -> Pid {
  if is_call and @alive.get(@first_pid) != false {
    @alive.retain((_, has_exited) => not has_exited)
  }

  if @alive.is_empty() { @alive[@first_pid] = false }
  if @alive.has(@first_pid) { @first_pid } else { @alive.key_at(0) }
}

// Says whether an id on a line could be the first process's, given for the first time.
pub fn Speakers.could_be_first(self, pid: Pid) -> Bool {
  @alive.has(unnamed) and not @alive.has(pid)
}

pub fn Speakers.name_first(edit self, pid: Pid) {
  @first_pid = pid
  @newcomers.clear()
  if @alive.swap_remove(unnamed) == true and @alive.has(pid) { @exits(pid) }
}

pub fn Speakers.add_newcomer(edit self, newcomer: Newcomer) { @newcomers.push(newcomer) }

// A fork that began on this line has returned this child.
pub fn Speakers.explain(edit self, child: Pid, parent: Pid, began: Size, is_thread: Bool) {
  @newcomers.retain(newcomer => newcomer.pid != child or newcomer.first_line < began)

  // The child may have ended, and its id have been given out again, before its fork returns.
  if (@fork_lines.get(child) else 0) > began { return }
  @fork_lines[child] = began
  if is_thread {
    @leaders[child] = @leader_of(parent)
    @have_threads.add(@leader_of(parent))
  } else {
    @leaders.swap_remove(child)
  }
}

// This thread has ended all the others of its process, so their ids may be used again.
pub fn Speakers.end_siblings(edit self, thread: Pid) {
  leader = @leader_of(thread)
  for id in [leader, if leader == @first_pid { unnamed } else { leader }] {
    if @have_threads.swap_remove(id) { @leaders.retain((_, other) => other != id) }
  }
}

// Returns those of a process's threads that strace hasn't seen the last of.
pub fn Speakers.threads_of(self, process: Pid) -> List<Pid> {
  var threads: List<Pid> = [process]
  if @have_threads.has(process) {
    threads.append(@leaders.keys().filter(thread => @leaders[thread] == process))
  }

  threads.filter(thread => @alive.has(thread))
}

pub fn Speakers.leader_of(self, thread: Pid) -> Pid {
  leader = @leaders.get(thread) else thread
  if leader == unnamed { @first_pid } else { leader }
}

pub fn Speakers.add(edit self, pid: Pid) { _ = @alive.get_or_insert(pid, false) }

pub fn Speakers.exits(edit self, pid: Pid) {
  @alive[pid] = true
  @leaders.swap_remove(pid)
}

pub fn Speakers.remove(edit self, pid: Pid) {
  @alive.swap_remove(pid)
  @leaders.swap_remove(pid)
}
