// Works out whose line it is. On standard error, strace leaves the id off while it's tracing just
// one thread, so the first process goes unnamed until it has company.
import ./lines { Body, Line, Pid }
import ./process_calls { ProcessCall }
import ./rejoin { Joiner }
import ./syntax

// Stands for the first process, for as long as the trace hasn't given its id.
pub const unnamed: Pid = 0

data Newcomer { pid: Pid, first_line: Size }

pub type Speakers {
  pub readonly first_pid: Pid = unnamed,

  // The threads that strace hasn't seen the last of, and whether each has called exit.
  alive: Map<Pid, Bool> = Map.of_pairs([(unnamed, false)]),

  // Each of these ids is either the first process's, or that of a child whose fork hasn't returned.
  newcomers: List<Newcomer> = [],

  // The id of each running thread's process, unless it's the thread's own, and all those ids.
  leaders: Map<Pid, Pid> = Map(),
  have_threads: Set<Pid> = Set(),
  fork_lines: Map<Pid, Size> = Map(),  // Where the latest fork to give out each id began.
  last_lines: Map<Pid, Size> = Map(),
  announces_children: Bool = false,  // strace does, unless it has -q.
}

pub fn Speakers.new() -> Speakers { Speakers {} }

// Working out whose a line is.

// With -p, the first line of all names the first process.
pub fn Speakers.attach(edit self, pid: Pid, is_first_line: Bool) {
  @add(pid)
  @announces_children = true
  if is_first_line { @name_first(pid) }
}

// If the line names the first process, that takes its unfinished call along to its new id.
pub fn Speakers.speaker(edit self, line: Line, at: Size, edit joiner: Joiner) -> Pid {
  if line.body is :unreadable { return line.pid else unnamed }
  pid = line.pid else return @only_one(is_call: line.body is :call(_) | :unfinished(_))

  could_be_first = @could_be_first(pid)
  @add(pid)

  // While the first process is inside a call, such as a fork, all that it can do is resume.
  if could_be_first and line.body is :resumed(_, _) {
    @name_first(pid)
    joiner.move_first_part(from: unnamed, to: pid)
  } else if could_be_first and not joiner.first_parts.has(unnamed) {
    @newcomers.push(Newcomer { pid, first_line: at })
    @name_first_if_sure(joiner)
  }

  pid
}

// With -qqq, no line says that a thread's exec has moved to the id of its process.
pub fn Speakers.thread_in_exec(self, pid: Pid, body: Body, joiner: Joiner) -> Pid? {
  :resumed(name, _) = body else return none
  if ProcessCall.from_name(name)?.effect != :execs { return none }
  parts = joiner.first_parts
  if parts.get(pid) is some(own) and syntax.call_name(own.text) == name { return none }
  threads = parts.keys().filter(thread => {
    @leader_of(thread) == pid and syntax.call_name(parts[thread].text) == name
  })

  if threads is [thread] { thread } else { none }
}

// Returns the thread that an unlabeled line belongs to. With -qq, nothing says that a thread is
// gone, but one that has called exit makes no more calls.
fn Speakers.only_one(edit self, is_call: Bool) -> Pid {
  if is_call and @alive.get(@first_pid) != false {
    @alive.retain((_, has_exited) => not has_exited)
  }

  if @alive.is_empty() { @alive[@first_pid] = false }
  if @alive.has(@first_pid) { @first_pid } else { @alive.key_at(0) }
}

// Says whether an id on a line could be the first process's, given for the first time.
fn Speakers.could_be_first(self, pid: Pid) -> Bool { @alive.has(unnamed) and not @alive.has(pid) }

// A new id is the first process's only if no unfinished fork could yet return it.
pub fn Speakers.name_first_if_sure(edit self, joiner: Joiner) {
  pid = @newcomers.first()?.pid else return
  if @announces_children or unfinished_forks(joiner) == 0 { @name_first(pid) }
}

// The forks that never returned can't explain them all, and a child speaks soon after its fork.
pub fn Speakers.finish(edit self, joiner: Joiner) {
  pid = @newcomers.last()?.pid else return
  if @newcomers.size > unfinished_forks(joiner) { @name_first(pid) }
}

fn unfinished_forks(joiner: Joiner) -> Int {
  joiner.first_parts.count((_, part) => process_calls.named_in(part.text)?.effect == :forks)
}

fn Speakers.name_first(edit self, pid: Pid) {
  @first_pid = pid
  @newcomers.clear()
  if @alive.swap_remove(unnamed) == true and @alive.has(pid) { @exits(pid) }
}

// Following which threads there are. With -q, the calls are the only word of that.

// Takes what a thread has said on this line, once the joiner has.
pub fn Speakers.follow(edit self, pid: Pid, body: Body, line: Size, joiner: Joiner) {
  match body {
    :call(text) => if process_calls.named_in(text) is some(kind) {
      @follow_exit(pid, kind)
      @follow_return(pid, kind, text, began: line)
    }
    :unfinished(text) => if process_calls.named_in(text) is some(kind) { @follow_exit(pid, kind) }
    :resumed(name, _) => if ProcessCall.from_name(name) is some(kind)
        and joiner.latest.last() is some(record)
        and record.content is :call(text) {
      @follow_return(pid, kind, text, began: record.span.first)
    }
    :exited | :killed => @remove(pid)
    :superseded(thread) => @remove(thread)
    else => {}
  }

  @last_lines[pid] = line
}

fn Speakers.follow_return(edit self, pid: Pid, kind: ProcessCall, call: Str, began: Size) {
  if kind.effect is :exits { return }
  some(:returned(answer)) = syntax.parse_call(call)?.outcome else return
  if kind.effect is :execs { return @end_siblings(pid) }
  child = lines.child_pid(answer) else return
  @explain(child, pid, began, is_thread: call.contains("CLONE_THREAD"))

  // A child that has spoken already may have ended too.
  if (@last_lines.get(child) else 0) < began { @add(child) }
}

// An exit counts from its first line, since it can't fail.
fn Speakers.follow_exit(edit self, pid: Pid, kind: ProcessCall) {
  if kind is :exit_group { @end_siblings(pid) }
  if kind is :exit | :exit_group { @exits(pid) }
}

// A fork that began on this line has returned this child.
fn Speakers.explain(edit self, child: Pid, parent: Pid, began: Size, is_thread: Bool) {
  @newcomers.retain(newcomer => newcomer.pid != child or newcomer.first_line < began)

  // The child may have ended, and its id have been given out again, before its fork returns.
  if (@fork_lines.get(child) else 0) > began { return }
  @fork_lines[child] = began
  if is_thread {
    @leaders[child] = @leader_of(parent)
    @have_threads.add(@leader_of(parent))
  } else {
    @leaders.swap_remove(child)
  }
}

// This thread has ended all the others of its process, so their ids may be used again.
fn Speakers.end_siblings(edit self, thread: Pid) {
  leader = @leader_of(thread)
  for id in [leader, if leader == @first_pid { unnamed } else { leader }] {
    if @have_threads.swap_remove(id) { @leaders.retain((_, other) => other != id) }
  }
}

// Returns those of a process's threads that strace hasn't seen the last of.
pub fn Speakers.threads_of(self, process: Pid) -> List<Pid> {
  var threads: List<Pid> = [process]
  if @have_threads.has(process) {
    threads.append(@leaders.keys().filter(thread => @leaders[thread] == process))
  }

  threads.filter(thread => @alive.has(thread))
}

fn Speakers.leader_of(self, thread: Pid) -> Pid {
  leader = @leaders.get(thread) else thread
  if leader == unnamed { @first_pid } else { leader }
}

fn Speakers.add(edit self, pid: Pid) { _ = @alive.get_or_insert(pid, false) }

fn Speakers.exits(edit self, pid: Pid) {
  @alive[pid] = true
  @leaders.swap_remove(pid)
}

fn Speakers.remove(edit self, pid: Pid) {
  @alive.swap_remove(pid)
  @leaders.swap_remove(pid)
}

pub fn Speakers.has_spoken(self, pid: Pid) -> Bool { @last_lines.has(pid) }

// Removes a thread as if it had never spoken, so that the rest of its last call, if that comes,
// isn't a gap.
pub fn Speakers.forget(edit self, pid: Pid) {
  @remove(pid)
  @last_lines.swap_remove(pid)
}
