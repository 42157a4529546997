// Turns the lines of a trace into records, each of which holds a whole call.
import ./coverage { Coverage }
import ./deaths { Death }
import ./lines { Body, Line, Pid }
import ./process_calls { ProcessCall }
import ./speakers { Newcomer, Speakers, unnamed }
import ./stamps { Stamps }
import ./syntax

pub type Content =
  | call(Text)
  | unfinished(Text)  // A call that was still going on when its thread or the trace ended.
  | remainder(Text)   // A call that began before the trace did, without its first arguments.
  | exited
  | killed
  | died(Death)    // Only another's wait has shown that the thread's process is dead.
  | takes_id(Pid)  // The thread's exec will return under this id.
  | child_ended(Pid)
  | broken_pipe
  | signaled
  | unreadable

// The lines, counted from 1, on which something began and ended.
pub data Span { first: Size, last: Size }

pub data Record { pid: Pid, span: Span, content: Content, stack: List<Text> = [] }

data FirstPart { pid: Pid, line: Size, text: Text }

pub type Joiner {
  pub readonly line_count: Size = 0,
  first_parts: Map<Pid, FirstPart> = Map(),
  pub readonly speakers: Speakers = Speakers.new(),
  pub readonly stamps: Stamps = Stamps.new(),
  last_lines: Map<Pid, Size> = Map(),
  announces_children: Bool = false,  // strace does, unless it has -q.

  pub readonly coverage: Coverage = Coverage.new(),

  // The start of a line that one of strace's own messages broke in two.
  broken_line: Text = "",

  // The latest line's records wait here, since its stack may follow.
  latest: List<Record> = [],
}

pub fn Joiner.new() -> Joiner { Joiner {} }

// Takes the next line, and passes on the records that are now complete.
pub fn Joiner.add(edit self, text: Str, emit: fn(Record)) {
  @line_count += 1
  if lines.cut_notice(text) is some(notice) {
    @broken_line.add(notice.before)
    if notice.is_attached { @attach(notice.pid) }
  } else if @broken_line.is_empty() or text.starts_with(" > ") {
    @add_line(lines.parse_line(text), emit)
  } else {
    whole = replace(edit @broken_line, "") + text
    @add_line(lines.parse_line(whole), emit)
  }
}

// With -p, the first line of all names the first process.
fn Joiner.attach(edit self, pid: Pid) {
  is_first_line = @line_count == 1 and @broken_line.is_empty()
  @speakers.add(pid)
  @announces_children = true
  if is_first_line { @speakers.name_first(pid) }
}

fn Joiner.add_line(edit self, line: Line, emit: fn(Record)) {
  if line.body is :frame(frame) {
    if edit @latest.last() is some(record) { record.stack.push(frame) }
    return
  }

  @flush(emit)
  if line.body is :remark { return }
  pid = @speaker(line)
  @stamps.add_line(@line_count, line, @first_parts.get(pid)?.line)
  @coverage.add(line, is_first_process: pid == @speakers.first_pid)
  if @thread_in_exec(pid, line.body) is some(thread) { @join(pid, :superseded(thread)) }
  @join(pid, line.body)
  if line.body is :call(text) | :unfinished(text) { @note_exit(pid, text) }
  @last_lines[pid] = @line_count
  @note_death()
  @name_first_if_sure()
}

// With -qqq, no line says that a thread's exec has moved to the id of its process.
fn Joiner.thread_in_exec(self, pid: Pid, body: Body) -> Pid? {
  :resumed(name, _) = body else return none
  if ProcessCall.from_name(name)?.effect != :execs { return none }
  if @first_parts.get(pid) is some(own) and syntax.call_name(own.text) == name { return none }
  threads = @first_parts.keys().filter(thread => {
    @speakers.leader_of(thread) == pid and syntax.call_name(@first_parts[thread].text) == name
  })

  if threads is [thread] { thread } else { none }
}

// The records that hold a whole call.
spec fn calls_in(records: [Record]) -> [Record] {
  records.filter(record => record.content is :call(_))
}

// Says that there's just one more whole call than there was, with this thread, span and text.
spec fn adds_call(before: [Record], after: [Record], pid: Pid, span: Span, text: [u8]) -> Bool {
  calls_in(after).size == calls_in(before).size + 1
    and after.last() is some(record)
    and record.pid == pid
    and record.span == span
    and record.content is :call(call)
    and call.bytes == text
}

spec fn resumes(first: FirstPart?, name: Str) -> Bool {
  first is some(part) and syntax.call_name(part.text) == name
}

// Takes what a thread says on the current line.
fn Joiner.join(edit self, pid: Pid, body: Body) {
  claim (old @latest).is_prefix_of(@latest)

  // A call counts on its own line, or where its first part is resumed. No other line adds one.
  claim match body {
    :call(text) => adds_call(
      old @latest,
      @latest,
      pid,
      Span { first: @line_count, last: @line_count },
      text.bytes,
    )
    :resumed(name, rest) if (old @first_parts).get(pid) is some(part) and resumes(part, name) =>
      adds_call(
        old @latest,
        @latest,
        part.pid,
        Span { first: part.line, last: @line_count },
        part.text.bytes + rest.bytes,
      )
    else => calls_in(@latest).size == calls_in(old @latest).size
  }

  // A first part is kept until it's resumed, and then can't be resumed again.
  claim if body is :unfinished(text) {
    @first_parts.get(pid) == FirstPart { pid, line: @line_count, text }
  }

  claim if body is :resumed(_, _) { not @first_parts.has(pid) }

  // Other threads' lines leave it alone, except that an exec moves to the id of its process.
  claim every other: Pid {
    other == pid
      or body == :superseded(other)
      or @first_parts.get(other) == (old @first_parts).get(other)
  }

  claim if body is :superseded(thread) and thread != pid {
    @first_parts.get(pid) == (old @first_parts).get(thread) and not @first_parts.has(thread)
  }

  // Splitting a call adds no other record, such as one that says that the trace has a gap.
  claim if body is :unfinished(_) and not (old @first_parts).has(pid) {
    @latest.size == old @latest.size
  }

  claim if body is :resumed(name, _) and resumes(old @first_parts.get(pid), name) {
    @latest.size == old @latest.size + 1
  }

  match body {
    :call(call) => {
      @abandon(pid)
      @note_call(pid, call, @line_count)
      @push(pid, :call(call))
    }
    :unfinished(part) => {
      @abandon(pid)
      @first_parts[pid] = FirstPart { pid, line: @line_count, text: part }
    }
    :resumed(name, rest) => @resume(pid, name, rest)
    :exited => @end_thread(pid, :exited)
    :killed => @end_thread(pid, :killed)
    :superseded(thread) => {
      @cut_short(pid)
      @speakers.remove(thread)
      @push(thread, :takes_id(pid))
      if @first_parts.swap_remove(thread) is some(exec) { @first_parts[pid] = exec }
    }
    :child_ended(child) => @push(pid, :child_ended(child))
    :broken_pipe => @push(pid, :broken_pipe)
    :signaled => @push(pid, :signaled)
    :unreadable => @push(pid, :unreadable)
    :frame(_) | :remark => {}
  }
}

fn Joiner.speaker(edit self, line: Line) -> Pid {
  if line.body is :unreadable { return line.pid else unnamed }
  pid = line.pid else return @speakers.only_one(is_call: line.body is :call(_) | :unfinished(_))

  could_be_first = @speakers.could_be_first(pid)
  @speakers.add(pid)

  // While the first process is inside a call, such as a fork, all that it can do is resume.
  if could_be_first and line.body is :resumed(_, _) {
    @speakers.name_first(pid)
    if @first_parts.swap_remove(unnamed) is some(part) { @first_parts[pid] = part }
  } else if could_be_first and not @first_parts.has(unnamed) {
    @speakers.add_newcomer(Newcomer { pid, first_line: @line_count })
    @name_first_if_sure()
  }

  pid
}

// A new id is the first process's only if no unfinished fork could yet return it.
fn Joiner.name_first_if_sure(edit self) {
  pid = @speakers.newcomers.first()?.pid else return
  if @announces_children or @unfinished_forks() == 0 { @speakers.name_first(pid) }
}

fn Joiner.unfinished_forks(self) -> Int { @first_parts.count((_, part) => is_fork(part.text)) }

fn is_fork(call: Str) -> Bool { process_calls.named_in(call)?.effect == :forks }

// Passes on the remaining records. Calls that never finished end one line past the trace.
pub fn Joiner.finish(edit self, emit: fn(Record)) {
  past_the_end = @line_count + 1
  if not @broken_line.is_empty() {
    rest = replace(edit @broken_line, "")
    @add_line(lines.parse_line(rest), emit)
  }

  // The forks that never returned can't explain them all, and a child speaks soon after its fork.
  if @speakers.newcomers.last()?.pid is some(pid)
      and @speakers.newcomers.size > @unfinished_forks() {
    @speakers.name_first(pid)
  }

  // While a program hangs, strace has written just the start of its last line.
  if edit @latest.last() is some(record) and record.content is :call(text) and lacks_result(text) {
    record.content = :unfinished(copy text)
    record.span.last = past_the_end
  }

  for part in @first_parts.values().sorted_by(part => part.line) {
    @latest.push(part.record(past_the_end, :unfinished(part.text)))
  }

  @flush(emit)
}

fn lacks_result(text: Str) -> Bool { syntax.parse_call(text)?.outcome is some(:missing) }

fn FirstPart.record(self, last: Size, take content: Content) -> Record {
  Record { pid: @pid, span: Span { first: @line, last }, content }
}

fn Joiner.flush(edit self, emit: fn(Record)) {
  for record in @latest { emit(record) }
  @latest.clear()
}

fn Joiner.push(edit self, pid: Pid, take content: Content) {
  @latest.push(Record { pid, span: Span { first: @line_count, last: @line_count }, content })
}

// With -q, the calls are the only word of which threads there are.
fn Joiner.note_call(edit self, pid: Pid, call: Str, began: Size) {
  effect = process_calls.named_in(call)?.effect else return
  some(:returned(answer)) = syntax.parse_call(call)?.outcome else return
  if effect is :execs { @speakers.end_siblings(pid) }
  if effect is not :forks { return }
  child = lines.child_pid(answer) else return
  @speakers.explain(child, pid, began, is_thread: call.contains("CLONE_THREAD"))

  // A child that has spoken already may have ended too.
  if (@last_lines.get(child) else 0) < began { @speakers.add(child) }
}

// An exit counts from its first line, since it can't fail.
fn Joiner.note_exit(edit self, pid: Pid, call: Str) {
  kind = process_calls.named_in(call) else return
  if kind is :exit_group { @speakers.end_siblings(pid) }
  if kind is :exit | :exit_group { @speakers.exits(pid) }
}

// If this line's call shows that a process is dead, this ends the threads that it had left.
fn Joiner.note_death(edit self) {
  record = @latest.last() else return
  :call(text) | :remainder(text) = record.content else return
  (child, death) = deaths.shown_by(text) else return
  threads = @speakers.threads_of(child)
  if not threads.has(child) { @push(child, :died(death)) }  // Its fork may not have returned yet.
  for thread in threads {
    @end_thread(thread, :died(death))
    @last_lines.swap_remove(thread)  // So the rest of its last call, if that comes, isn't a gap.
  }
}

fn Joiner.resume(edit self, pid: Pid, name: Str, rest: Str) {
  if @first_parts.get(pid) is some(part) and syntax.call_name(part.text) == name {
    call = part.text + rest
    @latest.push(part.record(@line_count, :call(call)))
    @note_call(pid, call, part.line)
    @first_parts.swap_remove(pid)
    return
  }

  // On a thread's first line, this is just a call that began before the trace did.
  @abandon(pid)
  @push(pid, if @last_lines.has(pid) { :unreadable } else { :remainder("{name}({rest}") })
}

// The thread has gone on to something else, so the line with its call's result has been lost.
fn Joiner.abandon(edit self, pid: Pid) {
  part = @first_parts.swap_remove(pid) else return
  @latest.push(part.record(@line_count, :unreadable))
}

fn Joiner.cut_short(edit self, pid: Pid) {
  part = @first_parts.swap_remove(pid) else return
  @latest.push(part.record(@line_count, :unfinished(part.text)))
}

fn Joiner.end_thread(edit self, pid: Pid, take how: Content) {
  @cut_short(pid)
  @push(pid, how)
  @speakers.remove(pid)
}
