// Rejoins the calls that are split across lines, so that each record holds a whole call.
import ./lines { Body, Pid }
import ./syntax

// What another's wait has shown of a process's end.
pub type Death =
  | killed
  | broken_pipe  // It was killed by SIGPIPE.
  | other        // It exited, or the call didn't ask how it ended.

pub type Content =
  | call(Text)
  | unfinished(Text)  // A call that was still going on when its thread or the trace ended.
  | remainder(Text)   // A call that began before the trace did, without its first arguments.
  | exited
  | killed
  | died(Death)    // Only another's wait has shown that the thread's process is dead.
  | takes_id(Pid)  // The thread's exec will return under this id.
  | child_ended(Pid)
  | broken_pipe
  | signaled
  | unreadable

// The lines, counted from 1, on which something began and ended.
pub data Span { first: Size, last: Size }

pub data Record { pid: Pid, span: Span, content: Content, stack: List<Text> = [] }

pub data FirstPart { pid: Pid, line: Size, text: Text }

pub type Joiner {
  pub readonly first_parts: Map<Pid, FirstPart> = Map(),
  // One line's records wait here, since its stack may follow.
  pub readonly latest: List<Record> = [],
}

pub fn Joiner.new() -> Joiner { Joiner {} }

// The records that hold a whole call.
spec fn calls_in(records: [Record]) -> [Record] {
  records.filter(record => record.content is :call(_))
}

// Says that there's just one more whole call than there was, with this thread, span and text.
spec fn adds_call(before: [Record], after: [Record], pid: Pid, span: Span, text: [u8]) -> Bool {
  calls_in(after).size == calls_in(before).size + 1
    and after.last() is some(record)
    and record.pid == pid
    and record.span == span
    and record.content is :call(call)
    and call.bytes == text
}

spec fn resumes(first: FirstPart?, name: Str) -> Bool {
  first is some(part) and syntax.call_name(part.text) == name
}

// Takes what a thread says on this line. If that's its first, a call that it resumes may have begun
// before the trace did.
pub fn Joiner.join(edit self, pid: Pid, body: Body, line: Size, may_predate_trace: Bool) {
  claim (old @latest).is_prefix_of(@latest)

  // A call counts on its own line, or where its first part is resumed. No other line adds one.
  claim match body {
    :call(text) =>
      adds_call(old @latest, @latest, pid, Span { first: line, last: line }, text.bytes)
    :resumed(name, rest) if (old @first_parts).get(pid) is some(part) and resumes(part, name) =>
      adds_call(
        old @latest,
        @latest,
        part.pid,
        Span { first: part.line, last: line },
        part.text.bytes + rest.bytes,
      )
    else => calls_in(@latest).size == calls_in(old @latest).size
  }

  // A first part is kept until it's resumed, and then can't be resumed again.
  claim if body is :unfinished(text) { @first_parts.get(pid) == FirstPart { pid, line, text } }

  claim if body is :resumed(_, _) { not @first_parts.has(pid) }

  // Other threads' lines leave it alone, except that an exec moves to the id of its process.
  claim every other: Pid {
    other == pid
      or body == :superseded(other)
      or @first_parts.get(other) == (old @first_parts).get(other)
  }

  claim if body is :superseded(thread) and thread != pid {
    @first_parts.get(pid) == (old @first_parts).get(thread) and not @first_parts.has(thread)
  }

  // Splitting a call adds no other record, such as one that says that the trace has a gap.
  claim if body is :unfinished(_) and not (old @first_parts).has(pid) {
    @latest.size == old @latest.size
  }

  claim if body is :resumed(name, _) and resumes(old @first_parts.get(pid), name) {
    @latest.size == old @latest.size + 1
  }

  match body {
    :call(call) => {
      @abandon(pid, line)
      @push(pid, :call(call), line)
    }
    :unfinished(part) => {
      @abandon(pid, line)
      @first_parts[pid] = FirstPart { pid, line, text: part }
    }
    :resumed(name, rest) => @resume(pid, name, rest, line, may_predate_trace)
    :exited => @end_thread(pid, :exited, line)
    :killed => @end_thread(pid, :killed, line)
    :superseded(thread) => {
      @cut_short(pid, line)
      @push(thread, :takes_id(pid), line)
      @move_first_part(from: thread, to: pid)
    }
    :child_ended(child) => @push(pid, :child_ended(child), line)
    :broken_pipe => @push(pid, :broken_pipe, line)
    :signaled => @push(pid, :signaled, line)
    :unreadable => @push(pid, :unreadable, line)
    :frame(_) | :remark => {}
  }
}

// The thread's call will be resumed under another id.
pub fn Joiner.move_first_part(edit self, from: Pid, to: Pid) {
  if @first_parts.swap_remove(from) is some(part) { @first_parts[to] = part }
}

pub fn Joiner.add_frame(edit self, frame: Str) {
  if edit @latest.last() is some(record) { record.stack.push(frame) }
}

// Passes on the remaining records. Calls that never finished end one line past the trace.
pub fn Joiner.finish(edit self, past_the_end: Size, emit: fn(Record)) {
  // While a program hangs, strace has written just the start of its last line.
  if edit @latest.last() is some(record) and record.content is :call(text) and lacks_result(text) {
    record.content = :unfinished(copy text)
    record.span.last = past_the_end
  }

  for part in @first_parts.values().sorted_by(part => part.line) {
    @latest.push(part.record(past_the_end, :unfinished(part.text)))
  }

  @flush(emit)
}

fn lacks_result(text: Str) -> Bool { syntax.parse_call(text)?.outcome is some(:missing) }

fn FirstPart.record(self, last: Size, take content: Content) -> Record {
  Record { pid: @pid, span: Span { first: @line, last }, content }
}

pub fn Joiner.flush(edit self, emit: fn(Record)) {
  for record in @latest { emit(record) }
  @latest.clear()
}

pub fn Joiner.push(edit self, pid: Pid, take content: Content, line: Size) {
  @latest.push(Record { pid, span: Span { first: line, last: line }, content })
}

fn Joiner.resume(edit self, pid: Pid, name: Str, rest: Str, line: Size, may_predate_trace: Bool) {
  if @first_parts.get(pid) is some(part) and syntax.call_name(part.text) == name {
    @latest.push(part.record(line, :call(part.text + rest)))
    @first_parts.swap_remove(pid)
    return
  }

  @abandon(pid, line)
  @push(pid, if may_predate_trace { :remainder("{name}({rest}") } else { :unreadable }, line)
}

// The thread has gone on to something else, so the line with its call's result has been lost.
fn Joiner.abandon(edit self, pid: Pid, line: Size) {
  part = @first_parts.swap_remove(pid) else return
  @latest.push(part.record(line, :unreadable))
}

fn Joiner.cut_short(edit self, pid: Pid, line: Size) {
  part = @first_parts.swap_remove(pid) else return
  @latest.push(part.record(line, :unfinished(part.text)))
}

pub fn Joiner.end_thread(edit self, pid: Pid, take how: Content, line: Size) {
  @cut_short(pid, line)
  @push(pid, how, line)
}
