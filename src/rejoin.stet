// Turns the lines of a trace into records, each of which holds a whole call.
import ./lines { Pid }
import ./syntax

pub type Content =
  | call(Text)
  | unfinished(Text)  // A call that was still going on when its thread or the trace ended.
  | exited
  | killed
  | child_ended(Pid)
  | unreadable

// The lines, counted from 1, on which something began and ended.
pub data Span { first: Size, last: Size }

pub data Record { pid: Pid, span: Span, content: Content, stack: List<Text> = [] }

// Stands for a process whose id the trace doesn't give.
pub const unnamed: Pid = 0

data FirstPart { pid: Pid, line: Size, text: Text }

pub type Joiner {
  pub readonly line_count: Size = 0,
  first_parts: Map<Pid, FirstPart> = Map(),
  speakers: Set<Pid> = Set(),

  // The latest line's records wait here, since its stack may follow.
  latest: List<Record> = [],
}

pub fn Joiner.new() -> Joiner { Joiner {} }

// Takes the next line, and passes on the records that are now complete.
pub fn Joiner.add(edit self, text: Str, emit: fn(Record)) {
  @line_count += 1
  line = lines.parse_line(text)
  if line.body is :frame(frame) {
    if edit @latest.last() is some(record) { record.stack.push(frame) }
    return
  }

  @flush(emit)
  pid = line.pid else unnamed
  match line.body {
    :call(call) => {
      @abandon(pid)
      @push(pid, :call(call))
    }
    :unfinished(part) => {
      @abandon(pid)
      @first_parts[pid] = FirstPart { pid, line: @line_count, text: part }
    }
    :resumed(name, rest) => @resume(pid, name, rest)
    :exited => @end_thread(pid, :exited)
    :killed => @end_thread(pid, :killed)
    :superseded(thread) => {
      @cut_short(pid)
      if @first_parts.swap_remove(thread) is some(exec) { @first_parts[pid] = exec }
    }
    :child_ended(child) => @push(pid, :child_ended(child))
    :unreadable => @push(pid, :unreadable)
    :frame(_) | :remark => {}
  }

  @speakers.add(pid)
}

// Passes on the remaining records. Calls that never finished end one line past the trace.
pub fn Joiner.finish(take self, emit: fn(Record)) {
  past_the_end = @line_count + 1

  // While a program hangs, strace has written just the start of its last line.
  if edit @latest.last() is some(record) and record.content is :call(text) and lacks_result(text) {
    record.content = :unfinished(copy text)
    record.span.last = past_the_end
  }

  for part in @first_parts.values().sorted_by(part => part.line) {
    @latest.push(part.record(past_the_end, :unfinished(part.text)))
  }

  @flush(emit)
}

fn lacks_result(text: Str) -> Bool { syntax.parse_call(text)?.outcome is some(:missing) }

fn FirstPart.record(self, last: Size, take content: Content) -> Record {
  Record { pid: @pid, span: Span { first: @line, last }, content }
}

fn Joiner.flush(edit self, emit: fn(Record)) {
  for record in @latest { emit(record) }
  @latest.clear()
}

fn Joiner.push(edit self, pid: Pid, take content: Content) {
  @latest.push(Record { pid, span: Span { first: @line_count, last: @line_count }, content })
}

fn Joiner.resume(edit self, pid: Pid, name: Str, rest: Str) {
  if @first_parts.get(pid) is some(part) and syntax.call_name(part.text) == name {
    @latest.push(part.record(@line_count, :call(part.text + rest)))
    @first_parts.swap_remove(pid)
    return
  }

  // On a thread's first line, this is just a call that began before the trace did.
  @abandon(pid)
  if @speakers.has(pid) { @push(pid, :unreadable) }
}

// The thread has gone on to something else, so the line with its call's result has been lost.
fn Joiner.abandon(edit self, pid: Pid) {
  part = @first_parts.swap_remove(pid) else return
  @latest.push(part.record(@line_count, :unreadable))
}

fn Joiner.cut_short(edit self, pid: Pid) {
  part = @first_parts.swap_remove(pid) else return
  @latest.push(part.record(@line_count, :unfinished(part.text)))
}

fn Joiner.end_thread(edit self, pid: Pid, take how: Content) {
  @cut_short(pid)
  @push(pid, how)
}
