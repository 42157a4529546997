// Turns the lines of a trace into records, by showing each line to all who need it.
import ./coverage { Coverage }
import ./deaths
import ./lines { Body, Line, Pid }
import ./rejoin { Joiner, Record }
import ./speakers { Speakers }
import ./stamps { Stamps }

pub type Recorder {
  pub readonly line_count: Size = 0,
  pub readonly speakers: Speakers = Speakers.new(),
  pub readonly stamps: Stamps = Stamps.new(),
  pub readonly coverage: Coverage = Coverage.new(),
  joiner: Joiner = Joiner.new(),
  broken_line: Text = "",  // The start of a line that one of strace's own messages broke in two.
}

pub fn Recorder.new() -> Recorder { Recorder {} }

// Takes the next line, and passes on the records that are now complete.
pub fn Recorder.add(edit self, text: Str, emit: fn(Record)) {
  @line_count += 1
  if lines.cut_notice(text) is some(notice) {
    @broken_line.add(notice.before)
    if notice.is_attached {
      @speakers.attach(notice.pid, is_first_line: @line_count == 1 and @broken_line.is_empty())
    }
  } else if @broken_line.is_empty() or text.starts_with(" > ") {
    @add_line(lines.parse_line(text), emit)
  } else {
    whole = replace(edit @broken_line, "") + text
    @add_line(lines.parse_line(whole), emit)
  }
}

fn Recorder.add_line(edit self, line: Line, emit: fn(Record)) {
  if line.body is :frame(frame) { return @joiner.add_frame(frame) }
  @joiner.flush(emit)
  if line.body is :remark { return }

  pid = @speakers.speaker(line, @line_count, edit @joiner)
  @stamps.add_line(@line_count, line, began: @joiner.first_parts.get(pid)?.line)
  @coverage.add(line, is_first_process: pid == @speakers.first_pid)
  if @speakers.thread_in_exec(pid, line.body, @joiner) is some(thread) {
    @hear(pid, :superseded(thread))
  }

  @hear(pid, line.body)
  deaths.end_reaped(edit @joiner, edit @speakers, @line_count)
  @speakers.name_first_if_sure(@joiner)
}

fn Recorder.hear(edit self, pid: Pid, body: Body) {
  may_predate_trace = body is :resumed(_, _) and not @speakers.has_spoken(pid)
  @joiner.join(pid, body, @line_count, may_predate_trace)
  @speakers.follow(pid, body, @line_count, @joiner)
}

// Passes on the remaining records.
pub fn Recorder.finish(edit self, emit: fn(Record)) {
  if not @broken_line.is_empty() {
    rest = replace(edit @broken_line, "")
    @add_line(lines.parse_line(rest), emit)
  }

  @speakers.finish(@joiner)
  @joiner.finish(past_the_end: @line_count + 1, emit)
}
