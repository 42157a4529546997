// Reads a whole trace into events, in the order that they took effect.
import ./decode
import ./events { Event }
import ./lines { Pid }
import ./records { Recorder }
import ./rejoin { Record }
import ./restarts { Restarts }
import ./short_writes { ShortWrites }
import ./speakers { unnamed }
import ./stamps { Stamps }

pub data Trace {
  events: List<Event>,
  line_count: Size,
  stamps: Stamps,
  skips_children: Bool,
  may_skip_threads: Bool,
}

pub spec fn Trace.is_in_order(self) -> Bool {
  every i in 0..@events.size {
    every j in i..@events.size { @events[i].line() <= @events[j].line() }
  }
}

// Running out is a finding by itself. Any other aside only bears on the files and processes that
// acts bring to light.
pub fn Trace.has_something_to_report(self) -> Bool {
  @events.any(event => event.action is not :aside(aside) or aside is :ran_out(_))
}

pub type Reader { recorder: Recorder, decoder: Decoder }

// Turns records into events. What some calls mean depends on their thread's other records.
type Decoder { restarts: Restarts, short_writes: ShortWrites, events: List<Event> }

pub fn Reader.new() -> Reader {
  decoder = Decoder { restarts: Restarts.new(), short_writes: ShortWrites.new(), events: [] }
  Reader { recorder: Recorder.new(), decoder }
}

// strace escapes every byte that isn't ASCII, so any others come from damage.
pub fn Reader.add(edit self, line: [u8]) {
  first_pid = @recorder.speakers.first_pid
  @recorder.add(line.utf8_lossy(), record => @decoder.add(record, first_pid))
}

fn Decoder.add(edit self, record: Record, first_pid: Pid) {
  // The first process may get its name between two of its records.
  thread = if record.pid == first_pid { unnamed } else { record.pid }
  events = match @restarts.restore(thread, record) {
    some(poll) => decode.decode(poll)
    none => decode.decode(record)
  }

  @events.append(@short_writes.follow(thread, record, events))
  @events.append(events)
}

pub fn Reader.finish(take self) -> Trace {
  claim result.is_in_order()

  var first_pid = @recorder.speakers.first_pid
  @recorder.finish(record => @decoder.add(record, first_pid))
  first_pid = @recorder.speakers.first_pid  // Only the trace's end may have settled it.
  var events = take @decoder.events
  for edit event in events {
    if event.pid == unnamed { event.pid = first_pid }
    if event.action is :takes_id(id) and id == unnamed { event.action = :takes_id(first_pid) }
  }

  events.sort_by_int(event => event.line())
  Trace {
    line_count: @recorder.line_count,
    stamps: @recorder.stamps,
    skips_children: not @recorder.coverage.shows_following
      and events.any(event => event.action is :spawn(_)),
    may_skip_threads: @recorder.coverage.may_skip_threads == true,
    events,
  }
}
