// Reads a whole trace into events, in the order that they took effect.
import ./decode
import ./events { Event }
import ./lines { Pid }
import ./rejoin { Joiner, Record }
import ./restarts { Restarts }
import ./speakers { unnamed }
import ./stamps { Stamps }

pub data Trace {
  events: List<Event>,
  line_count: Size,
  stamps: Stamps,
  skips_children: Bool,
  may_skip_threads: Bool,
}

pub spec fn Trace.is_in_order(self) -> Bool {
  every i in 0..@events.size {
    every j in i..@events.size { @events[i].line() <= @events[j].line() }
  }
}

pub type Reader { joiner: Joiner, restarts: Restarts, events: List<Event> }

pub fn Reader.new() -> Reader {
  Reader { joiner: Joiner.new(), restarts: Restarts.new(), events: [] }
}

// strace escapes every byte that isn't ASCII, so any others come from damage.
pub fn Reader.add(edit self, line: [u8]) {
  first_pid = @joiner.speakers.first_pid
  @joiner.add(
    line.utf8_lossy(),
    record => @events.append(events_of(record, first_pid, edit @restarts)),
  )
}

// The first process may get its name between a poll and its restart.
fn events_of(record: Record, first_pid: Pid, edit restarted: Restarts) -> List<Event> {
  thread = if record.pid == first_pid { unnamed } else { record.pid }
  decode.decode(restarted.restore(thread, record) else return decode.decode(record))
}

pub fn Reader.finish(take self) -> Trace {
  claim result.is_in_order()

  var first_pid = @joiner.speakers.first_pid
  @joiner.finish(record => @events.append(events_of(record, first_pid, edit @restarts)))
  first_pid = @joiner.speakers.first_pid  // Only the trace's end may have settled it.
  for edit event in @events {
    if event.pid == unnamed { event.pid = first_pid }
    if event.action is :takes_id(id) and id == unnamed { event.action = :takes_id(first_pid) }
  }

  @events.sort_by_int(event => event.line())
  Trace {
    line_count: @joiner.line_count,
    stamps: @joiner.stamps,
    skips_children: not @joiner.shows_following and @events.any(event => event.action is :spawn(_)),
    may_skip_threads: @joiner.may_skip_threads == true,
    events: take @events,
  }
}
