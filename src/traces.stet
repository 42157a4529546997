// Reads a whole trace into events, in the order that they took effect.
import ./decode
import ./events { Event }
import ./rejoin { Joiner }
import ./speakers { unnamed }
import ./stamps { Stamps }

pub data Trace { events: List<Event>, line_count: Size, stamps: Stamps, skips_children: Bool }

pub spec fn Trace.is_in_order(self) -> Bool {
  every i in 0..@events.size {
    every j in i..@events.size { @events[i].line() <= @events[j].line() }
  }
}

pub type Reader { joiner: Joiner, events: List<Event> }

pub fn Reader.new() -> Reader { Reader { joiner: Joiner.new(), events: [] } }

// strace escapes every byte that isn't ASCII, so any others come from damage.
pub fn Reader.add(edit self, line: [u8]) {
  @joiner.add(line.utf8_lossy(), record => @events.append(decode.decode(record)))
}

pub fn Reader.finish(take self) -> Trace {
  claim result.is_in_order()

  @joiner.finish(record => @events.append(decode.decode(record)))
  for edit event in @events {
    if event.pid == unnamed { event.pid = @joiner.speakers.first_pid }
  }

  @events.sort_by_int(event => event.line())
  Trace {
    line_count: @joiner.line_count,
    stamps: @joiner.stamps,
    skips_children: not @joiner.shows_following and @events.any(event => event.action is :spawn(_)),
    events: take @events,
  }
}
