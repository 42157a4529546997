// Reads a whole trace into events, in the order that they took effect.
import ./decode
import ./events { Event }
import ./rejoin { Joiner }

pub data Trace { events: List<Event>, line_count: Size }

pub type Reader { joiner: Joiner, events: List<Event> }

pub fn Reader.new() -> Reader { Reader { joiner: Joiner.new(), events: [] } }

// strace escapes every byte that isn't ASCII, so any others come from damage.
pub fn Reader.add(edit self, line: [u8]) {
  @joiner.add(line.utf8_lossy(), record => @events.append(decode.decode(record)))
}

pub fn Reader.finish(take self) -> Trace {
  joiner = take @joiner
  line_count = joiner.line_count
  var in_order = take @events
  joiner.finish(record => in_order.append(decode.decode(record)))
  in_order.sort_by_int(event => event.line())
  Trace { events: in_order, line_count }
}
