// A write that has waited for room returns what it had written if a signal cuts it short. That
// looks like any short write, and only the thread's next line tells them apart.
import ./events { Event, Flow, Mention, Spawn }
import ./lines { Pid }
import ./rejoin { Record, Span }

data ShortWrite { pid: Pid, span: Span, handle: Mention }

// Each thread's last call, if that was a short write.
pub type ShortWrites { latest: Map<Pid, ShortWrite> = Map() }

pub fn ShortWrites.new() -> ShortWrites { ShortWrites {} }

// Takes each record in turn with its events, and returns any that it adds to an earlier write.
pub fn ShortWrites.follow(edit self, thread: Pid, record: Record, events: [Event]) -> List<Event> {
  if record.content is :unreadable { return [] }
  earlier = @latest.swap_remove(thread)
  for event in events {
    match event.action {
      :flow(:came_up_short(handle)) => @latest[thread] = ShortWrite {
        pid: event.pid,
        span: event.span,
        handle,
      }
      :takes_id(id) | :spawn(Spawn { child: some(id), .. }) => @reuse(id, event.span)
      else => {}
    }
  }

  write = earlier else return []
  flows: List<Flow> = match record.content {
    :signaled | :child_ended(_) | :killed | :died(:killed) => [
      :block(write.handle, :writing),
      :give_up,
    ]
    :died(:broken_pipe) => [:broken_pipe]  // The trace has left the signal out.
    else => []
  }

  flows.map(flow => Event { pid: write.pid, span: write.span, action: :flow(flow) })
}

// The id has gone to another thread, which may write before the call that gave it returns.
fn ShortWrites.reuse(edit self, id: Pid, call: Span) {
  if @latest.get(id) is some(write) and write.span.last < call.first { @latest.swap_remove(id) }
}
