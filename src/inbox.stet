// Works out which message a receive has taken from a socket. They're taken in order, but a trace
// doesn't always show that order, or that a message is gone. A wrong guess would give the receiver
// another file's handle, so in doubt there's no answer.
import ./rejoin { Span }

pub type Inbox {
  waiting: Deque<Size> = Deque(),  // The lines that sent the messages that have handles.
  is_mixed: Bool = false,          // Any of them could be the next one to arrive.
  is_lost: Bool = false,           // The socket may be in use by a handle that isn't followed.

  // The last line of any call of each kind that has begun.
  sends_until: Size = 0,
  drops_until: Size = 0,
  receives_until: Size = 0,
}

pub fn Inbox.new() -> Inbox { Inbox {} }

pub fn Inbox.send(edit self, span: Span) {
  if span.first < @sends_until and not @waiting.is_empty() { @is_mixed = true }
  @sends_until = max(@sends_until, span.last)
  @waiting.push_back(span.first)
}

// A call that has no room for handles drops any that came with the bytes that it reads.
pub fn Inbox.begin_read(edit self, span: Span, drops_handles: Bool) {
  if drops_handles {
    @drops_until = max(@drops_until, span.last)
  } else {
    @receives_until = max(@receives_until, span.last)
  }
}

pub fn Inbox.lose_track(edit self) { @is_lost = true }

// Returns the line that sent the handles which have arrived on this one.
pub fn Inbox.receive(edit self, line: Size) -> Size? {
  sent = try @waiting.pop_front()
  if not @waiting.is_empty() and (sent <= @drops_until or line < @receives_until) {
    @is_mixed = true
  }

  sender = if @is_mixed or @is_lost { none } else { some(sent) }
  if @waiting.is_empty() { @is_mixed = false }
  sender
}

fn on(line: Size) -> Span { Span { first: line, last: line } }

test "messages arrive in order, whatever else is received between them" {
  var inbox = Inbox.new()
  inbox.begin_read(on(1), drops_handles: true)
  inbox.send(on(2))
  inbox.send(on(3))
  inbox.begin_read(on(4), drops_handles: false)
  expect [inbox.receive(4), inbox.receive(5), inbox.receive(6)] == [2, 3, none]
}

test "a read that may have dropped a message leaves no doubt if there's only one" {
  var inbox = Inbox.new()
  inbox.send(on(1))
  inbox.begin_read(on(2), drops_handles: true)
  expect inbox.receive(3) == 1
}

test "after a drop or an overlap, no message is known until all are accounted for" {
  var inbox = Inbox.new()
  doubt = each("drop", "two receives", "two sends")
  if doubt == "drop" {
    inbox.begin_read(Span { first: 1, last: 4 }, drops_handles: true)
  }

  if doubt == "two receives" {
    inbox.begin_read(Span { first: 1, last: 7 }, drops_handles: false)
  }

  inbox.send(Span { first: 2, last: if doubt == "two sends" { 4 } else { 2 } })
  inbox.send(on(3))
  expect inbox.receive(5) is none
  inbox.send(on(6))
  expect inbox.receive(7) is none and inbox.receive(8) is none
  inbox.send(on(9))
  expect inbox.receive(10) == 9
}
