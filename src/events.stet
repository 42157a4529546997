// What a trace says happened, in terms that no longer depend on how strace prints it.
import ./ledger { How, Number }
import ./lines { Pid }
import ./rejoin { Span }

// A handle that a call names, with the label that -y gave it.
pub data Mention { number: Number, label: Text? = none }

// A call's new handle, and what the call says about its file.
pub data Opening {
  number: Number,
  closes_on_exec: Bool,
  call: Text,
  name: Text,
  is_exclusive: Bool = false,  // It was opened with O_EXCL.
  stack: List<Text> = [],
  reopens: Reopening? = none,
  may_be_pipe: Bool = false,  // It was opened by a path that could lead to one.
}

// An open whose path names one of the caller's own handles, as /dev/fd/3 does.
pub data Reopening { source: Number, reads: Bool, writes: Bool }

pub type Direction = reading | writing

pub fn Direction.opposite(self) -> Direction {
  if self is :reading { :writing } else { :reading }
}

pub data Target { number: Number, direction: Direction }

// What an epoll watches a file for. With no directions, the watch ends.
pub data Interest { directions: List<Direction> = [], is_edge_triggered: Bool = false }

pub data Spawn { child: Pid?, is_thread: Bool, shares_table: Bool }

// Moving data through handles, and waiting to. None of this opens or closes anything.
pub type Flow =
  | transfer(Mention, Direction, drops_handles: Bool)  // It takes none that came with the data.
  | came_up_short(Mention)  // The write took fewer bytes than it was given.
  | end_of_file(Mention, Direction)  // For a write, this is EPIPE.
  | broken_pipe  // SIGPIPE says that the thread's last write lost its reader.
  | shut_down(Number)
  // A wait that's cut short has one of these at its start, and `give_up` at its end.
  | block(Mention, Direction)
  | block_in_poll(List<Target>, is_shortened: Bool)
  | block_in_epoll(Number)
  | give_up
  | poll_returned(may_show_end: Bool)
  | watch(epoll: Number, watched: Number, Box<Interest>)

// What the trace shows that isn't an act of the event's thread. So it brings no new id to light,
// and doesn't change what's made of a race.
pub type Aside =
  | died(How)  // Another's wait has shown that the thread's process is dead, which ends it.
  | write_failed(Number, lacks_room: Bool)  // With EAGAIN, or with any other error but EPIPE.
  | ran_out(call: Text)  // It failed with EMFILE.
  | unreadable

pub type Action =
  | open(Box<Opening>)
  | open_pair(Box<Opening>, Box<Opening>)
  | duplicate(from: Mention, to: Number, closes_on_exec: Bool)  // The kernel chose a free number.
  | redirect(from: Mention, to: Number, closes_on_exec: Bool)  // The caller chose the number.
  | begin_redirect(to: Number)  // From here until the redirect, the number may be either file.
  | mark(Mention, closes_on_exec: Bool)
  | close(Mention)
  | found_closed(Number)  // A close has failed, since the number was free.
  | flow(Flow)
  | send(socket: Number, List<Mention>)
  | receive(socket: Number?, List<Mention>, closes_on_exec: Bool)
  | lose_track(socket: Number?)  // This pair's messages, or any pair's, can't be matched up now.
  | close_range(low: Int, high: Int)
  | mark_range(low: Int, high: Int)
  | unshare
  | spawn(Spawn)
  | takes_id(Pid)  // The thread's exec will return under this id, which is its process's.
  | exec(program: Text)
  | thread_exits
  | process_exits
  | gone(How)  // strace has seen the last of this thread.
  | child_ended(Pid)
  | aside(Aside)

pub data Event { pid: Pid, span: Span, action: Action }

// Returns the line on which the event takes effect.
pub fn Event.line(self) -> Size {
  claim result == @span.first or result == @span.last

  if @action.is_on_return() { @span.last } else { @span.first }
}

// A call may act at any time while it lasts. It's taken to do so either as it begins or as it
// returns.
pub fn Action.is_on_return(self) -> Bool {
  match self {
    // Closes go first and opens last, since the kernel can't give out a number until it's free.
    :close(_) | :close_range(_, _) | :found_closed(_) | :send(_, _) => false
    :open(_) | :open_pair(_, _) | :receive(_, _, _) => true
    :duplicate(_, _, _) | :redirect(_, _, _) => true

    // A child may run before its parent's call returns.
    :spawn(_) => false

    // This kills the other threads, and what strace goes on to print for them can be nonsense.
    :process_exits => false

    // These look their handles up as they begin.
    :mark(_, _) | :mark_range(_, _) => false
    :flow(:transfer(_, _, _) | :came_up_short(_) | :shut_down(_) | :watch(_, _, _)) => false
    :flow(:block(_, _) | :block_in_poll(_, _) | :block_in_epoll(_)) => false

    :begin_redirect(_) | :unshare | :lose_track(_) => false
    :flow(:end_of_file(_, _) | :broken_pipe | :give_up | :poll_returned(_)) => true
    :takes_id(_) | :exec(_) | :thread_exits | :gone(_) | :child_ended(_) => true
    :aside(:write_failed(_, _) | :unreadable) => false
    :aside(:died(_) | :ran_out(_)) => true
  }
}
