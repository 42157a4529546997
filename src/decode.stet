// Knows what each Linux system call does to handles and to processes.
part messages, polls

import ./events {
  Action, Direction, Event, Flow, Interest, Mention, Opening, Reopening, Spawn, Target,
}
import ./ledger { Number }
import ./lines
import ./process_calls { ProcessCall }
import ./rejoin { Content, Record }
import ./syntax { Call }

// A call that matters isn't in the form that strace gives it.
type Malformed {}

type Marking = never_marked | always_marked | by_argument(Size)

// The calls that return one new handle: which argument is its path, and how it's marked
// close-on-exec.
table Opener              | path: Size? | marking: Marking {
  open                    | 0           | :by_argument(1)
  openat                  | 1           | :by_argument(2)
  openat2                 | 1           | :by_argument(2)
  creat                   | 0           | :never_marked
  open_by_handle_at       | none        | :by_argument(2)
  open_tree               | 1           | :by_argument(2)
  fsopen                  | none        | :by_argument(1)
  fsmount                 | none        | :by_argument(1)
  fspick                  | 1           | :by_argument(2)
  mq_open                 | 0           | :always_marked
  memfd_create            | 0           | :by_argument(1)
  memfd_secret            | none        | :by_argument(0)
  socket                  | none        | :by_argument(1)
  accept                  | none        | :never_marked
  accept4                 | none        | :by_argument(3)
  epoll_create            | none        | :never_marked
  epoll_create1           | none        | :by_argument(0)
  eventfd                 | none        | :never_marked
  eventfd2                | none        | :by_argument(1)
  signalfd                | none        | :never_marked
  signalfd4               | none        | :by_argument(3)
  timerfd_create          | none        | :by_argument(1)
  inotify_init            | none        | :never_marked
  inotify_init1           | none        | :by_argument(0)
  fanotify_init           | none        | :by_argument(0)
  userfaultfd             | none        | :by_argument(0)
  perf_event_open         | none        | :by_argument(4)
  pidfd_open              | none        | :always_marked
  io_uring_setup          | none        | :always_marked
  bpf                     | none        | :always_marked
  seccomp                 | none        | :always_marked
  landlock_create_ruleset | none        | :always_marked
}

// The calls that move data: which argument is read from, and which is written to.
table Mover | source: Size? | target: Size? {
  read      | 0             | none
  readv     | 0             | none
  preadv2   | 0             | none
  recv      | 0             | none
  recvfrom  | 0             | none
  recvmsg   | 0             | none
  recvmmsg  | 0             | none
  write     | none          | 0
  writev    | none          | 0
  pwritev2  | none          | 0
  vmsplice  | none          | 0
  send      | none          | 0
  sendto    | none          | 0
  sendmsg   | none          | 0
  sendmmsg  | none          | 0
  sendfile  | 1             | 0
  splice    | 0             | 2
  tee       | 0             | 1
}

pub fn decode(record: Record) -> List<Event> {
  // What a call does depends on its text and its stack, and not on the lines that it was split
  // across.
  claim result.map(event => event.action) == actions_of(record.content, record.stack)
  claim every event in result { event.pid == record.pid and event.span == record.span }

  actions_of(record.content, record.stack)
    .map(action => Event { pid: record.pid, span: record.span, action })
}

fn actions_of(content: Content, stack: [Text]) -> List<Action> {
  match content {
    :call(text) => {
      call = syntax.parse_call(text) else panic("a call's record begins with its name")
      if call.outcome is :missing { return [:aside(:unreadable)] }
      var actions: List<Action> = actions_of_call(call, stack) catch Malformed(_) {
        [:aside(:unreadable)]
      }

      if running_out(call) is some(action) { actions.push(action) }
      actions
    }
    :unfinished(text) => {
      call = syntax.parse_call(text) else panic("a call's record begins with its name")
      actions_of_call(Call { ..call, outcome: :never_returned }, []) catch Malformed(_) {
        [:aside(:unreadable)]
      }
    }
    :remainder(text) => [running_out(syntax.parse_call(text) else return []) else return []]
    :exited => [:gone(:exited)]
    :killed => [:gone(:killed)]
    :died(death) => [:aside(:died(if death is :other { :unseen } else { :killed }))]
    :takes_id(id) => [:takes_id(id)]
    :child_ended(child) => [:child_ended(child)]
    :broken_pipe => [:flow(:broken_pipe)]
    :signaled => []
    :unreadable => [:aside(:unreadable)]
  }
}

fn running_out(call: Call) -> Action? {
  if call.outcome == :failed("EMFILE") { :aside(:ran_out(call.name)) } else { none }
}

fn actions_of_call(call: Call, stack: [Text]) -> List<Action> {
  if ProcessCall.from_name(call.name) is some(kind) { return start_or_end(kind, call, stack) }

  // These act even if they don't return a value.
  match call.name {
    "close" => return close(call)
    "poll" | "ppoll" | "select" | "pselect6" | "_newselect" => return poll(call)
    "epoll_wait" | "epoll_pwait" | "epoll_pwait2" => return poll(call)
    else => {}
  }

  if Mover.from_name(call.name) is some(mover) { return move(mover, call) + passed(call) }
  :returned(answer) = call.outcome else return []
  match call.name {
    "pipe" | "pipe2" => [pair(call, stack, 0, "pipe, read end", "pipe, write end")]
    "socketpair" => [pair(call, stack, 3, "socket pair, first end", "socket pair, second end")]
    "dup" | "dup2" => duplicate(call, answer, false)
    "dup3" => duplicate(call, answer, flags_at(call, 2).contains("CLOEXEC"))
    "fcntl" | "fcntl64" => control(call, answer)
    "ioctl" if argument(call, 1) is "FIOCLEX" | "FIONCLEX" => [
      :mark(mention(argument(call, 0)), argument(call, 1) == "FIOCLEX"),
    ]
    "ioctl" if argument(call, 1).cut(' ').0 is "0x5450" | "0x5451" => fail Malformed {}  // With -X.
    "ioctl" if argument(call, 1) == "TIOCGPTPEER" => [open_terminal(call, answer, stack)]
    "close_range" => close_range(call)
    "pidfd_getfd" => [:lose_track(none), :receive(none, [mention(answer)], true)]
    "connect" => [:lose_track(mention(argument(call, 0)).number)]
    "shutdown" => [:flow(:shut_down(mention(argument(call, 0)).number))]
    "epoll_ctl" => [:flow(watch(call))]
    "unshare" if syntax.has_flag(flags_at(call, 0), "CLONE_FILES") => [:unshare]

    // Given a handle, these only change its settings.
    "signalfd" | "signalfd4" if argument(call, 0) != "-1" => []

    // These return a handle only when they're asked for one.
    "bpf" if not makes_bpf_handle(argument(call, 0)) => []
    "seccomp" if not argument(call, 1).contains("NEW_LISTENER") => []
    "landlock_create_ruleset" if argument(call, 2) != "0" => []
    else => {
      if Opener.from_name(call.name) is some(opener) { return [open(opener, call, answer, stack)] }
      if is_run_together(call.name) { fail Malformed {} }
      []
    }
  }
}

// Missing one of these, a fork or an exec could make a file seem to have leaked. No unknown call's
// name ends with one.
const vital_calls: List<Text> = [
  "close", "close_range", "dup", "dup2", "dup3", "fcntl", "fcntl64", "ioctl", "unshare", "sendmsg",
  "sendmmsg", "recvmsg", "recvmmsg",
]

// On standard error, what a program prints without a newline runs into the next call's name.
fn is_run_together(name: Str) -> Bool {
  vital_calls.any(vital => runs_into(name, vital))
    or ProcessCall.all.any(call => call.effect is not :exits and runs_into(name, call.name))
}

fn runs_into(name: Str, vital: Str) -> Bool { name.size > vital.size and name.ends_with(vital) }

fn argument(call: Call, position: Size) -> Str {
  call.arguments.get(position) else fail Malformed {}
}

fn number(text: Str) -> Int { syntax.leading_number(text) else fail Malformed {} }

// With -X, flags come as numbers, which differ between processors. Without it, strace marks a
// number that it has no name for with ???.
fn flag_names(text: Str) -> Str {
  is_numeric = text.get(0) is some(first) and first.is_digit()
  if is_numeric and text != "0" and not text.contains("???") { fail Malformed {} }
  text
}

fn flags_at(call: Call, position: Size) -> Str {
  text = argument(call, position)
  flag_names(syntax.field(text, "flags") else text)
}

fn mention(text: Str) -> Mention {
  handle = syntax.handle(text) else fail Malformed {}
  Mention { number: handle.number, label: handle.label }
}

fn open(opener: Opener, call: Call, answer: Str, stack: [Text]) -> Action {
  handle = mention(answer)
  path = if opener.path is some(position) {
    syntax.unquoted(argument(call, position))
  } else {
    none
  }

  flags = if opener.marking is :by_argument(position) { flags_at(call, position) } else { "" }
  kind_of_file = if opener is :socket { "{argument(call, 0)} socket" } else { copy call.name }
  real_path = if opener.opens_path() { path } else { none }
  reopens = reopening(real_path else "", if opener is :creat { "O_WRONLY" } else { flags })
  :open(Box.of(Opening {
    number: handle.number,
    closes_on_exec: opener.marking is :always_marked or flags.contains("CLOEXEC"),
    call: call.name,
    name: handle.label else path else kind_of_file,
    is_exclusive: flags.contains("O_EXCL"),
    stack,
    reopens,
    may_be_pipe: reopens is not none or real_path?.starts_with("/dev/") == false,
  }))
}

// The others take a name that isn't a path, or give a handle that can't be read or written.
fn Opener.opens_path(self) -> Bool { self is :open | :openat | :openat2 | :creat }

// Says whether the call finds its file by a path, whatever the handle is good for.
pub fn takes_path(call: Str) -> Bool {
  Opener.from_name(call) is some(opener) and (opener.opens_path() or opener is :open_tree | :fspick)
}

fn reopening(path: Str, flags: Str) -> Reopening? {
  source = try handle_named_by(path)
  has_access = not syntax.has_flag(flags, "O_PATH")
  is_write_only = syntax.has_flag(flags, "O_WRONLY")
  Reopening {
    source,
    reads: has_access and not is_write_only,
    writes: has_access and (is_write_only or syntax.has_flag(flags, "O_RDWR")),
  }
}

fn handle_named_by(path: Str) -> Number? {
  match path {
    "/dev/stdin" => 0
    "/dev/stdout" => 1
    "/dev/stderr" => 2
    else => {
      digits = try (path.strip_prefix("/dev/fd/") else path.strip_prefix("/proc/self/fd/"))
      Number.of(try digits.parse_digits(10))
    }
  }
}

fn makes_bpf_handle(command: Str) -> Bool {
  command is "BPF_OBJ_GET" | "BPF_RAW_TRACEPOINT_OPEN" | "BPF_ENABLE_STATS"
    or ["_CREATE", "_LOAD", "_GET_FD_BY_ID"].any(ending => command.ends_with(ending))
}

// This is O_CLOEXEC on all but Alpha, PA-RISC and SPARC.
const cloexec_bit = 0x80000

// strace may have no names for this call's flags.
fn open_terminal(call: Call, answer: Str, stack: [Text]) -> Action {
  handle = mention(answer)
  flags = argument(call, 2)
  bits = syntax.leading_number(flags) else 0
  :open(Box.of(Opening {
    number: handle.number,
    closes_on_exec: flags.contains("CLOEXEC") or (bits & cloexec_bit) != 0,
    call: call.name,
    name: handle.label else "terminal",
    stack,
  }))
}

fn pair(call: Call, stack: [Text], position: Size, first: Str, second: Str) -> Action {
  [left, right] = syntax.items(argument(call, position)) else fail Malformed {}
  if mention(left).number == mention(right).number { fail Malformed {} }
  :open_pair(end_of_pair(call, stack, left, first), end_of_pair(call, stack, right, second))
}

fn end_of_pair(call: Call, stack: [Text], handle: Str, name: Str) -> Box<Opening> {
  closes_on_exec = call.arguments.get(1) is some(flags) and flag_names(flags).contains("CLOEXEC")
  Box.of(Opening { number: mention(handle).number, closes_on_exec, call: call.name, name, stack })
}

fn move(mover: Mover, call: Call) -> List<Action> {
  if call.outcome == :failed("EPIPE") and mover.target is some(position) {
    return [:flow(:end_of_file(mention(argument(call, position)), :writing))]
  }

  if mover is :read | :recv | :recvfrom and call.arguments.get(2) == "0" { return [] }
  if call.outcome is :failed(error) {
    handle = syntax.handle(call.arguments.get(mover.target else return []) else "") else return []
    return [:aside(:write_failed(handle.number, lacks_room: error == "EAGAIN"))]
  }

  var actions = List<Action>()
  for (handle, direction) in sides(mover, call) {
    :returned(answer) = call.outcome else {
      actions.push(:flow(:block(handle, direction)))
      continue
    }

    if direction is :reading and number(answer) == 0 {
      actions.push(:flow(:end_of_file(handle, :reading)))
    } else {
      actions.push(
        :flow(:transfer(handle, direction, direction is :reading and drops_handles(call)))
      )
      if comes_up_short(mover, call, answer) { actions.push(:flow(:came_up_short(handle))) }
    }
  }

  if call.outcome is not :returned(_) { actions.push(:flow(:give_up)) }
  actions
}

// What strace leaves out of a list isn't counted. sendfile, splice and tee are given a limit, and
// not bytes.
fn comes_up_short(mover: Mover, call: Call, answer: Str) -> Bool {
  data = call.arguments.get(1) else return false
  given: i128 = match mover {
    :write | :send | :sendto => amount(call.arguments.get(2))
    :writev | :pwritev2 | :vmsplice => total(data, "iov_len")
    :sendmsg | :sendmmsg =>
      messages(call).sum(message => total(syntax.field(message, "msg_iov") else "", "iov_len"))
    else => return false
  }

  taken = if mover is :sendmmsg { total(data, "msg_len") } else { amount(answer) }
  taken < given
}

// Adds up one field of each entry in a list.
fn total(list: Str, name: Str) -> i128 {
  syntax.items(list).sum(entry => amount(syntax.field(entry, name)))
}

fn amount(text: Str?) -> i128 { syntax.leading_number(text else "") else 0 }

fn sides(mover: Mover, call: Call) -> List<(Mention, Direction)> {
  var found = List<(Mention, Direction)>()
  if mover.source is some(position) { found.push((mention(argument(call, position)), :reading)) }
  if mover.target is some(position) { found.push((mention(argument(call, position)), :writing)) }
  found
}

fn duplicate(call: Call, answer: Str, closes_on_exec: Bool) -> List<Action> {
  from = mention(argument(call, 0))
  to = mention(answer).number

  // dup2 of a handle onto itself does nothing, and doesn't even clear its mark.
  if from.number == to { return [] }
  if call.name is "dup2" | "dup3" {
    return [:begin_redirect(to), :redirect(from, to, closes_on_exec)]
  }

  [:duplicate(from, to, closes_on_exec)]
}

fn control(call: Call, answer: Str) -> List<Action> {
  match flags_at(call, 1) {
    "0" => fail Malformed {}  // This is F_DUPFD, with -X.
    "F_DUPFD" => duplicate(call, answer, false)
    "F_DUPFD_CLOEXEC" => duplicate(call, answer, true)
    "F_GETFD" => [:mark(mention(argument(call, 0)), number(answer) % 2 == 1)]
    "F_SETFD" => {
      flags = argument(call, 2)
      [:mark(mention(argument(call, 0)), flags.contains("CLOEXEC") or number(flags) % 2 == 1)]
    }
    else => []
  }
}

// Linux frees the number even if close then fails for another reason.
fn close(call: Call) -> List<Action> {
  if call.outcome != :failed("EBADF") { return [:close(mention(argument(call, 0)))] }
  if syntax.handle(argument(call, 0)) is some(handle) { [:found_closed(handle.number)] } else { [] }
}

fn close_range(call: Call) -> List<Action> {
  low = number(argument(call, 0))
  high = if argument(call, 1) is "~0" | "~0U" | "-1" {
    0xffff_ffff
  } else {
    number(argument(call, 1))
  }

  flags = flags_at(call, 2)
  var actions = List<Action>()
  if syntax.has_flag(flags, "CLOSE_RANGE_UNSHARE") { actions.push(:unshare) }
  only_marks = syntax.has_flag(flags, "CLOSE_RANGE_CLOEXEC")
  actions.push(if only_marks { :mark_range(low, high) } else { :close_range(low, high) })
  actions
}

fn start_or_end(kind: ProcessCall, call: Call, stack: [Text]) -> List<Action> {
  match kind.effect {
    :forks => spawn(kind, call, stack)
    :execs if call.outcome is :returned(_) => [
      :exec(program_name(argument(call, if kind is :execveat { 1 } else { 0 }))),
    ]
    :execs => []
    :exits => [if kind is :exit_group { :process_exits } else { :thread_exits }]
  }
}

fn program_name(path: Str) -> Text {
  (folder, name) = (syntax.unquoted(path) else "").cut_last('/')
  name else folder
}

fn spawn(kind: ProcessCall, call: Call, stack: [Text]) -> List<Action> {
  details = if kind is :clone3 { syntax.items(argument(call, 0)) } else { copy call.arguments }

  flags = flag_names(syntax.named(details, "flags") else "")
  is_thread = syntax.has_flag(flags, "CLONE_THREAD")
  shares_table = syntax.has_flag(flags, "CLONE_FILES")
  answer = match call.outcome {
    :returned(value) => value
    :never_returned | :missing => return [:spawn(Spawn { child: none, is_thread, shares_table })]
    :failed(_) | :interrupted => return []
  }

  child = lines.child_pid(answer) else fail Malformed {}
  if child == 0 { return [] }
  var actions: List<Action> = [:spawn(Spawn { child, is_thread, shares_table })]
  if syntax.has_flag(flags, "CLONE_PIDFD") {
    opening = Opening {
      number: pidfd(call).number,
      closes_on_exec: true,
      call: call.name,
      name: "pidfd",
      stack,
    }

    actions.push(:open(Box.of(opening)))
  }

  actions
}

// clone prints it as `parent_tid=[5]`, and clone3 as `{…} => {pidfd=[5]}`.
fn pidfd(call: Call) -> Mention {
  list = match argument(call, 0).cut_text(" => ").1 {
    some(results) => syntax.field(results, "pidfd")
    none => syntax.named(call.arguments, "parent_tid")
  }

  [handle] = syntax.items(list else "") else fail Malformed {}
  mention(handle)
}
