// A slow and obvious kernel, which writes the trace of what it's told to do. It calls nothing of
// the program's, and keeps no counts: a file has ended when a search of every table doesn't find
// it.

pub type Small = Int where 0 <= it <= 6

pub type Call =
  | open(closes_on_exec: Bool)
  | pipe(closes_on_exec: Bool)
  | reopen(Small, Mode, spelling: Small)  // This counts among the handles that it has on pipes.
  | dup(Small)
  | dup2(Small, Small)
  | dup3(Small, Small, closes_on_exec: Bool)
  | dup_from(Small, lowest: Small, closes_on_exec: Bool)
  | mark(Small, closes_on_exec: Bool)
  | close(Small)
  | close_range(low: Small, more: Small, only_marks: Bool, unshares: Bool)
  | write(Small)
  | send(socket: Small, first: Small, second: Small?)  // These count among the handles that it has.
  | receive(socket: Small, has_room: Bool, closes_on_exec: Bool)
  | misread(socket: Small, Misreading)
  | missend(socket: Small, handle: Small, Missending)
  | take_copy(Small)  // By pidfd_getfd.
  | run_out
  | unshare
  | fork
  | fork_sharing  // The child is a process of its own, on its parent's table.
  | thread
  | exec
  | exit
  | exit_thread
  | kill

pub table Mode | flags: Str {
  read_only    | "O_RDONLY"
  write_only   | "O_WRONLY|O_CREAT|O_TRUNC"
  both         | "O_RDWR|O_CLOEXEC"
  path_only    | "O_RDONLY|O_PATH"
}

// The first two drop a message's handles, and a peek copies them but leaves the message.
pub type Misreading = plain_read | no_room | peek | batch(Batch)

// Neither of the first two reaches the socket's other end.
pub type Missending = empty | addressed | batch(Batch)

// A call with one message or two, of which strace may print only the first.
pub type Batch = one | two | abbreviated

pub data Step { thread: Small, call: Call }

pub type Steps = List<Step> where it.size <= 60  // This kernel is too slow for hundreds.

// A generated list tends to be short, so each run also has a long part.
pub data Run { opening: Steps, rest: [Step; 40], length: u8, is_quiet: Bool }

pub data Handle { number: Int, file: Int, closes_on_exec: Bool }
pub data Table { handles: List<Handle> }
pub data Thread { id: Int, pid: Int, table: Int }

pub data Process {
  pid: Int,
  parent: Int?,
  started: Int,
  ended: Int? = none,
  wrote_to: Set<Int> = Set(),
  streams: Set<Int> = Set(),  // The files that it has started a program with, as handle 0, 1 or 2.
}

pub data Ending { line: Int, pid: Int, how: Text, number: Int }

pub data File {
  name: Text,
  opened: Int?,  // This is none for a file from before the trace.
  ending: Ending? = none,
  holds: List<Ending> = [],  // Each handle that it had in a caller's table, as each call began.
  // How many more times it was sent than received, in a run with no misreading.
  unreceived: Int = 0,
  pipe: Int? = none,  // The first file of the pipe that it's on.
  reads: Bool = false,
  writes: Bool = false,
  peer: Int? = none,              // A socket's other end.
  waiting: List<List<Int>> = [],  // The files in each message that has been sent to a socket.
}

// A line with no result is printed as it is. If a call is private, no other process can tell when
// it returns.
pub data Line { pid: Int, thread: Int, text: Text, result: Text? = none, is_private: Bool = false }

// What a process had once a line had taken effect, as `(number, file)`.
pub data Holding { line: Int, process: Int, handles: List<(Int, Int)>, ran_out: Bool }

pub data Kernel {
  processes: List<Process>,  // These are all that there have been. A parent is a position here.
  threads: List<Thread>,
  tables: List<Table>,
  files: List<File>,
  is_quiet: Bool,  // As with -qq, nothing is printed when a thread has exited.
  lines: List<Line> = [],
  holdings: List<Holding> = [],  // There's one for each running process, after each step.
}

// After a misreading, the trace may not show which file has arrived, so tests have to ask for
// those.
pub fn Run.play(self, first: [Step] = [], misreads: Bool = false) -> Kernel {
  early = [
    Handle { number: 0, file: 0, closes_on_exec: false },
    Handle { number: 5, file: 1, closes_on_exec: false },
  ]
  var kernel = Kernel {
    processes: [Process { pid: 100, parent: none, started: 0 }],
    threads: [Thread { id: 100, pid: 100, table: 0 }],
    tables: [Table { handles: early }],
    files: [File { name: "early", opened: none }, File { name: "early", opened: none }],
    is_quiet: @is_quiet,
  }

  kernel.print(kernel.threads[0], `execve("first", [], NULL`, "0")
  steps = first + @opening + @rest.first_items(@length)
  for at, step in steps {
    if step.call is :misread(_, _) | :missend(_, _, _) | :take_copy(_) and not misreads { continue }

    // The last process can only end on the last step, or most runs would stop early.
    is_alone = kernel.threads.all(thread => thread.pid == kernel.threads[0].pid)
    if is_alone and step.call is :exit | :exit_thread | :kill and at < steps.size - 1 { continue }
    kernel.step(step)
  }

  kernel
}

// Returns `(pid, number)` for each handle of this file.
pub fn Kernel.holders(self, file: Int) -> List<(Int, Int)> {
  var found = Set<(Int, Int)>()
  for thread in @threads {
    for handle in @tables[thread.table].handles {
      if handle.file == file { found.add((thread.pid, handle.number)) }
    }
  }

  found.keys().sorted()
}

// Returns every file that has ever been able to read this pipe, or to write to it.
pub fn Kernel.files_on(self, pipe: Int, writes: Bool) -> List<Int> {
  List.filled_by(@files.size, id => id).filter(id => {
    @files[id].pipe == pipe and if writes { @files[id].writes } else { @files[id].reads }
  })
}

pub fn Kernel.end_holders(self, pipe: Int, writes: Bool) -> List<(Int, Int)> {
  @holders_of(@files_on(pipe, writes))
}

pub fn Kernel.holders_of(self, files: [Int]) -> List<(Int, Int)> {
  Set.of(files.flat_map(file => @holders(file))).keys().sorted()
}

// Says whether any process but the one that now has this id has started a program on the pipe.
pub fn Kernel.was_given_away(self, pipe: Int, pid: Int) -> Bool {
  var others = copy @processes
  _ = others.remove(@process_at(pid, @lines.size + 1))
  files = @files_on(pipe, false) + @files_on(pipe, true)
  others.any(other => files.any(file => other.streams.has(file)))
}

// Returns the position of the process that had this id on this line.
pub fn Kernel.process_at(self, pid: Int, line: Int) -> Int {
  @processes.find_last_where(process => process.pid == pid and process.started < line)
    else panic("no process had that id")
}

fn Kernel.process_of(self, thread: Thread) -> Int { @process_at(thread.pid, @lines.size + 1) }

pub fn Kernel.step(edit self, step: Step) {
  thread = copy @threads[@threads.size - 1 - step.thread % @threads.size]
  match step.call {
    :exec => @exec(thread)
    :exit => {
      @print(thread, "exit_group(0", "?", is_private: @has_own_table(thread))
      ending = @threads_of(thread.pid)
      for each_thread in ending { @end(each_thread, "exited") }
      for each_thread in ending { @reap(each_thread) }
    }
    :exit_thread => {
      @print(thread, "exit(0", "?")
      @end(thread, "exited")
      @reap(thread)
    }
    :kill => for each_thread in @threads_of(thread.pid) {
      @print(each_thread, "+++ killed by SIGKILL +++")
      @end(each_thread, "killed")
    }
    else => {
      before = copy @tables[thread.table].handles
      is_private = @has_own_table(thread)
        and step.call is not :send(_, _, _) | :receive(_, _, _) | :misread(_, _) | :missend(_, _, _)
      (text, result, how) = @call(thread, step.call)
      @print(thread, text, result, is_private)
      @note_endings(before, thread.pid, how)
    }
  }

  @note_holdings(ran_out: if step.call is :run_out { some(thread.pid) } else { none })
}

fn Kernel.note_holdings(edit self, ran_out: Int?) {
  for pid in Set.of(@threads.map(thread => thread.pid)) {
    threads = @threads_of(pid)
    handles = threads.flat_map(
      thread => @tables[thread.table].handles.map(handle => (handle.number, handle.file))
    )
    @holdings.push(Holding {
      line: @lines.size,
      process: @process_of(threads[0]),
      handles: Set.of(handles).keys().sorted(),
      ran_out: ran_out == pid,
    })
  }
}

const bad = "-1 EBADF (Bad file descriptor)"
const no_room = "-1 EMFILE (Too many open files)"
const invalid = "-1 EINVAL (Invalid argument)"

// Returns the call's text, its result, and what it would be called if it ended a file.
fn Kernel.call(edit self, thread: Thread, call: Call) -> (Text, Text, Text) {
  at = thread.table
  match call {
    :open(closes_on_exec) => {
      name = "file{@files.size}"
      number = @open(at, name, closes_on_exec)
      ("open(\"{name}\", {flags(closes_on_exec)}", "{number}", "")
    }
    :pipe(closes_on_exec) => {
      reader = @open(at, "pipe, read end", closes_on_exec)
      writer = @open(at, "pipe, write end", closes_on_exec)
      pipe = @files.size - 2
      @files[pipe] = File { ..@files[pipe], pipe, reads: true }
      @files[pipe + 1] = File { ..@files[pipe + 1], pipe, writes: true }
      ("pipe2([{reader}, {writer}], {flags(closes_on_exec)}", "0", "")
    }
    :reopen(choice, mode, spelling) => @reopen(at, choice, mode, spelling)
    :dup(from) => ("dup({from}", @tables[at].dup(from, @tables[at].free_from(0), false), "")
    :dup2(from, to) => {
      is_same = from == to and @tables[at].file(from) is not none
      result = if is_same { "{to}" } else { @tables[at].dup(from, to, false) }
      ("dup2({from}, {to}", result, "replaced")
    }
    :dup3(from, to, closes_on_exec) => {
      result = if from == to { copy invalid } else { @tables[at].dup(from, to, closes_on_exec) }
      ("dup3({from}, {to}, {flags(closes_on_exec)}", result, "replaced")
    }
    :dup_from(from, lowest, closes_on_exec) => {
      result = @tables[at].dup(from, @tables[at].free_from(lowest), closes_on_exec)
      ("fcntl({from}, F_DUPFD{if closes_on_exec { "_CLOEXEC" } else { "" }}, {lowest}", result, "")
    }
    :mark(number, closes_on_exec) => {
      text = "fcntl({number}, F_SETFD, {if closes_on_exec { "FD_CLOEXEC" } else { "0" }}"
      file = @tables[at].file(number) else return (text, bad, "")
      @tables[at].put(number, file, closes_on_exec)
      (text, "0", "")
    }
    :close(number) => {
      was_open = @tables[at].file(number) is not none
      @tables[at].handles.retain(handle => handle.number != number)
      ("close({number}", if was_open { "0" } else { bad }, "closed")
    }
    :close_range(low, more, only_marks, unshares) => {
      high = if more == 6 { 4294967295 } else { low + more }
      var named = List<Text>()
      if unshares { named.push("CLOSE_RANGE_UNSHARE") }
      if only_marks { named.push("CLOSE_RANGE_CLOEXEC") }
      own = if unshares { @unshare(thread) } else { at }
      for edit handle in @tables[own].handles {
        if low <= handle.number <= high { handle.closes_on_exec = true }
      }

      if not only_marks {
        @tables[own].handles.retain(handle => not (low <= handle.number <= high))
      }

      text = "close_range({low}, {high}, {if named.is_empty() { "0" } else { named.join("|") }}"
      (text, "0", "closed")
    }
    :write(number) => {
      text = "write({number}, \"a\", 1"
      file = @tables[at].file(number) else return (text, bad, "")
      @processes[@process_of(thread)].wrote_to.add(file)
      (text, "1", "")
    }
    :send(socket, first, second) =>
      @send(at, socket, [some(first), second].filter_map(pick => pick))
    :receive(socket, has_room, closes_on_exec) => @receive(at, socket, has_room, closes_on_exec)
    :misread(socket, how) => @misread(at, socket, how)
    :missend(socket, handle, how) => @missend(at, socket, handle, how)
    :take_copy(from) =>
      ("pidfd_getfd(9, {from}, 0", @tables[at].dup(from, @tables[at].free_from(0), true), "")
    :run_out => ("eventfd(0", no_room, "")
    :unshare => {
      _ = @unshare(thread)
      ("unshare(CLONE_FILES", "0", "")
    }
    :fork => ("clone(child_stack=NULL, flags=SIGCHLD", @start(thread, false, @copy_of(at)), "")
    :fork_sharing =>
      ("clone(child_stack=NULL, flags=CLONE_FILES|SIGCHLD", @start(thread, false, at), "")
    :thread =>
      ("clone(child_stack=0x7f, flags=CLONE_FILES|CLONE_THREAD", @start(thread, true, at), "")
    :exec | :exit | :exit_thread | :kill => panic("step makes the calls that end threads")
  }
}

fn Kernel.reopen(
  edit self,
  table: Int,
  choice: Int,
  mode: Mode,
  spelling: Int,
) -> (Text, Text, Text) {
  handles = @tables[table].handles.filter(handle => @files[handle.file].pipe is not none)
  if handles.is_empty() { return ("sched_yield(", "0", "") }
  source = handles[choice % handles.size]
  var paths = ["/dev/fd/{source.number}", "/proc/self/fd/{source.number}"].map(path => copy path)
  if ["in", "out", "err"].get(source.number) is some(stream) { paths.push("/dev/std{stream}") }
  path = paths[spelling % paths.size]
  number = @open(table, path, mode is :both)
  @files[@files.size - 1] = File {
    ..@files[@files.size - 1],
    pipe: @files[source.file].pipe,
    reads: mode is :read_only | :both,
    writes: mode is :write_only | :both,
  }

  ("openat(AT_FDCWD, \"{path}\", {mode.flags}", "{number}", "")
}

// A process that has no socket makes a pair instead.
fn Kernel.send(edit self, table: Int, choice: Int, picks: [Small]) -> (Text, Text, Text) {
  handles = copy @tables[table].handles
  sockets = handles.filter(handle => @files[handle.file].peer is not none)
  if sockets.is_empty() {
    first = @open(table, "socket pair, first end", false)
    second = @open(table, "socket pair, second end", false)
    @files[@files.size - 2].peer = @files.size - 1
    @files[@files.size - 1].peer = @files.size - 2
    return ("socketpair(AF_UNIX, SOCK_STREAM, 0, [{first}, {second}]", "0", "")
  }

  socket = sockets[choice % sockets.size]
  sent = picks.map(pick => handles[handles.size - 1 - pick % handles.size])
  peer = @files[socket.file].peer else panic("it's a socket")
  @files[peer].waiting.push(sent.map(handle => handle.file))
  for handle in sent { @files[handle.file].unreceived += 1 }
  ("sendmsg({socket.number}, {message(sent.map(handle => handle.number), false)}, 0", "1", "")
}

// Without room, just the message's first handle arrives. A file that arrives hadn't ended after
// all.
fn Kernel.receive(
  edit self,
  table: Int,
  choice: Int,
  has_room: Bool,
  closes_on_exec: Bool,
) -> (Text, Text, Text) {
  socket = @ready_socket(table, choice) else return ("sched_yield(", "0", "")
  sent = @files[socket.file].waiting.remove(0)
  var numbers = List<Int>()
  for file in sent.first_items(if has_room { sent.size } else { 1 }) {
    number = @tables[table].free_from(0)
    @tables[table].put(number, file, closes_on_exec)
    @files[file].ending = none
    @files[file].unreceived -= 1
    numbers.push(number)
  }

  wanted = if closes_on_exec { "MSG_CMSG_CLOEXEC" } else { "0" }
  ("recvmsg({socket.number}, {message(numbers, numbers.size < sent.size)}, {wanted}", "1", "")
}

fn Kernel.misread(edit self, table: Int, choice: Int, how: Misreading) -> (Text, Text, Text) {
  socket = @ready_socket(table, choice) else return ("sched_yield(", "0", "")
  if how is :peek {
    number = @tables[table].free_from(0)
    @tables[table].put(number, @files[socket.file].waiting[0][0], false)
    return ("recvmsg({socket.number}, {message([number], false)}, MSG_PEEK", "1", "")
  }

  if how is :batch(kind) {
    var messages = List<Text>()
    for _ in 0..min(if kind is :one { 1 } else { 2 }, @files[socket.file].waiting.size) {
      sent = @files[socket.file].waiting.remove(0)
      number = @tables[table].free_from(0)
      @tables[table].put(number, sent[0], false)
      messages.push(message([number], sent.size > 1))
    }

    return ("recvmmsg({socket.number}, {batch(messages, kind)}, 0, NULL", "{messages.size}", "")
  }

  _ = @files[socket.file].waiting.remove(0)
  if how is :plain_read { return ("read({socket.number}, \"a\", 1", "1", "") }
  ("recvmsg({socket.number}, \{msg_controllen=0, msg_flags=MSG_CTRUNC}, 0", "1", "")
}

fn Kernel.missend(
  edit self,
  table: Int,
  choice: Int,
  pick: Int,
  how: Missending,
) -> (Text, Text, Text) {
  handles = copy @tables[table].handles
  sockets = handles.filter(handle => @files[handle.file].peer is not none)
  if sockets.is_empty() { return ("sched_yield(", "0", "") }
  socket = sockets[choice % sockets.size]
  sent = handles[pick % handles.size]
  text = message([sent.number], false)
  match how {
    :empty => ("sendmsg({socket.number}, {text}, 0", "0", "")
    :addressed =>
      ("sendmsg({socket.number}, \{msg_name=\{sa_family=AF_UNIX}, {text[1..]}, 0", "1", "")
    :batch(kind) => {
      count = if kind is :one { 1 } else { 2 }
      peer = @files[socket.file].peer else panic("it's a socket")
      for _ in 0..count { @files[peer].waiting.push([sent.file]) }
      ("sendmmsg({socket.number}, {batch(List.filled(count, text), kind)}, 0", "{count}", "")
    }
  }
}

fn batch(messages: [Text], kind: Batch) -> Text {
  var entries = messages.map(text => "\{msg_hdr={text}, msg_len=1}")
  if kind is :abbreviated and entries.size > 1 { entries[1] = "..." }
  "[{entries.join(", ")}], {messages.size}"
}

fn Kernel.ready_socket(self, table: Int, choice: Int) -> Handle? {
  sockets = @tables[table].handles.filter(handle => not @files[handle.file].waiting.is_empty())
  if sockets.is_empty() { none } else { sockets[choice % sockets.size] }
}

fn message(numbers: [Int], is_cut: Bool) -> Text {
  control = "[\{cmsg_level=SOL_SOCKET, cmsg_type=SCM_RIGHTS, cmsg_data={numbers}}]"
  "\{msg_control={control}, msg_flags={if is_cut { "MSG_CTRUNC" } else { "0" }}}"
}

// The other threads end while the call is unfinished, and it returns under the process's id.
fn Kernel.exec(edit self, thread: Thread) {
  text = `execve("next", [], NULL`
  others = @threads_of(thread.pid).filter(other => other.id != thread.id)
  if others.is_empty() and thread.id == thread.pid {
    @print(thread, text, "0", is_private: @has_own_table(thread))
  } else {
    @print(thread, "{text} <unfinished ...>")
    for other in others.filter(other => other.id != other.pid and not @is_quiet) {
      @print(other, "+++ exited with 0 +++")
      @end(other, "exited")
    }

    leader = Thread { ..thread, id: thread.pid }
    if thread != leader {
      @print(leader, "+++ superseded by execve in pid {thread.id} +++")
    }

    @print(leader, "<... execve resumed>) = 0")
    for other in others.filter(other => @threads.has(other)) { @end(other, "exec") }
  }

  own = @unshare(thread)
  before = copy @tables[own].handles
  @tables[own].handles.retain(handle => not handle.closes_on_exec)
  streams = @tables[own].handles.filter(handle => handle.number <= 2).map(handle => handle.file)
  @processes[@process_of(thread)].streams.extend(streams)
  for edit other in @threads {
    if other.id == thread.id { other.id = thread.pid }
  }

  @note_endings(before, thread.pid, "exec")
}

fn Kernel.print(
  edit self,
  thread: Thread,
  text: Str,
  result: Str? = none,
  is_private: Bool = false,
) {
  @lines.push(Line { pid: thread.pid, thread: thread.id, text, result, is_private })
}

// If a call drops several copies of a file, the highest counts as the last.
fn Kernel.note_endings(edit self, before: [Handle], pid: Int, how: Str) {
  for handle in before.sorted_by(handle => handle.number) {
    ending = Ending { line: @lines.size, pid, how, number: handle.number }
    @files[handle.file].holds.push(ending)
    if not @is_held(handle.file) { @files[handle.file].ending = ending }
  }
}

fn Kernel.is_held(self, file: Int) -> Bool {
  @threads.any(thread => @tables[thread.table].handles.any(handle => handle.file == file))
}

fn flags(closes_on_exec: Bool) -> Str {
  if closes_on_exec { "O_CLOEXEC" } else { "0" }
}

fn Kernel.threads_of(self, pid: Int) -> List<Thread> {
  @threads.filter(thread => thread.pid == pid).sorted_by(thread => thread.id)
}

fn Kernel.has_own_table(self, thread: Thread) -> Bool {
  @threads.all(other => other.table != thread.table or other.pid == thread.pid)
}

// The child gets the lowest id that's free, so ids are soon used again.
fn Kernel.start(edit self, parent: Thread, is_thread: Bool, table: Int) -> Text {
  var id = 100
  while @threads.any(thread => thread.id == id or thread.pid == id) { id += 1 }
  @threads.push(Thread { id, pid: if is_thread { parent.pid } else { id }, table })
  if not is_thread {
    @processes.push(Process { pid: id, parent: @process_of(parent), started: @lines.size + 1 })
  }

  "{id}"
}

fn Kernel.end(edit self, thread: Thread, how: Str) {
  @threads.retain(other => other.id != thread.id)
  if @threads_of(thread.pid).is_empty() { @processes[@process_of(thread)].ended = @lines.size }
  @note_endings(copy @tables[thread.table].handles, thread.pid, how)
}

// A process's first thread isn't reported while others are running.
fn Kernel.reap(edit self, thread: Thread) {
  is_waiting = thread.id == thread.pid and not @threads_of(thread.pid).is_empty()
  if not @is_quiet and not is_waiting { @print(thread, "+++ exited with 0 +++") }
}

fn Kernel.copy_of(edit self, table: Int) -> Int {
  @tables.push(@tables[table])
  @tables.size - 1
}

fn Kernel.unshare(edit self, thread: Thread) -> Int {
  own = @copy_of(thread.table)
  for edit other in @threads {
    if other.id == thread.id { other.table = own }
  }

  own
}

fn Kernel.open(edit self, table: Int, name: Str, closes_on_exec: Bool) -> Int {
  number = @tables[table].free_from(0)
  @tables[table].put(number, @files.size, closes_on_exec)
  @files.push(File { name, opened: @lines.size + 1 })
  number
}

fn Table.file(self, number: Int) -> Int? {
  @handles.first_where(handle => handle.number == number)?.file
}

fn Table.free_from(self, lowest: Int) -> Int {
  var number = lowest
  while @file(number) is not none { number += 1 }
  number
}

// Returns the call's result.
fn Table.dup(edit self, from: Int, to: Int, closes_on_exec: Bool) -> Text {
  @put(to, @file(from) else return bad, closes_on_exec)
  "{to}"
}

fn Table.put(edit self, number: Int, file: Int, closes_on_exec: Bool) {
  @handles.retain(handle => handle.number != number)
  @handles.push(Handle { number, file, closes_on_exec })
}
