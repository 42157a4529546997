// A slow and obvious kernel, which writes the trace of what it's told to do. It calls nothing of
// the program's, and keeps no counts: a file has ended when a search of every table doesn't find
// it.

pub type Small = Int where 0 <= it <= 6

pub type Call =
  | open(closes_on_exec: Bool)
  | pipe(closes_on_exec: Bool)
  | dup(Small)
  | dup2(Small, Small)
  | mark(Small, closes_on_exec: Bool)
  | close(Small)
  | write(Small)
  | fork
  | thread
  | exec
  | exit

pub data Step { thread: Small, call: Call }

pub data Handle { number: Int, file: Int, closes_on_exec: Bool }
pub data Process { pid: Int, threads: List<Int>, handles: List<Handle> }
pub data Ending { line: Int, pid: Int, how: Text, number: Int }

// `opened` is none for a file from before the trace.
pub data File { name: Text, opened: Int?, ending: Ending? = none }

pub data Line { pid: Int, thread: Int, call: Text, result: Text }

pub data Kernel {
  processes: List<Process>,
  files: List<File>,
  lines: List<Line> = [],
  next_id: Int = 101,
}

pub fn run(steps: [Step]) -> Kernel {
  early = [
    Handle { number: 0, file: 0, closes_on_exec: false },
    Handle { number: 5, file: 1, closes_on_exec: false },
  ]
  var kernel = Kernel {
    processes: [Process { pid: 100, threads: [100], handles: early }],
    files: [File { name: "early", opened: none }, File { name: "early", opened: none }],
  }

  kernel.lines.push(Line { pid: 100, thread: 100, call: `execve("first", [], NULL`, result: "0" })
  for step in steps { kernel.step(step) }
  kernel
}

// Returns `(pid, number)` for each handle of this file.
pub fn Kernel.holders(self, file: Int) -> List<(Int, Int)> {
  @processes
    .flat_map(
      process => process.handles
        .filter(handle => handle.file == file)
        .map(handle => (process.pid, handle.number))
    )
    .sorted()
}

fn Kernel.step(edit self, step: Step) {
  threads = @processes.flat_map(process => process.threads)
  if threads.is_empty() { return }
  thread = threads[threads.size - 1 - step.thread % threads.size]
  at = @processes.find_where(process => process.threads.has(thread)) else panic("it has a process")
  pid = @processes[at].pid

  // Only a first thread starts programs here, since another would change its id on the way.
  if step.call is :exec and thread != pid { return }
  before = copy @processes[at].handles
  (call, result, how) = @call(at, step.call)
  @lines.push(Line { pid, thread, call, result })

  // If a call drops several copies of a file, the highest counts as the last.
  for handle in before.sorted_by(handle => handle.number) {
    if @holders(handle.file).is_empty() {
      @files[handle.file].ending = Ending { line: @lines.size, pid, how, number: handle.number }
    }
  }
}

// Returns the call's text, its result, and what it would be called if it ended a file.
fn Kernel.call(edit self, at: Int, call: Call) -> (Text, Text, Text) {
  bad = "-1 EBADF (Bad file descriptor)"
  match call {
    :open(closes_on_exec) => {
      name = "file{@files.size}"
      number = @open(at, name, closes_on_exec)
      ("open(\"{name}\", {flags(closes_on_exec)}", "{number}", "")
    }
    :pipe(closes_on_exec) => {
      reader = @open(at, "pipe, read end", closes_on_exec)
      writer = @open(at, "pipe, write end", closes_on_exec)
      ("pipe2([{reader}, {writer}], {flags(closes_on_exec)}", "0", "")
    }
    :dup(from) => {
      file = @processes[at].file(from) else return ("dup({from}", bad, "")
      number = @processes[at].lowest_free()
      @processes[at].put(number, file, false)
      ("dup({from}", "{number}", "")
    }
    :dup2(from, to) => {
      file = @processes[at].file(from) else return ("dup2({from}, {to}", bad, "")
      if from != to { @processes[at].put(to, file, false) }
      ("dup2({from}, {to}", "{to}", "replaced")
    }
    :mark(number, closes_on_exec) => {
      text = "fcntl({number}, F_SETFD, {if closes_on_exec { "FD_CLOEXEC" } else { "0" }}"
      file = @processes[at].file(number) else return (text, bad, "")
      @processes[at].put(number, file, closes_on_exec)
      (text, "0", "")
    }
    :close(number) => {
      was_open = @processes[at].file(number) is not none
      @processes[at].handles.retain(handle => handle.number != number)
      ("close({number}", if was_open { "0" } else { bad }, "closed")
    }
    :write(number) =>
      ("write({number}, \"a\", 1", if @processes[at].file(number) is none { bad } else { "1" }, "")
    :fork => {
      child = @new_id()
      @processes.push(Process { pid: child, threads: [child], handles: @processes[at].handles })
      ("clone(child_stack=NULL, flags=SIGCHLD", "{child}", "")
    }
    :thread => {
      child = @new_id()
      @processes[at].threads.push(child)
      ("clone(child_stack=0x7f, flags=CLONE_FILES|CLONE_THREAD", "{child}", "")
    }
    :exec => {
      @processes[at].threads.truncate(1)
      @processes[at].handles.retain(handle => not handle.closes_on_exec)
      (`execve("next", [], NULL`, "0", "exec")
    }
    :exit => {
      _ = @processes.remove(at)
      ("exit_group(0", "?", "exited")
    }
  }
}

fn flags(closes_on_exec: Bool) -> Str {
  if closes_on_exec { "O_CLOEXEC" } else { "0" }
}

fn Kernel.new_id(edit self) -> Int {
  @next_id += 1
  @next_id - 1
}

fn Kernel.open(edit self, at: Int, name: Str, closes_on_exec: Bool) -> Int {
  number = @processes[at].lowest_free()
  @processes[at].put(number, @files.size, closes_on_exec)
  @files.push(File { name, opened: @lines.size + 1 })
  number
}

fn Process.file(self, number: Int) -> Int? {
  @handles.first_where(handle => handle.number == number)?.file
}

fn Process.lowest_free(self) -> Int {
  var number = 0
  while @file(number) is not none { number += 1 }
  number
}

fn Process.put(edit self, number: Int, file: Int, closes_on_exec: Bool) {
  @handles.retain(handle => handle.number != number)
  @handles.push(Handle { number, file, closes_on_exec })
}
