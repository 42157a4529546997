import ./records { Recorder }

// Describes each record as `PID FIRST-LAST CONTENT`.
fn joined(trace: [Str]) -> List<Text> {
  records_of(trace).map(record => {
    content = match record.content {
      :call(text) => copy text
      :unfinished(text) => "{text}…"
      :remainder(text) => "…{text}"
      else => "{record.content}"
    }

    "{record.pid} {record.span.first}-{record.span.last} {content}"
  })
}

fn records_of(trace: [Str]) -> List<Record> {
  var recorder = Recorder.new(), found = List<Record>()
  for line in trace { recorder.add(line, record => found.push(record)) }
  recorder.finish(record => found.push(record))
  found
}

test "each part is joined to its own thread's" {
  expect joined([
    "1 pipe2( <unfinished ...>",
    "2 pipe2( <unfinished ...>",
    "1 <... pipe2 resumed>[3, 4], 0) = 0",
    "2 <... pipe2 resumed>[5, 6], 0) = 0",
  ]) == ["1 1-3 pipe2([3, 4], 0) = 0", "2 2-4 pipe2([5, 6], 0) = 0"]
}

test "a call can be cut short by its thread's death, or by the end of the trace" {
  expect joined([
    "1 read(3,  <unfinished ...>",
    "2 read(4,  <unfinished ...>",
    "2 +++ killed by SIGKILL +++",
    "3 read(5, ",
  ]) == ["2 2-3 read(4, …", "2 3-3 killed", "3 4-5 read(5, …", "1 1-5 read(3, …"]
}

test "a thread's exec resumes under the id of its process" {
  expect joined([
    `2 execve("a" <unfinished ...>`,
    "1 +++ superseded by execve in pid 2 +++",
    "1 <... execve resumed>) = 0",
  ]) == ["2 2-2 takes_id(1)", `2 1-3 execve("a") = 0`]
}

test "a part whose other half is lost is unreadable, unless the trace began between them" {
  expect joined([
    "1 <... read resumed>) = 0",
    "1 <... close resumed>) = 0",
    "1 close(3 <unfinished ...>",
    "1 close(4) = 0",
  ]) == ["1 1-1 …read() = 0", "1 2-2 unreadable", "1 3-4 unreadable", "1 4-4 close(4) = 0"]
}

test "a message from strace doesn't break the line that it lands in" {
  expect joined([
    "fork(strace: Process 2 attached",
    ") = 2",
    "[pid 1] read(3, strace: Process 1 detached",
  ]) == ["0 2-2 fork() = 2", "1 3-4 read(3, …"]
}

test "the process that strace attaches to is named" {
  expect joined(["strace: Process 7 attached", "close(3) = 0"]) == ["7 2-2 close(3) = 0"]
}

test "a stack belongs to the line above it" {
  found = records_of(["1 dup(0) = 3", " > a", " > b", "1 --- SIGINT ---", " > c", "1 dup(0) = 4"])
  expect found.map(record => record.stack.join(" ")) == ["a b", "c", ""]
}
