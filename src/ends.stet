// Knows which files are at each end of a pipe. An end starts as one file, and gains another each
// time that the pipe is opened again through /dev/fd.
part of replay

// An end has the id of its first file.
pub type EndId = FileId

// One end of a pipe or of a socket pair, and the processes that have moved data through it.
data PipeEnd {
  peer: EndId,
  is_read_end: Bool = false,
  is_shut_down: Bool = false,  // A socket that's shut down ends without being closed.
  users: Set<(ProcessId, Direction)> = Set(),
  reopenings: Size = 0,
  later_files: List<FileId> = [],  // Those after its first, except any that `prune` has dropped.
}

// The pipe that a file has reopened, which goes by its read end, and the ends that it has joined.
data Reopened { pipe: EndId, reads: EndId?, writes: EndId? }

spec fn is_on(reopened: Map<FileId, Reopened>, file: FileId, end: EndId) -> Bool {
  file == end or (reopened.get(file) is some(joined) and joined.has(end))
}

spec fn Reopened.has(self, end: EndId) -> Bool { @reads == end or @writes == end }

spec fn Replay.holds_end(self, process: ProcessId, number: Number, end: EndId) -> Bool {
  any file: FileId {
    is_on(@reopened, file, end) and @holds(process, number, file)
  }
}

spec fn Replay.holds_reported(self, holder: Holder, end: EndId, ignored: Ignored) -> Bool {
  any file in 0..@files.size {
    is_on(@reopened, file, end)
      and not @is_ignored(file, ignored)
      and @holds(holder.process, holder.number, file)
  }
}

fn Replay.has_joined(self, file: FileId, end: EndId) -> Bool {
  @reopened.get(file) is some(joined) and (joined.reads == end or joined.writes == end)
}

pub fn Replay.peer_of(self, end: EndId) -> EndId? { @pipe_ends.get(end)?.peer }

// Returns the file itself unless it has joined an end. The direction only matters if it's on both.
fn end_of(reopened: Map<FileId, Reopened>, file: FileId, direction: Direction) -> EndId {
  joined = reopened.get(file) else return file
  (wanted, other) = if direction is :reading {
    (joined.reads, joined.writes)
  } else {
    (joined.writes, joined.reads)
  }

  wanted else other else file
}

fn Replay.other_end(self, file: FileId, direction: Direction) -> EndId? {
  @peer_of(end_of(@reopened, file, direction))
}

// Says whether the file can be used in this direction. One that's on no known pipe may go either
// way.
fn Replay.can_use(self, file: FileId, direction: Direction) -> Bool {
  if @reopened.get(file) is some(joined) {
    return (if direction is :reading { joined.reads } else { joined.writes }) is not none
  }

  end = @pipe_ends.get(file) else return true
  if direction is :reading { not @pipe_ends[end.peer].is_read_end } else { not end.is_read_end }
}

// Linux won't reopen a socket, so this is none for a pair.
fn Replay.pipe_of(self, file: FileId) -> EndId? {
  if @reopened.get(file) is some(joined) { return joined.pipe }
  end = try @pipe_ends.get(file)
  if end.is_read_end { file } else if @pipe_ends[end.peer].is_read_end { end.peer } else { none }
}

fn Replay.connect(edit self, first: FileId, second: FileId, is_pipe: Bool) {
  proved require first < second < @files.size
    and not @pipe_ends.has(first)
    and not @pipe_ends.has(second)

  @pipe_ends[first] = PipeEnd { peer: second, is_read_end: is_pipe }
  @pipe_ends[second] = PipeEnd { peer: first }
}

fn Replay.join(edit self, file: FileId, pipe: EndId, reopening: Reopening) {
  proved require file < @files.size and not @reopened.has(file) and not @pipe_ends.has(file)

  reads = if reopening.reads { some(pipe) } else { none }
  writes = if reopening.writes { @peer_of(pipe) } else { none }
  if reads is some(end) { @pipe_ends[end].add(file) }
  if writes is some(end) { @pipe_ends[end].add(file) }
  @reopened[file] = Reopened { pipe, reads, writes }
}

fn PipeEnd.add(edit self, file: FileId) {
  @later_files.push(file)
  @reopenings += 1
}

fn Replay.shut_down(edit self, actor: Actor, number: Number) {
  file = @file_at(actor, number) else return
  if edit @pipe_ends.get(file) is some(end) { end.is_shut_down = true }
}

// Drops the files that can't matter again, since a script may reopen its output for every line.
fn Replay.prune(edit self, end: EndId) {
  files = @pipe_ends[end].later_files
  last = @last_of(files)
  @pipe_ends[end].later_files = files.filter(file => {
    @ledger.files[file].end is none or file == last or @files[file].raced_fork
  })
}

fn Replay.files_on(self, end: EndId) -> List<FileId> { [end] + @pipe_ends[end].later_files }

fn Replay.reported_files_on(self, end: EndId, ignored: Ignored) -> List<FileId> {
  @files_on(end).filter(file => not @is_ignored(file, ignored))
}

// Returns whichever has ended last so far. If one call ended several, that's the highest number.
fn Replay.last_of(self, files: [FileId]) -> FileId? {
  files.max_by(file => match @ledger.files[file].end {
    some(end) => (end.cause.line, end.number)
    none => (0, 0)
  })
}

// Returns the last of these files and how it ended, or none if any is still open.
fn Replay.ending_of(self, files: [FileId]) -> (FileId, End)? {
  proved require every file in files { file < @files.size }
  claim (result is none) == (files.is_empty() or files.any(file => @ledger.files[file].end is none))
  claim if result is some((id, last)) {
    files.has(id) and @ledger.files[id].end == last and every file in files {
      @ledger.files[file].end is some(end) and end.cause.line <= last.cause.line
    }
  }

  if files.any(file => @ledger.files[file].end is none) { return none }
  last = try @last_of(files)
  (last, try @ledger.files[last].end)
}

// Returns each handle for any of the end's files, in the order that the processes started.
fn Replay.end_holders(self, end: EndId) -> List<Holder> {
  claim every holder in result { @holds_end(holder.process, holder.number, end) }
  claim every process: ProcessId {
    every number: Number {
      if @holds_end(process, number, end) { result.has(Holder { process, number }) }
    }
  }

  @holders_of(@files_on(end))
}

fn Replay.holders_of(self, files: [FileId]) -> List<Holder> {
  claim every holder in result {
    any file in files { @holds(holder.process, holder.number, file) }
  }

  claim every file in files {
    every holder: Holder {
      if @holds(holder.process, holder.number, file) { result.has(holder) }
    }
  }

  if files is [only] { return @holders(only) }
  var found = Set<Holder>()
  for at, file in files {
    invariant every holder in found {
      any held in files { @holds(holder.process, holder.number, held) }
    }

    invariant every done in files[..at] {
      every holder: Holder {
        if @holds(holder.process, holder.number, done) { found.has(holder) }
      }
    }

    found.extend(@holders(file))
  }

  found.keys().sorted_by(holder => (holder.process, holder.number))
}

pub fn Replay.has_raced_fork(self, end: EndId) -> Bool {
  @files_on(end).any(file => @files[file].raced_fork)
}
