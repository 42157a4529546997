// Knows which files are at each end of a pipe. An end starts as one file, and gains another each
// time that the pipe is opened again through /dev/fd.
part of replay

// An end has the id of its first file.
pub type EndId = FileId

// One end of a pipe or of a socket pair, and the processes that have moved data through it.
data PipeEnd {
  peer: EndId,
  is_read_end: Bool = false,
  is_shut_down: Bool = false,  // A socket that's shut down ends without being closed.
  users: Set<(ProcessId, Direction)> = Set(),
  reopenings: Size = 0,
  later_files: List<FileId> = [],  // Those after its first, except any that `prune` has dropped.
}

// The pipe that a file has reopened, which goes by its read end, and the ends that it has joined.
data Reopened { pipe: EndId, reads: EndId?, writes: EndId? }

spec fn Replay.is_on(self, file: FileId, end: EndId) -> Bool {
  file == end
    or (@reopened.get(file) is some(joined) and (joined.reads == end or joined.writes == end))
}

spec fn Replay.holds_end(self, process: ProcessId, number: Number, end: EndId) -> Bool {
  any file: FileId { @is_on(file, end) and @holds(process, number, file) }
}

pub fn Replay.peer_of(self, end: EndId) -> EndId? { @pipe_ends.get(end)?.peer }

// The direction only matters for a file that's on both ends.
pub fn Replay.end_of(self, file: FileId, direction: Direction) -> EndId? {
  joined = @reopened.get(file) else return if @pipe_ends.has(file) { file } else { none }
  if direction is :reading {
    joined.reads else joined.writes
  } else {
    joined.writes else joined.reads
  }
}

pub fn Replay.other_end(self, file: FileId, direction: Direction) -> EndId? {
  @peer_of(try @end_of(file, direction))
}

// Linux won't reopen a socket, so this is none for a pair.
fn Replay.pipe_of(self, file: FileId) -> EndId? {
  if @reopened.get(file) is some(joined) { return joined.pipe }
  end = try @pipe_ends.get(file)
  if end.is_read_end { file } else if @pipe_ends[end.peer].is_read_end { end.peer } else { none }
}

fn Replay.connect(edit self, first: FileId, second: FileId, is_pipe: Bool) {
  proved require first < second < @files.size
    and not @pipe_ends.has(first)
    and not @pipe_ends.has(second)

  @pipe_ends[first] = PipeEnd { peer: second, is_read_end: is_pipe }
  @pipe_ends[second] = PipeEnd { peer: first }
}

fn Replay.join(edit self, file: FileId, pipe: EndId, reopening: Reopening) {
  reads = if reopening.reads { some(pipe) } else { none }
  writes = if reopening.writes { @peer_of(pipe) } else { none }
  if reads is some(end) { @pipe_ends[end].add(file) }
  if writes is some(end) { @pipe_ends[end].add(file) }
  @reopened[file] = Reopened { pipe, reads, writes }
}

fn PipeEnd.add(edit self, file: FileId) {
  @later_files.push(file)
  @reopenings += 1
}

// Drops the files that can't matter again, since a script may reopen its output for every line.
fn Replay.prune(edit self, end: EndId) {
  files = @pipe_ends[end].later_files
  last = @last_of(files)
  @pipe_ends[end].later_files = files.filter(file => {
    @ledger.files[file].end is none or file == last or @files[file].raced_fork
  })
}

fn Replay.files_on(self, end: EndId) -> List<FileId> { [end] + @pipe_ends[end].later_files }

// Returns whichever has ended last so far. If one call ended several, that's the highest number.
fn Replay.last_of(self, files: [FileId]) -> FileId? {
  files.max_by(file => match @ledger.files[file].end {
    some(end) => (end.cause.line, end.number)
    none => (0, 0)
  })
}

// Returns how the last of these files ended, or none if any is still open.
fn Replay.ending_of(self, files: [FileId]) -> End? {
  if files.any(file => @ledger.files[file].end is none) { return none }
  @ledger.files[try @last_of(files)].end
}

// Returns each handle for any of the end's files, in the order that the processes started.
fn Replay.end_holders(self, end: EndId) -> List<Holder> {
  if @pipe_ends[end].later_files.is_empty() { return @holders(end) }
  found = Set.of(@files_on(end).flat_map(file => @holders(file)))
  found.keys().sorted_by(holder => (holder.process, holder.number))
}

pub fn Replay.has_raced_fork(self, end: EndId) -> Bool {
  @files_on(end).any(file => @files[file].raced_fork)
}
