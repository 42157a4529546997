// Follows what each epoll watches, and says which of those watches a wait on it is really for.
part of replay

data Watch { file: FileId, interest: Interest }

fn Replay.watch(edit self, actor: Actor, epoll: Number, number: Number, interest: Interest) {
  set = @file_at(actor, epoll) else return
  file = @file_at(actor, number) else return
  if @pipe_ends.has(file) or @files[file].may_be_pipe {
    @waits.watches.get_or_insert(set, Map())[number] = Watch { file, interest }
  }
}

// A watch is on a file, so it doesn't pass to the next file that gets the same number.
fn Replay.watched_by(self, actor: Actor, epoll: Number) -> List<Target> {
  var targets = List<Target>()
  set = @file_at(actor, epoll) else return []
  watches = @waits.watches.get(set) else return []
  for number, watch in watches {
    if @file_at(actor, number) != watch.file { continue }
    for direction in watch.interest.directions { targets.push(Target { number, direction }) }
  }

  targets
}

// This is only asked once the wait is over, since another thread may meanwhile write, change the
// watch or close its file.
fn Replay.is_idle_watch(self, wait: Wait) -> Bool {
  watch = @waits.watches[wait.epoll else return false][wait.number]
  is_watched = watch.file == wait.file
    and watch.interest.directions.has(wait.direction)
    and @ledger.files[wait.file].end is none
  if not is_watched { return true }

  // A program leaves an edge-triggered watch on whether or not it has anything to write.
  watch.interest.is_edge_triggered
    and wait.direction is :writing
    and not @waits.lacking_room.has((wait.process, @awaited(wait.file, :writing)))
}

fn Replay.note_room(edit self, writer: Actor, number: Number, lacks_room: Bool) {
  key = (writer.process, @awaited(@file_at(writer, number) else return, :writing))
  _ = if lacks_room { @waits.lacking_room.add(key) } else { @waits.lacking_room.swap_remove(key) }
}
