// Makes marks and copies, where another thread's call may have come before them or after.
part of replay

// A child that's forked while a mark changes is taken to have the handle unmarked, so that no
// holder is overlooked.
fn Replay.mark(edit self, actor: Actor, place: Place, closes_on_exec: Bool, span: Span) {
  if @ledger.slot(place)?.closes_on_exec == closes_on_exec { return }
  @ledger.mark(place, closes_on_exec)
  @race_forks(actor, place.number)
  for fork in copy @tables[actor.table].racing_forks {
    @doubt_mark(Place { table: fork.child_table, number: place.number })
  }

  if span.first < span.last and @tables[actor.table].users.size > 1 {
    @tables[actor.table].marking.retain(earlier => earlier.span.last > actor.line)
    @tables[actor.table].marking.push(Unfinished { number: place.number, span })
  }
}

// Called just after a fork.
fn Replay.inherit_marking(edit self, actor: Actor, child: Pid) {
  table = @threads[child].table else panic("it has just started")
  if table == actor.table { return }
  for marking in copy @tables[actor.table].marking {
    if marking.span.last > actor.line { @doubt_mark(Place { table, number: marking.number }) }
  }
}

fn Replay.doubt_mark(edit self, in_child: Place) {
  slot = @ledger.slot(in_child) else return
  @files[slot.file].raced_fork = true
  @ledger.mark(in_child, false)
}

fn Replay.copies_table_until(edit self, table: TableId, line: Size) {
  @tables[table].forks_until = max(@tables[table].forks_until, line)
}

fn Replay.begin_redirect(edit self, actor: Actor, to: Number, span: Span) {
  if @tables[actor.table].users.size == 1 { return }
  place = actor.place(to)
  extend(edit @redirects_until, place, span)
  if lasts_into(@sends_until, place, span) { @lose_track_of_every_pair() }
}

// If a dup2 replaces the socket or a handle meanwhile, nothing says what was sent, or where to.
fn Replay.begin_send(edit self, places: [Place], span: Span) {
  for place in places {
    extend(edit @sends_until, place, span)
    if lasts_into(@redirects_until, place, span) { @lose_track_of_every_pair() }
  }
}

fn extend(edit until: Map<Place, Size>, place: Place, span: Span) {
  if span.first < span.last { until[place] = max(until.get(place) else 0, span.last) }
}

fn lasts_into(until: Map<Place, Size>, place: Place, span: Span) -> Bool {
  until.get(place) is some(line) and line > span.first
}

// Says whether another thread may have given the number to another file during a call that's now
// returning.
fn Replay.is_raced(self, place: Place, span: Span) -> Bool {
  lasts_into(@redirects_until, place, span)
    or (@tables[place.table].assigned.get(place.number) is some(line) and line > span.first)
}

// A copy takes effect here on its last line, but the kernel may have made it at any time since its
// first.
fn Replay.duplicate(
  edit self,
  actor: Actor,
  from: Mention,
  to: Number,
  closes_on_exec: Bool,
  span: Span,
) {
  proved require @is_running(actor)

  if span.first < @tables[actor.table].forks_until and @file_at(actor, to) is some(displaced) {
    @files[displaced].raced_fork = true
  }

  // The copy could be of either file, so it could be a socket that messages then go through unseen.
  if @is_raced(actor.place(from.number), span) {
    @lose_track_of_every_pair()
    @close(actor, actor.place(to), :replaced)
    _ = @add_file(actor, to, closes_on_exec, File { origin: :unseen, name: unknown_name })
  } else {
    @place_copy(actor, @locate(actor, from), to, closes_on_exec)
  }
}

data Closed { file: FileId, returns: Size }

// Returns the pipe that an open of /dev/fd has found under this number. The open succeeded, so it
// came before any close that it overlaps.
fn Replay.source_pipe(self, actor: Actor, number: Number, span: Span) -> EndId? {
  place = actor.place(number)
  if @is_raced(place, span) { return none }
  if @file_at(actor, number) is some(file) { return @pipe_of(file) }
  closed = try @latest_closes.get(place)
  if closed.returns > span.first { @pipe_of(closed.file) } else { none }
}
