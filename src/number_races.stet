// Follows the calls that use a number while another thread may be giving it to another file.
part of replay

data NumberRaces {
  redirects_until: Map<Place, Size> = Map(),  // The last line of any split dup2 onto each handle.
  sends_until: Map<Place, Size> = Map(),      // The same for a send that uses it.
  latest_closes: Map<Place, Closed> = Map(),  // Only for tables that threads share.
}

fn Replay.begin_redirect(edit self, actor: Actor, to: Number, span: Span) {
  if @tables[actor.table].users.size == 1 { return }
  place = actor.place(to)
  extend(edit @number_races.redirects_until, place, span)
  if lasts_into(@number_races.sends_until, place, span) { @lose_track_of_every_pair() }
}

// If a dup2 replaces the socket or a handle meanwhile, nothing says what was sent, or where to.
fn Replay.begin_send(edit self, places: [Place], span: Span) {
  for place in places {
    extend(edit @number_races.sends_until, place, span)
    if lasts_into(@number_races.redirects_until, place, span) { @lose_track_of_every_pair() }
  }
}

fn extend(edit until: Map<Place, Size>, place: Place, span: Span) {
  if span.first < span.last { until[place] = max(until.get(place) else 0, span.last) }
}

fn lasts_into(until: Map<Place, Size>, place: Place, span: Span) -> Bool {
  until.get(place) is some(line) and line > span.first
}

// Says whether another thread may have given the number to another file during a call that's now
// returning.
fn Replay.is_raced(self, place: Place, span: Span) -> Bool {
  lasts_into(@number_races.redirects_until, place, span)
    or (@tables[place.table].assigned.get(place.number) is some(line) and line > span.first)
}

data Closed { file: FileId, returns: Size }

fn Replay.note_close(edit self, place: Place, span: Span) {
  slot = @ledger.slot(place) else return
  @number_races.latest_closes[place] = Closed { file: slot.file, returns: span.last }
}

// Returns the pipe that an open of /dev/fd has found under this number. The open succeeded, so it
// came before any close that it overlaps.
fn Replay.source_pipe(self, actor: Actor, number: Number, span: Span) -> EndId? {
  place = actor.place(number)
  if @is_raced(place, span) { return none }
  if @file_at(actor, number) is some(file) { return @pipe_of(file) }
  closed = try @number_races.latest_closes.get(place)
  if closed.returns > span.first { @pipe_of(closed.file) } else { none }
}
