// Opens, copies, marks and closes the handles in a thread's table.
part of replay

fn Replay.open_one(edit self, actor: Actor, opening: Opening, span: Span) {
  proved require @has_opening(opening, actor.line)

  if opening.reopens is some(reopening)
      and @source_pipe(actor, reopening.source, span) is some(pipe) {
    @join(@open(actor, opening), pipe, reopening)
  } else {
    _ = @open(actor, opening)
  }
}

fn Replay.open_pair(edit self, actor: Actor, first: Opening, second: Opening) {
  proved require @has_opening(first, actor.line) and @has_opening(second, actor.line)

  first_end = @open(actor, first)
  second_end = @open(actor, second)
  @connect(first_end, second_end, is_pipe: first.call != "socketpair")
}

fn Replay.open(edit self, actor: Actor, opening: Opening) -> FileId {
  proved require @has_opening(opening, actor.line)

  origin = Origin.opened(Opened {
    line: actor.line,
    process: actor.process,
    call: opening.call,
    is_exclusive: opening.is_exclusive,
    stack: opening.stack,
  })

  file = File { origin, name: opening.name, may_be_pipe: opening.may_be_pipe }
  @add_file(actor, opening.number, opening.closes_on_exec, file)
}

fn Replay.add_file(
  edit self,
  actor: Actor,
  number: Number,
  closes_on_exec: Bool,
  take file: File,
) -> FileId {
  proved require if file.origin is :opened(opened) {
    any event in @events { opens(event, opened, file.name) }
  }

  // The handle stands for a new file, which has this origin.
  claim result == old @files.size and @files.size == result + 1
  claim @files[result].origin == old file.origin
  claim @file_at(actor, number) == result
  claim every place: Place {
    place.number == number or slot_in(@ledger.tables, place) == slot_in(old @ledger.tables, place)
  }

  @forget(actor, number)  // The kernel only gives out a number that's free.
  @files.push(file)
  @tables[actor.table].assigned[number] = actor.line
  id = @ledger.open(actor.place(number), closes_on_exec, actor.cause(:unseen))
  @race_forks(actor, number)
  id
}

// A copy takes effect here on its last line, but the kernel may have made it at any time since its
// first.
fn Replay.duplicate(
  edit self,
  actor: Actor,
  from: Mention,
  to: Number,
  closes_on_exec: Bool,
  span: Span,
) {
  proved require @is_running(actor)

  @race_replacement(actor, to, span)

  // The copy could be of either file, so it could be a socket that messages then go through unseen.
  if @is_raced(actor.place(from.number), span) {
    @lose_track_of_every_pair()
    @close(actor, actor.place(to), :replaced)
    _ = @add_file(actor, to, closes_on_exec, File { origin: :unseen, name: unknown_name })
  } else {
    @place_copy(actor, @locate(actor, from), to, closes_on_exec)
  }
}

fn Replay.place_copy(edit self, actor: Actor, source: Place, to: Number, closes_on_exec: Bool) {
  proved require @is_running(actor)
  claim let_go(old self, self, actor.cause(:replaced))

  @race_forks(actor, to)
  @ledger.duplicate(source, actor.place(to), closes_on_exec, actor.cause(:replaced))
  @tables[actor.table].assigned[to] = actor.line
  @race_forks(actor, to)
}

fn Replay.mark(edit self, actor: Actor, place: Place, closes_on_exec: Bool, span: Span) {
  if @ledger.slot(place)?.closes_on_exec == closes_on_exec { return }
  @ledger.mark(place, closes_on_exec)
  @race_mark(actor, place, span)
}

fn Replay.close_by_call(edit self, actor: Actor, place: Place, span: Span) {
  proved require @is_running(actor) and place.table == actor.table

  if @tables[actor.table].users.size > 1 {
    @note_close(place, span)
    @race_close(actor, place, span)
  }

  @close(actor, place)
}

fn Replay.close(edit self, actor: Actor, place: Place, how: How = :closed) {
  proved require @is_running(actor) and place.table == actor.table
  claim let_go(old self, self, actor.cause(how)) and slot_in(@ledger.tables, place) is none

  @race_forks(actor, place.number)
  @ledger.release(place, actor.cause(how))
}

// The number turns out to be free. If the replay has it in use, the trace has missed a close.
// That's unless it was a guess that the handle had been inherited, or had outlived an exec.
fn Replay.forget(edit self, actor: Actor, number: Number) {
  claim if slot_in(old @ledger.tables, actor.place(number)) is some(slot)
      and @files[slot.file].origin is :opened(_)
      and not @files[slot.file].raced_fork {
    @gaps.missed_closes.has(actor.line)
  }

  slot = @ledger.slot(actor.place(number)) else return
  file = @files[slot.file]
  if file.origin is :opened(_) and not file.raced_fork { @gaps.missed_closes.push(actor.line) }
  @ledger.release(actor.place(number), actor.cause(:unseen))
}

// Returns the place of a handle that a call has used, which must have been open.
fn Replay.locate(edit self, actor: Actor, handle: Mention) -> Place {
  // A handle that the trace hasn't given out is never taken for a file that it has opened.
  claim result == actor.place(handle.number)
  claim @file_at(actor, handle.number) is some(id)
    and match (old self).file_at(actor, handle.number) {
      some(known) => id == known
      none => id == old @files.size and @files[id].origin is :unseen
    }

  @survey_handle(actor, handle)
  place = actor.place(handle.number)
  if @ledger.slot(place) is none {
    _ = @add_file(actor, handle.number, false, File {
      origin: :unseen,
      name: handle.label else unknown_name,
    })
  }

  place
}

fn Replay.file_at(self, actor: Actor, number: Number) -> FileId? {
  @ledger.slot(actor.place(number))?.file
}

fn Replay.places_between(self, actor: Actor, low: Int, high: Int) -> List<Place> {
  numbers = @ledger.tables[actor.table].keys().filter(number => low <= number <= high)
  numbers.sorted().map(number => actor.place(number))
}
