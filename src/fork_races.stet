// Follows the calls that change a table while another thread is forking, when nothing says whether
// the child's copy of the table has the change. The child is taken to have the handle, unmarked, so
// that no holder is overlooked, and the file's leak can then never be proven.
part of replay

// What overlaps what, in one table.
data Overlaps {
  forks: List<RacingFork> = [],
  copied_until: Size = 0,          // The last line of any fork or unshare that has begun.
  closing: List<Unfinished> = [],  // Only the survey has these.
  marking: List<Unfinished> = [],
}

// A fork that has begun, and may not have copied the table yet.
data RacingFork { child_table: TableId, returns: Size }

// A split call that changes this handle.
data Unfinished { number: Number, span: Span }

// The copy is the only handle in a table that no thread uses.
data KeptCopy { table: TableId, number: Number, closes_on_exec: Bool }

// What a fork does as it begins.

fn Replay.begin_fork(edit self, table: TableId, fork: RacingFork) {
  if fork.child_table == table or @tables[table].users.size <= 1 { return }
  @tables[table].overlaps.forks.push(fork)
  @copies_table_until(table, fork.returns)
}

fn Replay.copies_table_until(edit self, table: TableId, line: Size) {
  @tables[table].overlaps.copied_until = max(@tables[table].overlaps.copied_until, line)
}

// Called just after a fork, for the calls that were unfinished when it began.
fn Replay.inherit_unfinished(edit self, actor: Actor, child: Pid) {
  child_table = @threads[child].table else panic("it has just started")
  if child_table == actor.table { return }
  @inherit_closing(actor, child_table)
  @inherit_marking(actor, child_table)
}

// A number that has been given out again was certainly closed in time.
fn Replay.inherit_closing(edit self, actor: Actor, child_table: TableId) {
  // Any handle that the child gains by this guess is for a file that's marked as in doubt.
  claim every place: Place {
    if slot_in(@ledger.tables, place) is some(slot) and slot_in(old @ledger.tables, place) != slot {
      @files[slot.file].raced_fork
    }
  }

  for closing in @tables[actor.table].overlaps.closing {
    if closing.span.last > actor.line and not @ledger.tables[child_table].has(closing.number) {
      @survey.forks_during_close.get_or_insert((closing.span.first, closing.number), [])
        .push(actor.line)
    }
  }

  copies = @kept_copies.swap_remove(actor.line) else return
  for kept in copies {
    source = Place { table: kept.table, number: 0 }
    @files[@ledger.tables[kept.table][0].file].raced_fork = true
    in_child = Place { table: child_table, number: kept.number }
    @ledger.duplicate(source, in_child, kept.closes_on_exec, actor.cause(:unseen))
    @ledger.empty_table(kept.table, actor.cause(:unseen))
  }
}

fn Replay.inherit_marking(edit self, actor: Actor, child_table: TableId) {
  for marking in copy @tables[actor.table].overlaps.marking {
    if marking.span.last > actor.line {
      @doubt_mark(Place { table: child_table, number: marking.number })
    }
  }
}

// What another call does, if it may overlap a fork.

// Called once a thread has given out a number, and before it frees one.
fn Replay.race_forks(edit self, actor: Actor, number: Number) {
  claim @files.size == old @files.size
  claim every id in 0..@files.size { @ledger.files[id].end == (old @ledger.files)[id].end }
  claim every place: Place {
    if slot_in(old @ledger.tables, place) is some(slot) { slot_in(@ledger.tables, place) == slot }
  }

  // Any handle that a child gains by this guess is for a file that's marked as in doubt.
  claim every place: Place {
    if slot_in(old @ledger.tables, place) is none and slot_in(@ledger.tables, place) is some(slot) {
      place.number == number and @files[slot.file].raced_fork
    }
  }

  if @tables[actor.table].overlaps.forks.is_empty() { return }
  forks = @tables[actor.table].overlaps.forks.filter(
    fork => actor.line < fork.returns and not @tables[fork.child_table].has_acted
  )
  @tables[actor.table].overlaps.forks = forks
  slot = @ledger.slot(actor.place(number)) else return
  for fork in forks {
    if @tables[fork.child_table].users.is_empty() { continue }
    @files[slot.file].raced_fork = true
    in_child = Place { table: fork.child_table, number }
    if @ledger.slot(in_child) is none {
      @ledger.duplicate(actor.place(number), in_child, slot.closes_on_exec, actor.cause(:unseen))
      @tables[fork.child_table].assigned[number] = actor.line
    }
  }
}

// Called before a dup2 replaces whatever has this number.
fn Replay.race_replacement(edit self, actor: Actor, number: Number, span: Span) {
  if span.first < @tables[actor.table].overlaps.copied_until
      and @file_at(actor, number) is some(displaced) {
    @files[displaced].raced_fork = true
  }
}

// Called once a handle's mark has changed.
fn Replay.race_mark(edit self, actor: Actor, place: Place, span: Span) {
  @race_forks(actor, place.number)
  for fork in copy @tables[actor.table].overlaps.forks {
    @doubt_mark(Place { table: fork.child_table, number: place.number })
  }

  if span.first < span.last and @tables[actor.table].users.size > 1 {
    @tables[actor.table].overlaps.marking.retain(earlier => earlier.span.last > actor.line)
    @tables[actor.table].overlaps.marking.push(Unfinished { number: place.number, span })
  }
}

fn Replay.doubt_mark(edit self, in_child: Place) {
  slot = @ledger.slot(in_child) else return
  @files[slot.file].raced_fork = true
  @ledger.mark(in_child, false)
}

// Called before a close in a table that threads share. A split close takes effect here on its first
// line, but a fork that begins before it returns may yet copy the handle. The survey finds those
// forks, and the real replay keeps a copy for each.
fn Replay.race_close(edit self, actor: Actor, place: Place, span: Span) {
  if span.first == span.last { return }
  if @survey.is_on {
    @tables[actor.table].overlaps.closing.retain(earlier => earlier.span.last > actor.line)
    @tables[actor.table].overlaps.closing.push(Unfinished { number: place.number, span })
    return
  }

  slot = @ledger.slot(place) else return
  forks = copy (@survey.forks_during_close.get((span.first, place.number)) else return)
  for fork in forks {
    table = @pack(actor, [place])
    kept = KeptCopy { table, number: place.number, closes_on_exec: slot.closes_on_exec }
    @kept_copies.get_or_insert(fork, []).push(kept)
  }
}
