// Follows a handle whose close is still unfinished when another thread begins a fork. The close has
// taken effect here by then, but the kernel may yet copy the handle, so the child is taken to have
// it. The survey finds these closes, and the real replay keeps a copy from each until its fork.
part of replay

// A split call that changes this handle.
data Unfinished { number: Number, span: Span }

// The copy is the only handle in a table that no thread uses.
data KeptCopy { table: TableId, number: Number, closes_on_exec: Bool }

fn Replay.begin_close(edit self, actor: Actor, place: Place, span: Span) {
  if @tables[actor.table].users.size == 1 { return }
  if @ledger.slot(place) is some(slot) {
    @races.latest_closes[place] = Closed { file: slot.file, returns: span.last }
  }

  if span.first == span.last { return }
  if @survey.is_on {
    @tables[actor.table].closing.retain(earlier => earlier.span.last > actor.line)
    @tables[actor.table].closing.push(Unfinished { number: place.number, span })
    return
  }

  slot = @ledger.slot(place) else return
  forks = copy (@survey.forks_during_close.get((span.first, place.number)) else return)
  for fork in forks {
    table = @pack(actor, [place])
    kept = KeptCopy { table, number: place.number, closes_on_exec: slot.closes_on_exec }
    @races.kept_copies.get_or_insert(fork, []).push(kept)
  }
}

// Called just after a fork. A number that has been given out again was certainly closed in time.
fn Replay.inherit_closing(edit self, actor: Actor, child: Pid) {
  // Any handle that the child gains by this guess is for a file that's marked as in doubt.
  claim every place: Place {
    if slot_in(@ledger.tables, place) is some(slot) and slot_in(old @ledger.tables, place) != slot {
      @files[slot.file].raced_fork
    }
  }

  child_table = @threads[child].table else panic("it has just started")
  if child_table == actor.table { return }
  for closing in @tables[actor.table].closing {
    if closing.span.last > actor.line and not @ledger.tables[child_table].has(closing.number) {
      @survey.forks_during_close.get_or_insert((closing.span.first, closing.number), [])
        .push(actor.line)
    }
  }

  copies = @races.kept_copies.swap_remove(actor.line) else return
  for kept in copies {
    source = Place { table: kept.table, number: 0 }
    @files[@ledger.tables[kept.table][0].file].raced_fork = true
    in_child = Place { table: child_table, number: kept.number }
    @ledger.duplicate(source, in_child, kept.closes_on_exec, actor.cause(:unseen))
    @ledger.empty_table(kept.table, actor.cause(:unseen))
  }
}
