// Some things only show later in a trace than they matter. A handle from before the trace shows up
// when it's used, and by then other processes may have inherited it. So a first replay, the survey,
// finds those things, and the real replay knows them from the start.
part of replay

data Survey {
  is_on: Bool,  // This replay is the survey. Otherwise the rest is what that found.

  // The handles that each family had before the trace began, with their labels.
  early_handles: Map<ProcessId, Map<Number, Text?>> = Map(),
  deliveries: Deliveries = Deliveries {},
  forks_during_close: Map<(Size, Number), List<Size>> = Map(),  // By the close's line and number.
}

// Nothing that the survey finds depends on waits, so it only looks at which handles are used.
fn Replay.survey_flow(edit self, actor: Actor, flow: Flow, span: Span) {
  if flow is :transfer(handle, _, _) | :block(handle, _) | :end_of_file(handle, _) {
    @survey_handle(actor, handle)
  }

  match flow {
    :transfer(handle, :reading, drops_handles) =>
      @survey_read(actor, handle.number, span, drops_handles)
    :block(handle, :reading) => @survey_read(actor, handle.number, span, drops_handles: true)
    else => {}
  }
}

// Notes a handle that's used although nothing in the trace has given out its number.
fn Replay.survey_handle(edit self, actor: Actor, handle: Mention) {
  if not @survey.is_on or @tables[actor.table].assigned.has(handle.number) { return }
  edit known = @survey.early_handles.get_or_insert(@tables[actor.table].family, Map())
  if not known.has(handle.number) { known[handle.number] = handle.label }
}

// Gives a family's first process the handles that it had before the trace began. Nothing says
// whether they're marked close-on-exec, so they're taken not to be.
fn Replay.add_early_handles(edit self, actor: Actor) {
  claim every id in (old @files.size)..@files.size { @files[id].origin is :before_trace }
  claim every number: Number {
    if slot_in(@ledger.tables, actor.place(number)) is some(slot) {
      slot.file >= old @files.size or slot_in(old @ledger.tables, actor.place(number)) == slot
    }
  }

  handles = @survey.early_handles.get(actor.process)?.entry_list() else return
  for entry in handles.sorted_by(entry => entry.key) {
    _ = @add_file(actor, entry.key, false, File {
      origin: :before_trace,
      name: entry.value else unknown_name,
    })
  }
}
