// Follows handles that are sent over a socket pair. While they're on their way, they're kept in a
// table that no thread uses, so that the sender's close doesn't end their files.
part of replay

data Parcel { line: Size, table: TableId?, size: Size }

fn Replay.send(edit self, actor: Actor, socket: Number, handles: [Mention]) {
  places = handles.map(handle => @locate(actor, handle))
  file = @file_at(actor, socket) else return
  peer = @peer_of(file) else return

  // A parcel that the survey didn't see arrive would keep its files open for good.
  table = if @delivered.has(actor.line) { @pack(actor, places) } else { none }
  @parcels.get_or_insert(peer, Deque())
    .push_back(Parcel { line: actor.line, table, size: places.size })
}

fn Replay.pack(edit self, actor: Actor, places: [Place]) -> TableId? {
  @tables.push(Table { family: @tables[actor.table].family })
  table = @ledger.add_table()
  for position, place in places {
    @ledger.duplicate(place, Place { table, number: position }, false, actor.cause(:unseen))
  }

  table
}

fn Replay.receive(
  edit self,
  actor: Actor,
  socket: Number?,
  handles: [Mention],
  closes_on_exec: Bool,
) {
  parcel = if socket is some(number) { @next_parcel(actor, number) } else { none }
  for position, handle in handles {
    if parcel is some(found) and found.table is some(table) and position < found.size {
      @forget(actor, handle.number)
      @place_copy(actor, Place { table, number: position }, handle.number, closes_on_exec)
    } else {
      file = File { origin: :received, name: handle.label else unknown_name }
      _ = @add_file(actor, handle.number, closes_on_exec, file)
    }
  }

  if parcel?.table is some(table) { @ledger.empty_table(table, actor.cause(:closed)) }
}

fn Replay.next_parcel(edit self, actor: Actor, socket: Number) -> Parcel? {
  edit queue = try @parcels.get(try @file_at(actor, socket))
  parcel = try queue.pop_front()
  @delivered.add(parcel.line)
  parcel
}
