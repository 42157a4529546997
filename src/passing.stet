// Follows handles that are sent over a socket pair. While they're on their way, they're kept in a
// parcel, which is a table that no thread uses, so that the sender's close doesn't end their files.
part of replay

// What the survey saw arrive. The real replay only follows this, so that it's sure to unpack every
// parcel that it packs.
data Deliveries {
  counts: Map<Size, Size> = Map(),   // How many of the handles arrived, by the line that sent them.
  senders: Map<Size, Size> = Map(),  // The line that sent them, by the line that received them.
}

fn Replay.send(edit self, actor: Actor, socket: Number, handles: [Mention]) {
  var places = handles.map(handle => @locate(actor, handle))
  if @is_survey {
    file = @file_at(actor, socket) else return
    @inboxes.get_or_insert(@peer_of(file) else return, Deque()).push_back(actor.line)
  } else {
    // A handle that never arrives would keep its file open for good.
    places.truncate(@deliveries.counts.get(actor.line) else return)
  }

  @parcels[actor.line] = @pack(actor, places)
}

fn Replay.pack(edit self, actor: Actor, places: [Place]) -> TableId {
  @tables.push(Table { family: @tables[actor.table].family })
  table = @ledger.add_table()
  for position, place in places {
    @ledger.duplicate(place, Place { table, number: position }, false, actor.cause(:unseen))
  }

  table
}

fn Replay.receive(
  edit self,
  actor: Actor,
  socket: Number?,
  handles: [Mention],
  closes_on_exec: Bool,
) {
  if @is_survey and socket is some(number) and @next_sender(actor, number) is some(sent) {
    @deliveries.counts[sent] = handles.size
    @deliveries.senders[actor.line] = sent
  }

  parcel = @take_parcel(actor.line)
  for position, handle in handles {
    if parcel is some(table) and position < @ledger.tables[table].size {
      @forget(actor, handle.number)
      @place_copy(actor, Place { table, number: position }, handle.number, closes_on_exec)
    } else {
      file = File { origin: :received, name: handle.label else unknown_name }
      _ = @add_file(actor, handle.number, closes_on_exec, file)
    }
  }

  // No process holds what's in a parcel, so none is to be named as closing it.
  if parcel is some(table) { @ledger.empty_table(table, actor.cause(:unseen)) }
}

fn Replay.next_sender(edit self, actor: Actor, socket: Number) -> Size? {
  edit inbox = try @inboxes.get(try @file_at(actor, socket))
  inbox.pop_front()
}

fn Replay.take_parcel(edit self, received: Size) -> TableId? {
  @parcels.swap_remove(try @deliveries.senders.get(received))
}
