// Follows handles that are sent over a socket pair. While they're on their way, they're kept in a
// parcel, which is a table that no thread uses, so that the sender's close doesn't end their files.
part of replay

data Passing {
  parcels: Map<Size, TableId> = Map(),  // By the line that sent each.

  // Only the survey uses the rest.
  inboxes: Map<FileId, Inbox> = Map(),
  sent_ends: Set<FileId> = Set(),  // The ends of pairs that have been sent.
  pairs_lost_below: FileId = 0,    // No message is followed through a socket with a lower id.
}

// What the survey saw arrive. The real replay only follows this, so that it's sure to unpack every
// parcel that it packs.
data Deliveries {
  counts: Map<Size, Size> = Map(),   // How many of the handles arrived, by the line that sent them.
  senders: Map<Size, Size> = Map(),  // The line that sent them, by the line that received them.
}

fn Replay.send(edit self, actor: Actor, socket: Number, handles: [Mention], span: Span) {
  var places = handles.map(handle => @locate(actor, handle))
  if @survey.is_on {
    @begin_send(places + [actor.place(socket)], span)
    for place in places {
      if @file_at(actor, place.number) is some(sent) and @pipe_ends.has(sent) {
        @passing.sent_ends.add(sent)
      }
    }

    file = @file_at(actor, socket) else return
    @passing.inboxes.get_or_insert(@peer_of(file) else return, Inbox.new()).send(span)
  } else {
    // A handle that never arrives would keep its file open for good.
    arrivals = @survey.deliveries.counts.get(actor.line)
    for place in places.split_off(min(arrivals else 0, places.size)) {
      @files[@ledger.tables[place.table][place.number].file].sent_away = true
    }

    if arrivals is none { return }
  }

  @passing.parcels[actor.line] = @pack(actor, places)
}

fn Replay.pack(edit self, actor: Actor, places: [Place]) -> TableId {
  @tables.push(Table { family: @tables[actor.table].family })
  table = @ledger.add_table()
  for position, place in places {
    @ledger.duplicate(place, Place { table, number: position }, false, actor.cause(:unseen))
  }

  table
}

fn Replay.survey_read(edit self, actor: Actor, number: Number, span: Span, drops_handles: Bool) {
  if @file_at(actor, number) is some(file) and @pipe_ends.get(file)?.is_read_end == false {
    @passing.inboxes.get_or_insert(file, Inbox.new()).begin_read(span, drops_handles)
  }
}

fn Replay.receive(
  edit self,
  actor: Actor,
  socket: Number?,
  handles: [Mention],
  closes_on_exec: Bool,
) {
  proved require @is_running(actor)

  if @survey.is_on and socket is some(number) and @next_sender(actor, number) is some(sent) {
    @survey.deliveries.counts[sent] = handles.size
    @survey.deliveries.senders[actor.line] = sent
  }

  parcel = @take_parcel(actor.line)
  for position, handle in handles {
    if parcel is some(table) and position < @ledger.tables[table].size {
      @forget(actor, handle.number)
      @place_copy(actor, Place { table, number: position }, handle.number, closes_on_exec)
    } else {
      @lose_track_of_sent_sockets()
      file = File { origin: :received, name: handle.label else unknown_name }
      _ = @add_file(actor, handle.number, closes_on_exec, file)
    }
  }

  // No process holds what's in a parcel, so none is to be named as closing it.
  if parcel is some(table) { @ledger.empty_table(table, actor.cause(:unseen)) }
}

// A handle has arrived that could be any of them, and nothing would show what goes through it.
fn Replay.lose_track_of_sent_sockets(edit self) {
  for file in replace(edit @passing.sent_ends, Set()) { @lose_track_of_pair(file) }
}

fn Replay.lose_track_of_pair(edit self, file: FileId) {
  peer = @peer_of(file) else return
  for end in [file, peer] {
    @passing.inboxes.get_or_insert(end, Inbox.new()).lose_track()
  }
}

fn Replay.lose_track_of_every_pair(edit self) { @passing.pairs_lost_below = @files.size }

// What went through the pair unseen may include a socket that was sent.
fn Replay.lose_track(edit self, actor: Actor, socket: Number?) {
  if socket is some(number) {
    if @file_at(actor, number) is some(file) and @pipe_ends.has(file) {
      @lose_track_of_pair(file)
      @lose_track_of_sent_sockets()
    }
  } else {
    @lose_track_of_every_pair()
  }
}

fn Replay.next_sender(edit self, actor: Actor, socket: Number) -> Size? {
  file = try @file_at(actor, socket)
  if file < @passing.pairs_lost_below { return none }
  edit found = try @passing.inboxes.get(file)
  found.receive(actor.line)
}

fn Replay.take_parcel(edit self, received: Size) -> TableId? {
  @passing.parcels.swap_remove(try @survey.deliveries.senders.get(received))
}
