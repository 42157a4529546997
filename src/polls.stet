// Decodes the calls that wait for several handles at once.
part of decode

fn poll(call: Call) -> List<Action> {
  match call.outcome {
    :returned(answer) => [:flow(:poll_returned(may_show_end(call, answer)))]
    :failed(_) => []
    :interrupted | :never_returned | :missing => [:flow(block_in(call)), :flow(:give_up)]
  }
}

// poll and epoll say when a pipe has hung up, but select only says that it can be read.
fn may_show_end(call: Call, answer: Str) -> Bool {
  answer.contains("POLLHUP")
    or answer.contains("(in [")
    or (call.arguments.get(1) is some(events) and events.contains("EPOLLHUP"))
}

fn block_in(call: Call) -> Flow {
  if call.name.starts_with("epoll") { return :block_in_epoll(mention(argument(call, 0)).number) }
  if call.name.ends_with("poll") {
    list = argument(call, 0)
    return :block_in_poll(polled(list), is_shortened: syntax.items(list).has(left_out))
  }

  targets = selected(argument(call, 1), :reading) + selected(argument(call, 2), :writing)
  :block_in_poll(targets, is_shortened: false)
}

// Reads `[{fd=3, events=POLLIN}, {fd=-1}, ...]`, where a negative handle is an unused entry.
fn polled(list: Str) -> List<Target> {
  var targets = List<Target>()
  for entry in syntax.items(list) {
    handle = syntax.handle(syntax.field(entry, "fd") else continue) else continue
    for direction in directions(entry) { targets.push(Target { number: handle.number, direction }) }
  }

  targets
}

// Reads `[3 4]`. A label can hold a space, so only what's outside the labels is looked at.
fn selected(set: Str, direction: Direction) -> List<Target> {
  var targets = List<Target>(), rest = set.strip_prefix("[") else return []
  while syntax.handle(rest) is some(handle) {
    targets.push(Target { number: handle.number, direction })
    rest = syntax.after_handle(rest).trim_start()
  }

  targets
}

fn directions(entry: Str) -> List<Direction> {
  wanted = flag_names(syntax.field(entry, "events") else "")
  Direction.all.filter(
    direction => wanted.contains(if direction is :reading { "POLLIN" } else { "POLLOUT" })
  )
}

fn interest(entry: Str) -> Interest {
  flags = syntax.field(entry, "events") else ""
  Interest { directions: directions(entry), is_edge_triggered: syntax.has_flag(flags, "EPOLLET") }
}

fn watch(call: Call) -> Flow {
  wanted = if argument(call, 1) == "EPOLL_CTL_DEL" {
    Interest {}
  } else {
    interest(argument(call, 3))
  }

  :watch(mention(argument(call, 0)).number, mention(argument(call, 2)).number, Box.of(wanted))
}
