// Decodes the handles that travel in a socket's messages.
part of decode

// Only recvmsg is known to have room for handles, and even that has none once the process has run
// out.
fn drops_handles(call: Call) -> Bool {
  if call.name != "recvmsg" { return true }
  flags = syntax.field(argument(call, 1), "msg_flags") else ""
  syntax.has_flag(flags, "MSG_CTRUNC") and carried(argument(call, 1)).is_empty()
}

const left_out = "..."  // strace ends a long list with this.

// Finds the handles that a message carries, as in `{cmsg_type=SCM_RIGHTS, cmsg_data=[3, 4]}`.
fn carried(message: Str) -> List<Str> {
  if message == left_out { return [message] }
  var handles = List<Str>()
  for control in syntax.items(syntax.field(message, "msg_control") else "") {
    kind = syntax.field(control, "cmsg_type") else ""

    // strace has no names for the kinds at some other levels.
    is_named = syntax.field(control, "cmsg_level")?.cut(' ').0 is some("SOL_SOCKET" | "0x1")
    if (if is_named { flag_names(kind) } else { kind }) != "SCM_RIGHTS" { continue }
    handles.append(syntax.items(syntax.field(control, "cmsg_data") else ""))
  }

  handles
}

fn messages(call: Call) -> List<Str> {
  if call.name is "sendmsg" | "recvmsg" { return [argument(call, 1)] }
  syntax.items(argument(call, 1)).map(entry => syntax.field(entry, "msg_hdr") else entry)
}

fn passed(call: Call) -> List<Action> {
  if call.name is not "sendmsg" | "recvmsg" | "sendmmsg" | "recvmmsg" { return [] }
  is_send = call.name.starts_with("send")
  if is_send and call.outcome is :never_returned {
    return [:lose_track(mention(argument(call, 0)).number)]
  }

  :returned(answer) = call.outcome else return []
  items = messages(call).flat_map(message => carried(message))
  if items.is_empty() { return [] }
  socket = mention(argument(call, 0)).number
  handles = items.filter(item => item != left_out).map(item => mention(item))

  // A stream throws away an empty message, and one with an address may go to any socket.
  may_not_arrive = is_send
    and (number(answer) == 0 or (syntax.field(argument(call, 1), "msg_name") else "NULL") != "NULL")
  is_batch = call.name.ends_with("mmsg")
  var actions = List<Action>()
  if is_batch or may_not_arrive or items.has(left_out) { actions.push(:lose_track(socket)) }
  if is_send { return actions + [:send(socket, handles)] }

  // A peek gets copies of the handles, but leaves their message for the next call.
  flags = argument(call, if is_batch { 3 } else { 2 })
  taken_from = if syntax.has_flag(flags, "MSG_PEEK") { none } else { some(socket) }
  actions + [:receive(taken_from, handles, flags.contains("CLOEXEC"))]
}
