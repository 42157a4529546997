import ./traces { Reader, Trace }

pub fn trace_of(lines: [Text]) -> Trace {
  var reader = Reader.new()
  for line in lines { reader.add(line) }
  reader.finish()
}

// Spells the message of a sendmsg or a recvmsg that carries these handles.
pub fn carrying(handles: [Int]) -> Text {
  control = "[\{cmsg_level=SOL_SOCKET, cmsg_type=SCM_RIGHTS, cmsg_data={handles}}]"
  "\{msg_name=NULL, msg_control={control}, msg_flags=0}"
}
