import ./traces { Reader, Trace }

pub fn trace_of(lines: [Str]) -> Trace {
  var reader = Reader.new()
  for line in lines { reader.add(line) }
  reader.finish()
}
