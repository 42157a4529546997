// Decides which files the report leaves out. The replay is over by then, so this can't change what
// became of any file.

pub type Ignored { paths: Set<List<u8>> }  // None of them ends with a slash, so `/` is empty.

pub fn Ignored.new(paths: [Text] = []) -> Ignored {
  Ignored { paths: Set.of(paths.map(path => copy path.trim_end_chars("/").bytes)) }
}

pub fn Ignored.is_empty(self) -> Bool { @paths.is_empty() }

// The name is the path, or begins with the path and a slash.
spec fn takes(path: [u8], name: [u8]) -> Bool {
  name == path or (path.size < name.size and name[..path.size] == path and name[path.size] == '/')
}

// Looks up the name and each folder above it, so it takes no longer if there are many paths.
pub fn Ignored.has(self, name: [u8]) -> Bool {
  claim result == (name.size > 0 and any path in @paths { takes(path, name) })

  if @paths.is_empty() or name.is_empty() { return false }
  for at, byte in name {
    if byte == '/' and @paths.has(name[..at]) { return true }
  }

  @paths.has(name)
}
