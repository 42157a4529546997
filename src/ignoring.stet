// Decides which files the report leaves out. The replay is over by then, so this can't change what
// became of any file.

pub type Ignored { paths: Set<List<u8>> }  // None of them ends with a slash, so `/` is empty.

pub fn Ignored.new(paths: [Text] = []) -> Ignored {
  Ignored { paths: Set.of(paths.map(path => copy path.trim_end_chars("/").bytes)) }
}

pub fn Ignored.is_empty(self) -> Bool { @paths.is_empty() }

// Looks up the name and each folder above it, so it takes no longer if there are many paths.
pub fn Ignored.has(self, name: [u8]) -> Bool {
  if @paths.is_empty() or name.is_empty() { return false }
  for at, byte in name {
    if byte == '/' and @paths.has(name[..at]) { return true }
  }

  @paths.has(name)
}
