// Decides which of a list's files were opened in the same place.
import ./decode
import ./ledger { FileId }
import ./replay { File, Replay }

// Where a file was opened, as nearly as the trace can tell.
pub type Site = before_trace | received | unseen | call(Caller)

// With a stack, `pattern` is empty. Without one, the name has to tell one caller from another.
pub data Caller { program: Text?, call: Text, pattern: Text, stack: List<Text> }

// Says that the site has the call and the stack that opened the file.
pub spec fn is_origin(site: Site, file: File) -> Bool {
  match file.origin {
    :opened(opened) =>
      site is :call(caller) and caller.call == opened.call and caller.stack == opened.stack
    :before_trace => site is :before_trace
    :received => site is :received
    :unseen => site is :unseen
  }
}

const crowd = 4  // This many groups in one folder become one.

// The folders whose files are one group, in one list. Each is the caller that heads that group.
pub type Folders { crowded: Set<Caller> }

pub fn Folders.new(replay: Replay, files: [FileId]) -> Folders {
  var sites = Set<Site>()
  for id in files { sites.add(site_by_name(replay, replay.files[id])) }

  var groups = Map<Caller, Int>()
  for site in sites {
    if whole_folder(site) is some(folder) { groups.increment(folder) }
  }

  Folders { crowded: Set.of(groups.keys().filter(folder => groups[folder] >= crowd)) }
}

pub fn Folders.site_of(self, replay: Replay, id: FileId) -> Site {
  claim id < replay.files.size and is_origin(result, replay.files[id])

  site = site_by_name(replay, replay.files[id])
  if not @crowded.is_empty() and whole_folder(site) is some(folder) and @crowded.has(folder) {
    return :call(folder)
  }

  site
}

// Returns none if the site has a stack, or its name isn't a path.
fn whole_folder(site: Site) -> Caller? {
  :call(caller) = site else return none
  if not caller.stack.is_empty() or not decode.takes_path(caller.call) { return none }
  Caller { ..caller, pattern: without_numbers(without_last_name(caller.pattern)) }
}

fn site_by_name(replay: Replay, file: File) -> Site {
  match file.origin {
    :before_trace => :before_trace
    :received => :received
    :unseen => :unseen
    :opened(opened) => :call(Caller {
      program: replay.processes[opened.process].program_at(opened.line),
      call: opened.call,
      pattern: if opened.stack.is_empty() { pattern(file.name, opened.is_exclusive) } else { "" },
      stack: opened.stack,
    })
  }
}

// Hides what differs between one call and the next from the same code: the numbers in a name, or
// all of a name that's been made up for O_EXCL, as mkstemp does.
fn pattern(name: Str, is_exclusive: Bool) -> Text {
  if is_exclusive { without_last_name(name) } else { without_numbers(name) }
}

fn without_last_name(path: Str) -> Text {
  (folder, last) = path.cut_last('/')
  if last is none { "*" } else { "{folder}/*" }
}

fn without_numbers(name: Str) -> Text {
  var masked = "", is_in_number = false
  for c in name.chars {
    if not c.is_digit() { masked.push_char(c) } else if not is_in_number { masked.push('*') }
    is_in_number = c.is_digit()
  }

  masked
}

expect pattern("/tmp/job-12.3.log", false) == "/tmp/job-*.*.log"
expect pattern("/tmp/tmpXk3a", true) == "/tmp/*" and pattern("tmpXk3a", true) == "*"
