// Replays and reports on a trace that's given as lines, and spells the lines that many tests use.
import server/scenarios { run_command }
import ../ignoring { Ignored }
import ../leaks { Verdict }
import ../replay { Replay, Strangers }
import ../report { Report }
import ../traces { Reader, Trace }

fn trace_of(lines: [Text]) -> Trace {
  var reader = Reader.new()
  for line in lines { reader.add(line) }
  reader.finish()
}

pub fn replay_of(
  lines: [Text],
  strangers_are: Strangers = :processes,
  finds_peak: Bool = false,
) -> Replay {
  replay.run(trace_of(lines), strangers_are, finds_peak)
}

pub fn report_on(
  lines: [Text],
  finds_peak: Bool = false,
  ignores: [Text] = [],
  strangers_are: Strangers = :processes,
) -> Report {
  trace = trace_of(lines)
  Report(replay.run(trace, strangers_are, finds_peak), trace.stamps, Ignored(ignores))
}

pub fn printed(
  lines: [Text],
  finds_peak: Bool = false,
  ignores: [Text] = [],
  strangers_are: Strangers = :processes,
) -> List<Text> {
  var found = List<Text>()
  report_on(lines, finds_peak, ignores, strangers_are).print(false, line => found.push(line))
  found
}

// Returns the lines from this title to the end of its section, or of the report.
pub fn section(report: [Text], title: Str, to_the_end: Bool = false) -> List<Text> {
  rest = report[(report.find_where(line => line.starts_with(title)) else panic("it's there"))..]
  copy rest[..if to_the_end { rest.size } else { rest.find("") else rest.size }]
}

// Runs the command, and returns what it prints after the title about pipes.
pub fn pipes_section(options: Str, trace: Str) -> Text {
  report = run_command(options, input: trace).stdout
  copy report.cut_text("Pipes kept from ending: ").1 else panic("every report has it")
}

// Describes each file as `NAME: HOW by PID at LINE`, or as `NAME: open`.
pub fn endings(trace: [Text]) -> List<Text> {
  replay = replay_of(trace)
  var found = List<Text>()
  for id, file in replay.files {
    found.push(match replay.ledger.files[id].end?.cause {
      some(cause) =>
        "{file.name}: {cause.how} by {replay.processes[cause.process].pid} at {cause.line}"
      none => "{file.name}: open"
    })
  }

  found
}

pub fn verdicts(trace: [Text]) -> List<Verdict> {
  leaks.find(replay_of(trace)).map(leak => leak.verdict)
}

pub fn proven_in(report: Report) -> List<Text> {
  proven = report.leaks.filter((heading, _) => heading.is_proven)
  proven.values()
    .flat_map(group => group.map(leak => copy report.replay.files[leak.file].name))
    .sorted()
}

pub const starts = `execve("p", [], NULL) = 0`  // A trace with no ids proves nothing without this.
pub const opens = `1 open("a", O_RDONLY) = 3`
pub const exits = "1 exit_group(0) = ?"
pub const thread_flags = "flags=CLONE_VM|CLONE_FILES|CLONE_THREAD"
pub const starts_thread = "1 clone(flags=CLONE_FILES|CLONE_THREAD) = 2"

// Spells the message of a sendmsg or a recvmsg that carries these handles.
pub fn carrying(handles: [Int]) -> Text {
  control = "[\{cmsg_level=SOL_SOCKET, cmsg_type=SCM_RIGHTS, cmsg_data={handles}}]"
  "\{msg_name=NULL, msg_control={control}, msg_flags=0}"
}

pub fn refused(pid: Int) -> Text { "{pid} dup(3) = -1 EMFILE (Too many open files)" }

pub fn reaps(child: Int, signal: Str = "SIGKILL") -> Text {
  "wait4(-1, [\{WIFSIGNALED(s) && WTERMSIG(s) == {signal}}], 0, NULL) = {child}"
}

// Interleaves a call by thread 1 with one by thread 2, in an order such as "1212".
pub fn interleaved(order: Str, calls: [Str; 2]) -> List<Text> {
  List.filled_by(4, at => {
    thread = order[at..at + 1]
    (start, result) = calls[if thread == "1" { 0 } else { 1 }].cut(')')
    if order[..at].contains(thread) {
      "{thread} <... {start.cut('(').0} resumed>){result else ""}"
    } else {
      "{thread} {start} <unfinished ...>"
    }
  })
}
