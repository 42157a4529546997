// who-left-it-open [TRACE]
//
// Reads a trace, replays it and prints the report. Only this module reads or writes anything.
import cli
import io
import printf
import ./ignoring { Ignored }
import ./replay
import ./report { Report }
import ./traces { Reader, Trace }

const command = "who-left-it-open"

type IgnoredPath = Text where not it.is_empty(), "can't be empty"

// Replays the output of `strace -f`, to find leaked handles, whoever kept a pipe from ending, and
// what filled a process that ran out of handles.
data Options {
  trace: cli.FileOrDash?,  // the trace, or standard input if there's none
  // leave out the table of files, and list only a few leaks or handles from each place
  brief: Bool,
  ignore: List<IgnoredPath>,  // leave out the files that are named PATH, or are below it
  peak: Bool,                 // list the handles of the process that had the most at once
  threads: Bool,              // take ids that no fork explains for threads of the first process
}

Options is cli.Cli {
  trace as "TRACE", brief as "-b --brief", ignore as "--ignore PATH"
}

fn read_trace(file: cli.FileOrDash?) -> Trace {
  var reader = Reader.new()
  io.reader_or_stdin(file?.path()).each_line(line => reader.add(line))
  reader.finish()
}

fn main() -> u8 {
  options = cli.read<Options>(command) catch e { return cli.report(e) }
  trace = read_trace(options.trace) catch e { return io.report(2, "who-left-it-open: {e}") }
  if not trace.has_something_to_report() {
    return io.report(
      2,
      "who-left-it-open: the input has no strace lines about handles or processes",
    )
  }

  replayed = replay.run(trace, if options.threads { :threads } else { :processes }, options.peak)
  report = Report(replayed, take trace.stamps, Ignored(options.ignore))

  // Names come from the trace, which mustn't be able to drive the terminal.
  io.with_stdout(add => {
    report.print(options.brief, line => add(printf.replace_control_chars(line) + "\n"))
  }) catch e {
    return io.report(3, "who-left-it-open: the report is incomplete: {e}")
  }

  if report.is_clean() { 0 } else { 1 }
}
