// Puts the parts of the report in order. The findings follow the table of files, which can be long,
// so that they're what a terminal is left showing.
import ./handle_list
import ./ignoring { Ignored }
import ./leak_list
import ./leaks { Heading, Leak }
import ./ledger { ProcessId }
import ./lifetimes
import ./replay { OpenPipe, Replay, Shortage, Stall }
import ./stall_list
import ./stamps { Stamps }

pub type Report {
  pub readonly replay: Replay,
  stamps: Stamps,
  ignored: Ignored,
  pub readonly leaks: Map<Heading, List<Leak>>,
  pub readonly stalls: List<Stall>,
  pub readonly open_pipes: List<OpenPipe>,
  shortages: List<(ProcessId, Shortage)>,
  pub readonly warnings: List<Text>,
}

pub fn Report.new(
  take replay: Replay,
  take stamps: Stamps,
  take ignored: Ignored = Ignored(),
) -> Report {
  Report {
    leaks: leaks.by_site(replay, ignored),
    stalls: replay.reported_stalls(ignored),
    open_pipes: replay.open_pipes(ignored),
    shortages: replay.shortages(),
    warnings: replay.gaps.warnings() + replay.wait_warnings(),
    replay,
    stamps,
    ignored,
  }
}

pub fn Report.is_clean(self) -> Bool {
  @leaks.is_empty()
    and @stalls.is_empty()
    and @open_pipes.is_empty()
    and @shortages.is_empty()
    and @warnings.is_empty()
}

pub fn Report.print<E>(self, is_brief: Bool, say: fn(Str) fails E) {
  if not is_brief {
    lifetimes.print(@replay, @stamps, @ignored, say)
    say("")
  }

  leak_list.print(@replay, @leaks, is_proven: true, is_brief, say)
  say("")
  leak_list.print(@replay, @leaks, is_proven: false, is_brief, say)
  say("")
  if not @ignored.is_empty() {
    say(leak_list.title("Ignored", leaks.count_ignored(@replay, @ignored)))
    say("")
  }

  stall_list.print(@replay, @stamps, @stalls, @open_pipes, say)

  if not @shortages.is_empty() {
    say("")
    handle_list.print_shortages(@replay, @shortages, is_brief, say)
  }

  if @replay.finds_peak() {
    say("")
    handle_list.print_peak(@replay, is_brief, say)
  }

  if not @warnings.is_empty() {
    say("")
    say("Warnings")
    for warning in @warnings { say("  {warning}") }
  }
}
