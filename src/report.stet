// Puts the parts of the report in order. The findings follow the table of files, which can be long,
// so that they're what a terminal is left showing.
import ./leak_list
import ./leaks { Heading, Leak }
import ./lifetimes
import ./replay { Replay }

pub type Report { replay: Replay, leaks: Map<Heading, List<Leak>>, warnings: List<Text> }

pub fn Report.new(take replay: Replay) -> Report {
  Report { leaks: leaks.by_site(replay), warnings: replay.gaps.warnings(), replay }
}

pub fn Report.is_clean(self) -> Bool { @leaks.is_empty() and @warnings.is_empty() }

pub fn Report.print<E>(self, is_brief: Bool, say: fn(Str) fails E) {
  if not is_brief {
    lifetimes.print(@replay, say)
    say("")
  }

  leak_list.print(@replay, @leaks, is_proven: true, is_brief, say)
  say("")
  leak_list.print(@replay, @leaks, is_proven: false, is_brief, say)

  if not @warnings.is_empty() {
    say("")
    say("Warnings")
    for warning in @warnings { say("  {warning}") }
  }
}
