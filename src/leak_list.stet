// Prints the leaks, under the places where they were opened.
import ./leaks { Heading, Leak }
import ./replay { Replay }
import ./site_list
import ./words

// Prints either the proven groups or the possible ones, largest first.
pub fn print<E>(
  replay: Replay,
  groups: Map<Heading, List<Leak>>,
  is_proven: Bool,
  is_brief: Bool,
  say: fn(Str) fails E,
) {
  headings = groups.keys().filter(heading => heading.is_proven == is_proven)
  total = headings.sum(heading => groups[heading].size)
  say(title(if is_proven { "Proven" } else { "Possible" }, total))

  for heading in headings.sorted_by(heading => -groups[heading].size) {
    group = groups[heading]
    site_list.print_group(
      replay,
      heading.site,
      group.map(leak => leak.file),
      "file",
      is_brief,
      at => describe(replay, group[at]),
      line => say("  {line}"),
    )
  }
}

pub fn title(kind: Str, total: Int) -> Text { "{kind} leaks: {words.count(total)}" }

fn describe(replay: Replay, leak: Leak) -> Text {
  fate = match replay.ledger.files[leak.file].end {
    some(end) => {
      holder = words.process(replay, end.cause.process, end.cause.line)
      verb = if end.cause.how is :killed { "was killed" } else { "exited" }
      "{holder} {verb} at line {end.cause.line} with it open as handle {end.number}"
    }
    none => "still open in {words.holders(replay, replay.holders(leak.file))}"
  }

  caveat = match leak.verdict {
    :possible(:trace_has_gaps) => ", unless its close is missing"
    :possible(:raced_fork) => ", though a fork raced with it"
    :possible(:sent_away) => ", though a copy had been sent away"
    :proven | :possible(:not_seen_opened | :still_open | :holder_killed) => ""
  }

  "{words.file(replay, leak.file)}: {fate}{caveat}"
}
