// Prints the leaks, under the places where they were opened.
import ./leaks { Heading, Leak }
import ./replay { Replay }
import ./sites { Site }
import ./words

const examples_in_brief = 3

// Prints either the proven groups or the possible ones, largest first.
pub fn print<E>(
  replay: Replay,
  groups: Map<Heading, List<Leak>>,
  is_proven: Bool,
  is_brief: Bool,
  say: fn(Str) fails E,
) {
  headings = groups.keys().filter(heading => heading.is_proven == is_proven)
  total = headings.sum(heading => groups[heading].size)
  title = if is_proven { "Proven leaks" } else { "Possible leaks" }
  say(if total == 0 { "{title}: none" } else { "{title}: {total.with_commas()}" })

  for heading in headings.sorted_by(heading => -groups[heading].size) {
    group = groups[heading]
    say("  {group.size.with_noun("file", "files")} {where_opened(replay, heading.site, group)}")
    if heading.site is :call(caller) {
      for frame in caller.stack { say("      at {frame}") }
    }

    shown = if is_brief { group.first_items(examples_in_brief) } else { group[..] }
    for leak in shown { say("    {describe(replay, leak)}") }
    if shown.size < group.size { say("    and {group.size - shown.size} more") }
  }
}

fn where_opened(replay: Replay, site: Site, group: [Leak]) -> Text {
  match site {
    :before_trace => "opened before the trace began"
    :received => "received from another process"
    :unseen => "opened by a call that isn't in the trace"
    :call(caller) => {
      opener = if caller.program is some(program) { "in {program} " } else { "" }
      first = replay.files[group[0].file].name
      is_one_name = group.all(leak => replay.files[leak.file].name == first)
      name = if is_one_name { copy first } else { copy caller.pattern }
      "opened {opener}by {caller.call}{if name.is_empty() or name == caller.call { "" } else { ": {name}" }}"
    }
  }
}

fn describe(replay: Replay, leak: Leak) -> Text {
  file = replay.files[leak.file]
  opened = if file.origin is :opened(how) { ", opened at line {how.line}" } else { "" }
  fate = match replay.ledger.files[leak.file].end {
    some(end) => {
      holder = words.process(replay, end.cause.process, end.cause.line)
      verb = if end.cause.how is :killed { "was killed" } else { "exited" }
      "{holder} {verb} at line {end.cause.line} with it open as handle {end.number}"
    }
    none => "still open in {words.holders(replay, replay.holders(leak.file))}"
  }

  caveat = match leak.verdict {
    :possible(:trace_has_gaps) => ", unless its close is missing"
    :possible(:raced_fork) => ", though a fork raced with it"
    :possible(:sent_away) => ", though a copy had been sent away"
    :proven | :possible(:not_seen_opened | :still_open | :holder_killed) => ""
  }

  "#{leak.file + 1} {file.name}{opened}: {fate}{caveat}"
}
