// Decides which files leaked, how sure that is, and groups them by where they were opened.
import ./gaps { Gaps }
import ./ignoring { Ignored }
import ./ledger { FileId, Lifetime, Number }
import ./replay { File, Replay, Strangers }
import ./sites { Folders, Site }
import ./traces { Trace }

// Why a leak isn't proven.
pub type Doubt =
  | not_seen_opened
  | still_open
  | holder_killed
  | trace_has_gaps
  | raced_fork
  | sent_away

pub type Verdict = proven | possible(Doubt)

pub data Leak { file: FileId, verdict: Verdict }

pub data Heading { is_proven: Bool, site: Site }

// Programs aren't expected to close their standard input, output and error.
fn is_standard(number: Number) -> Bool { number <= 2 }

// Returns none if the file didn't leak.
pub fn verdict(file: File, lifetime: Lifetime, gaps: Gaps) -> Verdict? {
  // A file whose last copy was closed isn't a leak, and one that was left behind always is.
  claim (result is not none) == match lifetime.end {
    some(end) => end.cause.how is :exited | :killed and end.number > 2
    none => lifetime.copies.any(place => place.number > 2)
  }

  // A proven leak was seen being opened, and its last holder was seen to exit without closing it.
  claim if result is some(:proven) {
    file.origin is :opened(_) and lifetime.end is some(end) and end.cause.how is :exited
  }

  // Nothing is proven if a close or a holder could be missing from the trace.
  claim if result is some(:proven) {
    not file.raced_fork
      and not file.sent_away
      and gaps.missed_closes.is_empty()
      and gaps.strangers.is_empty()
      and not gaps.skips_children
      and not gaps.may_skip_threads
  }

  claim if result is some(:proven) and gaps.is_in_order() {
    file.origin is :opened(opened)
      and lifetime.end is some(end)
      and every line in gaps.unreadable_lines { line < opened.line or line > end.cause.line }
  }

  // If no gap, raced fork or lost copy touches the file, the open and the exit are all it takes.
  claim if gaps == Gaps { unreadable_lines: gaps.unreadable_lines }
      and not file.raced_fork
      and not file.sent_away
      and file.origin is :opened(opened)
      and lifetime.end is some(end)
      and gaps.unreadable_lines.all(line => line < opened.line or line > end.cause.line) {
    (result is some(:proven)) == (end.cause.how is :exited and end.number > 2)
  }

  is_left_behind = match lifetime.end {
    some(end) => end.cause.how is :exited | :killed and not is_standard(end.number)
    none => lifetime.copies.any(place => not is_standard(place.number))
  }

  if not is_left_behind { return none }
  :opened(opened) = file.origin else return :possible(:not_seen_opened)
  end = lifetime.end else return :possible(:still_open)
  if end.cause.how is :killed { return :possible(:holder_killed) }
  if file.raced_fork { return :possible(:raced_fork) }
  if file.sent_away { return :possible(:sent_away) }
  if gaps.may_hide_closes() or gaps.has_unreadable_line(opened.line, end.cause.line) {
    return :possible(:trace_has_gaps)
  }

  :proven
}

fn verdict_on(replay: Replay, id: FileId) -> Verdict? {
  verdict(replay.files[id], replay.ledger.files[id], replay.gaps)
}

// Returns every leak, in the order that the files were opened.
pub fn find(replay: Replay) -> List<Leak> {
  claim every leak in result {
    leak.file < replay.files.size and verdict_on(replay, leak.file) == leak.verdict
  }

  claim every id in 0..replay.files.size {
    result.count(leak => leak.file == id) == if verdict_on(replay, id) is none { 0 } else { 1 }
  }

  var found = List<Leak>()
  for id in 0..replay.files.size {
    if verdict_on(replay, id) is some(reached) { found.push(Leak { file: id, verdict: reached }) }
  }

  found
}

// Returns the leaks that the report lists.
fn reported(replay: Replay, ignored: Ignored) -> List<Leak> {
  claim every leak in result {
    leak.file < replay.files.size
      and verdict_on(replay, leak.file) == leak.verdict
      and not replay.is_ignored(leak.file, ignored)
  }

  claim every id in 0..replay.files.size {
    result.count(leak => leak.file == id)
      == if verdict_on(replay, id) is none or replay.is_ignored(id, ignored) { 0 } else { 1 }
  }

  find(replay).filter(leak => not replay.is_ignored(leak.file, ignored))
}

pub fn count_ignored(replay: Replay, ignored: Ignored) -> Size {
  // Every leak that isn't reported is counted, and nothing else is.
  claim result + reported(replay, ignored).size == find(replay).size

  find(replay).count(leak => replay.is_ignored(leak.file, ignored))
}

pub fn by_site(replay: Replay, ignored: Ignored = Ignored()) -> Map<Heading, List<Leak>> {
  // No handle from before the trace is under a heading that says it's proven.
  claim every heading, group in result {
    every leak in group {
      if heading.is_proven { replay.files[leak.file].origin is :opened(_) }
    }
  }

  // A heading says how sure its leaks are, and which call and stack opened them.
  claim every heading, group in result {
    every leak in group {
      leak.file < replay.files.size
        and verdict_on(replay, leak.file) == leak.verdict
        and heading.is_proven == (leak.verdict is :proven)
    }
  }

  claim every heading, group in result {
    every leak in group { sites.is_origin(heading.site, replay.files[leak.file]) }
  }

  // No ignored file is listed.
  claim every _, group in result {
    every leak in group { not replay.is_ignored(leak.file, ignored) }
  }

  // Each other leak is under its own heading, and each heading has all of its leaks and no others.
  claim every leak in reported(replay, ignored) {
    result.has(heading_of(replay, crowding(replay, reported(replay, ignored)), leak))
  }

  claim every heading, group in result {
    group == reported(replay, ignored).filter(leak => {
      heading_of(replay, crowding(replay, reported(replay, ignored)), leak) == heading
    })
  }

  found = reported(replay, ignored)
  grouped(replay, crowding(replay, found), found)
}

fn grouped(replay: Replay, crowded: Crowding, found: [Leak]) -> Map<Heading, List<Leak>> {
  claim every leak in found { result.has(heading_of(replay, crowded, leak)) }
  claim every heading, group in result {
    group == found.filter(leak => heading_of(replay, crowded, leak) == heading)
  }

  claim every heading, group in result {
    every leak in group {
      found.has(leak)
        and heading.is_proven == (leak.verdict is :proven)
        and leak.file < replay.files.size
        and sites.is_origin(heading.site, replay.files[leak.file])
    }
  }

  found.group_by(leak => heading_of(replay, crowded, leak))
}

// What a reader can rely on, from the trace's events to the heading that says a leak is proven.
pub proof fn proven_leaks_are_shown_by_the_trace(
  trace: Trace,
  strangers_are: Strangers,
  ignored: Ignored,
) {
  require trace.is_in_order()
  claim if replay.run(trace, strangers_are) returns replayed {
    if by_site(replayed, ignored) returns groups {
      every heading, group in groups {
        every leak in group {
          not heading.is_proven or is_shown(trace, replayed, leak.file)
        }
      }
    }
  }
}

// The trace opens the file, has no unreadable line from there to the exit that ends it, and follows
// children and threads.
spec fn is_shown(trace: Trace, replayed: Replay, id: FileId) -> Bool {
  file = replayed.files.get(id) else return false
  :opened(opened) = file.origin else return false
  end = replayed.ledger.files[id].end else return false
  end.cause.how is :exited
    and not trace.skips_children
    and not trace.may_skip_threads
    and any event in trace.events { replay.opens(event, opened, file.name) }
    and every event in trace.events {
      event.action is not :aside(:unreadable)
        or not (opened.line <= event.span.first <= end.cause.line)
    }
}

// The crowded folders of each list of leaks.
data Crowding { proven: Folders, possible: Folders }

fn crowding(replay: Replay, found: [Leak]) -> Crowding {
  Crowding {
    proven: Folders(replay, found.filter(leak => leak.verdict is :proven).map(leak => leak.file)),
    possible: Folders(
      replay,
      found.filter(leak => leak.verdict is not :proven).map(leak => leak.file),
    ),
  }
}

fn heading_of(replay: Replay, crowded: Crowding, leak: Leak) -> Heading {
  if leak.verdict is :proven {
    Heading { is_proven: true, site: crowded.proven.site_of(replay, leak.file) }
  } else {
    Heading { is_proven: false, site: crowded.possible.site_of(replay, leak.file) }
  }
}
