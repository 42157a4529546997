// Prints one group of leaks or of handles, under the place where its files were opened.
import ./ledger { FileId }
import ./replay { Replay }
import ./sites { Site }

const examples_in_brief = 3

// Each of `files` has a row, which `row` gives by its position.
pub fn print_group<E>(
  replay: Replay,
  site: Site,
  files: [FileId],
  noun: Str,
  is_brief: Bool,
  row: fn(Size) -> Text,
  say: fn(Str) fails E,
) {
  say("{files.size.with_noun(noun)} {where_opened(replay, site, files)}")
  if site is :call(caller) {
    for frame in caller.stack { say("    at {frame}") }
  }

  shown = if is_brief { min(files.size, examples_in_brief) } else { files.size }
  for at in 0..shown { say("  {row(at)}") }
  if shown < files.size { say("  and {files.size - shown} more") }
}

fn where_opened(replay: Replay, site: Site, files: [FileId]) -> Text {
  match site {
    :before_trace => "opened before the trace began"
    :received => "received from another process"
    :unseen => "opened by a call that isn't in the trace"
    :call(caller) => {
      opener = if caller.program is some(program) { "in {program} " } else { "" }
      first = replay.files[files[0]].name
      is_one_name = files.all(id => replay.files[id].name == first)
      name = if is_one_name { copy first } else { copy caller.pattern }
      "opened {opener}by {caller.call}{if name.is_empty() or name == caller.call { "" } else { ": {name}" }}"
    }
  }
}
