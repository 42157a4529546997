// Prints the table of files: when each was open, and who held it last.
import ./ledger { FileId }
import ./replay { Replay }
import ./words

const headings: List<Text> = [
  "FILE", "OPENED", "BY", "ENDED", "LAST HOLDER", "HANDLE", "HOW", "NAME",
]

// The rows are worked out twice and not kept, since a trace may open millions of files.
pub fn print<E>(replay: Replay, say: fn(Str) fails E) {
  var widths = headings.map(heading => heading.size)
  for id in 0..replay.files.size {
    for row in rows(replay, id) {
      for column, cell in row { widths[column] = max(widths[column], cell.char_count()) }
    }
  }

  say(aligned(headings, widths))
  for id in 0..replay.files.size {
    for row in rows(replay, id) { say(aligned(row, widths)) }
  }
}

fn aligned(row: [Text], widths: [Int]) -> Text {
  var line = ""
  for column, cell in row {
    line.add(if column + 1 < row.size { cell.pad_end(widths[column] + 2) } else { copy cell })
  }

  line
}

// A file that's still open has a further row for each handle after its first.
fn rows(replay: Replay, id: FileId) -> List<List<Text>> {
  file = replay.files[id]
  start: List<Text> = match file.origin {
    :opened(opened) => [
      "#{id + 1}",
      "{opened.line}",
      words.process(replay, opened.process, opened.line),
    ]
    :before_trace => ["#{id + 1}", "before", "-"]
    :received => ["#{id + 1}", "received", "-"]
    :unseen => ["#{id + 1}", "not seen", "-"]
  }

  if replay.ledger.files[id].end is some(end) {
    holder = words.process(replay, end.cause.process, end.cause.line)
    return [
      start + ["{end.cause.line}", holder, "{end.number}", words.ending(end.cause.how), file.name],
    ]
  }

  var found = List<List<Text>>()
  for holder in replay.holders(id) {
    name = words.process(replay, holder.process, replay.past_the_end)
    found.push(
      if found.is_empty() {
        start + ["-", name, "{holder.number}", "still open", file.name]
      } else {
        ["", "", "", "", name, "{holder.number}", "still open"]
      }
    )
  }

  found
}
