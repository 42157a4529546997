// Prints the table of files: when each was open, and who held it last.
import ./ignoring { Ignored }
import ./ledger { FileId }
import ./replay { Replay }
import ./stamps { Point, Stamps }
import ./words

data Row {
  file: Text = "",
  opened: Text = "",
  opener: Text = "",
  ended: Text = "",
  seconds: Text = "",
  holder: Text,
  handle: Text,
  how: Text,
  name: Text = "",
}

const headings = Row {
  file: "FILE",
  opened: "OPENED",
  opener: "BY",
  ended: "ENDED",
  seconds: "SECONDS",
  holder: "LAST HOLDER",
  handle: "HANDLE",
  how: "HOW",
  name: "NAME",
}

// Returns the cells before the name, which comes last and needs no padding.
fn Row.cells(self, has_times: Bool) -> List<Str> {
  var cells: List<Str> = [@file, @opened, @opener, @ended]
  if has_times { cells.push(@seconds) }
  cells + [@holder[..], @handle[..], @how[..]]
}

// The rows are worked out twice and not kept, since a trace may open millions of files.
pub fn print<E>(replay: Replay, stamps: Stamps, ignored: Ignored, say: fn(Str) fails E) {
  has_times = not stamps.is_empty()
  var widths = headings.cells(has_times).map(heading => heading.size)
  for id in 0..replay.files.size {
    if replay.is_ignored(id, ignored) { continue }
    for row in rows(replay, stamps, id) {
      for column, cell in row.cells(has_times) {
        widths[column] = max(widths[column], cell.char_count())
      }
    }
  }

  say(headings.aligned(has_times, widths).trim_end())
  for id in 0..replay.files.size {
    if replay.is_ignored(id, ignored) { continue }
    for row in rows(replay, stamps, id) { say(row.aligned(has_times, widths).trim_end()) }
  }
}

fn Row.aligned(self, has_times: Bool, widths: [Int]) -> Text {
  var line = ""
  for column, cell in @cells(has_times) { line.add(cell.pad_end(widths[column] + 2)) }
  line + @name
}

// A file that's still open has a further row for each handle after its first.
fn rows(replay: Replay, stamps: Stamps, id: FileId) -> List<Row> {
  end = replay.ledger.files[id].end
  last_line = end?.cause.line else replay.past_the_end
  var found: List<Row> = match end {
    some(last) => [
      Row {
        holder: words.process(replay, last.cause.process, last_line),
        handle: "{last.number}",
        how: words.ending(last.cause.how),
      },
    ]
    none => replay.holders(id).map(holder => Row {
      holder: words.process(replay, holder.process, last_line),
      handle: "{holder.number}",
      how: "still open",
    })
  }

  file = replay.files[id]
  edit first = found.first() else panic("an open file has a holder")
  first.file = "#{words.file_number(id)}"
  first.name = file.name
  first.ended = if end is none { "-" } else { "{last_line}" }
  first.opener = "-"
  first.seconds = "-"
  match file.origin {
    :opened(opened) => {
      first.opened = "{opened.line}"
      first.opener = words.process(replay, opened.process, opened.line)
      until: Point = if end?.cause.is_on_return == true {
        :end(last_line)
      } else {
        :start(last_line)
      }

      first.seconds = stamps.between(:end(opened.line), until) else "-"
    }
    :before_trace => first.opened = "before"
    :received => first.opened = "received"
    :unseen => first.opened = "not seen"
  }

  found
}
