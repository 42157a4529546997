// The signs that a trace doesn't tell the whole story.
import ./lines { Pid }

pub data Gaps {
  unreadable_lines: List<Size> = [],
  missed_closes: List<Size> = [],  // On these lines, a handle turned out to be closed already.
  strangers: List<Pid> = [],  // These ids appear, after the first, with no fork to explain them.
  skips_children: Bool = false,
  may_skip_threads: Bool = false,  // strace may have attached to just one of several.
}

// Says whether any close, anywhere, may be missing from the trace.
pub fn Gaps.may_hide_closes(self) -> Bool {
  @skips_children or @may_skip_threads or not @missed_closes.is_empty() or not @strangers.is_empty()
}

// The lines have to be in order for `has_unreadable_line` to search them.
pub spec fn Gaps.is_in_order(self) -> Bool {
  every i in 0..@unreadable_lines.size {
    every j in i..@unreadable_lines.size { @unreadable_lines[i] <= @unreadable_lines[j] }
  }
}

pub fn Gaps.has_unreadable_line(self, from: Size, to: Size) -> Bool {
  claim if @is_in_order() { result == @unreadable_lines.any(line => from <= line <= to) }

  next = @unreadable_lines.partition_point(line => line < from)
  @unreadable_lines.get(next) is some(line) and line <= to
}

pub fn Gaps.warnings(self) -> List<Text> {
  var found = List<Text>()
  if not @unreadable_lines.is_empty() {
    found.push(
      "Couldn't read {listed("line", @unreadable_lines)}."
        + " Use strace -o to keep the program's own output out of the trace,"
        + " and leave out -X and any -s below 2."
    )
  }

  if not @missed_closes.is_empty() {
    found.push(
      "A handle had been closed by a call that isn't in the trace, at {listed("line", @missed_closes)}."
        + " Trace at least %desc,%network,%process,close_range,unshare,restart_syscall."
    )
  }

  if not @strangers.is_empty() {
    found.push(
      "No fork explains {listed("id", @strangers)}."
        + " If strace attached to one process with several threads, use --threads."
    )
  }

  if @skips_children {
    found.push("Children and threads weren't traced. Use strace -f.")
  } else if @may_skip_threads {
    found.push("The process may have threads that weren't traced. Use strace -f -o FILE.")
  }

  found
}

const most_listed = 5

pub fn listed(noun: Str, numbers: [Int]) -> Text {
  shown = numbers.first_items(most_listed).map(number => "{number}").join(", ")
  rest = if numbers.size > most_listed { " and {numbers.size - most_listed} more" } else { "" }
  "{noun}{if numbers.size == 1 { "" } else { "s" }} {shown}{rest}"
}

expect listed("line", [4]) == "line 4"
expect listed("line", [1, 2, 3, 4, 5, 6, 7]) == "lines 1, 2, 3, 4, 5 and 2 more"

test "an unreadable line is found exactly where there is one" (lines: List<u8>, from: u8, to: u8) {
  gaps = Gaps { unreadable_lines: lines.sorted().map(line => Size(line)) }
  expect gaps.has_unreadable_line(from, to) == lines.any(line => from <= line <= to)
}
