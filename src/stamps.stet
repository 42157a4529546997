// Reads the times that -t, -tt, -ttt and -r put on each line, and the lengths that -T adds.
import ./lines { Line }

// The longest stamp is in seconds since 1970, and this allows for 30,000 years of those.
const max_seconds = 1_000_000_000_000
const second = 1_000_000
const day = 24 * 60 * 60 * second

// Stamps with fewer seconds than this, and no colons, come from -r and count from the line before.
const first_unix_time = 1_000_000_000 * second

// A line is stamped as its call begins, so one that holds a whole call stands for two times.
pub type Point = start(line: Size) | end(line: Size)

pub type Stamps {
  micros: List<Int?> = [],
  returns: List<Int?> = [],  // When each call on one line returned, if -T says.
  latest: Int = 0,           // When the latest line with a stamp ended.
}

pub fn Stamps.new() -> Stamps { Stamps {} }

// Lines have to come in order. `began` is the line of its thread's unfinished call, if it has one.
pub fn Stamps.add_line(edit self, at: Size, line: Line, began: Size?) {
  if line.stamp.is_empty() or line.body is :unreadable { return }
  @add(at, line.stamp)
  if line.body is :call(text) and lines.length_of(text) is some(length) {
    @add_length(at, length)
  } else if line.body is :resumed(_, rest)
      and line.stamp.has(':')
      and lines.length_of(rest) is some(length)
      and began is some(first) {
    @count_days(first, at, length)
  }
}

// Lines with no stamp take no room until one that has a stamp.
fn Stamps.add(edit self, line: Size, stamp: Str) {
  read = parse(stamp) else return
  if stamp.has(':') {
    if read > day { return }

    // A time of day that has gone back by half a day has passed midnight.
    on_same_day = @latest - @latest % day + read
    @latest = if on_same_day < @latest - day / 2 { on_same_day + day } else { on_same_day }
  } else if read < first_unix_time {
    before = @stamp_at(@micros.size - 1) else 0
    if before + read > max_seconds * second { return }
    @latest = before + read
  } else {
    @latest = read
  }

  @micros.grow_to(line, none)
  @micros.push(@latest)
}

// Takes the length of a call that's all on the line that was just added.
fn Stamps.add_length(edit self, line: Size, length: Str) {
  @latest = @after(line, length) else return
  @returns.grow_to(line, none)
  @returns.push(@latest)
}

// Takes the length of a call whose second part was just added. Its time of day can't show how many
// days the call took.
fn Stamps.count_days(edit self, first: Size, last: Size, length: Str) {
  returned = @after(first, length) else return
  stamp = @stamp_at(last) else return
  @latest = stamp + max(returned - stamp + day / 2, 0) / day * day
  @micros[last] = @latest
}

fn Stamps.after(self, line: Size, length: Str) -> Int? {
  time = try @stamp_at(line) + try parse(length)
  if time > max_seconds * second { none } else { time }
}

fn Stamps.stamp_at(self, line: Int) -> Int? { try @micros.get(line) }

pub fn Stamps.is_empty(self) -> Bool { @micros.is_empty() }

// Returns the time between two points in seconds.
pub fn Stamps.between(self, from: Point, to: Point) -> Text? {
  if from.line() >= @micros.size { return none }
  elapsed = try @time_of(to) - try @time_of(from)
  if elapsed < 0 { return none }
  "{elapsed / second}.{(elapsed % second).zero_pad(6)}"
}

// Returns the best that's known of when a call on this line was cut short. Whatever did that is
// printed soon after.
pub fn Stamps.cut_short_at(self, line: Size) -> Point {
  if @returns.get(line) is some(some(_)) { return :end(line) }
  for next in line + 1..@micros.size {
    if @micros[next] is not none { return :start(next) }
  }

  :end(line)
}

fn Point.line(self) -> Size {
  match self {
    :start(line) | :end(line) => line
  }
}

// A line past the last stamp counts as the end of that one.
fn Stamps.time_of(self, point: Point) -> Int? {
  if point.line() >= @micros.size { return @latest }
  if point is :end(line) and @returns.get(line) is some(some(time)) { return time }
  @micros[point.line()]
}

fn parse(stamp: Str) -> Int? {
  (whole, fraction) = stamp.cut('.')
  var seconds = 0
  for part in whole.split(':') {
    seconds = seconds * 60 + try part.parse_digits_max(10, max_seconds)
    if seconds > max_seconds { return none }
  }

  seconds * second + try (fraction else "").first_bytes(6).pad_end(6, '0').parse_digits(10)
}
