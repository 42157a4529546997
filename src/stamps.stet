// Reads the times that -t, -tt, -ttt and -r put on each line.

// The longest stamp is in seconds since 1970, and this allows for 30,000 years of those.
const max_seconds = 1_000_000_000_000
const second = 1_000_000
const day = 24 * 60 * 60 * second

// Stamps with fewer seconds than this, and no colons, come from -r and count from the line before.
const first_unix_time = 1_000_000_000 * second

pub type Stamps { micros: List<Int?> = [], latest: Int = 0 }

pub fn Stamps.new() -> Stamps { Stamps {} }

// Lines have to come in order. Those with no stamp take no room until one that has a stamp.
pub fn Stamps.add(edit self, line: Size, stamp: Str) {
  read = parse(stamp) else return
  if stamp.has(':') {
    if read > day { return }

    // A time of day that has gone back by half a day has passed midnight.
    on_same_day = @latest - @latest % day + read
    @latest = if on_same_day < @latest - day / 2 { on_same_day + day } else { on_same_day }
  } else if read < first_unix_time {
    if @latest + read > max_seconds * second { return }
    @latest += read
  } else {
    @latest = read
  }

  @micros.grow_to(line, none)
  @micros.push(@latest)
}

pub fn Stamps.is_empty(self) -> Bool { @micros.is_empty() }

// Returns the time between two lines in seconds. A line past the last stamp counts as that one.
pub fn Stamps.between(self, from: Size, to: Size) -> Text? {
  start = try try @micros.get(from)
  end = if to < @micros.size { try @micros[to] } else { @latest }
  if end < start { return none }
  "{(end - start) / second}.{((end - start) % second).zero_pad(6)}"
}

fn parse(stamp: Str) -> Int? {
  (whole, fraction) = stamp.cut('.')
  var seconds = 0
  for part in whole.split(':') {
    seconds = seconds * 60 + try part.parse_digits_max(10, max_seconds)
    if seconds > max_seconds { return none }
  }

  seconds * second + try (fraction else "").first_bytes(6).pad_end(6, '0').parse_digits(10)
}
