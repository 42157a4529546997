// Takes apart the text of one call, such as `dup2(3</etc/passwd>, 0) = 0`.
import ./ledger { Number }

pub type Outcome =
  | returned(Str)   // The value, with whatever strace printed after it.
  | failed(Str)     // The error's name, such as EBADF.
  | interrupted     // A signal cut the call short.
  | never_returned  // The result is `?`.
  | missing         // The text stops before the result.

pub data Call { name: Str, arguments: List<Str>, outcome: Outcome }

// A handle as strace prints it. With -y, it has a label that says what it stands for.
pub data PrintedHandle { number: Number, label: Str? }

pub const digits = ascii_set("0123456789")
const word_bytes = ascii_set_where(c => c is 'a'..='z' | 'A'..='Z' | '0'..='9' | '_')

// Returns the name of the call that `text` begins with. It's ??? if the thread was killed before
// strace could look.
pub fn call_name(text: Str) -> Str? {
  if text.starts_with("???(") { return text[..3] }
  end = text.bytes.skip(0, word_bytes)
  if end > 0 and text.get(end) == '(' { text[..end] } else { none }
}

pub fn parse_call(text: Str) -> Call? {
  name = try call_name(text)
  (arguments, rest) = split_items(text[name.size + 1..])
  Call { name, arguments, outcome: parse_outcome(rest) }
}

fn parse_outcome(text: Str) -> Outcome {
  answer = text.trim_start().strip_prefix("= ") else return :missing
  (value, rest) = answer.cut(' ')
  error = (rest else "").cut(' ').0
  if error == "EINTR" or error.starts_with("ERESTART") { return :interrupted }
  if value == "?" { return :never_returned }
  if value == "-1" {
    return if error.is_empty() { :missing } else { :failed(error) }
  }

  if value.get(0) is some(first) and first.is_digit() { :returned(answer) } else { :missing }
}

// Splits at the commas that aren't nested, up to the bracket that closes the list, and returns the
// items and the text after that bracket.
fn split_items(text: Str) -> (List<Str>, Str) {
  var items = List<Str>(), depth = 0, start = 0, at = 0
  while at < text.size {
    match text[at] {
      '"' => at = string_end(text, at)
      '<' if starts_label(text, at) => at = label_end(text, at)
      '(' | '[' | '{' => {
        depth += 1
        at += 1
      }
      ')' | ']' | '}' => {
        if depth == 0 { break }
        depth -= 1
        at += 1
      }
      ',' if depth == 0 => {
        items.push(text[start..at].trim())
        at += 1
        start = at
      }
      else => at += 1
    }
  }

  last = text[start..at].trim()
  if not last.is_empty() { items.push(last) }
  (items, if at < text.size { text[at + 1..] } else { "" })
}

// Returns the position after the string that opens at `start`, or the text's end if it's cut off.
fn string_end(text: Str, start: Size) -> Size {
  var at = start + 1
  while at < text.size {
    if text[at] == '"' { return at + 1 }
    at += if text[at] == '\\' { 2 } else { 1 }
  }

  text.size
}

// A label follows a number or AT_FDCWD directly. `1<<12` is a shift.
fn starts_label(text: Str, at: Size) -> Bool {
  at > 0 and word_bytes.has(text[at - 1]) and text.get(at + 1) != '<'
}

// A path has its own angle brackets escaped, but may be followed by a device, as in
// `</dev/null<char 1:3>>`. Other labels may hold arrows and strings, as in `<UNIX:[1->2,"a"]>`.
fn label_end(text: Str, start: Size) -> Size {
  is_path = text.get(start + 1) == '/'
  var depth = 0, at = start
  while at < text.size {
    if text[at] == '"' and not is_path {
      at = string_end(text, at)
      continue
    }

    if text[at] == '<' { depth += 1 }
    is_arrow = not is_path and text.get(at - 1) == '-'
    if text[at] == '>' and not is_arrow { depth -= 1 }
    at += 1
    if depth == 0 { break }
  }

  at
}

// Returns the items of `[a, b]` or `{a=1, b=2}`. Anything else, such as NULL, has none.
pub fn items(text: Str) -> List<Str> {
  if text.get(0) is some('[' | '{') { split_items(text[1..]).0 } else { [] }
}

// Returns the value of one field of `{a=1, b=2}`.
pub fn field(record: Str, name: Str) -> Str? { named(items(record), name) }

// Returns the value of the item that's written `name=value`.
pub fn named(list: [Str], name: Str) -> Str? {
  for item in list {
    if item.strip_prefix(name)?.strip_prefix("=") is some(value) { return value }
  }

  none
}

// Reads the number that `text` begins with, which is decimal unless it has 0x before it.
pub fn leading_number(text: Str) -> Int? {
  word = text[..text.bytes.skip(0, word_bytes)]
  if word.strip_prefix("0x") is some(hex) { hex.parse_digits(16) } else { word.parse_digits(10) }
}

pub fn handle(text: Str) -> PrintedHandle? {
  number = try Number.of(try leading_number(text))
  start = text.bytes.skip(0, word_bytes)
  if text.get(start) != '<' { return PrintedHandle { number, label: none } }
  PrintedHandle { number, label: text[start + 1..label_end(text, start)].strip_suffix(">") }
}

// Returns the text after the handle that `text` begins with.
pub fn after_handle(text: Str) -> Str {
  start = text.bytes.skip(0, word_bytes)
  if text.get(start) != '<' { return text[start..] }
  text[label_end(text, start)..].trim_prefix("(deleted)")
}

// Returns what's between a string's quotes, with strace's escapes left in.
pub fn unquoted(text: Str) -> Str? {
  if not text.starts_with("\"") { return none }
  text[1..string_end(text, 0)].strip_suffix("\"")
}

// Says whether `A|B|C` has this flag.
pub fn has_flag(flags: Str, flag: Str) -> Bool {
  flags.split('|').any(each_flag => each_flag == flag)
}
