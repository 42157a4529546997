// The tables of numbered handles, and the lifetime of each file behind them. Only this module can
// change either, so its claims hold whatever a trace says.

// The kernel keeps a handle's number in a C int.
pub type Number = Int where 0 <= it <= 0x7fff_ffff

pub type FileId = Size
pub type TableId = Size
pub type ProcessId = Size

// One handle, in one table.
pub data Place { table: TableId, number: Number }

// What a handle stands for.
pub data Slot { file: FileId, closes_on_exec: Bool }

// The ways to lose a handle. With `unseen`, the trace shows that it's gone, but not when it went.
pub type How = closed | replaced | exec | exited | killed | unseen

pub data Cause {
  how: How,
  line: Size,
  process: ProcessId,
  is_on_return: Bool = false,  // It came as the line's call returned, and not as that began.
}

// How a file lost its last copy, and the number that this copy had.
pub data End { cause: Cause, number: Number }

pub data Lifetime { copies: Set<Place>, end: End? }

pub type Ledger {
  pub readonly tables: List<Map<Number, Slot>> = [],
  pub readonly files: List<Lifetime> = [],
  changes: List<Place>? = none,  // These are only kept if someone has asked for them.
}
  // A file's copies are exactly the handles that stand for it, in every table.
  claim every place: Place {
    if slot_in(@tables, place) is some(slot) {
      slot.file < @files.size and @files[slot.file].copies.has(place)
    }
  }
  claim every id in 0..@files.size {
    every place: Place {
      if @files[id].copies.has(place) { slot_in(@tables, place)?.file == id }
    }
  }

  // A file is open for exactly as long as it has a copy.
  claim every file in @files { (file.end is none) == (file.copies.size > 0) }

  // Once a file has ended, nothing reopens it or changes how it ended.
  claim every method {
    @files.size >= old @files.size and every id in 0..(old @files.size) {
      if (old @files)[id].end is some(end) { @files[id].end == end }
    }
  }

pub spec fn slot_in(tables: [Map<Number, Slot>], place: Place) -> Slot? {
  if place.table < tables.size { tables[place.table].get(place.number) } else { none }
}

// Says that no handle differs, except perhaps the one at `changed`.
spec fn same_but(before: Ledger, after: Ledger, changed: Place) -> Bool {
  after.tables.size == before.tables.size and every place: Place {
    place == changed or slot_in(after.tables, place) == slot_in(before.tables, place)
  }
}

// Says how the files that ended between two states did so: with this cause, when all their copies
// were in this table, and at the highest of those numbers.
spec fn ended_by(before: Ledger, after: Ledger, table: TableId, cause: Cause) -> Bool {
  after.files.size >= before.files.size and every id in 0..before.files.size {
    if before.files[id].end is none and after.files[id].end is some(end) {
      end.cause == cause
        and before.files[id].copies.has(Place { table, number: end.number })
        and every place: Place {
          if before.files[id].copies.has(place) {
            place.table == table and place.number <= end.number
          }
        }
    }
  }
}

pub fn Ledger.new(keeps_changes: Bool = false) -> Ledger {
  Ledger { changes: if keeps_changes { some(List<Place>()) } else { none } }
}

// Returns the places that have been emptied or filled since the last call, other than by copying a
// whole table.
pub fn Ledger.take_changes(edit self) -> List<Place> {
  edit changes = @changes else return []
  replace(edit changes, [])
}

pub fn Ledger.slot(self, place: Place) -> Slot? {
  require place.table < @tables.size
  claim result == slot_in(@tables, place)

  @tables[place.table].get(place.number)
}

pub fn Ledger.add_table(edit self) -> TableId {
  claim result == old @tables.size and @tables.size == result + 1
  claim every place: Place { slot_in(@tables, place) == slot_in(old @tables, place) }

  @tables.push(Map())
  @tables.size - 1
}

// Empties `place`. If that was its file's last copy, the file ends with this cause.
pub fn Ledger.release(edit self, place: Place, cause: Cause) {
  require place.table < @tables.size
  claim slot_in(@tables, place) is none and same_but(old self, self, place)
  claim ended_by(old self, self, place.table, cause)
  claim @files.size == old @files.size
  claim every id in 0..@files.size {
    if (old @files)[id].end is none and @files[id].end is some(end) {
      end == End { cause, number: place.number } and slot_in(old @tables, place)?.file == id
    }
  }

  // A place is always released before it's filled, so this notes both.
  if edit @changes is some(changes) { changes.push(place) }
  slot = @tables[place.table].swap_remove(place.number) else return
  edit file = @files[slot.file]
  _ = file.copies.swap_remove(place)
  if file.copies.is_empty() {
    file = Lifetime { copies: Set(), end: End { cause, number: place.number } }
  }
}

// Starts a lifetime. Whatever `place` stood for before is released, with the cause `displaced`.
pub fn Ledger.open(edit self, place: Place, closes_on_exec: Bool, displaced: Cause) -> FileId {
  require place.table < @tables.size

  // The file is a new one, and no other handle stands for it.
  claim result == old @files.size and @files.size == result + 1
  claim every other: Place {
    (slot_in(@tables, other)?.file == result) == (other == place)
  }

  claim slot_in(@tables, place) == Slot { file: result, closes_on_exec }
  claim same_but(old self, self, place)
  claim ended_by(old self, self, place.table, displaced)

  @release(place, displaced)
  file = @files.size
  var copies = Set<Place>()
  copies.add(place)
  @files.push(Lifetime { copies, end: none })
  @tables[place.table][place.number] = Slot { file, closes_on_exec }
  file
}

// Makes `to` another handle for the file at `from`.
pub fn Ledger.duplicate(edit self, from: Place, to: Place, closes_on_exec: Bool, displaced: Cause) {
  require from != to and from.table < @tables.size and to.table < @tables.size
  require @tables[from.table].has(from.number)
  claim slot_in(old @tables, from) is some(source)
    and slot_in(@tables, to) == Slot { file: source.file, closes_on_exec }
  claim same_but(old self, self, to) and @files.size == old @files.size
  claim ended_by(old self, self, to.table, displaced)

  @release(to, displaced)
  file = @tables[from.table][from.number].file
  @files[file].copies.add(to)
  @tables[to.table][to.number] = Slot { file, closes_on_exec }
}

// Sets or clears a handle's close-on-exec mark. Its other copies keep theirs.
pub fn Ledger.mark(edit self, place: Place, closes_on_exec: Bool) {
  require place.table < @tables.size
  claim same_but(old self, self, place) and identical(@files, old @files)
  claim match slot_in(old @tables, place) {
    some(slot) => slot_in(@tables, place) == Slot { file: slot.file, closes_on_exec }
    none => slot_in(@tables, place) is none
  }

  if edit @tables[place.table].get(place.number) is some(slot) {
    slot.closes_on_exec = closes_on_exec
  }
}

// Makes the table of a child.
pub fn Ledger.copy_table(edit self, parent: TableId) -> TableId {
  require parent < @tables.size
  claim result == old @tables.size and @tables.size == result + 1
  claim @files.size == old @files.size

  // The child has exactly its parent's handles, and nobody else's change.
  claim every place: Place {
    source = if place.table == result {
      Place { table: parent, number: place.number }
    } else {
      place
    }

    slot_in(@tables, place) == slot_in(old @tables, source)
  }

  child = @add_table()
  numbers = @tables[parent].keys()
  for at, number in numbers {
    invariant @tables.size == child + 1 and @files.size == old @files.size
    invariant every place: Place {
      is_copied = place.table == child and numbers[..at].has(place.number)
      source = if is_copied { Place { table: parent, number: place.number } } else { place }
      slot_in(@tables, place) == slot_in(old @tables, source)
    }

    slot = @tables[parent][number]
    @files[slot.file].copies.add(Place { table: child, number })
    @tables[child][number] = slot
  }

  child
}

// Releases these handles of one table. The highest number goes last, so a file that was held both
// as a standard stream and as a stray copy ends with the stray one.
fn Ledger.release_each(edit self, table: TableId, numbers: [Number], cause: Cause) {
  require table < @tables.size
  claim ended_by(old self, self, table, cause)
  claim @tables.size == old @tables.size and @files.size == old @files.size
  claim every place: Place {
    is_named = place.table == table and numbers.has(place.number)
    slot_in(@tables, place) == if is_named { none } else { slot_in(old @tables, place) }
  }

  rising = numbers.sorted()
  for at, number in rising {
    invariant every place: Place {
      is_done = place.table == table and rising[..at].has(place.number)
      slot_in(@tables, place) == if is_done { none } else { slot_in(old @tables, place) }
    }

    @release(Place { table, number }, cause)
  }
}

// A new program starts: its table loses the handles that are marked close-on-exec, and no others.
pub fn Ledger.exec(edit self, table: TableId, cause: Cause) {
  require table < @tables.size
  claim ended_by(old self, self, table, cause)
  claim @tables.size == old @tables.size and @files.size == old @files.size
  claim every place: Place {
    before = slot_in(old @tables, place)
    is_marked = place.table == table and before is some(slot) and slot.closes_on_exec
    slot_in(@tables, place) == if is_marked { none } else { before }
  }

  marked = @tables[table].keys().filter(number => @tables[table][number].closes_on_exec)
  @release_each(table, marked, cause)
}

// The table's last user is gone.
pub fn Ledger.empty_table(edit self, table: TableId, cause: Cause) {
  require table < @tables.size
  claim ended_by(old self, self, table, cause)
  claim @tables.size == old @tables.size and @files.size == old @files.size
  claim every place: Place {
    slot_in(@tables, place) == if place.table == table { none } else { slot_in(old @tables, place) }
  }

  @release_each(table, @tables[table].keys(), cause)
  @tables[table] = Map()  // This frees the memory, which a trace of many processes needs.
}

test "a file ends with its last copy, and its number then starts a new one" {
  var ledger = Ledger.new()
  table = ledger.add_table()
  three = Place { table, number: 3 }
  four = Place { table, number: 4 }
  first = ledger.open(three, false, Cause { how: :unseen, line: 1, process: 0 })
  ledger.duplicate(three, four, false, Cause { how: :replaced, line: 2, process: 0 })
  ledger.release(three, Cause { how: :closed, line: 3, process: 0 })
  second = ledger.open(three, false, Cause { how: :unseen, line: 4, process: 0 })
  expect first != second and ledger.files[first].end is none

  cause = Cause { how: :replaced, line: 5, process: 0 }
  ledger.duplicate(three, four, true, cause)
  expect ledger.files[first].end == End { cause, number: 4 }
  expect ledger.slot(four) == Slot { file: second, closes_on_exec: true }
}

test "a child keeps a file open after its parent is gone, until it starts a program" {
  var ledger = Ledger.new()
  parent = ledger.add_table()
  gap = Cause { how: :unseen, line: 1, process: 0 }
  marked = ledger.open(Place { table: parent, number: 3 }, true, gap)
  plain = ledger.open(Place { table: parent, number: 4 }, false, gap)
  child = ledger.copy_table(parent)
  ledger.empty_table(parent, Cause { how: :exited, line: 2, process: 0 })
  expect ledger.files.all(file => file.end is none)

  cause = Cause { how: :exec, line: 3, process: 1 }
  ledger.exec(child, cause)
  expect ledger.files[marked].end == End { cause, number: 3 }
  expect ledger.files[plain].copies.keys() == [Place { table: child, number: 4 }]
}

test "a file that loses several copies at once ends with the highest" {
  var ledger = Ledger.new()
  table = ledger.add_table()
  gap = Cause { how: :unseen, line: 1, process: 0 }
  file = ledger.open(Place { table, number: 9 }, true, gap)
  ledger.duplicate(Place { table, number: 9 }, Place { table, number: 1 }, true, gap)

  cause = Cause { how: each(How.exec, :exited), line: 2, process: 0 }
  if cause.how is :exec { ledger.exec(table, cause) } else { ledger.empty_table(table, cause) }
  expect ledger.files[file].end == End { cause, number: 9 }
}
