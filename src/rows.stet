// Reads a logbook's rows into a Section, a piece at a time. It accepts only what logbook.parse
// does, and leaves it to that to say what's wrong with anything else.
import ./flights { Section, max_packed_landings }
import ./logbook { Columns }
import ./separators { Buffer, Offsets, buffer_size, max_piece_size, padding }
import ./spellings { Cell, Spellings }

pub data Refused {}

// What cells are known to mean: a pilot's number, a packed day, a count that packs, or 1 for a
// check.
data Known {
  pilots: Spellings<4> = Spellings.new<4>(),
  days: Spellings<2> = Spellings.new<2>(),
  landings: Spellings<1> = Spellings.new<1>(),
  checks: Spellings<1> = Spellings.new<1>(),
}

pub type Reader {
  columns: Columns,
  text: Box<Buffer> = Box.of([u8(0); buffer_size]),
  offsets: Box<Offsets> = Box.of([u16(0); max_piece_size + 2 * padding]),
  known: Known = Known {},
  numbers: Map<Text, u32> = Map(),
  high_bytes: List<u32> = [],  // how many bytes of each pilot's name aren't ASCII
  section: Section,
}

pub fn Reader.new(columns: Columns, expected_entries: Size) -> Reader {
  var reader = Reader { columns, section: Section.new(expected_entries) }
  reader.text.value[0] = '\n'
  reader
}

pub fn Reader.into_section(take self) -> Section { take @section }

// Where to put the next piece, which has to begin where a row does. A byte is kept for an LF.
pub fn Reader.room(self) -> edit [u8] { @text.value[1..max_piece_size - 1] }

// Reads the whole rows in the first `size` bytes of the room, and returns how many bytes they took.
pub fn Reader.read_piece(edit self, size: Size, is_last: Bool) -> Size {
  require 0 < size < max_piece_size - 1

  var end = 1 + (@text.value[..1 + size].find_last('\n') else 0)
  if is_last and end <= size {
    // The LF that the last row lacks mustn't excuse a CR.
    if @text.value[size] == '\r' { fail Refused {} }
    @text.value[size + 1] = '\n'
    end = size + 2
  }

  @text.value[end..end + padding].fill(0)
  found = separators.find(@text.value, end, edit @offsets.value) else fail Refused {}

  // The piece may end in the middle of a quoted cell, and then that row waits for the next piece.
  var count = found.separators
  while @text.value[@offsets.value[count]] != '\n' { count -= 1 }
  used = Int(@offsets.value[count])

  // Each line ended where its last cell should, so an LF that's left over ended a short one.
  (lines, high_bytes) = @read_lines(count)
  if lines != found.line_ends { fail Refused {} }

  // Names are known to be UTF-8, so the piece is too if they account for all that isn't ASCII.
  if high_bytes != found.high_bytes and @text.value[..=used].utf8() is none { fail Refused {} }
  min(used, size)
}

// Returns the number of lines, and how many bytes of their names aren't ASCII.
fn Reader.read_lines(edit self, count: Size) -> (Int, Int) {
  entries_before = @section.entry_count
  var at: Size = 0, blank_lines = 0, high_bytes = 0
  loop {
    (at, high_bytes) = read_known_rows(
      @text.value,
      @offsets.value[..=count],
      at,
      high_bytes,
      @columns,
      @known,
      @high_bytes,
      edit @section,
    )

    if at == count { break }
    if @is_blank_line(at) {
      blank_lines += 1
      at += 1
    } else {
      if at + @columns.count > count { fail Refused {} }
      pilot = @read_row(at)
      high_bytes += @high_bytes[pilot]
      at += @columns.count
    }
  }

  (@section.entry_count - entries_before + blank_lines, high_bytes)
}

// `row` has the separator before each cell, and then the one after the last.
inline fn cell_in(row: [u16], column: Size) -> Cell {
  Cell { start: u32(row[column]) + 1, end: row[column + 1] }
}

// Reads rows from separator `first` on, until one has a cell that isn't known. Returns where that
// row is, and the new count of bytes that aren't ASCII.
simd fn read_known_rows(
  text: Buffer,
  offsets: [u16],
  first: Size,
  high_bytes_before: Int,
  columns: Columns,
  known: Known,
  high_bytes_by_pilot: [u32],
  edit section: Section,
) -> (Size, Int) {
  var at = first, high_bytes = high_bytes_before
  while at + columns.count < offsets.size {
    row = offsets[at..at + columns.count + 1]
    if text[row[columns.count]] != '\n' { break }
    pilot = known.pilots.get(text, cell_in(row, columns.pilot)) else break
    day = known.days.get(text, cell_in(row, columns.date)) else break
    by_day = known.landings.get(text, cell_in(row, columns.day_landings)) else break
    by_night = known.landings.get(text, cell_in(row, columns.night_landings)) else break
    check = known.checks.get(text, cell_in(row, columns.check)) else break
    section.add_packed(pilot, u16(day), u8(by_day + 16 * by_night), check == 1)
    high_bytes += high_bytes_by_pilot[pilot]
    at += columns.count
  }

  (at, high_bytes)
}

fn Reader.is_blank_line(self, at: Size) -> Bool {
  line = @text.value[Int(@offsets.value[at]) + 1..=Int(@offsets.value[at + 1])]
  line == "\n" or line == "\r\n"
}

// Reads any row, and remembers its cells. Returns its pilot.
fn Reader.read_row(edit self, at: Size) -> u32 {
  row = @offsets.value[at..=at + @columns.count]
  text = @text.value
  if text[row[@columns.count]] != '\n' { fail Refused {} }

  name_cell = cell_in(row, @columns.pilot)
  pilot = @known.pilots.get(text, name_cell) else {
    name = contents(text, name_cell).utf8() else fail Refused {}
    number = if name.has('"') {
      number_of(name.replace(`""`, `"`), edit @numbers, edit @high_bytes, edit @section)
    } else {
      number_of(name, edit @numbers, edit @high_bytes, edit @section)
    }

    @known.pilots.put(text, name_cell, number)
    number
  }

  (date, by_day, by_night, check) = (
    cell_in(row, @columns.date),
    cell_in(row, @columns.day_landings),
    cell_in(row, @columns.night_landings),
    cell_in(row, @columns.check),
  )

  entry = logbook.parse_entry(
    contents(text, date),
    contents(text, by_day),
    contents(text, by_night),
    contents(text, check),
  ) catch _ {
    fail Refused {}
  }

  if flights.pack_day(entry.day) is some(day) { @known.days.put(text, date, day) }
  for (cell, landings) in [
    (by_day, entry.landings - entry.night_landings),
    (by_night, entry.night_landings),
  ] {
    if landings <= max_packed_landings { @known.landings.put(text, cell, landings) }
  }

  @known.checks.put(text, check, u32(entry.is_check))
  @section.add(pilot, entry)
  pilot
}

// Returns a cell without the quotes and spaces around it. A quote inside it is still doubled.
fn contents(text: Buffer, cell: Cell) -> [u8] {
  bytes = text[Int(cell.start)..Int(cell.end)].trim()
  if bytes.starts_with(`"`) { bytes[1..bytes.size - 1].trim() } else { bytes }
}

fn number_of(
  name: Str,
  edit numbers: Map<Text, u32>,
  edit high_bytes: List<u32>,
  edit section: Section,
) -> u32 {
  if numbers.get(name) is some(number) { return number }
  if not logbook.is_name(name) { fail Refused {} }

  number = section.add_pilot(name)
  numbers[name] = number
  high_bytes.push(u32(name.bytes.count(byte => byte >= 0x80)))
  number
}
