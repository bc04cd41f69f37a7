// Reads a logbook's rows into a Section, a piece at a time. It accepts only what logbook.parse
// does, and leaves it to that to say what's wrong with anything else.
import ./fields { Field, Refused, contents }
import ./flights { Code, Section }
import ./logbook { Columns }
import ./separators { Buffer, Offsets, buffer_size, max_piece_size, padding, start }
import ./spellings { Cells, Spellings }

pub type Reader {
  columns: Columns,
  text: Box<Buffer> = Box.of([u8(0); buffer_size]),
  offsets: Box<Offsets> = Box.of([u16(0); max_piece_size + 2 * padding]),
  names: Spellings<4> = Spellings.new<4>(),
  fields: List<Field>,
  numbers: Map<Text, u32> = Map(),  // by each pilot's name, and by their other spellings
  high_bytes: List<Size> = [],      // for each pilot, the fewest non-ASCII bytes in any of those
  pilots: List<u32> = [],           // for each of the rows at hand
  codes: List<Code> = [],
  section: Section = Section.new(),
  expected_size: Size?,  // the bytes that it will be given, until it has made room for their rows
}

pub fn Reader.new(columns: Columns, expected_size: Size) -> Reader {
  var reader = Reader { columns, fields: fields.fields_of(columns), expected_size }
  reader.text.value[start - 1] = '\n'
  reader.offsets.value[0] = start - 1
  reader
}

// Gets ready for another logbook's rows. The spellings that it has learned are kept if they can be.
pub fn Reader.use_columns(edit self, columns: Columns) {
  if columns == @columns { return }
  @columns = columns
  @fields = fields.fields_of(columns)
}

pub fn Reader.entry_count(self) -> Size { @section.entry_count }

pub fn Reader.into_section(take self) -> Section { take @section }

// Where to put the next piece, which has to begin where a row does. A byte is kept for an LF.
pub fn Reader.room(self) -> edit [u8] { @text.value[start..max_piece_size - 1] }

// Reads the whole rows in the first `size` bytes of the room, and returns how many bytes they took.
pub fn Reader.read_piece(edit self, size: Size, is_last: Bool) -> Size {
  require 0 < size < max_piece_size - start

  lines_end = @end_last_line(start + size, is_last)
  piece = @find_cells(lines_end)

  // Each line ended where its last cell should, so an LF that's left over ended a short one.
  earlier = @section.entry_count
  (lines, high_bytes) = @read_lines(piece.cell_count, piece.found.line_ends)
  if lines != piece.found.line_ends { fail Refused {} }
  if @joins_flights(piece, @section.entry_count - earlier) { fail Refused {} }
  if not @is_utf8(piece, high_bytes) { fail Refused {} }

  used = min(piece.rows_end - start, size)
  @reserve_room(used)
  used
}

// Pads the text after its last whole line, and returns where that ends. A logbook's last line is
// given an LF if it has none.
fn Reader.end_last_line(edit self, filled: Size, is_last: Bool) -> Size {
  var end = 1 + (@text.value[..filled].find_last('\n') else start - 1)
  if is_last and end < filled {
    // The LF that the last row lacks mustn't excuse a CR.
    if @text.value[filled - 1] == '\r' { fail Refused {} }
    @text.value[filled] = '\n'
    end = filled + 1
  }

  @text.value[end..end + padding].fill(0)
  end
}

// What was found in a piece's lines, how many cells its whole rows have, and where those end.
data Piece { found: separators.Found, cell_count: Size, rows_end: Size }

fn Reader.find_cells(edit self, lines_end: Size) -> Piece {
  found = separators.find(@text.value, lines_end, edit @offsets.value) else fail Refused {}

  // The piece may end in the middle of a quoted cell, and then that row waits for the next piece.
  var cell_count = found.separators
  while @text.value[@offsets.value[cell_count]] != '\n' { cell_count -= 1 }
  Piece { found, cell_count, rows_end: Int(@offsets.value[cell_count]) + 1 }
}

fn Reader.joins_flights(self, piece: Piece, flight_count: Int) -> Bool {
  // Every flight has a date, and a row that joins flights has a second one and a quoted LF.
  piece.found.has_quoted_lf
    and count_dates(@text.value, piece.rows_end) > flight_count
    and has_joined_row(@text.value, @offsets.value[..=piece.cell_count], @columns)
}

fn Reader.is_utf8(self, piece: Piece, high_bytes_in_names: Int) -> Bool {
  // Names are known to be UTF-8, so the piece is too if they account for all that isn't ASCII.
  high_bytes_in_names == piece.found.high_bytes
    or @text.value[start..piece.rows_end].utf8() is not none
}

// Makes room for all of the section's flights, going by the bytes that its first rows took.
fn Reader.reserve_room(edit self, used: Int) {
  // Too little room costs a copy, and too much is rounded up to huge pages.
  if used > 0 and @expected_size.take() is some(expected) {
    @section.reserve(@section.entry_count * (expected / used) * 9 / 8)
  }
}

// Returns the number of lines, and a lower bound on how many bytes of their names aren't ASCII.
fn Reader.read_lines(edit self, count: Size, line_ends: Size) -> (Int, Int) {
  // A blank line may have as many cells as a row, and then it's only noticed for lacking a name.
  if count > 0
      and are_all_rows(@text.value, @offsets.value[..=count], @columns.count, line_ends)
      and @read_rows(0, line_ends) is some(high_bytes) {
    return (line_ends, high_bytes)
  }

  var at: Size = 0, lines = 0, high_bytes = 0
  while at < count {
    rows = count_rows(@text.value, @offsets.value[at..=count], @columns)
    if rows > 0 {
      high_bytes += @read_rows(at, rows) else fail Refused {}
      lines += rows
      at += rows * @columns.count
    } else {
      at += count_blank_cells(@text.value, @offsets.value[at..=count]) else fail Refused {}
      lines += 1
    }
  }

  (lines, high_bytes)
}

// Counts each `-??-` that begins before `end`, so it may find too many but misses none.
simd fn count_dates(text: Buffer, end: Size) -> Int {
  require end <= max_piece_size

  var count = u16(0)
  for at in start..end { count += u16((text[at] == '-') & (text[at + 3] == '-')) }
  count
}

fn has_joined_row(text: Buffer, offsets: [u16], columns: Columns) -> Bool {
  var from = offsets[0] + 1
  for end in offsets[1..] {
    if text[end] != '\n' { continue }

    // Hardly any row has the commas for it, and those are quick to count.
    if separators.count_lines_with(columns.count - 1, text, from, end + 1) >= 2
        and logbook.joins_flights(text[from..end], columns) {
      return true
    }

    from = end + 1
  }

  false
}

fn are_all_rows(text: Buffer, offsets: [u16], width: Size, line_ends: Size) -> Bool {
  require width > 0

  if offsets.size != line_ends * width + 1 { return false }
  for at in 0..offsets.size by width {
    if text[offsets[at]] != '\n' { return false }
  }

  true
}

// Counts the rows until one doesn't have an LF after its last cell, or is a blank line.
fn count_rows(text: Buffer, offsets: [u16], columns: Columns) -> Size {
  var rows: Size = 0, at: Size = 0
  while at + columns.count < offsets.size and text[offsets[at + columns.count]] == '\n' {
    // One byte from the middle of its date is nearly always enough to show that a row isn't blank.
    middle = (Int(offsets[at + columns.date]) + offsets[at + columns.date + 1]) / 2
    if text[middle] is not '-'..='9' and count_blank_cells(text, offsets[at..]) is not none {
      break
    }

    rows += 1
    at += columns.count
  }

  rows
}

// Returns how many cells the first line has, or none if there's more than spaces in any of them.
fn count_blank_cells(text: Buffer, offsets: [u16]) -> Size? {
  for at in 1..offsets.size {
    cell = text[Int(offsets[at - 1]) + 1..Int(offsets[at])]
    if not (cell.is_empty() or cell == "\r" or contents(cell).is_empty()) { return none }
    if text[offsets[at]] == '\n' { return at }
  }

  panic("the offsets end with an LF")
}

// Returns a lower bound on how many bytes of the rows' names aren't ASCII. If any row lacks a good
// name, it adds no flight and returns none.
fn Reader.read_rows(edit self, at: Size, rows: Size) -> Int? {
  width = @columns.count
  offsets = @offsets.value[at..=at + rows * width]
  @pilots.clear()
  @pilots.grow_to(rows, 0)
  @names.translate(cells_of(@text.value, offsets, width, @columns.pilot, 1), edit @pilots, cell => {
    name = contents(cell)
    if name.has('"') {
      number_of(name.replace(`""`, `"`), edit @numbers, edit @high_bytes, edit @section)
    } else {
      number_of(name, edit @numbers, edit @high_bytes, edit @section)
    }
  }) catch _ {
    return none
  }

  @codes.clear()
  @codes.grow_to(rows, 0)
  for edit field in @fields {
    (first, count) = (field.first, field.kinds.size)
    field.translate(cells_of(@text.value, offsets, width, first, count), edit @codes)
  }

  @section.add_coded(
    @pilots,
    @codes,
    row => parse_row(@text.value, offsets[row * width..], @columns),
  )

  var high_bytes = 0
  for pilot in @pilots { high_bytes += @high_bytes[pilot] }
  high_bytes
}

// `offsets` begins with the separator before the row.
fn parse_row(text: Buffer, offsets: [u16], columns: Columns) -> logbook.Entry {
  logbook.parse_entry(
    columns,
    at => contents(text[Int(offsets[at]) + 1..Int(offsets[at + 1])]).bytes,
  ) catch _ {
    fail Refused {}
  }
}

// The cells that reach across `count` columns from column `first`.
fn cells_of(text: Buffer, offsets: [u16], width: Size, first: Size, count: Size) -> Cells {
  after = offsets[first + count..]
  Cells { text, before: offsets[first..first + after.size], after, step: u16(width) }
}

fn number_of(
  spelling: Str,
  edit numbers: Map<Text, u32>,
  edit high_bytes: List<Size>,
  edit section: Section,
) -> u32 {
  if numbers.get(spelling) is some(number) { return number }

  name = logbook.parse_name(spelling) else fail Refused {}
  number = numbers.get_or_insert_by(name, () => {
    high_bytes.push(count_high_bytes(name))
    section.add_pilot(name)
  })

  if spelling != name {
    numbers[spelling] = number
    high_bytes[number] = min(high_bytes[number], count_high_bytes(spelling))
  }

  number
}

fn count_high_bytes(text: Str) -> Size { text.bytes.count(byte => byte >= 0x80) }
