// Reads a logbook: a CSV file with a header, and a row for each flight in any order. Rows
// with nothing in them are skipped.
import csv
import time { Date }
import unicode
import ./currency { Day }
import ./plain_rows { PlainRows }

// `landings` includes the night landings.
pub data Entry { day: Day, landings: u32, night_landings: u32, is_check: Bool }

// The entries are in the logbook's order.
pub data PilotEntries { name: Text, entries: List<Entry> }

pub table Problem   | message: Str {
  bad_pilot         | "the pilot's name is blank or has a control character"
  bad_date          | "the date isn't a real one in the form YYYY-MM-DD"
  bad_landings      | "a count of landings isn't a whole number from 0 to 4,294,967,295"
  too_many_landings | "the flight has more than 4,294,967,295 landings"
  bad_check         | "instrument_check isn't yes or no"
  joined_flights    | "a quote seems to join several flights"
}

pub type Invalid = missing_column(Text) | bad_row(line: Size, problem: Problem)

pub Invalid is Shown {
  fn text(self) -> Text {
    match self {
      :missing_column(name) => "the header has no column named {name}"
      :bad_row(line, problem) => "line {line}: {problem.message}"
    }
  }
}

// The position of each column in a row, and how many there are with those that are ignored.
pub data Columns {
  pilot: Size,
  date: Size,
  day_landings: Size,
  night_landings: Size,
  check: Size,
  count: Size,
} where max(max(pilot, date), max(max(day_landings, night_landings), check)) < count

// Returns the pilots in order of name.
pub fn parse(contents: [u8]) -> List<PilotEntries> {
  var rows = PlainRows.of(contents)
  columns = read_header(edit rows)

  var pilots = List<PilotEntries>()
  var numbers_by_name = Map<Text, Size>(), numbers_by_spelling = Map<Text, Size?>()
  while rows.next() {
    if rows.cells().all(cell => unicode.trim(cell).is_empty()) { continue }
    refuse_joined_flights(rows, columns)
    if rows.cells().size != columns.count {
      fail csv.ParseError { line: rows.line(), kind: :wrong_cell_count }
    }

    spelling = unicode.trim(rows.cells()[columns.pilot])
    number = numbers_by_spelling.get_or_insert_by(spelling, () => {
      number_of(try parse_name(spelling), edit numbers_by_name, edit pilots)
    }) else fail Invalid.bad_row(rows.line(), :bad_pilot)

    entry = parse_entry(columns, column => unicode.trim(rows.cells()[column]).bytes) catch problem {
      fail Invalid.bad_row(rows.line(), problem)
    }

    pilots[number].entries.push(entry)
  }

  pilots.sort_by(pilot => pilot.name[..])
  pilots
}

// Returns a pilot's position in the list, and first adds them if they're new.
fn number_of(name: Str, edit numbers: Map<Text, Size>, edit pilots: List<PilotEntries>) -> Size {
  numbers.get_or_insert_by(name, () => {
    pilots.push(PilotEntries { name, entries: [] })
    pilots.size - 1
  })
}

pub fn parse_header(contents: [u8]) -> Columns {
  var rows = PlainRows.of(contents)
  read_header(edit rows)
}

// Columns that are ignored may have the same name, which csv.named_reader wouldn't allow.
fn read_header(edit rows: PlainRows) -> Columns {
  if not rows.next() { fail Invalid.missing_column("pilot") }
  names = rows.cells().map(name => unicode.trim(name).lower_ascii())
  columns = Columns {
    pilot: find_column(names, "pilot", rows.line()),
    date: find_column(names, "date", rows.line()),
    day_landings: find_column(names, "day_landings", rows.line()),
    night_landings: find_column(names, "night_landings", rows.line()),
    check: find_column(names, "instrument_check", rows.line()),
    count: names.size,
  }

  refuse_joined_flights(rows, columns)
  columns
}

fn find_column(names: [Text], name: Str, line: Size) -> Size {
  at = names.find_where(each_name => each_name == name) else fail Invalid.missing_column(name)
  if names[at + 1..].has(name) { fail csv.ParseError { line, kind: :duplicate_column } }
  at
}

fn refuse_joined_flights(rows: PlainRows, columns: Columns) {
  row = rows.typed_lines else return
  if joins_flights(row, columns) { fail Invalid.bad_row(rows.line(), :joined_flights) }
}

// Whether two or more of a row's lines look like flights, as when ditto marks are read as quotes.
pub fn joins_flights(row: [u8], columns: Columns) -> Bool {
  if row.count(byte => byte == ',') < 2 * (columns.count - 1) { return false }

  // Usually the first line looks like one and no other does, so it's looked at last.
  (first, some(rest)) = row.cut('\n') else return false
  var later = 0
  for line in rest.split('\n') { later += Int(looks_like_flight(line, columns)) }
  later >= 2 or (later == 1 and looks_like_flight(first, columns))
}

fn looks_like_flight(line: [u8], columns: Columns) -> Bool {
  var pieces = 0, from = 0, cell = line[..0]
  for at in 0..=line.size {
    if at < line.size and line[at] != ',' { continue }
    if pieces == columns.date { cell = line[from..at] }
    pieces += 1
    from = at + 1
  }

  if pieces != columns.count or cell.size < "YYYY-MM-DD".size { return false }
  var date = cell.utf8() else return false
  loop {
    bare = unicode.trim(date).trim_chars(`"`)
    if bare.size == date.size { return Date.parse(date) is not none }
    date = bare
  }
}

// Returns the name by which a pilot is known, given a trimmed cell, or none if it's refused.
pub fn parse_name(spelling: Str) -> Text? {
  // This comes first, or a tab or a line break inside the name would pass as a space.
  if not is_name(spelling) { return none }

  // Most names need none of the steps below.
  if spelling.is_ascii() and not spelling.contains("  ") { return spelling }

  var visible = ""
  for c in spelling.chars {
    if c is not '\u{ad}' | '\u{200b}' | '\u{2060}' | '\u{feff}' { visible.push_char(c) }
  }

  name = unicode.nfc(unicode.words(visible).join(" "))
  if name.is_empty() { none } else { name }
}

// Names are printed, so one mustn't be able to start a line or move the terminal's cursor.
pub fn is_name(text: Str) -> Bool {
  claim never panics

  not text.is_empty() and not text.chars.any(c => c.is_unsafe_to_print())
}

// `cell` returns the row's cell in a column, trimmed.
pub fn parse_entry<E>(columns: Columns, cell: fn(Size) -> [u8] fails E) -> Entry {
  day = parse_day(cell(columns.date))
  day_landings = parse_landings(cell(columns.day_landings))
  night_landings = parse_landings(cell(columns.night_landings))
  Entry {
    day,
    landings: day_landings.checked_add(night_landings) else fail Problem.too_many_landings,
    night_landings,
    is_check: parse_yes_or_no(cell(columns.check)),
  }
}

pub fn parse_day(cell: [u8]) -> Day { currency.day_of(Date.parse(cell) else fail Problem.bad_date) }

pub fn parse_landings(cell: [u8]) -> u32 {
  if cell.is_empty() { return 0 }
  number = cell.parse_digits(10) else fail Problem.bad_landings
  u32.of(number) else fail Problem.bad_landings
}

pub fn parse_yes_or_no(cell: [u8]) -> Bool {
  if cell.is_empty() { return false }
  if ["no", "false", "0"].any(word => cell.equals_no_case_ascii(word)) { return false }
  if ["yes", "true", "1"].any(word => cell.equals_no_case_ascii(word)) { return true }
  fail Problem.bad_check
}
