// The rules for reading a logbook. The drawn cases also go through the quick reader, which has to
// agree.
import sim
import ./logbook_file { expect_same_as_plain }
import ./sample_texts { any_blank_row, any_cell, any_logbook, with_blank_rows }
import ./samples { header }
import ./separators { max_piece_size }

test "flights are grouped by pilot, and keep their order and their repeats" {
  rows = "Zoe,1970-01-03,1,2,no\nAnn,1969-12-31,0,0,yes\nZoe,1970-01-01,4,,\nZoe,1970-01-01,4,,"
  repeated = Entry { day: 0, landings: 4, night_landings: 0, is_check: false }
  expect parse(header + rows) == [
    PilotEntries {
      name: "Ann",
      entries: [Entry { day: -1, landings: 0, night_landings: 0, is_check: true }],
    },
    PilotEntries {
      name: "Zoe",
      entries: [
        Entry { day: 2, landings: 3, night_landings: 2, is_check: false },
        repeated,
        repeated,
      ],
    },
  ]
}

test "a spreadsheet's export is read by its column names" {
  text = "\u{feff}Date, Aircraft, Instrument_Check, Night_Landings, Day_Landings, Pilot\r\n"
    + "\r\n1970-01-02 ,C172, TRUE , 1 , 2 ,\"Díaz, Eva \"\r\n"
  entry = Entry { day: 1, landings: 3, night_landings: 1, is_check: true }
  expect parse(text) == [PilotEntries { name: "Díaz, Eva", entries: [entry] }]
}

test "the header has to name every column" {
  expect parse(header).is_empty()
  expect parse("") fails Invalid.missing_column("pilot")
  expect parse("pilot,date,day_landings,night_landings\n") fails Invalid.missing_column(
    "instrument_check"
  )
}

test "a blank row isn't skipped before the header" {
  expect parse(",,,,\n{header}") fails Invalid.missing_column("pilot")
}

test "columns that are ignored may have the same name" {
  text = "Time,time,{header}09:00,10:30,Ann,1970-01-01,1,0,no\n"
  entry = Entry { day: 0, landings: 1, night_landings: 0, is_check: false }
  expect parse(text) == [PilotEntries { name: "Ann", entries: [entry] }]
}

test "a column that's used may not be there twice" {
  name = each("pilot", "Date", " day_landings", "night_landings ", "INSTRUMENT_CHECK")
  expect parse("{name},{header}") fails csv.ParseError { line: 1, kind: :duplicate_column }
}

test "a bad row is refused with its line" {
  (row, expected) = each(
    (" ,2024-01-01,1,0,no", Problem.bad_pilot),
    ("\"A\nB\",2024-01-01,1,0,no", Problem.bad_pilot),
    ("Ann,2023-02-29,1,0,no", Problem.bad_date),
    ("Ann,,1,0,no", Problem.bad_date),
    ("Ann,2024-01-01,-1,0,no", Problem.bad_landings),
    ("Ann,2024-01-01,0,1.5,no", Problem.bad_landings),
    ("Ann,2024-01-01,4294967296,0,no", Problem.bad_landings),
    ("Ann,2024-01-01,4294967295,1,no", Problem.too_many_landings),
    ("Ann,2024-01-01,1,0,maybe", Problem.bad_check),
  )

  expect parse("{header}Ann,2024-01-01,1,0,no\n{row}\n") fails Invalid.bad_row(3, expected)
}

test "a row with too few or too many cells is refused" {
  row = each("Ann,2024-01-01,1,0", "Ann,2024-01-01,1,0,no,no")
  expect parse(header + row) fails csv.ParseError { line: 2, kind: :wrong_cell_count }
}

test "other columns change nothing, whatever they're named and hold" (rows: u8, text: Text) {
  bare = any_logbook(rows % 20).into_text() else panic("it's UTF-8")
  var cells = csv.rows(bare, ',')
  for _ in 0..1 + Sim.below(4) {
    at = Sim.below(cells[0].size + 1)
    for edit row in cells {
      row.insert(at, sim.one_of(["", " ", "Time", "time", "_{text}"]))
    }
  }

  var writer = csv.Writer.for_programs(',')
  for row in cells { writer.write_row(row) }
  wider = writer.take_text()

  trace(wider)
  expect parse(wider) == parse(bare)
  expect_same_as_plain(wider, 1 + rows % 3)
}

test "spaces of any kind around a cell change nothing" (rows: u8) {
  bare = any_logbook(rows % 20).into_text() else panic("it's UTF-8")
  var writer = csv.Writer.for_programs(',')
  for row in csv.rows(bare, ',') { writer.write_row(row.map(cell => samples.padded(cell))) }
  spaced = writer.take_text()

  trace(spaced)
  expect parse(spaced) == parse(bare)
  expect_same_as_plain(spaced, 1 + rows % 3)
}

// Each is a different pilot, though some look alike. They're in byte order.
const distinct_names = [
  "A name that's too long to be remembered, Zo\u{eb}",
  "Al \"Ace\" Li",
  "Ann",
  "An\u{200d}n",
  "D\u{ed}az, Eva",
  "Kim Lee",
  "KimLee",
  "Nguy\u{1ec5}n",
  "Zoe",
  "Zo\u{eb}",
  "ann",
  "\u{410}nn",
  "\u{ae40}",
  "\u{ff21}nn",
]

test "each flight counts once for its pilot, however their name is typed" (rows: u8) {
  var pilots = distinct_names.map(name => PilotEntries { name, entries: [] })
  var writer = csv.Writer.for_programs(',')
  for day in 0..i32(rows) {
    edit pilot = pilots[Sim.below(pilots.size)]
    pilot.entries.push(Entry { day, landings: 1, night_landings: 0, is_check: false })
    name = sim.one_of([pilot.name, samples.respelled(pilot.name)])
    writer.write_row([name, "{Date.from_day_number(day)}", "1", "0", "no"])
  }

  text = header + writer.take_text()
  trace(text)
  expect parse(text) == pilots.filter(pilot => not pilot.entries.is_empty())
  expect_same_as_plain(text, 1 + rows % 3)
}

test "a name that's blank or has a control character is refused, however it's typed" (_run: u8) {
  control = sim.one_of(["\t", "\n", "\u{85}", "\u{2028}", "\u{202e}", "\u{0}"])
  name = each("", "Kim{control}Lee", "Kim {control} Lee", "\u{200b}{control}Ann")
  text = "{header}Kim Lee,2024-01-01,1,0,no\n\"{samples.respelled(name)}\",2024-01-01,1,0,no\n"
  trace(text)
  expect parse(text) fails logbook.Invalid.bad_row(3, :bad_pilot)
  expect_same_as_plain(text, 1)
}

test "a name may be much longer in NFC than it was typed" {
  text = "{header}{"\u{1d160}".repeat(8000)},2024-01-01,1,0,no\n"
  expect parse(text)[0].name.size == 96_000
  expect_same_as_plain(text, 1)
}

fn expect_blank_rows_skipped(rows: Size, sections: Size) {
  bare = any_logbook(rows).into_text() else panic("it's UTF-8")
  ending = sim.one_of(["\n", "\r\n"])
  lines = with_blank_rows(csv.rows(bare, ','))
  text = lines.join(ending) + if lines.size == 1 or Sim.below(2) == 0 { ending } else { "" }
  expect parse(text) == parse(bare)
  expect_same_as_plain(text, sections)
}

test "blank rows of any width change nothing" (rows: u8) {
  expect_blank_rows_skipped(rows % 20, 1 + rows % 3)
}

test "blank rows change nothing in a logbook of several pieces" {
  expect_blank_rows_skipped(1500, each(1, 2))
}

test "a row with anything in any cell isn't skipped" (rows: u8) {
  cells = csv.rows(any_logbook(rows % 10).utf8_lossy(), ',')
  var lines = with_blank_rows(cells), row = any_blank_row(cells[0].size)
  row[Sim.below(row.size)] =
    each("x", "0", "2024-01-01", "\u{200b}", "\u{feff}", "\u{0}", `","`, `""""`)
  at = 1 + Sim.below(lines.size)
  lines.insert(at, row.join(","))

  text = lines.join("\n")
  trace(text)
  line = 2 + lines[..at].join("\n").count("\n")
  if row.size == cells[0].size {
    expect parse(text) fails logbook.Invalid.bad_row(line, _)
  } else {
    expect parse(text) fails csv.ParseError { line, kind: :wrong_cell_count }
  }

  expect_same_as_plain(text, 1 + rows % 3)
}

// A line looks like a flight if, cut at every comma, it has a piece for each column and a real date
// in the date's place, spaces and quotes aside. This calls none of the program's code.
fn lines_like_flights(row: Str, columns: [Str]) -> Int {
  row.split('\n').list().count(line => {
    pieces = line.split(',').list()
    if pieces.size != columns.size { return false }
    var date = pieces[columns.find("date") else panic("it has one")].char_list()
    for _ in 0..2 {
      while date.last() is some(c) and (c == '"' or c.is_space()) { _ = date.pop() }
      date.reverse()
    }

    Date.parse(date.map(c => "{c}").join("")) is not none
  })
}

// The pieces of a line that looks like a flight, or very nearly does.
fn near_flight(columns: [Str]) -> List<Text> {
  date = if Sim.below(4) > 0 {
    "2024-02-29"
  } else {
    sim.one_of(["2023-02-29", `2024""-01-01`, ""])
  }

  around = ["", "", " ", `""`, "\u{a0}\"\"\t"]
  var pieces = columns.map(column => {
    if column == "date" { "{sim.one_of(around)}{date}{sim.one_of(around)}" } else { "x" }
  })

  if Sim.below(6) == 0 { pieces.insert(Sim.below(pieces.size + 1), "") }
  if Sim.below(6) == 0 { _ = pieces.remove(Sim.below(pieces.size)) }
  pieces
}

// A cell whose first and last lines may make flights with the rest of its row, as ditto marks do.
fn any_remark(columns: [Str], at: Size, ending: Str) -> Text {
  if Sim.below(2) == 0 { return sim.one_of(["", "x", `"a,b,c,d,e,f,g"`]) }
  first = near_flight(columns).last_items(columns.size - at).join(",")
  last = near_flight(columns).first_items(at + 1).join(",")
  var lines: List<Text> = [sim.one_of([first, "wet, gusty", ""])]
  for _ in 0..Sim.below(3) { lines.push(sim.one_of([near_flight(columns).join(","), ""])) }
  lines.push(sim.one_of([last, "calm", ""]))
  "\"{lines.join(ending)}\""
}

test "a row is refused exactly when two of its lines look like flights" (_run: u16) {
  var columns = header.trim().split(',').list()
  columns.extend(["", ""][..1 + Sim.below(2)])
  for at in 0..columns.size { columns.swap(at, Sim.below(at + 1)) }

  ending = sim.one_of(["\n", "\r\n"])
  plain_rows = sim.one_of([0, 1, 20, max_piece_size / 40])
  var text: Text = sim.one_of(["", "\u{feff}"]), flights = 0, joined_line: Int? = none
  for number in 0..2 + plain_rows + Sim.below(3) {
    has_remarks = number > plain_rows or number == 0 and Sim.below(4) == 0
    var cells = List<Text>()
    for at, column in columns {
      cells.push(match column {
        "" => if has_remarks { any_remark(columns, at, ending) } else { "" }
        else => if number == 0 { column } else { any_cell(column) }
      })
    }

    if joined_line is none and lines_like_flights(cells.join(","), columns) >= 2 {
      joined_line = 1 + text.count("\n")
    }

    text.add(cells.join(",") + ending)
    if number > 0 { flights += 1 }
    if Sim.below(8) == 0 { text.add(sim.one_of(["", ",,", "\"{ending}\""]) + ending) }
  }

  if Sim.below(2) == 0 { text.truncate(text.size - ending.size) }
  trace(text.last_bytes(1000))
  outcome = "{parse(text).sum(pilot => pilot.entries.size)} flights" catch e { "{e}" }
  expect outcome == match joined_line {
    some(line) => "line {line}: a quote seems to join several flights"
    none => "{flights} flights"
  }

  expect_same_as_plain(text, 1 + Sim.below(3))
}
