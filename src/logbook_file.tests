import csv
import sim
import time { Date }
import ./currency { Day }
import ./flights { Flights, block_size, unpack }
import ./logbook { Entry }
import ./samples { header }

// Returns entries that add up as the pilot's do.
fn stored_entries(stored: Flights, pilot: flights.PilotPlaces) -> List<Entry> {
  var entries = List<Entry>()
  for place in pilot.places {
    section = stored.sections[place.section]
    share = section.shares[place.share]
    entries.extend(share.loose)
    for day in share.checks { entries.push(Entry { ..unpack(day, 0), is_check: true }) }
    for block in share.blocks {
      for at in Int(block) * block_size..(Int(block) + 1) * block_size {
        entries.push(unpack(section.days[at], section.counts[at]))
      }
    }
  }

  entries
}

// What a logbook says, whichever way its entries are stored.
fn summary(flights: Flights) -> (Int, List<(Text, List<(Day, u32, u32, Bool)>)>) {
  pilots = flights.pilots.map(pilot => {
    entries = stored_entries(flights, pilot).filter(entry => entry.landings > 0 or entry.is_check)
    rows = entries.map(entry => (entry.day, entry.landings, entry.night_landings, entry.is_check))
    (pilot.name, rows.sorted())
  })

  (flights.entry_count(), pilots)
}

fn read_plainly(text: [u8]) -> Flights? {
  Flights.of(logbook.parse(text) catch _ { return none })
}

// The quick reader has to accept a good logbook itself, and not just leave it to the plain one.
fn expect_same_as_plain(text: [u8], sections: Size) {
  quickly = read_in_sections(:memory(text), text.size, sections).map(found => Flights.join(found))
  plainly = read_plainly(text)
  expect quickly.map(flights => summary(flights)) == plainly.map(flights => summary(flights))
  expect quickly?.days_flown() == plainly?.days_flown()
}

// Some of these differ only in their last byte, on each side of the sizes that can be remembered.
const names = [
  "Ann",
  "Anne",
  " Ann ",
  `"Ann"`,
  `"Díaz, Eva "`,
  `"Al ""Ace"" Li"`,
  "\u{feff}Ann",
  "A name of thirty-two bytes: no 1",
  "A name of thirty-two bytes: no 2",
  "A name of thirty-three bytes no 1",
  "A name of thirty-three bytes no 2",
]

fn any_date() -> Text {
  if Sim.below(8) > 0 { return "{Date.from_day_number(19_775 + Sim.below(12))}" }
  sim.one_of(["0000-01-01", "1919-12-31", "2099-06-07", " 2024-02-29", "       2024-03-01"])
}

fn any_cell(column: Str) -> Text {
  cell = match column {
    "pilot" => return names[Sim.below(names.size)]
    "date" => any_date()
    "day_landings" | "night_landings" =>
      sim.one_of(["", "0", "1", "1", "2", " 3", "15", "16", "00000001", "000000012", "70000"])
    "instrument_check" => sim.one_of(["no", "no", "", "yes", "TRUE", "False", "1", "0 "])
    else => return sim.one_of([
      "",
      "C172",
      "é",
      `"a,""b"""`,
      "\"a\r\nb\"",
      "\"\nAnn,2024-01-01,1,1,1\n\"",
    ])
  }

  if Sim.below(10) == 0 { "\"{cell}\"" } else { cell }
}

fn any_heading(column: Str) -> Text {
  if Sim.below(4) > 0 { return column }
  if header.contains(column) { return sim.one_of(["\"{column}\"", "\"\n{column}\r\n\""]) }
  sim.one_of(["\"{column}\n(a, b)\"", "\"\"\"\r\n\r\n\"\"{column}\"", `""`])
}

fn any_logbook(rows: Size) -> List<u8> {
  var columns = header.trim().split(',').list()
  columns.extend(["aircraft", "remarks"][..Sim.below(3)])
  for at in 0..columns.size { columns.swap(at, Sim.below(at + 1)) }

  ending = sim.one_of(["\n", "\r\n"])
  var text = sim.one_of(["", "\u{feff}"]) + ending.repeat(sim.one_of([0, 0, 1, 3]))
  text.add(columns.map(column => any_heading(column)).join(",") + ending)
  for _ in 0..rows {
    if Sim.below(20) == 0 { text.add(ending.repeat(1 + Sim.below(8))) }
    text.add(columns.map(column => any_cell(column)).join(",") + ending)
  }

  if rows > 0 and Sim.below(2) == 0 { text.truncate(text.size - ending.size) }
  text.into_bytes()
}

test "a good logbook is read as the plain parser reads it" (rows: u8) {
  text = any_logbook(rows % 100)
  trace(text.utf8_lossy())
  expect read_plainly(text) is not none
  expect_same_as_plain(text, 1 + rows % 4)
}

test "a logbook of several pieces is read as the plain parser reads it" {
  expect_same_as_plain(any_logbook(3000), each(1, 2))
}

test "a header alone is read as the plain parser reads it, whether or not its line ends" {
  text = header.trim() + each("", ",\"a\nb\"", ",\"a\nb") + each("", "\n", "\r\n", "\r")
  expect_same_as_plain(text, 1)
}

fn read_as_batch(texts: [List<u8>]) -> Flights? {
  var reader = BatchReader.new(Batch { size: texts.sum(text => text.size) })
  for text in texts {
    if not reader.add(:memory(text), text.size) { return none }
  }

  Flights.join([reader.into_section()])
}

test "a batch has the flights of its logbooks, each read by the plain parser" (rows: u8) {
  var texts = List.filled_by(1 + rows % 4, _ => any_logbook(Sim.below(30)))
  texts.insert(Sim.below(texts.size), texts[0])
  plainly = Flights.join(texts.map(text => Section.of(logbook.parse(text.utf8_lossy()))))
  quickly = read_as_batch(texts) else panic("they're good")
  expect summary(quickly) == summary(plainly) and quickly.days_flown() == plainly.days_flown()
}

test "a wrapped heading, or a byte-order mark and a blank line, is read quickly" {
  heading = each("\"hours\n(decimal)\"", "\u{feff}\nhours")
  text = "{heading},{header}1.2,Ann,2024-01-01,1,0,no\n"
  expect read(:memory(text), text.size) is not none
  expect read_as_batch([copy text.bytes, copy text.bytes])?.entry_count() == 2
}

test "nothing in a batch excuses a bad logbook" {
  good = "{header}Ann,2024-01-01,1,0,no\n"
  bad = each(
    "",
    "Ann,2024-01-01,1,0,no\n",
    "{header}Ann,2024-01-01,1,0,\"no",
    "{header}Ann,2024-01-01,1,0,no\r",
    "{header}{good}",
    "pilot,date,instrument_check,night_landings,day_landings\nAnn,2024-01-01,1,0,no\n",
  )

  expect read_plainly(bad) is none
  expect read_as_batch([copy good.bytes, copy bad.bytes, copy good.bytes]) is none
}

test "small logbooks are shared out evenly, and large ones and pipes are left out" {
  var sizes: List<Size?> = List.filled(8, min_section_size / 2)
  sizes.insert(1, none)
  sizes.insert(4, 100 * min_section_size)
  expect plan_batches(sizes, 2).map(batch => batch.members) == [[0, 2, 3, 5, 6], [7, 8, 9]]
  expect plan_batches([100, 0, 100], 4) == [Batch { members: [0, 1, 2], size: 200 }]
  expect plan_batches([100], 4).is_empty()
}

test "spaces of any kind around a cell change nothing" (rows: u8) {
  bare = any_logbook(rows % 20).into_text() else panic("it's UTF-8")
  var writer = csv.Writer.for_programs(',')
  for row in csv.rows(bare, ',') { writer.write_row(row.map(cell => samples.padded(cell))) }
  spaced = writer.take_text()

  trace(spaced)
  expect logbook.parse(spaced) == logbook.parse(bare)
  expect_same_as_plain(spaced, 1 + rows % 3)
}

// Each is a different pilot, though some look alike. They're in byte order.
const distinct_names = [
  "A name that's too long to be remembered, Zo\u{eb}",
  "Al \"Ace\" Li",
  "Ann",
  "An\u{200d}n",
  "D\u{ed}az, Eva",
  "Kim Lee",
  "KimLee",
  "Nguy\u{1ec5}n",
  "Zoe",
  "Zo\u{eb}",
  "ann",
  "\u{410}nn",
  "\u{ae40}",
  "\u{ff21}nn",
]

test "each flight counts once for its pilot, however their name is typed" (rows: u8) {
  var pilots = distinct_names.map(name => logbook.PilotEntries { name, entries: [] })
  var writer = csv.Writer.for_programs(',')
  for day in 0..i32(rows) {
    edit pilot = pilots[Sim.below(pilots.size)]
    pilot.entries.push(Entry { day, landings: 1, night_landings: 0, is_check: false })
    name = sim.one_of([pilot.name, samples.respelled(pilot.name)])
    writer.write_row([name, "{Date.from_day_number(day)}", "1", "0", "no"])
  }

  text = header + writer.take_text()
  trace(text)
  expect logbook.parse(text) == pilots.filter(pilot => not pilot.entries.is_empty())
  expect_same_as_plain(text, 1 + rows % 3)
}

test "a name that's blank or has a control character is refused, however it's typed" (_run: u8) {
  control = sim.one_of(["\t", "\n", "\u{85}", "\u{2028}", "\u{202e}", "\u{0}"])
  name = each("", "Kim{control}Lee", "Kim {control} Lee", "\u{200b}{control}Ann")
  text = "{header}Kim Lee,2024-01-01,1,0,no\n\"{samples.respelled(name)}\",2024-01-01,1,0,no\n"
  trace(text)
  expect logbook.parse(text) fails logbook.Invalid.bad_row(3, :bad_pilot)
  expect_same_as_plain(text, 1)
}

// The quick reader saves checking a piece for UTF-8 by counting the bytes that its names explain.
test "no spelling of a name hides bytes that aren't UTF-8" (_run: u8) {
  name = sim.one_of(["Ann", "Zo\u{eb}", "\u{915}\u{93c}"])
  spellings = [name, samples.respelled(name), "\u{958}"]
  rows = List.filled_by(1 + Sim.below(3), _ => "{sim.one_of(spellings)},2024-01-01,1,0,no,")
  stray = List.filled(each(1..=12), u8(0xff))
  text = concat([header.trim(), ",remarks\n", rows.join("\n"), stray])
  trace(text.utf8_lossy())
  expect read(:memory(text), text.size) is none
}

fn any_blank_row(width: Size) -> List<Text> {
  size = sim.one_of([width, 1 + Sim.below(2 * width)])
  List.filled_by(size, _ => {
    spaces = samples.padded("")
    sim.one_of(["", "", spaces, `""`, "\"{spaces}\"", "\"\r\n\""])
  })
}

// Returns a logbook's lines, with blank rows here and there after the header.
fn with_blank_rows(rows: [List<Text>]) -> List<Text> {
  var lines = List<Text>(), writer = csv.Writer.for_programs(',', line_ending: :lf)
  for row in rows {
    writer.write_row(row)
    lines.push(writer.take_text().trim_suffix("\n"))
    for _ in 0..sim.one_of([0, 0, 1, 3]) { lines.push(any_blank_row(row.size).join(",")) }
  }

  lines
}

fn expect_blank_rows_skipped(rows: Size, sections: Size) {
  bare = any_logbook(rows).into_text() else panic("it's UTF-8")
  ending = sim.one_of(["\n", "\r\n"])
  lines = with_blank_rows(csv.rows(bare, ','))
  text = lines.join(ending) + if lines.size == 1 or Sim.below(2) == 0 { ending } else { "" }
  expect logbook.parse(text) == logbook.parse(bare)
  expect_same_as_plain(text, sections)
}

test "blank rows of any width change nothing" (rows: u8) {
  expect_blank_rows_skipped(rows % 20, 1 + rows % 3)
}

test "blank rows change nothing in a logbook of several pieces" {
  expect_blank_rows_skipped(1500, each(1, 2))
}

test "a row with anything in any cell isn't skipped" (rows: u8) {
  cells = csv.rows(any_logbook(rows % 10).utf8_lossy(), ',')
  var lines = with_blank_rows(cells), row = any_blank_row(cells[0].size)
  row[Sim.below(row.size)] =
    each("x", "0", "2024-01-01", "\u{200b}", "\u{feff}", "\u{0}", `","`, `""""`)
  at = 1 + Sim.below(lines.size)
  lines.insert(at, row.join(","))

  text = lines.join("\n")
  trace(text)
  line = 2 + lines[..at].join("\n").count("\n")
  if row.size == cells[0].size {
    expect logbook.parse(text) fails logbook.Invalid.bad_row(line, _)
  } else {
    expect logbook.parse(text) fails csv.ParseError { line, kind: :wrong_cell_count }
  }

  expect_same_as_plain(text, 1 + rows % 3)
}

test "other columns change nothing, whatever they're named and hold" (rows: u8, text: Text) {
  bare = any_logbook(rows % 20).into_text() else panic("it's UTF-8")
  var cells = csv.rows(bare, ',')
  for _ in 0..1 + Sim.below(4) {
    at = Sim.below(cells[0].size + 1)
    for edit row in cells {
      row.insert(at, sim.one_of(["", " ", "Time", "time", "_{text}"]))
    }
  }

  var writer = csv.Writer.for_programs(',')
  for row in cells { writer.write_row(row) }
  wider = writer.take_text()

  trace(wider)
  expect logbook.parse(wider) == logbook.parse(bare)
  expect_same_as_plain(wider, 1 + rows % 3)
}

// The rule in the owner's words. It calls none of the program's code.
fn lines_like_flights(row: Str, columns: [Str]) -> Int {
  row.split('\n').list().count(line => {
    pieces = line.split(',').list()
    if pieces.size != columns.size { return false }
    var date = pieces[columns.find("date") else panic("it has one")].char_list()
    for _ in 0..2 {
      while date.last() is some(c) and (c == '"' or c.is_space()) { _ = date.pop() }
      date.reverse()
    }

    Date.parse(date.map(c => "{c}").join("")) is not none
  })
}

// The pieces of a line that looks like a flight, or very nearly does.
fn near_flight(columns: [Str]) -> List<Text> {
  date = if Sim.below(4) > 0 {
    "2024-02-29"
  } else {
    sim.one_of(["2023-02-29", `2024""-01-01`, ""])
  }

  around = ["", "", " ", `""`, "\u{a0}\"\"\t"]
  var pieces = columns.map(column => {
    if column == "date" { "{sim.one_of(around)}{date}{sim.one_of(around)}" } else { "x" }
  })

  if Sim.below(6) == 0 { pieces.insert(Sim.below(pieces.size + 1), "") }
  if Sim.below(6) == 0 { _ = pieces.remove(Sim.below(pieces.size)) }
  pieces
}

// A cell whose first and last lines may make flights with the rest of its row, as ditto marks do.
fn any_remark(columns: [Str], at: Size, ending: Str) -> Text {
  if Sim.below(2) == 0 { return sim.one_of(["", "x", `"a,b,c,d,e,f,g"`]) }
  first = near_flight(columns).last_items(columns.size - at).join(",")
  last = near_flight(columns).first_items(at + 1).join(",")
  var lines: List<Text> = [sim.one_of([first, "wet, gusty", ""])]
  for _ in 0..Sim.below(3) { lines.push(sim.one_of([near_flight(columns).join(","), ""])) }
  lines.push(sim.one_of([last, "calm", ""]))
  "\"{lines.join(ending)}\""
}

test "a row is refused exactly when two of its lines look like flights" (_run: u16) {
  var columns = header.trim().split(',').list()
  columns.extend(["", ""][..1 + Sim.below(2)])
  for at in 0..columns.size { columns.swap(at, Sim.below(at + 1)) }

  ending = sim.one_of(["\n", "\r\n"])
  plain_rows = sim.one_of([0, 1, 20, max_piece_size / 40])
  var text: Text = sim.one_of(["", "\u{feff}"]), flights = 0, joined_line: Int? = none
  for number in 0..2 + plain_rows + Sim.below(3) {
    has_remarks = number > plain_rows or number == 0 and Sim.below(4) == 0
    var cells = List<Text>()
    for at, column in columns {
      cells.push(match column {
        "" => if has_remarks { any_remark(columns, at, ending) } else { "" }
        else => if number == 0 { column } else { any_cell(column) }
      })
    }

    if joined_line is none and lines_like_flights(cells.join(","), columns) >= 2 {
      joined_line = 1 + text.count("\n")
    }

    text.add(cells.join(",") + ending)
    if number > 0 { flights += 1 }
    if Sim.below(8) == 0 { text.add(sim.one_of(["", ",,", "\"{ending}\""]) + ending) }
  }

  if Sim.below(2) == 0 { text.truncate(text.size - ending.size) }
  trace(text.last_bytes(1000))
  outcome = "{logbook.parse(text).sum(pilot => pilot.entries.size)} flights" catch e { "{e}" }
  expect outcome == match joined_line {
    some(line) => "line {line}: a quote seems to join several flights"
    none => "{flights} flights"
  }

  expect_same_as_plain(text, 1 + Sim.below(3))
}

test "a logbook with a byte changed is read or refused as it is by the plain parser" (rows: u8) {
  var text = any_logbook(1 + rows % 40)
  if each(false, true) {
    text = with_blank_rows(csv.rows(text.utf8_lossy(), ',')).join("\n").into_bytes()
  }

  at = text.size - 1 - Sim.below((text.size - 80).clamp(1, 300))
  byte = sim.one_of([u8(0), 0xff, 0xc3, '"', '\r', '\n', ',', ' ', '\t', '9', '-', 'x'])
  match Sim.below(3) {
    0 => text[at] = byte
    1 => text.insert(at, byte)
    else => text.remove(at)
  }

  trace(text.utf8_lossy())
  expect_same_as_plain(text, 1 + rows % 3)
}

test "a bad row is refused, even if it looks like one that's been read" {
  good = "x,Zoë,2024-01-01,1,0,no\n"
  bad = each(
    concat(["x\n", "Zoë,2024-01-01,1,0,no\n"]),
    concat(["\n", "Zoë,2024-01-01,1,0,no\n"]),
    concat(["x,Zoë,2024-01-01,1,0,no,"]),
    concat(["x,Zoë,2024-01-01,1,0"]),
    concat(["x,Zoë,2024-01-01,\",1\"\n0,no\n"]),
    concat(["x,Zoë,2024-01-01,1,0,no\r"]),
    concat(["x,Zoë,2024-01-01,1,0,\"no"]),
    concat(["x,Zoë\u{0},2024-01-01,1,0,no\n"]),
    concat(["x,,2024-01-01,1,0,no\n"]),
    concat(["x,Zoë,,1,0,no\n"]),
    concat([[u8(0xff)], good]),
    concat([[u8(0xff)], ",,,,,\n"]),
    concat([" \n", "Zoë,2024-01-01,1,0,no\n"]),
    concat(["x,Zoë,2024-01-01\n", ",,\n"]),
  )

  text = concat(["remarks,", header, good, good, bad])
  expect read_plainly(text) is none
  expect_same_as_plain(text, 1)
}

test "a name may be much longer in NFC than it was typed" {
  text = "{header}{"\u{1d160}".repeat(8000)},2024-01-01,1,0,no\n"
  expect logbook.parse(text)[0].name.size == 96_000
  expect_same_as_plain(text, 1)
}

test "a row that's longer than a piece is left to the plain parser" {
  text = "remarks,{header}{"x".repeat(max_piece_size)},Ann,2024-01-01,1,0,no\n"
  expect read(:memory(text), text.size) is none and read_plainly(text) is not none
}

test "a header that's longer than a piece is left to the plain parser, and never cut short" {
  name = "x".repeat(max_piece_size - header.size + each(-4..4))
  text = "{header.trim()},{each("{name}", "\"\n{name}\"")}\nAnn,2024-01-01,1,0,no,\n"
  is_too_long = text.size - "Ann,2024-01-01,1,0,no,\n".size >= max_piece_size
  expect read(:memory(text), text.size).map(found => Flights.join(found).entry_count())
    == if is_too_long { none } else { 1 }
}
