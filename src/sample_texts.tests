// Draws the texts of good logbooks, for the tests of both readers.
import csv
import sim
import time { Date }
import ./samples { header }

// Some of these differ only in their last byte, on each side of the sizes that can be remembered.
const names = [
  "Ann",
  "Anne",
  " Ann ",
  `"Ann"`,
  `"Díaz, Eva "`,
  `"Al ""Ace"" Li"`,
  "\u{feff}Ann",
  "A name of thirty-two bytes: no 1",
  "A name of thirty-two bytes: no 2",
  "A name of thirty-three bytes no 1",
  "A name of thirty-three bytes no 2",
]

fn any_date() -> Text {
  if Sim.below(8) > 0 { return "{Date.from_day_number(19_775 + Sim.below(12))}" }
  sim.one_of(["0000-01-01", "1919-12-31", "2099-06-07", " 2024-02-29", "       2024-03-01"])
}

pub fn any_cell(column: Str) -> Text {
  cell = match column {
    "pilot" => return names[Sim.below(names.size)]
    "date" => any_date()
    "day_landings" | "night_landings" =>
      sim.one_of(["", "0", "1", "1", "2", " 3", "15", "16", "00000001", "000000012", "70000"])
    "instrument_check" => sim.one_of(["no", "no", "", "yes", "TRUE", "False", "1", "0 "])
    else => return sim.one_of([
      "",
      "C172",
      "é",
      `"a,""b"""`,
      "\"a\r\nb\"",
      "\"\nAnn,2024-01-01,1,1,1\n\"",
    ])
  }

  if Sim.below(10) == 0 { "\"{cell}\"" } else { cell }
}

fn any_heading(column: Str) -> Text {
  if Sim.below(4) > 0 { return column }
  if header.contains(column) { return sim.one_of(["\"{column}\"", "\"\n{column}\r\n\""]) }
  sim.one_of(["\"{column}\n(a, b)\"", "\"\"\"\r\n\r\n\"\"{column}\"", `""`])
}

pub fn any_logbook(rows: Size) -> List<u8> {
  var columns = header.trim().split(',').list()
  columns.extend(["aircraft", "remarks"][..Sim.below(3)])
  for at in 0..columns.size { columns.swap(at, Sim.below(at + 1)) }

  ending = sim.one_of(["\n", "\r\n"])
  var text = sim.one_of(["", "\u{feff}"]) + ending.repeat(sim.one_of([0, 0, 1, 3]))
  text.add(columns.map(column => any_heading(column)).join(",") + ending)
  for _ in 0..rows {
    if Sim.below(20) == 0 { text.add(ending.repeat(1 + Sim.below(8))) }
    text.add(columns.map(column => any_cell(column)).join(",") + ending)
  }

  if rows > 0 and Sim.below(2) == 0 { text.truncate(text.size - ending.size) }
  text.into_bytes()
}

pub fn any_blank_row(width: Size) -> List<Text> {
  size = sim.one_of([width, 1 + Sim.below(2 * width)])
  List.filled_by(size, _ => {
    spaces = samples.padded("")
    sim.one_of(["", "", spaces, `""`, "\"{spaces}\"", "\"\r\n\""])
  })
}

// Returns a logbook's lines, with blank rows here and there after the header.
pub fn with_blank_rows(rows: [List<Text>]) -> List<Text> {
  var lines = List<Text>(), writer = csv.Writer.for_programs(',', line_ending: :lf)
  for row in rows {
    writer.write_row(row)
    lines.push(writer.take_text().trim_suffix("\n"))
    for _ in 0..sim.one_of([0, 0, 1, 3]) { lines.push(any_blank_row(row.size).join(",")) }
  }

  lines
}
