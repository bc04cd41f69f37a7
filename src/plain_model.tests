// Runs the commands on drawn flights and dates. The model is written from SPEC.md, and calls none
// of the program's code.
import sim
import time { Date }
import server/scenarios { CommandResult, run_command, write_file }
import ./copies { model_warnings }
import ./samples { header }
import ./scenes { with_index, with_tool }

type Name = ann | bob

// Flights fall within 400 days, which include a leap day.
type DayOffset = Int where 0 <= it < 400
type Few = Int where 0 <= it <= 3

data Flight { pilot: Name, offset: DayOffset, by_day: Few, by_night: Few, is_check: Bool }

fn date_at(offset: Int) -> Date {
  Date { year: 2023, month: 7, day: 1 }.plus_days(offset) else panic("it's in the calendar")
}

fn model_is_current(flights: [Flight], offset: Int) -> Bool {
  date = date_at(offset)
  recent = flights.filter(flight => 0 <= offset - flight.offset < 90)
  has_check = flights.any(flight => {
    flown = date_at(flight.offset)
    months_ago = 12 * (date.year - flown.year) + date.month - flown.month
    flight.is_check and flight.offset <= offset and months_ago <= 6
  })

  has_check
    and recent.sum(flight => flight.by_day + flight.by_night) >= 3
    and recent.sum(flight => flight.by_night) >= 3
}

fn logbook_of(flights: [Flight]) -> Text {
  var text = copy header
  for flight in flights {
    text.add("{flight.pilot.name},{date_at(flight.offset)},{flight.by_day},{flight.by_night},")
    text.add("{flight.is_check}\n")
  }

  text
}

test "every date's answer matches a plain model" (flights: List<Flight>) with scenarios {
  var dates = "", expected = ""
  for offset in -1..500 {
    dates.add("{date_at(offset)}\n")
    expected.add("{date_at(offset)}")
    for pilot in Name.all {
      own = flights.filter(flight => flight.pilot == pilot)
      if model_is_current(own, offset) { expected.add(",{pilot.name}") }
    }

    expected.add("\n")
  }

  with_index(logbook_of(flights), () => {
    write_file("dates", dates)
    expect run_command("current index --dates dates") == CommandResult { stdout: expected }
  })
}

type FileNumber = Int where 0 <= it < 4

// Each file gets its own spellings, columns and line endings. A header of over 32 KB is left to the
// plain parser, along with the rest of its batch.
fn exported(flights: [Flight], may_spoil_batch: Bool) -> Text {
  var rows = logbook_of(flights).lines().map(line => line.split(',').map(cell => "{cell}"))
  for edit row in rows[1..] { row[0] = samples.respelled(row[0]) }

  remark = sim.one_of(["", "remarks", "\"two\nlines\""])
  for edit row in rows { row.push(remark) }
  if may_spoil_batch and Sim.below(3) == 0 { rows[0][5] = "x".repeat(40_000) }

  (a, b) = (Sim.below(6), Sim.below(6))
  for edit row in rows { row.swap(a, b) }

  ending = sim.one_of(["\n", "\r\n"])
  rows.map(row => row.join(",")).join(ending) + sim.one_of(["", ending])
}

fn answers_from(named: [(Text, Text)]) -> List<CommandResult> {
  for (name, text) in named { write_file(name, text) }
  expect run_command("build {named.map(pair => pair.0).join(" ")} -o index")
    == CommandResult { stderr: model_warnings(named) }
  dates = List.filled_by(50, at => "{date_at(10 * at)}").join(" ")
  period = "{date_at(0)} {date_at(600)}"
  [
    run_command("current index {dates}"),
    run_command("status index {date_at(80)}"),
    run_command("status index {date_at(400)}"),
    run_command("lapses index {period}"),
    run_command("lapses index {period} --flown"),
  ]
}

test "every answer is the same, however the rows are shared out among files" (
  dealt: List<(Flight, FileNumber)>,
) with scenarios {
  may_spoil_batch = each(false, true)
  var parts = List<(Text, Text)>()
  for number in 0..4 {
    text = exported(dealt.filter(pair => pair.1 == number).map(pair => pair.0), may_spoil_batch)
    parts.insert(Sim.below(number + 1), ("part{number}", text))
  }

  whole = logbook_of(dealt.map(pair => pair.0))
  with_tool(() => { expect answers_from(parts) == answers_from([("log", whole)]) })
}

test "the days flown in lapses are those that the plain model finds" (
  flights: List<Flight>,
  first: DayOffset,
  length: DayOffset,
) with scenarios {
  var expected = List<Text>()
  for pilot in Name.all {
    own = flights.filter(flight => flight.pilot == pilot)
    for offset in first..=first + length {
      if own.any(flight => flight.offset == offset) and not model_is_current(own, offset) {
        expected.push("{pilot.name},{date_at(offset)}")
      }
    }
  }

  with_index(logbook_of(flights), () => {
    answered = run_command("lapses index {date_at(first)} {date_at(first + length)} --flown")
    expect answered.exit_code == 0
    expect answered.stdout.lines()[1..].map(row => "{row.cut_last(',').0}") == expected
  })
}

test "every date that's asked gets a line, however the dates are given" (
  on_command_line: List<DayOffset>,
  in_files: List<List<DayOffset>>,
) with scenarios {
  asked = on_command_line + in_files.flatten()
  with_index(() => {
    var command = "current index"
    for at, offsets in in_files {
      write_file("dates{at}", offsets.map(offset => "{date_at(offset)}\n").join(""))
      command.add(" --dates dates{at}")
    }

    for offset in on_command_line { command.add(" {date_at(offset)}") }

    answered = run_command(command)
    expect answered.exit_code
      == if on_command_line.is_empty() and in_files.is_empty() { 2 } else { 0 }
    expect answered.stdout.lines().map(line => "{line.cut(',').0}")
      == asked.map(offset => "{date_at(offset)}")
  })
}
