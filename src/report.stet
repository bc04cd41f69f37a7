// The answers, as CSV.
import csv
import time { Date }
import ./currency { Minimums }
import ./fleet { Pilot }

// Passes on a line for each date, which has the date and then each pilot who was current.
pub fn each_roster<E>(pilots: [Pilot], dates: [Date], minimums: Minimums, add: fn(Str) fails E) {
  // Each name is quoted once, and not once for every date.
  cells = pilots.map(pilot => ",{as_cell(pilot.name)}")
  var line = ""
  for date in dates {
    line.clear()
    line.add("{date}")
    for at, is_current in fleet.current_on(pilots, date, minimums) {
      if is_current { line.add(cells[at]) }
    }

    line.push('\n')
    add(line)
  }
}

fn as_cell(name: Str) -> Text {
  var writer = csv.Writer.for_programs(',', line_ending: :lf)
  writer.write_cell(name)
  writer.take_text().trim_suffix("\n")
}
