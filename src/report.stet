// The answers, as CSV.
import csv
import time { Date }
import ./currency { Day, Minimums, Window }
import ./fleet { Pilot }

// Passes on a line for each date, which has the date and then each pilot who was current.
pub fn each_roster<E>(pilots: [Pilot], dates: [Date], minimums: Minimums, add: fn(Str) fails E) {
  // Each name is quoted once, and not once for every date.
  cells = pilots.map(pilot => ",{as_cell(pilot.name)}")
  var line = ""
  for date in dates {
    line.clear()
    line.add("{date}")
    for at, is_current in fleet.current_on(pilots, date, minimums) {
      if is_current { line.add(cells[at]) }
    }

    line.push('\n')
    add(line)
  }
}

// A row for each pilot, with the figures that decide whether they were current.
pub fn status(pilots: [Pilot], date: Date, minimums: Minimums) -> Text {
  window = Window.ending(date)
  var text = "pilot,current,landings,night_landings,last_check,check_expiry\n"
  for pilot in pilots {
    standing = pilot.standing(window)
    verdict = if currency.is_current(standing, window, minimums) { "yes" } else { "no" }
    text.add("{as_cell(pilot.name)},{verdict},{standing.landings},{standing.night_landings},")
    text.add("{check_cells(standing.last_check)}\n")
  }

  text
}

fn check_cells(last_check: Day?) -> Text {
  check = Date.from_day_number(last_check else return ",")
  expiry = currency.check_expiry(check) else return "{check},after 9999"
  "{check},{expiry}"
}

fn as_cell(name: Str) -> Text {
  var writer = csv.Writer.for_programs(',', line_ending: :lf)
  writer.write_cell(name)
  writer.take_text().trim_suffix("\n")
}
