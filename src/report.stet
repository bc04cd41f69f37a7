// The answers, as CSV.
import csv
import time { Date }
import ./currency { Day, Minimums, Window }
import ./fleet { Pilot }

// The name of each pilot who was current, after a comma.
pub fn roster(pilots: [Pilot], date: Date, minimums: Minimums) -> Text {
  var text = ""
  for at, is_current in fleet.current_on(pilots, date, minimums) {
    if is_current { text.add(",{as_cell(pilots[at].name)}") }
  }

  text
}

pub const status_header = "pilot,current,landings,night_landings,last_check,check_expiry\n"

// A row for each pilot, with the figures that decide whether they were current.
pub fn status(pilots: [Pilot], date: Date, minimums: Minimums) -> Text {
  window = Window.ending(date)
  var text = ""
  for pilot in pilots {
    standing = pilot.standing(window)
    verdict = if currency.is_current(standing, window, minimums) { "yes" } else { "no" }
    text.add("{as_cell(pilot.name)},{verdict},{standing.landings},{standing.night_landings},")
    text.add("{check_cells(standing.last_check)}\n")
  }

  text
}

fn check_cells(last_check: Day?) -> Text {
  check = Date.from_day_number(last_check else return ",")
  expiry = currency.check_expiry(check) else return "{check},after 9999"
  "{check},{expiry}"
}

pub fn as_cell(name: Str) -> Text {
  var writer = csv.Writer.for_programs(',', line_ending: :lf)
  writer.write_cell(name)
  writer.take_text().trim_suffix("\n")
}
