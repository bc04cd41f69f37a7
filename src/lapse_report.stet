// Pilots' lapses, as CSV.
import parallel
import time { Date }
import ./currency { Day, Lacking, Minimums }
import ./fleet { Pilot }
import ./lapses { Lapse, Period }
import ./report { as_cell }

const header = "pilot,from,to,days,lacking,days_flown,last_current\n"

// Only this many pilots' rows are held at a time.
const pilots_in_batch = 32

// Passes on the report in pieces.
pub fn write<E>(pilots: [Pilot], period: Period, minimums: Minimums, add: fn([u8]) fails E) {
  add(header)
  for batch in pilots.chunks(pilots_in_batch) {
    texts = parallel.map(batch, pilot => rows(pilot.name, lapses.find(pilot, period, minimums)))
    for text in texts { add(text) }
  }
}

fn rows(name: Str, found: [Lapse]) -> Text {
  pilot = as_cell(name)
  var text = ""
  for lapse in found {
    days = lapse.last - lapse.first + 1
    last_current = lapse.last_current.map(day => date_of(day).text()) else ""
    text.add("{pilot},{date_of(lapse.first)},{date_of(lapse.last)},{days},")
    text.add("{lacking_cell(lapse.lacking)},{lapse.flown.size},{last_current}\n")
  }

  text
}

fn date_of(day: Day) -> Date { Date.from_day_number(day) }

fn lacking_cell(lacking: Lacking) -> Text {
  var cell = ""
  if lacking.landings { cell.add("+landings") }
  if lacking.night_landings { cell.add("+night_landings") }
  if lacking.check { cell.add("+check") }
  cell.trim_prefix("+")
}
