// Checks an index against the plain scan of its logbook, and times the two.
import random
import time { Date }
import extra/timing
import ./currency { Day, Standing, Window }
import ./fleet
import ./logbook
import ./scan

pub type DateCount = Int where 1 <= it <= 3_652_425  // The calendar has no more days than this.

// Returns `count` dates spread evenly from the first flight to the last, or every one of those days
// if there are fewer. They're shuffled, so that one lookup doesn't warm the cache for the next.
pub fn sample_dates(pilots: [logbook.Pilot], count: DateCount) -> List<Date> {
  (first, last) = flying_span(pilots) else return []
  steps = min(count - 1, Int(last) - first)
  var dates = List.filled_by(steps + 1, step => {
    Date.from_day_number(last - (Int(last) - first) * step / max(steps, 1))
  })

  var rng = random.new(1)
  rng.shuffle(edit dates)
  dates
}

fn flying_span(pilots: [logbook.Pilot]) -> (Day, Day)? {
  var span: (Day, Day)? = none
  for pilot in pilots {
    for entry in pilot.entries {
      (first, last) = span else (entry.day, entry.day)
      span = (min(first, entry.day), max(last, entry.day))
    }
  }

  span
}

// Returns a date on which some pilot's counts or last check differ, if there is one.
pub fn find_difference(pilots: [logbook.Pilot], index: [fleet.Pilot], dates: [Date]) -> Date? {
  for date in dates {
    if by_index(index, date) != by_scan(pilots, date) { return date }
  }

  none
}

// Returns a table of how long each takes to answer one date for the whole fleet.
pub fn time_both(pilots: [logbook.Pilot], index: [fleet.Pilot], dates: [Date]) -> Text {
  require dates.size >= 1

  inputs = timing.inputs(dates)

  // A round scans the logbook once for every date, so there are fewer rounds than usual.
  report = timing.run(timing.Options { rounds: 20 }, (edit bench) => {
    bench.time("scan", inputs, date => by_scan(pilots, date))
    bench.time("index", inputs, date => by_index(index, date))
  })

  report.comparison_text("scan")
}

fn by_scan(pilots: [logbook.Pilot], date: Date) -> List<Standing> {
  window = Window.ending(date)
  pilots.map(pilot => scan.standing(pilot.entries, window))
}

fn by_index(index: [fleet.Pilot], date: Date) -> List<Standing> {
  window = Window.ending(date)
  index.map(pilot => pilot.history.standing(window))
}
