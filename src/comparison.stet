// Checks an index against the plain scan of its logbook, and times the two.
import parallel
import random
import time { Date }
import extra/timing
import ./currency { Day, Standing, Window, landing_days }
import ./fleet
import ./fleet_scan
import ./flights { Flights }

pub type DateCount = Int where 1 <= it <= 3_652_425  // The calendar has no more days than this.

// Returns `count` dates spread evenly over the days that are worth trying, or every one of those
// if there are fewer. They're shuffled, so that one lookup doesn't warm the cache for the next.
pub fn sample_dates(flights: Flights, count: DateCount) -> List<Date> {
  days = days_to_try(flights.days_flown())
  if days.is_empty() { return [] }

  last = days.size - 1
  steps = min(count - 1, last)
  var dates = List.filled_by(steps + 1, step => {
    Date.from_day_number(days[last - last * step / max(steps, 1)])
  })

  var rng = random.new(1)
  rng.shuffle(edit dates)
  dates
}

// Returns the days from the first flight through the last that have a flight in their window.
fn days_to_try(flown: [Day]) -> List<Day> {
  var days = List<Day>()
  for at, flight in flown {
    end = if flown.get(at + 1) is some(next) {
      min(next, flight + landing_days)
    } else {
      flight + 1
    }

    for day in flight..end { days.push(day) }
  }

  days
}

// Some pilot's counts or last check differ on this date.
pub data Disagreement { date: Date }

// However slow a case is, extra/timing gives it six rounds, so no round's dates are left out.
const rounds_in_run = 6
const usual_runs = 3
const max_dates_in_round = 64  // A round holds all of its answers.
const time_per_run = 1ms       // A case that's quicker than this repeats its dates.

// Answers every date both ways, and returns a table of how long each way takes for one date.
//
// A scan of a large logbook is slow, so the dates are shared out among the rounds, and the answers
// that are timed are also the ones that are compared.
pub fn check_and_time(flights: Flights, index: [fleet.Pilot], dates: [Date]) -> Text {
  require dates.size >= 1

  rounds = share_out(dates)
  var cases = run_rounds(flights, index, rounds[..rounds_in_run])
  for later in rounds[rounds_in_run..].chunks(rounds_in_run) {
    for at, case in run_rounds(flights, index, later) {
      cases[at].samples_ns.extend(case.samples_ns)
    }
  }

  timing.Report { cases }.comparison_text("scan")
}

// Returns each round's dates. One is repeated only if there are fewer dates than rounds.
fn share_out(dates: [Date]) -> List<[Date]> {
  require dates.size >= 1

  count = rounds_in_run * max(usual_runs, dates.size.ceil_div(rounds_in_run * max_dates_in_round))
  List.filled_by(count, round => {
    first = dates.size * round / count
    dates[first..max(dates.size * (round + 1) / count, first + 1)]
  })
}

fn run_rounds(flights: Flights, index: [fleet.Pilot], rounds: [[Date]]) -> List<timing.Case> {
  var calls = 0
  options = timing.Options { rounds: rounds_in_run, time_per_case: time_per_run }
  report = timing.run(options, (edit bench) => {
    // The first call only warms up, and one date is enough for that.
    run_round(
      edit bench,
      flights,
      index,
      if calls == 0 { rounds[0][..1] } else { rounds[calls - 1] },
    )
    calls += 1
  })

  // A clock that doesn't advance ends the run early, but every date still has to be checked.
  for date in rounds[calls - 1..].flat_map(round => round.list()) {
    if by_scan(flights, date) != by_index(index, date) { fail Disagreement { date } }
  }

  report.cases
}

fn run_round(edit bench: timing.Bench, flights: Flights, index: [fleet.Pilot], dates: [Date]) {
  var scanned = dates.map(_ => List<Standing>()), looked_up = dates.map(_ => List<Standing>())
  inputs = timing.inputs(List.filled_by(dates.size, at => at))
  bench.time("scan", inputs, at => { scanned[at] = by_scan(flights, dates[at]) })
  bench.time("index", inputs, at => { looked_up[at] = by_index(index, dates[at]) })
  for at, date in dates {
    if scanned[at].size != flights.pilots.size { panic("a round tries each of its dates") }
    if scanned[at] != looked_up[at] { fail Disagreement { date } }
  }
}

fn by_scan(flights: Flights, date: Date) -> List<Standing> {
  fleet_scan.standings(flights, Window.ending(date))
}

const pilots_for_core = 128

// The scan uses every core, and so does this, as the commands do.
fn by_index(index: [fleet.Pilot], date: Date) -> List<Standing> {
  window = Window.ending(date)
  if index.size <= pilots_for_core { return fleet.standings(index, window) }
  parallel
    .map(index.chunks(pilots_for_core).list(), pilots => fleet.standings(pilots, window))
    .flatten()
}
