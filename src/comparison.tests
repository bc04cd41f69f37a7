import ./currency { Day }
import ./index_file { Index }
import ./logbook
import ./samples

fn flying_on(days: [Day]) -> Flights {
  samples.flights_of_ann(days.map(day => samples.flight(day, 1)))
}

fn sampled_days(days: [Day], count: DateCount) -> List<Int> {
  sample_dates(flying_on(days), count).map(date => Int(date.day_number())).sorted()
}

test "the dates run evenly from the first flight to the last, with no repeats" {
  expect sampled_days([50, 100, 0, 7], 5) == [0, 25, 50, 75, 100]
  expect sampled_days([1, -1], 100) == [-1, 0, 1]
  expect sampled_days([3, 9], 1) == [9]
  expect sampled_days([3], 100) == [3]
  expect sampled_days([], 100).is_empty()
}

test "one mistyped year leaves nearly all of the dates among forty years of flights" {
  mistyped = currency.day_of(Date { year: 202, month: 3, day: 4 })
  monthly: List<Day> = List.filled_by(480, month => i32(30 * month))
  expect sampled_days(monthly + [mistyped], 100).count(day => day >= 0) == 99
}

test "the dates are spread evenly over just the days that have a flight in their window" (run: u8) {
  pilots = samples.any_pilots(1 + run % 3, 1 + run % 70)
  flown = pilots.flat_map(pilot => pilot.entries.map(entry => Int(entry.day)))
  last = flown.max() else panic("each pilot has a flight")
  var allowed = flown.flat_map(day => List.filled_by(90, later => day + later)).sorted()
  allowed.dedup()
  allowed.retain(day => day <= last)

  count = each(1, 2, 100, allowed.size, allowed.size + 1)
  dates = sample_dates(samples.in_sections(pilots, 1 + run % 4), count)
  days = dates.map(date => Int(date.day_number())).sorted()
  expect days.all(day => flown.any(flight => 0 <= day - flight < 90))
  expect days.size == min(count, allowed.size) and days.last() == last

  // Each is less than one allowed day from its exact share of the way.
  steps = days.size - 1
  for step, day in days[..steps] {
    at = allowed.partition_point(earlier => earlier < day)
    expect (at * steps - (allowed.size - 1) * step).abs() < steps
  }
}

test "a logbook with no gap has its dates spread over the calendar" (gaps: List<u8>, count: u8) {
  var days: List<Day> = [0], last: Day = 0
  for gap in gaps {
    last += 90 - gap % 91
    days.push(last)
  }

  steps = min(Int(count), Int(last))
  expect sampled_days(days, Int(count) + 1)
    == List.filled_by(steps + 1, step => last - last * step / max(steps, 1)).sorted()
}

fn first_days(count: Size) -> List<Date> { List.filled_by(count, day => Date.from_day_number(day)) }

test "every date is in a round, and in just one if there are enough to go round" {
  dates = first_days(each(1, 7, 17, 18, 19, 100, 1153, 5000))
  rounds = share_out(dates)
  expect rounds.size >= 18 and rounds.size % rounds_in_run == 0
  expect rounds.all(round => 1 <= round.size <= max_dates_in_round)

  var tried = rounds.flat_map(round => round.list())
  if dates.size < 18 { tried.dedup() }
  expect tried == dates
}

test "an index that's missing a flight is caught, whichever date it shows on" {
  dates = first_days(each(2, 45))
  missing = each(1..dates.size)
  pilots = flying_on([0, i32(missing)])
  expect check_and_time(pilots, Index.of(pilots).pilots(), dates).contains("against scan")

  expected = Disagreement { date: dates[missing] }
  expect check_and_time(pilots, Index.of(flying_on([0])).pilots(), dates) fails expected
}

// Time is simulated here, so the test above gets no further than the warm-up's round.
test "a timed round catches a missing flight too" {
  pilots = flying_on([0, 3])
  encoded = Index.of(flying_on([0]))
  index = encoded.pilots()
  expected = Disagreement { date: Date.from_day_number(3) }
  expect timing.run(
    (edit bench) => run_round(edit bench, pilots, index, first_days(5))
  ) fails expected
}

test "in a fleet that's shared among cores, a flight that any one pilot is missing is caught" {
  entry = logbook.Entry { day: 1, landings: 1, night_landings: 0, is_check: false }
  var pilots = List.filled_by(2 * pilots_for_core + 1, number => logbook.PilotEntries {
    name: "pilot {number.zero_pad(3)}",
    entries: List.filled(1 + number % 3, entry),
  })

  whole = Flights.of(pilots)
  expect check_and_time(whole, Index.of(whole).pilots(), first_days(2)).contains("against scan")

  _ = pilots[each(0, pilots_for_core, 2 * pilots_for_core)].entries.pop()
  lacking = Index.of(Flights.of(pilots))
  expected = Disagreement { date: Date.from_day_number(1) }
  expect check_and_time(whole, lacking.pilots(), first_days(2)) fails expected
}
