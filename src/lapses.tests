import sim
import ./currency { latest_day }
import ./index_file { Index }
import ./samples { any_minimums }

const usual = Minimums { landings: 3, night_landings: 3 }
const calendar = Period { first: earliest_day, last: latest_day }

fn index_of(entries: [Entry]) -> Index { Index.of(samples.flights_of_ann(entries)) }

fn lapses_of(entries: [Entry], period: Period, minimums: Minimums = usual) -> List<Lapse> {
  find(index_of(entries).pilots()[0], period, minimums)
}

// A lapse is a longest run of days in the period, from the first flight on, on which the pilot
// lacks something. This goes a day at a time, with a scan of every entry for each day.
fn plain_lapses(entries: [Entry], period: Period, minimums: Minimums) -> List<Lapse> {
  var lapses = List<Lapse>(), is_in_lapse = false
  for number in Int(period.first)..period.last + 1 {
    day: Day = i32(number)
    lacking = plain_lacking(entries, day, minimums)
    if lacking == Lacking {} or entries.all(entry => entry.day > day) {
      is_in_lapse = false
      continue
    }

    if not is_in_lapse {
      last_current = plain_last_current(entries, day, minimums)
      lapses.push(Lapse { first: day, last: day, lacking, flown: [], last_current })
      is_in_lapse = true
    }

    edit lapse = lapses[lapses.size - 1]
    lapse.last = day
    if lacking.landings { lapse.lacking.landings = true }
    if lacking.night_landings { lapse.lacking.night_landings = true }
    if lacking.check { lapse.lacking.check = true }
    if entries.any(entry => entry.day == day) { lapse.flown.push(FlownDay { day, lacking }) }
  }

  lapses
}

fn plain_lacking(entries: [Entry], day: Day, minimums: Minimums) -> Lacking {
  window = Window.ending(Date.from_day_number(day))
  standing = scan.standing(entries, window)
  Lacking {
    landings: standing.landings < minimums.landings,
    night_landings: standing.night_landings < minimums.night_landings,
    check: not entries.any(entry => entry.is_check and window.has_check(entry.day)),
  }
}

// A current day is within seven months of a check, so no others need be tried.
fn plain_last_current(entries: [Entry], before: Day, minimums: Minimums) -> Day? {
  var end = Int(before)
  for _, check in reverse entries.filter(entry => entry.is_check).sorted_by(entry => entry.day) {
    for day in reverse Int(check.day)..min(end, check.day + 7 * 31) {
      if plain_lacking(entries, i32(day), minimums) == Lacking {} { return i32(day) }
    }

    end = min(end, check.day)
  }

  none
}

fn any_period_near(entries: [Entry]) -> Period {
  near = entries[Sim.below(entries.size)].day + sim.one_of([0, 1, 90, Sim.below(600) - 300])
  first = near.clamp(calendar.first, calendar.last)
  Period { first: i32(first), last: i32(min(first + sim.one_of([0, 1, 90, 400]), calendar.last)) }
}

test "lapses are those of judging each day by a scan" (count: u8) {
  entries = samples.any_pilots(1, 1 + count % 60)[0].entries
  (period, minimums) = (any_period_near(entries), any_minimums())
  expect lapses_of(entries, period, minimums) == plain_lapses(entries, period, minimums)
}

test "from the first flight on, a day is current or in one lapse, and never both" (count: u8) {
  entries = samples.any_pilots(1, 1 + count)[0].entries
  (period, minimums) = (any_period_near(entries), any_minimums())
  index = index_of(entries)
  pilots = index.pilots()
  lapses = find(pilots[0], period, minimums)
  reported = lapses.flat_map(lapse => lapse.flown.map(flown => flown.day))
  for day in period.first..=period.last {
    is_current = fleet.current_on(pilots, Date.from_day_number(day), minimums)[0]
    expect lapses.count(lapse => lapse.first <= day <= lapse.last) + Int(is_current)
      == Int(entries.any(entry => entry.day <= day))
    expect reported.count(flown => flown == day)
      == Int(not is_current and entries.any(entry => entry.day == day))
  }
}

test "nothing flown after the period changes its lapses" (count: u8) {
  entries = samples.any_pilots(1, 1 + count)[0].entries
  (period, minimums) = (any_period_near(entries), any_minimums())
  expect lapses_of(entries, period, minimums)
    == lapses_of(entries.filter(entry => entry.day <= period.last), period, minimums)
}

test "a lapse can reach either end of the calendar" {
  idle = Entry { day: calendar.first, landings: 0, night_landings: 0, is_check: false }
  all = Lacking { landings: true, night_landings: true, check: true }
  whole = Lapse {
    first: calendar.first,
    last: calendar.last,
    lacking: all,
    flown: [FlownDay { day: calendar.first, lacking: all }],
    last_current: none,
  }

  expect lapses_of([idle], calendar) == [whole]

  regained = Entry { day: calendar.last, landings: 3, night_landings: 3, is_check: true }
  expect lapses_of([idle, regained], calendar) == [Lapse { ..whole, last: calendar.last - 1 }]
}

test "a lapse begins the day after a check's month ends, in a leap year or not" {
  year = each(2023, 2024)
  flown = Date { year: year - 1, month: 8, day: each(1, 31) }
  check = Entry { day: currency.day_of(flown), landings: 0, night_landings: 0, is_check: true }
  march = currency.day_of(Date { year, month: 3, day: 1 })
  expect lapses_of([check], calendar, Minimums { landings: 0, night_landings: 0 }) == [
    Lapse {
      first: march,
      last: calendar.last,
      lacking: Lacking { check: true },
      flown: [],
      last_current: march - 1,
    },
  ]
}
