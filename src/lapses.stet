// The runs of days on which a pilot wasn't current.
//
// What a pilot lacks can only change when a flight enters their ninety days or leaves them, or when
// a check expires. So this steps from one of those to the next, however long the period is.
part proofs/lapses

import time { Date }
import ./currency { Day, Lacking, Minimums, Month, Window, earliest_day, landing_days, window_on }
import ./fleet { Pilot, logbook_shows_current }
import ./history { History }
import ./logbook { Entry }
import ./scan { landings_in, night_landings_in }
import ./tally { Logged, has_check_on, has_flight_on, is_same_logbook }

pub data Period { first: Day, last: Day } where first <= last

pub data FlownDay { day: Day, lacking: Lacking }

// `lacking` has all that was unmet on any of its days.
pub data Lapse {
  first: Day,
  last: Day,
  lacking: Lacking,
  flown: List<FlownDay>,
  last_current: Day?,
}

// Returns the pilot's lapses in order.
pub fn find(pilot: Pilot, period: Period, minimums: Minimums) -> List<Lapse> {
  claim every logged: Logged {
    if pilot.stands_for(logged) {
      are_lapses(result, logged.entries, period.first, period.last, minimums)
    }
  }

  history = pilot.whole_history()
  found = find_in(history, period, minimums)
  prove every logged: Logged {
    if pilot.stands_for(logged) {
      are_lapses(found, logged.entries, period.first, period.last, minimums)
    }
  } by {
    same_logbooks_agree(history.entries, logged.entries, period.last, minimums)
    agreeing_logbooks_share_lapses(found, history.entries, logged.entries, period, minimums)
  }

  found
}

fn find_in(history: History, period: Period, minimums: Minimums) -> List<Lapse> {
  claim are_lapses(result, history.entries, period.first, period.last, minimums)

  var lapses = List<Lapse>(), last_current: Day? = none

  // The last current day may be long before the period, so this begins with the first flight.
  var day: Int = history.next_flight(earliest_day) else return []
  var month = Month.of(i32(day))
  while day <= period.last {
    // The last current day is right for the days before this one.
    invariant is_last_current(history.entries, day - 1, minimums, last_current)

    // The lapses so far are those of a period that ends the day before.
    invariant are_lapses(lapses, history.entries, period.first, min(day - 1, period.last), minimums)

    if day > month.last_day { month = Month.of(i32(day)) }
    limit = if day < period.first { period.first - 1 } else { period.last }
    stretch = stretch_from(history, month, i32(day), limit, minimums)
    if stretch.lacking.is_empty() {
      last_current = stretch.last
    } else if day >= period.first {
      spec before = lapses
      add_stretch(edit lapses, stretch, last_current)
      proof adding_a_stretch(
        lapses, before, stretch, last_current, history.entries, period.first, minimums,
      )
    }

    day = stretch.last + 1
  }

  lapses
}

// Some days that all lack the same. Only the first may have been flown.
data Stretch { first: Day, last: Day, lacking: Lacking, is_flown: Bool }

fn stretch_from(
  history: History,
  month: Month,
  first: Day,
  limit: Day,
  minimums: Minimums,
) -> Stretch {
  proved require month.first_day <= first <= min(limit, month.last_day)
  claim result.first == first
    and result.last <= limit
    and result.is_right(history.entries, minimums)

  window = month.window(first)
  standing = history.standing(window)

  var last = limit
  if history.next_flight(first + 1) is some(next) { last = min(last, next - 1) }
  if history.next_flight(window.landings_from) is some(oldest) {
    last = min(last, oldest + (landing_days - 1))
  }

  // A check only expires as a month ends.
  lacking = currency.lacking(standing, window, minimums)
  if not lacking.check { last = min(last, month.last_day) }

  prove every day: Day {
    if first <= day <= last { lacking_on(history.entries, day, minimums) == lacking }
  } by {
    steady_days(history.entries, first, day, month, minimums)
  }

  Stretch { first, last, lacking, is_flown: history.next_flight(first) == first }
}

fn add_stretch(edit lapses: List<Lapse>, stretch: Stretch, last_current: Day?) {
  claim adds_stretch(lapses, old lapses, stretch, last_current)

  Stretch { first, last, lacking, is_flown } = stretch
  if lapses.last()?.last != first - 1 {
    lapses.push(Lapse { first, last, lacking, flown: [], last_current })
  }

  edit lapse = lapses[lapses.size - 1]
  lapse.last = last
  lapse.lacking = lapse.lacking.plus(lacking)
  if is_flown { lapse.flown.push(FlownDay { day: first, lacking }) }
}

// What was unmet on a day, in terms of the entries alone.
pub spec fn lacking_on(entries: [Entry], day: Day, minimums: Minimums) -> Lacking {
  opaque

  claim result.is_empty() == logbook_shows_current(entries, window_on(day), minimums)

  Lacking {
    landings: landings_in(entries, day - 89, day) < minimums.landings,
    night_landings: night_landings_in(entries, day - 89, day) < minimums.night_landings,
    check: not any entry in entries { entry.is_check and window_on(day).has_check(entry.day) },
  }
}

spec fn has_flown_by(entries: [Entry], day: Int) -> Bool {
  any entry in entries { entry.day <= day }
}

spec fn Lapse.has(self, day: Int) -> Bool { @first <= day <= @last }

spec fn is_in_a_lapse(found: [Lapse], day: Int) -> Bool {
  any lapse in found { lapse.has(day) }
}

// Whether these are the lapses from the first day through the last. No two touch, so each is as
// long as it can be.
pub spec fn are_lapses(
  found: [Lapse],
  entries: [Entry],
  first: Int,
  last: Int,
  minimums: Minimums,
) -> Bool {
  (every at, lapse in found {
    first <= lapse.first <= lapse.last <= last
      and lapse.is_described(entries, minimums)
      and every earlier in 0..at { found[earlier].last + 1 < lapse.first }
  })
    and every day: Day {
      if first <= day <= last {
        is_in_a_lapse(found, day)
          == (has_flown_by(entries, day) and not lacking_on(entries, day, minimums).is_empty())
      }
    }
}

spec fn Lapse.is_described(self, entries: [Entry], minimums: Minimums) -> Bool {
  opaque

  @has_its_reasons(entries, minimums)
    and @has_its_flights(entries, minimums)
    and is_last_current(entries, @first - 1, minimums, @last_current)
}

spec fn Lapse.has_its_reasons(self, entries: [Entry], minimums: Minimums) -> Bool {
  @lacking.landings == (any day: Day { @has(day) and lacking_on(entries, day, minimums).landings })
    and @lacking.night_landings == (any day: Day {
      @has(day) and lacking_on(entries, day, minimums).night_landings
    })
    and @lacking.check == (any day: Day { @has(day) and lacking_on(entries, day, minimums).check })
}

spec fn Lapse.has_its_flights(self, entries: [Entry], minimums: Minimums) -> Bool {
  (every at, flown in @flown {
    @has(flown.day)
      and has_flight_on(entries, flown.day)
      and flown.lacking == lacking_on(entries, flown.day, minimums)
      and every earlier in 0..at { @flown[earlier].day < flown.day }
  })
    and every entry in entries {
      if @has(entry.day) {
        any flown in @flown { flown.day == entry.day }
      }
    }
}

// Whether `found` is the latest day up to `last` on which the pilot was current, or none if they
// never were.
spec fn is_last_current(entries: [Entry], last: Int, minimums: Minimums, found: Day?) -> Bool {
  (if found is some(day) {
    day <= last and lacking_on(entries, day, minimums).is_empty()
  } else {
    true
  })
    and every day: Day {
      if day <= last and lacking_on(entries, day, minimums).is_empty() {
        found is some(latest) and day <= latest
      }
    }
}

// From a pilot's first flight on, `current` lists them on a day or it's in one lapse, and never
// both.
pub proof fn each_day_is_current_or_in_one_lapse(
  found: [Lapse],
  entries: [Entry],
  period: Period,
  minimums: Minimums,
  date: Date,
) {
  spec day = currency.day_of(date)

  require are_lapses(found, entries, period.first, period.last, minimums)
  require period.first <= day <= period.last, has_flown_by(entries, day)

  claim found.count(lapse => lapse.has(day))
    == if logbook_shows_current(entries, Window.ending(date), minimums) { 0 } else { 1 }
}

// No day on which a pilot flew and wasn't current is hidden, or reported twice.
pub proof fn each_day_flown_is_reported_once(
  found: [Lapse],
  entries: [Entry],
  period: Period,
  minimums: Minimums,
  date: Date,
) {
  spec day = currency.day_of(date)

  require are_lapses(found, entries, period.first, period.last, minimums)
  require period.first <= day <= period.last

  claim found.sum(lapse => lapse.flown.count(flown => flown.day == day)) == Int(
    has_flight_on(entries, day)
      and not logbook_shows_current(entries, Window.ending(date), minimums)
  )

  one_lapse_at_most(found, day)
  flown_days_add_up(found, entries, minimums, day)
}

// Flights after the period change nothing, wherever they are in the logbook.
pub proof fn later_flights_are_ignored(
  found: [Lapse],
  entries: [Entry],
  period: Period,
  minimums: Minimums,
) {
  spec earlier = entries.filter(entry => entry.day <= period.last)

  claim are_lapses(found, entries, period.first, period.last, minimums)
    == are_lapses(found, earlier, period.first, period.last, minimums)

  prove agree_through(entries, earlier, period.last, minimums)
  if are_lapses(found, entries, period.first, period.last, minimums) {
    agreeing_logbooks_share_lapses(found, entries, earlier, period, minimums)
  } else if are_lapses(found, earlier, period.first, period.last, minimums) {
    // Agreeing goes both ways.
    agreeing_logbooks_share_lapses(found, earlier, entries, period, minimums)
  }
}
