// The runs of days on which a pilot wasn't current.
//
// What a pilot lacks can only change when a flight enters their ninety days or leaves them, or when
// a check expires. So this steps from one of those to the next, however long the period is.
import ./currency { Day, Lacking, Minimums, Month, earliest_day, landing_days }
import ./fleet { Pilot }
import ./history { History }

pub data Period { first: Day, last: Day } where first <= last

pub data FlownDay { day: Day, lacking: Lacking }

// `lacking` has all that was unmet on any of its days.
pub data Lapse {
  first: Day,
  last: Day,
  lacking: Lacking,
  flown: List<FlownDay>,
  last_current: Day?,
}

// Returns the pilot's lapses in order.
pub fn find(pilot: Pilot, period: Period, minimums: Minimums) -> List<Lapse> {
  history = pilot.whole_history()
  var lapses = List<Lapse>(), last_current: Day? = none

  // The last current day may be long before the period, so this begins with the first flight.
  var day: Int = history.next_flight(earliest_day) else return []
  var month = Month.of(i32(day))
  while day <= period.last {
    if day > month.last_day { month = Month.of(i32(day)) }
    limit = if day < period.first { period.first - 1 } else { period.last }
    stretch = stretch_from(history, month, i32(day), limit, minimums)
    if stretch.lacking.is_empty() {
      last_current = stretch.last
    } else if day >= period.first {
      add_stretch(edit lapses, stretch, last_current)
    }

    day = stretch.last + 1
  }

  lapses
}

// Some days that all lack the same. Only the first may have been flown.
data Stretch { first: Day, last: Day, lacking: Lacking, is_flown: Bool }

fn stretch_from(
  history: History,
  month: Month,
  first: Day,
  limit: Day,
  minimums: Minimums,
) -> Stretch {
  window = month.window(first)
  standing = history.standing(window)

  var last = limit
  if history.next_flight(first + 1) is some(next) { last = min(last, next - 1) }
  if history.next_flight(window.landings_from) is some(oldest) {
    last = min(last, oldest + (landing_days - 1))
  }

  // A check only expires as a month ends.
  lacking = currency.lacking(standing, window, minimums)
  if not lacking.check { last = min(last, month.last_day) }

  Stretch { first, last, lacking, is_flown: history.next_flight(first) == first }
}

fn add_stretch(edit lapses: List<Lapse>, stretch: Stretch, last_current: Day?) {
  Stretch { first, last, lacking, is_flown } = stretch
  if lapses.last()?.last != first - 1 {
    lapses.push(Lapse { first, last, lacking, flown: [], last_current })
  }

  edit lapse = lapses[lapses.size - 1]
  lapse.last = last
  lapse.lacking = lapse.lacking.plus(lacking)
  if is_flown { lapse.flown.push(FlownDay { day: first, lacking }) }
}
