// One pilot's index of any flights, usually their loose ones. It keeps running totals for each day
// that has one, so a window's landings are the difference of two totals, however long the logbook.
import ./currency { Day, Standing, Window, earliest_day }
import ./day_set { DaySet, is_ascending, is_count_through }
import ./logbook { Entry }
import ./scan { is_last_check, is_standing, landings_in, night_landings_in }
import ./tally { Kind, has_check_on, has_flight_on, is_same_logbook, tally }

// What the logbook adds up to by the end of a day.
data RunningTotals { landings: u32 = 0, night_landings: u32 = 0, last_check: Day? = none }

// `totals[n]` covers the first n days that were flown. `entries` is the logbook that it stands for.
pub type History {
  flown: DaySet,
  totals: List<RunningTotals>,
  pub readonly entries: ProofOnly<List<Entry>>,
}
  claim adds_up(@entries, @flown.days, @totals) and lists_days(@entries, @flown.days)

// A running total doesn't fit in a u32.
pub data TotalOverflow {}

// The entries may be in any order.
pub fn History.of(entries: [Entry]) -> History {
  claim if succeeds { result.entries == entries }
  claim fails == has_too_many_landings(entries)

  var by_day = copy entries
  by_day.sort_by_int(entry => entry.day)
  (days, totals) = running_totals(by_day)
  History { flown: DaySet.of(days), totals, entries: proof_only(entries) }
}

fn running_totals(by_day: [Entry]) -> (List<Day>, List<RunningTotals>) {
  proved require by_day.sorted((a, b) => a.day < b.day)
  claim if succeeds {
    is_ascending(result.0) and adds_up(by_day, result.0, result.1) and lists_days(by_day, result.0)
  }

  claim fails == has_too_many_landings(by_day)

  var days = List<Day>(), totals: List<RunningTotals> = [RunningTotals {}]
  days.reserve(by_day.size)
  totals.reserve(by_day.size)
  for at, entry in by_day {
    invariant is_ascending(days) and adds_up(by_day[..at], days, totals)
    invariant lists_days(by_day[..at], days)
    invariant totals[days.size].landings == by_day[..at].sum(done => Int(done.landings))
    invariant totals[days.size].night_landings == by_day[..at].sum(done => Int(done.night_landings))

    next = totals[days.size].plus(entry)
    if days.last() == entry.day {
      totals[days.size] = next
    } else {
      days.push(entry.day)
      totals.push(next)
    }
  }

  (days, totals)
}

fn RunningTotals.plus(self, entry: Entry) -> RunningTotals {
  RunningTotals {
    landings: @landings.checked_add(entry.landings) else fail TotalOverflow {},
    night_landings: @night_landings.checked_add(entry.night_landings) else fail TotalOverflow {},
    last_check: if entry.is_check { entry.day } else { @last_check },
  }
}

// Returns the shortest logbook that has this history: one entry for each day flown, in order.
pub fn History.daily_entries(self) -> List<Entry> {
  claim is_same_logbook(result, @entries)

  daily = List.filled_by(@flown.days.size, at => Entry {
    day: @flown.days[at],
    landings: @totals[at + 1].landings - @totals[at].landings,
    night_landings: @totals[at + 1].night_landings - @totals[at].night_landings,
    is_check: @totals[at + 1].last_check == @flown.days[at],
  })

  prove every day: Int {
    has_check_on(daily, day) == has_check_on(@entries, day) and every kind: Kind {
      tally(daily, day, day, kind) == tally(@entries, day, day, kind)
    }
  } by {
    if earliest_day <= day <= 1 << 32 {
      spec count = @flown.count_through(day)
      spec is_flown = count > 0 and @flown.days[count - 1] == day
      prove is_count_through(@flown.days, day - 1, count - Int(is_flown))
      prove are_totals(@entries, day - 1, @totals[count - Int(is_flown)])
      tally.tally_counts_landings(@entries, earliest_day, day)
      tally.tally_counts_landings(@entries, earliest_day, day - 1)
      prove every kind: Kind {
        tally(daily, day, day, kind) == tally(@entries, day, day, kind)
      } by {
        tally.tally_splits(@entries, earliest_day, day - 1, day, kind)
        if is_flown { tally.only_entry_on_its_day(daily, count - 1, kind) }
      }
    }
  }

  prove every at, day in @flown.days { daily[at].day == day }
  prove tally.has_same_days(daily, @entries)
  daily
}

// Returns the first day with a flight that's on or after this one.
pub inline fn History.next_flight(self, day: i32) -> Day? {
  claim if result is some(next) { day <= next and has_flight_on(@entries, next) }
  claim every entry in @entries {
    entry.day < day or (result is some(next) and next <= entry.day)
  }

  @flown.days.get(@flown.count_through(Int(day) - 1))
}

pub fn History.standing(self, window: Window) -> Standing {
  claim is_standing(@entries, window, result)

  (landings, night_landings) = @jump(window)
  Standing { landings, night_landings, last_check: @totals_through(window.last_day).last_check }
}

// Returns the window's landings and night landings, from the totals at its two ends.
inline fn History.jump(self, window: Window) -> (Int, Int) {
  claim same as History.walk

  first = Int(window.landings_from)
  before = @totals_through(first - 1)
  through = @totals_through(window.last_day)

  // Each day of the walk ends where a jump to that day would.
  prove every i in 0..window.last_day - first + 2 {
    History.walk.after(i).landings == @totals_through(first + i - 1).landings - before.landings
      and History.walk.after(i).night_landings
        == @totals_through(first + i - 1).night_landings - before.night_landings
  }

  (Int(through.landings) - before.landings, Int(through.night_landings) - before.night_landings)
}

// The plain version of `jump`, which counts the window's days one by one.
fn History.walk(self, window: Window) -> (Int, Int) {
  var landings = 0, night_landings = 0
  for day in Int(window.landings_from)..window.last_day + 1 {
    at = @flown.days.find_where(flown => flown == day) else continue
    landings += Int(@totals[at + 1].landings) - @totals[at].landings
    night_landings += Int(@totals[at + 1].night_landings) - @totals[at].night_landings
  }

  (landings, night_landings)
}

inline fn History.totals_through(self, day: Int) -> RunningTotals {
  require -1 << 32 <= day <= 1 << 32
  claim never panics
  claim are_totals(@entries, day, result)

  @totals[@flown.count_through(day)]
}

pub spec fn has_too_many_landings(entries: [Entry]) -> Bool {
  entries.sum(entry => Int(entry.landings)) > u32.max_value()
    or entries.sum(entry => Int(entry.night_landings)) > u32.max_value()
}

spec fn are_totals(entries: [Entry], day: Int, totals: RunningTotals) -> Bool {
  totals.landings == landings_in(entries, earliest_day, day)
    and totals.night_landings == night_landings_in(entries, earliest_day, day)
    and is_last_check(entries, day, totals.last_check)
}

spec fn lists_days(entries: [Entry], days: [Day]) -> Bool {
  (every day in days { has_flight_on(entries, day) })
    and every entry in entries { days.has(entry.day) }
}

// Whether every day, flown or not, has the right totals.
spec fn adds_up(entries: [Entry], days: [Day], totals: [RunningTotals]) -> Bool {
  totals.size == days.size + 1 and every day: Int {
    every count in 0..totals.size {
      if is_count_through(days, day, count) { are_totals(entries, day, totals[count]) }
    }
  }
}
