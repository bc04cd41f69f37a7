// What it takes to be current. The index and the plain scan each find a pilot's Standing in their
// own way, and this module judges it.
import cli
import time { Date }

// Days since 1970-01-01, as Date.day_number counts them.
pub type Day = i32 where earliest_day <= it <= latest_day

pub const earliest_day = -719_528  // 0000-01-01
pub const latest_day = 2_932_896   // 9999-12-31

pub const landing_days = 90
const check_months = 6

pub fn day_of(date: Date) -> Day {
  claim result == date.day_number()

  i32(date.day_number())
}

// The days that count toward being current on one date. It takes some calendar arithmetic, so it's
// worked out once for the date and shared by all the pilots.
pub data Window { landings_from: i32, checks_from: Day, last_day: Day }
  where landings_from <= last_day

pub fn Window.ending(date: Date) -> Window {
  claim never panics
  claim result.last_day == date.day_number()
  claim result.last_day - result.landings_from + 1 == 90

  // Early in the year 0, the window begins where the calendar does.
  first_month = date.plus_months(-check_months) else Date { year: 0, month: 1, day: 1 }
  Window {
    landings_from: day_of(date) - (landing_days - 1),
    checks_from: day_of(Date { ..first_month, day: 1 }),
    last_day: day_of(date),
  }
}

// The windows that end in one calendar month all take checks from the same day, so a sweep through
// the days only needs calendar arithmetic once a month.
pub type Month { pub readonly first_day: Day, pub readonly last_day: Day, checks_from: Day }
  claim every day: Day {
    if @first_day <= day <= @last_day { window_on(day).checks_from == @checks_from }
  }

pub fn Month.of(day: Day) -> Month {
  claim result.first_day <= day <= result.last_day

  date = Date.from_day_number(day)
  Month {
    first_day: day_of(Date { ..date, day: 1 }),
    last_day: day_of(Date { ..date, day: time.days_in_month(date.year, date.month) }),
    checks_from: Window.ending(date).checks_from,
  }
}

pub fn Month.window(self, day: Day) -> Window {
  require @first_day <= day <= @last_day
  claim result == window_on(day)

  Window { landings_from: day - (landing_days - 1), checks_from: @checks_from, last_day: day }
}

// What a pilot's logbook shows for one window. `last_check` is the latest instrument check up to
// the window's last day, even if it has expired.
pub data Standing { landings: Int, night_landings: Int, last_check: Day? }

// The standing from two parts of a logbook together.
pub inline fn Standing.plus(self, other: Standing) -> Standing {
  Standing {
    landings: @landings + other.landings,
    night_landings: @night_landings + other.night_landings,
    last_check: if @last_check is some(check) {
      max(check, other.last_check else check)
    } else {
      other.last_check
    },
  }
}

const usual_minimum = 3

// These are also options on the command line, and the comments beside them are their help.
pub data Minimums {
  landings: Size = usual_minimum,        // landings needed in the ninety days
  night_landings: Size = usual_minimum,  // night landings needed in the ninety days
}

pub Minimums is cli.Cli

pub fn Window.has_check(self, check: Day) -> Bool { @checks_from <= check <= @last_day }

pub fn is_current(standing: Standing, window: Window, minimums: Minimums) -> Bool {
  standing.landings >= minimums.landings
    and standing.night_landings >= minimums.night_landings
    and standing.last_check is some(check)
    and window.has_check(check)
}

// The requirements that aren't met.
pub data Lacking { landings: Bool = false, night_landings: Bool = false, check: Bool = false }

pub fn Lacking.is_empty(self) -> Bool { not (@landings or @night_landings or @check) }

pub fn Lacking.plus(self, other: Lacking) -> Lacking {
  Lacking {
    landings: @landings or other.landings,
    night_landings: @night_landings or other.night_landings,
    check: @check or other.check,
  }
}

pub fn lacking(standing: Standing, window: Window, minimums: Minimums) -> Lacking {
  claim result.is_empty() == is_current(standing, window, minimums)

  Lacking {
    landings: standing.landings < minimums.landings,
    night_landings: standing.night_landings < minimums.night_landings,
    check: not (standing.last_check is some(check) and window.has_check(check)),
  }
}

// The last date on which a check counts, or none if that's after the year 9999.
pub fn check_expiry(check: Date) -> Date? {
  claim never panics
  claim (result is none) == (check.year == 9999 and check.month > 6)
  claim if result is some(last) {
    month_number(last) == month_number(check) + 6
      and last.day == month_length(last.year, last.month)
  }

  later = try check.plus_months(check_months)
  Date { ..later, day: time.days_in_month(later.year, later.month) }
}

spec fn month_number(date: Date) -> Int { date.year * 12 + date.month }

spec fn month_length(year: Int, month: Int) -> Int {
  is_leap = year % 4 == 0 and (year % 100 != 0 or year % 400 == 0)
  match month {
    2 => if is_leap { 29 } else { 28 }
    4 | 6 | 9 | 11 => 30
    else => 31
  }
}

// A window looks back from a date, and an expiry looks forward from a check. They always agree.
pub proof fn check_counts_through_its_expiry(check: Date, date: Date) {
  claim Window.ending(date).has_check(day_of(check))
    == (check <= date and (if check_expiry(check) is some(last) { date <= last } else { true }))
}

pub spec fn window_on(day: Day) -> Window {
  opaque

  claim result.last_day == day and result.landings_from == day - 89

  Window.ending(Date.from_day_number(day))
}

// The last day in the calendar on which a check counts.
pub spec fn last_counted(check: Day) -> Day {
  opaque

  if check_expiry(Date.from_day_number(check)) is some(last) { day_of(last) } else { latest_day }
}

pub proof fn window_on_its_day(date: Date) { claim window_on(day_of(date)) == Window.ending(date) }

pub proof fn check_counts_for_a_span(check: Day, day: Day) {
  about window_on(day), last_counted(check)
  claim window_on(day).has_check(check) == (check <= day <= last_counted(check))

  // This is the same rule, in day numbers.
  check_counts_through_its_expiry(Date.from_day_number(check), Date.from_day_number(day))
}

pub proof fn check_lasts_under_seven_months(check: Day) {
  about last_counted(check)
  claim check <= last_counted(check) <= check + 7 * 31
}

pub proof fn later_checks_last_longer(earlier: Day, later: Day) {
  require earlier <= later
  claim last_counted(earlier) <= last_counted(later)
}
