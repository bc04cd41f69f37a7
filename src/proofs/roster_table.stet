// Why the sweep, which has its own way of applying each rule, judges a pilot as the rules do.
part of roster_table

spec fn was_current(pilot: Pilot, day: Day, minimums: Minimums) -> Bool {
  opaque

  logbook_shows_current(pilot.entries(), window_on(day), minimums)
}

// Whether the word has a bit for each of the pilots who was current, and no other.
spec fn is_roster(word: u64, group: [Pilot], day: Day, minimums: Minimums) -> Bool {
  every k in 0..64 {
    has_bit(word, k) == (k < group.size and was_current(group[k], day, minimums))
  }
}

spec fn Table.has_rosters(self, groups: [[Pilot]], dates: [Date], minimums: Minimums) -> Bool {
  @groups.size == groups.size and @rows.size == dates.size and every g in 0..groups.size {
    every d in 0..dates.size {
      @rows[d] < @groups[g].size
        and is_roster(@groups[g][@rows[d]], groups[g], currency.day_of(dates[d]), minimums)
    }
  }
}

proof fn rosters_answer(
  answers: Table,
  pilots: [Pilot],
  groups: [[Pilot]],
  dates: [Date],
  minimums: Minimums,
) {
  require groups.size == (pilots.size + 63) / 64
  require every g, group in groups {
    identical(group, pilots[64 * g..min(64 * g + 64, pilots.size)])
  }

  require answers.has_rosters(groups, dates, minimums)
  claim every d, date in dates {
    every p in 0..64 * answers.groups.size {
      answers.says_current(p, d)
        == (p < pilots.size
          and logbook_shows_current(pilots[p].entries(), Window.ending(date), minimums))
    }
  } by {
    currency.window_on_its_day(date)
    prove is_roster(
      answers.groups[p / 64][answers.rows[d]],
      groups[p / 64],
      currency.day_of(date),
      minimums,
    )
  }
}

spec fn is_in_order(checks: [Day]) -> Bool {
  every later in 0..checks.size {
    every earlier in 0..later { checks[earlier] <= checks[later] }
  }
}

spec fn lists_checks(checks: [Day], entries: [Entry]) -> Bool {
  (every check in checks { has_check_on(entries, check) }) and every entry in entries {
    if entry.is_check { checks.has(entry.day) }
  }
}

spec fn is_checked(checks: [Day], day: Int) -> Bool {
  any check in checks { check <= day <= last_counted(check) }
}

spec fn is_in(spans: [(Int, Int)], day: Int) -> Bool {
  any span in spans { span.0 <= day <= span.1 }
}

// Whether the spans are in order, with no day in two of them.
spec fn are_apart(spans: [(Int, Int)], first: Int, last: Int) -> Bool {
  every at, span in spans {
    first <= span.0 <= span.1 <= last and every earlier in 0..at { spans[earlier].1 < span.0 }
  }
}

spec fn had_landings(pilot: Pilot, day: Int, minimums: Minimums) -> Bool {
  opaque

  tally(pilot.entries(), day - 89, day, :any_time) >= minimums.landings
    and tally(pilot.entries(), day - 89, day, :at_night) >= minimums.night_landings
}

proof fn current_is_checked_and_landed(pilot: Pilot, checks: [Day], day: Day, minimums: Minimums) {
  require lists_checks(checks, pilot.entries())
  claim was_current(pilot, day, minimums)
    == (is_checked(checks, day) and had_landings(pilot, day, minimums))

  tally.tally_counts_landings(pilot.entries(), day - 89, day)
}

spec fn totals_in(entries: [Entry], first: Int, last: Int) -> Int {
  tally(entries, first, last, :any_time) + (1 << 32) * tally(entries, first, last, :at_night)
}

spec fn has_enough(before: PairedTotals, through: PairedTotals, minimums: Minimums) -> Bool {
  Int(through & 0xffff_ffff) - Int(before & 0xffff_ffff) >= minimums.landings
    and Int(through >> 32) - Int(before >> 32) >= minimums.night_landings
}

proof fn days_accumulate(entries: [Entry], start: Int, by_day: [PairedTotals], last: Int) {
  require 0 <= last < by_day.size
  require every n in 0..by_day.size { by_day[n] == totals_in(entries, start + n, start + n) }
  claim by_day[..last + 1].sum() == totals_in(entries, start, start + last)

  if last > 0 { days_accumulate(entries, start, by_day, last - 1) }
}

// A pilot's landings fit in the low half, so they never carry into the night landings.
proof fn totals_differ_by_window(
  pilot: Pilot,
  start: Int,
  day: Int,
  before: PairedTotals,
  through: PairedTotals,
  minimums: Minimums,
) {
  require start <= day - 90
  require before == totals_in(pilot.entries(), start, day - 90)
  require through == totals_in(pilot.entries(), start, day)
  claim has_enough(before, through, minimums) == had_landings(pilot, day, minimums)

  unfold had_landings(pilot, day, minimums)
  prove tally(pilot.entries(), start, day, :any_time)
    <= pilot.entries().sum(entry => Int(entry.landings))
  tally.tally_splits(pilot.entries(), start, day - 90, day, :any_time)
  tally.tally_splits(pilot.entries(), start, day - 90, day, :at_night)
}
