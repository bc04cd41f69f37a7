// Who was current on each of many dates, as a bit for each pilot and date.
part proofs/roster_table

import parallel
import time { Date }
import ./currency { Day, Minimums, Window, landing_days, last_counted, window_on }
import ./fleet { Pilot, logbook_shows_current }
import ./flights { Counts, in_counts, landings_of, night_landings_of }
import ./logbook { Entry }
import ./packed_history
import ./tally { Kind, has_check_on, is_same_logbook, tally }

pub const pilots_in_group = 64

// A sweep of this many days costs about as much as one jump.
const max_days_per_date = 16

const max_check_days = 7 * 31  // A check can't count for longer.

// Bit `n` of `groups[g][rows[d]]` says whether pilot `64 * g + n` was current on date `d`.
pub data Table { groups: List<List<u64>>, rows: List<Size> }

pub spec fn Table.says_current(self, pilot: Int, date: Int) -> Bool {
  @groups.get(pilot / 64) is some(words)
    and @rows.get(date) is some(row)
    and words.get(row) is some(word)
    and has_bit(word, pilot % 64)
}

pub spec fn Table.is_right(self, pilots: [Pilot], dates: [Date], minimums: Minimums) -> Bool {
  every d, date in dates {
    every p, pilot in pilots {
      @says_current(p, d) == logbook_shows_current(pilot.entries(), Window.ending(date), minimums)
    }
  }
}

pub fn Table.of(pilots: [Pilot], dates: [Date], minimums: Minimums) -> Table {
  claim every d, date in dates {
    every p in 0..64 * result.groups.size {
      result.says_current(p, d)
        == (p < pilots.size
          and logbook_shows_current(pilots[p].entries(), Window.ending(date), minimums))
    }
  }

  claim result.groups.size == pilots.size.ceil_div(64)

  days = dates.map(date => currency.day_of(date))
  groups = pilots.chunks(pilots_in_group).list()

  // So pilot p is number p % 64 of group p / 64.
  prove every g, group in groups {
    identical(group, pilots[64 * g..min(64 * g + 64, pilots.size)])
  }

  if days.min() is some(first)
      and days.max() is some(last)
      and last - first < max_days_per_date * (days.size - 1) {
    swept = Table {
      groups: parallel.map(groups, group => sweep(group, first, last, minimums)),
      rows: days.map(day => Int(day) - first),
    }

    proof rosters_answer(swept, pilots, groups, dates, minimums)
    return swept
  }

  jumped = Table {
    groups: parallel.map(groups, group => dates.map(date => jump(group, date, minimums))),
    rows: List.filled_by(dates.size, row => row),
  }

  proof rosters_answer(jumped, pilots, groups, dates, minimums)
  jumped
}

fn jump(group: [Pilot], date: Date, minimums: Minimums) -> u64 {
  require group.size <= pilots_in_group
  claim is_roster(result, group, currency.day_of(date), minimums)

  proof currency.window_on_its_day(date)
  var bits = u64(0)
  for at, is_current in fleet.current_on(group, date, minimums) { bits |= u64(is_current) << at }
  bits
}

// Returns a word for each day from the first through the last.
fn sweep(group: [Pilot], first: Day, last: Day, minimums: Minimums) -> List<u64> {
  require first <= last, group.size <= pilots_in_group
  claim result.size == last - first + 1
  claim every row, word in result { is_roster(word, group, i32(first + row), minimums) }

  var words = List.filled(last - first + 1, u64(0)), totals = List<PairedTotals>()
  for at, pilot in group {
    // Each pilot sets their own bit, and leaves the others alone.
    invariant every row, word in words { is_roster(word, group[..at], i32(first + row), minimums) }

    sweep_pilot(pilot, first, last, minimums, u64(1) << at, edit words, edit totals)
  }

  words
}

// Sets the bit on each day that the pilot was current. `totals` is only room to work in.
inline fn sweep_pilot(
  pilot: Pilot,
  first: Day,
  last: Day,
  minimums: Minimums,
  bit: u64,
  edit words: [u64],
  edit totals: List<PairedTotals>,
) {
  require first <= last, words.size == last - first + 1
  claim every row in 0..words.size {
    words[row]
      == if was_current(pilot, i32(first + row), minimums) {
        (old words)[row] | bit
      } else {
        (old words)[row]
      }
  }

  loose = pilot.loose.daily_entries()
  checks = sorted_checks(pilot, loose)
  spans = checked_spans(checks, first, last)
  prove every row in 0..words.size {
    was_current(pilot, i32(first + row), minimums)
      == (is_in(spans, first + row) and had_landings(pilot, first + row, minimums))
  } by {
    current_is_checked_and_landed(pilot, checks, i32(first + row), minimums)
  }

  if spans.is_empty() { return }
  (start, end) = (spans[0].0 - landing_days, spans[spans.size - 1].1)
  fill_totals(pilot, loose, start, end, edit totals)
  for at, (from, to) in spans {
    invariant every row in 0..words.size {
      words[row]
        == if at > 0
            and first + row <= spans[at - 1].1
            and was_current(pilot, i32(first + row), minimums) {
              (old words)[row] | bit
            } else {
              (old words)[row]
            }
    }

    prove every day in from..to + 1 {
      is_in(spans, day)
        and has_enough(totals[day - 90 - start], totals[day - start], minimums)
          == had_landings(pilot, day, minimums)
    } by {
      totals_differ_by_window(
        pilot,
        start,
        day,
        totals[day - 90 - start],
        totals[day - start],
        minimums,
      )
    }

    mark(
      totals[from - landing_days - start..=to - start],
      minimums,
      bit,
      edit words[from - first..=to - first],
    )
  }
}

// `loose` is the pilot's loose entries, here and below.
inline fn sorted_checks(pilot: Pilot, loose: [Entry]) -> List<Day> {
  proved require is_same_logbook(loose, pilot.loose.entries)
  claim is_in_order(result) and lists_checks(result, pilot.entries())

  checks = pilot.packed.checks + loose.filter(entry => entry.is_check).map(entry => entry.day)
  proof packed_history.checks_are_listed(pilot.packed)
  prove every entry in pilot.loose.entries {
    if entry.is_check { has_check_on(loose, entry.day) }
  }

  prove every entry in loose {
    if entry.is_check {
      has_check_on(pilot.loose.entries, entry.day) and checks.has(entry.day)
    }
  }

  prove lists_checks(checks, pilot.entries())
  checks.sorted()
}

// Makes `totals[n]` the pilot's totals for the days from `start` through `start + n`.
inline fn fill_totals(
  pilot: Pilot,
  loose: [Entry],
  start: Int,
  end: Int,
  edit totals: List<PairedTotals>,
) {
  proved require is_same_logbook(loose, pilot.loose.entries) and start <= end
  claim totals.size == end - start + 1
  claim every n in 0..totals.size { totals[n] == totals_in(pilot.entries(), start, start + n) }

  totals.clear()
  totals.grow_to(end - start + 1, 0)
  pilot.packed.spread(start, edit totals, counts => totals_in_counts(counts))
  proof packed_history.days_have_their_counts(pilot.packed)
  for at, entry in loose {
    invariant totals.size == end - start + 1
    invariant every n in 0..totals.size {
      totals[n]
        == totals_in(pilot.packed.entries(), start + n, start + n)
          + totals_in(loose[..at], start + n, start + n)
    }

    if start <= entry.day <= end {
      totals[entry.day - start] += totals_of(entry.landings, entry.night_landings)
    }
  }

  spec by_day = totals
  prove every n in 0..by_day.size {
    by_day[n] == totals_in(pilot.entries(), start + n, start + n)
  }

  accumulate(edit totals)
  prove every n in 0..totals.size { totals[n] == totals_in(pilot.entries(), start, start + n) } by {
    days_accumulate(pilot.entries(), start, by_day, n)
  }
}

// Returns the spans of days from `first` through `last` on which one of these checks counts.
fn checked_spans(checks: [Day], first: Day, last: Day) -> List<(Int, Int)> {
  proved require is_in_order(checks) and first <= last
  claim are_apart(result, first, last)
  claim every day in Int(first)..last + 1 { is_in(result, day) == is_checked(checks, day) }

  var spans = List<(Int, Int)>()
  for at, check in checks {
    invariant if spans.last() is some(span) {
      at > 0 and span.0 <= max(checks[at - 1], first) and span.1 <= last_counted(checks[at - 1])
    }

    invariant every day in Int(first)..last + 1 {
      is_in(spans, day) == is_checked(checks[..at], day)
    }

    proof if at > 0 { currency.later_checks_last_longer(checks[at - 1], check) }
    if check > last { break }
    if first - check > max_check_days { continue }
    expiry = currency.check_expiry(Date.from_day_number(check))?.day_number() else last
    (from, to) = (Int(max(check, first)), min(expiry, last))
    if edit spans.last() is some(span) and from <= span.1 + 1 {
      span.1 = to
    } else if from <= to {
      spans.push((from, to))
    }
  }

  spans
}

// Landings are in the low half and night landings in the high. No pilot has more than a half holds.
type PairedTotals = u64

inline fn totals_of(landings: u32, night_landings: u32) -> PairedTotals {
  claim result == landings + (1 << 32) * night_landings

  u64(landings) | (u64(night_landings) << 32)
}

const totals_by_counts: List<PairedTotals> = List.filled_by(256, counts => {
  totals_of(landings_of(u8(counts)), night_landings_of(u8(counts)))
})

inline fn totals_in_counts(counts: Counts) -> PairedTotals {
  claim result == in_counts(counts, :any_time) + (1 << 32) * in_counts(counts, :at_night)

  totals_by_counts[counts]
}

fn accumulate(edit totals: [PairedTotals]) {
  claim every n in 0..totals.size { totals[n] == (old totals)[..n + 1].sum() }

  var so_far: PairedTotals = 0
  for edit day in totals {
    so_far += day
    day = so_far
  }
}

// Sets the bit on each day whose window has enough landings. `totals` begins a window earlier.
simd fn mark(totals: [PairedTotals], minimums: Minimums, bit: u64, edit words: [u64]) {
  require totals.size == words.size + landing_days
  claim every day in 0..words.size {
    words[day]
      == if has_enough(totals[day], totals[day + 90], minimums) {
        (old words)[day] | bit
      } else {
        (old words)[day]
      }
  }

  for day in 0..words.size {
    (before, through) = (totals[day], totals[day + landing_days])
    landings = Int(through & 0xffff_ffff) - Int(before & 0xffff_ffff)
    night_landings = Int(through >> 32) - Int(before >> 32)
    is_enough = (landings >= minimums.landings) & (night_landings >= minimums.night_landings)
    words[day] |= if is_enough { bit } else { 0 }
  }
}
