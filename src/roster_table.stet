// Who was current on each of many dates, as a bit for each pilot and date.
import parallel
import time { Date }
import ./currency { Day, Minimums, landing_days }
import ./fleet { Pilot }
import ./flights { landings_of, night_landings_of }

pub const pilots_in_group = 64

// A sweep of this many days costs about as much as one jump.
const max_days_per_date = 16

const max_check_days = 7 * 31  // A check can't count for longer.

// Bit `n` of `groups[g][rows[d]]` says whether pilot `64 * g + n` was current on date `d`.
pub data Table { groups: List<List<u64>>, rows: List<Size> }

pub fn Table.of(pilots: [Pilot], dates: [Date], minimums: Minimums) -> Table {
  days = dates.map(date => currency.day_of(date))
  groups = pilots.chunks(pilots_in_group).list()
  if days.min() is some(first)
      and days.max() is some(last)
      and last - first < max_days_per_date * (days.size - 1) {
    return Table {
      groups: parallel.map(groups, group => sweep(group, first, last, minimums)),
      rows: days.map(day => Int(day) - first),
    }
  }

  Table {
    groups: parallel.map(groups, group => dates.map(date => jump(group, date, minimums))),
    rows: List.filled_by(dates.size, row => row),
  }
}

fn jump(group: [Pilot], date: Date, minimums: Minimums) -> u64 {
  var bits = u64(0)
  for at, is_current in fleet.current_on(group, date, minimums) { bits |= u64(is_current) << at }
  bits
}

// Returns a word for each day from the first through the last.
fn sweep(group: [Pilot], first: Day, last: Day, minimums: Minimums) -> List<u64> {
  var words = List.filled(last - first + 1, u64(0)), totals = List<Totals>()
  for at, pilot in group {
    loose = pilot.loose.daily_entries()
    checks = pilot.packed.checks + loose.filter(entry => entry.is_check).map(entry => entry.day)
    spans = checked_spans(checks.sorted(), first, last)
    if spans.is_empty() { continue }
    (start, end) = (spans[0].0 - landing_days, spans[spans.size - 1].1)

    // `totals[n]` is for the days from `start` through `start + n`.
    totals.clear()
    totals.grow_to(end - start + 1, 0)
    pilot.packed.each_day(start, end, (day, counts) => {
      totals[day - start] = totals_by_counts[counts]
    })

    for entry in loose {
      if start <= entry.day <= end {
        totals[entry.day - start] += totals_of(entry.landings, entry.night_landings)
      }
    }

    accumulate(edit totals)
    for (from, to) in spans {
      mark(
        totals[from - landing_days - start..=to - start],
        minimums,
        u64(1) << at,
        edit words[from - first..=to - first],
      )
    }
  }

  words
}

// Returns the spans of days from `first` through `last` on which one of these checks counts.
fn checked_spans(checks: [Day], first: Day, last: Day) -> List<(Int, Int)> {
  var spans = List<(Int, Int)>()
  for check in checks {
    if check > last { break }
    if first - check > max_check_days { continue }
    expiry = currency.check_expiry(Date.from_day_number(check))?.day_number() else last
    (from, to) = (Int(max(check, first)), min(expiry, last))
    if edit spans.last() is some(span) and from <= span.1 + 1 {
      span.1 = to
    } else if from <= to {
      spans.push((from, to))
    }
  }

  spans
}

// Landings are in the low half and night landings in the high. No pilot has more than a half holds.
type Totals = u64

inline fn totals_of(landings: u32, night_landings: u32) -> Totals {
  u64(landings) | (u64(night_landings) << 32)
}

const totals_by_counts: List<Totals> = List.filled_by(256, counts => {
  totals_of(landings_of(u8(counts)), night_landings_of(u8(counts)))
})

fn accumulate(edit totals: [Totals]) {
  var so_far: Totals = 0
  for edit day in totals {
    so_far += day
    day = so_far
  }
}

// Sets the bit on each day whose window has enough landings. `totals` begins a window earlier.
simd fn mark(totals: [Totals], minimums: Minimums, bit: u64, edit words: [u64]) {
  require totals.size == words.size + landing_days

  for day in 0..words.size {
    (before, through) = (totals[day], totals[day + landing_days])
    landings = Int(through & 0xffff_ffff) - Int(before & 0xffff_ffff)
    night_landings = Int(through >> 32) - Int(before >> 32)
    has_enough = (landings >= minimums.landings) & (night_landings >= minimums.night_landings)
    words[day] |= if has_enough { bit } else { 0 }
  }
}
