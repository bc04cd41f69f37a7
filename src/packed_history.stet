// One pilot's index of their packed flights, which is read in place from the index file's bytes.
//
// There's a bit for each day, set if the pilot flew, and a byte of Counts for each bit that's
// set. Running totals for every 64 of each are added up on loading, so the totals through any day
// take constant time, and no file can hold totals that disagree with its days.
part proofs/packed_history

import masks
import ./currency { Day, Standing, Window }
import ./day_set { ones_through }
import ./flights { Counts, in_counts, landings_of, night_landings_of, unpack_day }
import ./logbook { Entry }
import ./scan { is_standing }
import ./tally { Kind, has_check_on, has_flight_on, tally }

pub const days_in_word = 64
pub const counts_in_group = 64
const max_words = 1024

// `flown` has the bits, in words of eight bytes from word `first_word` of the packed days.
// `counts` is padded to a whole group, and `checks` has two bytes for each day with a check.
pub data PackedColumns { first_word: u16, flown: [u8], counts: [Counts], checks: [u8] }

data LandingTotals { landings: u32 = 0, night_landings: u32 = 0 }

pub type PackedHistory {
  first_day: Day,
  flown: [u8],
  counts: [Counts],
  days_before: List<u32>,       // for each word, and then for the end
  totals: List<LandingTotals>,  // before each group of counts, and then for the end
  pub readonly checks: List<Day>,
}
  claim @flown.size % 8 == 0 and @flown.size <= 8 * max_words
  claim flights.first_packed_day <= @first_day
    and @first_day + 8 * @flown.size <= flights.first_packed_day + 65_536
  claim are_days_before(@flown, @days_before) and are_group_totals(@counts, @totals)
  claim @counts.size % 64 == 0 and 0 <= @counts.size - rank(@flown, 8 * @flown.size) < 64
  claim @checks.is_sorted()

// The logbook that it stands for.
pub spec fn PackedHistory.entries(self) -> List<Entry> {
  opaque

  entries_in(@first_day, @flown, @counts, @checks)
}

pub spec fn PackedColumns.entries(self) -> List<Entry> {
  entries_in(flights.first_packed_day + 64 * @first_word, @flown, @counts, check_days(@checks))
}

pub spec fn PackedColumns.fit_together(self) -> Bool {
  @flown.size % 8 == 0
    and @first_word + max(@flown.size / 8, 1) <= max_words
    and @counts.size % 64 == 0
    and 0 <= @counts.size - rank(@flown, 8 * @flown.size) < 64
    and @checks.size % 2 == 0
    and every at in 1..@checks.size / 2 { check_days(@checks)[at - 1] <= check_days(@checks)[at] }
}

pub fn PackedHistory.of(columns: PackedColumns) -> PackedHistory? {
  claim (result is not none) == columns.fit_together()
  claim if result is some(history) { history.entries() == columns.entries() }

  PackedColumns { first_word, flown, counts, checks } = columns
  if flown.size % 8 != 0 or checks.size % 2 != 0 { return none }
  if first_word + max(flown.size / 8, 1) > max_words { return none }

  days_before = count_days(flown)
  checked = checks.load_le16s(day => unpack_day(day))
  if counts.size != Int(days_before[flown.size / 8]).round_up(counts_in_group) { return none }
  if not checked.is_sorted() { return none }

  PackedHistory {
    first_day: unpack_day(first_word * days_in_word),
    flown,
    counts,
    days_before,
    totals: add_up_groups(counts),
    checks: checked,
  }
}

simd fn count_days(flown: [u8]) -> List<u32> {
  require flown.size <= 8 * max_words
  claim are_days_before(flown, result)

  var days_before = List.filled(flown.size / 8 + 1, u32(0)), days = 0
  for word in 0..flown.size / 8 {
    invariant days_before.size == flown.size / 8 + 1 and days == rank(flown, 64 * word)

    proof rank_in_word(flown, word, 63)
    days += flown.load_le64(8 * word).count_ones()
    days_before[word + 1] = u32(days)
  }

  days_before
}

simd fn add_up_groups(counts: [Counts]) -> List<LandingTotals> {
  claim are_group_totals(counts, result)

  var totals = List.filled(counts.size / counts_in_group + 1, LandingTotals {})
  var so_far = LandingTotals {}
  for group in 0..counts.size / counts_in_group {
    invariant totals.size == counts.size / 64 + 1 and so_far.are_of(counts[..64 * group])

    so_far = so_far.plus(counts.chunk(group, counts_in_group), counts_in_group)
    totals[group + 1] = so_far
  }

  totals
}

// Any group of these is a mask that keeps some days from the start of a group.
const keep_masks: List<u8> =
  List.filled(counts_in_group, u8(0xff)) + List.filled(counts_in_group, u8(0))

// Adds the first `days` of a group.
inline fn LandingTotals.plus(self, group: [Counts], days: Size) -> LandingTotals {
  require group.size == counts_in_group, days <= counts_in_group
  claim result.landings == @landings + sum_of(group[..days], :any_time)
  claim result.night_landings == @night_landings + sum_of(group[..days], :at_night)

  // Whole bytes add up faster than their high halves do.
  var both = u32(0), by_day = u32(0)
  for k in 0..counts_in_group {
    invariant both == by_day + 16 * sum_of(group[..min(k, days)], :at_night)
    invariant by_day + sum_of(group[..min(k, days)], :at_night)
      == sum_of(group[..min(k, days)], :any_time)

    prove keep_masks[counts_in_group - days + k] == if k < days { 0xff } else { 0 }
    counted = group[k] & keep_masks[counts_in_group - days + k]
    both += counted
    by_day += counted & 15
  }

  by_night = (both - by_day) / 16
  LandingTotals {
    landings: @landings + by_day + by_night,
    night_landings: @night_landings + by_night,
  }
}

pub fn PackedHistory.standing(self, window: Window) -> Standing {
  claim is_standing(@entries(), window, result)

  (landings, night_landings) = @jump(window)
  proof checks_are_listed(self)
  checks = @checks[..@checks.partition_point(check => check <= window.last_day)]
  Standing { landings, night_landings, last_check: checks.last() }
}

// A standing takes two rounds of reads from memory. These start each round, so that a caller can
// wait for many pilots' at once.
pub inline fn PackedHistory.prefetch_days(self, window: Window) {
  for day in [Int(window.landings_from) - 1, window.last_day] {
    word = (day - @first_day) >> 6
    @flown.prefetch(8 * word)
    @days_before.prefetch(word)
  }

  for at in 0..min(@checks.size, 128) by 16 { @checks.prefetch(at) }
}

pub inline fn PackedHistory.prefetch_counts(self, window: Window) {
  for day in [Int(window.landings_from) - 1, window.last_day] {
    group = @count_through(day) / counts_in_group
    @totals.prefetch(group)
    @counts.prefetch(group * counts_in_group)
    @counts.prefetch((group + 1) * counts_in_group - 1)
  }
}

// Returns the window's landings and night landings, from the totals at its two ends.
simd fn PackedHistory.jump(self, window: Window) -> (Int, Int) {
  claim same as PackedHistory.walk
  claim result.0 == tally(@entries(), window.landings_from, window.last_day, :any_time)
  claim result.1 == tally(@entries(), window.landings_from, window.last_day, :at_night)

  before = @totals_through(Int(window.landings_from) - 1)
  through = @totals_through(window.last_day)
  proof window_is_a_difference(self, window.landings_from, window.last_day)
  (Int(through.landings) - before.landings, Int(through.night_landings) - before.night_landings)
}

// The plain version of `jump`, which counts the window's days one by one.
fn PackedHistory.walk(self, window: Window) -> (Int, Int) {
  claim result.0 == tally(@entries(), window.landings_from, window.last_day, :any_time)
  claim result.1 == tally(@entries(), window.landings_from, window.last_day, :at_night)

  proof window_is_a_difference(self, window.landings_from, window.last_day)
  var landings = 0, night_landings = 0, days = 0
  for offset in 0..8 * @flown.size {
    spec passed = @first_day + offset - 1
    spec before = min(window.landings_from - 1, passed)
    spec through = min(window.last_day, passed)

    invariant days == rank(@flown, offset)
    invariant landings == @sum_through(through, :any_time) - @sum_through(before, :any_time)
    invariant night_landings == @sum_through(through, :at_night) - @sum_through(before, :at_night)

    proof sums_grow_by_day(self, @first_day + offset)
    if (@flown[offset / 8] >> (offset % 8)) & 1 == 0 { continue }
    if window.landings_from <= @first_day + offset <= window.last_day {
      landings += landings_of(@counts[days])
      night_landings += night_landings_of(@counts[days])
    }

    days += 1
  }

  (landings, night_landings)
}

// Returns all the landings and night landings.
pub fn PackedHistory.total(self) -> (Int, Int) {
  claim result.0 == @entries().sum(entry => Int(entry.landings))
  claim result.1 == @entries().sum(entry => Int(entry.night_landings))

  proof window_is_a_difference(self, flights.first_packed_day, flights.first_packed_day + 65_535)
  all = @totals_through(@first_day + 8 * @flown.size)
  (all.landings, all.night_landings)
}

inline fn PackedHistory.totals_through(self, day: Int) -> LandingTotals {
  claim result.landings == @sum_through(day, :any_time)
  claim result.night_landings == @sum_through(day, :at_night)

  days = @count_through(day)
  (group, more) = (days / counts_in_group, days % counts_in_group)
  if more == 0 { return @totals[group] }
  @totals[group].plus(@counts.chunk(group, counts_in_group), more)
}

// The number of days with a flight that are on or before this one.
inline fn PackedHistory.count_through(self, day: Int) -> Size {
  claim result == rank(@flown, day - @first_day + 1)

  offset = day - @first_day
  if offset < 0 { return 0 }
  word = offset / days_in_word
  bits = @flown.le64(8 * word) else return @days_before[@days_before.size - 1]
  proof rank_in_word(@flown, word, offset % days_in_word)
  Int(@days_before[word]) + ones_through(bits, offset % days_in_word)
}

// Returns an entry for each day with a flight, in order, and then one for each check.
pub fn PackedHistory.list_entries(self) -> List<Entry> {
  claim result == @entries()

  var entries = List<Entry>()
  entries.reserve(@counts.size + @checks.size)
  spec skipped = @first_day - flights.first_packed_day
  for offset in 0..8 * @flown.size {
    invariant entries.size == rank(@flown, offset)
    invariant entries == days_in(@first_day, @flown, @counts, skipped + offset)

    if (@flown[offset / 8] >> (offset % 8)) & 1 == 0 { continue }
    day = u16(@first_day + offset - flights.first_packed_day)
    entries.push(flights.unpack(day, @counts[entries.size]))
  }

  proof no_days_between(@first_day, @flown, @counts, skipped + 8 * @flown.size, 65_536)
  entries.extend(@checks.map(day => Entry { day, landings: 0, night_landings: 0, is_check: true }))
  entries
}

// Writes `value` of its Counts for each day with a flight, in a list that begins on day `first`.
pub inline fn PackedHistory.spread<T: Plain + Equal>(
  self,
  first: Int,
  edit by_day: [T],
  value: fn(Counts) -> T,
) {
  claim every at in 0..by_day.size {
    by_day[at]
      == if @has_flown_on(first + at) { value(@counts_on(first + at)) } else { (old by_day)[at] }
  }

  last = first + by_day.size - 1
  (low, high) = (max(first - @first_day, 0), min(last - @first_day, 8 * @flown.size - 1))
  if low > high { return }

  var next = @count_through(first - 1)
  spec var from = low
  for word in low / days_in_word..high / days_in_word + 1 {
    invariant from == min(max(low, 64 * word), high + 1) and next == rank(@flown, from)

    start = word * days_in_word
    var bits = bits_between(@flown.load_le64(8 * word), low - start, high - start)
    prove every k in 0..64 {
      has_bit(bits, k) == (from <= start + k <= high and has_flown(@flown, start + k))
    } by {
      word_has_days(@flown, word, k)
    }

    while bits != 0 {
      invariant max(low, start) <= from <= min(start + 64, high + 1) and next == rank(@flown, from)
      invariant every k in 0..64 {
        has_bit(bits, k) == (from <= start + k <= high and has_flown(@flown, start + k))
      }

      invariant every at in 0..by_day.size {
        by_day[at]
          == if first + at < @first_day + from and @has_flown_on(first + at) {
            value(@counts_on(first + at))
          } else {
            (old by_day)[at]
          }
      }

      offset = start + masks.first_set_bit(bits)

      proof rank_skips(@flown, from, offset)
      by_day[@first_day + offset - first] = value(@counts[next])
      bits = masks.clear_first_set_bit(bits)
      next += 1
      spec from = offset + 1
    }

    spec end = min(start + 64, high + 1)

    proof rank_skips(@flown, from, end)
    spec from = end
  }
}

// Keeps the bits from `low` through `high`.
inline fn bits_between(word: u64, low: Int, high: Int) -> u64 {
  require low < 64, high >= 0
  claim every k in 0..64 {
    has_bit(result, k) == (low <= k <= high and has_bit(word, k))
  }

  var bits = word
  if low > 0 { bits &= u64.max_value() <<% low }
  if high < 63 { bits &= u64.max_value() >> (63 - high) }
  bits
}
