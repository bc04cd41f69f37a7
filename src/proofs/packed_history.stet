// What the columns mean, and why the totals through a day can be read from them.
part of packed_history

// Whether a day's bit is set.
pub spec fn has_flown(flown: [u8], offset: Int) -> Bool {
  0 <= offset < 8 * flown.size and (flown[offset / 8] >> (offset % 8)) & 1 != 0
}

// The number of bits that are set before a day's, which is where its Counts are.
pub spec fn rank(flown: [u8], offset: Int) -> Int {
  claim 0 <= result <= max(offset, 0)

  if offset <= 0 { 0 } else { rank(flown, offset - 1) + Int(has_flown(flown, offset - 1)) }
}

pub spec fn counts_on(flown: [u8], counts: [Counts], offset: Int) -> Counts {
  if has_flown(flown, offset) { counts.get(rank(flown, offset)) else 0 } else { 0 }
}

pub spec fn check_days(checks: [u8]) -> List<Day> {
  claim result.size == checks.size / 2
  claim every at in 0..result.size {
    result[at] == flights.first_packed_day + checks.load_le16(2 * at)
  }

  range_list(0, checks.size / 2).map(at => unpack_day(checks.load_le16(2 * at)))
}

// An entry for each day that was flown, and one for each check.
pub spec fn entries_in(
  first_day: Int,
  flown: [u8],
  counts: [Counts],
  checks: [Day],
) -> List<Entry> {
  opaque

  days_in(first_day, flown, counts, 65_536) + checks.map(day => flights.check_on(day))
}

spec fn days_in(first_day: Int, flown: [u8], counts: [Counts], size: Int) -> List<Entry> {
  opaque

  require 0 <= size <= 65_536
  claim every entry in result {
    not entry.is_check and 0 <= entry.day - flights.first_packed_day < size
  }

  if size == 0 { return [] }
  offset = flights.first_packed_day + size - 1 - first_day
  earlier = days_in(first_day, flown, counts, size - 1)
  if not has_flown(flown, offset) { return earlier }
  earlier + [flights.unpack(u16(size - 1), counts_on(flown, counts, offset))]
}

proof fn no_days_between(first_day: Int, flown: [u8], counts: [Counts], from: Int, to: Int) {
  require 0 <= from <= to <= 65_536
  require every at in from..to {
    not has_flown(flown, flights.first_packed_day + at - first_day)
  }

  claim days_in(first_day, flown, counts, to) == days_in(first_day, flown, counts, from)

  if from < to { no_days_between(first_day, flown, counts, from, to - 1) }
}

pub proof fn days_with_entries(first_day: Int, flown: [u8], counts: [Counts], checks: [Day]) {
  require flights.first_packed_day <= first_day
  require first_day + 8 * flown.size <= flights.first_packed_day + 65_536

  spec entries = entries_in(first_day, flown, counts, checks)
  claim every day: Int {
    has_flight_on(entries, day) == (has_flown(flown, day - first_day) or has_check_on(entries, day))
  }
}

proof fn each_day_is_in_once(
  first_day: Int,
  flown: [u8],
  counts: [Counts],
  size: Int,
  day: Int,
  kind: Kind,
) {
  require 0 <= size <= 65_536
  claim tally(days_in(first_day, flown, counts, size), day, day, kind)
    == if 0 <= day - flights.first_packed_day < size {
      in_counts(counts_on(flown, counts, day - first_day), kind)
    } else {
      0
    }

  if size > 0 {
    each_day_is_in_once(first_day, flown, counts, size - 1, day, kind)
  }
}

pub proof fn entries_by_day(first_day: Int, flown: [u8], counts: [Counts], checks: [Day]) {
  require flights.first_packed_day <= first_day
  require first_day + 8 * flown.size <= flights.first_packed_day + 65_536

  spec entries = entries_in(first_day, flown, counts, checks)
  claim every day: Int {
    every kind: Kind {
      tally(entries, day, day, kind) == in_counts(counts_on(flown, counts, day - first_day), kind)
    }
  } by {
    each_day_is_in_once(first_day, flown, counts, 65_536, day, kind)
  }

  claim every check in checks { has_check_on(entries, check) }

  claim every entry in entries {
    if entry.is_check { checks.has(entry.day) }
  }

  claim every entry in entries {
    entry.is_check or 0 <= entry.day - flights.first_packed_day < 65_536
  }
}

spec fn sum_of(counts: [Counts], kind: Kind) -> Int { counts.sum(day => in_counts(day, kind)) }

spec fn LandingTotals.are_of(self, counts: [Counts]) -> Bool {
  @landings == sum_of(counts, :any_time) and @night_landings == sum_of(counts, :at_night)
}

spec fn are_days_before(flown: [u8], days_before: [u32]) -> Bool {
  days_before.size == flown.size / 8 + 1
    and every word in 0..days_before.size { days_before[word] == rank(flown, 64 * word) }
}

spec fn are_group_totals(counts: [Counts], totals: [LandingTotals]) -> Bool {
  totals.size == counts.size / 64 + 1
    and every group in 0..totals.size { totals[group].are_of(counts[..64 * group]) }
}

spec fn PackedHistory.sum_through(self, day: Int, kind: Kind) -> Int {
  sum_of(@counts[..min(rank(@flown, day - @first_day + 1), @counts.size)], kind)
}

proof fn rank_is_bounded(flown: [u8], offset: Int) {
  about rank(flown, offset)
  claim if offset >= 8 * flown.size { rank(flown, offset) == rank(flown, 8 * flown.size) }
  claim rank(flown, offset) <= rank(flown, 8 * flown.size)
}

pub proof fn rank_skips(flown: [u8], from: Int, to: Int) {
  require from <= to, every offset in from..to { not has_flown(flown, offset) }
  claim rank(flown, to) == rank(flown, from)
}

pub proof fn word_has_days(flown: [u8], word: Int, bit: Int) {
  require 0 <= word, 8 * word + 8 <= flown.size, 0 <= bit < 64
  claim has_bit(flown.load_le64(8 * word), bit) == has_flown(flown, 64 * word + bit)

  bit_is_in_byte(flown.load_le64(8 * word), bit)
}

proof fn bit_is_in_byte(word: u64, bit: Int) {
  require 0 <= bit < 64
  claim has_bit(word, bit) == ((byte_of(word, bit / 8) >> (bit % 8)) & 1 != 0) by bits
}

proof fn ones_grow_by_bit(word: u64, bit: Int) {
  require 0 <= bit < 64
  claim ones_through(word, bit)
    == Int(has_bit(word, bit)) + if bit == 0 { 0 } else { ones_through(word, bit - 1) } by bits
}

proof fn rank_in_word(flown: [u8], word: Int, bit: Int) {
  require 0 <= word, 8 * word + 8 <= flown.size, 0 <= bit < 64
  decreases bit
  claim rank(flown, 64 * word + bit + 1)
    == rank(flown, 64 * word) + ones_through(flown.load_le64(8 * word), bit)

  word_has_days(flown, word, bit)
  ones_grow_by_bit(flown.load_le64(8 * word), bit)
  if bit > 0 { rank_in_word(flown, word, bit - 1) }
}

pub proof fn checks_are_listed(history: PackedHistory) {
  claim every check in history.checks { has_check_on(history.entries(), check) }
  claim every entry in history.entries() {
    if entry.is_check { history.checks.has(entry.day) }
  }
}

pub spec fn PackedHistory.has_flown_on(self, day: Int) -> Bool {
  has_flown(@flown, day - @first_day)
}

pub spec fn PackedHistory.counts_on(self, day: Int) -> Counts {
  counts_on(@flown, @counts, day - @first_day)
}

pub proof fn days_have_their_counts(history: PackedHistory) {
  claim every day: Int {
    every kind: Kind {
      tally(history.entries(), day, day, kind) == in_counts(history.counts_on(day), kind)
    }
  }

  entries_by_day(history.first_day, history.flown, history.counts, history.checks)
}

proof fn sums_grow_by_day(history: PackedHistory, day: Int) {
  claim every kind: Kind {
    history.sum_through(day, kind)
      == history.sum_through(day - 1, kind)
        + in_counts(counts_on(history.flown, history.counts, day - history.first_day), kind)
  }
}

proof fn window_is_a_difference(history: PackedHistory, first: Int, last: Int) {
  require Int.min_value() <= first <= last + 1, last <= Int.max_value()
  decreases last - first + 1
  claim every kind: Kind {
    tally(history.entries(), first, last, kind)
      == history.sum_through(last, kind) - history.sum_through(first - 1, kind)
  } by {
    if first <= last {
      window_is_a_difference(history, first, last - 1)
      days_have_their_counts(history)
      tally.tally_splits(history.entries(), first, last - 1, last, kind)
    }
  }
}
