// Words for claiming that two ways of storing a pilot's flights have the same flights, and the
// proof that they then give the same answers. None of this is built.
import ./currency { Standing, Window, earliest_day, latest_day }
import ./history { has_too_many_landings }
import ./logbook { Entry }
import ./scan { is_last_check, is_standing, landings_in, night_landings_in }

// Which landings are being counted.
pub spec type Kind = any_time | at_night

pub spec fn Kind.in_entry(self, entry: Entry) -> Int {
  if self is :at_night { entry.night_landings } else { entry.landings }
}

// The landings from the first day through the last.
pub spec fn tally(entries: [Entry], first: Int, last: Int, kind: Kind) -> Int {
  claim result >= 0

  entries.sum(entry => if first <= entry.day <= last { kind.in_entry(entry) } else { 0 })
}

// One tally, so that a claim can be about every one.
pub spec data Query { first: Int, last: Int, kind: Kind }

pub spec fn Query.in_entries(self, entries: [Entry]) -> Int { tally(entries, @first, @last, @kind) }

pub spec fn has_check_on(entries: [Entry], day: Int) -> Bool {
  any entry in entries { entry.is_check and entry.day == day }
}

// A flight counts here even if it had no landings and no check.
pub spec fn has_flight_on(entries: [Entry], day: Int) -> Bool {
  any entry in entries { entry.day == day }
}

pub spec fn has_same_days(a: [Entry], b: [Entry]) -> Bool {
  every day: Int { has_flight_on(a, day) == has_flight_on(b, day) }
}

// Whether every day has the same landings in both, however they're ordered and split into entries.
pub spec fn has_same_landings(a: [Entry], b: [Entry]) -> Bool {
  every day: Int {
    every kind: Kind { tally(a, day, day, kind) == tally(b, day, day, kind) }
  }
}

pub spec fn is_same_logbook(a: [Entry], b: [Entry]) -> Bool {
  has_same_landings(a, b)
    and has_same_days(a, b)
    and every day: Int { has_check_on(a, day) == has_check_on(b, day) }
}

// A pilot's name and entries, as the logbook has them.
pub spec data Logged { name: Text, entries: List<Entry> }

pub proof fn order_changes_nothing(a: [Entry], b: [Entry]) {
  require is_permutation(a, b)
  claim is_same_logbook(a, b)
}

pub proof fn same_logbooks_have_the_same_standing(
  a: [Entry],
  b: [Entry],
  window: Window,
  found: Standing,
) {
  require is_same_logbook(a, b), is_standing(a, window, found)
  claim is_standing(b, window, found)

  same_days_add_up(a, b, window.landings_from, window.last_day, :any_time)
  same_days_add_up(a, b, window.landings_from, window.last_day, :at_night)
  tally_counts_landings(a, window.landings_from, window.last_day)
  prove every entry in b {
    if entry.is_check { has_check_on(a, entry.day) }
  }

  prove if found.last_check is some(day) { has_check_on(b, day) }
}

pub proof fn same_logbooks_have_the_same_total(a: [Entry], b: [Entry]) {
  require is_same_logbook(a, b)
  claim has_too_many_landings(a) == has_too_many_landings(b)

  same_days_add_up(a, b, earliest_day, latest_day, :any_time)
  same_days_add_up(a, b, earliest_day, latest_day, :at_night)
}

pub proof fn same_days_add_up(a: [Entry], b: [Entry], first: Int, last: Int, kind: Kind) {
  require has_same_landings(a, b), Int.min_value() <= first, last <= Int.max_value()
  decreases last - first + 1
  claim tally(a, first, last, kind) == tally(b, first, last, kind)

  if first <= last {
    same_days_add_up(a, b, first, last - 1, kind)

    // A tally is the days before the last, and then the last.
    tally_splits(a, first, last - 1, last, kind)
  }
}

pub proof fn tally_counts_landings(entries: [Entry], first: Int, last: Int) {
  claim tally(entries, first, last, :any_time) == landings_in(entries, first, last)
  claim tally(entries, first, last, :at_night) == night_landings_in(entries, first, last)
}

pub proof fn tally_splits(entries: [Entry], first: Int, middle: Int, last: Int, kind: Kind) {
  require first - 1 <= middle <= last
  claim tally(entries, first, last, kind)
    == tally(entries, first, middle, kind) + tally(entries, middle + 1, last, kind)
}

pub proof fn tally_joins(a: [Entry], b: [Entry], first: Int, last: Int, kind: Kind) {
  about tally(a + b, first, last, kind)
  claim tally(a + b, first, last, kind) == tally(a, first, last, kind) + tally(b, first, last, kind)
}

pub proof fn days_join(a: [Entry], b: [Entry], day: Int) {
  about has_flight_on(a + b, day)
  claim has_flight_on(a + b, day) == (has_flight_on(a, day) or has_flight_on(b, day))
}

pub proof fn only_entry_on_its_day(entries: [Entry], at: Int, kind: Kind) {
  require 0 <= at < entries.size
  require every other in 0..entries.size { other == at or entries[other].day != entries[at].day }
  claim tally(entries, entries[at].day, entries[at].day, kind) == kind.in_entry(entries[at])
}

pub proof fn standings_join(
  a: [Entry],
  b: [Entry],
  window: Window,
  of_a: Standing,
  of_b: Standing,
) {
  require is_standing(a, window, of_a), is_standing(b, window, of_b)
  claim is_standing(a + b, window, of_a.plus(of_b))
}
