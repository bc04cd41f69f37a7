// The index of a whole logbook, for each pilot.
import time { Date }
import ./currency { Minimums, Standing, Window }
import ./history { History, has_too_many_landings }
import ./logbook { Entry }
import ./packed_history { PackedHistory }
import ./scan { is_standing, landings_in, night_landings_in }
import ./tally { Logged, is_same_logbook }

// A pilot as the index knows them. Each flight's landings are in one of the two histories, and
// nearly all are in the packed one.
pub type Pilot {
  pub readonly name: Text,
  pub readonly packed: PackedHistory,
  pub readonly loose: History,
}
  claim not has_too_many_landings(@packed.entries() + @loose.entries)

// The logbook that it stands for.
pub spec fn Pilot.entries(self) -> List<Entry> { @packed.entries() + @loose.entries }

pub spec fn Pilot.stands_for(self, logged: Logged) -> Bool {
  opaque

  @name == logged.name and is_same_logbook(@entries(), logged.entries)
}

pub spec fn stand_for(pilots: [Pilot], logged: [Logged]) -> Bool {
  pilots.size == logged.size and every at, pilot in pilots { pilot.stands_for(logged[at]) }
}

pub fn Pilot.of(take name: Text, take packed: PackedHistory, loose: [Entry]) -> Pilot? {
  from packed
  claim (result is none) == has_too_many_landings((old packed).entries() + loose)
  claim if result is some(pilot) {
    pilot.name == old name
      and pilot.packed.entries() == (old packed).entries()
      and pilot.loose.entries == loose
  }

  (landings, night_landings) = packed.total()
  if landings + loose.sum(entry => Int(entry.landings)) > u32.max_value() { return none }
  if night_landings + loose.sum(entry => Int(entry.night_landings)) > u32.max_value() {
    return none
  }

  Pilot { name, packed, loose: History.of(loose) catch _ { panic("its totals fit") } }
}

pub fn Pilot.standing(self, window: Window) -> Standing {
  claim is_standing(@entries(), window, result)

  (packed, loose) = (@packed.standing(window), @loose.standing(window))

  // Counts add up across the two histories, and the later of their last checks is the last.
  proof tally.standings_join(@packed.entries(), @loose.entries, window, packed, loose)
  packed.plus(loose)
}

// Puts the packed flights and the loose ones together, which takes time for each day flown.
pub fn Pilot.whole_history(self) -> History {
  claim is_same_logbook(result.entries, @entries())

  entries = @packed.list_entries() + @loose.daily_entries()
  History.of(entries) catch _ { panic("its totals fit") }
}

const pilots_in_batch = 16

// Returns each pilot's standing.
pub simd fn standings(pilots: [Pilot], window: Window) -> List<Standing> {
  claim result.size == pilots.size
  claim every at, pilot in pilots { is_standing(pilot.entries(), window, result[at]) }

  var found = List<Standing>()
  found.reserve(pilots.size)
  for batch in pilots.chunks(pilots_in_batch) {
    invariant found.size <= pilots.size
      and _rest.remaining() == pilots[found.size..].chunks(pilots_in_batch).remaining()
    invariant every at in 0..found.size { is_standing(pilots[at].entries(), window, found[at]) }

    spec start = found.size
    prove batch == pilots[start..start + batch.size]
    for pilot in batch { pilot.packed.prefetch_days(window) }
    for pilot in batch { pilot.packed.prefetch_counts(window) }
    for done, pilot in batch {
      invariant found.size == start + done

      found.push(pilot.standing(window))
    }
  }

  found
}

// Says for each pilot whether they were current.
pub fn current_on(pilots: [Pilot], date: Date, minimums: Minimums) -> List<Bool> {
  claim result.size == pilots.size
  claim every at, pilot in pilots {
    result[at] == logbook_shows_current(pilot.entries(), Window.ending(date), minimums)
  }

  window = Window.ending(date)
  standings(pilots, window).map(standing => currency.is_current(standing, window, minimums))
}

// The rule in terms of the entries alone. Any check in the window will do.
pub spec fn logbook_shows_current(entries: [Entry], window: Window, minimums: Minimums) -> Bool {
  landings_in(entries, window.landings_from, window.last_day) >= minimums.landings
    and night_landings_in(entries, window.landings_from, window.last_day) >= minimums.night_landings
    and any entry in entries { entry.is_check and window.has_check(entry.day) }
}

pub proof fn is_current_as_logged(
  pilot: Pilot,
  logged: Logged,
  window: Window,
  minimums: Minimums,
) {
  require pilot.stands_for(logged)
  claim pilot.name == logged.name
  claim logbook_shows_current(pilot.entries(), window, minimums)
    == logbook_shows_current(logged.entries, window, minimums)

  tally.same_days_add_up(
    pilot.entries(),
    logged.entries,
    window.landings_from,
    window.last_day,
    :any_time,
  )
  tally.same_days_add_up(
    pilot.entries(),
    logged.entries,
    window.landings_from,
    window.last_day,
    :at_night,
  )
  tally.tally_counts_landings(pilot.entries(), window.landings_from, window.last_day)
  tally.tally_counts_landings(logged.entries, window.landings_from, window.last_day)
  prove every entry in pilot.entries() {
    if entry.is_check { tally.has_check_on(logged.entries, entry.day) }
  }

  prove every entry in logged.entries {
    if entry.is_check { tally.has_check_on(pilot.entries(), entry.day) }
  }
}
