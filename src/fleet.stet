// The index of a whole logbook, for each pilot.
import time { Date }
import ./currency { Minimums, Standing, Window }
import ./history { History }
import ./logbook { Entry }
import ./packed_history { PackedHistory }
import ./scan { is_standing, landings_in, night_landings_in }

// Each flight's landings are in one of the two histories, and nearly all are in the packed one.
pub data Pilot { name: Text, packed: PackedHistory, loose: History }

pub fn Pilot.standing(self, window: Window) -> Standing {
  tested claim is_standing(@entries(), window, result)

  @packed.standing(window).plus(@loose.standing(window))
}

// Returns a logbook that has this index.
pub fn Pilot.entries(self) -> List<Entry> { @packed.listed() + @loose.daily_entries() }

const pilots_in_batch = 16

// Returns each pilot's standing.
pub simd fn standings(pilots: [Pilot], window: Window) -> List<Standing> {
  claim result.size == pilots.size

  var found = List<Standing>()
  found.reserve(pilots.size)
  for batch in pilots.chunks(pilots_in_batch) {
    for pilot in batch { pilot.packed.prefetch_days(window) }
    for pilot in batch { pilot.packed.prefetch_counts(window) }
    for pilot in batch { found.push(pilot.standing(window)) }
  }

  found
}

// Says for each pilot whether they were current.
pub fn current_on(pilots: [Pilot], date: Date, minimums: Minimums) -> List<Bool> {
  claim result.size == pilots.size
  tested claim every at, pilot in pilots {
    result[at] == logbook_shows_current(pilot.entries(), Window.ending(date), minimums)
  }

  window = Window.ending(date)
  standings(pilots, window).map(standing => currency.is_current(standing, window, minimums))
}

// The rule in terms of the entries alone. Any check in the window will do.
spec fn logbook_shows_current(entries: [Entry], window: Window, minimums: Minimums) -> Bool {
  landings_in(entries, window.landings_from, window.last_day) >= minimums.landings
    and night_landings_in(entries, window.landings_from, window.last_day) >= minimums.night_landings
    and any entry in entries { entry.is_check and window.has_check(entry.day) }
}
