// The plain way to find a pilot's standing, which looks at every entry, and the definition of the
// right answer, which the index has to meet too.
import ./currency { Day, Standing, Window }
import ./logbook { Entry }

pub fn standing(entries: [Entry], window: Window) -> Standing {
  claim is_standing(entries, window, result)

  var landings = 0, night_landings = 0, last_check: Day? = none
  for entry in entries {
    if entry.day > window.last_day { continue }
    if entry.day >= window.landings_from {
      landings += entry.landings
      night_landings += entry.night_landings
    }

    if entry.is_check { last_check = max(entry.day, last_check else entry.day) }
  }

  Standing { landings, night_landings, last_check }
}

pub spec fn is_standing(entries: [Entry], window: Window, found: Standing) -> Bool {
  found.landings == landings_in(entries, window.landings_from, window.last_day)
    and found.night_landings == night_landings_in(entries, window.landings_from, window.last_day)
    and is_last_check(entries, window.last_day, found.last_check)
}

// Each entry from the first day through the last is counted once.
pub spec fn landings_in(entries: [Entry], first: Int, last: Int) -> Int {
  entries.sum(entry => if first <= entry.day <= last { Int(entry.landings) } else { 0 })
}

pub spec fn night_landings_in(entries: [Entry], first: Int, last: Int) -> Int {
  entries.sum(entry => if first <= entry.day <= last { Int(entry.night_landings) } else { 0 })
}

// Whether `found` is the day of the latest check up to `last`, or none if there wasn't one.
pub spec fn is_last_check(entries: [Entry], last: Int, found: Day?) -> Bool {
  match found {
    none => every entry in entries { not (entry.is_check and entry.day <= last) }
    some(day) => day <= last
      and (any entry in entries { entry.is_check and entry.day == day })
      and (every entry in entries { not (entry.is_check and day < entry.day <= last) })
  }
}

// A flight can't make a pilot current on an earlier date.
pub proof fn later_flights_are_ignored(
  entries: [Entry],
  later: Entry,
  window: Window,
  found: Standing,
) {
  require later.day > window.last_day
  claim is_standing(entries + [later], window, found) == is_standing(entries, window, found)
}
