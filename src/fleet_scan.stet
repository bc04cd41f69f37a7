// The plain scan of a whole logbook. It knows nothing of the flights' order, and looks at the date
// of every entry on every call, but it does that with vectors, and a section on each core.
import masks
import parallel
import ./currency { Day, Standing, Window }
import ./flights { Counts, Flights, Section, Share, block_size, first_packed_day }
import ./scan

// Returns each pilot's standing.
pub fn standings(logbook: Flights, window: Window) -> List<Standing> {
  found = parallel.map(logbook.sections, section => scan_section(section, window))
  logbook.pilots.map(pilot => {
    var standing = Standing { landings: 0, night_landings: 0, last_check: none }
    for place in pilot.places { standing = standing.plus(found[place.section][place.share]) }
    standing
  })
}

const blocks_ahead = 32

simd fn scan_section(section: Section, window: Window) -> List<Standing> {
  var found = section.shares.map(share => scan_share(share, window))

  // This is the part of the window that a packed flight can be in.
  first = u16.of(max(window.landings_from - first_packed_day, 0)) else return found
  last = u16.of(min(window.last_day - first_packed_day, u16.max_value())) else return found
  for at in 0..section.owners.size {
    section.days.prefetch((at + blocks_ahead) * block_size)
    section.days.prefetch((at + blocks_ahead) * block_size + block_size / 2)
    days = section.days.chunk(at, block_size)
    if has_any(days, first, last - first) {
      (landings, night_landings) = add_up(days, section.counts.chunk(at, block_size), first, last)
      edit standing = found[section.owners[at]]
      standing.landings += landings
      standing.night_landings += night_landings
    }
  }

  found
}

// Finds a pilot's standing from all but their packed landings.
inline fn scan_share(share: Share, window: Window) -> Standing {
  var latest = i32.min_value()
  for check in share.checks {
    day = flights.unpack_day(check)
    latest = max(latest, if day <= window.last_day { day } else { i32.min_value() })
  }

  checked = Standing { landings: 0, night_landings: 0, last_check: Day.of(latest) }
  scan.standing(share.loose, window).plus(checked)
}

// Whether any of the days is from `first` through `first + reach`. An earlier one wraps past that.
inline fn has_any(days: [u16], first: u16, reach: u16) -> Bool {
  require days.size == block_size

  masks.bitmask_x64(k => days[k] -% first <= reach) != 0
}

inline fn add_up(days: [u16], counts: [Counts], first: u16, last: u16) -> (Int, Int) {
  require days.size == block_size, counts.size == block_size

  var landings = u16(0), night_landings = u16(0)
  for k in 0..block_size {
    counted = if (first <= days[k]) & (days[k] <= last) { counts[k] } else { 0 }
    landings += flights.landings_of(counted)
    night_landings += flights.night_landings_of(counted)
  }

  (landings, night_landings)
}
