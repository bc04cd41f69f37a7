// The plain scan of a whole logbook. It knows nothing of the flights' order, and looks at the date
// of every entry on every call, but it does that with vectors, and a section on each core.
part proofs/fleet_scan

import masks
import parallel
import ./currency { Day, Standing, Window }
import ./flights {
  Counts, Flights, Place, Section, Share, block_size, empty_slots, entries_at, first_packed_day,
  has_packed_check, in_block, in_owned, in_slots, landings_of, night_landings_of, unpack_day,
}
import ./scan { is_last_check, is_standing }
import ./tally { Query, has_check_on }

// Returns each pilot's standing.
pub fn standings(flights: Flights, window: Window) -> List<Standing> {
  claim result.size == flights.pilots.size
  claim every at, pilot in flights.pilots {
    is_standing(flights.entries(pilot), window, result[at])
  }

  found = parallel.map(flights.sections, section => scan_section(section, window))
  flights.pilots.map(pilot => add_shares(found, pilot.places, flights.sections, window))
}

inline fn add_shares(
  found: [List<Standing>],
  places: [Place],
  sections: [Section],
  window: Window,
) -> Standing {
  proved require found.size == sections.size
    and every at, section in sections { are_standings(section, window, found[at]) }
  claim is_standing(entries_at(sections, places), window, result)

  var standing = Standing { landings: 0, night_landings: 0, last_check: none }
  for at, place in places {
    invariant is_standing(entries_at(sections, places[..at]), window, standing)

    more = found[place.section][place.share]
    standing = standing.plus(more)
  }

  standing
}

spec fn are_standings(section: Section, window: Window, found: [Standing]) -> Bool {
  found.size == section.shares.size
    and every pilot, standing in found { is_standing(section.entries(pilot), window, standing) }
}

const blocks_ahead = 32

simd fn scan_section(section: Section, window: Window) -> List<Standing> {
  claim are_standings(section, window, result)

  var found = section.shares.map(share => scan_share(share, window))
  proof window_misses_the_blocks(section, window)
  proof scanning_every_block_is_enough(section, window)

  // This is the part of the window that a packed flight can be in.
  first = u16.of(max(window.landings_from - first_packed_day, 0)) else return found
  last = u16.of(min(window.last_day - first_packed_day, u16.max_value())) else return found
  for at in 0..section.owners.size {
    invariant are_scanned(section, window, section.owners[..at], found)

    section.days.prefetch((at + blocks_ahead) * block_size)
    section.days.prefetch((at + blocks_ahead) * block_size + block_size / 2)
    days = section.days.chunk(at, block_size)
    spec counts = section.counts[64 * at..64 * at + 64]
    proof {
      unfold in_block(landings_query(window), section.days, section.counts, at)
      unfold in_block(night_query(window), section.days, section.counts, at)
      if every day in days { not (first <= day <= last) } {
        empty_slots(landings_query(window), days, counts, 64)
        empty_slots(night_query(window), days, counts, 64)
      }
    }

    if has_any(days, first, last - first) {
      (landings, night_landings) = landings_in_block(
        days,
        section.counts.chunk(at, block_size),
        first,
        last,
        proof_only(window),
      )
      edit standing = found[section.owners[at]]
      standing.landings += landings
      standing.night_landings += night_landings
    }
  }

  found
}

// Finds a pilot's standing from all but their packed landings.
inline fn scan_share(share: Share, window: Window) -> Standing {
  claim is_scanned(share, window, result, 0, 0)

  var latest = i32.min_value()
  for check in share.checks {
    day = unpack_day(check)
    latest = max(latest, if day <= window.last_day { day } else { i32.min_value() })
  }

  checked = Standing { landings: 0, night_landings: 0, last_check: Day.of(latest) }
  scan.standing(share.loose, window).plus(checked)
}

// Whether any of the days is from `first` through `first + reach`. An earlier one wraps past that.
inline fn has_any(days: [u16], first: u16, reach: u16) -> Bool {
  require days.size == block_size
  claim if not result and Int(first) + reach <= u16.max_value() {
    every day in days { not (first <= day <= first + reach) }
  }

  masks.bitmask_x64(k => days[k] -% first <= reach) != 0
}

inline fn landings_in_block(
  days: [u16],
  counts: [Counts],
  first: u16,
  last: u16,
  window: ProofOnly<Window>,
) -> (Int, Int) {
  require days.size == block_size, counts.size == block_size
  proved require first == max(window.landings_from - first_packed_day, 0)
  proved require last == min(window.last_day - first_packed_day, 65_535)
  claim result.0 == in_slots(landings_query(window), days, counts, 64)
  claim result.1 == in_slots(night_query(window), days, counts, 64)

  var landings = u16(0), night_landings = u16(0)
  for k in 0..block_size {
    counted = if (first <= days[k]) & (days[k] <= last) { counts[k] } else { 0 }
    landings += landings_of(counted)
    night_landings += night_landings_of(counted)
  }

  (landings, night_landings)
}
