// Why a scan of a section's blocks, checks and loose flights counts each of its rows once.
part of fleet_scan

spec fn landings_query(window: Window) -> Query {
  Query { first: window.landings_from, last: window.last_day, kind: :any_time }
}

spec fn night_query(window: Window) -> Query { Query { ..landings_query(window), kind: :at_night } }

// Whether `found` has all of a share but its blocks, and these landings from those.
spec fn is_scanned(
  share: Share,
  window: Window,
  found: Standing,
  landings: Int,
  night_landings: Int,
) -> Bool {
  found.landings == landings_query(window).in_entries(share.loose) + landings
    and found.night_landings == night_query(window).in_entries(share.loose) + night_landings
    and is_shares_last_check(share, window.last_day, found.last_check)
}

spec fn is_shares_last_check(share: Share, last: Int, found: Day?) -> Bool {
  (if found is some(day) {
    day <= last and (has_check_on(share.loose, day) or has_packed_check(share.checks, day))
  } else {
    true
  })
    and (every entry in share.loose {
      if entry.is_check and entry.day <= last { found is some(day) and entry.day <= day }
    })
    and every check in share.checks {
      if first_packed_day + check <= last { found is some(day) and first_packed_day + check <= day }
    }
}

// Whether each pilot's standing has been found, as far as the blocks that have these owners.
spec fn are_scanned(section: Section, window: Window, owners: [u32], found: [Standing]) -> Bool {
  found.size == section.shares.size and every pilot, share in section.shares {
    is_scanned(
      share,
      window,
      found[pilot],
      in_owned(landings_query(window), section.days, section.counts, owners, pilot),
      in_owned(night_query(window), section.days, section.counts, owners, pilot),
    )
  }
}

proof fn scanning_every_block_is_enough(section: Section, window: Window) {
  claim every found: List<Standing> {
    if are_scanned(section, window, section.owners, found) { are_standings(section, window, found) }
  } by {
    prove every pilot, standing in found {
      is_standing(section.entries(pilot), window, standing)
    } by {
      spec entries = section.entries(pilot)
      spec share = section.shares[pilot]
      tally.tally_counts_landings(entries, window.landings_from, window.last_day)
      prove every entry in entries {
        if entry.is_check {
          has_check_on(entries, entry.day)
            and (has_check_on(share.loose, entry.day) or has_packed_check(share.checks, entry.day))
        }
      }
    }
  }
}

proof fn window_misses_the_blocks(section: Section, window: Window) {
  claim if window.last_day < first_packed_day or window.landings_from > first_packed_day + 65_535 {
    every pilot in 0..section.shares.size {
      in_owned(landings_query(window), section.days, section.counts, section.owners, pilot) == 0
        and in_owned(night_query(window), section.days, section.counts, section.owners, pilot) == 0
    }
  } by {
    prove every pilot in 0..section.shares.size {
      in_owned(landings_query(window), section.days, section.counts, section.owners, pilot) == 0
        and in_owned(night_query(window), section.days, section.counts, section.owners, pilot) == 0
    } by {
      query_misses(landings_query(window), section.days, section.counts, section.owners, pilot)
    }
  }
}

proof fn query_misses(query: Query, days: [u16], counts: [Counts], owners: [u32], pilot: Int) {
  require query.last < first_packed_day or query.first > first_packed_day + 65_535
  require days.size == counts.size, 64 * owners.size <= days.size
  claim in_owned(query, days, counts, owners, pilot) == 0

  if owners.size > 0 {
    at = owners.size - 1
    query_misses(query, days, counts, owners[..at], pilot)
  }
}
