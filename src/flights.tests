import time { Date }
import ./samples

test "the packed days begin in 1920, and a flight is loose only if it has to be" {
  expect Date.from_day_number(first_packed_day) == Date { year: 1920, month: 1, day: 1 }

  most = Entry { day: first_packed_day + 65_535, landings: 30, night_landings: 15, is_check: false }
  loose: List<Entry> = [
    Entry { ..most, day: most.day + 1 },
    Entry { ..most, day: first_packed_day - 1 },
    Entry { ..most, landings: 31 },
    Entry { ..most, night_landings: 16 },
    Entry { ..most, landings: 14 },
  ]

  [section] = samples.flights_of_ann(loose + [most]).sections else panic("there's one section")
  expect section.shares[0].loose == loose
  expect unpack(section.days[0], section.counts[0]) == most
}

test "sections join into the logbook's pilots, entries and days" (count: u8) {
  pilots = samples.any_pilots(count % 5, 150)
  joined = samples.in_sections(pilots, 1 + count % 3)
  days = pilots.flat_map(pilot => pilot.entries.map(entry => entry.day))
  expect joined.pilots.map(pilot => pilot.name) == pilots.map(pilot => pilot.name)
  expect joined.entry_count() == days.size
  expect joined.days_flown() == Set.of(days).keys().sorted()
}
