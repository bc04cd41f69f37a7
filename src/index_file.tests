import codec
import time { Date }
import ./currency { Window }
import ./samples
import ./scan

data Flight { day: Day, landings: u16, night_landings: u16, is_check: Bool }

fn file_of(entries: [Entry]) -> List<u8> { Index.of(samples.flights_of_ann(entries)).bytes() }

fn first_version_of(saved: SavedIndex) -> List<u8> {
  var file = copy first_signature.bytes
  bytes.encode_to(saved, edit file)
  file.put_le32(crc.crc32(0, file))
  file
}

fn count_pilots(file: [u8]) -> Size { Index.parse(file).pilots().size }

fn weekly_flights(count: Size) -> List<Entry> {
  List.filled_by(count, week => Entry {
    day: i32(10_000 + 7 * week),
    landings: 3,
    night_landings: 1,
    is_check: week % 26 == 0,
  })
}

test "an index that's read back answers as its logbook does" (flights: List<Flight>) {
  entries = flights.map(flight => Entry {
    day: flight.day,
    landings: u32(flight.landings) + flight.night_landings,
    night_landings: flight.night_landings,
    is_check: flight.is_check,
  })

  index = Index.parse(file_of(entries))
  [pilot] = index.pilots() else panic("there was one pilot")
  expect pilot.name == "Ann"
  for entry in entries {
    for later in [-1, 0, 89, 90] {
      window = Window.ending(Date.from_day_number(entry.day).plus_days(later) else continue)
      expect pilot.standing(window) == scan.standing(entries, window)
    }
  }
}

type Version = first | second | third

test "a fleet's index of any version answers as its logbook does" (count: u8, version: Version) {
  pilots = if count % 4 == 0 {
    samples.any_pilots(count % 35, 20)
  } else {
    samples.any_pilots(2, 200)
  }

  file = if version is :first {
    first_version_of(SavedIndex {
      pilots: pilots.map(pilot => SavedPilot { name: pilot.name, days: save_days(pilot.entries) }),
    })
  } else {
    built = Index.of(samples.in_sections(pilots, 1 + count % 3))
    Index { ..built, is_outdated: version is :second }.bytes()
  }

  index = Index.parse(file)
  expect index.is_outdated == (version is not :third)
  indexed = index.pilots()
  expect indexed.map(pilot => pilot.name) == pilots.map(pilot => pilot.name)
  for date in samples.telling_dates(pilots, 3) {
    window = Window.ending(date)
    expect indexed.map(pilot => pilot.standing(window))
      == pilots.map(pilot => scan.standing(pilot.entries, window))
  }
}

// The first version built this from example/logbook.csv.
fn old_example() -> List<u8> {
  text = "Y3VycmVuY3kgaW5kZXgKgc8PogIbJN8wogQtTNhp0r7m5QAZdEwBAQMY"
    + "pQAFQ0FubqIELUzYadK+5uUAGetMAQADGEgAA0NCb2JnIx+0"
  codec.from_base64(text) else panic("it's base64")
}

// The proofs would let the writer and the reader change together, and strand the files that exist.
// Ann flew on each of the ten days from 1 January 2024, and landed on every other one. Bob flew on
// the first, with no landings.
test "a file that the third version wrote still opens" {
  text = "Y3VycmVuY3kgaW5kZXggMwoBAAAAAAAAAI0AAAAAAAAAcnGNAgHaiGgAAAAA/A8AAAABAAEAAQABAAEAAAAA"
    + "AAAAAAAAAAAAAAAAAAAAAAAAAAAAAAAAAAAAAAAAAAAAAAAAAAAAAAAAAAAAAAAAAACBzw+iBdQKfTPnepyK"
    + "bOEZUQIIghsk3zBgQ0FubgAYQAAAghsk3zChBC1M2GnSvublABkLTQAAQ0JvYgAASAAAAAAAAAA="
  index = Index.parse(codec.from_base64(text) else panic("it's base64"))
  [ann, bob] = index.pilots() else panic("there were two pilots")
  first = Entry { day: 19_723, landings: 0, night_landings: 0, is_check: false }
  expect not index.is_outdated and bob.loose.daily_entries() == [first]
  expect ann.packed.list_entries()
    == List.filled_by(10, n => Entry { ..first, day: i32(first.day + n), landings: u32(n % 2) })
}

test "a flying day takes under three bytes, with several flights on it" {
  flights = weekly_flights(1000)
  expect file_of(flights + flights + flights).size < 3 * 1000
}

test "a pilot whose landings don't fit is named" {
  most = Entry { day: 10_000, landings: u32.max_value() - 60, night_landings: 0, is_check: false }
  one_more = each(most, Entry { ..most, landings: 1 })
  pilots = [
    logbook.PilotEntries { name: "Ann", entries: weekly_flights(20) + [most] },
    logbook.PilotEntries { name: "Bob", entries: weekly_flights(20) + [most, one_more] },
  ]

  expect Index.of(Flights.of(pilots)) fails TooManyLandings { pilot: "Bob" }
}

test "a file with any bit flipped, cut short anywhere or made longer is refused" {
  (file, start) = each(
    (file_of(weekly_flights(5)), signature),
    (file_of(weekly_flights(12)), signature),
    (
      Index { ..Index.parse(file_of(weekly_flights(5))), is_outdated: true }.bytes(),
      second_signature,
    ),
    (old_example(), first_signature),
  )

  expect count_pilots(file + [0]) fails Unreadable.damaged
  for at in 0..file.size {
    expected = if at < start.size { Unreadable.not_an_index } else { Unreadable.damaged }
    expect count_pilots(file[..at]) fails expected
    for bit in 0..8 {
      var flipped = copy file
      flipped[at] ^= u8(1) << bit

      // One bit turns a 3 into a 2 or back, and the head's checksum catches that.
      is_other_version = start != first_signature and at == start.size - 2 and bit == 0
      reason = if is_other_version { Unreadable.damaged } else { expected }
      expect count_pilots(flipped) fails reason
    }
  }
}

fn listing_of(pilot: SavedPilot) -> Listing {
  Listing { pilot, first_word: 0, flown_size: 0, counts_size: 0, checks_size: 0 }
}

fn forge(columns: [u8], directory: Directory) -> List<u8> {
  Index { parts: [seal(copy columns, directory)] }.bytes()
}

test "impossible contents are refused, even with the right checksum" {
  day = SavedDay { gap: 1, landings: 1, night_landings: 0, is_check: false }
  pilot = each(
    SavedPilot { name: "A\nB", days: [] },
    SavedPilot { name: "Ann", days: [day, SavedDay { ..day, gap: i32.max_value() }] },
    SavedPilot { name: "Ann", days: [day, SavedDay { ..day, landings: u32.max_value() }] },
  )

  expect count_pilots(forge([], Directory { pilots: [listing_of(pilot)] })) fails Unreadable.damaged
  expect count_pilots(first_version_of(SavedIndex { pilots: [pilot] })) fails Unreadable.damaged
}

test "columns that aren't the size that's listed are refused" {
  listing = Listing { ..listing_of(SavedPilot { name: "Ann", days: [] }), checks_size: 2 }
  directory = Directory { pilots: [listing] }
  expect count_pilots(forge([0, 0], directory)) == 1
  expect count_pilots(forge(List.filled(each(1, 3), u8(0)), directory)) fails Unreadable.damaged
}

test "a part with no directory is refused, even with the right checksum" {
  var part = List.filled(each(0, 3), u8(0xff))
  if each(true, false) { part.put_le_i64(each(0, -1, 4, Int.max_value())) }
  file = Index { parts: [Part { bytes: part, checksum: crc.crc32c(0, part) }] }.bytes()
  expect count_pilots(file) fails Unreadable.damaged
}

test "no contents make the reader panic" (
  saved: SavedIndex,
  columns: List<u8>,
  directory: Directory,
) {
  for (file, size) in [
    (first_version_of(saved), saved.pilots.size),
    (
      forge([], Directory { pilots: saved.pilots.map(pilot => listing_of(pilot)) }),
      saved.pilots.size,
    ),
    (forge(columns, directory), directory.pilots.size),
  ] {
    count = count_pilots(file) catch problem {
      expect problem is :damaged
      continue
    }

    expect count == size
  }
}
