import time { Date }
import ./currency { Window }
import ./scan

data Flight { day: Day, landings: u16, night_landings: u16, is_check: Bool }

fn file_of(entries: [Entry]) -> List<u8> {
  encode(fleet.index([logbook.Pilot { name: "Ann", entries }]))
}

fn weekly_flights(count: Size) -> List<Entry> {
  List.filled_by(count, week => Entry {
    day: i32(10_000 + 7 * week),
    landings: 3,
    night_landings: 1,
    is_check: week % 26 == 0,
  })
}

test "an index that's read back answers as its logbook does" (flights: List<Flight>) {
  entries = flights.map(flight => Entry {
    day: flight.day,
    landings: u32(flight.landings) + flight.night_landings,
    night_landings: flight.night_landings,
    is_check: flight.is_check,
  })

  [pilot] = decode(file_of(entries)) else panic("there was one pilot")
  expect pilot.name == "Ann"
  for entry in entries {
    for later in [-1, 0, 89, 90] {
      window = Window.ending(Date.from_day_number(entry.day).plus_days(later) else continue)
      expect pilot.history.standing(window) == scan.standing(entries, window)
    }
  }
}

test "a flying day takes four bytes, however many flights it has" {
  flights = weekly_flights(1000)
  expect file_of(flights + flights + flights).size < 4 * 1000 + 100
}

test "a file with any bit flipped, or cut short anywhere, is refused" {
  file = file_of(weekly_flights(5))
  for at in 0..file.size {
    expected = if at < signature.size { Unreadable.not_an_index } else { Unreadable.damaged }
    expect decode(file[..at]) fails expected
    for bit in 0..8 {
      var flipped = copy file
      flipped[at] ^= u8(1) << bit
      expect decode(flipped) fails expected
    }
  }
}

test "impossible contents are refused, even with the right checksum" {
  day = SavedDay { gap: 1, landings: 1, night_landings: 0, is_check: false }
  pilot = each(
    SavedPilot { name: "A\nB", days: [] },
    SavedPilot { name: "Ann", days: [day, SavedDay { ..day, gap: i32.max_value() }] },
    SavedPilot { name: "Ann", days: [day, SavedDay { ..day, landings: u32.max_value() }] },
  )

  expect decode(seal(SavedIndex { pilots: [pilot] })) fails Unreadable.damaged
}

test "no contents make the reader panic" (saved: SavedIndex) {
  pilots = decode(seal(saved)) catch problem {
    expect problem is :damaged
    return
  }

  expect pilots.size == saved.pilots.size
}
