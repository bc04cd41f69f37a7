import time { Date }
import ./currency { latest_day }

// Few enough days that flights often share one, and enough that windows often cut between them.
data Flight { day: u8, landings: u8, night_landings: u8, is_check: Bool }

fn entries_of(flights: [Flight], days_apart: i32) -> List<Entry> {
  flights.map(flight => Entry {
    day: i32(flight.day) * days_apart,
    landings: u32(flight.landings) + flight.night_landings,
    night_landings: flight.night_landings,
    is_check: flight.is_check,
  })
}

fn expect_same_as_scan(history: History, entries: [Entry], day: Int) {
  window = Window.ending(Date.from_day_number(day))
  expect history.standing(window) == scan.standing(entries, window)
}

test "the index agrees with the scan on both sides of each flight's window" (
  flights: List<Flight>,
  is_sparse: Bool,
) {
  entries = entries_of(flights, if is_sparse { 1000 } else { 1 })
  history = History.of(entries)
  for entry in entries {
    for later in [-1, 0, 89, 90] { expect_same_as_scan(history, entries, entry.day + later) }
  }
}

test "entries that share a date each count once, even when they're apart in the logbook" {
  twin = Entry { day: 5, landings: 2, night_landings: 1, is_check: false }
  history = History.of([twin, Entry { ..twin, is_check: true }, Entry { ..twin, day: 4 }, twin])
  expect history.totals.size == 3
  expect history.standing(Window { landings_from: 5, checks_from: 0, last_day: 94 })
    == Standing { landings: 6, night_landings: 3, last_check: 5 }
}

test "the ends of the calendar, with flights and without" {
  first = Entry { day: earliest_day, landings: 1, night_landings: 1, is_check: true }
  ends: List<Entry> = [first, Entry { ..first, day: latest_day }]
  entries = ends[..each(0..3)]
  expect_same_as_scan(History.of(entries), entries, each(earliest_day, 0, latest_day))
}

test "a total that doesn't fit is refused" {
  most = Entry { day: 0, landings: u32.max_value(), night_landings: 0, is_check: false }
  expect_same_as_scan(History.of([most]), [most], 0)
  expect History.of([most, Entry { ..most, day: 500, landings: 1 }]) fails TotalOverflow {}
}

test "walking a window's days adds up its flights" {
  flights = [9, 10, 50, 50, 99, 100].map(day => Flight {
    day: u8(day),
    landings: 2,
    night_landings: 1,
    is_check: false,
  })

  history = History.of(entries_of(flights, 1))
  window = Window { landings_from: 10, checks_from: 0, last_day: 99 }
  expect history.walk(window) == (12, 4) and history.jump(window) == (12, 4)
}
