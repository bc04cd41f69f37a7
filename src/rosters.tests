import sim
import ./currency { Window }
import ./flights { Flights }
import ./index_file { Index }
import ./logbook
import ./samples { any_minimums }
import ./scan

// Scans each pilot's entries for each date.
fn plain_rosters(pilots: [logbook.PilotEntries], dates: [Date], minimums: Minimums) -> Text {
  var text = ""
  for date in dates {
    text.add("{date}")
    window = Window.ending(date)
    for pilot in pilots {
      if currency.is_current(scan.standing(pilot.entries, window), window, minimums) {
        text.add(",{pilot.name}")
      }
    }

    text.push('\n')
  }

  text
}

fn expect_same_as_plain(pilots: [logbook.PilotEntries], dates: [Date], minimums: Minimums) {
  index = Index.of(Flights.of(pilots))
  var written = List<u8>()
  _ = write(
    index.pilots(),
    dates,
    minimums,
    sim.one_of([1, 2000, usual_table_bits]),
    piece => written.extend(piece),
  )
  expect written.into_text() == plain_rosters(pilots, dates, minimums)
}

test "dates that are close together, in any order, are answered as a scan does" (count: u8) {
  pilots = samples.any_pilots(count % 4, 100)
  near = samples.telling_dates(pilots, 2)
  center = near[near.size - 1 - Sim.below(min(near.size, 8))]
  dates = List.filled_by(60, _ => center.plus_days(Sim.below(400) - 200) else center)
  expect_same_as_plain(pilots, dates, any_minimums())
}

test "dates that are far apart are answered as a scan does" (count: u8) {
  pilots = samples.any_pilots(count % 4, 100)
  expect_same_as_plain(pilots, samples.telling_dates(pilots, count % 5), any_minimums())
}

test "several groups of pilots, with short names and long, are listed on each date as a scan does" {
  pilots = List.filled_by(130, n => logbook.PilotEntries {
    name: "{n.zero_pad(3)}{"x".repeat(n % 50)}",
    entries: [
      logbook.Entry { day: i32(n * n % 41), landings: 3, night_landings: 3, is_check: true },
    ],
  })

  dates = List.filled_by(260, day => Date.from_day_number(day - 5))
  expect_same_as_plain(pilots, dates, Minimums { landings: each(0, 3), night_landings: 0 })
}

test "the most landings that a pilot can have are counted" {
  most = u32.max_value()
  entry = logbook.Entry { day: 0, landings: most, night_landings: most, is_check: true }
  dates = List.filled_by(100, day => Date.from_day_number(day - 5))
  minimums = Minimums { landings: Int(most) + each(0, 1), night_landings: most }
  expect_same_as_plain(samples.only_ann([entry]), dates, minimums)
}
