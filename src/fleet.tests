test "a pilot whose landings don't fit is named" {
  most = logbook.Entry { day: 0, landings: u32.max_value(), night_landings: 0, is_check: false }
  pilots = [
    logbook.Pilot { name: "Ann", entries: [most] },
    logbook.Pilot { name: "Bob", entries: [most, most] },
  ]

  expect index(pilots) fails TooManyLandings { pilot: "Bob" }
}
