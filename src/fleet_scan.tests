import ./samples

test "the fleet's scan finds what a scan of each pilot's entries does" (count: u8) {
  pilots = samples.any_pilots(count % 4, 200)
  flights = samples.in_sections(pilots, 1 + count % 3)
  for date in samples.telling_dates(pilots, 10) {
    window = Window.ending(date)
    expect standings(flights, window) == pilots.map(pilot => scan.standing(pilot.entries, window))
  }
}
