fn flying_on(days: [Day]) -> List<logbook.Pilot> {
  entries = days.map(day => logbook.Entry { day, landings: 1, night_landings: 0, is_check: false })
  [logbook.Pilot { name: "Ann", entries }]
}

fn sampled_days(days: [Day], count: DateCount) -> List<Int> {
  sample_dates(flying_on(days), count).map(date => Int(date.day_number())).sorted()
}

test "the dates run evenly from the first flight to the last, with no repeats" {
  expect sampled_days([50, 100, 0, 7], 5) == [0, 25, 50, 75, 100]
  expect sampled_days([1, -1], 100) == [-1, 0, 1]
  expect sampled_days([3, 9], 1) == [9]
  expect sampled_days([3], 100) == [3]
  expect sampled_days([], 100).is_empty()
}

test "an index that's missing a flight is caught" {
  pilots = flying_on([0, 200])
  dates = [Date.from_day_number(0), Date.from_day_number(200)]
  expect find_difference(pilots, fleet.index(pilots), dates) is none
  expect find_difference(pilots, fleet.index(flying_on([0])), dates) == dates[1]
}
