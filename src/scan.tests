import ./samples { flight }

const days_10_to_99 = Window { landings_from: 10, checks_from: 0, last_day: 99 }

test "both ends of the window count, and the days beside them don't" {
  entries = [flight(100, 1, 1), flight(10, 20, 2), flight(9, 300, 3), flight(99, 4000, 4)]
  expect standing(entries, days_10_to_99)
    == Standing { landings: 4020, night_landings: 6, last_check: none }
}

test "entries that share a date each count once" {
  entries = [flight(50, 1, 1), flight(50, 1, 1), flight(50, 5)]
  expect standing(entries, days_10_to_99)
    == Standing { landings: 7, night_landings: 2, last_check: none }
}

test "the last check is the latest so far, wherever it is in the logbook" {
  days: [Day; 4] = [-500, -300, 100, -400]
  entries = days.map(day => flight(day, 0, is_check: true))
  expect standing(entries, days_10_to_99).last_check == -300
}
