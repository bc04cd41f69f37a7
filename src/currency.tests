fn on(text: Str) -> Date { Date.parse(text) else panic("that isn't a date") }

fn check_counts(check: Str, date: Str) -> Bool {
  Window.ending(on(date)).has_check(day_of(on(check)))
}

test "a check lasts to the end of February, whichever day of August it was flown" {
  (august, last, lapsed) = each(
    ("2022-08", "2023-02-28", "2023-03-01"),
    ("2023-08", "2024-02-29", "2024-03-01"),
    ("1999-08", "2000-02-29", "2000-03-01"),
    ("2099-08", "2100-02-28", "2100-03-01"),
  )

  check = "{august}-{each(1..32).zero_pad(2)}"
  expect check_expiry(on(check)) == on(last)
  expect check_counts(check, last) and not check_counts(check, lapsed)
}

test "a check at the end of a short month lasts to the end of a long one" {
  expect check_expiry(on("2023-02-28")) == on("2023-08-31")
  expect check_counts("2023-02-28", "2023-08-31") and not check_counts("2023-02-28", "2023-09-01")
}

test "a check counts from the day that it's flown" {
  expect check_counts("2024-05-15", "2024-05-15") and not check_counts("2024-05-15", "2024-05-14")
}

test "the ends of the calendar" {
  expect check_counts("0000-01-01", "0000-01-01") and not check_counts("0000-01-31", "0000-08-01")
  expect check_expiry(on("9999-06-01")) == on("9999-12-31")
  expect check_expiry(on("9999-07-01")) is none and check_counts("9999-07-01", "9999-12-31")
}

test "the ninety days include the date itself" {
  expect Window.ending(on("2023-03-31")).landings_from == day_of(on("2023-01-01"))
  expect Window.ending(on("2024-03-31")).landings_from == day_of(on("2024-01-02"))
}

test "a pilot needs all three requirements" {
  window = Window.ending(on("2024-03-01"))
  minimums = Minimums { landings: 3, night_landings: 2 }
  enough = Standing { landings: 3, night_landings: 2, last_check: day_of(on("2023-09-01")) }
  expect is_current(enough, window, minimums)

  lacking = each(
    Standing { ..enough, landings: 2 },
    Standing { ..enough, night_landings: 1 },
    Standing { ..enough, last_check: day_of(on("2023-08-31")) },
    Standing { ..enough, last_check: none },
  )

  expect not is_current(lacking, window, minimums)
}
