import ./currency { earliest_day, latest_day }

// Tries every day near a member, which covers both edges of each block that has one.
fn expect_right_counts(days: [Day]) {
  set = DaySet.of(days)
  for near in [0] + days {
    for day in Int(near) - 65..=Int(near) + 65 {
      expect set.count_through(day) == days.count(flown => flown <= day)
    }
  }
}

test "counts match a plain count" (first: i16, gaps: List<u8>, is_dense: Bool) {
  set_time_limit(120s)  // The plain count is quadratic, and a thorough run draws long lists.
  var days = List<Day>(), day = i32(first)
  for gap in gaps {
    days.push(day)
    day += 1 + i32(if is_dense { gap % 8 } else { gap })
  }

  expect_right_counts(days)
}

test "days at the edges of blocks, and blocks that are full or empty" {
  expect_right_counts([])
  expect_right_counts([0, 63, 64, 127, 128, 320])
  expect_right_counts(List.filled_by(130, i => i32(i - 70)))
}

test "days that are far apart take no blocks" {
  ends: List<Day> = [earliest_day, latest_day]
  expect DaySet.of(ends).blocks.is_empty()
  expect_right_counts(ends)
  expect DaySet.of([0, 127]).blocks.size == 2
}
