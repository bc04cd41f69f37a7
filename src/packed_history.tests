fn zeros(size: Size) -> List<u8> { List.filled(size, u8(0)) }

const three_days: List<u8> = [0b1000_0011, 0, 0, 0, 0, 0, 0, 0]

test "the columns are read as days, landings and checks" {
  counts = concat([[u8(0x01), 0x20, 0x43], zeros(61)])
  columns = PackedColumns { first_word: 1, flown: three_days, counts, checks: [65, 0, 0, 1] }
  history = PackedHistory.of(columns) else panic("its columns fit together")
  window = Window { landings_from: unpack_day(65), checks_from: 0, last_day: unpack_day(154) }
  expect history.standing(window)
    == Standing { landings: 9, night_landings: 6, last_check: unpack_day(65) }
  expect history.walk(window) == (9, 6) and history.total() == (10, 6)

  var days = zeros(6)
  history.spread(unpack_day(65), edit days, day => day)
  expect days == [0x20, 0, 0, 0, 0, 0]
}

test "columns that don't fit together are refused" {
  room = zeros(128)
  good = PackedColumns { first_word: 1023, flown: three_days, counts: room[..64], checks: [] }
  expect PackedHistory.of(good) is not none
  expect PackedHistory.of(PackedColumns { ..good, first_word: 1024 }) is none
  expect PackedHistory.of(PackedColumns { ..good, flown: three_days[..7] }) is none
  expect PackedHistory.of(PackedColumns { ..good, counts: room[..each(0, 3, 128)] }) is none
  expect PackedHistory.of(PackedColumns { ..good, checks: [1] }) is none
  expect PackedHistory.of(PackedColumns { ..good, checks: [2, 0, 1, 0] }) is none
}
