// Why the bits of a table pick out the right pilots' cells.
part of rosters

spec fn cells_of(pilots: [Pilot]) -> List<List<u8>> {
  pilots.map(pilot => (report.spelled_cell(pilot.name) else "").bytes)
}

spec fn cell_at(cells: [u8], starts: [Size], at: Int) -> [u8] {
  if 0 <= at < starts.size - 1 and starts[at] <= starts[at + 1] <= cells.size {
    cells[starts[at]..starts[at + 1]]
  } else {
    []
  }
}

// Those of a group's first `count` cells whose bits are set.
spec fn picked(cells: [u8], starts: [Size], bits: u64, count: Int) -> [u8] {
  opaque

  if count <= 0 { return [] }
  picked(cells, starts, bits, count - 1)
    + if has_bit(bits, count - 1) { cell_at(cells, starts, count - 1) } else { [] }
}

proof fn nothing_is_picked(cells: [u8], starts: [Size], bits: u64, from: Int, to: Int) {
  require 0 <= from <= to, every k in from..to { not has_bit(bits, k) }
  claim picked(cells, starts, bits, to) == picked(cells, starts, bits, from)
}

spec fn have_cells(groups: [Group], cells: [List<u8>]) -> Bool {
  groups.size == (cells.size + 63) / 64 and every number, group in groups {
    every k in 0..64 {
      cell_at(group.cells, group.starts, k) == (cells.get(64 * number + k) else [])
    }
  }
}

// The cells of those of the first `count` pilots whom the table has as current on a date.
spec fn table_cells(cells: [List<u8>], answers: Table, date: Int, count: Int) -> [u8] {
  if count <= 0 { return [] }
  table_cells(cells, answers, date, count - 1)
    + if answers.says_current(count - 1, date) { cells.get(count - 1) else [] } else { [] }
}

spec fn table_lines(cells: [List<u8>], answers: Table, dates: [Date]) -> [u8] {
  date = dates.last() else return []
  at = dates.size - 1
  table_lines(cells, answers, dates[..at])
    + line(date, table_cells(cells, answers, at, 64 * ((cells.size + 63) / 64)))
}

proof fn group_has_its_cells(
  cells: [List<u8>],
  answers: Table,
  date: Int,
  group: Group,
  number: Int,
  bits: u64,
  count: Int,
) {
  require 0 <= count <= 64, number >= 0
  require every k in 0..64 {
    cell_at(group.cells, group.starts, k) == (cells.get(64 * number + k) else [])
  }

  require every k in 0..64 {
    answers.says_current(64 * number + k, date) == has_bit(bits, k)
  }

  claim table_cells(cells, answers, date, 64 * number + count)
    == table_cells(cells, answers, date, 64 * number)
      + picked(group.cells, group.starts, bits, count)

  if count > 0 {
    group_has_its_cells(cells, answers, date, group, number, bits, count - 1)
  }
}

proof fn table_has_the_right_cells(
  pilots: [Pilot],
  logged: [Logged],
  answers: Table,
  dates: [Date],
  minimums: Minimums,
  at: Int,
  count: Int,
) {
  require stand_for(pilots, logged),
    answers.is_right(pilots, dates, minimums),
    0 <= at < dates.size,
    count >= 0

  spec question = Question { form: :roster, date: dates[at], minimums }
  claim table_cells(cells_of(pilots), answers, at, count)
    == question.right_answer(logged[..min(count, logged.size)])

  if count > 0 {
    table_has_the_right_cells(pilots, logged, answers, dates, minimums, at, count - 1)
  }

  if 0 < count <= logged.size {
    fleet.is_current_as_logged(
      pilots[count - 1],
      logged[count - 1],
      Window.ending(dates[at]),
      minimums,
    )
  }
}

proof fn table_has_the_right_lines(
  pilots: [Pilot],
  logged: [Logged],
  answers: Table,
  dates: [Date],
  minimums: Minimums,
  count: Int,
) {
  require stand_for(pilots, logged),
    answers.is_right(pilots, dates, minimums),
    0 <= count <= dates.size
  claim table_lines(cells_of(pilots), answers, dates[..count])
    == right_lines(logged, dates[..count], minimums)

  if count > 0 {
    table_has_the_right_lines(pilots, logged, answers, dates, minimums, count - 1)
    table_has_the_right_cells(
      pilots,
      logged,
      answers,
      dates,
      minimums,
      count - 1,
      64 * ((pilots.size + 63) / 64),
    )
  }
}
