// A line for each date, which has the date and then each pilot who was current.
part proofs/rosters

import masks
import parallel
import time { Date }
import ./currency { Minimums, Window }
import ./fleet { Pilot, logbook_shows_current, stand_for }
import ./report { Question }
import ./roster_table { Table, pilots_in_group }
import ./tally { Logged }

const usual_table_bits = 1 << 21
const piece_size = 1 << 18

// Passes on the lines in pieces. The dates are taken in stretches, each with a table of about
// `table_bits`, and other cores make the next table while this one writes. The result is only for
// proofs, and is all that was passed on.
pub fn write<E>(
  pilots: [Pilot],
  dates: [Date],
  minimums: Minimums,
  table_bits: Size = usual_table_bits,
  add: nonblocking fn([u8]) fails E,
) -> ProofOnly<List<u8>> {
  claim every logged: List<Logged> {
    if succeeds and stand_for(pilots, logged) { result == right_lines(logged, dates, minimums) }
  }

  stretches = dates.chunks(max(table_bits / (pilots.size + pilots_in_group), 1)).list()
  var writer = Writer.of(pilots)
  var answers = Table.of(pilots, stretches.first() else return writer.passed, minimums)
  for at, stretch in stretches {
    invariant every logged: List<Logged> {
      if stand_for(pilots, logged) {
        writer.passed + writer.piece
          == right_lines(logged, stretches[..at].flat_map(done => done), minimums)
      }
    }

    prove every logged: List<Logged> {
      if stand_for(pilots, logged) {
        table_lines(writer.cells, answers, stretch) == right_lines(logged, stretch, minimums)
      }
    } by {
      table_has_the_right_lines(pilots, logged, answers, stretch, minimums, stretch.size)
    }

    prove stretches[..at + 1].flat_map(done => done)
      == stretches[..at].flat_map(done => done) + stretch

    (_, next) = parallel.both_complete(
      () => writer.write(stretch, answers, add),
      () => stretches.get(at + 1).map(later => Table.of(pilots, later, minimums)),
    )

    answers = next else break
  }

  writer.pass_on(add)
  writer.passed
}

spec fn right_lines(logged: [Logged], dates: [Date], minimums: Minimums) -> [u8] {
  dates.flat_map(
    date => line(date, Question { form: :roster, date, minimums }.right_answer(logged))
  )
}

spec fn line(date: Date, roster: [u8]) -> [u8] { (spelled_date(date) else "") + roster + "\n" }

fn spelled_date(date: Date) -> Text? { date.text() }

type Writer {
  groups: List<Group>,
  piece: List<u8> = [],
  cells: ProofOnly<List<List<u8>>>,  // for each pilot
  passed: ProofOnly<List<u8>> = proof_only([]),
}
  claim have_cells(@groups, @cells)

fn Writer.of(pilots: [Pilot]) -> Writer {
  claim result.cells == cells_of(pilots) and result.piece.is_empty() and result.passed.is_empty()

  chunks = pilots.chunks(pilots_in_group).list()
  prove every at, chunk in chunks {
    identical(chunk, pilots[64 * at..min(64 * at + 64, pilots.size)])
  }

  Writer { groups: chunks.map(chunk => Group.of(chunk)), cells: proof_only(cells_of(pilots)) }
}

fn Writer.pass_on<E>(edit self, add: nonblocking fn([u8]) fails E) {
  claim @cells == old @cells
  claim if succeeds { @passed == old @passed + old @piece and @piece.is_empty() }

  add(@piece)
  @passed = proof_only(@passed + @piece)
  @piece.clear()
}

fn Writer.write<E>(edit self, dates: [Date], answers: Table, add: nonblocking fn([u8]) fails E) {
  claim @cells == old @cells
  claim if succeeds {
    @passed + @piece == old @passed + old @piece + table_lines(@cells, answers, dates)
  }

  for at, date in dates {
    @add_line(date, answers, at)
    if @piece.size >= piece_size { @pass_on(add) }
  }
}

inline fn Writer.add_line(edit self, date: Date, answers: Table, at: Size) {
  claim @cells == old @cells and @passed == old @passed
  claim @piece == old @piece + line(date, table_cells(@cells, answers, at, 64 * @groups.size))

  @piece.extend(date.text())
  for number in 0..@groups.size {
    bits = answers.groups[number][answers.rows[at]]
    proof group_has_its_cells(@cells, answers, at, @groups[number], number, bits, 64)
    @groups[number].add_cells(bits, edit @piece)
  }

  @piece.push('\n')
}

// A short cell is copied as this many bytes, since that's faster than its exact size.
const stride = 32

// Some pilots' cells, each after a comma. `roster` begins with the ones in `chosen`.
type Group {
  cells: List<u8>,
  starts: [Size; pilots_in_group + 1],
  chosen: u64 = 0,
  roster: List<u8>,
  roster_size: Size = 0,
}
  claim every k in 0..64 { @starts[k] <= @starts[k + 1] }
  claim @roster_size <= @roster.size
    and @roster[..@roster_size] == picked(@cells, @starts, @chosen, 64)

fn Group.of(pilots: [Pilot]) -> Group {
  claim every k in 0..64 {
    cell_at(result.cells, result.starts, k) == (cells_of(pilots).get(k) else [])
  }

  var cells = List<u8>(), starts: [Size; pilots_in_group + 1] = [0; pilots_in_group + 1]
  for at, pilot in pilots {
    invariant at <= 64 and starts[at] == cells.size
    invariant every k in 0..at {
      starts[k] <= starts[k + 1] <= cells.size
        and cells[starts[k]..starts[k + 1]] == cells_of(pilots)[k]
    }

    cells.extend(report.roster_cell(pilot.name))
    starts[at + 1] = cells.size
  }

  starts[pilots.size..].fill(cells.size)  // A group that isn't full ends with empty cells.
  cells.grow_by(stride, 0)
  proof nothing_is_picked(cells, starts, 0, 0, 64)
  Group { cells, starts, roster: List.filled(cells.size, u8(0)) }
}

// Adds the cells whose bits are set, which on most days are the same as the day before's.
inline fn Group.add_cells(edit self, bits: u64, edit piece: List<u8>) {
  claim @cells == old @cells and @starts == old @starts
  claim piece == old piece + picked(@cells, @starts, bits, 64)

  if bits != @chosen {
    @roster_size = gather(@cells, @starts, bits, edit @roster)
    @chosen = bits
  }

  piece.extend(@roster[..@roster_size])
}

// Returns the size of the cells that it copied.
simd fn gather(
  cells: [u8],
  starts: [Size; pilots_in_group + 1],
  bits: u64,
  edit roster: [u8],
) -> Size {
  proved require every k in 0..64 { starts[k] <= starts[k + 1] }
  claim result <= roster.size and roster[..result] == picked(cells, starts, bits, 64)

  var rest = bits, size: Size = 0
  spec var from = 0
  while rest != 0 {
    invariant 0 <= from <= 64
      and size <= roster.size
      and roster[..size] == picked(cells, starts, bits, from)
    invariant every k in 0..64 { has_bit(rest, k) == (k >= from and has_bit(bits, k)) }

    pilot = masks.first_set_bit(rest)
    proof nothing_is_picked(cells, starts, bits, from, pilot)
    (start, cell_size) = (starts[pilot], starts[pilot + 1] - starts[pilot])
    roster[size..size + stride].copy_from(cells[start..start + stride])
    if cell_size > stride {
      roster[size..size + cell_size].copy_from(cells[start..start + cell_size])
    }

    size += cell_size
    rest = masks.clear_first_set_bit(rest)
    spec from = pilot + 1
  }

  proof nothing_is_picked(cells, starts, bits, from, 64)
  size
}
