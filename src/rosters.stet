// A line for each date, which has the date and then each pilot who was current.
import masks
import parallel
import time { Date }
import ./currency { Minimums }
import ./fleet { Pilot }
import ./report
import ./roster_table { Table, pilots_in_group }

const usual_table_bits = 1 << 21
const piece_size = 1 << 18

// Passes on the lines in pieces. The dates are taken in stretches, each with a table of about
// `table_bits`, and other cores make the next table while this one writes.
pub fn write<E>(
  pilots: [Pilot],
  dates: [Date],
  minimums: Minimums,
  table_bits: Size = usual_table_bits,
  add: nonblocking fn([u8]) fails E,
) {
  stretches = dates.chunks(max(table_bits / (pilots.size + pilots_in_group), 1)).list()
  var writer = Writer { groups: pilots.chunks(pilots_in_group).map(group => Group.of(group)) }
  var answers = Table.of(pilots, stretches.first() else return, minimums)
  for at, stretch in stretches {
    (_, next) = parallel.both_complete(
      () => writer.write(stretch, answers, add),
      () => stretches.get(at + 1).map(later => Table.of(pilots, later, minimums)),
    )

    answers = next else break
  }

  add(writer.piece)
}

type Writer { groups: List<Group>, piece: List<u8> = [] }

fn Writer.write<E>(edit self, dates: [Date], answers: Table, add: nonblocking fn([u8]) fails E) {
  for at, date in dates {
    @piece.extend(date.text())
    for number, edit group in @groups {
      group.add_cells(answers.groups[number][answers.rows[at]], edit @piece)
    }

    @piece.push('\n')
    if @piece.size >= piece_size {
      add(@piece)
      @piece.clear()
    }
  }
}

// A short cell is copied as this many bytes, since that's faster than its exact size.
const stride = 32

// Some pilots' cells, each after a comma. `roster` begins with the ones in `chosen`.
type Group {
  cells: List<u8>,
  starts: [Size; pilots_in_group + 1],
  chosen: u64 = 0,
  roster: List<u8>,
  roster_size: Size = 0,
}

fn Group.of(pilots: [Pilot]) -> Group {
  var cells = List<u8>(), starts: [Size; pilots_in_group + 1] = [0; pilots_in_group + 1]
  for at, pilot in pilots {
    cells.extend(report.roster_cell(pilot.name))
    starts[at + 1] = cells.size
  }

  cells.grow_by(stride, 0)
  Group { cells, starts, roster: List.filled(cells.size, u8(0)) }
}

// Adds the cells whose bits are set, which on most days are the same as the day before's.
inline fn Group.add_cells(edit self, bits: u64, edit line: List<u8>) {
  if bits != @chosen {
    @roster_size = gather(@cells, @starts, bits, edit @roster)
    @chosen = bits
  }

  line.extend(@roster[..@roster_size])
}

// Returns the size of the cells that it copied.
simd fn gather(
  cells: [u8],
  starts: [Size; pilots_in_group + 1],
  bits: u64,
  edit roster: [u8],
) -> Size {
  var rest = bits, size: Size = 0
  while rest != 0 {
    pilot = masks.first_set_bit(rest)
    (start, cell_size) = (starts[pilot], starts[pilot + 1] - starts[pilot])
    roster[size..size + stride].copy_from(cells[start..start + stride])
    if cell_size > stride {
      roster[size..size + cell_size].copy_from(cells[start..start + cell_size])
    }

    size += cell_size
    rest = masks.clear_first_set_bit(rest)
  }

  size
}
