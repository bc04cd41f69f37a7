// A line for each date, which has the date and then each pilot who was current.
import masks
import time { Date }
import ./currency { Minimums }
import ./fleet { Pilot }
import ./report
import ./roster_table { Table, pilots_in_group }

const max_table_bits = 1 << 24
const piece_size = 1 << 17

// Passes on the lines in pieces, and makes the next while `add` is writing one.
pub fn write<E>(
  pilots: [Pilot],
  dates: [Date],
  minimums: Minimums,
  add: nonblocking fn([u8]) fails E,
) {
  var groups = pilots.chunks(pilots_in_group).map(group => Group.of(group))
  var pieces = List.filled(4, List<u8>())
  for stretch in dates.chunks(max(max_table_bits / (pilots.size + pilots_in_group), 1)) {
    answers = Table.of(pilots, stretch, minimums)
    var next: Size = 0
    _ = pieces.pipeline(
      Int.max_value(),
      (_, edit piece) => {
        piece.clear()
        while next < stretch.size and piece.size < piece_size {
          piece.extend(stretch[next].text())
          for at, edit group in groups {
            group.add_cells(answers.groups[at][answers.rows[next]], edit piece)
          }

          piece.push('\n')
          next += 1
        }

        not piece.is_empty()
      },
      (_, edit piece) => add(piece),
    )
  }
}

// Some pilots' cells, each after a comma, and those that were last asked for.
type Group { cells: List<u8>, starts: List<Size>, last_bits: u64 = 0, last_roster: List<u8> = [] }

fn Group.of(pilots: [Pilot]) -> Group {
  var group = Group { cells: [], starts: [0] }
  for pilot in pilots {
    group.cells.extend(",{report.as_cell(pilot.name)}")
    group.starts.push(group.cells.size)
  }

  group
}

// Adds the cells whose bits are set, which on most days are the same as the day before's.
inline fn Group.add_cells(edit self, bits: u64, edit line: List<u8>) {
  if bits != @last_bits { @select(bits) }
  line.extend(@last_roster)
}

// Copies each run of neighbors at once.
fn Group.select(edit self, bits: u64) {
  @last_bits = bits
  @last_roster.clear()
  var firsts = bits & ~(bits <<% 1), lasts = bits & ~(bits >> 1)
  while firsts != 0 {
    (first, last) = (masks.first_set_bit(firsts), masks.first_set_bit(lasts))
    @last_roster.extend(@cells[@starts[first]..@starts[last + 1]])
    firsts = masks.clear_first_set_bit(firsts)
    lasts = masks.clear_first_set_bit(lasts)
  }
}
