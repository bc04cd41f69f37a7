import time
import ./separators { buffer_size }

// Translates each cell to its size, and returns those that had to be interpreted.
fn new_cells<n>(edit spellings: Spellings<n>, cells: [Text]) -> List<Text> {
  var text = Box.of([u8(0); buffer_size]), offsets: List<u16> = [0]
  for cell in cells {
    start = Int(offsets[offsets.size - 1]) + 1
    text.value[start..start + cell.size].copy_from(cell)
    offsets.push(u16(start + cell.size))
  }

  column = Cells { text: text.value, before: offsets[..cells.size], after: offsets[1..], step: 1 }
  var rows = List.filled(cells.size, u32(256)), interpreted = List<Text>()
  spellings.translate(column, edit rows, cell => {
    interpreted.push(cell.utf8_lossy())
    u32(cell.size)
  })

  expect rows == cells.map(cell => u32(256 + cell.size))
  interpreted
}

test "a cell is known only by all of its bytes and its size" {
  cells: List<Text> = ["", "1", "1\u{0}", "12345678", "12345679", "123456789"]
  var spellings = Spellings.new<1>()
  expect new_cells(edit spellings, cells) == cells

  // The last is too long to hold.
  expect new_cells(edit spellings, ["", "12345678", "12345679", "123456789"]) == ["123456789"]
}

test "few of a fleet's names, a year's dates or the usual counts push each other out" {
  cells = each(
    List.filled_by(1000, n => "Pilot Number {n.zero_pad(4)} of the Fleet"),
    List.filled_by(366, n => "{time.Date.from_day_number(19_723 + n)}"),
    List.filled_by(512, n => "{n % 16},{n / 16 % 16},{if n < 256 { "no" } else { "yes" }}"),
  )

  var spellings = Spellings.new<4>()
  expect new_cells(edit spellings, cells) == cells
  expect new_cells(edit spellings, cells).size <= cells.size / 25
}
