import ./separators { buffer_size }

fn buffer_of(cells: Str) -> Box<Buffer> {
  var text = Box.of([u8(0); buffer_size])
  text.value[..cells.size].copy_from(cells)
  text
}

test "a cell is known only by all of its bytes and its size" {
  text = buffer_of("12345678,123456789,1\u{0}")
  var spellings = Spellings.new<1>()
  expect spellings.get(text.value, Cell { start: 0, end: 0 }) is none

  spellings.put(text.value, Cell { start: 0, end: 1 }, 1)
  spellings.put(text.value, Cell { start: 0, end: 8 }, 8)
  spellings.put(text.value, Cell { start: 9, end: 18 }, 9)
  expect spellings.get(text.value, Cell { start: 9, end: 10 }) == 1
  expect spellings.get(text.value, Cell { start: 9, end: 17 }) == 8
  expect spellings.get(text.value, Cell { start: 9, end: 18 }) is none
  expect spellings.get(text.value, Cell { start: 19, end: 21 }) is none
}

test "the usual counts and answers don't push each other out" {
  usual = each(List.filled_by(16, n => "{n}"), [
    "yes", "no", "true", "false", "TRUE", "FALSE", "Yes", "No",
  ])
  cells = (usual + [""]).flat_map(cell => [cell, "{cell}\r", " {cell}", "\"{cell}\""])
  var spellings = Spellings.new<1>()
  for cell in cells {
    spellings.put(buffer_of(cell).value, Cell { start: 0, end: u16(cell.size) }, 1)
  }

  expect spellings.known.size == 1 + cells.size
}
