import sim

test "a row's typed lines stay in step with its cells, whatever comes before it" (count: u8) {
  ending = sim.one_of(["\n", "\r\n"])
  choices = ["a,b", " ", ",", `""`, `"a""b",c`, "\"\n\"", "a,\"b\r\n\n\"\"\",\"\r\""]
  typed = List.filled_by(count % 12, _ => "{sim.one_of(choices)}")
  gaps_and_rows = typed.map(row => ending.repeat(Sim.below(3)) + row)
  text = sim.one_of(["", "\u{feff}"]) + gaps_and_rows.join(ending) + sim.one_of(["", ending])

  var rows = PlainRows.of(text)
  for row in typed {
    expect rows.next() and rows.cells() == csv.rows(row, ',')[0]
    expect (rows.typed_lines?.trim() else "") == if row.has('\n') { row.bytes } else { "" }
  }

  expect not rows.next()
}
