import csv
import sim

// Returns the piece's separators, counted from 0, unless it's refused.
fn separators_in(piece: Str) -> List<Int>? {
  var text = Box.of([u8(0); buffer_size]), offsets = Box.of([u16(0); max_piece_size + 2 * padding])
  text.value[start - 1] = '\n'
  text.value[start..start + piece.size].copy_from(piece)
  found = try find(text.value, start + piece.size, edit offsets.value)
  separators = offsets.value[1..1 + found.separators].map(at => Int(at) - start)
  expect found.line_ends == separators.count(at => piece[at] == '\n')
  expect found.has_quoted_lf == (found.line_ends < piece.count("\n"))
  expect found.high_bytes == piece.bytes.count(byte => byte >= 0x80)
  separators
}

fn plain_separators(piece: Str) -> List<Int> {
  var separators = List<Int>(), in_quotes = false
  for at, byte in piece.bytes {
    if byte == '"' { in_quotes = not in_quotes }
    if not in_quotes and byte is ',' | '\n' { separators.push(at) }
  }

  separators
}

fn expect_same_as_csv(piece: Str) {
  is_refused = {
    _ = csv.rows(piece, ',')
    false
  } catch e {
    e.kind is not :unclosed_quote
  }

  expect separators_in(piece) == if is_refused { none } else { plain_separators(piece) }
}

test "quotes and CRs are judged as the csv library does, wherever a block ends" {
  cell =
    each(`""`, `"a,""b"""`, "\"a\r\n\"", "\"a\"\r", `a"b`, `"a"b`, `"a" `, ` "a"`, "a\rb", `"a`)
  expect_same_as_csv("{"x".repeat(each(53..65))},{cell}\nx,é\n")
}

test "generated pieces are judged as the csv library does" (size: u8) {
  var piece = ""
  for _ in 0..size {
    piece.add(sim.one_of(["", "", "é", "abc", `"a,b"`, "\"\n\"", `""""`]))
    if Sim.below(200) == 0 { piece.add(sim.one_of(["\"", "\r", " "])) }
    piece.add(sim.one_of([",", ",", ",", "\n", "\r\n"]))
  }

  expect_same_as_csv(piece + "\n")
}

test "the largest piece may be all separators, or all in quotes" {
  expect_same_as_csv(",".repeat(max_piece_size - start - 1) + "\n")
  expect_same_as_csv("\"{",".repeat(max_piece_size - start - 3)}\"\n")
}

test "lines are counted by their commas, wherever they begin and end" (size: u8, commas: u8) {
  lines = List.filled_by(size % 12, _ => {
    List.filled_by(1 + Sim.below(4), _ => "x".repeat(sim.one_of([0, 1, 20, 63, 64]))).join(",")
      + "\n"
  })

  var text = Box.of([u8('\n'); buffer_size])
  (from, piece) = (Sim.below(130), lines.join(""))
  text.value[from..from + piece.size].copy_from(piece)
  expect count_lines_with(commas % 4, text.value, u16(from), u16(from + piece.size))
    == lines.count(line => line.count(",") == commas % 4)
}
