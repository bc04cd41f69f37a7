// Steps through a CSV file's rows for the plain parser. Unlike a csv.Reader, it can show how a row
// was typed, and it reports a line that isn't UTF-8 in its turn.
import csv
import ./text_file { NotUtf8 }

pub type PlainRows {
  reader: csv.Reader,
  not_utf8: NotUtf8?,                      // the line before which the reader's text stops
  pub readonly typed_lines: [u8]? = none,  // the row at hand as typed, if it has several lines
  unread: [u8],
}

pub fn PlainRows.of(contents: [u8]) -> PlainRows {
  (text, not_utf8) = text_file.decode(contents)
  PlainRows { reader: csv.reader(text, ','), not_utf8, unread: text.bytes[mark_size(text)..] }
}

// Moves to the next row, or returns false if there's none.
pub fn PlainRows.next(edit self) -> Bool {
  if not @read_cells() { return false }
  (end, lines) = row_end(@unread, 0)
  @typed_lines = if lines > 1 { @unread[..end] } else { none }
  @unread = @unread[end..]
  true
}

// The text stops before a line that isn't UTF-8, so that's the fault of a row that doesn't end.
fn PlainRows.read_cells(edit self) -> Bool {
  fault = @not_utf8 else return @reader.next()
  has_row = @reader.next() catch csv.ParseError { kind: :unclosed_quote, .. } { false }
  if not has_row { fail fault }
  true
}

pub fn PlainRows.cells(self) -> [Text] { @reader.row }

// The line on which the row at hand begins.
pub fn PlainRows.line(self) -> Size { @reader.line }

// Returns the offset after a file's first row, or else the size.
pub fn first_row_end(contents: [u8]) -> Size { row_end(contents, mark_size(contents)).0 }

const byte_order_mark = "\u{feff}"

fn mark_size(contents: [u8]) -> Size {
  if contents.starts_with(byte_order_mark) { byte_order_mark.size } else { 0 }
}

const line_endings = ascii_set("\r\n")

// Returns the offset after the next LF that isn't in quotes, or else the size, and how many lines
// that row has. It first skips any empty lines, as a csv.Reader does.
fn row_end(text: [u8], from: Size) -> (Size, Int) {
  var end = text.skip(from, line_endings), quotes = 0, lines = 0
  for line in text[end..].split('\n') {
    end += line.size + 1
    lines += 1
    if line.has('"') { quotes += line.count(byte => byte == '"') }
    if quotes % 2 == 0 { break }
  }

  (min(end, text.size), lines)
}
