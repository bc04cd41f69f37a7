// Reads the dates that an auditor asks about, one on each line.
import time { Date }
import unicode
import ./text_file

pub data BadDate { line: Size }

pub BadDate is Shown {
  fn text(self) -> Text {
    "line {@line}: the date isn't a real one in the form YYYY-MM-DD"
  }
}

pub fn parse(contents: [u8]) -> List<Date> {
  (text, not_utf8) = text_file.decode(contents)
  var dates = List<Date>()
  for at, line in text.trim_prefix("\u{feff}").lines() {
    date = unicode.trim(line)
    if date.is_empty() { continue }
    dates.push(Date.parse(date) else fail BadDate { line: at + 1 })
  }

  if not_utf8 is some(fault) { fail fault }
  dates
}
