// Finds how much of a file is UTF-8, so that a fault on an earlier line can be reported first.
pub data NotUtf8 { line: Size }

pub NotUtf8 is Shown {
  fn text(self) -> Text { "line {@line}: this isn't UTF-8 text" }
}

// Returns all of the text, or else the lines before the first that isn't UTF-8, and that fault.
pub fn decode(contents: [u8]) -> (Str, NotUtf8?) {
  if contents.utf8() is some(text) { return (text, none) }

  bad = contents.find_invalid_utf8() else panic("it isn't UTF-8")
  lines = contents[..1 + (contents[..bad].find_last('\n') else -1)]
  text = lines.utf8() else panic("they end before the first bad byte")
  (text, NotUtf8 { line: 1 + text.count("\n") })
}
