// Turns the cells of a row, other than the pilot's name, into the bits of a flights.Code.
import unicode
import ./flights { Code, check_bit, loose_bit, max_packed_landings }
import ./logbook { Columns }
import ./spellings { Cells, Spellings }

type Kind = date | day_landings | night_landings | check

// Columns that are side by side, from column `first`, and are looked up as if they were one cell.
pub type Field {
  pub readonly first: Size,
  pub readonly kinds: List<Kind>,
  spellings: Spellings<2> = Spellings.new<2>(),
}

// The date is a field by itself, or there would be too many spellings.
pub fn fields_of(columns: Columns) -> List<Field> {
  small: List<(Size, Kind)> = [
    (columns.day_landings, :day_landings),
    (columns.night_landings, :night_landings),
    (columns.check, :check),
  ]

  var fields = List<Field>()
  for (column, kind) in small.sorted_by(pair => pair.0) {
    if edit fields.last() is some(field) and field.first + field.kinds.size == column {
      field.kinds.push(kind)
    } else {
      fields.push(Field { first: column, kinds: [kind] })
    }
  }

  fields.push(Field { first: columns.date, kinds: [:date] })
  fields
}

// Sets this field's bits in each row's code.
pub fn Field.translate(edit self, cells: Cells, edit codes: [Code]) {
  @spellings.translate(cells, edit codes, bytes => code_of(@kinds, bytes))
}

fn code_of(kinds: [Kind], bytes: [u8]) -> Code {
  // Any other comma is inside quotes, and no date, count or answer has one.
  if bytes.count(byte => byte == ',') != kinds.size - 1 { fail Refused {} }

  var code: Code = 0, at = 0
  for cell in bytes.split(',') {
    code |= cell_code(kinds[at], contents(cell)) catch _ { fail Refused {} }
    at += 1
  }

  code
}

fn cell_code(kind: Kind, cell: [u8]) -> Code {
  match kind {
    :date => if flights.pack_day(logbook.parse_day(cell)) is some(day) { day } else { loose_bit }
    :day_landings => landings_code(logbook.parse_landings(cell), 16)
    :night_landings => landings_code(logbook.parse_landings(cell), 20)
    :check => if logbook.parse_yes_or_no(cell) { check_bit } else { 0 }
  }
}

fn landings_code(landings: u32, shift: Int) -> Code {
  if landings <= max_packed_landings { landings << shift } else { loose_bit }
}

// The row isn't one that logbook.parse accepts.
pub data Refused {}

// Returns a cell without the quotes and spaces around it. A quote inside it is still doubled.
pub fn contents(cell: [u8]) -> Str {
  text = unicode.trim(cell.utf8() else fail Refused {})
  unicode.trim(text.strip_prefix(`"`)?.strip_suffix(`"`) else text)
}
