// Reads a logbook quickly, with a section of it on each core, and without holding its text.
import cores
import io
import ./flights { Section }
import ./logbook { Columns }
import ./rows
import ./separators { max_piece_size }

// A smaller section takes longer to hand to a core than to read.
const min_section_size = 1 << 19

pub type Source = file(read io.File) | memory([u8])

fn Source.read_at(self, at: Size, edit into: [u8]) -> Size {
  match self {
    :file(file) => file.read_at(at, edit into)
    :memory(contents) => {
      piece = contents[at..].first_items(into.size)
      into[..piece.size].copy_from(piece)
      piece.size
    }
  }
}

// Returns none if the logbook is bad, or has a row longer than a piece. logbook.parse reads those.
pub fn read(source: Source, size: Size) -> List<Section>? {
  read_in_sections(source, size, (size / min_section_size).clamp(1, cores.count()))
}

fn read_in_sections(source: Source, size: Size, count: Size) -> List<Section>? {
  var start = List.filled(min(size, max_piece_size), u8(0))
  start.truncate(source.read_at(0, edit start))
  (columns, header_size) = try read_header(start)

  // Each section begins after an LF, on the guess that it isn't inside quotes.
  var bounds: List<Size> = [header_size]
  for section in 1..count {
    near = header_size + (size - header_size) / count * section
    piece = start[..source.read_at(near, edit start)]
    if piece.find('\n') is some(at) { bounds.push(min(near + at + 1, size)) }
  }

  bounds.push(size)
  ranges = List.filled_by(bounds.size - 1, at => (bounds[at], bounds[at + 1]))
  outcomes = cores.map(ranges, ((from, to)) => read_section(source, columns, from, to, to == size))

  // If a section ends with a whole row, the guess was right for the next one.
  var sections = List<Section>()
  for outcome in take outcomes {
    match take outcome {
      :read(section) => sections.push(section)
      :unfinished if count > 1 => return read_in_sections(source, size, 1)
      :unfinished | :refused => return none
    }
  }

  sections
}

// Returns the columns and where the rows begin.
fn read_header(start: [u8]) -> (Columns, Size)? {
  first = start.skip(0, line_endings)
  end = first + 1 + try start[first..].find('\n')
  (logbook.parse_header(try start[..end].utf8()) catch _ { return none }, end)
}

const line_endings = ascii_set("\r\n")

type Outcome = read(Section) | unfinished | refused

fn read_section(source: Source, columns: Columns, from: Size, to: Size, is_last: Bool) -> Outcome {
  var reader = rows.Reader.new(columns), at = from
  while at < to {
    size = source.read_at(at, edit reader.room().first_items(to - at))
    if size == 0 { return :refused }
    used = reader.read_piece(size, is_last and at + size == to) catch _ { return :refused }
    if used == 0 { return :unfinished }
    if at == from { reader.expect_more((to - from) / used) }
    at += used
  }

  :read(reader.into_section())
}
