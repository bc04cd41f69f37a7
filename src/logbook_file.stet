// Reads logbooks quickly, and without holding their text. Each core gets a section of a large one,
// or a batch of small ones.
import cores
import io
import ./flights { Section }
import ./logbook { Columns }
import ./plain_rows
import ./rows
import ./separators { max_piece_size }

// A smaller section takes longer to hand to a core than to read.
const min_section_size = 1 << 19

pub type Source = file(read io.File) | memory([u8])

fn Source.read_at(self, at: Size, edit into: [u8]) -> Size {
  match self {
    :file(file) => file.read_at(at, edit into)
    :memory(contents) => {
      piece = contents[at..].first_items(into.size)
      into[..piece.size].copy_from(piece)
      piece.size
    }
  }
}

// Returns none if the logbook is bad, or has a row longer than a piece. logbook.parse reads those.
pub fn read(source: Source, size: Size) -> List<Section>? {
  read_in_sections(source, size, (size / min_section_size).clamp(1, cores.count()))
}

fn read_in_sections(source: Source, size: Size, count: Size) -> List<Section>? {
  var start = read_start(source, size)
  (columns, header_size) = try read_header(start, size)

  // Each section begins after an LF, on the guess that it isn't inside quotes.
  var bounds: List<Size> = [header_size]
  for section in 1..count {
    near = header_size + (size - header_size) / count * section
    piece = start[..source.read_at(near, edit start)]
    if piece.find('\n') is some(at) { bounds.push(min(near + at + 1, size)) }
  }

  bounds.push(size)
  ranges = List.filled_by(bounds.size - 1, at => (bounds[at], bounds[at + 1]))
  outcomes = cores.map(ranges, ((from, to)) => read_section(source, columns, from, to, to == size))

  // If a section ends with a whole row, the guess was right for the next one.
  var sections = List<Section>()
  for (section, ending) in take outcomes {
    match ending {
      :read => sections.push(section)
      :unfinished if count > 1 => return read_in_sections(source, size, 1)
      :unfinished | :refused => return none
    }
  }

  sections
}

fn read_start(source: Source, size: Size) -> List<u8> {
  var start = List.filled(min(size, max_piece_size), u8(0))
  start.truncate(source.read_at(0, edit start))
  start
}

// Returns the columns and where the rows begin.
fn read_header(start: [u8], size: Size) -> (Columns, Size)? {
  end = plain_rows.first_row_end(start)
  if end == start.size and end < size { return none }
  (logbook.parse_header(start[..end]) catch _ { return none }, end)
}

// How the reading of some rows ended. It's unfinished if a row ran past its piece or its section.
type Ending = read | unfinished | refused

fn read_section(
  source: Source,
  columns: Columns,
  from: Size,
  to: Size,
  is_last: Bool,
) -> (Section, Ending) {
  var reader = rows.Reader.new(columns, max(to - from, 0))
  ending = read_rows(source, edit reader, from, to, is_last)
  (reader.into_section(), ending)
}

fn read_rows(
  source: Source,
  edit reader: rows.Reader,
  from: Size,
  to: Size,
  is_last: Bool,
) -> Ending {
  var at = from
  while at < to {
    size = source.read_at(at, edit reader.room().first_items(to - at))
    if size == 0 { return :refused }
    used = reader.read_piece(size, is_last and at + size == to) catch _ { return :refused }
    if used == 0 { return :unfinished }
    at += used
  }

  :read
}

// Logbooks for one core to read, by their positions in a list, and the bytes that they have in all.
pub data Batch { members: List<Size> = [], size: Size = 0 }

// A batch can run over its share by one logbook, so a member has to be this many times smaller.
const min_members = 4

// Shares the small logbooks out among the cores. One with no size, such as a pipe, is in no batch.
pub fn plan_batches(sizes: [Size?], core_count: Size) -> List<Batch> {
  require core_count > 0

  if sizes.size < 2 { return [] }
  limit = max(sizes.sum(size => size else 0) / core_count / min_members, min_section_size)
  small = sizes.map(size => if size is some(bytes) and bytes < limit { size } else { none })
  share = max(small.sum(size => size else 0) / core_count + 1, min_section_size)

  var batches = List<Batch>(), planned = 0
  for member, found in small {
    size = found else continue
    if planned >= batches.size * share { batches.push(Batch {}) }
    edit batch = batches[batches.size - 1]
    batch.members.push(member)
    batch.size += size
    planned += size
  }

  batches
}

// Reads a batch into one section, so that its logbooks share what's learned of names and dates.
pub type BatchReader { size: Size, reader: rows.Reader? = none }

pub fn BatchReader.new(batch: Batch) -> BatchReader { BatchReader { size: batch.size } }

// Returns false where `read` would return none. The batch may then have a part of this logbook.
pub fn BatchReader.add(edit self, source: Source, size: Size) -> Bool {
  (columns, header_size) = read_header(read_start(source, size), size) else return false
  if @reader is none { @reader = rows.Reader.new(columns, @size) }
  edit reader = @reader else panic("it was just made")
  reader.use_columns(columns)
  read_rows(source, edit reader, header_size, size, true) is :read
}

pub fn BatchReader.entry_count(self) -> Size { @reader?.entry_count() else 0 }

pub fn BatchReader.into_section(take self) -> Section {
  (take @reader else panic("a batch has a member")).into_section()
}
