// Reads all the logbooks that a command names, as if their rows were those of one.
import cli
import cores
import io
import ./failure { bad_data, cannot_read }
import ./flights { Flights, Section, may_have_too_many_landings }
import ./index_file { Index }
import ./logbook
import ./logbook_file { Batch, BatchReader }

// The positions follow the order of the command line. Only a regular file has a size.
pub data Input { file: cli.File, position: Size, size: Size? }

// The notes are in no order.
pub data Reading<Note> { flights: Flights, notes: List<Note> }

pub fn read(files: [cli.File]) -> Flights { read_noting<()>(files, (_, _) => none).flights }

// `note` gets a look at each logbook that has a flight, while its file is still open.
pub fn read_noting<Note: Copy + Owned>(
  files: [cli.File],
  note: concurrent fn(Input, io.File) -> Note?,
) -> Reading<Note> {
  inputs = without_repeats(files)
  batches = logbook_file.plan_batches(inputs.map(input => input.size), cores.count())

  var sections = List<Section>(), notes = List<Note>(), is_read = List.filled(inputs.size, false)
  for at, outcome in take cores.map(batches, batch => read_batch(batch, inputs, note)) {
    (section, noted) = take outcome else continue
    sections.push(section)
    notes.append(noted)
    for member in batches[at].members { is_read[member] = true }
  }

  // Whatever is wrong is found here, in the order of the command line.
  for input in inputs {
    if is_read[input.position] { continue }
    opened = io.open(input.file.path()) catch e { fail cannot_read(e) }
    own = read_logbook(opened, input.file)
    if files.size > 1 { refuse_too_many_landings(own, input.file) }

    has_flight = own.any(section => section.entry_count > 0)
    if has_flight and note(input, opened) is some(noted) { notes.push(noted) }
    sections.append(own)
  }

  Reading { flights: Flights.join(sections), notes }
}

// A flight counts once, even if its file is named twice or has two names.
fn without_repeats(files: [cli.File]) -> List<Input> {
  var seen = Set<(Int, Int)>(), kept = List<Input>()
  for file in files {
    // One that can't be looked at is kept, so that reading it fails in its turn.
    stat = io.stat(file.path()) catch _ { none }
    if stat is some(found) and not seen.add((found.device, found.inode)) { continue }
    size = if stat?.kind == :file { stat?.size } else { none }
    kept.push(Input { file, position: kept.size, size })
  }

  kept
}

// Returns none unless all is well with every member. They then have to be read one at a time.
fn read_batch<Note: Copy + Owned>(
  batch: Batch,
  inputs: [Input],
  note: fn(Input, io.File) -> Note?,
) -> (Section, List<Note>)? {
  var reader = BatchReader.new(batch), notes = List<Note>()
  for member in batch.members {
    earlier = reader.entry_count()
    opened = io.open(inputs[member].file.path()) catch _ { return none }
    is_added = opened.fail_if_changed(() => reader.add(:file(opened), opened.size())) catch _ {
      false
    }

    if not is_added { return none }
    has_flight = reader.entry_count() > earlier
    if has_flight and note(inputs[member], opened) is some(noted) { notes.push(noted) }
  }

  section = reader.into_section()
  if may_have_too_many_landings([section]) { none } else { (section, notes) }
}

fn read_logbook(opened: io.File, file: cli.File) -> List<Section> {
  // A pipe, or a file that changes meanwhile, has to be read whole.
  in_place = opened.fail_if_changed(() => logbook_file.read(:file(opened), opened.size())) catch _ {
    contents = opened.read_all() catch e { fail cannot_read(e) }
    quickly = logbook_file.read(:memory(contents), contents.size) catch e { fail cannot_read(e) }
    return quickly else parse_logbook(contents, file)
  }

  in_place else parse_logbook(opened.read_all() catch e { fail cannot_read(e) }, file)
}

fn parse_logbook(contents: [u8], file: cli.File) -> List<Section> {
  [Section.of(logbook.parse(contents) catch e { fail bad_data(file, "{e}") })]
}

// Only indexing can tell, and a logbook that's bad by itself has to be named in its turn.
fn refuse_too_many_landings(sections: [Section], file: cli.File) {
  if not may_have_too_many_landings(sections) { return }
  _ = Index.of(Flights.join(sections)) catch e { fail bad_data(file, "{e}") }
}
