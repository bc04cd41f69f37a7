// The command line, and what each command does.
import cli
import cores
import crc
import io
import sha256 { Sha256 }
import system
import time { Date }
import ./comparison
import ./currency { Minimums }
import ./date_list
import ./failure { Failure, bad_data, bad_together, cannot_read, cannot_start, output_lost }
import ./fleet
import ./flights { Flights, Section }
import ./index_file { Index, Unreadable }
import ./index_reader { Saved }
import ./lapse_report
import ./lapses { Period }
import ./logbook
import ./logbook_file { Batch, BatchReader }
import ./out_file
import ./report { Question }
import ./rosters

// Says whether pilots were current on any date, from an index of their logbook.
type Command =
  | build(logbook: Logbooks, Build)  // index one or more logbooks
  // list the pilots who were current on each date
  | current(index: cli.File, dates: List<Date>, Current, Minimums)
  // show each pilot's counts and last check on a date
  | status(index: cli.File, date: Date, Minimums)
  // list when each pilot wasn't current, and why
  | lapses(index: cli.File, from: Date, to: Date, Lapses, Minimums)
  // check the index against a plain scan of the logbooks, and time both
  | time(logbook: Logbooks, Timing)

type Logbooks = List<cli.File> where it.size > 0

data Build {
  out: cli.File,  // where to write the index
}

data Current {
  dates_files: List<cli.File>,  // more dates, one on each line
}

data Lapses {
  flown: Bool,         // list each day that was flown in a lapse instead
  pilots: List<Text>,  // report only this pilot
}

data Timing {
  samples: comparison.DateCount = 100,  // how many dates to try
}

Command is cli.Cli
Current is cli.Cli { dates_files as "--dates FILE" }
Lapses is cli.Cli { pilots as "--pilot NAME" }
Build is cli.Cli { out as "-o --out INDEX" }

fn read_file(file: cli.File) -> List<u8> {
  io.read(file.path()) catch e { fail cannot_read(e) }
}

// Only a regular file has a size.
data Input { file: cli.File, size: Size? }

// A regular file that had a flight. It can only be a copy of one with the same `likeness`, which is
// its size and a checksum of its start.
data Flown { file: cli.File, likeness: (Size, u32) }

// `flown` is in the order of the command line.
data Reading { flights: Flights, flown: List<Flown> }

fn read_logbooks(files: [cli.File]) -> Reading {
  inputs = without_repeats(files)
  batches = logbook_file.plan_batches(inputs.map(input => input.size), cores.count())

  var sections = List<Section>(), is_read = List.filled(inputs.size, false)
  var flown: List<Flown?> = List.filled(inputs.size, none)
  for at, outcome in take cores.map(batches, batch => read_batch(batch, inputs)) {
    (section, found) = take outcome else continue
    sections.push(section)
    for place, member in batches[at].members {
      is_read[member] = true
      flown[member] = found[place]
    }
  }

  // Whatever is wrong is found here, in the order of the command line.
  for at, input in inputs {
    if is_read[at] { continue }
    opened = io.open(input.file.path()) catch e { fail cannot_read(e) }
    own = read_logbook(opened, input.file)
    flown[at] = as_flown(input, opened, own.sum(section => section.entry_count))

    // Only indexing can tell, and a logbook that's bad by itself has to be named in its turn.
    if files.size > 1 and flights.may_have_too_many_landings(own) {
      _ = encode_index([input.file], Flights.join(own))
    }

    sections.append(own)
  }

  Reading { flights: Flights.join(sections), flown: flown.filter_map(found => found) }
}

// A flight counts once, even if its file is named twice or has two names.
fn without_repeats(files: [cli.File]) -> List<Input> {
  var seen = Set<(Int, Int)>(), kept = List<Input>()
  for file in files {
    // One that can't be looked at is kept, so that reading it fails in its turn.
    stat = io.stat(file.path()) catch _ { none }
    if stat is some(found) and not seen.add((found.device, found.inode)) { continue }
    kept.push(Input { file, size: if stat?.kind == :file { stat?.size } else { none } })
  }

  kept
}

// Returns none unless all is well with every member. They then have to be read one at a time.
fn read_batch(batch: Batch, inputs: [Input]) -> (Section, List<Flown?>)? {
  var reader = BatchReader.new(batch), flown = List<Flown?>()
  for member in batch.members {
    earlier = reader.entry_count()
    opened = io.open(inputs[member].file.path()) catch _ { return none }
    is_added = opened.fail_if_changed(() => reader.add(:file(opened), opened.size())) catch _ {
      false
    }

    if not is_added { return none }
    flown.push(as_flown(inputs[member], opened, reader.entry_count() - earlier))
  }

  section = reader.into_section()
  if flights.may_have_too_many_landings([section]) { none } else { (section, flown) }
}

// Daily logbooks often have the same size, but hardly ever begin with the same few rows.
const telling_size = 1024

// This is done while the file is open, since opening thousands again would slow every build.
fn as_flown(input: Input, opened: io.File, entry_count: Int) -> Flown? {
  size = try input.size
  if entry_count == 0 { return none }
  start = opened.read_exact(0, min(size, telling_size)) catch _ { none }
  Flown { file: input.file, likeness: (size, crc.crc32c(0, try start)) }
}

fn read_logbook(opened: io.File, file: cli.File) -> List<Section> {
  // A pipe, or a file that changes meanwhile, has to be read whole.
  in_place = opened.fail_if_changed(() => logbook_file.read(:file(opened), opened.size())) catch _ {
    contents = opened.read_all() catch e { fail cannot_read(e) }
    quickly = logbook_file.read(:memory(contents), contents.size) catch e { fail cannot_read(e) }
    return quickly else parse_logbook(contents, file)
  }

  in_place else parse_logbook(opened.read_all() catch e { fail cannot_read(e) }, file)
}

fn parse_logbook(contents: [u8], file: cli.File) -> List<Section> {
  [Section.of(logbook.parse(contents) catch e { fail bad_data(file, "{e}") })]
}

fn read_index<R: Owned>(file: cli.File, read: fn(io.File) -> R fails io.Error | Unreadable) -> R {
  read(io.open(file.path())) catch e {
    fail match e {
      io.Error(reason) => cannot_read(reason)
      Unreadable(reason) => bad_data(file, "{reason}")
    }
  }
}

fn pilots_in(index: Index, file: cli.File) -> List<fleet.Pilot> {
  from index

  index.pilots() catch e { fail bad_data(file, "{e}") }
}

fn read_dates(file: cli.File) -> List<Date> {
  contents = read_file(file)
  date_list.parse(contents) catch e { fail bad_data(file, "{e}") }
}

fn print_text(text: [u8]) {
  io.with_stdout(print => print(text)) catch e { fail output_lost(e) }
}

fn encode_index(files: [cli.File], flights: Flights) -> Index {
  Index.of(flights) catch e { fail bad_together(files, "{e}") }
}

fn build(files: [cli.File], out: cli.File) {
  // What's saved is an index of the flights that were read, and it isn't saved over their files.
  claim before io.save(_, contents) {
    any read_logbooks(sources) returned reading {
      sources == files and any index: Index {
        index.is_in(contents)
          and not index.is_outdated
          and index.saves(reading.flights.logged(reading.flights.pilots))
      }
    }
  }

  claim before io.save(path, _) { out_file.is_known_apart(path, files) }

  // It doesn't report success unless the index is where it was asked for.
  claim if succeeds { io.save(out.path(), _) returned _ }

  // A warning changes nothing, since by then the index is saved and the build can't fail.
  claim before warn_of_copies(_) { io.save(out.path(), _) returned _ }
  claim if warn_of_copies called { succeeds }

  (index, flown) = index_logbooks(files)
  out_file.save_index(index.bytes(), out.path(), files) catch io.Error(e) { fail output_lost(e) }
  warn_of_copies(flown)
}

// The flights are dropped when this returns, before the file's bytes need room.
fn index_logbooks(files: [cli.File]) -> (Index, List<Flown>) {
  reading = read_logbooks(files)
  (encode_index(files, reading.flights), take reading.flown)
}

fn warn_of_copies(logbooks: [Flown]) {
  claim never uses files except [files.read]

  var counts = Map<(Size, u32), Int>()
  for flown in logbooks { counts.increment(flown.likeness) }
  alike = logbooks.filter(flown => counts.get(flown.likeness) != 1).map(flown => flown.file)

  var firsts = Map<Digest, Size>()
  for at, digest in cores.map(alike, file => digest_of(file)) {
    first = firsts.get_or_insert(digest else continue, at)
    if first == at { continue }
    same = system.unquoted_line("{alike[at].text()} has the same bytes as {alike[first].text()}")
    Log.line("currency: warning: {same}, so their flights count twice")
  }
}

type Digest = [u8; 32]

// Returns none if the file can no longer be read, which mustn't fail a build that has read it.
fn digest_of(file: cli.File) -> Digest? {
  var hash = Sha256.new()
  io.open(file.path()).read_with(piece => hash.add(piece)) catch _ { return none }
  hash.digest()
}

// Nothing else changes a file.
claim never uses files except [files.read, out_file.save_index]

fn list_current(file: cli.File, take dates: List<Date>, options: Current, minimums: Minimums) {
  if dates.is_empty() and options.dates_files.is_empty() {
    fail cannot_start("give a date, or a file of them with --dates")
  }

  for dates_file in options.dates_files { dates.append(read_dates(dates_file)) }

  if dates is [date] {
    roster = answer(file, Question { form: :roster, date, minimums })
    print_text("{date}{roster}\n")
  } else {
    print_rosters(file, dates, minimums)
  }
}

fn answer(file: cli.File, question: Question) -> Text {
  claim every saved: Saved {
    if succeeds and saved.is_read_from(file.path().display()) {
      result == question.right_answer(saved.logged)
    }
  }

  read_index(file, opened => index_reader.answer(opened, question))
}

fn print_rosters(file: cli.File, dates: [Date], minimums: Minimums) {
  claim before rosters.write(pilots, asked, needed, _, _) {
    asked == dates and needed == minimums and every saved: Saved {
      if saved.is_read_from(file.path().display()) { fleet.stand_for(pilots, saved.logged) }
    }
  }

  index = read_index(file, opened => index_reader.load(opened))

  _ = rosters.write(pilots_in(index, file), dates, minimums, piece => print_text(piece))
}

fn show_status(file: cli.File, date: Date, minimums: Minimums) {
  rows = answer(file, Question { form: :status, date, minimums })
  print_text(report.status_header + rows)
}

fn list_lapses(file: cli.File, from: Date, to: Date, options: Lapses, minimums: Minimums) {
  // Each pilot who is reported has the logbook's flights, from an index that keeps them all.
  claim before lapse_report.write(reported, _, _) {
    every saved: Saved {
      if saved.is_read_from(file.path().display()) {
        not saved.index.is_outdated and every pilot in reported {
          any logged in saved.logged { pilot.stands_for(logged) }
        }
      }
    }
  }

  if from > to { fail cannot_start("FROM is after TO") }

  request = lapse_report.Request {
    form: if options.flown { :days_flown } else { :lapses },
    period: Period { first: currency.day_of(from), last: currency.day_of(to) },
    minimums,
  }

  index = read_index(file, opened => index_reader.load(opened))
  var pilots = pilots_in(index, file)
  if index.is_outdated {
    fail bad_data(file, "an earlier version's index may hide days flown, so build it again")
  }

  lapse_report.keep_named(edit pilots, options.pilots) catch e { fail cannot_start("{e}") }
  io.with_stdout(print => lapse_report.write(pilots, request, print)) catch e {
    fail output_lost(e)
  }
}

fn time_index(files: [cli.File], options: Timing) {
  flights = read_logbooks(files).flights
  dates = comparison.sample_dates(flights, options.samples)
  if dates.is_empty() { fail bad_together(files, "there are no flights to time") }

  // The index goes through its file format, so that this checks what `current` would use.
  started = Clock.monotonic()
  encoded = encode_index(files, flights)
  built = Clock.monotonic()
  index = encoded.pilots() catch _ { panic("an index that was just built reads back") }
  loaded = Clock.monotonic()

  print_text("Logbook: {flights.entry_count().with_noun("entry", "entries")}, ")
  print_text("{flights.pilots.size.with_noun("pilot", "pilots")}\n")
  print_text("Index: {encoded.file_size().with_commas()} bytes, ")
  print_text("built in {(built - started).ms()} ms, loaded in {(loaded - built).ms()} ms\n")

  times = comparison.check_and_time(flights, index, dates) catch e {
    fail Failure { fault: :wrong_answer, message: "the index and the scan disagree on {e.date}" }
  }

  print_text("The index and the scan agree on {dates.size.with_noun("date", "dates")}.\n\n")
  print_text("Each call answers one date for every pilot.\n")
  print_text("{times}\n")
}

fn run(command: Command) {
  match command {
    :build(files, options) => build(files, options.out)
    :current(file, dates, options, minimums) => list_current(file, dates, options, minimums)
    :status(file, date, minimums) => show_status(file, date, minimums)
    :lapses(file, from, to, options, minimums) => list_lapses(file, from, to, options, minimums)
    :time(files, options) => time_index(files, options)
  }
}

pub fn main() -> u8 {
  command = cli.read<Command>("currency") catch e { return cli.report(e) }
  run(command) catch e {
    return io.report(e.fault.exit_code, "currency: {system.unquoted_line(e.message)}")
  }

  0
}
