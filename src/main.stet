// The command line, and what each command does.
import cli
import io
import system
import time { Date }
import ./comparison
import ./copies { Candidate }
import ./currency { Minimums }
import ./date_list
import ./failure { Failure, bad_data, bad_together, cannot_read, cannot_start, output_lost }
import ./fleet
import ./flights { Flights }
import ./index_file { Index, Unreadable }
import ./index_reader { Saved }
import ./lapse_report
import ./lapses { Period }
import ./logbook_set
import ./out_file
import ./report { Question }
import ./rosters

// Says whether pilots were current on any date, from an index of their logbook.
type Command =
  | build(logbook: Logbooks, Build)  // index one or more logbooks
  // list the pilots who were current on each date
  | current(index: cli.File, dates: List<Date>, Current, Minimums)
  // show each pilot's counts and last check on a date
  | status(index: cli.File, date: Date, Minimums)
  // list when each pilot wasn't current, and why
  | lapses(index: cli.File, from: Date, to: Date, Lapses, Minimums)
  // check the index against a plain scan of the logbooks, and time both
  | time(logbook: Logbooks, Timing)

type Logbooks = List<cli.File> where it.size > 0

data Build {
  out: cli.File,  // where to write the index
}

data Current {
  dates_files: List<cli.File>,  // more dates, one on each line
}

data Lapses {
  flown: Bool,         // list each day that was flown in a lapse instead
  pilots: List<Text>,  // report only this pilot
}

data Timing {
  samples: comparison.DateCount = 100,  // how many dates to try
}

Command is cli.Cli
Current is cli.Cli { dates_files as "--dates FILE" }
Lapses is cli.Cli { pilots as "--pilot NAME" }
Build is cli.Cli { out as "-o --out INDEX" }

// The program's only change to a file is to save an index.
claim never uses files except [files.read, out_file.save_index]

pub fn main() -> u8 {
  command = cli.read<Command>("currency") catch e { return cli.report(e) }
  run(command) catch e {
    return io.report(e.fault.exit_code, "currency: {system.unquoted_line(e.message)}")
  }

  0
}

fn run(command: Command) {
  match command {
    :build(files, options) => build(files, options.out)
    :current(file, dates, options, minimums) => list_current(file, dates, options, minimums)
    :status(file, date, minimums) => show_status(file, date, minimums)
    :lapses(file, from, to, options, minimums) => list_lapses(file, from, to, options, minimums)
    :time(files, options) => time_index(files, options)
  }
}

fn build(files: [cli.File], out: cli.File) {
  // What's saved is an index of the flights that were read, and it isn't saved over their files.
  claim before io.save(_, contents) {
    any logbook_set.read_noting<Candidate>(sources, _) returned reading {
      sources == files and any index: Index {
        index.is_in(contents)
          and not index.is_outdated
          and index.saves(reading.flights.logged(reading.flights.pilots))
      }
    }
  }

  claim before io.save(path, _) { out_file.is_known_apart(path, files) }

  // It doesn't report success unless the index is where it was asked for.
  claim if succeeds { io.save(out.path(), _) returned _ }

  // A warning changes nothing, since by then the index is saved and the build can't fail.
  claim before copies.warn(_) { io.save(out.path(), _) returned _ }
  claim if copies.warn called { succeeds }

  (index, candidates) = index_logbooks(files)
  out_file.save_index(index.bytes(), out.path(), files) catch io.Error(e) { fail output_lost(e) }
  copies.warn(candidates)
}

// The flights are dropped when this returns, before the file's bytes need room.
fn index_logbooks(files: [cli.File]) -> (Index, List<Candidate>) {
  reading = logbook_set.read_noting(files, (input, opened) => Candidate.of(input, opened))
  (encode_index(files, reading.flights), take reading.notes)
}

fn list_current(file: cli.File, take dates: List<Date>, options: Current, minimums: Minimums) {
  if dates.is_empty() and options.dates_files.is_empty() {
    fail cannot_start("give a date, or a file of them with --dates")
  }

  for dates_file in options.dates_files { dates.append(read_dates(dates_file)) }

  if dates is [date] {
    roster = answer(file, Question { form: :roster, date, minimums })
    print_text("{date}{roster}\n")
  } else {
    print_rosters(file, dates, minimums)
  }
}

fn read_dates(file: cli.File) -> List<Date> {
  contents = io.read(file.path()) catch e { fail cannot_read(e) }
  date_list.parse(contents) catch e { fail bad_data(file, "{e}") }
}

fn print_rosters(file: cli.File, dates: [Date], minimums: Minimums) {
  claim before rosters.write(pilots, asked, needed, _, _) {
    asked == dates and needed == minimums and every saved: Saved {
      if saved.is_read_from(file.path().display()) { fleet.stand_for(pilots, saved.logged) }
    }
  }

  index = read_index(file, opened => index_reader.load(opened))

  _ = rosters.write(pilots_in(index, file), dates, minimums, piece => print_text(piece))
}

fn show_status(file: cli.File, date: Date, minimums: Minimums) {
  rows = answer(file, Question { form: :status, date, minimums })
  print_text(report.status_header + rows)
}

fn list_lapses(file: cli.File, from: Date, to: Date, options: Lapses, minimums: Minimums) {
  // Each pilot who is reported has the logbook's flights, from an index that keeps them all.
  claim before lapse_report.write(reported, _, _) {
    every saved: Saved {
      if saved.is_read_from(file.path().display()) {
        not saved.index.is_outdated and every pilot in reported {
          any logged in saved.logged { pilot.stands_for(logged) }
        }
      }
    }
  }

  if from > to { fail cannot_start("FROM is after TO") }

  request = lapse_report.Request {
    form: if options.flown { :days_flown } else { :lapses },
    period: Period { first: currency.day_of(from), last: currency.day_of(to) },
    minimums,
  }

  index = read_index(file, opened => index_reader.load(opened))
  var pilots = pilots_in(index, file)
  if index.is_outdated {
    fail bad_data(file, "an earlier version's index may hide days flown, so build it again")
  }

  lapse_report.keep_named(edit pilots, options.pilots) catch e { fail cannot_start("{e}") }
  io.with_stdout(print => lapse_report.write(pilots, request, print)) catch e {
    fail output_lost(e)
  }
}

fn time_index(files: [cli.File], options: Timing) {
  flights = logbook_set.read(files)
  dates = comparison.sample_dates(flights, options.samples)
  if dates.is_empty() { fail bad_together(files, "there are no flights to time") }

  // The index goes through its file format, so that this checks what `current` would use.
  started = Clock.monotonic()
  encoded = encode_index(files, flights)
  built = Clock.monotonic()
  index = encoded.pilots() catch _ { panic("an index that was just built reads back") }
  loaded = Clock.monotonic()

  print_text("Logbook: {flights.entry_count().with_noun("entry", "entries")}, ")
  print_text("{flights.pilots.size.with_noun("pilot", "pilots")}\n")
  print_text("Index: {encoded.file_size().with_commas()} bytes, ")
  print_text("built in {(built - started).ms()} ms, loaded in {(loaded - built).ms()} ms\n")

  times = comparison.check_and_time(flights, index, dates) catch e {
    fail Failure { fault: :wrong_answer, message: "the index and the scan disagree on {e.date}" }
  }

  print_text("The index and the scan agree on {dates.size.with_noun("date", "dates")}.\n\n")
  print_text("Each call answers one date for every pilot.\n")
  print_text("{times}\n")
}

fn encode_index(files: [cli.File], flights: Flights) -> Index {
  Index.of(flights) catch e { fail bad_together(files, "{e}") }
}

fn answer(file: cli.File, question: Question) -> Text {
  claim every saved: Saved {
    if succeeds and saved.is_read_from(file.path().display()) {
      result == question.right_answer(saved.logged)
    }
  }

  read_index(file, opened => index_reader.answer(opened, question))
}

fn read_index<R: Owned>(file: cli.File, read: fn(io.File) -> R fails io.Error | Unreadable) -> R {
  read(io.open(file.path())) catch e {
    fail match e {
      io.Error(reason) => cannot_read(reason)
      Unreadable(reason) => bad_data(file, "{reason}")
    }
  }
}

fn pilots_in(index: Index, file: cli.File) -> List<fleet.Pilot> {
  from index

  index.pilots() catch e { fail bad_data(file, "{e}") }
}

fn print_text(text: [u8]) {
  io.with_stdout(print => print(text)) catch e { fail output_lost(e) }
}
