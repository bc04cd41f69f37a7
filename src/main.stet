// The commands. This is the only module that reads or writes files.
import cli
import io
import system
import ./fleet
import ./index_file
import ./logbook

// Says whether pilots were current on any date, from an index of their logbook.
type Command =
  | build(logbook: cli.File, Build)  // index a logbook

data Build {
  out: cli.File,  // where to write the index
}

Command is cli.Cli
Build is cli.Cli { out as "-o --out INDEX" }

table Fault    | exit_code: u8 {
  bad_data     | 1
  cannot_start | 2
  output_lost  | 3
}

data Failure { fault: Fault, message: Text }

fn bad_data(file: cli.File, reason: Str) -> Failure {
  Failure { fault: :bad_data, message: "{file.text()}: {reason}" }
}

fn read_file(file: cli.File) -> List<u8> {
  io.read(file.path()) catch e { fail Failure { fault: :cannot_start, message: "{e}" } }
}

fn read_text(file: cli.File) -> Text {
  read_file(file).into_text() else fail bad_data(file, "this isn't UTF-8 text")
}

fn read_logbook(file: cli.File) -> List<logbook.Pilot> {
  text = read_text(file)
  logbook.parse(text) catch e { fail bad_data(file, "{e}") }
}

fn encode_index(file: cli.File, pilots: [logbook.Pilot]) -> List<u8> {
  indexed = fleet.index(pilots) catch e { fail bad_data(file, "{e}") }
  index_file.encode(indexed)
}

fn build(file: cli.File, out: cli.File) {
  save_index(encode_index(file, read_logbook(file)), out.path(), file.path()) catch io.Error(e) {
    fail Failure { fault: :output_lost, message: "{e}" }
  }
}

fn save_index(index: [u8], out: Path, source: Path) {
  // The logbook is never written over, under any of its names.
  claim before io.save(path, _) { last io.is_same_file(path, source) returned false }

  if io.is_same_file(out, source) {
    fail Failure { fault: :cannot_start, message: "--out is the logbook itself" }
  }

  io.save(out, index)
}

// Nothing else changes a file.
claim never uses files except [files.read, save_index]

fn run(command: Command) {
  match command {
    :build(file, options) => build(file, options.out)
  }
}

fn main() -> u8 {
  command = cli.read<Command>("currency") catch e { return cli.report(e) }
  run(command) catch failure {
    return io.report(failure.fault.exit_code, "currency: {system.unquoted_line(failure.message)}")
  }

  0
}
