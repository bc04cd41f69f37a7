// Warns of logbooks that have the very same bytes, since their flights count twice.
import cli
import cores
import crc
import io
import sha256 { Sha256 }
import system
import ./logbook_set { Input }

// A file's size, and a checksum of its start. Only files with the same one need to be compared.
type Likeness = (Size, u32)

// A logbook that may turn out to be a copy, or to have one.
pub type Candidate { input: Input, likeness: Likeness }

// Daily logbooks often have the same size, but hardly ever begin with the same few rows.
const telling_size = 1024

// Returns none for a pipe. It takes an open file, since opening thousands again would slow a build.
pub fn Candidate.of(input: Input, opened: io.File) -> Candidate? {
  size = try input.size
  start = opened.read_exact(0, min(size, telling_size)) catch _ { none }
  Candidate { input, likeness: (size, crc.crc32c(0, try start)) }
}

// The warnings are in the order of the command line, and each names the first of its kind.
pub fn warn(candidates: [Candidate]) {
  claim never uses files except [files.read]

  alike = alike_files(candidates)
  var firsts = Map<Digest, Size>()
  for at, digest in cores.map(alike, file => digest_of(file)) {
    first = firsts.get_or_insert(digest else continue, at)
    if first == at { continue }
    same = system.unquoted_line("{alike[at].text()} has the same bytes as {alike[first].text()}")
    Log.line("currency: warning: {same}, so their flights count twice")
  }
}

// Returns the files that share their likeness with another, in the order of the command line.
fn alike_files(candidates: [Candidate]) -> List<cli.File> {
  var counts = Map<Likeness, Int>()
  for candidate in candidates { counts.increment(candidate.likeness) }

  alike = candidates.filter(candidate => counts.get(candidate.likeness) != 1)
  alike.sorted_by(candidate => candidate.input.position).map(candidate => candidate.input.file)
}

type Digest = [u8; 32]

// Returns none if the file can no longer be read, which mustn't fail a build that has read it.
fn digest_of(file: cli.File) -> Digest? {
  var hash = Sha256.new()
  io.open(file.path()).read_with(piece => hash.add(piece)) catch _ { return none }
  hash.digest()
}
