// Saves an index at `--out`, unless that would destroy something that can't be built again.
import cli
import io
import ./failure { cannot_start }
import ./index_file

pub fn save_index(index: [u8], out: Path, sources: [cli.File]) {
  claim never uses files except [files.read, io.save]

  // No logbook is ever written over, under any of its names.
  claim before io.save(path, _) { is_known_apart(path, sources) }

  // Nor is anything else that can't be built again, wherever the flights came from.
  claim before io.save(path, _) {
    last io.stat(path) returned found and every contents: List<u8> {
      if found?.kind == :file and io.holds(path.display(), contents) {
        index_file.begins_index(contents)
      }
    }
  }

  // Whatever an index is taken to be, a file of text is never replaced.
  claim before io.save(path, _) {
    last io.stat(path) returned found and every contents: List<u8> {
      if found?.kind == :file and io.holds(path.display(), contents) { not is_text(contents) }
    }
  }

  for source in sources {
    if io.is_same_file(out, source.path()) { fail cannot_start("--out is the logbook itself") }
  }

  if holds_other_data(out) {
    fail cannot_start("--out isn't an index, so it won't be replaced")
  }

  io.save(out, index)
}

// A logbook that's piped in could have come from any file, so this goes by what the file holds.
inline fn holds_other_data(path: Path) -> Bool {
  if io.stat(path)?.kind != :file { return false }
  file = io.open(path)
  start = file.read_exact(0, min(index_file.preamble_size, file.size())) else return true
  not index_file.begins_index(start) or holds_text(file)
}

const piece_size = 1 << 16

// An index shows that it isn't text in its first piece.
fn holds_text(file: io.File) -> Bool {
  claim never uses files except [files.read]
  claim every contents: List<u8> {
    if succeeds and io.holds(file.name, contents) { result == is_text(contents) }
  }

  size = file.size()
  var at = 0
  while at < size {
    invariant every contents: List<u8> {
      if io.holds(file.name, contents) { at == 0 or is_text(contents[..at]) }
    }

    piece = file.read_exact(at, min(size - at, piece_size)) else return true
    if piece.any(byte => byte is 0..=8 | 11 | 12 | 14..=31 | 127) { return false }
    at += piece.size
  }

  size > 0
}

pub spec fn is_known_apart(path: Path, files: [cli.File]) -> Bool {
  every file in files { last io.is_same_file(path, file.path()) returned false }
}

spec fn is_text(contents: [u8]) -> Bool {
  contents.size > 0 and every byte in contents {
    (byte >= 0x20 and byte != 0x7f) or byte == '\t' or byte == '\n' or byte == '\r'
  }
}
