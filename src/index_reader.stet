// Reads an index's parts from its file, on all cores. Every part is checked on every run.
import cores
import io
import ./fleet { Pilot }
import ./index_file { Extent, Index, Part, Unreadable }

// A smaller share takes longer to hand to a core than to read.
const min_share_size = 1 << 19

pub fn load(file: io.File) -> Index {
  claim never uses files except [files.read]
  claim every index: Index {
    every contents: List<u8> {
      if succeeds and index.is_in(contents) and io.holds(file.name, contents) { result == index }
    }
  }

  extents = find_parts(file) else return Index.parse(file.read_all())
  shares = share_out(extents)
  loaded = cores.map(shares, share => read_parts(file, share))
  prove every contents: List<u8> {
    if io.holds(file.name, contents) {
      every at, share in shares { are_read(loaded[at], share, contents) }
    }
  }

  var parts = List<Part>()
  for at, more in take loaded {
    invariant every contents: List<u8> {
      if io.holds(file.name, contents) {
        are_read(parts, shares[..at].flat_map(share => share), contents)
      }
    }

    parts.append(more)
  }

  Index { parts }
}

fn read_parts(file: io.File, extents: [Extent]) -> List<Part> {
  claim every contents: List<u8> {
    if succeeds and io.holds(file.name, contents) { are_read(result, extents, contents) }
  }

  var parts = List<Part>()
  for at, extent in extents {
    invariant every contents: List<u8> {
      if io.holds(file.name, contents) { are_read(parts, extents[..at], contents) }
    }

    bytes = file.read_exact(extent.at, extent.size) else fail Unreadable.damaged
    parts.push(Part { bytes, checksum: extent.checksum })
  }

  parts
}

spec fn are_read(parts: [Part], extents: [Extent], contents: [u8]) -> Bool {
  parts.size == extents.size and every at, extent in extents {
    parts[at].checksum == extent.checksum
      and (extent.at + extent.size > contents.size
        or parts[at].bytes == contents[extent.at..extent.at + extent.size])
  }
}

// Joins what `describe` says of each run of pilots, and holds only a part on each core at a time.
pub fn describe_all(file: io.File, describe: concurrent fn([Pilot]) -> Text) -> Text {
  extents = find_parts(file) else return describe(Index.parse(file.read_all()).pilots())
  cores
    .map(share_out(extents), share => {
      var buffer = List.filled(share.map(extent => extent.size).max() else 0, u8(0)), text = ""
      for extent in share {
        size = file.read_at(extent.at, edit buffer[..extent.size])
        text.add(describe(index_file.decode_part(buffer[..size], extent.checksum)))
      }

      text
    })
    .join("")
}

// Returns none for a pipe, or a file of another kind or version, which has to be read whole.
fn find_parts(file: io.File) -> List<Extent>? {
  claim every index: Index {
    every contents: List<u8> {
      if index.is_in(contents) and io.holds(file.name, contents) {
        fails io.Error
          or (succeeds and if result is some(extents) { index.has_extents(extents) } else { true })
      }
    }
  }

  if file.stat().kind is not :file { return none }
  file_size = file.size()
  start = file.read_exact(0, min(index_file.count_end, file_size)) else return none
  size = index_file.head_size(start, file_size) catch e {
    if e is :damaged { fail e }
    return none
  }

  index_file.find_parts(file.read_exact(0, size) else fail Unreadable.damaged, file_size)
}

fn share_out(extents: [Extent]) -> List<[Extent]> {
  claim result.flat_map(share => share) == extents

  count = (extents.sum(extent => extent.size) / min_share_size).clamp(1, cores.count())
  extents.chunks(max(extents.size.ceil_div(count), 1)).list()
}
