// Reads an index's parts from its file, on all cores. Every part is checked on every run.
import cores
import io
import ./fleet { Pilot }
import ./index_file { Extent, Index, Part, Unreadable }

// A smaller share takes longer to hand to a core than to read.
const min_share_size = 1 << 19

pub fn load(file: io.File) -> Index {
  extents = find_parts(file) else return Index.parse(file.read_all())
  shares = cores.map(share_out(extents), share => share.map(extent => Part {
    bytes: file.read_exact(extent.at, extent.size) else fail Unreadable.damaged,
    checksum: extent.checksum,
  }))

  var parts = List<Part>()
  for share in take shares { parts.append(share) }
  Index { parts }
}

// Joins what `describe` says of each run of pilots, and holds only a part on each core at a time.
pub fn describe_all(file: io.File, describe: concurrent fn([Pilot]) -> Text) -> Text {
  extents = find_parts(file) else return describe(Index.parse(file.read_all()).pilots())
  cores
    .map(share_out(extents), share => {
      var buffer = List.filled(share.map(extent => extent.size).max() else 0, u8(0)), text = ""
      for extent in share {
        size = file.read_at(extent.at, edit buffer[..extent.size])
        text.add(describe(index_file.decode_part(buffer[..size], extent.checksum)))
      }

      text
    })
    .join("")
}

// Returns none for a pipe, or a file of another kind or version, which has to be read whole.
fn find_parts(file: io.File) -> List<Extent>? {
  stat = file.stat()
  if stat.kind is not :file { return none }
  start = file.read_exact(0, min(index_file.count_end, stat.size)) else return none
  size = index_file.head_size(start, stat.size) catch e {
    if e is :damaged { fail e }
    return none
  }

  index_file.find_parts(file.read_exact(0, size) else fail Unreadable.damaged, stat.size)
}

fn share_out(extents: [Extent]) -> List<[Extent]> {
  count = (extents.sum(extent => extent.size) / min_share_size).clamp(1, cores.count())
  extents.chunks(max(extents.size.ceil_div(count), 1)).list()
}
