// Reads an index's parts from its file, on all cores. Every part is checked on every run.
part proofs/index_reader

import cores
import io
import ./index_file { Extent, Head, Index, Part, Unreadable }
import ./report { Question }
import ./tally { Logged }

// A smaller share takes longer to hand to a core than to read.
const min_share_size = 1 << 19

// The contents of a file that `build` saved, and the logbook that it was built from.
pub spec data Saved { contents: List<u8>, index: Index, logged: List<Logged> }

pub spec fn Saved.is_sound(self) -> Bool {
  @index.is_in(@contents)
    and max(@contents.size, @logged.size) <= Size.max_items()
    and @index.saves(@logged)
}

pub spec fn Saved.is_read_from(self, name: Str) -> Bool {
  @is_sound() and io.holds(name, @contents)
}

pub fn load(file: io.File) -> Index {
  claim never uses files except [files.read]
  claim every index: Index {
    every contents: List<u8> {
      if succeeds and index.is_in(contents) and io.holds(file.name, contents) { result == index }
    }
  }

  head = read_head(file) else return Index.parse(file.read_all())
  shares = share_out(head.extents)
  loaded = cores.map(shares, share => read_parts(file, share))
  prove every contents: List<u8> {
    if io.holds(file.name, contents) {
      every at, share in shares { are_read(loaded[at], share, contents) }
    }
  }

  var parts = List<Part>()
  for at, more in take loaded {
    invariant every contents: List<u8> {
      if io.holds(file.name, contents) {
        are_read(parts, shares[..at].flat_map(share => share), contents)
      }
    }

    parts.append(more)
  }

  Index { parts, is_outdated: head.is_outdated }
}

fn read_parts(file: io.File, extents: [Extent]) -> List<Part> {
  claim every contents: List<u8> {
    if succeeds and io.holds(file.name, contents) { are_read(result, extents, contents) }
  }

  var parts = List<Part>()
  for extent in extents {
    bytes = file.read_exact(extent.at, extent.size) else fail Unreadable.damaged
    parts.push(Part { bytes, checksum: extent.checksum })
  }

  parts
}

// Answers for every pilot, and holds only a part on each core at a time.
pub fn answer(file: io.File, question: Question) -> Text {
  claim never uses files except [files.read]
  claim every saved: Saved {
    if succeeds and saved.is_read_from(file.name) { result == question.right_answer(saved.logged) }
  }

  extents = read_head(file)?.extents else return answer_whole(file.read_all(), question)
  shares = share_out(extents)
  prove every saved: Saved {
    if saved.is_read_from(file.name) {
      every share in shares { saved.has_all(share) }
    }
  } by {
    extents_are_numbered(saved, extents)
  }

  texts = cores.map(shares, share => answer_share(file, share, question))
  prove every saved: Saved {
    if saved.is_read_from(file.name) {
      every at, share in shares { texts[at] == answer_from(saved, share, question) }
    }
  }

  var text = ""
  for at, more in texts {
    invariant every saved: Saved {
      if saved.is_read_from(file.name) {
        text == answer_from(saved, shares[..at].flat_map(share => share), question)
      }
    }

    prove shares[..at + 1].flat_map(share => share)
      == shares[..at].flat_map(share => share) + shares[at]
    text.add(more)
  }

  prove every saved: Saved {
    if saved.is_read_from(file.name) {
      answer_from(saved, extents, question) == question.right_answer(saved.logged)
    }
  } by {
    first_parts_answer(saved, extents, question, extents.size)
  }

  text
}

fn answer_whole(contents: [u8], question: Question) -> Text {
  claim every saved: Saved {
    if succeeds and saved.is_sound() and saved.contents == contents {
      result == question.right_answer(saved.logged)
    }
  }

  question.answer(Index.parse(contents).pilots())
}

fn answer_share(file: io.File, extents: [Extent], question: Question) -> Text {
  claim every saved: Saved {
    if succeeds and saved.is_read_from(file.name) and saved.has_all(extents) {
      result == answer_from(saved, extents, question)
    }
  }

  var buffer = List.filled(extents.map(extent => extent.size).max() else 0, u8(0)), text = ""
  for at, extent in extents {
    invariant every saved: Saved {
      if saved.is_read_from(file.name) and saved.has_all(extents) {
        text == answer_from(saved, extents[..at], question)
      }
    }

    size = file.read_at(extent.at, edit buffer[..extent.size])
    prove every saved: Saved {
      if saved.is_read_from(file.name) and saved.has_all(extents) {
        index_file.is_part_of(buffer[..size], extent.checksum, saved.pilots_at(extent))
      }
    } by {
      extent_has_its_pilots(saved, extent)
    }

    text.add(question.answer(index_file.decode_part(buffer[..size], extent.checksum)))
  }

  text
}

// Returns none for a pipe, or a file of another kind or layout, which has to be read whole.
fn read_head(file: io.File) -> Head? {
  claim every index: Index {
    every contents: List<u8> {
      if index.is_in(contents) and io.holds(file.name, contents) {
        fails io.Error
          or (succeeds
            and if result is some(head) {
              index.has_extents(head.extents) and head.is_outdated == index.is_outdated
            } else {
              true
            })
      }
    }
  }

  if file.stat().kind is not :file { return none }
  file_size = file.size()
  start = file.read_exact(0, min(index_file.preamble_size, file_size)) else return none
  size = index_file.head_size(start, file_size) catch e {
    if e is :damaged { fail e }
    return none
  }

  Head.parse(file.read_exact(0, size) else fail Unreadable.damaged, file_size)
}

fn share_out(extents: [Extent]) -> List<[Extent]> {
  claim result.flat_map(share => share) == extents

  count = (extents.sum(extent => extent.size) / min_share_size).clamp(1, cores.count())
  extents.chunks(max(extents.size.ceil_div(count), 1)).list()
}
