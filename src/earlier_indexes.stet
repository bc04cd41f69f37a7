// The index files that earlier versions wrote, which still have to open. Either kind is outdated,
// since it may leave out a day on which a pilot flew and didn't land.
part of index_file

// Version 2 has today's layout under another signature.
const second_signature = "currency index 2\n"

inline fn has_todays_layout(start: [u8]) -> Bool {
  start.starts_with(signature) or start.starts_with(second_signature)
}

inline fn Index.signature(self) -> Str {
  if @is_outdated { second_signature } else { signature }
}

// Version 1 has no head and no parts. It's this signature, a SavedIndex and a CRC-32 of both.
const first_signature = "currency index\n"

data SavedIndex { pilots: List<SavedPilot> }

SavedIndex is Bytes { is_saved = true }

fn is_first_version(file: [u8]) -> Bool {
  claim if result { not has_todays_layout(file) }

  // The signatures first differ at byte 14, where version 1's line ends and the others have a
  // space.
  prove if has_todays_layout(file) { file[14] == ' ' }
  file.starts_with(first_signature)
}

// Packs the flights as `build` would, so that the rest of the program sees only today's layout.
fn upgrade_first_version(file: [u8]) -> Index {
  end = file.size - checksum_size
  if end < first_signature.size or file.le32(end) != crc.crc32(0, file[..end]) {
    fail Unreadable.damaged
  }

  saved = bytes.try_decode<SavedIndex>(file[first_signature.size..end]) else fail Unreadable.damaged
  groups = saved.pilots.chunks(pilots_in_part).list()
  Index { parts: parallel.map(groups, group => upgrade_part(group)), is_outdated: true }
}

fn upgrade_part(saved: [SavedPilot]) -> Part {
  pilots =
    saved.map(pilot => logbook.PilotEntries { name: pilot.name, entries: load_days(pilot.days) })
  flights = Flights.of(pilots)
  encode_part(flights, flights.pilots) catch _ { fail Unreadable.damaged }
}

// Whether a file is an index of any version, though it may be damaged, cut short or empty. Its
// first `preamble_size` bytes are enough to tell.
pub fn begins_index(file: [u8]) -> Bool {
  has_todays_layout(file)
    or file.starts_with(first_signature)
    or signature.bytes.starts_with(file)
    or second_signature.bytes.starts_with(file)
}
