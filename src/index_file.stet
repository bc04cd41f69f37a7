// An index as a file, in today's layout, which is version 3. earlier_indexes.stet has all that's
// particular to versions 1 and 2.
//
// The file is a head, and then parts of a few pilots each, which cores can write and read by
// themselves. The head has a preamble, each part's size and CRC-32C, and its own CRC-32C.
// A part has its pilots' packed columns, a Directory in Stet's binary format, and where it starts.
// Neither has a total. Reading adds those up again, so no file can give a history the wrong shape.
part earlier_indexes, proofs/index_file

import bytes { Bytes }
import crc
import parallel
import ./currency { Day }
import ./fleet { stand_for }
import ./flights { Flights, PilotPlaces }
import ./history { has_too_many_landings }
import ./logbook { Entry }
import ./packed_history { PackedColumns, PackedHistory }
import ./packing { Packer }
import ./tally { Logged, is_same_logbook }

const signature = "currency index 3\n"
const pilots_in_part = 16
pub const preamble_size = signature.size + 8  // the signature and the number of parts
const part_summary_size = 12                  // a part's size and checksum
const checksum_size = 4

data Directory { pilots: List<Listing> }

// `pilot` has the loose flights, and the sizes are those of the columns.
data Listing {
  pilot: SavedPilot,
  first_word: u16,
  flown_size: u32,
  counts_size: u32,
  checks_size: u32,
}

data SavedPilot { name: Text, days: List<SavedDay> }

// A pilot's first gap is from day 0, and is the only one that may be negative.
data SavedDay { gap: i32, landings: u32, night_landings: u32, is_check: Bool }

Directory is Bytes { is_saved = true }

// The format knows a field by its name, and files were saved while this one was `landed_size`.
Listing is Bytes { flown_size as "landed_size" }

pub type Unreadable = not_an_index | damaged

pub Unreadable is Shown {
  fn text(self) -> Text {
    match self {
      :not_an_index => "this isn't an index. Make one from a logbook with the build command"
      :damaged => "the index is damaged. Build it again from the logbook"
    }
  }
}

pub data TooManyLandings { pilot: Text }

pub TooManyLandings is Shown {
  fn text(self) -> Text { "{@pilot} has more than 4,294,967,295 landings" }
}

pub data Part { bytes: List<u8>, checksum: u32 }

// An index file's contents. One that's outdated is from an earlier version, and may leave out some
// days that were flown.
pub data Index { parts: List<Part>, is_outdated: Bool = false }

pub fn Index.of(flights: Flights) -> Index {
  claim fails == has_too_many(flights, flights.pilots)
  claim if succeeds {
    result.saves(flights.logged(flights.pilots)) and not result.is_outdated
  }

  groups = flights.pilots.chunks(pilots_in_part).list()
  prove are_groups(groups, flights.pilots)
  prove every at, pilot in flights.pilots { identical(groups[at / 16][at % 16], pilot) }
  outcomes = parallel.map(groups, pilots => try_part(flights, pilots))

  var parts = List<Part>()
  for at, outcome in take outcomes {
    invariant every group in groups[..at] { not has_too_many(flights, group) }
    invariant parts.size == at and every done, part in parts {
      is_part_of(part.bytes, part.checksum, flights.logged(groups[done]))
    }

    match take outcome {
      :encoded(part) => parts.push(part)
      :refused(reason) => fail reason
    }
  }

  Index { parts }
}

spec fn are_groups<T: Exact>(groups: [[T]], pilots: [T]) -> Bool {
  groups.size == (pilots.size + 15) / 16 and every at, group in groups {
    identical(group, pilots[16 * at..min(16 * at + 16, pilots.size)])
  }
}

// A failure is passed back as a value, since a proof can't tell why a parallel loop failed.
type Outcome = encoded(Part) | refused(TooManyLandings)

fn try_part(flights: Flights, pilots: [PilotPlaces]) -> Outcome {
  claim (result is :refused(_)) == has_too_many(flights, pilots)
  claim if result is :encoded(part) {
    is_part_of(part.bytes, part.checksum, flights.logged(pilots))
  }

  :encoded(encode_part(flights, pilots) catch e { return :refused(e) })
}

spec fn has_too_many(flights: Flights, pilots: [PilotPlaces]) -> Bool {
  any pilot in pilots { has_too_many_landings(flights.entries(pilot)) }
}

fn encode_part(flights: Flights, pilots: [PilotPlaces]) -> Part {
  claim fails == has_too_many(flights, pilots)
  claim if succeeds {
    is_part_of(result.bytes, result.checksum, flights.logged(pilots))
  }

  var packer = Packer.new(), columns = List<u8>(), directory = Directory { pilots: [] }
  for at, pilot in pilots {
    packer.pack(flights, pilot)
    proof tally.same_logbooks_have_the_same_total(
      packer.columns().entries() + packer.loose,
      flights.entries(pilot),
    )
    PackedColumns { first_word, flown, counts, checks } = packer.columns()
    packed = PackedHistory.of(packer.columns()) else panic("a packer's columns fit together")
    indexed = fleet.Pilot.of(pilot.name, packed, packer.loose)
      else fail TooManyLandings { pilot: pilot.name }
    loose = indexed.loose.daily_entries()
    listing = Listing {
      pilot: SavedPilot { name: pilot.name, days: save_days(loose) },
      first_word,
      flown_size: u32(flown.size),
      counts_size: u32(counts.size),
      checks_size: u32(checks.size),
    }

    spec logged = flights.logged(pilots)
    proof listing_a_pilot(listing, packer.columns(), packer.loose, loose, logged[at])
    proof one_more_listing(
      directory.pilots,
      columns,
      logged[..at],
      listing,
      flown + counts + checks,
      logged[at],
    )
    columns.extend(flown)
    columns.extend(counts)
    columns.extend(checks)
    directory.pilots.push(listing)
  }

  seal(columns, directory)
}

fn save_days(entries: [Entry]) -> List<SavedDay> {
  claim are_saved(result, entries)

  var days = List<SavedDay>(), previous: Day = 0
  for entry in entries {
    Entry { day, landings, night_landings, is_check } = entry
    days.push(SavedDay { gap: day - previous, landings, night_landings, is_check })
    previous = day
  }

  days
}

fn seal(take part: List<u8>, directory: Directory) -> Part {
  claim is_sealed(result.bytes, result.checksum, directory) and columns_of(result.bytes) == old part

  columns_size = part.size
  bytes.encode_to(directory, edit part)
  part.put_le_i64(columns_size)
  checksum = crc.crc32c(0, part)
  Part { bytes: part, checksum }
}

// Returns what goes before the parts in the file.
fn Index.head(self) -> List<u8> {
  claim @has_head(result)

  var head = copy @signature().bytes
  head.put_le_i64(@parts.size)
  for at, part in @parts {
    invariant head.size == preamble_size + 12 * at and @begins(head)
    invariant every done in 0..at { is_listed_in(head, done, @parts[done]) }

    head.put_le_i64(part.bytes.size)
    head.put_le32(part.checksum)
  }

  head.put_le32(crc.crc32c(0, head))
  head
}

pub fn Index.bytes(self) -> List<u8> {
  claim @is_in(result)

  var file = @head()
  file.reserve_exact(@file_size() - file.size)
  spec head = file
  for at, part in @parts {
    invariant file.size == @position(at) and file[..head.size] == head

    file.extend(part.bytes)
  }

  file
}

pub fn Index.file_size(self) -> Int { @head().size + @parts.sum(part => part.bytes.size) }

// Where a part is in its file.
pub data Extent { at: Size, size: Size, checksum: u32 }

// What a file's head says.
pub data Head { extents: List<Extent>, is_outdated: Bool }

// Returns the size of a file's head, from as much of its first `preamble_size` bytes as it has.
pub fn head_size(start: [u8], file_size: Size) -> Size {
  claim if succeeds { preamble_size + checksum_size <= result <= file_size }
  claim every index: Index {
    every file: List<u8> {
      if index.is_in(file) and start == file[..preamble_size] and file_size == file.size {
        succeeds and result == index.position(0)
      }
    }
  }

  if not has_todays_layout(start) { fail Unreadable.not_an_index }
  count = start.le_i64(signature.size) else fail Unreadable.damaged
  room = file_size - preamble_size - checksum_size
  if room < 0 or not (0 <= count <= room / part_summary_size) { fail Unreadable.damaged }
  preamble_size + count * part_summary_size + checksum_size
}

pub fn Head.parse(head: [u8], file_size: Size) -> Head {
  require preamble_size + checksum_size <= head.size <= file_size
  claim every index: Index {
    if index.has_head(head) and file_size == index.position(index.parts.size) {
      succeeds and index.has_extents(result.extents) and result.is_outdated == index.is_outdated
    }
  }

  // Every byte of the file is under the head's checksum or a part's.
  claim if succeeds {
    is_checked(head) and fill(result.extents, head.size, file_size)
  }

  end = head.size - checksum_size
  if head.load_le32(end) != crc.crc32c(0, head[..end]) { fail Unreadable.damaged }

  var extents = List<Extent>(), at: Size = head.size
  for number in 0..(end - preamble_size) / part_summary_size {
    invariant extents.size == number and at <= file_size and fill(extents, head.size, at)
    invariant every index: Index {
      if index.has_head(head) {
        at == index.position(number)
          and every done, extent in extents { index.has_extent(done, extent) }
      }
    }

    summary = preamble_size + number * part_summary_size
    size = head.load_le64(summary)

    if size > u64(file_size - at) { fail Unreadable.damaged }
    extents.push(Extent { at, size: Int(size), checksum: head.load_le32(summary + 8) })
    at += Int(size)
  }

  if at != file_size { fail Unreadable.damaged }
  Head { extents, is_outdated: not head.starts_with(signature) }
}

// Reads a file of any version. Its parts are checked by `pilots`.
pub fn Index.parse(file: [u8]) -> Index {
  claim every index: Index {
    if index.is_in(file) { succeeds and result == index }
  }

  if is_first_version(file) { return upgrade_first_version(file) }
  head = Head.parse(file[..head_size(file.first_items(preamble_size), file.size)], file.size)
  Index {
    parts: head.extents.map(extent => Part {
      bytes: copy file[extent.at..extent.at + extent.size],
      checksum: extent.checksum,
    }),
    is_outdated: head.is_outdated,
  }
}

// Returns the pilots in order of name.
pub fn Index.pilots(self) -> List<fleet.Pilot> {
  claim every logged: List<Logged> {
    if succeeds and @saves(logged) { stand_for(result, logged) }
  }

  var pilots = List<fleet.Pilot>()
  decoded = parallel.map(@parts, part => decode_part(part.bytes, part.checksum))
  for at, more in take decoded {
    invariant every logged: List<Logged> {
      if @saves(logged) { stand_for(pilots, logged[..min(16 * at, logged.size)]) }
    }

    pilots.append(more)
  }

  pilots
}

pub fn decode_part(part: [u8], checksum: u32) -> List<fleet.Pilot> {
  claim if succeeds { checksum == crc.crc32c_of(0, part) }
  claim every logged: List<Logged> {
    if is_part_of(part, checksum, logged) {
      if succeeds { stand_for(result, logged) } else { has_bad_name(logged) }
    }
  }

  proof opening_a_part(part, checksum)
  if crc.crc32c(0, part) != checksum { fail Unreadable.damaged }
  columns_size = part.le_i64(part.size - 8) else fail Unreadable.damaged
  saved = part.slice(columns_size, part.size - 8) else fail Unreadable.damaged
  directory = bytes.try_decode<Directory>(saved) else fail Unreadable.damaged

  decode_pilots(directory.pilots, part[..columns_size])
}

fn decode_pilots(listings: [Listing], columns: [u8]) -> List<fleet.Pilot> {
  from columns
  claim every logged: List<Logged> {
    if are_listed(listings, columns, logged) {
      if succeeds { stand_for(result, logged) } else { has_bad_name(logged) }
    }
  }

  var pilots = List<fleet.Pilot>(), start: Size = 0
  for at, listing in listings {
    invariant start == offset_of(listings, at) and pilots.size == at
    invariant every logged: List<Logged> {
      if are_listed(listings, columns, logged) { stand_for(pilots, logged[..at]) }
    }

    end = start + listing.flown_size + listing.counts_size + listing.checks_size
    if end > columns.size { fail Unreadable.damaged }
    pilots.push(decode_pilot(listing, columns[start..end]))
    start = end
  }

  if start != columns.size { fail Unreadable.damaged }
  pilots
}

fn decode_pilot(listing: Listing, own: [u8]) -> fleet.Pilot {
  from own
  require own.size == Int(listing.flown_size) + listing.counts_size + listing.checks_size
  claim every logged: Logged {
    if is_listed(listing, own, logged) {
      if succeeds { result.stands_for(logged) } else { not logbook.is_name(logged.name) }
    }
  }

  // Names are printed, so a forged file mustn't have one that a logbook couldn't.
  if not logbook.is_name(listing.pilot.name) { fail Unreadable.damaged }

  columns = listing.columns(own)
  packed = PackedHistory.of(columns) else fail Unreadable.damaged
  loose = load_days(listing.pilot.days)
  prove every logged: Logged {
    if is_listed(listing, own, logged) {
      is_same_logbook(columns.entries() + loose, logged.entries)
        and not has_too_many_landings(columns.entries() + loose)
    }
  } by {
    tally.same_logbooks_have_the_same_total(columns.entries() + loose, logged.entries)
  }

  fleet.Pilot.of(listing.pilot.name, packed, loose) else fail Unreadable.damaged
}

inline fn Listing.columns(self, own: [u8]) -> PackedColumns {
  from own
  require own.size == Int(@flown_size) + @counts_size + @checks_size

  checks_at = Int(@flown_size) + @counts_size
  PackedColumns {
    first_word: @first_word,
    flown: own[..@flown_size],
    counts: own[@flown_size..checks_at],
    checks: own[checks_at..],
  }
}

fn load_days(days: [SavedDay]) -> List<Entry> {
  claim every written: List<Entry> {
    if are_saved(days, written) { succeeds and result == written }
  }

  var entries = List<Entry>(), day: Day = 0
  entries.reserve(days.size)
  for at, saved_day in days {
    invariant every written: List<Entry> {
      if are_saved(days, written) { entries == written[..at] and day == day_before(written, at) }
    }

    SavedDay { gap, landings, night_landings, is_check } = saved_day
    day = Day.of(Int(day) + gap) else fail Unreadable.damaged
    entries.push(Entry { day, landings, night_landings, is_check })
  }

  entries
}
