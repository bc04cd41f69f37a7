// The file's layout, which the writer is proved to follow and the reader to undo.
part of index_file

// Whether these are the bytes of the index's file.
pub spec fn Index.is_in(self, file: [u8]) -> Bool {
  file.size == @position(@parts.size)
    and @has_head(file[..@position(0)])
    and every at in 0..@parts.size { @has_part(file, at) }
}

// Where a part begins in the file.
pub spec fn Index.position(self, at: Int) -> Int {
  claim result >= preamble_size + 12 * @parts.size + 4

  preamble_size
    + 12 * @parts.size
    + 4
    + @parts[..at.clamp(0, @parts.size)].sum(part => part.bytes.size)
}

pub spec fn Index.has_part(self, file: [u8], at: Int) -> Bool {
  require 0 <= at < @parts.size

  @position(at) + @parts[at].bytes.size <= file.size
    and file[@position(at)..@position(at) + @parts[at].bytes.size] == @parts[at].bytes
}

pub spec fn Index.has_head(self, head: [u8]) -> Bool {
  head.size == @position(0)
    and @begins(head)
    and is_checked(head)
    and every at, part in @parts { is_listed_in(head, at, part) }
}

spec fn Index.begins(self, head: [u8]) -> Bool {
  head.size >= preamble_size
    and head[..signature.size] == @signature()
    and head.load_le64(signature.size) == @parts.size
}

spec fn is_listed_in(head: [u8], at: Int, part: Part) -> Bool {
  0 <= at
    and preamble_size + 12 * at + 12 <= head.size
    and head.load_le64(preamble_size + 12 * at) == part.bytes.size
    and head.load_le32(preamble_size + 12 * at + 8) == part.checksum
}

pub spec fn is_checked(head: [u8]) -> Bool {
  head.size >= 4 and head.load_le32(head.size - 4) == crc.crc32c_of(0, head[..head.size - 4])
}

pub spec fn Index.has_extents(self, extents: [Extent]) -> Bool {
  extents.size == @parts.size and every at, extent in extents { @has_extent(at, extent) }
}

pub spec fn Index.has_extent(self, at: Int, extent: Extent) -> Bool {
  0 <= at < @parts.size
    and extent.at == @position(at)
    and extent.size == @parts[at].bytes.size
    and extent.checksum == @parts[at].checksum
}

// Whether the extents follow one another from `start` up to `end`.
pub spec fn fill(extents: [Extent], start: Int, end: Int) -> Bool {
  (if extents.last() is some(last) {
    extents[0].at == start and last.at + last.size == end
  } else {
    start == end
  }) and every at in 1..extents.size { extents[at].at == extents[at - 1].at + extents[at - 1].size }
}

// Whether the parts have these pilots, in order.
pub spec fn Index.saves(self, logged: [Logged]) -> Bool {
  @parts.size == (logged.size + 15) / 16 and every at, part in @parts {
    is_part_of(part.bytes, part.checksum, logged[16 * at..min(16 * at + 16, logged.size)])
  }
}

// No logbook that's accepted has such a name.
pub spec fn has_bad_name(logged: [Logged]) -> Bool {
  any pilot in logged { not logbook.is_name(pilot.name) }
}

pub spec fn is_part_of(part: [u8], checksum: u32, logged: [Logged]) -> Bool {
  opaque

  any directory: Directory {
    is_sealed(part, checksum, directory) and are_listed(directory.pilots, columns_of(part), logged)
  }
}

spec fn is_sealed(part: [u8], checksum: u32, directory: Directory) -> Bool {
  checksum == crc.crc32c_of(0, part)
    and part.size >= 8
    and part.load_le64(part.size - 8) <= part.size - 8
    and bytes.spells(part[columns_of(part).size..part.size - 8], directory)
}

spec fn columns_of(part: [u8]) -> [u8] {
  if part.size < 8 {
    []
  } else {
    part[..min(Int(part.load_le64(part.size - 8)), part.size - 8)]
  }
}

proof fn opening_a_part(part: [u8], checksum: u32) {
  claim every logged: List<Logged> {
    if is_part_of(part, checksum, logged) {
      any directory: Directory {
        is_sealed(part, checksum, directory)
          and are_listed(directory.pilots, columns_of(part), logged)
      }
    }
  }
}

spec fn size_of(listing: Listing) -> Int {
  Int(listing.flown_size) + listing.counts_size + listing.checks_size
}

// Where a pilot's columns begin.
spec fn offset_of(listings: [Listing], at: Int) -> Int {
  claim result >= 0

  listings[..at.clamp(0, listings.size)].sum(listing => size_of(listing))
}

spec fn are_listed(listings: [Listing], columns: [u8], logged: [Logged]) -> Bool {
  listings.size == logged.size
    and offset_of(listings, listings.size) == columns.size
    and every at, listing in listings {
      offset_of(listings, at) + size_of(listing) <= columns.size
        and is_listed(
          listing,
          columns[offset_of(listings, at)..offset_of(listings, at) + size_of(listing)],
          logged[at],
        )
    }
}

spec fn is_listed(listing: Listing, own: [u8], logged: Logged) -> Bool {
  opaque

  own.size == size_of(listing)
    and listing.pilot.name == logged.name
    and listing.columns(own).fit_together()
    and not has_too_many_landings(logged.entries)
    and any loose: List<Entry> {
      are_saved(listing.pilot.days, loose)
        and is_same_logbook(listing.columns(own).entries() + loose, logged.entries)
    }
}

spec fn day_before(entries: [Entry], at: Int) -> Int {
  if 0 < at <= entries.size { entries[at - 1].day } else { 0 }
}

spec fn are_saved(days: [SavedDay], entries: [Entry]) -> Bool {
  days.size == entries.size and every at, saved in days {
    day_before(entries, at) + saved.gap == entries[at].day
      and saved.landings == entries[at].landings
      and saved.night_landings == entries[at].night_landings
      and saved.is_check == entries[at].is_check
  }
}

// `daily` is the loose flights as they're saved, with an entry for each day.
proof fn listing_a_pilot(
  listing: Listing,
  columns: PackedColumns,
  loose: [Entry],
  daily: [Entry],
  logged: Logged,
) {
  require listing.pilot.name == logged.name, listing.first_word == columns.first_word
  require listing.flown_size == columns.flown.size, listing.counts_size == columns.counts.size
  require listing.checks_size == columns.checks.size, columns.fit_together()
  require is_same_logbook(columns.entries() + loose, logged.entries), is_same_logbook(daily, loose)
  require are_saved(listing.pilot.days, daily),
    not has_too_many_landings(logged.entries),
    daily.size <= 1 << 48

  spec own = columns.flown + columns.counts + columns.checks
  claim is_listed(listing, own, logged)

  prove is_same_logbook(columns.entries() + daily, logged.entries)
}

proof fn one_more_listing(
  listings: [Listing],
  columns: [u8],
  logged: [Logged],
  listing: Listing,
  own: [u8],
  pilot: Logged,
) {
  require are_listed(listings, columns, logged),
    is_listed(listing, own, pilot),
    own.size == size_of(listing)
  claim are_listed(listings + [listing], columns + own, logged + [pilot])
}
