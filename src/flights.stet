// A logbook in memory, at three bytes for a usual flight. Every entry is kept, and none is merged
// with another, since the plain scan has to see each one.
part proofs/flights, proofs/joining

import parallel
import ./currency { Day }
import ./logbook { Entry }
import ./tally { Kind, Logged, Query, has_check_on, has_flight_on }

// A flight is packed if it was flown in the 65,536 days from 1 January 1920, and has at most 15
// landings by day and 15 by night. Any other is loose, which means that it's kept as an Entry.
pub const first_packed_day = -18_263
pub const max_packed_landings = 15

// Landings by day are in the low four bits, and night landings in the high four.
pub type Counts = u8

pub inline fn landings_of(counts: Counts) -> u8 { (counts & 15) + (counts >> 4) }
pub inline fn night_landings_of(counts: Counts) -> u8 { counts >> 4 }

pub spec fn in_counts(counts: Counts, kind: Kind) -> Int {
  if kind is :at_night { Int(counts) / 16 } else { Int(counts) / 16 + Int(counts) % 16 }
}

pub fn pack_day(day: Day) -> u16? { u16.of(day - first_packed_day) }
pub inline fn unpack_day(day: u16) -> Day { i32(day) + first_packed_day }

fn pack_counts(entry: Entry) -> Counts? {
  by_day = Int(entry.landings) - entry.night_landings
  if by_day < 0 or max(by_day, entry.night_landings) > max_packed_landings { return none }
  u8(by_day + 16 * entry.night_landings)
}

pub fn unpack(day: u16, counts: Counts) -> Entry {
  claim never panics
  claim result.day == first_packed_day + day and not result.is_check
  claim every kind: Kind { kind.in_entry(result) == in_counts(counts, kind) }

  Entry {
    day: unpack_day(day),
    landings: landings_of(counts),
    night_landings: night_landings_of(counts),
    is_check: false,
  }
}

pub spec fn check_on(day: Day) -> Entry {
  Entry { day, landings: 0, night_landings: 0, is_check: true }
}

// A flight as one number: its packed day, then its Counts, and then these two bits.
pub type Code = u32

pub const check_bit: Code = 1 << 24
pub const loose_bit: Code = 1 << 25  // It can't be packed, and the other bits mean nothing.

spec fn entry_in(code: Code) -> Entry {
  Entry { ..unpack(day_in(code), counts_in(code)), is_check: code & check_bit != 0 }
}

pub const block_size = 64

// What a section has for one pilot. `checks` are the days of their packed flights with a check.
pub data Share {
  name: Text,
  blocks: List<u32> = [],
  checks: List<u16> = [],
  loose: List<Entry> = [],
}

pub data Row { pilot: u32, entry: Entry }

// A run of the logbook's rows, which one core reads and scans. `days` and `counts` are the two
// columns of its packed flights, in blocks that each belong to one pilot. A block's unused slots
// repeat its first day with no landings, so a reader needn't know how full it is.
pub type Section {
  pub readonly days: List<u16> = [],
  pub readonly counts: List<Counts> = [],
  pub readonly owners: List<u32> = [],  // the pilot of each block
  pub readonly shares: List<Share> = [],
  pub readonly entry_count: Size = 0,
  next_slots: List<Size> = [],  // for each pilot. One at the start of a block means no room.
  pub readonly rows: ProofOnly<List<Row>> = proof_only([]),  // what it stands for
}
  claim has_room(@days, @counts, @owners, @next_slots) and @next_slots.size == @shares.size
  claim lists_blocks(@owners, @shares) and every row in @rows { row.pilot < @shares.size }
  claim keeps_landings(@rows, @days, @counts, @owners, @shares) and keeps_checks(@rows, @shares)
  claim keeps_days(@rows, @days, @owners, @shares)

// The entries that were added for a pilot, in order.
pub spec fn Section.entries(self, pilot: Int) -> List<Entry> { entries_for(@rows, pilot) }

pub fn Section.new() -> Section {
  claim result.rows.is_empty() and result.shares.is_empty()

  Section {}
}

pub fn Section.reserve(edit self, entries: Size) {
  claim identical(self, old self)

  @days.reserve(entries)
  @counts.reserve(entries)
}

// Returns the number by which this section knows the pilot.
pub fn Section.add_pilot(edit self, name: Str) -> u32 {
  claim result == old @shares.size and @shares.size == result + 1 and @rows == old @rows

  proof new_pilot_has_nothing(@rows, @days, @counts, @owners, @shares.size)
  @shares.push(Share { name })
  @next_slots.push(0)
  u32(@shares.size - 1)
}

pub fn Section.add(edit self, pilot: u32, entry: Entry) {
  claim @rows == old @rows + [Row { pilot, entry }] and @shares.size == old @shares.size

  if pack_day(entry.day) is some(day) and pack_counts(entry) is some(counts) {
    @add_packed(pilot, day, counts, entry.is_check)
  } else {
    @add_loose(pilot, entry)
  }

  @entry_count += 1
}

// Adds a flight for each row. `loose_entry` is asked for those whose codes can't say.
pub inline fn Section.add_coded<E>(
  edit self,
  pilots: [u32],
  codes: [Code],
  loose_entry: fn(Size) -> Entry fails E,
) {
  require pilots.size == codes.size
  spec start = old @rows.size
  claim if succeeds {
    @rows.size == start + codes.size and @rows[..start] == old @rows and every at, code in codes {
      @rows[start + at].pilot == pilots[at]
        and @rows[start + at].entry
          == if code & loose_bit == 0 { entry_in(code) } else { loose_entry(at) }
    }
  }

  var row: Size = 0
  loop {
    invariant row <= codes.size and @rows.size == start + row and @rows[..start] == old @rows
    invariant every at, code in codes[..row] {
      @rows[start + at].pilot == pilots[at]
        and @rows[start + at].entry
          == if code & loose_bit == 0 { entry_in(code) } else { loose_entry(at) }
    }

    row = fill_slots(
      pilots,
      codes,
      row,
      edit @days,
      edit @counts,
      edit @next_slots,
      proof_only(@owners),
      proof_only(@shares),
      edit @rows,
    )
    code = codes.get(row) else break
    if code & loose_bit == 0 {
      @add_packed(pilots[row], day_in(code), counts_in(code), code & check_bit != 0)
    } else {
      @add_loose(pilots[row], loose_entry(row))
    }

    row += 1
  }

  @entry_count += codes.size
}

inline fn day_in(code: Code) -> u16 { u16(code & 0xffff) }
inline fn counts_in(code: Code) -> Counts { u8((code >> 16) & 0xff) }

// Returns the first row that needs more than the next slot of a block.
fn fill_slots(
  pilots: [u32],
  codes: [Code],
  first: Size,
  edit days: [u16],
  edit counts: [Counts],
  edit next_slots: [Size],
  owners: ProofOnly<List<u32>>,
  shares: ProofOnly<List<Share>>,
  edit rows: ProofOnly<List<Row>>,
) -> Size {
  require pilots.size == codes.size, days.size == counts.size
  proved require first <= codes.size and next_slots.size == shares.size
  proved require has_room(days, counts, owners, next_slots) and keeps_checks(rows, shares)
  proved require keeps_landings(rows, days, counts, owners, shares)
  proved require keeps_days(rows, days, owners, shares)
  claim has_room(days, counts, owners, next_slots) and keeps_checks(rows, shares)
  claim keeps_landings(rows, days, counts, owners, shares)
    and keeps_days(rows, days, owners, shares)
  claim first <= result <= codes.size
  claim adds_rows(old rows, rows, pilots[first..result], codes[first..result], shares.size)

  for row in first..codes.size {
    invariant has_room(days, counts, owners, next_slots) and keeps_checks(rows, shares)

    (pilot, code) = (pilots[row], codes[row])
    slot = next_slots[pilot]
    if code >= check_bit or slot % block_size == 0 { return row }
    proof filling_a_slot(
      rows,
      days,
      counts,
      owners,
      shares,
      slot,
      day_in(code),
      counts_in(code),
      Row { pilot, entry: entry_in(code) },
    )
    rows = proof_only(rows + [Row { pilot, entry: entry_in(code) }])
    days[slot] = day_in(code)
    counts[slot] = counts_in(code)
    next_slots[pilot] = slot + 1
  }

  codes.size
}

fn Section.add_loose(edit self, pilot: u32, entry: Entry) {
  claim @rows == old @rows + [Row { pilot, entry }] and @shares.size == old @shares.size

  @shares[pilot].loose.push(entry)
  @rows = proof_only(@rows + [Row { pilot, entry }])
}

fn Section.add_packed(edit self, pilot: u32, day: u16, counts: Counts, is_check: Bool) {
  spec row = Row { pilot, entry: Entry { ..unpack(day, counts), is_check } }
  claim @rows == old @rows + [row] and @shares.size == old @shares.size

  var slot = @next_slots[pilot]
  if slot % block_size == 0 {
    proof opening_a_block(@rows, @days, @owners, @shares, day, row)
    @shares[pilot].blocks.push(u32(@owners.size))
    slot = add_block(pilot, day, edit @days, edit @counts, edit @owners)
  } else {
    proof filling_a_day(@rows, @days, @owners, @shares, slot, day, row)
  }

  proof filling_a_slot(@rows, @days, @counts, @owners, @shares, slot, day, counts, row)
  @rows = proof_only(@rows + [row])
  @days[slot] = day
  @counts[slot] = counts
  @next_slots[pilot] = slot + 1
  if is_check { @shares[pilot].checks.push(day) }
}

// Returns the block's first slot. The section has a day too many until that's filled.
fn add_block(
  pilot: u32,
  day: u16,
  edit days: List<u16>,
  edit counts: List<Counts>,
  edit owners: List<u32>,
) -> Size {
  proved require days.size == counts.size and days.size == 64 * owners.size
  claim result == old days.size and owners == old owners + [pilot]
  claim days == old days + [day; block_size] and counts == old counts + [u8(0); block_size]
  claim every other: Int {
    every query: Query {
      in_owned(query, days, counts, owners, other)
        == in_owned(query, old days, old counts, old owners, other)
    }
  } by {
    adding_a_block(query, old days, old counts, old owners, other, [day; block_size], pilot)
  }

  first = days.size
  owners.push(pilot)
  days.extend([day; block_size])
  counts.extend([u8(0); block_size])
  first
}

// Where one of a pilot's shares is.
pub data Place { section: Size, share: Size }

// Where all of a pilot's shares are.
pub data PilotPlaces { name: Text, places: List<Place> }

// The pilots are in order of name. The sections may come from several logbooks.
pub data Flights { pilots: List<PilotPlaces>, sections: List<Section> }

// The entries that were added for a pilot, in the sections' order.
pub spec fn Flights.entries(self, pilot: PilotPlaces) -> List<Entry> {
  entries_at(@sections, pilot.places)
}

pub spec fn Flights.logged(self, pilots: [PilotPlaces]) -> List<Logged> {
  pilots.map(pilot => Logged { name: pilot.name, entries: @entries(pilot) })
}

pub spec fn entries_at(sections: [Section], places: [Place]) -> List<Entry> {
  place = places.last() else return []
  earlier = entries_at(sections, places[..places.size - 1])
  if sections.get(place.section) is some(section) {
    earlier + section.entries(place.share)
  } else {
    earlier
  }
}

// Where the shares with this name are, in order.
spec fn places_of(name: Str, sections: [Section]) -> List<Place> {
  section = sections.last() else return []
  at = sections.size - 1
  places_of(name, sections[..at]) + places_in(name, at, section.shares)
}

spec fn places_in(name: Str, section: Int, shares: [Share]) -> List<Place> {
  share = shares.last() else return []
  earlier = places_in(name, section, shares[..shares.size - 1])
  if share.name == name
      and Size.of(section) is some(at)
      and Size.of(shares.size - 1) is some(number) {
    earlier + [Place { section: at, share: number }]
  } else {
    earlier
  }
}

pub fn Flights.join(take sections: List<Section>) -> Flights {
  // Every share goes, once, to the pilot who has its name, and no two pilots have the same one.
  claim identical(result.sections, old sections)
  claim every pilot in result.pilots { pilot.places == places_of(pilot.name, old sections) }
  claim every section in old sections {
    every share in section.shares {
      any pilot in result.pilots { pilot.name == share.name }
    }
  }

  claim every later, pilot in result.pilots {
    every earlier in 0..later { result.pilots[earlier].name < pilot.name }
  }

  var places_by_name = Map<Text, List<Place>>()
  for at, section in sections {
    invariant every name: Text {
      (places_by_name.get(name) else []) == places_of(name, sections[..at])
    }

    invariant every done in sections[..at] {
      every share in done.shares { places_by_name.has(share.name) }
    }

    for number, share in section.shares {
      invariant every name: Text {
        (places_by_name.get(name) else [])
          == places_of(name, sections[..at]) + places_in(name, at, section.shares[..number])
      }

      invariant every done in sections[..at] {
        every other in done.shares { places_by_name.has(other.name) }
      }

      invariant every other in section.shares[..number] { places_by_name.has(other.name) }

      places_by_name.get_or_insert(share.name, []).push(Place { section: at, share: number })
    }
  }

  var pilots = List<PilotPlaces>()
  for name, places in take places_by_name { pilots.push(PilotPlaces { name, places }) }
  pilots.sort_by(pilot => pilot.name[..])
  Flights { pilots, sections }
}

pub fn Section.of(pilots: [logbook.PilotEntries]) -> Section {
  claim result.shares.size == pilots.size
  claim every at, pilot in pilots {
    result.shares[at].name == pilot.name and result.entries(at) == pilot.entries
  }

  var section = Section.new()
  section.reserve(pilots.sum(pilot => pilot.entries.size))
  for at, pilot in pilots {
    invariant section.shares.size == at
    invariant every done in 0..at { section.entries(done) == pilots[done].entries }

    proof new_pilot_has_nothing(section.rows, section.days, section.counts, section.owners, at)
    number = section.add_pilot(pilot.name)
    for entry in pilot.entries {
      invariant every done in 0..at { section.entries(done) == pilots[done].entries }

      section.add(number, entry)
    }
  }

  section
}

// The pilots stay as they're given.
pub fn Flights.of(pilots: [logbook.PilotEntries]) -> Flights {
  claim result.pilots.size == pilots.size
  claim every at, pilot in result.pilots {
    pilot.name == pilots[at].name and result.entries(pilot) == pilots[at].entries
  }

  Flights {
    pilots: List.filled_by(pilots.size, share => PilotPlaces {
      name: pilots[share].name,
      places: [Place { section: 0, share }],
    }),
    sections: [Section.of(pilots)],
  }
}

pub fn Flights.entry_count(self) -> Int { @sections.sum(section => section.entry_count) }

// A quick test, which hardly any logbook meets unless a pilot has too many landings to index.
pub fn may_have_too_many_landings(sections: [Section]) -> Bool {
  var most: i128 = 0
  for section in sections {
    most += section.entry_count * 2 * max_packed_landings
    for share in section.shares {
      for entry in share.loose { most += entry.landings }
    }
  }

  most > u32.max_value()
}

// Returns each day on which any pilot has a flight, even one with no landings, in order.
pub fn Flights.days_flown(self) -> List<Day> {
  var days = parallel.map(@sections, section => section.days_flown()).flatten()
  days.sort()
  days.dedup()
  days
}

// These are in no order, and may be repeated.
fn Section.days_flown(self) -> List<Day> {
  var is_flown = [false; 1 << 16], days = List<Day>()
  for day in @days { is_flown[day] = true }
  for day in 0..is_flown.size {
    if is_flown[day] { days.push(unpack_day(u16(day))) }
  }

  for share in @shares {
    for entry in share.loose { days.push(entry.day) }
  }

  days
}
