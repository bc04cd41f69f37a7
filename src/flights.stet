// A logbook in memory, at three bytes for a usual flight. Every entry is kept, and none is merged
// with another, since the plain scan has to see each one.
import ./currency { Day }
import ./logbook { Entry }
import ./tally { Kind }

// A flight is packed if it was flown in the 65,536 days from 1 January 1920, and has at most 15
// landings by day and 15 by night. Any other is loose, which means that it's kept as an Entry.
pub const first_packed_day = -18_263
pub const max_packed_landings = 15

// Landings by day are in the low four bits, and night landings in the high four.
pub type Counts = u8

pub inline fn landings_of(counts: Counts) -> u8 { (counts & 15) + (counts >> 4) }
pub inline fn night_landings_of(counts: Counts) -> u8 { counts >> 4 }

pub spec fn in_counts(counts: Counts, kind: Kind) -> Int {
  if kind is :at_night { Int(counts) / 16 } else { Int(counts) / 16 + Int(counts) % 16 }
}

pub fn pack_day(day: Day) -> u16? { u16.of(day - first_packed_day) }
pub inline fn unpack_day(day: u16) -> Day { i32(day) + first_packed_day }

fn pack_counts(entry: Entry) -> Counts? {
  by_day = Int(entry.landings) - entry.night_landings
  if by_day < 0 or max(by_day, entry.night_landings) > max_packed_landings { return none }
  u8(by_day + 16 * entry.night_landings)
}

pub fn unpack(day: u16, counts: Counts) -> Entry {
  claim never panics
  claim result.day == first_packed_day + day and not result.is_check
  claim every kind: Kind { kind.in_entry(result) == in_counts(counts, kind) }

  Entry {
    day: unpack_day(day),
    landings: landings_of(counts),
    night_landings: night_landings_of(counts),
    is_check: false,
  }
}

pub spec fn check_on(day: Day) -> Entry {
  Entry { day, landings: 0, night_landings: 0, is_check: true }
}

// A flight as one number: its packed day, then its Counts, and then these two bits.
pub type Code = u32

pub const check_bit: Code = 1 << 24
pub const loose_bit: Code = 1 << 25  // It can't be packed, and the other bits mean nothing.

pub const block_size = 64

// What a section has for one pilot. `checks` are the days of their packed flights with a check.
pub data Share {
  name: Text,
  blocks: List<u32> = [],
  checks: List<u16> = [],
  loose: List<Entry> = [],
}

// A run of the logbook's rows, which one core reads and scans. `days` and `counts` are the two
// columns of its packed flights, in blocks that each belong to one pilot. A block's unused slots
// repeat its first day with no landings, so a reader needn't know how full it is.
pub type Section {
  pub readonly days: List<u16> = [],
  pub readonly counts: List<Counts> = [],
  pub readonly owners: List<u32> = [],  // the pilot of each block
  pub readonly shares: List<Share> = [],
  pub readonly entry_count: Size = 0,
  next_slots: List<Size> = [],  // for each pilot. One at the start of a block means no room.
}

pub fn Section.new() -> Section { Section {} }

pub fn Section.reserve(edit self, entries: Size) {
  @days.reserve(entries)
  @counts.reserve(entries)
}

// Returns the number by which this section knows the pilot.
pub fn Section.add_pilot(edit self, name: Str) -> u32 {
  @shares.push(Share { name })
  @next_slots.push(0)
  u32(@shares.size - 1)
}

pub fn Section.add(edit self, pilot: u32, entry: Entry) {
  if pack_day(entry.day) is some(day) and pack_counts(entry) is some(counts) {
    @add_packed(pilot, day, counts, entry.is_check)
  } else {
    @shares[pilot].loose.push(entry)
  }

  @entry_count += 1
}

// Adds a flight for each row. `loose_entry` is asked for those whose codes can't say.
pub inline fn Section.add_coded<E>(
  edit self,
  pilots: [u32],
  codes: [Code],
  loose_entry: fn(Size) -> Entry fails E,
) {
  require pilots.size == codes.size

  var row: Size = 0
  loop {
    row = fill_slots(pilots, codes, row, edit @days, edit @counts, edit @next_slots)
    code = codes.get(row) else break
    if code & loose_bit == 0 {
      @add_packed(pilots[row], day_in(code), counts_in(code), code & check_bit != 0)
    } else {
      @shares[pilots[row]].loose.push(loose_entry(row))
    }

    row += 1
  }

  @entry_count += codes.size
}

inline fn day_in(code: Code) -> u16 { u16(code & 0xffff) }
inline fn counts_in(code: Code) -> Counts { u8((code >> 16) & 0xff) }

// Returns the first row that needs more than the next slot of a block.
fn fill_slots(
  pilots: [u32],
  codes: [Code],
  first: Size,
  edit days: [u16],
  edit counts: [Counts],
  edit next_slots: [Size],
) -> Size {
  require pilots.size == codes.size, days.size == counts.size

  for row in first..codes.size {
    (pilot, code) = (pilots[row], codes[row])
    slot = next_slots[pilot]
    if code >= check_bit or slot % block_size == 0 { return row }
    days[slot] = day_in(code)
    counts[slot] = counts_in(code)
    next_slots[pilot] = slot + 1
  }

  codes.size
}

fn Section.add_packed(edit self, pilot: u32, day: u16, counts: Counts, is_check: Bool) {
  var slot = @next_slots[pilot]
  if slot % block_size == 0 { slot = @add_block(pilot, day) }
  @days[slot] = day
  @counts[slot] = counts
  @next_slots[pilot] = slot + 1
  if is_check { @shares[pilot].checks.push(day) }
}

// Returns the block's first slot.
fn Section.add_block(edit self, pilot: u32, day: u16) -> Size {
  first = @days.size
  @shares[pilot].blocks.push(u32(@owners.size))
  @owners.push(pilot)
  @days.extend([day; block_size])
  @counts.extend([u8(0); block_size])
  first
}

// Where one of a pilot's shares is.
pub data Place { section: Size, share: Size }

pub data Pilot { name: Text, places: List<Place> }

// The pilots are in order of name, and the sections are in the logbook's order.
pub data Flights { pilots: List<Pilot>, sections: List<Section> }

pub fn Flights.join(take sections: List<Section>) -> Flights {
  var places_by_name = Map<Text, List<Place>>()
  for at, section in sections {
    for number, share in section.shares {
      places_by_name.get_or_insert(share.name, []).push(Place { section: at, share: number })
    }
  }

  var pilots = List<Pilot>()
  for name, places in take places_by_name { pilots.push(Pilot { name, places }) }
  pilots.sort_by(pilot => pilot.name[..])
  Flights { pilots, sections }
}

// The pilots stay as they're given.
pub fn Flights.of(pilots: [logbook.Pilot]) -> Flights {
  var section = Section.new()
  section.reserve(pilots.sum(pilot => pilot.entries.size))
  for pilot in pilots {
    number = section.add_pilot(pilot.name)
    for entry in pilot.entries { section.add(number, entry) }
  }

  Flights {
    pilots: List.filled_by(pilots.size, share => Pilot {
      name: pilots[share].name,
      places: [Place { section: 0, share }],
    }),
    sections: [section],
  }
}

// Returns entries that add up as the pilot's do, for claims and tests to count.
pub fn Flights.entries(self, pilot: Pilot) -> List<Entry> {
  var entries = List<Entry>()
  for place in pilot.places {
    section = @sections[place.section]
    share = section.shares[place.share]
    entries.extend(share.loose)
    for day in share.checks { entries.push(Entry { ..unpack(day, 0), is_check: true }) }
    for block in share.blocks {
      for at in Int(block) * block_size..(Int(block) + 1) * block_size {
        entries.push(unpack(section.days[at], section.counts[at]))
      }
    }
  }

  entries
}

pub fn Flights.entry_count(self) -> Int { @sections.sum(section => section.entry_count) }

// Returns the days of the first flight and the last, unless there are none.
pub fn Flights.span(self) -> (Day, Day)? {
  var ends = List<Day>()
  for section in @sections {
    if not section.days.is_empty() {
      (first, last) = packed_span(section.days)
      ends.extend([unpack_day(first), unpack_day(last)])
    }

    for share in section.shares {
      for entry in share.loose { ends.push(entry.day) }
    }
  }

  (try ends.min(), try ends.max())
}

simd fn packed_span(days: [u16]) -> (u16, u16) {
  var first = u16.max_value(), last = u16(0)
  for day in days {
    first = min(first, day)
    last = max(last, day)
  }

  (first, last)
}
