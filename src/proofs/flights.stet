// How a Section stores its rows, and why each way of adding one keeps it exactly once.
part of flights

pub spec fn entries_for(rows: [Row], pilot: Int) -> List<Entry> {
  opaque

  rows.filter(row => row.pilot == pilot).map(row => row.entry)
}

pub proof fn adding_a_row(rows: [Row], row: Row, pilot: Int) {
  about entries_for(rows + [row], pilot)
  claim entries_for(rows + [row], pilot)
    == if row.pilot == pilot {
      entries_for(rows, pilot) + [row.entry]
    } else {
      entries_for(rows, pilot)
    }
}

pub spec fn in_slot(query: Query, day: u16, counts: Counts) -> Int {
  if query.first <= first_packed_day + day <= query.last {
    in_counts(counts, query.kind)
  } else {
    0
  }
}

// The landings in the first `size` slots.
pub spec fn in_slots(query: Query, days: [u16], counts: [Counts], size: Int) -> Int {
  claim result >= 0

  if size <= 0 or size > min(days.size, counts.size) { return 0 }
  in_slots(query, days, counts, size - 1) + in_slot(query, days[size - 1], counts[size - 1])
}

pub spec fn in_block(query: Query, days: [u16], counts: [Counts], at: Int) -> Int {
  opaque

  if at < 0 or 64 * at + 64 > min(days.size, counts.size) { return 0 }
  in_slots(query, days[64 * at..64 * at + 64], counts[64 * at..64 * at + 64], 64)
}

// The landings in a pilot's blocks.
pub spec fn in_owned(
  query: Query,
  days: [u16],
  counts: [Counts],
  owners: [u32],
  pilot: Int,
) -> Int {
  owner = owners.last() else return 0
  in_owned(query, days, counts, owners[..owners.size - 1], pilot)
    + if owner == pilot { in_block(query, days, counts, owners.size - 1) } else { 0 }
}

spec fn blocks_of(owners: [u32], pilot: Int) -> List<u32> {
  owner = owners.last() else return []
  earlier = blocks_of(owners[..owners.size - 1], pilot)
  if owner == pilot and owners.size <= 1 << 32 { earlier + [u32(owners.size - 1)] } else { earlier }
}

// Whether the owners and the shares agree on whose each block is.
spec fn lists_blocks(owners: [u32], shares: [Share]) -> Bool {
  owners.size <= 1 << 32
    and (every owner in owners { owner < shares.size })
    and every pilot, share in shares { share.blocks == blocks_of(owners, pilot) }
}

// Whether each pilot's next slot is in a block of theirs, which is unused from there on.
spec fn has_room(days: [u16], counts: [Counts], owners: [u32], next_slots: [Size]) -> Bool {
  days.size == 64 * owners.size and counts.size == days.size and every pilot, next in next_slots {
    next % 64 == 0
      or (next < counts.size
        and owners[next / 64] == pilot
        and every slot in next..64 * (next / 64) + 64 {
          counts[slot] == 0 and days[slot] == days[64 * (next / 64)]
        })
  }
}

spec fn keeps_landings(
  rows: [Row],
  days: [u16],
  counts: [Counts],
  owners: [u32],
  shares: [Share],
) -> Bool {
  every pilot, share in shares {
    every query: Query {
      query.in_entries(entries_for(rows, pilot))
        == query.in_entries(share.loose) + in_owned(query, days, counts, owners, pilot)
    }
  }
}

pub spec fn has_packed_check(checks: [u16], day: Int) -> Bool {
  any check in checks { first_packed_day + check == day }
}

spec fn keeps_checks(rows: [Row], shares: [Share]) -> Bool {
  every pilot, share in shares {
    every day: Int {
      has_check_on(entries_for(rows, pilot), day)
        == (has_check_on(share.loose, day) or has_packed_check(share.checks, day))
    }
  }
}

// Whether a slot in one of a pilot's blocks has this day.
pub spec fn owns_day(days: [u16], owners: [u32], pilot: Int, day: Int) -> Bool {
  any slot in 0..min(days.size, 64 * owners.size) {
    owners[slot / 64] == pilot and first_packed_day + days[slot] == day
  }
}

spec fn keeps_days(rows: [Row], days: [u16], owners: [u32], shares: [Share]) -> Bool {
  every pilot, share in shares {
    every day: Int {
      has_flight_on(entries_for(rows, pilot), day)
        == (has_flight_on(share.loose, day) or owns_day(days, owners, pilot, day))
    }
  }
}

// Whether `after` is `before` and then a packed flight for each code.
spec fn adds_rows(
  before: [Row],
  after: [Row],
  pilots: [u32],
  codes: [Code],
  pilot_count: Int,
) -> Bool {
  pilots.size == codes.size
    and after.size == before.size + codes.size
    and after[..before.size] == before
    and (every at in before.size..after.size { after[at].pilot < pilot_count })
    and every at, code in codes {
      code & loose_bit == 0
        and after[before.size + at] == Row { pilot: pilots[at], entry: entry_in(code) }
    }
}

proof fn new_pilot_has_nothing(
  rows: [Row],
  days: [u16],
  counts: [Counts],
  owners: [u32],
  pilot: Int,
) {
  require every row in rows { row.pilot < pilot }, every owner in owners { owner < pilot }
  claim entries_for(rows, pilot).is_empty()
  claim blocks_of(owners, pilot).is_empty()
  claim every query: Query { in_owned(query, days, counts, owners, pilot) == 0 }
}

pub proof fn empty_slots(query: Query, days: [u16], counts: [Counts], size: Int) {
  require size <= min(days.size, counts.size)
  require every at in 0..size { in_slot(query, days[at], counts[at]) == 0 }
  claim in_slots(query, days, counts, size) == 0
}

proof fn filling_in_slots(
  query: Query,
  days: [u16],
  counts: [Counts],
  size: Int,
  at: Int,
  day: u16,
  added: Counts,
) {
  require days.size == counts.size, 0 <= at < days.size, size <= days.size, counts[at] == 0
  claim in_slots(query, days.with_item_at(at, day), counts.with_item_at(at, added), size)
    == in_slots(query, days, counts, size) + if at < size { in_slot(query, day, added) } else { 0 }
}

proof fn filling_in_owned(
  query: Query,
  days: [u16],
  counts: [Counts],
  owners: [u32],
  pilot: Int,
  slot: Int,
  day: u16,
  added: Counts,
) {
  require days.size == counts.size,
    64 * owners.size <= days.size,
    0 <= slot < days.size,
    counts[slot] == 0

  spec new_days = days.with_item_at(slot, day)
  spec new_counts = counts.with_item_at(slot, added)
  claim in_owned(query, new_days, new_counts, owners, pilot)
    == in_owned(query, days, counts, owners, pilot)
      + if slot / 64 < owners.size and owners[slot / 64] == pilot {
        in_slot(query, day, added)
      } else {
        0
      }

  if owners.size > 0 {
    at = owners.size - 1
    (from, to) = (64 * at, 64 * at + 64)
    filling_in_owned(query, days, counts, owners[..at], pilot, slot, day, added)
    if slot / 64 == at {
      filling_in_slots(query, days[from..to], counts[from..to], 64, slot - from, day, added)
    }
  }
}

proof fn filling_a_slot(
  rows: [Row],
  days: [u16],
  counts: [Counts],
  owners: [u32],
  shares: [Share],
  slot: Int,
  day: u16,
  added: Counts,
  row: Row,
) {
  require days.size == counts.size, 64 * owners.size == days.size, 0 <= slot < days.size
  require counts[slot] == 0, owners[slot / 64] == row.pilot
  require row.entry == Entry { ..unpack(day, added), is_check: row.entry.is_check }
  require keeps_landings(rows, days, counts, owners, shares)

  spec new_days = days.with_item_at(slot, day)
  spec new_counts = counts.with_item_at(slot, added)
  claim keeps_landings(rows + [row], new_days, new_counts, owners, shares)

  prove every pilot, share in shares {
    every query: Query {
      query.in_entries(entries_for(rows + [row], pilot))
        == query.in_entries(share.loose) + in_owned(query, new_days, new_counts, owners, pilot)
    }
  } by {
    filling_in_owned(query, days, counts, owners, pilot, slot, day, added)
  }
}

// The day that the slot had is still in its block's first slot.
proof fn filling_a_day(
  rows: [Row],
  days: [u16],
  owners: [u32],
  shares: [Share],
  slot: Int,
  day: u16,
  row: Row,
) {
  require days.size == 64 * owners.size, 0 <= slot < days.size, slot % 64 != 0
  require days[slot] == days[64 * (slot / 64)], owners[slot / 64] == row.pilot
  require row.entry.day == first_packed_day + day, keeps_days(rows, days, owners, shares)

  spec new_days = days.with_item_at(slot, day)
  claim keeps_days(rows + [row], new_days, owners, shares)
}

proof fn opening_a_block(
  rows: [Row],
  days: [u16],
  owners: [u32],
  shares: [Share],
  day: u16,
  row: Row,
) {
  require days.size == 64 * owners.size
  require row.entry.day == first_packed_day + day, keeps_days(rows, days, owners, shares)

  spec new_days = days + [day; 64]
  spec new_owners = owners + [row.pilot]
  claim keeps_days(rows + [row], new_days, new_owners, shares)

  prove every pilot in 0..shares.size {
    every other: Int {
      owns_day(new_days, new_owners, pilot, other)
        == (owns_day(days, owners, pilot, other) or (pilot == row.pilot and other == row.entry.day))
    }
  }
}

proof fn longer_columns(
  query: Query,
  days: [u16],
  counts: [Counts],
  owners: [u32],
  pilot: Int,
  more_days: [u16],
  more_counts: [Counts],
) {
  require days.size == counts.size, 64 * owners.size <= days.size
  claim in_owned(query, days + more_days, counts + more_counts, owners, pilot)
    == in_owned(query, days, counts, owners, pilot)

  if owners.size > 0 {
    at = owners.size - 1
    longer_columns(query, days, counts, owners[..at], pilot, more_days, more_counts)
  }
}

proof fn adding_a_block(
  query: Query,
  days: [u16],
  counts: [Counts],
  owners: [u32],
  pilot: Int,
  more_days: [u16],
  owner: u32,
) {
  require days.size == counts.size, 64 * owners.size == days.size, more_days.size == 64
  claim in_owned(query, days + more_days, counts + [u8(0); 64], owners + [owner], pilot)
    == in_owned(query, days, counts, owners, pilot)

  longer_columns(query, days, counts, owners, pilot, more_days, [u8(0); 64])
  unfold in_block(query, days + more_days, counts + [u8(0); 64], owners.size)
}

// The index follows a pilot's list of blocks, and the scan follows the owners.
pub proof fn blocks_are_the_owned(
  query: Query,
  days: [u16],
  counts: [Counts],
  owners: [u32],
  pilot: Int,
) {
  require owners.size <= 1 << 32
  claim blocks_of(owners, pilot).sum(at => in_block(query, days, counts, at))
    == in_owned(query, days, counts, owners, pilot)
}

pub proof fn owned_blocks_are_listed(owners: [u32], pilot: Int) {
  require owners.size <= 1 << 32
  claim every at in blocks_of(owners, pilot) { at < owners.size and owners[at] == pilot }
  claim every at, owner in owners {
    if owner == pilot { blocks_of(owners, pilot).has(u32(at)) }
  }

  if owners.size > 0 { owned_blocks_are_listed(owners[..owners.size - 1], pilot) }
}
