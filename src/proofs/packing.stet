// What each stage of packing has kept, and why together they keep every flight exactly once.
part of packing

spec fn on(day: Int, kind: Kind) -> Query { Query { first: day, last: day, kind } }

spec fn in_blocks(query: Query, blocks: [Block]) -> Int {
  blocks.sum(block => in_slots(query, block.days, block.counts, 64))
}

spec fn lists_day(days: [u16], day: Int) -> Bool {
  any packed in days { first_packed_day + packed == day }
}

spec fn has_day(blocks: [Block], day: Int) -> Bool {
  any block in blocks { lists_day(block.days, day) }
}

// Whether `blocks` is the earlier ones and then those of a section that have these numbers.
spec fn are_added(blocks: [Block], earlier: [Block], days: [u16], numbers: [u32]) -> Bool {
  blocks.size == earlier.size + numbers.size
    and (every at, block in earlier { blocks[at].days == block.days })
    and every at, number in numbers {
      64 * number + 64 <= days.size
        and blocks[earlier.size + at].days == days[64 * number..64 * number + 64]
    }
}

spec fn has_same_checks(a: [Entry], b: [Entry]) -> Bool {
  every day: Int { has_check_on(a, day) == has_check_on(b, day) }
}

// Whether the blocks, the checks and the loose flights together are these entries.
spec fn are_gathered(entries: [Entry], blocks: [Block], checks: [u16], loose: [Entry]) -> Bool {
  (every query: Query {
    query.in_entries(entries) == query.in_entries(loose) + in_blocks(query, blocks)
  })
    and every day: Int {
      has_check_on(entries, day) == (has_check_on(loose, day) or has_packed_check(checks, day))
    }
}

spec fn are_days_gathered(entries: [Entry], blocks: [Block], loose: [Entry]) -> Bool {
  every day: Int {
    has_flight_on(entries, day) == (has_flight_on(loose, day) or has_day(blocks, day))
  }
}

proof fn gathering_days(
  entries: [Entry],
  section: Section,
  pilot: Int,
  blocks: [Block],
  loose: [Entry],
  all_blocks: [Block],
) {
  require 0 <= pilot < section.shares.size, are_days_gathered(entries, blocks, loose)

  spec share = section.shares[pilot]

  require are_added(all_blocks, blocks, section.days, share.blocks)

  claim are_days_gathered(entries + section.entries(pilot), all_blocks, loose + share.loose)

  owned_blocks_are_listed(section.owners, pilot)
  prove every day: Int {
    has_day(all_blocks, day)
      == (has_day(blocks, day) or owns_day(section.days, section.owners, pilot, day))
  }
}

proof fn gathering_a_share(
  entries: [Entry],
  section: Section,
  pilot: Int,
  blocks: [Block],
  checks: [u16],
  loose: [Entry],
  all_blocks: [Block],
) {
  require 0 <= pilot < section.shares.size, are_gathered(entries, blocks, checks, loose)

  spec share = section.shares[pilot]

  require every query: Query {
    in_blocks(query, all_blocks)
      == in_blocks(query, blocks)
        + share.blocks.sum(block => in_block(query, section.days, section.counts, block))
  }

  claim are_gathered(
    entries + section.entries(pilot),
    all_blocks,
    checks + share.checks,
    loose + share.loose,
  )

  prove every query: Query {
    query.in_entries(entries + section.entries(pilot))
      == query.in_entries(loose + share.loose) + in_blocks(query, all_blocks)
  } by {
    blocks_are_the_owned(query, section.days, section.counts, section.owners, pilot)
  }
}

spec fn landings_fit(first_word: u16, flown: [u8], counts: [Counts]) -> Bool {
  flown.size % 8 == 0
    and first_word + max(flown.size / 8, 1) <= 1024
    and counts.size % 64 == 0
    and 0 <= counts.size - rank(flown, 8 * flown.size) < 64
}

// Whether the blocks' landings have all gone into the columns, or been added to the loose flights.
spec fn are_packed(
  blocks: [Block],
  was_loose: [Entry],
  first_word: u16,
  flown: [u8],
  counts: [Counts],
  loose: [Entry],
) -> Bool {
  has_same_checks(loose, was_loose) and every day: Int {
    every kind: Kind {
      in_counts(counts_on(flown, counts, day - (first_packed_day + 64 * first_word)), kind)
          + tally(loose, day, day, kind)
        == tally(was_loose, day, day, kind) + in_blocks(on(day, kind), blocks)
    }
  }
}

// Whether the columns and the loose flights have the blocks' days, and have gained no others.
spec fn are_marked(
  blocks: [Block],
  was_loose: [Entry],
  first_word: u16,
  flown: [u8],
  loose: [Entry],
) -> Bool {
  every day: Int {
    (has_flown(flown, day - (first_packed_day + 64 * first_word)) or has_flight_on(loose, day))
      == (has_flight_on(was_loose, day) or has_day(blocks, day))
  }
}

proof fn packing_keeps_the_logbook(
  entries: [Entry],
  blocks: [Block],
  checks: [u16],
  was_loose: [Entry],
  columns: PackedColumns,
  loose: [Entry],
) {
  spec days = check_days(columns.checks)

  require are_gathered(entries, blocks, checks, was_loose)
  require landings_fit(columns.first_word, columns.flown, columns.counts)
  require are_packed(blocks, was_loose, columns.first_word, columns.flown, columns.counts, loose)
  require are_days_gathered(entries, blocks, was_loose)
  require are_marked(blocks, was_loose, columns.first_word, columns.flown, loose)
  require days.size == checks.size,
    every at in 0..checks.size { days[at] == first_packed_day + checks[at] }

  claim is_same_logbook(columns.entries() + loose, entries)

  packed_history.entries_by_day(
    first_packed_day + 64 * columns.first_word,
    columns.flown,
    columns.counts,
    days,
  )

  prove every day: Int {
    has_check_on(columns.entries(), day) == has_packed_check(checks, day)
  }

  packed_history.days_with_entries(
    first_packed_day + 64 * columns.first_word,
    columns.flown,
    columns.counts,
    days,
  )
}

spec fn are_between(blocks: [Block], first: Int, last: Int) -> Bool {
  every block in blocks {
    every k in 0..64 { first <= block.days[k] <= last }
  }
}

spec fn is_in_lane(block: Block, lane: Int, first: Int, last: Int) -> Bool {
  require 0 <= lane < 32

  first <= block.days[lane] <= last and first <= block.days[lane + 32] <= last
}

proof fn outside_the_blocks(blocks: [Block], first: Int, last: Int) {
  require are_between(blocks, first, last)
  claim every day in 0..packed_days {
    if not (first <= day <= last) {
      in_blocks(on(first_packed_day + day, :any_time), blocks) == 0
    }
  }
}

proof fn landings_are_on_their_days(blocks: [Block]) {
  claim every day in 0..packed_days {
    has_day(blocks, first_packed_day + day)
      or in_blocks(on(first_packed_day + day, :any_time), blocks) == 0
  }
}

spec fn counts_at(by_day: [Counts], day: Int) -> Counts {
  if 0 <= day - first_packed_day < by_day.size { by_day[day - first_packed_day] } else { 0 }
}

spec fn added_up(by_day: [Counts], loose: [Entry], day: Int, kind: Kind) -> Int {
  in_counts(counts_at(by_day, day), kind) + tally(loose, day, day, kind)
}

proof fn adding_without_carries(a: Counts, b: Counts) {
  require (u32(a) ^ u32(b) ^ u32(a + b)) & 0x110 == 0
  claim Int(a) % 16 + Int(b) % 16 < 16 and a + b < 256 by bits
}

// The number of days with a flight before this one.
spec fn days_flown(is_flown: [Bool], offset: Int) -> Int {
  claim 0 <= result <= max(offset, 0)

  if offset <= 0 or offset > is_flown.size { return 0 }
  days_flown(is_flown, offset - 1) + Int(is_flown[offset - 1])
}

// Whether the first `size` counts are those of the days with a flight before `end`.
spec fn is_squeezed(
  by_day: [Counts],
  is_flown: [Bool],
  end: Int,
  counts: [Counts],
  size: Int,
) -> Bool {
  end <= min(by_day.size, is_flown.size)
    and size == days_flown(is_flown, end)
    and every offset in 0..end {
      not is_flown[offset]
        or (days_flown(is_flown, offset) < size
          and counts.get(days_flown(is_flown, offset)) == by_day[offset])
    }
}

proof fn skipping_empty_days(is_flown: [Bool], from: Int, to: Int) {
  require 0 <= from <= to <= is_flown.size, every offset in from..to { not is_flown[offset] }
  claim days_flown(is_flown, to) == days_flown(is_flown, from)
}
