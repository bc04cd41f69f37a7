// Adds up a pilot's flights by day, into the columns of a PackedHistory.
part proofs/packing

import masks
import ./flights {
  Counts, Flights, PilotPlaces, Section, block_size, blocks_are_the_owned, entries_at,
  first_packed_day, has_packed_check, in_block, in_counts, in_slots, owned_blocks_are_listed,
  owns_day, unpack,
}
import ./logbook { Entry }
import ./packed_history {
  PackedColumns, check_days, counts_in_group, counts_on, days_in_word, has_flown, rank,
}
import ./tally { Kind, Query, has_check_on, has_flight_on, is_same_logbook, tally }

const packed_days = 1 << 16

// Fewer flights than this, and one more for each word of days, don't pay for the columns.
const min_flights = 8

// Holds the result for one pilot at a time. `loose` has the flights that aren't in the columns.
pub type Packer {
  by_day: Box<[Counts; packed_days]> = Box.of([u8(0); packed_days]),
  is_flown: Box<[Bool; packed_days]> = Box.of([false; packed_days]),
  first_word: u16 = 0,
  flown: List<u8> = [],
  counts: List<Counts> = [],
  checks: List<u8> = [],
  pub readonly loose: List<Entry> = [],
}
  // Nothing of one pilot's is left for the next.
  claim every day in @by_day.value { day == 0 }
  claim every is_flown in @is_flown.value { not is_flown }

pub fn Packer.new() -> Packer { Packer {} }

pub fn Packer.columns(self) -> PackedColumns {
  PackedColumns { first_word: @first_word, flown: @flown, counts: @counts, checks: @checks }
}

data Block { days: [u16], counts: [Counts] }
  where days.size == block_size, counts.size == block_size

// A slot that isn't used looks like a flight with no landings on the first slot's day. A real one
// of those adds nothing to the first slot, so it can be left out too.
inline fn Block.adds_flight(self, slot: Int) -> Bool {
  (slot == 0) | (@counts[slot] != 0) | (@days[slot] != @days[0])
}

pub fn Packer.pack(edit self, flights: Flights, pilot: PilotPlaces) {
  // Each flight is in the columns or loose, exactly once.
  claim is_same_logbook(@columns().entries() + @loose, flights.entries(pilot))
  claim @columns().fit_together()

  @loose.clear()
  var blocks = List<Block>(), checks = List<u16>()
  for done, place in pilot.places {
    invariant are_gathered(
      entries_at(flights.sections, pilot.places[..done]),
      blocks,
      checks,
      @loose,
    )

    invariant are_days_gathered(entries_at(flights.sections, pilot.places[..done]), blocks, @loose)

    spec (earlier_blocks, earlier_checks, earlier_loose) = (blocks, checks, @loose)
    section = flights.sections[place.section]
    share = section.shares[place.share]
    @loose.extend(share.loose)
    checks.extend(share.checks)
    for added, at in share.blocks {
      invariant every query: Query {
        in_blocks(query, blocks)
          == in_blocks(query, earlier_blocks) + share.blocks[..added].sum(
            block => in_block(query, section.days, section.counts, block)
          )
      }

      invariant are_added(blocks, earlier_blocks, section.days, share.blocks[..added])

      blocks.push(Block {
        days: section.days.chunk(at, block_size),
        counts: section.counts.chunk(at, block_size),
      })
    }

    proof gathering_days(
      entries_at(flights.sections, pilot.places[..done]),
      section,
      place.share,
      earlier_blocks,
      earlier_loose,
      blocks,
    )
    proof gathering_a_share(
      entries_at(flights.sections, pilot.places[..done]),
      section,
      place.share,
      earlier_blocks,
      earlier_checks,
      earlier_loose,
      blocks,
    )
  }

  spec (all_checks, gathered_loose) = (checks, @loose)
  checks.sort()
  checks.dedup()
  @checks.clear()
  @checks.put_le16s(checks, day => day)
  prove every at in 0..checks.size { check_days(@checks)[at] == first_packed_day + checks[at] }
  prove every at in 1..checks.size { checks[at - 1] <= checks[at] }
  prove every day: Int {
    has_packed_check(checks, day) == has_packed_check(all_checks, day)
  }

  @pack_landings(blocks)
  proof packing_keeps_the_logbook(
    flights.entries(pilot),
    blocks,
    checks,
    gathered_loose,
    @columns(),
    @loose,
  )
}

fn Packer.pack_landings(edit self, blocks: [Block]) {
  claim @checks == old @checks and landings_fit(@first_word, @flown, @counts)
  claim are_packed(blocks, old @loose, @first_word, @flown, @counts, @loose)
  claim are_marked(blocks, old @loose, @first_word, @flown, @loose)

  @first_word = 0
  @flown.clear()
  @counts.clear()

  (first, last, flight_count) = survey(blocks)
  proof outside_the_blocks(blocks, first, last)
  if blocks.is_empty() { return }
  (first_word, last_word) = (first / days_in_word, last / days_in_word)
  if flight_count < min_flights + Int(last_word - first_word) {
    leave_loose(blocks, edit @loose)
    return
  }

  add_by_day(blocks, edit @by_day.value, edit @loose)
  mark_days(blocks, edit @is_flown.value)
  proof landings_are_on_their_days(blocks)
  (start, end) = (Int(first_word) * days_in_word, (Int(last_word) + 1) * days_in_word)
  @first_word = first_word
  squeeze(@by_day.value[start..end], @is_flown.value[start..end], edit @flown, edit @counts)
  @by_day.value[start..end].fill(0)
  @is_flown.value[start..end].fill(false)
}

inline fn leave_loose(blocks: [Block], edit loose: List<Entry>) {
  claim has_same_checks(loose, old loose)
  claim every day: Int {
    has_flight_on(loose, day) == (has_flight_on(old loose, day) or has_day(blocks, day))
  }

  claim every query: Query {
    query.in_entries(loose) == query.in_entries(old loose) + in_blocks(query, blocks)
  }

  for at, block in blocks {
    invariant has_same_checks(loose, old loose)

    for k, counts in block.counts {
      invariant every day: Int {
        has_flight_on(loose, day)
          == (has_flight_on(old loose, day)
            or has_day(blocks[..at], day)
            or lists_day(block.days[..k], day))
      }

      invariant every query: Query {
        query.in_entries(loose)
          == query.in_entries(old loose)
            + in_blocks(query, blocks[..at])
            + in_slots(query, block.days, block.counts, k)
      }

      if block.adds_flight(k) { loose.push(unpack(block.days[k], counts)) }
    }
  }
}

// Returns the first day, the last day and the number of flights.
simd fn survey(blocks: [Block]) -> (u16, u16, Int) {
  claim are_between(blocks, result.0, result.1)

  var first = [u16.max_value(); 32], last = [u16(0); 32], flight_count = 0
  for at, block in blocks {
    invariant every done in 0..at {
      every k in 0..32 { is_in_lane(blocks[done], k, first[k], last[k]) }
    }

    for k in 0..32 {
      first[k] = min(first[k], min(block.days[k], block.days[k + 32]))
      last[k] = max(last[k], max(block.days[k], block.days[k + 32]))
    }

    flight_count += masks.bitmask_x64(k => block.adds_flight(k)).count_ones()
  }

  (first.min() else 0, last.max() else 0, flight_count)
}

// A flight that would take its day past what Counts can hold is left loose.
fn add_by_day(blocks: [Block], edit by_day: [Counts; packed_days], edit loose: List<Entry>) {
  proved require every day in by_day { day == 0 }
  claim has_same_checks(loose, old loose)
  claim every day: Int {
    every kind: Kind {
      added_up(by_day, loose, day, kind)
        == tally(old loose, day, day, kind) + in_blocks(on(day, kind), blocks)
    }
  }

  claim (old loose).is_prefix_of(loose)
  claim every entry in loose[old loose.size..] { has_day(blocks, entry.day) }
  claim every day in 0..packed_days {
    by_day[day] == 0 or in_blocks(on(first_packed_day + day, :any_time), blocks) > 0
  }

  for at, block in blocks {
    invariant has_same_checks(loose, old loose) and (old loose).is_prefix_of(loose)
    invariant every entry in loose[old loose.size..] { has_day(blocks, entry.day) }
    invariant every day: Int {
      every kind: Kind {
        added_up(by_day, loose, day, kind)
          == tally(old loose, day, day, kind) + in_blocks(on(day, kind), blocks[..at])
      }
    }

    for k in 0..block_size {
      invariant (old loose).is_prefix_of(loose)
      invariant every entry in loose[old loose.size..] { has_day(blocks, entry.day) }
      invariant every day: Int {
        every kind: Kind {
          added_up(by_day, loose, day, kind)
            == tally(old loose, day, day, kind)
              + in_blocks(on(day, kind), blocks[..at])
              + in_slots(on(day, kind), block.days, block.counts, k)
        }
      }

      (day, counts) = (block.days[k], u32(block.counts[k]))
      so_far = u32(by_day[day])
      sum = so_far + counts
      carries = (so_far ^ counts ^ sum) & 0x110
      if carries == 0 {
        proof adding_without_carries(by_day[day], block.counts[k])
        by_day[day] = u8(sum)
      } else {
        loose.push(unpack(day, block.counts[k]))
      }
    }
  }
}

fn mark_days(blocks: [Block], edit is_flown: [Bool; packed_days]) {
  proved require every is_marked in is_flown { not is_marked }
  claim every day in 0..packed_days { is_flown[day] == has_day(blocks, first_packed_day + day) }

  for at, block in blocks {
    for k, flight in block.days {
      invariant every day in 0..packed_days {
        is_flown[day]
          == (has_day(blocks[..at], first_packed_day + day)
            or lists_day(block.days[..k], first_packed_day + day))
      }

      is_flown[flight] = true
    }
  }
}

// Leaves out the days with no flight, and says by a bit for each day which those were.
simd fn squeeze(
  by_day: [Counts],
  is_flown: [Bool],
  edit flown: List<u8>,
  edit counts: List<Counts>,
) {
  proved require by_day.size % 64 == 0 and flown.is_empty() and counts.is_empty()
  proved require is_flown.size == by_day.size
  proved require every offset in 0..by_day.size { is_flown[offset] or by_day[offset] == 0 }
  claim every offset in 0..by_day.size { has_flown(flown, offset) == is_flown[offset] }
  claim 8 * flown.size == by_day.size
  claim counts.size % 64 == 0 and 0 <= counts.size - rank(flown, by_day.size) < 64
  claim every offset in 0..by_day.size { counts_on(flown, counts, offset) == by_day[offset] }

  counts.grow_to(by_day.size, 0)
  var size: Size = 0
  for word in 0..by_day.size / days_in_word {
    invariant flown.size == 8 * word and counts.size == by_day.size
    invariant every offset in 0..64 * word { has_flown(flown, offset) == is_flown[offset] }
    invariant is_squeezed(by_day, is_flown, 64 * word, counts, size)

    spec (start, earlier) = (64 * word, flown)
    days = by_day.chunk(word, days_in_word)
    marks = is_flown.chunk(word, days_in_word)
    var bits = masks.bitmask_x64(k => marks[k])
    flown.put_le64(bits)
    prove every offset in 0..start + 64 { has_flown(flown, offset) == is_flown[offset] } by {
      if offset >= start { packed_history.word_has_days(flown, word, offset - start) }
    }

    spec var from = start
    while bits != 0 {
      invariant start <= from <= start + 64 and counts.size == by_day.size
      invariant every k in 0..64 { has_bit(bits, k) == (start + k >= from and marks[k]) }
      invariant is_squeezed(by_day, is_flown, from, counts, size)

      spec next = start + masks.first_set_bit(bits)
      proof skipping_empty_days(is_flown, from, next)
      counts[size] = days[masks.first_set_bit(bits)]
      bits = masks.clear_first_set_bit(bits)
      size += 1
      spec from = next + 1
    }
  }

  prove every offset in 0..by_day.size + 1 { rank(flown, offset) == days_flown(is_flown, offset) }
  counts.truncate(size.round_up(counts_in_group))
}
