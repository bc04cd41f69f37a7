// Adds up a pilot's flights by day, into the columns of a PackedHistory.
import masks
import ./flights { Counts, Flights, Pilot, block_size }
import ./logbook { Entry }
import ./packed_history { Columns, counts_in_group, days_in_word }

const packed_days = 1 << 16

// Fewer flights than this, and one more for each word of days, don't pay for the columns.
const min_flights = 8

// Holds the result for one pilot at a time. `loose` has the flights that aren't in the columns.
pub type Packer {
  by_day: Box<[Counts; packed_days]> = Box.of([u8(0); packed_days]),  // all 0 between pilots
  first_word: u16 = 0,
  landed: List<u8> = [],
  counts: List<Counts> = [],
  checks: List<u8> = [],
  pub readonly loose: List<Entry> = [],
}

pub fn Packer.new() -> Packer { Packer {} }

pub fn Packer.columns(self) -> Columns {
  Columns { first_word: @first_word, landed: @landed, counts: @counts, checks: @checks }
}

data Block { days: [u16], counts: [Counts] }
  where days.size == block_size, counts.size == block_size

pub fn Packer.pack(edit self, logbook: Flights, pilot: Pilot) {
  @loose.clear()
  var blocks = List<Block>(), checks = List<u16>()
  for place in pilot.places {
    section = logbook.sections[place.section]
    share = section.shares[place.share]
    @loose.extend(share.loose)
    checks.extend(share.checks)
    for at in share.blocks {
      blocks.push(Block {
        days: section.days.chunk(at, block_size),
        counts: section.counts.chunk(at, block_size),
      })
    }
  }

  checks.sort()
  checks.dedup()
  @checks.clear()
  @checks.put_le16s(checks, day => day)
  @pack_landings(blocks)
}

fn Packer.pack_landings(edit self, blocks: [Block]) {
  @first_word = 0
  @landed.clear()
  @counts.clear()

  (first, last, flight_count) = survey(blocks)
  if flight_count == 0 { return }
  (first_word, last_word) = (first / days_in_word, last / days_in_word)
  if flight_count < min_flights + Int(last_word - first_word) {
    for block in blocks {
      for k, counts in block.counts {
        if counts != 0 { @loose.push(flights.unpack(block.days[k], counts)) }
      }
    }

    return
  }

  add_by_day(blocks, edit @by_day.value, edit @loose)
  edit days = @by_day.value[Int(first_word) * days_in_word..(Int(last_word) + 1) * days_in_word]
  @first_word = first_word
  squeeze(days, edit @landed, edit @counts)
  days.fill(0)
}

// Returns the first day, the last day and the number of flights with a landing.
simd fn survey(blocks: [Block]) -> (u16, u16, Int) {
  var first = [u16.max_value(); 32], last = [u16(0); 32], flight_count = 0
  for block in blocks {
    for k in 0..32 {
      first[k] = min(first[k], min(block.days[k], block.days[k + 32]))
      last[k] = max(last[k], max(block.days[k], block.days[k + 32]))
    }

    flight_count += masks.bitmask_x64(k => block.counts[k] != 0).count_ones()
  }

  (first.min() else 0, last.max() else 0, flight_count)
}

// A flight that would take its day past what Counts can hold is left loose.
fn add_by_day(blocks: [Block], edit by_day: [Counts; packed_days], edit loose: List<Entry>) {
  for block in blocks {
    for k in 0..block_size {
      (day, counts) = (block.days[k], u32(block.counts[k]))
      so_far = u32(by_day[day])
      sum = so_far + counts
      carries = (so_far ^ counts ^ sum) & 0x110
      if carries == 0 {
        by_day[day] = u8(sum)
      } else {
        loose.push(flights.unpack(day, block.counts[k]))
      }
    }
  }
}

// Leaves out the days with no landings, and says by a bit for each day which those were.
simd fn squeeze(by_day: [Counts], edit landed: List<u8>, edit counts: List<Counts>) {
  counts.grow_to(by_day.size, 0)
  var size: Size = 0
  for word in 0..by_day.size / days_in_word {
    days = by_day.chunk(word, days_in_word)
    var bits = masks.bitmask_x64(k => days[k] != 0)
    landed.put_le64(bits)
    while bits != 0 {
      counts[size] = days[masks.first_set_bit(bits)]
      bits = masks.clear_first_set_bit(bits)
      size += 1
    }
  }

  counts.truncate(size.round_up(counts_in_group))
}
