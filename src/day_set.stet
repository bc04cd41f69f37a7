// The days on which a pilot flew, stored so as to count quickly how many fall on or before any day.
//
// There's a bit for each day from the first to the last, in blocks of 64. Each block also has the
// number of days before it, so a count takes one load and one popcount. If the days are so far
// apart that there would be more blocks than days, as after a mistyped year, there are no blocks,
// and a count is a binary search. So memory always grows with the flights, and not with the span.
import ./currency { Day }

data Block { flown: u64, days_before: u32 }

pub type DaySet { pub readonly days: List<Day>, first_day: Day, blocks: List<Block> }
  claim is_ascending(@days)
  claim if @blocks.size > 0 {
    @days.size > 0
      and @days[0] == @first_day
      and @days[@days.size - 1] < @first_day + 64 * @blocks.size
  }
  claim every at, block in @blocks { is_block(@days, @first_day + 64 * at, block) }

pub fn DaySet.of(take days: List<Day>) -> DaySet {
  proved require is_ascending(days)
  claim result.days == old days

  if days.is_empty() { return DaySet { days, first_day: 0, blocks: [] } }
  first_day = days[0]
  block_count = (Int(days[days.size - 1]) - first_day) / 64 + 1
  if block_count > days.size { return DaySet { days, first_day, blocks: [] } }

  var blocks = List<Block>(), days_before: Size = 0
  for at in 0..block_count {
    (block, days_through) = make_block(days, first_day + 64 * at, days_before)
    blocks.push(block)
    days_before = days_through
  }

  DaySet { days, first_day, blocks }
}

// Returns the block that begins on the day `start`, and the number of days up to its end.
fn make_block(days: [Day], start: Int, days_before: Size) -> (Block, Size) {
  proved require is_ascending(days) and is_count_through(days, start - 1, days_before)
  claim is_block(days, start, result.0) and is_count_through(days, start + 63, result.1)

  var flown = u64(0), next = days_before
  while next < days.size and days[next] - start < 64 {
    invariant days_before <= next <= days.size

    // The block is already right for the days that have been added to it.
    invariant every bit in 0..64 {
      is_count_through(days[..next], start + bit, days_before + ones_through(flown, bit))
    }

    proof setting_top_bit(flown, days[next] - start)
    flown |= u64(1) << (days[next] - start)
    next += 1
  }

  (Block { flown, days_before: u32(days_before) }, next)
}

// The number of days in the set that are on or before this one.
pub inline fn DaySet.count_through(self, day: Int) -> Size {
  require -1 << 32 <= day <= 1 << 32
  claim never panics
  claim is_count_through(@days, day, result)

  if @blocks.is_empty() { return @days.partition_point(flown => flown <= day) }
  offset = day - @first_day
  if offset < 0 { return 0 }
  block = @blocks.get(offset / 64) else return @days.size
  Int(block.days_before) + ones_through(block.flown, offset % 64)
}

pub inline fn ones_through(word: u64, bit: Int) -> Int {
  require 0 <= bit < 64

  (word <<% (63 - bit)).count_ones()
}

pub spec fn is_ascending(days: [Day]) -> Bool {
  every later in 0..days.size {
    every earlier in 0..later { days[earlier] < days[later] }
  }
}

// Whether exactly the first `count` of these ascending days are on or before `day`.
pub spec fn is_count_through(days: [Day], day: Int, count: Int) -> Bool {
  0 <= count <= days.size
    and (count == 0 or days[count - 1] <= day)
    and (count == days.size or day < days[count])
}

spec fn is_block(days: [Day], start: Int, block: Block) -> Bool {
  every bit in 0..64 {
    is_count_through(days, start + bit, block.days_before + ones_through(block.flown, bit))
  }
}

// Setting a bit above all the others adds one to the counts that reach it.
proof fn setting_top_bit(word: u64, top: Int) {
  require 0 <= top < 64, word >> top == 0
  claim every bit in 0..64 {
    ones_through(word | (u64(1) << top), bit) == ones_through(word, bit) + Int(top <= bit)
  } by bits

  claim every bit in 0..64 {
    if top < bit { (word | (u64(1) << top)) >> bit == 0 }
  } by bits
}
