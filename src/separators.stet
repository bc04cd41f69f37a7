// Finds where the cells end in a piece of CSV, 64 bytes at a time.
import masks

// An offset in a piece fits in a u16, so it can index the piece with no test.
pub const max_piece_size = 1 << 15
pub const padding = 64

// A piece begins here, after an LF, so that its first cell follows a separator as the others do.
pub const start = 64

pub const buffer_size = (1 << 16) + padding
pub type Buffer = [u8; buffer_size]
pub type Offsets = [u16; max_piece_size + 2 * padding]

// `high_bytes` counts those that aren't ASCII.
pub data Found { separators: Size, line_ends: Size, high_bytes: Size, has_quoted_lf: Bool }

// Writes the offset of each comma and LF that isn't in quotes to `offsets`, from index 1 on.
// Returns none if a quote or a CR is where CSV doesn't allow one. The piece is `text[start..end]`,
// which ends with an LF and is followed by a padding of zeros.
pub simd fn find(text: Buffer, end: Size, edit offsets: Offsets) -> Found? {
  require end <= max_piece_size

  var count: Size = 0, line_ends = 0, high_bytes = 0, misplaced = u64(0), quoted_lfs = u64(0)
  var in_quotes = u64(0)  // all ones or all zeros
  var at: Size = start
  while at < end {
    var lfs = masks.bitmask_x64(k => text[at + k] == '\n')
    var found = lfs | masks.bitmask_x64(k => text[at + k] == ',')
    quotes = masks.bitmask_x64(k => text[at + k] == '"')
    crs = masks.bitmask_x64(k => text[at + k] == '\r')
    high_bytes += masks.bitmask_x64(k => text[at + k] >= 0x80).count_ones()

    if (quotes | crs | in_quotes) != 0 {
      // An opening quote counts as inside, and a closing one as outside.
      inside = running_parity(quotes) ^ in_quotes
      in_quotes = u64(0) -% (inside >> 63)
      may_open = ((found | quotes) <<% 1) | u64(comes_before_quote(text[at - 1]))
      may_close = ((found | quotes | crs) >> 1) | (u64(comes_after_quote(text[at + 64])) << 63)
      before_lf = (lfs >> 1) | (u64(text[at + 64] == '\n') << 63)
      misplaced |= (quotes & inside & ~may_open) | (quotes & ~inside & ~may_close)
      misplaced |= crs & ~inside & ~before_lf
      quoted_lfs |= lfs & inside
      found &= ~inside
      lfs &= ~inside
    }

    line_ends += lfs.count_ones()
    write_offsets(found, at, edit offsets[count + 1..count + 65])
    count += found.count_ones()
    at += 64
  }

  if misplaced != 0 { return none }
  Found { separators: count, line_ends, high_bytes, has_quoted_lf: quoted_lfs != 0 }
}

// Returns how many of the lines in `text[from..to]` have just that many commas, quoted or not. Each
// line ends with an LF.
pub simd fn count_lines_with(commas: Size, text: Buffer, from: u16, to: u16) -> Size {
  var lines: Size = 0, in_line = 0
  for at in Int(from)..Int(to) by 64 {
    var lfs = masks.bitmask_x64(k => text[at + k] == '\n') & (~u64(0) >> max(at + 64 - to, 0))
    var rest = masks.bitmask_x64(k => text[at + k] == ',')
    while lfs != 0 {
      later = ~(lfs ^ (lfs - 1))
      lines += Int(in_line + (rest & ~later).count_ones() == commas)
      in_line = 0
      rest &= later
      lfs &= later
    }

    in_line += rest.count_ones()
  }

  lines
}

inline fn comes_before_quote(byte: u8) -> Bool { (byte == ',') | (byte == '\n') | (byte == '"') }
inline fn comes_after_quote(byte: u8) -> Bool { comes_before_quote(byte) | (byte == '\r') }

// Each bit of the result says whether an odd number of bits are set up to that one.
inline fn running_parity(bits: u64) -> u64 {
  var parity = bits
  for step in 0..6 { parity ^= parity <<% (1 << step) }
  parity
}

const usual_separators = 14  // Few blocks have more.

// Writes a few too many, since a loop that stopped at the last one would be mispredicted.
inline fn write_offsets(found: u64, at: Size, edit offsets: [u16]) {
  require offsets.size == 64, at <= max_piece_size

  var rest = found
  for k in 0..usual_separators {
    offsets[k] = u16(at + masks.first_set_bit(rest))
    rest = masks.clear_first_set_bit(rest)
  }

  for k in usual_separators..64 {
    if rest == 0 { break }
    offsets[k] = u16(at + masks.first_set_bit(rest))
    rest = masks.clear_first_set_bit(rest)
  }
}
