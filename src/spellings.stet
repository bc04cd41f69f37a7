// Remembers what cells meant, by their exact bytes. A logbook repeats the same few names, dates and
// counts, so nearly every cell can be looked up, and only the plain parser ever interprets one.
//
// Two spellings may want the same slot, and then the later one has it. That only costs time.
import ./separators { Buffer }

// A cell's first `n` words, with zeros after its end, and its whole size.
data Spelling<n> { words: [u64; n], size: u32, meaning: u32 }

pub type Spellings<n> {
  slots: Box<[u16; 1 << 16]>,  // positions in `known`
  known: List<Spelling<n>>,    // the first matches no cell, and is where an empty slot leads
}

// It holds cells of up to `8 * n` bytes.
pub fn Spellings.new<n>() -> Spellings<n> {
  nothing = Spelling { words: [u64(0); n], size: u32.max_value(), meaning: 0 }
  Spellings { slots: Box.of([u16(0); 1 << 16]), known: [nothing] }
}

// A cell is `text[start..end]`.
pub data Cell { start: u32, end: u16 } where start <= 1 << 16

pub inline fn Spellings.get<n>(self, text: Buffer, cell: Cell) -> u32? {
  wanted = spell<n>(text, cell, 0)
  found = @known[@slots.value[slot_of(wanted)]]
  var difference = u64(found.size ^ wanted.size)
  for k in 0..n { difference |= found.words[k] ^ wanted.words[k] }
  if difference == 0 { found.meaning } else { none }
}

pub fn Spellings.put<n>(edit self, text: Buffer, cell: Cell, meaning: u32) {
  spelling = spell<n>(text, cell, meaning)
  if spelling.size > 8 * n { return }

  edit slot = @slots.value[slot_of(spelling)]
  if slot != 0 {
    @known[slot] = spelling
  } else if u16.of(@known.size) is some(next) {
    slot = next
    @known.push(spelling)
  }
}

const max_size = 32

// For each size of cell, the bits of each word that it fills.
const word_masks: [[u64; 4]; max_size + 1] = make_word_masks()

fn make_word_masks() -> [[u64; 4]; max_size + 1] {
  var masks = [[u64(0); 4]; max_size + 1]
  for size in 0..=max_size {
    for at in 0..size { masks[size][at / 8] |= u64(0xff) << (8 * (at % 8)) }
  }

  masks
}

inline fn spell<n>(text: Buffer, cell: Cell, meaning: u32) -> Spelling<n> {
  size = u32(cell.end) - cell.start
  masks = word_masks[min(size, max_size)]
  var words = [u64(0); n]
  for k in 0..n {
    words[k] = text.load_le64(Int(cell.start) + 8 * k) & masks[k]
  }

  Spelling { words, size, meaning }
}

const multipliers: [u64; 4] = [
  0x9e37_79b9_7f4a_7c15,
  0xc2b2_ae3d_27d4_eb4f,
  0xd6e8_feb8_6659_fd93,
  0xa076_1d64_78bd_642f,
]

inline fn slot_of<n>(spelling: Spelling<n>) -> u16 {
  var hash = u64(0)
  for k in 0..n { hash +%= spelling.words[k] *% multipliers[k] }
  u16(hash >> 48)
}
