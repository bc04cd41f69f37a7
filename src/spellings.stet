// Remembers what cells meant, by their exact bytes. A logbook repeats the same few names, dates and
// counts, so nearly every cell can be looked up, and only the plain parser ever interprets one.
//
// Two spellings may want the same slot, and then the later one has it. That only costs time.
import ./separators { Buffer }

// A cell's bytes, with zeros after its end. Its length counts its separator, so it's never 0.
data Spelling<n> { words: [u64; n], length: u32, meaning: u32 }

// It holds cells of up to `8 * n` bytes.
pub type Spellings<n> {
  slots: Box<[u16; 1 << 16]>,  // positions in `known`
  known: List<Spelling<n>>,    // the first matches no cell, and is where an empty slot leads
}

pub fn Spellings.new<n>() -> Spellings<n> {
  nothing = Spelling { words: [u64(0); n], length: 0, meaning: 0 }
  Spellings { slots: Box.of([u16(0); 1 << 16]), known: [nothing] }
}

// A column of cells, each between two separators. Those of one row are at the same index of the two
// slices, and the next row's are `step` later.
pub data Cells { text: read Buffer, before: [u16], after: [u16], step: u16 }
  where before.size == after.size

// Sets the bits of each cell's meaning in its row's number. `interpret` is asked about new cells.
pub inline fn Spellings.translate<n, E>(
  edit self,
  cells: Cells,
  edit rows: [u32],
  interpret: fn([u8]) -> u32 fails E,
) {
  var row: Size = 0
  loop {
    row = @translate_known(cells, row, edit rows)
    if row == rows.size { return }

    (before, after) = (cells.before[row * cells.step], cells.after[row * cells.step])
    meaning = interpret(cells.text[Int(before) + 1..Int(after)])
    if spell<n>(cells.text, before, after) is some(spelling) {
      @put(Spelling { ..spelling, meaning })
    }

    rows[row] |= meaning
    row += 1
  }
}

// Returns the first row whose cell isn't known. The loop is kept short, so that the processor can
// wait for the lookups of many rows at once.
fn Spellings.translate_known<n>(self, cells: Cells, first: Size, edit rows: [u32]) -> Size {
  require first <= rows.size

  var at = first * cells.step
  for row in first..rows.size {
    wanted = spell<n>(cells.text, cells.before[at], cells.after[at]) else return row
    found = @known[@slots.value[slot_of(wanted)]]
    if found.length != wanted.length { return row }
    for k in 0..n {
      if found.words[k] != wanted.words[k] { return row }
    }

    rows[row] |= found.meaning
    at += cells.step
  }

  rows.size
}

fn Spellings.put<n>(edit self, spelling: Spelling<n>) {
  edit slot = @slots.value[slot_of(spelling)]
  if slot != 0 {
    @known[slot] = spelling
  } else if u16.of(@known.size) is some(next) {
    slot = next
    @known.push(spelling)
  }
}

const max_words = 4

// For each length of cell, the bits of each word that it fills.
const word_masks = make_word_masks()

fn make_word_masks() -> [[u64; max_words]; 8 * max_words + 2] {
  var masks = [[u64(0); max_words]; 8 * max_words + 2]
  for length in 1..masks.size {
    for at in 0..length - 1 { masks[length][at / 8] |= u64(0xff) << (8 * (at % 8)) }
  }

  masks
}

// Returns none if the cell is too long to hold.
inline fn spell<n>(text: Buffer, before: u16, after: u16) -> Spelling<n>? {
  length = Int(after) - before
  if not (1 <= length <= 8 * n + 1) { return none }

  var words = [u64(0); n]
  for k in 0..n {
    words[k] = text.load_le64(Int(before) + 1 + 8 * k) & word_masks[length][k]
  }

  Spelling { words, length: u32(length), meaning: 0 }
}

inline fn slot_of<n>(spelling: Spelling<n>) -> u16 {
  var hash = u64(0)
  for k in 0..n {
    hash = (hash.rotate_left(26) ^ spelling.words[k]) *% 0x9e37_79b9_7f4a_7c15
  }

  u16(hash >> 48)
}
