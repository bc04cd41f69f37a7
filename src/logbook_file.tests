// Compares the quick reader with the plain parser, whose own rules are tested in logbook.tests.
import csv
import sim
import ./currency { Day }
import ./flights { Flights, block_size, unpack }
import ./logbook { Entry }
import ./sample_texts { any_logbook, with_blank_rows }
import ./samples { header }

// Returns entries that add up as the pilot's do.
fn stored_entries(stored: Flights, pilot: flights.PilotPlaces) -> List<Entry> {
  var entries = List<Entry>()
  for place in pilot.places {
    section = stored.sections[place.section]
    share = section.shares[place.share]
    entries.extend(share.loose)
    for day in share.checks { entries.push(Entry { ..unpack(day, 0), is_check: true }) }
    for block in share.blocks {
      for at in Int(block) * block_size..(Int(block) + 1) * block_size {
        entries.push(unpack(section.days[at], section.counts[at]))
      }
    }
  }

  entries
}

// What a logbook says, whichever way its entries are stored.
fn summary(flights: Flights) -> (Int, List<(Text, List<(Day, u32, u32, Bool)>)>) {
  pilots = flights.pilots.map(pilot => {
    entries = stored_entries(flights, pilot).filter(entry => entry.landings > 0 or entry.is_check)
    rows = entries.map(entry => (entry.day, entry.landings, entry.night_landings, entry.is_check))
    (pilot.name, rows.sorted())
  })

  (flights.entry_count(), pilots)
}

fn read_plainly(text: [u8]) -> Flights? {
  Flights.of(logbook.parse(text) catch _ { return none })
}

// The quick reader has to accept a good logbook itself, and not just leave it to the plain one.
pub fn expect_same_as_plain(text: [u8], sections: Size) {
  quickly = read_in_sections(:memory(text), text.size, sections).map(found => Flights.join(found))
  plainly = read_plainly(text)
  expect quickly.map(flights => summary(flights)) == plainly.map(flights => summary(flights))
  expect quickly?.days_flown() == plainly?.days_flown()
}

test "a good logbook is read as the plain parser reads it" (rows: u8) {
  text = any_logbook(rows % 100)
  trace(text.utf8_lossy())
  expect read_plainly(text) is not none
  expect_same_as_plain(text, 1 + rows % 4)
}

test "a logbook of several pieces is read as the plain parser reads it" {
  expect_same_as_plain(any_logbook(3000), each(1, 2))
}

test "a header alone is read as the plain parser reads it, whether or not its line ends" {
  text = header.trim() + each("", ",\"a\nb\"", ",\"a\nb") + each("", "\n", "\r\n", "\r")
  expect_same_as_plain(text, 1)
}

fn read_as_batch(texts: [List<u8>]) -> Flights? {
  var reader = BatchReader.new(Batch { size: texts.sum(text => text.size) })
  for text in texts {
    if not reader.add(:memory(text), text.size) { return none }
  }

  Flights.join([reader.into_section()])
}

test "a batch has the flights of its logbooks, each read by the plain parser" (rows: u8) {
  var texts = List.filled_by(1 + rows % 4, _ => any_logbook(Sim.below(30)))
  texts.insert(Sim.below(texts.size), texts[0])
  plainly = Flights.join(texts.map(text => Section.of(logbook.parse(text.utf8_lossy()))))
  quickly = read_as_batch(texts) else panic("they're good")
  expect summary(quickly) == summary(plainly) and quickly.days_flown() == plainly.days_flown()
}

test "a wrapped heading, or a byte-order mark and a blank line, is read quickly" {
  heading = each("\"hours\n(decimal)\"", "\u{feff}\nhours")
  text = "{heading},{header}1.2,Ann,2024-01-01,1,0,no\n"
  expect read(:memory(text), text.size) is not none
  expect read_as_batch([copy text.bytes, copy text.bytes])?.entry_count() == 2
}

test "nothing in a batch excuses a bad logbook" {
  good = "{header}Ann,2024-01-01,1,0,no\n"
  bad = each(
    "",
    "Ann,2024-01-01,1,0,no\n",
    "{header}Ann,2024-01-01,1,0,\"no",
    "{header}Ann,2024-01-01,1,0,no\r",
    "{header}{good}",
    "pilot,date,instrument_check,night_landings,day_landings\nAnn,2024-01-01,1,0,no\n",
  )

  expect read_plainly(bad) is none
  expect read_as_batch([copy good.bytes, copy bad.bytes, copy good.bytes]) is none
}

test "small logbooks are shared out evenly, and large ones and pipes are left out" {
  var sizes: List<Size?> = List.filled(8, min_section_size / 2)
  sizes.insert(1, none)
  sizes.insert(4, 100 * min_section_size)
  expect plan_batches(sizes, 2).map(batch => batch.members) == [[0, 2, 3, 5, 6], [7, 8, 9]]
  expect plan_batches([100, 0, 100], 4) == [Batch { members: [0, 1, 2], size: 200 }]
  expect plan_batches([100], 4).is_empty()
}

// The quick reader saves checking a piece for UTF-8 by counting the bytes that its names explain.
test "no spelling of a name hides bytes that aren't UTF-8" (_run: u8) {
  name = sim.one_of(["Ann", "Zo\u{eb}", "\u{915}\u{93c}"])
  spellings = [name, samples.respelled(name), "\u{958}"]
  rows = List.filled_by(1 + Sim.below(3), _ => "{sim.one_of(spellings)},2024-01-01,1,0,no,")
  stray = List.filled(each(1..=12), u8(0xff))
  text = concat([header.trim(), ",remarks\n", rows.join("\n"), stray])
  trace(text.utf8_lossy())
  expect read(:memory(text), text.size) is none
}

test "a logbook with a byte changed is read or refused as it is by the plain parser" (rows: u8) {
  var text = any_logbook(1 + rows % 40)
  if each(false, true) {
    text = with_blank_rows(csv.rows(text.utf8_lossy(), ',')).join("\n").into_bytes()
  }

  at = text.size - 1 - Sim.below((text.size - 80).clamp(1, 300))
  byte = sim.one_of([u8(0), 0xff, 0xc3, '"', '\r', '\n', ',', ' ', '\t', '9', '-', 'x'])
  match Sim.below(3) {
    0 => text[at] = byte
    1 => text.insert(at, byte)
    else => text.remove(at)
  }

  trace(text.utf8_lossy())
  expect_same_as_plain(text, 1 + rows % 3)
}

test "a bad row is refused, even if it looks like one that's been read" {
  good = "x,Zoë,2024-01-01,1,0,no\n"
  bad = each(
    concat(["x\n", "Zoë,2024-01-01,1,0,no\n"]),
    concat(["\n", "Zoë,2024-01-01,1,0,no\n"]),
    concat(["x,Zoë,2024-01-01,1,0,no,"]),
    concat(["x,Zoë,2024-01-01,1,0"]),
    concat(["x,Zoë,2024-01-01,\",1\"\n0,no\n"]),
    concat(["x,Zoë,2024-01-01,1,0,no\r"]),
    concat(["x,Zoë,2024-01-01,1,0,\"no"]),
    concat(["x,Zoë\u{0},2024-01-01,1,0,no\n"]),
    concat(["x,,2024-01-01,1,0,no\n"]),
    concat(["x,Zoë,,1,0,no\n"]),
    concat([[u8(0xff)], good]),
    concat([[u8(0xff)], ",,,,,\n"]),
    concat([" \n", "Zoë,2024-01-01,1,0,no\n"]),
    concat(["x,Zoë,2024-01-01\n", ",,\n"]),
  )

  text = concat(["remarks,", header, good, good, bad])
  expect read_plainly(text) is none
  expect_same_as_plain(text, 1)
}

test "a row that's longer than a piece is left to the plain parser" {
  text = "remarks,{header}{"x".repeat(max_piece_size)},Ann,2024-01-01,1,0,no\n"
  expect read(:memory(text), text.size) is none and read_plainly(text) is not none
}

test "a header that's longer than a piece is left to the plain parser, and never cut short" {
  name = "x".repeat(max_piece_size - header.size + each(-4..4))
  text = "{header.trim()},{each("{name}", "\"\n{name}\"")}\nAnn,2024-01-01,1,0,no,\n"
  is_too_long = text.size - "Ann,2024-01-01,1,0,no,\n".size >= max_piece_size
  expect read(:memory(text), text.size).map(found => Flights.join(found).entry_count())
    == if is_too_long { none } else { 1 }
}
