import ./currency { Day, Window }
import ./packed_history { PackedHistory }
import ./samples { flight }
import ./scan

fn pack(entries: [Entry]) -> Packer {
  joined = samples.flights_of_ann(entries)
  var packer = Packer.new()
  packer.pack(joined, joined.pilots[0])
  packer
}

fn entries_of(packed: PackedHistory) -> List<Entry> {
  var entries = packed.checks.map(day => Entry { ..flight(day, 0), is_check: true })
  var by_day = List.filled(packed_days, u8(0))
  packed.spread(first_packed_day, edit by_day, counts => counts)
  for day, counts in by_day {
    if counts != 0 { entries.push(unpack(u16(day), counts)) }
  }

  entries
}

test "each flight is in the columns or loose, and never both" (count: u8) {
  pilots = samples.any_pilots(1 + count % 3, 300)
  joined = samples.in_sections(pilots, 1 + count % 4)
  var packer = Packer.new()
  for at, pilot in pilots {
    packer.pack(joined, joined.pilots[at])
    packed = PackedHistory.of(packer.columns()) else panic("its columns fit together")
    entries = entries_of(packed)
    for date in samples.telling_dates([pilot], 5) {
      window = Window.ending(date)
      expect packed.standing(window) == scan.standing(entries, window)
      expect scan.standing(entries + packer.loose, window) == scan.standing(pilot.entries, window)
    }
  }
}

fn days_of(entries: [Entry]) -> List<Day> {
  Set.of(entries.map(entry => entry.day)).keys().sorted()
}

test "just the days that were flown are kept, with landings or without" (count: u8) {
  pilots = samples.any_pilots(1 + count % 3, 300)
  joined = samples.in_sections(pilots, 1 + count % 4)
  var packer = Packer.new()
  for at, pilot in pilots {
    packer.pack(joined, joined.pilots[at])
    packed = PackedHistory.of(packer.columns()) else panic("its columns fit together")
    expect days_of(packed.list_entries() + packer.loose) == days_of(pilot.entries)
  }
}

test "a pilot who never lands is packed like any other" {
  daily = List.filled_by(100, day => flight(i32(day), 0))
  packer = pack(daily)
  packed = PackedHistory.of(packer.columns()) else panic("its columns fit together")
  expect packer.loose.is_empty() and packed.list_entries() == daily
  expect pack(daily[..2]).loose == daily[..2]
}

test "a day holds 15 landings by day and 15 by night, and the next flight is loose" {
  one_more = each(flight(5, 1), flight(5, 1, 1))
  expect pack(List.filled(15, flight(5, 2, 1)) + [one_more]).loose == [one_more]
}

test "flights that are far apart take no words" {
  packer = pack(List.filled_by(20, year => flight(i32(365 * year), 1)))
  expect packer.flown.is_empty() and packer.loose.size == 20
}

test "every day that can be packed is full" {
  days = List.filled_by(packed_days, day => unpack(u16(day), 255))
  packer = pack(days)
  packed = PackedHistory.of(packer.columns()) else panic("its columns fit together")
  expect packer.loose.is_empty() and packed.total() == (30 * packed_days, 15 * packed_days)
}
