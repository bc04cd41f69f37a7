// Flights for the tests. The drawn ones favor the values at which the fast code changes its method.
import sim
import time { Date }
import unicode
import ./currency { Day, Minimums, earliest_day, latest_day }
import ./flights { Flights, Section, first_packed_day }
import ./logbook { Entry, PilotEntries }

pub const header = "pilot,date,day_landings,night_landings,instrument_check\n"

pub fn flight(day: Day, landings: u32, night_landings: u32 = 0, is_check: Bool = false) -> Entry {
  Entry { day, landings, night_landings, is_check }
}

// A logbook of one pilot.
pub fn only_ann(entries: [Entry]) -> List<PilotEntries> { [PilotEntries { name: "Ann", entries }] }

pub fn flights_of_ann(entries: [Entry]) -> Flights { Flights.of(only_ann(entries)) }

pub fn any_minimums() -> Minimums {
  Minimums { landings: sim.one_of([0, 3, 20, 70_000]), night_landings: sim.one_of([0, 1, 3, 20]) }
}

// The ends of the calendar, the ends of the days that can be packed, and a leap day.
const centers = [earliest_day, latest_day, first_packed_day, first_packed_day + 65_535, 19_782]

fn day_near(center: Int, reach: Int) -> Day {
  i32((center - reach + Sim.below(2 * reach + 1)).clamp(earliest_day, latest_day))
}

fn any_count() -> u32 {
  u32(if Sim.below(8) == 0 { sim.one_of([7, 8, 15, 16, 255, 70_000]) } else { Sim.below(3) })
}

fn any_entry(center: Int, reach: Int) -> Entry {
  night_landings = any_count()
  Entry {
    day: day_near(if Sim.below(50) == 0 { sim.one_of(centers) } else { center }, reach),
    landings: any_count() + night_landings,
    night_landings,
    is_check: Sim.below(10) == 0,
  }
}

// Returns pilots in order of name, who each have a flight or more.
pub fn any_pilots(count: Size, max_flights: Size) -> List<PilotEntries> {
  center = if Sim.below(2) == 0 { 19_782 } else { sim.one_of(centers) }
  List.filled_by(count, number => {
    reach = sim.one_of([2, 100, 400, 20_000])
    entries = List.filled_by(1 + Sim.below(max_flights), _ => any_entry(center, reach))
    PilotEntries { name: "pilot {number.zero_pad(3)}", entries }
  })
}

// Deals each pilot's entries out among some sections.
pub fn in_sections(pilots: [PilotEntries], count: Size) -> Flights {
  Flights.join(List.filled_by(count, at => {
    var section = Section.new()
    for pilot in reverse pilots {
      size = pilot.entries.size
      entries = pilot.entries[size * at / count..size * (at + 1) / count]
      if entries.is_empty() { continue }
      number = section.add_pilot(pilot.name)
      for entry in entries { section.add(number, entry) }
    }

    section
  }))
}

// Returns the dates on which some flights enter the window and leave it, and those just before.
pub fn telling_dates(pilots: [PilotEntries], flights: Size) -> List<Date> {
  entries = pilots.flat_map(pilot => copy pilot.entries)
  var dates = centers.map(day => Date.from_day_number(day))
  for _ in 0..min(flights, entries.size) {
    flown = Date.from_day_number(entries[Sim.below(entries.size)].day)
    dates.append([-1, 0, 89, 90].filter_map(later => flown.plus_days(later)))
  }

  dates
}

// Unicode's spaces, but for those that end a line of CSV.
const spaces: List<Char> = List
  .filled_by(0x3001, code => u32(code))
  .filter_map(code => Char.of(code))
  .filter(c => c.is_space() and c != '\n' and c != '\r')

// Puts up to two spaces of any kind on each side.
pub fn padded(text: Str) -> Text { "{any_spaces()}{text}{any_spaces()}" }

fn any_spaces() -> Text {
  List.filled_by(Sim.below(3), _ => "{spaces[Sim.below(spaces.size)]}").join("")
}

// Returns another way to type a name that has single spaces and is in NFC.
pub fn respelled(name: Str) -> Text {
  var typed = any_gap(0)
  for c in name.chars {
    if c == ' ' {
      typed.add(any_gap(1))
    } else {
      parts = sim.one_of(["{c}", unicode.nfd("{c}")])
      for part in parts.chars { typed.add("{part}{any_invisible()}") }
    }
  }

  padded(typed + any_gap(0))
}

// Some spaces that a name may have inside it.
fn any_gap(min_spaces: Size) -> Text {
  allowed = spaces.filter(c => not c.is_unsafe_to_print())
  gap = List.filled_by(min_spaces + Sim.below(2), _ => "{sim.one_of(allowed)}{any_invisible()}")
  any_invisible() + gap.join("")
}

fn any_invisible() -> Text {
  if Sim.below(4) > 0 { return "" }
  sim.one_of(["\u{ad}", "\u{200b}", "\u{2060}", "\u{feff}", "\u{200b}\u{200b}"])
}
