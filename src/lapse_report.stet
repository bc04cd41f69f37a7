// Pilots' lapses, as CSV.
import parallel
import time { Date }
import unicode
import ./currency { Day, Lacking, Minimums }
import ./fleet { Pilot }
import ./lapses { Lapse, Period }
import ./logbook
import ./report { as_cell }

// What each row is about.
pub table Form | header: Str {
  lapses       | "pilot,from,to,days,lacking,days_flown,last_current\n"
  days_flown   | "pilot,date,lacking\n"
}

pub data Request { form: Form, period: Period, minimums: Minimums }

// The names that aren't in the index, as they were typed.
pub data UnknownPilots { names: List<Text> }

pub UnknownPilots is Shown {
  fn text(self) -> Text {
    "the index has no pilot named {@names.map(name => "\"{name}\"").join(" or ")}"
  }
}

// Keeps just the pilots who are named, or all of them if none is.
pub fn keep_named(edit pilots: List<Pilot>, spellings: [Text]) {
  claim every pilot in pilots {
    any had in old pilots { identical(pilot, had) }
  }

  if spellings.is_empty() { return }
  names = Set.of(spellings.filter_map(spelling => name_for(spelling)))
  pilots.retain(pilot => names.has(pilot.name))

  kept = Set.of(pilots.map(pilot => pilot.name))
  unknown = spellings.filter(spelling => not (name_for(spelling) is some(name) and kept.has(name)))
  if not unknown.is_empty() { fail UnknownPilots { names: unknown } }
}

fn name_for(spelling: Str) -> Text? { logbook.parse_name(unicode.trim(spelling)) }

// Only this many pilots' rows are held at a time.
const pilots_in_batch = 32

// Passes on the report in pieces.
pub fn write<E>(pilots: [Pilot], request: Request, add: fn([u8]) fails E) {
  add(request.form.header)
  for batch in pilots.chunks(pilots_in_batch) {
    for text in parallel.map(batch, pilot => rows(pilot, request)) { add(text) }
  }
}

fn rows(pilot: Pilot, request: Request) -> Text {
  found = lapses.find(pilot, request.period, request.minimums)
  match request.form {
    :lapses => lapse_rows(as_cell(pilot.name), found)
    :days_flown => flown_rows(as_cell(pilot.name), found)
  }
}

fn lapse_rows(pilot: Str, found: [Lapse]) -> Text {
  var text = ""
  for lapse in found {
    days = lapse.last - lapse.first + 1
    last_current = lapse.last_current.map(day => date_of(day).text()) else ""
    text.add("{pilot},{date_of(lapse.first)},{date_of(lapse.last)},{days},")
    text.add("{lacking_cell(lapse.lacking)},{lapse.flown.size},{last_current}\n")
  }

  text
}

fn flown_rows(pilot: Str, found: [Lapse]) -> Text {
  var text = ""
  for lapse in found {
    for flown in lapse.flown {
      text.add("{pilot},{date_of(flown.day)},{lacking_cell(flown.lacking)}\n")
    }
  }

  text
}

fn date_of(day: Day) -> Date { Date.from_day_number(day) }

table requirements(landings: Bool, night_landings: Bool, check: Bool) -> Str {
  false | false | false => ""
  false | false | true  => "check"
  false | true  | false => "night_landings"
  false | true  | true  => "night_landings+check"
  true  | false | false => "landings"
  true  | false | true  => "landings+check"
  true  | true  | false => "landings+night_landings"
  true  | true  | true  => "landings+night_landings+check"
}

fn lacking_cell(lacking: Lacking) -> Str {
  requirements(lacking.landings, lacking.night_landings, lacking.check)
}
