// The answers, as CSV.
import csv
import time { Date }
import ./currency { Day, Minimums, Standing, Window }
import ./fleet { Pilot, logbook_shows_current, stand_for }
import ./logbook
import ./scan { is_last_check, is_standing, landings_in, night_landings_in }
import ./tally { Logged }

pub type Form =
  | roster  // the name of each pilot who was current, after a comma
  | status  // a row for each pilot, with the figures that decide whether they were current

pub data Question { form: Form, date: Date, minimums: Minimums }

pub const status_header = "pilot,current,landings,night_landings,last_check,check_expiry\n"

pub fn Question.answer(self, pilots: [Pilot]) -> Text {
  claim every logged: List<Logged> {
    if stand_for(pilots, logged) { result == @right_answer(logged) }
  }

  window = Window.ending(@date)
  var text = ""
  for at, standing in fleet.standings(pilots, window) {
    invariant every logged: List<Logged> {
      if stand_for(pilots, logged) { text == @right_answer(logged[..at]) }
    }

    name = pilots[at].name
    is_current = currency.is_current(standing, window, @minimums)
    prove every logged: Logged {
      if pilots[at].stands_for(logged) {
        name == logged.name
          and standing == standing_of(logged, window)
          and is_current == logbook_shows_current(logged.entries, window, @minimums)
      }
    } by {
      standing_is_the_logbooks(pilots[at], logged, window, standing, @minimums)
    }

    match @form {
      :roster => if is_current { text.add(roster_cell(name)) }
      :status => text.add(status_row(name, is_current, standing))
    }
  }

  text
}

pub fn roster_cell(name: Str) -> Text { ",{as_cell(name)}" }

fn status_row(name: Str, is_current: Bool, standing: Standing) -> Text {
  verdict = if is_current { "yes" } else { "no" }
  checks = check_cells(standing.last_check)
  "{as_cell(name)},{verdict},{standing.landings},{standing.night_landings},{checks}\n"
}

fn check_cells(last_check: Day?) -> Text {
  check = Date.from_day_number(last_check else return ",")
  expiry = currency.check_expiry(check) else return "{check},after 9999"
  "{check},{expiry}"
}

pub fn as_cell(name: Str) -> Text {
  var writer = csv.Writer.for_programs(',', line_ending: :lf)
  writer.write_cell(name)
  writer.take_text().trim_suffix("\n")
}

// The answer in terms of the logbook's entries alone. How a cell or a row is spelled is only
// tested.
pub spec fn Question.right_answer(self, logged: [Logged]) -> [u8] {
  logged.flat_map(pilot => @right_answer_for(pilot))
}

pub spec fn Question.right_answer_for(self, pilot: Logged) -> [u8] {
  if pilot.name.size > Size.max_items() { return "" }  // No Text is that long.
  window = Window.ending(@date)
  is_current = logbook_shows_current(pilot.entries, window, @minimums)
  match @form {
    :roster => if is_current { spelled_cell(pilot.name) else "" } else { "" }
    :status => spelled_row(pilot.name, is_current, standing_of(pilot, window)) else ""
  }
}

// To a proof these are none if memory runs out, which lets a spec function call them.
pub fn spelled_cell(name: Str) -> Text? { roster_cell(name) }

fn spelled_row(name: Str, is_current: Bool, standing: Standing) -> Text? {
  status_row(name, is_current, standing)
}

spec fn standing_of(pilot: Logged, window: Window) -> Standing {
  opaque

  (first, last) = (window.landings_from, window.last_day)
  Standing {
    landings: landings_in(pilot.entries, first, last).clamp(0, Int.max_value()),
    night_landings: night_landings_in(pilot.entries, first, last).clamp(0, Int.max_value()),
    last_check: latest_check(pilot.entries, last),
  }
}

spec fn latest_check(entries: [logbook.Entry], last: Int) -> Day? {
  claim is_last_check(entries, last, result)

  entry = entries.last() else return none
  earlier = latest_check(entries[..entries.size - 1], last)
  if entry.is_check and entry.day <= last {
    max(entry.day, earlier else entry.day)
  } else {
    earlier
  }
}

proof fn standing_is_the_logbooks(
  pilot: Pilot,
  logged: Logged,
  window: Window,
  found: Standing,
  minimums: Minimums,
) {
  require pilot.stands_for(logged), is_standing(pilot.entries(), window, found)
  claim pilot.name == logged.name and found == standing_of(logged, window)
  claim currency.is_current(found, window, minimums)
    == logbook_shows_current(logged.entries, window, minimums)

  tally.same_logbooks_have_the_same_standing(pilot.entries(), logged.entries, window, found)
}
