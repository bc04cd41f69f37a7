// The index of a whole logbook: a History for each pilot.
import time { Date }
import ./currency { Minimums, Window }
import ./history { History, has_too_many_landings }
import ./logbook { Entry }
import ./scan { landings_in, night_landings_in }

pub data Pilot { name: Text, history: History }

pub data TooManyLandings { pilot: Text }

pub TooManyLandings is Shown {
  fn text(self) -> Text { "{@pilot} has more than 4,294,967,295 landings" }
}

pub fn index(pilots: [logbook.Pilot]) -> List<Pilot> {
  claim fails == any pilot in pilots { has_too_many_landings(pilot.entries) }
  claim if succeeds {
    result.size == pilots.size and every at, pilot in pilots {
      result[at].name == pilot.name and result[at].history.entries == pilot.entries
    }
  }

  var indexed = List<Pilot>()
  for pilot in pilots {
    history = History.of(pilot.entries) catch _ { fail TooManyLandings { pilot: pilot.name } }
    indexed.push(Pilot { name: pilot.name, history })
  }

  indexed
}

// Says for each pilot whether they were current.
pub fn current_on(pilots: [Pilot], date: Date, minimums: Minimums) -> List<Bool> {
  claim result.size == pilots.size
  claim every at, pilot in pilots {
    result[at] == logbook_shows_current(pilot.history.entries, Window.ending(date), minimums)
  }

  window = Window.ending(date)
  pilots.map(pilot => pilot.is_current(window, minimums))
}

inline fn Pilot.is_current(self, window: Window, minimums: Minimums) -> Bool {
  claim result == logbook_shows_current(@history.entries, window, minimums)

  currency.is_current(@history.standing(window), window, minimums)
}

// The rule in terms of the entries alone. Any check in the window will do.
spec fn logbook_shows_current(entries: [Entry], window: Window, minimums: Minimums) -> Bool {
  landings_in(entries, window.landings_from, window.last_day) >= minimums.landings
    and night_landings_in(entries, window.landings_from, window.last_day) >= minimums.night_landings
    and any entry in entries { entry.is_check and window.has_check(entry.day) }
}
