// The index of a whole logbook: a History for each pilot.
import ./history { History }
import ./logbook

pub data Pilot { name: Text, history: History }

pub data TooManyLandings { pilot: Text }

pub TooManyLandings is Shown {
  fn text(self) -> Text { "{@pilot} has more than 4,294,967,295 landings" }
}

pub fn index(pilots: [logbook.Pilot]) -> List<Pilot> {
  claim if succeeds {
    result.size == pilots.size and every at, pilot in pilots {
      result[at].name == pilot.name and result[at].history.entries == pilot.entries
    }
  }

  var indexed = List<Pilot>()
  for pilot in pilots {
    history = History.of(pilot.entries) catch _ { fail TooManyLandings { pilot: pilot.name } }
    indexed.push(Pilot { name: pilot.name, history })
  }

  indexed
}
