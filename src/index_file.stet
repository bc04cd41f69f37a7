// An index as a file: a signature, the pilots in Stet's binary format, and a CRC-32 of both.
//
// The file has the differences between one flying day and the next, since those nearly always fit
// in a byte each. Reading it adds them up again, so no file can give a History the wrong shape.
import bytes { Bytes }
import crc
import ./currency { Day }
import ./fleet
import ./history { History }
import ./logbook { Entry }

const signature = "currency index\n"
const checksum_size = 4

data SavedIndex { pilots: List<SavedPilot> }
data SavedPilot { name: Text, days: List<SavedDay> }

// A pilot's first gap is from day 0, and is the only one that may be negative.
data SavedDay { gap: i32, landings: u32, night_landings: u32, is_check: Bool }

SavedIndex is Bytes { is_saved = true }

pub type Unreadable = not_an_index | damaged

pub Unreadable is Shown {
  fn text(self) -> Text {
    match self {
      :not_an_index => "this isn't an index. Make one from a logbook with the build command"
      :damaged => "the index is damaged. Build it again from the logbook"
    }
  }
}

pub fn encode(pilots: [fleet.Pilot]) -> List<u8> {
  seal(SavedIndex { pilots: pilots.map(pilot => save_pilot(pilot)) })
}

pub fn decode(file: [u8]) -> List<fleet.Pilot> {
  unseal(file).pilots.map(saved => load_pilot(saved))
}

fn seal(saved: SavedIndex) -> List<u8> {
  var file = copy signature.bytes
  bytes.encode_to(saved, edit file)
  file.put_le32(crc.crc32(0, file))
  file
}

fn unseal(file: [u8]) -> SavedIndex {
  if not file.starts_with(signature) { fail Unreadable.not_an_index }
  end = file.size - checksum_size
  if end < signature.size or file.le32(end) != crc.crc32(0, file[..end]) { fail Unreadable.damaged }
  bytes.try_decode<SavedIndex>(file[signature.size..end]) else fail Unreadable.damaged
}

fn save_pilot(pilot: fleet.Pilot) -> SavedPilot {
  var days = List<SavedDay>(), previous: Day = 0
  for entry in pilot.history.daily_entries() {
    Entry { day, landings, night_landings, is_check } = entry
    days.push(SavedDay { gap: day - previous, landings, night_landings, is_check })
    previous = day
  }

  SavedPilot { name: pilot.name, days }
}

fn load_pilot(saved: SavedPilot) -> fleet.Pilot {
  if not logbook.is_name(saved.name) { fail Unreadable.damaged }

  var entries = List<Entry>(), day: Day = 0
  entries.reserve(saved.days.size)
  for saved_day in saved.days {
    SavedDay { gap, landings, night_landings, is_check } = saved_day
    day = Day.of(Int(day) + gap) else fail Unreadable.damaged
    entries.push(Entry { day, landings, night_landings, is_check })
  }

  history = History.of(entries) catch _ { fail Unreadable.damaged }
  fleet.Pilot { name: saved.name, history }
}
