import sim
import server/scenarios { CommandResult, read_file_bytes, run_command, write_file }
import ./samples { header }
import ./scenes { kept_out, refusal, status_header, with_tool }

fn copy_warning(later: Str, first: Str) -> Text {
  "currency: warning: {later} has the same bytes as {first}, so their flights count twice\n"
}

test "a copy adds its flights again, with a warning, but a second name doesn't" with scenarios {
  text = header + "Ann,2024-01-01,0,2,yes\n"
  (second, figures, stderr) = each(
    ("'2024 (1).csv'", "yes,4,4", copy_warning("2024 (1).csv", "2024.csv")),
    ("2024.csv", "no,2,2", ""),
    ("./2024.csv", "no,2,2", ""),
  )

  with_tool(() => {
    write_file("2024.csv", text)
    write_file("2024 (1).csv", text)
    expect run_command("build 2024.csv {second} -o index") == CommandResult { stderr }
    expect run_command("status index 2024-01-01").stdout
      == status_header + "Ann,{figures},2024-01-01,2024-07-31\n"
  })
}

// What a build from these names and texts has to warn of. Only their flights have a year in them.
pub fn model_warnings(named: [(Text, Text)]) -> Text {
  var warnings = ""
  for at, (name, text) in named {
    if named[..at].any(earlier => earlier.0 == name) { continue }
    first = named[..at].first_where(earlier => earlier.1 == text) else continue
    if text.contains("2023-") or text.contains("2024-") {
      warnings.add(copy_warning(name, first.0))
    }
  }

  warnings
}

// Some rows that have no flight, and some of one size that differ in one byte, early or late.
fn alike_rows(size: Size) -> List<Text> {
  (flown, other) = ("Ann,2024-01-01,0,0,0\n", "Ann,2024-01-01,0,0,1\n")
  between = "Bob,2024-01-02,0,1,0\n".repeat(size / flown.size)
  [
    "",
    ",,,,\n",
    flown + between + flown,
    flown + between + other,
    other + between + flown,
    // Only the plain parser reads a row this long.
    " ".repeat(40_000) + sim.one_of([flown, "\n"]),
  ]
}

test "build warns of just the copies, and indexes every row all the same" (_run: u8)
    with scenarios {
  choices = alike_rows(sim.one_of([0, 2000, 70_000]))
  bodies = List.filled_by(6, _ => sim.one_of(choices))
  numbers = List.filled_by(1 + Sim.below(8), _ => Sim.below(bodies.size))
  named = numbers.map(number => ("part{number}", header + bodies[number]))
  with_tool(() => {
    for (name, text) in named { write_file(name, text) }
    names = named.map(pair => pair.0).join(" ")
    expect run_command("build {names} -o index") == CommandResult { stderr: model_warnings(named) }

    write_file("log", header + Set.of(numbers).map(number => bodies[number]).join(""))
    expect run_command("build log -o joined") == CommandResult {}
    expect read_file_bytes("index") == read_file_bytes("joined")

    // Only a build that succeeds warns.
    expect run_command("build {names} -o other") == refusal(2, kept_out)
    expect not run_command("time {names} --samples 1").stderr.contains("warning")
  })
}
