// Helpers for the tests that run the real main on a simulated machine.
import server/scenarios { CommandResult, run_command, write_file }
import ./main
import ./samples { header }

// Out of order, and with two entries that are the same.
pub const sample = header + """
  "Díaz, Eva",2024-02-10,0,3,yes
  Ann,2024-01-15,0,1,no
  Bob,2023-12-02,2,3,no
  Ann,2023-08-03,1,0,yes
  Ann,2024-01-15,0,1,no
  Bob,2023-11-30,0,0,yes
  Ann,2024-01-10,4,1,no
  Cy,2024-02-01,9,0,no
  """

pub const other_sample = header + "Bob,2024-01-01,0,3,yes\n"

pub const status_header = "pilot,current,landings,night_landings,last_check,check_expiry\n"
pub const lapses_header = "pilot,from,to,days,lacking,days_flown,last_current\n"

pub const kept_out = "--out isn't an index, so it won't be replaced"

// Runs the scene on a machine that has the two samples, as the files log and other.
pub fn with_tool(scene: fn()) {
  scenarios.run(
    main.main,
    autostart: false,
    files: [("log", sample), ("other", other_sample)],
    scene,
  )
}

// Runs the scene once these logbooks, each a name and a text, are built into the file index.
pub fn with_index_of(logbooks: [(Text, Text)], scene: fn()) {
  with_tool(() => {
    for (name, text) in logbooks { write_file(name, text) }
    names = logbooks.map(pair => pair.0).join(" ")
    expect run_command("build {names} -o index") == CommandResult {}
    scene()
  })
}

pub fn with_index(text: Str = sample, scene: fn()) { with_index_of([("log", text)], scene) }

pub fn refusal(exit_code: u8, message: Str) -> CommandResult {
  CommandResult { exit_code, stderr: "currency: {message}\n" }
}
