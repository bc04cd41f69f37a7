// Helpers for the tests that run the real main on a simulated machine.
import server/scenarios { CommandResult, run_command, write_file }
import ./main
import ./samples { header }

// Out of order, and with two entries that are the same.
pub const sample = header + """
  "Díaz, Eva",2024-02-10,0,3,yes
  Ann,2024-01-15,0,1,no
  Bob,2023-12-02,2,3,no
  Ann,2023-08-03,1,0,yes
  Ann,2024-01-15,0,1,no
  Bob,2023-11-30,0,0,yes
  Ann,2024-01-10,4,1,no
  Cy,2024-02-01,9,0,no
  """

pub const other_sample = header + "Bob,2024-01-01,0,3,yes\n"

// Each has its own order of columns and line endings, and the last line of 2023.csv doesn't end.
pub const exports: List<(Text, Text)> = [
  (
    "2024.csv",
    "\u{feff}Date,Remarks,Night_Landings,Day_Landings,Pilot,Instrument_Check\r\n"
      + "2024-01-15,\"dusk, wet\",1,2,Ann,no\r\n,,,,,\r\n"
      + "2024-02-10,,1,0,Zoe\u{308},no\r\n2024-03-05,,0,0,Ann,no\r\n",
  ),
  ("spare.csv", header),
  (
    "2023.csv",
    header + "Ann,2023-08-03,1,0,yes\nZo\u{eb},2023-12-20,0,1,yes\nAnn,2023-12-31,0,2,no",
  ),
  ("north/2024.csv", header + "Bob,2024-02-01,0,3,yes\nZo\u{eb},2024-02-10,0,1,no\n"),
]

pub const status_header = "pilot,current,landings,night_landings,last_check,check_expiry\n"
pub const lapses_header = "pilot,from,to,days,lacking,days_flown,last_current\n"

pub const kept_out = "--out isn't an index, so it won't be replaced"

// Runs the scene on a machine that has the two samples, as the files log and other.
pub fn with_tool(scene: fn()) {
  scenarios.run(
    main.main,
    autostart: false,
    files: [("log", sample), ("other", other_sample)],
    scene,
  )
}

// Runs the scene once these logbooks, each a name and a text, are built into the file index.
pub fn with_index_of(logbooks: [(Text, Text)], scene: fn()) {
  with_tool(() => {
    for (name, text) in logbooks { write_file(name, text) }
    names = logbooks.map(pair => pair.0).join(" ")
    expect run_command("build {names} -o index") == CommandResult {}
    scene()
  })
}

pub fn with_index(text: Str = sample, scene: fn()) { with_index_of([("log", text)], scene) }

pub fn refusal(exit_code: u8, message: Str) -> CommandResult {
  CommandResult { exit_code, stderr: "currency: {message}\n" }
}
