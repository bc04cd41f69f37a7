// These tests run the real main on a simulated machine.
import server/scenarios {
  CommandResult, check_all_or_nothing, check_concurrent, read_file_bytes, run_command, write_file,
}

const header = "pilot,date,day_landings,night_landings,instrument_check\n"

// Out of order, and with two entries that are the same.
const sample = header + """
  "Díaz, Eva",2024-02-10,0,3,yes
  Ann,2024-01-15,0,1,no
  Bob,2023-12-02,2,3,no
  Ann,2023-08-03,1,0,yes
  Ann,2024-01-15,0,1,no
  Bob,2023-11-30,0,0,yes
  Ann,2024-01-10,4,1,no
  Cy,2024-02-01,9,0,no
  """

const other_sample = header + "Bob,2024-01-01,0,3,yes\n"

fn with_tool(scene: fn()) {
  scenarios.run(main, autostart: false, files: [("log", sample), ("other", other_sample)], scene)
}

fn refusal(exit_code: u8, message: Str) -> CommandResult {
  CommandResult { exit_code, stderr: "currency: {message}\n" }
}

test "build writes an index, and leaves the logbook as it was" with scenarios {
  with_tool(() => {
    expect run_command("build log -o index") == CommandResult {}
    pilots = index_file.decode(read_file_bytes("index") else panic("it was built"))
    expect pilots.map(pilot => pilot.name) == ["Ann", "Bob", "Cy", "Díaz, Eva"]

    expect run_command("build log -o ./log") == refusal(2, "--out is the logbook itself")
    expect read_file_bytes("log") == copy sample.bytes
  })
}

test "a logbook that can't be read gives no index" with scenarios {
  with_tool(() => {
    expect run_command("build x -o index") == refusal(2, "\"x\": no such file or folder")

    write_file("bad", header + "Ann,2023-02-29,1,0,no\n")
    expect run_command("build bad -o index")
      == refusal(1, "bad: line 2: the date isn't a real one in the form YYYY-MM-DD")

    write_file("bad", header + "Ann,2023-02-28,4294967295,0,no\n".repeat(2))
    expect run_command("build bad -o index")
      == refusal(1, "bad: Ann has more than 4,294,967,295 landings")

    write_file("bad", [u8(0xff)])
    expect run_command("build bad -o index") == refusal(1, "bad: this isn't UTF-8 text")
    expect read_file_bytes("index") is none

    expect run_command("build log -o x/index").exit_code == 3
  })
}

test "whatever fails, the index is the old one or the new one" with scenarios {
  with_tool(() => {
    expect run_command("build other -o index") == CommandResult {}
    check_all_or_nothing("build log -o index")
  })
}

test "two builds at once act as if one ran after the other" with scenarios {
  with_tool(() => check_concurrent("build log -o index", "build other -o index"))
}
