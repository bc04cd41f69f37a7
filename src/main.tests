// The answers of `current`, `status` and `time`, from the real main on a simulated machine.
import server/scenarios { CommandResult, read_file_bytes, run_command, write_file }
import ./logbook
import ./samples { header }
import ./scenes {
  exports, lapses_header, refusal, sample, status_header, with_index, with_index_of, with_tool,
}

test "build writes an index, and leaves the logbook as it was" with scenarios {
  with_tool(() => {
    expect run_command("build log -o index") == CommandResult {}
    index = Index.parse(read_file_bytes("index") else panic("it was built"))
    expect index.pilots().map(pilot => pilot.name) == ["Ann", "Bob", "Cy", "Díaz, Eva"]
    expect read_file_bytes("log") == copy sample.bytes
  })
}

test "a logbook with no flights has no pilots" with scenarios {
  with_index(header, () => {
    expect run_command("current index 2024-01-01").stdout == "2024-01-01\n"
    expect run_command("current index 2024-01-01 2024-01-02").stdout == "2024-01-01\n2024-01-02\n"
    expect run_command("status index 2024-01-01").stdout == status_header
    expect run_command("lapses index 2024-01-01 2024-01-02")
      == CommandResult { stdout: lapses_header }
  })
}

test "an index keeps the names that it was built with" with scenarios {
  entries: List<logbook.Entry> = [
    logbook.Entry { day: 0, landings: 3, night_landings: 3, is_check: true },
  ]
  names: List<Text> = ["Kim  Lee", "Zoe\u{308}", "Zo\u{eb}", "\u{200b}"]
  index = Index.of(Flights.of(names.map(name => logbook.PilotEntries { name, entries })))
  roster = names.join(",")
  with_tool(() => {
    write_file("index", index.bytes())
    expect run_command("current index 1970-01-01").stdout == "1970-01-01,{roster}\n"
    expect run_command("current index 1970-01-01 1970-01-02").stdout
      == "1970-01-01,{roster}\n1970-01-02,{roster}\n"
  })
}

test "current lists the pilots for each date, in the order asked" with scenarios {
  // Bob's landings lapse, and Ann's check expires, as February ends.
  expected = """
    2024-03-01,"Díaz, Eva"
    2024-02-29,Ann,Bob,"Díaz, Eva"
    2024-01-14,Bob
    2024-01-15,Ann,Bob
    2023-12-01

    """

  with_index(() => {
    write_file("dates", "\u{feff}2024-01-14\r\n\r\n 2024-01-15 \n2023-12-01")
    expect run_command("current index 2024-03-01 2024-02-29 --dates dates")
      == CommandResult { stdout: expected }
  })
}

test "a second file of dates doesn't take the place of the first" with scenarios {
  with_index(() => {
    write_file("february", "2024-02-29\n")
    write_file("january", "2024-01-14\n")
    expect run_command("current index --dates february --dates january")
      == CommandResult { stdout: "2024-02-29,Ann,Bob,\"Díaz, Eva\"\n2024-01-14,Bob\n" }
  })
}

// These checks expire in February of 2100, which has no leap day, of 2000, which has, and after
// 9999.
const centuries = header + """
  Ann,2099-08-01,,,TRUE
  Ann,2100-02-01,16,3,
  Bob,1999-08-31,0,0,1
  Bob,1999-12-02,1,2,false
  Cy,9999-07-01,0,0,yes
  Cy,9999-10-03,0,3,0

  """

test "a repeated date is answered again, and a repeated minimum has its last value" with scenarios {
  rosters = """
    2100-02-28,Ann
    2000-02-29,Bob
    2000-03-01
    2100-03-01
    9999-12-31,Cy
    2000-02-29,Bob

    """

  options = "--dates a.txt --dates b.txt --night-landings 9 --night-landings 2"
  with_index(centuries, () => {
    write_file("a.txt", "\u{feff}2000-02-29\r\n\r\n 2000-03-01 \r\n")
    write_file("b.txt", "2100-03-01\n9999-12-31\n2000-02-29")
    expect run_command("current index 2100-02-28 {options}") == CommandResult { stdout: rosters }
  })
}

test "the minimums can be changed without building again" with scenarios {
  with_index(() => {
    expect run_command("current index 2024-02-29 --landings 6").stdout == "2024-02-29,Ann\n"
    expect run_command("current index 2024-01-14 --night-landings 1").stdout
      == "2024-01-14,Ann,Bob\n"
    expect run_command("current index 2024-01-14 2024-01-15 --landings 6 --night-landings 1").stdout
      == "2024-01-14\n2024-01-15,Ann\n"
    expect run_command("current index 2024-02-29 --landings -1").exit_code == 2
  })
}

test "current gives no answer if a date or the index is bad" with scenarios {
  with_index(() => {
    expect run_command("current index") == refusal(2, "give a date, or a file of them with --dates")
    expect run_command("current index 2023-02-29").exit_code == 2

    write_file("dates", "2024-01-01\n\n2024-13-01\n")
    expect run_command("current index --dates dates")
      == refusal(1, "dates: line 3: the date isn't a real one in the form YYYY-MM-DD")

    write_file("dates", "2000-02-29\n\n2100-02-29\n")
    expect run_command("current index 2000-01-01 --dates dates")
      == refusal(1, "dates: line 3: the date isn't a real one in the form YYYY-MM-DD")
    expect run_command("current log 2024-01-01")
      == refusal(1, "log: this isn't an index. Make one from a logbook with the build command")

    index = read_file_bytes("index") else panic("it was built")
    write_file("index", index[..index.size - 1])
    expect run_command("current index 2024-01-01")
      == refusal(1, "index: the index is damaged. Build it again from the logbook")
  })
}

test "damage in an index's last part stops every answer, even about its first" with scenarios {
  rows = List.filled_by(40, n => "pilot {n},2024-01-01,0,3,yes\n")
  question = each(
    "current index 2024-01-01",
    "current index 2024-01-01 2024-01-02",
    "status index 2024-01-01",
    "lapses index 2024-01-01 2024-12-31",
  )
  with_index(header + rows.join(""), () => {
    expect run_command(question).stdout.contains("pilot 39")

    var index = read_file_bytes("index") else panic("it was built")
    index[index.size - 20] ^= 1
    write_file("index", index)
    damaged = refusal(1, "index: the index is damaged. Build it again from the logbook")
    expect run_command(question) == damaged
    expect run_command("lapses index 2024-01-01 2024-12-31 --pilot 'pilot 0'") == damaged
  })
}

test "status shows the figures behind each answer" with scenarios {
  rows = """
    Ann,no,7,3,2023-08-03,2024-02-29
    Bob,no,0,0,2023-11-30,2024-05-31
    Cy,no,9,0,,
    "Díaz, Eva",yes,3,3,2024-02-10,2024-08-31

    """

  with_index(() => {
    expect run_command("status index 2024-03-01") == CommandResult { stdout: status_header + rows }
    expect run_command("status index 2024-03-01 --landings 4").stdout.contains("Eva\",no,3,3")
    expect run_command("status index 2024-01-14 --night-landings 1").stdout.contains("Ann,yes,5,1")
  })
}

test "status gives each check's expiry at the turn of a century" with scenarios {
  rows = """
    Ann,no,0,0,2099-08-01,2100-02-28
    Bob,no,0,0,1999-08-31,2000-02-29
    Cy,yes,3,3,9999-07-01,after 9999

    """

  with_index(centuries, () => {
    expect run_command("status index 9999-12-31") == CommandResult { stdout: status_header + rows }
  })
}

test "a check whose expiry is past the calendar's end still counts" with scenarios {
  with_index(header + "Ann,9999-12-31,0,3,yes\n", () => {
    expect run_command("status index 9999-12-31").stdout
      == status_header + "Ann,yes,3,3,9999-12-31,after 9999\n"
  })
}

test "status doesn't take a logbook for an index" with scenarios {
  with_tool(() => {
    expect run_command("status log 2000-01-01")
      == refusal(1, "log: this isn't an index. Make one from a logbook with the build command")
  })
}

test "time says that there are no flights only if no logbook has any" with scenarios {
  with_index_of(exports, () => {
    write_file("unused.csv", "date,pilot,day_landings,night_landings,instrument_check\n,,,,\n")
    expect run_command("time spare.csv unused.csv")
      == refusal(1, "the logbooks together: there are no flights to time")

    timed = run_command("time spare.csv 2023.csv north/2024.csv unused.csv --samples 1000")
    expect timed.exit_code == 0 and timed.stdout.starts_with("Logbook: 5 entries, 3 pilots\n")

    // There are 90 from 3 August, and 53 from 20 December through 10 February.
    expect timed.stdout.contains("agree on 143 dates")
  })
}

// Time is simulated here, so test/run.sh tries the timing itself.
test "time needs some flights and some dates" with scenarios {
  with_tool(() => {
    write_file("empty", header + each("", ",,,,\n,,,,\n"))
    expect run_command("time empty") == refusal(1, "empty: there are no flights to time")
    expect run_command("time log --samples 0").exit_code == 2
  })
}
