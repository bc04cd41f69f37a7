// Good logbooks, from their files to the answers. bad_input.tests has those that are refused.
import server/scenarios { CommandResult, run_command, write_file }
import ./samples { header }
import ./scenes {
  exports, lapses_header, refusal, status_header, with_index, with_index_of, with_tool,
}

test "build takes the flights of several logbooks together" with scenarios {
  standings = """
    Ann,yes,5,3,2023-08-03,2024-02-29
    Bob,yes,3,3,2024-02-01,2024-08-31
    Zo\u{eb},yes,3,3,2023-12-20,2024-06-30

    """

  lapsed = """
    Ann,2024-01-01,2024-01-14,14,landings+night_landings,0,
    Ann,2024-03-01,2024-03-31,31,night_landings+check,1,2024-02-29
    Zo\u{eb},2024-01-01,2024-02-09,40,landings+night_landings,0,
    Zo\u{eb},2024-03-19,2024-03-31,13,landings+night_landings,0,2024-03-18

    """

  rosters = """
    2024-01-14
    2024-01-15,Ann
    2024-02-10,Ann,Bob,Zo\u{eb}
    2024-03-01,Bob,Zo\u{eb}
    2024-03-19,Bob

    """

  with_index_of(exports, () => {
    expect run_command("status index 2024-02-29")
      == CommandResult { stdout: status_header + standings }
    expect run_command("lapses index 2024-01-01 2024-03-31")
      == CommandResult { stdout: lapses_header + lapsed }
    expect run_command("current index 2024-01-14 2024-01-15 2024-02-10 2024-03-01 2024-03-19")
      == CommandResult { stdout: rosters }
  })
}

test "spellings that look the same are one pilot" with scenarios {
  rows = """
    Zo\u{eb},2024-01-01,0,2,yes
    Zoe\u{308},2024-01-02,0,1,no
    Zoe,2024-01-02,1,0,no
    Kim\u{a0}Lee,2023-08-31,0,0,yes
    Kim  Lee,2024-01-02,0,1,no
    Kim \u{200b} Lee,2024-01-02,0,1,no
    Kim Lee,2024-01-02,1,1,no
    \u{feff} Ann\u{200b},2024-01-01,0,1,yes
    An\u{ad}n\u{2060},2024-01-03,0,2,no
    ann,2024-01-03,0,3,no
    E\u{301}mile,2024-01-03,0,3,yes

    """

  standings = """
    Ann,yes,3,3,2024-01-01,2024-07-31
    Kim Lee,yes,4,3,2023-08-31,2024-02-29
    Zoe,no,1,0,,
    Zo\u{eb},yes,3,3,2024-01-01,2024-07-31
    ann,no,3,3,,
    \u{c9}mile,yes,3,3,2024-01-03,2024-07-31

    """

  rosters = """
    2024-01-02,Kim Lee,Zo\u{eb}
    2024-01-03,Ann,Kim Lee,Zo\u{eb},\u{c9}mile
    2024-02-29,Ann,Kim Lee,Zo\u{eb},\u{c9}mile
    2024-03-01,Ann,Zo\u{eb},\u{c9}mile

    """

  with_index(header + rows, () => {
    expect run_command("status index 2024-01-03")
      == CommandResult { stdout: status_header + standings }
    expect run_command("current index 2024-01-02 2024-01-03 2024-02-29 2024-03-01")
      == CommandResult { stdout: rosters }
  })
}

test "a no-break space after a name doesn't make a second pilot" with scenarios {
  with_index(header + "Ann,2024-01-01,0,2,yes\nAnn\u{a0},2024-01-02,0,1,no\n", () => {
    expect run_command("current index 2024-02-01").stdout == "2024-02-01,Ann\n"

    write_file("log", header + "\u{a0},2024-01-01,0,3,yes\n")
    expect run_command("build log -o index")
      == refusal(1, "log: line 2: the pilot's name is blank or has a control character")
  })
}

test "a spreadsheet's blank rows are skipped, and still count as lines" with scenarios {
  columns = "{header.trim()},remarks"
  flight = "Ann,2024-01-01,0,2,yes,"
  lines: List<Text> = [
    columns,
    ",,,,,",
    flight,
    `"",""," ","","",""`,
    " , ,\u{a0}",
    flight,
    "  ",
    ",,,,,,,,",
    ",,,,,",
  ]
  with_index(lines.join("\r\n"), () => {
    expect run_command("status index 2024-03-30").stdout
      == status_header + "Ann,yes,4,4,2024-01-01,2024-07-31\n"

    write_file("log", "{columns}\nAnn,2024-01-01,0,3,yes,\n,,,,,\n,,,,,three more at night\n")
    expect run_command("build log -o index")
      == refusal(1, "log: line 4: the pilot's name is blank or has a control character")
  })
}

test "cells of several lines are accepted if they don't join flights" with scenarios {
  wrapped = "\u{feff}\n" + """
    "hours
    (decimal)",remarks,pilot,date,day_landings,night_landings,instrument_check
    1.2,"wet
    gusty",Bob,2024-01-05,0,3,yes
    0.8,"see
    squawk,tyre,left,2024-01-02,closed
    by Ann",Cy,2024-01-06,1,2,yes

    """

  pasted = """
    pilot,date,day_landings,night_landings,instrument_check,remarks
    Di,2024-01-07,0,3,yes,"was
    Di,2024-01-07,0,2,yes
    Di,2024-02-30,0,2,yes,
    corrected"

    """

  standings = """
    Ann,no,2,2,2024-01-01,2024-07-31
    Bob,yes,3,3,2024-01-05,2024-07-31
    Cy,no,3,2,2024-01-06,2024-07-31
    Di,yes,3,3,2024-01-07,2024-07-31

    """

  with_tool(() => {
    write_file("wrapped.csv", wrapped)
    write_file("pasted.csv", pasted)
    write_file("2024.csv", header + "Ann,2024-01-01,0,2,yes\n")
    expect run_command("build wrapped.csv pasted.csv 2024.csv ./2024.csv -o index")
      == CommandResult {}
    expect run_command("status index 2024-01-20")
      == CommandResult { stdout: status_header + standings }
  })
}
