import server/scenarios { CommandResult, read_file_bytes, run_command, write_file }
import ./index_file { Index }
import ./samples { header }
import ./scenes { lapses_header, refusal, with_index }

const audited = header + """
  Bob,2019-06-15,0,3,yes
  Ann,2023-08-03,1,0,yes
  Ann,2023-11-01,0,3,no
  Ann,2024-01-30,0,3,no
  "Lee, Kim",2024-02-10,0,0,no
  "Lee, Kim",2024-02-12,0,3,yes
  Ann,2024-03-05,0,0,no
  Ann,2024-03-10,1,0,no
  Ann,2024-03-10,1,0,no
  "Lee, Kim",2024-05-01,3,0,no
  Ann,2024-05-02,0,0,yes
  Ann,2024-05-20,0,3,no
  "Lee, Kim",2024-06-30,1,2,no
  Zo\u{eb},2024-07-01,0,3,yes
  """

test "lapses has a row for each run of days on which a pilot wasn't current" with scenarios {
  rows = """
    Ann,2024-03-01,2024-05-19,80,landings+night_landings+check,3,2024-02-29
    Bob,2024-01-01,2024-06-30,182,landings+night_landings+check,0,2019-09-12
    "Lee, Kim",2024-02-10,2024-02-11,2,landings+night_landings+check,1,
    "Lee, Kim",2024-05-12,2024-06-30,50,night_landings,1,2024-05-11

    """

  with_index(audited, () => {
    expect run_command("lapses index 2024-01-01 2024-06-30")
      == CommandResult { stdout: lapses_header + rows }
    expect run_command("lapses index 2019-01-01 2019-09-12")
      == CommandResult { stdout: lapses_header }
  })
}

test "lapses follow the minimums, and a waived one is never lacking" with scenarios {
  rows = """
    Ann,2024-03-06,2024-05-01,57,check,1,2024-02-29
    Ann,2024-08-18,2024-08-31,14,landings,0,2024-08-17
    Bob,2024-03-06,2024-08-31,179,landings+check,0,2019-09-12

    """

  with_index(audited, () => {
    expect run_command("lapses index 2024-03-06 2024-08-31 --landings 2 --night-landings 0")
      == CommandResult { stdout: lapses_header + rows }
  })
}

const flown_header = "pilot,date,lacking\n"

test "--flown has a row for each day flown in a lapse, with what that day lacked" with scenarios {
  rows = """
    Ann,2024-03-05,check
    Ann,2024-03-10,check
    Ann,2024-05-02,landings+night_landings
    "Lee, Kim",2024-02-10,landings+night_landings+check
    "Lee, Kim",2024-06-30,night_landings

    """

  with_index(audited, () => {
    expect run_command("lapses index 2024-01-01 2024-06-30 --flown")
      == CommandResult { stdout: flown_header + rows }
    expect run_command("lapses index 2024-05-03 2024-06-29 --flown")
      == CommandResult { stdout: flown_header }
  })
}

test "--pilot keeps each pilot once and in order, however they're named" with scenarios {
  rows = """
    "Lee, Kim",2024-02-10,2024-02-11,2,landings+night_landings+check,1,
    "Lee, Kim",2024-05-12,9999-12-31,2913042,landings+night_landings+check,1,2024-05-11
    Zo\u{eb},2024-09-29,9999-12-31,2912902,landings+night_landings+check,0,2024-09-28

    """

  pilots = "--pilot 'Zoe\u{308}' --pilot ' Lee,  Kim' --pilot 'Zo\u{eb}'"
  with_index(audited, () => {
    expect run_command("lapses index 0000-01-01 9999-12-31 {pilots}")
      == CommandResult { stdout: lapses_header + rows }
    expect run_command("lapses index 2024-02-29 2024-02-29 --pilot Ann --pilot 'Zo\u{eb}'")
      == CommandResult { stdout: lapses_header }
    expect run_command("lapses index 2024-03-05 2024-03-05 --flown --pilot '\tAn\u{ad}n\u{a0}'")
      == CommandResult { stdout: flown_header + "Ann,2024-03-05,check\n" }
  })
}

test "a name that isn't in the index doesn't look like a clean record" with scenarios {
  name = each("Bobby", "ann", "Zoe", "Lee", "", " ")
  with_index(audited, () => {
    expect run_command("lapses index 2024-01-01 2024-06-30 --pilot Ann --pilot '{name}'")
      == refusal(2, "the index has no pilot named \"{name}\"")
    expect run_command("lapses index 2024-01-01 2024-06-30 --flown --pilot Al --pilot '{name}'")
      == refusal(2, "the index has no pilot named \"Al\" or \"{name}\"")
  })
}

test "a period can't end before it begins" with scenarios {
  with_index(audited, () => {
    expect run_command("lapses index 2024-03-01 2024-02-29") == refusal(2, "FROM is after TO")
  })
}

test "only lapses refuses an earlier version's index, until it's built again" with scenarios {
  questions = ["current index 2024-03-01 2024-02-29", "status index 2024-03-01"]
  with_index(audited, () => {
    answers = questions.map(question => run_command(question))
    index = Index.parse(read_file_bytes("index") else panic("it was built"))
    write_file("index", Index { ..index, is_outdated: true }.bytes())
    expect questions.map(question => run_command(question)) == answers
    expect run_command("lapses index 2024-01-01 2024-06-30")
      == refusal(1, "index: an earlier version's index may hide days flown, so build it again")

    expect run_command("build log -o index") == CommandResult {}
    expect run_command("lapses index 2024-01-01 2024-06-30").exit_code == 0
  })
}
