// What the commands say of a logbook or a file of dates that they refuse.
import sim
import server/scenarios { CommandResult, read_file_bytes, run_command, write_file }
import ./samples { header }
import ./scenes { exports, refusal, with_index, with_index_of, with_tool }

test "a logbook that can't be read gives no index" with scenarios {
  with_tool(() => {
    expect run_command("build x -o index") == refusal(2, "\"x\": no such file or folder")

    write_file("bad", header + "Ann,2023-02-29,1,0,no\n")
    expect run_command("build bad -o index")
      == refusal(1, "bad: line 2: the date isn't a real one in the form YYYY-MM-DD")

    write_file("bad", header + "Ann,2023-02-28,4294967295,0,no\n".repeat(2))
    expect run_command("build bad -o index")
      == refusal(1, "bad: Ann has more than 4,294,967,295 landings")

    write_file("bad", "pilot,date,day_landings,instrument_check\nAnn,2023-02-28,1,no\n")
    expect run_command("build bad -o index")
      == refusal(1, "bad: the header has no column named night_landings")

    write_file("bad", [u8(0xff)])
    expect run_command("build bad -o index") == refusal(1, "bad: line 1: this isn't UTF-8 text")
    expect read_file_bytes("index") is none
  })
}

test "the first logbook that fails is reported, and the index stays as it was" with scenarios {
  command = each("build -o index", "build -o new", "time")
  with_index_of(exports, () => {
    index = read_file_bytes("index")
    write_file("west.csv", header + "Bob,2024-03-01,0,3,no\nBob,2024-02-30,0,3,no\n")
    write_file("east.csv", header + "Ann,2024-03-01,0,3,maybe\n")
    expect run_command("{command} 2023.csv west.csv 2025.csv east.csv")
      == refusal(1, "west.csv: line 3: the date isn't a real one in the form YYYY-MM-DD")
    expect run_command("{command} 2023.csv 2025.csv east.csv")
      == refusal(2, "\"2025.csv\": no such file or folder")
    expect run_command("{command} spare.csv east.csv north")
      == refusal(1, "east.csv: line 2: instrument_check isn't yes or no")
    expect run_command(command).exit_code == 2
    expect read_file_bytes("index") == index and read_file_bytes("new") is none
  })
}

test "a name with nothing to see is refused" with scenarios {
  with_tool(() => {
    write_file("log", header + "Ann,2024-01-01,0,3,yes\n\u{200b} \u{2060},2024-01-02,1,0,no\n")
    expect run_command("build log -o index")
      == refusal(1, "log: line 3: the pilot's name is blank or has a control character")
  })
}

test "too many landings are blamed on a logbook only if it has them all" with scenarios {
  most = "Ann,2023-02-28,4294967265,0,no\nAnn,2023-02-28,15,15,no\n"
  too_many = "Ann has more than 4,294,967,295 landings"
  with_tool(() => {
    write_file("full", header + most + most.replace("Ann", "Al"))
    write_file("bad", header + most + "Ann,2023-02-28,1,0,no\n")
    expect run_command("build other bad missing -o index") == refusal(1, "bad: {too_many}")
    expect run_command("time log bad") == refusal(1, "bad: {too_many}")
    expect run_command("build full log -o index") == refusal(1, "the logbooks together: {too_many}")
    expect run_command("build full other -o index") == CommandResult {}
  })
}

test "logbooks with one landing too many between them leave the index as it was" with scenarios {
  with_index(header + "Bob,1999-12-02,1,2,false\n", () => {
    index = read_file_bytes("index")
    write_file("full", header + "Bob,2000-01-01,4294967293,0,no\n")
    expect run_command("build log full -o index")
      == refusal(1, "the logbooks together: Bob has more than 4,294,967,295 landings")
    expect read_file_bytes("index") == index
  })
}

const ditto_marks = """
  pilot,date,day_landings,night_landings,instrument_check,remarks
  Ann,2024-01-01,0,3,yes,circuits
  Bob,2024-01-01,0,3,yes,"
  Cy,2024-01-01,0,3,yes,"

  """

test "ditto marks don't lose a flight" with scenarios {
  remarks_first = "remarks,{header.trim()}\r\n\"wet,\r\ngusty\",Ann,2024-01-01,0,3,yes\r\n"
    + "\",Bob,2024-01-02,0,3,yes\r\n\",Cy,2024-01-03,0,3,yes\r\n"
  (text, line) = each((copy ditto_marks, 3), (remarks_first, 4))
  with_index(() => {
    index = read_file_bytes("index")
    write_file("ditto.csv", text)
    expect run_command("{each("build -o index", "build -o index log", "time")} ditto.csv")
      == refusal(1, "ditto.csv: line {line}: a quote seems to join several flights")
    expect read_file_bytes("index") == index
  })
}

test "a ditto mark as a column's name can hide one flight, but not two" with scenarios {
  heading = "{header.trim()},\"\n"
  rows = "Bob,2024-01-01,0,3,yes,\"\nCy,2024-01-01,0,3,yes,x\n"
  with_index(heading + rows, () => {
    expect run_command("current index 2024-01-01").stdout == "2024-01-01,Cy\n"

    write_file("heading.csv", "{heading}Ann,2024-01-01,0,3,yes,x\n{rows}")
    expect run_command("build heading.csv -o index")
      == refusal(1, "heading.csv: line 1: a quote seems to join several flights")
  })
}

// Writes a file as a spreadsheet may, with the single byte EB for each ë.
fn write_latin_1(name: Str, text: Str) {
  write_file(name, text.bytes.replace("\u{eb}", [u8(0xeb)]))
}

const not_utf8 = "this isn't UTF-8 text"

test "a logbook that isn't UTF-8 is refused with the line, or for an earlier fault" with scenarios {
  (rows, reason) = each(
    ("Ann,2024-01-01,0,3,yes,\nZo\u{eb},2024-01-02,0,3,yes,\n", "line 3: {not_utf8}"),
    ("Ann,2024-01-01,0,3,yes,\"with\n\nZo\u{eb}\"\n", "line 4: {not_utf8}"),
    ("Ann,2024-02-30,0,3,yes,\"with\nZo\u{eb}\"\n", "line 3: {not_utf8}"),
    ("Ann,2024-01-01,0,3,yes,\"never closed\nZo\u{eb}\n", "line 3: {not_utf8}"),
    ("Ann,2024-01-01,0,3,maybe,\nZo\u{eb}\n", "line 2: instrument_check isn't yes or no"),
  )

  with_tool(() => {
    write_latin_1("west.csv", "{header.trim()},remarks\n{rows}")
    expect run_command("{each("build -o index", "time")} log west.csv")
      == refusal(1, "west.csv: {reason}")
  })
}

test "a file of dates that isn't UTF-8 is refused with the line, or for an earlier fault"
    with scenarios {
  (text, reason) = each(
    ("2024-01-01\r\n\r\n2024-01-0\u{eb}\r\nx\r\n", "line 3: {not_utf8}"),
    ("2024-02-30\n\u{eb}", "line 1: the date isn't a real one in the form YYYY-MM-DD"),
  )

  with_index(() => {
    write_latin_1("dates", text)
    expect run_command("current index --dates dates") == refusal(1, "dates: {reason}")
  })
}

// Puts bytes that aren't UTF-8 anywhere in an ASCII text, and returns it with their line.
fn with_stray_bytes(text: Str) -> (List<u8>, Int) {
  strays: List<List<u8>> = [[0xeb], [0xff, 0xfe], [0x80], [0xe2, 0x82], [0xed, 0xa0, 0x80]]
  at = Sim.below(text.size + 1)
  later = if Sim.below(2) == 0 { concat(["\n", [u8(0xff)]]) } else { List<u8>() }
  (concat([text[..at], sim.one_of(strays), text[at..], later]), 1 + text[..at].count("\n"))
}

// Each choice is a row, and whether it's bad by itself.
fn any_rows(choices: [(Str, Bool)]) -> List<(Text, Bool)> {
  List.filled_by(Sim.below(6), _ => {
    (row, is_bad) = choices[Sim.below(choices.size)]
    ("{row}\n".replace("\n", sim.one_of(["\n", "\r\n"])), is_bad)
  })
}

fn expect_first_fault(command: Str, rows: [(Text, Bool)]) {
  (contents, line) = with_stray_bytes(rows.map(row => row.0).join(""))
  through_bad = rows.find_where(row => row.1).map(at => rows[..=at].map(row => row.0).join(""))
  with_index(() => {
    var expected = refusal(1, "file: line {line}: {not_utf8}")
    if through_bad is some(text) and text.count("\n") < line {
      write_file("file", text)
      expected = run_command(command)
      expect expected.exit_code == 1
    }

    write_file("file", contents)
    expect run_command(command) == expected
  })
}

test "a logbook's first fault is reported, wherever a stray byte is" (_run: u16) with scenarios {
  (columns, is_bad) = sim.one_of([(header.trim(), false), (header.trim(), false), ("pilot", true)])
  before = "\n".repeat(Sim.below(3))
  heading = sim.one_of(["remarks", "\"two\nlines\""])
  var rows = any_rows([
    ("Ann,2024-01-01,0,3,yes,", false),
    ("Ann,2024-01-01,0,3,yes,\"wet\n\n\"\"gusty\"\"\"", false),
    ("", false),
    (",,", false),
    ("Ann,2024-02-30,0,3,yes,\"wet\ngusty\"", true),
    ("Ann,2024-01-01", true),
    ("Ann,2024-01-01,0,3,yes,6\" of snow", true),
    ("Bob,2024-01-01,0,3,yes,\"\nCy,2024-01-01,0,3,yes,\"", true),
  ])

  rows.insert(0, ("{before}{columns},{heading}\n", is_bad))
  expect_first_fault("build file -o index", rows)
}

test "the first fault in a file of dates is reported, wherever a stray byte is" (_run: u16)
    with scenarios {
  rows =
    any_rows([("2024-01-01", false), (" 2024-02-29", false), ("", false), ("2023-02-29", true)])
  expect_first_fault("current index --dates file", rows)
}
