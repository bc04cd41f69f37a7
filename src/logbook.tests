import ./samples { header }

test "flights are grouped by pilot, and keep their order and their repeats" {
  rows = "Zoe,1970-01-03,1,2,no\nAnn,1969-12-31,0,0,yes\nZoe,1970-01-01,4,,\nZoe,1970-01-01,4,,"
  repeated = Entry { day: 0, landings: 4, night_landings: 0, is_check: false }
  expect parse(header + rows) == [
    PilotEntries {
      name: "Ann",
      entries: [Entry { day: -1, landings: 0, night_landings: 0, is_check: true }],
    },
    PilotEntries {
      name: "Zoe",
      entries: [
        Entry { day: 2, landings: 3, night_landings: 2, is_check: false },
        repeated,
        repeated,
      ],
    },
  ]
}

test "a spreadsheet's export is read by its column names" {
  text = "\u{feff}Date, Aircraft, Instrument_Check, Night_Landings, Day_Landings, Pilot\r\n"
    + "\r\n1970-01-02 ,C172, TRUE , 1 , 2 ,\"Díaz, Eva \"\r\n"
  entry = Entry { day: 1, landings: 3, night_landings: 1, is_check: true }
  expect parse(text) == [PilotEntries { name: "Díaz, Eva", entries: [entry] }]
}

test "the header has to name every column" {
  expect parse(header).is_empty()
  expect parse("") fails Invalid.missing_column("pilot")
  expect parse("pilot,date,day_landings,night_landings\n") fails Invalid.missing_column(
    "instrument_check"
  )
}

test "a blank row isn't skipped before the header" {
  expect parse(",,,,\n{header}") fails Invalid.missing_column("pilot")
}

test "columns that are ignored may have the same name" {
  text = "Time,time,{header}09:00,10:30,Ann,1970-01-01,1,0,no\n"
  entry = Entry { day: 0, landings: 1, night_landings: 0, is_check: false }
  expect parse(text) == [PilotEntries { name: "Ann", entries: [entry] }]
}

test "a column that's used may not be there twice" {
  name = each("pilot", "Date", " day_landings", "night_landings ", "INSTRUMENT_CHECK")
  expect parse("{name},{header}") fails csv.ParseError { line: 1, kind: :duplicate_column }
}

test "a bad row is refused with its line" {
  (row, expected) = each(
    (" ,2024-01-01,1,0,no", Problem.bad_pilot),
    ("\"A\nB\",2024-01-01,1,0,no", Problem.bad_pilot),
    ("Ann,2023-02-29,1,0,no", Problem.bad_date),
    ("Ann,,1,0,no", Problem.bad_date),
    ("Ann,2024-01-01,-1,0,no", Problem.bad_landings),
    ("Ann,2024-01-01,0,1.5,no", Problem.bad_landings),
    ("Ann,2024-01-01,4294967296,0,no", Problem.bad_landings),
    ("Ann,2024-01-01,4294967295,1,no", Problem.too_many_landings),
    ("Ann,2024-01-01,1,0,maybe", Problem.bad_check),
  )

  expect parse("{header}Ann,2024-01-01,1,0,no\n{row}\n") fails Invalid.bad_row(3, expected)
}

test "a row with too few or too many cells is refused" {
  row = each("Ann,2024-01-01,1,0", "Ann,2024-01-01,1,0,no,no")
  expect parse(header + row) fails csv.ParseError { line: 2, kind: :wrong_cell_count }
}
