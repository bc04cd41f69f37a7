# currency

Builds a compact index of a logbook, and says which pilots were current on any date. A pilot is
current with all three of these:

- three landings in the ninety days that end on the date
- three night landings in those days
- an instrument check by that date, in its month or one of the six before

NOTES.md has the choices behind these rules.

## Running it
Build it with `stet build -o tmp/currency`. A logbook is a CSV file with these five columns, and a
row for each flight. The rows and columns may be in any order, and other columns are ignored.

    $ cat example/logbook.csv
    pilot,date,day_landings,night_landings,instrument_check
    Ann,2023-08-03,1,0,yes
    Bob,2023-11-30,0,0,yes
    Ann,2024-01-15,2,1,no
    Ann,2024-01-15,0,2,no
    Bob,2024-02-10,0,3,no

    $ tmp/currency build example/logbook.csv -o tmp/index

    $ tmp/currency current tmp/index 2024-01-14 2024-02-29 2024-03-01
    2024-01-14
    2024-02-29,Ann,Bob
    2024-03-01,Bob

    $ tmp/currency status tmp/index 2024-03-01
    pilot,current,landings,night_landings,last_check,check_expiry
    Ann,no,5,3,2023-08-03,2024-02-29
    Bob,yes,3,3,2023-11-30,2024-05-31

`current` also takes `--dates FILE`, with a date on each line. Both it and `status` take
`--landings N` and `--night-landings N`, which need no new index. An index doesn't follow its
logbook, so build it again when that changes.

`tmp/currency time example/logbook.csv` answers 100 dates (or `--samples N`) both from the index and
by a plain scan of every entry, checks that the two agree, and shows how long each took. Both use
every core on a large logbook.

The exit code is 1 for a bad logbook, index or file of dates, 2 for a wrong command line or a file
that can't be read, 3 if output couldn't be written, and 4 if `time` finds a disagreement.

## Speed
`slow/audit.py FOLDER tmp/currency` times an audit of 1,000 pilots over forty years, which is 10.5
million entries in 433 MB. Its index is 7.2 MB. On four cores, with the files already cached:

| | Time | Memory |
|-|-|-|
| `build` | 180 ms | 49 MB |
| `current` on all 14,610 dates, into a file | 68 ms | 16 MB |
| `current` or `status` on one date | 3 ms | 4 MB |
| `time` | 230 ms | 53 MB |

There the index answers a date for the whole fleet in 56 µs, and the scan in 400 µs.

## How it works
- **Reading.** Each core reads a section of the logbook in pieces (src/logbook_file.stet), and looks
  up cells by their bytes (src/spellings.stet). The plain parser (src/logbook.stet) interprets each
  new spelling, and reads the whole of a logbook that's bad or has a row of over 32 KB.
- **The index.** A pilot has a bit for each day, and a byte of counts for each day with a landing
  (src/packed_history.stet). Running totals are added up on loading, and a window's landings are the
  difference between the totals at its two ends.
- **Loose flights.** Those that don't fit that form have running totals of their own
  (src/history.stet). They're the ones before 1920 or after early June 2099, those that take a day
  past 15 landings by day or by night, and those of a pilot who seldom flew.
- **Many dates.** Dates that are close together are answered by one sweep through each pilot's days
  (src/roster_table.stet).

## What's proved
- A check counts from the day that it's flown through the last day of the sixth month after, leap
  years included, and on no other day. That's for one date's window, and for the expiry that
  `status` shows.
- The plain scan of a list of entries (src/scan.stet) counts each entry in the ninety days exactly
  once, and none from a later date, and finds the last check. The tests judge the fast code by it.
- For loose flights, in any order, and any date, the index in memory gives the same landings, night
  landings and last check as that scan, and the jump between two totals equals counting the window's
  days one by one. Few of a usual logbook's flights are loose.
- Only one function changes files, and it saves the index only after finding that the output isn't
  the file that it's told is the logbook.

## What's only tested
- That the index of all the other flights gives the scan's answers, and that its jump between two
  totals equals counting the days one by one.
- That a pilot is judged current exactly when their entries meet the three requirements, whether for
  one date or by the sweep.
- That indexing fails only if a pilot has more than 4,294,967,295 landings.
- Reading the logbook and the dates, grouping the entries by pilot, and printing the answers. The
  quick reader is compared with the plain parser, on good logbooks and damaged ones.
- Saving an index and reading it back, which `current` and `status` depend on, and reading one that
  the first version wrote. The whole file's checksums are checked on every run.
- That `build` leaves the logbook as it was, even through a link, and that a crash leaves the old
  index or the new one.
- The `time` command, whose scan is a vector version of the proved one.

The whole program is also compared with two independent models, one of them on every date of forty
years for 100 pilots.
