# currency

Builds a compact index of a logbook, and says which pilots were current on any date. A pilot is
current with all three of these:

- three landings in the ninety days that end on the date
- three night landings in those days
- an instrument check by that date, in its month or one of the six before

NOTES.md has the choices behind these rules.

## Running it
Build it with `stet build -o tmp/currency`. A logbook is a CSV file with these five columns, and a
row for each flight. The rows and columns may be in any order, and other columns are ignored.

    $ cat example/logbook.csv
    pilot,date,day_landings,night_landings,instrument_check
    Ann,2023-08-03,1,0,yes
    Bob,2023-11-30,0,0,yes
    Ann,2024-01-15,2,1,no
    Ann,2024-01-15,0,2,no
    Bob,2024-02-10,0,3,no

    $ tmp/currency build example/logbook.csv -o tmp/index

    $ tmp/currency current tmp/index 2024-01-14 2024-02-29 2024-03-01
    2024-01-14
    2024-02-29,Ann,Bob
    2024-03-01,Bob

    $ tmp/currency status tmp/index 2024-03-01
    pilot,current,landings,night_landings,last_check,check_expiry
    Ann,no,5,3,2023-08-03,2024-02-29
    Bob,yes,3,3,2023-11-30,2024-05-31

`current` also takes `--dates FILE`, with a date on each line. Both it and `status` take
`--landings N` and `--night-landings N`, which need no new index. An index doesn't follow its
logbook, so build it again when that changes.

`tmp/currency time example/logbook.csv` checks that the index and a plain scan of every entry agree
on 100 dates (or `--samples N`), and then times both. It scans the logbook many times over, so a
large one takes a while. For 1,000 pilots and forty years, which was 9.7 million entries in 261 MB,
the index was 20 MB, took 1.5 s to build and 0.15 s to load, and then answered a date for the whole
fleet in 60 µs, where the scan took 25 ms.

The exit code is 1 for a bad logbook, index or file of dates, 2 for a wrong command line or a file
that can't be read, 3 if output couldn't be written, and 4 if `time` finds a disagreement.

## How it works
Each pilot has running totals for the days that they flew (src/history.stet), and a bitmap that
finds any date's totals in constant time (src/day_set.stet). A window's landings are the difference
between the totals at its two ends. The file takes about four bytes for each of those days.

## What's proved
- For any entries, in any order, and any date, the index that's built in memory gives the same
  landings, night landings and last check as the plain scan. Both count each entry in the ninety days
  exactly once, and none from a later date.
- From that index, a pilot is judged current exactly when their entries meet the three requirements.
- A check counts from the day that it's flown through the last day of the sixth month after, leap
  years included, and on no other day.
- The jump between two totals equals counting the window's days one by one.
- Indexing fails only if a pilot has more than 4,294,967,295 landings.
- Only one function changes files, and it saves the index only after finding that the output isn't
  the file that it's told is the logbook.

## What's only tested
- Reading the logbook and the dates, grouping the entries by pilot, and printing the answers.
- Saving an index and reading it back, which `current` and `status` depend on. Its checksum is
  checked on every load.
- That `build` leaves the logbook as it was, even through a link, and that a crash leaves the old
  index or the new one.
- The `time` command.

The whole program is also compared with two independent models, one of them on every date of forty
years for 100 pilots.
