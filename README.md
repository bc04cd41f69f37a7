# currency

Builds a compact index of a logbook, and says which pilots were current on any date, and when
they weren't. A pilot is current with all three of these:

- three landings in the ninety days that end on the date
- three night landings in those days
- an instrument check by that date, in its month or one of the six before

NOTES.md has the choices behind these rules.

## Running it
Build it with `stet build -o tmp/currency`. A logbook is a CSV file with these five columns, and a
row for each flight. The rows and columns may be in any order, and other columns are ignored. So
are blank rows after the header, such as a spreadsheet's `,,,,`.

    $ cat example/logbook.csv
    pilot,date,day_landings,night_landings,instrument_check
    Ann,2023-08-03,1,0,yes
    Bob,2023-11-30,0,0,yes
    Ann,2024-01-15,2,1,no
    Ann,2024-01-15,0,2,no
    Bob,2024-02-10,0,3,no

    $ tmp/currency build example/logbook.csv -o tmp/index

    $ tmp/currency current tmp/index 2024-01-14 2024-02-29 2024-03-01
    2024-01-14
    2024-02-29,Ann,Bob
    2024-03-01,Bob

    $ tmp/currency status tmp/index 2024-03-01
    pilot,current,landings,night_landings,last_check,check_expiry
    Ann,no,5,3,2023-08-03,2024-02-29
    Bob,yes,3,3,2023-11-30,2024-05-31

A pilot is known by their name after these steps, and that's the name that is printed and sorted:

1. Drop every soft hyphen, zero-width space, word joiner and byte-order mark (U+00AD, U+200B, U+2060
   and U+FEFF).
2. Drop the spaces around it, and turn each run of spaces inside it, of any kind, into one.
3. Put it in Unicode's composed form, NFC, so that it doesn't matter how an accent was typed.

Nothing else is merged. `ann` and `Ann`, `Zoe` and `Zoë`, and names with a Latin and a Cyrillic `A`
are different pilots, each with their own flights, and there's no warning. An index keeps the names
that it was built with, so build an old one again to merge them.

**A name that begins with `=` is printed as it is,** so a spreadsheet that opens the answers may run
it as a formula. If you don't trust a logbook, import its answers as text.

**A quote mustn't join flights.** Two ditto marks (`"`) in a column would make one cell of all that's
between them, and lose a flight. So a row that runs over several lines is bad if two or more of them
look like flights. A line looks like a flight if, cut at every comma whether quoted or not, it has as
many pieces as the header has columns, with a real date in the date's place, spaces and quotes around
it aside. That also refuses a whole row that's pasted into a remark on a line of its own. Other cells
with line breaks are accepted. The header is held to the same rule, and its own line doesn't look like
a flight. So **a ditto mark as a column's name can still hide one flight,** if the first row has
another.

`current` also takes `--dates FILE`, with a date on each line. Both it and `status` take
`--landings N` and `--night-landings N`, which need no new index. An index doesn't follow its
logbook, so build it again when that changes.

`tmp/currency time example/logbook.csv` answers 100 dates (or `--samples N`) both from the index and
by a plain scan of every entry, checks that the two agree, and shows how long each took. Both use
every core on a large logbook. The dates are spread evenly over the days, from the first flight
through the last, that have a flight by some pilot in their ninety days. If there are no more of
those than were asked for, it tries them all.

The exit code is 1 for a bad logbook, index or file of dates, 2 for a wrong command line, a file
that can't be read or an `--out` that holds something other than an index, 3 if output couldn't be
written, and 4 if `time` finds a disagreement.

## Several logbooks
    build LOGBOOK... -o INDEX
    time LOGBOOK... [--samples N]

Both take the flights of all their logbooks together, as if they were rows of one. So an export for
each year, base or pilot needs no joining, and their order doesn't matter.

    $ tmp/currency build 2023.csv 2024.csv north/*.csv -o tmp/index

Each is a whole logbook, with its own header, order of columns and line endings. A pilot who is in
several is one pilot. **Rows that look alike are separate flights,** so exports mustn't overlap. A
file that's named twice, even by a link, is read once, with no warning.

A `build` that succeeds warns on standard error of each logbook that has a flight and the very same
bytes as an earlier one, going by their SHA-256. It still counts the flights of both, and exits with 0.

    currency: warning: 2024 (1).csv has the same bytes as 2024.csv, so their flights count twice

**Other overlaps go unnoticed,** such as a later export with one more row, the same rows with other
line endings, or a copy that comes through a pipe.

If any logbook is bad or can't be read, the first such on the command line is reported, with its own
line number. No index is written, and one that's already there stays as it was.

## Lapses
`lapses INDEX FROM TO` lists each longest run of days, from FROM through TO, on which a pilot wasn't
current. Days before a pilot's first flight are in no lapse, and a flight with no landings is still
a flight. A period that runs past the logbook's end shows who will lapse if nobody flies again.

    $ tmp/currency lapses tmp/index 2023-11-01 2024-03-31
    pilot,from,to,days,lacking,days_flown,last_current
    Ann,2023-11-01,2024-01-14,75,landings+night_landings,0,
    Ann,2024-03-01,2024-03-31,31,check,0,2024-02-29
    Bob,2023-11-30,2024-02-09,72,landings+night_landings,1,

    $ tmp/currency lapses tmp/index 2023-11-01 2024-03-31 --flown
    pilot,date,lacking
    Bob,2023-11-30,landings+night_landings

A lapse is cut at the period's ends. `lacking` has all that was unmet on any of its days, and
`days_flown` counts those with a flight. `last_current` is the last day before it on which the pilot
was current, however long ago, and is empty if there's none. `--flown` lists the days flown instead,
each with what it lacked. `--pilot NAME` keeps only that pilot's rows, and may be repeated.
`--landings N` and `--night-landings N` work as they do for `current`.

**The day on which a pilot regains currency is in no lapse,** because a logbook has no time of day,
and so a day's own flights count toward it. Above, Ann wasn't current when she took off on 15
January 2024. That day's three night landings made her current, so neither of its flights is
reported, even if she carried passengers on the first. To check such flights, look at the day after
a lapse ends.

A report exits with 0, whether or not it finds a lapse. It prints nothing and exits with 2 if FROM
is after TO or a NAME isn't in the index, and with 1 if the index is damaged or was built before
`lapses` existed. Such an index leaves out flights with no landings, so build it again.

## Speed
`slow/audit.py FOLDER tmp/currency` times an audit of 1,000 pilots over forty years, which is 10.5
million entries in 433 MB. Its index is 7.8 MB. On four cores, with the files already cached:

| | Time | Memory |
|-|-|-|
| `build` | 180 ms | 50 MB |
| `current` on all 14,610 dates, into a file | 68 ms | 16 MB |
| `current` or `status` on one date | 3 ms | 4 MB |
| `lapses` for the whole calendar | 165 ms | 19 MB |
| the same with `--flown`, which is 1.2 million rows | 220 ms | 22 MB |
| `time` | 230 ms | 54 MB |

There the index answers a date for the whole fleet in 56 µs, and the scan in 400 µs. From a file for
each year, or for each pilot, `build` takes up to a tenth longer.

## How it works
- **Reading.** Each core reads a section of the logbook in pieces (src/logbook_file.stet), and looks
  up cells by their bytes (src/spellings.stet). The plain parser (src/logbook.stet) interprets each
  new spelling, and reads the whole of a logbook that's bad or has a row of over 32 KB. Small
  logbooks are read in batches, one for each core. If anything in a batch is amiss, its logbooks are
  read again one at a time, in the order named.
- **The index.** A pilot has a bit for each day, and a byte of counts for each day with a flight
  (src/packed_history.stet). Running totals are added up on loading, and a window's landings are the
  difference between the totals at its two ends.
- **Loose flights.** Those that don't fit that form have running totals of their own
  (src/history.stet). They're the ones before 1920 or after early June 2099, those that take a day
  past 15 landings by day or by night, and those of a pilot who seldom flew.
- **Many dates.** Dates that are close together are answered by one sweep through each pilot's days
  (src/roster_table.stet).
- **Lapses.** What a pilot lacks only changes when a flight enters or leaves their ninety days, or a
  month ends, so the search steps from one of those to the next (src/lapses.stet).

## What's proved
The proofs begin once the flights have been read from all the logbooks, and end with what each
answer has to say. **Reading the logbooks and printing the answers are only tested.** In between,
the proofs cover any flights, date and minimums, on runs that don't panic or run out of memory.

- **The rules.** Landings count for ninety days. A check counts from the day that it's flown through
  the last day of the sixth month after, leap years included, and on no other day. The expiry that
  `status` works out is that last day.
- **No flight that was read is lost or counted twice.** The index keeps each pilot's landings, night
  landings and check for each day, and just the days on which they flew.
- **It doesn't matter how the rows are shared out.** The same flights give a pilot the same landings,
  checks and days flown, whichever logbooks they came from, and in any order.
- **The index gives the same answers as counting the entries.** So does the scan that `time` compares
  it with. Each flight in the ninety days counts exactly once, and none from a later date counts.
- **A pilot is called current exactly when their flights meet the three requirements,** whether you
  ask about one date or many. Many dates are answered in the order asked.
- **A pilot's lapses are right.** From their first flight on, each day of the period is one on which
  they're current or is in exactly one lapse, and no two lapses touch. Each day on which they flew
  and weren't current is found once, with what it lacked, and no other day is. A lapse's reasons and
  its last current day are right. Flights after the period have no bearing on any of that.
- **Saving the index loses nothing.** A `build` that succeeds has saved, at `--out`, an index of the
  flights that it read. While that file is unchanged, `current`, `status` and `lapses` work from just
  those flights.
- **A warning changes nothing.** `build` only warns of copies once it has saved the index, and
  doing so can't change a file or make the build fail.
- **Indexing the flights fails exactly when** a pilot has more than 4,294,967,295 landings.
- **The logbooks are left alone.** The program's only change to a file is to save an index, and it
  first checks that `--out` isn't any of the logbooks that were named. It also refuses to replace a
  file that isn't empty or an index, but telling which files those are is only tested.
- **A file of text is never replaced,** however it begins, unless something else changes it while
  `build` runs. That's a file that isn't empty, and has no ASCII control character but tabs and line
  breaks.

The claims to read first are in src/main.stet, src/index_reader.stet and src/rosters.stet, and
`right_answer` in src/report.stet says what the answer has to be, as `are_lapses` in src/lapses.stet
does for lapses. src/tally.stet defines when two lists of entries are the same logbook, and
src/proofs/ has the layouts and the lemmas.

## What's checked on every run
All of an index's checksums, and that its parts fill the file. It's proved that a head or a part
whose checksum is wrong can't be decoded. That the command then gives no answer at all is only
tested. So is that damage shows in a checksum, by flipping each bit of four files and cutting them
at each byte.

## What's only tested
- Turning the logbook's text into flights, each under the right name however it was spelled,
  skipping just the blank rows, and refusing a bad row. The quick reader is compared with the plain
  parser, on good logbooks and damaged ones.
- That a row is refused just when a quote seems to join flights, and that a logbook or a file of
  dates that isn't UTF-8 is refused with the right line.
- That every logbook that's named is read just once, that the flights from every file and every core
  are gathered, and that the first logbook to fail is reported.
- Which logbooks are warned of as copies.
- Reading the command line and the file of dates, and passing on the dates and the minimums.
- Printing the answers: how a name or a date is spelled, that `status` puts the right `yes` or `no`
  and the right figure in each column, and that all of the text is written.
- That `lapses` reports every pilot, or just those that `--pilot` names, in order, and turns each of
  their lapses or days flown into its row.
- That a whole command succeeds on good input, and doesn't panic.
- Reading an index that an earlier version wrote, that `lapses` refuses one, and that a file which
  was saved earlier in today's layout still opens.
- That the logbook is safe under a link's name or through a pipe, and that a crash leaves the old
  index or the new.
- That `time` spreads its dates over the days with a flight in their window, compares every answer
  and reports the timing. It times each date by itself, so it doesn't run the sweep.

The whole program is also compared with two independent models, one of them on every date and every
lapse of forty years for 100 pilots.
