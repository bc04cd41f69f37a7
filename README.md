# currency

Flight schools and charter operators have to know, for any date, whether each of their pilots was
current. `currency` is a command for them and their auditors. It turns a logbook of decades of
flights into a compact index, and then says who was current on any date, who wasn't, and why.

A pilot is current on a date if they have all three of these:

- three landings in the ninety days that end on that date
- three night landings in those days
- an instrument check by that date, in its month or one of the six before

## From a logbook to the answers
Run these commands in the project's folder. The first one compiles the program.

    stet build -o tmp/currency

### Build an index
A logbook is a CSV file with these five columns, and a row for each flight.

    $ cat example/logbook.csv
    pilot,date,day_landings,night_landings,instrument_check
    Ann,2023-08-03,1,0,yes
    Bob,2023-11-30,0,0,yes
    Ann,2024-01-15,2,1,no
    Ann,2024-01-15,0,2,no
    Bob,2024-02-10,0,3,no

    $ tmp/currency build example/logbook.csv -o tmp/index

An index doesn't follow its logbook, so build it again whenever the logbook changes.

### Ask who was current
`current` prints each date, followed by the pilots who were current on it.

    $ tmp/currency current tmp/index 2024-01-14 2024-02-29 2024-03-01
    2024-01-14
    2024-02-29,Ann,Bob
    2024-03-01,Bob

For a long list, give `--dates` a file that has a date on each line.

    $ tmp/currency current tmp/index --dates example/dates.txt
    2024-01-31,Ann
    2024-02-29,Ann,Bob
    2024-03-31,Bob

### See why
`status` shows the figures behind one date's answer. Ann had the landings on 1 March, but her check
had expired at the end of February.

    $ tmp/currency status tmp/index 2024-03-01
    pilot,current,landings,night_landings,last_check,check_expiry
    Ann,no,5,3,2023-08-03,2024-02-29
    Bob,yes,3,3,2023-11-30,2024-05-31

### Find the lapses
`lapses` takes the first and last days of a period, and lists each unbroken run of days in it on
which a pilot wasn't current.

    $ tmp/currency lapses tmp/index 2023-11-01 2024-03-31
    pilot,from,to,days,lacking,days_flown,last_current
    Ann,2023-11-01,2024-01-14,75,landings+night_landings,0,
    Ann,2024-03-01,2024-03-31,31,check,0,2024-02-29
    Bob,2023-11-30,2024-02-09,72,landings+night_landings,1,

`lacking` has all that was unmet on any of those days, and `days_flown` counts the ones with a
flight. `last_current` is the last day before the lapse on which the pilot was current, however long
ago, and is empty if there's none. With `--flown`, you get the days on which a pilot flew without
being current instead.

    $ tmp/currency lapses tmp/index 2023-11-01 2024-03-31 --flown
    pilot,date,lacking
    Bob,2023-11-30,landings+night_landings

### Check the index before you trust it
`time` builds an index in memory, and answers 100 dates both from that and by a plain scan of every
entry. It checks that the two agree, and shows how long each took. Your times will differ.

    $ tmp/currency time example/logbook.csv
    Logbook: 5 entries, 2 pilots
    Index: 136 bytes, built in 0 ms, loaded in 0 ms
    The index and the scan agree on 100 dates.

    Each call answers one date for every pilot.
            a call     best  spread  rounds  against scan
    scan   54.7 ns  52.4 ns    2.9%      18
    index  43.5 ns  41.8 ns    2.6%      18  1.26x faster

## The fine points
### Other minimums
`current`, `status` and `lapses` all take `--landings N` and `--night-landings N`, which need no new
index. A minimum of 0 waives that requirement, but the instrument check can't be waived.

    $ tmp/currency current tmp/index 2023-09-01 --landings 1 --night-landings 0
    2023-09-01,Ann

### Several logbooks
`build` and `time` take the flights of all the logbooks that you name together, as if they were rows
of one. So an export for each year, base or pilot needs no joining, and their order doesn't matter.
Here a second base's logbook adds Cy, and a later check for Ann.

    $ tmp/currency build example/logbook.csv example/north.csv -o tmp/both
    $ tmp/currency current tmp/both 2024-03-01
    2024-03-01,Ann,Bob,Cy

Each is a whole logbook, with its own header, order of columns and line endings. A pilot who is in
several is one pilot. **Rows that look alike are separate flights,** so exports mustn't overlap. A
file that's named twice, even by a link, is read once, with no warning.

A `build` that succeeds warns on standard error of each logbook that has a flight and the very same
bytes as an earlier one, going by their SHA-256. It still counts the flights of both, and exits with 0.

    currency: warning: 2024 (1).csv has the same bytes as 2024.csv, so their flights count twice

**Other overlaps go unnoticed,** such as a later export with one more row, the same rows with other
line endings, or a copy that comes through a pipe.

If any logbook is bad or can't be read, the first such on the command line is reported, with its own
line number. No index is written, and one that's already there stays as it was.

### Rows and columns
A logbook's rows and columns may be in any order, and other columns are ignored. So are blank rows
after the header, such as a spreadsheet's `,,,,`.

**A quote mustn't join flights.** Two ditto marks (`"`) in a column would make one cell of all that's
between them, and lose a flight. So a row that runs over several lines is bad if two or more of them
look like flights. A line looks like a flight if, cut at every comma whether quoted or not, it has as
many pieces as the header has columns, with a real date in the date's place, spaces and quotes around
it aside. That also refuses a whole row that's pasted into a remark on a line of its own. Other cells
with line breaks are accepted.

**A ditto mark as a column's name can still hide one flight,** if the first row has another. The
header is held to the same rule as a row, and only one of its two lines then looks like a flight.

### Pilots' names
A pilot is known by their name after these steps, and that's the name that is printed and sorted:

1. Drop every soft hyphen, zero-width space, word joiner and byte-order mark (U+00AD, U+200B, U+2060
   and U+FEFF).
2. Drop the spaces around it, and turn each run of spaces inside it, of any kind, into one.
3. Put it in Unicode's composed form, NFC, so that it doesn't matter how an accent was typed.

Nothing else is merged. `ann` and `Ann`, `Zoe` and `Zoë`, and names with a Latin and a Cyrillic `A`
are different pilots, each with their own flights, and there's no warning. An index keeps the names
that it was built with, so build an old one again to merge them.

**A name that begins with `=` is printed as it is,** so a spreadsheet that opens the answers may run
it as a formula. If you don't trust a logbook, import its answers as text.

### Lapses
A lapse is cut at the period's ends. Days before a pilot's first flight are in no lapse, and a flight
with no landings is still a flight. A period that runs past the logbook's end shows who will lapse if
nobody flies again. `--pilot NAME` keeps only that pilot's rows, and may be repeated.

**The day on which a pilot regains currency is in no lapse,** because a logbook has no time of day,
and so a day's own flights count toward it. Above, Ann wasn't current when she took off on 15
January 2024. That day's three night landings made her current, so neither of its flights is
reported, even if she carried passengers on the first. To check such flights, look at the day after
a lapse ends.

### The dates that `time` tries
`--samples N` sets how many dates `time` tries. They're spread evenly over the days, from the first
flight through the last, that have a flight by some pilot in their ninety days. If there are no more
of those than were asked for, it tries them all. It never opens a saved index, so it can't tell you
that one is out of date.

### Indexes from earlier versions
`current` and `status` answer from an index of any version. `lapses` refuses one that was built
before `lapses` existed. Such an index leaves out flights with no landings, so build it again.

### Exit codes
| Code | What it means |
|-|-|
| 0 | The command succeeded, whether or not it found a lapse. |
| 1 | A logbook, an index or a file of dates is bad, or an index is too old for `lapses`. |
| 2 | The command line is wrong, a file can't be read, or `--out` holds something other than an index. |
| 3 | The output couldn't be written. |
| 4 | `time` found that the index and the scan disagree. |

`lapses` also exits with 2 if the period ends before it begins, or if a `--pilot` isn't in the index.
When it exits with 1 or 2, it prints no part of its report.

## What's proved
The proofs begin once the flights have been read from all the logbooks, and end with what each
answer has to say. **Reading the logbooks and printing the answers are only tested.** In between,
the proofs cover any flights, date and minimums, on runs that don't panic or run out of memory.

- **The windows are right.** Landings count for ninety days. A check counts from the day that it's
  flown through the last day of the sixth month after, leap years included, and on no other day. The
  expiry that `status` works out is that last day.
- **No flight that was read is lost or counted twice.** The index keeps each pilot's landings, night
  landings and check for each day, and just the days on which they flew.
- **It doesn't matter how the rows are shared out.** The same flights give a pilot the same landings,
  checks and days flown, whichever logbooks they came from, and in any order.
- **The index gives the same answers as counting the entries.** So does the scan that `time` compares
  it with. Each flight in the ninety days counts exactly once, and none from a later date counts.
- **A pilot is called current exactly when their flights meet the three requirements,** whether you
  ask about one date or many. Many dates are answered in the order asked.
- **A pilot's lapses are right.** From their first flight on, each day of the period is one on which
  they're current or is in exactly one lapse, and no two lapses touch. Each day on which they flew
  and weren't current is found once, with what it lacked, and no other day is. A lapse's reasons and
  its last current day are right. Flights after the period have no bearing on any of that.
- **Saving the index loses nothing.** A `build` that succeeds has saved, at `--out`, an index of the
  flights that it read. While that file is unchanged, `current`, `status` and `lapses` work from just
  those flights.
- **A warning changes nothing.** `build` only warns of copies once it has saved the index, and
  doing so can't change a file or make the build fail.
- **Indexing the flights fails exactly when** a pilot has more than 4,294,967,295 landings.
- **The logbooks are left alone.** The program's only change to a file is to save an index, and it
  first checks that `--out` isn't any of the logbooks that were named. It also refuses to replace a
  file that isn't empty or an index, but telling which files those are is only tested.
- **A file of text is never replaced,** however it begins, unless something else changes it while
  `build` runs. That's a file that isn't empty, and has no ASCII control character but tabs and line
  breaks.

The claims to read first are in src/main.stet, src/out_file.stet, src/index_reader.stet and
src/rosters.stet. `right_answer` in src/report.stet says what the answer has to be, as `are_lapses`
in src/lapses.stet does for lapses. src/tally.stet defines when two lists of entries are the same
logbook, and src/proofs/ has the layouts and the lemmas.

## What's checked on every run
A command that opens an index checks all of its checksums, and that its parts fill the file. It's
proved that a head or a part whose checksum is wrong can't be decoded. It's only tested that the
command then gives no answer at all, and that damage shows in a checksum. That test flips each bit
of four files, and cuts them at each byte.

## What's only tested
- **Reading a logbook.** Tests check that its text becomes the right flights, each under the right
  name however it was spelled, that just the blank rows are skipped, and that a bad row is refused.
  They cover quotes that join flights, and the line that's given for a file that isn't UTF-8. The
  quick reader is compared with the plain parser, on good logbooks and damaged ones.
- **Reading several.** Tests check that each logbook is read just once, that the flights from every
  file and every core are gathered, that the first logbook to fail is reported, and that the right
  ones are warned of as copies.
- **Taking the question.** Tests check that the command line and the files of dates are read rightly,
  and that the dates and the minimums are passed on.
- **Printing the answers.** Tests check how a name or a date is spelled, that `status` puts the right
  `yes` or `no` and the right figure in each column, and that all of the text is written. They check
  that `lapses` reports every pilot, or just those that `--pilot` names, in order, and turns each of
  their lapses or days flown into its row.
- **Opening old files.** Tests open an index that each of the three versions saved, and check that
  `lapses` refuses an earlier version's.
- **Keeping files safe.** Tests check that the logbook is safe under a link's name or through a pipe,
  and that a crash leaves the old index or the new.
- **Timing.** Tests check that `time` spreads its dates over the days with a flight in their window,
  compares every answer and reports the timing. It times each date by itself, so it doesn't run the
  sweep that answers many dates at once.

Only tests show that a whole command succeeds on good input, and doesn't panic. They compare the
program with two independent models, one of them on every date and every lapse of forty years for 100
pilots. To run the proofs and the tests, use `stet prove --thorough` and then
`stet test --thorough --scripts`.

## Speed
`slow/audit.py tmp/audit tmp/currency` times an audit of 1,000 pilots over forty years, which is 10.5
million entries in 433 MB, and leaves 1.3 GB of logbooks in tmp/audit. The index is 7.8 MB. These
times are from four cores, with the files already cached.

| | Time | Memory |
|-|-|-|
| `build` | 180 ms | 50 MB |
| `current` on all 14,610 dates, into a file | 68 ms | 16 MB |
| `current` or `status` on one date | 3 ms | 4 MB |
| `lapses` for the whole calendar | 165 ms | 19 MB |
| the same with `--flown`, which is 1.2 million rows | 220 ms | 22 MB |
| `time` | 230 ms | 54 MB |

There the index answers a date for the whole fleet in 56 µs, and the scan in 400 µs. From a file for
each year, or for each pilot, `build` takes up to a tenth longer.

## How it works
- **The commands.** They're in src/main.stet. `build` reads its logbooks (src/logbook_set.stet), saves
  the index if that's safe (src/out_file.stet), and then warns of copies (src/copies.stet).
- **Reading.** Each core reads a section of the logbook in pieces (src/logbook_file.stet), and looks
  up cells by their bytes (src/spellings.stet). The plain parser (src/logbook.stet) interprets each
  new spelling, and reads the whole of a logbook that's bad or has a row of over 32 KB. Small
  logbooks are read in batches, one for each core. If anything in a batch is amiss, its logbooks are
  read again one at a time, in the order named.
- **The index.** A pilot has a bit for each day, and a byte of counts for each day with a flight
  (src/packed_history.stet). Running totals are added up on loading, and a window's landings are the
  difference between the totals at its two ends.
- **The file.** It's in parts that cores write and read by themselves (src/index_file.stet). The two
  earlier versions are kept apart (src/earlier_indexes.stet).
- **Loose flights.** Those that don't fit that form have running totals of their own
  (src/history.stet). They're the ones before 1920 or after early June 2099, those that take a day
  past 15 landings by day or by night, and those of a pilot who seldom flew.
- **Many dates.** Dates that are close together are answered by one sweep through each pilot's days
  (src/roster_table.stet).
- **Lapses.** What a pilot lacks only changes when a flight enters or leaves their ninety days, or a
  month ends, so the search steps from one of those to the next (src/lapses.stet).
