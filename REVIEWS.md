# Reviews

## 2027-01-07, at 81ecdf5
One small bug, in a message. No wrong answer, damaged logbook or panic was found on input that the
rules allow.

### Bug
**A logbook that isn't UTF-8 is refused with no line number.**

    $ H=pilot,date,day_landings,night_landings,instrument_check
    $ printf "$H\nAnn,2024-01-01,0,3,yes\nZo\353,2024-01-02,0,3,yes\n" > west.csv
    $ tmp/main build example/logbook.csv west.csv -o tmp/index
    currency: west.csv: this isn't UTF-8 text

- The right answer is exit code 1, with `west.csv` and line 3. The ticket says that a bad logbook's
  message "gives that file's name and its own line number", and so does README.md.
- The program exits with 1 and names the file, but gives no line. `time` does the same. One Latin-1
  `ë`, as a spreadsheet may export it, has to be found by hand among a year's 260,000 rows. If an
  earlier row is bad too, its line isn't given either.

### For the owner to decide
Each was seen. All but the first and the last follow from a choice that README.md or NOTES.md states.

1. **Ditto marks in a column that's ignored drop flights, with no warning.** Below, `build` exits
   with 0, and `current` on 2024-01-20 lists Ann and Bob but not Cy. It's valid CSV, in which Cy's row
   is a part of Bob's remark, so it only comes from a file that was typed or written without quoting.
   Should a cell that holds what looks like a whole row be refused?

       pilot,date,day_landings,night_landings,instrument_check,remarks
       Ann,2024-01-01,0,3,yes,circuits
       Bob,2024-01-01,0,3,yes,"
       Cy,2024-01-01,0,3,yes,"

2. **Exports that overlap can make a pilot current who isn't.** A file that gives Ann two night
   landings and a check, built with a copy of itself, gives her four and says `yes`. Should `build`
   warn when two logbooks have the same rows?
3. **A flight before the one that regains currency isn't reported.** With a valid check and no
   landings, a day flight and then three night landings on one date give `lapses --flown` no row.
4. **A name that's typed two ways splits a pilot, with no warning.** That's so for `ann` and `Ann`, and
   for `Ann` with an unseen zero-width joiner (U+200D) after it. `status` also answers from an earlier
   version's index with two rows for Zoë, both `no`, where a new index has one `yes`.
5. **A logbook that's cut short is accepted if its last row still reads as a flight.** With
   `night_landings` last, `Ann,2024-01-01,yes,0,` has lost its landings. With `pilot` last, `Ann`
   becomes a new pilot, `An`.
6. **A name such as `=1+1` is printed as it is,** so a spreadsheet may run it.
7. **A line break in a column's name makes `build` slow.** With a column named `hours`, a line break
   and `(decimal)`, forty years of 1,000 pilots take 1.6 s from a file for each year, where the ticket
   asks for about a second. From a file for each day they take 6 s and 2.4 GB, and `time` takes 27 s.
   Without the line break each of those takes 0.5 s or less. The answers are the same.

### What was tried
- 2,600 random sets of 1 to 120 logbooks, against a model in Python, for every command. They mixed
  orders of columns, line endings, quoting, blank rows, remarks that look like rows, spellings of
  names and repeated paths, around 1900, 1920, 2000, 2099 and the years 1 and 9999. Where rows were bad,
  the first one's file and line were reported.
- 12,000 logbooks with damaged bytes, each through the quick reader and the plain parser. They agreed.
- Forty years of 1,000 pilots in one file, and by year, pilot and day, which gave the same days flown
  in lapses. Also through a pipe, on one core, and with a limit of 32 open files.
- A logbook that's replaced or rewritten during a build, two builds at once while `status` reads
  their index, 150 damaged or shortened indexes, and indexes from both earlier versions.
- Links, pipes, odd file names, `--out` as a logbook or as its appended standard output, bare CRs,
  empty files, and the limit on landings.

## 2027-01-07, at beca7ed
A second look at the same code, where the review above didn't go. **No new bug was found.** Its bug
and its seven questions still stand.

### For the owner to decide
Each was seen. They're numbered on from those above.

8. **An index that's out of date can call a pilot current, and `time` won't show it.** Build from
   `Ann,2024-01-01,0,3,yes`, and then correct the logbook's `yes` to `no`. `current` still lists Ann
   on 2024-01-02, and `time` says that the index and the scan agree, since it checks a new index and
   not the saved one. Should `time` be able to check a saved index?
9. **Empty input looks like a clean audit.** A logbook with only a header replaces a good index with
   an empty one, and `lapses --flown` then has no rows. `current --dates` with an empty file, or a
   pipe with nothing in it, prints nothing. All exit with 0. Should they warn?
10. **`--out` replaces a text file whose first line is just `currency index`,** since that's how the
    first version's index began. Notes with that title were lost, with exit code 0.
11. **A name with an unseen mark of direction has the whole logbook refused.** `דנה` followed by U+200F,
    as Hebrew or Arabic text may be when it's pasted, "is blank or has a control character". So is a
    name with U+200E. The line is given, but nothing on it looks wrong. Should step 1 drop these too?
12. **Two more kinds of logbook make `build` slow,** as in 7. Forty years of 1,000 pilots, in a file
    for each year, take 2.0 s if each has one cell of 32 KB, and 1.8 s if each has a byte-order mark
    and then a blank line before its header. Otherwise they take 0.2 s, and the ticket asks for about
    a second. The index is the same.
13. **`--out` takes only some streams.** `-o /dev/stdout | …` works, but `-o >(…)` exits with 3.
    `-o /dev/stdout >> index` exits with 0 and leaves two indexes in the file, which is then refused.

### What was tried
- 1,600 random sets of logbooks of up to 2 MB each, against a model, on 1 to 64 cores. Their sizes
  were near the reader's pieces and sections, with up to 16,384 columns, cells of over 32 KB, and
  remarks of many lines that look like rows. A bad row put into each set got the right file and line.
- 700 fleets against a model with its own calendar, for every command. They had the year 0, the
  calendar's last day, both ends of the packed days, 30 landings on each of 65,536 days, pilots with
  exactly 4,294,967,295 landings, and minimums from 0 to 4,294,967,296.
- Every Unicode character as a name and inside one, and 580,000 mixes of accents, Hangul and spaces,
  against Python's NFC. Every name that was accepted was merged, sorted and read back rightly.
- A logbook of 4.8 GB, as a file, through a pipe and with a bad last row. Forty years in 87,000 files
  with shuffled columns (2 s), in 40 pipes, and on 1 to 256 cores, which all gave the same index.
- 100,000 pilots on 14,610 dates, which took up to 8 s in order and 32 s shuffled.
- 300 builds that were sent a signal, each of which left the old index or the new. `time` stopped and
  resumed, a limit on file size, output that's full, closed or slow, and the program piped into itself.
- Odd spellings of options, counts and files of dates.
