# Notes

## Rules that must always hold
1. For every pilot and every date, the index gives the same answer as counting the logbook's entries.
2. An instrument check lasts through the last day of its sixth month, 29 February included, whatever
   day it was flown, and not a day longer.
3. A flight counts toward a window exactly once, even when several entries share a date, and counts
   for its pilot under any spelling that gives their name. No answer depends on how the rows are
   shared out among files, or on the order in which those are named.
4. Nothing that was flown after a date makes a pilot current on it, or changes any row of a report on
   a period that ends then.
5. `build` never changes any logbook's order or contents, and never replaces a file of text.
6. A logbook with a bad row, or a damaged index, is refused. It never gives an answer from a part.
7. A row that's skipped never held anything, and a row that's accepted never hides a second line that
   looks like a flight.
8. From a pilot's first flight on, each day of a period is either one on which `current` lists them,
   or in exactly one of their lapses, and never both. Each day of a lapse on which they flew is
   reported exactly once, even if the flight had no landings and no check.
9. Every date that `time` tries has a flight in its ninety-day window.
10. A warning never changes an answer.

## Other rules
- The date is one of its own ninety days, so a landing on 1 January 2023 counts from that day through
  31 March. A night landing counts toward both minimums.
- A name is refused if README.md's three steps leave it empty, or if it has a control character
  anywhere but among the spaces around it. So a tab or a line break inside a name isn't a space.
- Spaces of any kind around a cell are ignored, no-break ones included, and so is the case of a
  column's name. A quoted cell's spaces have to be inside its quotes.
- A logbook or a file of dates that isn't UTF-8 is refused with the line of the first bad byte, unless
  a bad header, row or date ends before that line. A row with a misplaced quote or CR is taken to end
  on the line that has it.
- After the header, a row whose cells are all empty or only spaces is skipped, however many it has
  and whether or not they're quoted. It isn't an entry, but it counts in the line numbers of
  messages. A row with anything else in any cell, even a zero-width space or in a column that's
  ignored, has to be a flight.
- A row of valid CSV that joins flights is reported as that, whatever else is wrong with its cells.
- A logbook that has one of the five columns twice is refused.
- A date is YYYY-MM-DD, in the years 0 to 9999, with no time zone.
- A blank count is 0. `instrument_check` is yes, true or 1, or else no, false, 0 or blank, in any case.
- Warnings of copies come after the index is saved, in the order of the command line. A logbook that
  can't be read again by then isn't compared.
- A pilot may have 4,294,967,295 landings in all. A logbook that passes that by itself is a bad one,
  and is reported in its turn. If they only pass it together, that's reported once all have been
  read, exits with 1 and names no file.
- Pilots are listed in byte order of their names. Dates are answered in the order given, with those
  on the command line first, and a repeated date is answered again.
- `--dates` may be repeated, as `--pilot` may. If any other option is, its last value is used.
- `status` shows the last check even after it has expired, and shows an expiry past the end of the
  calendar as "after 9999".
- `build` replaces the file that `--out` names only if it's empty, or begins as an index does and
  isn't text. So an index whose first line is damaged or cut short has to be removed by hand. The line
  breaks of text are LF and CR, so a form feed, a vertical tab and DEL are control characters.
- Answers come more slowly from the first version's index. Earlier versions can't open a new one.
- `lapses` checks the period, then the whole index, and then the names, so a damaged or old index
  exits with 1 whatever `--pilot` says. Its message has every unknown name, as it was typed.
- A `--pilot` name that a logbook couldn't have, such as a blank one, isn't in the index. A pilot whose
  first flight is after the period is, and has no rows.
- `time` counts a flight with no landings when it picks its dates, and always tries the last flight's
  day. It exits with 1 if no logbook has a flight. It shares the dates out among 18 or more rounds,
  and times and checks every one of them.
