# Notes

## Open questions
SPEC.md leaves these open. Each has the answer that the program gives today.

- **Is the date itself one of the ninety days?** Yes. The window is the date and the 89 days before
  it, so a landing on 1 January 2023 counts from that day through 31 March. An operator who counts
  90 whole days back would allow one day more. The shorter window never calls a lapsed pilot current.
- **Is the month of the check one of the six?** No, as is usual in aviation. A check on any day of
  August counts from that day through the last day of February.
- **How many landings are enough?** Three, and three at night, unless the command line says otherwise.
  A night landing counts toward both.
- **Is a pilot who meets only some of the three requirements current?** No.
- **Should `time` check all that an audit uses?** It checks an index that it has just built, a date
  at a time. It doesn't open a saved index, or run the sweep that `current` uses for many dates.
- **Should a name that begins with `=` be escaped for a spreadsheet?** It's printed as it is, so a
  spreadsheet that opens the answers may run it as a formula. Escaping would change the name for
  programs that read them.

## Rules that must always hold
1. For every pilot and every date, the index gives the same answer as counting the logbook's entries.
2. An instrument check lasts through the last day of its sixth month, 29 February included, whatever
   day it was flown, and not a day longer.
3. A flight counts toward a window exactly once, even when several entries share a date, and counts
   for its pilot under any spelling that gives their name.
4. Nothing that was flown after a date makes a pilot current on it.
5. Building the index never changes the logbook's order or contents.
6. A logbook with a bad row, or a damaged index, is refused. It never gives an answer from a part.
7. Every date that `time` tries has a flight in its ninety-day window.

## Other rules
- A name is refused if README.md's three steps leave it empty, or if it has a control character
  anywhere but among the spaces around it. So a tab or a line break inside a name isn't a space.
- Spaces of any kind around a cell are ignored, no-break ones included, and so is the case of a
  column's name. A quoted cell's spaces have to be inside its quotes. The file is UTF-8.
- A logbook that has one of the five columns twice is refused.
- A date is YYYY-MM-DD, in the years 0 to 9999, with no time zone.
- A blank count is 0. `instrument_check` is yes, true or 1, or else no, false, 0 or blank, in any case.
- Two rows that are the same are two flights.
- Pilots are listed in byte order of their names. Dates are answered in the order given, with those
  on the command line first, and a repeated date is answered again.
- `--dates` may be given for several files. If any other option is repeated, its last value is used.
- A minimum of 0 waives that requirement. The instrument check can't be waived.
- `status` shows the last check even after it has expired, and shows an expiry past the end of the
  calendar as "after 9999".
- `build` replaces the file that `--out` names only if it's empty or begins as an index does. So an
  index whose first line is damaged has to be removed by hand.
- An index that the first version wrote still opens, though more slowly. That version can't open a
  new one.
- `time` counts a flight with no landings when it picks its dates, and always tries the last flight's
  day. It refuses a logbook with no flights.
- `time` shares its dates out among 18 or more rounds, and times and checks every one of them.
