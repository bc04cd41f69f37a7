# Notes

## Open questions
SPEC.md leaves these open. Each has the answer that the program gives today.

- **Is the date itself one of the ninety days?** Yes. The window is the date and the 89 days before
  it, so a landing on 1 January 2023 counts from that day through 31 March. An operator who counts
  90 whole days back would allow one day more. The shorter window never calls a lapsed pilot current.
- **Is the month of the check one of the six?** No, as is usual in aviation. A check on any day of
  August counts from that day through the last day of February.
- **How many landings are enough?** Three, and three at night, unless the command line says otherwise.
  A night landing counts toward both.
- **Is a pilot who meets only some of the three requirements current?** No.

## Rules that must always hold
1. For every pilot and every date, the index gives the same answer as counting the logbook's entries.
2. An instrument check lasts through the last day of its sixth month, 29 February included, whatever
   day it was flown, and not a day longer.
3. A flight counts toward a window exactly once, even when several entries share a date.
4. Nothing that was flown after a date makes a pilot current on it.
5. Building the index never changes the logbook's order or contents.
6. A logbook with a bad row, or a damaged index, is refused. It never gives an answer from a part.
