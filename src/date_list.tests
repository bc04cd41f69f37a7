import ./currency { Day }
import ./samples

test "spaces of any kind around a date, or in place of one, change nothing" (days: List<Day>) {
  dates = days.map(day => Date.from_day_number(day))
  lines = dates.map(date => "{samples.padded(date.text())}\n{samples.padded("")}\n")
  expect parse(lines.join("")) == dates
}
