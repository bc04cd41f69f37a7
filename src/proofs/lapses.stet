// Why a stretch's days all lack the same, and why adding each stretch keeps the lapses right.
part of lapses

proof fn steady_days(entries: [Entry], first: Day, day: Day, month: Month, minimums: Minimums) {
  require month.first_day <= first <= day
  require every entry in entries {
    not (first < entry.day <= day) and not (first - 89 <= entry.day < day - 89)
  }

  require day <= month.last_day or lacking_on(entries, first, minimums).check
  claim lacking_on(entries, day, minimums) == lacking_on(entries, first, minimums)
}

// Whether two logbooks give every day through `last` the same verdict, and have flights on the
// same.
spec fn agree_through(a: [Entry], b: [Entry], last: Int, minimums: Minimums) -> Bool {
  every day: Day {
    if day <= last {
      lacking_on(a, day, minimums) == lacking_on(b, day, minimums)
        and has_flight_on(a, day) == has_flight_on(b, day)
        and has_flown_by(a, day) == has_flown_by(b, day)
    }
  }
}

proof fn same_logbooks_agree(a: [Entry], b: [Entry], last: Int, minimums: Minimums) {
  require is_same_logbook(a, b)
  claim agree_through(a, b, last, minimums)

  prove every entry in a {
    has_flight_on(b, entry.day) and (not entry.is_check or has_check_on(b, entry.day))
  }

  prove every entry in b {
    has_flight_on(a, entry.day) and (not entry.is_check or has_check_on(a, entry.day))
  }

  prove every day: Day { lacking_on(a, day, minimums) == lacking_on(b, day, minimums) } by {
    tally.same_days_add_up(a, b, day - 89, day, :any_time)
    tally.same_days_add_up(a, b, day - 89, day, :at_night)
    tally.tally_counts_landings(a, day - 89, day)
    tally.tally_counts_landings(b, day - 89, day)
  }
}

proof fn agreeing_logbooks_share_lapses(
  found: [Lapse],
  a: [Entry],
  b: [Entry],
  period: Period,
  minimums: Minimums,
) {
  require agree_through(a, b, period.last, minimums)
  require are_lapses(found, a, period.first, period.last, minimums)
  claim are_lapses(found, b, period.first, period.last, minimums)

  prove every lapse in found { lapse.is_described(b, minimums) } by {
    agreeing_logbooks_share_a_lapse(lapse, a, b, minimums)
  }
}

proof fn agreeing_logbooks_share_a_lapse(lapse: Lapse, a: [Entry], b: [Entry], minimums: Minimums) {
  require agree_through(a, b, lapse.last, minimums), lapse.is_described(a, minimums)
  require lapse.first <= lapse.last
  claim lapse.is_described(b, minimums)

  prove lapse.has_its_flights(b, minimums)
}

spec fn Stretch.is_right(self, entries: [Entry], minimums: Minimums) -> Bool {
  @first <= @last
    and @is_flown == has_flight_on(entries, @first)
    and (every entry in entries { not (@first < entry.day <= @last) })
    and every day: Day {
      if @first <= day <= @last { lacking_on(entries, day, minimums) == @lacking }
    }
}

// Whether `after` is `before` with the stretch on its end.
spec fn is_longer(after: Lapse, before: Lapse, stretch: Stretch) -> Bool {
  after.first == before.first
    and after.last == stretch.last
    and after.last_current == before.last_current
    and after.lacking == before.lacking.plus(stretch.lacking)
    and after.flown == before.flown + stretch.flown_days()
}

// Whether the lapse is just the stretch.
spec fn is_new(lapse: Lapse, stretch: Stretch, last_current: Day?) -> Bool {
  lapse.first == stretch.first
    and lapse.last == stretch.last
    and lapse.last_current == last_current
    and lapse.lacking == stretch.lacking
    and lapse.flown == stretch.flown_days()
}

spec fn Stretch.flown_days(self) -> List<FlownDay> {
  if @is_flown { [FlownDay { day: @first, lacking: @lacking }] } else { [] }
}

spec fn adds_stretch(
  after: [Lapse],
  before: [Lapse],
  stretch: Stretch,
  last_current: Day?,
) -> Bool {
  if before.last() is some(lapse) and lapse.last == stretch.first - 1 {
    after.size == before.size
      and (every at in 0..before.size - 1 { after[at] == before[at] })
      and is_longer(after[after.size - 1], lapse, stretch)
  } else {
    after.size == before.size + 1
      and (every at in 0..before.size { after[at] == before[at] })
      and is_new(after[before.size], stretch, last_current)
  }
}

proof fn lengthening_a_lapse(
  after: Lapse,
  before: Lapse,
  stretch: Stretch,
  entries: [Entry],
  minimums: Minimums,
) {
  require stretch.is_right(entries, minimums), is_longer(after, before, stretch)
  require before.first <= before.last == stretch.first - 1, before.is_described(entries, minimums)
  claim after.is_described(entries, minimums)

  prove lacking_on(entries, stretch.first, minimums) == stretch.lacking
}

proof fn adding_a_stretch(
  after: [Lapse],
  before: [Lapse],
  stretch: Stretch,
  last_current: Day?,
  entries: [Entry],
  first: Day,
  minimums: Minimums,
) {
  require stretch.is_right(entries, minimums), not stretch.lacking.is_empty()
  require first <= stretch.first, has_flown_by(entries, stretch.first)
  require is_last_current(entries, stretch.first - 1, minimums, last_current)
  require are_lapses(before, entries, first, stretch.first - 1, minimums)
  require adds_stretch(after, before, stretch, last_current)
  claim are_lapses(after, entries, first, stretch.last, minimums)

  if before.last() is some(lapse) and lapse.last == stretch.first - 1 {
    lengthening_a_lapse(after[after.size - 1], lapse, stretch, entries, minimums)
  }
}

proof fn one_lapse_at_most(found: [Lapse], day: Day) {
  require every at, lapse in found {
    every earlier in 0..at { found[earlier].last < lapse.first }
  }

  claim found.count(lapse => lapse.has(day)) == Int(is_in_a_lapse(found, day))

  if found.size > 0 { one_lapse_at_most(found[..found.size - 1], day) }
}

proof fn flown_days_add_up(found: [Lapse], entries: [Entry], minimums: Minimums, day: Day) {
  require every lapse in found { lapse.is_described(entries, minimums) }
  claim found.sum(lapse => lapse.flown.count(flown => flown.day == day))
    == if has_flight_on(entries, day) { found.count(lapse => lapse.has(day)) } else { 0 }

  if found.last() is some(lapse) {
    flown_days_add_up(found[..found.size - 1], entries, minimums, day)
  }
}
