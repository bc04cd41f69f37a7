// Why it doesn't matter how a logbook's rows are shared out among sections, or in what order.
part of flights

// How many rows have this name and this entry, in all the sections.
spec fn times_logged(name: Str, entry: Entry, sections: [Section]) -> Int {
  sections.sum(section => times_in(name, entry, section, section.shares.size))
}

// The same, for a section's first `count` shares.
spec fn times_in(name: Str, entry: Entry, section: Section, count: Int) -> Int {
  if count <= 0 or count > section.shares.size { return 0 }
  times_in(name, entry, section, count - 1)
    + if section.shares[count - 1].name == name {
      section.entries(count - 1).count_of(entry)
    } else {
      0
    }
}

// A pilot has the same logbook either way, and so the same answers.
pub proof fn sharing_out_changes_nothing(a: List<Section>, b: List<Section>) {
  require every name: Text {
    every entry: Entry { times_logged(name, entry, a) == times_logged(name, entry, b) }
  }

  claim every one in Flights.join(a).pilots {
    every other in Flights.join(b).pilots {
      if one.name == other.name {
        tally.is_same_logbook(Flights.join(a).entries(one), Flights.join(b).entries(other))
      }
    }
  } by {
    same_rows_make_the_same_logbook(one.name, a, b)
  }
}

proof fn same_rows_make_the_same_logbook(name: Str, a: [Section], b: [Section]) {
  require a.size <= 1 << 48, b.size <= 1 << 48
  require every entry: Entry { times_logged(name, entry, a) == times_logged(name, entry, b) }

  spec (from_a, from_b) = (entries_at(a, places_of(name, a)), entries_at(b, places_of(name, b)))
  claim tally.is_same_logbook(from_a, from_b)

  prove every entry: Entry { from_a.count_of(entry) == from_b.count_of(entry) } by {
    places_have_each_row(name, entry, a, a.size)
    places_have_each_row(name, entry, b, b.size)
  }

  tally.order_changes_nothing(from_a, from_b)
}

proof fn places_have_each_row(name: Str, entry: Entry, sections: [Section], count: Int) {
  require 0 <= count <= sections.size <= 1 << 48
  decreases count
  claim entries_at(sections, places_of(name, sections[..count])).count_of(entry)
    == times_logged(name, entry, sections[..count])

  if count > 0 {
    at = count - 1
    shares = sections[at].shares
    places_have_each_row(name, entry, sections, at)
    places_in_have_each_row(name, entry, sections, at, shares.size)
    entries_at_joins(sections, places_of(name, sections[..at]), places_in(name, at, shares))
  }
}

proof fn places_in_have_each_row(
  name: Str,
  entry: Entry,
  sections: [Section],
  at: Int,
  count: Int,
) {
  require 0 <= at < sections.size <= 1 << 48, 0 <= count <= sections[at].shares.size
  decreases count
  claim entries_at(sections, places_in(name, at, sections[at].shares[..count])).count_of(entry)
    == times_in(name, entry, sections[at], count)

  if count > 0 {
    places_in_have_each_row(name, entry, sections, at, count - 1)
  }
}

proof fn entries_at_joins(sections: [Section], a: [Place], b: [Place]) {
  claim entries_at(sections, a + b) == entries_at(sections, a) + entries_at(sections, b)

  if b.size > 0 { entries_at_joins(sections, a, b[..b.size - 1]) }
}
