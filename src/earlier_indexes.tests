import codec
import time { Date }
import ./currency { Minimums, Standing, Window }

test "a file that the first version wrote still opens" {
  index = Index.parse(old_example())
  on = Date { year: 2024, month: 3, day: 1 }
  expect index.pilots().map(pilot => (pilot.name, pilot.standing(Window.ending(on)).landings))
    == [("Ann", 5), ("Bob", 3)]
  expect fleet.current_on(index.pilots(), on, Minimums { landings: 3, night_landings: 3 })
    == [false, true]
}

// Ann has two packed flights a week for ten weeks from 3 January 2024, and 20 loose landings.
test "a file that the second version wrote still opens" {
  text = "Y3VycmVuY3kgaW5kZXggMgoBAAAAAAAAALkAAAAAAAAAuPVQGJ4Rbf8AAAAAAAAAAAAAAAAAAAAAAAAAABAI"
    + "BAKBQCAQCAAAACQkJCQkJCQkJCQAAAAAAAAAAAAAAAAAAAAAAAAAAAAAAAAAAAAAAAAAAAAAAAAAAAAAAAAA"
    + "AAAAAAAAAAAAAADLk4qUgc8PogXUCn0z53qcimzhGU8CGCCCGyTfMKEELUzYadK+5uUAGSpNABRDQW5uAhhA"
    + "AACCGyTfMKEELUzYadK+5uUDGTNNAANDQm9iAgBkAAAAAAAAAA=="
  index = Index.parse(codec.from_base64(text) else panic("it's base64"))
  expect index.is_outdated and index.pilots()[0].packed.total() == (60, 20)

  window = Window.ending(Date { year: 2024, month: 2, day: 29 })
  expect index.pilots().map(pilot => (pilot.name, pilot.standing(window))) == [
    ("Ann", Standing { landings: 74, night_landings: 18, last_check: 19_572 }),
    ("Bob", Standing { landings: 3, night_landings: 3, last_check: 19_763 }),
  ]
}
