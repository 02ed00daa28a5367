import ./trip { Sample }

// The crumb starts 100 away, and gets as far away as `widest`.
fn trip_of(ticks: Int, widest: Int) -> Trip {
  samples = [
    Sample { ticks: 0, ant: 0, knots: [100] },
    Sample { ticks: 1, ant: 10, knots: [10 + widest] },
    Sample { ticks, ant: 500, knots: [500] },
  ]
  Trip { name: :pip, stops: [0, 1], samples, ending: :arrived }
}

expect trip_of(9, 150).beat_the_odds() and not trip_of(9, 149).beat_the_odds()

test "a repeated trip is kept once, as the newest" {
  var book = Logbook {}
  for ticks in [5, 6, 5] { book.add("Leapfrog", trip_of(ticks, 100)) }
  expect book.entries.map(entry => (entry.number, entry.trip.ticks())) == [(2, 6), (3, 5)]
}

test "a full book drops its oldest ordinary trip, and keeps one that beat the odds" {
  var book = Logbook {}
  book.add("Leapfrog", trip_of(2, 300))
  for i in 0..capacity { book.add("Leapfrog", trip_of(10 + i, 100)) }
  expect book.entries.size == capacity
  expect book.entries[..2].map(entry => entry.number) == [1, 3]
}

test "a book that's full of long odds still takes a new trip" {
  var book = Logbook {}
  for i in 0..capacity { book.add("Leapfrog", trip_of(10 + i, 300)) }
  book.add("Leapfrog", trip_of(2, 100))
  expect book.entries[0].number == 2 and book.entries.last()?.number == capacity + 1
}

test "the same trip on another web isn't a repeat" {
  var book = Logbook {}
  for title in ["Leapfrog", "Rush hour"] { book.add(title, trip_of(5, 100)) }
  expect book.entries.map(entry => entry.level_title) == ["Leapfrog", "Rush hour"]
}

test "a repeat in a full book costs no other trip its place" {
  var book = Logbook {}
  for i in 0..capacity { book.add("Leapfrog", trip_of(10 + i, 100)) }
  book.add("Leapfrog", trip_of(12, 100))
  expect book.entries.size == 60
  expect book.entries[..3].map(entry => entry.number) == [1, 2, 4]
}

test "webs with the same title are different webs, and one with a new title is the same web" {
  var book = Logbook {}
  book.add("Leapfrog", trip_of(5, 100))
  for id in [1, 2] { book.add("Leapfrog", trip_of(5, 100), own_web: id) }
  book.add("Corner", trip_of(5, 100), own_web: 1)
  expect book.entries.map(entry => (entry.level_title, entry.own_web))
    == [("Leapfrog", none), ("Leapfrog", 2), ("Corner", 1)]
}
