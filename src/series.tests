import ./fixtures { minutes, series_of }

test "readings are put in order" {
  log = series_of([(20, 30, 3), (0, 10, 1), (10, 20, 2)])
  expect log.readings.map(reading => reading.value) == [1, 2, 3]
}

test "readings that overlap or repeat are refused" {
  expect series_of([(0, 10, 1), (20, 30, 2), (9, 15, 3)]) fails Overlap { line: 4, other_line: 2 }
  expect series_of([(0, 10, 1), (0, 10, 1)]) fails Overlap { line: 3, other_line: 2 }
}

test "a reading that only touches a span isn't during it" {
  log = series_of([(0, 10, 1), (10, 20, 2), (20, 30, 3)])
  expect log.during(minutes(10, 20)).map(reading => reading.value) == [2]
  expect log.during(minutes(9, 21)).map(reading => reading.value) == [1, 2, 3]
  expect log.during(minutes(30, 40)).is_empty()
}
