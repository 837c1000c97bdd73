import ./fixtures { minutes, series_of }

fn blowing(speed: Speed, direction: Direction? = none) -> Wind { Wind { speed, direction } }

test "speeds are weighted by the time that they share with the span" {
  log = series_of([(0, 10, blowing(4)), (10, 20, blowing(8))])
  expect during(log, minutes(2, 3)) == blowing(4)
  expect during(log, minutes(7, 11)) == blowing(5)
  expect during(log, minutes(9, 12)) == blowing(6.67)
}

test "a single reading is its own mean" (wind: Wind) {
  expect during(series_of([(0, 10, wind)]), minutes(3, 10)) == wind
}

test "the mean of directions goes through north" {
  log = series_of([(0, 10, blowing(5, 340)), (10, 20, blowing(5, 10))])
  expect during(log, minutes(0, 20)) == blowing(5, 355)
}

test "opposite winds have no mean" {
  log = series_of([(0, 10, blowing(5, 90)), (10, 20, blowing(5, 270))])
  expect during(log, each(minutes(0, 20), minutes(0, 16))) is none
}

test "a gap in the log leaves the wind unknown" {
  log = series_of([(0, 10, blowing(5)), (11, 20, blowing(5))])
  expect during(log, each(minutes(5, 15), minutes(-1, 5), minutes(15, 21))) is none
}

test "winds are similar up to the tolerance and no further" {
  tolerance = Tolerance { speed: 0.5, angle: 30 }
  expect is_similar(blowing(5, 350), blowing(5.5, 20), tolerance)
  expect not is_similar(blowing(5, 350), blowing(5.51, 20), tolerance)
  expect not is_similar(blowing(5, 350), blowing(5.5, 21), tolerance)
  expect is_similar(blowing(5), blowing(4.5), tolerance)
}

// The mean of a wind that turns clockwise halfway through.
fn mean_of_turn(first: Direction, turn: Angle) -> Wind? {
  log = series_of([(0, 10, blowing(5, first)), (10, 20, blowing(5, (first + turn) % 360))])
  during(log, minutes(0, 20))
}

test "a mean of exactly the least steadiness is usable, from any side" {
  for first in 0..360 {
    expect mean_of_turn(first, 120) == blowing(5, (first + 60) % 360)
    expect mean_of_turn(first, 121) is none
  }
}

test "a mean halfway between two degrees rounds clockwise, from any side" {
  for first in 0..360 {
    expect mean_of_turn(first, 3) == blowing(5, (first + 2) % 360)
  }
}

test "the check on a mean direction refuses one that's outside those logged" {
  log = series_of([(0, 10, blowing(5, 350)), (10, 20, blowing(5, 20))])
  expect is_flanked(log.readings, each<Direction>(350, 0, 20))
  expect not is_flanked(log.readings, each<Direction>(349, 21, 185))
}

test "no two directions fail that check, however unevenly they're weighted" {
  for first in [0, 45, 179, 359] {
    for second in 0..360 {
      log = series_of([(0, 100_000, blowing(5, first)), (100_000, 200_000, blowing(5, second))])
      for end in [100_001, 133_333, 200_000] { _ = during(log, minutes(0, end)) }
      expect during(log, minutes(0, 100_001)) == blowing(5, first)
    }
  }
}
