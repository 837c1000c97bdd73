import ./fixtures { minutes, series_of }

fn gauge() -> Series<Rain> {
  series_of<Rain>([(0, 10, :dry), (10, 20, :dry), (20, 30, :wet), (30, 40, :dry), (45, 60, :dry)])
}

test "a span is dry if dry records cover all of it" {
  expect during(gauge(), each(minutes(0, 20), minutes(12, 13), minutes(30, 40))) == :dry
}

test "any overlap with rain makes a span wet" {
  expect during(gauge(), each(minutes(0, 21), minutes(29, 35), minutes(25, 60))) == :wet
}

test "a gap in the log isn't dry weather" {
  expect during(gauge(), each(minutes(-1, 5), minutes(35, 50), minutes(41, 42), minutes(55, 61)))
    is none
}
