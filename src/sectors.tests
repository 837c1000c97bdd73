fn directions(text: Str) -> List<Int> {
  sector = Sector.read(text) else panic("that's a sector")
  List.filled_by(360, degrees => degrees).filter(degrees => sector.has(degrees))
}

test "a sector goes clockwise, and includes both bearings" {
  expect directions("10-12") == [10, 11, 12]
  expect directions("358-1") == [0, 1, 358, 359]
  expect directions("12-10").size == 359 and not directions("12-10").has(11)
  expect directions("11-10").size == 360
}

test "north is 0 or 360" {
  expect directions(each("0-2", "360-2")) == [0, 1, 2]
  expect directions(each("358-0", "358-360")) == [0, 358, 359]
}

test "a sector needs two different whole bearings" {
  for text in [
    "", "30", "30-", "-30", "30-30", "0-360", "360-0", "30-361", "-10-30", "10-20-30", "+10-30",
    "10.5-30", "10 - 30", "N-E", "99999999999999999999-30",
  ] {
    expect Sector.read(text) is none
  }
}
