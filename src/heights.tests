fn height(text: Str) -> Height { Height.read(text) else panic("that's a height") }

fn all_heights() -> List<Height> {
  List.filled_by(2_901, at => Height { meters: Meters.units(100 + at) })
}

// What a speed is read as when there's no height.
fn as_logged(speed: F64) -> MetersPerSecond {
  MetersPerSecond.from_float(speed, :half_up) else panic("that's a speed")
}

test "a height is from 10 to 300, with at most one decimal" {
  for text in [
    "", "0", "9.9", "300.1", "1000", "-100", "+100", "80.25", "80.50", "80.", ".5", "80.x", "1e2",
    "1.e2", " 80", "80m", "78,5", "nan", "99999999999999999999",
  ] {
    expect Height.read(text) is none
  }
}

test "a height is printed with its decimal only if that isn't 0" {
  for tenths in 100..=3_000 {
    (whole, decimal) = (tenths / 10, tenths % 10)
    shortest = if decimal == 0 { "{whole}" } else { "{whole}.{decimal}" }
    expect height("{whole}.{decimal}").text() == shortest
    expect height(shortest).meters.units == tenths
  }
}

test "speeds that were converted by hand" {
  expect height("100").to_ten_meters(8.6) == 5.99
  expect height("78.5").to_ten_meters(8.3) == 5.98
  expect height("300").to_ten_meters(98.99) == 60.29
  expect height("10.1").to_ten_meters(98.99) == 98.80
}

test "a speed isn't rounded before it's converted" {
  expect as_logged(8.604) == 8.6 and height("100").to_ten_meters(8.604) == 6
}

test "a height of 10 changes no speed, even one that ends in a half" {
  expect height("10").to_ten_meters(6.495) == 6.5
  for thousandths in -4..=98_994 {
    speed = F64(thousandths) / 1_000.0
    expect height("10").to_ten_meters(speed).units == (thousandths + 5) / 10
  }
}

test "no height raises the slowest speeds or the fastest" {
  for logged_at in all_heights() {
    for speed in [-0.0049, 0.0, 0.0049, 0.005, 0.0149, 0.015, 98.99, 98.9949] {
      expect logged_at.to_ten_meters(speed) <= as_logged(speed)
    }
  }
}

type Thousandths = Int where 0 <= it < 98_995

test "a speed is never raised, and never gains from a greater height" (thousandths: Thousandths) {
  speed = F64(thousandths) / 1_000.0
  var ceiling = as_logged(speed)
  for logged_at in all_heights() {
    converted = logged_at.to_ten_meters(speed)
    expect converted <= ceiling
    ceiling = converted
  }
}
