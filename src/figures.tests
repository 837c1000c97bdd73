import ./binning { bin_of }
import ./surveys { Level }

test "the same means give the same figures, from any number of pairs" (levels: (Level, Level)) {
  few = bin_of(List.filled(3, levels))
  many = bin_of(List.filled(each(4..=12), levels))
  expect running(many) == running(few)
  expect background(many) == background(few)
  expect difference(many) == difference(few)
}

test "the turbines' level is rounded as a float would be printed, at every half hundredth" {
  for units in -40_000..=40_000 {
    decibels = F64(units) / 200.0
    expect turbine_level(decibels).text() == decibels.round_to(1).to_fixed(1)
  }
}
