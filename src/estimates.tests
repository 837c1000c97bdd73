import ./binning { bin_of }
import ./surveys { Level }

pub const criteria = Criteria { min_difference: 3, min_pairs: 3, min_shutdowns: 2 }

fn turbine_level(levels: [(Level, Level)]) -> Text? {
  if estimate(bin_of(levels), criteria) is :separated(level) { level.to_fixed(2) } else { none }
}

test "the background's energy is subtracted" {
  expect turbine_level([(50, 40), (50, 40), (50, 40)]) == "49.54"
  expect turbine_level([(44, 37), (45, 38), (46, 39)]) == "44.03"
}

test "a difference of exactly the minimum is enough, and any less isn't" {
  expect turbine_level([(43.1, 40.1), (43.2, 40.2), (43.3, 40.3)]) == "40.18"
  expect estimate(bin_of([(43.1, 40.1), (43.2, 40.2), (43.29, 40.3)]), criteria)
    == :inconclusive(:small_difference)
}

test "a background that's louder than the turbines is inconclusive" {
  expect estimate(bin_of([(40, 50), (40, 50), (40, 50)]), criteria)
    == :inconclusive(:small_difference)
}

test "too few pairs are inconclusive, however large the difference" {
  expect estimate(bin_of([(60, 30), (60, 30)]), criteria) == :inconclusive(:too_few_pairs)
}

test "too few shutdowns are inconclusive, after the pairs are counted and before the difference" {
  levels = List.filled<(Level, Level)>(3, (60, each<Level>(30, 60)))
  expect estimate(bin_of(levels, shutdown_count: 1), criteria) == :inconclusive(:too_few_shutdowns)
  expect estimate(bin_of(levels[..2], shutdown_count: 1), criteria) == :inconclusive(:too_few_pairs)
}

test "one loud reading isn't taken for the turbines" {
  expect estimate(bin_of([(40, 40), (40, 40), (40, 40), (75, 40)]), criteria)
    == :inconclusive(:scattered)
}

test "the difference has to be more than twice its standard error" {
  // Differences of 2 and 6 have a mean of 4 and a standard error of 2.
  two_pairs = Criteria { ..criteria, min_pairs: 2, min_shutdowns: 1 }
  expect estimate(bin_of([(42, 40), (46, 40)]), two_pairs) == :inconclusive(:scattered)
  expect estimate(bin_of([(42.01, 40), (46, 40)]), two_pairs) is :separated(_)
}

test "the difference has to hold with any one shutdown left out, unless one is enough" {
  // The third shutdown has differences of 9, and the others have 3, but for one that's given here.
  (last, holds) = each<(Level, Bool)>((43, true), (42.99, false))
  bin = bin_of([(43, 40), (43, 40), (49, 40), (43, 40), (last, 40), (49, 40)], shutdown_count: 3)
  level = estimate(bin, Criteria { ..criteria, min_shutdowns: 1 })
  expect level is :separated(_)
  expect estimate(bin, Criteria { ..criteria, min_shutdowns: each(2, 3) })
    == if holds { level } else { :inconclusive(:rests_on_one_shutdown) }
}

test "the same means give the same level, from any number of pairs" (
  running: Level,
  background: Level,
) {
  few = bin_of(List.filled(3, (running, background)))
  many = bin_of(List.filled(each(4..=12), (running, background)))
  expect estimate(many, criteria) == estimate(few, criteria)
}
