import ./fixtures { minutes }
import ./series { Reading }
import ./surveys { Level, Sample }
import ./wind { Speed, Wind }

pub const criteria = Criteria { min_difference: 3, min_pairs: 3, min_stops: 2 }

fn sample(level: Level, speed: Speed, at: Int = 0) -> Sample {
  Sample {
    reading: Reading { span: minutes(at, at + 1), value: level, line: 2 },
    wind: Wind { speed, direction: none },
  }
}

fn stop_at(at: Int, shutdown: Int) -> Stop {
  Stop { span: minutes(at, at + 1), shutdown, outcome: :measured(stops.Tally { paired: 1 }) }
}

// Each row has a running level and a background level. They're dealt to the shutdowns in turn.
pub fn bin_of(levels: [(Level, Level)], stop_count: Int = 2) -> Bin {
  pairs = List.filled_by(levels.size, at => {
    Pair { running: sample(levels[at].0, 6), background: sample(levels[at].1, 6, at) }
  })

  bins(pairs, List.filled_by(levels.size, at => stop_at(at, at % stop_count)))[0]
}

fn turbine_level(levels: [(Level, Level)]) -> Text? {
  if bin_of(levels).estimate(criteria) is :separated(level) { level.to_fixed(2) } else { none }
}

test "the background's energy is subtracted" {
  expect turbine_level([(50, 40), (50, 40), (50, 40)]) == "49.54"
  expect turbine_level([(44, 37), (45, 38), (46, 39)]) == "44.03"
}

test "a difference of exactly the minimum is enough, and any less isn't" {
  expect turbine_level([(43.1, 40.1), (43.2, 40.2), (43.3, 40.3)]) == "40.18"
  expect bin_of([(43.1, 40.1), (43.2, 40.2), (43.29, 40.3)]).estimate(criteria)
    == :inconclusive(:small_difference)
}

test "a background that's louder than the turbines is inconclusive" {
  expect bin_of([(40, 50), (40, 50), (40, 50)]).estimate(criteria)
    == :inconclusive(:small_difference)
}

test "too few pairs are inconclusive, however large the difference" {
  expect bin_of([(60, 30), (60, 30)]).estimate(criteria) == :inconclusive(:too_few_pairs)
}

test "too few stops are inconclusive, after the pairs are counted and before the difference" {
  levels = List.filled<(Level, Level)>(3, (60, each<Level>(30, 60)))
  expect bin_of(levels, stop_count: 1).estimate(criteria) == :inconclusive(:too_few_stops)
  expect bin_of(levels[..2], stop_count: 1).estimate(criteria) == :inconclusive(:too_few_pairs)
}

test "one loud reading isn't taken for the turbines" {
  expect bin_of([(40, 40), (40, 40), (40, 40), (75, 40)]).estimate(criteria)
    == :inconclusive(:scattered)
}

test "the difference has to be more than twice its standard error" {
  // Differences of 2 and 6 have a mean of 4 and a standard error of 2.
  two_pairs = Criteria { ..criteria, min_pairs: 2, min_stops: 1 }
  expect bin_of([(42, 40), (46, 40)]).estimate(two_pairs) == :inconclusive(:scattered)
  expect bin_of([(42.01, 40), (46, 40)]).estimate(two_pairs) is :separated(_)
}

test "the difference has to hold with any one stop left out, unless one stop is enough" {
  // The third stop has differences of 9, and the others have 3, but for one that's given here.
  (last, holds) = each<(Level, Bool)>((43, true), (42.99, false))
  bin = bin_of([(43, 40), (43, 40), (49, 40), (43, 40), (last, 40), (49, 40)], stop_count: 3)
  level = bin.estimate(Criteria { ..criteria, min_stops: 1 })
  expect level is :separated(_)
  expect bin.estimate(Criteria { ..criteria, min_stops: each(2, 3) })
    == if holds { level } else { :inconclusive(:rests_on_one_stop) }
}

test "pairs are binned by the nearest whole speed" {
  speeds: List<(Speed, Speed)> = [(8, 8), (5.4, 5.6), (5.4, 5.59), (6.49, 6.49), (0, 0.2)]
  pairs = speeds.map(((a, b)) => Pair { running: sample(45, a), background: sample(38, b) })
  expect bins(pairs, [stop_at(0, 0)]).map(bin => (bin.speed, bin.pairs.size))
    == [(0, 1), (5, 1), (6, 2), (8, 1)]
}

test "the same means give the same level, from any number of pairs" (
  running: Level,
  background: Level,
) {
  few = bin_of(List.filled(3, (running, background)))
  many = bin_of(List.filled(each(4..=12), (running, background)))
  expect many.estimate(criteria) == few.estimate(criteria)
}
