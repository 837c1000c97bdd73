import ./fixtures { rules, minute, survey_with_stop, wind_log }

// Returns the minutes at which each pair's background and running readings start.
fn starts(pairs: [Pair]) -> List<(Int, Int)> {
  pairs.map(pair => (start_of(pair.background), start_of(pair.running)))
}

fn start_of(sample: Sample) -> Int { (sample.reading.span.start - minute(0)) / 1m }

test "each background reading takes the closest free running one" {
  expect starts(find_pairs(survey_with_stop(10, 14), rules()))
    == [(10, 9), (11, 8), (12, 14), (13, 15)]
}

test "a gap of exactly the limit is allowed, on either side" {
  expect starts(find_pairs(survey_with_stop(10, 20), rules(max_gap: 2m)))
    == [(10, 9), (11, 8), (17, 20), (18, 21), (19, 22)]
}

test "a closer reading in a different wind is passed over" {
  var survey = survey_with_stop(10, 12)
  survey.wind = wind_log([(0, 5, 6.5), (5, 10, 6.51), (10, 12, 6), (12, 60, 5.49)])
  expect starts(find_pairs(survey, rules())) == [(10, 4), (11, 3)]
}

test "two stops don't share the running reading between them" {
  var survey = survey_with_stop(0, 60)
  survey.events =
    fixtures.event_log(60, [(0, "A", :stopped), (5, "A", :running), (6, "A", :stopped)])

  expect starts(find_pairs(survey, rules())) == [(0, 5)]
}
