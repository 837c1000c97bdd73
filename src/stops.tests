import ./fixtures { rules, series_of, survey_with_stop }

pub fn stops_of(survey: Survey, chosen: Rules = rules()) -> List<Stop> {
  find_stops(survey, pairing.find_pairs(survey, chosen), chosen)
}

test "a stop that trimming leaves nothing of is too short" {
  expect stops_of(survey_with_stop(10, 14), rules(trim: 2m))[0].outcome == :too_short
}

test "a stop while the meter was off has no sound" {
  var survey = survey_with_stop(10, 20)
  survey.sound = series_of<Level>([(9, 10, 45), (20, 21, 45)])
  expect stops_of(survey)[0].outcome == :no_sound
}
