import ./fixtures { minute, minutes, survey_with_stop }

const trim = Trim { after_change: 2m, before_change: 1m }

fn starts(samples: [Sample]) -> List<Int> {
  samples.map(sample => (sample.reading.span.start - minute(0)) / 1m)
}

test "both ends of each period are trimmed" {
  survey = survey_with_stop(10, 16, log_end: 22)
  expect starts(survey.samples(:stopped, trim, Conditions {})) == [12, 13, 14]
  expect starts(survey.samples(:running, trim, Conditions {})) == [2, 3, 4, 5, 6, 7, 8, 18, 19, 20]
}

test "with no trim, a reading may touch the ends of its period" {
  samples = survey_with_stop(10, 13)
    .samples(:stopped, Trim { after_change: 0s, before_change: 0s }, Conditions {})
  expect starts(samples) == [10, 11, 12]
}

test "a trim that's longer than any log leaves nothing" {
  forever = Duration.from_ms(Int.max_value())
  samples = survey_with_stop(10, 30)
    .samples(:stopped, Trim { after_change: forever, before_change: forever }, Conditions {})
  expect samples.is_empty()
}

test "a reading is rejected with its reason" {
  var survey = survey_with_stop(10, 30)
  survey.rain = fixtures.series_of<Rain>([(0, 15, :dry), (15, 16, :wet), (17, 60, :dry)])
  survey.wind = fixtures.series_of([(0, 20, Wind { speed: 6, direction: none })])
  (at, reason) =
    each<(Int, Rejection)>((11, :trimmed), (15, :rain), (16, :rain_unknown), (20, :wind_unknown))

  expect survey.screen(survey.sound.readings[at], [minutes(10, 30)], trim, Conditions {})
    == :rejected(reason)
}
