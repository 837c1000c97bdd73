import ./fixtures { minutes, rules, series_of, survey_with_stop, wind_log }
import ./rain { Rain }
import ./shutdowns { Shutdown }
import ./stops { Outcome, Stop, stops_of }

fn measured(paired: Int, lost: [(Loss, Int)]) -> Outcome {
  :measured(Tally { paired, lost: Map.of_pairs(copy lost) })
}

test "each reading of a stop is paired or has a reason" {
  var survey = survey_with_stop(10, 20)
  survey.rain = series_of<Rain>([(0, 12, :dry), (12, 14, :wet), (14, 60, :dry)])
  survey.wind = wind_log([(0, 14, 6), (14, 15, 9), (16, 60, 6)])
  lost: List<(Loss, Int)> = [
    (:rejected(:trimmed), 2),
    (:rejected(:rain), 2),
    (:rejected(:wind_unknown), 1),
    (:unpaired(:wind_differs), 1),
  ]

  expect stops_of(survey, rules(trim: 1m)) == [
    Stop {
      span: minutes(10, 20),
      shutdown: Shutdown { runs_before: 1 },
      outcome: measured(4, lost),
    },
  ]
}

test "a long stop runs out of running readings, and then out of reach of them" {
  expect stops_of(survey_with_stop(2, 60), rules(max_gap: 10m))[0].outcome
    == measured(2, [(:unpaired(:running_taken), 9), (:unpaired(:nothing_running), 47)])
}

test "rain on both sides of a dry stop leaves nothing to compare with" {
  var survey = survey_with_stop(10, 20)
  survey.rain = series_of<Rain>([(0, 10, :wet), (10, 20, :dry), (20, 60, :wet)])
  expect stops_of(survey)[0].outcome == measured(0, [(:unpaired(:running_unusable), 10)])
}

test "a reading that rain kept from pairing at exactly the limit isn't called too far" {
  var survey = survey_with_stop(10, 30)
  chosen = rules(max_gap: 2m)
  expect stops_of(survey, chosen)[0].outcome is :measured(dry) and dry.paired == 5

  // Three readings at each end are within 2 minutes of a running one.
  survey.rain = series_of<Rain>([(0, 10, :wet), (10, 30, :dry), (30, 60, :wet)])
  expect stops_of(survey, chosen)[0].outcome
    == measured(0, [(:unpaired(:running_unusable), 6), (:unpaired(:nothing_running), 14)])
}
