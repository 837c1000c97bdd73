import ./fixtures { event_log, rules, minutes, series_of, survey_with_stop, wind_log }
import ./rain { Rain }
import ./turbines { State }

fn stops_of(survey: Survey, chosen: Rules = rules()) -> List<Stop> {
  find_stops(survey, pairing.find_pairs(survey, chosen), chosen)
}

fn measured(paired: Int, lost: [(Loss, Int)]) -> Outcome {
  :measured(Tally { paired, lost: Map.of_pairs(copy lost) })
}

// Three turbines that are running at first, and then have these events.
fn farm(events: [(Int, Text, State)]) -> Survey {
  var survey = survey_with_stop(10, 20)
  survey.turbines = ["A", "B", "C"]
  survey.events = event_log(60, events)
  survey.events.events += event_log(
    60,
    survey.turbines.map(name => (0, name, State.running)),
  ).events
  survey
}

test "each reading of a stop is paired or has a reason" {
  var survey = survey_with_stop(10, 20)
  survey.rain = series_of<Rain>([(0, 12, :dry), (12, 14, :wet), (14, 60, :dry)])
  survey.wind = wind_log([(0, 14, 6), (14, 15, 9), (16, 60, 6)])
  lost: List<(Loss, Int)> = [
    (:rejected(:trimmed), 2),
    (:rejected(:rain), 2),
    (:rejected(:wind_unknown), 1),
    (:unpaired(:wind_differs), 1),
  ]

  expect stops_of(survey, rules(trim: 1m)) == [
    Stop {
      span: minutes(10, 20),
      shutdown: Shutdown { runs_before: 1 },
      outcome: measured(4, lost),
    },
  ]
}

test "a stop that trimming leaves nothing of is too short" {
  expect stops_of(survey_with_stop(10, 14), rules(trim: 2m))[0].outcome == :too_short
}

test "a stop while the meter was off has no sound" {
  var survey = survey_with_stop(10, 20)
  survey.sound = series_of<Level>([(9, 10, 45), (20, 21, 45)])
  expect stops_of(survey)[0].outcome == :no_sound
}

test "a long stop runs out of running readings, and then out of reach of them" {
  expect stops_of(survey_with_stop(2, 60), rules(max_gap: 10m))[0].outcome
    == measured(2, [(:unpaired(:running_taken), 9), (:unpaired(:nothing_running), 47)])
}

test "rain on both sides of a dry stop leaves nothing to compare with" {
  var survey = survey_with_stop(10, 20)
  survey.rain = series_of<Rain>([(0, 10, :wet), (10, 20, :dry), (20, 60, :wet)])
  expect stops_of(survey)[0].outcome == measured(0, [(:unpaired(:running_unusable), 10)])
}

test "a reading that rain kept from pairing at exactly the limit isn't called too far" {
  var survey = survey_with_stop(10, 30)
  chosen = rules(max_gap: 2m)
  expect stops_of(survey, chosen)[0].outcome is :measured(dry) and dry.paired == 5

  // Three readings at each end are within 2 minutes of a running one.
  survey.rain = series_of<Rain>([(0, 10, :wet), (10, 30, :dry), (30, 60, :wet)])
  expect stops_of(survey, chosen)[0].outcome
    == measured(0, [(:unpaired(:running_unusable), 6), (:unpaired(:nothing_running), 14)])
}

test "a partial stop names the turbines that weren't known to stop" {
  survey = farm([(10, "A", :stopped), (12, "C", :unknown), (20, "A", :running)])
  outcome: Outcome = :partial(Holdouts { running: ["B"], unconfirmed: ["C"] })
  expect stops_of(survey)
    == [Stop { span: minutes(10, 20), shutdown: Shutdown { runs_before: 1 }, outcome }]
}

test "turbines that stop in turn make one partial stop" {
  survey = farm([
    (10, "A", :stopped),
    (15, "B", :stopped),
    (20, "A", :running),
    (20, "C", :stopped),
    (25, "B", :running),
    (30, "C", :running),
  ])

  expect stops_of(survey) == [
    Stop {
      span: minutes(10, 30),
      shutdown: Shutdown { runs_before: 1 },
      outcome: :partial(Holdouts {}),
    },
  ]
}

test "one turbine's long outage doesn't hide the other stops during it" {
  survey = farm([
    (5, "A", :stopped),
    (10, "B", :stopped),
    (15, "B", :running),
    (30, "B", :stopped),
    (32, "C", :stopped),
    (40, "B", :running),
  ])

  stops = stops_of(survey)
  expect stops.map(stop => stop.span) == [minutes(10, 15), minutes(32, 40)]
  expect stops[0].outcome == :partial(Holdouts { running: ["C"] })
}
