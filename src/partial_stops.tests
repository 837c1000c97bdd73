import ./fixtures { event_log, minutes, survey_with_stop }
import ./shutdowns { Shutdown }
import ./stops { Outcome, stops_of }
import ./turbines { State }

// Three turbines that are running at first, and then have these events.
fn farm(events: [(Int, Text, State)]) -> Survey {
  var survey = survey_with_stop(10, 20)
  survey.turbines = ["A", "B", "C"]
  survey.events = event_log(60, events)
  survey.events.events += event_log(
    60,
    survey.turbines.map(name => (0, name, State.running)),
  ).events
  survey
}

test "a partial stop names the turbines that weren't known to stop" {
  survey = farm([(10, "A", :stopped), (12, "C", :unknown), (20, "A", :running)])
  outcome: Outcome = :partial(Holdouts { running: ["B"], unconfirmed: ["C"] })
  expect stops_of(survey)
    == [Stop { span: minutes(10, 20), shutdown: Shutdown { runs_before: 1 }, outcome }]
}

test "turbines that stop in turn make one partial stop" {
  survey = farm([
    (10, "A", :stopped),
    (15, "B", :stopped),
    (20, "A", :running),
    (20, "C", :stopped),
    (25, "B", :running),
    (30, "C", :running),
  ])

  expect stops_of(survey) == [
    Stop {
      span: minutes(10, 30),
      shutdown: Shutdown { runs_before: 1 },
      outcome: :partial(Holdouts {}),
    },
  ]
}

test "one turbine's long outage doesn't hide the other stops during it" {
  survey = farm([
    (5, "A", :stopped),
    (10, "B", :stopped),
    (15, "B", :running),
    (30, "B", :stopped),
    (32, "C", :stopped),
    (40, "B", :running),
  ])

  found = stops_of(survey)
  expect found.map(stop => stop.span) == [minutes(10, 15), minutes(32, 40)]
  expect found[0].outcome == :partial(Holdouts { running: ["C"] })
}
