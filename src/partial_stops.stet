// Finds the turbines' own stops during which the farm was never still, and the turbines that kept
// each from being complete. A partial stop is listed in the report, but has no background readings.
part proofs/partial_stops

import ./shutdowns
import ./spans { Span }
import ./stops { Stop }
import ./surveys { Survey, is_still }
import ./turbines

// The turbines that kept a stop from being complete. With none in either list, each turbine
// stopped, but never all at once.
pub data Holdouts { running: List<Text> = [], unconfirmed: List<Text> = [] }

type History { turbine: Text, stopped: List<Span>, running: List<Span> }
  claim spans.are_apart(@stopped) and spans.are_apart(@running)

// Returns the partial stops in order. Those that overlap or touch are joined.
pub fn find(survey: Survey, still: [Span], running: [Span]) -> List<Stop> {
  proved require spans.are_apart(still), spans.are_apart(running)
  proved require every span: Span { is_still(survey, span) == spans.encloses(still, span) }
  claim every j in 0..result.size {
    every i in 0..j { result[i].span.end < result[j].span.start }
  }

  claim every turbine in survey.turbines {
    every period in survey.events.periods_of(turbine, :stopped) {
      (any span in still { span.overlaps(period) })
        or any stop in result { stop.span.contains(period) }
    }
  }

  claim every stop in result { is_partial(survey, stop.span) }
  claim every stop in result { shutdowns.is_during(stop.shutdown, stop.span, running) }
  claim every stop in result {
    stop.outcome is :partial(named) and are_holdouts(survey, stop.span, named)
  }

  histories = survey.turbines.map(turbine => History {
    turbine,
    stopped: survey.events.periods_of(turbine, :stopped),
    running: survey.events.periods_of(turbine, :running),
  })

  alone = stops_alone(histories, still)
  joined = spans.union(alone)
  proof lone_stops_are_joined(survey, histories, still, alone, joined)
  prove every span in joined { is_partial(survey, span) } by {
    joined_stop_is_partial(survey, histories, still, alone, span)
  }

  prove every span in joined {
    every named: Holdouts {
      if follow_histories(named, histories, span) { are_holdouts(survey, span, named) }
    }
  } by {
    holdouts_are_true(survey, histories, span)
  }

  joined.map(span => Stop {
    span,
    shutdown: shutdowns.during(span, running),
    outcome: :partial(holdouts(histories, span)),
  })
}

// Returns the turbines' own stops during which the farm was never still.
fn stops_alone(histories: [History], still: [Span]) -> List<Span> {
  proved require spans.are_apart(still)
  claim are_stops_alone(histories, still, result)

  periods = histories.flat_map(history => history.stopped)
  prove every history in histories {
    every period in history.stopped { periods.has(period) }
  }

  prove every period in periods {
    spans.overlapping(still, period).is_empty() == every span in still { not span.overlaps(period) }
  }

  periods.filter(span => spans.overlapping(still, span).is_empty())
}

fn holdouts(histories: [History], span: Span) -> Holdouts {
  claim follow_histories(result, histories, span)

  var found = Holdouts {}
  for history in histories {
    if spans.overlapping(history.running, span).any(period => period.contains(span)) {
      found.running.push(history.turbine)
    } else if spans.overlapping(history.stopped, span).is_empty() {
      found.unconfirmed.push(history.turbine)
    }
  }

  found
}

// The spec functions below define the claims' terms.

// In every part of the span some turbine is known to be stopped, but in none are they all.
pub spec fn is_partial(survey: Survey, span: Span) -> Bool {
  every part: Span {
    if span.overlaps(part) {
      not is_still(survey, part)
        and any turbine in survey.turbines { stops_during(survey, turbine, part) }
    }
  }
}

// These are all the turbines that ran throughout the span, and all the others with no known stop.
pub spec fn are_holdouts(survey: Survey, span: Span, named: Holdouts) -> Bool {
  every turbine: Text {
    is_relevant = survey.turbines.has(turbine)
    kept_running = turbines.is_known(survey.events, turbine, :running, span)
    named.running.has(turbine) == (is_relevant and kept_running)
      and named.unconfirmed.has(turbine)
        == (is_relevant and not kept_running and not stops_during(survey, turbine, span))
  }
}

// The turbine is known to be stopped for some of the span.
spec fn stops_during(survey: Survey, turbine: Text, span: Span) -> Bool {
  any other: Span {
    other.overlaps(span) and turbines.is_known(survey.events, turbine, :stopped, other)
  }
}
