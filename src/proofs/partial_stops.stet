// The steps from each turbine's periods to what the event log says of a partial stop.
part of partial_stops

spec fn are_histories(survey: Survey, histories: [History]) -> Bool {
  histories.size == survey.turbines.size and every at, history in histories {
    history.turbine == survey.turbines[at]
      and survey.events.periods_of(history.turbine, :stopped) returns _
      and survey.events.periods_of(history.turbine, :running) returns _
      and history.stopped == survey.events.periods_of(history.turbine, :stopped)
      and history.running == survey.events.periods_of(history.turbine, :running)
  }
}

// `alone` has just those of the turbines' stops that overlap no still period.
spec fn are_stops_alone(histories: [History], still: [Span], alone: [Span]) -> Bool {
  (every history in histories {
    every period in history.stopped {
      alone.has(period) or any span in still { span.overlaps(period) }
    }
  })
    and every period in alone {
      (any history in histories { history.stopped.has(period) })
        and every span in still { not span.overlaps(period) }
    }
}

spec fn follow_histories(named: Holdouts, histories: [History], span: Span) -> Bool {
  every turbine: Text {
    named.running.has(turbine) == (any history in histories {
      history.turbine == turbine and spans.encloses(history.running, span)
    })
      and named.unconfirmed.has(turbine) == any history in histories {
        history.turbine == turbine
          and not spans.encloses(history.running, span)
          and every period in history.stopped { not period.overlaps(span) }
      }
  }
}

proof fn lone_stops_are_joined(
  survey: Survey,
  histories: [History],
  still: [Span],
  alone: [Span],
  joined: [Span],
) {
  require are_histories(survey, histories), are_stops_alone(histories, still, alone)
  require every span in alone { spans.encloses(joined, span) }
  claim every turbine in survey.turbines {
    every period in survey.events.periods_of(turbine, :stopped) {
      (any span in still { span.overlaps(period) }) or spans.encloses(joined, period)
    }
  }
}

proof fn joined_stop_is_partial(
  survey: Survey,
  histories: [History],
  still: [Span],
  alone: [Span],
  joined: Span,
) {
  require are_histories(survey, histories), are_stops_alone(histories, still, alone)
  require every span: Span { is_still(survey, span) == spans.encloses(still, span) }
  require spans.is_filled(alone, joined)
  claim is_partial(survey, joined)
}

proof fn holdouts_are_true(survey: Survey, histories: [History], span: Span) {
  require are_histories(survey, histories)
  claim every named: Holdouts {
    if follow_histories(named, histories, span) { are_holdouts(survey, span, named) }
  }
}
