// Why no time in which a turbine's state is known is left out of its periods.
part of turbines

spec fn are_lapse_starts(log: EventLog, turbine: Text, starts: Set<Moment>) -> Bool {
  every time: Moment {
    starts.has(time)
      == any lapse: Lapse { is_lapse(log, turbine, lapse) and lapse.span.start == time }
  }
}

// At that instant, one of the events reports a different state or starts a lapse.
spec fn is_contradicted(
  events: [Event],
  lapse_starts: Set<Moment>,
  state: State,
  time: Moment,
) -> Bool {
  any event in events {
    event.time == time and (event.state != state or lapse_starts.has(time))
  }
}

// A lapse has no events inside it, so it can't have started before a span that starts at an event.
proof fn reported_time_is_known(
  log: EventLog,
  turbine: Text,
  state: State,
  lapse_starts: Set<Moment>,
  span: Span,
) {
  require are_lapse_starts(log, turbine, lapse_starts), is_reported(log, turbine, state, span)
  require any event in log.events { event.turbine == turbine and event.time == span.start }
  require every event in log.events {
    if event.turbine == turbine and span.start <= event.time < span.end {
      not lapse_starts.has(event.time)
    }
  }

  claim is_known(log, turbine, state, span)
}

// A known span follows an undisputed event. That event's period lasts until the state is
// contradicted or the log ends, and neither happens during the span.
proof fn known_time_is_in_periods(
  log: EventLog,
  turbine: Text,
  state: State,
  events: [Event],
  lapse_starts: Set<Moment>,
  periods: [Span],
) {
  require are_lapse_starts(log, turbine, lapse_starts)
  require every event in events { log.events.has(event) and event.turbine == turbine }
  require every event in log.events {
    if event.turbine == turbine and event.time < log.end { events.has(event) }
  }

  require every period in periods {
    period.end == log.end or is_contradicted(events, lapse_starts, state, period.end)
  }

  require every event in events {
    is_contradicted(events, lapse_starts, state, event.time)
      or any period in periods { period.start <= event.time < period.end }
  }

  claim every span: Span {
    if is_known(log, turbine, state, span) { spans.encloses(periods, span) }
  }
}

// Events that are in order fall into one group for each instant, and the groups are in order too.
proof fn instants_are_whole(events: [Event]) {
  require every j in 0..events.size {
    every i in 0..j { events[i].time <= events[j].time }
  }

  spec instants = events.chunks_by(event => event.time)
  claim every instant in instants {
    every event in instant { events.has(event) and event.time == instant[0].time }
  }

  claim every event in events {
    any instant in instants { instant.has(event) }
  }

  claim every j in 0..instants.size {
    every i in 0..j { instants[i][0].time < instants[j][0].time }
  }

  if events.size > 0 { instants_are_whole(events[instants[0].size..]) }
}

// Two such events enclose a lapse, unless the first is in conflict and so proves nothing anyway.
pub proof fn known_time_avoids_missing_events(
  log: EventLog,
  turbine: Text,
  state: State,
  span: Span,
) {
  require is_known(log, turbine, state, span)
  claim avoids_missing_events(log, turbine, span)

  prove every first in log.events {
    every next in log.events {
      if first.turbine == turbine
          and shows_missing_event(log, first, next)
          and first.time < span.end
          and span.start < next.time {
        is_lapse(log, turbine, Lapse {
          span: Span { start: first.time, end: next.time },
          from: first.state,
          to: next.state,
        })
      }
    }
  }
}
