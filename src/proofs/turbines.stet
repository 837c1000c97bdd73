// Why no time in which a turbine's state is known is left out of its periods.
part of turbines

// One of the events reports a different state at that instant.
spec fn is_contradicted(events: [Event], state: State, time: Moment) -> Bool {
  any event in events { event.time == time and event.state != state }
}

// A known span follows an undisputed event. That event's period lasts until the state is
// contradicted or the log ends, and neither happens during the span.
proof fn known_time_is_in_periods(
  log: EventLog,
  turbine: Text,
  state: State,
  events: [Event],
  periods: [Span],
) {
  require every event in events { log.events.has(event) and event.turbine == turbine }
  require every event in log.events {
    if event.turbine == turbine and event.time < log.end { events.has(event) }
  }

  require every period in periods {
    period.end == log.end or is_contradicted(events, state, period.end)
  }

  require every event in events {
    is_contradicted(events, state, event.time)
      or any period in periods { period.start <= event.time < period.end }
  }

  claim every span: Span {
    if is_known(log, turbine, state, span) { spans.encloses(periods, span) }
  }
}
