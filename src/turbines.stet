// Rebuilds, from a log of state events, the periods in which turbines are known to be in a state.
part proofs/turbines

import ./spans { Span }

pub type State = running | slowing | stopped | starting | unknown

pub data Event { time: Moment, turbine: Text, state: State }

// The events may be in any order. Nothing is known from `end` on, though an event from then on may
// still show a lapse that started earlier.
pub data EventLog { events: List<Event>, end: Moment }

// The relevant turbines. With none, every period would count as both still and running.
pub type Turbines = List<Text> where it.size > 0

// The time between two of a turbine's events that show a restart or a stop to be missing. It could
// have come at any point, so the turbine's state is unknown throughout.
pub data Lapse { span: Span, from: State, to: State }

// A turbine has to start before it can slow down, and to stop before it can start.
table skips_a_change(from: State, to: State) -> Bool {
  :stopped | :slowing  => true
  :running | :starting => true
  _        | _         => false
}

// The exact rule for a lapse, which the periods and the cautions are proved to follow. The
// turbine's only report from the start of the lapse to its end is `from`, at the start. At the end
// it reported `to`, and perhaps other states too.
spec fn is_lapse(log: EventLog, turbine: Text, lapse: Lapse) -> Bool {
  skips_a_change(lapse.from, lapse.to)
    and lapse.span.start < log.end
    and log.events.has(Event { time: lapse.span.start, turbine, state: lapse.from })
    and log.events.has(Event { time: lapse.span.end, turbine, state: lapse.to })
    and every event in log.events {
      if event.turbine == turbine and lapse.span.start <= event.time < lapse.span.end {
        event.time == lapse.span.start and event.state == lapse.from
      }
    }
}

// The turbine's reports give this state throughout the span, and no lapse casts doubt on them.
pub spec fn is_known(log: EventLog, turbine: Text, state: State, span: Span) -> Bool {
  is_reported(log, turbine, state, span) and every lapse: Lapse {
    if is_lapse(log, turbine, lapse) { not lapse.span.overlaps(span) }
  }
}

// The turbine reported this state by the start of the span, and no other from then to its end.
spec fn is_reported(log: EventLog, turbine: Text, state: State, span: Span) -> Bool {
  span.end <= log.end and any event in log.events {
    event.turbine == turbine
      and event.state == state
      and event.time <= span.start
      and every other in log.events {
        if other.turbine == turbine and event.time <= other.time < span.end { other.state == state }
      }
  }
}

// The span shares no time with any in which the turbine must have restarted or stopped unlogged.
pub spec fn avoids_missing_events(log: EventLog, turbine: Text, span: Span) -> Bool {
  every first in log.events {
    every next in log.events {
      if first.turbine == turbine and shows_missing_event(log, first, next) {
        span.end <= first.time or next.time <= span.start
      }
    }
  }
}

// A turbine has nothing between these two events, though it can't go straight from one to the next.
// Where the log is said to end has no bearing on that.
//
// This states the harm that lapses are there to prevent, so don't merge it with is_lapse. That
// shares skips_a_change with the code, and has exceptions for conflicts and for the end of the log.
// This has neither, so a proof fails if a slip in one of those would let such time be used.
spec fn shows_missing_event(log: EventLog, first: Event, next: Event) -> Bool {
  first.turbine == next.turbine
    and first.time < next.time
    and (first.state, next.state) is (:stopped, :slowing) | (:running, :starting)
    and every other in log.events {
      not (other.turbine == first.turbine and first.time < other.time < next.time)
    }
}

// Returns, in order, the periods in which one turbine is known to be in a state.
pub fn EventLog.periods_of(self, turbine: Text, state: State) -> List<Span> {
  claim every period in result { is_known(self, turbine, state, period) }
  claim spans.are_apart(result)

  // No known time is left out, and no period is cut in two.
  claim every span: Span {
    if is_known(self, turbine, state, span) { spans.encloses(result, span) }
  }

  all_events = @events_of(turbine)
  events = @before_end(all_events)
  lapses = @lapses_among(turbine, all_events)
  lapse_starts = Set.of(lapses.map(lapse => lapse.span.start))
  prove every lapse in lapses { lapse_starts.has(lapse.span.start) }
  prove are_lapse_starts(self, turbine, lapse_starts)

  var periods = List<Span>(), since: Moment? = none, last_other: Moment? = none
  for at, event in events {
    invariant every done in events[..at] {
      if done.state != state or lapse_starts.has(done.time) {
        last_other is some(time) and done.time <= time
      }
    }

    invariant if last_other is some(time) { at > 0 and time <= events[at - 1].time }
    invariant if since is some(start) {
      (any done in events[..at] { done.state == state and done.time == start })
        and if last_other is some(time) { time < start }
    }

    invariant every period in periods { last_other is some(time) and period.end <= time }
    invariant every done in events[..at] {
      is_contradicted(events, lapse_starts, state, done.time)
        or (since is some(start) and start <= done.time)
        or any period in periods { period.start <= done.time < period.end }
    }

    // An event that starts a lapse ends a period, just as a different state does.
    if event.state != state or lapse_starts.has(event.time) {
      if since is some(start) and start < event.time {
        periods.push(Span { start, end: event.time })
      }

      since = none
      last_other = event.time
    } else if since is none and last_other != event.time {
      // An event that ties with a different state proves nothing, whichever row came first.
      since = event.time
    }
  }

  if since is some(start) { periods.push(Span { start, end: @end }) }
  prove every period in periods { is_reported(self, turbine, state, period) }
  prove every period in periods { is_known(self, turbine, state, period) } by {
    reported_time_is_known(self, turbine, state, lapse_starts, period)
  }

  proof known_time_is_in_periods(self, turbine, state, events, lapse_starts, periods)
  periods
}

// Returns, in order, the periods in which all these turbines are known to be in a state.
pub fn EventLog.periods_of_all(self, turbines: Turbines, state: State) -> List<Span> {
  claim every period in result {
    every turbine in turbines { is_known(self, turbine, state, period) }
  }

  claim spans.are_apart(result)
  claim every span: Span {
    if every turbine in turbines { is_known(self, turbine, state, span) } {
      spans.encloses(result, span)
    }
  }

  var periods = @periods_of(turbines[0], state)
  for at in 1..turbines.size {
    periods = spans.intersection(periods, @periods_of(turbines[at], state))
  }

  periods
}

// Returns, in order, the instants at which a turbine is logged in more than one state.
pub fn EventLog.conflicts(self, turbine: Text) -> List<Moment> {
  all_events = @events_of(turbine)
  events = @before_end(all_events)
  var times = List<Moment>()
  for at in 1..events.size {
    (earlier, event) = (events[at - 1], events[at])
    if earlier.time == event.time and earlier.state != event.state { times.push(event.time) }
  }

  times.dedup()
  times
}

// These are all of the turbine's lapses and no others, in order.
spec fn are_lapses(log: EventLog, turbine: Text, lapses: [Lapse]) -> Bool {
  (every lapse: Lapse { lapses.has(lapse) == is_lapse(log, turbine, lapse) })
    and every j in 0..lapses.size {
      every i in 0..j { lapses[i].span.end <= lapses[j].span.start }
    }
}

pub fn EventLog.lapses(self, turbine: Text) -> List<Lapse> {
  claim are_lapses(self, turbine, result)

  @lapses_among(turbine, @events_of(turbine))
}

// This takes the turbine's events from its caller, since gathering them is the slow part.
fn EventLog.lapses_among(self, turbine: Text, events: [Event]) -> List<Lapse> {
  proved require events == @events_of(turbine)
  claim are_lapses(self, turbine, result)

  instants = events.chunks_by(event => event.time)
  proof instants_are_whole(events)
  prove every event in @events {
    if event.turbine == turbine {
      any at in 0..instants.size { instants[at].has(event) }
    }
  }

  var lapses = List<Lapse>()
  for at in 1..instants.size {
    invariant every lapse in lapses { is_lapse(self, turbine, lapse) }
    invariant every lapse in lapses { lapse.span.end <= instants[at - 1][0].time }
    invariant every lapse: Lapse {
      if is_lapse(self, turbine, lapse) and lapse.span.end <= instants[at - 1][0].time {
        lapses.has(lapse)
      }
    }

    first = instants[at - 1][0]
    if first.time >= @end or instants[at - 1].any(event => event.state != first.state) { continue }
    next = instants[at].first_where(event => skips_a_change(first.state, event.state)) else continue
    span = Span { start: first.time, end: next.time }
    lapses.push(Lapse { span, from: first.state, to: next.state })
  }

  lapses
}

fn EventLog.events_of(self, turbine: Text) -> List<Event> {
  @events.filter(event => event.turbine == turbine).sorted_by(event => event.time)
}

// The events have to be in order.
fn EventLog.before_end(self, events: [Event]) -> [Event] {
  events[..events.partition_point(event => event.time < @end)]
}
