// Rebuilds, from a log of state events, the periods in which turbines are known to be in a state.
part proofs/turbines

import ./spans { Span }

pub type State = running | slowing | stopped | starting | unknown

pub data Event { time: Moment, turbine: Text, state: State }

// The events may be in any order. Nothing is known from `end` on.
pub data EventLog { events: List<Event>, end: Moment }

// The relevant turbines. With none, every period would count as both still and running.
pub type Turbines = List<Text> where it.size > 0

// The turbine reported this state by the start of the span, and no other from then to its end.
pub spec fn is_known(log: EventLog, turbine: Text, state: State, span: Span) -> Bool {
  span.end <= log.end and any event in log.events {
    event.turbine == turbine
      and event.state == state
      and event.time <= span.start
      and every other in log.events {
        if other.turbine == turbine and event.time <= other.time < span.end { other.state == state }
      }
  }
}

// The span shares no time with any in which the turbine must have restarted or stopped unlogged.
pub spec fn avoids_missing_events(log: EventLog, turbine: Text, span: Span) -> Bool {
  every first in log.events {
    every next in log.events {
      if first.turbine == turbine and shows_missing_event(log, first, next) {
        span.end <= first.time or next.time <= span.start
      }
    }
  }
}

// A turbine has nothing between these two events, though it can't go straight from one to the next.
spec fn shows_missing_event(log: EventLog, first: Event, next: Event) -> Bool {
  first.turbine == next.turbine
    and first.time < next.time < log.end
    and (first.state, next.state) is (:stopped, :slowing) | (:running, :starting)
    and every other in log.events {
      not (other.turbine == first.turbine and first.time < other.time < next.time)
    }
}

// Returns, in order, the periods in which one turbine is known to be in a state.
pub fn EventLog.periods_of(self, turbine: Text, state: State) -> List<Span> {
  claim every period in result { is_known(self, turbine, state, period) }
  claim spans.are_apart(result)

  // No known time is left out, and no period is cut in two.
  claim every span: Span {
    if is_known(self, turbine, state, span) { spans.encloses(result, span) }
  }

  events = @events_of(turbine)

  var periods = List<Span>(), since: Moment? = none, last_other: Moment? = none
  for at, event in events {
    invariant every done in events[..at] {
      if done.state != state { last_other is some(time) and done.time <= time }
    }

    invariant if last_other is some(time) { at > 0 and time <= events[at - 1].time }
    invariant if since is some(start) {
      (any done in events[..at] { done.state == state and done.time == start })
        and if last_other is some(time) { time < start }
    }

    invariant every period in periods { last_other is some(time) and period.end <= time }
    invariant every done in events[..at] {
      is_contradicted(events, state, done.time)
        or (since is some(start) and start <= done.time)
        or any period in periods { period.start <= done.time < period.end }
    }

    if event.state != state {
      if since is some(start) and start < event.time {
        periods.push(Span { start, end: event.time })
      }

      since = none
      last_other = event.time
    } else if since is none and last_other != event.time {
      // An event that ties with a different state proves nothing, whichever row came first.
      since = event.time
    }
  }

  if since is some(start) { periods.push(Span { start, end: @end }) }
  proof known_time_is_in_periods(self, turbine, state, events, periods)
  periods
}

// Returns, in order, the periods in which all these turbines are known to be in a state.
pub fn EventLog.periods_of_all(self, turbines: Turbines, state: State) -> List<Span> {
  claim every period in result {
    every turbine in turbines { is_known(self, turbine, state, period) }
  }

  claim spans.are_apart(result)
  claim every span: Span {
    if every turbine in turbines { is_known(self, turbine, state, span) } {
      spans.encloses(result, span)
    }
  }

  var periods = @periods_of(turbines[0], state)
  for at in 1..turbines.size {
    periods = spans.intersection(periods, @periods_of(turbines[at], state))
  }

  periods
}

// Returns, in order, the instants at which a turbine is logged in more than one state.
pub fn EventLog.conflicts(self, turbine: Text) -> List<Moment> {
  events = @events_of(turbine)
  var times = List<Moment>()
  for at in 1..events.size {
    (earlier, event) = (events[at - 1], events[at])
    if earlier.time == event.time and earlier.state != event.state { times.push(event.time) }
  }

  times.dedup()
  times
}

fn EventLog.events_of(self, turbine: Text) -> List<Event> {
  @events
    .filter(event => event.turbine == turbine and event.time < @end)
    .sorted_by(event => event.time)
}
