// Lists every stop, and explains what became of it. Nothing here changes which readings are paired.
part proofs/stops

import ./losses { Comparison, Tally }
import ./pairing { Pair, Rules }
import ./series { Reading }
import ./shutdowns { Shutdown }
import ./spans { Span }
import ./surveys { Level, Survey, Trim }
import ./turbines

// One entry in the report's list of stops. Those that have the same shutdown count as one.
pub data Stop { span: Span, shutdown: Shutdown, outcome: Outcome }

pub type Outcome = partial(Holdouts) | too_short | no_sound | measured(Tally)

pub fn Stop.is_usable(self) -> Bool { @outcome is :measured(tally) and tally.paired > 0 }

// The turbines that kept a stop from being complete. With none in either list, each turbine
// stopped, but never all at once.
pub data Holdouts { running: List<Text> = [], unconfirmed: List<Text> = [] }

spec fn is_still(survey: Survey, span: Span) -> Bool {
  every turbine in survey.turbines { turbines.is_known(survey.events, turbine, :stopped, span) }
}

spec fn is_running(survey: Survey, span: Span) -> Bool {
  every turbine in survey.turbines { turbines.is_known(survey.events, turbine, :running, span) }
}

// At some time after one span and before the other, all the turbines are known to be running.
spec fn runs_between(survey: Survey, earlier: Span, later: Span) -> Bool {
  any span: Span {
    earlier.end <= span.start and span.end <= later.start and is_running(survey, span)
  }
}

// The turbine is known to be stopped for some of the span.
spec fn stops_during(survey: Survey, turbine: Text, span: Span) -> Bool {
  any other: Span {
    other.overlaps(span) and turbines.is_known(survey.events, turbine, :stopped, other)
  }
}

// In every part of the span some turbine is known to be stopped, but in none are they all.
spec fn is_partial(survey: Survey, span: Span) -> Bool {
  every part: Span {
    if span.overlaps(part) {
      not is_still(survey, part)
        and any turbine in survey.turbines { stops_during(survey, turbine, part) }
    }
  }
}

// These are all the turbines that ran throughout the span, and all the others with no known stop.
spec fn are_holdouts(survey: Survey, span: Span, named: Holdouts) -> Bool {
  every turbine: Text {
    is_relevant = survey.turbines.has(turbine)
    kept_running = turbines.is_known(survey.events, turbine, :running, span)
    named.running.has(turbine) == (is_relevant and kept_running)
      and named.unconfirmed.has(turbine)
        == (is_relevant and not kept_running and not stops_during(survey, turbine, span))
  }
}

// The outcome of a complete stop accounts for every sound reading during it.
spec fn is_accounted_for(survey: Survey, pairs: [Pair], trim: Trim, stop: Stop) -> Bool {
  readings = survey.sound.during(stop.span)
  match stop.outcome {
    :partial(_) => true
    :too_short => stop.span.end - stop.span.start <= trim.after_change + trim.before_change
    :no_sound => readings.size == 0
    :measured(tally) => readings.size > 0
      and tally.paired == readings.count(reading => is_paired(pairs, reading))
      and tally.paired + tally.lost.values().sum() == readings.size
  }
}

spec fn is_paired(pairs: [Pair], reading: Reading<Level>) -> Bool {
  any pair in pairs { pair.background.reading == reading }
}

// Each stop ends before any later one starts.
pub spec fn are_in_order(stops: [Stop]) -> Bool {
  every j in 0..stops.size {
    every i in 0..j { stops[i].span.end <= stops[j].span.start }
  }
}

// Returns the stops in order. They don't overlap.
pub fn find_stops(survey: Survey, pairs: [Pair], rules: Rules) -> List<Stop> {
  proved require every pair in pairs { survey.sound.readings.has(pair.background.reading) }
  claim are_in_order(result)

  // The complete stops are just the time when every turbine is known to be stopped.
  claim every span: Span {
    is_still(survey, span)
      == any stop in result { stop.outcome is not :partial(_) and stop.span.contains(span) }
  }

  // Each turbine's own stop either has a complete stop in it, or is inside a partial one.
  claim every turbine in survey.turbines {
    every period in survey.events.periods_of(turbine, :stopped) {
      any stop in result {
        if stop.outcome is :partial(_) {
          stop.span.contains(period)
        } else {
          period.contains(stop.span)
        }
      }
    }
  }

  claim every stop in result {
    if stop.outcome is :partial(named) {
      is_partial(survey, stop.span) and are_holdouts(survey, stop.span, named)
    }
  }

  claim every stop in result { is_accounted_for(survey, pairs, rules.trim, stop) }

  // Two stops count as one unless all the turbines ran between them.
  claim every j in 0..result.size {
    every i in 0..j {
      (result[i].shutdown != result[j].shutdown)
        == runs_between(survey, result[i].span, result[j].span)
    }
  }

  running = survey.periods(:running)
  still = survey.periods(:stopped)
  comparison = Comparison.new(survey, running, pairs, rules)
  prove every reading in survey.sound.readings {
    comparison.paired_starts.has(reading.span.start) == is_paired(pairs, reading)
  }

  prove every span in still {
    survey.sound.during(span).count(reading => comparison.paired_starts.has(reading.span.start))
      == survey.sound.during(span).count(reading => is_paired(pairs, reading))
  }

  complete = still.map(span => Stop {
    span,
    shutdown: shutdowns.during(span, running),
    outcome: still_outcome(survey, span, rules.trim, comparison),
  })

  found = (complete + partial_stops(survey, still, running)).sorted_by(stop => stop.span.start)
  proof shutdowns_are_apart(survey, running, found)
  found
}

// Returns the number, from 1, of the stop that a pair's background reading is from.
pub fn stop_number(stops: [Stop], pair: Pair) -> Int {
  claim 1 <= result <= stops.size and stops[result - 1].span.overlaps(pair.background.reading.span)

  (from, to) = spans.find_overlapping(stops, pair.background.reading.span, stop => stop.span)
  if to != from + 1 { panic("a background reading is inside exactly one stop") }
  from + 1
}

type History { turbine: Text, stopped: List<Span>, running: List<Span> }
  claim spans.are_apart(@stopped) and spans.are_apart(@running)

// A turbine's stop is partial if the farm was never still during it. Those that overlap are joined.
fn partial_stops(survey: Survey, still: [Span], running: [Span]) -> List<Stop> {
  proved require spans.are_apart(still), spans.are_apart(running)
  proved require every span: Span { is_still(survey, span) == spans.encloses(still, span) }
  claim every j in 0..result.size {
    every i in 0..j { result[i].span.end < result[j].span.start }
  }

  claim every turbine in survey.turbines {
    every period in survey.events.periods_of(turbine, :stopped) {
      (any span in still { span.overlaps(period) })
        or any stop in result { stop.span.contains(period) }
    }
  }

  claim every stop in result { is_partial(survey, stop.span) }
  claim every stop in result { shutdowns.is_during(stop.shutdown, stop.span, running) }
  claim every stop in result {
    stop.outcome is :partial(named) and are_holdouts(survey, stop.span, named)
  }

  histories = survey.turbines.map(turbine => History {
    turbine,
    stopped: survey.events.periods_of(turbine, :stopped),
    running: survey.events.periods_of(turbine, :running),
  })

  alone = stops_alone(histories, still)
  joined = spans.union(alone)
  proof lone_stops_are_joined(survey, histories, still, alone, joined)
  prove every span in joined { is_partial(survey, span) } by {
    joined_stop_is_partial(survey, histories, still, alone, span)
  }

  prove every span in joined {
    every named: Holdouts {
      if follow_histories(named, histories, span) { are_holdouts(survey, span, named) }
    }
  } by {
    holdouts_are_true(survey, histories, span)
  }

  joined.map(span => Stop {
    span,
    shutdown: shutdowns.during(span, running),
    outcome: :partial(holdouts(histories, span)),
  })
}

// Returns the turbines' own stops during which the farm was never still.
fn stops_alone(histories: [History], still: [Span]) -> List<Span> {
  proved require spans.are_apart(still)
  claim are_stops_alone(histories, still, result)

  periods = histories.flat_map(history => history.stopped)
  prove every history in histories {
    every period in history.stopped { periods.has(period) }
  }

  prove every period in periods {
    spans.overlapping(still, period).is_empty() == every span in still { not span.overlaps(period) }
  }

  periods.filter(span => spans.overlapping(still, span).is_empty())
}

fn holdouts(histories: [History], span: Span) -> Holdouts {
  claim follow_histories(result, histories, span)

  var found = Holdouts {}
  for history in histories {
    if spans.overlapping(history.running, span).any(period => period.contains(span)) {
      found.running.push(history.turbine)
    } else if spans.overlapping(history.stopped, span).is_empty() {
      found.unconfirmed.push(history.turbine)
    }
  }

  found
}

fn still_outcome(survey: Survey, still: Span, trim: Trim, comparison: Comparison) -> Outcome {
  spec during = survey.sound.during(still)
  claim match result {
    :partial(_) => false
    :too_short => still.end - still.start <= trim.after_change + trim.before_change
    :no_sound => during.size == 0
    :measured(tally) => during.size > 0
      and tally.paired == during.count(reading => comparison.paired_starts.has(reading.span.start))
      and tally.paired + tally.lost.values().sum() == during.size
  }

  if still.length() <= trim.after_change + trim.before_change { return :too_short }
  if survey.sound.during(still).is_empty() { return :no_sound }
  :measured(comparison.tally(survey, still))
}
