// Lists every stop, with its shutdown and what became of it. Nothing here changes which readings
// are paired, but levels do depend on this list, since a pair counts toward its stop's shutdown.
import ./losses { Comparison, Tally }
import ./pairing { Pair, Rules }
import ./partial_stops { Holdouts, are_holdouts, is_partial }
import ./series { Reading }
import ./shutdowns { Shutdown }
import ./spans { Span }
import ./surveys { Level, Survey, Trim, is_still }

// One entry in the report's list of stops. Those that have the same shutdown count as one.
pub data Stop { span: Span, shutdown: Shutdown, outcome: Outcome }

pub type Outcome = partial(Holdouts) | too_short | no_sound | measured(Tally)

pub fn Stop.is_usable(self) -> Bool { @outcome is :measured(tally) and tally.paired > 0 }

// Returns the stops in order. They don't overlap.
pub fn find_stops(survey: Survey, pairs: [Pair], rules: Rules) -> List<Stop> {
  proved require every pair in pairs { survey.sound.readings.has(pair.background.reading) }
  claim are_in_order(result)

  // The complete stops are just the time when every turbine is known to be stopped.
  claim every span: Span {
    is_still(survey, span)
      == any stop in result { stop.outcome is not :partial(_) and stop.span.contains(span) }
  }

  // Each turbine's own stop either has a complete stop in it, or is inside a partial one.
  claim every turbine in survey.turbines {
    every period in survey.events.periods_of(turbine, :stopped) {
      any stop in result {
        if stop.outcome is :partial(_) {
          stop.span.contains(period)
        } else {
          period.contains(stop.span)
        }
      }
    }
  }

  claim every stop in result {
    if stop.outcome is :partial(named) {
      is_partial(survey, stop.span) and are_holdouts(survey, stop.span, named)
    }
  }

  claim every stop in result { is_accounted_for(survey, pairs, rules.trim, stop) }

  // Two stops count as one unless all the turbines ran between them.
  claim every j in 0..result.size {
    every i in 0..j {
      (result[i].shutdown != result[j].shutdown)
        == shutdowns.runs_between(survey, result[i].span, result[j].span)
    }
  }

  running = survey.periods(:running)
  still = survey.periods(:stopped)
  comparison = Comparison.new(survey, running, pairs, rules)
  prove every reading in survey.sound.readings {
    comparison.paired_starts.has(reading.span.start) == is_paired(pairs, reading)
  }

  prove every span in still {
    survey.sound.during(span).count(reading => comparison.paired_starts.has(reading.span.start))
      == survey.sound.during(span).count(reading => is_paired(pairs, reading))
  }

  complete = still.map(span => Stop {
    span,
    shutdown: shutdowns.during(span, running),
    outcome: still_outcome(survey, span, rules.trim, comparison),
  })

  partial = partial_stops.find(survey, still, running)
  found = (complete + partial).sorted_by(stop => stop.span.start)
  proof shutdowns.runs_divide_stops(survey, running, found)
  found
}

fn still_outcome(survey: Survey, still: Span, trim: Trim, comparison: Comparison) -> Outcome {
  spec during = survey.sound.during(still)
  claim match result {
    :partial(_) => false
    :too_short => still.end - still.start <= trim.after_change + trim.before_change
    :no_sound => during.size == 0
    :measured(tally) => during.size > 0
      and tally.paired == during.count(reading => comparison.paired_starts.has(reading.span.start))
      and tally.paired + tally.lost.values().sum() == during.size
  }

  if still.length() <= trim.after_change + trim.before_change { return :too_short }
  if survey.sound.during(still).is_empty() { return :no_sound }
  :measured(comparison.tally(survey, still))
}

// Returns the number, from 1, of the stop that a pair's background reading is from.
pub fn stop_number(stops: [Stop], pair: Pair) -> Int {
  claim 1 <= result <= stops.size and stops[result - 1].span.overlaps(pair.background.reading.span)

  (from, to) = spans.find_overlapping(stops, pair.background.reading.span, stop => stop.span)
  if to != from + 1 { panic("a background reading is inside exactly one stop") }
  from + 1
}

// The spec functions below define the claims' terms.

// Each stop ends before any later one starts.
pub spec fn are_in_order(stops: [Stop]) -> Bool {
  every j in 0..stops.size {
    every i in 0..j { stops[i].span.end <= stops[j].span.start }
  }
}

// The outcome of a complete stop accounts for every sound reading during it.
spec fn is_accounted_for(survey: Survey, pairs: [Pair], trim: Trim, stop: Stop) -> Bool {
  readings = survey.sound.during(stop.span)
  match stop.outcome {
    :partial(_) => true
    :too_short => stop.span.end - stop.span.start <= trim.after_change + trim.before_change
    :no_sound => readings.size == 0
    :measured(tally) => readings.size > 0
      and tally.paired == readings.count(reading => is_paired(pairs, reading))
      and tally.paired + tally.lost.values().sum() == readings.size
  }
}

spec fn is_paired(pairs: [Pair], reading: Reading<Level>) -> Bool {
  any pair in pairs { pair.background.reading == reading }
}
