// Lists every stop, and explains what became of it. Nothing here changes which readings are paired.
part proofs/stops

import ./pairing { Rules, Pair }
import ./pools { Pool }
import ./series { Reading }
import ./shutdowns { Shutdown }
import ./spans { Span }
import ./surveys { Level, Rejection, Sample, Survey, Trim }
import ./turbines

// One entry in the report's list of stops. Those that have the same shutdown count as one.
pub data Stop { span: Span, shutdown: Shutdown, outcome: Outcome }

pub type Outcome = partial(Holdouts) | too_short | no_sound | measured(Tally)

pub fn Stop.is_usable(self) -> Bool { @outcome is :measured(tally) and tally.paired > 0 }

// The turbines that kept a stop from being complete. With none in either list, each turbine
// stopped, but never all at once.
pub data Holdouts { running: List<Text> = [], unconfirmed: List<Text> = [] }

// What became of the sound readings during a stop.
pub data Tally { paired: Int = 0, lost: Map<Loss, Int> = Map() }

pub type Loss = rejected(Rejection) | unpaired(Miss)

// Why a usable background reading found no partner.
pub type Miss = nothing_running | running_unusable | wind_differs | running_taken

// What a still period's readings had to choose from, and which of them were paired.
type Comparison {
  running_periods: List<Span>,
  running_samples: List<Sample>,
  paired_starts: Set<Moment>,
  rules: Rules,
}
  claim surveys.is_in_order(@running_samples)

spec fn is_still(survey: Survey, span: Span) -> Bool {
  every turbine in survey.turbines { turbines.is_known(survey.events, turbine, :stopped, span) }
}

spec fn is_running(survey: Survey, span: Span) -> Bool {
  every turbine in survey.turbines { turbines.is_known(survey.events, turbine, :running, span) }
}

// At some time after one span and before the other, all the turbines are known to be running.
spec fn runs_between(survey: Survey, earlier: Span, later: Span) -> Bool {
  any span: Span {
    earlier.end <= span.start and span.end <= later.start and is_running(survey, span)
  }
}

// The turbine is known to be stopped for some of the span.
spec fn stops_during(survey: Survey, turbine: Text, span: Span) -> Bool {
  any other: Span {
    other.overlaps(span) and turbines.is_known(survey.events, turbine, :stopped, other)
  }
}

// In every part of the span some turbine is known to be stopped, but in none are they all.
spec fn is_partial(survey: Survey, span: Span) -> Bool {
  every part: Span {
    if span.overlaps(part) {
      not is_still(survey, part)
        and any turbine in survey.turbines { stops_during(survey, turbine, part) }
    }
  }
}

// These are all the turbines that ran throughout the span, and all the others with no known stop.
spec fn are_holdouts(survey: Survey, span: Span, named: Holdouts) -> Bool {
  every turbine: Text {
    is_relevant = survey.turbines.has(turbine)
    kept_running = turbines.is_known(survey.events, turbine, :running, span)
    named.running.has(turbine) == (is_relevant and kept_running)
      and named.unconfirmed.has(turbine)
        == (is_relevant and not kept_running and not stops_during(survey, turbine, span))
  }
}

// The outcome of a complete stop accounts for every sound reading during it.
spec fn is_accounted_for(survey: Survey, pairs: [Pair], trim: Trim, stop: Stop) -> Bool {
  readings = survey.sound.during(stop.span)
  match stop.outcome {
    :partial(_) => true
    :too_short => stop.span.end - stop.span.start <= trim.after_change + trim.before_change
    :no_sound => readings.size == 0
    :measured(tally) => readings.size > 0
      and tally.paired == readings.count(reading => is_paired(pairs, reading))
      and tally.paired + tally.lost.values().sum() == readings.size
  }
}

spec fn is_paired(pairs: [Pair], reading: Reading<Level>) -> Bool {
  any pair in pairs { pair.background.reading == reading }
}

// Each stop ends before any later one starts.
pub spec fn are_in_order(stops: [Stop]) -> Bool {
  every j in 0..stops.size {
    every i in 0..j { stops[i].span.end <= stops[j].span.start }
  }
}

// Returns the stops in order. They don't overlap.
pub fn find_stops(survey: Survey, pairs: [Pair], rules: Rules) -> List<Stop> {
  proved require every pair in pairs { survey.sound.readings.has(pair.background.reading) }
  claim are_in_order(result)

  // The complete stops are just the time when every turbine is known to be stopped.
  claim every span: Span {
    is_still(survey, span)
      == any stop in result { stop.outcome is not :partial(_) and stop.span.contains(span) }
  }

  // Each turbine's own stop either has a complete stop in it, or is inside a partial one.
  claim every turbine in survey.turbines {
    every period in survey.events.periods_of(turbine, :stopped) {
      any stop in result {
        if stop.outcome is :partial(_) {
          stop.span.contains(period)
        } else {
          period.contains(stop.span)
        }
      }
    }
  }

  claim every stop in result {
    if stop.outcome is :partial(named) {
      is_partial(survey, stop.span) and are_holdouts(survey, stop.span, named)
    }
  }

  claim every stop in result { is_accounted_for(survey, pairs, rules.trim, stop) }

  // Two stops count as one unless all the turbines ran between them.
  claim every j in 0..result.size {
    every i in 0..j {
      (result[i].shutdown != result[j].shutdown)
        == runs_between(survey, result[i].span, result[j].span)
    }
  }

  comparison = Comparison {
    running_periods: survey.periods(:running),
    running_samples: survey.samples(:running, rules.trim, rules.conditions),
    paired_starts: Set.of(pairs.map(pair => pair.background.reading.span.start)),
    rules,
  }

  still = survey.periods(:stopped)
  prove every reading in survey.sound.readings {
    comparison.paired_starts.has(reading.span.start) == is_paired(pairs, reading)
  }

  prove every span in still {
    survey.sound.during(span).count(reading => comparison.paired_starts.has(reading.span.start))
      == survey.sound.during(span).count(reading => is_paired(pairs, reading))
  }

  running = comparison.running_periods
  complete = still.map(span => Stop {
    span,
    shutdown: shutdowns.during(span, running),
    outcome: comparison.outcome(survey, span),
  })

  found = (complete + partial_stops(survey, still, running)).sorted_by(stop => stop.span.start)
  proof shutdowns_are_apart(survey, running, found)
  found
}

// Returns the number, from 1, of the stop that a pair's background reading is from.
pub fn stop_number(stops: [Stop], pair: Pair) -> Int {
  claim 1 <= result <= stops.size and stops[result - 1].span.overlaps(pair.background.reading.span)

  (from, to) = spans.find_overlapping(stops, pair.background.reading.span, stop => stop.span)
  if to != from + 1 { panic("a background reading is inside exactly one stop") }
  from + 1
}

type History { turbine: Text, stopped: List<Span>, running: List<Span> }
  claim spans.are_apart(@stopped) and spans.are_apart(@running)

// A turbine's stop is partial if the farm was never still during it. Those that overlap are joined.
fn partial_stops(survey: Survey, still: [Span], running: [Span]) -> List<Stop> {
  proved require spans.are_apart(still), spans.are_apart(running)
  proved require every span: Span { is_still(survey, span) == spans.encloses(still, span) }
  claim every j in 0..result.size {
    every i in 0..j { result[i].span.end < result[j].span.start }
  }

  claim every turbine in survey.turbines {
    every period in survey.events.periods_of(turbine, :stopped) {
      (any span in still { span.overlaps(period) })
        or any stop in result { stop.span.contains(period) }
    }
  }

  claim every stop in result { is_partial(survey, stop.span) }
  claim every stop in result { shutdowns.is_during(stop.shutdown, stop.span, running) }
  claim every stop in result {
    stop.outcome is :partial(named) and are_holdouts(survey, stop.span, named)
  }

  histories = survey.turbines.map(turbine => History {
    turbine,
    stopped: survey.events.periods_of(turbine, :stopped),
    running: survey.events.periods_of(turbine, :running),
  })

  alone = stops_alone(histories, still)
  joined = spans.union(alone)
  proof lone_stops_are_joined(survey, histories, still, alone, joined)
  prove every span in joined { is_partial(survey, span) } by {
    joined_stop_is_partial(survey, histories, still, alone, span)
  }

  prove every span in joined {
    every named: Holdouts {
      if follow_histories(named, histories, span) { are_holdouts(survey, span, named) }
    }
  } by {
    holdouts_are_true(survey, histories, span)
  }

  joined.map(span => Stop {
    span,
    shutdown: shutdowns.during(span, running),
    outcome: :partial(holdouts(histories, span)),
  })
}

// Returns the turbines' own stops during which the farm was never still.
fn stops_alone(histories: [History], still: [Span]) -> List<Span> {
  proved require spans.are_apart(still)
  claim are_stops_alone(histories, still, result)

  periods = histories.flat_map(history => history.stopped)
  prove every history in histories {
    every period in history.stopped { periods.has(period) }
  }

  prove every period in periods {
    spans.overlapping(still, period).is_empty() == every span in still { not span.overlaps(period) }
  }

  periods.filter(span => spans.overlapping(still, span).is_empty())
}

fn holdouts(histories: [History], span: Span) -> Holdouts {
  claim follow_histories(result, histories, span)

  var found = Holdouts {}
  for history in histories {
    if spans.overlapping(history.running, span).any(period => period.contains(span)) {
      found.running.push(history.turbine)
    } else if spans.overlapping(history.stopped, span).is_empty() {
      found.unconfirmed.push(history.turbine)
    }
  }

  found
}

fn Comparison.outcome(self, survey: Survey, still: Span) -> Outcome {
  spec during = survey.sound.during(still)
  claim match result {
    :partial(_) => false
    :too_short => still.end - still.start <= @rules.trim.after_change + @rules.trim.before_change
    :no_sound => during.size == 0
    :measured(tally) => during.size > 0
      and tally.paired == during.count(reading => @paired_starts.has(reading.span.start))
      and tally.paired + tally.lost.values().sum() == during.size
  }

  if still.length() <= @rules.trim.after_change + @rules.trim.before_change { return :too_short }
  readings = survey.sound.during(still)
  if readings.is_empty() { return :no_sound }

  // Nothing in this pool is used, so it shows what each reading could have had.
  (from, to) = pools.find_nearby(@running_samples, still, @rules.max_gap)
  var pool = Pool.new(@running_samples[from..to], @rules.wind)
  var tally = Tally {}
  for at, reading in readings {
    invariant tally.paired == readings[..at].count(done => @paired_starts.has(done.span.start))
    invariant tally.paired + tally.lost.values().sum() == at
    invariant every _, count in tally.lost { 0 < count <= at }

    if @loss(survey, reading, still, edit pool) is some(loss) {
      tally.lost.increment(loss)
    } else {
      tally.paired += 1
    }
  }

  :measured(tally)
}

// Returns none if the reading is in a pair.
fn Comparison.loss(
  self,
  survey: Survey,
  reading: Reading<Level>,
  still: Span,
  edit pool: Pool,
) -> Loss? {
  claim (result is none) == @paired_starts.has(reading.span.start)

  if @paired_starts.has(reading.span.start) { return none }
  match survey.screen(reading, [still], @rules.trim, @rules.conditions) {
    :rejected(rejection) => :rejected(rejection)
    :usable(sample) => :unpaired(@miss(sample, edit pool))
  }
}

fn Comparison.miss(self, sample: Sample, edit pool: Pool) -> Miss {
  if pool.find_partner(sample, @rules.max_gap) is not none { return :running_taken }

  span = sample.reading.span
  (from, to) = pools.find_nearby(pool.samples, span, @rules.max_gap)
  if from < to { return :wind_differs }
  if not spans.is_any_near(@running_periods, span, @rules.max_gap) { return :nothing_running }
  :running_unusable
}
