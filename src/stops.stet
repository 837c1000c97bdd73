// Lists every stop, and explains what became of it. Nothing here changes which readings are paired.
import ./pairing { Limits, Pair }
import ./series { Reading }
import ./spans { Span }
import ./surveys { Level, Rejection, Sample, Survey }
import ./wind

pub data Stop { span: Span, outcome: Outcome }

pub type Outcome = partial(Holdouts) | too_short | no_sound | measured(Tally)

// The turbines that kept a stop from being complete. With none in either list, each turbine
// stopped, but never all at once.
pub data Holdouts { running: List<Text> = [], unconfirmed: List<Text> = [] }

// What became of the sound readings during a stop.
pub data Tally { paired: Int = 0, lost: Map<Loss, Int> = Map() }

pub type Loss = rejected(Rejection) | unpaired(Miss)

// Why a usable background reading found no partner.
pub type Miss = nothing_running | running_unusable | wind_differs | running_taken

// What a still period's readings had to choose from, and which of them were paired.
type Comparison {
  running_periods: List<Span>,
  running_samples: List<Sample>,
  paired_starts: Set<Moment>,
  limits: Limits,
}

// Returns the stops in order. They don't overlap.
pub fn find_stops(survey: Survey, pairs: [Pair], limits: Limits) -> List<Stop> {
  comparison = Comparison {
    running_periods: survey.periods(:running),
    running_samples: survey.samples(:running, limits.trim),
    paired_starts: Set.of(pairs.map(pair => pair.background.reading.span.start)),
    limits,
  }

  still = survey.periods(:stopped)
  complete = still.map(span => Stop { span, outcome: comparison.outcome(survey, span) })
  (complete + partial_stops(survey, still)).sorted_by(stop => stop.span.start)
}

// Returns the number, from 1, of the stop that a pair's background reading is from.
pub fn stop_number(stops: [Stop], pair: Pair) -> Int {
  (from, to) = spans.find_overlapping(stops, pair.background.reading.span, stop => stop.span)
  if to != from + 1 { panic("a background reading is inside exactly one stop") }
  from + 1
}

type History { turbine: Text, stopped: List<Span>, running: List<Span> }
  claim spans.are_apart(@stopped) and spans.are_apart(@running)

// A turbine's stop is partial if the farm was never still during it. Those that overlap are joined.
fn partial_stops(survey: Survey, still: [Span]) -> List<Stop> {
  proved require spans.are_apart(still)

  histories = survey.turbines.map(turbine => History {
    turbine,
    stopped: survey.events.periods_of(turbine, :stopped),
    running: survey.events.periods_of(turbine, :running),
  })

  alone = histories
    .flat_map(history => history.stopped)
    .filter(span => spans.overlapping(still, span).is_empty())
  spans.union(alone).map(span => Stop { span, outcome: :partial(holdouts(histories, span)) })
}

fn holdouts(histories: [History], span: Span) -> Holdouts {
  var found = Holdouts {}
  for history in histories {
    if spans.overlapping(history.running, span).any(period => period.contains(span)) {
      found.running.push(history.turbine)
    } else if spans.overlapping(history.stopped, span).is_empty() {
      found.unconfirmed.push(history.turbine)
    }
  }

  found
}

fn Comparison.outcome(self, survey: Survey, still: Span) -> Outcome {
  if still.length() <= @limits.trim.after_change + @limits.trim.before_change { return :too_short }
  readings = survey.sound.during(still)
  if readings.is_empty() { return :no_sound }

  var tally = Tally {}
  for reading in readings {
    if @loss(survey, reading, still) is some(loss) {
      tally.lost.increment(loss)
    } else {
      tally.paired += 1
    }
  }

  :measured(tally)
}

// Returns none if the reading is in a pair.
fn Comparison.loss(self, survey: Survey, reading: Reading<Level>, still: Span) -> Loss? {
  if @paired_starts.has(reading.span.start) { return none }
  match survey.screen(reading, [still], @limits.trim) {
    :rejected(rejection) => :rejected(rejection)
    :usable(sample) => :unpaired(@miss(sample))
  }
}

fn Comparison.miss(self, sample: Sample) -> Miss {
  span = sample.reading.span
  (from, to) = pairing.find_nearby(@running_samples, span, @limits.max_gap)
  nearby = @running_samples[from..to]
  if nearby.any(other => wind.is_similar(sample.wind, other.wind, @limits.wind)) {
    return :running_taken
  }

  if not nearby.is_empty() { return :wind_differs }
  if not spans.is_any_near(@running_periods, span, @limits.max_gap) { return :nothing_running }
  :running_unusable
}
