// Explains why a stop's sound readings weren't paired. Only the report's list of stops uses this,
// so nothing here changes a pair or a level.
import ./pairing { Pair, Rules }
import ./pools { Pool }
import ./series { Reading }
import ./spans { Span }
import ./surveys { Level, Rejection, Sample, Survey }

// What became of the sound readings during a stop.
pub data Tally { paired: Int = 0, lost: Map<Loss, Int> = Map() }

pub type Loss = rejected(Rejection) | unpaired(Miss)

// Why a usable background reading found no partner.
pub type Miss = nothing_running | running_unusable | wind_differs | running_taken

// What a still period's readings had to choose from, and which of them were paired.
pub type Comparison {
  running_periods: List<Span>,
  running_samples: List<Sample>,
  pub readonly paired_starts: Set<Moment>,
  rules: Rules,
}
  claim surveys.is_in_order(@running_samples)

pub fn Comparison.new(
  survey: Survey,
  running_periods: [Span],
  pairs: [Pair],
  rules: Rules,
) -> Comparison {
  Comparison {
    running_periods,
    running_samples: survey.samples(:running, rules.trim, rules.conditions),
    paired_starts: Set.of(pairs.map(pair => pair.background.reading.span.start)),
    rules,
  }
}

// Accounts for each sound reading during a still period.
pub fn Comparison.tally(self, survey: Survey, still: Span) -> Tally {
  spec during = survey.sound.during(still)
  claim result.paired == during.count(reading => @paired_starts.has(reading.span.start))
  claim result.paired + result.lost.values().sum() == during.size

  // Nothing in this pool is used, so it shows what each reading could have had.
  (from, to) = pools.find_nearby(@running_samples, still, @rules.max_gap)
  var pool = Pool.new(@running_samples[from..to], @rules.wind)
  readings = survey.sound.during(still)
  var tally = Tally {}
  for at, reading in readings {
    invariant tally.paired == readings[..at].count(done => @paired_starts.has(done.span.start))
    invariant tally.paired + tally.lost.values().sum() == at
    invariant every _, count in tally.lost { 0 < count <= at }

    if @loss(survey, reading, still, edit pool) is some(loss) {
      tally.lost.increment(loss)
    } else {
      tally.paired += 1
    }
  }

  tally
}

// Returns none if the reading is in a pair.
fn Comparison.loss(
  self,
  survey: Survey,
  reading: Reading<Level>,
  still: Span,
  edit pool: Pool,
) -> Loss? {
  claim (result is none) == @paired_starts.has(reading.span.start)

  if @paired_starts.has(reading.span.start) { return none }
  match survey.screen(reading, [still], @rules.trim, @rules.conditions) {
    :rejected(rejection) => :rejected(rejection)
    :usable(sample) => :unpaired(@miss(sample, edit pool))
  }
}

fn Comparison.miss(self, sample: Sample, edit pool: Pool) -> Miss {
  if pool.find_partner(sample, @rules.max_gap) is not none { return :running_taken }

  span = sample.reading.span
  (from, to) = pools.find_nearby(pool.samples, span, @rules.max_gap)
  if from < to { return :wind_differs }
  if not spans.is_any_near(@running_periods, span, @rules.max_gap) { return :nothing_running }
  :running_unusable
}
