// Pairs each background sample with a comparable running one.
import ./pools { Pool }
import ./surveys { Conditions, Decibels, Sample, Survey, Trim, Wait }
import ./turbines
import ./wind

// Which readings may be paired. `max_gap` is the most time between the end of one reading of a pair
// and the start of the other.
pub data Rules { trim: Trim, max_gap: Wait, wind: wind.Tolerance, conditions: Conditions }

pub data Pair { background: Sample, running: Sample }

// How much louder the running reading is than the background one.
pub fn Pair.difference(self) -> Decibels { @running.reading.value - @background.reading.value }

pub spec fn is_comparable(pair: Pair, rules: Rules) -> Bool {
  (background, running) = (pair.background.reading.span, pair.running.reading.span)
  running.start - background.end <= rules.max_gap
    and background.start - running.end <= rules.max_gap
    and wind.is_within(pair.background.wind, pair.running.wind, rules.wind)
}

// The logs allow these two readings to be a pair.
pub spec fn is_allowed(survey: Survey, pair: Pair, rules: Rules) -> Bool {
  surveys.is_usable(survey, :stopped, pair.background, rules.trim, rules.conditions)
    and surveys.is_usable(survey, :running, pair.running, rules.trim, rules.conditions)
    and is_comparable(pair, rules)
}

// No two pairs have background readings that share any time, or running readings that do.
pub spec fn shares_nothing(pairs: [Pair]) -> Bool {
  every j in 0..pairs.size {
    every i in 0..j {
      not pairs[i].background.reading.span.overlaps(pairs[j].background.reading.span)
        and not pairs[i].running.reading.span.overlaps(pairs[j].running.reading.span)
    }
  }
}

// This pair or an earlier one has the other running sample, or else this pair's is a better choice.
pub spec fn is_no_better(pairs: [Pair], at: Int, other: Sample) -> Bool {
  0 <= at < pairs.size
    and (pools.is_preferred(pairs[at].background, pairs[at].running, other)
      or any earlier in 0..=at { pairs[earlier].running == other })
}

// Returns the survey's pairs, in the order of their background readings.
pub fn find_pairs(survey: Survey, rules: Rules) -> List<Pair> {
  claim every pair in result {
    surveys.is_settled(survey, :stopped, pair.background.reading.span, rules.trim)
      and surveys.is_settled(survey, :running, pair.running.reading.span, rules.trim)
  }

  // No reading is used from a time when a turbine's own events show a missing restart or stop.
  claim every pair in result {
    every turbine in survey.turbines {
      turbines.avoids_missing_events(survey.events, turbine, pair.background.reading.span)
        and turbines.avoids_missing_events(survey.events, turbine, pair.running.reading.span)
    }
  } by {
    surveys.settled_time_avoids_missing_events(
      survey, :stopped, pair.background.reading.span, rules.trim,
    )

    // The same reason holds for the running reading.
    surveys.settled_time_avoids_missing_events(
      survey, :running, pair.running.reading.span, rules.trim,
    )
  }

  claim every pair in result {
    surveys.is_measured(survey, pair.background) and surveys.is_measured(survey, pair.running)
  }

  claim every pair in result {
    surveys.meets(rules.conditions, pair.background)
      and surveys.meets(rules.conditions, pair.running)
  }

  claim every pair in result { is_comparable(pair, rules) }
  claim shares_nothing(result)

  // No stretch of sound is background in one pair and running in another.
  claim every a in result {
    every b in result {
      not a.background.reading.span.overlaps(b.running.reading.span)
    }
  }

  // Two readings that could have been paired are never both left over.
  claim every possible: Pair {
    if is_allowed(survey, possible, rules) {
      any pair in result {
        pair.background == possible.background or pair.running == possible.running
      }
    }
  }

  // The pairs are in order, and a closer partner is passed over only if an earlier pair has it.
  claim surveys.is_in_order(result.map(pair => pair.background))
  claim every at in 0..result.size {
    every other: Sample {
      if is_allowed(survey, Pair { background: result[at].background, running: other }, rules) {
        is_no_better(result, at, other)
      }
    }
  }

  background = survey.samples(:stopped, rules.trim, rules.conditions)
  running = survey.samples(:running, rules.trim, rules.conditions)
  prove every a in background {
    every b in running { not a.reading.span.overlaps(b.reading.span) }
  } by {
    surveys.states_are_apart(survey, a.reading.span, b.reading.span, rules.trim)
  }

  pair_up(background, running, rules)
}

spec fn is_paired_if_possible(
  sample: Sample,
  running: [Sample],
  pairs: [Pair],
  rules: Rules,
) -> Bool {
  (any pair in pairs { pair.background == sample }) or every other in running {
    if is_comparable(Pair { background: sample, running: other }, rules) {
      any pair in pairs { pair.running == other }
    }
  }
}

// Each background sample in turn takes the closest comparable running sample that's still free.
fn pair_up(background: [Sample], running: [Sample], rules: Rules) -> List<Pair> {
  proved require surveys.is_in_order(background), surveys.is_in_order(running)
  claim every pair in result {
    background.has(pair.background) and running.has(pair.running)
  }

  claim every pair in result { is_comparable(pair, rules) }
  claim shares_nothing(result)

  // Two samples that could have been paired are never both left over.
  claim every sample in background { is_paired_if_possible(sample, running, result, rules) }

  claim surveys.is_in_order(result.map(pair => pair.background))
  claim every at in 0..result.size {
    every other in running {
      if is_comparable(Pair { background: result[at].background, running: other }, rules) {
        is_no_better(result, at, other)
      }
    }
  }

  var pairs = List<Pair>(), pool = Pool.new(running, rules.wind)
  for done, sample in background {
    invariant every pair in pairs { background[..done].has(pair.background) }
    invariant every pair in pairs {
      any at in 0..running.size { pool.is_used[at] and running[at] == pair.running }
    }

    invariant every at in 0..running.size {
      if pool.is_used[at] {
        any pair in pairs { pair.running == running[at] }
      }
    }

    at = pool.find_partner(sample, rules.max_gap) else continue
    pool.use(at)
    pairs.push(Pair { background: sample, running: running[at] })
  }

  pairs
}
