// The four logs of a survey, and which of its sound readings are fit to use.
import ./hours { Hours }
import ./rain { Rain }
import ./sectors { Sector }
import ./series { Reading, Series }
import ./spans { Span }
import ./turbines { EventLog, State, Turbines }
import ./wind { Wind }

pub type Decibels = Decimal(2)

// A meter that writes 0 or less means that it has no data. The top is beyond any outdoor sound.
pub type Level = Decibels where 0 < it <= 200

pub data Survey {
  turbines: Turbines,
  events: EventLog,
  wind: Series<Wind>,
  rain: Series<Rain>,
  sound: Series<Level>,
}

pub type Wait = Duration where it >= 0s

// How much to cut from the start and from the end of each still or running period. A rotor takes
// time to slow down or speed up after its event, and pumps and yaw motors run before one.
pub data Trim { after_change: Wait, before_change: Wait }

// What a permit's limit applies to. Readings from any other conditions are left out.
pub data Conditions { hours: Hours? = none, sector: Sector? = none }

// A sound reading that's fit to use, and the wind during it.
pub data Sample { reading: Reading<Level>, wind: Wind }

pub type Rejection = trimmed | outside_hours | rain | rain_unknown | wind_unknown | outside_sector

pub type Screening = usable(Sample) | rejected(Rejection)

// Moments are clamped at their limits, far outside the years that a log can name.
pub fn Trim.around(self, span: Span) -> Span {
  claim result.start == span.start - @after_change and result.end == span.end + @before_change

  Span { start: span.start - @after_change, end: span.end + @before_change }
}

// Every relevant turbine is known to be stopped throughout the span.
pub spec fn is_still(survey: Survey, span: Span) -> Bool {
  every turbine in survey.turbines { turbines.is_known(survey.events, turbine, :stopped, span) }
}

// Every relevant turbine is known to be running throughout the span.
pub spec fn is_running(survey: Survey, span: Span) -> Bool {
  every turbine in survey.turbines { turbines.is_known(survey.events, turbine, :running, span) }
}

// Every relevant turbine is known to be in the state throughout the span, and for the trimmed time
// on each side of it.
pub spec fn is_settled(survey: Survey, state: State, span: Span, trim: Trim) -> Bool {
  every turbine in survey.turbines {
    turbines.is_known(survey.events, turbine, state, trim.around(span))
  }
}

// The farm is never known to be both still and running.
pub proof fn states_are_apart(survey: Survey, still: Span, running: Span, trim: Trim) {
  require is_settled(survey, :stopped, still, trim), is_settled(survey, :running, running, trim)
  claim not still.overlaps(running)
}

// The farm's state is never known at a time when a turbine's events show one to be missing.
pub proof fn settled_time_avoids_missing_events(
  survey: Survey,
  state: State,
  span: Span,
  trim: Trim,
) {
  require is_settled(survey, state, span, trim)
  claim every turbine in survey.turbines {
    turbines.avoids_missing_events(survey.events, turbine, span)
  } by {
    turbines.known_time_avoids_missing_events(survey.events, turbine, state, trim.around(span))
  }
}

// The sample is from the sound log, it was dry, and its wind is the mean of the wind log's.
pub spec fn is_measured(survey: Survey, sample: Sample) -> Bool {
  survey.sound.readings.has(sample.reading)
    and rain.is_known_dry(survey.rain, sample.reading.span)
    and wind.during(survey.wind, sample.reading.span) == sample.wind
    and wind.is_mean(survey.wind, sample.reading.span, sample.wind)
}

pub spec fn is_in_hours(conditions: Conditions, span: Span) -> Bool {
  chosen = conditions.hours else return true
  hours.is_within_throughout(chosen, span)
}

// If there's a sector, the wind is known to be from it.
pub spec fn is_in_sector(conditions: Conditions, mean: Wind) -> Bool {
  sector = conditions.sector else return true
  mean.direction is some(direction) and sectors.is_inside(sector, direction)
}

pub spec fn meets(conditions: Conditions, sample: Sample) -> Bool {
  is_in_hours(conditions, sample.reading.span) and is_in_sector(conditions, sample.wind)
}

// The sample can stand for the farm in a state.
pub spec fn is_usable(
  survey: Survey,
  state: State,
  sample: Sample,
  trim: Trim,
  conditions: Conditions,
) -> Bool {
  is_settled(survey, state, sample.reading.span, trim)
    and is_measured(survey, sample)
    and meets(conditions, sample)
}

pub fn Survey.has_directions(self) -> Bool {
  @wind.readings.any(reading => reading.value.direction is not none)
}

// Each sample ends before any later one starts.
pub spec fn is_in_order(samples: [Sample]) -> Bool {
  every j in 0..samples.size {
    every i in 0..j { samples[i].reading.span.end <= samples[j].reading.span.start }
  }
}

// Returns, in order, the periods in which every relevant turbine is known to be in a state.
pub fn Survey.periods(self, state: State) -> List<Span> { @events.periods_of_all(@turbines, state) }

// This is a true reason why a reading over the span can't stand for one of the periods.
pub spec fn is_spoiled(
  survey: Survey,
  span: Span,
  periods: [Span],
  trim: Trim,
  conditions: Conditions,
  rejection: Rejection,
) -> Bool {
  match rejection {
    :trimmed => not spans.encloses(periods, trim.around(span))
    :outside_hours => not is_in_hours(conditions, span)
    :rain => any record in survey.rain.readings {
      record.span.overlaps(span) and record.value == :wet
    }
    :rain_unknown => not series.is_covered(survey.rain.readings, span)
    :wind_unknown => wind.during(survey.wind, span) is none
    :outside_sector =>
      wind.during(survey.wind, span) is some(mean) and not is_in_sector(conditions, mean)
  }
}

// Decides whether a reading can stand for one of these periods.
pub fn Survey.screen(
  self,
  reading: Reading<Level>,
  periods: [Span],
  trim: Trim,
  conditions: Conditions,
) -> Screening {
  proved require spans.are_apart(periods)
  claim if result is :rejected(rejection) {
    is_spoiled(self, reading.span, periods, trim, conditions, rejection)
  }

  claim if result is :usable(sample) {
    sample.reading == reading
      and spans.encloses(periods, trim.around(reading.span))
      and rain.is_known_dry(@rain, reading.span)
      and wind.during(@wind, reading.span) == sample.wind
      and meets(conditions, sample)
  }

  needed = trim.around(reading.span)
  if not spans.overlapping(periods, needed).any(period => period.contains(needed)) {
    return :rejected(:trimmed)
  }

  if conditions.hours is some(chosen) and not chosen.contain(reading.span) {
    return :rejected(:outside_hours)
  }

  weather = rain.during(@rain, reading.span) else return :rejected(:rain_unknown)
  if weather == :wet { return :rejected(:rain) }
  mean_wind = wind.during(@wind, reading.span) else return :rejected(:wind_unknown)
  if conditions.sector is some(sector)
      and not (mean_wind.direction is some(direction) and sector.has(direction)) {
    return :rejected(:outside_sector)
  }

  :usable(Sample { reading, wind: mean_wind })
}

// Returns the readings that can stand for the farm in a state.
pub fn Survey.samples(self, state: State, trim: Trim, conditions: Conditions) -> List<Sample> {
  claim every sample in result { is_settled(self, state, sample.reading.span, trim) }
  claim every sample in result { is_measured(self, sample) }
  claim every sample in result { meets(conditions, sample) }
  claim is_in_order(result)

  // No usable reading is left out.
  claim every sample: Sample {
    if is_usable(self, state, sample, trim, conditions) { result.has(sample) }
  }

  periods = @periods(state)
  var samples = List<Sample>()
  for at, reading in @sound.readings {
    invariant every sample in samples {
      at > 0 and sample.reading.span.end <= @sound.readings[at - 1].span.end
    }

    // No usable reading has been left out so far.
    invariant every sample: Sample {
      if @sound.readings[..at].has(sample.reading)
          and is_usable(self, state, sample, trim, conditions) {
        samples.has(sample)
      }
    }

    if @screen(reading, periods, trim, conditions) is :usable(sample) { samples.push(sample) }
  }

  samples
}
