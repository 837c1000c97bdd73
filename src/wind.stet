// The wind during a span of time, and whether two winds are similar.
part proofs/wind

import ./series { Reading, Series }
import ./spans { Span }

pub type MetersPerSecond = Decimal(2)

// A logger that writes 99 or more means that it has no data.
pub type Speed = MetersPerSecond where 0 <= it < 99

pub type SpeedDifference = MetersPerSecond where 0 <= it <= 150

// In degrees clockwise from north.
pub type Direction = Int where 0 <= it < 360

pub type Angle = Int where 0 <= it <= 180

// `direction` is none if the log has only speeds.
pub data Wind { speed: Speed, direction: Direction? }

// The largest differences at which two winds are similar.
pub data Tolerance { speed: SpeedDifference, angle: Angle }

// The mean of the directions, as unit vectors, has to be this long. Otherwise they have largely
// canceled out, and their mean describes no wind that blew.
const min_steadiness = 0.5

// Whole degrees and equal weights often give an exact tie. This is added before a tie is decided,
// or the rounding of sines would decide it, and differently at each point of the compass.
const rounding_allowance = 1e-9

// Returns the mean wind, weighted by time. It's none if the log has a gap during the span, or if
// the wind swung too widely to have one direction.
pub fn during(log: Series<Wind>, span: Span) -> Wind? {
  claim if result is some(mean) { is_mean(log, span, mean) }

  // Without a gap, only directions can leave a span with no mean.
  claim if result is none and series.is_covered(log.readings, span) {
    any record in log.readings {
      record.span.overlaps(span) and record.value.direction is not none
    }
  }

  readings = log.during(span)
  if not series.covers(readings, span) { return none }

  speed = mean_speed(readings, span)
  proof mean_is_between(readings, span, speed)
  if readings.all(reading => reading.value.direction is none) {
    return Wind { speed, direction: none }
  }

  Wind { speed, direction: try mean_direction(readings, span) }
}

// The log covers the span, and this wind is a fair mean of its records there.
pub spec fn is_mean(log: Series<Wind>, span: Span, mean: Wind) -> Bool {
  records = log.during(span)
  series.is_covered(log.readings, span)
    and is_weighted_mean(records, span, mean.speed)
    and (any record in records { record.value.speed <= mean.speed })
    and (any record in records { record.value.speed >= mean.speed })
    and match mean.direction {
      some(direction) => is_between_records(records, direction)
      none => every record in records { record.value.direction is none }
    }
}

// How many microseconds of the span a record describes.
spec fn weight(record: Reading<Wind>, span: Span) -> Int {
  min(record.span.end, span.end).micros() - max(record.span.start, span.start).micros()
}

spec fn weighted_speeds(records: [Reading<Wind>], span: Span) -> Int {
  records.sum(record => record.value.speed.units * weight(record, span))
}

// The speed is within half a hundredth of the mean of the records' speeds, weighted by time.
spec fn is_weighted_mean(records: [Reading<Wind>], span: Span, speed: Speed) -> Bool {
  length = span.end.micros() - span.start.micros()
  -length < 2 * (speed.units * length - weighted_speeds(records, span)) <= length
}

// The direction is on the shorter arc between two that were logged, which may be the same one.
spec fn is_between_records(records: [Reading<Wind>], direction: Direction) -> Bool {
  any first in records {
    any second in records {
      first.value.direction is some(from)
        and second.value.direction is some(to)
        and (direction - from + 360) % 360 + (to - direction + 360) % 360 < 180
    }
  }
}

fn mean_speed(readings: [Reading<Wind>], span: Span) -> Speed {
  claim is_weighted_mean(readings, span, result)

  var total = i128(0)
  for at, reading in readings {
    invariant total == weighted_speeds(readings[..at], span)

    total += i128(reading.value.speed.units) * span.overlap(reading.span).micros()
  }

  length = i128(span.length().micros())
  MetersPerSecond.units(Int((total + length / 2) / length))
}

fn mean_direction(readings: [Reading<Wind>], span: Span) -> Direction? {
  claim if result is some(mean) { is_between_records(readings, mean) }

  var east = 0.0, north = 0.0
  for reading in readings {
    angle = F64(try reading.value.direction).to_radians()
    share = span.overlap(reading.span).float_seconds() / span.length().float_seconds()
    east += share * angle.sin()
    north += share * angle.cos()
  }

  if east.hypot(north) + rounding_allowance < min_steadiness { return none }
  bearing = east.atan2(north).to_degrees() + rounding_allowance
  degrees = bearing.round().to_int() else panic("an angle is finite")
  mean = degrees.floor_mod(360)

  // The prover can't follow sines, so this is checked on every call.
  if not is_flanked(readings, mean) { panic("a mean direction lies between two that were logged") }
  mean
}

// Returns true if the nearest logged directions on each side are less than half a circle apart.
fn is_flanked(readings: [Reading<Wind>], mean: Direction) -> Bool {
  claim result == is_between_records(readings, mean)

  var behind = 360, ahead = 360
  for at, reading in readings {
    invariant every done in readings[..at] {
      if done.value.direction is some(logged) {
        behind <= (mean - logged + 360) % 360 and ahead <= (logged - mean + 360) % 360
      }
    }

    invariant behind == 360 or any done in readings {
      done.value.direction is some(logged) and behind == (mean - logged + 360) % 360
    }

    invariant ahead == 360 or any done in readings {
      done.value.direction is some(logged) and ahead == (logged - mean + 360) % 360
    }

    direction = reading.value.direction else continue
    behind = min(behind, (mean - direction + 360) % 360)
    ahead = min(ahead, (direction - mean + 360) % 360)
  }

  behind + ahead < 180
}

pub fn is_similar(a: Wind, b: Wind, tolerance: Tolerance) -> Bool {
  claim result == is_within(a, b, tolerance)

  if (a.speed.units - b.speed.units).abs() > tolerance.speed.units { return false }
  (some(first), some(second)) = (a.direction, b.direction) else return a.direction == b.direction
  apart = (first - second).abs()
  min(apart, 360 - apart) <= tolerance.angle
}

// Neither speed is too far above the other, and one direction is a short turn from the other.
pub spec fn is_within(a: Wind, b: Wind, tolerance: Tolerance) -> Bool {
  a.speed <= b.speed + tolerance.speed
    and b.speed <= a.speed + tolerance.speed
    and match (a.direction, b.direction) {
      (some(first), some(second)) => (first - second + 360) % 360 <= tolerance.angle
        or (second - first + 360) % 360 <= tolerance.angle
      (none, none) => true
      else => false
    }
}
