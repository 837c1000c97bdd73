// The wind during a span of time, and whether two winds are similar.
import ./series { Reading, Series }
import ./spans { Span }

pub type MetersPerSecond = Decimal(2)

// The limit is above any gust on record, and below markers such as 999.
pub type Speed = MetersPerSecond where 0 <= it <= 150

// In degrees clockwise from north.
pub type Direction = Int where 0 <= it < 360

pub type Angle = Int where 0 <= it <= 180

// `direction` is none if the log has only speeds.
pub data Wind { speed: Speed, direction: Direction? }

// The largest differences at which two winds are similar.
pub data Tolerance { speed: Speed, angle: Angle }

// The mean of the directions, as unit vectors, has to be this long. Otherwise they have largely
// canceled out, and their mean describes no wind that blew.
const min_steadiness = 0.5

// Whole degrees and equal weights often give an exact tie. This is added before a tie is decided,
// or the rounding of sines would decide it, and differently at each point of the compass.
const rounding_allowance = 1e-9

// Returns the mean wind, weighted by time. It's none if the log has a gap during the span, or if
// the wind swung too widely to have one direction.
pub fn during(log: Series<Wind>, span: Span) -> Wind? {
  claim if result is not none { series.is_covered(log.readings, span) }

  readings = log.during(span)
  if not series.covers(readings, span) { return none }

  speed = mean_speed(readings, span)
  if readings.all(reading => reading.value.direction is none) {
    return Wind { speed, direction: none }
  }

  Wind { speed, direction: try mean_direction(readings, span) }
}

fn mean_speed(readings: [Reading<Wind>], span: Span) -> Speed {
  var total = i128(0)
  for reading in readings {
    total += i128(reading.value.speed.units) * span.overlap(reading.span).micros()
  }

  length = i128(span.length().micros())
  MetersPerSecond.units(Int((total + length / 2) / length))
}

fn mean_direction(readings: [Reading<Wind>], span: Span) -> Direction? {
  var east = 0.0, north = 0.0
  for reading in readings {
    angle = F64(try reading.value.direction).to_radians()
    share = span.overlap(reading.span).float_seconds() / span.length().float_seconds()
    east += share * angle.sin()
    north += share * angle.cos()
  }

  if east.hypot(north) + rounding_allowance < min_steadiness { return none }
  bearing = east.atan2(north).to_degrees() + rounding_allowance
  degrees = bearing.round().to_int() else panic("an angle is finite")
  degrees.floor_mod(360)
}

pub fn is_similar(a: Wind, b: Wind, tolerance: Tolerance) -> Bool {
  claim result == is_within(a, b, tolerance)

  if (a.speed.units - b.speed.units).abs() > tolerance.speed.units { return false }
  (some(first), some(second)) = (a.direction, b.direction) else return a.direction == b.direction
  apart = (first - second).abs()
  min(apart, 360 - apart) <= tolerance.angle
}

// Neither speed is too far above the other, and one direction is a short turn from the other.
pub spec fn is_within(a: Wind, b: Wind, tolerance: Tolerance) -> Bool {
  a.speed <= b.speed + tolerance.speed
    and b.speed <= a.speed + tolerance.speed
    and match (a.direction, b.direction) {
      (some(first), some(second)) => (first - second + 360) % 360 <= tolerance.angle
        or (second - first + 360) % 360 <= tolerance.angle
      (none, none) => true
      else => false
    }
}
