// Makes random surveys, on which the program is compared with the model.
import random
import ../estimates { Criteria }
import ../hours { Window }
import ../rain { Rain }
import ../sectors { Sector }
import ../surveys { Decibels, Level }
import ../turbines { State }
import ../wind { MetersPerSecond, Tolerance, Wind }
import ./model { World, length }

// A survey names the first few of these, so the last is always out of earshot.
pub const names: List<Text> = ["A", "B", "C", "D"]

// Each variation starts from the survey that the seed itself gives. It needs random numbers of its
// own, since with the same seed its choices would repeat those that made the survey. Any masks will
// do, so long as they differ and none is 0.
table Variation | mask: u32 {
  height        | 1
  broken        | 2
  odd           | 3
  restricted    | 0xffff_ffff
}

fn Variation.rng(self, seed: u32) -> random.Rng { random.new(seed ^ @mask) }

// A test runs on four surveys for each seed. The plain one is among them because the restricted and
// the broken ones have fewer pairs to check. The odd one is there to give a difference that rests
// on one shutdown, which the others seldom do.
pub fn each_world(seed: u32) -> World {
  match each(0..4) {
    0 => random_world(seed)
    1 => restricted_world(seed)
    2 => broken_world(seed)
    else => odd_world(seed)
  }
}

// Each of those, with no height and with one. It's main that converts speeds, as it reads the log.
pub fn each_logged_world(seed: u32) -> World {
  var rng = Variation.height.rng(seed), world = each_world(seed)
  if each(false, true) {
    world.wind_height = [100, 10 * rng.between(10, 300), rng.between(100, 3_000)][rng.below(3)]
  }

  world
}

pub fn random_world(seed: u32) -> World {
  var rng = random.new(seed)
  var world = World {
    turbines: names.first_items(rng.between(1, 3)),
    events: random_events(edit rng),
    log_end: length - rng.below(20),
    wind: random_wind(edit rng),
    rain: random_spans(edit rng, 15)
      .map(((start, end)) => (start, end, if rng.chance(0.1) { Rain.wet } else { Rain.dry })),
    sound: [],
    trim_after: rng.below(3),
    trim_before: rng.below(3),
    max_gap: rng.below(30),
    tolerance: Tolerance {
      speed: MetersPerSecond.units(25 * rng.between(1, 4)),
      angle: 15 * rng.between(1, 4),
    },
    criteria: Criteria {
      min_difference: Decibels.units(50 * rng.between(1, 8)),
      min_pairs: rng.between(2, 4),
      min_shutdowns: [1, 1, 2, 3][rng.below(4)],
    },
  }

  for (start, end, level) in random_sound(edit rng, world) {
    if level <= 0 {
      world.sound_marks.push((start, end, level))
    } else {
      world.sound.push((start, end, level))
    }
  }

  while rng.chance(0.3) and not world.wind.is_empty() {
    (start, end, _) = world.wind.remove(rng.below(world.wind.size))
    world.wind_marks.push((start, end, MetersPerSecond.units(rng.between(9_900, 15_000))))
  }

  world
}

// The same survey, with a permit's hours, its sector or both.
pub fn restricted_world(seed: u32) -> World {
  var rng = Variation.restricted.rng(seed), world = random_world(seed)
  if rng.chance(0.7) { world.sector = random_sector(edit rng, world) }
  if world.sector is none or rng.chance(0.5) { world.hours = random_hours(edit rng) }
  world
}

// The same survey, with its longer still periods broken for a minute. One turbine or all of them
// leave `stopped`, for any other state or for a conflict.
pub fn broken_world(seed: u32) -> World {
  var rng = Variation.broken.rng(seed), world = random_world(seed)
  for (start, end) in world.still_periods() {
    if end - start < 8 { continue }
    (at, state) = ((start + end) / 2, [State.starting, :unknown, :running, :slowing][rng.below(4)])
    is_conflict = rng.chance(0.2)
    for name in world.turbines.first_items(rng.between(1, 3)) {
      world.events.push((at, name, state))
      world.events.push((at + 1, name, :stopped))
      if is_conflict { world.events.push((at, name, :stopped)) }
    }
  }

  world
}

// The broken survey, with a lull or a tractor during its longest stop, and options that give it
// many pairs. Their difference is near the least that's allowed.
pub fn odd_world(seed: u32) -> World {
  var rng = Variation.odd.rng(seed)
  world = broken_world(seed)
  (from, to) =
    random_world(seed).still_periods().max_by(still => still.1 - still.0) else return world
  (difference, change) = (rng.between(100, 500), rng.between(-900, 300))
  World {
    ..world,
    sound: world.sound.map(((start, end, _)) => {
      steady = if world.state("A", start) == :running { 4_000 + difference } else { 4_000 }
      odd = if from <= start < to { change } else { 0 }
      (start, end, Level(Decibels.units(steady + odd + rng.below(50))))
    }),
    max_gap: length,
    tolerance: Tolerance { speed: 2, angle: 180 },
    criteria: Criteria { min_difference: 3, min_pairs: 3, min_shutdowns: 2 },
  }
}

// They keep one stretch of the survey, or all but that stretch.
fn random_hours(edit rng: random.Rng) -> Window {
  from = rng.below(length)
  Window { from, to: (from + rng.between(1, length - 1)) % length }
}

// One of its bearings is a logged direction, or just beside it. A log with none can't have a
// sector.
fn random_sector(edit rng: random.Rng, world: World) -> Sector? {
  directions = world.wind.filter_map(row => row.2.direction)
  edge = (try rng.choice(directions) + rng.between(359, 361)) % 360
  other = (edge + rng.between(1, 359)) % 360
  if rng.chance(0.5) { Sector { from: edge, to: other } } else { Sector { from: other, to: edge } }
}

// It's usually louder while turbine A runs. The noise may be absent, or may drown that difference.
fn random_sound(edit rng: random.Rng, world: World) -> List<(Int, Int, Decibels)> {
  background = 100 * rng.between(-5, 60)
  difference = 50 * rng.between(-2, 16)
  noise = [0, 100, 1500][rng.below(3)]
  random_spans(edit rng, 3).map(((start, end)) => {
    steady = if world.state("A", start) == :running { background + difference } else { background }
    (start, end, Decibels.units(steady + rng.between(-noise, noise)))
  })
}

// The turbines stop and restart together. In half the logs, they miss some events and log some
// stray ones.
fn random_events(edit rng: random.Rng) -> List<(Int, Text, State)> {
  is_tidy = rng.chance(0.5)
  var events = List<(Int, Text, State)>(), at = 0, is_running = rng.chance(0.5)
  while at < length {
    for name in names {
      state: State = if is_running { :running } else { :stopped }
      if is_tidy or rng.chance(0.9) { events.push((at + rng.below(3), name, state)) }
      if not is_tidy and rng.chance(0.2) {
        events.push((at + rng.below(8), name, State.all[rng.below(5)]))
      }
    }

    at += 3 + rng.below(25)
    is_running = not is_running
  }

  rng.shuffle(edit events)
  events
}

// A log has directions or it doesn't. They stay near one bearing, often north, but for a few
// swings.
fn random_wind(edit rng: random.Rng) -> List<(Int, Int, Wind)> {
  has_directions = rng.chance(0.7)
  bearing = if rng.chance(0.5) { 330 } else { rng.below(360) }
  slowest = 25 * rng.below(50)
  random_spans(edit rng, 8).map(((start, end)) => {
    turn = if rng.chance(0.15) { 30 * rng.below(12) } else { 5 * rng.below(12) }
    speed = MetersPerSecond.units(slowest + 25 * rng.below(6))
    (
      start,
      end,
      Wind { speed, direction: if has_directions { (bearing + turn) % 360 } else { none } },
    )
  })
}

// Returns spans that are back to back, but for a few gaps.
fn random_spans(edit rng: random.Rng, longest: Int) -> List<(Int, Int)> {
  var found = List<(Int, Int)>(), at = 0
  while at < length {
    end = at + 1 + rng.below(longest)
    if rng.chance(0.93) { found.push((at, end)) }
    at = end
  }

  found
}
