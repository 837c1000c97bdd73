// Compares the pairs and the stops with a slow model that looks at one minute at a time, on random
// surveys. The model follows README.md's words, and calls none of the program's logic.
import random
import ./fixtures { minute }
import ./pairing { Limits }
import ./rain { Rain }
import ./stops { Loss, Tally }
import ./surveys { Level, Survey, Trim }
import ./turbines { State }
import ./wind { MetersPerSecond, Speed }

const length = 120

// Times are in minutes, and speeds in hundredths of a meter per second. A row has a start, an end
// and a value.
data World {
  turbines: List<Text>,
  events: List<(Int, Text, State)>,
  log_end: Int,
  wind: List<(Int, Int, Int)>,
  rain: List<(Int, Int, Rain)>,
  sound: List<(Int, Int, Level)>,
  trim_after: Int,
  trim_before: Int,
  max_gap: Int,
}

fn random_world(seed: u32) -> World {
  var rng = random.new(seed)
  World {
    turbines: if rng.chance(0.3) { ["A"] } else { ["A", "B"] },
    events: random_events(edit rng),
    log_end: length - rng.below(20),
    wind: random_spans(edit rng, 8).map(((start, end)) => (start, end, 500 + 25 * rng.below(6))),
    rain: random_spans(edit rng, 15)
      .map(((start, end)) => (start, end, if rng.chance(0.1) { Rain.wet } else { Rain.dry })),
    sound: random_spans(edit rng, 3).map(((start, end)) => (start, end, Level(40))),
    trim_after: rng.below(3),
    trim_before: rng.below(3),
    max_gap: rng.below(30),
  }
}

// The turbines mostly stop and restart together, but miss some events and log some stray ones.
fn random_events(edit rng: random.Rng) -> List<(Int, Text, State)> {
  var events = List<(Int, Text, State)>(), at = 0, is_running = rng.chance(0.5)
  while at < length {
    for name in ["A", "B", "C"] {
      state: State = if is_running { :running } else { :stopped }
      if rng.chance(0.9) { events.push((at + rng.below(3), name, state)) }
      if rng.chance(0.2) {
        events.push((at + rng.below(8), name, State.all[rng.below(5)]))
      }
    }

    at += 3 + rng.below(25)
    is_running = not is_running
  }

  rng.shuffle(edit events)
  events
}

// Returns spans that are back to back, but for a few gaps.
fn random_spans(edit rng: random.Rng, longest: Int) -> List<(Int, Int)> {
  var found = List<(Int, Int)>(), at = 0
  while at < length {
    end = at + 1 + rng.below(longest)
    if rng.chance(0.93) { found.push((at, end)) }
    at = end
  }

  found
}

fn World.state(self, turbine: Str, at: Int) -> State {
  earlier = @events.filter(event => event.1 == turbine and event.0 <= at)
  latest = earlier.max_by(event => event.0) else return :unknown
  is_disputed = earlier.any(event => event.0 == latest.0 and event.2 != latest.2)
  if is_disputed or at >= @log_end { :unknown } else { latest.2 }
}

fn World.is_all(self, state: State, start: Int, end: Int) -> Bool {
  for at in start..end {
    if @turbines.any(turbine => @state(turbine, at) != state) { return false }
  }

  true
}

fn each_minute<T: Copy + Owned>(rows: [(Int, Int, T)], start: Int, end: Int) -> List<T?> {
  List.filled_by(end - start, i => rows.first_where(row => row.0 <= start + i < row.1)?.2)
}

// A reading's mean wind speed, or why it's unfit to use.
type Fitness = fit(speed: Int) | unfit(Loss)

fn World.fitness(self, state: State, start: Int, end: Int) -> Fitness {
  if not @is_all(state, start - @trim_after, end + @trim_before) {
    return :unfit(:rejected(:trimmed))
  }

  weather = each_minute(@rain, start, end)
  if weather.has(:wet) { return :unfit(:rejected(:rain)) }
  if weather.has(none) { return :unfit(:rejected(:rain_unknown)) }
  speeds = each_minute(@wind, start, end).filter_map(speed => speed)
  if speeds.size < end - start { return :unfit(:rejected(:wind_unknown)) }
  :fit((2 * speeds.sum() + speeds.size) / (2 * speeds.size))
}

// A background reading is paired with the running one that starts at some minute, or it's lost.
type Fate = paired(partner: Int) | lost(Loss)

data Candidate { start: Int, gap: Int, speed: Int }

fn World.fate(self, start: Int, end: Int, used: Set<Int>) -> Fate {
  speed = match @fitness(:stopped, start, end) {
    :fit(speed) => speed
    :unfit(loss) => return :lost(loss)
  }

  var nearby = List<Candidate>()
  for (from, to, _) in @sound {
    gap = max(from - end, start - to)
    if gap <= @max_gap and @fitness(:running, from, to) is :fit(other) {
      nearby.push(Candidate { start: from, gap, speed: other })
    }
  }

  similar = nearby.filter(other => (other.speed - speed).abs() <= 50)
  free = similar.filter(other => not used.has(other.start))
  if free.min_by(other => (other.gap, other.start)) is some(best) { return :paired(best.start) }
  if not similar.is_empty() { return :lost(:unpaired(:running_taken)) }
  if not nearby.is_empty() { return :lost(:unpaired(:wind_differs)) }
  for at in start - @max_gap..end + @max_gap {
    if @is_all(:running, at, at + 1) { return :lost(:unpaired(:running_unusable)) }
  }

  :lost(:unpaired(:nothing_running))
}

// Returns each sound reading's fate as background, by its start.
fn World.fates(self) -> Map<Int, Fate> {
  var fates = Map<Int, Fate>(), used = Set<Int>()
  for (start, end, _) in @sound {
    fate = @fate(start, end, used)
    if fate is :paired(partner) { used.add(partner) }
    fates[start] = fate
  }

  fates
}

fn World.still_periods(self) -> List<(Int, Int)> {
  var periods = List<(Int, Int)>(), start = 0
  for at in 0..=length {
    if @is_all(:stopped, at, at + 1) { continue }
    if start < at { periods.push((start, at)) }
    start = at + 1
  }

  periods
}

fn World.outcome(self, fates: Map<Int, Fate>, start: Int, end: Int) -> stops.Outcome {
  if end - start <= @trim_after + @trim_before { return :too_short }
  readings = @sound.filter(row => row.0 < end and start < row.1)
  if readings.is_empty() { return :no_sound }

  var tally = Tally {}
  for row in readings {
    match fates[row.0] {
      :paired(_) => tally.paired += 1
      :lost(loss) => tally.lost.increment(loss)
    }
  }

  :measured(tally)
}

fn World.survey(self) -> Survey {
  speeds = @wind.map(((start, end, speed)) => (start, end, Speed(MetersPerSecond.units(speed))))
  Survey {
    turbines: @turbines,
    events: fixtures.event_log(@log_end, @events),
    wind: fixtures.wind_log(speeds),
    rain: fixtures.series_of(@rain),
    sound: fixtures.series_of(@sound),
  }
}

fn World.limits(self) -> Limits {
  trim = Trim { after_change: @trim_after * 1m, before_change: @trim_before * 1m }
  Limits { ..fixtures.limits(max_gap: @max_gap * 1m), trim }
}

test "the pairs and the stops are the model's" (seed: u32) {
  world = random_world(seed)
  fates = world.fates()
  pairs = pairing.find_pairs(world.survey(), world.limits())
  expect pairs.map(pair => (pair.background.reading.span.start, pair.running.reading.span.start))
    == fates.filter_map((start, fate) => {
      if fate is :paired(partner) { (minute(start), minute(partner)) } else { none }
    })

  found = stops.find_stops(world.survey(), pairs, world.limits())
  expect found.filter(stop => stop.outcome is not :partial(_))
    == world.still_periods().map(((start, end)) => stops.Stop {
      span: fixtures.minutes(start, end),
      outcome: world.outcome(fates, start, end),
    })

  for pair in pairs {
    expect found[stops.stop_number(found, pair) - 1].span.contains(pair.background.reading.span)
  }
}

test "whenever a turbine stops, the report has a stop before it restarts" (seed: u32) {
  world = random_world(seed)
  found = stops.find_stops(world.survey(), [], world.limits())
  for at in 1..found.size { expect found[at - 1].span.end <= found[at].span.start }
  for turbine in world.turbines {
    for (start, end) in World { ..world, turbines: [turbine] }.still_periods() {
      expect found.any(stop => stop.span.overlaps(fixtures.minutes(start, end)))
    }
  }
}

test "the random surveys reach every fate" {
  var pair_count = 0, losses = Set<Loss>()
  for seed in 0..100 {
    for _, fate in random_world(u32(seed)).fates() {
      match fate {
        :paired(_) => pair_count += 1
        :lost(loss) => losses.add(loss)
      }
    }
  }

  expect pair_count >= 100 and losses.size == 8
}
