// Compares the pairs, the estimates and the stops with a slow model that looks at one minute at a
// time, on random surveys. The model follows README.md's words, and calls none of the program's
// logic.
import random
import ./binning
import ./estimates { Criteria, Doubt, Estimate }
import ./fixtures { minute }
import ./hours { Hours, Window }
import ./losses { Loss, Tally }
import ./pairing { Rules }
import ./partial_stops { Holdouts }
import ./rain { Rain }
import ./sectors { Sector }
import ./shutdowns { Shutdown }
import ./spans { Span }
import ./stops { Outcome, Stop }
import ./surveys { Conditions, Decibels, Level, Sample, Survey, Trim }
import ./turbines { State }
import ./wind { Direction, MetersPerSecond, Speed, Tolerance, Wind }

const length = 120

// A survey names the first few of these, so the last is always out of earshot.
pub const names: List<Text> = ["A", "B", "C", "D"]

// Times are in minutes. A row has a start, an end and a value. The rows with a logger's mark for
// "no data" are kept apart, and the model sees just the gaps that they leave. The hours are
// in minutes after the survey starts, each day. The wind is as it was logged, at a height in tenths
// of a meter.
pub data World {
  turbines: List<Text>,
  events: List<(Int, Text, State)>,
  log_end: Int,
  wind: List<(Int, Int, Wind)>,
  rain: List<(Int, Int, Rain)>,
  sound: List<(Int, Int, Level)>,
  wind_marks: List<(Int, Int, MetersPerSecond)> = [],
  sound_marks: List<(Int, Int, Decibels)> = [],
  trim_after: Int,
  trim_before: Int,
  max_gap: Int,
  tolerance: Tolerance,
  criteria: Criteria,
  hours: Window? = none,
  sector: Sector? = none,
  wind_height: Int? = none,
}

pub fn random_world(seed: u32) -> World {
  var rng = random.new(seed)
  var world = World {
    turbines: names.first_items(rng.between(1, 3)),
    events: random_events(edit rng),
    log_end: length - rng.below(20),
    wind: random_wind(edit rng),
    rain: random_spans(edit rng, 15)
      .map(((start, end)) => (start, end, if rng.chance(0.1) { Rain.wet } else { Rain.dry })),
    sound: [],
    trim_after: rng.below(3),
    trim_before: rng.below(3),
    max_gap: rng.below(30),
    tolerance: Tolerance {
      speed: MetersPerSecond.units(25 * rng.between(1, 4)),
      angle: 15 * rng.between(1, 4),
    },
    criteria: Criteria {
      min_difference: Decibels.units(50 * rng.between(1, 8)),
      min_pairs: rng.between(2, 4),
      min_shutdowns: [1, 1, 2, 3][rng.below(4)],
    },
  }

  for (start, end, level) in random_sound(edit rng, world) {
    if level <= 0 {
      world.sound_marks.push((start, end, level))
    } else {
      world.sound.push((start, end, level))
    }
  }

  while rng.chance(0.3) and not world.wind.is_empty() {
    (start, end, _) = world.wind.remove(rng.below(world.wind.size))
    world.wind_marks.push((start, end, MetersPerSecond.units(rng.between(9_900, 15_000))))
  }

  world
}

// The same survey, with a permit's hours, its sector or both.
fn restricted_world(seed: u32) -> World {
  var rng = random.new(~seed), world = random_world(seed)
  if rng.chance(0.7) { world.sector = random_sector(edit rng, world) }
  if world.sector is none or rng.chance(0.5) { world.hours = random_hours(edit rng) }
  world
}

// The same survey, with its longer still periods broken for a minute. One turbine or all of them
// leave `stopped`, for any other state or for a conflict.
fn broken_world(seed: u32) -> World {
  var rng = random.new(seed ^ 2), world = random_world(seed)
  for (start, end) in world.still_periods() {
    if end - start < 8 { continue }
    (at, state) = ((start + end) / 2, [State.starting, :unknown, :running, :slowing][rng.below(4)])
    is_conflict = rng.chance(0.2)
    for name in world.turbines.first_items(rng.between(1, 3)) {
      world.events.push((at, name, state))
      world.events.push((at + 1, name, :stopped))
      if is_conflict { world.events.push((at, name, :stopped)) }
    }
  }

  world
}

// The broken survey, with a lull or a tractor during its longest stop, and rules that give it many
// pairs. Their difference is near the least that's allowed.
fn odd_world(seed: u32) -> World {
  var rng = random.new(seed ^ 3)
  world = broken_world(seed)
  (from, to) =
    random_world(seed).still_periods().max_by(still => still.1 - still.0) else return world
  (difference, change) = (rng.between(100, 500), rng.between(-900, 300))
  World {
    ..world,
    sound: world.sound.map(((start, end, _)) => {
      steady = if world.state("A", start) == :running { 4_000 + difference } else { 4_000 }
      odd = if from <= start < to { change } else { 0 }
      (start, end, Level(Decibels.units(steady + odd + rng.below(50))))
    }),
    max_gap: length,
    tolerance: Tolerance { speed: 2, angle: 180 },
    criteria: Criteria { min_difference: 3, min_pairs: 3, min_shutdowns: 2 },
  }
}

// A restricted or a broken survey has fewer pairs to check, so a test runs on the whole one too.
pub fn each_world(seed: u32) -> World {
  match each(0..4) {
    0 => random_world(seed)
    1 => restricted_world(seed)
    2 => broken_world(seed)
    else => odd_world(seed)
  }
}

// Each of those, with no height and with one. It's main that converts speeds, as it reads the log.
pub fn each_logged_world(seed: u32) -> World {
  var rng = random.new(seed ^ 1), world = each_world(seed)
  if each(false, true) {
    world.wind_height = [100, 10 * rng.between(10, 300), rng.between(100, 3_000)][rng.below(3)]
  }

  world
}

// They keep one stretch of the survey, or all but that stretch.
fn random_hours(edit rng: random.Rng) -> Window {
  from = rng.below(length)
  Window { from, to: (from + rng.between(1, length - 1)) % length }
}

// One of its bearings is a logged direction, or just beside it. A log with none can't have a
// sector.
fn random_sector(edit rng: random.Rng, world: World) -> Sector? {
  directions = world.wind.filter_map(row => row.2.direction)
  edge = (try rng.choice(directions) + rng.between(359, 361)) % 360
  other = (edge + rng.between(1, 359)) % 360
  if rng.chance(0.5) { Sector { from: edge, to: other } } else { Sector { from: other, to: edge } }
}

// It's usually louder while turbine A runs. The noise may be absent, or may drown that difference.
fn random_sound(edit rng: random.Rng, world: World) -> List<(Int, Int, Decibels)> {
  background = 100 * rng.between(-5, 60)
  difference = 50 * rng.between(-2, 16)
  noise = [0, 100, 1500][rng.below(3)]
  random_spans(edit rng, 3).map(((start, end)) => {
    steady = if world.state("A", start) == :running { background + difference } else { background }
    (start, end, Decibels.units(steady + rng.between(-noise, noise)))
  })
}

// The turbines stop and restart together. In half the logs, they miss some events and log some
// stray ones.
fn random_events(edit rng: random.Rng) -> List<(Int, Text, State)> {
  is_tidy = rng.chance(0.5)
  var events = List<(Int, Text, State)>(), at = 0, is_running = rng.chance(0.5)
  while at < length {
    for name in names {
      state: State = if is_running { :running } else { :stopped }
      if is_tidy or rng.chance(0.9) { events.push((at + rng.below(3), name, state)) }
      if not is_tidy and rng.chance(0.2) {
        events.push((at + rng.below(8), name, State.all[rng.below(5)]))
      }
    }

    at += 3 + rng.below(25)
    is_running = not is_running
  }

  rng.shuffle(edit events)
  events
}

// A log has directions or it doesn't. They stay near one bearing, often north, but for a few
// swings.
fn random_wind(edit rng: random.Rng) -> List<(Int, Int, Wind)> {
  has_directions = rng.chance(0.7)
  bearing = if rng.chance(0.5) { 330 } else { rng.below(360) }
  slowest = 25 * rng.below(50)
  random_spans(edit rng, 8).map(((start, end)) => {
    turn = if rng.chance(0.15) { 30 * rng.below(12) } else { 5 * rng.below(12) }
    speed = MetersPerSecond.units(slowest + 25 * rng.below(6))
    (
      start,
      end,
      Wind { speed, direction: if has_directions { (bearing + turn) % 360 } else { none } },
    )
  })
}

// Returns spans that are back to back, but for a few gaps.
fn random_spans(edit rng: random.Rng, longest: Int) -> List<(Int, Int)> {
  var found = List<(Int, Int)>(), at = 0
  while at < length {
    end = at + 1 + rng.below(longest)
    if rng.chance(0.93) { found.push((at, end)) }
    at = end
  }

  found
}

// What the turbine last reported, which its next event may show to be wrong.
fn World.logged_state(self, turbine: Str, at: Int) -> State {
  earlier = @events.filter(event => event.1 == turbine and event.0 <= at)
  latest = earlier.max_by(event => event.0) else return :unknown
  is_disputed = earlier.any(event => event.0 == latest.0 and event.2 != latest.2)
  if is_disputed or at >= @log_end { :unknown } else { latest.2 }
}

// Returns the turbine's first event after a minute, if that shows that a restart or stop is
// missing.
pub fn World.surprise_after(self, turbine: Str, at: Int) -> (Int, State)? {
  later = @events.filter(event => event.1 == turbine and at < event.0)
  next = try later.map(event => event.0).min()
  surprise: State = match @logged_state(turbine, at) {
    :stopped => :slowing
    :running => :starting
    else => return none
  }

  if later.any(event => event.0 == next and event.2 == surprise) { (next, surprise) } else { none }
}

fn World.state(self, turbine: Str, at: Int) -> State {
  if @surprise_after(turbine, at) is none { @logged_state(turbine, at) } else { :unknown }
}

fn World.is_all(self, state: State, start: Int, end: Int) -> Bool {
  for at in start..end {
    if @turbines.any(turbine => @state(turbine, at) != state) { return false }
  }

  true
}

fn each_minute<T: Copy + Owned>(rows: [(Int, Int, T)], start: Int, end: Int) -> List<T?> {
  List.filled_by(end - start, i => rows.first_where(row => row.0 <= start + i < row.1)?.2)
}

// Figures that are this close are equal but for the rounding of floats.
const tie = 1e-10

fn World.wind_at_ten_meters(self) -> List<(Int, Int, Wind)> {
  tenths = @wind_height else return @wind

  // 10 / 0.05 is 200, and a tenth of a meter is twice 0.05.
  factor = 200.0.log10() / F64(2 * tenths).log10()
  @wind.map(((start, end, logged)) => {
    hundredths = (F64(logged.speed.units) * factor + 0.5).floor().to_int() else panic("it's finite")
    (start, end, Wind { ..logged, speed: MetersPerSecond.units(hundredths) })
  })
}

// Takes the wind at each minute, and returns none if it's too unsteady.
fn mean_wind(winds: [Wind]) -> Wind? {
  total = winds.sum(each => each.speed.units)
  speed = MetersPerSecond.units((2 * total + winds.size) / (2 * winds.size))
  directions = winds.filter_map(each => each.direction).map(degrees => F64(degrees))
  if directions.is_empty() { return Wind { speed, direction: none } }

  // The square of a sum of unit vectors is the sum of the cosines between every two.
  square = directions.sum(a => directions.sum(b => (a - b).to_radians().cos()))
  if square < 0.25 * F64(directions.size.pow(2)) - tie { return none }
  for degrees in 0..360 {
    if leans_clockwise(directions, F64(degrees) - 0.5)
        and not leans_clockwise(directions, F64(degrees) + 0.5) {
      return Wind { speed, direction: degrees }
    }
  }

  panic("a steady wind has a direction")
}

fn leans_clockwise(directions: [F64], bearing: F64) -> Bool {
  directions.sum(direction => (direction - bearing).to_radians().sin()) >= -tie
}

fn World.is_similar(self, a: Wind, b: Wind) -> Bool {
  turn = (a.direction else 0) - (b.direction else 0)
  (a.speed - b.speed).abs() <= @tolerance.speed
    and [turn - 360, turn, turn + 360].any(way => way.abs() <= @tolerance.angle)
}

fn World.is_in_hours(self, start: Int, end: Int) -> Bool {
  window = @hours else return true
  for at in start..end {
    if (at - window.from + 1440) % 1440 >= (window.to - window.from + 1440) % 1440 { return false }
  }

  true
}

// Turns clockwise from the first bearing, a degree at a time.
fn World.is_in_sector(self, mean: Wind) -> Bool {
  sector = @sector else return true
  var bearing: Int = sector.from % 360
  while mean.direction != bearing {
    if bearing == sector.to % 360 { return false }
    bearing = (bearing + 1) % 360
  }

  true
}

// A reading's mean wind, or why it's unfit to use.
type Fitness = fit(Wind) | unfit(Loss)

fn World.fitness(self, state: State, start: Int, end: Int) -> Fitness {
  if not @is_all(state, start - @trim_after, end + @trim_before) {
    return :unfit(:rejected(:trimmed))
  }

  if not @is_in_hours(start, end) { return :unfit(:rejected(:outside_hours)) }
  weather = each_minute(@rain, start, end)
  if weather.has(:wet) { return :unfit(:rejected(:rain)) }
  if weather.has(none) { return :unfit(:rejected(:rain_unknown)) }
  winds = each_minute(@wind_at_ten_meters(), start, end).filter_map(each => each)
  if winds.size < end - start { return :unfit(:rejected(:wind_unknown)) }
  mean = mean_wind(winds) else return :unfit(:rejected(:wind_unknown))
  if not @is_in_sector(mean) { return :unfit(:rejected(:outside_sector)) }
  :fit(mean)
}

// A sound reading that's fit to use.
pub data Fit { start: Int, end: Int, level: Level, wind: Wind }

fn World.fit_readings(self, state: State) -> List<Fit> {
  @sound.filter_map(((start, end, level)) => {
    if @fitness(state, start, end) is :fit(mean) {
      Fit { start, end, level, wind: mean }
    } else {
      none
    }
  })
}

// A background reading is paired with a running one, or it's lost.
type Fate = paired(partner: Fit) | lost(Loss)

fn World.fate(self, start: Int, end: Int, running: [Fit], used: Set<Int>) -> Fate {
  mean = match @fitness(:stopped, start, end) {
    :fit(mean) => mean
    :unfit(loss) => return :lost(loss)
  }

  nearby = running.filter(other => gap(start, end, other) <= @max_gap)
  similar = nearby.filter(other => @is_similar(mean, other.wind))
  free = similar.filter(other => not used.has(other.start))
  if free.min_by(other => (gap(start, end, other), other.start)) is some(best) {
    return :paired(best)
  }

  if not similar.is_empty() { return :lost(:unpaired(:running_taken)) }
  if not nearby.is_empty() { return :lost(:unpaired(:wind_differs)) }

  // The first of these minutes ends, and the last starts, exactly at the limit.
  for at in start - @max_gap - 1..=end + @max_gap {
    if @is_all(:running, at, at + 1) { return :lost(:unpaired(:running_unusable)) }
  }

  :lost(:unpaired(:nothing_running))
}

fn gap(start: Int, end: Int, other: Fit) -> Int { max(other.start - end, start - other.end) }

// Returns each sound reading's fate as background, by its start.
fn World.fates(self) -> Map<Int, Fate> {
  running = @fit_readings(:running)
  var fates = Map<Int, Fate>(), used = Set<Int>()
  for (start, end, _) in @sound {
    fate = @fate(start, end, running, used)
    if fate is :paired(partner) { used.add(partner.start) }
    fates[start] = fate
  }

  fates
}

// Returns each pair's background and running readings.
pub fn World.pairs(self) -> List<(Fit, Fit)> {
  fates = @fates()
  @fit_readings(:stopped).filter_map(background => {
    if fates[background.start] is :paired(running) { (background, running) } else { none }
  })
}

// Returns true if the turbines all ran in any minute from `start` up to `end`.
pub fn World.has_run(self, start: Int, end: Int) -> Bool {
  for at in start..end {
    if @is_all(:running, at, at + 1) { return true }
  }

  false
}

// Pairs are from one shutdown until the turbines have all run again, however its stops are listed.
fn World.split_by_shutdown(self, pairs: [(Fit, Fit)]) -> List<List<(Fit, Fit)>> {
  var found = List<List<(Fit, Fit)>>()
  for at, pair in pairs {
    if at == 0 or @has_run(pairs[at - 1].0.end, pair.0.start) { found.push([]) }
    found[found.size - 1].push(pair)
  }

  found
}

// The pairs at one wind speed, all together and by their shutdowns, and their mean levels.
pub data Group {
  speed: Int,
  pairs: List<(Fit, Fit)>,
  by_shutdown: List<List<(Fit, Fit)>>,
  background: F64,
  running: F64,
}

pub fn World.groups(self) -> List<Group> {
  all_pairs = @pairs()
  var groups = List<Group>()
  for speed in 0..=150 {
    pairs = all_pairs.filter(((a, b)) => {
      100 * speed - 50 <= (a.wind.speed.units + b.wind.speed.units) / 2 < 100 * speed + 50
    })

    if pairs.is_empty() { continue }
    background = average(pairs.map(pair => F64(pair.0.level)))
    running = average(pairs.map(pair => F64(pair.1.level)))
    groups.push(Group { speed, pairs, by_shutdown: @split_by_shutdown(pairs), background, running })
  }

  groups
}

fn average(numbers: [F64]) -> F64 { numbers.sum() / F64(numbers.size) }

pub fn Group.estimate(self, criteria: Criteria) -> Estimate {
  if @pairs.size < criteria.min_pairs { return :inconclusive(:too_few_pairs) }
  if @by_shutdown.size < criteria.min_shutdowns { return :inconclusive(:too_few_shutdowns) }
  difference = @running - @background
  if difference < F64(criteria.min_difference) - tie { return :inconclusive(:small_difference) }

  deviations =
    @pairs.map(((background, running)) => F64(running.level - background.level) - difference)
  variance = deviations.sum(deviation => deviation * deviation) / F64(@pairs.size - 1)
  standard_error = (variance / F64(@pairs.size)).sqrt()
  if difference <= 2.0 * standard_error + tie { return :inconclusive(:scattered) }
  if criteria.min_shutdowns != 1 {
    for left_out in @by_shutdown {
      others = @pairs.filter(pair => not left_out.has(pair))
      left = average(others.map(((background, running)) => F64(running.level - background.level)))
      if left < F64(criteria.min_difference) - tie { return :inconclusive(:rests_on_one_shutdown) }
    }
  }

  :separated(10.0 * (10.0.pow(@running / 10.0) - 10.0.pow(@background / 10.0)).log10())
}

// Returns the start and the end of each unbroken run of minutes that pass a test.
fn runs(passes: fn(Int) -> Bool) -> List<(Int, Int)> {
  var found = List<(Int, Int)>(), start = 0
  for at in 0..=length {
    if passes(at) { continue }
    if start < at { found.push((start, at)) }
    start = at + 1
  }

  found
}

fn World.still_periods(self) -> List<(Int, Int)> { runs(at => @is_all(:stopped, at, at + 1)) }

fn World.partial_periods(self) -> List<(Int, Int)> {
  var partial_minutes = Set<Int>()
  for turbine in @turbines {
    for (start, end) in runs(at => @state(turbine, at) == :stopped) {
      stopped = List.filled_by(end - start, i => start + i)
      if not stopped.any(at => @is_all(:stopped, at, at + 1)) { partial_minutes.extend(stopped) }
    }
  }

  runs(at => partial_minutes.has(at))
}

fn World.holdouts(self, start: Int, end: Int) -> Holdouts {
  var found = Holdouts {}
  for turbine in @turbines {
    states = List.filled_by(end - start, i => @state(turbine, start + i))
    if states.all(state => state == :running) {
      found.running.push(turbine)
    } else if not states.has(:stopped) {
      found.unconfirmed.push(turbine)
    }
  }

  found
}

fn World.outcome(self, fates: Map<Int, Fate>, start: Int, end: Int) -> Outcome {
  if end - start <= @trim_after + @trim_before { return :too_short }
  readings = @sound.filter(row => row.0 < end and start < row.1)
  if readings.is_empty() { return :no_sound }

  var tally = Tally {}
  for row in readings {
    match fates[row.0] {
      :paired(_) => tally.paired += 1
      :lost(loss) => tally.lost.increment(loss)
    }
  }

  :measured(tally)
}

// Returns each stop's start, end and outcome.
pub fn World.stops(self) -> List<(Int, Int, Outcome)> {
  fates = @fates()
  complete = @still_periods().map(((start, end)) => (start, end, @outcome(fates, start, end)))
  partial =
    @partial_periods().map(((start, end)) => (start, end, Outcome.partial(@holdouts(start, end))))
  (complete + partial).sorted_by(stop => stop.0)
}

fn World.survey(self) -> Survey {
  Survey {
    turbines: @turbines,
    events: fixtures.event_log(@log_end, @events),
    wind: fixtures.series_of(@wind_at_ten_meters()),
    rain: fixtures.series_of(@rain),
    sound: fixtures.series_of(@sound),
  }
}

fn World.rules(self) -> Rules {
  trim = Trim { after_change: @trim_after * 1m, before_change: @trim_before * 1m }
  conditions = Conditions { hours: @hours.map(window => Hours.new(window, "UTC")), sector: @sector }
  Rules { trim, max_gap: @max_gap * 1m, wind: @tolerance, conditions }
}

fn fit_of(sample: Sample) -> Fit {
  (start, end) = (sample.reading.span.start - minute(0), sample.reading.span.end - minute(0))
  Fit { start: start / 1m, end: end / 1m, level: sample.reading.value, wind: sample.wind }
}

test "the pairs and the stops are the model's" (seed: u32) {
  world = each_world(seed)
  pairs = pairing.find_pairs(world.survey(), world.rules())
  expect pairs.map(pair => (fit_of(pair.background), fit_of(pair.running))) == world.pairs()

  found = stops.find_stops(world.survey(), pairs, world.rules())
  running = runs(at => world.is_all(:running, at, at + 1))
  expect found == world.stops().map(((start, end, outcome)) => {
    shutdown = Shutdown { runs_before: running.count(period => period.0 < start) }
    Stop { span: fixtures.minutes(start, end), shutdown, outcome }
  })

  for pair in pairs {
    expect found[stops.stop_number(found, pair) - 1].span.contains(pair.background.reading.span)
  }
}

test "the groups, their mean levels and their estimates are the model's" (seed: u32) {
  world = each_world(seed)
  groups = world.groups()
  pairs = pairing.find_pairs(world.survey(), world.rules())
  bins = binning.bins(pairs, stops.find_stops(world.survey(), pairs, world.rules()))
  expect bins.map(bin => bin.speed) == groups.map(group => group.speed)
  for at, bin in bins {
    group = groups[at]
    expect bin.pairs.map(pair => (fit_of(pair.background), fit_of(pair.running))) == group.pairs
    expect bin.shutdown_count() == group.by_shutdown.size
    expect (estimates.mean_background(bin) - group.background).abs() <= tie
    expect (estimates.mean_running(bin) - group.running).abs() <= tie
    match (estimates.estimate(bin, world.criteria), group.estimate(world.criteria)) {
      (:separated(found), :separated(expected)) => expect (found - expected).abs() <= tie
      (found, expected) => expect found == expected
    }
  }
}

test "the readings that are kept, and their mean winds, are the model's" (seed: u32) {
  world = each_world(seed)
  rules = world.rules()
  for state in [State.stopped, :running] {
    expect world.survey().samples(state, rules.trim, rules.conditions).map(sample => fit_of(sample))
      == world.fit_readings(state)
  }
}

test "the readings outside the hours or the sector might as well not be logged" (seed: u32) {
  world = restricted_world(seed)
  inside =
    Set.of((world.fit_readings(:stopped) + world.fit_readings(:running)).map(fit => fit.start))
  cut = World {
    ..world,
    sound: world.sound.filter(row => inside.has(row.0)),
    hours: none,
    sector: none,
  }

  expect found_pairs(world) == found_pairs(cut)
}

fn found_pairs(world: World) -> List<(Fit, Fit)> {
  pairing.find_pairs(world.survey(), world.rules())
    .map(pair => (fit_of(pair.background), fit_of(pair.running)))
}

// With so few minutes, events often tie, repeat, or come at the end of the log.
type Early = Int where 0 <= it <= 5

test "a crowded event log gives the model's periods" (events: List<(Early, State)>, end: Early) {
  world = World {
    ..random_world(0),
    turbines: ["A"],
    events: events.map(((at, state)) => (Int(at), Text("A"), state)),
    log_end: end,
  }

  for state in [State.stopped, :running] {
    expect world.survey().periods(state)
      == runs(at => world.state("A", at) == state).map(((from, to)) => fixtures.minutes(from, to))
  }
}

test "ending the event log early changes nothing that's known before then" (
  events: List<(Early, State)>,
  end: Early,
) {
  rows = events.map(((at, state)) => (Int(at), Text("A"), state))
  (cut, whole) = (fixtures.event_log(end, rows), fixtures.event_log(length, rows))
  expect cut.lapses("A") == whole.lapses("A").filter(lapse => lapse.span.start < cut.end)
  for state in State.all {
    expect cut.periods_of("A", state)
      == whole.periods_of("A", state)
        .filter(period => period.start < cut.end)
        .map(period => Span { ..period, end: min(period.end, cut.end) })
  }
}

type Minutes = Int where 1 <= it <= 4

test "the mean of many winds is the model's" (rows: List<(Minutes, Speed, Direction)>) {
  var log = List<(Int, Int, Wind)>(), winds = List<Wind>()
  for (duration, speed, direction) in rows {
    log.push((winds.size, winds.size + duration, Wind { speed, direction }))
    winds.grow_by(duration, Wind { speed, direction })
  }

  if winds.is_empty() { return }
  expect wind.during(fixtures.series_of(log), fixtures.minutes(0, winds.size)) == mean_wind(winds)
}

test "whenever a turbine stops, the report has a stop before it restarts" (seed: u32) {
  world = random_world(seed)
  found = stops.find_stops(world.survey(), [], world.rules())
  for at in 1..found.size { expect found[at - 1].span.end <= found[at].span.start }
  for turbine in world.turbines {
    for (start, end) in World { ..world, turbines: [turbine] }.still_periods() {
      expect found.any(stop => stop.span.overlaps(fixtures.minutes(start, end)))
    }
  }
}

test "the random surveys reach every fate" {
  (is_restricted, seeds, reasons) = each((false, 100, 8), (true, 200, 10))
  var pair_count = 0, reached = Set<Loss>()
  for seed in 0..seeds {
    world = if is_restricted { restricted_world(u32(seed)) } else { random_world(u32(seed)) }
    for _, fate in world.fates() {
      match fate {
        :paired(_) => pair_count += 1
        :lost(loss) => reached.add(loss)
      }
    }
  }

  expect pair_count >= 100 and reached.size == reasons
}

test "the random surveys pair winds across north, and lose some pairs to direction alone" {
  var across_north = 0, lost_to_direction = 0
  for seed in 0..100 {
    world = random_world(u32(seed))
    pairs = world.pairs()
    across_north += pairs.count(
      ((a, b)) => ((a.wind.direction else 0) - (b.wind.direction else 0)).abs() > 180
    )
    any_way = World { ..world, tolerance: Tolerance { ..world.tolerance, angle: 180 } }
    lost_to_direction += any_way.pairs().size - pairs.size
  }

  expect across_north >= 10 and lost_to_direction >= 10
}

test "in the random surveys, a height changes which readings are paired" {
  var changed = 0
  for seed in 0..100 {
    world = random_world(u32(seed))
    (logged, converted) = (world.pairs(), World { ..world, wind_height: 1_000 }.pairs())
    changed += Int(logged.map(pair => pair.1.start) != converted.map(pair => pair.1.start))
  }

  expect changed >= 10
}

test "the random surveys miss both restarts and stops" {
  var surprises = List<State>()
  for seed in 0..100 {
    world = random_world(u32(seed))
    for (at, turbine, _) in world.events {
      if world.turbines.has(turbine) and world.surprise_after(turbine, at) is some((_, state)) {
        surprises.push(state)
      }
    }
  }

  expect surprises.count(state => state == :slowing) >= 10
  expect surprises.count(state => state == :starting) >= 10
}

test "the broken surveys often pair readings from two pieces of one stop" {
  var in_pieces = 0
  for seed in 0..100 {
    world = broken_world(u32(seed))
    for pairs in world.groups().flat_map(group => group.by_shutdown) {
      in_pieces += Int(not world.is_all(:stopped, pairs[0].0.start, pairs[pairs.size - 1].0.end))
    }
  }

  expect in_pieces >= 10
}

test "the random surveys reach every kind of estimate" {
  var counts = Map<Doubt?, Int>(), on_one_shutdown = 0
  for seed in 0..100 {
    world = random_world(u32(seed))
    for group in world.groups() {
      counts.increment(
        if group.estimate(world.criteria) is :inconclusive(doubt) { doubt } else { none }
      )
    }

    odd = odd_world(u32(seed))
    on_one_shutdown += odd.groups().count(group => {
      group.estimate(odd.criteria) is :inconclusive(:rests_on_one_shutdown)
    })
  }

  // It's left to the odd surveys to rest on one stop often.
  expect counts.size == 6
  expect counts.all((doubt, count) => count >= 3 or doubt == Doubt.rests_on_one_shutdown)
  expect on_one_shutdown >= 10
}

test "the random surveys reach every kind of partial stop" {
  var kinds = Set<(Bool, Bool)>()
  for seed in 0..400 {
    world = random_world(u32(seed))
    for (start, end) in world.partial_periods() {
      holdouts = world.holdouts(start, end)
      kinds.add((holdouts.running.is_empty(), holdouts.unconfirmed.is_empty()))
    }
  }

  expect kinds.size == 4
}
