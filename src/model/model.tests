// A slow model of the whole assessment, which looks at one minute at a time. It follows README.md's
// words, and calls none of the program's logic, so that one slip can't be in both.
import ../estimates { Criteria, Estimate }
import ../hours { Window }
import ../losses { Loss, Tally }
import ../partial_stops { Holdouts }
import ../rain { Rain }
import ../sectors { Sector }
import ../stops { Outcome }
import ../surveys { Decibels, Level }
import ../turbines { State }
import ../wind { MetersPerSecond, Tolerance, Wind }

// How many minutes a survey lasts.
pub const length = 120

// Times are in minutes. A row has a start, an end and a value. The rows with a logger's mark for
// "no data" are kept apart, and the model sees just the gaps that they leave. The hours are
// in minutes after the survey starts, each day. The wind is as it was logged, at a height in tenths
// of a meter.
pub data World {
  turbines: List<Text>,
  events: List<(Int, Text, State)>,
  log_end: Int,
  wind: List<(Int, Int, Wind)>,
  rain: List<(Int, Int, Rain)>,
  sound: List<(Int, Int, Level)>,
  wind_marks: List<(Int, Int, MetersPerSecond)> = [],
  sound_marks: List<(Int, Int, Decibels)> = [],
  trim_after: Int,
  trim_before: Int,
  max_gap: Int,
  tolerance: Tolerance,
  criteria: Criteria,
  hours: Window? = none,
  sector: Sector? = none,
  wind_height: Int? = none,
}

// What the turbine last reported, which its next event may show to be wrong.
fn World.logged_state(self, turbine: Str, at: Int) -> State {
  earlier = @events.filter(event => event.1 == turbine and event.0 <= at)
  latest = earlier.max_by(event => event.0) else return :unknown
  is_disputed = earlier.any(event => event.0 == latest.0 and event.2 != latest.2)
  if is_disputed or at >= @log_end { :unknown } else { latest.2 }
}

// If a minute is in one of the turbine's lapses, returns the event that ends it, which is the one
// that shows a restart or a stop to be missing.
pub fn World.lapse_end(self, turbine: Str, at: Int) -> (Int, State)? {
  later = @events.filter(event => event.1 == turbine and at < event.0)
  next = try later.map(event => event.0).min()
  ending: State = match @logged_state(turbine, at) {
    :stopped => :slowing
    :running => :starting
    else => return none
  }

  if later.any(event => event.0 == next and event.2 == ending) { (next, ending) } else { none }
}

pub fn World.state(self, turbine: Str, at: Int) -> State {
  if @lapse_end(turbine, at) is none { @logged_state(turbine, at) } else { :unknown }
}

pub fn World.is_all(self, state: State, start: Int, end: Int) -> Bool {
  for at in start..end {
    if @turbines.any(turbine => @state(turbine, at) != state) { return false }
  }

  true
}

fn each_minute<T: Copy + Owned>(rows: [(Int, Int, T)], start: Int, end: Int) -> List<T?> {
  List.filled_by(end - start, i => rows.first_where(row => row.0 <= start + i < row.1)?.2)
}

// Figures that are this close are equal but for the rounding of floats.
pub const tie = 1e-10

pub fn World.wind_at_ten_meters(self) -> List<(Int, Int, Wind)> {
  tenths = @wind_height else return @wind

  // 10 / 0.05 is 200, and a tenth of a meter is twice 0.05.
  factor = 200.0.log10() / F64(2 * tenths).log10()
  @wind.map(((start, end, logged)) => {
    hundredths = (F64(logged.speed.units) * factor + 0.5).floor().to_int() else panic("it's finite")
    (start, end, Wind { ..logged, speed: MetersPerSecond.units(hundredths) })
  })
}

// Takes the wind at each minute, and returns none if it's too unsteady.
pub fn mean_wind(winds: [Wind]) -> Wind? {
  total = winds.sum(each => each.speed.units)
  speed = MetersPerSecond.units((2 * total + winds.size) / (2 * winds.size))
  directions = winds.filter_map(each => each.direction).map(degrees => F64(degrees))
  if directions.is_empty() { return Wind { speed, direction: none } }

  // The square of a sum of unit vectors is the sum of the cosines between every two.
  square = directions.sum(a => directions.sum(b => (a - b).to_radians().cos()))
  if square < 0.25 * F64(directions.size.pow(2)) - tie { return none }
  for degrees in 0..360 {
    if leans_clockwise(directions, F64(degrees) - 0.5)
        and not leans_clockwise(directions, F64(degrees) + 0.5) {
      return Wind { speed, direction: degrees }
    }
  }

  panic("a steady wind has a direction")
}

fn leans_clockwise(directions: [F64], bearing: F64) -> Bool {
  directions.sum(direction => (direction - bearing).to_radians().sin()) >= -tie
}

fn World.is_similar(self, a: Wind, b: Wind) -> Bool {
  turn = (a.direction else 0) - (b.direction else 0)
  (a.speed - b.speed).abs() <= @tolerance.speed
    and [turn - 360, turn, turn + 360].any(way => way.abs() <= @tolerance.angle)
}

fn World.is_in_hours(self, start: Int, end: Int) -> Bool {
  window = @hours else return true
  for at in start..end {
    if (at - window.from + 1440) % 1440 >= (window.to - window.from + 1440) % 1440 { return false }
  }

  true
}

// Turns clockwise from the first bearing, a degree at a time.
fn World.is_in_sector(self, mean: Wind) -> Bool {
  sector = @sector else return true
  var bearing: Int = sector.from % 360
  while mean.direction != bearing {
    if bearing == sector.to % 360 { return false }
    bearing = (bearing + 1) % 360
  }

  true
}

// A reading's mean wind, or why it's unfit to use.
type Fitness = fit(Wind) | unfit(Loss)

fn World.fitness(self, state: State, start: Int, end: Int) -> Fitness {
  if not @is_all(state, start - @trim_after, end + @trim_before) {
    return :unfit(:rejected(:trimmed))
  }

  if not @is_in_hours(start, end) { return :unfit(:rejected(:outside_hours)) }
  weather = each_minute(@rain, start, end)
  if weather.has(:wet) { return :unfit(:rejected(:rain)) }
  if weather.has(none) { return :unfit(:rejected(:rain_unknown)) }
  winds = each_minute(@wind_at_ten_meters(), start, end).filter_map(each => each)
  if winds.size < end - start { return :unfit(:rejected(:wind_unknown)) }
  mean = mean_wind(winds) else return :unfit(:rejected(:wind_unknown))
  if not @is_in_sector(mean) { return :unfit(:rejected(:outside_sector)) }
  :fit(mean)
}

// A sound reading that's fit to use.
pub data Fit { start: Int, end: Int, level: Level, wind: Wind }

pub fn World.fit_readings(self, state: State) -> List<Fit> {
  @sound.filter_map(((start, end, level)) => {
    if @fitness(state, start, end) is :fit(mean) {
      Fit { start, end, level, wind: mean }
    } else {
      none
    }
  })
}

// A background reading is paired with a running one, or it's lost.
pub type Fate = paired(partner: Fit) | lost(Loss)

fn World.fate(self, start: Int, end: Int, running: [Fit], used: Set<Int>) -> Fate {
  mean = match @fitness(:stopped, start, end) {
    :fit(mean) => mean
    :unfit(loss) => return :lost(loss)
  }

  nearby = running.filter(other => gap(start, end, other) <= @max_gap)
  similar = nearby.filter(other => @is_similar(mean, other.wind))
  free = similar.filter(other => not used.has(other.start))
  if free.min_by(other => (gap(start, end, other), other.start)) is some(best) {
    return :paired(best)
  }

  if not similar.is_empty() { return :lost(:unpaired(:running_taken)) }
  if not nearby.is_empty() { return :lost(:unpaired(:wind_differs)) }

  // The first of these minutes ends, and the last starts, exactly at the limit.
  for at in start - @max_gap - 1..=end + @max_gap {
    if @is_all(:running, at, at + 1) { return :lost(:unpaired(:running_unusable)) }
  }

  :lost(:unpaired(:nothing_running))
}

fn gap(start: Int, end: Int, other: Fit) -> Int { max(other.start - end, start - other.end) }

// Returns each sound reading's fate as background, by its start.
pub fn World.fates(self) -> Map<Int, Fate> {
  running = @fit_readings(:running)
  var fates = Map<Int, Fate>(), used = Set<Int>()
  for (start, end, _) in @sound {
    fate = @fate(start, end, running, used)
    if fate is :paired(partner) { used.add(partner.start) }
    fates[start] = fate
  }

  fates
}

// Returns each pair's background and running readings.
pub fn World.pairs(self) -> List<(Fit, Fit)> {
  fates = @fates()
  @fit_readings(:stopped).filter_map(background => {
    if fates[background.start] is :paired(running) { (background, running) } else { none }
  })
}

// Returns true if the turbines all ran in any minute from `start` up to `end`.
pub fn World.has_run(self, start: Int, end: Int) -> Bool {
  for at in start..end {
    if @is_all(:running, at, at + 1) { return true }
  }

  false
}

// Pairs are from one shutdown until the turbines have all run again, however its stops are listed.
fn World.split_by_shutdown(self, pairs: [(Fit, Fit)]) -> List<List<(Fit, Fit)>> {
  var found = List<List<(Fit, Fit)>>()
  for at, pair in pairs {
    if at == 0 or @has_run(pairs[at - 1].0.end, pair.0.start) { found.push([]) }
    found[found.size - 1].push(pair)
  }

  found
}

// The pairs at one wind speed, all together and by their shutdowns, and their mean levels.
pub data Group {
  speed: Int,
  pairs: List<(Fit, Fit)>,
  by_shutdown: List<List<(Fit, Fit)>>,
  background: F64,
  running: F64,
}

pub fn World.groups(self) -> List<Group> {
  all_pairs = @pairs()
  var groups = List<Group>()
  for speed in 0..=150 {
    pairs = all_pairs.filter(((a, b)) => {
      100 * speed - 50 <= (a.wind.speed.units + b.wind.speed.units) / 2 < 100 * speed + 50
    })

    if pairs.is_empty() { continue }
    background = average(pairs.map(pair => F64(pair.0.level)))
    running = average(pairs.map(pair => F64(pair.1.level)))
    groups.push(Group { speed, pairs, by_shutdown: @split_by_shutdown(pairs), background, running })
  }

  groups
}

fn average(numbers: [F64]) -> F64 { numbers.sum() / F64(numbers.size) }

pub fn Group.estimate(self, criteria: Criteria) -> Estimate {
  if @pairs.size < criteria.min_pairs { return :inconclusive(:too_few_pairs) }
  if @by_shutdown.size < criteria.min_shutdowns { return :inconclusive(:too_few_shutdowns) }
  difference = @running - @background
  if difference < F64(criteria.min_difference) - tie { return :inconclusive(:small_difference) }

  deviations =
    @pairs.map(((background, running)) => F64(running.level - background.level) - difference)
  variance = deviations.sum(deviation => deviation * deviation) / F64(@pairs.size - 1)
  standard_error = (variance / F64(@pairs.size)).sqrt()
  if difference <= 2.0 * standard_error + tie { return :inconclusive(:scattered) }
  if criteria.min_shutdowns != 1 {
    for left_out in @by_shutdown {
      others = @pairs.filter(pair => not left_out.has(pair))
      left = average(others.map(((background, running)) => F64(running.level - background.level)))
      if left < F64(criteria.min_difference) - tie { return :inconclusive(:rests_on_one_shutdown) }
    }
  }

  :separated(10.0 * (10.0.pow(@running / 10.0) - 10.0.pow(@background / 10.0)).log10())
}

// Returns the start and the end of each unbroken run of minutes that pass a test.
pub fn runs(passes: fn(Int) -> Bool) -> List<(Int, Int)> {
  var found = List<(Int, Int)>(), start = 0
  for at in 0..=length {
    if passes(at) { continue }
    if start < at { found.push((start, at)) }
    start = at + 1
  }

  found
}

pub fn World.still_periods(self) -> List<(Int, Int)> { runs(at => @is_all(:stopped, at, at + 1)) }

pub fn World.partial_periods(self) -> List<(Int, Int)> {
  var partial_minutes = Set<Int>()
  for turbine in @turbines {
    for (start, end) in runs(at => @state(turbine, at) == :stopped) {
      stopped = List.filled_by(end - start, i => start + i)
      if not stopped.any(at => @is_all(:stopped, at, at + 1)) { partial_minutes.extend(stopped) }
    }
  }

  runs(at => partial_minutes.has(at))
}

pub fn World.holdouts(self, start: Int, end: Int) -> Holdouts {
  var found = Holdouts {}
  for turbine in @turbines {
    states = List.filled_by(end - start, i => @state(turbine, start + i))
    if states.all(state => state == :running) {
      found.running.push(turbine)
    } else if not states.has(:stopped) {
      found.unconfirmed.push(turbine)
    }
  }

  found
}

fn World.outcome(self, fates: Map<Int, Fate>, start: Int, end: Int) -> Outcome {
  if end - start <= @trim_after + @trim_before { return :too_short }
  readings = @sound.filter(row => row.0 < end and start < row.1)
  if readings.is_empty() { return :no_sound }

  var tally = Tally {}
  for row in readings {
    match fates[row.0] {
      :paired(_) => tally.paired += 1
      :lost(loss) => tally.lost.increment(loss)
    }
  }

  :measured(tally)
}

// Returns each stop's start, end and outcome.
pub fn World.stops(self) -> List<(Int, Int, Outcome)> {
  fates = @fates()
  complete = @still_periods().map(((start, end)) => (start, end, @outcome(fates, start, end)))
  partial =
    @partial_periods().map(((start, end)) => (start, end, Outcome.partial(@holdouts(start, end))))
  (complete + partial).sorted_by(stop => stop.0)
}
