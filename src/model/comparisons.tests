// Compares the program's periods, pairs, stops and estimates with the model's, mostly on random
// surveys. printed.tests does the same for what main prints.
import ../binning
import ../estimates
import ../fixtures { minute }
import ../hours { Hours }
import ../pairing { Rules }
import ../shutdowns { Shutdown }
import ../spans { Span }
import ../stops { Stop }
import ../surveys { Conditions, Sample, Survey, Trim }
import ../turbines { State }
import ../wind { Direction, Speed, Wind }
import ./model { Fit, World, length, mean_wind, runs, tie }
import ./random_surveys { each_world, random_world, restricted_world }

fn survey_of(world: World) -> Survey {
  Survey {
    turbines: world.turbines,
    events: fixtures.event_log(world.log_end, world.events),
    wind: fixtures.series_of(world.wind_at_ten_meters()),
    rain: fixtures.series_of(world.rain),
    sound: fixtures.series_of(world.sound),
  }
}

fn rules_of(world: World) -> Rules {
  trim = Trim { after_change: world.trim_after * 1m, before_change: world.trim_before * 1m }
  conditions = Conditions {
    hours: world.hours.map(window => Hours.new(window, "UTC")),
    sector: world.sector,
  }

  Rules { trim, max_gap: world.max_gap * 1m, wind: world.tolerance, conditions }
}

fn fit_of(sample: Sample) -> Fit {
  (start, end) = (sample.reading.span.start - minute(0), sample.reading.span.end - minute(0))
  Fit { start: start / 1m, end: end / 1m, level: sample.reading.value, wind: sample.wind }
}

test "the pairs and the stops are the model's" (seed: u32) {
  world = each_world(seed)
  pairs = pairing.find_pairs(survey_of(world), rules_of(world))
  expect pairs.map(pair => (fit_of(pair.background), fit_of(pair.running))) == world.pairs()

  found = stops.find_stops(survey_of(world), pairs, rules_of(world))
  running = runs(at => world.is_all(:running, at, at + 1))
  expect found == world.stops().map(((start, end, outcome)) => {
    shutdown = Shutdown { runs_before: running.count(period => period.0 < start) }
    Stop { span: fixtures.minutes(start, end), shutdown, outcome }
  })

  for pair in pairs {
    expect found[stops.stop_number(found, pair) - 1].span.contains(pair.background.reading.span)
  }
}

test "the groups, their mean levels and their estimates are the model's" (seed: u32) {
  world = each_world(seed)
  groups = world.groups()
  pairs = pairing.find_pairs(survey_of(world), rules_of(world))
  bins = binning.bins(pairs, stops.find_stops(survey_of(world), pairs, rules_of(world)))
  expect bins.map(bin => bin.speed) == groups.map(group => group.speed)
  for at, bin in bins {
    group = groups[at]
    expect bin.pairs.map(pair => (fit_of(pair.background), fit_of(pair.running))) == group.pairs
    expect bin.shutdown_count() == group.by_shutdown.size
    expect (estimates.mean_background(bin) - group.background).abs() <= tie
    expect (estimates.mean_running(bin) - group.running).abs() <= tie
    match (estimates.estimate(bin, world.criteria), group.estimate(world.criteria)) {
      (:separated(found), :separated(expected)) => expect (found - expected).abs() <= tie
      (found, expected) => expect found == expected
    }
  }
}

test "the readings that are kept, and their mean winds, are the model's" (seed: u32) {
  world = each_world(seed)
  rules = rules_of(world)
  for state in [State.stopped, :running] {
    expect survey_of(world)
        .samples(state, rules.trim, rules.conditions)
        .map(sample => fit_of(sample))
      == world.fit_readings(state)
  }
}

test "the readings outside the hours or the sector might as well not be logged" (seed: u32) {
  world = restricted_world(seed)
  inside =
    Set.of((world.fit_readings(:stopped) + world.fit_readings(:running)).map(fit => fit.start))
  cut = World {
    ..world,
    sound: world.sound.filter(row => inside.has(row.0)),
    hours: none,
    sector: none,
  }

  expect found_pairs(world) == found_pairs(cut)
}

fn found_pairs(world: World) -> List<(Fit, Fit)> {
  pairing.find_pairs(survey_of(world), rules_of(world))
    .map(pair => (fit_of(pair.background), fit_of(pair.running)))
}

// With so few minutes, events often tie, repeat, or come at the end of the log.
type Early = Int where 0 <= it <= 5

test "a crowded event log gives the model's periods" (events: List<(Early, State)>, end: Early) {
  world = World {
    ..random_world(0),
    turbines: ["A"],
    events: events.map(((at, state)) => (Int(at), Text("A"), state)),
    log_end: end,
  }

  for state in [State.stopped, :running] {
    expect survey_of(world).periods(state)
      == runs(at => world.state("A", at) == state).map(((from, to)) => fixtures.minutes(from, to))
  }
}

test "ending the event log early changes nothing that's known before then" (
  events: List<(Early, State)>,
  end: Early,
) {
  rows = events.map(((at, state)) => (Int(at), Text("A"), state))
  (cut, whole) = (fixtures.event_log(end, rows), fixtures.event_log(length, rows))
  expect cut.lapses("A") == whole.lapses("A").filter(lapse => lapse.span.start < cut.end)
  for state in State.all {
    expect cut.periods_of("A", state)
      == whole.periods_of("A", state)
        .filter(period => period.start < cut.end)
        .map(period => Span { ..period, end: min(period.end, cut.end) })
  }
}

type Minutes = Int where 1 <= it <= 4

test "the mean of many winds is the model's" (rows: List<(Minutes, Speed, Direction)>) {
  var log = List<(Int, Int, Wind)>(), winds = List<Wind>()
  for (duration, speed, direction) in rows {
    log.push((winds.size, winds.size + duration, Wind { speed, direction }))
    winds.grow_by(duration, Wind { speed, direction })
  }

  if winds.is_empty() { return }
  expect wind.during(fixtures.series_of(log), fixtures.minutes(0, winds.size)) == mean_wind(winds)
}

test "whenever a turbine stops, the report has a stop before it restarts" (seed: u32) {
  world = random_world(seed)
  found = stops.find_stops(survey_of(world), [], rules_of(world))
  for at in 1..found.size { expect found[at - 1].span.end <= found[at].span.start }
  for turbine in world.turbines {
    for (start, end) in World { ..world, turbines: [turbine] }.still_periods() {
      expect found.any(stop => stop.span.overlaps(fixtures.minutes(start, end)))
    }
  }
}
