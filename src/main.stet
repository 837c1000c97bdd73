// The command line: reads the logs, and prints the report.
import cli
import io
import system
import ./binning
import ./estimates { Criteria }
import ./heights { Height }
import ./hours { Hours, Window, ZoneName }
import ./logs { BadLog }
import ./pair_list
import ./pairing { Rules }
import ./permits { Permit }
import ./report
import ./sectors { Sector }
import ./stops
import ./surveys { Conditions, Survey, Trim, Wait }
import ./turbines { Turbines }
import ./wind

// Separates turbine noise from the background, by comparing sound during stops with sound nearby.
data Options {
  turbines: Turbines,      // every turbine that can be heard at the meter, as in T1,T2,T3
  events: cli.File,        // CSV with the columns time, turbine and state
  wind: cli.File,          // CSV with start, end, speed and perhaps direction
  rain: cli.File,          // CSV with start, end and mm
  sound: cli.File,         // CSV with start, end and level
  pairs: Bool,             // print every pair as CSV, in place of the report
  events_until: Moment?,   // how far the event log is complete, if not just to its latest event
  trim_after: Wait = 2m,   // time left out after the turbines stop or start running
  trim_before: Wait = 1m,  // time left out before a turbine changes state
  max_gap: Wait = 1h,      // most time between the readings of a pair
  // most difference in wind speed within a pair, in m/s
  speed_tolerance: wind.SpeedDifference = 0.5,
  direction_tolerance: wind.Angle = 30,  // most difference in wind direction, in degrees
  min_difference: estimates.MinDifference = 3,  // least difference that can be separated, in dB
  min_pairs: estimates.MinPairs = 3,  // fewest pairs for an estimate at one wind speed
  min_stops: estimates.MinShutdowns = 2,  // fewest stops that those pairs may come from
  hours: Window?,  // keep only these hours, as in 23:00-07:00
  zone: ZoneName?,  // whose clock --hours goes by, as in Europe/London
  sector: Sector?,  // keep only wind from these bearings, clockwise, as in 330-30
  limit: Permit?,  // the most dB allowed at each wind speed, as in 4-6=38,7=40.5
  wind_height: Height?,  // how high the wind was logged, in meters, to convert its speeds to 10 m
}
  where turbine_names(turbines).all(name => not name.is_empty()), "--turbines has a blank name",
    (hours is none) == (zone is none), "--hours and --zone each need the other"

Options is cli.Cli { turbines as "--turbines NAMES" }

// Each case holds the message for the user.
type Failure = bad_log(Text) | unreadable(Text)

// --turbines may be repeated, and each one may list several names.
fn turbine_names(arguments: [Text]) -> List<Text> {
  Set.of(arguments.flat_map(argument => argument.split(',').map(name => Text(name.trim())))).keys()
}

fn Options.rules(self) -> Rules {
  Rules {
    trim: Trim { after_change: @trim_after, before_change: @trim_before },
    max_gap: @max_gap,
    wind: wind.Tolerance { speed: @speed_tolerance, angle: @direction_tolerance },
    conditions: Conditions { hours: @local_hours(), sector: @sector },
  }
}

fn Options.local_hours(self) -> Hours? { Hours.new(try @hours, try @zone) }

fn Options.criteria(self) -> Criteria {
  Criteria { min_difference: @min_difference, min_pairs: @min_pairs, min_shutdowns: @min_stops }
}

fn read_log<T: Owned>(file: cli.File, parse: fn(Str) -> T fails BadLog) -> T {
  text = io.read_text(file.path()) catch e { fail Failure.unreadable(e.unquoted()) }
  parse(text) catch e { fail Failure.bad_log("{file.text()}:{e.line}: {e.problem}") }
}

fn read_survey(options: Options) -> Survey {
  names = turbine_names(options.turbines)
  events = read_log(options.events, text => logs.parse_events(text, options.events_until))
  for name in names {
    if not events.events.any(event => event.turbine == name) {
      fail Failure.bad_log("{options.events.text()}: there are no events for turbine {name}")
    }
  }

  survey = Survey {
    turbines: names,
    events,
    wind: read_log(options.wind, text => logs.parse_wind(text, options.wind_height)),
    rain: read_log(options.rain, logs.parse_rain),
    sound: read_log(options.sound, logs.parse_sound),
  }

  if options.sector is not none and not survey.has_directions() {
    fail Failure.bad_log(
      "{options.wind.text()}: no directions were logged, and --sector needs them"
    )
  }

  survey
}

fn assess(survey: Survey, options: Options) -> Text {
  rules = options.rules()
  pairs = pairing.find_pairs(survey, rules)
  all_stops = stops.find_stops(survey, pairs, rules)
  if options.pairs { return pair_list.to_csv(pairs, all_stops) }

  (bins, criteria) = (binning.bins(pairs, all_stops), options.criteria())
  var sections: List<Text> = [
    report.basis(survey, rules, options.wind_height),
    report.contribution(bins, criteria),
  ]

  if options.limit is some(permit) {
    sections.push(report.against_limit(permit.judge(bins, criteria)))
  }

  sections.push(report.stop_list(all_stops, survey.events.end))
  sections.join("\n")
}

fn report_error(exit_code: u8, message: Str) -> u8 {
  io.report(exit_code, "quiet: {system.unquoted_line(message)}")
}

fn main() -> u8 {
  options = cli.read<Options>("quiet", reject_repeats: true) catch e { return cli.report(e) }
  survey = read_survey(options) catch failure {
    return match failure {
      :bad_log(message) => report_error(1, message)
      :unreadable(message) => report_error(2, message)
    }
  }

  // This isn't io.print_error, whose escapes could make the lines differ from the report's.
  if options.pairs { _ = Stderr.write(report.cautions(survey)) }

  output = assess(survey, options)
  io.with_stdout(add => add(output)) catch e {
    return report_error(3, "the output is incomplete: {e}")
  }

  0
}
