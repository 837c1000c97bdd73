// Each other file in this folder has the worked surveys on one subject. They're short, their
// answers were worked out by hand, and they run through the real main. Times are minutes after
// midnight, UTC, on 1 March 2026.
import server/scenarios { CommandResult, run_command, write_file }
import ../fixtures { minute, minutes }
import ../main
import ../spans { Span }

// A minute, a turbine and its state, as they're logged.
pub type EventRow = (Int, Text, Text)

// A row of the wind, rain or sound log. `cells` is what follows its start and its end.
pub data Row { span: Span, cells: Text }

pub data Logs {
  turbines: Text = "T1",
  events: List<EventRow>,
  until: Int?,  // This is --events-until.
  wind: List<Row>,
  wind_columns: Text = "speed,direction",
  rain: List<Row>? = none,  // With none, it's dry from the first sound reading to the last.
  sound: List<Row>,
}

pub const untrimmed = "--trim-after 0s --trim-before 0s"

pub const steady_wind = "6.0,240"

pub const pair_header = "stop,speed_bin,background_line,background_start,background_end,"
  + "background_level,background_speed,background_direction,running_line,running_start,"
  + "running_end,running_level,running_speed,running_direction\n"

// Writes the logs as CSV on a simulated machine, and runs the program on them.
pub fn assess(logs: Logs, options: Str = "") -> CommandResult {
  events = logs.events.map(((at, turbine, state)) => "{minute(at)},{turbine},{state}\n")
  files = "--events events --wind wind --rain rain --sound sound"
  until = logs.until.map(at => "--events-until {minute(at)}") else ""
  var result = CommandResult {}
  scenarios.run(main.main, autostart: false, () => {
    write_file("events", "time,turbine,state\n{events.join("")}")
    write_file("wind", series_csv(logs.wind_columns, logs.wind))
    write_file("rain", series_csv("mm", logs.rain else dry_during(logs.sound)))
    write_file("sound", series_csv("level", logs.sound))
    result = run_command("--turbines {logs.turbines} {files} {until} {options}")
  })

  result
}

fn series_csv(columns: Str, logged: [Row]) -> Text {
  lines = logged.map(row => "{row.span.start},{row.span.end},{row.cells}\n")
  "start,end,{columns}\n{lines.join("")}"
}

fn dry_during(sound: [Row]) -> List<Row> {
  span = Span { start: sound[0].span.start, end: sound[sound.size - 1].span.end }
  [Row { span, cells: "0" }]
}

// The result of a run that prints this report and nothing else.
pub fn report(text: Str) -> CommandResult { CommandResult { stdout: "{text}\n" } }

// The options are refused with exit code 2, by a message that names `option`.
pub fn expect_refused(options: Str, option: Str) {
  result = assess(one_stop_logs(), options)
  expect result.exit_code == 2 and result.stdout == "" and result.stderr.contains(option)
}

// T1 runs from `from`. For each stop and restart, it logs a minute of slowing and two of starting.
pub fn gradual_stops(stops: [(Int, Int)], from: Int = 0) -> List<EventRow> {
  var events: List<EventRow> = [(from, "T1", "running")]
  for (stop, restart) in stops {
    events.push((stop - 1, "T1", "slowing"))
    events.push((stop, "T1", "stopped"))
    events.push((restart, "T1", "starting"))
    events.push((restart + 2, "T1", "running"))
  }

  events
}

// The turbine runs from minute 0, and goes straight from running to stopped and back.
pub fn sudden_stops(stops: [(Int, Int)], turbine: Str = "T1") -> List<EventRow> {
  var events: List<EventRow> = [(0, turbine, "running")]
  for (stop, restart) in stops {
    events.push((stop, turbine, "stopped"))
    events.push((restart, turbine, "running"))
  }

  events
}

// Each stretch has a start, an end and the cells that were logged in between, and becomes one row.
pub fn rows(stretches: [(Int, Int, Text)]) -> List<Row> {
  stretches.map(((start, end, cells)) => Row { span: minutes(start, end), cells })
}

// Each stretch becomes a row for every `step` minutes of it.
pub fn rows_every(step: Int, stretches: [(Int, Int, Text)]) -> List<Row> {
  var found = List<Row>()
  for (start, end, cells) in stretches {
    for at in start..end by step { found.push(Row { span: minutes(at, at + step), cells }) }
  }

  found
}

// `cells` gives the cells of the row that starts at a minute.
pub fn five_minute_rows(start: Int, end: Int, cells: fn(Int) -> Text) -> List<Row> {
  var found = List<Row>()
  for at in start..end by 5 {
    found.push(Row { span: minutes(at, at + 5), cells: cells(at) })
  }

  found
}

// Returns true if the five minutes from `at` are wholly inside one of the stops.
fn is_inside(stops: [(Int, Int)], at: Int) -> Bool {
  stops.any(((stop, restart)) => stop <= at and at + 5 <= restart)
}

// The level of the five-minute reading that starts at a minute.
pub fn quiet_in(stops: [(Int, Int)], at: Int) -> Text {
  if is_inside(stops, at) { "33.0" } else { "40.0" }
}

// Forty minutes of steady wind, with a stop that holds two readings.
pub fn one_stop_logs() -> Logs {
  stops = [(13, 26)]
  Logs {
    events: gradual_stops(stops, from: -10),
    until: 45,
    wind: five_minute_rows(0, 40, _ => steady_wind),
    sound: five_minute_rows(0, 40, at => quiet_in(stops, at)),
  }
}

// Steady wind that's logged every ten minutes, and sound that's quieter in each stop, up to `end`.
pub fn steady_logs(end: Int, stops: [(Int, Int)]) -> Logs {
  Logs {
    events: gradual_stops(stops),
    until: end,
    wind: rows_every(10, [(0, end, steady_wind)]),
    sound: five_minute_rows(0, end, at => quiet_in(stops, at)),
  }
}

// Each hour has a wind speed, a running level and a background level. There's a stop every half
// hour, which holds two readings.
pub fn hourly_logs(hourly: [(Text, Text, Text)], stop_count: Int) -> Logs {
  stops = List.filled_by(stop_count, at => (30 * at + 8, 30 * at + 21))
  end = 60 * hourly.size
  Logs {
    events: gradual_stops(stops, from: -10),
    until: end + 5,
    wind: five_minute_rows(0, end, at => "{hourly[at / 60].0},240"),
    sound: five_minute_rows(0, end, at => {
      (_, running, background) = hourly[at / 60]
      if is_inside(stops, at) { background } else { running }
    }),
  }
}
