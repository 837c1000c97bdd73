// Reads the four kinds of log from CSV.
import csv
import time
import ./rain { Rain }
import ./series { Reading, Series }
import ./spans { Span }
import ./surveys { Decibels, Level }
import ./turbines { Event, EventLog, State }
import ./wind { Direction, MetersPerSecond, Speed, Wind }

pub data BadLog { line: Int, problem: Text }

// The log is complete up to `until`, or else through the instant of its latest event.
pub fn parse_events(text: Str, until: Moment?) -> EventLog {
  var events = List<Event>()
  for_each_row(text, ["time", "turbine", "state"], row => events.push(parse_event(row)))
  latest = events.max_by(event => event.time)?.time
    else fail BadLog { line: 1, problem: "there are no events" }
  EventLog { events, end: until else (latest + 1us) }
}

pub fn parse_wind(text: Str) -> Series<Wind> { parse_series(text, "speed", parse_wind_row) }

pub fn parse_rain(text: Str) -> Series<Rain> { parse_series(text, "mm", parse_rain_row) }

pub fn parse_sound(text: Str) -> Series<Level> { parse_series(text, "level", parse_level) }

fn parse_event(row: csv.Reader) -> Event {
  turbine = cell(row, "turbine")
  if turbine.is_empty() { fail invalid(row, "turbine", "a name") }
  state = State.from_name(cell(row, "state").lower_ascii())
    else fail invalid(row, "state", "one of {State.all.map(state => state.name).join(", ")}")
  Event { time: parse_time(row, "time"), turbine, state }
}

fn parse_wind_row(row: csv.Reader) -> Wind? {
  speed = try parse_number(row, "speed")
  rounded = round_speed(speed) else fail invalid(row, "speed", "from 0 to 150 m/s")
  if not row.names.has("direction") { return Wind { speed: rounded, direction: none } }

  degrees = try parse_number(row, "direction")
  direction = round_direction(degrees) else fail invalid(row, "direction", "from 0 to 360 degrees")
  Wind { speed: rounded, direction }
}

fn parse_rain_row(row: csv.Reader) -> Rain? {
  amount = try parse_number(row, "mm")
  if amount < 0.0 { fail invalid(row, "mm", "0 or more") }
  if amount > 0.0 { :wet } else { :dry }
}

fn parse_level(row: csv.Reader) -> Level? {
  decibels = try parse_number(row, "level")
  level = round_level(decibels) else fail invalid(row, "level", "from -50 to 200 dB")
  level
}

fn round_speed(speed: F64) -> Speed? { Speed.of(try MetersPerSecond.from_float(speed, :half_up)) }

fn round_level(level: F64) -> Level? { Level.of(try Decibels.from_float(level, :half_up)) }

// North may be written as 0 or as 360.
fn round_direction(degrees: F64) -> Direction? { (try degrees.round().to_int(0, 360)) % 360 }

// `parse_value` returns none for a blank cell, which leaves a gap in the series.
fn parse_series<T: Copy + Owned>(
  text: Str,
  column: Str,
  parse_value: fn(csv.Reader) -> T? fails BadLog,
) -> Series<T> {
  var rows = List<Reading<T?>>()
  for_each_row(text, ["start", "end", column], row => {
    (start, end) = (parse_time(row, "start"), parse_time(row, "end"))
    if end <= start { fail invalid(row, "end", "after the start") }
    rows.push(Reading { span: Span { start, end }, value: parse_value(row), line: row.line })
  })

  series.without_blanks(rows) catch overlap {
    fail BadLog { line: overlap.line, problem: "its time overlaps line {overlap.other_line}'s" }
  }
}

fn for_each_row(text: Str, columns: [Str], handle: fn(csv.Reader) fails BadLog) {
  {
    var reader = csv.named_reader(text, ',')
    reader.rename_columns(name => name.trim().lower_ascii())
    if columns.first_where(column => not reader.names.has(column)) is some(missing) {
      fail BadLog { line: 1, problem: "there's no column called {missing}" }
    }

    while reader.next() {
      if not reader.row.all(text_in_cell => text_in_cell.is_blank()) { handle(reader) }
    }
  } catch csv.ParseError(e) {
    fail BadLog { line: e.line, problem: "{e.kind.message()}" }
  }
}

fn parse_time(row: csv.Reader, column: Str) -> Moment {
  time.parse(cell(row, column))
    else fail invalid(row, column, "a time with its zone, such as 2026-03-01T22:00:00Z")
}

// Returns none for a blank cell.
fn parse_number(row: csv.Reader, column: Str) -> F64? {
  text = cell(row, column)
  if text.is_empty() { return none }
  if text.to_float() is some(number) and number.is_finite() { return number }
  fail invalid(row, column, "a number or blank")
}

fn cell(row: csv.Reader, column: Str) -> Str {
  (row.get(column) else panic("the header was checked for this column")).trim()
}

fn invalid(row: csv.Reader, column: Str, expected: Str) -> BadLog {
  BadLog { line: row.line, problem: "{column} must be {expected}, not \"{cell(row, column)}\"" }
}
