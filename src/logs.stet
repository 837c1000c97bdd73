// Reads the four kinds of log from CSV.
import csv
import time
import ./heights { Height }
import ./rain { Rain }
import ./series { Entry, Reading, Series }
import ./spans { Span }
import ./surveys { Decibels, Level }
import ./turbines { Event, EventLog, State }
import ./wind { Direction, MetersPerSecond, Speed, Wind }

pub data BadLog { line: Int, problem: Text }

// What a log may hold, which includes marks for "no data". Others, such as -99 and 999, are
// refused.
type LoggedSpeed = MetersPerSecond where 0 <= it <= 150
type LoggedLevel = Decibels where -50 <= it <= 200

// A row has a cell for each name in the header.
type NamedRow { names: [Text], cells: [Text], line: Int }

// The log is complete up to `until`, or else through the instant of its latest event.
pub fn parse_events(text: Str, until: Moment?) -> EventLog {
  var events = List<Event>()
  for_each_row(text, ["time", "turbine", "state"], [], row => events.push(parse_event(row)))
  latest = events.max_by(event => event.time)?.time
    else fail BadLog { line: 1, problem: "there are no events" }
  EventLog { events, end: until else (latest + 1us) }
}

// A blank direction is a gap only if some measured wind has one, since a mast may have no vane.
// Speeds that were logged at a `height` are converted to 10 m.
pub fn parse_wind(text: Str, height: Height? = none) -> Series<Wind> {
  var rows = parse_rows(text, "speed", ["direction"], row => parse_wind_row(row, height))
  has_vane = rows.any(row => row.value is :measured(Wind { direction: some(_), .. }))
  for edit row in rows {
    if has_vane and row.value is :measured(Wind { direction: none, .. }) { row.value = :blank }
  }

  to_series(rows)
}

pub fn parse_rain(text: Str) -> Series<Rain> {
  to_series(parse_rows(text, "mm", [], parse_rain_row))
}

pub fn parse_sound(text: Str) -> Series<Level> {
  to_series(parse_rows(text, "level", [], parse_level))
}

fn parse_event(row: NamedRow) -> Event {
  turbine = cell(row, "turbine")
  if turbine.is_empty() { fail invalid(row, "turbine", "a name") }
  state = State.from_name(cell(row, "state").lower_ascii())
    else fail invalid(row, "state", "one of {State.all.map(state => state.name).join(", ")}")
  Event { time: parse_time(row, "time"), turbine, state }
}

fn parse_wind_row(row: NamedRow, height: Height?) -> Entry<Wind> {
  number = parse_number(row, "speed") else return :blank
  logged = round_speed(number) else fail invalid(row, "speed", "from 0 to 150 m/s")

  // This comes before converting, which would make a mark for "no data" look like a speed.
  measured = Speed.of(logged) else return :no_data
  speed = if height is some(logged_at) { logged_at.to_ten_meters(number) } else { measured }
  :measured(Wind { speed, direction: parse_direction(row) })
}

// Returns none if the cell is blank, or the log has no such column.
fn parse_direction(row: NamedRow) -> Direction? {
  if not row.names.has("direction") { return none }
  degrees = try parse_number(row, "direction")
  round_direction(degrees) else fail invalid(row, "direction", "from 0 to 360 degrees")
}

fn parse_rain_row(row: NamedRow) -> Entry<Rain> {
  amount = parse_number(row, "mm") else return :blank
  if amount < 0.0 { fail invalid(row, "mm", "0 or more") }
  :measured(if amount > 0.0 { :wet } else { :dry })
}

fn parse_level(row: NamedRow) -> Entry<Level> {
  number = parse_number(row, "level") else return :blank
  logged = round_level(number) else fail invalid(row, "level", "from -50 to 200 dB")
  level = Level.of(logged) else return :no_data
  :measured(level)
}

fn round_speed(speed: F64) -> LoggedSpeed? {
  LoggedSpeed.of(try MetersPerSecond.from_float(speed, :half_up))
}

fn round_level(level: F64) -> LoggedLevel? {
  LoggedLevel.of(try Decibels.from_float(level, :half_up))
}

// North may be written as 0 or as 360.
fn round_direction(degrees: F64) -> Direction? { (try degrees.round().to_int(0, 360)) % 360 }

fn parse_rows<T: Copy + Owned>(
  text: Str,
  column: Str,
  optional: [Str],
  parse_value: fn(NamedRow) -> Entry<T> fails BadLog,
) -> List<Reading<Entry<T>>> {
  var rows = List<Reading<Entry<T>>>()
  for_each_row(text, ["start", "end", column], optional, row => {
    (start, end) = (parse_time(row, "start"), parse_time(row, "end"))
    if end <= start { fail invalid(row, "end", "after the start") }
    rows.push(Reading { span: Span { start, end }, value: parse_value(row), line: row.line })
  })

  rows
}

fn to_series<T: Copy + Owned>(take rows: List<Reading<Entry<T>>>) -> Series<T> {
  series.from_entries(rows) catch overlap {
    fail BadLog { line: overlap.line, problem: "its time overlaps line {overlap.other_line}'s" }
  }
}

// This reads the header itself, since csv.named_reader refuses any name that's repeated, even that
// of a column that nothing reads.
fn for_each_row(text: Str, required: [Str], optional: [Str], handle: fn(NamedRow) fails BadLog) {
  {
    var reader = csv.reader(text, ',')
    _ = reader.next()
    names = reader.row.map(name => name.trim().lower_ascii())
    check_header(names, required, optional, reader.line)
    while reader.next() {
      if reader.row.size != names.size {
        fail csv.ParseError { line: reader.line, kind: :wrong_cell_count }
      }

      if not reader.row.all(text_in_cell => text_in_cell.is_blank()) {
        handle(NamedRow { names, cells: reader.row, line: reader.line })
      }
    }
  } catch csv.ParseError(e) {
    fail BadLog { line: e.line, problem: "{e.kind.message()}" }
  }
}

fn check_header(names: [Text], required: [Str], optional: [Str], line: Int) {
  for column in required {
    if not names.has(column) {
      fail BadLog { line, problem: "there's no column called {column}" }
    }
  }

  for column in required + optional {
    if names.count(name => name == column) > 1 {
      fail BadLog { line, problem: "there's more than one column called {column}" }
    }
  }
}

fn parse_time(row: NamedRow, column: Str) -> Moment {
  time.parse(cell(row, column))
    else fail invalid(row, column, "a time with its zone, such as 2026-03-01T22:00:00Z")
}

// Returns none for a blank cell.
fn parse_number(row: NamedRow, column: Str) -> F64? {
  text = cell(row, column)
  if text.is_empty() { return none }
  if text.to_float() is some(number) and number.is_finite() { return number }
  fail invalid(row, column, "a number or blank")
}

fn cell(row: NamedRow, column: Str) -> Str {
  at = row.names.find(column) else panic("the header was checked for this column")
  row.cells[at].trim()
}

fn invalid(row: NamedRow, column: Str, expected: Str) -> BadLog {
  BadLog { line: row.line, problem: "{column} must be {expected}, not \"{cell(row, column)}\"" }
}
