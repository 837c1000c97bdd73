import tasks
import ./fixtures { event_log, minute, minutes }

const first = "2026-03-01T00:00:00Z,2026-03-01T00:10:00Z"
const second = "2026-03-01T00:10:00Z,2026-03-01T00:20:00Z"

const events = """
  time,turbine,state
  2026-03-01T01:20:00+01:00, T1 ,Stopped
  2026-03-01 00:05:00Z,T2,running
  """

fn values<T: Copy>(log: Series<T>) -> List<T> { log.readings.map(reading => reading.value) }

test "events may be in any zone, and the log ends just after its latest" {
  expected = event_log(30, [(20, "T1", :stopped), (5, "T2", :running)])
  expect parse_events(events, minute(30)) == expected
  expect parse_events(events, none).end == minute(20) + 1us
}

test "a bad event is refused" {
  header = "time,turbine,state\n"
  expect parse_events(header, none) fails BadLog { line: 1, problem: "there are no events" }
  expect parse_events("{header}2026-03-01T00:00:00Z,,stopped", none) fails BadLog {
    line: 2,
    problem: `turbine must be a name, not ""`,
  }

  expect parse_events("{header}2026-03-01T00:00:00Z,T1,idle", none) fails BadLog {
    line: 2,
    problem: `state must be one of running, slowing, stopped, starting, unknown, not "idle"`,
  }

  expect parse_events("{header}2026-03-01T00:00:00,T1,stopped", none) fails BadLog { line: 2, .. }
}

test "a spreadsheet's export is read" {
  log = parse_sound(
    "\u{feff}Start, End ,Peak,LEVEL\r\n{second},70,41.256\r\n,,,\r\n{first},70,40\r\n"
  )
  expect log.readings == [
    Reading<Level> { span: minutes(0, 10), value: 40, line: 4 },
    Reading<Level> { span: minutes(10, 20), value: 41.26, line: 2 },
  ]
}

test "a logger's export with a flag after each value is read" {
  expect values(parse_wind("start,end,speed,flag,direction,flag\n{first},5,ok,90,ok"))
    == [Wind { speed: 5, direction: 90 }]
}

test "a blank value is a gap" {
  expect values(parse_sound("start,end,level\n{first},\n{second},40")) == [40]
  expect values(parse_rain("start,end,mm\n{first}, ")).is_empty()
  expect values(parse_wind("start,end,speed,direction\n{first},5,\n{second},6,90"))
    == [Wind { speed: 6, direction: 90 }]
  expect values(parse_wind("start,end,speed,direction\n{second},,90")).is_empty()
}

test "a dry row doesn't paper over a blank one" {
  day = "2026-03-01T00:00:00Z,2026-03-02T00:00:00Z"
  expect parse_rain("start,end,mm\n{day},0\n{second},") fails BadLog {
    line: 3,
    problem: "its time overlaps line 2's",
  }
}

test "the least rain is rain" {
  expect values(parse_rain("start,end,mm\n{first},0.0\n{second},0.0001")) == [:dry, :wet]
}

test "directions are optional, and 360 is north" {
  expect values(parse_wind("start,end,speed\n{first},5.5"))
    == [Wind { speed: 5.5, direction: none }]
  expect values(parse_wind("start,end,speed,direction\n{first},5,360\n{second},5,359.7"))
    .all(wind => wind.direction == 0)
}

test "a direction column that's blank throughout is as good as none" {
  speed = each("6", "", "99.9")
  blank = parse_wind("start,end,speed,direction\n{first},5,\n{second},{speed}, ")
  absent = parse_wind("start,end,speed\n{first},5\n{second},{speed}")
  expect blank.readings == absent.readings and blank.no_data_rows == absent.no_data_rows
}

test "one direction beside a measured speed makes a gap of each blank one, before it or after" {
  speed = each("6", "", "99.9")
  var rows: List<Text> = ["{first},5,", "{second},{speed},90"]
  if each(false, true) { rows.reverse() }
  log = parse_wind("start,end,speed,direction\n{rows.join("\n")}")
  expect log.during(minutes(0, 10)).size == Int(speed != "6")
  expect log.during(minutes(10, 20)).size == Int(speed == "6")
}

test "a marker for a missing value isn't taken as a measurement" {
  marker = each("-999", "NaN", "inf", "n/a")
  expect parse_sound("start,end,level\n{first},{marker}") fails BadLog { line: 2, .. }
  expect parse_rain("start,end,mm\n{first},{marker}") fails BadLog { line: 2, .. }
  expect parse_wind("start,end,speed\n{first},{marker}") fails BadLog { line: 2, .. }
  expect parse_wind("start,end,speed,direction\n{first},5,{marker}") fails BadLog { line: 2, .. }
}

// Returns numbers that round to this many hundredths, from just below and from just above.
fn spellings(hundredths: Int) -> List<Text> {
  [-0.4, 0.0, 0.4].map(offset => ((F64(hundredths) + offset) / 100.0).to_fixed(3))
}

test "every level is refused, a gap or a measurement, by its rounded value" {
  for hundredths in -5_100..=20_100 {
    for level in spellings(hundredths) {
      text = "start,end,level\n{first},{level}"
      match hundredths {
        -5_000..=0 => expect values(parse_sound(text)).is_empty()
        1..=20_000 => expect values(parse_sound(text)) == [Level(Decibels.units(hundredths))]
        else => expect parse_sound(text) fails BadLog { line: 2, .. }
      }
    }
  }
}

test "every speed is refused, a gap or a measurement, by its rounded value" {
  for hundredths in -100..=15_100 {
    for speed in spellings(hundredths) {
      text = "start,end,speed\n{first},{speed}"
      match hundredths {
        0..=9_899 => expect values(parse_wind(text)).map(wind => wind.speed.units) == [hundredths]
        9_900..=15_000 => expect values(parse_wind(text)).is_empty()
        else => expect parse_wind(text) fails BadLog { line: 2, .. }
      }
    }
  }
}

test "a speed is refused or a gap by what was logged, and not by what it converts to" {
  height = Height { meters: each<heights.Meters>(10, 10.1, 100, 300) }
  for hundredths in -100..=15_100 {
    for speed in spellings(hundredths) {
      text = "start,end,speed\n{first},{speed}"
      match hundredths {
        0..=9_899 => expect values(parse_wind(text, height))[0].speed.units <= hundredths
        9_900..=15_000 => {
          log = parse_wind(text, height)
          expect log.readings.is_empty() and log.no_data_rows == 1
        }
        else => expect parse_wind(text, height) fails BadLog { line: 2, .. }
      }
    }
  }
}

test "a height converts the speeds, and leaves directions and gaps as they are" {
  height = Height { meters: 100 }
  expect values(parse_wind("start,end,speed,direction\n{first},8.6,240\n{second},8.6,", height))
    == [Wind { speed: 5.99, direction: 240 }]
  expect values(parse_wind("start,end,speed\n{first},\n{second},8.604", height))
    == [Wind { speed: 6, direction: none }]
}

test "a damaged table is refused" {
  expect parse_sound("") fails BadLog { line: 1, problem: "there's no column called start" }
  expect parse_sound("start,end,db\n") fails BadLog {
    line: 1,
    problem: "there's no column called level",
  }

  expect parse_sound("\nstart,end,level,Level\n") fails BadLog {
    line: 2,
    problem: "there's more than one column called level",
  }

  expect parse_sound("start,end,level\n{first},40\n{second}") fails BadLog { line: 3, .. }
  expect parse_sound("start,end,level\n{first},40\n{second},40,5") fails BadLog { line: 3, .. }
  expect parse_sound("start,end,level\n{first},40\n{first},40") fails BadLog {
    line: 3,
    problem: "its time overlaps line 2's",
  }

  expect parse_sound("start,end,level\n2026-03-01T00:00:00Z,2026-03-01T00:00:00Z,40") fails BadLog {
    line: 2,
    problem: `end must be after the start, not "2026-03-01T00:00:00Z"`,
  }
}

// There are few minutes to choose from, so that rows often meet.
type Start = Int where 0 <= it < 12
type Length = Int where 1 <= it <= 3
type Cells = filled | blank | no_data
data Row { start: Start, length: Length, cells: Cells }
type Rows = List<Row> where it.size <= 5

fn Row.has(self, at: Int) -> Bool { @start <= at < @start + @length }

// Each line has the cells of all three logs. Rain has no mark for "no data", and a direction isn't
// read where there's no speed.
fn table_of(rows: [Row]) -> Text {
  var text = "start,end,speed,direction,mm,level\n"
  for row in rows {
    cells = match row.cells {
      :filled => "5,90,0,40"
      :blank => ",,,"
      :no_data => "99.9,999,,0"
    }

    text.add("{minute(row.start)},{minute(row.start + row.length)},{cells}\n")
  }

  text
}

fn expect_only_what_was_logged<T: Owned>(rows: [Row], parse: fn(Str) -> Series<T> fails BadLog) {
  if rows.any(row => rows.count(other => other.has(row.start)) > 1) {
    expect parse(table_of(rows)) fails BadLog { .. }
    return
  }

  log = parse(table_of(rows))
  for at in 0..15 {
    expect log.during(minutes(at, at + 1)).size
      == rows.count(row => row.has(at) and row.cells == :filled)
  }
}

test "a log is refused if two rows share any time, and else has just its values" (rows: Rows) {
  expect_only_what_was_logged(rows, text => parse_wind(text))
  expect_only_what_was_logged(rows, parse_rain)
  expect_only_what_was_logged(rows, parse_sound)
}

// The cells of a row of the wind log. Any direction may be written beside a speed that's missing.
type WindCells = measured(Speed, Direction?) | blank(Text) | no_data(Text)

fn wind_table(rows: [(Int, WindCells)]) -> Text {
  var writer = csv.Writer.for_programs(',')
  writer.write_row(["start", "end", "speed", "direction"])
  for (at, cells) in rows {
    (speed, direction): (Text, Text) = match cells {
      :measured(speed, direction) => (speed.text(), direction.map(degrees => "{degrees}") else "")
      :blank(direction) => ("", direction)
      :no_data(direction) => ("99.9", direction)
    }

    writer.write_row(["{minute(at)}", "{minute(at + 1)}", speed, direction])
  }

  writer.take_text()
}

test "a wind row with no measured speed might as well not be logged" (cells: List<WindCells>) {
  rows = List.filled_by(cells.size, at => (at, cells[at]))
  whole = parse_wind(wind_table(rows))
  cut = parse_wind(wind_table(rows.filter(row => row.1 is :measured(_, _))))
  expect whole.readings.map(reading => (reading.span, reading.value))
    == cut.readings.map(reading => (reading.span, reading.value))
}

test "only the marks are counted as no data, and not the blanks" {
  rows = [Row { start: 0, length: 1, cells: :no_data }, Row { start: 1, length: 1, cells: :blank }]
  expect parse_wind(table_of(rows)).no_data_rows == 1
  expect parse_sound(table_of(rows)).no_data_rows == 1
}

const other_names: List<Text> = ["flag", "Flag", " flag", "", " ", "speed 2", "°"]

// A column that's put into a table, and what its cells hold.
data Extra { position: u8, name: u8, cell: Text }

// The table has the columns of all four logs.
fn table_with(extras: [Extra], extra_names: [Text]) -> Text {
  var names: List<Text> = [
    "start", "end", "speed", "direction", "mm", "level", "time", "turbine", "state",
  ]
  var cells = "{first},5,90,0,40,2026-03-01T00:00:00Z,T1,stopped".split(',').map(each => Text(each))
  for extra in extras {
    at = Int(extra.position) % (names.size + 1)
    names.insert(at, extra_names[Int(extra.name) % extra_names.size])
    cells.insert(at, extra.cell)
  }

  var writer = csv.Writer.for_programs(',')
  writer.write_row(names)
  writer.write_row(cells)
  writer.take_text()
}

test "other columns change nothing, whatever they hold or are called" (extras: List<Extra>) {
  (plain, wide) = (table_with([], []), table_with(extras, other_names))
  expect parse_events(wide, none) == parse_events(plain, none)
  expect parse_wind(wide).readings == parse_wind(plain).readings
  expect parse_rain(wide).readings == parse_rain(plain).readings
  expect parse_sound(wide).readings == parse_sound(plain).readings
}

test "a repeated column is refused by just the logs that read it" {
  name = each("start", "end", "speed", "direction", "mm", "level", "time", "turbine", "state")
  text = table_with([Extra { position: each<u8>(0, 9), name: 0, cell: "1" }], [name.upper_ascii()])
  expect refuses_header(() => { _ = parse_events(text, none) })
    == ["time", "turbine", "state"].has(name)
  expect refuses_header(() => { _ = parse_wind(text) })
    == ["start", "end", "speed", "direction"].has(name)
  expect refuses_header(() => { _ = parse_rain(text) }) == ["start", "end", "mm"].has(name)
  expect refuses_header(() => { _ = parse_sound(text) }) == ["start", "end", "level"].has(name)
}

fn refuses_header(parse: fn() fails BadLog) -> Bool {
  parse() catch e {
    expect e.line == 1
    return true
  }

  false
}

test "no damage to a log makes a reader panic" (position: u16, new_byte: u8?) {
  var input = concat([
    "start,end,speed,direction,mm,level,time,turbine,state\n",
    "{first},5.5,270,0.2,41.5,2026-03-01T00:00:00Z,T1,stopped\n",
  ])

  at = Int(position) % input.size
  if new_byte is some(byte) { input[at] = byte } else { input.truncate(at) }
  text = input.utf8_lossy()
  { _ = parse_events(text, none) } catch _ {}
  { _ = parse_wind(text) } catch _ {}
  { _ = parse_wind(text, Height { meters: 100 }) } catch _ {}
  { _ = parse_rain(text) } catch _ {}
  { _ = parse_sound(text) } catch _ {}
}
