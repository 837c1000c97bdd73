// Surveys that were checked against a permit's terms by hand, run through the real main. Times are
// minutes after midnight, UTC, on 1 March 2026.
import server/scenarios { CommandResult, run_command, write_file }
import ./fixtures { minute }
import ./main
import ./worked { report, steady_wind, stopping }

pub const untrimmed = "--trim-after 0s --trim-before 0s"

// The wind and the sound are logged every 5 minutes during `logged`, and it's dry throughout. Each
// function gives the cells of the row that starts at a minute.
pub fn write_logs(
  logged: [(Int, Int)],
  stops: [(Int, Int)],
  wind: fn(Int) -> Text,
  level: fn(Int) -> Text,
) {
  (start, end) = (logged[0].0, logged[logged.size - 1].1)
  events = stopping(stops, from: start - 10)
    .map(((at, turbine, state)) => "{minute(at)},{turbine},{state.name}\n")
  write_file("events", "time,turbine,state\n{events.join("")}")
  write_file("wind", series_csv("speed,direction", logged, wind))
  write_file("rain", "start,end,mm\n{minute(start)},{minute(end)},0\n")
  write_file("sound", series_csv("level", logged, level))
}

// `end` is where the logs end.
pub fn run(end: Int, options: Str) -> CommandResult {
  files = "--events events --wind wind --rain rain --sound sound"
  run_command("--turbines T1 {files} --events-until {minute(end + 5)} {options}")
}

pub fn assess(
  logged: [(Int, Int)],
  stops: [(Int, Int)],
  wind: fn(Int) -> Text,
  level: fn(Int) -> Text,
  options: Str,
) -> CommandResult {
  write_logs(logged, stops, wind, level)
  run(logged[logged.size - 1].1, options)
}

pub fn series_csv(columns: Str, logged: [(Int, Int)], cells: fn(Int) -> Text) -> Text {
  var text = "start,end,{columns}\n"
  for (start, end) in logged {
    for at in start..end by 5 { text.add("{minute(at)},{minute(at + 5)},{cells(at)}\n") }
  }

  text
}

pub fn is_inside(stops: [(Int, Int)], at: Int) -> Bool {
  stops.any(((stop, restart)) => stop <= at and at + 5 <= restart)
}

pub fn quiet_in(stops: [(Int, Int)], at: Int) -> Str {
  if is_inside(stops, at) { "33.0" } else { "40.0" }
}

fn assess_one_stop(options: Str, wind: Str = steady_wind(0)) -> CommandResult {
  assess([(0, 40)], [(13, 26)], _ => wind, at => quiet_in([(13, 26)], at), options)
}

pub fn expect_refused(options: Str, option: Str) {
  result = assess_one_stop(options)
  expect result.exit_code == 2 and result.stdout == "" and result.stderr.contains(option)
}

table veering(at: Int) -> Text {
  30     => "6.0,329"
  35     => "6.0,330"
  40     => "6.0,345"
  45     => "6.0,350"
  85     => "6.0,30"
  90     => "6.0,31"
  95     => "6.0,15"
  100    => "6.0,20"
  0..=60 => "6.0,340"
  else   => "6.0,10"
}

test "a sector through north keeps its two bearings, and nothing beyond" with scenarios {
  stops = [(28, 51), (83, 106)]
  scenarios.run(main.main, autostart: false, () => {
    expect assess([(0, 125)], stops, veering, at => quiet_in(stops, at), "--sector 330-30")
      == report("""
        Turbines: T1, with states known until 2026-03-01 02:10:00 UTC
        Trimmed: 2 min after each change of state, and 1 min before
        Pairs: dry, at most 60 min apart, with wind within 0.5 m/s and 30 degrees
        Sector: wind from 330 to 30 degrees

        Turbine contribution by wind speed (levels in dB)
        m/s  Stops  Pairs  Running  Background  Difference  Turbines
          6      2      6     40.0        33.0         7.0  39.0

        Stops (2 usable of 2)
        No.  From (UTC)           To                   Outcome
          1  2026-03-01 00:28:00  2026-03-01 00:51:00  usable: 3 of 6 readings paired
                                                         2 trimmed as slowing or starting
                                                         1 with wind from outside the sector
          2  2026-03-01 01:23:00  2026-03-01 01:46:00  usable: 3 of 6 readings paired
                                                         2 trimmed as slowing or starting
                                                         1 with wind from outside the sector
        """)
  })
}

test "a sector needs directions in the wind log" with scenarios {
  scenarios.run(main.main, autostart: false, () => {
    // A direction beside "no data" is no use either.
    wind = each("6.0,", "99.9,240")
    expect assess_one_stop("--sector 195-285 {each("", "--pairs")}", wind) == CommandResult {
      exit_code: 1,
      stderr: "quiet: wind: no directions were logged, and --sector needs them\n",
    }
  })
}

test "a bad sector exits with 2, and is named" with scenarios {
  scenarios.run(main.main, autostart: false, () => {
    for sector in ["''", "0-360", "30-361", "-10-30", "10-20 --sector 30-40"] {
      expect_refused("--sector {sector}", "--sector")
    }
  })
}

test "the hours go by the zone's clock, and leave out a loud evening" with scenarios {
  stops = [(1303, 1331), (1368, 1386)]
  scenarios.run(main.main, autostart: false, () => {
    expect assess(
      [(1280, 1410)],
      stops,
      at => steady_wind(at),
      at => if at < 1320 { "48.0" } else { quiet_in(stops, at) },
      "--hours 23:00-07:00 --zone Europe/Berlin",
    )
      == report("""
        Turbines: T1, with states known until 2026-03-01 23:35:00 UTC
        Trimmed: 2 min after each change of state, and 1 min before
        Pairs: dry, at most 60 min apart, with wind within 0.5 m/s and 30 degrees
        Hours: 23:00 to 07:00 in Europe/Berlin

        Turbine contribution by wind speed (levels in dB)
        m/s  Stops  Pairs  Running  Background  Difference  Turbines
          6      2      5     40.0        33.0         7.0  39.0

        Stops (2 usable of 2)
        No.  From (UTC)           To                   Outcome
          1  2026-03-01 21:43:00  2026-03-01 22:11:00  usable: 2 of 7 readings paired
                                                         3 outside the hours
                                                         2 trimmed as slowing or starting
          2  2026-03-01 22:48:00  2026-03-01 23:06:00  usable: 3 of 5 readings paired
                                                         2 trimmed as slowing or starting
        """)
  })
}

test "--pairs passes over closer running readings from outside the hours or the sector"
    with scenarios {
  scenarios.run(main.main, autostart: false, () => {
    expect assess(
      [(0, 70)],
      [(28, 41)],
      at => if at == 45 { "6.0,290" } else { "6.0,280" },
      at => quiet_in([(28, 41)], at),
      "{untrimmed} --hours 00:22-02:00 --zone UTC --sector 195-285 --limit 6=35 --pairs",
    )
      == CommandResult {
        stdout: "stop,speed_bin,background_line,background_start,background_end,background_level,"
          + "background_speed,background_direction,running_line,running_start,running_end,"
          + "running_level,running_speed,running_direction\n"
          + "1,6,8,2026-03-01T00:30:00Z,2026-03-01T00:35:00Z,33.00,6.00,280,"
          + "12,2026-03-01T00:50:00Z,2026-03-01T00:55:00Z,40.00,6.00,280\n"
          + "1,6,9,2026-03-01T00:35:00Z,2026-03-01T00:40:00Z,33.00,6.00,280,"
          + "13,2026-03-01T00:55:00Z,2026-03-01T01:00:00Z,40.00,6.00,280\n",
      }
  })
}

test "bad hours or a bad zone exit with 2, and are named" with scenarios {
  scenarios.run(main.main, autostart: false, () => {
    expect_refused("--hours 23:00-07:00", "--zone")
    expect_refused("--zone UTC", "--hours")
    for window in ["''", "07:00-07:00", "23:00-24:00", "23:00-7:00"] {
      expect_refused("--hours {window} --zone UTC", "--hours")
    }

    for name in ["''", "Europe/Atlantis", "europe/london", "Europe", "+01:00", "JST-9", "../UTC"] {
      expect_refused("--hours 23:00-07:00 --zone {name}", "--zone")
    }
  })
}

test "the hours follow the clocks into summer time" with scenarios {
  (saturday, sunday) = (27 * 1440, 28 * 1440)
  stops = [(saturday + 348, saturday + 376), (sunday + 348, sunday + 376)]
  scenarios.run(main.main, autostart: false, () => {
    expect assess(
      [(saturday + 320, saturday + 395), (sunday + 320, sunday + 395)],
      stops,
      at => steady_wind(at),
      at => quiet_in(stops, at),
      "--hours 23:00-07:00 --zone Europe/London --limit 6-7=40",
    )
      == report("""
        Turbines: T1, with states known until 2026-03-29 06:40:00 UTC
        Trimmed: 2 min after each change of state, and 1 min before
        Pairs: dry, at most 60 min apart, with wind within 0.5 m/s and 30 degrees
        Hours: 23:00 to 07:00 in Europe/London

        Turbine contribution by wind speed (levels in dB)
        m/s  Stops  Pairs  Running  Background  Difference  Turbines
          6      2      7     40.0        33.0         7.0  39.0

        Against the limit (levels in dB)
        m/s  Limit  Verdict
          6   40.0  meets by 1.0
          7   40.0  undecided: no pairs
        Result: undecided at 7 m/s

        Stops (2 usable of 2)
        No.  From (UTC)           To                   Outcome
          1  2026-03-28 05:48:00  2026-03-28 06:16:00  usable: 5 of 7 readings paired
                                                         2 trimmed as slowing or starting
          2  2026-03-29 05:48:00  2026-03-29 06:16:00  usable: 2 of 7 readings paired
                                                         3 outside the hours
                                                         2 trimmed as slowing or starting
        """)
  })
}

// Each hour has a wind speed, a running level and a background level. There's a stop every half
// hour.
fn assess_by_hour(hourly: [(Int, Int, Int)], stop_count: Int, limit: Str) -> CommandResult {
  stops = List.filled_by(stop_count, at => (30 * at + 8, 30 * at + 21))
  assess(
    [(0, 60 * hourly.size)],
    stops,
    at => "{hourly[at / 60].0}.0,240",
    at => "{if is_inside(stops, at) { hourly[at / 60].2 } else { hourly[at / 60].1 }}.0",
    "{untrimmed} --limit {limit}",
  )
}

test "every speed named gets a verdict, and the result lists those exceeded" with scenarios {
  hourly = [(5, 37, 30), (6, 40, 33), (7, 42, 34), (8, 43, 41), (9, 46, 45), (10, 40, 33)]
  scenarios.run(main.main, autostart: false, () => {
    expect assess_by_hour(hourly, 11, "8-10=43,4-6=38,7=40.5") == report("""
      Turbines: T1, with states known until 2026-03-01 06:05:00 UTC
      Trimmed: 0 min after each change of state, and 0 min before
      Pairs: dry, at most 60 min apart, with wind within 0.5 m/s and 30 degrees

      Turbine contribution by wind speed (levels in dB)
      m/s  Stops  Pairs  Running  Background  Difference  Turbines
        5      2      4     37.0        30.0         7.0  36.0
        6      2      4     40.0        33.0         7.0  39.0
        7      2      4     42.0        34.0         8.0  41.3
        8      2      4     43.0        41.0         2.0  inconclusive: difference under 3 dB
        9      2      4     46.0        45.0         1.0  inconclusive: difference under 3 dB
       10      1      2     40.0        33.0         7.0  inconclusive: fewer than 3 pairs

      Against the limit (levels in dB)
      m/s  Limit  Verdict
        4   38.0  undecided: no pairs
        5   38.0  meets by 2.0
        6   38.0  exceeds by 1.0
        7   40.5  exceeds by 0.8
        8   43.0  meets, even with the background
        9   43.0  undecided
       10   43.0  undecided
      Result: exceeded at 6, 7 m/s

      Stops (11 usable of 11)
      No.  From (UTC)           To                   Outcome
        1  2026-03-01 00:08:00  2026-03-01 00:21:00  usable: 2 of 4 readings paired
                                                       2 trimmed as slowing or starting
        2  2026-03-01 00:38:00  2026-03-01 00:51:00  usable: 2 of 4 readings paired
                                                       2 trimmed as slowing or starting
        3  2026-03-01 01:08:00  2026-03-01 01:21:00  usable: 2 of 4 readings paired
                                                       2 trimmed as slowing or starting
        4  2026-03-01 01:38:00  2026-03-01 01:51:00  usable: 2 of 4 readings paired
                                                       2 trimmed as slowing or starting
        5  2026-03-01 02:08:00  2026-03-01 02:21:00  usable: 2 of 4 readings paired
                                                       2 trimmed as slowing or starting
        6  2026-03-01 02:38:00  2026-03-01 02:51:00  usable: 2 of 4 readings paired
                                                       2 trimmed as slowing or starting
        7  2026-03-01 03:08:00  2026-03-01 03:21:00  usable: 2 of 4 readings paired
                                                       2 trimmed as slowing or starting
        8  2026-03-01 03:38:00  2026-03-01 03:51:00  usable: 2 of 4 readings paired
                                                       2 trimmed as slowing or starting
        9  2026-03-01 04:08:00  2026-03-01 04:21:00  usable: 2 of 4 readings paired
                                                       2 trimmed as slowing or starting
       10  2026-03-01 04:38:00  2026-03-01 04:51:00  usable: 2 of 4 readings paired
                                                       2 trimmed as slowing or starting
       11  2026-03-01 05:08:00  2026-03-01 05:21:00  usable: 2 of 4 readings paired
                                                       2 trimmed as slowing or starting
      """)
  })
}

test "equal figures meet the limit, and a speed that isn't named doesn't count" with scenarios {
  hourly = [(6, 40, 33), (7, 41, 40), (8, 50, 40)]
  scenarios.run(main.main, autostart: false, () => {
    expect assess_by_hour(hourly, 6, "6=39,7=41") == report("""
      Turbines: T1, with states known until 2026-03-01 03:05:00 UTC
      Trimmed: 0 min after each change of state, and 0 min before
      Pairs: dry, at most 60 min apart, with wind within 0.5 m/s and 30 degrees

      Turbine contribution by wind speed (levels in dB)
      m/s  Stops  Pairs  Running  Background  Difference  Turbines
        6      2      4     40.0        33.0         7.0  39.0
        7      2      4     41.0        40.0         1.0  inconclusive: difference under 3 dB
        8      2      4     50.0        40.0        10.0  49.5

      Against the limit (levels in dB)
      m/s  Limit  Verdict
        6   39.0  meets by 0.0
        7   41.0  meets, even with the background
      Result: met at all these speeds

      Stops (6 usable of 6)
      No.  From (UTC)           To                   Outcome
        1  2026-03-01 00:08:00  2026-03-01 00:21:00  usable: 2 of 4 readings paired
                                                       2 trimmed as slowing or starting
        2  2026-03-01 00:38:00  2026-03-01 00:51:00  usable: 2 of 4 readings paired
                                                       2 trimmed as slowing or starting
        3  2026-03-01 01:08:00  2026-03-01 01:21:00  usable: 2 of 4 readings paired
                                                       2 trimmed as slowing or starting
        4  2026-03-01 01:38:00  2026-03-01 01:51:00  usable: 2 of 4 readings paired
                                                       2 trimmed as slowing or starting
        5  2026-03-01 02:08:00  2026-03-01 02:21:00  usable: 2 of 4 readings paired
                                                       2 trimmed as slowing or starting
        6  2026-03-01 02:38:00  2026-03-01 02:51:00  usable: 2 of 4 readings paired
                                                       2 trimmed as slowing or starting
      """)
  })
}

test "a bad limit exits with 2, and is named, even with --pairs" with scenarios {
  scenarios.run(main.main, autostart: false, () => {
    mode = each("", "--pairs")
    for limit in ["4-6=38,6=40", "''", "-1=38", "6=0", "6=38.25", "6=38 --limit 7=40"] {
      expect_refused("--limit {limit} {mode}", "--limit")
    }
  })
}
