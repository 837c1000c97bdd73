// Short surveys whose reports were worked out by hand, run through the real main. Times are minutes
// after midnight.
import server/scenarios { CommandResult, run_command, write_file }
import ./fixtures { minute }
import ./main
import ./turbines { State }

// It's dry throughout. The wind is logged every 10 minutes, and the sound every 5. Each function
// gives the cells of the row that starts at a minute.
fn assess(
  length: Int,
  events: [(Int, Text, State)],
  wind: fn(Int) -> Str,
  level: fn(Int) -> Str,
  options: Str = "--turbines T1",
) -> CommandResult {
  rows = events.map(((at, turbine, state)) => "{minute(at)},{turbine},{state.name}\n")
  write_file("events", "time,turbine,state\n{rows.join("")}")
  write_file("wind", series_csv("speed,direction", length, 10, wind))
  write_file("rain", series_csv("mm", length, length, _ => "0"))
  write_file("sound", series_csv("level", length, 5, level))
  run_command(
    "--events events --wind wind --rain rain --sound sound --events-until {minute(length)} {options}"
  )
}

fn series_csv(columns: Str, length: Int, step: Int, cells: fn(Int) -> Str) -> Text {
  var text = "start,end,{columns}\n"
  for at in 0..length by step { text.add("{minute(at)},{minute(at + step)},{cells(at)}\n") }
  text
}

// T1 runs from the start. It takes a minute to slow down for each stop, and two to start again.
pub fn stopping(stops: [(Int, Int)], from: Int = 0) -> List<(Int, Text, State)> {
  var events: List<(Int, Text, State)> = [(from, "T1", :running)]
  for (stop, restart) in stops {
    events.push((stop - 1, "T1", :slowing))
    events.push((stop, "T1", :stopped))
    events.push((restart, "T1", :starting))
    events.push((restart + 2, "T1", :running))
  }

  events
}

pub fn steady_wind(_at: Int) -> Str { "6.0,240" }

fn quiet_in_stops(at: Int) -> Str {
  if at % 50 is 30..=40 { "33.0" } else { "40.0" }
}

pub fn report(text: Str) -> CommandResult { CommandResult { stdout: "{text}\n" } }

test "the running after a missing restart isn't background" with scenarios {
  events = stopping([(28, 46), (78, 96), (128, 146)]).filter(event => not (46 <= event.0 <= 48))
  scenarios.run(main.main, autostart: false, () => {
    expect assess(170, events, steady_wind, quiet_in_stops) == report("""
      Turbines: T1, with states known until 2026-03-01 02:50:00 UTC
      Trimmed: 2 min after each change of state, and 1 min before
      Pairs: dry, at most 60 min apart, with wind within 0.5 m/s and 30 degrees
      Caution: T1 is unknown between stopped at 2026-03-01 00:28:00 and slowing at 2026-03-01 01:17:00

      Turbine contribution by wind speed (levels in dB)
      m/s  Stops  Pairs  Running  Background  Difference  Turbines
        6      2      6     40.0        33.0         7.0  39.0

      Stops (2 usable of 2)
      No.  From (UTC)           To                   Outcome
        1  2026-03-01 01:18:00  2026-03-01 01:36:00  usable: 3 of 5 readings paired
                                                       2 trimmed as slowing or starting
        2  2026-03-01 02:08:00  2026-03-01 02:26:00  usable: 3 of 5 readings paired
                                                       2 trimmed as slowing or starting
      """)
  })
}

test "a meter that drops out during the stops doesn't give silent turbines a level" with scenarios {
  marks = Map.of_pairs<Int, Text>([(30, "0"), (35, "0.0"), (80, "0"), (85, "-1"), (130, "0")])
  scenarios.run(main.main, autostart: false, () => {
    expect assess(
      170,
      stopping([(28, 46), (78, 96), (128, 146)]),
      at => if at == 40 { "99.9,240" } else { steady_wind(at) },
      at => marks.get(at) else "40.0",
    )
      == report("""
        Turbines: T1, with states known until 2026-03-01 02:50:00 UTC
        Trimmed: 2 min after each change of state, and 1 min before
        Pairs: dry, at most 60 min apart, with wind within 0.5 m/s and 30 degrees
        Caution: no data in 1 row of the wind log
        Caution: no data in 5 rows of the sound log

        Turbine contribution by wind speed (levels in dB)
        m/s  Stops  Pairs  Running  Background  Difference  Turbines
          6      2      3     40.0        40.0         0.0  inconclusive: difference under 3 dB

        Stops (2 usable of 3)
        No.  From (UTC)           To                   Outcome
          1  2026-03-01 00:28:00  2026-03-01 00:46:00  unusable: 0 of 3 readings paired
                                                         2 trimmed as slowing or starting
                                                         1 with no record of a steady wind
          2  2026-03-01 01:18:00  2026-03-01 01:36:00  usable: 1 of 3 readings paired
                                                         2 trimmed as slowing or starting
          3  2026-03-01 02:08:00  2026-03-01 02:26:00  usable: 2 of 4 readings paired
                                                         2 trimmed as slowing or starting
        """)
  })
}

test "one stop gives a level if that's allowed, up to the last repeat of its state" with scenarios {
  events: List<(Int, Text, State)> = [
    (0, "T1", :running),
    (27, "T1", :slowing),
    (28, "T1", :stopped),
    (46, "T1", :stopped),
    (77, "T1", :slowing),
    (78, "T1", :stopped),
    (96, "T1", :starting),
    (98, "T1", :running),
    (0, "T2", :running),
    (27, "T2", :slowing),
    (28, "T2", :stopped),
    (46, "T2", :starting),
    (48, "T2", :running),
    (96, "T2", :starting),
    (98, "T2", :running),
  ]

  scenarios.run(main.main, autostart: false, () => {
    options = "--turbines T1,T2 --min-stops 1"
    expect assess(120, events, steady_wind, quiet_in_stops, options) == report("""
      Turbines: T1, T2, with states known until 2026-03-01 02:00:00 UTC
      Trimmed: 2 min after each change of state, and 1 min before
      Pairs: dry, at most 60 min apart, with wind within 0.5 m/s and 30 degrees
      Caution: T1 is unknown between stopped at 2026-03-01 00:46:00 and slowing at 2026-03-01 01:17:00
      Caution: T2 is unknown between running at 2026-03-01 00:48:00 and starting at 2026-03-01 01:36:00

      Turbine contribution by wind speed (levels in dB)
      m/s  Stops  Pairs  Running  Background  Difference  Turbines
        6      1      3     40.0        33.0         7.0  39.0

      Stops (1 usable of 2)
      No.  From (UTC)           To                   Outcome
        1  2026-03-01 00:28:00  2026-03-01 00:46:00  usable: 3 of 5 readings paired
                                                       2 trimmed as slowing or starting
        2  2026-03-01 01:18:00  2026-03-01 01:36:00  unusable: the turbines weren't all stopped at once
                                                       T2 not known to have stopped
      """)
  })
}

test "stops are counted at each wind speed, and after the pairs" with scenarios {
  scenarios.run(main.main, autostart: false, () => {
    expect assess(
      120,
      stopping([(28, 46), (78, 91)]),
      at => if at < 60 { "6.0,240" } else { "8.0,240" },
      at => if at == 90 { "40.0" } else { quiet_in_stops(at) },
    )
      == report("""
        Turbines: T1, with states known until 2026-03-01 02:00:00 UTC
        Trimmed: 2 min after each change of state, and 1 min before
        Pairs: dry, at most 60 min apart, with wind within 0.5 m/s and 30 degrees

        Turbine contribution by wind speed (levels in dB)
        m/s  Stops  Pairs  Running  Background  Difference  Turbines
          6      1      3     40.0        33.0         7.0  inconclusive: fewer than 2 stops
          8      1      2     40.0        33.0         7.0  inconclusive: fewer than 3 pairs

        Stops (2 usable of 2)
        No.  From (UTC)           To                   Outcome
          1  2026-03-01 00:28:00  2026-03-01 00:46:00  usable: 3 of 5 readings paired
                                                         2 trimmed as slowing or starting
          2  2026-03-01 01:18:00  2026-03-01 01:31:00  usable: 2 of 4 readings paired
                                                         2 trimmed as slowing or starting
        """)
  })
}

test "stops are counted before the difference is judged" with scenarios {
  scenarios.run(main.main, autostart: false, () => {
    expect assess(
      120,
      stopping([(28, 46), (78, 96)]),
      steady_wind,
      at => if quiet_in_stops(at) == "33.0" { "39.0" } else { "40.0" },
      "--turbines T1 --min-stops 3",
    )
      == report("""
        Turbines: T1, with states known until 2026-03-01 02:00:00 UTC
        Trimmed: 2 min after each change of state, and 1 min before
        Pairs: dry, at most 60 min apart, with wind within 0.5 m/s and 30 degrees

        Turbine contribution by wind speed (levels in dB)
        m/s  Stops  Pairs  Running  Background  Difference  Turbines
          6      2      6     40.0        39.0         1.0  inconclusive: fewer than 3 stops

        Stops (2 usable of 2)
        No.  From (UTC)           To                   Outcome
          1  2026-03-01 00:28:00  2026-03-01 00:46:00  usable: 3 of 5 readings paired
                                                         2 trimmed as slowing or starting
          2  2026-03-01 01:18:00  2026-03-01 01:36:00  usable: 3 of 5 readings paired
                                                         2 trimmed as slowing or starting
        """)
  })
}

test "--min-stops has to be at least 1" with scenarios {
  scenarios.run(main.main, autostart: false, () => {
    options = "--turbines T1 --min-stops 0"
    result = assess(60, stopping([(28, 36)]), steady_wind, quiet_in_stops, options)
    expect result.exit_code == 2 and result.stdout == "" and result.stderr.contains("--min-stops")
  })
}

test "a mast with no vane pairs by speed alone" with scenarios {
  scenarios.run(main.main, autostart: false, () => {
    expect assess(120, stopping([(28, 46), (78, 96)]), _ => "6.0,", quiet_in_stops) == report("""
      Turbines: T1, with states known until 2026-03-01 02:00:00 UTC
      Trimmed: 2 min after each change of state, and 1 min before
      Pairs: dry, at most 60 min apart, with wind within 0.5 m/s (no directions were logged)

      Turbine contribution by wind speed (levels in dB)
      m/s  Stops  Pairs  Running  Background  Difference  Turbines
        6      2      6     40.0        33.0         7.0  39.0

      Stops (2 usable of 2)
      No.  From (UTC)           To                   Outcome
        1  2026-03-01 00:28:00  2026-03-01 00:46:00  usable: 3 of 5 readings paired
                                                       2 trimmed as slowing or starting
        2  2026-03-01 01:18:00  2026-03-01 01:36:00  usable: 3 of 5 readings paired
                                                       2 trimmed as slowing or starting
      """)
  })
}

test "--pairs writes the cautions to standard error" with scenarios {
  var events = stopping([(28, 36)])
  events.push((0, "T2", :running))
  scenarios.run(main.main, autostart: false, () => {
    result = assess(
      60,
      events,
      steady_wind,
      at => if at == 30 { "33.0" } else { "40.0" },
      "--turbines T1 --pairs",
    )
    expect result == CommandResult {
      stdout: "stop,speed_bin,background_line,background_start,background_end,background_level,"
        + "background_speed,background_direction,running_line,running_start,running_end,"
        + "running_level,running_speed,running_direction\n"
        + "1,6,8,2026-03-01T00:30:00Z,2026-03-01T00:35:00Z,33.00,6.00,240,"
        + "6,2026-03-01T00:20:00Z,2026-03-01T00:25:00Z,40.00,6.00,240\n",
      stderr: "Caution: in the event log, but taken to be out of earshot: T2\n",
    }
  })
}
