// Which stops are listed, and which of them count as one.
import server/scenarios
import ./helpers { Logs, assess, report, rows, rows_every, steady_wind, sudden_stops }

test "a failed start doesn't make one stop count as two" with scenarios {
  var events = sudden_stops([(60, 100)])
  events.push((80, "T1", "starting"))
  events.push((81, "T1", "stopped"))
  logs = Logs {
    events,
    until: 180,
    wind: rows_every(60, [(0, 180, steady_wind)]),
    sound: rows_every(5, [(0, 60, "42"), (60, 100, "32"), (100, 180, "42")]),
  }

  expect assess(logs, "--limit 6=38") == report("""
    Turbines: T1, with states known until 2026-03-01 03:00:00 UTC
    Trimmed: 2 min after each change of state, and 1 min before
    Pairs: dry, at most 60 min apart, with wind within 0.5 m/s and 30 degrees

    Turbine contribution by wind speed (levels in dB)
    m/s  Stops  Pairs  Running  Background  Difference  Turbines
      6      1      4     42.0        32.0        10.0  inconclusive: fewer than 2 stops

    Against the limit (levels in dB)
    m/s  Limit  Verdict
      6   38.0  undecided
    Result: undecided at 6 m/s

    Stops (2 usable of 2)
    No.  From (UTC)           To                   Outcome
      1  2026-03-01 01:00:00  2026-03-01 01:20:00  usable: 2 of 4 readings paired
                                                     2 trimmed as slowing or starting
      2  2026-03-01 01:21:00  2026-03-01 01:40:00  usable: 2 of 4 readings paired
                                                     2 trimmed as slowing or starting
                                                     counts as one with stop 1
    """)
}

test "stops count as one until all the turbines have run, however briefly" with scenarios {
  var events =
    sudden_stops([(60, 119), (120, 140)]) + sudden_stops([(60, 99), (100, 119), (120, 140)], "T2")
  for at in [62, 80] {
    events.push((at, "T1", "unknown"))
    events.push((at + 1, "T1", "stopped"))
  }

  logs = Logs {
    turbines: "T1,T2",
    events,
    until: 240,
    wind: rows_every(60, [(0, 240, steady_wind)]),
    sound: rows_every(5, [(0, 60, "42"), (60, 120, "35"), (120, 200, "42")]),
  }

  expect assess(logs, "--min-stops 1") == report("""
    Turbines: T1, T2, with states known until 2026-03-01 04:00:00 UTC
    Trimmed: 2 min after each change of state, and 1 min before
    Pairs: dry, at most 60 min apart, with wind within 0.5 m/s and 30 degrees

    Turbine contribution by wind speed (levels in dB)
    m/s  Stops  Pairs  Running  Background  Difference  Turbines
      6      2      8     42.0        36.8         5.3  40.5

    Stops (4 usable of 5)
    No.  From (UTC)           To                   Outcome
      1  2026-03-01 01:00:00  2026-03-01 01:02:00  unusable: too short to leave anything after trimming
      2  2026-03-01 01:03:00  2026-03-01 01:20:00  usable: 2 of 4 readings paired
                                                     2 trimmed as slowing or starting
      3  2026-03-01 01:21:00  2026-03-01 01:39:00  usable: 2 of 4 readings paired
                                                     2 trimmed as slowing or starting
                                                     counts as one with stop 2
      4  2026-03-01 01:40:00  2026-03-01 01:59:00  usable: 2 of 4 readings paired
                                                     2 trimmed as slowing or starting
                                                     counts as one with stop 2
      5  2026-03-01 02:00:00  2026-03-01 02:20:00  usable: 2 of 4 readings paired
                                                     2 trimmed as slowing or starting
    """)
}

test "partial stops that touch are joined, and a stop with no sound is listed" with scenarios {
  logs = Logs {
    turbines: "T1,T2",
    events: sudden_stops([(10, 20), (30, 40), (60, 80)]) + sudden_stops([(40, 50), (60, 80)], "T2"),
    until: 120,
    wind: rows_every(60, [(0, 120, steady_wind)]),
    rain: rows([(0, 120, "0")]),
    sound: rows_every(5, [(0, 60, "42"), (80, 90, "42")]),
  }

  expect assess(logs) == report("""
    Turbines: T1, T2, with states known until 2026-03-01 02:00:00 UTC
    Trimmed: 2 min after each change of state, and 1 min before
    Pairs: dry, at most 60 min apart, with wind within 0.5 m/s and 30 degrees

    Turbine contribution by wind speed (levels in dB)
    Nothing can be estimated, since no readings were paired.

    Stops (0 usable of 3)
    No.  From (UTC)           To                   Outcome
      1  2026-03-01 00:10:00  2026-03-01 00:20:00  unusable: the turbines weren't all stopped at once
                                                     T2 kept running
      2  2026-03-01 00:30:00  2026-03-01 00:50:00  unusable: the turbines weren't all stopped at once
      3  2026-03-01 01:00:00  2026-03-01 01:20:00  unusable: no sound readings
    """)
}

test "a stop with no `stopped` row isn't listed" with scenarios {
  logs = Logs {
    events: [
      (0, "T1", "running"),
      (29, "T1", "slowing"),
      (50, "T1", "starting"),
      (52, "T1", "running"),
    ],
    until: 60,
    wind: rows([(0, 60, steady_wind)]),
    sound: rows_every(5, [(0, 30, "42"), (30, 50, "35"), (50, 60, "42")]),
  }

  expect assess(logs, "--limit 6=40") == report("""
    Turbines: T1, with states known until 2026-03-01 01:00:00 UTC
    Trimmed: 2 min after each change of state, and 1 min before
    Pairs: dry, at most 60 min apart, with wind within 0.5 m/s and 30 degrees

    Turbine contribution by wind speed (levels in dB)
    Nothing can be estimated, since no readings were paired.

    Against the limit (levels in dB)
    m/s  Limit  Verdict
      6   40.0  undecided: no pairs
    Result: undecided at 6 m/s

    Stops
    None of these turbines is known to have stopped.
    """)
}
