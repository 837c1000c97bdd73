// Blank values, and marks for "no data", in the wind and sound logs.
import server/scenarios { CommandResult }
import ./helpers {
  Logs, assess, five_minute_rows, report, rows, rows_every, steady_logs, steady_wind, sudden_stops,
}

test "a meter that drops out during the stops doesn't give silent turbines a level" with scenarios {
  marks = Map.of_pairs<Int, Text>([(30, "0"), (35, "0.0"), (80, "0"), (85, "-1"), (130, "0")])
  logs = Logs {
    ..steady_logs(170, [(28, 46), (78, 96), (128, 146)]),
    wind: rows_every(10, [(0, 40, steady_wind), (40, 50, "99.9,240"), (50, 170, steady_wind)]),
    sound: five_minute_rows(0, 170, at => marks.get(at) else "40.0"),
  }

  expect assess(logs) == report("""
    Turbines: T1, with states known until 2026-03-01 02:50:00 UTC
    Trimmed: 2 min after each change of state, and 1 min before
    Pairs: dry, at most 60 min apart, with wind within 0.5 m/s and 30 degrees
    Caution: no data in 1 row of the wind log
    Caution: no data in 5 rows of the sound log

    Turbine contribution by wind speed (levels in dB)
    m/s  Stops  Pairs  Running  Background  Difference  Turbines
      6      2      3     40.0        40.0         0.0  inconclusive: difference under 3 dB

    Stops (2 usable of 3)
    No.  From (UTC)           To                   Outcome
      1  2026-03-01 00:28:00  2026-03-01 00:46:00  unusable: 0 of 3 readings paired
                                                     2 trimmed as slowing or starting
                                                     1 with no record of a steady wind
      2  2026-03-01 01:18:00  2026-03-01 01:36:00  usable: 1 of 3 readings paired
                                                     2 trimmed as slowing or starting
      3  2026-03-01 02:08:00  2026-03-01 02:26:00  usable: 2 of 4 readings paired
                                                     2 trimmed as slowing or starting
    """)
}

test "a mast with no vane pairs by speed alone" with scenarios {
  logs = Logs { ..steady_logs(120, [(28, 46), (78, 96)]), wind: rows_every(10, [(0, 120, "6.0,")]) }
  expect assess(logs) == report("""
    Turbines: T1, with states known until 2026-03-01 02:00:00 UTC
    Trimmed: 2 min after each change of state, and 1 min before
    Pairs: dry, at most 60 min apart, with wind within 0.5 m/s (no directions were logged)

    Turbine contribution by wind speed (levels in dB)
    m/s  Stops  Pairs  Running  Background  Difference  Turbines
      6      2      6     40.0        33.0         7.0  39.0

    Stops (2 usable of 2)
    No.  From (UTC)           To                   Outcome
      1  2026-03-01 00:28:00  2026-03-01 00:46:00  usable: 3 of 5 readings paired
                                                     2 trimmed as slowing or starting
      2  2026-03-01 01:18:00  2026-03-01 01:36:00  usable: 3 of 5 readings paired
                                                     2 trimmed as slowing or starting
    """)
}

test "directions in rows with no speed don't void a log that has no others" with scenarios {
  logs = Logs {
    events: sudden_stops([(60, 100), (180, 220)]),
    until: 300,
    wind: rows_every(60, [(0, 300, "6.0,")]) + rows([(300, 305, "99.9,999"), (305, 310, ",240")]),
    sound: rows_every(5, [
      (0, 60, "42"),
      (60, 100, "35"),
      (100, 180, "42"),
      (180, 220, "35"),
      (220, 300, "42"),
    ]),
  }

  expect assess(logs) == report("""
    Turbines: T1, with states known until 2026-03-01 05:00:00 UTC
    Trimmed: 2 min after each change of state, and 1 min before
    Pairs: dry, at most 60 min apart, with wind within 0.5 m/s (no directions were logged)
    Caution: no data in 1 row of the wind log

    Turbine contribution by wind speed (levels in dB)
    m/s  Stops  Pairs  Running  Background  Difference  Turbines
      6      2     12     42.0        35.0         7.0  41.0

    Stops (2 usable of 2)
    No.  From (UTC)           To                   Outcome
      1  2026-03-01 01:00:00  2026-03-01 01:40:00  usable: 6 of 8 readings paired
                                                     2 trimmed as slowing or starting
      2  2026-03-01 03:00:00  2026-03-01 03:40:00  usable: 6 of 8 readings paired
                                                     2 trimmed as slowing or starting
    """)
}

test "a blank row that overlaps a reading is refused" with scenarios {
  logs = Logs {
    events: sudden_stops([(20, 40)]),
    until: 60,
    wind: rows([(0, 60, steady_wind)]),
    rain: rows([(0, 60, "0")]),
    sound: rows_every(5, [(0, 20, "42"), (20, 40, "35"), (40, 60, "42")]) + rows([(22, 23, "")]),
  }

  expect assess(logs)
    == CommandResult { exit_code: 1, stderr: "quiet: sound:14: its time overlaps line 6's\n" }
}
