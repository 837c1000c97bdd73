// Blank values, and marks for "no data", in the wind and sound logs.
import server/scenarios
import ./helpers { Logs, assess, report, rows, rows_every, sudden_stops }

test "directions in rows with no speed don't void a log that has no others" with scenarios {
  logs = Logs {
    events: sudden_stops([(60, 100), (180, 220)]),
    until: 300,
    wind: rows_every(60, [(0, 300, "6.0,")]) + rows([(300, 305, "99.9,999"), (305, 310, ",240")]),
    sound: rows_every(5, [
      (0, 60, "42"),
      (60, 100, "35"),
      (100, 180, "42"),
      (180, 220, "35"),
      (220, 300, "42"),
    ]),
  }

  expect assess(logs) == report("""
    Turbines: T1, with states known until 2026-03-01 05:00:00 UTC
    Trimmed: 2 min after each change of state, and 1 min before
    Pairs: dry, at most 60 min apart, with wind within 0.5 m/s (no directions were logged)
    Caution: no data in 1 row of the wind log

    Turbine contribution by wind speed (levels in dB)
    m/s  Stops  Pairs  Running  Background  Difference  Turbines
      6      2     12     42.0        35.0         7.0  41.0

    Stops (2 usable of 2)
    No.  From (UTC)           To                   Outcome
      1  2026-03-01 01:00:00  2026-03-01 01:40:00  usable: 6 of 8 readings paired
                                                     2 trimmed as slowing or starting
      2  2026-03-01 03:00:00  2026-03-01 03:40:00  usable: 6 of 8 readings paired
                                                     2 trimmed as slowing or starting
    """)
}
