// Keeping only the readings from a permit's hours, with --hours and --zone.
import server/scenarios
import ./helpers {
  Logs, assess, expect_refused, five_minute_rows, gradual_stops, quiet_in, report, rows_every,
  steady_wind,
}

test "the hours go by the zone's clock, and leave out a loud evening" with scenarios {
  stops = [(1303, 1331), (1368, 1386)]
  logs = Logs {
    events: gradual_stops(stops, from: 1270),
    until: 1415,
    wind: rows_every(5, [(1280, 1410, steady_wind)]),
    sound: five_minute_rows(1280, 1410, at => if at < 1320 { "48.0" } else { quiet_in(stops, at) }),
  }

  expect assess(logs, "--hours 23:00-07:00 --zone Europe/Berlin") == report("""
    Turbines: T1, with states known until 2026-03-01 23:35:00 UTC
    Trimmed: 2 min after each change of state, and 1 min before
    Pairs: dry, at most 60 min apart, with wind within 0.5 m/s and 30 degrees
    Hours: 23:00 to 07:00 in Europe/Berlin

    Turbine contribution by wind speed (levels in dB)
    m/s  Stops  Pairs  Running  Background  Difference  Turbines
      6      2      5     40.0        33.0         7.0  39.0

    Stops (2 usable of 2)
    No.  From (UTC)           To                   Outcome
      1  2026-03-01 21:43:00  2026-03-01 22:11:00  usable: 2 of 7 readings paired
                                                     3 outside the hours
                                                     2 trimmed as slowing or starting
      2  2026-03-01 22:48:00  2026-03-01 23:06:00  usable: 3 of 5 readings paired
                                                     2 trimmed as slowing or starting
    """)
}

test "the hours follow the clocks into summer time" with scenarios {
  (saturday, sunday) = (27 * 1440, 28 * 1440)
  days = [saturday, sunday]
  stops = days.map(day => (day + 348, day + 376))
  logs = Logs {
    events: gradual_stops(stops, from: saturday + 310),
    until: sunday + 400,
    wind: days.flat_map(day => five_minute_rows(day + 320, day + 395, _ => steady_wind)),
    sound: days.flat_map(day => five_minute_rows(day + 320, day + 395, at => quiet_in(stops, at))),
  }

  expect assess(logs, "--hours 23:00-07:00 --zone Europe/London --limit 6-7=40") == report("""
    Turbines: T1, with states known until 2026-03-29 06:40:00 UTC
    Trimmed: 2 min after each change of state, and 1 min before
    Pairs: dry, at most 60 min apart, with wind within 0.5 m/s and 30 degrees
    Hours: 23:00 to 07:00 in Europe/London

    Turbine contribution by wind speed (levels in dB)
    m/s  Stops  Pairs  Running  Background  Difference  Turbines
      6      2      7     40.0        33.0         7.0  39.0

    Against the limit (levels in dB)
    m/s  Limit  Verdict
      6   40.0  meets by 1.0
      7   40.0  undecided: no pairs
    Result: undecided at 7 m/s

    Stops (2 usable of 2)
    No.  From (UTC)           To                   Outcome
      1  2026-03-28 05:48:00  2026-03-28 06:16:00  usable: 5 of 7 readings paired
                                                     2 trimmed as slowing or starting
      2  2026-03-29 05:48:00  2026-03-29 06:16:00  usable: 2 of 7 readings paired
                                                     3 outside the hours
                                                     2 trimmed as slowing or starting
    """)
}

test "bad hours or a bad zone exit with 2, and are named" with scenarios {
  expect_refused("--hours 23:00-07:00", "--zone")
  expect_refused("--zone UTC", "--hours")
  for window in ["''", "07:00-07:00", "23:00-24:00", "23:00-7:00"] {
    expect_refused("--hours {window} --zone UTC", "--hours")
  }

  for name in ["''", "Europe/Atlantis", "europe/london", "Europe", "+01:00", "JST-9", "../UTC"] {
    expect_refused("--hours 23:00-07:00 --zone {name}", "--zone")
  }
}
