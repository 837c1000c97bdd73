// When a wind speed gets a level, and how its figures are rounded.
import server/scenarios
import ./helpers {
  Logs, Row, assess, expect_refused, report, rows, rows_every, steady_logs, steady_wind,
  sudden_stops, untrimmed,
}

test "stops are counted at each wind speed, and after the pairs" with scenarios {
  logs = Logs {
    ..steady_logs(120, [(28, 46), (78, 91)]),
    wind: rows_every(10, [(0, 60, "6.0,240"), (60, 120, "8.0,240")]),
  }

  expect assess(logs) == report("""
    Turbines: T1, with states known until 2026-03-01 02:00:00 UTC
    Trimmed: 2 min after each change of state, and 1 min before
    Pairs: dry, at most 60 min apart, with wind within 0.5 m/s and 30 degrees

    Turbine contribution by wind speed (levels in dB)
    m/s  Stops  Pairs  Running  Background  Difference  Turbines
      6      1      3     40.0        33.0         7.0  inconclusive: fewer than 2 stops
      8      1      2     40.0        33.0         7.0  inconclusive: fewer than 3 pairs

    Stops (2 usable of 2)
    No.  From (UTC)           To                   Outcome
      1  2026-03-01 00:28:00  2026-03-01 00:46:00  usable: 3 of 5 readings paired
                                                     2 trimmed as slowing or starting
      2  2026-03-01 01:18:00  2026-03-01 01:31:00  usable: 2 of 4 readings paired
                                                     2 trimmed as slowing or starting
    """)
}

test "stops are counted before the difference is judged" with scenarios {
  logs = Logs {
    ..steady_logs(120, [(28, 46), (78, 96)]),
    sound: rows_every(5, [
      (0, 30, "40.0"),
      (30, 45, "39.0"),
      (45, 80, "40.0"),
      (80, 95, "39.0"),
      (95, 120, "40.0"),
    ]),
  }

  expect assess(logs, "--min-stops 3") == report("""
    Turbines: T1, with states known until 2026-03-01 02:00:00 UTC
    Trimmed: 2 min after each change of state, and 1 min before
    Pairs: dry, at most 60 min apart, with wind within 0.5 m/s and 30 degrees

    Turbine contribution by wind speed (levels in dB)
    m/s  Stops  Pairs  Running  Background  Difference  Turbines
      6      2      6     40.0        39.0         1.0  inconclusive: fewer than 3 stops

    Stops (2 usable of 2)
    No.  From (UTC)           To                   Outcome
      1  2026-03-01 00:28:00  2026-03-01 00:46:00  usable: 3 of 5 readings paired
                                                     2 trimmed as slowing or starting
      2  2026-03-01 01:18:00  2026-03-01 01:36:00  usable: 3 of 5 readings paired
                                                     2 trimmed as slowing or starting
    """)
}

test "--min-stops has to be at least 1" with scenarios {
  expect_refused("--min-stops 0", "--min-stops")
}

// Five hours of steady wind, with two stops of 40 minutes.
fn two_stop_logs(sound: [Row]) -> Logs {
  Logs {
    events: sudden_stops([(60, 100), (180, 220)]),
    until: 300,
    wind: rows_every(60, [(0, 300, steady_wind)]),
    sound,
  }
}

test "a lull during one stop doesn't convict silent turbines" with scenarios {
  logs = two_stop_logs(rows_every(5, [(0, 60, "42"), (60, 100, "32"), (100, 300, "42")]))
  expect assess(logs, "--limit 6=38") == report("""
    Turbines: T1, with states known until 2026-03-01 05:00:00 UTC
    Trimmed: 2 min after each change of state, and 1 min before
    Pairs: dry, at most 60 min apart, with wind within 0.5 m/s and 30 degrees

    Turbine contribution by wind speed (levels in dB)
    m/s  Stops  Pairs  Running  Background  Difference  Turbines
      6      2     12     42.0        37.0         5.0  inconclusive: difference rests on one stop

    Against the limit (levels in dB)
    m/s  Limit  Verdict
      6   38.0  undecided
    Result: undecided at 6 m/s

    Stops (2 usable of 2)
    No.  From (UTC)           To                   Outcome
      1  2026-03-01 01:00:00  2026-03-01 01:40:00  usable: 6 of 8 readings paired
                                                     2 trimmed as slowing or starting
      2  2026-03-01 03:00:00  2026-03-01 03:40:00  usable: 6 of 8 readings paired
                                                     2 trimmed as slowing or starting
    """)
}

test "a tractor during one stop doesn't clear loud turbines" with scenarios {
  sound = rows_every(1, [
    (20, 60, "42"),
    (60, 70, "35"),
    (70, 80, "55"),
    (80, 100, "35"),
    (100, 180, "42"),
    (180, 220, "35"),
    (220, 260, "42"),
  ])

  expect assess(two_stop_logs(sound), "--limit 6=40") == report("""
    Turbines: T1, with states known until 2026-03-01 05:00:00 UTC
    Trimmed: 2 min after each change of state, and 1 min before
    Pairs: dry, at most 60 min apart, with wind within 0.5 m/s and 30 degrees

    Turbine contribution by wind speed (levels in dB)
    m/s  Stops  Pairs  Running  Background  Difference  Turbines
      6      2     74     42.0        37.7         4.3  inconclusive: difference rests on one stop

    Against the limit (levels in dB)
    m/s  Limit  Verdict
      6   40.0  undecided
    Result: undecided at 6 m/s

    Stops (2 usable of 2)
    No.  From (UTC)           To                   Outcome
      1  2026-03-01 01:00:00  2026-03-01 01:40:00  usable: 37 of 40 readings paired
                                                     3 trimmed as slowing or starting
      2  2026-03-01 03:00:00  2026-03-01 03:40:00  usable: 37 of 40 readings paired
                                                     3 trimmed as slowing or starting
    """)
}

test "a stop that's listed in pieces is left out whole" with scenarios {
  // With just one piece left out, the difference would still be 6 dB.
  sound = rows_every(5, [(0, 60, "42"), (60, 100, "30"), (100, 195, "42"), (220, 300, "42")])
  var logs = two_stop_logs(sound)
  logs.events.push((80, "T1", "unknown"))
  logs.events.push((81, "T1", "stopped"))
  expect assess(logs).stdout.contains(
    "  6      2      6     42.0        34.0         8.0  inconclusive: difference rests on one stop"
  )
}

test "the other stops need exactly the least difference, and scatter comes first" with scenarios {
  logs = Logs {
    events: sudden_stops([(15, 30), (45, 55), (75, 90), (105, 115), (135, 145), (165, 175)]),
    until: 185,
    wind: rows([(0, 60, "5.0,240"), (60, 120, "7.0,240"), (120, 180, "9.0,240")]),
    sound: rows_every(5, [
      (0, 15, "40"),
      (15, 30, "35"),
      (35, 45, "40"),
      (45, 55, "37"),
      (60, 75, "40"),
      (75, 90, "35"),
      (95, 105, "40"),
      (105, 115, "37.01"),
      (125, 135, "44"),
      (135, 145, "34"),
      (155, 165, "44"),
      (165, 175, "46"),
    ]),
  }

  expect assess(logs, "{untrimmed} --limit 5=39,7=40") == report("""
    Turbines: T1, with states known until 2026-03-01 03:05:00 UTC
    Trimmed: 0 min after each change of state, and 0 min before
    Pairs: dry, at most 60 min apart, with wind within 0.5 m/s and 30 degrees

    Turbine contribution by wind speed (levels in dB)
    m/s  Stops  Pairs  Running  Background  Difference  Turbines
      5      2      5     40.0        35.8         4.2  37.9
      7      2      5     40.0        35.8         4.2  inconclusive: difference rests on one stop
      9      2      4     44.0        40.0         4.0  inconclusive: difference lost in the scatter

    Against the limit (levels in dB)
    m/s  Limit  Verdict
      5   39.0  meets by 1.1
      7   40.0  meets, even with the background
    Result: met at all these speeds

    Stops (6 usable of 6)
    No.  From (UTC)           To                   Outcome
      1  2026-03-01 00:15:00  2026-03-01 00:30:00  usable: 3 of 3 readings paired
      2  2026-03-01 00:45:00  2026-03-01 00:55:00  usable: 2 of 2 readings paired
      3  2026-03-01 01:15:00  2026-03-01 01:30:00  usable: 3 of 3 readings paired
      4  2026-03-01 01:45:00  2026-03-01 01:55:00  usable: 2 of 2 readings paired
      5  2026-03-01 02:15:00  2026-03-01 02:25:00  usable: 2 of 2 readings paired
      6  2026-03-01 02:45:00  2026-03-01 02:55:00  usable: 2 of 2 readings paired
    """)
}

test "a mean that's halfway between two tenths goes to the higher" with scenarios {
  logs = Logs {
    events: sudden_stops([(15, 30), (45, 60), (75, 90), (105, 120), (135, 145), (165, 175)]),
    until: 185,
    wind: rows([(0, 60, "6.0,240"), (60, 120, "8.0,240"), (120, 180, "10.0,240")]),
    sound: rows_every(5, [
      (0, 5, "38.4"),
      (5, 10, "38.5"),
      (10, 15, "38.4"),
      (15, 30, "37"),
      (30, 35, "38.5"),
      (35, 40, "38.4"),
      (40, 45, "38.5"),
      (45, 75, "37"),
      (75, 80, "38.4"),
      (80, 85, "38.5"),
      (85, 90, "38.4"),
      (90, 105, "37"),
      (105, 110, "38.5"),
      (110, 115, "38.4"),
      (115, 120, "38.5"),
      (125, 140, "40"),
      (140, 145, "40.1"),
      (155, 170, "40"),
      (170, 175, "40.1"),
    ]),
  }

  expect assess(logs, "{untrimmed} --limit 6=38.4") == report("""
    Turbines: T1, with states known until 2026-03-01 03:05:00 UTC
    Trimmed: 0 min after each change of state, and 0 min before
    Pairs: dry, at most 60 min apart, with wind within 0.5 m/s and 30 degrees

    Turbine contribution by wind speed (levels in dB)
    m/s  Stops  Pairs  Running  Background  Difference  Turbines
      6      2      6     38.5        37.0         1.5  inconclusive: difference under 3 dB
      8      2      6     37.0        38.5        -1.4  inconclusive: difference under 3 dB
     10      2      4     40.0        40.1         0.0  inconclusive: difference under 3 dB

    Against the limit (levels in dB)
    m/s  Limit  Verdict
      6   38.4  undecided
    Result: undecided at 6 m/s

    Stops (6 usable of 6)
    No.  From (UTC)           To                   Outcome
      1  2026-03-01 00:15:00  2026-03-01 00:30:00  usable: 3 of 3 readings paired
      2  2026-03-01 00:45:00  2026-03-01 01:00:00  usable: 3 of 3 readings paired
      3  2026-03-01 01:15:00  2026-03-01 01:30:00  usable: 3 of 3 readings paired
      4  2026-03-01 01:45:00  2026-03-01 02:00:00  usable: 3 of 3 readings paired
      5  2026-03-01 02:15:00  2026-03-01 02:25:00  usable: 2 of 2 readings paired
      6  2026-03-01 02:45:00  2026-03-01 02:55:00  usable: 2 of 2 readings paired
    """)
}
