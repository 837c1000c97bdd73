// The verdicts against a permit's limit, with --limit.
import server/scenarios
import ./helpers { assess, expect_refused, hourly_logs, report, untrimmed }

test "every speed named gets a verdict, and the result lists those exceeded" with scenarios {
  hourly: List<(Text, Text, Text)> = [
    ("5.0", "37.0", "30.0"),
    ("6.0", "40.0", "33.0"),
    ("7.0", "42.0", "34.0"),
    ("8.0", "43.0", "41.0"),
    ("9.0", "46.0", "45.0"),
    ("10.0", "40.0", "33.0"),
  ]

  logs = hourly_logs(hourly, stop_count: 11)
  expect assess(logs, "{untrimmed} --limit 8-10=43,4-6=38,7=40.5") == report("""
    Turbines: T1, with states known until 2026-03-01 06:05:00 UTC
    Trimmed: 0 min after each change of state, and 0 min before
    Pairs: dry, at most 60 min apart, with wind within 0.5 m/s and 30 degrees

    Turbine contribution by wind speed (levels in dB)
    m/s  Stops  Pairs  Running  Background  Difference  Turbines
      5      2      4     37.0        30.0         7.0  36.0
      6      2      4     40.0        33.0         7.0  39.0
      7      2      4     42.0        34.0         8.0  41.3
      8      2      4     43.0        41.0         2.0  inconclusive: difference under 3 dB
      9      2      4     46.0        45.0         1.0  inconclusive: difference under 3 dB
     10      1      2     40.0        33.0         7.0  inconclusive: fewer than 3 pairs

    Against the limit (levels in dB)
    m/s  Limit  Verdict
      4   38.0  undecided: no pairs
      5   38.0  meets by 2.0
      6   38.0  exceeds by 1.0
      7   40.5  exceeds by 0.8
      8   43.0  meets, even with the background
      9   43.0  undecided
     10   43.0  undecided
    Result: exceeded at 6, 7 m/s

    Stops (11 usable of 11)
    No.  From (UTC)           To                   Outcome
      1  2026-03-01 00:08:00  2026-03-01 00:21:00  usable: 2 of 4 readings paired
                                                     2 trimmed as slowing or starting
      2  2026-03-01 00:38:00  2026-03-01 00:51:00  usable: 2 of 4 readings paired
                                                     2 trimmed as slowing or starting
      3  2026-03-01 01:08:00  2026-03-01 01:21:00  usable: 2 of 4 readings paired
                                                     2 trimmed as slowing or starting
      4  2026-03-01 01:38:00  2026-03-01 01:51:00  usable: 2 of 4 readings paired
                                                     2 trimmed as slowing or starting
      5  2026-03-01 02:08:00  2026-03-01 02:21:00  usable: 2 of 4 readings paired
                                                     2 trimmed as slowing or starting
      6  2026-03-01 02:38:00  2026-03-01 02:51:00  usable: 2 of 4 readings paired
                                                     2 trimmed as slowing or starting
      7  2026-03-01 03:08:00  2026-03-01 03:21:00  usable: 2 of 4 readings paired
                                                     2 trimmed as slowing or starting
      8  2026-03-01 03:38:00  2026-03-01 03:51:00  usable: 2 of 4 readings paired
                                                     2 trimmed as slowing or starting
      9  2026-03-01 04:08:00  2026-03-01 04:21:00  usable: 2 of 4 readings paired
                                                     2 trimmed as slowing or starting
     10  2026-03-01 04:38:00  2026-03-01 04:51:00  usable: 2 of 4 readings paired
                                                     2 trimmed as slowing or starting
     11  2026-03-01 05:08:00  2026-03-01 05:21:00  usable: 2 of 4 readings paired
                                                     2 trimmed as slowing or starting
    """)
}

test "equal figures meet the limit, and a speed that isn't named doesn't count" with scenarios {
  logs = hourly_logs(
    [("6.0", "40.0", "33.0"), ("7.0", "41.0", "40.0"), ("8.0", "50.0", "40.0")],
    stop_count: 6,
  )

  expect assess(logs, "{untrimmed} --limit 6=39,7=41") == report("""
    Turbines: T1, with states known until 2026-03-01 03:05:00 UTC
    Trimmed: 0 min after each change of state, and 0 min before
    Pairs: dry, at most 60 min apart, with wind within 0.5 m/s and 30 degrees

    Turbine contribution by wind speed (levels in dB)
    m/s  Stops  Pairs  Running  Background  Difference  Turbines
      6      2      4     40.0        33.0         7.0  39.0
      7      2      4     41.0        40.0         1.0  inconclusive: difference under 3 dB
      8      2      4     50.0        40.0        10.0  49.5

    Against the limit (levels in dB)
    m/s  Limit  Verdict
      6   39.0  meets by 0.0
      7   41.0  meets, even with the background
    Result: met at all these speeds

    Stops (6 usable of 6)
    No.  From (UTC)           To                   Outcome
      1  2026-03-01 00:08:00  2026-03-01 00:21:00  usable: 2 of 4 readings paired
                                                     2 trimmed as slowing or starting
      2  2026-03-01 00:38:00  2026-03-01 00:51:00  usable: 2 of 4 readings paired
                                                     2 trimmed as slowing or starting
      3  2026-03-01 01:08:00  2026-03-01 01:21:00  usable: 2 of 4 readings paired
                                                     2 trimmed as slowing or starting
      4  2026-03-01 01:38:00  2026-03-01 01:51:00  usable: 2 of 4 readings paired
                                                     2 trimmed as slowing or starting
      5  2026-03-01 02:08:00  2026-03-01 02:21:00  usable: 2 of 4 readings paired
                                                     2 trimmed as slowing or starting
      6  2026-03-01 02:38:00  2026-03-01 02:51:00  usable: 2 of 4 readings paired
                                                     2 trimmed as slowing or starting
    """)
}

test "a bad limit exits with 2, and is named, even with --pairs" with scenarios {
  mode = each("", "--pairs")
  for limit in ["4-6=38,6=40", "''", "-1=38", "6=0", "6=38.25", "6=38 --limit 7=40"] {
    expect_refused("--limit {limit} {mode}", "--limit")
  }
}
