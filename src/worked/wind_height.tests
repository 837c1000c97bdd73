// Converting wind that was logged above 10 m, with --wind-height.
import server/scenarios { CommandResult }
import ../fixtures { minute, minutes }
import ../spans { Span }
import ./helpers {
  Logs, Row, assess, expect_refused, five_minute_rows, gradual_stops, hourly_logs, one_stop_logs,
  pair_header, quiet_in, report, untrimmed,
}

test "the table and the limit go by speeds at 10 m" with scenarios {
  logs = hourly_logs(
    [("8.6", "40.0", "33.0"), ("11.5", "42.2", "32.3"), ("14.3", "44.0", "43.0")],
    stop_count: 6,
  )

  expect assess(logs, "{untrimmed} --wind-height 100 --limit 6=40,8=41,9-12=44") == report("""
    Turbines: T1, with states known until 2026-03-01 03:05:00 UTC
    Trimmed: 0 min after each change of state, and 0 min before
    Pairs: dry, at most 60 min apart, with wind within 0.5 m/s and 30 degrees
    Wind: logged at 100 m, and converted to 10 m

    Turbine contribution by wind speed (levels in dB)
    m/s  Stops  Pairs  Running  Background  Difference  Turbines
      6      2      4     40.0        33.0         7.0  39.0
      8      2      4     42.2        32.3         9.9  41.7
     10      2      4     44.0        43.0         1.0  inconclusive: difference under 3 dB

    Against the limit (levels in dB)
    m/s  Limit  Verdict
      6   40.0  meets by 1.0
      8   41.0  exceeds by 0.7
      9   44.0  undecided: no pairs
     10   44.0  meets, even with the background
     11   44.0  undecided: no pairs
     12   44.0  undecided: no pairs
    Result: exceeded at 8 m/s

    Stops (6 usable of 6)
    No.  From (UTC)           To                   Outcome
      1  2026-03-01 00:08:00  2026-03-01 00:21:00  usable: 2 of 4 readings paired
                                                     2 trimmed as slowing or starting
      2  2026-03-01 00:38:00  2026-03-01 00:51:00  usable: 2 of 4 readings paired
                                                     2 trimmed as slowing or starting
      3  2026-03-01 01:08:00  2026-03-01 01:21:00  usable: 2 of 4 readings paired
                                                     2 trimmed as slowing or starting
      4  2026-03-01 01:38:00  2026-03-01 01:51:00  usable: 2 of 4 readings paired
                                                     2 trimmed as slowing or starting
      5  2026-03-01 02:08:00  2026-03-01 02:21:00  usable: 2 of 4 readings paired
                                                     2 trimmed as slowing or starting
      6  2026-03-01 02:38:00  2026-03-01 02:51:00  usable: 2 of 4 readings paired
                                                     2 trimmed as slowing or starting
    """)
}

table gusting(at: Int) -> Text {
  15   => "9.3,240"
  20   => "9.4,240"
  45   => "7.8,240"
  50   => "7.9,240"
  else => "8.6,240"
}

test "the speed tolerance applies at 10 m" with scenarios {
  stops = [(28, 41)]
  logs = Logs {
    events: gradual_stops(stops, from: -10),
    until: 75,
    wind: five_minute_rows(0, 70, gusting),
    sound: five_minute_rows(0, 70, at => quiet_in(stops, at)),
  }

  expect assess(logs, "{untrimmed} --wind-height 100 --pairs") == CommandResult {
    stdout: pair_header
      + "1,6,8,2026-03-01T00:30:00Z,2026-03-01T00:35:00Z,33.00,5.99,240,"
      + "5,2026-03-01T00:15:00Z,2026-03-01T00:20:00Z,40.00,6.48,240\n"
      + "1,6,9,2026-03-01T00:35:00Z,2026-03-01T00:40:00Z,33.00,5.99,240,"
      + "12,2026-03-01T00:50:00Z,2026-03-01T00:55:00Z,40.00,5.51,240\n",
  }
}

test "a height of 10 adds its line, and changes nothing else" with scenarios {
  logs = hourly_logs([("6.495", "40.0", "33.0"), ("8.494", "42.0", "34.0")], stop_count: 4)
  expect assess(logs, "{untrimmed} --wind-height 10.0 --limit 7=39,8=41") == report("""
    Turbines: T1, with states known until 2026-03-01 02:05:00 UTC
    Trimmed: 0 min after each change of state, and 0 min before
    Pairs: dry, at most 60 min apart, with wind within 0.5 m/s and 30 degrees
    Wind: logged at 10 m, and converted to 10 m

    Turbine contribution by wind speed (levels in dB)
    m/s  Stops  Pairs  Running  Background  Difference  Turbines
      7      2      4     40.0        33.0         7.0  39.0
      8      2      4     42.0        34.0         8.0  41.3

    Against the limit (levels in dB)
    m/s  Limit  Verdict
      7   39.0  meets by 0.0
      8   41.0  exceeds by 0.3
    Result: exceeded at 8 m/s

    Stops (4 usable of 4)
    No.  From (UTC)           To                   Outcome
      1  2026-03-01 00:08:00  2026-03-01 00:21:00  usable: 2 of 4 readings paired
                                                     2 trimmed as slowing or starting
      2  2026-03-01 00:38:00  2026-03-01 00:51:00  usable: 2 of 4 readings paired
                                                     2 trimmed as slowing or starting
      3  2026-03-01 01:08:00  2026-03-01 01:21:00  usable: 2 of 4 readings paired
                                                     2 trimmed as slowing or starting
      4  2026-03-01 01:38:00  2026-03-01 01:51:00  usable: 2 of 4 readings paired
                                                     2 trimmed as slowing or starting
    """)

  expect assess(logs, "--wind-height 10 --pairs") == assess(logs, "--pairs")
}

test "the height comes before the hours, the sector and the cautions" with scenarios {
  var logs = hourly_logs([("8.3", "40.0", "33.0")], stop_count: 2)
  logs.events.push((0, "T9", "running"))
  permit = "--hours 23:00-07:00 --zone UTC --sector 195-285 --limit 6=38"
  expect assess(logs, "{untrimmed} --wind-height 78.5 {permit}") == report("""
    Turbines: T1, with states known until 2026-03-01 01:05:00 UTC
    Trimmed: 0 min after each change of state, and 0 min before
    Pairs: dry, at most 60 min apart, with wind within 0.5 m/s and 30 degrees
    Wind: logged at 78.5 m, and converted to 10 m
    Hours: 23:00 to 07:00 in UTC
    Sector: wind from 195 to 285 degrees
    Caution: in the event log, but taken to be out of earshot: T9

    Turbine contribution by wind speed (levels in dB)
    m/s  Stops  Pairs  Running  Background  Difference  Turbines
      6      2      4     40.0        33.0         7.0  39.0

    Against the limit (levels in dB)
    m/s  Limit  Verdict
      6   38.0  exceeds by 1.0
    Result: exceeded at 6 m/s

    Stops (2 usable of 2)
    No.  From (UTC)           To                   Outcome
      1  2026-03-01 00:08:00  2026-03-01 00:21:00  usable: 2 of 4 readings paired
                                                     2 trimmed as slowing or starting
      2  2026-03-01 00:38:00  2026-03-01 00:51:00  usable: 2 of 4 readings paired
                                                     2 trimmed as slowing or starting
    """)
}

test "each row is converted as it's written, before a reading's mean is taken" with scenarios {
  halfway = minute(17) + 30s
  logs = Logs {
    ..one_stop_logs(),
    wind: [
      Row { span: minutes(0, 15), cells: "8.604,240" },
      Row { span: Span { start: minute(15), end: halfway }, cells: "8.6,230" },
      Row { span: Span { start: halfway, end: minute(20) }, cells: "8.7,250" },
      Row { span: minutes(20, 40), cells: "8.6,240" },
    ],
  }

  expect assess(logs, "{untrimmed} --wind-height 100 --pairs") == CommandResult {
    stdout: pair_header
      + "1,6,5,2026-03-01T00:15:00Z,2026-03-01T00:20:00Z,33.00,6.03,240,"
      + "3,2026-03-01T00:05:00Z,2026-03-01T00:10:00Z,40.00,6.00,240\n"
      + "1,6,6,2026-03-01T00:20:00Z,2026-03-01T00:25:00Z,33.00,5.99,240,"
      + "8,2026-03-01T00:30:00Z,2026-03-01T00:35:00Z,40.00,5.99,240\n",
  }
}

test "speeds are converted from the greatest height, in a log with no directions" with scenarios {
  logs = Logs {
    ..hourly_logs([("10.6", "40.0", "33.0"), ("10.7", "42.0", "34.0")], stop_count: 4),
    wind: five_minute_rows(0, 120, at => if at < 60 { "10.6" } else { "10.7" }),
    wind_columns: "speed",
  }

  expect assess(logs, "{untrimmed} --wind-height 300 --speed-tolerance 0") == report("""
    Turbines: T1, with states known until 2026-03-01 02:05:00 UTC
    Trimmed: 0 min after each change of state, and 0 min before
    Pairs: dry, at most 60 min apart, with wind within 0 m/s (no directions were logged)
    Wind: logged at 300 m, and converted to 10 m

    Turbine contribution by wind speed (levels in dB)
    m/s  Stops  Pairs  Running  Background  Difference  Turbines
      6      2      4     40.0        33.0         7.0  39.0
      7      2      4     42.0        34.0         8.0  41.3

    Stops (4 usable of 4)
    No.  From (UTC)           To                   Outcome
      1  2026-03-01 00:08:00  2026-03-01 00:21:00  usable: 2 of 4 readings paired
                                                     2 trimmed as slowing or starting
      2  2026-03-01 00:38:00  2026-03-01 00:51:00  usable: 2 of 4 readings paired
                                                     2 trimmed as slowing or starting
      3  2026-03-01 01:08:00  2026-03-01 01:21:00  usable: 2 of 4 readings paired
                                                     2 trimmed as slowing or starting
      4  2026-03-01 01:38:00  2026-03-01 01:51:00  usable: 2 of 4 readings paired
                                                     2 trimmed as slowing or starting
    """)
}

// Converted, 99.9 would be a steady wind of 69.64 m/s, and the readings in it would be paired.
test "a mark for no data is still a gap, and still has its caution" with scenarios {
  logs = hourly_logs([("99.9", "40.0", "33.0")], stop_count: 2)
  expect assess(logs, "{untrimmed} --wind-height 100 --pairs") == CommandResult {
    stdout: pair_header,
    stderr: "Caution: no data in 12 rows of the wind log\n",
  }
}

test "a bad height exits with 2, and is named, even with --pairs" with scenarios {
  mode = each("", "--pairs")
  for height in ["9.9", "80.25", "300.1", "-100", "''", "", "100 --wind-height 100"] {
    expect_refused("--wind-height {height} {mode}", "--wind-height")
  }
}
