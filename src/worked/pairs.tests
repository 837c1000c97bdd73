// Which readings are paired, why the others aren't, and how --pairs lists them.
import server/scenarios { CommandResult }
import ./helpers {
  Logs, assess, five_minute_rows, gradual_stops, pair_header, quiet_in, report, rows, rows_every,
  steady_logs, steady_wind, sudden_stops, untrimmed,
}

test "a stop's unpaired readings are counted by their reasons, commonest first" with scenarios {
  logs = Logs {
    events: sudden_stops([(30, 90)]),
    until: 120,
    wind: rows([(0, 70, steady_wind), (70, 75, "6.6,240"), (75, 120, steady_wind)]),
    rain: rows([(0, 35, "0"), (35, 55, "0.2"), (70, 120, "0")]),
    sound: rows_every(5, [(0, 30, "42"), (30, 90, "35"), (90, 120, "42")]),
  }

  expect assess(logs) == report("""
    Turbines: T1, with states known until 2026-03-01 02:00:00 UTC
    Trimmed: 2 min after each change of state, and 1 min before
    Pairs: dry, at most 60 min apart, with wind within 0.5 m/s and 30 degrees

    Turbine contribution by wind speed (levels in dB)
    m/s  Stops  Pairs  Running  Background  Difference  Turbines
      6      1      2     42.0        35.0         7.0  inconclusive: fewer than 3 pairs

    Stops (1 usable of 1)
    No.  From (UTC)           To                   Outcome
      1  2026-03-01 00:30:00  2026-03-01 01:30:00  usable: 2 of 12 readings paired
                                                     4 in rain
                                                     3 with no rain record
                                                     2 trimmed as slowing or starting
                                                     1 with no running reading nearby in a similar wind
    """)
}

test "running readings that are unusable, too far or used are told apart" with scenarios {
  var events = sudden_stops([(20, 35)])
  events.push((70, "T1", "stopped"))
  logs = Logs {
    events,
    until: 120,
    wind: rows_every(60, [(0, 120, steady_wind)]),
    rain: rows([(0, 20, "1"), (20, 35, "0"), (35, 65, "1"), (65, 120, "0")]),
    sound: rows_every(5, [(0, 20, "42"), (20, 35, "35"), (35, 70, "42"), (70, 120, "35")]),
  }

  expect assess(logs, "--max-gap 900s {untrimmed}") == report("""
    Turbines: T1, with states known until 2026-03-01 02:00:00 UTC
    Trimmed: 0 min after each change of state, and 0 min before
    Pairs: dry, at most 15 min apart, with wind within 0.5 m/s and 30 degrees

    Turbine contribution by wind speed (levels in dB)
    m/s  Stops  Pairs  Running  Background  Difference  Turbines
      6      1      1     42.0        35.0         7.0  inconclusive: fewer than 3 pairs

    Stops (1 usable of 2)
    No.  From (UTC)           To                   Outcome
      1  2026-03-01 00:20:00  2026-03-01 00:35:00  unusable: 0 of 3 readings paired
                                                     3 with no usable running reading nearby
      2  2026-03-01 01:10:00  the end of the log   usable: 1 of 10 readings paired
                                                     6 too far from any time when all turbines ran
                                                     3 with every comparable running reading already used
    """)
}

test "an early stop can use up a later one's partners" with scenarios {
  logs = Logs {
    events: sudden_stops([(30, 45), (60, 75)]),
    until: 120,
    wind: rows_every(60, [(0, 120, steady_wind)]),
    rain: rows([(0, 120, "0")]),
    sound: rows_every(5, [(0, 10, "42"), (30, 45, "35"), (45, 60, "42"), (60, 75, "35")]),
  }

  expect assess(logs, "{untrimmed} --max-gap 1800s") == report("""
    Turbines: T1, with states known until 2026-03-01 02:00:00 UTC
    Trimmed: 0 min after each change of state, and 0 min before
    Pairs: dry, at most 30 min apart, with wind within 0.5 m/s and 30 degrees

    Turbine contribution by wind speed (levels in dB)
    m/s  Stops  Pairs  Running  Background  Difference  Turbines
      6      1      3     42.0        35.0         7.0  inconclusive: fewer than 2 stops

    Stops (1 usable of 2)
    No.  From (UTC)           To                   Outcome
      1  2026-03-01 00:30:00  2026-03-01 00:45:00  usable: 3 of 3 readings paired
      2  2026-03-01 01:00:00  2026-03-01 01:15:00  unusable: 0 of 3 readings paired
                                                     3 with every comparable running reading already used
    """)
}

test "--pairs numbers each piece of a stop, and gives north as 0" with scenarios {
  var events = sudden_stops([(20, 41)])
  events.push((29, "T1", "unknown"))
  events.push((30, "T1", "stopped"))
  logs = Logs {
    events,
    until: 60,
    wind: rows([(0, 20, "6.0,350"), (20, 40, "6.5,20"), (40, 60, "6.6,360")]),
    sound: rows_every(5, [(0, 20, "42"), (20, 40, "35"), (40, 60, "42")]),
  }

  expect assess(logs, "{untrimmed} --pairs") == CommandResult {
    stdout: pair_header
      + "1,6,6,2026-03-01T00:20:00Z,2026-03-01T00:25:00Z,35.00,6.50,20,"
      + "5,2026-03-01T00:15:00Z,2026-03-01T00:20:00Z,42.00,6.00,350\n"
      + "2,7,8,2026-03-01T00:30:00Z,2026-03-01T00:35:00Z,35.00,6.50,20,"
      + "11,2026-03-01T00:45:00Z,2026-03-01T00:50:00Z,42.00,6.60,0\n"
      + "2,7,9,2026-03-01T00:35:00Z,2026-03-01T00:40:00Z,35.00,6.50,20,"
      + "12,2026-03-01T00:50:00Z,2026-03-01T00:55:00Z,42.00,6.60,0\n",
  }
}

test "--pairs passes over closer running readings from outside the hours or the sector"
    with scenarios {
  stops = [(28, 41)]
  logs = Logs {
    events: gradual_stops(stops, from: -10),
    until: 75,
    wind: five_minute_rows(0, 70, at => if at == 45 { "6.0,290" } else { "6.0,280" }),
    sound: five_minute_rows(0, 70, at => quiet_in(stops, at)),
  }

  permit = "--hours 00:22-02:00 --zone UTC --sector 195-285 --limit 6=35"
  expect assess(logs, "{untrimmed} {permit} --pairs") == CommandResult {
    stdout: pair_header
      + "1,6,8,2026-03-01T00:30:00Z,2026-03-01T00:35:00Z,33.00,6.00,280,"
      + "12,2026-03-01T00:50:00Z,2026-03-01T00:55:00Z,40.00,6.00,280\n"
      + "1,6,9,2026-03-01T00:35:00Z,2026-03-01T00:40:00Z,33.00,6.00,280,"
      + "13,2026-03-01T00:55:00Z,2026-03-01T01:00:00Z,40.00,6.00,280\n",
  }
}

test "--pairs writes the cautions to standard error" with scenarios {
  var logs = steady_logs(60, [(28, 36)])
  logs.events.push((0, "T2", "running"))
  expect assess(logs, "--pairs") == CommandResult {
    stdout: pair_header
      + "1,6,8,2026-03-01T00:30:00Z,2026-03-01T00:35:00Z,33.00,6.00,240,"
      + "6,2026-03-01T00:20:00Z,2026-03-01T00:25:00Z,40.00,6.00,240\n",
    stderr: "Caution: in the event log, but taken to be out of earshot: T2\n",
  }
}
