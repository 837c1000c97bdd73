// What the event log shows about the turbines, when events are missing or in conflict.
import server/scenarios
import ./helpers { Logs, assess, report, rows_every, steady_logs, steady_wind, sudden_stops }

test "the running after a missing restart isn't background" with scenarios {
  var logs = steady_logs(170, [(28, 46), (78, 96), (128, 146)])
  logs.events.retain(event => not (46 <= event.0 <= 48))
  expect assess(logs) == report("""
    Turbines: T1, with states known until 2026-03-01 02:50:00 UTC
    Trimmed: 2 min after each change of state, and 1 min before
    Pairs: dry, at most 60 min apart, with wind within 0.5 m/s and 30 degrees
    Caution: T1 is unknown between stopped at 2026-03-01 00:28:00 and slowing at 2026-03-01 01:17:00

    Turbine contribution by wind speed (levels in dB)
    m/s  Stops  Pairs  Running  Background  Difference  Turbines
      6      2      6     40.0        33.0         7.0  39.0

    Stops (2 usable of 2)
    No.  From (UTC)           To                   Outcome
      1  2026-03-01 01:18:00  2026-03-01 01:36:00  usable: 3 of 5 readings paired
                                                     2 trimmed as slowing or starting
      2  2026-03-01 02:08:00  2026-03-01 02:26:00  usable: 3 of 5 readings paired
                                                     2 trimmed as slowing or starting
    """)
}

test "one stop gives a level if that's allowed, up to the last repeat of its state" with scenarios {
  logs = Logs {
    ..steady_logs(120, [(28, 46), (78, 96)]),
    turbines: "T1,T2",
    events: [
      (0, "T1", "running"),
      (27, "T1", "slowing"),
      (28, "T1", "stopped"),
      (46, "T1", "stopped"),
      (77, "T1", "slowing"),
      (78, "T1", "stopped"),
      (96, "T1", "starting"),
      (98, "T1", "running"),
      (0, "T2", "running"),
      (27, "T2", "slowing"),
      (28, "T2", "stopped"),
      (46, "T2", "starting"),
      (48, "T2", "running"),
      (96, "T2", "starting"),
      (98, "T2", "running"),
    ],
  }

  expect assess(logs, "--min-stops 1") == report("""
    Turbines: T1, T2, with states known until 2026-03-01 02:00:00 UTC
    Trimmed: 2 min after each change of state, and 1 min before
    Pairs: dry, at most 60 min apart, with wind within 0.5 m/s and 30 degrees
    Caution: T1 is unknown between stopped at 2026-03-01 00:46:00 and slowing at 2026-03-01 01:17:00
    Caution: T2 is unknown between running at 2026-03-01 00:48:00 and starting at 2026-03-01 01:36:00

    Turbine contribution by wind speed (levels in dB)
    m/s  Stops  Pairs  Running  Background  Difference  Turbines
      6      1      3     40.0        33.0         7.0  39.0

    Stops (1 usable of 2)
    No.  From (UTC)           To                   Outcome
      1  2026-03-01 00:28:00  2026-03-01 00:46:00  usable: 3 of 5 readings paired
                                                     2 trimmed as slowing or starting
      2  2026-03-01 01:18:00  2026-03-01 01:36:00  unusable: the turbines weren't all stopped at once
                                                     T2 not known to have stopped
    """)
}

test "an event at --events-until still shows a missing restart" with scenarios {
  var events = sudden_stops([(60, 100)])
  events.push((180, "T1", "stopped"))
  events.push((240, "T1", "slowing"))
  logs = Logs {
    events,
    until: 240,
    wind: rows_every(60, [(0, 240, steady_wind)]),
    sound: rows_every(5, [
      (0, 60, "42"),
      (60, 100, "35"),
      (100, 180, "42"),
      (180, 200, "35"),
      (200, 240, "42"),
    ]),
  }

  expect assess(logs, "--limit 6=40") == report("""
    Turbines: T1, with states known until 2026-03-01 04:00:00 UTC
    Trimmed: 2 min after each change of state, and 1 min before
    Pairs: dry, at most 60 min apart, with wind within 0.5 m/s and 30 degrees
    Caution: T1 is unknown between stopped at 2026-03-01 03:00:00 and slowing at 2026-03-01 04:00:00

    Turbine contribution by wind speed (levels in dB)
    m/s  Stops  Pairs  Running  Background  Difference  Turbines
      6      1      6     42.0        35.0         7.0  inconclusive: fewer than 2 stops

    Against the limit (levels in dB)
    m/s  Limit  Verdict
      6   40.0  undecided
    Result: undecided at 6 m/s

    Stops (1 usable of 1)
    No.  From (UTC)           To                   Outcome
      1  2026-03-01 01:00:00  2026-03-01 01:40:00  usable: 6 of 8 readings paired
                                                     2 trimmed as slowing or starting
    """)
}

test "a name in another case is another turbine, but a state's case doesn't matter" with scenarios {
  var events = sudden_stops([(60, 100), (180, 220)])
  events += [(80, "T1", "stopped"), (80, "T1", "running"), (81, "T1", "Stopped")]
  events.push((240, "T1", "running"))
  events += sudden_stops([(60, 100)], "T2")
  events += [(180, "t2", "stopped"), (220, "t2", "running")]
  logs = Logs {
    turbines: "T1,T2",
    events,
    until: none,
    wind: rows_every(60, [(0, 240, steady_wind)]),
    sound: rows_every(5, [
      (0, 60, "42"),
      (60, 100, "35"),
      (100, 180, "42"),
      (180, 220, "35"),
      (220, 240, "42"),
    ]),
  }

  expect assess(logs, "--trim-after 90s") == report("""
    Turbines: T1, T2, with states known until 2026-03-01 04:00:00 UTC
    Trimmed: 90 s after each change of state, and 1 min before
    Pairs: dry, at most 60 min apart, with wind within 0.5 m/s and 30 degrees
    Caution: in the event log, but taken to be out of earshot: t2
    Caution: T1 has conflicting events at 2026-03-01 01:20:00, and is unknown until its next

    Turbine contribution by wind speed (levels in dB)
    m/s  Stops  Pairs  Running  Background  Difference  Turbines
      6      1      4     42.0        35.0         7.0  inconclusive: fewer than 2 stops

    Stops (2 usable of 3)
    No.  From (UTC)           To                   Outcome
      1  2026-03-01 01:00:00  2026-03-01 01:20:00  usable: 2 of 4 readings paired
                                                     2 trimmed as slowing or starting
      2  2026-03-01 01:21:00  2026-03-01 01:40:00  usable: 2 of 4 readings paired
                                                     2 trimmed as slowing or starting
                                                     counts as one with stop 1
      3  2026-03-01 03:00:00  2026-03-01 03:40:00  unusable: the turbines weren't all stopped at once
                                                     T2 kept running
    """)
}
