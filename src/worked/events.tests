// What the event log shows about the turbines, when events are missing or in conflict.
import server/scenarios
import ./helpers { Logs, assess, report, rows_every, steady_wind, sudden_stops }

test "an event at --events-until still shows a missing restart" with scenarios {
  var events = sudden_stops([(60, 100)])
  events.push((180, "T1", :stopped))
  events.push((240, "T1", :slowing))
  logs = Logs {
    events,
    until: 240,
    wind: rows_every(60, [(0, 240, steady_wind)]),
    sound: rows_every(5, [
      (0, 60, "42"),
      (60, 100, "35"),
      (100, 180, "42"),
      (180, 200, "35"),
      (200, 240, "42"),
    ]),
  }

  expect assess(logs, "--limit 6=40") == report("""
    Turbines: T1, with states known until 2026-03-01 04:00:00 UTC
    Trimmed: 2 min after each change of state, and 1 min before
    Pairs: dry, at most 60 min apart, with wind within 0.5 m/s and 30 degrees
    Caution: T1 is unknown between stopped at 2026-03-01 03:00:00 and slowing at 2026-03-01 04:00:00

    Turbine contribution by wind speed (levels in dB)
    m/s  Stops  Pairs  Running  Background  Difference  Turbines
      6      1      6     42.0        35.0         7.0  inconclusive: fewer than 2 stops

    Against the limit (levels in dB)
    m/s  Limit  Verdict
      6   40.0  undecided
    Result: undecided at 6 m/s

    Stops (1 usable of 1)
    No.  From (UTC)           To                   Outcome
      1  2026-03-01 01:00:00  2026-03-01 01:40:00  usable: 6 of 8 readings paired
                                                     2 trimmed as slowing or starting
    """)
}
