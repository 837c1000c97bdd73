// Surveys in which one odd stop or row could decide a permit, run through the real main. Times are
// minutes after midnight.
import server/scenarios { CommandResult, run_command, write_file }
import ./fixtures { minute }
import ./main
import ./permit_checks { untrimmed }
import ./turbines { State }
import ./worked { report }

// A start, an end, and the cells that were logged in between.
type Stretch = (Int, Int, Text)

// It's dry throughout. The wind has a row for each stretch, and the sound has one every `step`.
fn assess(
  events: [(Int, Text, State)],
  until: Int,
  wind: [Stretch],
  sound: [Stretch],
  options: Str,
  step: Int = 5,
) -> CommandResult {
  rows = events.map(((at, turbine, state)) => "{minute(at)},{turbine},{state.name}\n")
  var readings = List<Stretch>()
  for (start, end, level) in sound {
    for at in start..end by step { readings.push((at, at + step, level)) }
  }

  write_file("events", "time,turbine,state\n{rows.join("")}")
  write_file("wind", series_csv("speed,direction", wind))
  write_file("rain", series_csv("mm", [(0, until, "0")]))
  write_file("sound", series_csv("level", readings))
  run_command(
    "--events events --wind wind --rain rain --sound sound --events-until {minute(until)} {options}"
  )
}

fn series_csv(columns: Str, stretches: [Stretch]) -> Text {
  rows = stretches.map(((start, end, cells)) => "{minute(start)},{minute(end)},{cells}\n")
  "start,end,{columns}\n{rows.join("")}"
}

fn hourly_wind(speeds: [Int], direction: Str = "240") -> List<Stretch> {
  List.filled_by(speeds.size, hour => (60 * hour, 60 * hour + 60, "{speeds[hour]}.0,{direction}"))
}

// The turbine runs from the start, and goes straight from running to stopped and back.
fn stopping(stops: [(Int, Int)], turbine: Str = "T1") -> List<(Int, Text, State)> {
  var events: List<(Int, Text, State)> = [(0, turbine, :running)]
  for (stop, restart) in stops {
    events.push((stop, turbine, :stopped))
    events.push((restart, turbine, :running))
  }

  events
}

test "a failed start doesn't make one stop count as two" with scenarios {
  var events = stopping([(60, 100)])
  events.push((80, "T1", :starting))
  events.push((81, "T1", :stopped))
  sound: List<Stretch> = [(0, 60, "42"), (60, 100, "32"), (100, 180, "42")]
  scenarios.run(main.main, autostart: false, () => {
    expect assess(events, 180, hourly_wind([6, 6, 6]), sound, "--turbines T1 --limit 6=38")
      == report("""
        Turbines: T1, with states known until 2026-03-01 03:00:00 UTC
        Trimmed: 2 min after each change of state, and 1 min before
        Pairs: dry, at most 60 min apart, with wind within 0.5 m/s and 30 degrees

        Turbine contribution by wind speed (levels in dB)
        m/s  Stops  Pairs  Running  Background  Difference  Turbines
          6      1      4     42.0        32.0        10.0  inconclusive: fewer than 2 stops

        Against the limit (levels in dB)
        m/s  Limit  Verdict
          6   38.0  undecided
        Result: undecided at 6 m/s

        Stops (2 usable of 2)
        No.  From (UTC)           To                   Outcome
          1  2026-03-01 01:00:00  2026-03-01 01:20:00  usable: 2 of 4 readings paired
                                                         2 trimmed as slowing or starting
          2  2026-03-01 01:21:00  2026-03-01 01:40:00  usable: 2 of 4 readings paired
                                                         2 trimmed as slowing or starting
                                                         counts as one with stop 1
        """)
  })
}

test "stops count as one until all the turbines have run, however briefly" with scenarios {
  var events =
    stopping([(60, 119), (120, 140)]) + stopping([(60, 99), (100, 119), (120, 140)], "T2")
  for at in [62, 80] {
    events.push((at, "T1", :unknown))
    events.push((at + 1, "T1", :stopped))
  }

  sound: List<Stretch> = [(0, 60, "42"), (60, 120, "35"), (120, 200, "42")]
  scenarios.run(main.main, autostart: false, () => {
    expect assess(events, 240, hourly_wind([6, 6, 6, 6]), sound, "--turbines T1,T2 --min-stops 1")
      == report("""
        Turbines: T1, T2, with states known until 2026-03-01 04:00:00 UTC
        Trimmed: 2 min after each change of state, and 1 min before
        Pairs: dry, at most 60 min apart, with wind within 0.5 m/s and 30 degrees

        Turbine contribution by wind speed (levels in dB)
        m/s  Stops  Pairs  Running  Background  Difference  Turbines
          6      2      8     42.0        36.8         5.3  40.5

        Stops (4 usable of 5)
        No.  From (UTC)           To                   Outcome
          1  2026-03-01 01:00:00  2026-03-01 01:02:00  unusable: too short to leave anything after trimming
          2  2026-03-01 01:03:00  2026-03-01 01:20:00  usable: 2 of 4 readings paired
                                                         2 trimmed as slowing or starting
          3  2026-03-01 01:21:00  2026-03-01 01:39:00  usable: 2 of 4 readings paired
                                                         2 trimmed as slowing or starting
                                                         counts as one with stop 2
          4  2026-03-01 01:40:00  2026-03-01 01:59:00  usable: 2 of 4 readings paired
                                                         2 trimmed as slowing or starting
                                                         counts as one with stop 2
          5  2026-03-01 02:00:00  2026-03-01 02:20:00  usable: 2 of 4 readings paired
                                                         2 trimmed as slowing or starting
        """)
  })
}

const two_stops: List<(Int, Int)> = [(60, 100), (180, 220)]

test "a lull during one stop doesn't convict silent turbines" with scenarios {
  wind = hourly_wind([6, 6, 6, 6, 6])
  sound: List<Stretch> = [(0, 60, "42"), (60, 100, "32"), (100, 300, "42")]
  scenarios.run(main.main, autostart: false, () => {
    expect assess(stopping(two_stops), 300, wind, sound, "--turbines T1 --limit 6=38") == report("""
      Turbines: T1, with states known until 2026-03-01 05:00:00 UTC
      Trimmed: 2 min after each change of state, and 1 min before
      Pairs: dry, at most 60 min apart, with wind within 0.5 m/s and 30 degrees

      Turbine contribution by wind speed (levels in dB)
      m/s  Stops  Pairs  Running  Background  Difference  Turbines
        6      2     12     42.0        37.0         5.0  inconclusive: difference rests on one stop

      Against the limit (levels in dB)
      m/s  Limit  Verdict
        6   38.0  undecided
      Result: undecided at 6 m/s

      Stops (2 usable of 2)
      No.  From (UTC)           To                   Outcome
        1  2026-03-01 01:00:00  2026-03-01 01:40:00  usable: 6 of 8 readings paired
                                                       2 trimmed as slowing or starting
        2  2026-03-01 03:00:00  2026-03-01 03:40:00  usable: 6 of 8 readings paired
                                                       2 trimmed as slowing or starting
      """)
  })
}

test "a tractor during one stop doesn't clear loud turbines" with scenarios {
  wind = hourly_wind([6, 6, 6, 6, 6])
  sound: List<Stretch> = [
    (20, 60, "42"),
    (60, 70, "35"),
    (70, 80, "55"),
    (80, 100, "35"),
    (100, 180, "42"),
    (180, 220, "35"),
    (220, 260, "42"),
  ]

  scenarios.run(main.main, autostart: false, () => {
    expect assess(stopping(two_stops), 300, wind, sound, "--turbines T1 --limit 6=40", step: 1)
      == report("""
        Turbines: T1, with states known until 2026-03-01 05:00:00 UTC
        Trimmed: 2 min after each change of state, and 1 min before
        Pairs: dry, at most 60 min apart, with wind within 0.5 m/s and 30 degrees

        Turbine contribution by wind speed (levels in dB)
        m/s  Stops  Pairs  Running  Background  Difference  Turbines
          6      2     74     42.0        37.7         4.3  inconclusive: difference rests on one stop

        Against the limit (levels in dB)
        m/s  Limit  Verdict
          6   40.0  undecided
        Result: undecided at 6 m/s

        Stops (2 usable of 2)
        No.  From (UTC)           To                   Outcome
          1  2026-03-01 01:00:00  2026-03-01 01:40:00  usable: 37 of 40 readings paired
                                                         3 trimmed as slowing or starting
          2  2026-03-01 03:00:00  2026-03-01 03:40:00  usable: 37 of 40 readings paired
                                                         3 trimmed as slowing or starting
        """)
  })
}

test "the other stops need exactly the least difference, and scatter comes first" with scenarios {
  events = stopping([(15, 30), (45, 55), (75, 90), (105, 115), (135, 145), (165, 175)])
  sound: List<Stretch> = [
    (0, 15, "40"),
    (15, 30, "35"),
    (35, 45, "40"),
    (45, 55, "37"),
    (60, 75, "40"),
    (75, 90, "35"),
    (95, 105, "40"),
    (105, 115, "37.01"),
    (125, 135, "44"),
    (135, 145, "34"),
    (155, 165, "44"),
    (165, 175, "46"),
  ]

  scenarios.run(main.main, autostart: false, () => {
    options = "--turbines T1 {untrimmed} --limit 5=39,7=40"
    expect assess(events, 185, hourly_wind([5, 7, 9]), sound, options) == report("""
      Turbines: T1, with states known until 2026-03-01 03:05:00 UTC
      Trimmed: 0 min after each change of state, and 0 min before
      Pairs: dry, at most 60 min apart, with wind within 0.5 m/s and 30 degrees

      Turbine contribution by wind speed (levels in dB)
      m/s  Stops  Pairs  Running  Background  Difference  Turbines
        5      2      5     40.0        35.8         4.2  37.9
        7      2      5     40.0        35.8         4.2  inconclusive: difference rests on one stop
        9      2      4     44.0        40.0         4.0  inconclusive: difference lost in the scatter

      Against the limit (levels in dB)
      m/s  Limit  Verdict
        5   39.0  meets by 1.1
        7   40.0  meets, even with the background
      Result: met at all these speeds

      Stops (6 usable of 6)
      No.  From (UTC)           To                   Outcome
        1  2026-03-01 00:15:00  2026-03-01 00:30:00  usable: 3 of 3 readings paired
        2  2026-03-01 00:45:00  2026-03-01 00:55:00  usable: 2 of 2 readings paired
        3  2026-03-01 01:15:00  2026-03-01 01:30:00  usable: 3 of 3 readings paired
        4  2026-03-01 01:45:00  2026-03-01 01:55:00  usable: 2 of 2 readings paired
        5  2026-03-01 02:15:00  2026-03-01 02:25:00  usable: 2 of 2 readings paired
        6  2026-03-01 02:45:00  2026-03-01 02:55:00  usable: 2 of 2 readings paired
      """)
  })
}

test "a stop that's listed in pieces is left out whole" with scenarios {
  var events = stopping(two_stops)
  events.push((80, "T1", :unknown))
  events.push((81, "T1", :stopped))

  // With just one piece left out, the difference would still be 6 dB.
  sound: List<Stretch> = [(0, 60, "42"), (60, 100, "30"), (100, 195, "42"), (220, 300, "42")]
  scenarios.run(main.main, autostart: false, () => {
    result = assess(events, 300, hourly_wind([6, 6, 6, 6, 6]), sound, "--turbines T1")
    expect result.stdout.contains(
      "  6      2      6     42.0        34.0         8.0  inconclusive: difference rests on one stop"
    )
  })
}

test "a mean that's halfway between two tenths goes to the higher" with scenarios {
  events = stopping([(15, 30), (45, 60), (75, 90), (105, 120), (135, 145), (165, 175)])
  sound: List<Stretch> = [
    (0, 5, "38.4"),
    (5, 10, "38.5"),
    (10, 15, "38.4"),
    (15, 30, "37"),
    (30, 35, "38.5"),
    (35, 40, "38.4"),
    (40, 45, "38.5"),
    (45, 75, "37"),
    (75, 80, "38.4"),
    (80, 85, "38.5"),
    (85, 90, "38.4"),
    (90, 105, "37"),
    (105, 110, "38.5"),
    (110, 115, "38.4"),
    (115, 120, "38.5"),
    (125, 140, "40"),
    (140, 145, "40.1"),
    (155, 170, "40"),
    (170, 175, "40.1"),
  ]

  scenarios.run(main.main, autostart: false, () => {
    options = "--turbines T1 {untrimmed} --limit 6=38.4"
    expect assess(events, 185, hourly_wind([6, 8, 10]), sound, options) == report("""
      Turbines: T1, with states known until 2026-03-01 03:05:00 UTC
      Trimmed: 0 min after each change of state, and 0 min before
      Pairs: dry, at most 60 min apart, with wind within 0.5 m/s and 30 degrees

      Turbine contribution by wind speed (levels in dB)
      m/s  Stops  Pairs  Running  Background  Difference  Turbines
        6      2      6     38.5        37.0         1.5  inconclusive: difference under 3 dB
        8      2      6     37.0        38.5        -1.4  inconclusive: difference under 3 dB
       10      2      4     40.0        40.1         0.0  inconclusive: difference under 3 dB

      Against the limit (levels in dB)
      m/s  Limit  Verdict
        6   38.4  undecided
      Result: undecided at 6 m/s

      Stops (6 usable of 6)
      No.  From (UTC)           To                   Outcome
        1  2026-03-01 00:15:00  2026-03-01 00:30:00  usable: 3 of 3 readings paired
        2  2026-03-01 00:45:00  2026-03-01 01:00:00  usable: 3 of 3 readings paired
        3  2026-03-01 01:15:00  2026-03-01 01:30:00  usable: 3 of 3 readings paired
        4  2026-03-01 01:45:00  2026-03-01 02:00:00  usable: 3 of 3 readings paired
        5  2026-03-01 02:15:00  2026-03-01 02:25:00  usable: 2 of 2 readings paired
        6  2026-03-01 02:45:00  2026-03-01 02:55:00  usable: 2 of 2 readings paired
      """)
  })
}

test "an event at --events-until still shows a missing restart" with scenarios {
  var events = stopping([(60, 100)])
  events.push((180, "T1", :stopped))
  events.push((240, "T1", :slowing))
  sound: List<Stretch> = [
    (0, 60, "42"),
    (60, 100, "35"),
    (100, 180, "42"),
    (180, 200, "35"),
    (200, 240, "42"),
  ]

  scenarios.run(main.main, autostart: false, () => {
    expect assess(events, 240, hourly_wind([6, 6, 6, 6]), sound, "--turbines T1 --limit 6=40")
      == report("""
        Turbines: T1, with states known until 2026-03-01 04:00:00 UTC
        Trimmed: 2 min after each change of state, and 1 min before
        Pairs: dry, at most 60 min apart, with wind within 0.5 m/s and 30 degrees
        Caution: T1 is unknown between stopped at 2026-03-01 03:00:00 and slowing at 2026-03-01 04:00:00

        Turbine contribution by wind speed (levels in dB)
        m/s  Stops  Pairs  Running  Background  Difference  Turbines
          6      1      6     42.0        35.0         7.0  inconclusive: fewer than 2 stops

        Against the limit (levels in dB)
        m/s  Limit  Verdict
          6   40.0  undecided
        Result: undecided at 6 m/s

        Stops (1 usable of 1)
        No.  From (UTC)           To                   Outcome
          1  2026-03-01 01:00:00  2026-03-01 01:40:00  usable: 6 of 8 readings paired
                                                         2 trimmed as slowing or starting
        """)
  })
}

test "directions in rows with no speed don't void a log that has no others" with scenarios {
  var wind = hourly_wind([6, 6, 6, 6, 6], direction: "")
  wind.push((300, 305, "99.9,999"))
  wind.push((305, 310, ",240"))
  sound: List<Stretch> = [
    (0, 60, "42"),
    (60, 100, "35"),
    (100, 180, "42"),
    (180, 220, "35"),
    (220, 300, "42"),
  ]

  scenarios.run(main.main, autostart: false, () => {
    expect assess(stopping(two_stops), 300, wind, sound, "--turbines T1") == report("""
      Turbines: T1, with states known until 2026-03-01 05:00:00 UTC
      Trimmed: 2 min after each change of state, and 1 min before
      Pairs: dry, at most 60 min apart, with wind within 0.5 m/s (no directions were logged)
      Caution: no data in 1 row of the wind log

      Turbine contribution by wind speed (levels in dB)
      m/s  Stops  Pairs  Running  Background  Difference  Turbines
        6      2     12     42.0        35.0         7.0  41.0

      Stops (2 usable of 2)
      No.  From (UTC)           To                   Outcome
        1  2026-03-01 01:00:00  2026-03-01 01:40:00  usable: 6 of 8 readings paired
                                                       2 trimmed as slowing or starting
        2  2026-03-01 03:00:00  2026-03-01 03:40:00  usable: 6 of 8 readings paired
                                                       2 trimmed as slowing or starting
      """)
  })
}
