// Keeping only the readings whose wind was from a permit's sector, with --sector.
import server/scenarios { CommandResult }
import ./helpers {
  Logs, assess, expect_refused, five_minute_rows, gradual_stops, one_stop_logs, quiet_in, report,
}

table veering(at: Int) -> Text {
  30     => "6.0,329"
  35     => "6.0,330"
  40     => "6.0,345"
  45     => "6.0,350"
  85     => "6.0,30"
  90     => "6.0,31"
  95     => "6.0,15"
  100    => "6.0,20"
  0..=60 => "6.0,340"
  else   => "6.0,10"
}

test "a sector through north keeps its two bearings, and nothing beyond" with scenarios {
  stops = [(28, 51), (83, 106)]
  logs = Logs {
    events: gradual_stops(stops, from: -10),
    until: 130,
    wind: five_minute_rows(0, 125, veering),
    sound: five_minute_rows(0, 125, at => quiet_in(stops, at)),
  }

  expect assess(logs, "--sector 330-30") == report("""
    Turbines: T1, with states known until 2026-03-01 02:10:00 UTC
    Trimmed: 2 min after each change of state, and 1 min before
    Pairs: dry, at most 60 min apart, with wind within 0.5 m/s and 30 degrees
    Sector: wind from 330 to 30 degrees

    Turbine contribution by wind speed (levels in dB)
    m/s  Stops  Pairs  Running  Background  Difference  Turbines
      6      2      6     40.0        33.0         7.0  39.0

    Stops (2 usable of 2)
    No.  From (UTC)           To                   Outcome
      1  2026-03-01 00:28:00  2026-03-01 00:51:00  usable: 3 of 6 readings paired
                                                     2 trimmed as slowing or starting
                                                     1 with wind from outside the sector
      2  2026-03-01 01:23:00  2026-03-01 01:46:00  usable: 3 of 6 readings paired
                                                     2 trimmed as slowing or starting
                                                     1 with wind from outside the sector
    """)
}

test "a sector needs directions in the wind log" with scenarios {
  // A direction beside "no data" is no use either.
  wind = each("6.0,", "99.9,240")
  logs = Logs { ..one_stop_logs(), wind: five_minute_rows(0, 40, _ => wind) }
  expect assess(logs, "--sector 195-285 {each("", "--pairs")}") == CommandResult {
    exit_code: 1,
    stderr: "quiet: wind: no directions were logged, and --sector needs them\n",
  }
}

test "a bad sector exits with 2, and is named" with scenarios {
  for sector in ["''", "0-360", "30-361", "-10-30", "10-20 --sector 30-40"] {
    expect_refused("--sector {sector}", "--sector")
  }
}
