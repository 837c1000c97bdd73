// Which readings are paired, why the others aren't, and how --pairs lists them.
import server/scenarios { CommandResult }
import ./helpers {
  Logs, assess, five_minute_rows, gradual_stops, pair_header, quiet_in, steady_logs, untrimmed,
}

test "--pairs passes over closer running readings from outside the hours or the sector"
    with scenarios {
  stops = [(28, 41)]
  logs = Logs {
    events: gradual_stops(stops, from: -10),
    until: 75,
    wind: five_minute_rows(0, 70, at => if at == 45 { "6.0,290" } else { "6.0,280" }),
    sound: five_minute_rows(0, 70, at => quiet_in(stops, at)),
  }

  permit = "--hours 00:22-02:00 --zone UTC --sector 195-285 --limit 6=35"
  expect assess(logs, "{untrimmed} {permit} --pairs") == CommandResult {
    stdout: pair_header
      + "1,6,8,2026-03-01T00:30:00Z,2026-03-01T00:35:00Z,33.00,6.00,280,"
      + "12,2026-03-01T00:50:00Z,2026-03-01T00:55:00Z,40.00,6.00,280\n"
      + "1,6,9,2026-03-01T00:35:00Z,2026-03-01T00:40:00Z,33.00,6.00,280,"
      + "13,2026-03-01T00:55:00Z,2026-03-01T01:00:00Z,40.00,6.00,280\n",
  }
}

test "--pairs writes the cautions to standard error" with scenarios {
  var logs = steady_logs(60, [(28, 36)])
  logs.events.push((0, "T2", :running))
  expect assess(logs, "--pairs") == CommandResult {
    stdout: pair_header
      + "1,6,8,2026-03-01T00:30:00Z,2026-03-01T00:35:00Z,33.00,6.00,240,"
      + "6,2026-03-01T00:20:00Z,2026-03-01T00:25:00Z,40.00,6.00,240\n",
    stderr: "Caution: in the event log, but taken to be out of earshot: T2\n",
  }
}
