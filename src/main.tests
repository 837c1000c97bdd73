// These tests run the real main on a simulated machine that holds the logs in example/.
import csv
import server/scenarios { CommandResult, run_command, write_file }

const example_events: Str = embed "../example/events.csv"
const example_wind: Str = embed "../example/wind.csv"
const example_rain: Str = embed "../example/rain.csv"
const example_sound: Str = embed "../example/sound.csv"
const example_report: Str = embed "../example/report.txt"

const files = "--events events --wind wind --rain rain --sound sound"

fn with_example(scene: fn()) {
  scenarios.run(
    main,
    autostart: false,
    files: [
      ("events", example_events),
      ("wind", example_wind),
      ("rain", example_rain),
      ("sound", example_sound),
    ],
    scene,
  )
}

fn run(options: Str = "") -> CommandResult { run_command("{files} --turbines T1,T2,T3 {options}") }

test "the example's report" with scenarios {
  with_example(() => {
    expect run() == CommandResult { stdout: example_report }
    expect run_command("{files} --turbines T1 --turbines T2,T3,T1").stdout == example_report
  })
}

test "README.md's permit check" with scenarios {
  with_example(() => {
    result = run("--hours 23:00-07:00 --zone Europe/London --sector 195-285 --limit 5-7=39,10=45")
    expect result.exit_code == 0
    expect result.stdout.contains("""
      Hours: 23:00 to 07:00 in Europe/London
      Sector: wind from 195 to 285 degrees

      Turbine contribution by wind speed (levels in dB)
      m/s  Stops  Pairs  Running  Background  Difference  Turbines
        5      1      4     37.6        30.6         7.0  inconclusive: fewer than 2 stops
        7      2     10     41.0        35.0         6.1  39.8
       10      2      8     44.4        42.0         2.4  inconclusive: difference under 3 dB

      Against the limit (levels in dB)
      m/s  Limit  Verdict
        5   39.0  undecided
        6   39.0  undecided: no pairs
        7   39.0  exceeds by 0.8
       10   45.0  meets, even with the background
      Result: exceeded at 7 m/s
      """)
  })
}

test "--pairs traces each pair to its lines in the sound log" with scenarios {
  with_example(() => {
    rows = csv.rows(run("--pairs").stdout, ',')
    expect rows.size == 1 + 28
    expect rows[0].first_items(4) == ["stop", "speed_bin", "background_line", "background_start"]
    expect rows[1].join(",")
      == "1,5,10,2026-03-01T20:40:00Z,2026-03-01T20:45:00Z,30.40,5.20,239,"
        + "8,2026-03-01T20:30:00Z,2026-03-01T20:35:00Z,37.60,5.10,242"

    for row in rows[1..] {
      for cells in [row[2..6], row[8..12]] {
        line = cells[0].to_int() else panic("a line is a number")
        logged = example_sound.lines()[line - 1]

        // The log has one decimal place, and this has two.
        expect "{logged}0" == cells[1..].join(",")
      }
    }
  })
}

test "each option changes the assessment" with scenarios {
  with_example(() => {
    expect run("--trim-after 33m").stdout.contains("too short to leave anything")
    expect run("--trim-before 7m").stdout.contains("usable: 4 of 8 readings paired")
    expect run("--max-gap 1m").stdout.contains("too far from any time when all turbines ran")
    expect not run("--speed-tolerance 3").stdout.contains("in a similar wind")
    expect run("--direction-tolerance 0").stdout.contains("6 with no running reading nearby in a")
    expect run("--min-difference 6.5").stdout.contains("6.1  inconclusive: difference under 6.5 dB")
    expect run("--min-pairs 11").stdout.contains("6.7  inconclusive: fewer than 11 pairs")
    expect run("--min-stops 3").stdout.contains("6.7  inconclusive: fewer than 3 stops")
    expect run("--events-until 2026-03-01T21:00:00Z").stdout
      .contains("the end of the log  usable: 3 of 5 readings paired")
  })
}

test "the report says what it left out or couldn't check" with scenarios {
  with_example(() => {
    write_file("events", example_events + "2026-03-01T20:37:00Z,T1,running\n")
    write_file("wind", example_wind.replace("direction", "bearing"))
    printed = run_command("{files} --turbines T1,T2 --trim-after 90s").stdout
    expect printed.lines().first_items(5) == [
      "Turbines: T1, T2, with states known until 2026-03-02 07:30:00 UTC",
      "Trimmed: 90 s after each change of state, and 1 min before",
      "Pairs: dry, at most 60 min apart, with wind within 0.5 m/s (no directions were logged)",
      "Caution: in the event log, but taken to be out of earshot: T3",
      "Caution: T1 has conflicting events at 2026-03-01 20:37:00, and is unknown until its next",
    ]
    expect printed.contains("T1 not known to have stopped")
  })
}

test "--pairs gives just the report's cautions, however long or odd a name is" with scenarios {
  with_example(() => {
    expect run("--pairs").stderr == ""
    name = each<Text>("T\u{1b}[31m", "T\u{2028}\u{200b}\u{202e}4", "T".repeat(5_000))
    write_file("events", example_events + "2026-03-01T20:00:00Z,{name},running\n")
    expect run("--pairs").stderr == "{run().stdout.lines()[3]}\n"
  })
}

test "a survey with no stops says so" with scenarios {
  with_example(() => {
    write_file("events", "time,turbine,state\n2026-03-01T20:00:00Z,T1,running\n")
    result = run_command("{files} --turbines T1")
    expect result.exit_code == 0
    expect result.stdout.contains("Nothing can be estimated")
    expect result.stdout.contains("None of these turbines is known to have stopped")
  })
}

test "the widest times and limits are handled" with scenarios {
  with_example(() => {
    always = "0000-01-01T00:00:00Z,9999-12-31T23:59:59Z"
    write_file("wind", "start,end,speed\n{always},98.99\n")
    write_file("rain", "start,end,mm\n{always},0\n")
    write_file("events", example_events + "9999-12-31T23:59:59.999999Z,T1,stopped\n")
    expect run("--max-gap 300000000h --speed-tolerance 150").stdout
      .contains("Stops (7 usable of 9)")
    expect run("--trim-after 300000000h --trim-before 300000000h").stdout
      .contains("Stops (0 usable of 9)")
  })
}

test "a mistake in a log exits with 1, and says where" with scenarios {
  with_example(() => {
    expect run("--turbines T4") == CommandResult {
      exit_code: 1,
      stderr: "quiet: events: there are no events for turbine T4\n",
    }

    write_file("sound", example_sound + "2026-03-01T20:01:00Z,2026-03-01T20:02:00Z,40\n")
    expect run()
      == CommandResult { exit_code: 1, stderr: "quiet: sound:140: its time overlaps line 2's\n" }
  })
}

test "a missing file or a bad option exits with 2" with scenarios {
  with_example(() => {
    expect run_command("--turbines T1 --events x --wind wind --rain rain --sound sound")
      == CommandResult { exit_code: 2, stderr: "quiet: x: no such file or folder\n" }
    expect run_command(files).exit_code == 2
    for options in [
      "--turbines T1,", "--sound sound", "--max-gap=-1m", "--min-difference 0", "--min-pairs 1",
      "--min-stops 0",
    ] {
      expect run(options).exit_code == 2
    }
  })
}
