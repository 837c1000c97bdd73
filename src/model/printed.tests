// Writes each random survey as CSV, runs the real main on it, and compares what it prints with the
// model. This covers the way in and the way out, which no claim does.
import random
import server/scenarios { CommandResult, run_command }
import ../estimates { Criteria }
import ../losses { Loss }
import ../main
import ../stops { Outcome }
import ./model { Fit, Group, World }
import ./random_surveys { each_logged_world, each_world, names }

// Minute 0 is 22:30 UTC, so a survey runs past midnight.
fn clock(minute: Int) -> Text {
  of_day = 22 * 60 + 30 + minute
  "2026-03-0{1 + of_day / 1440} {(of_day / 60 % 24).zero_pad(2)}:{(of_day % 60).zero_pad(2)}:00"
}

fn stamp(minute: Int) -> Text { clock(minute).replace(" ", "T") + "Z" }

// Berlin is an hour ahead, so its midnight falls in a survey too.
fn in_berlin(minute: Int) -> Text { clock(minute + 60)[11..16] }

// The rows are shuffled, though the same way each time.
fn csv_text(header: Str, take rows: List<Text>) -> Text {
  var rng = random.new(1)
  rng.shuffle(edit rows)
  "{header}\n{rows.join("\n")}\n"
}

fn series_rows<T>(rows: [(Int, Int, T)], cells: fn(T) -> Text) -> List<Text> {
  rows.map(row => "{stamp(row.0)},{stamp(row.1)},{cells(row.2)}")
}

// A turbine with no events is refused, so each also has one from before the survey.
fn events_csv(world: World) -> Text {
  logged = world.events.map(((at, turbine, state)) => "{stamp(at)},{turbine},{state.name}")
  csv_text("time,turbine,state", logged + names.map(name => "{stamp(-1)},{name},unknown"))
}

fn has_directions(world: World) -> Bool { world.wind.any(row => row.2.direction is not none) }

// Half of the logs with no directions have a column for them, which is blank but for the marks.
fn wind_csv(world: World) -> Text {
  has_column = has_directions(world) or world.wind.size % 2 == 0
  (column, blank) = if has_column { (",direction", ",") } else { ("", "") }
  direction = if has_column { ",0" } else { "" }
  marks = series_rows(world.wind_marks, speed => "{speed}{direction}")
  measured = series_rows(world.wind, mean => {
    if mean.direction is some(degrees) { "{mean.speed},{degrees}" } else { "{mean.speed}{blank}" }
  })

  csv_text("start,end,speed{column}", measured + marks)
}

fn rain_csv(world: World) -> Text {
  csv_text("start,end,mm", series_rows(world.rain, rain => if rain == :wet { "0.1" } else { "0" }))
}

fn sound_csv(world: World) -> Text {
  marks = series_rows(world.sound_marks, level => level.text())
  csv_text("start,end,level", series_rows(world.sound, level => level.text()) + marks)
}

fn printed(world: World, extra_option: Str = "") -> CommandResult {
  arguments: List<Text> = [
    "--events events --wind wind --rain rain --sound sound --turbines {world.turbines.join(",")}",
    "--events-until {stamp(world.log_end)} --max-gap {world.max_gap}m",
    "--trim-after {world.trim_after}m --trim-before {world.trim_before}m",
    "--speed-tolerance {world.tolerance.speed} --direction-tolerance {world.tolerance.angle}",
    "--min-difference {world.criteria.min_difference} --min-pairs {world.criteria.min_pairs}",
    "--min-stops {world.criteria.min_shutdowns}",
    world.hours.map(window => "--hours {in_berlin(window.from)}-{in_berlin(window.to)}") else "",
    if world.hours is none { "" } else { "--zone Europe/Berlin" },
    world.sector.map(sector => "--sector {sector.from}-{sector.to}") else "",
    world.wind_height.map(tenths => "--wind-height {figure_text(tenths)}") else "",
    extra_option,
  ]

  scenarios.write_file("events", events_csv(world))
  scenarios.write_file("wind", wind_csv(world))
  scenarios.write_file("rain", rain_csv(world))
  scenarios.write_file("sound", sound_csv(world))
  result = run_command(arguments.join(" "))
  expect result.exit_code == 0
  result
}

// Returns the lines of one part of the report. The example's report tests how columns line up.
fn section(report: Str, at: Int) -> List<Text> {
  sections = report.split_text("\n\n").list()
  expect sections.size == 3
  sections[at].lines().map(line => line.words().list().join(" "))
}

fn expected_basis(world: World) -> List<Text> {
  speed = F64(world.tolerance.speed)
  angle = if has_directions(world) {
    "and {world.tolerance.angle} degrees"
  } else {
    "(no directions were logged)"
  }

  var lines: List<Text> = [
    "Turbines: {world.turbines.join(", ")}, with states known until {clock(world.log_end)} UTC",
    "Trimmed: {world.trim_after} min after each change of state, and {world.trim_before} min before",
    "Pairs: dry, at most {world.max_gap} min apart, with wind within {speed} m/s {angle}",
  ]

  if world.wind_height is some(tenths) {
    lines.push("Wind: logged at {F64(tenths) / 10.0} m, and converted to 10 m")
  }

  if world.hours is some(window) {
    lines.push("Hours: {in_berlin(window.from)} to {in_berlin(window.to)} in Europe/Berlin")
  }

  if world.sector is some(sector) {
    lines.push("Sector: wind from {sector.from} to {sector.to} degrees")
  }

  lines + expected_cautions(world)
}

fn expected_cautions(world: World) -> List<Text> {
  ignored = names[world.turbines.size..]
  var lines: List<Text> = [
    "Caution: in the event log, but taken to be out of earshot: {ignored.join(", ")}",
  ]

  for turbine in world.turbines {
    for at in 0..world.log_end {
      events = world.events.filter(event => event.0 == at and event.1 == turbine)
      if Set.of(events.map(event => event.2)).size > 1 {
        lines.push(
          "Caution: {turbine} has conflicting events at {clock(at)}, and is unknown until its next"
        )
      }
    }
  }

  for turbine in world.turbines {
    for at in 0..world.log_end {
      event = world.events.first_where(event => event.0 == at and event.1 == turbine) else continue
      (next, state) = world.lapse_end(turbine, at) else continue
      lines.push(
        "Caution: {turbine} is unknown between {event.2.name} at {clock(at)} and {state.name} at {clock(next)}"
      )
    }
  }

  for (count, log) in [(world.wind_marks.size, "wind"), (world.sound_marks.size, "sound")] {
    if count == 1 { lines.push("Caution: no data in 1 row of the {log} log") }
    if count > 1 {
      lines.push("Caution: no data in {count} rows of the {log} log")
    }
  }

  lines
}

fn stop_number(all_stops: [(Int, Int, Outcome)], background: Fit) -> Int {
  all_stops.count(stop => stop.0 <= background.start)
}

// A level is printed to the nearest tenth, and a half goes up. The model's floats may put an exact
// half a little low.
fn rounded(level: F64) -> Text { ((10.0 * level + 0.5 + 1e-9).floor() / 10.0).to_fixed(1) }

fn expect_row(row: Str, group: Group, criteria: Criteria) {
  words = row.words().list()
  expect words[..3].join(" ") == "{group.speed} {group.by_shutdown.size} {group.pairs.size}"
  expect words[3] == rounded(group.running)
  expect words[4] == rounded(group.background)
  expect words[5] == rounded(group.running - group.background)

  last = words[6..].join(" ")
  match group.estimate(criteria) {
    :separated(level) => expect last == rounded(level)
    :inconclusive(:too_few_pairs) =>
      expect last == "inconclusive: fewer than {criteria.min_pairs} pairs"
    :inconclusive(:too_few_shutdowns) =>
      expect last == "inconclusive: fewer than {criteria.min_shutdowns} stops"
    :inconclusive(:small_difference) =>
      expect last == "inconclusive: difference under {F64(criteria.min_difference)} dB"
    :inconclusive(:scattered) => expect last == "inconclusive: difference lost in the scatter"
    :inconclusive(:rests_on_one_shutdown) =>
      expect last == "inconclusive: difference rests on one stop"
  }
}

table loss_words(loss: Loss) -> Str {
  :rejected(:trimmed)          => "trimmed as slowing or starting"
  :rejected(:outside_hours)    => "outside the hours"
  :rejected(:rain)             => "in rain"
  :rejected(:rain_unknown)     => "with no rain record"
  :rejected(:wind_unknown)     => "with no record of a steady wind"
  :rejected(:outside_sector)   => "with wind from outside the sector"
  :unpaired(:nothing_running)  => "too far from any time when all turbines ran"
  :unpaired(:running_unusable) => "with no usable running reading nearby"
  :unpaired(:wind_differs)     => "with no running reading nearby in a similar wind"
  :unpaired(:running_taken)    => "with every comparable running reading already used"
}

fn expected_outcome(outcome: Outcome) -> List<Text> {
  match outcome {
    :too_short => ["unusable: too short to leave anything after trimming"]
    :no_sound => ["unusable: no sound readings"]
    :partial(holdouts) => {
      var lines: List<Text> = ["unusable: the turbines weren't all stopped at once"]
      if holdouts.running.size > 0 { lines.push("{holdouts.running.join(", ")} kept running") }
      if holdouts.unconfirmed.size > 0 {
        lines.push("{holdouts.unconfirmed.join(", ")} not known to have stopped")
      }

      lines
    }
    :measured(tally) => {
      losses = tally.lost.map((loss, count) => (loss, count)).sorted_by(((_, count)) => -count)
      total = tally.paired + losses.sum(((_, count)) => count)
      word = if tally.paired == 0 { "unusable" } else { "usable" }
      var lines: List<Text> = [
        "{word}: {tally.paired} of {total} reading{if total == 1 { "" } else { "s" }} paired",
      ]
      for (loss, count) in losses { lines.push("{count} {loss_words(loss)}") }
      lines
    }
  }
}

fn expected_stops(world: World) -> List<Text> {
  all_stops = world.stops()
  if all_stops.is_empty() {
    return ["Stops", "None of these turbines is known to have stopped."]
  }

  usable = Set.of(world.pairs().map(pair => stop_number(all_stops, pair.0))).keys()
  var lines: List<Text> = [
    "Stops ({usable.size} usable of {all_stops.size})",
    "No. From (UTC) To Outcome",
  ]
  for at, (start, end, outcome) in all_stops {
    until = if end == world.log_end { "the end of the log" } else { clock(end) }
    reasons = expected_outcome(outcome)
    lines.push("{at + 1} {clock(start)} {until} {reasons[0]}")
    lines.extend(reasons[1..])
    if not usable.has(at + 1) { continue }
    same = usable.filter(other => other <= at and not world.has_run(all_stops[other - 1].1, start))
    if same.min() is some(first) { lines.push("counts as one with stop {first}") }
  }

  lines
}

test "the printed report is the model's" (seed: u32) with scenarios {
  world = each_logged_world(seed)
  scenarios.run(main.main, autostart: false, () => {
    result = printed(world)
    expect result.stderr == ""
    report = result.stdout
    expect section(report, 0) == expected_basis(world)
    expect section(report, 2) == expected_stops(world)

    rows = section(report, 1)[1..]
    groups = world.groups()
    if groups.is_empty() {
      expect rows == ["Nothing can be estimated, since no readings were paired."]
    } else {
      expect rows[0] == "m/s Stops Pairs Running Background Difference Turbines"
      expect rows.size == 1 + groups.size
      for at, group in groups { expect_row(rows[1 + at], group, world.criteria) }
    }
  })
}

fn expected_cells(fit: Fit, sound: Str) -> Text {
  row = "{stamp(fit.start)},{stamp(fit.end)},{fit.level}"
  line = 1 + (sound.lines().find(row) else panic("a paired reading is in the log"))
  "{line},{row},{fit.wind.speed},{fit.wind.direction.map(degrees => "{degrees}") else ""}"
}

test "the printed pairs, and the cautions beside them, are the model's" (seed: u32) with scenarios {
  world = each_logged_world(seed)
  (all_stops, groups, sound) = (world.stops(), world.groups(), sound_csv(world))
  expected = world.pairs().map(((background, running)) => {
    group = groups.first_where(group => group.pairs.has((background, running)))
      else panic("a pair is in a group")
    "{stop_number(all_stops, background)},{group.speed},{expected_cells(background, sound)},{expected_cells(running, sound)}"
  })

  scenarios.run(main.main, autostart: false, () => {
    result = printed(world, "--pairs")
    expect result.stdout.lines()[1..].map(line => Text(line)) == expected
    expect result.stderr == expected_cautions(world).map(caution => "{caution}\n").join("")
  })
}

test "a height of 10 adds its line to the report, and changes nothing else" (seed: u32)
    with scenarios {
  world = each_world(seed)
  scenarios.run(main.main, autostart: false, () => {
    var lines = printed(world, "--wind-height 10").stdout.lines().map(line => Text(line))
    expect lines.remove(3) == "Wind: logged at 10 m, and converted to 10 m"
    expect "{lines.join("\n")}\n" == printed(world).stdout
    expect printed(world, "--wind-height 10 --pairs") == printed(world, "--pairs")
  })
}

// In tenths of a dB.
fn figure(word: Str) -> Int { word.replace(".", "").to_int() else panic("that's a figure") }

fn figure_text(tenths: Int) -> Text { "{tenths / 10}.{tenths % 10}" }

// What a reader would make of a row of the table of levels, given as its words.
fn expected_verdict(row: [Str], limit: Int, criteria: Criteria) -> Text {
  if row[6] != "inconclusive:" {
    over = figure(row[6]) - limit
    return "{if over > 0 { "exceeds" } else { "meets" }} by {figure_text(over.abs())}"
  }

  has_enough = row[1].to_int() is some(stops)
    and stops >= criteria.min_shutdowns
    and row[2].to_int() is some(pairs)
    and pairs >= criteria.min_pairs
  if has_enough and figure(row[3]) <= limit {
    "meets, even with the background"
  } else {
    "undecided"
  }
}

fn expected_result(verdicts: [(Int, Text)]) -> Text {
  for (word, result) in [("exceeds", "exceeded"), ("undecided", "undecided")] {
    speeds = verdicts.filter(row => row.1.starts_with(word)).map(row => "{row.0}")
    if not speeds.is_empty() { return "Result: {result} at {speeds.join(", ")} m/s" }
  }

  "Result: met at all these speeds"
}

// Each limit is within a tenth of the figure that decides it. A few speeds have no pairs.
test "--limit adds just the verdicts that a reader would work out from the table" (seed: u32)
    with scenarios {
  world = each_logged_world(seed)
  scenarios.run(main.main, autostart: false, () => {
    plain = printed(world).stdout
    lines = section(plain, 1)
    var rng = random.new(seed), entries = List<Text>(), verdicts = List<(Int, Text)>()
    var expected: List<Text> = ["Against the limit (levels in dB)", "m/s Limit Verdict"]
    for speed in 0..=99 {
      row = (lines.first_where(line => line.starts_with("{speed} ")) else "").words().list()
      is_last_chance = speed == 99 and entries.is_empty()
      if not is_last_chance and not rng.chance(if row.is_empty() { 0.003 } else { 0.8 }) {
        continue
      }

      near = if row.is_empty() {
        400
      } else {
        figure(row[if row[6] == "inconclusive:" { 3 } else { 6 }])
      }

      limit = max(near + rng.between(-1, 1), 1)
      verdict = if row.is_empty() {
        "undecided: no pairs"
      } else {
        expected_verdict(row, limit, world.criteria)
      }

      entries.push("{speed}={figure_text(limit)}")
      verdicts.push((speed, verdict))
      expected.push("{speed} {figure_text(limit)} {verdict}")
    }

    expected.push(expected_result(verdicts))
    rng.shuffle(edit entries)
    judged = printed(world, "--limit {entries.join(",")}").stdout
    var sections = judged.split_text("\n\n").list()
    expect sections.remove(2).lines().map(line => line.words().list().join(" ")) == expected
    expect sections.join("\n\n") == plain
  })
}
