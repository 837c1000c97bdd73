// Words an assessment for a person to read.
import printf
import time
import unicode
import ./binning { Bin }
import ./estimates { Criteria, Doubt }
import ./figures
import ./heights { Height }
import ./hours
import ./losses { Loss, Tally }
import ./pairing { Rules }
import ./partial_stops { Holdouts }
import ./permits { Conclusion, Judgment, Verdict }
import ./shutdowns
import ./stops { Outcome, Stop }
import ./surveys { Survey }

// States the rules for pairing, and anything in the logs that the assessor might not expect.
pub fn basis(survey: Survey, rules: Rules, wind_height: Height?) -> Text {
  (after, before) = (length(rules.trim.after_change), length(rules.trim.before_change))
  var lines: List<Text> = [
    "Turbines: {survey.turbines.join(", ")}, with states known until {clock(survey.events.end)} UTC",
    "Trimmed: {after} after each change of state, and {before} before",
    "Pairs: dry, at most {length(rules.max_gap)} apart, with wind within {tolerance(survey, rules)}",
  ]

  if wind_height is some(height) {
    lines.push("Wind: logged at {height} m, and converted to 10 m")
  }

  if rules.conditions.hours is some(chosen) {
    (from, to) = (hours.clock_text(chosen.window.from), hours.clock_text(chosen.window.to))
    lines.push("Hours: {from} to {to} in {chosen.zone_name}")
  }

  if rules.conditions.sector is some(sector) {
    lines.push("Sector: wind from {sector.from} to {sector.to} degrees")
  }

  join_lines(lines) + cautions(survey)
}

fn join_lines(lines: [Text]) -> Text {
  lines.map(line => "{printf.replace_control_chars(line)}\n").join("")
}

fn tolerance(survey: Survey, rules: Rules) -> Text {
  speed = "{rules.wind.speed.text().without_trailing_zeros()} m/s"
  if survey.has_directions() {
    "{speed} and {rules.wind.angle} degrees"
  } else {
    "{speed} (no directions were logged)"
  }
}

pub fn cautions(survey: Survey) -> Text {
  var lines = List<Text>()
  logged = Set.of(survey.events.events.map(event => event.turbine))
  ignored = logged.difference(Set.of(survey.turbines)).keys().sorted()
  if not ignored.is_empty() {
    lines.push("Caution: in the event log, but taken to be out of earshot: {ignored.join(", ")}")
  }

  for turbine in survey.turbines {
    for moment in survey.events.conflicts(turbine) {
      lines.push(
        "Caution: {turbine} has conflicting events at {clock(moment)}, and is unknown until its next"
      )
    }
  }

  for turbine in survey.turbines {
    for lapse in survey.events.lapses(turbine) {
      from = "{lapse.from.name} at {clock(lapse.span.start)}"
      to = "{lapse.to.name} at {clock(lapse.span.end)}"
      lines.push("Caution: {turbine} is unknown between {from} and {to}")
    }
  }

  for (log, count) in [("wind", survey.wind.no_data_rows), ("sound", survey.sound.no_data_rows)] {
    if count > 0 {
      lines.push("Caution: no data in {count.with_noun("row")} of the {log} log")
    }
  }

  join_lines(lines)
}

pub fn contribution(bins: [Bin], criteria: Criteria) -> Text {
  title = "Turbine contribution by wind speed (levels in dB)\n"
  if bins.is_empty() {
    return "{title}Nothing can be estimated, since no readings were paired.\n"
  }

  var rows: List<List<Text>> = [
    ["m/s", "Stops", "Pairs", "Running", "Background", "Difference", "Turbines"],
  ]

  for bin in bins {
    rows.push([
      "{bin.speed}",
      "{bin.shutdown_count()}",
      bin.pairs.size.with_commas(),
      figures.running(bin).text(),
      figures.background(bin).text(),
      figures.difference(bin).text(),
      describe_estimate(bin, criteria),
    ])
  }

  title + unicode.format_table(rows, [:right, :right, :right, :right, :right, :right])
}

fn describe_estimate(bin: Bin, criteria: Criteria) -> Text {
  match estimates.estimate(bin, criteria) {
    :separated(decibels) => figures.turbine_level(decibels).text()
    :inconclusive(doubt) => "inconclusive: {describe_doubt(doubt, criteria)}"
  }
}

fn describe_doubt(doubt: Doubt, criteria: Criteria) -> Text {
  match doubt {
    :too_few_pairs => "fewer than {criteria.min_pairs} pairs"
    :too_few_shutdowns => "fewer than {criteria.min_shutdowns} stops"
    :small_difference =>
      "difference under {criteria.min_difference.text().without_trailing_zeros()} dB"
    :scattered => "difference lost in the scatter"
    :rests_on_one_shutdown => "difference rests on one stop"
  }
}

pub fn against_limit(judgment: Judgment) -> Text {
  var rows: List<List<Text>> = [["m/s", "Limit", "Verdict"]]
  for finding in judgment.findings {
    rows.push([
      "{finding.term.speed}",
      finding.term.limit.text(),
      describe_verdict(finding.verdict),
    ])
  }

  "Against the limit (levels in dB)\n"
    + unicode.format_table(rows, [:right, :right])
    + "Result: {describe_conclusion(judgment.conclusion)}\n"
}

fn describe_verdict(verdict: Verdict) -> Text {
  match verdict {
    :exceeds(margin) => "exceeds by {margin}"
    :meets(margin) => "meets by {margin}"
    :meets_with_background => "meets, even with the background"
    :undecided => "undecided"
    :no_pairs => "undecided: no pairs"
  }
}

fn describe_conclusion(conclusion: Conclusion) -> Text {
  match conclusion {
    :exceeded(speeds) => "exceeded at {list_speeds(speeds)}"
    :undecided(speeds) => "undecided at {list_speeds(speeds)}"
    :met => "met at all these speeds"
  }
}

fn list_speeds(speeds: [Int]) -> Text { "{speeds.map(speed => "{speed}").join(", ")} m/s" }

// `log_end` is the end of the event log.
pub fn stop_list(all_stops: [Stop], log_end: Moment) -> Text {
  if all_stops.is_empty() {
    return "Stops\nNone of these turbines is known to have stopped.\n"
  }

  var rows: List<List<Text>> = [["No.", "From (UTC)", "To", "Outcome"]]
  counted_with = shutdowns.counted_with(all_stops)
  for at, stop in all_stops {
    var lines = describe_outcome(stop.outcome)
    if counted_with[at] is some(first) { lines.push("counts as one with stop {first}") }

    end = if stop.span.end == log_end { "the end of the log" } else { clock(stop.span.end) }
    for line_number, line in lines {
      rows.push(
        if line_number == 0 {
          ["{at + 1}", clock(stop.span.start), end, line]
        } else {
          ["", "", "", "  {line}"]
        }
      )
    }
  }

  usable = all_stops.count(stop => stop.is_usable())
  "Stops ({usable} usable of {all_stops.size})\n{unicode.format_table(rows, [:right])}"
}

// Returns a headline, and then any details.
fn describe_outcome(outcome: Outcome) -> List<Text> {
  match outcome {
    :partial(holdouts) => describe_holdouts(holdouts)
    :too_short => ["unusable: too short to leave anything after trimming"]
    :no_sound => ["unusable: no sound readings"]
    :measured(tally) => describe_tally(tally)
  }
}

fn describe_holdouts(holdouts: Holdouts) -> List<Text> {
  var lines: List<Text> = ["unusable: the turbines weren't all stopped at once"]
  if not holdouts.running.is_empty() { lines.push("{holdouts.running.join(", ")} kept running") }
  if not holdouts.unconfirmed.is_empty() {
    lines.push("{holdouts.unconfirmed.join(", ")} not known to have stopped")
  }

  lines
}

fn describe_tally(tally: Tally) -> List<Text> {
  total = tally.paired + tally.lost.values().sum()
  verdict = if tally.paired > 0 { "usable" } else { "unusable" }
  var lines: List<Text> = [
    "{verdict}: {tally.paired.with_commas()} of {total.with_noun("reading", "readings")} paired",
  ]

  for lost in tally.lost.entry_list().sorted_by(lost => -lost.value) {
    lines.push("{lost.value.with_commas()} {describe_loss(lost.key)}")
  }

  lines
}

table describe_loss(loss: Loss) -> Str {
  :rejected(:trimmed)          => "trimmed as slowing or starting"
  :rejected(:outside_hours)    => "outside the hours"
  :rejected(:rain)             => "in rain"
  :rejected(:rain_unknown)     => "with no rain record"
  :rejected(:wind_unknown)     => "with no record of a steady wind"
  :rejected(:outside_sector)   => "with wind from outside the sector"
  :unpaired(:nothing_running)  => "too far from any time when all turbines ran"
  :unpaired(:running_unusable) => "with no usable running reading nearby"
  :unpaired(:wind_differs)     => "with no running reading nearby in a similar wind"
  :unpaired(:running_taken)    => "with every comparable running reading already used"
}

fn clock(moment: Moment) -> Text {
  of_day = time.time_of_day(moment)
  "{time.date(moment)} {of_day.hour.zero_pad(2)}:{of_day.minute.zero_pad(2)}:{of_day.second.zero_pad(2)}"
}

fn length(duration: Duration) -> Text {
  if duration % 1m == 0s { "{duration / 1m} min" } else { "{duration.float_seconds()} s" }
}
