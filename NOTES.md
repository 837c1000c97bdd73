# Notes

## Open questions for the owner
SPEC.md is a short brief, so these were decided without asking.

- **Which turbines are "nearby"?** The assessor names them. They aren't taken from the event log,
  since a turbine that ran throughout may have no event there.
- **How long is a logged state known?** Until that turbine's next event, and never past the end of
  the event log. Two different states at one instant leave it unknown until its next event.
  Any turbine's row extends the log, even one that isn't named. A state could expire instead.
- **Does a gap in the rain log mean dry weather?** No. A gauge that logs only its tips needs rows
  of 0 mm for the time between them.
- **Does "no reading is used twice" cover wind and rain too?** It's taken to mean sound readings.
  One ten-minute wind reading may describe ten one-minute sound readings. There's no limit, so one
  wind row for a whole day makes all of that day's winds "similar".
- **What are "similar", "nearby" and "too small"?** Within 0.5 m/s and 30 degrees, at most an hour
  apart, and under 3 dB or lost in the scatter between pairs. Options change the four numbers.
- **How are levels averaged?** As decibels, with every pair counting equally, however long its
  readings are. A standard that asks for an energy mean would give somewhat higher levels. A
  one-second reading may be paired with a ten-minute one.
- **Is one stop enough for a level?** Yes, and so are three one-second pairs. Pairs are taken to be
  independent, so traffic that happens to pause during the only stop is reported as the turbines.
  A least number of stops, or of minutes, could be required.
- **What if a last row is cut short inside its number?** It's read as it stands.
- **What if the direction column is blank throughout?** Every row is a gap, so nothing is paired, though
  the report says only that no directions were logged. It could pair by speed alone, as it does when
  there's no such column.
- **Should `--pairs` give the report's cautions?** It gives none. They could go to standard error.

## Rules that must always hold
1. A reading counts as background only if every relevant turbine is known to have been stopped
   throughout it, clear of the slowing and starting phases.
2. A reading counts as running only if every relevant turbine is known to have been running
   throughout it, clear of those phases too.
3. The two readings of a pair are close in time, had similar wind, and are known to have had no
   rain.
4. No sound reading is used twice.
5. A difference too small to separate is reported as inconclusive, and never as a turbine level.
6. Every stop is in the report: with its pairs, with the reason that it gave none, or as a caution
   that an event is missing.
7. Time in which a turbine's own events show a missing restart or stop is never background or
   running.
8. A "no data" value never affects a pair or a level, except as a gap does.

## Other rules
- A stop is a period when all the named turbines were stopped. A turbine's stop that includes no such
  period is listed as unusable, joined with any others like it that it overlaps or touches.
- A reading that's unusable for several reasons is counted under the first of: trimming, rain, no
  rain record, no wind, no partner.
- A reading is "too far from any time when all turbines ran" only if every running period, before
  trimming, is more than `--max-gap` from it.
- The trims apply at every edge of a period, including the start and the end of the event log.
- A named turbine with no events is an error. Names are case-sensitive, but states and column names
  aren't.
- An event shows a missing restart or stop even if it conflicts with another, but not if it's from
  `--events-until` on. If the event before it is in a conflict, only the conflict gets a caution.
- The report cautions about turbines that are logged but not named, then about conflicting events,
  and then about missing ones. Those two kinds are in the order of `--turbines`, and then of time.
  Last come the counts of rows with "no data", wind before sound. They take in the whole log, leave
  out blank rows, and are written like other counts, as in 1,200.
- A row's direction isn't checked if its speed is blank or "no data".
- A reading has no usable wind if its directions largely cancel out, which is when their mean as unit
  vectors is shorter than 0.5. In a log with a direction column, a row with a blank one is a gap.
- A reading's mean speed is rounded to 0.01 m/s, and its mean direction to a degree. A half goes up,
  or clockwise.
- Speeds and levels are rounded to 0.01 as they're read, and directions to a degree. After that, a speed
  outside 0 to 150, a level outside -50 to 200 or a direction outside 0 to 360 is an error, and so is
  negative rain.
- A log with two columns of one name is refused only if that column is one that it reads.
- A pair whose mean speed is halfway between two groups goes in the faster one.
- Verdicts use unrounded means, so a difference that prints as 3.0 may still be under 3 dB.
- Times are printed in UTC, and in the report to the second.
