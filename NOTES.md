# Notes

## Open questions for the owner
SPEC.md is a short brief, so these were decided without asking.

- **Which turbines are "nearby"?** The assessor names them. They aren't taken from the event log,
  since a turbine that ran throughout may have no event there.
- **How long is a logged state known?** Until that turbine's next event, and never past the end of
  the event log. Two different states at one instant leave it unknown until its next event.
- **Does a gap in the rain log mean dry weather?** No. A gauge that logs only its tips needs rows
  of 0 mm for the time between them.
- **Does "no reading is used twice" cover wind and rain too?** It's taken to mean sound readings.
  One ten-minute wind reading may describe ten one-minute sound readings.
- **What are "similar", "nearby" and "too small"?** Within 0.5 m/s and 30 degrees, at most an hour
  apart, and under 3 dB or lost in the scatter between pairs. Options change the four numbers.

## Rules that must always hold
1. A reading counts as background only if every relevant turbine is known to have been stopped
   throughout it, clear of the slowing and starting phases.
2. A reading counts as running only if every relevant turbine is known to have been running
   throughout it, clear of those phases too.
3. The two readings of a pair are close in time, had similar wind, and are known to have had no
   rain.
4. No sound reading is used twice.
5. A difference too small to separate is reported as inconclusive, and never as a turbine level.
6. Every stop is in the report, either with its pairs or with the reason that it gave none.
