# Notes

## Open questions for the owner
None.

## Rules that must always hold
1. A reading counts as background only if every relevant turbine is known to have been stopped
   throughout it, clear of the slowing and starting phases.
2. A reading counts as running only if every relevant turbine is known to have been running
   throughout it, clear of those phases too.
3. The two readings of a pair are close in time, had similar wind, and are known to have had no
   rain.
4. No sound reading is used twice.
5. A difference too small to separate is reported as inconclusive, and never as a turbine level.
6. Every stop is in the report: with its pairs, with the reason that it gave none, or as a caution
   that an event is missing.
7. Time in which a turbine's own events show a missing restart or stop is never background or
   running, whatever `--events-until` says.
8. A "no data" value never affects a pair or a level, except as a gap does.
9. No turbine level rests on fewer stops than `--min-stops`, even if a stop is listed in pieces.
10. No reading from outside the hours or the sector is in a pair, or affects which others are paired.
11. The turbines are said to exceed a limit only where the report gives them a level above it.
12. The limit is called met only if every speed named meets it, each with enough pairs and stops.
13. With `--wind-height`, pairs are matched, grouped and judged by speeds at 10 m.
14. Converting never raises a speed, and a height of 10 changes no pair, level or verdict.
15. Unless `--min-stops` is 1, no level depends on one stop for its difference, even a stop that's
    listed in pieces.
16. The same mean always prints as the same figure.

## Other rules
- The assessor names the "nearby" turbines. They aren't taken from the event log, since a turbine that
  ran throughout may have no event there.
- A logged state doesn't expire with age. Two different states at one instant leave a turbine unknown
  until its next event. Any turbine's row extends the event log, even one that isn't named.
- A rain gauge that logs only its tips needs rows of 0 mm for the time between them.
- Only sound readings can't be used twice. One wind or rain row may describe any number of them.
- Levels are averaged as decibels, and not as energy. Every pair counts equally, however long its
  readings are, and there's no least length for a reading or a stop.
- `--min-stops` is at least 1. It's compared with a row's Stops figure, which counts the stops that
  gave that row a pair, with those that count as one counted once.
- The running that makes two stops count separately is judged before trimming, and needs no readings.
- With a stop left out, only the mean difference is checked again, and not the number of pairs or stops,
  or the scatter. A level that passes is still worked out from all the pairs.
- `counts as one with stop N` goes by the whole list, so stop N may have its pairs at another speed.
- A stop is a period when all the named turbines were stopped. A turbine's stop that includes no such
  period is listed as unusable, joined with any others like it that it overlaps or touches.
- A reading that's unusable for several reasons is counted under the first of: trimming, the hours,
  rain, no rain record, no wind, the sector, no partner.
- A running reading from outside the hours or the sector isn't usable. A background reading with only
  those in reach has "no usable running reading nearby".
- The hours apply to a reading itself, and not to the trimmed time around it. A reading leaves out
  the instant of its end, so it may end just as the clocks jump out of the hours.
- `--hours` needs two digits on each side of a colon. Zone names are case-sensitive, and old ones
  such as US/Eastern work.
- A sector's bearing of 360 is printed as 360, and not as 0.
- In `--limit`, a range such as 6-6 isn't rising, and 38.50 has two decimals, so both are refused. So
  are heights written as 80.50 or 1e2. `--hours`, `--sector`, `--limit` and `--wind-height` take no
  spaces or signs, and each may be given only once.
- A speed that `--limit` doesn't name has no effect on the result, however loud it is.
- A reading is "too far from any time when all turbines ran" only if every running period, before
  trimming, is more than `--max-gap` from it.
- The trims apply at every edge of a period, including the start and the end of the event log.
- A named turbine with no events is an error. Names are case-sensitive, but states and column names
  aren't.
- An event shows a missing restart or stop even if it conflicts with another. If the event before it is
  in a conflict, only the conflict gets a caution. A conflict from `--events-until` on gets none.
- The report cautions about turbines that are logged but not named, then about conflicting events,
  and then about missing ones. Those two kinds are in the order of `--turbines`, and then of time.
  Last come the counts of rows with "no data", wind before sound. They take in the whole log, leave
  out blank rows, and are written like other counts, as in 1,200.
- A row's direction isn't checked if its speed is blank or "no data".
- A reading has no usable wind if its directions largely cancel out, which is when their mean as unit
  vectors is shorter than 0.5.
- A reading's mean speed is rounded to 0.01 m/s, and its mean direction to a degree. A half goes up,
  or clockwise.
- Speeds and levels are rounded to 0.01 as they're read, and directions to a degree. After that, a speed
  outside 0 to 150, a level outside -50 to 200 or a direction outside 0 to 360 is an error, and so is
  negative rain.
- Whether a speed is an error or "no data" goes by what was logged, and not by what it would convert
  to. At any height, 99.9 is a gap and 160 is an error.
- In rule 14, a speed is what the row gives without `--wind-height`, which is rounded to 0.01. So 6.495
  is 6.50 at a height of 10, just as it is with none.
- A log with two columns of one name is refused only if that column is one that it reads.
- A pair whose mean speed is halfway between two groups goes in the faster one.
- Whether a speed gets a level goes by unrounded means, so a difference that prints as 3.0 may still
  be under 3 dB. Verdicts against a limit go by the Running and Turbines figures as printed.
- Difference and Turbines come from the unrounded means, and not from the printed Running and
  Background, so Difference may be a tenth away from what those two give.
- With `--pairs`, standard error gets exactly the report's caution lines. The exit code is still 0, even
  if those couldn't be written.
- Times are printed in UTC, and in the report to the second.
