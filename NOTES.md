# Notes

## Open questions for the owner
None.

## Rules that must always hold
1. A reading counts as background only if every relevant turbine is known to have been stopped
   throughout it, and as running only if every one is known to have been running. Either way, it's clear
   of the slowing and starting phases. Nothing is known about a time in which a turbine's own events show
   a missing restart or stop, whatever `--events-until` says.
2. The two readings of a pair are close in time, had similar wind, and are known to have had no rain.
3. No sound reading is used twice, though one wind or rain row may describe any number of them.
4. A "no data" value never affects a pair or a level, except as a gap does.
5. No reading from outside the hours or the sector is in a pair, or affects which others are paired.
6. A difference too small to separate is reported as inconclusive, and never as a turbine level.
7. No turbine level rests on fewer stops than `--min-stops`, and unless that's 1, none depends on one
   stop for its difference. A stop that's listed in pieces is still one stop.
8. Every stop is in the report: with its pairs, with the reason that it gave none, or as a caution that
   an event is missing. A stop with no `stopped` row isn't known to be one.
9. The turbines are said to exceed a limit only where the report gives them a level above it. The limit
   is called met only if every speed named meets it, each with enough pairs and stops.
10. With `--wind-height`, pairs are matched, grouped and judged by speeds at 10 m. No speed is higher
    than it would be without that option, and a height of 10 changes no pair, level or verdict. So 6.495
    is 6.50 at a height of 10, just as it is with none.
11. The same mean always prints as the same figure.

## Other rules

### Options
- `--min-stops` is at least 1.
- `--hours` needs two digits on each side of a colon. Zone names are case-sensitive, and old ones such as
  US/Eastern work.
- In `--limit`, a range such as 6-6 isn't rising, and 38.50 has two decimals, so both are refused. So
  are heights written as 80.50 or 1e2. `--hours`, `--sector`, `--limit` and `--wind-height` take no
  spaces or signs, and each may be given only once.

### The logs
- States and column names aren't case-sensitive. A log with two columns of one name is refused only if
  that column is one that it reads.
- A named turbine with no events is an error. Any turbine's row extends the event log, even one that
  isn't named.
- Two different states at one instant conflict, and leave a turbine unknown until its next event. An
  event shows a missing restart or stop even if it conflicts with another. If the event before it is in
  a conflict, only the conflict gets a caution. A conflict from `--events-until` on gets none.
- Speeds and levels are rounded to 0.01 as they're read, and directions to a degree. After that, a speed
  outside 0 to 150, a level outside -50 to 200 or a direction outside 0 to 360 is an error, and so is
  negative rain. That goes by what was logged, so a speed of 160 is an error at any height.
- A row's direction isn't checked if its speed is blank or "no data".

### Readings and stops
- There's no least length for a reading or a stop.
- The trims apply at every edge of a period, including the start and the end of the event log. The
  running that makes two stops count separately is judged before trimming, and needs no readings.
- The hours apply to a reading itself, and not to the trimmed time around it. A reading leaves out the
  instant of its end, so it may end just as the clocks jump out of the hours.
- A reading's mean speed is rounded to 0.01 m/s, and its mean direction to a degree. A half goes up, or
  clockwise. It has no usable wind if its directions largely cancel out, which is when their mean as
  unit vectors is shorter than 0.5.
- A reading that's unusable for several reasons is counted under the first of: trimming, the hours,
  rain, no rain record, no wind, the sector, no partner.
- A background reading is "too far from any time when all turbines ran" only if every running period,
  before trimming, is more than `--max-gap` from it. If its only running readings in reach are from
  outside the hours or the sector, it has "no usable running reading nearby".

### Levels and verdicts
- A pair whose mean speed is halfway between two groups goes in the faster one.
- Levels are averaged as decibels, and not as energy.
- Difference, Turbines and whether a speed gets a level all go by the unrounded means. So a difference
  that prints as 3.0 may still be under 3 dB, and may be a tenth away from what the printed Running and
  Background give.
- With a stop left out, only the mean difference is checked again, and not the number of pairs or stops,
  or the scatter.
- A speed that `--limit` doesn't name has no effect on the result, however loud it is.

### What's printed
- Times are printed in UTC, and in the report to the second. A sector's bearing of 360 is printed as 360,
  and not as 0.
- A row's Stops figure counts only the stops that gave that row a pair. But `counts as one with stop N`
  goes by the whole list, so stop N may have its pairs at another speed.
- The report cautions about turbines that are logged but not named, then about conflicting events, and
  then about missing ones. Those two kinds are in the order of `--turbines`, and then of time. Last come
  the counts of rows with "no data", wind before sound. They take in the whole log, leave out blank rows,
  and are written like other counts, as in 1,200.
- With `--pairs`, standard error gets exactly the report's caution lines. The exit code is still 0, even
  if those couldn't be written.
