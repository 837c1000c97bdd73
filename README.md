# When the Turbines Fell Quiet

This is `quiet`, a command for assessing the noise from a wind farm. A sound meter near the farm hears
the wind as well as the turbines, so an assessor has to compare the sound while the turbines run with the
background sound while they're all stopped.

`quiet` makes that comparison from four logs: the turbines' events, the wind, the rain and the sound. It
pairs each usable sound reading from a stop with a nearby one from when the turbines ran in a similar
wind, and estimates the turbines' own level at each wind speed. It says why any other stop was unusable,
and it can judge the levels against a permit's limit.

Many of its rules are proved for any logs, such as which readings may be paired and when a result is
inconclusive. Reading the logs, working out the turbines' level and printing it are only tested. See
[What's proved, and what's tested](#whats-proved-and-whats-tested) and
[Limits that remain](#limits-that-remain) before you rely on a result.

## Running it

You need the Stet compiler. From this folder, build the program as tmp/quiet, and then try it on the
made-up night in example/:

    stet build -o tmp/quiet
    tmp/quiet --turbines T1,T2,T3 --events example/events.csv --wind example/wind.csv \
      --rain example/rain.csv --sound example/sound.csv

That prints [example/report.txt](example/report.txt), which includes:

    Turbine contribution by wind speed (levels in dB)
    m/s  Stops  Pairs  Running  Background  Difference  Turbines
      5      2     10     37.3        30.6         6.7  36.3
      7      2     10     41.1        35.0         6.1  39.9
     10      2      8     44.4        42.0         2.4  inconclusive: difference under 3 dB

At 7 m/s, for example, two stops gave ten pairs of readings. The sound averaged 41.1 dB with the turbines
running and 35.0 dB with them stopped, so the turbines alone were 39.9 dB. At 10 m/s, the two levels were
too close to separate. The rest of the report lists every stop, and what became of its readings.

For your own survey, write [the logs](#the-logs) as described below. `--turbines` has to name every
turbine that can be heard at the meter. The names aren't taken from the event log, since a turbine that
ran throughout may have no event there. Add `--pairs` to print the pairs as CSV in place of the report,
each with its lines in the sound log. The report's cautions, which point out oddities in the logs, then go
to standard error. `--help` lists all the options.

The program exits with 0 after any report, even one that's inconclusive or over the limit, with 1 for a mistake
in a log, with 2 for a bad option or an unreadable file, and with 3 if the output couldn't be written.

A month of one-second sound readings takes about 2 seconds and 300 MB, and a week at ten a second
about 5 seconds and 700 MB.

## Checking a permit

Say that a permit allows 39 dB from 5 to 7 m/s and 45 dB at 10 m/s, at night and downwind:

    tmp/quiet --turbines T1,T2,T3 --events example/events.csv --wind example/wind.csv \
      --rain example/rain.csv --sound example/sound.csv \
      --hours 23:00-07:00 --zone Europe/London --sector 195-285 --limit 5-7=39,10=45

The report then includes:

    Hours: 23:00 to 07:00 in Europe/London
    Sector: wind from 195 to 285 degrees

    Turbine contribution by wind speed (levels in dB)
    m/s  Stops  Pairs  Running  Background  Difference  Turbines
      5      1      4     37.6        30.6         7.0  inconclusive: fewer than 2 stops
      7      2     10     41.0        35.0         6.1  39.8
     10      2      8     44.4        42.0         2.4  inconclusive: difference under 3 dB

    Against the limit (levels in dB)
    m/s  Limit  Verdict
      5   39.0  undecided
      6   39.0  undecided: no pairs
      7   39.0  exceeds by 0.8
     10   45.0  meets, even with the background
    Result: exceeded at 7 m/s

**Verdicts allow no margin for uncertainty, and add no penalty for tones.**

- `--hours` keeps a reading only if the clock of `--zone` is within those hours throughout it, even
  when the clocks change. It may start at the first time, or end at the second. The zone is an IANA
  name, or `UTC`, and each of these options needs the other.
- `--sector` keeps a reading only if its mean direction is clockwise from the first bearing to the
  second, both included. Bearings are whole degrees from 0 to 360. A wind log with no directions is
  refused.
- `--limit` names whole speeds from 0 to 99, singly or in rising ranges, and none twice. A limit is
  above 0 and at most 200 dB, with at most one decimal. With `--pairs`, it's checked but not used.

Verdicts use the Running and Turbines figures as they're printed:

| A speed that has | Its verdict |
|-|-|
| a level above the limit | `exceeds by` the difference |
| a level at or below the limit | `meets by` the difference |
| no level, but enough pairs and stops, and a Running figure at or below the limit | `meets, even with the background` |
| any other pairs | `undecided` |
| no pairs | `undecided: no pairs` |

The result lists the speeds that exceed the limit, or else the undecided ones. With none of either,
it's `met at all these speeds`.

## Wind from hub height

Permits give their limits by the wind speed at 10 m. If the wind was logged higher up, give that height
in meters, as in `--wind-height 100`. It's from 10 to 300, with at most one decimal. Each row's speed,
as it's written, is then multiplied by

    ln(10 / 0.05) / ln(height / 0.05)

and rounded to 0.01 m/s, with a half going up. At 100 m, 8.6 becomes 5.99.

**This is the usual convention, which assumes a roughness length of 0.05 m. The real wind at 10 m may
differ.**

A reading's mean wind, `--speed-tolerance`, the rows of the table, `--limit` and the speeds in `--pairs`
all go by the converted speeds. Directions stay as they are, and a mark for "no data" is still a gap.
The report says, after its `Pairs:` line:

    Wind: logged at 100 m, and converted to 10 m

Without `--wind-height`, speeds are used as they were logged.

## The logs

Each log is a UTF-8 CSV file with a header. Rows may be in any order, and other columns are ignored.
Times need a zone, as in `2026-03-01T22:00:00Z` or `2026-03-01 23:00:00+01:00`.

| Log | Columns | Values |
|-|-|-|
| `--events` | `time`, `turbine`, `state` | `running`, `slowing`, `stopped`, `starting` or `unknown` |
| `--wind` | `start`, `end`, `speed`, and optionally `direction` | m/s, and degrees from north |
| `--rain` | `start`, `end`, `mm` | anything above 0 is rain |
| `--sound` | `start`, `end`, `level` | dB, in one measure throughout, such as LA90 or LAeq |

- A turbine keeps its state until its next event. Log `unknown` where contact with it was lost.
- If `stopped` is followed next by `slowing`, or `running` by `starting`, a restart or a stop is
  missing. The time between those two events is called a lapse. The turbine is unknown throughout it,
  and the report has a caution. Where a state was logged repeatedly, the lapse starts at the last repeat.
- Nothing is known after the event log's latest row, unless `--events-until TIME` says how far the
  log is complete. Events from that time on count for just one thing. A turbine's first event from then
  on can still show a missing restart or stop, however late it comes.
- In the other logs, a missing row or a blank value is a gap. A gap in the rain log isn't dry
  weather, so a gauge that logs only its tips needs rows of 0 mm for the time between them. Rows that
  overlap in time are refused, even if one is blank.
- A direction counts only in a row that has a measured speed. If no such row has one, pairs go by speed
  alone. If any does, a row with a blank direction is a gap.
- A level from -50 to 0 dB, or a speed from 99 to 150 m/s, is a logger's mark for "no data". It acts
  just like a blank value, and a caution counts such rows. Both are rounded to 0.01 first. It's the
  logged speed that counts here, and not what `--wind-height` would make of it.

## The method

1. The program finds the still periods, when all the turbines were stopped, and the periods when all were
   running. It trims 2 minutes from the start of each (`--trim-after`) and 1 from the end
   (`--trim-before`).
2. It keeps the sound readings that lie wholly inside what's left, were dry, and have wind records
   throughout. A reading's wind is the mean of those records, weighted by time. It leaves out those
   from outside `--hours` or `--sector`, whether they're background or running.
3. Each background reading, earliest first, takes the closest unused running reading that's at most
   an hour away (`--max-gap`), with wind within 0.5 m/s (`--speed-tolerance`) and 30 degrees
   (`--direction-tolerance`). The earlier one wins a tie.
4. Pairs are grouped by their mean wind speed, to the nearest m/s. The turbines' level is
   10 log₁₀(10^(R/10) − 10^(B/10)), where R and B are the group's mean running and background levels.
   Running, Background and Difference are each the exact mean, rounded to a tenth. A half goes to the
   higher figure, so 38.45 is 38.5, and -1.45 is -1.4.
5. A group is inconclusive if it has fewer than 3 pairs (`--min-pairs`), if they're from fewer than
   2 stops (`--min-stops`), if R − B is under 3 dB (`--min-difference`), or if R − B is no more than
   twice its standard error. Last, unless `--min-stops` is 1, it's inconclusive if leaving out any one
   stop's pairs would take R − B under `--min-difference`. Nothing is paired again for that.

Listed stops count as one unless, at some time between them, all the turbines were known to be running,
however briefly. So a stop that's broken by a failed start, by `unknown` or by conflicting events is
listed in pieces, but counts once in the Stops figure and in step 5. If several pieces are usable, the
later ones name the first of them, as in `counts as one with stop 1`. `--pairs` gives each piece's own
number.

A turbine's stop that includes no still period is a partial stop. The report lists it as unusable, joined
with any others like it that it overlaps or touches.

## Limits that remain

Each of these can still give a wrong level, with no caution.

- **A turbine whose events end early** keeps its last state until the whole event log ends. If it was
  last `running`, its later stops are missed, and if it was last `stopped`, its noise can count as
  background.
- **A missing event that leaves no trace.** If a log goes from `stopped` to `stopped` with a whole run
  left out, that run counts as background. Only the two sequences above show that an event is missing.
- **Other marks for "no data".** A speed of 0, a level of 99.9 or a stuck sensor's last value is taken
  as measured.
- **Wind from hub height, with no `--wind-height`** or the wrong one. Levels are then put at the wrong
  speeds, and judged against the wrong limits.
- **A last row that's cut inside its number** is read as it stands, so 41.5 cut to 4 is 4 dB.
- **Very long wind rows.** One row for a whole day makes all of that day's winds similar.
- **Readings of unequal length.** A one-second reading may be paired with a ten-minute one, and every
  pair counts equally.
- **An odd stop that leaves enough difference.** If R − B is large enough without each stop in turn, a
  lull or a tractor in one of them is still averaged into the level.
- **Chance lulls in two stops.** If traffic happens to pause during both, the turbines are blamed for
  it. A higher `--min-stops` makes that less likely.
- **A zone whose rules have changed.** `--zone` goes by a copy of IANA's database that's built into the
  program. After a country changes its clocks' rules, it has to be built with a newer Stet.

These can leave a stop or a level out of the report.

- **A name that differs only by case is another turbine.** Events for `t2` say nothing about `T2`, which
  keeps its last state, so a level can be wrong too. The only sign is a caution that `t2` was taken to be
  out of earshot.
- **A stop with no `stopped` row isn't listed.** If `slowing` is followed by `starting`, the report has
  neither a stop nor a caution.
- **An early stop can use up a later one's partners.** Each reading takes the closest partner that's
  free, so a speed may be inconclusive where other partners would have given it a level.
- **While one named turbine is out of service or unknown, all the stops count as one,** even if they're
  days apart.

Pairing can also be slow. It can take over a minute even at the default `--max-gap`, if wind is logged
ten times a second and its direction shifts during the stops. With wind that's logged every second, it
can take minutes if `--max-gap` is many hours, and either the direction shifts like that or the
tolerances are very tight.

## What's proved, and what's tested

The proofs hold for any logs. They start once the logs and the options have been read and the speeds
converted, and they end before anything is printed. They take three things on trust:

- **The turbines' level.** Working it out and rounding it to a tenth are only tested. So a verdict
  against a limit is proved to follow from that figure, but the figure isn't proved to be right.
- **A reading's mean direction.** Working it out is only tested, and so is deciding whether the wind was
  steady enough to have one. Every rule below about similar winds or the sector goes by the direction that
  the program calculated.
- **The event log.** A turbine is "known" to be in a state when its events say so, by the rules under
  [The logs](#the-logs).

These rules are proved:

- **Periods.** The still periods are exactly the time when every named turbine is known to be
  stopped, with none cut in two. The same goes for the running periods.
- **States.** During a pair's background reading, and the trimmed time around it, every named turbine
  is known to be stopped. During its running reading, and likewise around it, every one is known to
  be running.
- **Lapses.** No reading is used from between a named turbine's `stopped` and a `slowing` that comes
  next, or its `running` and a `starting` that comes next. Exactly those lapses are picked for a caution,
  except any that starts at conflicting events, or at or after `--events-until`. A lapse that only ends
  at or after that time is treated like any other.
- **No data.** No level of 0 dB or less is used, and no speed of 99 m/s or more. It's only tested that
  such a row leaves a gap and is counted for its caution, that its direction has no effect, and that
  `--wind-height` doesn't turn it into a lower speed.
- **Rain.** Dry rain records cover both readings, and no wet one overlaps either.
- **Wind.** Wind records cover both readings, and the two mean winds are within the tolerances. A
  mean speed is those records' time-weighted mean, to the nearest 0.01 m/s, and is never outside their
  range. A mean has a direction if any of the records do.
- **Hours and sector.** The zone's clock is within the hours at every instant of both readings, and
  both mean directions are in the sector. This takes the zone database's word for the clock.
- **Pairs.** Both readings are from the sound log, and within the allowed gap. No sound reading is
  used twice, and no two that are used overlap.
- **Closest.** Each pair's running reading is the closest that meets these rules, leaving out those in
  earlier pairs. The earlier one wins a tie.
- **Leftovers.** Two sound readings that could be a pair are never both left over, though choosing
  other partners might give more pairs.
- **Groups.** Each pair is in exactly one group, the one nearest to its mean wind speed. A group's
  count of stops is how many have one of its background readings. Two listed stops count as one exactly
  when there's no time between them at which all the turbines are known to be running.
- **Figures.** Running, Background and Difference are the exact means of a group's pairs, to the nearest
  tenth, with a half going to the higher. So the same mean always gives the same figure.
- **Level or inconclusive.** A group gets a level if, and only if, it passes all five checks of step 5.
  Otherwise its reason is the first check that it fails. A group never gets a level if just one of its
  pairs, or none, was louder with the turbines running. Unless `--min-stops` is 1, it never gets one
  that depends on one stop for its difference, even a stop that's listed in pieces.
- **The limit.** Each speed named has one verdict, slowest first. Each verdict, its difference and the
  result are as [Checking a permit](#checking-a-permit) says. So a limit is exceeded only at a speed with
  a level above it. It's met only if every speed named has enough pairs and stops, and meets it.
- **Stops.** They're in order and don't overlap. Every still period is listed as a stop. Each
  turbine's own stop either includes one of those, or lies inside a listed partial stop.
- **Partial stops.** Throughout one, some turbine is known to be stopped, but never all of them. It
  names exactly the turbines that ran throughout, and the others that aren't known to have stopped.
- **A stop's readings.** A stop is called too short, or without sound, only if it is. For any other
  still period, the count of paired readings is right, and the counts of reasons add up to the rest.

One rule is checked on every call, and isn't proved. A mean direction lies on the shorter arc between two
directions that were logged during the reading. If one didn't, the program would crash and print no
report.

The rest is only tested, by worked examples and against a slow model on random surveys:

- **Directions.** Tests check the exact mean direction, and whether the wind was too unsteady to have one.
- **Unpaired readings.** Tests check that a reading never goes unpaired for the sake of a later one, and
  which reason an unpaired reading is counted under.
- **Hours and sector.** Tests check that the pairs are just the same as if the readings from outside them
  had never been logged. The built program is also compared on a simulated month whose logs were cut by
  hand.
- **Hub height.** Tests check the conversion to 10 m, and that the pairs, groups and verdicts go by the
  converted speeds. They try at every height that it never raises a speed, and at every 0.001 m/s that a
  height of 10 changes none. The built program also has to give the same verdicts for a simulated month's
  wind at 100 m and at 10 m.
- **The list of stops.** Tests check exactly where a partial stop starts and ends, and which stop a
  `counts as one` line names.
- **The turbines' level.** Tests check the subtraction that gives it, that the same means always give the
  same level, and that the verdicts go by the figures as printed. The built program also has to find a
  known level in a simulated month.
- **Reading and printing.** Each random survey is written as CSV, and the report and the pairs that the
  program prints are compared with the model. Those surveys' times are whole minutes. Refusing a bad log
  or option has only examples, and a test that damaged logs cause no crash.

It isn't proved that the program never crashes, and it hasn't been tried on a real survey's logs.

## Changing the program

[NOTES.md](NOTES.md) has the rules that must always hold, and the smaller ones that this page leaves out.
Run `stet test` as you work. A change has to pass `stet prove --thorough`, and then
`stet test --thorough --scripts`.

src/main.stet reads the options, and then calls on these files in src/:

| Files | What they do |
|-|-|
| logs, heights | They read the CSV, and convert speeds to 10 m. |
| turbines, surveys | They find the still and running periods, and the readings that are fit to use. |
| pairing, pools | They pair background readings with running ones. |
| stops, partial_stops, losses | They list the stops, and say why a stop or a reading gave no pair. |
| shutdowns | It decides which stops count as one. The code calls such a set a shutdown. |
| binning, estimates, figures | They put the pairs in groups, called bins, estimate each one's level, and round it. |
| permits | It gives the verdicts against a limit. |
| report, pair_list | They word the report, and the CSV for `--pairs`. |

Each file's own tests are beside it, and the longer proofs are in src/proofs/. The surveys that were worked
out by hand are in src/worked/, with a file for each subject. The slow model and its random surveys are in
src/model/. The scripts in test/ run the built program, mostly on large logs.
