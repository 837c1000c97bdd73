# When the Turbines Fell Quiet

`quiet` finds the usable stops in a wind farm's logs. It pairs each sound reading from a stop with a
nearby one from when the turbines ran, and estimates the turbines' own level at each wind speed. It
also says why each other stop was unusable.

## Running it

Build it, and try it on the made-up night in example/:

    stet build
    tmp/main --turbines T1,T2,T3 --events example/events.csv --wind example/wind.csv \
      --rain example/rain.csv --sound example/sound.csv

That prints [example/report.txt](example/report.txt), which includes:

    Turbine contribution by wind speed (levels in dB)
    m/s  Stops  Pairs  Running  Background  Difference  Turbines
      5      1      6     37.3        30.6         6.7  36.3
      7      1      6     41.1        35.0         6.1  39.8
     10      1      4     44.3        42.0         2.2  inconclusive: difference under 3 dB

`--turbines` has to name every turbine that can be heard at the meter. Add `--pairs` to print the
pairs as CSV instead, each with its lines in the sound log. `--help` lists all the options.

It exits with 0 after any report, even an inconclusive one, with 1 for a mistake in a log, with 2 for
a bad option or an unreadable file, and with 3 if the output couldn't be written. A month of
one-second sound readings takes about 3 seconds and 250 MB.

## The logs

Each is a UTF-8 CSV file with a header. Rows may be in any order, and other columns are ignored.
Times need a zone, as in `2026-03-01T22:00:00Z` or `2026-03-01 23:00:00+01:00`.

| Log | Columns | Values |
|-|-|-|
| `--events` | `time`, `turbine`, `state` | `running`, `slowing`, `stopped`, `starting` or `unknown` |
| `--wind` | `start`, `end`, `speed`, and optionally `direction` | m/s, and degrees from north |
| `--rain` | `start`, `end`, `mm` | anything above 0 is rain |
| `--sound` | `start`, `end`, `level` | dB, in one measure throughout, such as LA90 or LAeq |

- A turbine keeps its state until its next event. Log `unknown` where contact with it was lost.
- Nothing is known after the event log's latest row, unless `--events-until TIME` says how far the
  log is complete.
- In the other logs, a missing row or a blank value is a gap. A gap in the rain log isn't dry
  weather. Rows that overlap in time are refused.

## The method

1. It finds the periods when all the turbines were stopped, and those when all were running. It trims
   2 minutes from the start of each (`--trim-after`) and 1 from the end (`--trim-before`).
2. It keeps the sound readings that lie wholly inside what's left, were dry, and have wind records
   throughout. A reading's wind is the mean of those records, weighted by time.
3. Each background reading, earliest first, takes the closest unused running reading that's at most
   an hour away (`--max-gap`), with wind within 0.5 m/s (`--speed-tolerance`) and 30 degrees
   (`--direction-tolerance`). The earlier one wins a tie.
4. Pairs are grouped by their mean wind speed, to the nearest m/s. The turbines' level is
   10 log₁₀(10^(R/10) − 10^(B/10)), where R and B are the group's mean running and background levels.
5. A group is inconclusive if it has fewer than 3 pairs (`--min-pairs`), if R − B is under 3 dB
   (`--min-difference`), or if R − B is no more than twice its standard error.

## What's proved, and what's tested

Proved, for any logs once they've been read:

- During a pair's background reading, and the trimmed time around it, every named turbine is known
  to be stopped. During its running reading, and likewise around it, every one is known to be running.
- Both readings are from the sound log. Dry rain records cover both, and no wet one touches either.
- The two are within the allowed gap, wind records cover both, and their mean winds are within the
  tolerances. Working out a mean wind is only tested.
- No sound reading is used twice, and no two that are used overlap.
- Of the readings that step 2 keeps, two that could have been paired are never both left over.
- A group with too few pairs, or too small a mean difference, is always judged inconclusive.

Only tested:

- That step 2 keeps every reading that it should, that the closest partner is chosen, and that every
  stop is listed with the right reason. These are compared with a slow model on random surveys,
  except for the turbines that a partial stop names, which have worked examples.
- The grouping, the mean levels, the standard error and the subtraction. Besides worked examples, the
  built program has to find a known turbine level in a simulated month.
- Reading the logs and the options, and printing the report and the pairs.

It hasn't been tried on a real survey's logs.
