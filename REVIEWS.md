# Reviews

## 2027-01-09, of f7065f7

One small bug, in rounding, which can change a permit's result. No wrong pair and no crash was found.

### What was tried
- 1,500 random surveys against a separate model written from README.md and NOTES.md, with times to the
  second, shuffled rows, mixed offsets, conflicting and missing events, "no data", heights, sectors, and
  hours across clock changes. All 24,865 pairs agreed. So did the table, except at exact halves (below).
- Odd files: a byte order mark, CRLF, quoted notes, other encodings, logs that were empty, doubled or cut
  short, links, pipes, and `--pairs` fed back in. Also the edges of the options, speeds and times. Each
  was read rightly or refused with a message, apart from the cut logs below.
- A month of one-second sound and wind took 2 to 5 s with gaps of up to 24 hours, and a year of
  ten-minute states for 60 turbines took 9 s.

### Bug: the same mean level rounds up or down by the number of pairs, and the result changes with it
Run this in an empty folder, with `quiet` standing for the built program:

    at() { printf '2026-03-01T%02d:%02d:00Z' $(($1 / 60)) $(($1 % 60)); }
    { echo time,turbine,state
      for h in 0 2 4; do echo "$(at $((h*60))),T1,running"; done
      for h in 1 3; do echo "$(at $((h*60))),T1,stopped"; done; } > events.csv
    printf 'start,end,speed\n%s,%s,6\n' $(at 0) $(at 240) > wind.csv
    printf 'start,end,mm\n%s,%s,0\n' $(at 0) $(at 240) > rain.csv
    for minutes in "30 150" "30 40 150"; do
      { echo start,end,level
        for m in $minutes; do
          echo "$(at $m),$(at $((m+5))),38.4";      echo "$(at $((m+5))),$(at $((m+10))),38.5"
          echo "$(at $((m+40))),$(at $((m+45))),37"; echo "$(at $((m+45))),$(at $((m+50))),37"
        done; } > sound.csv
      quiet --turbines T1 --events events.csv --wind wind.csv --rain rain.csv --sound sound.csv --limit 6=38.4
    done

In both surveys, half of the running readings are 38.4 dB and half are 38.5, so the mean is exactly 38.45.

**The right answer** is the same Running figure and result for both, so that a reader can check them from
`--pairs`. Every half that README.md and NOTES.md mention goes up, which gives 38.5 and `undecided`.

**The program** clears the turbines in the second:

    m/s  Stops  Pairs  Running  Background  Difference
      6      2      4     38.5        37.0         1.5   Result: undecided at 6 m/s
      6      2      6     38.4        37.0         1.4   Result: met at all these speeds

Background and Difference waver in the same way. In 15 of the 1,500 surveys, a Running or Background
figure went down from an exact half. A comment in src/printed.tests allows a half to go either way, but
nothing that a user reads says so.

### For the owner to decide
These follow README.md or NOTES.md, but could hurt. Each was seen on the built program.

1. **`--events-until` can hide a missing restart.** T1 is `stopped` at 03:00 and next `slowing` at 04:00,
   the log's last row. That hour gets a caution and isn't used. With `--events-until` at 04:00, it's
   background with no caution, and `inconclusive` becomes 41.0 dB. Should a later event still count as
   evidence about the time before it?
2. **A turbine whose events end early keeps its last state.** That's what happens if a log sorted by
   turbine is cut short. Take T3's rows after 21:00 out of the example, and stop 2, in which T3 really kept
   running, is taken to be still, with no caution. Likewise, a later row for a turbine that isn't named
   turned a last `stopped` into a usable stop, and `undecided` into `exceeded`. Should a long silence
   get a caution?
3. **A last row cut inside its number can clear the turbines.** With one of four running readings cut from
   42 to 4, `exceeded` became `met at all these speeds`, though Running was then 2.5 dB below Background.
   Rain of `0.4` cut to `0.` is dry. Should a last row with no line ending get a caution?
4. **An early stop can use up a later one's partners.** The first of two stops had running readings on both
   sides, and took the closest three, which were the only ones in the second's reach. So a 7 dB difference
   was `inconclusive: fewer than 2 stops`, where other partners would have given a level.
5. **The limits that README.md already lists are real**, and none gets a caution. One minute of `unknown`
   made one stop count as two, and `undecided` became `exceeded`. Running levels of 99.9 gave `exceeds by
   54.9`. Wind from 100 m with no `--wind-height` gave `meets by 4.0` at 9 m/s, for `exceeds by 1.0` at 6.
   A speed stuck at 0, one wind row for a day, and four one-second background readings each gave a level.
6. **Tight tolerances are slow with one-second wind and `--max-gap 24h`.** A month took 30 s in place of 3
   with `--speed-tolerance 0`, even with no directions, which README.md doesn't warn of. With both
   tolerances at 0, it was stopped after 150 s.

## 2027-01-09, a second review, of 92ecd28

One small bug, in speed. No wrong answer and no crash was found. The code is the same as in the review
above, so its rounding bug is still open.

### What was tried
- 2,100 random surveys against a new model of what the review above didn't compare: the list of stops, the
  reasons and their counts, the cautions, the verdicts, and the stop and line numbers in `--pairs`. They had
  up to four turbines, times to a quarter of a second, blank lines, and quoted notes holding whole rows.
  All 16,094 stops, 8,482 cautions and 21,676 pairs agreed. So did the verdicts, though only 164 of those
  were `meets` or `exceeds`.
- `--hours` in 598 zones, on every clock change of 2024, 2027 and 2040, against Python. 585 agreed. The rest,
  in Canada, Morocco, Western Sahara and Cuba, differ only in 2027 or 2040. That looks like the program's
  newer database (2026f against 2025b), but it couldn't be confirmed here.
- Odd durations and `--events-until` times, odd file names, one file as three logs, decimal commas, stray
  quotes, trailing NULs, and a full or closed output. Each worked, or was refused with a message.
- A month of one-second sound with 1,080 stops took 2 s, or 12 s with `--max-gap 30d`. A year of
  ten-minute states for 150 turbines took 55 s with all of them named, and 4 s with five.

### Bug: one day of fast wind readings takes two minutes with the default options
Sound and wind are both logged ten times a second, as by a sonic anemometer. The direction is 60 degrees
off during the stops, as it could be on a parked nacelle. Run this with Python in an empty folder:

    import random, time
    random.seed(1)
    at = lambda t: time.strftime("%FT%T", time.gmtime(1772323200 + t // 10)) + f".{t % 10}Z"
    still = lambda t: 27000 <= t % 72000 < 45000  # 30 minutes in every 2 hours
    DAY = 864000  # in tenths of a second
    with open("events.csv", "w") as f:
        print("time,turbine,state", file=f)
        for t in range(0, DAY + 1, 9000):
            print(at(t), "T1", "stopped" if still(t) else "running", sep=",", file=f)
    with open("all.csv", "w") as f:
        print("start,end,level,mm,speed,direction", file=f)
        for t in range(DAY):
            level, bearing = (35, 260) if still(t) else (41, 200)
            print(at(t), at(t + 1), level, 0, round(random.gauss(7, 1), 2),
                  round(random.gauss(bearing, 8)), sep=",", file=f)

and then:

    quiet --turbines T1 --events events.csv --wind all.csv --rain all.csv --sound all.csv

**The right answer** comes in seconds. README.md gives 5 s for a week of such sound readings, and warns of
minutes only if `--max-gap` is many hours. These same files take 1.6 s with `--direction-tolerance 180`.

**The program** took 114 s, and gave the right level. With the same shift in one-second wind, a week took
56 s. It takes a shift like this to be so slow: a week of ten-a-second wind that wandered at random took
15 s, or 48 s with `--direction-tolerance 10`.

### For the owner to decide
These follow README.md or NOTES.md, but could hurt. Each was seen on the built program, and none gets a
caution of its own. Unless it says otherwise, T1 is logged from 00:00 to 05:00 and stops at 01:00 and 03:00
for 40 minutes, with five-minute readings in a dry 6 m/s.

1. **A lull in just one stop can still convict silent turbines.** The sound is 42 dB throughout, except for
   32 in the first stop. The second stop shows no difference at all, but counts toward `--min-stops`, so the
   level is 40.3 and `--limit 6=38` is `exceeded`. README.md warns only of lulls in both stops.
   Should a level have to hold with any one stop left out?
2. **Short readings weaken the check on scatter, which can clear loud turbines.** It's 42 dB running and 35
   stopped, so the turbines are 41.0, and a tractor makes it 55 from 01:10 to 01:20. With five-minute
   readings, that's `lost in the scatter`, and `--limit 6=40` is `undecided`. The same sound logged each
   minute or second gives 40.0 and `met at all these speeds`. Should scatter be measured between stops?
3. **A failed start makes one stop count as two.** With only the first stop, at 32 dB against 42, add
   `starting` at 01:20 and `stopped` at 01:21. `fewer than 2 stops` becomes 41.5, and `exceeded` at a limit
   of 38, though the turbine never ran in between. README.md names only `unknown` and conflicts as doing this.
4. **A run left out of the log can clear the turbines**, as README.md's first limit implies. With 42 dB
   running and 35 stopped, add a stop from 02:10 to 02:30, and drop the `running` at 01:40. The level falls
   from 41.0 to 40.6, which meets a limit of 40.7.
5. **A stop whose `stopped` row is missing isn't mentioned.** With `slowing` followed by `starting` for both
   stops, the report just says `None of these turbines is known to have stopped`. No reading is misused,
   but should that sequence get a caution too?
6. **One "no data" row can void a whole wind log.** The direction column is blank throughout, except that
   the last row's speed and direction are `99.9,999`. All 12 pairs are lost, as having `no record of a
   steady wind`, while the report says `no directions were logged` and cautions about only 1 row. With
   that row deleted, the level is 41.0. Should a direction count in a row that has no speed?
