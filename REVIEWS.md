# Reviews

## 2027-01-09, of f7065f7

One small bug, in rounding, which can change a permit's result. No wrong pair and no crash was found.

### What was tried
- 1,500 random surveys against a separate model written from README.md and NOTES.md, with times to the
  second, shuffled rows, mixed offsets, conflicting and missing events, "no data", heights, sectors, and
  hours across clock changes. All 24,865 pairs agreed. So did the table, except at exact halves (below).
- Odd files: a byte order mark, CRLF, quoted notes, other encodings, logs that were empty, doubled or cut
  short, links, pipes, and `--pairs` fed back in. Also the edges of the options, speeds and times. Each
  was read rightly or refused with a message, apart from the cut logs below.
- A month of one-second sound and wind took 2 to 5 s with gaps of up to 24 hours, and a year of
  ten-minute states for 60 turbines took 9 s.

### Bug: the same mean level rounds up or down by the number of pairs, and the result changes with it
Run this in an empty folder, with `quiet` standing for the built program:

    at() { printf '2026-03-01T%02d:%02d:00Z' $(($1 / 60)) $(($1 % 60)); }
    { echo time,turbine,state
      for h in 0 2 4; do echo "$(at $((h*60))),T1,running"; done
      for h in 1 3; do echo "$(at $((h*60))),T1,stopped"; done; } > events.csv
    printf 'start,end,speed\n%s,%s,6\n' $(at 0) $(at 240) > wind.csv
    printf 'start,end,mm\n%s,%s,0\n' $(at 0) $(at 240) > rain.csv
    for minutes in "30 150" "30 40 150"; do
      { echo start,end,level
        for m in $minutes; do
          echo "$(at $m),$(at $((m+5))),38.4";      echo "$(at $((m+5))),$(at $((m+10))),38.5"
          echo "$(at $((m+40))),$(at $((m+45))),37"; echo "$(at $((m+45))),$(at $((m+50))),37"
        done; } > sound.csv
      quiet --turbines T1 --events events.csv --wind wind.csv --rain rain.csv --sound sound.csv --limit 6=38.4
    done

In both surveys, half of the running readings are 38.4 dB and half are 38.5, so the mean is exactly 38.45.

**The right answer** is the same Running figure and result for both, so that a reader can check them from
`--pairs`. Every half that README.md and NOTES.md mention goes up, which gives 38.5 and `undecided`.

**The program** clears the turbines in the second:

    m/s  Stops  Pairs  Running  Background  Difference
      6      2      4     38.5        37.0         1.5   Result: undecided at 6 m/s
      6      2      6     38.4        37.0         1.4   Result: met at all these speeds

Background and Difference waver in the same way. In 15 of the 1,500 surveys, a Running or Background
figure went down from an exact half. A comment in src/printed.tests allows a half to go either way, but
nothing that a user reads says so.

### For the owner to decide
These follow README.md or NOTES.md, but could hurt. Each was seen on the built program.

1. **`--events-until` can hide a missing restart.** T1 is `stopped` at 03:00 and next `slowing` at 04:00,
   the log's last row. That hour gets a caution and isn't used. With `--events-until` at 04:00, it's
   background with no caution, and `inconclusive` becomes 41.0 dB. Should a later event still count as
   evidence about the time before it?
2. **A turbine whose events end early keeps its last state.** That's what happens if a log sorted by
   turbine is cut short. Take T3's rows after 21:00 out of the example, and stop 2, in which T3 really kept
   running, is taken to be still, with no caution. Likewise, a later row for a turbine that isn't named
   turned a last `stopped` into a usable stop, and `undecided` into `exceeded`. Should a long silence
   get a caution?
3. **A last row cut inside its number can clear the turbines.** With one of four running readings cut from
   42 to 4, `exceeded` became `met at all these speeds`, though Running was then 2.5 dB below Background.
   Rain of `0.4` cut to `0.` is dry. Should a last row with no line ending get a caution?
4. **An early stop can use up a later one's partners.** The first of two stops had running readings on both
   sides, and took the closest three, which were the only ones in the second's reach. So a 7 dB difference
   was `inconclusive: fewer than 2 stops`, where other partners would have given a level.
5. **The limits that README.md already lists are real**, and none gets a caution. One minute of `unknown`
   made one stop count as two, and `undecided` became `exceeded`. Running levels of 99.9 gave `exceeds by
   54.9`. Wind from 100 m with no `--wind-height` gave `meets by 4.0` at 9 m/s, for `exceeds by 1.0` at 6.
   A speed stuck at 0, one wind row for a day, and four one-second background readings each gave a level.
6. **Tight tolerances are slow with one-second wind and `--max-gap 24h`.** A month took 30 s in place of 3
   with `--speed-tolerance 0`, even with no directions, which README.md doesn't warn of. With both
   tolerances at 0, it was stopped after 150 s.
