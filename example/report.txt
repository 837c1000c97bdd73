Turbines: T1, T2, T3, with states known until 2026-03-02 07:30:00 UTC
Trimmed: 2 min after each change of state, and 1 min before
Pairs: dry, at most 60 min apart, with wind within 0.5 m/s and 30 degrees

Turbine contribution by wind speed (levels in dB)
m/s  Stops  Pairs  Running  Background  Difference  Turbines
  5      2     10     37.3        30.6         6.7  36.3
  7      2     10     41.1        35.0         6.1  39.9
 10      2      8     44.4        42.0         2.4  inconclusive: difference under 3 dB

Stops (6 usable of 8)
No.  From (UTC)           To                   Outcome
  1  2026-03-01 20:38:00  2026-03-01 21:11:00  usable: 6 of 8 readings paired
                                                 2 trimmed as slowing or starting
  2  2026-03-01 21:47:00  2026-03-01 22:11:00  unusable: the turbines weren't all stopped at once
                                                 T3 kept running
  3  2026-03-01 22:58:00  2026-03-01 23:31:00  usable: 6 of 8 readings paired
                                                 2 trimmed as slowing or starting
  4  2026-03-02 00:38:00  2026-03-02 01:01:00  unusable: 0 of 6 readings paired
                                                 4 in rain
                                                 2 trimmed as slowing or starting
  5  2026-03-02 02:18:00  2026-03-02 02:51:00  usable: 4 of 8 readings paired
                                                 2 trimmed as slowing or starting
                                                 2 with no running reading nearby in a similar wind
  6  2026-03-02 03:58:00  2026-03-02 04:21:00  usable: 4 of 6 readings paired
                                                 2 trimmed as slowing or starting
  7  2026-03-02 05:18:00  2026-03-02 05:41:00  usable: 4 of 6 readings paired
                                                 2 trimmed as slowing or starting
  8  2026-03-02 06:38:00  2026-03-02 07:01:00  usable: 4 of 6 readings paired
                                                 2 trimmed as slowing or starting
