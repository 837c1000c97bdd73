Turbines: T1, T2, T3, with states known until 2026-03-02 03:40:00 UTC
Trimmed: 2 min after each change of state, and 1 min before
Pairs: dry, at most 60 min apart, with wind within 0.5 m/s and 30 degrees

Turbine contribution by wind speed (levels in dB)
m/s  Stops  Pairs  Running  Background  Difference  Turbines
  5      1      6     37.3        30.6         6.7  36.3
  7      1      6     41.1        35.0         6.1  39.8
 10      1      4     44.3        42.0         2.2  inconclusive: difference under 3 dB

Stops (3 usable of 5)
No.  From (UTC)           To                   Outcome
  1  2026-03-01 20:38:00  2026-03-01 21:11:00  usable: 6 of 8 readings paired
                                                 2 trimmed as slowing or starting
  2  2026-03-01 21:47:00  2026-03-01 22:11:00  unusable: the turbines weren't all stopped at once
                                                 T3 kept running
  3  2026-03-01 22:58:00  2026-03-01 23:31:00  usable: 6 of 8 readings paired
                                                 2 trimmed as slowing or starting
  4  2026-03-02 00:38:00  2026-03-02 01:01:00  unusable: 0 of 6 readings paired
                                                 4 in rain
                                                 2 trimmed as slowing or starting
  5  2026-03-02 02:18:00  2026-03-02 02:51:00  usable: 4 of 8 readings paired
                                                 2 trimmed as slowing or starting
                                                 2 with no running reading nearby in a similar wind
