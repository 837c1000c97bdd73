start,end,mm
2026-03-01T20:00:00Z,2026-03-01T20:30:00Z,0
2026-03-01T20:30:00Z,2026-03-01T21:00:00Z,0
2026-03-01T21:00:00Z,2026-03-01T21:30:00Z,0
2026-03-01T21:30:00Z,2026-03-01T22:00:00Z,0
2026-03-01T22:00:00Z,2026-03-01T22:30:00Z,0
2026-03-01T22:30:00Z,2026-03-01T23:00:00Z,0
2026-03-01T23:00:00Z,2026-03-01T23:30:00Z,0
2026-03-01T23:30:00Z,2026-03-02T00:00:00Z,0
2026-03-02T00:00:00Z,2026-03-02T00:30:00Z,0
2026-03-02T00:30:00Z,2026-03-02T01:00:00Z,1.4
2026-03-02T01:00:00Z,2026-03-02T01:30:00Z,0.2
2026-03-02T01:30:00Z,2026-03-02T02:00:00Z,0
2026-03-02T02:00:00Z,2026-03-02T02:30:00Z,0
2026-03-02T02:30:00Z,2026-03-02T03:00:00Z,0
2026-03-02T03:00:00Z,2026-03-02T03:30:00Z,0
2026-03-02T03:30:00Z,2026-03-02T04:00:00Z,0
2026-03-02T04:00:00Z,2026-03-02T04:30:00Z,0
2026-03-02T04:30:00Z,2026-03-02T05:00:00Z,0
2026-03-02T05:00:00Z,2026-03-02T05:30:00Z,0
2026-03-02T05:30:00Z,2026-03-02T06:00:00Z,0
2026-03-02T06:00:00Z,2026-03-02T06:30:00Z,0
2026-03-02T06:30:00Z,2026-03-02T07:00:00Z,0
2026-03-02T07:00:00Z,2026-03-02T07:30:00Z,0
