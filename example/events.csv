time,turbine,state
2026-03-01T20:00:00Z,T1,running
2026-03-01T20:00:00Z,T2,running
2026-03-01T20:00:00Z,T3,running
2026-03-01T20:36:00Z,T1,slowing
2026-03-01T20:37:00Z,T1,stopped
2026-03-01T20:37:00Z,T2,slowing
2026-03-01T20:37:00Z,T3,slowing
2026-03-01T20:38:00Z,T2,stopped
2026-03-01T20:38:00Z,T3,stopped
2026-03-01T21:11:00Z,T1,starting
2026-03-01T21:11:00Z,T2,starting
2026-03-01T21:12:00Z,T3,starting
2026-03-01T21:14:00Z,T1,running
2026-03-01T21:14:00Z,T2,running
2026-03-01T21:15:00Z,T3,running
2026-03-01T21:46:00Z,T1,slowing
2026-03-01T21:47:00Z,T1,stopped
2026-03-01T21:47:00Z,T2,slowing
2026-03-01T21:48:00Z,T2,stopped
2026-03-01T22:11:00Z,T1,starting
2026-03-01T22:11:00Z,T2,starting
2026-03-01T22:14:00Z,T1,running
2026-03-01T22:14:00Z,T2,running
2026-03-01T22:56:00Z,T1,slowing
2026-03-01T22:57:00Z,T1,stopped
2026-03-01T22:57:00Z,T2,slowing
2026-03-01T22:57:00Z,T3,slowing
2026-03-01T22:58:00Z,T2,stopped
2026-03-01T22:58:00Z,T3,stopped
2026-03-01T23:31:00Z,T1,starting
2026-03-01T23:31:00Z,T2,starting
2026-03-01T23:32:00Z,T3,starting
2026-03-01T23:34:00Z,T1,running
2026-03-01T23:34:00Z,T2,running
2026-03-01T23:35:00Z,T3,running
2026-03-02T00:36:00Z,T1,slowing
2026-03-02T00:37:00Z,T1,stopped
2026-03-02T00:37:00Z,T2,slowing
2026-03-02T00:37:00Z,T3,slowing
2026-03-02T00:38:00Z,T2,stopped
2026-03-02T00:38:00Z,T3,stopped
2026-03-02T01:01:00Z,T1,starting
2026-03-02T01:01:00Z,T2,starting
2026-03-02T01:02:00Z,T3,starting
2026-03-02T01:04:00Z,T1,running
2026-03-02T01:04:00Z,T2,running
2026-03-02T01:05:00Z,T3,running
2026-03-02T02:16:00Z,T1,slowing
2026-03-02T02:17:00Z,T1,stopped
2026-03-02T02:17:00Z,T2,slowing
2026-03-02T02:17:00Z,T3,slowing
2026-03-02T02:18:00Z,T2,stopped
2026-03-02T02:18:00Z,T3,stopped
2026-03-02T02:51:00Z,T1,starting
2026-03-02T02:51:00Z,T2,starting
2026-03-02T02:52:00Z,T3,starting
2026-03-02T02:54:00Z,T1,running
2026-03-02T02:54:00Z,T2,running
2026-03-02T02:55:00Z,T3,running
2026-03-02T03:56:00Z,T1,slowing
2026-03-02T03:57:00Z,T1,stopped
2026-03-02T03:57:00Z,T2,slowing
2026-03-02T03:57:00Z,T3,slowing
2026-03-02T03:58:00Z,T2,stopped
2026-03-02T03:58:00Z,T3,stopped
2026-03-02T04:21:00Z,T1,starting
2026-03-02T04:21:00Z,T2,starting
2026-03-02T04:22:00Z,T3,starting
2026-03-02T04:24:00Z,T1,running
2026-03-02T04:24:00Z,T2,running
2026-03-02T04:25:00Z,T3,running
2026-03-02T05:16:00Z,T1,slowing
2026-03-02T05:17:00Z,T1,stopped
2026-03-02T05:17:00Z,T2,slowing
2026-03-02T05:17:00Z,T3,slowing
2026-03-02T05:18:00Z,T2,stopped
2026-03-02T05:18:00Z,T3,stopped
2026-03-02T05:41:00Z,T1,starting
2026-03-02T05:41:00Z,T2,starting
2026-03-02T05:42:00Z,T3,starting
2026-03-02T05:44:00Z,T1,running
2026-03-02T05:44:00Z,T2,running
2026-03-02T05:45:00Z,T3,running
2026-03-02T06:36:00Z,T1,slowing
2026-03-02T06:37:00Z,T1,stopped
2026-03-02T06:37:00Z,T2,slowing
2026-03-02T06:37:00Z,T3,slowing
2026-03-02T06:38:00Z,T2,stopped
2026-03-02T06:38:00Z,T3,stopped
2026-03-02T07:01:00Z,T1,starting
2026-03-02T07:01:00Z,T2,starting
2026-03-02T07:02:00Z,T3,starting
2026-03-02T07:04:00Z,T1,running
2026-03-02T07:04:00Z,T2,running
2026-03-02T07:05:00Z,T3,running
2026-03-02T07:30:00Z,T1,running
2026-03-02T07:30:00Z,T2,running
2026-03-02T07:30:00Z,T3,running
