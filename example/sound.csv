start,end,level
2026-03-01T20:00:00Z,2026-03-01T20:05:00Z,37.2
2026-03-01T20:05:00Z,2026-03-01T20:10:00Z,37.5
2026-03-01T20:10:00Z,2026-03-01T20:15:00Z,37.6
2026-03-01T20:15:00Z,2026-03-01T20:20:00Z,37.6
2026-03-01T20:20:00Z,2026-03-01T20:25:00Z,37.2
2026-03-01T20:25:00Z,2026-03-01T20:30:00Z,37.2
2026-03-01T20:30:00Z,2026-03-01T20:35:00Z,37.6
2026-03-01T20:35:00Z,2026-03-01T20:40:00Z,34.6
2026-03-01T20:40:00Z,2026-03-01T20:45:00Z,30.4
2026-03-01T20:45:00Z,2026-03-01T20:50:00Z,30.7
2026-03-01T20:50:00Z,2026-03-01T20:55:00Z,30.8
2026-03-01T20:55:00Z,2026-03-01T21:00:00Z,30.2
2026-03-01T21:00:00Z,2026-03-01T21:05:00Z,30.8
2026-03-01T21:05:00Z,2026-03-01T21:10:00Z,30.9
2026-03-01T21:10:00Z,2026-03-01T21:15:00Z,34.0
2026-03-01T21:15:00Z,2026-03-01T21:20:00Z,37.0
2026-03-01T21:20:00Z,2026-03-01T21:25:00Z,37.4
2026-03-01T21:25:00Z,2026-03-01T21:30:00Z,37.3
2026-03-01T21:30:00Z,2026-03-01T21:35:00Z,37.3
2026-03-01T21:35:00Z,2026-03-01T21:40:00Z,37.2
2026-03-01T21:40:00Z,2026-03-01T21:45:00Z,37.0
2026-03-01T21:45:00Z,2026-03-01T21:50:00Z,35.8
2026-03-01T21:50:00Z,2026-03-01T21:55:00Z,34.1
2026-03-01T21:55:00Z,2026-03-01T22:00:00Z,34.1
2026-03-01T22:00:00Z,2026-03-01T22:05:00Z,38.0
2026-03-01T22:05:00Z,2026-03-01T22:10:00Z,37.7
2026-03-01T22:10:00Z,2026-03-01T22:15:00Z,40.0
2026-03-01T22:15:00Z,2026-03-01T22:20:00Z,41.2
2026-03-01T22:20:00Z,2026-03-01T22:25:00Z,41.3
2026-03-01T22:25:00Z,2026-03-01T22:30:00Z,41.4
2026-03-01T22:30:00Z,2026-03-01T22:35:00Z,41.9
2026-03-01T22:35:00Z,2026-03-01T22:40:00Z,41.8
2026-03-01T22:40:00Z,2026-03-01T22:45:00Z,41.4
2026-03-01T22:45:00Z,2026-03-01T22:50:00Z,41.7
2026-03-01T22:50:00Z,2026-03-01T22:55:00Z,40.6
2026-03-01T22:55:00Z,2026-03-01T23:00:00Z,37.7
2026-03-01T23:00:00Z,2026-03-01T23:05:00Z,35.2
2026-03-01T23:05:00Z,2026-03-01T23:10:00Z,34.9
2026-03-01T23:10:00Z,2026-03-01T23:15:00Z,34.6
2026-03-01T23:15:00Z,2026-03-01T23:20:00Z,34.9
2026-03-01T23:20:00Z,2026-03-01T23:25:00Z,34.7
2026-03-01T23:25:00Z,2026-03-01T23:30:00Z,35.6
2026-03-01T23:30:00Z,2026-03-01T23:35:00Z,38.9
2026-03-01T23:35:00Z,2026-03-01T23:40:00Z,41.7
2026-03-01T23:40:00Z,2026-03-01T23:45:00Z,41.2
2026-03-01T23:45:00Z,2026-03-01T23:50:00Z,41.0
2026-03-01T23:50:00Z,2026-03-01T23:55:00Z,40.4
2026-03-01T23:55:00Z,2026-03-02T00:00:00Z,40.3
2026-03-02T00:00:00Z,2026-03-02T00:05:00Z,41.4
2026-03-02T00:05:00Z,2026-03-02T00:10:00Z,41.2
2026-03-02T00:10:00Z,2026-03-02T00:15:00Z,42.6
2026-03-02T00:15:00Z,2026-03-02T00:20:00Z,42.2
2026-03-02T00:20:00Z,2026-03-02T00:25:00Z,42.3
2026-03-02T00:25:00Z,2026-03-02T00:30:00Z,42.4
2026-03-02T00:30:00Z,2026-03-02T00:35:00Z,48.0
2026-03-02T00:35:00Z,2026-03-02T00:40:00Z,48.2
2026-03-02T00:40:00Z,2026-03-02T00:45:00Z,48.1
2026-03-02T00:45:00Z,2026-03-02T00:50:00Z,46.5
2026-03-02T00:50:00Z,2026-03-02T00:55:00Z,47.0
2026-03-02T00:55:00Z,2026-03-02T01:00:00Z,48.0
2026-03-02T01:00:00Z,2026-03-02T01:05:00Z,47.7
2026-03-02T01:05:00Z,2026-03-02T01:10:00Z,47.5
2026-03-02T01:10:00Z,2026-03-02T01:15:00Z,48.4
2026-03-02T01:15:00Z,2026-03-02T01:20:00Z,47.7
2026-03-02T01:20:00Z,2026-03-02T01:25:00Z,48.7
2026-03-02T01:25:00Z,2026-03-02T01:30:00Z,48.5
2026-03-02T01:30:00Z,2026-03-02T01:35:00Z,44.0
2026-03-02T01:35:00Z,2026-03-02T01:40:00Z,44.7
2026-03-02T01:40:00Z,2026-03-02T01:45:00Z,44.2
2026-03-02T01:45:00Z,2026-03-02T01:50:00Z,44.0
2026-03-02T01:50:00Z,2026-03-02T01:55:00Z,45.1
2026-03-02T01:55:00Z,2026-03-02T02:00:00Z,44.2
2026-03-02T02:00:00Z,2026-03-02T02:05:00Z,44.6
2026-03-02T02:05:00Z,2026-03-02T02:10:00Z,44.5
2026-03-02T02:10:00Z,2026-03-02T02:15:00Z,44.3
2026-03-02T02:15:00Z,2026-03-02T02:20:00Z,42.8
2026-03-02T02:20:00Z,2026-03-02T02:25:00Z,43.4
2026-03-02T02:25:00Z,2026-03-02T02:30:00Z,42.6
2026-03-02T02:30:00Z,2026-03-02T02:35:00Z,46.6
2026-03-02T02:35:00Z,2026-03-02T02:40:00Z,46.4
2026-03-02T02:40:00Z,2026-03-02T02:45:00Z,41.1
2026-03-02T02:45:00Z,2026-03-02T02:50:00Z,41.0
2026-03-02T02:50:00Z,2026-03-02T02:55:00Z,43.0
2026-03-02T02:55:00Z,2026-03-02T03:00:00Z,43.7
2026-03-02T03:00:00Z,2026-03-02T03:05:00Z,44.1
2026-03-02T03:05:00Z,2026-03-02T03:10:00Z,44.1
2026-03-02T03:10:00Z,2026-03-02T03:15:00Z,44.2
2026-03-02T03:15:00Z,2026-03-02T03:20:00Z,44.2
2026-03-02T03:20:00Z,2026-03-02T03:25:00Z,44.6
2026-03-02T03:25:00Z,2026-03-02T03:30:00Z,44.4
2026-03-02T03:30:00Z,2026-03-02T03:35:00Z,44.7
2026-03-02T03:35:00Z,2026-03-02T03:40:00Z,44.0
2026-03-02T03:40:00Z,2026-03-02T03:45:00Z,44.2
2026-03-02T03:45:00Z,2026-03-02T03:50:00Z,44.6
2026-03-02T03:50:00Z,2026-03-02T03:55:00Z,44.4
2026-03-02T03:55:00Z,2026-03-02T04:00:00Z,43.2
2026-03-02T04:00:00Z,2026-03-02T04:05:00Z,41.9
2026-03-02T04:05:00Z,2026-03-02T04:10:00Z,41.8
2026-03-02T04:10:00Z,2026-03-02T04:15:00Z,41.9
2026-03-02T04:15:00Z,2026-03-02T04:20:00Z,42.3
2026-03-02T04:20:00Z,2026-03-02T04:25:00Z,42.8
2026-03-02T04:25:00Z,2026-03-02T04:30:00Z,44.1
2026-03-02T04:30:00Z,2026-03-02T04:35:00Z,44.4
2026-03-02T04:35:00Z,2026-03-02T04:40:00Z,44.5
2026-03-02T04:40:00Z,2026-03-02T04:45:00Z,43.4
2026-03-02T04:45:00Z,2026-03-02T04:50:00Z,43.1
2026-03-02T04:50:00Z,2026-03-02T04:55:00Z,42.1
2026-03-02T04:55:00Z,2026-03-02T05:00:00Z,42.2
2026-03-02T05:00:00Z,2026-03-02T05:05:00Z,40.8
2026-03-02T05:05:00Z,2026-03-02T05:10:00Z,41.2
2026-03-02T05:10:00Z,2026-03-02T05:15:00Z,41.2
2026-03-02T05:15:00Z,2026-03-02T05:20:00Z,38.4
2026-03-02T05:20:00Z,2026-03-02T05:25:00Z,34.8
2026-03-02T05:25:00Z,2026-03-02T05:30:00Z,34.7
2026-03-02T05:30:00Z,2026-03-02T05:35:00Z,35.0
2026-03-02T05:35:00Z,2026-03-02T05:40:00Z,35.1
2026-03-02T05:40:00Z,2026-03-02T05:45:00Z,38.0
2026-03-02T05:45:00Z,2026-03-02T05:50:00Z,41.0
2026-03-02T05:50:00Z,2026-03-02T05:55:00Z,40.8
2026-03-02T05:55:00Z,2026-03-02T06:00:00Z,41.4
2026-03-02T06:00:00Z,2026-03-02T06:05:00Z,39.4
2026-03-02T06:05:00Z,2026-03-02T06:10:00Z,39.7
2026-03-02T06:10:00Z,2026-03-02T06:15:00Z,38.4
2026-03-02T06:15:00Z,2026-03-02T06:20:00Z,38.2
2026-03-02T06:20:00Z,2026-03-02T06:25:00Z,37.4
2026-03-02T06:25:00Z,2026-03-02T06:30:00Z,37.5
2026-03-02T06:30:00Z,2026-03-02T06:35:00Z,37.2
2026-03-02T06:35:00Z,2026-03-02T06:40:00Z,34.0
2026-03-02T06:40:00Z,2026-03-02T06:45:00Z,30.6
2026-03-02T06:45:00Z,2026-03-02T06:50:00Z,30.9
2026-03-02T06:50:00Z,2026-03-02T06:55:00Z,30.4
2026-03-02T06:55:00Z,2026-03-02T07:00:00Z,30.4
2026-03-02T07:00:00Z,2026-03-02T07:05:00Z,33.6
2026-03-02T07:05:00Z,2026-03-02T07:10:00Z,36.9
2026-03-02T07:10:00Z,2026-03-02T07:15:00Z,37.0
2026-03-02T07:15:00Z,2026-03-02T07:20:00Z,37.3
2026-03-02T07:20:00Z,2026-03-02T07:25:00Z,37.7
2026-03-02T07:25:00Z,2026-03-02T07:30:00Z,37.7
