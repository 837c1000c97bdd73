start,end,speed,direction
2026-03-01T20:00:00Z,2026-03-01T20:10:00Z,5.0,241
2026-03-01T20:10:00Z,2026-03-01T20:20:00Z,5.1,238
2026-03-01T20:20:00Z,2026-03-01T20:30:00Z,4.9,248
2026-03-01T20:30:00Z,2026-03-01T20:40:00Z,5.1,242
2026-03-01T20:40:00Z,2026-03-01T20:50:00Z,5.2,239
2026-03-01T20:50:00Z,2026-03-01T21:00:00Z,5.1,247
2026-03-01T21:00:00Z,2026-03-01T21:10:00Z,5.3,235
2026-03-01T21:10:00Z,2026-03-01T21:20:00Z,4.8,241
2026-03-01T21:20:00Z,2026-03-01T21:30:00Z,5.0,244
2026-03-01T21:30:00Z,2026-03-01T21:40:00Z,4.9,240
2026-03-01T21:40:00Z,2026-03-01T21:50:00Z,4.8,237
2026-03-01T21:50:00Z,2026-03-01T22:00:00Z,5.0,242
2026-03-01T22:00:00Z,2026-03-01T22:10:00Z,7.0,237
2026-03-01T22:10:00Z,2026-03-01T22:20:00Z,7.1,236
2026-03-01T22:20:00Z,2026-03-01T22:30:00Z,7.1,234
2026-03-01T22:30:00Z,2026-03-01T22:40:00Z,7.4,248
2026-03-01T22:40:00Z,2026-03-01T22:50:00Z,7.2,237
2026-03-01T22:50:00Z,2026-03-01T23:00:00Z,6.7,247
2026-03-01T23:00:00Z,2026-03-01T23:10:00Z,7.0,242
2026-03-01T23:10:00Z,2026-03-01T23:20:00Z,6.9,238
2026-03-01T23:20:00Z,2026-03-01T23:30:00Z,6.9,244
2026-03-01T23:30:00Z,2026-03-01T23:40:00Z,7.3,242
2026-03-01T23:40:00Z,2026-03-01T23:50:00Z,7.0,241
2026-03-01T23:50:00Z,2026-03-02T00:00:00Z,6.6,232
2026-03-02T00:00:00Z,2026-03-02T00:10:00Z,7.1,240
2026-03-02T00:10:00Z,2026-03-02T00:20:00Z,8.4,245
2026-03-02T00:20:00Z,2026-03-02T00:30:00Z,8.3,243
2026-03-02T00:30:00Z,2026-03-02T00:40:00Z,8.3,246
2026-03-02T00:40:00Z,2026-03-02T00:50:00Z,8.4,249
2026-03-02T00:50:00Z,2026-03-02T01:00:00Z,8.5,242
2026-03-02T01:00:00Z,2026-03-02T01:10:00Z,8.4,252
2026-03-02T01:10:00Z,2026-03-02T01:20:00Z,8.5,231
2026-03-02T01:20:00Z,2026-03-02T01:30:00Z,8.9,239
2026-03-02T01:30:00Z,2026-03-02T01:40:00Z,9.8,225
2026-03-02T01:40:00Z,2026-03-02T01:50:00Z,9.8,245
2026-03-02T01:50:00Z,2026-03-02T02:00:00Z,10.0,241
2026-03-02T02:00:00Z,2026-03-02T02:10:00Z,10.2,250
2026-03-02T02:10:00Z,2026-03-02T02:20:00Z,9.9,238
2026-03-02T02:20:00Z,2026-03-02T02:30:00Z,10.3,228
2026-03-02T02:30:00Z,2026-03-02T02:40:00Z,11.8,248
2026-03-02T02:40:00Z,2026-03-02T02:50:00Z,9.8,232
2026-03-02T02:50:00Z,2026-03-02T03:00:00Z,10.0,232
2026-03-02T03:00:00Z,2026-03-02T03:10:00Z,9.8,239
2026-03-02T03:10:00Z,2026-03-02T03:20:00Z,9.9,244
2026-03-02T03:20:00Z,2026-03-02T03:30:00Z,10.1,237
2026-03-02T03:30:00Z,2026-03-02T03:40:00Z,10.1,241
2026-03-02T03:40:00Z,2026-03-02T03:50:00Z,9.9,236
2026-03-02T03:50:00Z,2026-03-02T04:00:00Z,9.9,247
2026-03-02T04:00:00Z,2026-03-02T04:10:00Z,10.1,234
2026-03-02T04:10:00Z,2026-03-02T04:20:00Z,10.0,247
2026-03-02T04:20:00Z,2026-03-02T04:30:00Z,9.9,239
2026-03-02T04:30:00Z,2026-03-02T04:40:00Z,9.9,247
2026-03-02T04:40:00Z,2026-03-02T04:50:00Z,8.9,247
2026-03-02T04:50:00Z,2026-03-02T05:00:00Z,7.8,236
2026-03-02T05:00:00Z,2026-03-02T05:10:00Z,6.9,236
2026-03-02T05:10:00Z,2026-03-02T05:20:00Z,7.1,248
2026-03-02T05:20:00Z,2026-03-02T05:30:00Z,7.0,232
2026-03-02T05:30:00Z,2026-03-02T05:40:00Z,7.1,234
2026-03-02T05:40:00Z,2026-03-02T05:50:00Z,6.9,233
2026-03-02T05:50:00Z,2026-03-02T06:00:00Z,6.9,232
2026-03-02T06:00:00Z,2026-03-02T06:10:00Z,6.3,240
2026-03-02T06:10:00Z,2026-03-02T06:20:00Z,5.6,244
2026-03-02T06:20:00Z,2026-03-02T06:30:00Z,5.1,245
2026-03-02T06:30:00Z,2026-03-02T06:40:00Z,5.0,246
2026-03-02T06:40:00Z,2026-03-02T06:50:00Z,5.2,236
2026-03-02T06:50:00Z,2026-03-02T07:00:00Z,5.2,235
2026-03-02T07:00:00Z,2026-03-02T07:10:00Z,4.8,247
2026-03-02T07:10:00Z,2026-03-02T07:20:00Z,4.9,245
2026-03-02T07:20:00Z,2026-03-02T07:30:00Z,5.1,241
