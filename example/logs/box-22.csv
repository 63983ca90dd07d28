time,temp_c
2026-07-01T00:00:00Z,18.5
2026-07-01T01:00:00Z,19.1
2026-07-01T02:00:00Z,20.6
2026-07-01T03:00:00Z,20.6
2026-07-01T04:00:00Z,22.5
2026-07-01T05:00:00Z,22.5
2026-07-01T06:00:00Z,23.7
2026-07-01T07:00:00Z,25.1
2026-07-01T08:00:00Z,25.9
2026-07-01T09:00:00Z,26.2
2026-07-01T10:00:00Z,26.1
2026-07-01T11:00:00Z,25.9
2026-07-01T12:00:00Z,25.5
2026-07-01T13:00:00Z,25.1
2026-07-01T14:00:00Z,23.9
2026-07-01T15:00:00Z,23.1
2026-07-01T16:00:00Z,22.2
2026-07-01T17:00:00Z,21.0
2026-07-01T18:00:00Z,20.3
2026-07-01T19:00:00Z,19.4
2026-07-01T20:00:00Z,19.3
2026-07-01T21:00:00Z,18.3
2026-07-01T22:00:00Z,17.8
2026-07-01T23:00:00Z,18.0
2026-07-02T00:00:00Z,11.4
2026-07-02T01:00:00Z,12.2
2026-07-02T02:00:00Z,12.4
2026-07-02T03:00:00Z,13.4
2026-07-02T04:00:00Z,14.7
2026-07-02T05:00:00Z,13.8
2026-07-02T06:00:00Z,15.1
2026-07-02T07:00:00Z,16.2
2026-07-02T08:00:00Z,16.8
2026-07-02T09:00:00Z,17.0
2026-07-02T10:00:00Z,16.8
2026-07-02T11:00:00Z,17.2
