time,temp_c
2026-07-01T00:00:00Z,18.4
2026-07-01T04:00:00Z,22.2
2026-07-01T08:00:00Z,25.4
2026-07-01T12:00:00Z,25.3
2026-07-01T16:00:00Z,21.6
2026-07-01T20:00:00Z,18.5
2026-07-02T00:00:00Z,25.7
2026-07-02T04:00:00Z,27.2
2026-07-02T08:00:00Z,29.1
2026-07-02T12:00:00Z,28.8
2026-07-02T16:00:00Z,27.2
2026-07-02T20:00:00Z,25.3
2026-07-03T00:00:00Z,24.6
2026-07-03T04:00:00Z,27.3
2026-07-03T08:00:00Z,28.9
2026-07-03T12:00:00Z,28.9
2026-07-03T16:00:00Z,26.3
2026-07-03T20:00:00Z,24.6
2026-07-04T00:00:00Z,24.9
2026-07-04T04:00:00Z,26.8
2026-07-04T08:00:00Z,28.9
2026-07-04T12:00:00Z,28.7
2026-07-04T16:00:00Z,27.2
2026-07-04T20:00:00Z,25.0
2026-07-05T00:00:00Z,25.4
2026-07-05T04:00:00Z,27.2
2026-07-05T08:00:00Z,28.5
2026-07-05T12:00:00Z,29.4
2026-07-05T16:00:00Z,27.2
2026-07-05T20:00:00Z,25.7
2026-07-06T00:00:00Z,25.0
2026-07-06T04:00:00Z,26.7
2026-07-06T08:00:00Z,28.6
2026-07-06T12:00:00Z,28.7
2026-07-06T16:00:00Z,27.3
2026-07-06T20:00:00Z,25.4
2026-07-08T00:00:00Z,25.1
2026-07-08T04:00:00Z,26.6
2026-07-08T08:00:00Z,28.5
2026-07-08T12:00:00Z,29.2
2026-07-08T16:00:00Z,26.7
2026-07-08T20:00:00Z,25.4
2026-07-09T00:00:00Z,25.4
2026-07-09T04:00:00Z,26.4
2026-07-09T08:00:00Z,28.8
2026-07-09T12:00:00Z,29.3
2026-07-09T16:00:00Z,26.2
2026-07-09T20:00:00Z,25.1
2026-07-10T00:00:00Z,25.2
2026-07-10T04:00:00Z,26.7
2026-07-10T08:00:00Z,28.9
2026-07-10T12:00:00Z,28.7
2026-07-10T16:00:00Z,26.4
2026-07-10T20:00:00Z,25.6
2026-07-11T00:00:00Z,25.5
2026-07-11T04:00:00Z,27.4
2026-07-11T08:00:00Z,29.3
2026-07-11T12:00:00Z,28.9
2026-07-11T16:00:00Z,27.0
2026-07-11T20:00:00Z,24.7
2026-07-12T00:00:00Z,25.5
2026-07-12T04:00:00Z,26.8
2026-07-12T08:00:00Z,28.6
2026-07-12T12:00:00Z,28.2
2026-07-12T16:00:00Z,26.6
2026-07-12T20:00:00Z,25.1
2026-07-13T00:00:00Z,25.8
2026-07-13T04:00:00Z,26.2
2026-07-13T08:00:00Z,28.1
2026-07-13T12:00:00Z,28.8
2026-07-13T16:00:00Z,27.6
2026-07-13T20:00:00Z,25.5
2026-07-14T00:00:00Z,34.6
2026-07-14T04:00:00Z,40.0
2026-07-14T08:00:00Z,46.8
2026-07-14T12:00:00Z,46.3
2026-07-14T16:00:00Z,40.6
2026-07-14T20:00:00Z,35.8
2026-07-15T00:00:00Z,35.8
2026-07-15T04:00:00Z,41.1
2026-07-15T08:00:00Z,46.7
2026-07-15T12:00:00Z,46.8
2026-07-15T16:00:00Z,41.6
2026-07-15T20:00:00Z,35.6
2026-07-16T00:00:00Z,35.6
2026-07-16T04:00:00Z,41.2
2026-07-16T08:00:00Z,46.0
2026-07-16T12:00:00Z,47.1
2026-07-16T16:00:00Z,41.4
2026-07-16T20:00:00Z,35.6
2026-07-17T00:00:00Z,34.6
2026-07-17T04:00:00Z,40.7
2026-07-17T08:00:00Z,47.0
2026-07-17T12:00:00Z,45.9
2026-07-17T16:00:00Z,40.9
2026-07-17T20:00:00Z,35.8
2026-07-18T00:00:00Z,34.8
2026-07-18T04:00:00Z,41.6
2026-07-18T08:00:00Z,46.8
2026-07-18T12:00:00Z,46.6
2026-07-18T16:00:00Z,41.1
2026-07-18T20:00:00Z,35.6
2026-07-19T00:00:00Z,35.4
2026-07-19T04:00:00Z,41.5
2026-07-19T08:00:00Z,46.4
2026-07-19T12:00:00Z,46.5
2026-07-19T16:00:00Z,41.4
2026-07-19T20:00:00Z,35.4
2026-07-20T00:00:00Z,35.0
2026-07-20T04:00:00Z,41.4
2026-07-20T08:00:00Z,47.2
2026-07-20T12:00:00Z,46.5
2026-07-20T16:00:00Z,40.4
2026-07-20T20:00:00Z,35.3
